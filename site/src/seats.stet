// The whole program as rows of seats, with one for each talk that's wanted.
import ../../src/board { Totals }

table Seat | label: Str {
  accepted | "accepted"
  matched  | "with a speaker waiting"
  missing  | "missing"
}

fn Seat.count_in(self, totals: Totals) -> Int {
  match self {
    :accepted => totals.accepted
    :matched => totals.fillable - totals.accepted
    :missing => totals.wanted - totals.fillable
  }
}

pub view ProgramSeats(totals: Totals) {
  <figure class="auditorium">
    <figcaption>
      <b>"{totals.fillable} of {totals.wanted}"</b> " openings could be filled"
    </figcaption>
    <div class="seats" class.crowded={totals.wanted > 40} aria-hidden="true">
      for seat in Seat.all {
        for _ in 0..seat.count_in(totals) { <span class="seat seat-{seat.name}"></span> }
      }
    </div>
    <ul class="legend">
      for seat in Seat.all {
        <li><span class="seat seat-{seat.name}"></span>"{seat.count_in(totals)} {seat.label}"</li>
      }
    </ul>
  </figure>
}
