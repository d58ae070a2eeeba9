// The whole program as rows of seats, with one for each talk that's wanted.
import ../../src/board { Totals }

table Seat | label: Str {
  accepted | "accepted"
  drafted  | "in the draft"
  matched  | "with a speaker waiting"
  missing  | "missing"
}

fn Seat.count_in(self, totals: Totals, drafted: Int) -> Int {
  match self {
    :accepted => totals.accepted
    :drafted => drafted
    :matched => totals.fillable - totals.accepted - drafted
    :missing => totals.wanted - totals.fillable
  }
}

// `totals.fillable` includes the drafted talks, which only chairs are shown.
pub view ProgramSeats(totals: Totals, drafted: Int = 0) {
  <figure class="auditorium">
    <figcaption>
      <b>"{totals.fillable} of {totals.wanted}"</b> " openings could be filled"
    </figcaption>
    <div class="seats" class.crowded={totals.wanted > 40} aria-hidden="true">
      for seat in Seat.all {
        for _ in 0..seat.count_in(totals, drafted) { <span class="seat seat-{seat.name}"></span> }
      }
    </div>
    <ul class="legend">
      for seat in Seat.all if seat is not :drafted or drafted > 0 {
        <li>
          <span class="seat seat-{seat.name}"></span>"{seat.count_in(totals, drafted)} {seat.label}"
        </li>
      }
    </ul>
  </figure>
}
