// What the chairs are told of each proposal. This is where the draft and the suggestion are added
// to a forecast, whose prospects know of neither.
import big
import ./access { Found }
import ./forecast { Entry, Forecast, Prospect }
import ./meaning { drafted_call, is_outlook_right }
import ./state { State }
import ./topics

// An outlook always counts the draft. Apart from the two cases that have a comment, it's the
// proposal's `Prospect` if the drafted talks were accepted. Review sorts in this order.
pub type Outlook =
  | suggested  // It fits, and it's in the best rated of the fullest programs.
  | fits
  | wasteful
  | topic_full
  | set_aside
  | speaker_disabled
  | drafted  // It's in the draft itself.
  | accepted
  | declined

table Outlook.new(prospect: Prospect) -> Outlook {
  :fits             => :fits
  :wasteful         => :wasteful
  :topic_full       => :topic_full
  :set_aside        => :set_aside
  :speaker_disabled => :speaker_disabled
  :accepted         => :accepted
  :declined         => :declined
}

// `ratings` has each proposal's, all in the same unit.
pub fn outlooks_of(db: State, all: [Found], ratings: [big.Integer]) -> List<Outlook> {
  proved require access.are_all_saved(all, db) and ratings.size == all.size
  claim result.size == all.size
  claim every at, outlook in result { is_outlook_right(db, all[at].id, outlook) }
  claim drafted_call(db).suggests_best(result, ratings)
  claim terminates

  entries = all.map(it => it.drafted_entry())
  prove entries == drafted_call(db).entries
  with_draft = Forecast(topics.wanted(db), entries)
  program = with_draft.best_program(entries, ratings)
  prove every at in program { not all[at].is_drafted }

  suggested = Set.of(program)
  outlooks = List.filled_by(all.size, at => {
    outlook_of(with_draft, entries[at], all[at].is_drafted, suggested.has(at))
  })

  prove every at, outlook in outlooks { (outlook is :suggested) == program.has(at) }
  outlooks
}

fn outlook_of(with_draft: Forecast, entry: Entry, is_drafted: Bool, is_suggested: Bool) -> Outlook {
  proved require with_draft.call.entries.has(entry)

  if is_drafted { return :drafted }
  if is_suggested { :suggested } else { Outlook(with_draft.prospect(entry)) }
}
