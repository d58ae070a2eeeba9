// The program as the chairs see it, and as a spreadsheet for whoever makes the schedule.
import csv
import server/backend { Now, Staff }
import ./access { Found }
import ./account
import ./board { Board }
import ./forecast { Forecast }
import ./meaning { drafted_call }
import ./people
import ./ratings
import ./review { Summary }
import ./state { database, State }
import ./topics

// `board` is the public page's, so it ignores the draft.
pub data Program { board: Board, fillable_with_draft: Int, proposals: List<Summary> }

// This is one query, so that the counts and the lists on the screen always agree.
export query show(chair: Staff, db: State, now: Now) -> Program {
  claim if succeeds { review.hides_own_ratings(result.proposals, chair.id) }
  claim if succeeds {
    result.board.is_right(db) and drafted_call(db).is_most_fillable(result.fillable_with_draft)
  }

  with_draft = Forecast(topics.wanted(db), access.drafted_entries(db, chair))
  Program {
    board: Board(db, now),
    fillable_with_draft: with_draft.fillable(),
    proposals: review.summaries(db, chair),
  }
}

// An accepted talk, with as much of its ratings as one chair may see.
data RatedTalk { found: Found, rating: F64?, times_rated: Int }

// Topic by topic, with the best rated first, and then the oldest.
fn rated_talks(db: State, chair: Staff) -> List<RatedTalk> {
  accepted = access.all_proposals(db, chair).filter(it => it.proposal.status is :accepted)
  talks = accepted.map(found => {
    scores = ratings.shown_scores(db, chair, found)
    RatedTalk { found, rating: ratings.average(scores), times_rated: scores.size }
  })

  talks.sorted_by(it => (it.found.proposal.topic_id[..], ratings.rank(it.rating), it.found.id[..]))
}

// The addresses are with the accounts, which a query that takes `db` can't read.
export query as_csv(chair: Staff) -> Text {
  db = database.state()

  // The last two columns are :general, so that a spreadsheet reads them as numbers.
  var sheet =
    csv.Writer.for_people(',', [:words, :words, :words, :words, :words, :general, :general])
  sheet.write_row(["Topic", "Title", "Speaker", "Email", "Abstract", "Rating", "Times rated"])
  for RatedTalk { found: talk, rating, times_rated } in rated_talks(db, chair) {
    name = account.name_of(db, talk.speaker_id)
    sheet.write_row([
      topics.name_of(db, talk.proposal.topic_id),
      talk.proposal.title,
      if talk.is_speaker_disabled { "{name} (Speaker disabled)" } else { name },
      people.address_of(chair, talk.speaker_id),
      talk.proposal.abstract,
      rating?.to_fixed(1) else "",
      "{times_rated}",
    ])
  }

  "\u{feff}{sheet.take_text()}"  // Excel needs that mark to read accents.
}
