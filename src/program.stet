// The program as the chairs see it, and as a spreadsheet for whoever makes the schedule.
import csv
import server/backend { Now, Staff }
import server/saved_state
import ./access { Found }
import ./account
import ./board { Board }
import ./forecast { Forecast }
import ./meaning { drafted_call, is_in_order }
import ./people
import ./ratings
import ./review { Listing }
import ./state { database, State, opened }
import ./topics

// `board` is the public page's, so it ignores the draft.
pub data Program { board: Board, fillable_with_draft: Int, proposals: List<Listing> }

// This is one query, so that the counts and the lists on the screen always agree.
export query show(chair: Staff, db: State, now: Now) -> Program {
  claim if succeeds { review.hides_own_ratings(result.proposals, chair.id) }
  claim if succeeds {
    result.board.is_right(db) and drafted_call(db).is_most_fillable(result.fillable_with_draft)
  }

  all = access.all_proposals(db, chair)
  with_draft = Forecast(topics.wanted(db), all.map(it => it.drafted_entry()))
  Program {
    board: Board(db, now),
    fillable_with_draft: with_draft.fillable(),
    proposals: review.listings(db, chair, all),
  }
}

// An accepted talk, with as much of its ratings as one chair may see.
data RatedTalk { found: Found, rating: F64?, times_rated: Int }

spec fn RatedTalk.place(self) -> (Text, F64, Text) {
  (@found.proposal.topic_id, -(@rating else 3.0), @found.id)
}

fn rated_talks(db: State, chair: Staff) -> List<RatedTalk> {
  // Each accepted talk is listed exactly once, and no other proposal is.
  claim if succeeds { result.all_distinct(it => it.found.id) }
  claim if succeeds {
    every talk in result {
      talk.found.is_saved(db) and talk.found.proposal.status is :accepted
    }
  }

  claim if succeeds {
    every (id, stored) in db.proposals.entries() {
      if opened(stored).status is :accepted {
        any talk in result { talk.found.id == id }
      }
    }
  }

  // This chair's own talk looks unrated, and the order follows from what's shown.
  claim if succeeds {
    every talk in result {
      if talk.found.speaker_id == chair.id { talk.rating is none and talk.times_rated == 0 }
    }
  }

  claim if succeeds { is_in_order(result, it => it.place()) }

  accepted = access.all_proposals(db, chair).filter(it => it.proposal.status is :accepted)
  talks = accepted.map(found => {
    scores = ratings.shown_scores(db, chair, found)
    RatedTalk { found, rating: ratings.average(scores), times_rated: scores.size }
  })

  in_order(talks)
}

// Topic by topic, with the best rated first, and then the oldest.
fn in_order(talks: [RatedTalk]) -> List<RatedTalk> {
  // A NaN would sort out of its topic.
  proved require every talk in talks { talk.rating?.is_nan() != true }
  claim is_permutation(result, talks) and is_in_order(result, it => it.place())

  talks.sorted_by(it => (it.found.proposal.topic_id[..], ratings.rank(it.rating), it.found.id[..]))
}

// The addresses are with the accounts, which a query that takes `db` can't read.
export query as_csv(chair: Staff) -> Text {
  // Downloading changes nothing and mails nobody. It only reads the store, so it queues no mail.
  claim never uses saved_state.Store except [
    saved_state.Database.state,
    saved_state.Database.members,
  ]
  claim never uses network

  db = database.state()

  // The last two columns are :general, so that a spreadsheet reads them as numbers.
  var sheet =
    csv.Writer.for_people(',', [:words, :words, :words, :words, :words, :general, :general])
  sheet.write_row(["Topic", "Title", "Speaker", "Email", "Abstract", "Rating", "Times rated"])
  for RatedTalk { found: talk, rating, times_rated } in rated_talks(db, chair) {
    name = account.name_of(db, talk.speaker_id)
    sheet.write_row([
      topics.name_of(db, talk.proposal.topic_id),
      talk.proposal.title,
      if talk.is_speaker_disabled { "{name} (Speaker disabled)" } else { name },
      people.address_of(chair, talk.speaker_id),
      talk.proposal.abstract,
      rating?.to_fixed(1) else "",
      "{times_rated}",
    ])
  }

  "\u{feff}{sheet.take_text()}"  // Excel needs that mark to read accents.
}
