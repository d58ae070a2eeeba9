// What each chair thinks of a proposal. Its speaker never sees this, even if they're a chair.
import big
import calls { Edit, Seen }
import server/backend { Staff, Tx }
import server/private_rows { Private }
import ./access { Found }
import ./account
import ./exact_averages
import ./proposals { Pitch, has_words }
import ./rows { Paragraph, Rating, Score }
import ./state { State }

pub data Opinion { score: Score, note: Paragraph }

// What a chair read before rating. It has no status, since a decision doesn't spoil a rating.
pub data Reading { id: Text, pitch: Pitch }

// A rating is outdated if the speaker has edited their proposal since.
pub data ShownRating { key chair_id: Text, chair: Text, opinion: Opinion, is_outdated: Bool }
pub data Ratings { all: List<ShownRating>, mine: Opinion?, may_rate: Bool }

fn Opinion.new(rating: Rating) -> Opinion { Opinion { score: rating.score, note: rating.note } }

pub fn own_opinion(db: State, chair: Staff, found: Found) -> Opinion? {
  if not access.may_rate(chair.id, found.speaker_id) { return none }
  Opinion(access.for_chair(chair, try db.ratings.get((found.id, chair.id))))
}

// To its own speaker, a proposal looks unrated.
pub fn shown_scores(db: State, chair: Staff, found: Found) -> List<Int> {
  if access.may_rate(chair.id, found.speaker_id) { all_scores(db, chair, found.id) } else { [] }
}

fn all_scores(db: State, chair: Staff, proposal_id: Str) -> List<Int> {
  db.ratings.all().under(proposal_id).map(row => Int(access.for_chair(chair, row.value()).score))
}

pub fn average(scores: [Int]) -> F64? {
  if scores.is_empty() { none } else { F64(scores.sum()) / F64(scores.size) }
}

// What an unrated proposal counts as.
pub const middle_score = 3

// A key that sorts the best rated first.
pub fn rank(rating: F64?) -> F64 { -(rating else F64(middle_score)) }

// This goes by every rating, even of the chair's own proposals, so it's only for suggesting.
pub fn for_suggesting(db: State, chair: Staff, proposals: [Found]) -> List<big.Integer> {
  exact_averages.scaled(proposals.map(it => all_scores(db, chair, it.id)))
}

export query of_proposal(chair: Staff, db: State, id: Text) -> Ratings {
  // A chair gets the same answer for their own proposal, however it's been rated.
  claim if db.proposals.row(id)?.owner == chair.id {
    succeeds and result == Ratings { all: [], mine: none, may_rate: false }
  }

  found = access.any_proposal(db, chair, id)
  if not access.may_rate(chair.id, found.speaker_id) {
    return Ratings { all: [], mine: none, may_rate: false }
  }

  all = db.ratings.all().under(id).map(row => {
    (chair_id, rating) = (row.key().1, access.for_chair(chair, row.value()))
    ShownRating {
      chair_id,
      chair: account.name_of(db, chair_id),
      opinion: Opinion(rating),
      is_outdated: rating.revision != found.proposal.revision,
    }
  })

  Ratings { all, mine: own_opinion(db, chair, found), may_rate: true }
}

// The Edit begins from none if this is the chair's first rating of the proposal.
export mutation rate(
  chair: Staff,
  edit db: State,
  edit tx: Tx,
  seen: Seen<Reading>,
  change: Edit<Opinion?>,
) -> Opinion? {
  // What a chair rates is what they read.
  claim if succeeds { has_words(db, seen.value.id, seen.value.pitch) }

  id = seen.value.id
  found = access.any_proposal(db, chair, id)
  if not access.may_rate(tx.user_id, found.speaker_id) {
    fail calls.forbidden("You can't rate your own proposal.")
  }

  seen.check_unchanged(Reading { id, pitch: Pitch(found.proposal) })
  opinion = change.over(own_opinion(db, chair, found)) else fail calls.invalid("Choose a rating.")
  rating = Rating { score: opinion.score, note: opinion.note, revision: found.proposal.revision }
  db.ratings.put((id, tx.user_id), Private(tx.user_id, rating))
  opinion
}
