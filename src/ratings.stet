// What each chair thinks of a proposal. Its speaker never sees this, even if they're a chair.
import big
import calls { Edit, Seen }
import server/backend { Staff, Tx }
import server/private_rows { Private }
import ./access { Found }
import ./account
import ./proposals { Pitch, has_words }
import ./rows { Paragraph, Rating, Score }
import ./state { State }

pub data Opinion { score: Score, note: Paragraph }

// What a chair read before rating. It has no status, since a decision doesn't spoil a rating.
pub data Reading { id: Text, pitch: Pitch }

// A rating is outdated if the speaker has edited their proposal since.
pub data ShownRating { key chair_id: Text, chair: Text, opinion: Opinion, is_outdated: Bool }
pub data Ratings { all: List<ShownRating>, mine: Opinion?, may_rate: Bool }

fn Opinion.new(rating: Rating) -> Opinion { Opinion { score: rating.score, note: rating.note } }

pub fn own_opinion(db: State, chair: Staff, found: Found) -> Opinion? {
  if not access.may_rate(chair.id, found.speaker_id) { return none }
  Opinion(access.for_chair(chair, try db.ratings.get((found.id, chair.id))))
}

// To its own speaker, a proposal looks unrated.
pub fn shown_scores(db: State, chair: Staff, found: Found) -> List<Int> {
  if access.may_rate(chair.id, found.speaker_id) { all_scores(db, chair, found.id) } else { [] }
}

fn all_scores(db: State, chair: Staff, proposal_id: Str) -> List<Int> {
  db.ratings.all().under(proposal_id).map(row => Int(access.for_chair(chair, row.value()).score))
}

pub fn average(scores: [Int]) -> F64? {
  if scores.is_empty() { none } else { F64(scores.sum()) / F64(scores.size) }
}

// What an unrated proposal counts as.
const middle_score = 3

// A key that sorts the best rated first.
pub fn rank(rating: F64?) -> F64 { -(rating else F64(middle_score)) }

// This goes by every rating, even of the chair's own proposals, so it's only for suggesting.
pub fn for_suggesting(db: State, chair: Staff, proposals: [Found]) -> List<big.Integer> {
  exact_averages(proposals.map(it => all_scores(db, chair, it.id)))
}

// Multiplies each average by the same number, which makes them all whole. As floats, they would be
// rounded, and programs with the same total wouldn't always tie.
pub fn exact_averages(all: [List<Int>]) -> List<big.Integer> {
  claim result.size == all.size and any multiple: big.Integer {
    multiple.value() > 0
      and every at, scores in all { is_average(result[at].value(), multiple.value(), scores) }
  }

  multiple = common_multiple(Set.of(all.map(scores => scores.size)))
  all.map(scores => scaled_average(scores, multiple))
}

fn scaled_average(scores: [Int], multiple: big.Integer) -> big.Integer {
  claim if scores.is_empty() or multiple.value() % scores.size == 0 {
    is_average(result.value(), multiple.value(), scores)
  }

  match multiple.div_rem_floor(big.Integer.from_int(scores.size)) {
    some(share) => share.quotient.mul_int(scores.sum())
    none => multiple.mul_int(middle_score)
  }
}

fn common_multiple(counts: Set<Size>) -> big.Integer {
  claim result.value() > 0 and every count in counts { count == 0 or result.value() % count == 0 }

  var multiple = big.Integer.from_int(1)
  for count in counts {
    invariant multiple.value() > 0 and every earlier in counts {
      _rest.has(earlier) or earlier == 0 or multiple.value() % earlier == 0
    }

    if count > 0 { multiple = multiple.mul_int(count) }
  }

  multiple
}

spec fn is_average(scaled: Int, multiple: Int, scores: [Int]) -> Bool {
  if scores.is_empty() {
    scaled == 3 * multiple
  } else {
    scaled * scores.size == scores.sum() * multiple
  }
}

export query of_proposal(chair: Staff, db: State, id: Text) -> Ratings {
  // A chair gets the same answer for their own proposal, however it's been rated.
  claim if db.proposals.row(id)?.owner == chair.id {
    succeeds and result == Ratings { all: [], mine: none, may_rate: false }
  }

  found = access.any_proposal(db, chair, id)
  if not access.may_rate(chair.id, found.speaker_id) {
    return Ratings { all: [], mine: none, may_rate: false }
  }

  all = db.ratings.all().under(id).map(row => {
    (chair_id, rating) = (row.key().1, access.for_chair(chair, row.value()))
    ShownRating {
      chair_id,
      chair: account.name_of(db, chair_id),
      opinion: Opinion(rating),
      is_outdated: rating.revision != found.proposal.revision,
    }
  })

  Ratings { all, mine: own_opinion(db, chair, found), may_rate: true }
}

// The Edit begins from none if this is the chair's first rating of the proposal.
export mutation rate(
  chair: Staff,
  edit db: State,
  edit tx: Tx,
  seen: Seen<Reading>,
  change: Edit<Opinion?>,
) -> Opinion? {
  // What a chair rates is what they read.
  claim if succeeds { has_words(db, seen.value.id, seen.value.pitch) }

  id = seen.value.id
  found = access.any_proposal(db, chair, id)
  if not access.may_rate(tx.user_id, found.speaker_id) {
    fail calls.forbidden("You can't rate your own proposal.")
  }

  seen.check_unchanged(Reading { id, pitch: Pitch(found.proposal) })
  opinion = change.over(own_opinion(db, chair, found)) else fail calls.invalid("Choose a rating.")
  rating = Rating { score: opinion.score, note: opinion.note, revision: found.proposal.revision }
  db.ratings.put((id, tx.user_id), Private(tx.user_id, rating))
  opinion
}
