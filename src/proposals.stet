// A speaker's own proposals.
import calls { Edit, Seen }
import server/backend { Tx, User }
import server/private_rows { Private }
import ../share/limits { max_proposals }
import ./access
import ./rows { Abstract, Proposal, Status, Title }
import ./state { State }

// The part of a proposal that its speaker writes.
pub data Pitch { topic_id: Text, title: Title, abstract: Abstract }

pub data OwnProposal { key id: Text, pitch: Pitch, status: Status }

pub fn Pitch.new(proposal: Proposal) -> Pitch {
  Pitch { topic_id: proposal.topic_id, title: proposal.title, abstract: proposal.abstract }
}

fn shown(db: State, user: User, id: Str) -> OwnProposal {
  proposal = access.own_proposal(db, user, id)
  OwnProposal { id, pitch: Pitch(proposal), status: proposal.status }
}

export query mine(user: User, db: State) -> List<OwnProposal> {
  db.proposals.all_with_key(it => it.speaker, user.id).keys().map(id => shown(db, user, id))
}

export query one(user: User, db: State, id: Text) -> OwnProposal { shown(db, user, id) }

export mutation submit(user: User, edit db: State, edit tx: Tx, pitch: Pitch) -> Text {
  check_is_open(db, tx.now)
  if db.proposals.count_by(it => it.speaker, user.id) >= max_proposals {
    fail calls.invalid("You already have three proposals. Withdraw one to make room for another.")
  }

  check_is_wanted(db, pitch.topic_id)
  Pitch { topic_id, title, abstract } = pitch
  id = tx.new_id()
  db.proposals.insert(id, Private(user.id, Proposal {
    topic_id,
    title,
    abstract,
    submitted_at: tx.now,
  }))

  id
}

export mutation reword(
  user: User,
  edit db: State,
  edit tx: Tx,
  id: Text,
  change: Edit<Pitch>,
) -> Pitch {
  saved = access.own_proposal(db, user, id)
  check_is_open(db, tx.now)
  pitch = change.over(Pitch(saved))
  if pitch.topic_id != saved.topic_id { check_is_wanted(db, pitch.topic_id) }

  Pitch { topic_id, title, abstract } = pitch
  db.proposals.put(id, Private(user.id, Proposal { ..saved, topic_id, title, abstract }))
  pitch
}

// This is allowed after the deadline too, since nobody can be made to speak.
export mutation withdraw(user: User, edit db: State, seen: Seen<OwnProposal>) {
  id = seen.value.id
  seen.check_unchanged(shown(db, user, id))
  db.proposals.remove(id)
}

fn check_is_open(db: State, now: Moment) {
  if not db.conference.is_open(now) {
    fail calls.invalid("The deadline has passed, so the call is closed.")
  }
}

fn check_is_wanted(db: State, topic_id: Str) {
  if db.topics.get(topic_id) is some(topic) and topic.wanted > 0 { return }
  fail calls.invalid("That topic isn't in the call. Choose another.", field: "topic_id")
}
