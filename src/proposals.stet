// A speaker's own proposals.
import calls { Edit, Seen }
import server/backend { Now, Tx, User }
import server/private_rows { Private }
import ../share/limits { max_proposals }
import ./access
import ./draft
import ./notices
import ./rows { Abstract, Proposal, Status, Title }
import ./state { State }
import ./topics

// The part of a proposal that its speaker writes.
pub data Pitch { topic_id: Text, title: Title, abstract: Abstract }

// A proposal as someone saw it when they withdrew it or decided on it.
pub data Submission { key id: Text, pitch: Pitch, status: Status }

// A proposal as a chair saw it in a list. Every edit changes its revision.
pub data Version { id: Text, revision: Int }

pub data ListedProposal { proposal: Submission, topic: Text, may_edit: Bool }

pub fn Pitch.new(proposal: Proposal) -> Pitch {
  Pitch { topic_id: proposal.topic_id, title: proposal.title, abstract: proposal.abstract }
}

pub fn Submission.new(id: Str, proposal: Proposal) -> Submission {
  Submission { id, pitch: Pitch(proposal), status: proposal.status }
}

// This doesn't use `Pitch.new`, since the code would share a mistake in that.
pub spec fn has_words(db: State, id: Text, pitch: Pitch) -> Bool {
  stored = db.proposals.row(id) else return false
  saved = state.opened(stored)
  saved.topic_id == pitch.topic_id
    and saved.title == pitch.title
    and saved.abstract == pitch.abstract
}

pub spec fn is_saved_as(db: State, shown: Submission, status: Status) -> Bool {
  stored = db.proposals.row(shown.id) else return false
  has_words(db, shown.id, shown.pitch) and state.opened(stored).status == status
}

pub spec fn is_current(db: State, version: Version) -> Bool {
  db.proposals.row(version.id) is some(stored) and state.opened(stored).revision == version.revision
}

fn shown(db: State, user: User, id: Str) -> Submission {
  Submission(id, access.own_proposal(db, user, id))
}

export query mine(user: User, db: State, now: Now) -> List<ListedProposal> {
  // A speaker is sent only their own proposals.
  claim if succeeds {
    every listed in result {
      db.proposals.row(listed.proposal.id)?.owner == user.id
        and is_saved_as(db, listed.proposal, listed.proposal.status)
    }
  }

  // They're sent all of those.
  claim if succeeds {
    every id: Text {
      if db.proposals.row(id)?.owner == user.id { result.any(it => it.proposal.id == id) }
    }
  }

  db.proposals.all_with_key(it => it.speaker, user.id).keys().map(id => {
    proposal = shown(db, user, id)
    ListedProposal {
      topic: topics.name_of(db, proposal.pitch.topic_id),
      may_edit: db.conference.is_open(now) and proposal.status is :pending,
      proposal,
    }
  })
}

export query one(user: User, db: State, id: Text) -> Submission { shown(db, user, id) }

// The form asks this, so that nobody writes an abstract only to have it refused.
export query why_not_submit(user: User, db: State, now: Now) -> Text? {
  check_may_submit(db, user.id, now) catch refusal { return refusal.message }
  none
}

export mutation submit(user: User, edit db: State, edit tx: Tx, pitch: Pitch) -> Text {
  claim if succeeds { has_words(db, result, pitch) }

  // It begins undecided, and no other proposal changes.
  claim if succeeds {
    not (old db).proposals.has(result)
      and db.proposals.row(result) is some(stored)
      and state.opened(stored).status is :pending
      and db.proposals.differs_only_at(old db.proposals, result)
  }

  check_may_submit(db, user.id, tx.now)
  check_is_wanted(db, pitch.topic_id)
  check_title(pitch.title)
  Pitch { topic_id, title, abstract } = pitch
  id = tx.new_id()
  db.proposals.insert(id, Private(user.id, Proposal {
    topic_id,
    title,
    abstract,
    submitted_at: tx.now,
  }))

  id
}

export mutation reword(
  user: User,
  edit db: State,
  edit tx: Tx,
  id: Text,
  change: Edit<Pitch>,
) -> Pitch {
  // What the form is told was saved is what was saved.
  claim if succeeds { has_words(db, id, result) }

  // Any edit raises the revision, so no chair drafts or announces words that they haven't seen.
  claim db.proposals.differs_only_at(old db.proposals, id)
  claim if succeeds {
    (old db).proposals.row(id) is some(was)
      and db.proposals.row(id) is some(now)
      and state.opened(now).revision
        == state.opened(was).revision + Int(not has_words(old db, id, result))
  }

  saved = access.own_proposal(db, user, id)
  check_is_open(db, tx.now)
  if saved.status is not :pending {
    fail calls.invalid("The chairs have decided on this proposal, so it can't be edited.")
  }

  pitch = change.over(Pitch(saved))
  if pitch == Pitch(saved) { return pitch }
  if pitch.topic_id != saved.topic_id { check_is_wanted(db, pitch.topic_id) }
  if pitch.title != saved.title { check_title(pitch.title) }

  Pitch { topic_id, title, abstract } = pitch
  reworded = Proposal { ..saved, topic_id, title, abstract, revision: saved.revision + 1 }
  db.proposals.put(id, Private(user.id, reworded))
  draft.drop_edited(edit db, user.id, id)
  pitch
}

// This is allowed after the deadline too, since nobody can be made to speak.
export mutation withdraw(user: User, edit db: State, edit tx: Tx, seen: Seen<Submission>) {
  id = seen.value.id
  saved = shown(db, user, id)
  seen.check_unchanged(saved)
  db.proposals.remove(id)
  draft.forget(edit db, user.id, id)
  _ = db.ratings.remove_range(:under(id))
  if saved.status is :accepted { notices.tell_chairs_of_dropout(edit tx) }
}

fn check_may_submit(db: State, speaker_id: Str, now: Moment) {
  check_is_open(db, now)
  if db.has_talk(speaker_id) {
    fail calls.invalid("You already have an accepted talk, and can give only one.")
  }

  if db.proposals.count_by(it => it.speaker, speaker_id) >= max_proposals {
    fail calls.invalid("You already have three proposals. Withdraw one to make room for another.")
  }
}

fn check_is_open(db: State, now: Moment) {
  if not db.conference.is_open(now) {
    fail calls.invalid("The deadline has passed, so the call is closed.")
  }
}

fn check_is_wanted(db: State, topic_id: Str) {
  if db.topics.get(topic_id) is some(topic) and topic.wanted > 0 { return }
  fail calls.invalid("Choose one of the call's topics.", field: "topic_id")
}

fn check_title(title: Str) {
  if rows.has_letter_or_digit(title) { return }
  fail calls.invalid("Put a letter or a digit in the title.", field: "title")
}
