// Accepting and declining proposals.
import calls { Seen }
import server/backend { Staff, Tx }
import server/private_rows { Private }
import ./access { Found }
import ./account
import ./draft
import ./forecast { Entry, Forecast }
import ./meaning { Call, drafted_call, saved_call }
import ./notices
import ./proposals { Submission, is_saved_as }
import ./rows { Proposal, Status }
import ./state { State, opened }
import ./topics

// A status of `:pending` undoes a decision. Changes are made one at a time, so of two chairs who
// act at once, the second is checked against what the first has saved.
export mutation decide(
  chair: Staff,
  edit db: State,
  edit tx: Tx,
  seen: Seen<Submission>,
  status: Status,
  was_warned_of_gap: Bool,
) {
  // What a chair decides on is what they read, and no other proposal changes.
  claim if succeeds {
    is_saved_as(old db, seen.value, seen.value.status) and is_saved_as(db, seen.value, status)
  }

  claim db.proposals.differs_only_at(old db.proposals, seen.value.id)

  // A speaker who has a talk is never given another.
  claim if succeeds and status is :accepted and seen.value.status is not :accepted {
    every other_id: Text {
      if (old db).proposals.row(other_id) is some(other) and opened(other).status is :accepted {
        db.proposals.row(seen.value.id)?.owner != other.owner
      }
    }
  }

  // Unless the chair was warned, an acceptance never lowers how much could be filled, with the
  // draft or without it.
  claim if succeeds and status is :accepted and not was_warned_of_gap {
    saved_call(db).can_fill_as_much_as(saved_call(old db))
      and drafted_call(db).can_fill_as_much_as(drafted_call(old db))
  }

  id = seen.value.id
  found = access.any_proposal(db, chair, id)
  Found { speaker_id, proposal, .. } = found
  seen.check_unchanged(Submission(id, proposal))
  if status == proposal.status { return }

  draft.forget(edit db, speaker_id, id)
  if status is :accepted {
    check_may_accept(db, speaker_id, proposal.topic_id)
    if not was_warned_of_gap {
      check_leaves_no_gap(db, access.entries(db), found, "Accept")

      // The draft's number already counts a drafted talk as accepted.
      if not found.is_drafted {
        check_leaves_no_gap(db, access.drafted_entries(db, chair), found, "Accept")
      }
    }
  }

  db.proposals.put(id, Private(speaker_id, Proposal { ..proposal, status }))
  proof meaning.saved_acceptance_loses_nothing(old db, db, id)
  proof meaning.drafted_acceptance_loses_nothing(old db, db, id)
  notices.tell_speaker(edit tx, speaker_id, is_reopened: status is :pending)
}

pub fn check_may_accept(db: State, speaker_id: Str, topic_id: Str) {
  name = account.name_of(db, speaker_id)
  if db.disabled.has(speaker_id) {
    fail calls.invalid("{name}'s account is disabled, so their talk can't be accepted.")
  }

  if db.has_talk(speaker_id) {
    fail calls.invalid("{name} already has an accepted talk, and can give only one.")
  }

  topic = db.topics.get(topic_id) else panic("a proposal's topic exists")
  if db.talks_on(topic_id) >= topic.wanted {
    fail calls.invalid("{topic.name} is full. Undo one of its talks, or ask for more in Setup.")
  }

  if db.draft.has(speaker_id) {
    fail calls.invalid("{name} has another talk in the draft, and can give only one.")
  }

  if db.talks_on(topic_id) + db.drafted_on(topic_id) >= topic.wanted {
    fail calls.invalid(
      "The draft fills {topic.name}. Take one of its talks out, or ask for more in Setup."
    )
  }
}

// A chair may choose to leave a gap, but not by accident, as when another chair has just accepted
// the only other speaker who could have filled it.
pub fn check_leaves_no_gap(db: State, entries: [Entry], found: Found, verb: Str) {
  spec call = Call { wanted: saved_call(db).wanted, entries }
  claim succeeds == call.would_fit(found.speaker_id, found.proposal.topic_id)

  // The forecast ignores a declined proposal, so it's given a waiting copy to judge.
  talk = Entry { ..found.entry(), status: :pending, is_speaker_disabled: false }
  forecast = Forecast(topics.wanted(db), entries + [talk])
  if forecast.prospect(talk) is not :fits {
    fail calls.invalid(
      "The program has changed, and this talk would now leave a gap. {verb} it again if you still want it."
    )
  }
}
