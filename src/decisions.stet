// Accepting and declining proposals.
part proofs/decisions

import calls { Seen }
import server/backend { Staff, Tx }
import server/private_rows { Private }
import ./access { Found }
import ./draft
import ./meaning { drafted_call, is_in_draft, saved_call }
import ./notices
import ./places { check_has_place, check_leaves_no_gap }
import ./proposals { Submission, is_saved_as }
import ./rows { Proposal, Status }
import ./state { State, opened }

// A status of `:pending` undoes a decision. Changes are made one at a time, so of two chairs who
// act at once, the second is checked against what the first has saved.
export mutation decide(
  chair: Staff,
  edit db: State,
  edit tx: Tx,
  seen: Seen<Submission>,
  status: Status,
  was_warned_of_gap: Bool,
) {
  // What a chair decides on is what they read, and no other proposal changes.
  claim if succeeds {
    is_saved_as(old db, seen.value, seen.value.status) and is_saved_as(db, seen.value, status)
  }

  claim db.proposals.differs_only_at(old db.proposals, seen.value.id)

  // A speaker who has a talk is never given another.
  claim if succeeds and status is :accepted and seen.value.status is not :accepted {
    every other_id: Text {
      if (old db).proposals.row(other_id) is some(other) and opened(other).status is :accepted {
        db.proposals.row(seen.value.id)?.owner != other.owner
      }
    }
  }

  // Unless the chair was warned, an acceptance never lowers how much could be filled, with the
  // draft or without it.
  claim if succeeds and status is :accepted and not was_warned_of_gap {
    saved_call(db).can_fill_as_much_as(saved_call(old db))
      and drafted_call(db).can_fill_as_much_as(drafted_call(old db))
  }

  id = seen.value.id
  found = access.any_proposal(db, chair, id)
  seen.check_unchanged(Submission(id, found.proposal))
  if status == found.proposal.status { return }

  settle(edit db, chair, found, status, was_warned_of_gap)
  proof meaning.saved_acceptance_loses_nothing(old db, db, id)
  proof meaning.drafted_acceptance_loses_nothing(old db, db, id)
  notices.tell_speaker(edit tx, found.speaker_id, is_reopened: status is :pending)
}

// Saves one decision, for `decide` or for an announcement. The caller mails the speaker.
pub fn settle(edit db: State, chair: Staff, found: Found, status: Status, was_warned_of_gap: Bool) {
  proved require db.proposals.row(found.id)?.owner == found.speaker_id
  claim if succeeds { is_settled(old db, db, found, status) }

  Found { id, speaker_id, proposal, .. } = found
  draft.forget(edit db, speaker_id, id)
  prove every topic: Text {
    db.draft.rows_with(it => it.topic, topic).size()
      <= (old db).draft.rows_with(it => it.topic, topic).size()
  }

  if status is :accepted {
    check_has_place(db, speaker_id, proposal.topic_id)
    if not was_warned_of_gap { check_lowers_neither_number(db, chair, found) }
  }

  db.proposals.put(id, Private(speaker_id, Proposal { ..proposal, status }))
  prove every topic: Text {
    db.proposals.rows_with(it => it.accepted_topic, topic).size()
      <= (old db).proposals.rows_with(it => it.accepted_topic, topic).size()
        + Int(status is :accepted and topic == proposal.topic_id)
  }
}

fn check_lowers_neither_number(db: State, chair: Staff, found: Found) {
  check_leaves_no_gap(db, access.entries(db), found, "Accept")

  // The draft's number already counts a drafted talk as accepted.
  if not found.is_drafted {
    check_leaves_no_gap(db, access.drafted_entries(db, chair), found, "Accept")
  }
}
