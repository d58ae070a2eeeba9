// The chairs' draft of the program. Nothing here decides on a proposal or mails anyone.
import calls { Seen }
import server/backend { Staff }
import ./access { Found }
import ./decisions { check_leaves_no_gap, check_may_accept }
import ./proposals { Version }
import ./review
import ./rows { DraftedTalk }
import ./state { State }

export mutation add(chair: Staff, edit db: State, seen: Seen<Version>, was_warned_of_gap: Bool) {
  found = access.any_proposal(db, chair, seen.value.id)
  seen.check_unchanged(Version { id: found.id, revision: found.proposal.revision })
  if found.is_drafted { return }

  check_may_draft(db, found)
  if not was_warned_of_gap {
    check_leaves_no_gap(db, access.drafted_entries(db, chair), found, "Draft")
  }

  put_in(edit db, found)
}

// `seen` has the talks that Program showed as suggested, oldest first.
export mutation add_suggested(chair: Staff, edit db: State, seen: Seen<List<Version>>) {
  suggested = review.summaries(db, chair)
    .filter(it => it.outlook is :suggested)
    .map(it => Version { id: it.id, revision: it.revision })
  seen.check_unchanged(
    suggested.sorted_by(it => it.id[..]),
    message: "The suggested talks have changed, so none was drafted. Please look again.",
  )

  for talk in seen.value {
    found = access.any_proposal(db, chair, talk.id)
    check_may_draft(db, found)
    put_in(edit db, found)
  }
}

// A talk that has just been announced isn't in the draft either, but the chair has to hear of that.
export mutation take_out(chair: Staff, edit db: State, id: Text) {
  found = access.any_proposal(db, chair, id)
  check_is_waiting(found)
  if found.is_drafted { db.draft.remove(found.speaker_id) }
}

// `seen` has the drafted proposals' ids, oldest first.
export mutation empty(_: Staff, edit db: State, seen: Seen<List<Text>>) {
  seen.check_unchanged(
    db.draft.all().map(row => row.value().proposal_id).sorted(),
    message: "The draft has changed, so it wasn't emptied. Please look again.",
  )

  db.draft.clear()
}

fn check_may_draft(db: State, found: Found) {
  check_is_waiting(found)
  check_may_accept(db, found.speaker_id, found.proposal.topic_id)
}

fn check_is_waiting(found: Found) {
  if found.proposal.status is not :pending {
    fail calls.invalid("The chairs have decided on this proposal, so it's no longer waiting.")
  }
}

fn put_in(edit db: State, found: Found) {
  db.draft.put(found.speaker_id, DraftedTalk {
    proposal_id: found.id,
    topic_id: found.proposal.topic_id,
  })

  db.edited_since_drafted.remove(found.id)
}
