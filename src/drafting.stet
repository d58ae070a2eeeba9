// What the chairs can do to their draft of the program. Nothing here decides on a proposal or mails
// anyone.
import calls { Seen }
import server/backend { Staff }
import ./access { Found }
import ./draft
import ./meaning { drafted_call, is_in_draft }
import ./outlook { outlooks_of }
import ./places { check_has_place, check_leaves_no_gap }
import ./proposals { Version, is_current }
import ./ratings
import ./state { State, drafts_soundly }

spec fn changes_only_draft(before: State, after: State) -> Bool {
  identical(after, State {
    ..before,
    draft: after.draft,
    edited_since_drafted: after.edited_since_drafted,
  })
}

// The draft gains these talks, in the words that the chair saw, and gains or loses no other.
spec fn adds_just(before: State, after: State, talks: [Version]) -> Bool {
  changes_only_draft(before, after)
    and every talk in talks { is_current(before, talk) }
    and every id: Text {
      is_in_draft(after, id) == (is_in_draft(before, id) or talks.any(it => it.id == id))
    }
}

export mutation add(chair: Staff, edit db: State, seen: Seen<Version>, was_warned_of_gap: Bool) {
  claim if succeeds { adds_just(old db, db, [seen.value]) }

  // Unless the chair was warned, drafting never lowers how much could be filled with the draft.
  claim if succeeds and not was_warned_of_gap {
    drafted_call(db).can_fill_as_much_as(drafted_call(old db))
  }

  found = access.any_proposal(db, chair, seen.value.id)
  seen.check_unchanged(found.version())
  if found.is_drafted { return }

  check_may_draft(db, found)
  if not was_warned_of_gap {
    check_leaves_no_gap(db, access.drafted_entries(db, chair), found, "Draft")
  }

  draft.put_in(edit db, found)
  proof meaning.drafted_acceptance_loses_nothing(old db, db, found.id)
}

// `seen` has the talks that Program showed as suggested, oldest first.
export mutation add_suggested(chair: Staff, edit db: State, seen: Seen<List<Version>>) {
  claim if succeeds {
    adds_just(old db, db, seen.value) and drafts_soundly(old db, db)
  }

  seen.check_unchanged(
    suggested_talks(db, chair),
    message: "The suggested talks have changed, so none was drafted. Please look again.",
  )

  for done, talk in seen.value {
    invariant adds_just(old db, db, seen.value[..done])
    invariant drafts_soundly(old db, db)

    found = access.any_proposal(db, chair, talk.id)
    check_may_draft(db, found)
    draft.put_in(edit db, found)
  }
}

fn suggested_talks(db: State, chair: Staff) -> List<Version> {
  claim if succeeds {
    every talk in result { is_current(db, talk) }
  }

  all = access.all_proposals(db, chair)
  var talks = List<Version>()
  for at, outlook in outlooks_of(db, all, ratings.for_suggesting(db, chair, all)) {
    if outlook is :suggested { talks.push(all[at].version()) }
  }

  talks
}

// A talk that has just been announced isn't in the draft either, but the chair has to hear of that.
export mutation take_out(chair: Staff, edit db: State, id: Text) {
  claim changes_only_draft(old db, db)
  claim if succeeds {
    every other: Text {
      is_in_draft(db, other) == (is_in_draft(old db, other) and other != id)
    }
  }

  found = access.any_proposal(db, chair, id)
  check_is_waiting(found)
  draft.take_out(edit db, found.speaker_id, id)
}

// `seen` has the drafted proposals' ids, oldest first.
export mutation empty(_: Staff, edit db: State, seen: Seen<List<Text>>) {
  claim changes_only_draft(old db, db)
  claim if succeeds { db.draft.size() == 0 }

  seen.check_unchanged(
    db.draft.all().map(row => row.value().proposal_id).sorted(),
    message: "The draft has changed, so it wasn't emptied. Please look again.",
  )

  draft.empty(edit db)
}

fn check_may_draft(db: State, found: Found) {
  check_is_waiting(found)
  check_has_place(db, found.speaker_id, found.proposal.topic_id)
}

fn check_is_waiting(found: Found) {
  if found.proposal.status is not :pending {
    fail calls.invalid("The chairs have decided on this proposal, so it's no longer waiting.")
  }
}
