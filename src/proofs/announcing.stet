// Why deciding on proposals one after another leaves the call as the summary foresaw.
part of announcing

spec fn outcome(db: State, declines_rest: Bool, id: Text, stored: Private<Proposal>) -> Status {
  if is_in_draft(db, id) { return :accepted }
  if declines_rest and is_of_the_rest(db, id) { :declined } else { opened(stored).status }
}

spec fn announced_call(db: State, declines_rest: Bool) -> Call {
  Call {
    wanted: saved_call(db).wanted,
    entries: db.proposals.entries().map(((id, stored)) => {
      Entry { ..saved_entry(db, stored), status: outcome(db, declines_rest, id, stored) }
    }),
  }
}

// Nothing joins the draft, and each proposal that changes leaves it.
spec fn only_decides(before: State, after: State) -> Bool {
  identical(after, State {
    ..before,
    proposals: after.proposals,
    draft: after.draft,
    edited_since_drafted: after.edited_since_drafted,
  })
    and meaning.have_same_ids(before, after)
    and every speaker: Text {
      if after.draft.has(speaker) { after.draft.row(speaker) == before.draft.row(speaker) }
    }
    and every id: Text {
      identical(after.proposals.row(id), before.proposals.row(id)) or not is_in_draft(after, id)
    }
}

// One proposal has been decided on, and no talk has lost its place by that.
spec fn is_settled(before: State, after: State, found: Found, status: Status) -> Bool {
  only_decides(before, after)
    and after.proposals.differs_only_at(before.proposals, found.id)
    and after.proposals.row(found.id) is some(now)
    and now.owner == found.speaker_id
    and opened(now) == Proposal { ..found.proposal, status }
    and not is_in_draft(after, found.id)
    and (status is not :accepted or state.has_place(after, now.owner, opened(now).topic_id))
    and every speaker: Text {
      if state.has_one_at_most(before, speaker) { state.has_one_at_most(after, speaker) }
    }
    and every topic_id: Text {
      if state.is_within_wanted(before, topic_id) { state.is_within_wanted(after, topic_id) }
    }
}

// These have been accepted if they were drafted, and otherwise declined. No others have changed.
spec fn has_decided(before: State, after: State, done: [Found]) -> Bool {
  only_decides(before, after) and every id: Text {
    if done.any(it => it.id == id) {
      before.proposals.row(id) is some(was)
        and after.proposals.row(id) is some(now)
        and now.owner == was.owner
        and opened(now) == Proposal {
          ..opened(was),
          status: if is_in_draft(before, id) { :accepted } else { :declined },
        }
        and not is_in_draft(after, id)
    } else {
      identical(after.proposals.row(id), before.proposals.row(id))
    }
  }
}

proof fn announced_as_foreseen(before: State, after: State, declines_rest: Bool) {
  require identical(before.topics, after.topics) and identical(before.disabled, after.disabled)
  require meaning.have_same_ids(before, after)
  require every id: Text {
    if before.proposals.row(id) is some(was) {
      after.proposals.row(id) is some(now)
        and now.owner == was.owner
        and opened(now).topic_id == opened(was).topic_id
        and opened(now).status == outcome(before, declines_rest, id, was)
    }
  }

  claim saved_call(after) == announced_call(before, declines_rest)
}
