// What saving one decision does, for an announcement's proof to add up.
part of decisions

// Nothing joins the draft, and each proposal that changes leaves it.
pub spec fn only_decides(before: State, after: State) -> Bool {
  identical(after, State {
    ..before,
    proposals: after.proposals,
    draft: after.draft,
    edited_since_drafted: after.edited_since_drafted,
  })
    and meaning.have_same_ids(before, after)
    and every speaker: Text {
      if after.draft.has(speaker) { after.draft.row(speaker) == before.draft.row(speaker) }
    }
    and every id: Text {
      identical(after.proposals.row(id), before.proposals.row(id)) or not is_in_draft(after, id)
    }
}

// One proposal has been decided on, and no talk has lost its place by that.
spec fn is_settled(before: State, after: State, found: Found, status: Status) -> Bool {
  only_decides(before, after)
    and after.proposals.differs_only_at(before.proposals, found.id)
    and after.proposals.row(found.id) is some(now)
    and now.owner == found.speaker_id
    and opened(now) == Proposal { ..found.proposal, status }
    and not is_in_draft(after, found.id)
    and (status is not :accepted or state.breaks_no_limit(after, now.owner, opened(now).topic_id))
    and every speaker: Text {
      if state.has_one_at_most(before, speaker) { state.has_one_at_most(after, speaker) }
    }
    and every topic_id: Text {
      if state.is_within_wanted(before, topic_id) { state.is_within_wanted(after, topic_id) }
    }
}
