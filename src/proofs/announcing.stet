// Why deciding on proposals one after another leaves the call as the summary foresaw.
part of announcing

spec fn outcome(db: State, declines_rest: Bool, id: Text, stored: Private<Proposal>) -> Status {
  if is_in_draft(db, id) { return :accepted }
  if declines_rest and is_of_the_rest(db, id) { :declined } else { opened(stored).status }
}

spec fn announced_call(db: State, declines_rest: Bool) -> Call {
  Call {
    wanted: saved_call(db).wanted,
    entries: db.proposals.entries().map(((id, stored)) => {
      Entry { ..saved_entry(db, stored), status: outcome(db, declines_rest, id, stored) }
    }),
  }
}

// These have been accepted if they were drafted, and otherwise declined. No others have changed.
spec fn has_decided(before: State, after: State, done: [Found]) -> Bool {
  only_decides(before, after) and every id: Text {
    if done.any(it => it.id == id) {
      before.proposals.row(id) is some(was)
        and after.proposals.row(id) is some(now)
        and now.owner == was.owner
        and opened(now) == Proposal {
          ..opened(was),
          status: if is_in_draft(before, id) { :accepted } else { :declined },
        }
        and not is_in_draft(after, id)
    } else {
      identical(after.proposals.row(id), before.proposals.row(id))
    }
  }
}

proof fn announced_as_foreseen(before: State, after: State, declines_rest: Bool) {
  require identical(before.topics, after.topics) and identical(before.disabled, after.disabled)
  require meaning.have_same_ids(before, after)
  require every id: Text {
    if before.proposals.row(id) is some(was) {
      after.proposals.row(id) is some(now)
        and now.owner == was.owner
        and opened(now).topic_id == opened(was).topic_id
        and opened(now).status == outcome(before, declines_rest, id, was)
    }
  }

  claim saved_call(after) == announced_call(before, declines_rest)
}
