// Facts about calls, which don't depend on how their figures are worked out.
part of meaning

pub proof fn waiting_entries_take_nothing(call: Call, added: [Entry]) {
  require every entry in added { entry.status is :pending }

  spec larger = call.with_more(added)
  claim larger.accepted() == call.accepted()
  claim every id: Text { larger.accepted_on(id) == call.accepted_on(id) }
  claim every id: Text { larger.has_talk(id) == call.has_talk(id) }
}

// ## Why accepting a talk that fits loses nothing

pub proof fn saved_acceptance_loses_nothing(before: State, after: State, id: Text) {
  spec applies = before.proposals.row(id) is some(was)
    and after.proposals.row(id) is some(now)
    and is_fitting_acceptance(saved_call(before), saved_entry(before, was), saved_entry(after, now))

  require identical(before.topics, after.topics) and identical(before.disabled, after.disabled)
  require any at, row in before.proposals.entries() {
    row.0 == id
      and after.proposals.row(id) is some(now)
      and after.proposals.entries() == before.proposals.entries().with_item_at(at, (id, now))
  }

  claim if applies { saved_call(after).can_fill_as_much_as(saved_call(before)) }

  if applies
      and before.proposals.entries().find_where(row => row.0 == id) is some(at)
      and after.proposals.row(id) is some(now) {
    acceptance_loses_nothing(saved_call(before), saved_call(after), at, saved_entry(after, now))
  }
}

// With the draft, drafting a talk is the same as accepting it.
pub proof fn drafted_acceptance_loses_nothing(before: State, after: State, id: Text) {
  spec applies = before.proposals.row(id) is some(was)
    and after.proposals.row(id) is some(now)
    and (drafted_entry(before, id, was) == drafted_entry(after, id, now)
      or is_fitting_acceptance(
        drafted_call(before),
        drafted_entry(before, id, was),
        drafted_entry(after, id, now),
      ))

  require identical(before.topics, after.topics) and identical(before.disabled, after.disabled)
  require have_same_ids(before, after) and after.proposals.differs_only_at(before.proposals, id)
  require every other: Text {
    other == id or is_in_draft(after, other) == is_in_draft(before, other)
  }

  claim if applies {
    drafted_call(after).can_fill_as_much_as(drafted_call(before))
  }

  if applies
      and before.proposals.entries().find_where(row => row.0 == id) is some(at)
      and after.proposals.row(id) is some(now) {
    entry = drafted_entry(after, id, now)
    prove drafted_call(after).entries == drafted_call(before).entries.with_item_at(at, entry)
    if drafted_call(before).entries[at] == entry {
      prove drafted_call(after) == drafted_call(before)
    } else {
      acceptance_loses_nothing(drafted_call(before), drafted_call(after), at, entry)
    }
  }
}

spec fn is_fitting_acceptance(call: Call, was: Entry, now: Entry) -> Bool {
  was.status is not :accepted
    and not was.is_speaker_disabled
    and now == Entry { ..was, status: :accepted }
    and call.would_fit(was.speaker_id, was.topic_id)
}

spec fn accepts(before: Call, after: Call, at: Int, now: Entry) -> Bool {
  0 <= at < before.entries.size
    and is_fitting_acceptance(before, before.entries[at], now)
    and after.wanted == before.wanted
    and after.entries == before.entries.with_item_at(at, now)
}

proof fn acceptance_loses_nothing(before: Call, after: Call, at: Int, now: Entry) {
  require accepts(before, after, at, now)

  claim after.can_fill_as_much_as(before)

  talk = Entry { ..now, status: :pending }
  reopened = before.with_more([talk])
  waiting_entries_take_nothing(before, [talk])
  prove every choice: Choice {
    if before.can_accept(choice.talks) { reopened.can_accept(choice.talks) }
  }

  prove every choice: Choice {
    if reopened.can_accept(choice.talks) and choice.talks.has(talk) {
      after.can_fill(before.accepted() + choice.talks.size)
    }
  } by {
    the_rest_can_follow(before, after, at, now, choice.talks)
  }
}

proof fn the_rest_can_follow(before: Call, after: Call, at: Int, now: Entry, chosen: [Entry]) {
  spec talk = Entry { ..now, status: :pending }

  require accepts(before, after, at, now)
  require before.with_more([talk]).can_accept(chosen) and chosen.has(talk)

  claim after.can_fill(before.accepted() + chosen.size)

  waiting_entries_take_nothing(before, [talk])
  prove after.accepted() == before.accepted() + 1
  prove every id: Text {
    after.accepted_on(id) == before.accepted_on(id) + Int(id == talk.topic_id)
  }

  prove every id: Text {
    if after.has_talk(id) { before.has_talk(id) or id == talk.speaker_id }
  }

  if chosen.find(talk) is some(place) {
    rest = Choice { talks: chosen.without(place) }
    prove every other in rest.talks { chosen.has(other) and other.speaker_id != talk.speaker_id }
    prove every other in rest.talks { after.is_waiting(other) }
    prove every id: Text {
      on_topic(chosen, id) == on_topic(rest.talks, id) + Int(id == talk.topic_id)
    }

    prove after.can_accept(rest.talks)
  }
}
