// Why new speakers on a topic each fill another opening, just when a fullest program can leave that
// many of its openings free.
part of forecast

proof fn need_is_right(both: Translation, filled: Int, topic: Size, need: Need) {
  require both.is_faithful() and topic < both.call.wanted.size
  require not can_fill_more(both.pool.openings, both.pool.offers, filled)
  require need.is_short == can_spare(both.pool, filled, topic, 1)
  require can_spare(both.pool, filled, topic, need.room)
  require not can_spare(both.pool, filled, topic, need.room + 1)

  spec call = both.call
  spec most = call.accepted() + filled
  spec topic_id = call.wanted[topic].0
  claim call.is_shortage_right(most, topic_id, need.is_short)
  claim call.is_room_right(most, topic_id, need.room)

  same_filling(both, filled + 1)
  prove every newcomers: List<Entry> {
    if call.are_newcomers(newcomers, topic_id) {
      (newcomers.size <= need.room) == call.with_more(newcomers).can_fill(most + newcomers.size)
    }
  } by {
    same_sparing(both, filled, topic, newcomers.size)
    newcomers_fill_what_is_left(call, most, topic, newcomers)
  }

  prove need.is_short == (need.room > 0)
}

// Accepting these would leave at least `spare` of the topic's openings free.
spec fn leaves_free(call: Call, chosen: [Entry], topic: Size, spare: Int) -> Bool {
  call.can_accept(chosen)
    and call.wanted.get(topic) is some((id, wanted))
    and call.accepted_on(id) + on_topic(chosen, id) + spare <= wanted
}

spec fn can_leave_free(call: Call, most: Int, topic: Size, spare: Int) -> Bool {
  any choice: Choice {
    leaves_free(call, choice.talks, topic, spare) and call.accepted() + choice.talks.size >= most
  }
}

proof fn same_sparing(both: Translation, filled: Int, topic: Size, spare: Int) {
  require both.is_faithful() and topic < both.call.wanted.size

  claim can_leave_free(both.call, both.call.accepted() + filled, topic, spare)
    == can_spare(both.pool, filled, topic, spare)

  both_ways(both)
}

spec fn are_new_on(call: Call, topic: Size, newcomers: [Entry]) -> Bool {
  have_different_ids(call.wanted)
    and topic < call.wanted.size
    and call.are_newcomers(newcomers, call.wanted[topic].0)
}

proof fn newcomers_fill_what_is_left(call: Call, most: Int, topic: Size, newcomers: [Entry]) {
  require are_new_on(call, topic, newcomers) and not call.can_fill(most + 1)

  spec larger = call.with_more(newcomers)
  claim larger.can_fill(most + newcomers.size) == can_leave_free(call, most, topic, newcomers.size)

  meaning.waiting_entries_take_nothing(call, newcomers)
  prove every choice: Choice {
    if leaves_free(call, choice.talks, topic, newcomers.size) {
      larger.can_fill(call.accepted() + choice.talks.size + newcomers.size)
    }
  } by {
    add_newcomers(call, topic, newcomers, choice.talks)
  }

  prove every choice: Choice {
    if larger.can_accept(choice.talks)
        and call.accepted() + choice.talks.size >= most + newcomers.size {
      can_leave_free(call, most, topic, newcomers.size)
    }
  } by {
    remove_newcomers(call, most, topic, newcomers, choice.talks)
  }
}

proof fn add_newcomers(call: Call, topic: Size, newcomers: [Entry], chosen: [Entry]) {
  require are_new_on(call, topic, newcomers) and leaves_free(call, chosen, topic, newcomers.size)

  spec larger = call.with_more(newcomers)
  claim larger.can_fill(call.accepted() + chosen.size + newcomers.size)

  meaning.waiting_entries_take_nothing(call, newcomers)
  choice = Choice { talks: chosen + newcomers }
  prove have_different_speakers(choice.talks)
  prove every talk in choice.talks { larger.is_waiting(talk) }
  prove every number, other in call.wanted {
    on_topic(newcomers, other.0) == if number == topic { newcomers.size } else { 0 }
  }

  prove larger.can_accept(choice.talks)
}

// The others can't be more than `most`, so every newcomer must have been chosen.
proof fn remove_newcomers(call: Call, most: Int, topic: Size, newcomers: [Entry], chosen: [Entry]) {
  require are_new_on(call, topic, newcomers) and not call.can_fill(most + 1)
  require call.with_more(newcomers).can_accept(chosen)
  require call.accepted() + chosen.size >= most + newcomers.size

  claim can_leave_free(call, most, topic, newcomers.size)

  meaning.waiting_entries_take_nothing(call, newcomers)
  kept = Choice { talks: chosen.filter(it => not newcomers.has(it)) }
  removed = chosen.filter(it => newcomers.has(it))
  topic_id = call.wanted[topic].0
  prove have_different_speakers(removed)
  pigeonhole(removed, it => it, newcomers)
  prove kept.talks.size + removed.size == chosen.size
  prove every other in call.wanted { on_topic(kept.talks, other.0) <= on_topic(chosen, other.0) }
  prove call.can_accept(kept.talks)
  prove on_topic(kept.talks, topic_id) + removed.size == on_topic(chosen, topic_id)
  prove leaves_free(call, kept.talks, topic, newcomers.size)
}
