// Why no lineup is fuller than the one at which the search stops.
//
// By then every blocked topic is full, so no lineup has more talks on those. And everyone who has
// proposed any other topic is already speaking on one, so no lineup has more talks on the rest.
part of matching

spec fn is_open(topic: Size, ways: [Way]) -> Bool {
  topic < ways.size and ways[topic] is not :blocked
}

spec fn is_stuck(topics: [Size], ways: [Way]) -> Bool {
  every topic in topics { not is_open(topic, ways) }
}

spec fn is_on_blocked(place: Size?, ways: [Way]) -> Bool {
  place is some(topic) and topic < ways.size and ways[topic] is :blocked
}

// Each way says something true about the lineup.
spec fn are_real(pool: Pool, lineup: [Size?], ways: [Way]) -> Bool {
  ways.size == pool.openings.size and every topic, way in ways {
    match way {
      :blocked => talks_on(lineup, topic) >= pool.openings[topic]
      :vacant => talks_on(lineup, topic) < pool.openings[topic]
      :by_moving(move) => move.speaker < min(lineup.size, pool.offers.size)
        and lineup[move.speaker] is some(at)
        and at == topic
        and pool.offers[move.speaker].has(move.to)
        and is_open(move.to, ways)
        and ways[move.to].chain() < move.chain
    }
  }
}

// Nobody on a blocked topic could move to an open one.
spec fn are_complete(pool: Pool, lineup: [Size?], ways: [Way]) -> Bool {
  lineup.size == pool.offers.size and every speaker, place in lineup {
    if is_on_blocked(place, ways) { is_stuck(pool.offers[speaker], ways) }
  }
}

spec fn blocked_topics(ways: [Way]) -> Int { ways.count(way => way is :blocked) }

spec fn blocked_talks(lineup: [Size?], ways: [Way]) -> Int {
  lineup.count(place => is_on_blocked(place, ways))
}

proof fn none_is_fuller(pool: Pool, lineup: Lineup, ways: [Way]) {
  require is_possible(pool.openings, pool.offers, lineup)
  require are_real(pool, lineup, ways) and are_complete(pool, lineup, ways)
  require every speaker, place in lineup {
    if place is none { is_stuck(pool.offers[speaker], ways) }
  }

  claim not can_fill_more(pool.openings, pool.offers, talks(lineup))

  prove every other: Lineup {
    if is_possible(pool.openings, pool.offers, other) { talks(other) <= talks(lineup) }
  } by {
    no_more_on_blocked(lineup, other, ways)
    no_more_on_open(lineup, other, ways)
  }
}

proof fn no_more_on_blocked(lineup: [Size?], other: [Size?], ways: [Way]) {
  require every topic, way in ways {
    if way is :blocked { talks_on(other, topic) <= talks_on(lineup, topic) }
  }

  claim blocked_talks(other, ways) <= blocked_talks(lineup, ways)

  if ways.size > 0 {
    no_more_on_blocked(lineup, other, ways[..ways.size - 1])
    split_off_last_topic(lineup, ways)
    split_off_last_topic(other, ways)  // Both sides of the comparison split in the same way.
  }
}

proof fn split_off_last_topic(lineup: [Size?], ways: [Way]) {
  require ways.size > 0

  spec last = ways.size - 1
  claim blocked_talks(lineup, ways)
    == blocked_talks(lineup, ways[..last])
      + if ways[last] is :blocked { talks_on(lineup, last) } else { 0 }

  if lineup.size > 0 { split_off_last_topic(lineup[..lineup.size - 1], ways) }
}

proof fn no_more_on_open(lineup: [Size?], other: [Size?], ways: [Way]) {
  require other.size == lineup.size
  require every speaker, place in other {
    if place is not none and not is_on_blocked(place, ways) {
      lineup[speaker] is not none and not is_on_blocked(lineup[speaker], ways)
    }
  }

  claim talks(other) - blocked_talks(other, ways) <= talks(lineup) - blocked_talks(lineup, ways)

  if lineup.size > 0 {
    no_more_on_open(lineup[..lineup.size - 1], other[..other.size - 1], ways)
  }
}

// ## Why the room on a topic is the openings that it can spare

spec fn only_on(topic: Size, speakers: Size) -> [List<Size>] {
  range_list(0, speakers).map(_ => [topic])
}

// `offers` has the pool's speakers, and then others who propose just this topic.
spec fn adds_newcomers(pool: Pool, offers: [List<Size>], topic: Size) -> Bool {
  topic < pool.openings.size
    and pool.offers.size <= offers.size
    and every speaker, offered in offers {
      if speaker < pool.offers.size { offered == pool.offers[speaker] } else { offered == [topic] }
    }
}

// If everyone has kept a talk, sending the newcomers home leaves a lineup that's as full as before.
proof fn newcomers_take_spare_openings(
  pool: Pool,
  offers: List<List<Size>>,
  topic: Size,
  before: Lineup,
  after: Lineup,
) {
  require adds_newcomers(pool, offers, topic) and is_possible(pool.openings, offers, after)
  require before.size == pool.offers.size
    and not can_fill_more(pool.openings, pool.offers, talks(before))
  require every speaker, place in before { place is none or after[speaker] is not none }

  claim talks(after) >= talks(before)
  claim can_spare(pool, talks(before), topic, talks(after) - talks(before))

  kept: Lineup = after[..before.size]
  added = after[before.size..]
  prove talks(kept) >= talks(before)
  prove talks_on(added, topic) == talks(added)
  prove is_possible(pool.openings, pool.offers, kept)
}

proof fn spare_openings_take_newcomers(
  pool: Pool,
  offers: List<List<Size>>,
  topic: Size,
  filled: Int,
  spare: Int,
) {
  require adds_newcomers(pool, offers, topic)

  claim if 0 <= spare <= offers.size - pool.offers.size and can_spare(pool, filled, topic, spare) {
    can_fill_more(pool.openings, offers, filled + spare - 1)
  }

  prove every lineup: Lineup {
    if 0 <= spare <= offers.size - pool.offers.size
        and is_possible(pool.openings, pool.offers, lineup)
        and talks_on(lineup, topic) + spare <= pool.openings[topic] {
      can_fill_more(pool.openings, offers, talks(lineup) + spare - 1)
    }
  } by {
    seat_newcomers(pool, offers, topic, lineup, spare)
  }
}

// Extends the lineup by one newcomer at a time.
proof fn seat_newcomers(
  pool: Pool,
  offers: List<List<Size>>,
  topic: Size,
  lineup: Lineup,
  spare: Int,
) {
  require adds_newcomers(pool, offers, topic)
  require pool.offers.size <= lineup.size and 0 <= spare <= offers.size - lineup.size
  require is_possible(pool.openings, offers[..lineup.size], lineup)
  require talks_on(lineup, topic) + spare <= pool.openings[topic]
  decreases offers.size - lineup.size

  claim can_fill_more(pool.openings, offers, talks(lineup) + spare - 1)

  if spare > 0 {
    seat_newcomers(pool, offers, topic, lineup + [some(topic)], spare - 1)
  } else if lineup.size < offers.size {
    seat_newcomers(pool, offers, topic, lineup + [none], 0)
  }
}

// ## Why a choice is wasteful just when no fullest lineup has it

// They take a vacancy, or else the place of someone who is speaking on that topic.
proof fn anyone_left_out_can_step_in(pool: Pool, lineup: Lineup, speaker: Size, topic: Size) {
  require is_possible(pool.openings, pool.offers, lineup)

  spec applies = is_choice(pool, speaker, topic) and lineup[speaker] is none
  claim if applies { can_include(pool, talks(lineup), speaker, topic) }

  if applies {
    if lineup.find_where(place => place == topic) is some(other) {
      swapped: Lineup = lineup.with_item_at(other, none).with_item_at(speaker, some(topic))
      prove is_possible(pool.openings, pool.offers, swapped) and talks(swapped) == talks(lineup)
    } else {
      added: Lineup = lineup.with_item_at(speaker, some(topic))
      prove talks_on(lineup, topic) == 0
      prove is_possible(pool.openings, pool.offers, added) and talks(added) > talks(lineup)
    }
  }
}

// `narrowed` gives the speaker no other topic, and `lineup` is its fullest.
proof fn narrowing_decides(
  pool: Pool,
  narrowed: Pool,
  lineup: Lineup,
  speaker: Size,
  topic: Size,
  filled: Int,
) {
  require speaker < pool.offers.size and narrowed.openings == pool.openings
  require narrowed.offers == pool.offers.with_item_at(speaker, [topic])
  require is_possible(narrowed.openings, narrowed.offers, lineup)
  require not can_fill_more(narrowed.openings, narrowed.offers, talks(lineup))

  claim if is_choice(pool, speaker, topic) {
    can_include(pool, filled, speaker, topic) == (talks(lineup) >= filled)
  }

  if is_choice(pool, speaker, topic) {
    prove is_possible(pool.openings, pool.offers, lineup)
    anyone_left_out_can_step_in(pool, lineup, speaker, topic)
    prove every other: Lineup {
      if is_possible(pool.openings, pool.offers, other) and other[speaker] == topic {
        is_possible(narrowed.openings, narrowed.offers, other)
      }
    }
  }
}
