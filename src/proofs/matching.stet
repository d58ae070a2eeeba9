// Why no lineup is fuller than the one at which the search stops.
//
// By then every blocked topic is full, so no lineup has more talks on those. And everyone who has
// proposed any other topic is already speaking on one, so no lineup has more talks on the rest.
part of matching

spec fn is_open(topic: Size, ways: [Way]) -> Bool {
  topic < ways.size and ways[topic] is not :blocked
}

spec fn is_stuck(topics: [Size], ways: [Way]) -> Bool {
  every topic in topics { not is_open(topic, ways) }
}

spec fn is_on_blocked(place: Size?, ways: [Way]) -> Bool {
  place is some(topic) and topic < ways.size and ways[topic] is :blocked
}

// Each way says something true about the lineup.
spec fn are_real(pool: Pool, lineup: [Size?], ways: [Way]) -> Bool {
  ways.size == pool.openings.size and every topic, way in ways {
    match way {
      :blocked => talks_on(lineup, topic) >= pool.openings[topic]
      :vacant => talks_on(lineup, topic) < pool.openings[topic]
      :by_moving(move) => move.speaker < min(lineup.size, pool.offers.size)
        and lineup[move.speaker] is some(at)
        and at == topic
        and pool.offers[move.speaker].has(move.to)
        and is_open(move.to, ways)
        and ways[move.to].chain() < move.chain
    }
  }
}

// Nobody on a blocked topic could move to an open one.
spec fn are_complete(pool: Pool, lineup: [Size?], ways: [Way]) -> Bool {
  lineup.size == pool.offers.size and every speaker, place in lineup {
    if is_on_blocked(place, ways) { is_stuck(pool.offers[speaker], ways) }
  }
}

spec fn blocked_topics(ways: [Way]) -> Int { ways.count(way => way is :blocked) }

spec fn blocked_talks(lineup: [Size?], ways: [Way]) -> Int {
  lineup.count(place => is_on_blocked(place, ways))
}

proof fn none_is_fuller(pool: Pool, lineup: Lineup, ways: [Way]) {
  require is_possible(pool.openings, pool.offers, lineup)
  require are_real(pool, lineup, ways) and are_complete(pool, lineup, ways)
  require every speaker, place in lineup {
    if place is none { is_stuck(pool.offers[speaker], ways) }
  }

  claim not can_fill_more(pool.openings, pool.offers, talks(lineup))

  prove every other: Lineup {
    if is_possible(pool.openings, pool.offers, other) { talks(other) <= talks(lineup) }
  } by {
    no_more_on_blocked(lineup, other, ways)
    no_more_on_open(lineup, other, ways)
  }
}

proof fn no_more_on_blocked(lineup: [Size?], other: [Size?], ways: [Way]) {
  require every topic, way in ways {
    if way is :blocked { talks_on(other, topic) <= talks_on(lineup, topic) }
  }

  claim blocked_talks(other, ways) <= blocked_talks(lineup, ways)

  if ways.size > 0 {
    no_more_on_blocked(lineup, other, ways[..ways.size - 1])
    split_off_last_topic(lineup, ways)
    split_off_last_topic(other, ways)  // Both sides of the comparison split in the same way.
  }
}

proof fn split_off_last_topic(lineup: [Size?], ways: [Way]) {
  require ways.size > 0

  spec last = ways.size - 1
  claim blocked_talks(lineup, ways)
    == blocked_talks(lineup, ways[..last])
      + if ways[last] is :blocked { talks_on(lineup, last) } else { 0 }

  if lineup.size > 0 { split_off_last_topic(lineup[..lineup.size - 1], ways) }
}

proof fn no_more_on_open(lineup: [Size?], other: [Size?], ways: [Way]) {
  require other.size == lineup.size
  require every speaker, place in other {
    if place is not none and not is_on_blocked(place, ways) {
      lineup[speaker] is not none and not is_on_blocked(lineup[speaker], ways)
    }
  }

  claim talks(other) - blocked_talks(other, ways) <= talks(lineup) - blocked_talks(lineup, ways)

  if lineup.size > 0 {
    no_more_on_open(lineup[..lineup.size - 1], other[..other.size - 1], ways)
  }
}
