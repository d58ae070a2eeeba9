// Matches speakers to openings, so that as many are filled as can be. Topics and speakers are just
// positions in lists here.
//
// A speaker can be placed if one of their topics has a vacancy, or can be given one by a chain of
// moves, each of which takes a placed speaker to another of their own topics. When nobody else can
// be placed that way, no lineup at all is fuller.
part proofs/matching

// For each speaker, the topic that they speak on, if any. So nobody can give two talks.
pub type Lineup = List<Size?>

pub data Pool {
  openings: List<Size>,      // for each topic, how many talks it has room for
  offers: List<List<Size>>,  // for each speaker, the topics that they've proposed
}

// ## What the answers mean

// Everyone who is placed has proposed their topic, and no topic has more talks than openings.
pub spec fn is_possible(openings: [Size], offers: [List<Size>], lineup: [Size?]) -> Bool {
  lineup.size == offers.size
    and every speaker, place in lineup {
      if place is some(topic) { topic < openings.size and offers[speaker].has(topic) }
    }
    and every topic in 0..openings.size { talks_on(lineup, topic) <= openings[topic] }
}

pub spec fn talks_on(lineup: [Size?], topic: Int) -> Int {
  lineup.count(place => place is some(it) and it == topic)
}

pub spec fn talks(lineup: [Size?]) -> Int { lineup.count(place => place is not none) }

pub spec fn can_fill_more(openings: [Size], offers: [List<Size>], than: Int) -> Bool {
  any lineup: Lineup {
    is_possible(openings, offers, lineup) and talks(lineup) > than
  }
}

// Some lineup fills this many openings, and still leaves `spare` of the topic's free.
pub spec fn can_spare(pool: Pool, filled: Int, topic: Size, spare: Int) -> Bool {
  topic < pool.openings.size and any lineup: Lineup {
    is_possible(pool.openings, pool.offers, lineup)
      and talks(lineup) >= filled
      and talks_on(lineup, topic) + spare <= pool.openings[topic]
  }
}

// The speaker has proposed this topic, and it has an opening.
spec fn is_choice(pool: Pool, speaker: Size, topic: Size) -> Bool {
  speaker < pool.offers.size
    and pool.offers[speaker].has(topic)
    and topic < pool.openings.size
    and pool.openings[topic] > 0
}

// Some lineup fills this many openings, and has this speaker on this topic.
pub spec fn can_include(pool: Pool, filled: Int, speaker: Size, topic: Size) -> Bool {
  any lineup: Lineup {
    is_possible(pool.openings, pool.offers, lineup)
      and talks(lineup) >= filled
      and speaker < lineup.size
      and lineup[speaker] == topic
  }
}

// ## The answers

// Any fullest lineup gives the same answers, so nothing depends on which one this has.
pub type Matching { pub readonly pool: Pool, pub readonly lineup: Lineup }
  // The lineup could really be used, and no other fills more openings.
  claim is_possible(@pool.openings, @pool.offers, @lineup)
  claim not can_fill_more(@pool.openings, @pool.offers, talks(@lineup))

pub fn Matching.new(take pool: Pool) -> Matching {
  claim terminates

  var lineup: Lineup = List.filled(pool.offers.size, none)
  pool.fill(edit lineup)
  Matching { pool, lineup }
}

pub fn Matching.filled(self) -> Int {
  claim result == talks(@lineup)

  placed(@lineup)
}

pub fn Matching.is_short(self, topic: Size) -> Bool {
  // A topic is short exactly when one more speaker on it would fill another opening.
  claim result == can_fill_more(@pool.openings, @pool.offers + [[topic]], talks(@lineup))
  claim result == can_spare(@pool, talks(@lineup), topic, 1)
  claim terminates

  @gain_from(1, topic) > 0
}

// How many new speakers on this topic would each fill another opening.
pub fn Matching.room_on(self, topic: Size) -> Int {
  // That's the most of its openings that a fullest lineup can leave for them.
  claim result >= 0 and can_spare(@pool, talks(@lineup), topic, result)
  claim not can_spare(@pool, talks(@lineup), topic, result + 1)
  claim terminates

  @gain_from(@pool.openings[topic], topic)
}

// How many more openings would be filled if this many new speakers proposed the topic.
fn Matching.gain_from(self, newcomers: Size, topic: Size) -> Int {
  require topic < @pool.openings.size

  spec offers = @pool.offers + only_on(topic, newcomers)
  claim result >= 0 and can_spare(@pool, talks(@lineup), topic, result)
  claim result >= newcomers or not can_spare(@pool, talks(@lineup), topic, result + 1)
  claim can_fill_more(@pool.openings, offers, talks(@lineup) + result - 1)
  claim not can_fill_more(@pool.openings, offers, talks(@lineup) + result)

  var pool = copy @pool, lineup = copy @lineup
  pool.offers.grow_by(newcomers, [topic])
  lineup.grow_by(newcomers, none)
  prove pool.offers == offers
  pool.fill(edit lineup)
  proof newcomers_take_spare_openings(@pool, pool.offers, topic, @lineup, lineup)
  proof spare_openings_take_newcomers(
    @pool,
    pool.offers,
    topic,
    talks(@lineup),
    talks(lineup) - talks(@lineup) + 1,
  )
  placed(lineup) - @filled()
}

// Whether fewer openings could be filled if this speaker had to speak on this topic, which has to
// have an opening.
pub fn Matching.is_wasteful(self, speaker: Size, topic: Size) -> Bool {
  claim if is_choice(@pool, speaker, topic) {
    result != can_include(@pool, talks(@lineup), speaker, topic)
  }

  claim terminates

  proof anyone_left_out_can_step_in(@pool, @lineup, speaker, topic)
  if @lineup[speaker] is none or @lineup[speaker] == topic { return false }

  var pool = copy @pool, lineup = copy @lineup
  pool.offers[speaker] = [topic]
  lineup[speaker] = none
  pool.fill(edit lineup)
  proof narrowing_decides(@pool, pool, lineup, speaker, topic, talks(@lineup))
  placed(lineup) < @filled()
}

fn placed(lineup: Lineup) -> Int { lineup.count(topic => topic is not none) }

// ## The search

// How a topic can take one more speaker.
type Way = blocked | vacant | by_moving(Move)

// `chain` counts this move and those that have to be made before it.
data Move { speaker: Size, to: Size, chain: Size }

fn Way.chain(self) -> Size {
  if self is :by_moving(move) { move.chain } else { 0 }
}

fn Pool.fill(self, edit lineup: Lineup) {
  proved require is_possible(@openings, @offers, lineup)
  claim is_possible(@openings, @offers, lineup)
  claim not can_fill_more(@openings, @offers, talks(lineup))
  claim every speaker, place in old lineup { place is none or lineup[speaker] is not none }

  loop {
    decreases lineup.size - talks(lineup)

    ways = @find_ways(lineup)
    (speaker, topic) = @next_to_place(lineup, ways) else {
      proof none_is_fuller(self, lineup, ways)
      return
    }

    @make_room(edit lineup, ways, topic)
    @place(edit lineup, speaker, topic)
  }
}

// Works back from the vacancies, until no more topics can be unblocked.
fn Pool.find_ways(self, lineup: Lineup) -> List<Way> {
  proved require is_possible(@openings, @offers, lineup)
  claim are_real(self, lineup, result) and are_complete(self, lineup, result)

  var ways = @vacancies(lineup)
  loop {
    decreases blocked_topics(ways)

    if not @unblock(lineup, edit ways) { return ways }
  }
}

fn Pool.vacancies(self, lineup: Lineup) -> List<Way> {
  claim are_real(self, lineup, result)

  var taken = List.filled(@openings.size, 0)
  for done, place in lineup {
    invariant every topic, count in taken { count == talks_on(lineup[..done], topic) }

    if place is some(topic) { taken[topic] += 1 }
  }

  List.filled_by(taken.size, topic => if taken[topic] < @openings[topic] {
    Way.vacant
  } else {
    Way.blocked
  })
}

// Unblocks each topic that has a speaker with somewhere else to go. Returns whether there was one.
fn Pool.unblock(self, lineup: Lineup, edit ways: List<Way>) -> Bool {
  proved require is_possible(@openings, @offers, lineup) and are_real(self, lineup, ways)
  claim are_real(self, lineup, ways)
  claim result or are_complete(self, lineup, ways)
  claim if result { blocked_topics(ways) < blocked_topics(old ways) }

  var has_changed = false
  for speaker, place in lineup {
    invariant blocked_topics(ways) + Int(has_changed) <= blocked_topics(old ways)

    // A pass that changes nothing shows that everyone on a blocked topic is stuck there.
    invariant has_changed or every earlier in 0..speaker {
      if is_on_blocked(lineup[earlier], ways) { is_stuck(@offers[earlier], ways) }
    }

    if place is some(topic)
        and ways[topic] is :blocked
        and nearest_open(@offers[speaker], ways) is some(to) {
      ways[topic] = :by_moving(Move { speaker, to, chain: ways[to].chain() + 1 })
      has_changed = true
    }
  }

  has_changed
}

fn Pool.next_to_place(self, lineup: Lineup, ways: [Way]) -> (Size, Size)? {
  proved require lineup.size == @offers.size
  claim match result {
    some((speaker, topic)) => speaker < lineup.size
      and lineup[speaker] is none
      and @offers[speaker].has(topic)
      and is_open(topic, ways)
    none => every speaker, place in lineup {
      if place is none { is_stuck(@offers[speaker], ways) }
    }
  }

  for speaker, place in lineup {
    if place is none and nearest_open(@offers[speaker], ways) is some(topic) {
      return (speaker, topic)
    }
  }

  none
}

// The first of these topics that takes the fewest moves.
fn nearest_open(topics: [Size], ways: [Way]) -> Size? {
  claim if result is some(topic) {
    topics.has(topic) and is_open(topic, ways)
  } else {
    is_stuck(topics, ways)
  }

  topics.filter(topic => ways[topic] is not :blocked).min_by(topic => ways[topic].chain())
}

fn Pool.make_room(self, edit lineup: Lineup, ways: [Way], topic: Size) {
  proved require is_possible(@openings, @offers, lineup)
  proved require are_real(self, lineup, ways) and is_open(topic, ways)
  decreases ways[topic].chain()
  claim terminates
  claim is_possible(@openings, @offers, lineup) and talks_on(lineup, topic) < @openings[topic]

  // Speakers only move, so nobody gains or loses a talk.
  claim talks(lineup) == talks(old lineup)
  claim every speaker, place in old lineup { (lineup[speaker] is none) == (place is none) }

  // Those who are further along the chain haven't moved yet.
  claim every speaker, place in old lineup {
    if place is some(at) and ways[at].chain() > ways[topic].chain() { lineup[speaker] == place }
  }

  :by_moving(move) = ways[topic] else return

  // allow(deep-input): a chain passes through each topic at most once.
  @make_room(edit lineup, ways, move.to)
  @place(edit lineup, move.speaker, move.to)
}

fn Pool.place(self, edit lineup: Lineup, speaker: Size, topic: Size) {
  proved require is_possible(@openings, @offers, lineup)
  proved require speaker < lineup.size and @offers[speaker].has(topic)
  proved require topic < @openings.size and talks_on(lineup, topic) < @openings[topic]
  claim is_possible(@openings, @offers, lineup)
  claim if (old lineup)[speaker] is some(left) and left != topic {
    talks_on(lineup, left) < @openings[left]
  }

  lineup[speaker] = topic
}
