// Matches speakers to openings, so that as many are filled as can be. Topics and speakers are just
// positions in lists here.
//
// A speaker can be placed if one of their topics has a vacancy, or can be given one by a chain of
// moves, each of which takes a placed speaker to another of their own topics. When nobody else can
// be placed that way, no lineup at all is fuller.

// For each speaker, the topic that they speak on, if any. So nobody can give two talks.
pub type Lineup = List<Size?>

pub data Pool {
  openings: List<Size>,      // for each topic, how many talks it has room for
  offers: List<List<Size>>,  // for each speaker, the topics that they've proposed
}

pub type Matching { pool: Pool, pub readonly lineup: Lineup }

// Where there's a choice of whom to leave out, earlier speakers are kept.
pub fn Matching.new(take pool: Pool) -> Matching {
  var lineup: Lineup = List.filled(pool.offers.size, none)
  pool.fill(edit lineup)
  Matching { pool, lineup }
}

pub fn Matching.filled(self) -> Int { placed(@lineup) }

pub fn Matching.is_short(self, topic: Size) -> Bool { @gain_from(1, topic) > 0 }

// How many more openings would be filled if some new speakers each offered just this topic.
pub fn Matching.gain_from(self, newcomers: Size, topic: Size) -> Int {
  var pool = copy @pool, lineup = copy @lineup
  for _ in 0..newcomers {
    pool.offers.push([topic])
    lineup.push(none)
  }

  pool.fill(edit lineup)
  placed(lineup) - @filled()
}

// Whether fewer openings could be filled if this speaker had to speak on this topic.
pub fn Matching.is_wasteful(self, speaker: Size, topic: Size) -> Bool {
  if @lineup[speaker] is none or @lineup[speaker] == topic { return false }

  var pool = copy @pool, lineup = copy @lineup
  pool.offers[speaker] = [topic]
  lineup[speaker] = none
  pool.fill(edit lineup)
  placed(lineup) < @filled()
}

fn placed(lineup: Lineup) -> Int { lineup.count(topic => topic is not none) }

// ## The search

// How a topic can take one more speaker.
type Way = blocked | vacant | by_moving(Move)

// `chain` counts this move and those that have to be made before it.
data Move { speaker: Size, to: Size, chain: Size }

fn Way.chain(self) -> Size {
  if self is :by_moving(move) { move.chain } else { 0 }
}

fn Pool.fill(self, edit lineup: Lineup) {
  loop {
    ways = @find_ways(lineup)
    (speaker, topic) = @next_to_place(lineup, ways) else return
    @make_room(edit lineup, ways, topic)
    lineup[speaker] = topic
  }
}

// Works back from the vacancies, until no more topics can be unblocked.
fn Pool.find_ways(self, lineup: Lineup) -> List<Way> {
  var ways = @vacancies(lineup)
  while @unblock(lineup, edit ways) {}
  ways
}

fn Pool.vacancies(self, lineup: Lineup) -> List<Way> {
  var taken = List.filled(@openings.size, 0)
  for place in lineup {
    if place is some(topic) { taken[topic] += 1 }
  }

  List.filled_by(taken.size, topic => if taken[topic] < @openings[topic] {
    Way.vacant
  } else {
    Way.blocked
  })
}

// Unblocks each topic that has a speaker with somewhere else to go. Returns whether there was one.
fn Pool.unblock(self, lineup: Lineup, edit ways: List<Way>) -> Bool {
  var has_changed = false
  for speaker, place in lineup {
    if place is some(topic)
        and ways[topic] is :blocked
        and first_open(@offers[speaker], ways) is some(to) {
      ways[topic] = :by_moving(Move { speaker, to, chain: ways[to].chain() + 1 })
      has_changed = true
    }
  }

  has_changed
}

fn Pool.next_to_place(self, lineup: Lineup, ways: [Way]) -> (Size, Size)? {
  for speaker, place in lineup {
    if place is none and first_open(@offers[speaker], ways) is some(topic) {
      return (speaker, topic)
    }
  }

  none
}

fn first_open(topics: [Size], ways: [Way]) -> Size? {
  topics.first_where(topic => ways[topic] is not :blocked)
}

fn Pool.make_room(self, edit lineup: Lineup, ways: [Way], topic: Size) {
  :by_moving(move) = ways[topic] else return
  @make_room(edit lineup, ways, move.to)
  lineup[move.speaker] = move.to
}
