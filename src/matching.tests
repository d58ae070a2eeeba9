// Tries every lineup, and returns the most openings that any fills.
fn most_by_trying(openings: [Size], offers: [List<Size>]) -> Int {
  topics = offers.first() else return 0
  var most = most_by_trying(openings, offers[1..])
  for topic in topics {
    if openings[topic] == 0 { continue }
    var left: List<Size> = openings
    left[topic] -= 1
    most = max(most, 1 + most_by_trying(left, offers[1..]))
  }

  most
}

fn short_topics(matching: Matching) -> List<Bool> {
  List.filled_by(matching.pool.openings.size, topic => matching.is_short(topic))
}

test "a speaker with three ideas fills one opening, and leaves all three topics short" {
  matching = Matching(Pool { openings: [1, 1, 1], offers: [[0, 1, 2]] })
  expect matching.filled() == 1 and short_topics(matching) == [true, true, true]
}

test "a chain of speakers moves along to let the last one in" {
  matching = Matching(Pool { openings: [1, 1, 1, 1], offers: [[0, 1], [1, 2], [2, 3], [0]] })
  expect matching.filled() == 4
}

test "a topic isn't short if its speakers have nowhere else to go" {
  matching = Matching(Pool { openings: [1, 2, 0], offers: [[0], [0, 1], [2]] })
  expect matching.filled() == 2 and short_topics(matching) == [false, true, false]
  expect matching.is_wasteful(1, 0) and not matching.is_wasteful(1, 1)
}

test "nothing is filled without speakers, or without topics" {
  expect Matching(Pool { openings: [], offers: [[]] }).filled() == 0
  expect short_topics(Matching(Pool { openings: [2], offers: [] })) == [true]
}

// ## Against trying every lineup

type FewOpenings = Int where 0 <= it <= 2
type OneOfFive = Int where 0 <= it < 5

fn small_pool(openings: [FewOpenings], offers: [List<OneOfFive>]) -> Pool {
  var pool = Pool { openings: openings.map(it => Size(it)), offers: [] }
  for topics in offers[..min(offers.size, 6)] {
    pool.offers.push(topics[..min(topics.size, 3)].map(it => Size(it)))
  }

  pool
}

test "what's filled, and what newcomers add" (
  openings: [FewOpenings; 5],
  offers: List<List<OneOfFive>>,
) {
  pool = small_pool(openings, offers)
  (matching, most) = (Matching(pool), most_by_trying(pool.openings, pool.offers))
  expect matching.filled() == most
  for topic in 0..5 {
    var larger = copy pool.offers
    larger.push([topic])
    expect matching.is_short(topic) == (most_by_trying(pool.openings, larger) > most)
    larger.push([topic])
    expect matching.room_on(topic) == most_by_trying(pool.openings, larger) - most
  }
}

test "which choices are wasteful" (openings: [FewOpenings; 5], offers: List<List<OneOfFive>>) {
  pool = small_pool(openings, offers)
  matching = Matching(pool)
  for speaker, topics in pool.offers {
    for topic in topics.filter(it => pool.openings[it] > 0) {
      var rest = copy pool
      rest.openings[topic] -= 1
      rest.offers[speaker] = []
      afterward = 1 + most_by_trying(rest.openings, rest.offers)
      expect matching.is_wasteful(speaker, topic) == (afterward < matching.filled())
    }
  }
}
