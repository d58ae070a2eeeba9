// Why no program is worth more than one that's settled.
//
// Any program is worth at most the gains of its speakers and the prices of its topics. The settled
// one is worth just that, and it uses every speaker and every opening that has a gain or a price.
part of auction

pub spec fn Worth.parts(self) -> (Int, Int, Int) { (@talks, @rating.value(), @age) }

spec fn added(a: (Int, Int, Int), b: (Int, Int, Int)) -> (Int, Int, Int) {
  (a.0 + b.0, a.1 + b.1, a.2 + b.2)
}

spec fn amount_at(amounts: [Worth], at: Size) -> (Int, Int, Int) {
  if at < amounts.size { amounts[at].parts() } else { (0, 0, 0) }
}

spec fn total(amounts: [Worth], used: [Size]) -> (Int, Int, Int) {
  (
    used.sum(at => amount_at(amounts, at).0),
    used.sum(at => amount_at(amounts, at).1),
    used.sum(at => amount_at(amounts, at).2),
  )
}

spec fn times(used: [Size], at: Int) -> Int { used.count(it => it == at) }

spec fn earns(amounts: [Worth], used: [Size], limits: [Size]) -> Bool {
  amounts.size == limits.size and every at, amount in amounts {
    amount.parts() >= (0, 0, 0)
      and times(used, at) <= limits[at]
      and (amount.parts() == (0, 0, 0) or times(used, at) == limits[at])
  }
}

spec fn cover(bid: Bid, gains: [Worth], prices: [Worth]) -> (Int, Int, Int) {
  added(amount_at(gains, bid.speaker), amount_at(prices, bid.topic))
}

spec fn total_cover(program: [Bid], gains: [Worth], prices: [Worth]) -> (Int, Int, Int) {
  added(total(gains, program.map(it => it.speaker)), total(prices, program.map(it => it.topic)))
}

spec fn one_each(speakers: Size) -> [Size] { range_list(0, speakers).map(_ => Size(1)) }

spec fn settles(auction: Auction, program: [Bid], gains: [Worth], prices: [Worth]) -> Bool {
  earns(gains, program.map(it => it.speaker), one_each(auction.speakers))
    and earns(prices, program.map(it => it.topic), auction.openings)
    and every bid in auction.bids { bid.worth.parts() <= cover(bid, gains, prices) }
    and every bid in program { bid.worth.parts() >= cover(bid, gains, prices) }
}

proof fn settled_is_best(auction: Auction, program: [Bid], gains: [Worth], prices: [Worth]) {
  require settles(auction, program, gains, prices)
  require every bid in program { auction.bids.has(bid) and bid.speaker < auction.speakers }

  claim auction.is_program(program)
  claim every other: List<Bid> {
    if auction.is_program(other) { total_worth(other) <= total_worth(program) }
  } by {
    counts_speakers(other)
    covers_add_up(other, gains, prices)
    fewer_is_less(gains, other.map(it => it.speaker), program.map(it => it.speaker))
    fewer_is_less(prices, other.map(it => it.topic), program.map(it => it.topic))
  }

  counts_speakers(program)
  covers_add_up(program, gains, prices)
}

proof fn counts_speakers(program: [Bid]) {
  spec speakers = program.map(it => it.speaker)
  claim if program.all_distinct(it => it.speaker) {
    every at: Int { times(speakers, at) <= 1 }
  }

  claim if every bid in program { times(speakers, bid.speaker) <= 1 } {
    program.all_distinct(it => it.speaker)
  }

  if program.size > 0 { counts_speakers(program[..program.size - 1]) }
}

proof fn covers_add_up(program: [Bid], gains: [Worth], prices: [Worth]) {
  claim if every bid in program { bid.worth.parts() <= cover(bid, gains, prices) } {
    total_worth(program) <= total_cover(program, gains, prices)
  }

  claim if every bid in program { bid.worth.parts() >= cover(bid, gains, prices) } {
    total_worth(program) >= total_cover(program, gains, prices)
  }

  if program.size > 0 { covers_add_up(program[..program.size - 1], gains, prices) }
}

proof fn fewer_is_less(amounts: [Worth], fewer: [Size], more: [Size]) {
  require every at, amount in amounts {
    amount.parts() >= (0, 0, 0)
      and (amount.parts() == (0, 0, 0) or times(fewer, at) <= times(more, at))
  }

  decreases fewer.size + more.size

  claim total(amounts, fewer) <= total(amounts, more)

  if fewer.last() is some(last) {
    rest = fewer[..fewer.size - 1]
    if more.find(last) is some(place) {
      fewer_is_less(amounts, rest, more.without(place))
    } else {
      fewer_is_less(amounts, rest, more)
    }
  } else if more.size > 0 {
    fewer_is_less(amounts, fewer, more[..more.size - 1])
  }
}

// ## Why the search ends

// Each move that the search tries is used up, and only reaching a new topic adds more.
spec fn unreached(topics: Size, ways_in: Map<Size, Move>) -> Int {
  claim result >= 0

  if topics == 0 { return 0 }
  unreached(topics - 1, ways_in) + Int(not ways_in.has(topics - 1))
}

proof fn reaching_leaves_fewer(
  topics: Size,
  before: Map<Size, Move>,
  after: Map<Size, Move>,
  topic: Size,
) {
  require not before.has(topic)
  require every other: Size { after.has(other) == (before.has(other) or other == topic) }

  claim unreached(topics, after) == unreached(topics, before) - Int(topic < topics)

  if topics > 0 { reaching_leaves_fewer(topics - 1, before, after, topic) }
}
