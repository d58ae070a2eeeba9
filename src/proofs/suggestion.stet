// Why the auction's best program is the call's.
//
// Each waiting proposal has a bid that's worth what it is. So the two have the same programs.
part of forecast

// Each bid stands for a waiting proposal, and each of those before `end` has one.
spec fn Translation.are_bids(self, bids: [Bid], ratings: [big.Integer], end: Int) -> Bool {
  (every bid in bids { @is_bid(bid, ratings) }) and every at, entry in @call.entries {
    if at < end and @call.is_waiting(entry) {
      any bid in bids { bid.at == at }
    }
  }
}

spec fn Translation.is_bid(self, bid: Bid, ratings: [big.Integer]) -> Bool {
  bid.at < min(@call.entries.size, ratings.size)
    and @is_behind(@call.entries[bid.at], bid.speaker, bid.topic)
    and bid.worth.parts() == (1, ratings[bid.at].value(), -Int(bid.at))
}

spec fn Translation.is_auction(self, auction: Auction, ratings: [big.Integer]) -> Bool {
  auction.openings == @pool.openings
    and auction.speakers == @pool.offers.size
    and @are_bids(auction.bids, ratings, @call.entries.size)
}

proof fn numbered_speakers_have_no_talk(both: Translation) {
  require both.is_faithful()

  claim every id, number in both.speakers { not both.call.has_talk(id) } by {
    prove any entry in both.call.entries {
      both.is_behind(entry, number, both.pool.offers[number][0])
    }
  }
}

proof fn best_bids_are_best(
  both: Translation,
  auction: Auction,
  ratings: [big.Integer],
  best: [Bid],
) {
  require both.is_faithful() and both.call.entries.size <= Size.max_items()
  require both.is_auction(auction, ratings) and auction.is_program(best)
  require every other: List<Bid> {
    if auction.is_program(other) { total_worth(other) <= total_worth(best) }
  }

  spec program = best.map(bid => bid.at)
  claim both.call.is_best(program, ratings)

  same_program(both, auction, ratings, best)
  prove every other: List<Size> {
    if both.call.is_program(other) { merit(other, ratings) <= merit(program, ratings) }
  } by {
    bids: List<Bid> = bids_at(auction.bids, other)
    finds_bids(auction.bids, other)
    same_program(both, auction, ratings, bids)
  }

  longest_is_fullest(both.call, program)
}

spec fn bids_at(bids: [Bid], program: [Size]) -> [Bid] {
  program.filter_map(at => bids.first_where(it => it.at == at))
}

proof fn finds_bids(bids: [Bid], program: [Size]) {
  require every at in program {
    any bid in bids { bid.at == at }
  }

  claim bids_at(bids, program).map(bid => bid.at) == program
  claim every bid in bids_at(bids, program) { bids.has(bid) }

  if program.size > 0 { finds_bids(bids, program[..program.size - 1]) }
}

proof fn same_program(both: Translation, auction: Auction, ratings: [big.Integer], bids: [Bid]) {
  require both.is_faithful() and both.is_auction(auction, ratings)
  require every bid in bids { auction.bids.has(bid) }

  spec program = bids.map(bid => bid.at)
  claim both.call.is_program(program) == auction.is_program(bids)
  claim merit(program, ratings) == total_worth(bids)

  same_sums(both, ratings, bids)
  talks = program.map(at => both.call.entries[at])
  prove have_different_speakers(talks) == bids.all_distinct(it => it.speaker)
}

proof fn same_sums(both: Translation, ratings: [big.Integer], bids: [Bid]) {
  require numbers_topics(both.topics, both.call.wanted)
  require every bid in bids { both.is_bid(bid, ratings) }

  spec program = bids.map(bid => bid.at)
  claim merit(program, ratings) == total_worth(bids)
  claim every number, topic in both.call.wanted {
    on_topic(program.map(at => both.call.entries[at]), topic.0)
      == bids.count(it => it.topic == number)
  }

  if bids.size > 0 { same_sums(both, ratings, bids[..bids.size - 1]) }
}

// ## A best program is a fullest one

proof fn longest_is_fullest(call: Call, program: [Size]) {
  require call.is_program(program) and call.entries.size <= Size.max_items()
  require every other: List<Size> {
    if call.is_program(other) { other.size <= program.size }
  }

  claim call.is_most_fillable(call.accepted() + program.size)

  prove every choice: Choice {
    if call.can_accept(choice.talks) { choice.talks.size <= program.size }
  } by {
    choice_is_program(call, choice.talks)
  }
}

proof fn choice_is_program(call: Call, chosen: [Entry]) {
  require call.can_accept(chosen) and call.entries.size <= Size.max_items()

  claim any program: List<Size> { call.is_program(program) and program.size == chosen.size }

  pigeonhole(chosen, it => it, call.entries)
  program: List<Size> = chosen.map(talk => position_in(call.entries, talk))
  prove every at in program { at < call.entries.size }
  prove program.map(at => call.entries[at]) == chosen
  prove call.is_program(program)
}

spec fn position_in(entries: [Entry], entry: Entry) -> Size {
  require entries.size <= Size.max_items()

  claim if entries.has(entry) { result < entries.size and entries[result] == entry }

  entries.find(entry) else 0
}
