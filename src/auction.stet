// Chooses the program that's worth most. Topics and speakers are just positions in lists here.
//
// Each topic has a price, which only rises while it's full. Every speaker holds the bid of theirs
// that's worth most above its topic's price, or none if they're all worth less. No program at all
// is then worth more. It's proved that the search ends, but not that it finds such prices. So
// they're checked on every call, and it's proved that a program which passes is a best one.
part proofs/auction

import big

// These are compared in order, so no rating makes up for a talk, and `age`, which is higher for an
// older proposal, only breaks a tie.
pub data Worth { talks: Int, rating: big.Integer, age: Int }

// A proposal that could be accepted. `at` is its position among all the proposals.
pub data Bid { at: Size, speaker: Size, topic: Size, worth: Worth }

pub data Auction {
  openings: List<Size>,  // for each topic, how many talks it has room for
  speakers: Size,
  bids: List<Bid>,
}

// ## What the answer means

// Nobody has two of these bids, and no topic has more than it has openings.
pub spec fn Auction.is_program(self, program: [Bid]) -> Bool {
  (every bid in program { @bids.has(bid) })
    and program.all_distinct(it => it.speaker)
    and every topic, room in @openings { program.count(it => it.topic == topic) <= room }
}

pub spec fn total_worth(program: [Bid]) -> (Int, Int, Int) {
  (
    program.sum(it => it.worth.talks),
    program.sum(it => it.worth.rating.value()),
    program.sum(it => it.worth.age),
  )
}

// ## The answer

pub fn Auction.best(self) -> List<Bid> {
  proved require every bid in @bids { bid.speaker < @speakers and bid.topic < @openings.size }
  claim @is_program(result)
  claim every other: List<Bid> {
    if @is_program(other) { total_worth(other) <= total_worth(result) }
  }

  market = @search()
  program = market.held.filter_map(it => it).map(bid => copy @bids[bid])
  gains = market.held.map(held => held.map(bid => market.gain(@bids[bid])) else nothing())
  if not @is_settled(program, gains, market.prices) { panic("the search leaves nothing to gain") }

  proof settled_is_best(self, program, gains, market.prices)
  program
}

// A bid is worth no more than its speaker's gain and its topic's price together, and each of the
// program's is worth just that.
fn Auction.is_settled(self, program: [Bid], gains: [Worth], prices: [Worth]) -> Bool {
  claim if result { settles(self, program, gains, prices) }

  are_earned(gains, program.map(it => it.speaker), List.filled(@speakers, 1))
    and are_earned(prices, program.map(it => it.topic), @openings)
    and @bids.all(it => not gains[it.speaker].plus(prices[it.topic]).is_below(it.worth))
    and program.all(it => not it.worth.is_below(gains[it.speaker].plus(prices[it.topic])))
}

// Each speaker, or each topic, is within its limit. It has an amount only if it's at that limit.
fn are_earned(amounts: [Worth], used: [Size], limits: [Size]) -> Bool {
  claim if result { earns(amounts, used, limits) }

  var uses = List.filled(limits.size, 0)
  for done, one in used {
    invariant every at, count in uses { count == times(used[..done], at) }

    uses[one] += 1
  }

  if amounts.size != limits.size { return false }
  for at, amount in amounts {
    if amount.is_below(nothing()) or uses[at] > limits[at] { return false }
    if nothing().is_below(amount) and uses[at] < limits[at] { return false }
  }

  true
}

// ## Worths

fn nothing() -> Worth { Worth { talks: 0, rating: big.Integer.from_int(0), age: 0 } }

fn Worth.plus(self, other: Worth) -> Worth {
  Worth { talks: @talks + other.talks, rating: @rating.add(other.rating), age: @age + other.age }
}

fn Worth.minus(self, other: Worth) -> Worth {
  Worth { talks: @talks - other.talks, rating: @rating.sub(other.rating), age: @age - other.age }
}

fn Worth.is_below(self, other: Worth) -> Bool {
  claim result == (@parts() < other.parts())

  if @talks != other.talks { return @talks < other.talks }
  (@rating.compare(other.rating), @age) < (0, other.age)
}

// ## The search

// Bids are known by their positions in the auction's list.
data Market {
  offers: List<List<Size>>,  // for each speaker, their bids
  held: List<Size?>,         // for each speaker, the bid that they hold
  seated: List<List<Size>>,  // for each topic, the bids that are held on it
  prices: List<Worth>,
}

// A speaker takes a bid, or else goes without. `cost` is what that loses at today's prices,
// together with the moves that push them to it.
data Move { speaker: Size, bid: Size?, cost: Worth }

fn is_cheaper(a: Move, b: Move) -> Bool { a.cost.is_below(b.cost) }

// Any order of speakers would do, but with the best first, few have to be pushed out again.
fn Auction.search(self) -> Market {
  var market = Market(self), best_first = copy @bids
  best_first.sort_with((a, b) => b.worth.is_below(a.worth))
  for speaker in Set.of(best_first.map(it => it.speaker)) { market.admit(self, speaker) }

  market
}

fn Market.new(auction: Auction) -> Market {
  var offers = List.filled(auction.speakers, List<Size>())
  for at, bid in auction.bids { offers[bid.speaker].push(at) }

  Market {
    offers,
    held: List.filled(auction.speakers, none),
    seated: List.filled(auction.openings.size, List<Size>()),
    prices: List.filled(auction.openings.size, nothing()),
  }
}

// Lets one more speaker in, by the cheapest chain of moves. Each move into a full topic pushes
// someone out of it, until one finds a vacancy or goes without. This is Dijkstra's search, over the
// topics.
fn Market.admit(edit self, auction: Auction, newcomer: Size) {
  var moves = Heap<Move>(), ways_in = Map<Size, Move>()
  @add_moves(auction, edit moves, ways_in, newcomer, nothing())
  loop {
    decreases (unreached(auction.openings.size, ways_in), moves.size)

    move = moves.pop(is_cheaper) else panic("the newcomer can always go without")
    bid = move.bid else return @follow(auction, ways_in, move)
    topic = auction.bids[bid].topic
    if ways_in.has(topic) { continue }
    if @seated[topic].size < auction.openings[topic] { return @follow(auction, ways_in, move) }

    spec earlier = ways_in
    ways_in[topic] = move
    proof reaching_leaves_fewer(auction.openings.size, earlier, ways_in, topic)
    for seat in @seated[topic] {
      rival = auction.bids[seat]
      @add_moves(auction, edit moves, ways_in, rival.speaker, move.cost.plus(@gain(rival)))
    }
  }
}

fn Market.gain(self, bid: Bid) -> Worth { bid.worth.minus(@prices[bid.topic]) }

fn Market.add_moves(
  self,
  auction: Auction,
  edit moves: Heap<Move>,
  ways_in: Map<Size, Move>,
  speaker: Size,
  take loss: Worth,
) {
  for bid in @offers[speaker] {
    if ways_in.has(auction.bids[bid].topic) { continue }
    moves.push(Move { speaker, bid, cost: loss.minus(@gain(auction.bids[bid])) }, is_cheaper)
  }

  moves.push(Move { speaker, bid: none, cost: loss }, is_cheaper)
}

// Makes a chain's moves, from its last back to the newcomer's. Each full topic that was cheaper to
// reach gets dearer by the difference, so that nobody would rather be there.
fn Market.follow(edit self, auction: Auction, take ways_in: Map<Size, Move>, last: Move) {
  for topic, way in ways_in {
    @prices[topic] = @prices[topic].plus(last.cost.minus(way.cost))
  }

  var move = copy last
  loop {
    decreases ways_in.size

    if move.bid is some(bid) { @seated[auction.bids[bid].topic].push(bid) }
    left = replace(edit @held[move.speaker], move.bid) else return
    topic = auction.bids[left].topic
    @seated[topic].retain(seat => seat != left)
    move =
      ways_in.swap_remove(topic) else panic("a chain leaves only topics that it reached, once each")
  }
}
