// How much of the program could really be filled, and how best to fill it. Accepted talks take
// their openings and their speakers, and there are two searches for what to do with those that are
// left.
//
// The matching (matching.stet) gives every figure and prospect. It only counts talks, so it's quick
// enough to run again for each topic and proposal, every step of it is proved, and the public page
// never has to read a rating.
//
// The auction (auction.stet) runs only in `best_program`, for the chairs' suggestion. It weighs the
// ratings too, which takes longer, and its answer is checked on every call.
part proofs/forecast
part proofs/newcomers
part proofs/suggestion

import big
import ./auction { Auction, Bid, Worth, total_worth }
import ./matching {
  Lineup, Matching, Pool, can_fill_more, can_include, can_spare, is_possible, talks, talks_on,
}
import ./meaning {
  Call, Choice, have_different_ids, have_different_speakers, merit, on_topic, speakers_on,
}
import ./rows { Proposal, Status }

// A proposal without its words.
pub data Entry { speaker_id: Text, topic_id: Text, status: Status, is_speaker_disabled: Bool }

pub fn Entry.new(speaker_id: Str, proposal: Proposal, is_speaker_disabled: Bool) -> Entry {
  Entry { speaker_id, topic_id: proposal.topic_id, status: proposal.status, is_speaker_disabled }
}

pub data Need {
  wanted: Int,
  accepted: Int,
  speakers: Int,  // those who have a proposal waiting here, and no talk yet
  is_short: Bool,
  room: Int,  // how many new speakers here would each fill another opening
}

// Where a proposal stands in the call that a forecast was made from, and what accepting it would
// do. The first two are for one that has a place: it's waiting, and its topic has an opening.
pub type Prospect =
  | fits      // Some fullest program has it.
  | wasteful  // Accepting it would leave one more opening empty.
  | topic_full
  | set_aside         // Its speaker already has a talk.
  | speaker_disabled  // It's undecided, and counts for nothing until they're enabled.
  | accepted
  | declined

// The matching knows a topic or a speaker by its place in these maps.
pub type Forecast {
  topics: Map<Text, Size>,
  speakers: Map<Text, Size>,
  wanted: List<Size>,
  pool: Pool,
  matching: Matching,
  pub readonly call: ProofOnly<Call>,  // what it was made from
}
  claim Translation { call: @call, topics: @topics, speakers: @speakers, pool: @pool }.is_faithful()
  claim are_counted(@topics, @pool.offers, @call.waiting())
  claim @matching.pool == @pool and @wanted == @call.wanted.map(it => it.1)
  claim @wanted.sum() - @pool.openings.sum() == @call.accepted()

// `wanted` has each topic's id and its number of talks.
pub fn Forecast.new(wanted: [(Text, Size)], entries: [Entry]) -> Forecast {
  proved require have_different_ids(wanted)
  claim result.call == Call { wanted, entries }

  topics = number_topics(wanted)
  (speakers, offers) = gather_offers(topics, waiting(entries))
  pool = Pool { openings: openings_left(wanted, topics, entries), offers }
  Forecast {
    topics,
    speakers,
    wanted: wanted.map(it => it.1),
    matching: Matching(pool),
    pool,
    call: proof_only(Call { wanted, entries }),
  }
}

fn number_topics(wanted: [(Text, Size)]) -> Map<Text, Size> {
  proved require have_different_ids(wanted)
  claim numbers_topics(result, wanted)

  var topics = Map<Text, Size>()
  for number, topic in wanted {
    invariant numbers_topics(topics, wanted[..number])

    topics[topic.0] = number
  }

  topics
}

fn openings_left(wanted: [(Text, Size)], topics: Map<Text, Size>, entries: [Entry]) -> List<Size> {
  proved require numbers_topics(topics, wanted)
  spec call = Call { wanted, entries }
  claim are_left(call, result)
  claim wanted.map(it => it.1).sum() - result.sum() == call.accepted()

  var openings = wanted.map(it => it.1)
  for done, entry in entries {
    invariant are_left(Call { wanted, entries: entries[..done] }, openings)
    invariant wanted.map(it => it.1).sum() - openings.sum()
      == Call { wanted, entries: entries[..done] }.accepted()

    if entry.status is :accepted { openings[number_of(topics, entry.topic_id)] -= 1 }
  }

  openings
}

fn waiting(entries: [Entry]) -> List<Entry> {
  spec call = Call { wanted: [], entries }
  claim result == call.waiting()

  booked = Set.of(entries.filter(it => it.status is :accepted).map(it => it.speaker_id))
  prove every entry in entries {
    booked.has(entry.speaker_id) == call.has_talk(entry.speaker_id)
  }

  entries.filter(it => {
    it.status is :pending and not it.is_speaker_disabled and not booked.has(it.speaker_id)
  })
}

// Gives each speaker one number, however many proposals they have, and lists their topics under it.
fn gather_offers(topics: Map<Text, Size>, entries: [Entry]) -> (Map<Text, Size>, List<List<Size>>) {
  proved require is_one_to_one(topics)
  claim are_gathered(topics, result.0, result.1, entries)
  claim are_counted(topics, result.1, entries)

  var speakers = Map<Text, Size>(), offers = List<List<Size>>()
  for done, entry in entries {
    invariant are_gathered(topics, speakers, offers, entries[..done])
    invariant are_counted(topics, offers, entries[..done])

    if not speakers.has(entry.speaker_id) {
      speakers[entry.speaker_id] = offers.size
      offers.push([])
    }

    offers[number_of(speakers, entry.speaker_id)].push(number_of(topics, entry.topic_id))
  }

  (speakers, offers)
}

fn number_of(numbers: Map<Text, Size>, id: Str) -> Size {
  numbers.get(id) else panic("every topic and every waiting speaker has a number")
}

// What `fillable` returns, for other claims to name.
pub spec fn Forecast.most(self) -> Int { @call.accepted() + talks(@matching.lineup) }

// The most talks that the program could have, including those that are accepted.
pub fn Forecast.fillable(self) -> Int {
  claim result == @most() and @call.is_most_fillable(result)

  proof same_filling(@translation(), talks(@matching.lineup))
  proof same_filling(@translation(), talks(@matching.lineup) + 1)
  @wanted.sum() - @pool.openings.sum() + @matching.filled()
}

pub fn Forecast.need(self, topic_id: Str) -> Need {
  claim @call.is_need_right(@most(), topic_id, result)

  topic = number_of(@topics, topic_id)
  need = Need {
    wanted: @wanted[topic],
    accepted: @wanted[topic] - @pool.openings[topic],
    speakers: @pool.offers.count(offered => offered.has(topic)),
    is_short: @matching.is_short(topic),
    room: @matching.room_on(topic),
  }

  proof need_is_right(@translation(), talks(@matching.lineup), topic, need)
  need
}

// Whether the proposal could be accepted at all. Unlike its prospect, this takes no search.
pub fn Forecast.has_place(self, entry: Entry) -> Bool {
  proved require @call.entries.has(entry)
  claim result == @call.has_place(entry)

  proof numbered_speakers_have_no_talk(@translation())
  @number_if_waiting(entry) is not none and @pool.openings[number_of(@topics, entry.topic_id)] > 0
}

pub fn Forecast.prospect(self, entry: Entry) -> Prospect {
  proved require @call.entries.has(entry)
  claim @call.is_prospect_right(entry, result)
  claim terminates

  if entry.status is :accepted { return :accepted }
  if entry.status is :declined { return :declined }
  if entry.is_speaker_disabled { return :speaker_disabled }

  speaker = @speakers.get(entry.speaker_id) else return :set_aside
  topic = number_of(@topics, entry.topic_id)
  proof numbered_speakers_have_no_talk(@translation())
  proof same_gap(@translation(), talks(@matching.lineup), entry, speaker, topic)
  if @pool.openings[topic] == 0 { return :topic_full }
  if @matching.is_wasteful(speaker, topic) { :wasteful } else { :fits }
}

// The speaker's number, if this proposal is waiting.
fn Forecast.number_if_waiting(self, entry: Entry) -> Size? {
  if entry.status is not :pending or entry.is_speaker_disabled { return none }
  @speakers.get(entry.speaker_id)
}

// The positions of the entries to suggest. They're those that the forecast was made from, oldest
// first, and `ratings` has each one's, all in the same unit.
pub fn Forecast.best_program(self, entries: [Entry], ratings: [big.Integer]) -> List<Size> {
  proved require entries == @call.entries and ratings.size == entries.size
  claim @call.is_best(result, ratings)
  claim terminates

  auction = @auction(entries, ratings)
  best = auction.best()
  proof best_bids_are_best(@translation(), auction, ratings, best)
  best.map(bid => bid.at)
}

fn Forecast.auction(self, entries: [Entry], ratings: [big.Integer]) -> Auction {
  proved require entries == @call.entries and ratings.size == entries.size
  claim @translation().is_auction(result, ratings)

  proof numbered_speakers_have_no_talk(@translation())
  var bids = List<Bid>()
  for at, entry in entries {
    invariant @translation().are_bids(bids, ratings, at)

    if @number_if_waiting(entry) is some(speaker) {
      worth = Worth { talks: 1, rating: ratings[at], age: -Int(at) }
      bids.push(Bid { at, speaker, topic: number_of(@topics, entry.topic_id), worth })
    }
  }

  Auction { openings: @pool.openings, speakers: @pool.offers.size, bids }
}
