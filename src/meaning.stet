// What the figures mean, in terms of proposals alone. Only claims use this, and it never runs.
part proofs/meaning

import big
import server/private_rows { Private }
import ./forecast { Entry, Need, Prospect }
import ./outlook { Outlook }
import ./rows { Proposal }
import ./state { State, opened }

// Each topic's id and how many talks it wants, and every proposal.
pub spec data Call { wanted: List<(Text, Size)>, entries: List<Entry> }

// The call as the server has saved it.
pub spec fn saved_call(db: State) -> Call {
  Call {
    wanted: db.topics.entries().map(((id, topic)) => (id, Size(topic.wanted))),
    entries: db.proposals.entries().map(((_, stored)) => saved_entry(db, stored)),
  }
}

pub spec fn saved_entry(db: State, stored: Private<Proposal>) -> Entry {
  Entry {
    speaker_id: stored.owner,
    topic_id: opened(stored).topic_id,
    status: opened(stored).status,
    is_speaker_disabled: db.disabled.has(stored.owner),
  }
}

// The call as it would be if the drafted talks were accepted.
pub spec fn drafted_call(db: State) -> Call {
  Call {
    wanted: saved_call(db).wanted,
    entries: db.proposals.entries().map(((id, stored)) => drafted_entry(db, id, stored)),
  }
}

pub spec fn drafted_entry(db: State, id: Text, stored: Private<Proposal>) -> Entry {
  entry = saved_entry(db, stored)
  if is_in_draft(db, id) { Entry { ..entry, status: :accepted } } else { entry }
}

pub spec fn is_in_draft(db: State, id: Text) -> Bool {
  db.proposals.row(id) is some(stored) and db.draft.row(stored.owner)?.proposal_id == id
}

pub spec fn have_same_ids(before: State, after: State) -> Bool {
  after.proposals.entries().size == before.proposals.entries().size
    and every at, row in before.proposals.entries() { after.proposals.entries()[at].0 == row.0 }
}

// Some proposals that the chairs might go on to accept.
pub spec data Choice { talks: List<Entry> }

pub spec fn Call.accepted(self) -> Int { @entries.count(it => it.status is :accepted) }

pub spec fn Call.accepted_on(self, topic_id: Str) -> Int {
  @entries.count(it => it.status is :accepted and it.topic_id == topic_id)
}

pub spec fn Call.has_talk(self, speaker_id: Str) -> Bool {
  any entry in @entries { entry.status is :accepted and entry.speaker_id == speaker_id }
}

pub spec fn Call.is_waiting(self, entry: Entry) -> Bool {
  @entries.has(entry)
    and entry.status is :pending
    and not entry.is_speaker_disabled
    and not @has_talk(entry.speaker_id)
}

pub spec fn Call.waiting(self) -> [Entry] { @entries.filter(it => @is_waiting(it)) }

// How many different speakers have one of these entries on the topic.
pub spec fn speakers_on(entries: [Entry], topic_id: Str) -> Int {
  last = entries.last() else return 0
  earlier = entries[..entries.size - 1]
  is_counted = earlier.any(it => it.speaker_id == last.speaker_id and it.topic_id == topic_id)
  speakers_on(earlier, topic_id) + Int(last.topic_id == topic_id and not is_counted)
}

pub spec fn on_topic(talks: [Entry], topic_id: Str) -> Int {
  talks.count(it => it.topic_id == topic_id)
}

pub spec fn have_different_speakers(talks: [Entry]) -> Bool {
  talks.all_distinct(it => it.speaker_id)
}

pub spec fn have_different_ids(wanted: [(Text, Size)]) -> Bool { wanted.all_distinct(it => it.0) }

// Accepting all of these would give nobody two talks, and no topic more than it wants.
pub spec fn Call.can_accept(self, talks: [Entry]) -> Bool {
  have_different_speakers(talks)
    and every talk in talks { @is_waiting(talk) }
    and every topic in @wanted { @accepted_on(topic.0) + on_topic(talks, topic.0) <= topic.1 }
}

// The program could have this many talks, including those that are already accepted.
pub spec fn Call.can_fill(self, openings: Int) -> Bool {
  any choice: Choice {
    @can_accept(choice.talks) and @accepted() + choice.talks.size >= openings
  }
}

pub spec fn Call.is_most_fillable(self, openings: Int) -> Bool {
  @can_fill(openings) and not @can_fill(openings + 1)
}

// ## What new speakers would add

pub spec fn Call.with_more(self, entries: [Entry]) -> Call {
  Call { wanted: @wanted, entries: @entries + entries }
}

// These are proposals on the topic, each from someone who has no other.
pub spec fn Call.are_newcomers(self, newcomers: [Entry], topic_id: Str) -> Bool {
  have_different_speakers(newcomers) and every newcomer in newcomers {
    newcomer.topic_id == topic_id
      and newcomer.status is :pending
      and not newcomer.is_speaker_disabled
      and every entry in @entries { entry.speaker_id != newcomer.speaker_id }
  }
}

// A topic is short exactly when one more speaker on it would fill another opening.
pub spec fn Call.is_shortage_right(self, fillable: Int, topic_id: Str, is_short: Bool) -> Bool {
  every newcomer: Entry {
    if @are_newcomers([newcomer], topic_id) {
      is_short == @with_more([newcomer]).can_fill(fillable + 1)
    }
  }
}

// New speakers on a topic would each fill another opening, exactly when it has room for them all.
pub spec fn Call.is_room_right(self, fillable: Int, topic_id: Str, room: Int) -> Bool {
  every newcomers: List<Entry> {
    if @are_newcomers(newcomers, topic_id) {
      (newcomers.size <= room) == @with_more(newcomers).can_fill(fillable + newcomers.size)
    }
  }
}

// `fillable` is the most talks that the program could have now.
pub spec fn Call.is_need_right(self, fillable: Int, topic_id: Text, need: Need) -> Bool {
  @wanted.any(it => it.0 == topic_id and it.1 == need.wanted)
    and need.accepted == @accepted_on(topic_id)
    and need.speakers == speakers_on(@waiting(), topic_id)
    and @is_shortage_right(fillable, topic_id, need.is_short)
    and @is_room_right(fillable, topic_id, need.room)
}

// ## What an acceptance would do

pub spec fn Call.can_fill_with(self, openings: Int, talk: Entry) -> Bool {
  any choice: Choice {
    @can_accept(choice.talks)
      and choice.talks.has(talk)
      and @accepted() + choice.talks.size >= openings
  }
}

// Some program is fuller than any that has this talk.
pub spec fn Call.leaves_gap(self, talk: Entry) -> Bool {
  any choice: Choice {
    @can_accept(choice.talks) and not @can_fill_with(@accepted() + choice.talks.size, talk)
  }
}

pub spec fn Call.is_full(self, topic_id: Str) -> Bool {
  any topic in @wanted { topic.0 == topic_id and @accepted_on(topic_id) >= topic.1 }
}

// It could be accepted now.
pub spec fn Call.has_place(self, entry: Entry) -> Bool {
  @is_waiting(entry) and not @is_full(entry.topic_id)
}

pub spec fn Call.is_prospect_right(self, entry: Entry, prospect: Prospect) -> Bool {
  match prospect {
    :fits => @has_place(entry) and not @leaves_gap(entry)
    :wasteful => @has_place(entry) and @leaves_gap(entry)
    :topic_full => @is_waiting(entry) and @is_full(entry.topic_id)
    :set_aside =>
      entry.status is :pending and not entry.is_speaker_disabled and @has_talk(entry.speaker_id)
    :speaker_disabled => entry.status is :pending and entry.is_speaker_disabled
    :accepted => entry.status is :accepted
    :declined => entry.status is :declined
  }
}

// This doesn't say which of the proposals that fit are the suggested ones.
pub spec fn is_outlook_right(db: State, id: Text, outlook: Outlook) -> Bool {
  stored = db.proposals.row(id) else return false
  prospect: Prospect = match outlook {
    :suggested | :fits => :fits
    :wasteful => :wasteful
    :topic_full => :topic_full
    :set_aside => :set_aside
    :speaker_disabled => :speaker_disabled
    :drafted | :accepted => :accepted
    :declined => :declined
  }

  (outlook is :drafted) == is_in_draft(db, id)
    and drafted_call(db).is_prospect_right(drafted_entry(db, id, stored), prospect)
}

// If this speaker had a proposal waiting on this topic, it could be accepted without leaving a gap.
pub spec fn Call.would_fit(self, speaker_id: Str, topic_id: Str) -> Bool {
  talk = Entry { speaker_id, topic_id, status: :pending, is_speaker_disabled: false }
  @with_more([talk]).is_prospect_right(talk, :fits)
}

pub spec fn Call.can_fill_as_much_as(self, other: Call) -> Bool {
  every openings: Int {
    if other.can_fill(openings) { @can_fill(openings) }
  }
}

// ## What should be suggested

// A program is the positions of some entries that could all be accepted.
pub spec fn Call.is_program(self, program: [Size]) -> Bool {
  (every at in program { at < @entries.size }) and @can_accept(program.map(at => @entries[at]))
}

// More talks are better, then a higher total rating, and then older proposals.
pub spec fn merit(program: [Size], ratings: [big.Integer]) -> (Int, Int, Int) {
  (
    program.size,
    program.sum(at => if at < ratings.size { ratings[at].value() } else { 0 }),
    -program.sum(at => Int(at)),
  )
}

pub spec fn Call.is_best(self, program: [Size], ratings: [big.Integer]) -> Bool {
  @is_program(program)
    and @is_most_fillable(@accepted() + program.size)
    and every other: List<Size> {
      if @is_program(other) { merit(other, ratings) <= merit(program, ratings) }
    }
}

// Those that are marked as suggested make a best program.
pub spec fn Call.suggests_best(self, outlooks: [Outlook], ratings: [big.Integer]) -> Bool {
  any program: List<Size> {
    @is_best(program, ratings)
      and every at, outlook in outlooks { (outlook is :suggested) == program.has(at) }
  }
}

// ## The order of a list

// No item comes after one whose place is later.
pub spec fn is_in_order<T, Place: Ordered>(items: [T], place: fn(T) -> Place) -> Bool {
  every later in 0..items.size {
    every earlier in 0..later { not (place(items[later]) < place(items[earlier])) }
  }
}
