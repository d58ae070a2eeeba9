// What the figures mean, in terms of proposals alone. Only claims use this, and it never runs.
import ./forecast { Entry }
import ./state { State, opened }

// Each topic's id and how many talks it wants, and every proposal.
pub spec data Call { wanted: List<(Text, Size)>, entries: List<Entry> }

// The call as the server has saved it.
pub spec fn saved_call(db: State) -> Call {
  Call {
    wanted: db.topics.entries().map(((id, topic)) => (id, Size(topic.wanted))),
    entries: db.proposals.entries().map(((_, stored)) => Entry {
      speaker_id: stored.owner,
      topic_id: opened(stored).topic_id,
      status: opened(stored).status,
    }),
  }
}

// Some proposals that the chairs might go on to accept.
pub spec data Choice { talks: List<Entry> }

pub spec fn Call.accepted(self) -> Int { @entries.count(it => it.status is :accepted) }

pub spec fn Call.accepted_on(self, topic_id: Str) -> Int {
  @entries.count(it => it.status is :accepted and it.topic_id == topic_id)
}

pub spec fn Call.has_talk(self, speaker_id: Str) -> Bool {
  any entry in @entries { entry.status is :accepted and entry.speaker_id == speaker_id }
}

pub spec fn Call.is_waiting(self, entry: Entry) -> Bool {
  @entries.has(entry) and entry.status is :pending and not @has_talk(entry.speaker_id)
}

pub spec fn on_topic(talks: [Entry], topic_id: Str) -> Int {
  talks.count(it => it.topic_id == topic_id)
}

pub spec fn have_different_speakers(talks: [Entry]) -> Bool {
  every later in 0..talks.size {
    every earlier in 0..later { talks[earlier].speaker_id != talks[later].speaker_id }
  }
}

pub spec fn have_different_ids(wanted: [(Text, Size)]) -> Bool {
  every later in 0..wanted.size {
    every earlier in 0..later { wanted[earlier].0 != wanted[later].0 }
  }
}

// Accepting all of these would give nobody two talks, and no topic more than it wants.
pub spec fn Call.can_accept(self, talks: [Entry]) -> Bool {
  have_different_speakers(talks)
    and every talk in talks { @is_waiting(talk) }
    and every topic in @wanted { @accepted_on(topic.0) + on_topic(talks, topic.0) <= topic.1 }
}

// The program could have this many talks, including those that are already accepted.
pub spec fn Call.can_fill(self, openings: Int) -> Bool {
  any choice: Choice {
    @can_accept(choice.talks) and @accepted() + choice.talks.size >= openings
  }
}

pub spec fn Call.is_most_fillable(self, openings: Int) -> Bool {
  @can_fill(openings) and not @can_fill(openings + 1)
}
