// Why the matching's answers are true of the proposals themselves.
//
// Each set of proposals that could be accepted has a lineup that mirrors it, and each lineup has
// such a set. So whatever is possible on one side is possible on the other.
part of forecast

// A call, and the pool that was made from it.
spec data Translation { call: Call, topics: Map<Text, Size>, speakers: Map<Text, Size>, pool: Pool }

spec fn Forecast.translation(self) -> Translation {
  Translation { call: @call, topics: @topics, speakers: @speakers, pool: @pool }
}

spec fn Translation.is_faithful(self) -> Bool {
  numbers_topics(@topics, @call.wanted)
    and are_left(@call, @pool.openings)
    and numbers_speakers(@speakers, @pool.offers.size)
    and every entry in @call.entries {
      if @call.is_waiting(entry) { is_offered(@topics, @speakers, @pool.offers, entry) }
    }
    and every speaker, offered in @pool.offers {
      offered.size > 0 and every topic in offered {
        any entry in @call.entries { @is_behind(entry, speaker, topic) }
      }
    }
}

spec fn numbers_topics(topics: Map<Text, Size>, wanted: [(Text, Size)]) -> Bool {
  (every number, topic in wanted { topics.get(topic.0) == number })
    and every id, number in topics { number < wanted.size and wanted[number].0 == id }
}

spec fn are_left(call: Call, openings: [Size]) -> Bool {
  openings.size == call.wanted.size and every number, topic in call.wanted {
    openings[number] == topic.1 - call.accepted_on(topic.0)
  }
}

spec fn numbers_speakers(speakers: Map<Text, Size>, count: Int) -> Bool {
  is_one_to_one(speakers) and every _, number in speakers { number < count }
}

spec fn is_one_to_one(numbers: Map<Text, Size>) -> Bool {
  every id, number in numbers {
    every other_id, other in numbers { other != number or other_id == id }
  }
}

spec fn are_counted(topics: Map<Text, Size>, offers: [List<Size>], entries: [Entry]) -> Bool {
  every id, topic in topics {
    offers.count(offered => offered.has(topic)) == speakers_on(entries, id)
  }
}

spec fn is_offered(
  topics: Map<Text, Size>,
  speakers: Map<Text, Size>,
  offers: [List<Size>],
  entry: Entry,
) -> Bool {
  speakers.get(entry.speaker_id) is some(speaker)
    and topics.get(entry.topic_id) is some(topic)
    and speaker < offers.size
    and offers[speaker].has(topic)
}

// The offers have each of these entries, and nothing else.
spec fn are_gathered(
  topics: Map<Text, Size>,
  speakers: Map<Text, Size>,
  offers: [List<Size>],
  entries: [Entry],
) -> Bool {
  numbers_speakers(speakers, offers.size)
    and every entry in entries { is_offered(topics, speakers, offers, entry) }
    and every speaker, offered in offers {
      offered.size > 0 and every topic in offered {
        any entry in entries { has_numbers(topics, speakers, entry, speaker, topic) }
      }
    }
}

// This proposal is a reason why the speaker offers the topic.
spec fn Translation.is_behind(self, entry: Entry, speaker: Int, topic: Int) -> Bool {
  @call.is_waiting(entry) and has_numbers(@topics, @speakers, entry, speaker, topic)
}

spec fn has_numbers(
  topics: Map<Text, Size>,
  speakers: Map<Text, Size>,
  entry: Entry,
  speaker: Int,
  topic: Int,
) -> Bool {
  speakers.get(entry.speaker_id) is some(its_speaker)
    and its_speaker == speaker
    and topics.get(entry.topic_id) is some(its_topic)
    and its_topic == topic
}

// The two have the same speakers on the same topics.
spec fn Translation.mirrors(self, chosen: [Entry], lineup: [Size?]) -> Bool {
  chosen.size == talks(lineup)
    and every number, topic in @call.wanted {
      on_topic(chosen, topic.0) == talks_on(lineup, number)
    }
    and every talk in chosen {
      @speakers.get(talk.speaker_id) is some(speaker)
        and speaker < lineup.size
        and lineup[speaker] is some(topic)
        and @is_behind(talk, speaker, topic)
    }
    and every speaker, place in lineup {
      if place is some(topic) {
        any talk in chosen { @is_behind(talk, speaker, topic) }
      }
    }
}

// ## From proposals to a lineup

spec fn Translation.lineup_of(self, chosen: [Entry]) -> [Size?] {
  claim result.size == @pool.offers.size

  last = chosen.last() else return @pool.offers.map(_ => nowhere())
  earlier = @lineup_of(chosen[..chosen.size - 1])
  speaker = @speakers.get(last.speaker_id) else return earlier
  if speaker < earlier.size {
    earlier.with_item_at(speaker, @topics.get(last.topic_id))
  } else {
    earlier
  }
}

spec fn nowhere() -> Size? { none }

proof fn lineup_mirrors(both: Translation, chosen: [Entry]) {
  require both.is_faithful() and have_different_speakers(chosen)
  require every talk in chosen { both.call.is_waiting(talk) }

  claim both.mirrors(chosen, both.lineup_of(chosen))

  if chosen.last() is some(last) {
    earlier = chosen[..chosen.size - 1]
    lineup_mirrors(both, earlier)
    prove is_offered(both.topics, both.speakers, both.pool.offers, last)
    prove both.speakers.get(last.speaker_id) is some(speaker)
      and both.lineup_of(earlier)[speaker] is none
  }
}

proof fn choice_has_lineup(both: Translation, chosen: [Entry]) {
  require both.is_faithful() and both.call.can_accept(chosen)

  claim any lineup: Lineup {
    is_possible(both.pool.openings, both.pool.offers, lineup) and both.mirrors(chosen, lineup)
  }

  lineup_mirrors(both, chosen)
  lineup: Lineup = both.lineup_of(chosen)
  prove is_possible(both.pool.openings, both.pool.offers, lineup) and both.mirrors(chosen, lineup)
}

// ## From a lineup to proposals

spec fn Translation.choice_of(self, lineup: [Size?]) -> [Entry] {
  place = lineup.last() else return []
  earlier = @choice_of(lineup[..lineup.size - 1])
  topic = place else return earlier
  talk = @call.entries.first_where(it => @is_behind(it, lineup.size - 1, topic)) else return earlier
  earlier + [talk]
}

proof fn choice_mirrors(both: Translation, lineup: [Size?]) {
  require numbers_topics(both.topics, both.call.wanted)
  require every speaker, place in lineup {
    if place is some(topic) {
      any entry in both.call.entries { both.is_behind(entry, speaker, topic) }
    }
  }

  claim both.mirrors(both.choice_of(lineup), lineup)
  claim have_different_speakers(both.choice_of(lineup))

  if lineup.size > 0 { choice_mirrors(both, lineup[..lineup.size - 1]) }
}

proof fn lineup_has_choice(both: Translation, lineup: Lineup) {
  require both.is_faithful() and is_possible(both.pool.openings, both.pool.offers, lineup)

  claim any choice: Choice {
    both.call.can_accept(choice.talks) and both.mirrors(choice.talks, lineup)
  }

  choice_mirrors(both, lineup)
  choice = Choice { talks: both.choice_of(lineup) }
  prove both.call.can_accept(choice.talks) and both.mirrors(choice.talks, lineup)
}

// ## Each question has the same answer on both sides

proof fn same_filling(both: Translation, filled: Int) {
  require both.is_faithful()

  claim both.call.can_fill(both.call.accepted() + filled)
    == can_fill_more(both.pool.openings, both.pool.offers, filled - 1)

  both_ways(both)
}

proof fn same_gap(both: Translation, filled: Int, talk: Entry, speaker: Size, topic: Size) {
  require both.is_faithful() and both.is_behind(talk, speaker, topic)
  require can_fill_more(both.pool.openings, both.pool.offers, filled - 1)
  require not can_fill_more(both.pool.openings, both.pool.offers, filled)

  claim both.call.leaves_gap(talk) != can_include(both.pool, filled, speaker, topic)

  same_filling(both, filled)
  same_filling(both, filled + 1)
  same_including(both, filled, talk, speaker, topic)
}

proof fn same_including(both: Translation, filled: Int, talk: Entry, speaker: Size, topic: Size) {
  require both.is_faithful() and both.is_behind(talk, speaker, topic)

  claim both.call.can_fill_with(both.call.accepted() + filled, talk)
    == can_include(both.pool, filled, speaker, topic)

  both_ways(both)
}

proof fn both_ways(both: Translation) {
  require both.is_faithful()

  claim every choice: Choice {
    if both.call.can_accept(choice.talks) {
      any lineup: Lineup {
        is_possible(both.pool.openings, both.pool.offers, lineup)
          and both.mirrors(choice.talks, lineup)
      }
    }
  } by {
    choice_has_lineup(both, choice.talks)
  }

  claim every lineup: Lineup {
    if is_possible(both.pool.openings, both.pool.offers, lineup) {
      any choice: Choice {
        both.call.can_accept(choice.talks) and both.mirrors(choice.talks, lineup)
      }
    }
  } by {
    lineup_has_choice(both, lineup)
  }
}
