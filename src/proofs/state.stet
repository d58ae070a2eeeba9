// What a change that drafts or accepts many talks has to show of each, for the rules to be proved.
part of state

pub spec fn drafts_soundly(before: State, after: State) -> Bool {
  every speaker: Text {
    if after.draft.row(speaker) is some(talk) and before.draft.row(speaker) != some(talk) {
      after.proposals.row(talk.proposal_id) is some(stored)
        and stored.owner == speaker
        and opened(stored).status is :pending
        and opened(stored).topic_id == talk.topic_id
        and breaks_no_limit(after, speaker, talk.topic_id)
    }
  }
}

pub spec fn accepts_soundly(before: State, after: State) -> Bool {
  every id: Text {
    if after.proposals.row(id) is some(now)
        and opened(now).status is :accepted
        and not identical(before.proposals.row(id), after.proposals.row(id)) {
      breaks_no_limit(after, now.owner, opened(now).topic_id)
    }
  }
}

pub spec fn breaks_no_limit(db: State, speaker: Text, topic_id: Text) -> Bool {
  not db.disabled.has(speaker) and has_one_at_most(db, speaker) and is_within_wanted(db, topic_id)
}

pub spec fn has_one_at_most(db: State, speaker: Text) -> Bool {
  db.proposals.rows_with(it => it.accepted_speaker, speaker).size() + Int(db.draft.has(speaker))
    <= 1
}

pub spec fn is_within_wanted(db: State, topic_id: Text) -> Bool {
  topic = db.topics.row(topic_id) else return true
  db.proposals.rows_with(it => it.accepted_topic, topic_id).size()
      + db.draft.rows_with(it => it.topic, topic_id).size()
    <= topic.wanted
}
