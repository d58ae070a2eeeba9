// The tests behind the rules that state.stet lists. Each looks only at the rows that have changed.
part of state

// ## How rows may change

fn only_own_words(before: State, after: State, user_id: Str) -> Bool {
  after.proposals.all_changes(before.proposals, (_, old_row, new_row) => match (old_row, new_row) {
    (some(was), some(now)) =>
      was.owner == now.owner and (now.owner == user_id or wording(was) == wording(now))
    (some(withdrawn), none) => withdrawn.owner == user_id
    (none, added) => added?.owner == user_id
  })
}

fn keeps_decided_words(before: State, after: State) -> Bool {
  after.proposals.all_changes(before.proposals, (_, old_row, new_row) => {
    (some(was), some(now)) = (old_row, new_row) else return true
    is_waiting = inside(was).status is :pending and inside(now).status is :pending
    is_waiting or wording(was) == wording(now)
  })
}

// That's how a rating is known to be older than the words.
fn counts_revisions(before: State, after: State) -> Bool {
  after.proposals.all_changes(before.proposals, (_, old_row, new_row) => {
    (some(was), some(now)) = (old_row, new_row) else return true
    if wording(was) == wording(now) {
      inside(now).revision == inside(was).revision
    } else {
      inside(now).revision > inside(was).revision
    }
  })
}

fn decides_nothing(before: State, after: State) -> Bool {
  after.proposals.all_changes(before.proposals, (_, old_row, new_row) => {
    new_row is none or status_of(new_row) == status_of(old_row)
  })
}

fn accepts_nobody_disabled(before: State, after: State) -> Bool {
  after.proposals.all_new_values(
    before.proposals,
    stored => (stored.owner, inside(stored).status),
    ((speaker, status)) => status is not :accepted or not after.disabled.has(speaker),
  )
}

// A proposal's ratings go when it does.
fn only_own_ratings(before: State, after: State, user_id: Str, is_chair: Bool) -> Bool {
  after.ratings.all_changes(before.ratings, ((proposal_id, chair_id), _, rating) => {
    rated = after.proposals.get(proposal_id) else return rating is none
    is_chair and chair_id == user_id and rated.owner != chair_id
  })
}

fn ratings_last(before: State, after: State) -> Bool {
  after.ratings.all_changes(before.ratings, ((proposal_id, _), _, rating) => {
    rating is not none or not after.proposals.has(proposal_id)
  })
    and after.proposals.all_changes(before.proposals, (id, _, proposal) => {
      proposal is not none or after.ratings.count_under(id) == 0
    })
}

// A speaker drops out by editing or withdrawing their proposal.
fn only_drops_out(before: State, after: State, user_id: Str) -> Bool {
  after.draft.all_changes(before.draft, (speaker, _, talk) => talk is none and speaker == user_id)
}

// ## How rows agree

// This doesn't use `max_proposals`, since the code would share a mistake in that.
fn is_within_limit(before: State, after: State) -> Bool {
  after.proposals.all_new_values(
    before.proposals,
    stored => stored.owner,
    speaker => { after.proposals.count_by(it => it.speaker, speaker) <= 3 },
  )
}

fn topics_exist(before: State, after: State) -> Bool {
  State { topics, proposals, .. } = after
  has_topic =
    proposals.all_new_values(before.proposals, it => inside(it).topic_id, id => topics.has(id))
  leaves_no_orphans = topics.all_changes(before.topics, (id, _, _) => {
    topics.has(id) or proposals.count_by(it => it.topic, id) == 0
  })

  has_topic and leaves_no_orphans
}

fn one_talk_each(before: State, after: State) -> Bool {
  after.proposals.all_new_values(
    before.proposals,
    stored => (stored.owner, inside(stored).status),
    ((speaker, status)) => status is not :accepted or not has_two(after, speaker),
  )
    and after.draft.all_changes(
      before.draft,
      (speaker, _, talk) => talk is none or not has_two(after, speaker),
    )
}

fn has_two(db: State, speaker: Str) -> Bool {
  db.proposals.count_by(it => it.accepted_speaker, speaker) + Int(db.draft.has(speaker)) > 1
}

// A topic could overflow by gaining an accepted or a drafted talk, or by being edited to want
// fewer.
fn talks_fit(before: State, after: State) -> Bool {
  after.proposals.all_new_values(
    before.proposals,
    stored => (inside(stored).topic_id, inside(stored).status),
    ((id, status)) => status is not :accepted or not is_overfull(after, id),
  )
    and after.draft.all_new_values(
      before.draft,
      it => it.topic_id,
      id => not is_overfull(after, id),
    )
    and after.topics.all_changes(
      before.topics,
      (id, was, _) => was is none or not is_overfull(after, id),
    )
}

fn is_overfull(db: State, topic_id: Str) -> Bool {
  db.topics.get(topic_id) is some(topic)
    and db.proposals.count_by(it => it.accepted_topic, topic_id)
        + db.draft.count_by(it => it.topic, topic_id)
      > topic.wanted
}

// Any change to a proposal takes it out of the draft.
fn drafted_talks_wait(before: State, after: State) -> Bool {
  State { draft, proposals, disabled, .. } = after
  joins_waiting = draft.all_changes(before.draft, (speaker, _, row) => {
    talk = row else return true
    stored = proposals.get(talk.proposal_id) else return false
    stored.owner == speaker
      and inside(stored).status is :pending
      and inside(stored).topic_id == talk.topic_id
      and not disabled.has(speaker)
  })

  leaves_if_changed = proposals.all_changes(before.proposals, (id, old_row, _) => {
    was = old_row else return true
    draft.get(was.owner)?.proposal_id != id
  })

  leaves_if_disabled =
    disabled.all_changes(before.disabled, (id, _, row) => row is none or not draft.has(id))
  joins_waiting and leaves_if_changed and leaves_if_disabled
}

// ## Reading a proposal

// A proposal that's being added starts from pending.
fn status_of(row: Private<Proposal>?) -> Status {
  if row is some(stored) { inside(stored).status } else { :pending }
}

fn wording(stored: Private<Proposal>) -> (Text, Text, Text) {
  Proposal { topic_id, title, abstract, .. } = inside(stored)
  (topic_id, title, abstract)
}

// The rules look inside everyone's rows. The claim in main.stet keeps other code from calling this.
fn inside(stored: Private<Proposal>) -> Proposal {
  stored.read(private_rows.read_as(stored.owner)) else never
}
