// What the server saves, and the rules that every change has to follow.
part rules
part proofs/state

import server/members
import server/private_rows { Private }
import server/saved_state
import server/store
import ./roles { Role }
import ./rows { Biography, Conference, DraftedTalk, Proposal, Rating, Status, Topic, UserName }

pub type State {
  // By user id. Show these to others, and not email addresses.
  pub names: store.Table<Text, UserName> = store.Table(),
  pub biographies: store.Table<Text, Private<Biography>> = store.Table(),  // by user id
  // The ids of the disabled accounts. It's a copy, since a query that takes `db` can't read the
  // accounts themselves, and people.stet keeps it up to date.
  pub disabled: store.Table<Text, ()> = store.Table(),
  pub conference: Conference = Conference {},
  pub topics: store.Table<Text, Topic> = store.Table(),  // by id, oldest first
  pub proposals: store.Table<Text, Private<Proposal>, store.InMemory, ProposalIndexes> =
    store.Table(),
  // By the proposal's id and the chair's.
  pub ratings: store.Table<(Text, Text), Private<Rating>> = store.Table(),
  // The chairs' draft of the program. It's by the speaker's id, so nobody is in it twice.
  // draft.stet makes every change to these two.
  pub draft: store.Table<Text, DraftedTalk, store.InMemory, DraftIndexes> = store.Table(),
  pub edited_since_drafted: store.Table<Text, ()> = store.Table(),  // by proposal id
}

pub State is store.Tables

pub data ProposalIndexes {
  speaker: store.Index<Text>,
  topic: store.Index<Text>,
  accepted_speaker: store.Index<Text>,
  accepted_topic: store.Index<Text>,
}

pub ProposalIndexes is store.Indexes<Text, Private<Proposal>> {
  fn add_keys(edit self, _id: Text, stored: Private<Proposal>) {
    // The rules and the mutations both count by these keys, so they'd share a mistake in them.
    spec is_talk = opened(stored).status is :accepted
    spec topic_id = opened(stored).topic_id
    claim every id: Text {
      @speaker.has(id) == ((old @speaker).has(id) or id == stored.owner)
        and @topic.has(id) == ((old @topic).has(id) or id == topic_id)
        and @accepted_speaker.has(id)
          == ((old @accepted_speaker).has(id) or (is_talk and id == stored.owner))
        and @accepted_topic.has(id)
          == ((old @accepted_topic).has(id) or (is_talk and id == topic_id))
    }

    proposal = stored.read_for_index(@topic)
    @speaker.add(stored.owner)
    @topic.add(proposal.topic_id)
    if proposal.status is :accepted {
      @accepted_speaker.add(stored.owner)
      @accepted_topic.add(proposal.topic_id)
    }
  }
}

pub data DraftIndexes { topic: store.Index<Text> }

pub DraftIndexes is store.Indexes<Text, DraftedTalk> {
  fn add_keys(edit self, _speaker_id: Text, talk: DraftedTalk) {
    claim every id: Text {
      @topic.has(id) == ((old @topic).has(id) or id == talk.topic_id)
    }

    @topic.add(talk.topic_id)
  }
}

pub fn State.has_talk(self, speaker_id: Str) -> Bool {
  @proposals.count_by(it => it.accepted_speaker, speaker_id) > 0
}

pub fn State.talks_on(self, topic_id: Str) -> Int {
  @proposals.count_by(it => it.accepted_topic, topic_id)
}

pub fn State.drafted_on(self, topic_id: Str) -> Int { @draft.count_by(it => it.topic, topic_id) }

pub fn State.is_drafted(self, speaker_id: Str, proposal_id: Str) -> Bool {
  @draft.get(speaker_id)?.proposal_id == proposal_id
}

// What's in a private row. Only claims can call this.
pub spec fn opened(stored: Private<Proposal>) -> Proposal { inside(stored) }

pub const database = saved_state.Database<State>.new()

// Users sign in with an email address that they've shown is theirs. Their session is in a cookie.
pub const store_options: saved_state.Options = saved_state.Options {
  members: members.Options {
    token_transport: :cookie,
    names: :confirmed_emails,
    top_role: Role.admin.rank(),  // So that an admin who leaves can be removed by another.
  },
}

pub State is saved_state.Stored {
  keeps_members = true
  keeps_jobs = true
  staff_role = Role.chair.rank()  // The lowest rank for an export that takes `Staff`.

  // How rows may change. This runs after every change, and nothing is saved if a rule is broken.
  // `stet prove` shows that no mutation breaks one that has a `proved require`.
  fn rules(before: State, after: State, edit tx: saved_state.Tx) {
    State {
      names,
      biographies,
      disabled,
      conference,
      topics,
      proposals,
      ratings: _,
      draft: _,
      edited_since_drafted: _,
    } = after

    is_chair = tx.role >= Role.chair.rank()

    only_own_name = names.all_changes(before.names, (user_id, _, _) => user_id == tx.user_id)
    kept_names =
      tx.keeps_rule("only a chair can set someone else's name", only_own_name or is_chair)
    proved require kept_names

    only_own_biography = biographies.all_changes(before.biographies, (id, _, _) => id == tx.user_id)
    kept_biographies =
      tx.keeps_rule("nobody can write someone else's biography", only_own_biography)
    proved require kept_biographies

    follows_accounts = disabled.all_changes(before.disabled, (id, _, row) => {
      (row is not none) == (tx.members.get(id)?.disabled == true)
    })

    tx.guard_rule("who is marked as disabled follows their account", follows_accounts)

    same_details = conference == before.conference
    kept_details = tx.keeps_rule("only a chair can change the details", same_details or is_chair)
    proved require kept_details

    same_topics = topics.all_changes(before.topics, (_, _, _) => false)
    kept_topics = tx.keeps_rule("only a chair can change the topics", same_topics or is_chair)
    proved require kept_topics

    kept_words = tx.keeps_rule(
      "only its speaker can write or withdraw a proposal",
      only_own_words(before, after, tx.user_id),
    )
    proved require kept_words

    is_in_time = proposals.all_new_values(
      before.proposals,
      it => wording(it),
      _ => before.conference.is_open(tx.now),
    )
    kept_deadline = tx.keeps_rule("nothing is submitted or reworded after the deadline", is_in_time)
    proved require kept_deadline

    is_titled = proposals.all_new_values(
      before.proposals,
      it => inside(it).title,
      title => rows.has_letter_or_digit(title),
    )
    kept_titles = tx.keeps_rule("a new title has a letter or a digit", is_titled)
    proved require kept_titles

    kept_decisions =
      tx.keeps_rule("only a chair can decide", decides_nothing(before, after) or is_chair)
    proved require kept_decisions

    kept_disabled_out = tx.keeps_rule(
      "no talk becomes accepted while its speaker is disabled",
      accepts_nobody_disabled(before, after),
    )
    proved require kept_disabled_out

    kept_decided_words =
      tx.keeps_rule("nothing is reworded once it's decided", keeps_decided_words(before, after))
    proved require kept_decided_words

    kept_revisions = tx.keeps_rule(
      "a revision goes up exactly when the words change",
      counts_revisions(before, after),
    )
    proved require kept_revisions

    kept_ratings = tx.keeps_rule(
      "chairs rate only as themselves, and never their own proposals",
      only_own_ratings(before, after, tx.user_id, is_chair),
    )
    proved require kept_ratings

    kept_rated =
      tx.keeps_rule("a rating is removed exactly when its proposal is", ratings_last(before, after))
    proved require kept_rated

    kept_draft = tx.keeps_rule(
      "only a chair can change the draft, though its speakers can drop out",
      only_drops_out(before, after, tx.user_id) or is_chair,
    )
    proved require kept_draft
  }

  // How rows agree with each other. A new release also tests these on all the saved rows.
  fn invariants(before: State, after: State, edit checks: saved_state.Checks) {
    kept_limit =
      checks.keeps_rule("nobody has more than three proposals", is_within_limit(before, after))
    proved require kept_limit

    kept_topics = checks.keeps_rule("a proposal's topic exists", topics_exist(before, after))
    proved require kept_topics

    kept_one_talk = checks.keeps_rule(
      "nobody has two accepted talks, counting the draft's",
      one_talk_each(before, after),
    )
    proved require kept_one_talk

    kept_openings = checks.keeps_rule(
      "no topic has more talks than it wants, counting the draft's",
      talks_fit(before, after),
    )
    proved require kept_openings

    kept_waiting = checks.keeps_rule(
      "a drafted talk is waiting as it was drafted, and its speaker isn't disabled",
      drafted_talks_wait(before, after),
    )
    proved require kept_waiting
  }
}
