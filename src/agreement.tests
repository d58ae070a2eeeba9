// Takes the same steps on the server and on paper, and compares every refusal and every figure.
import calls { Edit, Seen }
import csv
import server/scenarios { Reply, TestClient, anonymous, checkpoint, kill, start, wait }
import ./account { joined, signed_in }
import ./announcing { Summary }
import ./board { Totals }
import ./decisions
import ./drafting
import ./forecast { Need }
import ./helpers { add_topic, mails_to, set_deadline }
import ./main { play }
import ./paper_call { Announcement, Idea, PaperCall, Refusal }
import ./people { disable, enable }
import ./program
import ./proposals { Pitch, Submission, Version }
import ./ratings { Opinion, Reading }
import ./review
import ./rows { Abstract, Score, Status, Title, Wanted }
import ./topics { TopicDetails }

const names: List<Text> = ["ann", "bo", "cy", "di", "ed"]

type Speaker = Int where 0 <= it < 5
type Topic = Int where 0 <= it < 3
type Talks = Int where 0 <= it <= 3

// Which proposal a step is about, counting round from the oldest.
type Pick = Int where 0 <= it < 15

data Decision { status: Status, was_warned: Bool = false }

type Change =
  | move(Topic)
  | retitle
  | rewrite
  | withdraw
  | decide(Decision)
  | rate(Score)
  | disable
  | draft
  | take_out

type Step =
  | submit(Speaker, Topic)
  | accept(Pick, was_warned: Bool)
  | change(Pick, Change)
  | decide_slowly(Pick, meanwhile: Change, decision: Decision)
  | rate_slowly(Pick, meanwhile: Change, score: Score)
  | draft(Pick, was_warned: Bool)
  | draft_slowly(Pick, meanwhile: Change)
  | draft_suggested
  | empty_draft
  | announce(declines_rest: Bool)
  | announce_slowly(Pick, meanwhile: Change, declines_rest: Bool)
  | enable(Speaker)
  | want(Topic, Talks)
  | after_deadline(Step)
  | restart

// The server's clients, and the paper that's kept beside it.
type Both { chair: TestClient, speakers: List<TestClient>, topic_ids: List<Text>, paper: PaperCall }

fn Both.new(wanted: [Wanted; 3]) -> Both {
  chair = signed_in("admin")
  Both {
    speakers: names.map(name => joined(name)),
    topic_ids: [
      add_topic(chair, "Web", wanted[0]),
      add_topic(chair, "Data", wanted[1]),
      add_topic(chair, "Ops", wanted[2]),
    ],
    paper: PaperCall { wanted: wanted.map(it => Int(it)) },
    chair,
  }
}

test "the server agrees with a call on paper, whatever is done to it" (
  first_proposals: [(Speaker, Topic); 6],
  first_drafts: [Pick?; 3],
  steps: [Step; 20],
) with scenarios {
  set_time_limit(5m)
  play(() => {
    var both = Both([1, 1, 2])
    for (speaker, topic) in first_proposals { both.submit(speaker, topic) }
    for pick in first_drafts.filter_map(it => it) { both.take_step(:change(pick, :draft)) }
    for step in steps {
      both.take_step(step)
      both.compare()
    }
  })
}

test "whatever changes while a chair is reading, only a rating lets their decision stand"
    with scenarios {
  declining = Decision { status: :declined }
  meanwhile: Change = each(:move(1), :retitle, :rewrite, :withdraw, :decide(declining), :rate(5))
  decision = Decision { status: each(:accepted, :declined), was_warned: each(false, true) }
  play(() => {
    var both = Both([1, 1, 1])
    both.submit(0, 0)
    seen = copy both.paper.ideas[0]
    both.change(seen, meanwhile)
    expect (both.paper.why_not_decide(seen, decision.status, true) is none)
      == (meanwhile is :rate(_))
    both.decide(seen, decision)
    both.compare()
  })
}

test "whatever changes while a chair is reading, their rating stands just if the words do"
    with scenarios {
  declining = Decision { status: :declined }
  meanwhile: Change = each(:move(1), :retitle, :rewrite, :withdraw, :decide(declining), :rate(1))
  play(() => {
    var both = Both([1, 1, 1])
    both.submit(0, 0)
    both.take_step(:rate_slowly(0, meanwhile: meanwhile, score: 5))
    expect both.chair.send(Server.review.list()).any(it => it.my_score == 5)
      == (meanwhile is :decide(_) | :rate(_))
  })
}

// ## Steps

fn Both.take_step(edit self, step: Step) {
  match step {
    :submit(speaker, topic) => @submit(speaker, topic)
    :accept(pick, was_warned) =>
      @take_step(:change(pick, :decide(Decision { status: :accepted, was_warned })))
    :change(pick, change) => if @picked(pick) is some(idea) { @change(idea, change) }
    :decide_slowly(pick, meanwhile, decision) => if @picked(pick) is some(seen) {
      @change(seen, meanwhile)
      @decide(seen, decision)
    }
    :rate_slowly(pick, meanwhile, score) => if @picked(pick) is some(seen) {
      @change(seen, meanwhile)
      @rate(seen, score)
    }
    :draft(pick, was_warned) => if @picked(pick) is some(idea) { @draft(idea, was_warned) }
    :draft_slowly(pick, meanwhile) => if @picked(pick) is some(seen) {
      @change(seen, meanwhile)
      @draft(seen, true)
    }
    :draft_suggested => @draft_suggested()
    :empty_draft => {
      @chair.send(
        Server.drafting.empty(
          Seen.of(@paper.ideas.map(it => it.id).filter(id => @paper.draft.has(id)))
        )
      )
      @paper.draft = Set()
    }
    :announce(declines_rest) => @announce(@read_summary(declines_rest))
    :announce_slowly(pick, meanwhile, declines_rest) => if @picked(pick) is some(idea) {
      seen = @read_summary(declines_rest)
      @change(idea, meanwhile)
      @announce(seen)
    }
    :enable(speaker) => {
      enable(@chair, names[speaker])
      if @paper.disabled.has(speaker) { @speakers[speaker] = signed_in(names[speaker]) }
      _ = @paper.disabled.swap_remove(speaker)
    }
    :want(topic, talks) => @want(topic, talks)
    :after_deadline(late_step) => {
      @set_open(false)
      @take_step(late_step)
      @compare()
      @set_open(true)
    }
    :restart => {
      kill()
      start([])
    }
  }
}

fn Both.picked(self, pick: Pick) -> Idea? {
  if @paper.ideas.is_empty() { none } else { @paper.ideas[pick % @paper.ideas.size] }
}

fn Both.change(edit self, idea: Idea, change: Change) {
  match change {
    :move(topic) => @reword(idea, Idea { ..idea, topic })
    :retitle => @reword(idea, Idea { ..idea, title: "{idea.title}!" })
    :rewrite => @reword(idea, Idea { ..idea, abstract: "{idea.abstract}!" })
    :withdraw => {
      call = Server.proposals.withdraw(Seen.of(@submission(idea)))
      if both_allow(@speakers[idea.speaker].post_call(call), @paper.why_not_withdraw(idea)) {
        @paper.ideas.retain(it => it.id != idea.id)
        _ = @paper.draft.swap_remove(idea.id)
      }
    }
    :decide(decision) => @decide(idea, decision)
    :rate(score) => @rate(idea, score)
    :disable => {
      disable(@chair, names[idea.speaker])
      @paper.disabled.add(idea.speaker)
      for theirs in @paper.ideas.filter(it => it.speaker == idea.speaker) {
        _ = @paper.draft.swap_remove(theirs.id)
      }
    }
    :draft => @draft(idea, true)
    :take_out => {
      refusal: Refusal? = if idea.status is :pending { none } else { :not_waiting }
      _ = both_allow(@chair.post_call(Server.drafting.take_out(idea.id)), refusal)
      _ = @paper.draft.swap_remove(idea.id)
    }
  }
}

fn Both.submit(edit self, speaker: Speaker, topic: Topic) {
  idea = Idea { speaker, topic }
  call = Server.proposals.submit(@pitch(idea))
  if @paper.why_not_submit(idea) is some(refusal) {
    _ = both_allow(@speakers[speaker].post_call(call), refusal)
  } else {
    @paper.ideas.push(Idea { ..idea, id: @speakers[speaker].send(call) })
  }
}

fn Both.reword(edit self, idea: Idea, reworded: Idea) {
  call = Server.proposals.reword(idea.id, Edit.of(@pitch(idea), @pitch(reworded)))
  if both_allow(
    @speakers[idea.speaker].post_call(call),
    @paper.why_not_reword(idea, reworded.topic),
  ) and reworded != idea {
    @write_down(Idea { ..reworded, revision: idea.revision + 1 })
    if @paper.draft.has(idea.id) { @paper.edited.add(idea.id) }
    _ = @paper.draft.swap_remove(idea.id)
  }
}

fn Both.decide(edit self, seen: Idea, decision: Decision) {
  Decision { status, was_warned } = decision
  call = Server.decisions.decide(Seen.of(@submission(seen)), status, was_warned)
  if both_allow(@chair.post_call(call), @paper.why_not_decide(seen, status, was_warned))
      and status != seen.status {
    @write_decision(Idea { ..seen, status })
  }
}

fn Both.draft(edit self, seen: Idea, was_warned: Bool) {
  call = Server.drafting.add(Seen.of(version(seen)), was_warned)
  if both_allow(@chair.post_call(call), @paper.why_not_draft(seen, was_warned)) {
    @write_draft(seen)
  }
}

fn Both.draft_suggested(edit self) {
  listed = @chair.send(Server.review.list())
  shown =
    @paper.ideas.filter(idea => listed.any(it => it.id == idea.id and it.outlook is :suggested))
  @chair.send(Server.drafting.add_suggested(Seen.of(shown.map(version))))
  for idea in shown { @write_draft(idea) }
}

fn Both.read_summary(self, declines_rest: Bool) -> (Summary, Announcement) {
  shown = @chair.send(Server.announcing.preview(declines_rest))
  on_paper = @paper.announcement(declines_rest)
  accepted = on_paper.decided.filter(it => it.status is :accepted)
  declined = on_paper.decided.filter(it => it.status is :declined)
  expect shown.plan.accepted == accepted.map(version)
    and shown.plan.declined == declined.map(version)
  expect shown.accepted.map(it => (it.title, it.speaker))
    == accepted.map(it => (it.title, names[it.speaker]))
  expect shown.edited.map(it => it.id)
    == declined.map(it => it.id).filter(id => @paper.edited.has(id))
  expect shown.mailed == Set.of(on_paper.decided.map(it => it.speaker)).size
  expect shown.plan.drop.map(it => (it.before, it.after)) == on_paper.drop
  (shown, on_paper)
}

fn Both.announce(edit self, seen: (Summary, Announcement)) {
  (plan, on_paper) = (seen.0.plan, seen.1)
  wait(1m)  // for the mail of earlier steps
  var mails = List.filled(names.size, 0)
  (since, refusal) = (checkpoint(), @paper.why_not_announce(on_paper, plan.declines_rest))
  if both_allow(@chair.post_call(Server.announcing.announce(Seen.of(plan))), refusal) {
    for idea in on_paper.decided {
      @write_decision(idea)
      mails[idea.speaker] = 1
    }
  }

  expect mails_to(names.map(it => it[..]), since) == mails
}

// The paper uses its scores only for the suggestion and the download. No figure may depend on them.
fn Both.rate(edit self, seen: Idea, score: Score) {
  listed = @chair.send(Server.review.list())
  earlier = listed.first_where(it => it.id == seen.id)?.my_score
  change = Edit.of(earlier.map(it => opinion(it)), some(opinion(score)))
  call = Server.ratings.rate(Seen.of(Reading { id: seen.id, pitch: @pitch(seen) }), change)
  if both_allow(@chair.post_call(call), @paper.why_not_rate(seen)) {
    @paper.scores[seen.id] = [score]
  }
}

fn opinion(score: Int) -> Opinion { Opinion { score: Score(score), note: "" } }

fn Both.want(edit self, topic: Topic, talks: Talks) {
  saved = @chair.send(Server.topics.list())[topic].topic
  call =
    Server.topics.update(@topic_ids[topic], Edit.of(saved, TopicDetails { ..saved, wanted: talks }))
  if both_allow(@chair.post_call(call), @paper.why_not_want(topic, talks)) {
    @paper.wanted[topic] = talks
  }
}

fn Both.set_open(edit self, is_open: Bool) {
  set_deadline(@chair, if is_open { Clock.now() + 24h } else { Clock.now() })
  @paper.is_open = is_open
}

// Expects the server to refuse just what the paper does, and for the same reason.
fn both_allow(reply: Reply, on_paper: Refusal?) -> Bool {
  if on_paper is some(refusal) {
    expect 400 <= reply.status() < 500 and reply.contains(refusal.words)
  } else {
    expect reply.status() < 300
  }

  on_paper is none
}

fn Both.write_down(edit self, changed: Idea) {
  for edit idea in @paper.ideas {
    if idea.id == changed.id { idea = changed }
  }
}

fn Both.write_decision(edit self, decided: Idea) {
  @write_down(decided)
  _ = (@paper.draft.swap_remove(decided.id), @paper.edited.swap_remove(decided.id))
}

fn Both.write_draft(edit self, idea: Idea) {
  @paper.draft.add(idea.id)
  _ = @paper.edited.swap_remove(idea.id)
}

fn version(idea: Idea) -> Version { Version { id: idea.id, revision: idea.revision } }

fn Both.pitch(self, idea: Idea) -> Pitch {
  Pitch {
    topic_id: @topic_ids[idea.topic],
    title: Title.of(idea.title) else never,
    abstract: Abstract.of(idea.abstract) else never,
  }
}

fn Both.submission(self, idea: Idea) -> Submission {
  Submission { id: idea.id, pitch: @pitch(idea), status: idea.status }
}

// ## What each person is sent

fn Both.compare(self) {
  @compare_public_page()
  @compare_outlooks()
  @compare_download()
  for speaker, client in @speakers {
    if @paper.disabled.has(speaker) { continue }  // They're signed out.
    expect client.send(Server.proposals.mine()).map(it => it.proposal)
      == @paper.ideas.filter(it => it.speaker == speaker).map(it => @submission(it))
  }
}

fn Both.compare_public_page(self) {
  board = anonymous().send(Server.board.show())
  expect board.is_open == @paper.is_open
  expect board.totals == Totals {
    wanted: @paper.wanted.sum(),
    accepted: @paper.ideas.count(it => it.status is :accepted),
    fillable: @paper.fullest(),
  }

  var needs = List<(Text, Need)>()
  for topic, wanted in @paper.wanted {
    if wanted == 0 { continue }
    (accepted, speakers) = (@paper.talks_on(topic), @paper.speakers_waiting(topic))
    room = @paper.room(topic)
    needs.push((@topic_ids[topic], Need { wanted, accepted, speakers, is_short: room > 0, room }))
  }

  expect board.topics.map(it => (it.id, it.need)) == needs
}

fn Both.compare_outlooks(self) {
  (listed, drafted) = (@chair.send(Server.review.list()), @paper.as_drafted())
  expect listed.size == @paper.ideas.size
  expect @chair.send(Server.program.show()).fillable_with_draft == drafted.fullest()
  var suggested = List<Size>()
  for at, idea in @paper.ideas {
    listing = listed.first_where(it => it.id == idea.id) else panic("it isn't listed")
    expect listing.is_speaker_disabled == @paper.disabled.has(idea.speaker)
    expect listing.is_edited_since_drafted == @paper.edited.has(idea.id)

    outlook = listing.outlook
    expect match (idea.status, drafted.why_not_decide(idea, :accepted, false)) {
      _ if @paper.draft.has(idea.id) => outlook is :drafted
      (:accepted, _) => outlook is :accepted
      (:declined, _) => outlook is :declined
      (_, some(:disabled)) => outlook is :speaker_disabled
      (_, some(:has_talk)) => outlook is :set_aside
      (_, some(:topic_full)) => outlook is :topic_full
      (_, some(_)) => outlook is :wasteful
      (_, none) => outlook is :suggested | :fits
    }

    // A refusal changes nothing, so each acceptance that should get one can be tried now.
    if @paper.why_not_decide(idea, :accepted, false) is some(refusal) {
      call = Server.decisions.decide(Seen.of(@submission(idea)), :accepted, false)
      _ = both_allow(@chair.post_call(call), refusal)
    }

    if @paper.why_not_draft(idea, false) is some(refusal) {
      _ = both_allow(@chair.post_call(Server.drafting.add(Seen.of(version(idea)), false)), refusal)
    }

    if outlook is :suggested { suggested.push(at) }
  }

  drafted.check_suggestion(suggested)
}

fn Both.compare_download(self) {
  rows = csv.rows(@chair.send(Server.program.as_csv()), ',')
  expect rows[1..].map(row => row[1..].join("|")) == @paper.download().map(idea => {
    name = names[idea.speaker]
    mark = if @paper.disabled.has(idea.speaker) { " (Speaker disabled)" } else { "" }
    ratings = @paper.scores.get(idea.id).map(scores => "{scores[0]}.0|1") else "|0"
    "{idea.title}|{name}{mark}|{name}@example.com|{idea.abstract}|{ratings}"
  })
}
