// A call as a chair might keep it on paper, written from SPEC.md and NOTES.md. It finds its figures
// by trying every program, and shares no code with the server. agreement.tests compares the two.
import ./rows { Status }

pub data Idea {
  id: Text = "",
  speaker: Size,
  topic: Size,
  title: Text = "An idea",
  abstract: Text = "It's good",
  status: Status = :pending,
  revision: Int = 1,
}

// `wanted` has each topic's number of talks. The oldest idea is first.
pub data PaperCall {
  wanted: List<Int>,
  ideas: List<Idea> = [],
  disabled: Set<Size> = Set(),
  is_open: Bool = true,
  draft: Set<Text> = Set(),  // by id
  edited: Set<Text> = Set(),
  scores: Map<Text, List<Int>> = Map(),  // by id. There are up to six chairs, who propose nothing.
}

// ## Figures

pub fn PaperCall.talks_on(self, topic: Size) -> Int {
  @ideas.count(it => it.status is :accepted and it.topic == topic)
}

pub fn PaperCall.has_talk(self, speaker: Size) -> Bool {
  @ideas.any(it => it.status is :accepted and it.speaker == speaker)
}

pub fn PaperCall.speakers_waiting(self, topic: Size) -> Int {
  waiting = @ideas.filter(it => it.status is :pending and not @has_talk(it.speaker))
  speakers = waiting.filter(it => it.topic == topic).map(it => it.speaker)
  Set.of(speakers.filter(it => not @disabled.has(it))).size
}

// The most talks that the chairs could end up with, by accepting more of the ideas at or past
// `from`.
pub fn PaperCall.fullest(self, from: Size = 0) -> Int {
  idea = @ideas.get(from) else return @ideas.count(it => it.status is :accepted)
  without = @fullest(from: from + 1)
  if idea.status is not :pending or @why_no_place(idea) is not none { return without }
  max(without, @accepting(from).fullest(from: from + 1))
}

fn PaperCall.accepting(self, at: Size) -> PaperCall {
  var changed = copy self
  changed.ideas[at].status = :accepted
  changed
}

// Brings in new speakers on this topic, until one of them fills no opening.
pub fn PaperCall.room(self, topic: Size) -> Int {
  var larger = copy self
  larger.ideas.push(Idea { speaker: (@ideas.map(it => it.speaker).max() else 0) + 1, topic })
  if larger.fullest() > @fullest() { 1 + larger.room(topic) } else { 0 }
}

// ## The suggestion

// In sixtieths, so that every average is a whole number.
fn PaperCall.rating(self, idea: Idea) -> Int {
  scores = @scores.get(idea.id) else return 3 * 60
  scores.sum() * 60 / scores.size
}

// The number of accepted talks, and their total rating.
fn PaperCall.worth(self) -> (Int, Int) {
  talks = @ideas.filter(it => it.status is :accepted)
  (talks.size, talks.sum(it => @rating(it)))
}

fn PaperCall.best_worth(self, from: Size = 0) -> (Int, Int) {
  idea = @ideas.get(from) else return @worth()
  without = @best_worth(from: from + 1)
  if not @may_accept(idea) { return without }
  with_it = @accepting(from).best_worth(from: from + 1)
  if with_it > without { with_it } else { without }
}

fn PaperCall.may_accept(self, idea: Idea) -> Bool {
  idea.status is :pending and @why_no_place(idea) is none
}

// Expects the ideas at these positions to be a program that NOTES.md would suggest.
pub fn PaperCall.check_suggestion(self, suggested: [Size]) {
  var followed = copy self
  for at in suggested {
    expect followed.may_accept(followed.ideas[at])
    followed.ideas[at].status = :accepted
  }

  expect followed.worth() == @best_worth()
  for at in suggested {
    var without = copy followed
    without.ideas[at].status = :pending
    for older in without.ideas[..at] {
      expect not (without.may_accept(older) and @rating(older) == @rating(@ideas[at]))
    }
  }
}

// ## The draft

pub fn PaperCall.as_drafted(self) -> PaperCall {
  ideas = @ideas.map(it => if @draft.has(it.id) { Idea { ..it, status: :accepted } } else { it })
  PaperCall { ..self, ideas, draft: Set() }
}

// The ideas to be decided, each with its new status.
pub data Announcement { decided: List<Idea>, drop: (Int, Int)? }

pub fn PaperCall.announcement(self, declines_rest: Bool) -> Announcement {
  var after = @as_drafted()
  for at in 0..after.ideas.size {
    Idea { speaker, status, .. } = copy after.ideas[at]
    if declines_rest
        and status is :pending
        and not after.has_talk(speaker)
        and not @disabled.has(speaker) {
      after.ideas[at].status = :declined
    }
  }

  Announcement {
    decided: after.ideas.filter(it => not @ideas.has(it)),
    drop: if after.fullest() < @fullest() { (@fullest(), after.fullest()) } else { none },
  }
}

// ## The download

// This is for a call with one chair, so that each rating is a whole score.
pub fn PaperCall.download(self) -> List<Idea> {
  var rows = List<Idea>()
  for topic in 0..@wanted.size {
    talks = @ideas.filter(it => it.status is :accepted and it.topic == topic)
    for score in reverse 1..=5 { rows += talks.filter(it => @rating(it) == score * 60) }
  }

  rows
}

// ## Refusals

pub table Refusal | words: Str {
  closed          | "deadline has passed"
  signed_out      | "sign in"
  disabled        | "account is disabled"
  has_talk        | "can give only one"
  has_three       | "already have three"
  unwanted        | "one of the call's topics"
  decided         | "have decided"
  withdrawn       | "has been withdrawn"
  changed         | "has changed since"
  topic_full      | "is full"
  leaves_gap      | "leave a gap"
  too_few         | "This topic already has"
  not_waiting     | "no longer waiting"
  has_drafted     | "another talk in the draft"
  draft_fills     | "The draft fills"
  draft_too_large | "would no longer fit"
  look_again      | "look again"
  nothing         | "nothing to announce"
}

pub fn PaperCall.why_not_submit(self, idea: Idea) -> Refusal? {
  if @disabled.has(idea.speaker) { return :signed_out }
  if not @is_open { return :closed }
  if @has_talk(idea.speaker) { return :has_talk }
  if @ideas.count(it => it.speaker == idea.speaker) == 3 { return :has_three }
  if @wanted[idea.topic] == 0 { :unwanted } else { none }
}

pub fn PaperCall.why_not_reword(self, idea: Idea, topic: Size) -> Refusal? {
  if @disabled.has(idea.speaker) { return :signed_out }
  if not @is_open { return :closed }
  if idea.status is not :pending { return :decided }
  if topic != idea.topic and @wanted[topic] == 0 { :unwanted } else { none }
}

pub fn PaperCall.why_not_withdraw(self, idea: Idea) -> Refusal? {
  if @disabled.has(idea.speaker) { :signed_out } else { none }
}

// `seen` is the idea as the chair read it.
pub fn PaperCall.why_not_decide(self, seen: Idea, status: Status, was_warned: Bool) -> Refusal? {
  at = @ideas.find_where(it => it.id == seen.id) else return :withdrawn
  if @ideas[at] != seen { return :changed }
  if status is not :accepted or seen.status is :accepted { return none }
  if @why_no_place(seen) is some(refusal) { return refusal }
  if @why_not_beside_draft(at, was_warned) is some(refusal) { return refusal }
  if not was_warned and @accepting(at).fullest() < @fullest() { :leaves_gap } else { none }
}

pub fn PaperCall.why_not_draft(self, seen: Idea, was_warned: Bool) -> Refusal? {
  at = @ideas.find_where(it => it.id == seen.id) else return :withdrawn
  if @ideas[at].revision != seen.revision { return :changed }
  if @ideas[at].status is not :pending { return :not_waiting }
  if @why_no_place(seen) is some(refusal) { refusal } else { @why_not_beside_draft(at, was_warned) }
}

fn PaperCall.why_not_beside_draft(self, at: Size, was_warned: Bool) -> Refusal? {
  (idea, drafted) = (@ideas[at], @as_drafted())
  if @draft.has(idea.id) { return none }
  if drafted.has_talk(idea.speaker) { return :has_drafted }
  if drafted.why_no_place(idea) is not none { return :draft_fills }
  if not was_warned and drafted.accepting(at).fullest() < drafted.fullest() {
    :leaves_gap
  } else {
    none
  }
}

pub fn PaperCall.why_not_announce(self, seen: Announcement, declines_rest: Bool) -> Refusal? {
  if @announcement(declines_rest) != seen { return :look_again }
  if seen.decided.is_empty() { :nothing } else { none }
}

pub fn PaperCall.why_not_rate(self, seen: Idea) -> Refusal? {
  now = @ideas.first_where(it => it.id == seen.id) else return :withdrawn
  if now == (Idea { ..seen, status: now.status }) { none } else { :changed }
}

pub fn PaperCall.why_no_place(self, idea: Idea) -> Refusal? {
  if @disabled.has(idea.speaker) { return :disabled }
  if @has_talk(idea.speaker) { return :has_talk }
  if @talks_on(idea.topic) == @wanted[idea.topic] { :topic_full } else { none }
}

pub fn PaperCall.why_not_want(self, topic: Size, talks: Int) -> Refusal? {
  if talks < @talks_on(topic) { return :too_few }
  if talks < @as_drafted().talks_on(topic) { :draft_too_large } else { none }
}
