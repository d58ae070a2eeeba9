// A call as a chair might keep it on paper, written from SPEC.md and NOTES.md. It finds its figures
// by trying every program, and shares no code with the server. agreement.tests compares the two.
import ./rows { Status }

pub data Idea {
  id: Text = "",
  speaker: Size,
  topic: Size,
  title: Text = "An idea",
  abstract: Text = "It's good",
  status: Status = :pending,
}

// `wanted` has each topic's number of talks. The oldest idea is first.
pub data PaperCall {
  wanted: List<Int>,
  ideas: List<Idea> = [],
  disabled: Set<Size> = Set(),
  is_open: Bool = true,
}

// ## Figures

pub fn PaperCall.talks_on(self, topic: Size) -> Int {
  @ideas.count(it => it.status is :accepted and it.topic == topic)
}

pub fn PaperCall.has_talk(self, speaker: Size) -> Bool {
  @ideas.any(it => it.status is :accepted and it.speaker == speaker)
}

pub fn PaperCall.speakers_waiting(self, topic: Size) -> Int {
  waiting = @ideas.filter(it => it.status is :pending and not @has_talk(it.speaker))
  speakers = waiting.filter(it => it.topic == topic).map(it => it.speaker)
  Set.of(speakers.filter(it => not @disabled.has(it))).size
}

// The most talks that the chairs could end up with, by accepting more of the ideas at or past
// `from`.
pub fn PaperCall.fullest(self, from: Size = 0) -> Int {
  idea = @ideas.get(from) else return @ideas.count(it => it.status is :accepted)
  without = @fullest(from: from + 1)
  if idea.status is not :pending or @why_no_place(idea) is not none { return without }
  max(without, @accepting(from).fullest(from: from + 1))
}

fn PaperCall.accepting(self, at: Size) -> PaperCall {
  var changed = copy self
  changed.ideas[at].status = :accepted
  changed
}

// Brings in new speakers on this topic, until one of them fills no opening.
pub fn PaperCall.room(self, topic: Size) -> Int {
  var larger = copy self
  larger.ideas.push(Idea { speaker: (@ideas.map(it => it.speaker).max() else 0) + 1, topic })
  if larger.fullest() > @fullest() { 1 + larger.room(topic) } else { 0 }
}

// ## Refusals

pub table Refusal | words: Str {
  closed          | "deadline has passed"
  signed_out      | "sign in"
  disabled        | "account is disabled"
  has_talk        | "can give only one"
  has_three       | "already have three"
  unwanted        | "one of the call's topics"
  decided         | "have decided"
  withdrawn       | "has been withdrawn"
  changed         | "has changed since"
  topic_full      | "is full"
  leaves_gap      | "leave a gap"
  too_few         | "This topic already has"
}

pub fn PaperCall.why_not_submit(self, idea: Idea) -> Refusal? {
  if @disabled.has(idea.speaker) { return :signed_out }
  if not @is_open { return :closed }
  if @has_talk(idea.speaker) { return :has_talk }
  if @ideas.count(it => it.speaker == idea.speaker) == 3 { return :has_three }
  if @wanted[idea.topic] == 0 { :unwanted } else { none }
}

pub fn PaperCall.why_not_reword(self, idea: Idea, topic: Size) -> Refusal? {
  if @disabled.has(idea.speaker) { return :signed_out }
  if not @is_open { return :closed }
  if idea.status is not :pending { return :decided }
  if topic != idea.topic and @wanted[topic] == 0 { :unwanted } else { none }
}

pub fn PaperCall.why_not_withdraw(self, idea: Idea) -> Refusal? {
  if @disabled.has(idea.speaker) { :signed_out } else { none }
}

// `seen` is the idea as the chair read it.
pub fn PaperCall.why_not_decide(self, seen: Idea, status: Status, was_warned: Bool) -> Refusal? {
  at = @ideas.find_where(it => it.id == seen.id) else return :withdrawn
  if @ideas[at] != seen { return :changed }
  if status is not :accepted or seen.status is :accepted { return none }
  if @why_no_place(seen) is some(refusal) { return refusal }
  if not was_warned and @accepting(at).fullest() < @fullest() { :leaves_gap } else { none }
}

pub fn PaperCall.why_not_rate(self, seen: Idea) -> Refusal? {
  now = @ideas.first_where(it => it.id == seen.id) else return :withdrawn
  if now == (Idea { ..seen, status: now.status }) { none } else { :changed }
}

pub fn PaperCall.why_no_place(self, idea: Idea) -> Refusal? {
  if @disabled.has(idea.speaker) { return :disabled }
  if @has_talk(idea.speaker) { return :has_talk }
  if @talks_on(idea.topic) == @wanted[idea.topic] { :topic_full } else { none }
}

pub fn PaperCall.why_not_want(self, topic: Size, talks: Int) -> Refusal? {
  if talks < @talks_on(topic) { :too_few } else { none }
}
