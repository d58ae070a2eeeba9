import random
import ./exact_averages
import ./paper_call { Idea, PaperCall }
import ./rows { Score }

fn unrated(entries: [Entry]) -> List<big.Integer> {
  exact_averages.scaled(entries.map(_ => List<Int>()))
}

fn entry(speaker_id: Str, topic_id: Str, status: Status = :pending) -> Entry {
  Entry { speaker_id, topic_id, status, is_speaker_disabled: false }
}

test "three ideas on one topic count as one speaker, and only one is suggested" {
  entries = List.filled(3, entry("ann", "web"))
  forecast = Forecast([("web", 3)], entries)
  expect forecast.fillable() == 1
  expect forecast.need("web")
    == Need { wanted: 3, accepted: 0, speakers: 1, is_short: true, room: 2 }
  expect entries.all(it => forecast.prospect(it) is :fits)
  expect forecast.best_program(entries, unrated(entries)) == [0]
}

test "an accepted talk takes its speaker from their other topics, and a declined one counts for nothing" {
  entries = [
    entry("ann", "data"), entry("ann", "web", :accepted), entry("bo", "web"),
    entry("cy", "data", :declined),
  ]
  forecast = Forecast([("web", 1), ("data", 1)], entries)
  expect forecast.fillable() == 1
  expect forecast.need("web")
    == Need { wanted: 1, accepted: 1, speakers: 1, is_short: false, room: 0 }
  expect forecast.need("data")
    == Need { wanted: 1, accepted: 0, speakers: 0, is_short: true, room: 1 }
  expect entries.map(it => forecast.prospect(it)) == [:set_aside, :accepted, :topic_full, :declined]
  expect forecast.best_program(entries, unrated(entries)).is_empty()
}

// ## Against a chair who tries every set of acceptances

fn can_accept(wanted: [(Text, Size)], entries: [Entry], candidate: Entry) -> Bool {
  talks = entries.filter(it => it.status is :accepted)
  on_topic = talks.count(it => it.topic_id == candidate.topic_id)
  talks.all(it => it.speaker_id != candidate.speaker_id)
    and wanted.any(topic => topic.0 == candidate.topic_id and on_topic < topic.1)
}

fn fullest(wanted: [(Text, Size)], entries: [Entry], from: Size = 0) -> Int {
  next = entries.get(from) else return entries.count(it => it.status is :accepted)
  without = fullest(wanted, entries, from + 1)
  if next.status is not :pending or not can_accept(wanted, entries, next) { return without }
  max(without, fullest(wanted, accepting(entries, from), from + 1))
}

fn accepting(entries: [Entry], at: Size) -> List<Entry> {
  var changed: List<Entry> = entries
  changed[at].status = :accepted
  changed
}

type UpToTwo = Int where 0 <= it <= 2
type OneOfFive = Int where 0 <= it < 5
data Drawn { speaker: OneOfFive, topic: UpToTwo, decision: Status? }

// An acceptance that the server would refuse is left pending.
fn entries_from(wanted: [(Text, Size)], drawn: [Drawn]) -> List<Entry> {
  var entries = List<Entry>()
  for one in drawn[..min(drawn.size, 10)] {
    var next = entry("speaker {one.speaker}", wanted[one.topic].0, one.decision else :pending)
    if next.status is :accepted and not can_accept(wanted, entries, next) { next.status = :pending }
    entries.push(next)
  }

  entries
}

test "every figure and prospect agrees" (talks: [UpToTwo; 3], drawn: List<Drawn>) {
  wanted: List<(Text, Size)> = [("web", talks[0]), ("data", talks[1]), ("ops", talks[2])]
  entries = entries_from(wanted, drawn)
  (forecast, most) = (Forecast(wanted, entries), fullest(wanted, entries))
  expect forecast.fillable() == most

  for topic in ["web", "data", "ops"] {
    (need, one_more) = (forecast.need(topic), entries + [entry("new", topic)])
    expect need.is_short == (fullest(wanted, one_more) > most)
    expect need.room == fullest(wanted, one_more + [entry("newer", topic)]) - most
  }

  for at, one in entries {
    prospect = forecast.prospect(one)
    is_acceptable = one.status is :pending and can_accept(wanted, entries, one)
    expect is_acceptable == (prospect is :fits | :wasteful)
    expect is_acceptable == forecast.has_place(one)
    if is_acceptable {
      expect (prospect is :wasteful) == (fullest(wanted, accepting(entries, at)) < most)
    }
  }

  var followed = copy entries
  for at in forecast.best_program(entries, unrated(entries)) {
    expect entries[at].status is :pending and can_accept(wanted, followed, entries[at])
    followed[at].status = :accepted
  }

  expect followed.count(it => it.status is :accepted) == most
}

// ## The suggestion

fn suggested_by(wanted: [Size], paper: PaperCall) -> List<Size> {
  entries = paper.ideas.map(it => entry("speaker {it.speaker}", "topic {it.topic}", it.status))
  ratings = exact_averages.scaled(paper.ideas.map(it => copy (paper.scores.get(it.id) else [])))
  topics = List.filled_by(wanted.size, topic => ("topic {topic}", wanted[topic]))
  Forecast(topics, entries).best_program(entries, ratings)
}

fn PaperCall.add(edit self, speaker: Size, topic: Size, scores: [Int]) {
  id: Text = "{@ideas.size}"
  if not scores.is_empty() { @scores[id] = scores }
  @ideas.push(Idea { id, speaker, topic })
}

type OneOfFour = Int where 0 <= it < 4
type OneOfSix = Int where 0 <= it < 6
data Rated { speaker: OneOfSix, topic: OneOfFour, scores: List<Score>, decision: Status? }

test "no fullest program is better rated, and no older proposal could replace an equal one" (
  talks: [UpToTwo; 4],
  drawn: [Rated; 12],
  most_raters: OneOfSix,
) {
  var paper = PaperCall { wanted: talks.map(it => Int(it)) }
  for at, Rated { speaker, topic, scores, decision } in drawn {
    paper.add(speaker, topic, scores[..min(scores.size, most_raters)].map(it => Int(it)))
    if at % 4 == 0 and decision is some(status) and paper.why_no_place(paper.ideas[at]) is none {
      paper.ideas[at].status = status
    }
  }

  paper.check_suggestion(suggested_by(talks.map(it => Size(it)), paper))
}

// These are too large to try every program, but the search panics if its answer isn't a best one.
test "the search passes its check where speakers have to move in long chains" (seed: u64) {
  var dice = random.new(seed), paper = PaperCall { wanted: [] }
  wanted = List.filled_by(20, _ => Size(dice.below(4)))
  for _ in 0..90 {
    scores = List.filled_by(dice.below(4), _ => 1 + Int(dice.below(5)))
    paper.add(dice.below(40), dice.below(20), scores)
  }

  _ = suggested_by(wanted, paper)
}

test "the least difference in ratings counts, however many chairs have rated" {
  // Each has one more score than the last, all of them 4 but for a 3, so each is a little better.
  var paper = PaperCall { wanted: [1] }
  for raters in 1..=200 { paper.add(raters, 0, List.filled(raters - 1, 4) + [3]) }
  expect suggested_by([1], paper) == [199]

  paper.add(0, 0, List.filled(398, 4) + [3, 3])
  expect suggested_by([1], paper) == [199]
}
