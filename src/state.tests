// These tests break each of State's rules on purpose. The mutations never do, so nothing else would
// notice if a rule were weakened or removed.
import ./rows { Title }

fn starting_state() -> State {
  var db = State {}
  db.topics.put("testing", Topic { name: "Testing", brief: "", wanted: 2 })
  db.proposals.put("ann-1", proposal("ann"))
  db.proposals.put("ann-2", proposal("ann"))
  db.proposals.put("bo-1", proposal("bo"))
  db.proposals.put("bo-2", proposal("bo"))
  db.proposals.put("cy-1", proposal("cy"))
  db.proposals.put("ed-1", proposal("ed"))
  db.disabled.put("ed", ())
  accept(edit db, "bo-1")
  db.topics.put("design", Topic { name: "Design", brief: "", wanted: 1 })
  db.proposals.put("fay-1", proposal("fay", topic_id: "design"))
  db.proposals.put("fay-2", proposal("fay"))
  db.proposals.put("gus-1", proposal("gus", topic_id: "design"))
  draft(edit db, "fay-1")
  db.ratings.put(("cy-1", "chair"), Private("chair", Rating { score: 3, note: "", revision: 1 }))
  db.conference.deadline = Moment.epoch() + 1h
  db
}

fn proposal(
  speaker: Str,
  title: Title = "Fuzzing",
  topic_id: Str = "testing",
  revision: Int = 1,
) -> Private<Proposal> {
  Private(speaker, Proposal {
    topic_id,
    title,
    abstract: "…",
    submitted_at: Moment.epoch(),
    revision,
  })
}

fn accept(edit db: State, id: Str) {
  stored = db.proposals.get(id) else never
  db.proposals.put(id, Private(stored.owner, Proposal { ..inside(stored), status: :accepted }))
}

fn draft(edit db: State, id: Str) {
  stored = db.proposals.get(id) else never
  db.draft.put(stored.owner, DraftedTalk { proposal_id: id, topic_id: inside(stored).topic_id })
}

// Returns the name of the rule that this edit breaks, or "". The user "chair" has that role.
fn broken_by(user_id: Str, at: Duration = 0s, make_edit: fn(edit State)) -> Text {
  role = if user_id == "chair" { Role.chair } else { Role.speaker }
  before = starting_state()
  var after = copy before, tx = saved_state.fake_tx(user_id, Moment.epoch() + at, role.rank())
  make_edit(edit after)
  saved_state.run_rules(before, after, edit tx)
  if tx.broken_rule is some(rule) { "{rule.text()}" } else { "" }
}

test "only a chair can set someone else's name" {
  expect broken_by(each("ann", "chair"), db => db.names.put("ann", "Ann")) == ""
  expect broken_by("bo", db => db.names.put("ann", "Ann")).contains("someone else's name")
}

test "nobody can write someone else's biography" {
  biography = Private("ann", Biography { text: "I test things." })
  expect broken_by("ann", db => db.biographies.put("ann", biography)) == ""
  expect broken_by("chair", db => db.biographies.put("ann", biography)).contains("biography")
}

test "only a chair can change the topics" {
  design = Topic { name: "Design", brief: "", wanted: 1 }
  expect broken_by("chair", db => db.topics.put("new", design)) == ""
  expect broken_by("ann", db => db.topics.put("new", design)).contains("change the topics")
}

test "only a chair can change the details" {
  expect broken_by("chair", db => { db.conference.venue = "Oslo" }) == ""
  expect broken_by("ann", db => { db.conference.venue = "Oslo" }).contains("change the details")
}

test "only its speaker can write or withdraw a proposal" {
  expect broken_by(
    "ann",
    db => db.proposals.put("ann-1", proposal("ann", title: "New", revision: 2)),
  ) == ""
  expect broken_by("ann", db => db.proposals.remove("ann-1")) == ""

  (other, rule) = (each("bo", "chair"), "only its speaker")
  expect broken_by(other, db => db.proposals.put("ann-1", proposal("ann", title: "New")))
    .contains(rule)
  expect broken_by(other, db => db.proposals.put("ann-1", proposal(other))).contains(rule)
  expect broken_by(other, db => db.proposals.put("new", proposal("ann"))).contains(rule)
  expect broken_by(other, db => db.proposals.remove("ann-1")).contains(rule)
}

test "nothing is submitted or reworded after the deadline" {
  (id, row) = (each("ann-1", "new"), proposal("ann", title: "New", revision: 2))
  expect broken_by("ann", at: 1h - 1ms, db => db.proposals.put(id, row)) == ""
  expect broken_by("ann", at: 1h, db => db.proposals.put(id, row)).contains("deadline")
}

test "a new title has a letter or a digit" {
  (id, row) = (each("ann-1", "new"), proposal("ann", title: "???", revision: 2))
  expect broken_by("ann", db => db.proposals.put(id, row)).contains("a letter or a digit")
}

test "nobody has more than three proposals" {
  expect broken_by("ann", db => db.proposals.put("third", proposal("ann"))) == ""
  broken = broken_by("ann", db => {
    for id in ["third", "fourth"] { db.proposals.put(id, proposal("ann")) }
  })

  expect broken.contains("more than three")
}

test "a proposal's topic exists" {
  stray = proposal("ann", topic_id: "gone")
  expect broken_by("ann", db => db.proposals.put("new", stray)).contains("topic exists")
  expect broken_by("chair", db => db.topics.remove("testing")).contains("topic exists")
}

test "only a chair can decide" {
  expect broken_by("chair", db => accept(edit db, "ann-1")) == ""
  expect broken_by("ann", db => accept(edit db, "ann-1")).contains("only a chair can decide")
  broken = broken_by("di", db => {
    db.proposals.put("new", proposal("di"))
    accept(edit db, "new")
  })

  expect broken.contains("only a chair can decide")
}

test "no talk becomes accepted while its speaker is disabled" {
  expect broken_by("chair", db => accept(edit db, "ed-1")).contains("its speaker is disabled")
}

test "who is marked as disabled follows their account" {
  expect broken_by("chair", db => db.disabled.put("ann", ())).contains("follows their account")
}

test "nothing is reworded once it's decided" {
  broken = broken_by("bo", db => {
    db.proposals.put("bo-1", proposal("bo", title: "Buy my book"))
    accept(edit db, "bo-1")
  })

  expect broken.contains("once it's decided")
}

test "nothing is reworded by the change that decides it" {
  before = starting_state()
  var after = copy before, tx = saved_state.fake_tx("ann", Moment.epoch(), Role.chair.rank())
  after.proposals.put("ann-1", proposal("ann", title: "Buy my book"))
  accept(edit after, "ann-1")
  saved_state.run_rules(before, after, edit tx)
  expect tx.broken_rule is some(rule) and "{rule.text()}".contains("once it's decided")
}

test "a revision goes up exactly when the words change" {
  row = each(proposal("ann", title: "New"), proposal("ann", revision: 2))
  expect broken_by("ann", db => db.proposals.put("ann-1", row)).contains("a revision goes up")
}

test "nobody has two accepted talks" {
  expect broken_by("chair", db => accept(edit db, "bo-2")).contains("two accepted talks")
}

test "no topic has more talks than it wants" {
  broken = broken_by("chair", db => {
    for id in ["ann-1", "cy-1"] { accept(edit db, id) }
  })

  expect broken.contains("more talks than it wants")

  smaller = Topic { name: "Testing", brief: "", wanted: 0 }
  expect broken_by("chair", db => db.topics.put("testing", smaller))
    .contains("more talks than it wants")
}

test "chairs rate only as themselves, and never their own proposals" {
  rating = Private("chair", Rating { score: 5, note: "", revision: 1 })
  expect broken_by("chair", db => db.ratings.put(("ann-1", "chair"), rating)) == ""
  expect broken_by("chair", db => db.ratings.put(("ann-1", "di"), rating)).contains("chairs rate")
  expect broken_by("bo", db => db.ratings.put(("ann-1", "bo"), rating)).contains("chairs rate")
  broken = broken_by("chair", db => {
    db.proposals.put("own", proposal("chair"))
    db.ratings.put(("own", "chair"), rating)
  })

  expect broken.contains("chairs rate")
}

test "a rating is removed exactly when its proposal is" {
  rule = "a rating is removed"
  expect broken_by("chair", db => db.ratings.remove(("cy-1", "chair"))).contains(rule)
  expect broken_by("cy", db => db.proposals.remove("cy-1")).contains(rule)
  broken = broken_by("cy", db => {
    db.proposals.remove("cy-1")
    db.ratings.remove(("cy-1", "chair"))
  })

  expect broken == ""
}

test "only a chair can change the draft, though its speakers can drop out" {
  rule = "only a chair can change the draft"
  expect broken_by("chair", db => draft(edit db, "ann-1")) == ""
  expect broken_by("ann", db => draft(edit db, "ann-1")).contains(rule)
  expect broken_by(each("chair", "fay"), db => db.draft.remove("fay")) == ""
  expect broken_by("ann", db => db.draft.remove("fay")).contains(rule)
}

test "nobody has a drafted talk and an accepted one" {
  expect broken_by("chair", db => draft(edit db, "bo-2")).contains("two accepted talks")
  expect broken_by("chair", db => accept(edit db, "fay-2")).contains("two accepted talks")
}

test "a drafted talk takes one of its topic's openings" {
  (rule, smaller) = ("more talks than it wants", Topic { name: "Design", brief: "", wanted: 0 })
  expect broken_by("chair", db => draft(edit db, "gus-1")).contains(rule)
  expect broken_by("chair", db => accept(edit db, "gus-1")).contains(rule)
  expect broken_by("chair", db => db.topics.put("design", smaller)).contains(rule)
}

test "a drafted talk is waiting as it was drafted, and its speaker isn't disabled" {
  rule = "a drafted talk is waiting"
  stray = each(
    DraftedTalk { proposal_id: "gone", topic_id: "testing" },
    DraftedTalk { proposal_id: "cy-1", topic_id: "testing" },
    DraftedTalk { proposal_id: "ann-1", topic_id: "gone" },
  )

  expect broken_by("chair", db => db.draft.put("ann", stray)).contains(rule)
  expect broken_by("chair", db => draft(edit db, "ed-1")).contains(rule)
  expect broken_by("fay", db => db.proposals.remove("fay-1")).contains(rule)

  reworded = proposal("fay", title: "New", topic_id: "design", revision: 2)
  expect broken_by("fay", db => db.proposals.put("fay-1", reworded)).contains(rule)

  declined =
    Private("fay", Proposal { ..inside(proposal("fay", topic_id: "design")), status: :declined })
  expect broken_by("chair", db => db.proposals.put("fay-1", declined)).contains(rule)
}
