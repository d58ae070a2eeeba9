// These tests break each of State's rules on purpose. The mutations never do, so nothing else would
// notice if a rule were weakened or removed.

fn starting_state() -> State {
  var db = State {}
  db.topics.put("testing", Topic { name: "Testing", brief: "", wanted: 2 })
  db
}

// Returns the name of the rule that this edit breaks, or "". The user "chair" has that role.
fn broken_by(user_id: Str, make_edit: fn(edit State)) -> Text {
  role = if user_id == "chair" { Role.chair } else { Role.speaker }
  before = starting_state()
  var after = copy before, tx = saved_state.fake_tx(user_id, Moment.epoch(), role.rank())
  make_edit(edit after)
  saved_state.run_rules(before, after, edit tx)
  if tx.broken_rule is some(rule) { "{rule.text()}" } else { "" }
}

test "only a chair can set someone else's name" {
  expect broken_by(each("ann", "chair"), db => db.names.put("ann", "Ann")) == ""
  expect broken_by("bo", db => db.names.put("ann", "Ann")).contains("someone else's name")
}

test "only a chair can change the topics" {
  design = Topic { name: "Design", brief: "", wanted: 1 }
  expect broken_by("chair", db => db.topics.put("new", design)) == ""
  expect broken_by("ann", db => db.topics.put("new", design)).contains("change the topics")
}

test "only a chair can change the details" {
  expect broken_by("chair", db => { db.conference.venue = "Oslo" }) == ""
  expect broken_by("ann", db => { db.conference.venue = "Oslo" }).contains("change the details")
}
