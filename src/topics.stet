// The topics that the chairs want talks on.
import calls { Edit, Seen }
import unicode
import server/backend { Staff, Tx }
import ./meaning { have_different_ids, saved_call }
import ./rows { Brief, Topic, TopicName, Wanted }
import ./state { State }

pub data TopicDetails { name: TopicName, brief: Brief, wanted: Wanted }
pub data ListedTopic { key id: Text, topic: TopicDetails }

fn TopicDetails.new(topic: Topic) -> TopicDetails {
  TopicDetails { name: topic.name, brief: topic.brief, wanted: topic.wanted }
}

fn TopicDetails.to_row(self) -> Topic { Topic { name: @name, brief: @brief, wanted: @wanted } }

pub fn name_of(db: State, id: Str) -> Text {
  db.topics.get(id)?.name else panic("a proposal's topic exists")
}

// Each topic's id, and how many talks it wants.
pub fn wanted(db: State) -> List<(Text, Size)> {
  claim result == saved_call(db).wanted and have_different_ids(result)

  db.topics.all().to_list().map(((id, topic)) => (id, Size(topic.wanted)))
}

export query list(_: Staff, db: State) -> List<ListedTopic> {
  db.topics.all().map(row => ListedTopic { id: row.key(), topic: TopicDetails(row.value()) })
}

export mutation add(_: Staff, edit db: State, edit tx: Tx, topic: TopicDetails) -> Text {
  id = tx.new_id()
  check_name_is_free(db, id, topic.name)
  db.topics.insert(id, topic.to_row())
  id
}

export mutation update(
  _: Staff,
  edit db: State,
  id: Text,
  change: Edit<TopicDetails>,
) -> TopicDetails {
  topic = change.over(saved_details(db, id))
  check_name_is_free(db, id, topic.name)
  if topic.wanted < db.talks_on(id) {
    accepted = db.talks_on(id).with_noun("accepted talk", "accepted talks")
    fail calls.invalid("This topic already has {accepted}.", field: "wanted")
  }

  if topic.wanted < db.talks_on(id) + db.drafted_on(id) {
    drafted = db.drafted_on(id).with_noun("talk", "talks")
    fail calls.invalid(
      "The draft has {drafted} on this topic, and would no longer fit. Change it on Program first.",
      field: "wanted",
    )
  }

  db.topics.put(id, topic.to_row())
  topic
}

export mutation remove(_: Staff, edit db: State, seen: Seen<ListedTopic>) {
  id = seen.value.id
  seen.check_unchanged(ListedTopic { id, topic: saved_details(db, id) })
  if db.proposals.count_by(it => it.topic, id) > 0 {
    fail calls.invalid(
      "This topic has proposals. To take it out of the call, set its talks wanted to 0."
    )
  }

  db.topics.remove(id)
}

fn saved_details(db: State, id: Str) -> TopicDetails {
  TopicDetails(db.topics.get(id) else fail calls.not_found("That topic has been removed."))
}

fn check_name_is_free(db: State, id: Str, name: Str) {
  for other in db.topics.all() {
    if other.key() != id and unicode.name_key(other.value().name) == unicode.name_key(name) {
      fail calls.invalid("There's already a topic with that name.", field: "name")
    }
  }
}
