import test_tabs { css }
import server/scenarios { TestClient }
import ./account { joined, signed_in }
import ./main { play }

pub fn add_topic(chair: TestClient, name: TopicName, wanted: Wanted) -> Text {
  chair.send(Server.topics.add(TopicDetails { name, brief: "", wanted }))
}

test "a chair lists topics, and sees how many talks they add up to" with scenarios, test_tabs {
  play(() => {
    tab = signed_in("admin").open_tab("/setup")
    expect tab.is_visible("Add your first topic, and the call is open.")
    for (name, wanted) in [("Testing", "3"), ("Design", "1")] {
      tab.click("Add a topic")
      tab.type("Topic", name)
      tab.type("Talks wanted", wanted)
      tab.click("Add")
    }

    expect tab.texts(css(".topics strong")) == ["Testing", "Design"]
    expect tab.texts(css(".topics .badge")) == ["3 talks", "1 talk"]
    expect tab.is_visible("4 talks wanted in all")
  })
}

test "two topics can't share a name, however it's written" with scenarios {
  play(() => {
    chair = signed_in("admin")
    _ = add_topic(chair, "Café talk", 1)
    expect add_topic(chair, " CAFÉ talk", 2) fails e and e.message.contains("already a topic")
  })
}

test "a speaker can't add a topic" with scenarios {
  play(() => {
    expect add_topic(joined("ann"), "Ann", 1) fails e and e.kind is :forbidden
  })
}
