import test_tabs { css }
import server/scenarios { TestClient }
import ./account { joined, signed_in }
import ./helpers { add_topic, deciding, propose, set_wanted, take_back }
import ./main { play }
import ./scenes { TwoTopics }

test "a chair lists topics, and sees how many talks they add up to" with scenarios, test_tabs {
  play(() => {
    tab = signed_in("admin").open_tab("/setup")
    expect tab.is_visible("Add your first topic, and the call is open.")
    for (name, wanted) in [("Testing", "3"), ("Design", "1")] {
      tab.click("Add a topic")
      tab.type("Topic", name)
      tab.type("Talks wanted", wanted)
      tab.click("Add")
    }

    expect tab.texts(css(".topics strong")) == ["Testing", "Design"]
    expect tab.texts(css(".topics .badge")) == ["3 talks", "1 talk"]
    expect tab.is_visible("4 talks wanted in all")
  })
}

test "two topics can't share a name, however it's written" with scenarios {
  play(() => {
    chair = signed_in("admin")
    _ = add_topic(chair, "Café talk", 1)
    expect add_topic(chair, " CAFÉ talk", 2) fails e and e.message.contains("already a topic")
  })
}

test "a speaker can't add a topic" with scenarios {
  play(() => {
    expect add_topic(joined("ann"), "Ann", 1) fails e and e.kind is :forbidden
  })
}

test "a topic may want 200 talks, but not 201" with scenarios, test_tabs {
  play(() => {
    tab = signed_in("admin").open_tab("/setup")
    tab.click("Add a topic")
    tab.type("Topic", "A")
    tab.type("Talks wanted", "201")
    tab.click("Add")
    expect tab.is_visible("Enter a number from 0 to 200.") and tab.count(css(".topics li")) == 0
    tab.type("Talks wanted", "200")
    tab.click("Add")
    expect tab.texts(css(".topics .badge")) == ["200 talks"]
  })
}

test "a topic can't want fewer talks than it has" with scenarios, test_tabs {
  play(() => {
    (chair, ann) = (signed_in("admin"), joined("ann"))
    chair.send(deciding(ann, propose(ann, add_topic(chair, "Web", 3), "Forms"), :accepted))
    tab = chair.open_tab("/setup")
    tab.click("Edit Web")
    tab.type("Talks wanted", "0")
    tab.click("Save")
    expect tab.is_visible("This topic already has 1 accepted talk.")
    tab.type("Talks wanted", "1")
    tab.click("Save")
    expect tab.texts(css(".topics .badge")) == ["1 talk"]
  })
}

test "a topic can be removed only if it has no proposals" with scenarios, test_tabs {
  play(() => {
    chair = signed_in("admin")
    _ = propose(joined("ann"), add_topic(chair, "Web", 3), "Forms")
    _ = add_topic(chair, "Data", 1)
    tab = chair.open_tab("/setup")
    for name in ["Data", "Web"] {
      tab.click("Remove {name}")
      tab.click("Remove it")
    }

    expect tab.texts(css(".topics strong")) == ["Web"]
    expect tab.has_text(css("body"), "This topic has proposals.")
  })
}

test "a declined proposal keeps its topic from being removed, until it's withdrawn" with scenarios {
  play(() => {
    TwoTopics { chair, ann, a, .. } = TwoTopics()
    forms = propose(ann, a, "Forms")
    chair.send(deciding(ann, forms, :declined))
    seen = Seen.of(chair.send(Server.topics.list())[0])
    expect chair.send(Server.topics.remove(seen)) fails e
      and e.message.starts_with("This topic has proposals.")

    take_back(ann, forms)
    chair.send(Server.topics.remove(seen))
    expect chair.send(Server.topics.list()).map(it => it.topic.name) == ["B"]
  })
}

test "a topic that wants no talks leaves the call, but its proposals can still be edited"
    with scenarios, test_tabs {
  play(() => {
    (chair, ann) = (signed_in("admin"), joined("ann"))
    (web, _) = (add_topic(chair, "Web", 1), add_topic(chair, "Data", 1))
    _ = propose(ann, web, "Forms")
    set_wanted(chair, web, 0)

    tab = ann.open_tab("/")
    expect not tab.is_visible("Web") and tab.is_visible("0 of 1 openings could be filled")
    tab.click("My talks")
    tab.click("Edit Forms")
    tab.type("Title", "Better forms")
    tab.click("Save")
    expect tab.texts(css(".card h2, .card .eyebrow")) == ["Web", "Better forms"]
    expect tab.has_text(css(".card .alert"), "The chairs no longer want talks on this topic.")
  })
}
