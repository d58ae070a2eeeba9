import tasks
import test_tabs { css, open_tab }
import server/scenarios { TestClient, anonymous, wait }
import ./account { join_by_form, joined, sign_in_by_form, signed_in }
import ./helpers { add_topic, change_to, pitch, propose, set_deadline, take_back }
import ./main { play }
import ./scenes { TwoTopics }

test "of five proposals sent at once three are kept, and withdrawing frees a place" with scenarios {
  play(() => {
    (ann, topic) = (joined("ann"), add_topic(signed_in("admin"), "Testing", 1))
    replies =
      tasks.map_index(5, i => ann.post_call(Server.proposals.submit(pitch(topic, "Idea {i}"))))
    expect replies.count(reply => reply.contains("already have three")) == 2
    kept = ann.send(Server.proposals.mine())
    expect kept.size == 3

    take_back(ann, kept[0].proposal.id)
    _ = propose(ann, topic, "A better idea")
  })
}

test "nobody else can open, reword or withdraw a proposal as their own" with scenarios {
  play(() => {
    (ann, topic) = (joined("ann"), add_topic(signed_in("admin"), "Testing", 1))
    saved = ann.send(Server.proposals.one(propose(ann, topic, "Fuzzing")))
    change = Edit.of(saved.pitch, pitch(topic, "Mine now"))
    for other in [joined("bo"), signed_in("admin")] {
      expect other.send(Server.proposals.mine()).is_empty()
      expect other.send(Server.proposals.one(saved.id)) fails e and e.kind is :not_found
      expect other.send(Server.proposals.reword(saved.id, change)) fails e and e.kind is :not_found
      expect other.send(Server.proposals.withdraw(Seen.of(saved))) fails e and e.kind is :not_found
    }

    expect anonymous().send(Server.proposals.one(saved.id)) fails e and e.kind is :signed_out
  })
}

test "a proposal needs a topic that wants talks" with scenarios {
  play(() => {
    (ann, chair) = (joined("ann"), signed_in("admin"))
    id = propose(ann, add_topic(chair, "Testing", 1), "Fuzzing")
    for topic in [add_topic(chair, "Retired", 0), "unknown"] {
      expect propose(ann, topic, "Fuzzing") fails e and e.message.contains("the call's topics")
      expect change_to(ann, id, pitch(topic, "Fuzzing")) fails e
        and e.message.contains("the call's topics")
    }
  })
}

test "after the deadline a speaker can only withdraw" with scenarios {
  play(() => {
    (ann, chair) = (joined("ann"), signed_in("admin"))
    topic = add_topic(chair, "Testing", 1)
    set_deadline(chair, Clock.now() + 1m)
    id = propose(ann, topic, "Fuzzing")
    wait(1m)
    expect propose(ann, topic, "Late") fails e and e.message.contains("deadline has passed")
    expect change_to(ann, id, pitch(topic, "Late")) fails e
      and e.message.contains("deadline has passed")
    take_back(ann, id)
  })
}

// ## Through the page

test "a visitor follows a short topic, joins, proposes, edits and withdraws"
    with scenarios, test_tabs {
  play(() => {
    chair = signed_in("admin")
    _ = (add_topic(chair, "Web", 2), add_topic(chair, "Testing", 1))
    tab = open_tab("/")
    tab.click("Propose a talk on Testing")
    join_by_form(tab, "ann")
    expect tab.is_checked("Testing") and tab.texts(css(".badge")) == ["Room for 2", "Room for 1"]
    tab.type("Title", "Fuzzing")
    tab.type("Abstract", "It finds bugs.")
    tab.click("Submit proposal")
    expect tab.texts(css(".card h2, .card .eyebrow")) == ["Testing", "Fuzzing"]
    expect tab.is_visible("You have room for 2 more proposals.")
      and tab.is_visible("Most needed: Web")

    tab.click("Edit Fuzzing")
    tab.click("Web")
    tab.type("Title", "Fuzzing forms")
    tab.click("Save")
    expect tab.texts(css(".card h2, .card .eyebrow")) == ["Web", "Fuzzing forms"]

    tab.click("Withdraw Fuzzing forms")
    tab.click("Withdraw it")
    expect tab.count(css(".card h2")) == 0
  })
}

test "a title may have 120 characters and an abstract 3,000, however many bytes they take"
    with scenarios, test_tabs {
  play(() => {
    TwoTopics { ann, a, .. } = TwoTopics()
    tab = ann.open_tab("/proposals/new?topic={a}")
    for (title, abstract, refusal) in [
      (121, 3_000, "Enter a title of up to 120 characters."),
      (120, 3_001, "Enter an abstract of up to 3,000 characters."),
    ] {
      tab.type("Title", "é".repeat(title))
      tab.type("Abstract", "é".repeat(abstract))
      tab.click("Submit proposal")
      expect tab.is_visible(refusal) and ann.send(Server.proposals.mine()).is_empty()
    }

    tab.type("Abstract", "é".repeat(3_000))
    tab.click("Submit proposal")
    expect ann.send(Server.proposals.mine()).map(it => it.proposal.pitch) == [
      Pitch { topic_id: a, title: Title("é".repeat(120)), abstract: Abstract("é".repeat(3_000)) },
    ]
  })
}

test "a missing topic is explained, and a lost reply doesn't submit twice"
    with scenarios, test_tabs {
  play(() => {
    _ = add_topic(signed_in("admin"), "Testing", 1)
    tab = joined("ann").open_tab("/proposals/new")
    tab.type("Title", "Fuzzing")
    tab.type("Abstract", "It finds bugs.")
    tab.click("Submit proposal")
    expect tab.is_visible("Choose one of the call's topics.") and tab.value("Title") == "Fuzzing"

    tab.click("Testing")
    tab.set_network(:lost_reply(1))
    tab.click("Submit proposal")
    wait(45s)
    expect tab.texts(css(".card h2")) == ["Fuzzing"]
  })
}

test "a half-written proposal is kept while its speaker looks at the call, whichever link they return by"
    with scenarios, test_tabs {
  play(() => {
    chair = signed_in("admin")
    (web, _) = (add_topic(chair, "Web", 1), add_topic(chair, "Testing", 1))
    tab = joined("ann").open_tab("/proposals/new?topic={each("", web)}")
    tab.type("Title", "Fuzzing")
    tab.type("Abstract", "It finds bugs.")
    tab.click("The call")
    tab.click(each("Propose a talk on Web", "Propose a talk on Testing"))
    if tab.is_visible("Continue here") { tab.click("Continue here") }
    expect tab.value("Title") == "Fuzzing" and tab.value("Abstract") == "It finds bugs."
  })
}

test "a half-written proposal is gone once it's submitted or canceled, or its speaker signs out"
    with scenarios, test_tabs {
  ending = each("Submit proposal", "Cancel", "Sign out")
  play(() => {
    address: Text = "/proposals/new?topic={add_topic(signed_in("admin"), "Web", 1)}"
    tab = joined("ann").open_tab(address)
    tab.type("Title", "Fuzzing")
    tab.type("Abstract", "It finds bugs.")
    wait(5s)
    tab.click(ending)
    tab.visit(address)
    if ending == "Sign out" { sign_in_by_form(tab, "ann", "a-password") }
    expect tab.value("Abstract") == "" and not tab.screen().contains("It finds bugs.")
  })
}

test "a speaker with three proposals is told before they write a fourth" with scenarios, test_tabs {
  play(() => {
    (ann, topic) = (joined("ann"), add_topic(signed_in("admin"), "Testing", 1))
    for title in ["One", "Two", "Three"] { _ = propose(ann, topic, title) }
    expect not ann.open_tab("/proposals").is_visible("Propose a talk")
    tab = ann.open_tab("/proposals/new")
    expect tab.has_text(css(".alert"), "already have three") and tab.is_disabled("Submit proposal")
  })
}

test "a long topic leaves a card's status beside it, and the cards' titles lined up"
    with scenarios, test_tabs {
  play(() => {
    (chair, ann) = (signed_in("admin"), joined("ann"))
    long = add_topic(chair, "Incidents, outages and everything that they have taught us", 1)
    _ = (propose(ann, long, "DNS"), propose(ann, add_topic(chair, "Web", 1), "Forms"))
    tab = ann.open_tab("/proposals")
    tab.resize(1280, 800)
    (topics, statuses) = (tab.bounding_boxes(css(".eyebrow")), tab.bounding_boxes(css(".badge")))
    titles = tab.bounding_boxes(css(".card h2"))
    expect topics[0].height > topics[1].height
    expect statuses[0].y == statuses[1].y and statuses[0].x >= topics[0].x + topics[0].width
    expect titles[0].y == titles[1].y
  })
}
