import test_tabs { css }
import server/scenarios { becomes_true, wait }
import ./account { joined, signed_in }
import ./helpers { add_topic, change_to, pitch, propose }
import ./main { play }
import ./people { invited }
import ./proposals { Pitch }
import ./rows { Status }
import ./scenes { fill_small_call }

test "a chair sees what each acceptance would do, and what one has done" with scenarios, test_tabs {
  play(() => {
    tab = signed_in("admin").open_tab("/review")
    expect tab.is_visible("Proposals will be listed here as they come in.")
    fill_small_call()
    expect becomes_true(15s, () => tab.is_visible("4 proposals from 3 speakers"))
    expect tab.texts(css(".row-link")) == ["Forms", "Joins", "Fonts", "Frames"]
    expect tab.texts(css("td .badge")) == ["Leaves a gap", "Suggested", "Suggested", "Also fits"]

    tab.click("Forms")
    expect tab.is_visible("ann@example.com") and tab.texts(css(".speaker li a")) == ["Joins"]
    tab.click("Accept")
    expect tab.has_text(css("dialog"), "This speaker is needed on another topic.")
    tab.click("Accept it")
    tab.click("Review")
    expect tab.texts(css("td .badge")) == ["Accepted", "Set aside", "Topic full", "Topic full"]
    tab.click("The call")
    expect tab.texts(css(".short h3")) == ["B"] and tab.is_visible("All chosen")
    expect tab.texts(css(".legend li")) == ["1 accepted", "0 with a speaker waiting", "1 missing"]
  })
}

test "a chair declines a proposal, and undoes that" with scenarios, test_tabs {
  play(() => {
    fill_small_call()
    tab = signed_in("admin").open_tab("/review")
    tab.click("Joins")
    tab.click("Decline")
    tab.click("Decline it")
    expect tab.texts(css(".badge")) == ["Declined", "Suggested"]
    tab.click("Undo this decision")
    tab.click("Reopen it")
    expect tab.texts(css(".badge")) == ["Suggested", "Leaves a gap"]
  })
}

test "the slower of two chairs is told that the speaker has a talk" with scenarios, test_tabs {
  play(() => {
    fill_small_call()
    (quick, slow) =
      (signed_in("admin").open_tab("/review"), invited("di", :chair).0.open_tab("/review"))
    quick.click("Joins")
    quick.click("Accept")
    slow.click("Forms")
    slow.click("Accept")
    slow.set_network(:late_request(2s))
    slow.click("Accept it")
    quick.click("Accept it")
    expect becomes_true(10s, () => slow.is_visible("Set aside"))
    expect slow.is_visible("ann already has an accepted talk, and can give only one.")
  })
}

test "a chair isn't led into leaving a gap by a suggestion that's out of date"
    with scenarios, test_tabs {
  play(() => {
    (chair, ann, bo) = (signed_in("admin"), joined("ann"), joined("bo"))
    (web, data) = (add_topic(chair, "Web", 1), add_topic(chair, "Data", 1))
    _ = (propose(ann, web, "Forms"), propose(ann, data, "Joins"))
    tab = chair.open_tab("/review")
    tab.click("Forms")
    tab.click("Accept")
    expect tab.has_text(css("dialog"), "This is in the suggested program")

    _ = propose(bo, web, "Fonts")
    wait(5s)
    tab.click("Accept it")
    expect tab.has_text(css("body"), "this talk would now leave a gap")
    expect tab.texts(css(".decision .badge")) == ["Leaves a gap"]
    tab.click("Accept")
    tab.click("Accept it")
    expect tab.texts(css(".decision .badge")) == ["Accepted"]
  })
}

test "an acceptance is stopped if the speaker edits while the chair is confirming"
    with scenarios, test_tabs {
  play(() => {
    (chair, ann) = (signed_in("admin"), joined("ann"))
    web = add_topic(chair, "Web", 1)
    id = propose(ann, web, "Forms")
    tab = chair.open_tab("/review/{id}")
    tab.click("Accept")
    change_to(ann, id, pitch(web, "Buy my book"))
    wait(5s)
    tab.click("Accept it")
    expect tab.has_text(css("body"), "has changed since")
    expect ann.send(Server.proposals.one(id)).status is :pending
  })
}

test "a chair is stopped once if the abstract changes on their screen, and then accepts the new one"
    with scenarios, test_tabs {
  play(() => {
    (chair, ann) = (signed_in("admin"), joined("ann"))
    web = add_topic(chair, "Web", 1)
    id = propose(ann, web, "Forms")
    tab = chair.open_tab("/review/{id}")
    expect tab.texts(css(".abstract")) == ["What I learned the hard way."]

    change_to(ann, id, Pitch { topic_id: web, title: "Forms", abstract: "Buy my book." })
    expect becomes_true(15s, () => tab.texts(css(".abstract")) == ["Buy my book."])
    for expected in [Status.pending, :accepted] {
      tab.click("Accept")
      tab.click("Accept it")
      expect ann.send(Server.proposals.one(id)).status == expected
    }
  })
}

test "a chair who is demoted loses the list that they have open" with scenarios, test_tabs {
  play(() => {
    fill_small_call()
    (di, di_id) = invited("di", :chair)
    tab = di.open_tab("/review")
    expect tab.is_visible("Forms")
    signed_in("admin").send(Server.people.set_role(di_id, :speaker))
    expect becomes_true(1m, () => not tab.is_visible("Forms"))
  })
}

test "a long title doesn't push the outlooks off the chairs' screen" with scenarios, test_tabs {
  play(() => {
    chair = signed_in("admin")
    title = "How we migrated a billion rows while everyone slept, what went wrong on the way, and what we would do differently now"
    _ = propose(joined("ann"), add_topic(chair, "Web", 1), title)
    tab = chair.open_tab("/review")
    tab.resize(1280, 800)
    outlook = tab.bounding_box(css("td .badge"))
    expect outlook.x + outlook.width <= 1280.0
  })
}
