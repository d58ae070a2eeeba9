import test_tabs { css, open_tab }
import server/scenarios { becomes_true, wait }
import ./account { joined, signed_in }
import ./helpers { add_topic, propose, set_deadline, take_back }
import ./main { play }

test "a visitor sees which topics are short, with each speaker counted once"
    with scenarios, test_tabs {
  play(() => {
    (chair, ann, bo) = (signed_in("admin"), joined("ann"), joined("bo"))
    (web, data, ops) =
      (add_topic(chair, "Web", 1), add_topic(chair, "Data", 3), add_topic(chair, "Ops", 1))
    _ = add_topic(chair, "Retired", 0)
    for topic in [copy web, copy data, data] { _ = propose(ann, topic, "An idea") }
    _ = propose(bo, ops, "Pagers")

    // Web has as many speakers as it wants, but another would free Ann for Data.
    tab = open_tab("/")
    expect tab.texts(css(".short h3")) == ["Data", "Web"]
    expect tab.texts(css(".room")) == ["Room for 3 more speakers", "Room for 1 more speaker"]
    expect tab.texts(css(".short small"))
      == ["3 wanted · 1 speaker waiting", "1 wanted · 1 speaker waiting"]
    expect tab.texts(css(".covered h3")) == ["Ops"]
    expect tab.is_visible("2 of 5 openings could be filled")
    expect tab.count(css(".seats .seat-matched")) == 2
      and tab.count(css(".seats .seat-missing")) == 3

    cy = joined("cy")
    id = propose(cy, web, "Forms")
    expect becomes_true(15s, () => tab.is_visible("3 of 5 openings could be filled"))
    expect tab.texts(css(".covered h3")) == ["Web", "Ops"]
    expect tab.texts(css(".room")) == ["Room for 2 more speakers"]

    take_back(cy, id)
    expect becomes_true(15s, () => tab.texts(css(".short h3")) == ["Data", "Web"])
  })
}

test "a new site says that it has no topics, and shows a chair where to add them"
    with scenarios, test_tabs {
  play(() => {
    tab = open_tab("/")
    expect tab.is_visible("The chairs haven't listed any topics yet.")
    expect not tab.is_visible("Set up the call")
    expect signed_in("admin").open_tab("/").is_visible("Set up the call")
  })
}

test "a page that's left open stops inviting proposals at the deadline" with scenarios, test_tabs {
  play(() => {
    chair = signed_in("admin")
    _ = add_topic(chair, "Web", 1)
    set_deadline(chair, Clock.now() + 10m)
    tab = open_tab("/")
    expect tab.is_visible("Propose a talk on Web")
    wait(11m)
    expect tab.has_text(css(".deadline"), "The call closed on Mar 1, 2027, 9:10")
    expect not tab.is_visible("Propose a talk on Web") and tab.texts(css(".short h3")) == ["Web"]
  })
}
