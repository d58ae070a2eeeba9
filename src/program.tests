import test_tabs { css }
import server/scenarios { becomes_true }
import ./account { joined, signed_in }
import ./helpers { add_topic, deciding, drafting_of, propose }
import ./main { play }

test "the program shows talks, suggestions and gaps, and downloads just the talks"
    with scenarios, test_tabs {
  play(() => {
    (chair, ann, bo, cy) = (signed_in("admin"), joined("ann"), joined("bo"), joined("cy"))
    (web, data) = (add_topic(chair, "Web", 1), add_topic(chair, "Data", 4))
    _ = (propose(bo, web, "Fonts"), propose(bo, data, "Graphs"), propose(cy, web, "Frames"))
    _ = propose(ann, web, "Forms")
    tab = chair.open_tab("/program")
    expect tab.is_disabled("Download accepted talks")

    chair.send(deciding(ann, propose(ann, data, "Joins"), :accepted))
    expect becomes_true(15s, () => tab.is_visible("1 of 4 accepted"))
    expect tab.texts(css(".talks a")) == ["Frames", "Joins", "Graphs"]
    expect tab.texts(css(".talks .badge")) == ["Suggested", "Accepted", "Suggested"]
    expect tab.texts(css(".tracks h2, h2 + .badge")) == ["Web", "Data", "Short"]
    expect tab.texts(css("summary, .gap")) == ["1 other proposal", "2 openings have no speaker"]
    expect tab.texts(css(".legend li")) == ["1 accepted", "2 with a speaker waiting", "2 missing"]

    tab.click("Download accepted talks")
    lines = tab.downloads()[0].text().replace(`"`, "").lines().map(line => Text(line))
    expect lines[1..] == ["Data,Joins,ann,ann@example.com,What I learned the hard way.,,0"]
  })
}

test "a topic that's short with a talk in each opening says why" with scenarios, test_tabs {
  play(() => {
    (chair, ann) = (signed_in("admin"), joined("ann"))
    (web, data) = (add_topic(chair, "Web", 1), add_topic(chair, "Data", 1))
    _ = (propose(ann, web, "Forms"), propose(ann, data, "Joins"))
    tab = chair.open_tab("/program")
    expect tab.texts(css(".tracks h2, h2 + .badge, .why-short, .gap")) == [
      "Web",
      "Short",
      "It's short because one more speaker here would free one of these for another topic.",
      "Data",
      "Short",
      "1 opening has no speaker",
    ]

    _ = propose(joined("bo"), data, "Graphs")
    expect becomes_true(15s, () => tab.count(css("h2 + .badge, .why-short, .gap")) == 0)
  })
}

test "a drafted talk's mark has one of the look's tints, and not that of a suggestion"
    with scenarios, test_tabs {
  play(() => {
    (chair, ann, bo) = (signed_in("admin"), joined("ann"), joined("bo"))
    web = add_topic(chair, "Web", 2)
    chair.send(drafting_of(chair, propose(ann, web, "Forms")))
    _ = propose(bo, web, "Fonts")
    tab = chair.open_tab("/program")
    expect tab.texts(css(".talks .badge.hue-3")) == ["In the draft"]
    expect tab.texts(css(".talks .badge.primary")) == ["Suggested"]
  })
}

test "a speaker is turned away from each of the chairs' screens" with scenarios, test_tabs {
  play(() => {
    ann = joined("ann")
    id = propose(ann, add_topic(signed_in("admin"), "Web", 1), "Forms")
    expect ann.open_tab("/").texts(css("nav a")) == ["The call", "My talks"]
    for address in ["/program", "/review", "/review/{id}", "/setup", "/people"] {
      expect ann.open_tab(address).texts(css("h1")) == ["That page is only for chairs."]
    }
  })
}
