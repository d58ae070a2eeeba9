// Filtering Review by a proposal's marks.
import test_tabs { BrowserTab, css }
import server/scenarios { TestClient }
import ./account { joined, signed_in }
import ./helpers { add_topic, deciding, propose }
import ./main { play }
import ./people { disable, enable }
import ./scenes { DrawnProposal, fill_drawn_call }

// The number beside a mark in the open filter.
fn count_beside(tab: BrowserTab, mark: Str) -> Int? {
  tab.texts(css("label")).filter_map(it => it.strip_prefix(mark)?.trim().to_int()).first()
}

// Opens Review, and checks these marks in its filter.
fn filtered_by(chair: TestClient, checked: [Str]) -> BrowserTab {
  tab = chair.open_tab("/review")
  tab.click("Filter by Outlook")
  for mark in checked { tab.click(mark) }

  tab
}

fn titles(tab: BrowserTab) -> List<Text> { tab.texts(css(".row-link")) }

test "filtering by a disabled speaker lists their decided proposals too" with scenarios, test_tabs {
  play(() => {
    (chair, ann) = (signed_in("admin"), joined("ann"))
    a = add_topic(chair, "A", 2)
    ids = ["Forms", "Fonts", "Frames"].map(title => propose(ann, a, title))
    _ = propose(joined("bo"), a, "Joins")
    chair.send(deciding(ann, ids[0], :accepted))
    chair.send(deciding(ann, ids[1], :declined))
    disable(chair, "ann")

    tab = filtered_by(chair, ["Speaker disabled"])
    expect titles(tab) == ["Forms", "Fonts", "Frames"]
      and count_beside(tab, "Speaker disabled") == 3
    expect titles(filtered_by(chair, ["Accepted"])) == ["Forms"]
    expect titles(filtered_by(chair, ["Declined"])) == ["Fonts"]
    expect titles(filtered_by(chair, ["Speaker disabled", "Accepted"]))
      == ["Forms", "Fonts", "Frames"]

    enable(chair, "ann")
    expect titles(filtered_by(chair, ["Speaker disabled"])) == []
  })
}

test "sorting by outlook goes by a proposal's first mark, in the filter's order"
    with scenarios, test_tabs {
  play(() => {
    (chair, ann, bo) = (signed_in("admin"), joined("ann"), joined("bo"))
    a = add_topic(chair, "A", 2)
    chair.send(deciding(bo, propose(bo, a, "Declined"), :declined))
    forms = propose(ann, a, "Accepted")
    _ = (propose(ann, a, "Disabled"), propose(bo, a, "Suggested"), propose(bo, a, "Fits"))
    chair.send(deciding(ann, forms, :accepted))
    disable(chair, "ann")
    expect titles(chair.open_tab("/review?sort=outlook"))
      == ["Suggested", "Fits", "Disabled", "Accepted", "Declined"]
  })
}

// ## Any call, and any marks

const marks: [Str] = [
  "Suggested", "Also fits", "Leaves a gap", "Topic full", "Set aside", "Speaker disabled",
  "In the draft", "Accepted", "Declined",
]

type Mark = Int where 0 <= it < 9

test "the filter lists and counts just the rows that show a mark" (
  drawn: [DrawnProposal; 6],
  is_disabled: [Bool; 3],
  chosen: [Mark; 2],
) with scenarios, test_tabs {
  set_time_limit(5m)
  play(() => {
    (chair, names) = (signed_in("admin"), ["ann", "bo", "cy"])
    _ = fill_drawn_call(chair, names.map(name => joined(name)), drawn)
    for at, name in names {
      if is_disabled[at] { disable(chair, name) }
    }

    tab = filtered_by(chair, [])
    (all, shown) = (titles(tab), tab.texts(css("td .badges")))
    for mark in marks {
      expect count_beside(tab, mark) == shown.count(it => it.contains(mark))
    }

    for mark in Set.of(chosen) { tab.click(marks[mark]) }
    var expected = List<Text>()
    for at, title in all {
      if chosen.any(mark => shown[at].contains(marks[mark])) { expected.push(title) }
    }

    expect titles(tab) == expected
  })
}
