// Filtering Review by a proposal's marks.
import test_tabs { BrowserTab, css }
import server/scenarios { TestClient }
import ./account { joined, signed_in }
import ./decisions { deciding }
import ./main { play }
import ./people { disable, enable }
import ./proposals { propose }
import ./topics { add_topic }

// The number beside a mark in the open filter.
fn count_beside(tab: BrowserTab, mark: Str) -> Int? {
  tab.texts(css("label")).filter_map(it => it.strip_prefix(mark)?.trim().to_int()).first()
}

// Opens Review, and checks these marks in its filter.
fn filtered_by(chair: TestClient, marks: [Str]) -> BrowserTab {
  tab = chair.open_tab("/review")
  tab.click("Filter by Outlook")
  for mark in marks { tab.click(mark) }

  tab
}

fn titles(tab: BrowserTab) -> List<Text> { tab.texts(css(".row-link")) }

test "filtering by a disabled speaker lists their decided proposals too" with scenarios, test_tabs {
  play(() => {
    (chair, ann) = (signed_in("admin"), joined("ann"))
    a = add_topic(chair, "A", 2)
    ids = ["Forms", "Fonts", "Frames"].map(title => propose(ann, a, title))
    _ = propose(joined("bo"), a, "Joins")
    chair.send(deciding(ann, ids[0], :accepted))
    chair.send(deciding(ann, ids[1], :declined))
    disable(chair, "ann")

    tab = filtered_by(chair, ["Speaker disabled"])
    expect titles(tab) == ["Forms", "Fonts", "Frames"]
      and count_beside(tab, "Speaker disabled") == 3
    expect titles(filtered_by(chair, ["Accepted"])) == ["Forms"]
    expect titles(filtered_by(chair, ["Declined"])) == ["Fonts"]
    expect titles(filtered_by(chair, ["Speaker disabled", "Accepted"]))
      == ["Forms", "Fonts", "Frames"]

    enable(chair, "ann")
    expect titles(filtered_by(chair, ["Speaker disabled"])) == []
  })
}
