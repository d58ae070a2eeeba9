// The example in README.md, step by step, in one tab.
import csv
import test_tabs { BrowserTab, css, open_tab }
import server/scenarios { checkpoint }
import ./account { join_by_form, sign_in_by_form }
import ./helpers { mails_to }
import ./main { play }

fn join_and_propose(tab: BrowserTab, name: Str, ideas: [(Str, Str)]) {
  tab.click("Sign out")
  tab.click("Sign in or join")
  join_by_form(tab, name)
  for (title, topic) in ideas {
    tab.click("Propose a talk")
    tab.click(topic)
    tab.type("Title", title)
    tab.type("Abstract", "What I learned.")
    tab.click("Submit proposal")
  }

  tab.click("The call")
}

test "a call runs from start to end as README.md shows" with scenarios, test_tabs {
  play(() => {
    tab = open_tab("/")
    tab.click("Sign in or join")
    sign_in_by_form(tab, "admin", "a-password")
    tab.click("Setup")
    for topic in ["A", "B"] {
      tab.click("Add a topic")
      tab.type("Topic", topic)
      tab.type("Talks wanted", "1")
      tab.click("Add")
    }

    join_and_propose(tab, "ann", [("Forms", "A"), ("Joins", "B")])
    expect tab.is_visible("1 of 2 openings could be filled")
    expect tab.texts(css(".short h3")) == ["A", "B"]
    join_and_propose(tab, "bo", [("Fonts", "A")])
    expect tab.is_visible("2 of 2 openings could be filled") and tab.count(css(".short h3")) == 0

    tab.click("Sign out")
    tab.click("Sign in or join")
    sign_in_by_form(tab, "admin", "a-password")
    tab.click("Review")
    expect tab.texts(css(".row-link, td .badge"))
      == ["Forms", "Leaves a gap", "Joins", "Suggested", "Fonts", "Suggested"]

    since = checkpoint()
    for button in ["Program", "Draft the suggested talks", "Announce", "Announce now"] {
      tab.click(button)
    }

    expect mails_to(["ann", "bo"], since) == [1, 1]
    tab.click("Download accepted talks")
    expect csv.rows(tab.downloads()[0].text(), ',')[1..].map(row => row[..3].join(", "))
      == ["A, Fonts, bo", "B, Joins, ann"]
  })
}
