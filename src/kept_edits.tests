// A speaker's half-done edit of a proposal.
import test_tabs { BrowserTab, css }
import server/scenarios { TestClient, wait }
import ./account { joined, sign_in_by_form, signed_in }
import ./main { play }
import ./proposals { Pitch, change_to, pitch, propose }
import ./review
import ./topics { add_topic }

// Bo has "Forms" and "Fonts" on topic A.
data TwoIdeas { chair: TestClient, bo: TestClient, a: Text, b: Text, forms: Text }

fn TwoIdeas.new() -> TwoIdeas {
  (chair, bo) = (signed_in("admin"), joined("bo"))
  (a, b) = (add_topic(chair, "A", 1), add_topic(chair, "B", 1))
  (forms, _) = (propose(bo, a, "Forms"), propose(bo, a, "Fonts"))
  TwoIdeas { chair, bo, a, b, forms }
}

fn TwoIdeas.saved(self) -> Pitch { @chair.send(Server.review.dossier(@forms)).proposal.pitch }

// He changes every part of "Forms", and doesn't save.
fn TwoIdeas.begin_edit(self) -> BrowserTab {
  tab = @bo.open_tab("/proposals")
  tab.click("Edit Forms")
  tab.click("B")
  tab.type("Title", "Joins")
  tab.type("Abstract", "Second thoughts.")
  tab
}

const saved_words = "A, Forms, What I learned the hard way."
const new_words = "B, Joins, Second thoughts."

fn in_form(tab: BrowserTab) -> Text {
  topic = if tab.is_checked("A") { "A" } else if tab.is_checked("B") { "B" } else { "none" }
  "{topic}, {tab.value("Title")}, {tab.value("Abstract")}"
}

fn come_back_to(tab: BrowserTab, title: Str) {
  for link in ["The call", "My talks"] { tab.click(link) }
  tab.click("Edit {title}")
}

test "an edit is kept while its speaker looks at the call, and only for its own proposal"
    with scenarios, test_tabs {
  play(() => {
    call = TwoIdeas()
    tab = call.begin_edit()
    come_back_to(tab, "Fonts")
    expect in_form(tab) == "A, Fonts, What I learned the hard way."
    come_back_to(tab, "Forms")
    expect in_form(tab) == new_words and call.saved() == pitch(call.a, "Forms")

    tab.click("Save")
    expect call.saved() == Pitch { topic_id: call.b, title: "Joins", abstract: "Second thoughts." }
  })
}

test "a kept edit is gone once it's canceled, or its speaker signs out" with scenarios, test_tabs {
  ending = each("Cancel", "Sign out")
  play(() => {
    tab = TwoIdeas().begin_edit()
    come_back_to(tab, "Forms")
    wait(5s)
    tab.click(ending)
    if ending == "Sign out" {
      tab.click("Sign in or join")
      sign_in_by_form(tab, "bo", "a-password")
    }

    come_back_to(tab, "Forms")
    expect in_form(tab) == saved_words and not tab.screen().contains("Second thoughts.")
  })
}

test "a kept edit asks before it replaces words that were saved from another device"
    with scenarios, test_tabs {
  play(() => {
    call = TwoIdeas()
    tab = call.begin_edit()
    tab.click("The call")
    later = Pitch { topic_id: call.a, title: "Frames", abstract: "From my phone." }
    change_to(call.bo, call.forms, later)
    come_back_to(tab, "Frames")
    expect in_form(tab) == new_words

    tab.click("Save")
    expect call.saved() == later and tab.screen().contains("From my phone.")
  })
}
