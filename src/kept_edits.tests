// A speaker's half-done edit of a proposal.
import test_tabs { BrowserTab, css }
import server/scenarios { TestClient, checkpoint, count_writes_containing, wait }
import ./account { sign_in_by_form }
import ./helpers { add_topic, change_to, pitch, propose }
import ./main { play }
import ./people { disable }
import ./proposals { Pitch }
import ./review
import ./scenes { TwoTopics }

// Bo proposes "Forms" and "Fonts" on A. Returns the id of "Forms".
fn propose_both(call: TwoTopics) -> ignorable Text {
  (forms, _) = (propose(call.bo, call.a, "Forms"), propose(call.bo, call.a, "Fonts"))
  forms
}

fn saved(call: TwoTopics, id: Str) -> Pitch {
  call.chair.send(Server.review.dossier(id)).proposal.pitch
}

// He changes every part of "Forms", and doesn't save.
fn begin_edit(bo: TestClient) -> BrowserTab {
  tab = bo.open_tab("/proposals")
  tab.click("Edit Forms")
  tab.click("B")
  tab.type("Title", "Joins")
  tab.type("Abstract", "Second thoughts.")
  tab
}

const saved_words = "A, Forms, What I learned the hard way."
const new_words = "B, Joins, Second thoughts."

fn in_form(tab: BrowserTab) -> Text {
  topic = if tab.is_checked("A") { "A" } else if tab.is_checked("B") { "B" } else { "none" }
  "{topic}, {tab.value("Title")}, {tab.value("Abstract")}"
}

fn come_back_to(tab: BrowserTab, title: Str) {
  for link in ["The call", "My talks"] { tab.click(link) }
  tab.click("Edit {title}")
}

test "an edit is kept while its speaker looks at the call, and only for its own proposal"
    with scenarios, test_tabs {
  play(() => {
    call = TwoTopics()
    forms = propose_both(call)
    tab = begin_edit(call.bo)
    come_back_to(tab, "Fonts")
    expect in_form(tab) == "A, Fonts, What I learned the hard way."
    come_back_to(tab, "Forms")
    expect in_form(tab) == new_words and saved(call, forms) == pitch(call.a, "Forms")

    tab.click("Save")
    expect saved(call, forms)
      == Pitch { topic_id: call.b, title: "Joins", abstract: "Second thoughts." }
  })
}

test "a kept edit is gone once it's canceled, or its speaker signs out" with scenarios, test_tabs {
  ending = each("Cancel", "Sign out")
  play(() => {
    call = TwoTopics()
    propose_both(call)
    tab = begin_edit(call.bo)
    come_back_to(tab, "Forms")
    wait(5s)
    tab.click(ending)
    if ending == "Sign out" {
      tab.click("Sign in or join")
      sign_in_by_form(tab, "bo", "a-password")
    }

    come_back_to(tab, "Forms")
    expect in_form(tab) == saved_words and not tab.screen().contains("Second thoughts.")
  })
}

test "a kept edit asks before it replaces words that were saved from another device"
    with scenarios, test_tabs {
  play(() => {
    call = TwoTopics()
    forms = propose_both(call)
    tab = begin_edit(call.bo)
    tab.click("The call")
    later = Pitch { topic_id: call.a, title: "Frames", abstract: "From my phone." }
    change_to(call.bo, forms, later)
    come_back_to(tab, "Frames")
    expect in_form(tab) == new_words

    tab.click("Save")
    expect saved(call, forms) == later and tab.screen().contains("From my phone.")
  })
}

test "two proposals each keep their own edit, and discarding one leaves the other"
    with scenarios, test_tabs {
  play(() => {
    call = TwoTopics()
    propose_both(call)
    tab = call.bo.open_tab("/proposals")
    for title in ["Forms", "Fonts"] {
      tab.click("Edit {title}")
      tab.type("Abstract", "More on {title}.")
      tab.click("My talks")
    }

    tab.click("Edit Forms")
    expect in_form(tab) == "A, Forms, More on Forms."
    tab.click("Discard")
    expect in_form(tab) == saved_words
    come_back_to(tab, "Fonts")
    expect in_form(tab) == "A, Fonts, More on Fonts."
    tab.reload()
    come_back_to(tab, "Forms")
    expect in_form(tab) == saved_words
  })
}

test "taking another device's title keeps the rest of a kept edit" with scenarios, test_tabs {
  play(() => {
    call = TwoTopics()
    forms = propose_both(call)
    tab = call.bo.open_tab("/proposals")
    tab.click("Edit Forms")
    tab.type("Title", "Joins")
    tab.type("Abstract", "Second thoughts.")
    tab.click("The call")
    change_to(call.bo, forms, pitch(call.a, "Frames"))

    come_back_to(tab, "Frames")
    tab.click("Save")
    expect saved(call, forms) == pitch(call.a, "Frames")
    expect tab.has_text(css("div:has(> label > input)"), "Frames")
    tab.click("Use theirs")
    tab.click("Save")
    expect saved(call, forms) == Pitch { ..pitch(call.a, "Frames"), abstract: "Second thoughts." }
  })
}

// ## Any edit, by any route

type Route = links | back | reload | address | new_tab | other_edit
data Parts { topic: Bool, title: Bool, abstract: Bool }

fn Parts.over(self, changed: Pitch, base: Pitch) -> Pitch {
  Pitch {
    topic_id: if @topic { changed.topic_id } else { base.topic_id },
    title: if @title { changed.title } else { base.title },
    abstract: if @abstract { changed.abstract } else { base.abstract },
  }
}

// Leaves the form and returns to it, perhaps in another tab.
fn go_round(bo: TestClient, tab: BrowserTab, title: Str, route: Route) -> BrowserTab {
  address = tab.address()
  match route {
    :links => come_back_to(tab, title)
    :back => {
      tab.click("The call")
      tab.back()
    }
    :reload => tab.reload()
    :address => for next in ["/", address[..]] { tab.visit(next) }
    :new_tab => {
      tab.close()
      return bo.open_tab(address)
    }
    :other_edit => {
      come_back_to(tab, "Fonts")
      tab.type("Abstract", "Not this one.")
      tab.click("Cancel")
      tab.click("Edit {title}")
    }
  }

  tab
}

test "whatever is changed comes back by any route, and replaces a later save only when told to" (
  typed: Parts,
  route: Route,
  saved_elsewhere: Parts,
) with scenarios, test_tabs {
  set_time_limit(5m)
  play(() => {
    call = TwoTopics()
    forms = propose_both(call)
    mine = Pitch { topic_id: call.b, title: "Joins", abstract: "Second thoughts." }
    theirs = Pitch { topic_id: add_topic(call.chair, "C", 1), title: "Frames", abstract: "Later." }
    var tab = call.bo.open_tab("/proposals/{forms}/edit")
    if typed.topic { tab.click("B") }
    if typed.title { tab.type("Title", mine.title) }
    if typed.abstract { tab.type("Abstract", mine.abstract) }

    tab.click("The call")
    later = saved_elsewhere.over(theirs, saved(call, forms))
    change_to(call.bo, forms, later)
    come_back_to(tab, later.title)
    tab = go_round(call.bo, tab, later.title, route)

    wanted = typed.over(mine, later)
    expect tab.value("Title") == wanted.title and tab.value("Abstract") == wanted.abstract
    tab.click("Save")
    if saved_elsewhere.over(theirs, wanted) != wanted {
      expect saved(call, forms) == later and tab.screen().contains("Keep mine")
      for part in ["fieldset", "div:has(> label > input)", "div:has(> label > textarea)"] {
        keep_mine = css("{part} button", text: "Keep mine")
        if tab.count(keep_mine) > 0 { tab.click(keep_mine) }
      }

      tab.click("Save")
    }

    expect saved(call, forms) == wanted
  })
}

test "the next person at the device sees nothing of a kept edit, which never left it"
    with scenarios, test_tabs {
  signs_out = each(true, false)
  play(() => {
    call = TwoTopics()
    (forms, since) = (propose_both(call), checkpoint())
    tab = begin_edit(call.bo)
    come_back_to(tab, "Forms")
    expect in_form(tab) == new_words
    if signs_out {
      tab.click("Sign out")
    } else {
      disable(call.chair, "bo")  // This ends his session.
    }

    tab.visit("/proposals")
    expect not tab.screen().contains("Second thoughts.")
    sign_in_by_form(tab, "admin", "a-password")
    for address in ["/proposals", "/proposals/{forms}/edit", "/review/{forms}"] {
      tab.visit(address)
      expect not tab.screen().contains("Second thoughts.")
    }

    expect count_writes_containing("Second thoughts.") == 0
    expect since.places_reached("Second thoughts.") == []
  })
}
