import calls { ExportCall }
import test_tabs { css }
import server/scenarios { TestClient, wait }
import ./account { joined, signed_in }
import ./helpers { add_topic, change_to, pitch, propose, rating, set_wanted, take_back }
import ./main { play }
import ./people { disable, invited }
import ./review
import ./scenes { TwoTopics, fill_small_call }

test "ratings are averaged, and the better rated speaker is suggested" with scenarios, test_tabs {
  play(() => {
    fill_small_call()
    (di, _) = invited("di", :chair)
    _ = di.send(rating(di, di.send(Server.review.list())[3].id, 5))
    tab = signed_in("admin").open_tab("/review")
    tab.click("Frames")
    tab.click("Save rating")
    expect not tab.is_visible("Your rating is saved.")
    for choice in ["2 · Weak", "4 · Good"] {
      tab.click(choice)
      tab.click("Save rating")
    }

    expect tab.texts(css(".ratings .badge")) == ["4 · Good", "5 · Must have"]
    for title in ["Forms", "Joins", "Fonts", "Forms"] {
      tab.click("Next to rate")
      expect tab.texts(css("h1")) == [title]
    }

    tab.click("Review")
    expect tab.texts(css("tbody td"))[..6] == ["Frames", "cy", "A", "4.5", "4", "Suggested"]
    expect tab.texts(css("td .badge")) == ["Suggested", "Leaves a gap", "Suggested", "Also fits"]
  })
}

test "next to rate skips a chair's own, a disabled speaker's, the rated and those with no opening"
    with scenarios, test_tabs {
  play(() => {
    TwoTopics { chair: admin, ann, bo, a, b } = TwoTopics(a_wants: 3)
    (pat, _) = invited("pat", :chair)
    anns = propose(ann, a, "Ann's")
    _ = (propose(pat, a, "Pat's"), propose(bo, a, "Bo's"), propose(joined("cy"), b, "Cy's"))
    dis = propose(joined("di"), a, "Di's")
    disable(admin, "bo")
    set_wanted(admin, b, 0)

    tab = pat.open_tab("/review/{anns}")
    for title in ["Di's", "Ann's"] {
      tab.click("Next to rate")
      expect tab.texts(css("h1")) == [title]
    }

    _ = pat.send(rating(pat, dis, 4))
    tab.reload()
    expect tab.texts(css("h1")) == ["Ann's"] and not tab.is_visible("Next to rate")

    set_wanted(admin, b, 1)
    tab.reload()
    tab.click("Next to rate")
    expect tab.texts(css("h1")) == ["Cy's"]
  })
}

test "a rating is marked when its proposal is edited, and doesn't stop a withdrawal"
    with scenarios {
  play(() => {
    (chair, ann) = (signed_in("admin"), joined("ann"))
    web = add_topic(chair, "Web", 1)
    id = propose(ann, web, "Forms")
    _ = chair.send(rating(chair, id, 4))
    change_to(ann, id, pitch(web, "Forms"))
    expect not chair.send(Server.ratings.of_proposal(id)).all[0].is_outdated
    change_to(ann, id, pitch(web, "Fonts"))
    expect chair.send(Server.ratings.of_proposal(id)).all[0].is_outdated
    take_back(ann, id)
  })
}

test "a rating is stopped once if the speaker edits while the chair is writing it"
    with scenarios, test_tabs {
  play(() => {
    (chair, ann) = (signed_in("admin"), joined("ann"))
    web = add_topic(chair, "Web", 1)
    id = propose(ann, web, "Forms")
    tab = chair.open_tab("/review/{id}")
    tab.click("5 · Must have")
    tab.type("A note for all the chairs", "Just what we need.")
    change_to(ann, id, pitch(web, "Buy my book"))
    wait(5s)
    tab.click("Save rating")
    expect chair.send(Server.ratings.of_proposal(id)).all.is_empty()
    expect tab.has_text(css("body"), "has changed since")

    tab.click("Save rating")
    expect tab.texts(css(".ratings li p, .ratings .badge"))
      == ["Just what we need.", "5 · Must have"]
  })
}

test "a chair can't rate their own proposal" with scenarios {
  play(() => {
    chair = signed_in("admin")
    id = propose(chair, add_topic(chair, "Web", 1), "Forms")
    expect not chair.send(Server.ratings.of_proposal(id)).may_rate
    expect chair.send(rating(chair, id, 5)) fails e
      and e.message == "You can't rate your own proposal."
  })
}
