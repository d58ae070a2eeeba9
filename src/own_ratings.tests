// A chair who has proposed a talk learns nothing of its ratings.
import test_tabs { css }
import server/scenarios
import ./account { joined, signed_in }
import ./decisions { deciding }
import ./main { play }
import ./people { invited }
import ./program
import ./proposals { propose }
import ./ratings { rating }
import ./review
import ./rows { Score, Status }
import ./topics { add_topic }

test "a new chair finds no rating of their own proposal on any screen" with scenarios, test_tabs {
  status: Status = each(:pending, :accepted, :declined)
  play(() => {
    (admin, (cy, cy_id)) = (signed_in("admin"), invited("cy"))
    web = add_topic(admin, "Web", 1)
    (forms, _) = (propose(cy, web, "Forms"), propose(cy, web, "Fonts"))
    _ = admin.send(rating(admin, forms, 1, "Dull"))
    admin.send(Server.people.set_role(cy_id, :chair))
    admin.send(deciding(cy, forms, status))

    tab = cy.open_tab("/review")
    expect tab.texts(css("tbody td"))[..4] == ["Forms", "cy", "Web", "–"]
    tab.click("Forms")
    expect tab.texts(css(".ratings p")) == ["You can't rate your own proposal or see its ratings."]
    tab.click("Fonts")
    tab.click("Program")
    expect tab.texts(css(".talks small")) == ["cy"]
    expect tab.received_text().contains("Forms")
    for secret in ["Dull", "Admin", `"rating":`, `"score":`] {
      expect not tab.received_text().contains(secret)
    }

    other = admin.open_tab("/review")
    expect other.texts(css("tbody td"))[6..10] == ["Forms", "cy", "Web", "1.0"]
    expect other.received_text().contains(`"rating":`)
    other.click("Forms")
    expect other.texts(css(".ratings li strong, .ratings li p")) == ["Admin", "Dull"]
  })
}

test "a chair's own proposal is placed as an unrated one is, in their lists alone" with scenarios {
  score: Score = each(1, 5)
  play(() => {
    (admin, (cy, _)) = (signed_in("admin"), invited("cy", :chair))
    web = add_topic(admin, "Web", 3)
    _ = admin.send(rating(admin, propose(joined("dee"), web, "Fonts"), 4))
    _ = admin.send(rating(admin, propose(joined("eve"), web, "Frames"), 2))
    own = propose(cy, web, "Forms")
    unrated = cy.send(Server.review.list())
    expect unrated.map(it => it.speaker) == ["dee", "cy", "eve"]

    _ = admin.send(rating(admin, own, score))
    expect cy.send(Server.review.list()) == unrated
    expect cy.send(Server.program.show()).proposals == unrated
    expect admin.send(Server.review.list()).map(it => it.speaker).join(" ")
      == if score == 5 { "cy dee eve" } else { "dee eve cy" }
  })
}

test "the suggested program still uses the ratings that a chair can't see" with scenarios {
  play(() => {
    (admin, (cy, _)) = (signed_in("admin"), invited("cy", :chair))
    web = add_topic(admin, "Web", 1)
    (own, _) = (propose(cy, web, "Forms"), propose(joined("dee"), web, "Fonts"))
    _ = admin.send(rating(admin, own, 1))
    expect cy.send(Server.review.list()).map(it => (it.title, it.outlook))
      == [("Forms", :fits), ("Fonts", :suggested)]
  })
}
