// A chair who has proposed a talk learns nothing of its ratings.
import test_tabs { css }
import server/scenarios { TestClient }
import ./account { joined, signed_in }
import ./announcing { Summary }
import ./helpers { add_topic, deciding, propose, rating }
import ./main { play }
import ./people { invited }
import ./program { Program }
import ./ratings { Ratings }
import ./review { Dossier, Listing }
import ./roles { Role }
import ./rows { Score, Status }
import ./scenes { DrawnProposal, fill_drawn_call }

test "a new chair finds no rating of their own proposal on any screen" with scenarios, test_tabs {
  status: Status = each(:pending, :accepted, :declined)
  play(() => {
    (admin, (cy, cy_id)) = (signed_in("admin"), invited("cy"))
    web = add_topic(admin, "Web", 1)
    (forms, _) = (propose(cy, web, "Forms"), propose(cy, web, "Fonts"))
    _ = admin.send(rating(admin, forms, 1, "Dull"))
    admin.send(Server.people.set_role(cy_id, :chair))
    admin.send(deciding(cy, forms, status))

    tab = cy.open_tab("/review")
    expect tab.texts(css("tbody td"))[..4] == ["Forms", "cy", "Web", "–"]
    tab.click("Forms")
    expect tab.texts(css(".ratings p")) == ["You can't rate your own proposal or see its ratings."]
    tab.click("Fonts")
    tab.click("Program")
    expect tab.texts(css(".talks small")) == ["cy"]
    expect tab.received_text().contains("Forms")
    for secret in ["Dull", "Admin", `"rating":`, `"score":`] {
      expect not tab.received_text().contains(secret)
    }

    other = admin.open_tab("/review")
    expect other.texts(css("tbody td"))[6..10] == ["Forms", "cy", "Web", "1.0"]
    expect other.received_text().contains(`"rating":`)
    other.click("Forms")
    expect other.texts(css(".ratings li strong, .ratings li p")) == ["Admin", "Dull"]
  })
}

test "a chair's own proposal is placed as an unrated one is, in their lists alone" with scenarios {
  score: Score = each(1, 5)
  play(() => {
    (admin, (cy, _)) = (signed_in("admin"), invited("cy", :chair))
    web = add_topic(admin, "Web", 3)
    _ = admin.send(rating(admin, propose(joined("dee"), web, "Fonts"), 4))
    _ = admin.send(rating(admin, propose(joined("eve"), web, "Frames"), 2))
    own = propose(cy, web, "Forms")
    unrated = cy.send(Server.review.list())
    expect unrated.map(it => it.speaker) == ["dee", "cy", "eve"]

    _ = admin.send(rating(admin, own, score))
    expect cy.send(Server.review.list()) == unrated
    expect cy.send(Server.program.show()).proposals == unrated
    expect admin.send(Server.review.list()).map(it => it.speaker).join(" ")
      == if score == 5 { "cy dee eve" } else { "dee eve cy" }
  })
}

test "the suggested program still uses the ratings that a chair can't see" with scenarios {
  play(() => {
    (admin, (cy, _)) = (signed_in("admin"), invited("cy", :chair))
    web = add_topic(admin, "Web", 1)
    (own, _) = (propose(cy, web, "Forms"), propose(joined("dee"), web, "Fonts"))
    _ = admin.send(rating(admin, own, 1))
    expect cy.send(Server.review.list()).map(it => (it.title, it.outlook))
      == [("Forms", :fits), ("Fonts", :suggested)]
  })
}

// ## Drawn calls

test "a rating of a chair's proposal changes nothing that they're sent, but for what's suggested" (
  drawn: [DrawnProposal; 7],
  scores: [Score?; 7],
  is_admin: Bool,
) with scenarios {
  set_time_limit(5m)
  play(() => {
    (rater, (cy, _)) =
      (signed_in("admin"), invited("cy", if is_admin { Role.admin } else { :chair }))
    ids = fill_drawn_call(rater, [copy cy, joined("dee"), joined("eve")], drawn)
    var secrets = List<(Text, Score)>()
    for at, one in drawn {
      (some(id), some(score)) = (ids[at], scores[at]) else continue
      if one.speaker == 0 {
        secrets.push((id, score))
      } else {
        _ = rater.send(rating(rater, id, score))
      }
    }

    unrated = Sent(cy)
    for (id, score) in secrets {
      _ = rater.send(rating(rater, id, score, "Frankly"))
      expect Sent(cy) == unrated
      expect suggested_to(cy) == suggested_to(rater)
    }
  })
}

// What a chair's screens are sent, with "Suggested" read as "Also fits".
data Sent {
  listed: List<Listing>,
  program: Program,
  screens: List<(Dossier, Ratings)>,
  summary: Summary,
  download: Text,
}

fn Sent.new(chair: TestClient) -> Sent {
  (listed, shown) = (chair.send(Server.review.list()), chair.send(Server.program.show()))
  screens = listed.map(it => {
    var dossier = chair.send(Server.review.dossier(it.id))
    dossier.listing = unsuggested(dossier.listing)
    dossier.others = dossier.others.map(unsuggested)
    (dossier, chair.send(Server.ratings.of_proposal(it.id)))
  })

  Sent {
    listed: listed.map(unsuggested),
    program: Program { ..shown, proposals: shown.proposals.map(unsuggested) },
    screens,
    summary: chair.send(Server.announcing.preview(true)),
    download: chair.send(Server.program.as_csv()),
  }
}

fn unsuggested(listing: Listing) -> Listing {
  if listing.outlook is :suggested { Listing { ..listing, outlook: :fits } } else { listing }
}

fn suggested_to(chair: TestClient) -> List<Text> {
  chair.send(Server.review.list()).filter(it => it.outlook is :suggested).map(it => it.id).sorted()
}
