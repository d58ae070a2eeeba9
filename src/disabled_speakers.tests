// What disabling an account does to its proposals.
import calls { Seen }
import tasks
import test_tabs { css, open_tab }
import server/scenarios { TestClient, anonymous, checkpoint, kill, start, wait }
import ./account { signed_in }
import ./board
import ./helpers { advertised, deciding, propose, rating }
import ./main { old_data, play, play_on }
import ./people { disable, enable, id_of, invited }
import ./proposals
import ./review
import ./scenes { TwoTopics }

test "a disabled speaker stops covering a topic, on screens that are already open"
    with scenarios, test_tabs {
  play(() => {
    TwoTopics { chair: admin, ann, bo, a, b } = TwoTopics()
    (_, fonts, _) = (propose(ann, a, "Forms"), propose(bo, a, "Fonts"), propose(bo, b, "Joins"))
    (public, list) = (open_tab("/"), admin.open_tab("/review"))
    expect advertised() == (2, [])
    expect list.texts(css("td .badge")) == ["Suggested", "Leaves a gap", "Suggested"]

    disable(admin, "ann")
    wait(15s)
    expect public.is_visible("1 of 2 openings could be filled")
    expect public.texts(css(".short h3")) == ["A", "B"]
    expect public.texts(css(".room")) == List.filled(2, "Room for 1 more speaker")
    expect public.texts(css(".short small")) == List.filled(2, "1 wanted · 1 speaker waiting")
    expect list.texts(css("td .badge")) == ["Speaker disabled", "Suggested", "Also fits"]
    admin.send(deciding(bo, fonts, :accepted))
  })
}

test "disabling lasts through a restart, and enabling brings back the proposal and its rating"
    with scenarios, test_tabs {
  play(() => {
    TwoTopics { chair: admin, ann, bo, a, b } = TwoTopics()
    forms = propose(ann, a, "Forms")
    _ = (propose(bo, a, "Fonts"), propose(bo, b, "Joins"), admin.send(rating(admin, forms, 4)))
    since = checkpoint()
    disable(admin, "ann")
    kill()
    start([])
    expect advertised() == (1, ["A", "B"])

    enable(admin, "ann")
    expect advertised() == (2, [])
    expect admin.open_tab("/review").texts(css("tbody td"))[..6]
      == ["Forms", "ann", "A", "4.0", "4", "Suggested"]
    wait(1m)
    expect since.outgoing_calls("MAIL ann@example.com").is_empty()
  })
}

test "no proposal of a disabled speaker can be accepted, with or without a warning" with scenarios {
  play(() => {
    TwoTopics { chair: admin, ann, a, b, .. } = TwoTopics()
    (_, (chair, _)) = (propose(ann, a, "Forms"), invited("cy", :chair))
    chair.send(deciding(ann, propose(ann, b, "Joins"), :declined))
    opened = ann.send(Server.proposals.mine()).map(it => it.proposal)
    acceptances = opened.map(it => deciding(ann, it.id, :accepted))
      + opened.map(it => deciding(ann, it.id, :accepted, was_warned: true))
    disable(admin, "ann")
    for accepting in acceptances {
      expect chair.send(accepting) fails e
        and e.message == "ann's account is disabled, so their talk can't be accepted."
    }

    expect opened.map(it => chair.send(Server.review.dossier(it.id)).proposal) == opened
  })
}

test "of an acceptance and a disabling at once, the acceptance only stands if it came first"
    with scenarios {
  delay = each(0ms, 1ms, 100ms)
  play(() => {
    simulate(only: [], () => {
      TwoTopics { chair: admin, ann, a, .. } = TwoTopics()
      (forms, (chair, _)) = (propose(ann, a, "Forms"), invited("cy", :chair))
      (accepting, ann_id) = (deciding(ann, forms, :accepted), id_of(admin, "ann"))
      (reply, once_disabled) = tasks.all(
        () => {
          wait(delay)
          chair.post_call(accepting)
        },
        () => {
          admin.send(Server.people.set_disabled(ann_id, true))
          admin.send(Server.review.dossier(forms)).proposal
        },
      )

      expect admin.send(Server.review.dossier(forms)).proposal == once_disabled
      expect reply.contains("account is disabled") == (once_disabled.status is :pending)
    })
  })
}

test "a chair who was about to accept is told why they can't, and may still rate and decline"
    with scenarios, test_tabs {
  play(() => {
    TwoTopics { chair: admin, ann, a, .. } = TwoTopics()
    forms = propose(ann, a, "Forms")
    tab = invited("cy", :chair).0.open_tab("/review/{forms}")
    tab.click("Accept")
    tab.set_network(:late_request(2s))
    tab.click("Accept it")
    disable(admin, "ann")
    tab.set_network(:ok)
    wait(4s)
    expect tab.is_visible("ann's account is disabled, so their talk can't be accepted.")
    expect tab.texts(css(".decision .badge, .decision button")) == ["Speaker disabled", "Decline"]

    tab.click("4 · Good")
    tab.click("Save rating")
    tab.click("Decline")
    tab.click("Decline it")
    expect tab.texts(css(".badge")) == ["4 · Good", "Declined", "Speaker disabled"]
  })
}

test "a disabled speaker's accepted talk keeps its opening, marked, until that's undone"
    with scenarios, test_tabs {
  play(() => {
    TwoTopics { chair: admin, ann, a, b, .. } = TwoTopics()
    (forms, _) = (propose(ann, a, "Forms"), propose(ann, b, "Joins"))
    admin.send(deciding(ann, forms, :accepted))
    disable(admin, "ann")
    expect advertised() == (1, ["B"])
    tab = admin.open_tab("/program")
    expect tab.is_visible("1 of 1 accepted")
    expect tab.texts(css(".list .badge")) == ["Accepted", "Speaker disabled"]
    tab.click("Download accepted talks")
    expect tab.downloads()[0].text().replace(`"`, "").lines()[1]
      == "A,Forms,ann (Speaker disabled),ann@example.com,What I learned the hard way.,,0"

    tab.click("Review")
    expect tab.texts(css("td .badge")) == ["Accepted", "Speaker disabled", "Speaker disabled"]
    tab.click("Forms")
    tab.click("Undo this decision")
    tab.click("Reopen it")
    expect advertised() == (0, ["A", "B"])
    expect tab.texts(css(".badge")) == ["Speaker disabled", "Speaker disabled"]
  })
}

test "a speaker whom the first release disabled counts for nothing until they're enabled"
    with scenarios {
  play_on(old_data, () => {
    expect advertised() == (1, ["A"])
    expect anonymous().send(Server.board.show()).topics[0].need.room == 1
    enable(signed_in("admin"), "ann")
    expect advertised() == (2, [])
  })
}
