import calls { ExportCall }
import tasks
import test_tabs { css }
import server/scenarios { TestClient, anonymous, checkpoint, last_as_reply, wait }
import ./account { joined, signed_in }
import ./board
import ./helpers {
  add_topic, advertised, badges, change_to, deciding, drafting_of, mails_to, pitch, propose,
  public_number, rating, set_deadline, set_profile, take_back,
}
import ./main { play }
import ./people { disable, invited }
import ./profiles { Profile }
import ./proposals { Pitch }
import ./review
import ./scenes { TwoTopics }

fn summary(chair: TestClient, declines_rest: Bool = false) -> Summary {
  chair.send(Server.announcing.preview(declines_rest))
}

fn confirming(shown: Summary) -> ExportCall<()> { Server.announcing.announce(Seen.of(shown.plan)) }

// How many would be accepted, declined and mailed, and the warning.
fn Summary.figures(self) -> (Int, Int, Int, Drop?) {
  (@accepted.size, @plan.declined.size, @mailed, @plan.drop)
}

fn statuses(speaker: TestClient) -> List<Status> {
  speaker.send(Server.proposals.mine()).map(it => it.proposal.status)
}

test "a chair announces the draft, then declines the rest, and then has nothing to announce"
    with scenarios {
  play(() => {
    TwoTopics { chair, ann, bo, a, b } = TwoTopics()
    (_, fonts, _) = (propose(ann, a, "Forms"), propose(bo, a, "Fonts"), propose(bo, b, "Joins"))
    chair.send(drafting_of(chair, fonts, was_warned: true))
    (first, since) = (summary(chair), checkpoint())
    expect first.figures() == (1, 0, 1, some(Drop { before: 2, after: 1 }))
    chair.send(confirming(first))
    needs = anonymous().send(Server.board.show()).topics.map(it => (it.need.is_short, it.need.room))
    expect needs == [(false, 0), (true, 1)]
    expect statuses(ann) == [:pending] and mails_to(["ann", "bo"], since) == [0, 1]
    expect last_as_reply(since.outgoing_calls("MAIL bo@example.com")).contains("have news for you")

    second = summary(chair, declines_rest: true)
    expect second.figures() == (0, 1, 1, none)
    chair.send(confirming(second))
    for declines_rest in [false, true] {
      expect chair.send(confirming(summary(chair, declines_rest))) fails e
        and e.message == "There's nothing to announce."
    }

    expect statuses(ann) == [:declined] and statuses(bo) == [:accepted, :pending]
    expect mails_to(["ann", "bo"], since) == [1, 1]
  })
}

test "the rest leaves out speakers who have a talk or are disabled, and each gets one mail"
    with scenarios, test_tabs {
  play(() => {
    (TwoTopics { chair, ann, bo, a, b }, cy) = (TwoTopics(), joined("cy"))
    (forms, _, joins) = (propose(ann, a, "Forms"), propose(bo, a, "Fonts"), propose(bo, b, "Joins"))
    _ = (propose(cy, a, "Frames"), propose(cy, a, "Flex"), propose(joined("di"), b, "Graphs"))
    disable(chair, "di")
    set_deadline(chair, Clock.now())
    chair.open_tab("/program").click("Draft the suggested talks")

    (shown, since) = (summary(chair, declines_rest: true), checkpoint())
    expect shown.accepted.map(it => it.id) == [forms, joins] and shown.figures() == (2, 2, 3, none)
    chair.send(confirming(shown))
    expect mails_to(["ann", "bo", "cy", "di", "admin"], since) == [1, 1, 1, 0, 0]
    expect badges(chair)
      == ["Accepted", "Set aside", "Accepted", "Declined", "Declined", "Speaker disabled"]

    chair.send(deciding(ann, forms, :pending))
    expect badges(chair)[0] == "Suggested" and summary(chair).accepted.is_empty()
  })
}

test "a confirmation stands unless its own decisions have changed, and only one of two does"
    with scenarios {
  play(() => {
    simulate(only: [], () => {
      (TwoTopics { chair, ann, a, .. }, eve) = (TwoTopics(), joined("eve"))
      others = [invited("cy", :chair).0, invited("di", :chair).0]
      chair.send(drafting_of(chair, propose(ann, a, "Forms")))
      (ticked, unticked) = (summary(chair, declines_rest: true), others.map(it => summary(it)))
      (_, since) = (propose(eve, a, "Fonts"), checkpoint())
      expect chair.send(confirming(ticked)) fails e and e.message.contains("look again")
      expect statuses(ann) == [:pending]

      replies = tasks.map_index(2, i => others[i].post_call(confirming(unticked[i])))
      expect replies.count(it => it.status() < 300) == 1
        and replies.count(it => it.contains("look again")) == 1
      expect statuses(ann) == [:accepted] and statuses(eve) == [:pending]
      expect mails_to(["ann", "eve"], since) == [1, 0]
    })
  })
}

type Meanwhile = rewording_rival | rewording_back | withdrawal | disabling | new_warning | harmless

test "nothing is announced if the proposals, their words or the warning have changed"
    with scenarios {
  meanwhile = each(Meanwhile.all)
  play(() => {
    TwoTopics { chair, ann, bo, a, b } = TwoTopics()
    (forms, fonts) = (propose(ann, a, "Forms"), propose(bo, a, "Fonts"))
    chair.send(drafting_of(chair, forms))
    (shown, since) = (summary(chair, declines_rest: true), checkpoint())
    match meanwhile {
      :rewording_rival =>
        change_to(bo, fonts, Pitch { ..pitch(a, "Fonts"), abstract: "Much better." })
      :rewording_back => {
        for title in ["Frames", "Forms"] { change_to(ann, forms, pitch(a, title)) }
        chair.send(drafting_of(chair, forms))
      }
      :withdrawal => take_back(bo, fonts)
      :disabling => disable(chair, "bo")
      :new_warning => _ = propose(ann, b, "Joins")
      :harmless => {
        _ = chair.send(rating(chair, fonts, 5))
        set_profile(ann, Profile { name: "Ann Lee", biography: "" })
      }
    }

    reply = chair.post_call(confirming(shown))
    decided = chair.send(Server.review.list()).count(it => it.outlook is :accepted | :declined)
    if meanwhile is :harmless {
      expect decided == 2 and mails_to(["ann", "bo"], since) == [1, 1]
    } else {
      expect reply.contains("look again")
        and decided == 0
        and mails_to(["ann", "bo"], since) == [0, 0]
    }
  })
}

test "a plan that no summary gave decides nothing" with scenarios {
  play(() => {
    TwoTopics { chair, ann, bo, a, b } = TwoTopics()
    (_, fonts, _) = (propose(ann, a, "Forms"), propose(bo, a, "Fonts"), propose(bo, b, "Joins"))
    chair.send(drafting_of(chair, fonts, was_warned: true))
    plan = summary(chair, declines_rest: true).plan
    for forged in [
      Plan { ..plan, drop: none },
      Plan { ..plan, declined: [] },
      Plan { ..plan, declines_rest: false },
    ] {
      expect chair.send(Server.announcing.announce(Seen.of(forged))) fails e
        and e.message.contains("look again")
    }

    expect public_number() == 2
  })
}

// ## On Program

test "a chair reads a summary with its warning, may cancel it, and then announces"
    with scenarios, test_tabs {
  play(() => {
    TwoTopics { chair, ann, bo, a, b } = TwoTopics()
    (_, fonts, _) = (propose(ann, a, "Forms"), propose(bo, a, "Fonts"), propose(bo, b, "Joins"))
    _ = propose(ann, a, "Frames")
    chair.send(drafting_of(chair, fonts, was_warned: true))
    (tab, since) = (chair.open_tab("/program"), checkpoint())
    tab.click("Announce")
    expect tab.texts(css(".effects li, dialog .alert, dialog h3, dialog small")) == [
      "1 talk will be accepted.",
      "0 proposals will be declined.",
      "1 speaker will be mailed.",
      "The public number that could be filled will drop from 2 to 1.",
      "To be accepted",
      "bo · A",
    ]
    expect tab.has_text(css("dialog .list"), "Fonts")
    tab.click("Cancel")
    expect statuses(bo) == [:pending, :pending]

    tab.click("Decline the rest")
    tab.click("Announce")
    expect tab.texts(css(".effects li"))
      == ["1 talk will be accepted.", "2 proposals will be declined.", "2 speakers will be mailed."]
    tab.set_network(each(:ok, :lost_reply(1)))
    tab.click("Announce now")
    expect mails_to(["ann", "bo"], since) == [1, 1]
    expect statuses(ann) == [:declined, :declined] and statuses(bo) == [:accepted, :pending]
    expect tab.has_text(css(".draft"), "It's empty.") and not tab.is_checked("Decline the rest")

    tab.click("Announce")
    expect tab.is_visible("There's nothing to announce.") and tab.is_disabled("Announce now")
  })
}

test "two speakers who have the same name are counted, accepted and mailed as two"
    with scenarios, test_tabs {
  play(() => {
    chair = signed_in("admin")
    (a, sams) = (add_topic(chair, "A", 2), [joined("sam"), joined("lee")])
    for sam in sams {
      set_profile(sam, Profile { name: "Sam Lee", biography: "" })
      _ = propose(sam, a, "Forms")
    }

    tab = chair.open_tab("/program")
    expect tab.is_visible("2 of 2 openings could be filled") and advertised() == (2, [])
    expect tab.texts(css(".talks small, .talks .badge"))
      == ["Sam Lee", "Suggested", "Sam Lee", "Suggested"]

    since = checkpoint()
    tab.click("Draft the suggested talks")
    tab.click("Announce")
    expect tab.is_visible("2 speakers will be mailed.")
    tab.click("Announce now")
    expect sams.all(sam => statuses(sam) == [:accepted])
    expect mails_to(["sam", "lee"], since) == [1, 1]
  })
}

test "an edit stops a summary that's open, and the next one names the edited talk"
    with scenarios, test_tabs {
  play(() => {
    TwoTopics { chair, ann, bo, a, .. } = TwoTopics()
    (forms, _) = (propose(ann, a, "Forms"), propose(bo, a, "Fonts"))
    chair.send(drafting_of(chair, forms))
    (tab, since) = (chair.open_tab("/program"), checkpoint())
    tab.click("Decline the rest")
    tab.click("Announce")
    change_to(ann, forms, Pitch { ..pitch(a, "Forms"), abstract: "Buy my book." })
    expect ann.send(Server.proposals.one(forms)).pitch.abstract == "Buy my book."
    wait(5s)
    tab.click("Announce now")
    expect tab.has_text(css("dialog .alert"), "nothing was announced. Please look again.")
    expect badges(chair) == ["Suggested", "Edited since drafted", "Also fits"]
    expect mails_to(["ann", "bo"], since) == [0, 0]

    tab.click("Look again")
    expect tab.texts(css(".effects li, dialog .alert, dialog h3, dialog small")) == [
      "0 talks will be accepted.",
      "2 proposals will be declined.",
      "2 speakers will be mailed.",
      "The public number that could be filled will drop from 1 to 0.",
      "Edited since drafted, and to be declined",
      "ann · A",
    ]
    expect tab.has_text(css("dialog .list"), "Forms")
    tab.click("Cancel")
    tab.click("Draft Forms")
    expect badges(chair) == ["In the draft", "Topic full"]
  })
}
