import tasks
import test_tabs { css, open_tab }
import server/scenarios { TestClient, anonymous, checkpoint, kill, start, wait }
import ./account { joined, signed_in }
import ./board
import ./helpers {
  add_topic, badges, change_to, deciding, drafting_of, mails_to, pitch, propose, public_number,
  set_wanted, take_back,
}
import ./main { play }
import ./people { disable, enable, invited }
import ./program
import ./review
import ./scenes { TwoTopics }

test "two chairs acting at once can't draft two talks from one speaker" with scenarios {
  play(() => {
    simulate(only: [], () => {
      TwoTopics { chair, ann, bo, a, b } = TwoTopics()
      (chairs, hers) = (
        [copy chair, invited("cy", :chair).0],
        [propose(ann, a, "Forms"), propose(ann, b, "Joins")],
      )
      _ = propose(bo, a, "Fonts")
      drafts = hers.map(id => drafting_of(chair, id, was_warned: true))
      replies = tasks.map_index(2, i => chairs[i].post_call(drafts[i]))
      expect replies.count(reply => reply.status() < 300) == 1
      expect replies.count(reply => reply.contains("ann has another talk in the draft")) == 1
      expect chair.send(Server.review.list()).count(it => it.outlook is :drafted) == 1
    })
  })
}

test "of a drafting and an acceptance at once, just one gets a topic's last opening"
    with scenarios {
  play(() => {
    simulate(only: [], () => {
      TwoTopics { chair, ann, bo, a, .. } = TwoTopics()
      chairs = [copy chair, invited("cy", :chair).0]
      steps = [
        drafting_of(chair, propose(ann, a, "Forms")),
        deciding(bo, propose(bo, a, "Fonts"), :accepted),
      ]
      replies = tasks.map_index(2, i => chairs[i].post_call(steps[i]))
      expect replies.count(reply => reply.status() < 300) == 1
      expect chair.send(Server.review.list()).count(it => it.outlook is :drafted | :accepted) == 1
    })
  })
}

test "whatever the draft wouldn't fit is refused, until its speaker is disabled"
    with scenarios, test_tabs {
  play(() => {
    TwoTopics { chair, ann, bo, a, b } = TwoTopics()
    (forms, joins, fonts) =
      (propose(ann, a, "Forms"), propose(ann, b, "Joins"), propose(bo, a, "Fonts"))
    chair.send(drafting_of(chair, forms, was_warned: true))
    for (speaker, id, why) in [
      (copy ann, joins, "ann has another talk in the draft"),
      (copy bo, fonts, "The draft fills A."),
    ] {
      accepting = deciding(speaker, id, :accepted, was_warned: true)
      expect chair.send(accepting) fails e and e.message.contains(why)
      expect chair.send(drafting_of(chair, id, was_warned: true)) fails e
        and e.message.contains(why)
    }

    expect set_wanted(chair, a, 0) fails e
      and e.message.contains("The draft has 1 talk on this topic")

    disable(chair, "ann")
    expect badges(chair) == ["Speaker disabled", "Speaker disabled", "Suggested"]
    enable(chair, "ann")
    expect badges(chair) == ["Leaves a gap", "Suggested", "Suggested"]
  })
}

test "a talk leaves the draft when it's taken out, decided on or withdrawn"
    with scenarios, test_tabs {
  play(() => {
    TwoTopics { chair, ann, bo, a, .. } = TwoTopics()
    (forms, fonts) = (propose(ann, a, "Forms"), propose(bo, a, "Fonts"))
    chair.send(drafting_of(chair, fonts))
    expect badges(chair) == ["Topic full", "In the draft"]
    chair.send(Server.drafting.take_out(fonts))
    expect badges(chair) == ["Suggested", "Also fits"]

    chair.send(drafting_of(chair, fonts))
    chair.send(deciding(bo, fonts, each(:accepted, :declined)))
    expect chair.send(drafting_of(chair, fonts)) fails e and e.message.contains("no longer waiting")
    expect chair.send(Server.drafting.take_out(fonts)) fails e
      and e.message.contains("no longer waiting")
    chair.send(deciding(bo, fonts, :pending))
    expect badges(chair) == ["Suggested", "Also fits"]

    chair.send(drafting_of(chair, forms))
    take_back(ann, forms)
    expect badges(chair) == ["Suggested"]
  })
}

test "an edited talk leaves the draft, and is marked until it's drafted again or decided on"
    with scenarios, test_tabs {
  play(() => {
    TwoTopics { chair, ann, a, b, .. } = TwoTopics()
    forms = propose(ann, a, "Forms")
    stale = drafting_of(chair, forms)
    chair.send(stale)
    change_to(ann, forms, pitch(a, "Forms"))
    expect badges(chair) == ["In the draft"]

    change_to(ann, forms, pitch(b, "Forms"))
    expect chair.send(stale) fails e and e.code == "changed_elsewhere"
    expect badges(chair) == ["Suggested", "Edited since drafted"]
    chair.send(drafting_of(chair, forms))
    expect badges(chair) == ["In the draft"]

    change_to(ann, forms, pitch(b, "Joins"))
    expect badges(chair) == ["Suggested", "Edited since drafted"]
    chair.send(deciding(ann, forms, :declined))
    expect badges(chair) == ["Declined"]
  })
}

test "what's next to rate ignores the draft" with scenarios {
  play(() => {
    TwoTopics { chair, ann, bo, a, b } = TwoTopics()
    ids = [propose(ann, a, "Forms"), propose(ann, b, "Joins"), propose(bo, a, "Fonts")]
    chair.send(drafting_of(chair, ids[0], was_warned: true))
    expect ids.map(id => chair.send(Server.review.dossier(id)).next_to_rate else "")
      == [ids[1], ids[2], ids[0]]
    chair.send(deciding(ann, ids[0], :accepted, was_warned: true))
    expect chair.send(Server.review.dossier(ids[0])).next_to_rate is none
  })
}

test "a chair drafts a talk on its screen, and is told why its rivals have no place"
    with scenarios, test_tabs {
  play(() => {
    TwoTopics { chair, ann, bo, a, b } = TwoTopics()
    (forms, fonts, joins) =
      (propose(ann, a, "Forms"), propose(bo, a, "Fonts"), propose(bo, b, "Joins"))
    tab = chair.open_tab("/review/{fonts}")
    tab.click("Draft Fonts")
    expect tab.has_text(css("dialog"), "Drafting this leaves a gap")
    tab.click("Draft it")
    expect tab.texts(css(".badge")) == ["In the draft", "Set aside"]
    expect tab.texts(css(".decision button")) == ["Take out", "Accept", "Decline"]
    for (id, why) in [
      (forms, "The draft fills this topic."),
      (joins, "another talk in the draft"),
    ] {
      rival = chair.open_tab("/review/{id}")
      expect rival.has_text(css(".decision"), why)
        and rival.texts(css(".decision button")) == ["Decline"]
    }

    tab.click("Take out Fonts")
    expect tab.texts(css(".badge")) == ["Leaves a gap", "Suggested"]
  })
}

test "an acceptance warns if it lowers the public number, though the draft's would stay"
    with scenarios, test_tabs {
  is_drafted_first = each(false, true)
  play(() => {
    (TwoTopics { chair, ann, a, b, .. }, eve) = (TwoTopics(), joined("eve"))
    c = add_topic(chair, "C", 1)
    (forms, _) = (propose(ann, a, "Forms"), propose(ann, b, "Joins"))
    (_, logs, _) =
      (propose(eve, a, "Fonts"), propose(eve, c, "Logs"), propose(joined("fay"), c, "Alerts"))
    expect chair.send(drafting_of(chair, logs)) fails e and e.message.contains("leave a gap")
    chair.send(drafting_of(chair, logs, was_warned: true))
    expect chair.send(Server.program.show()).fillable_with_draft == 2 and public_number() == 3

    tab = chair.open_tab("/review/{forms}")
    if is_drafted_first {
      tab.click("Draft Forms")
      expect tab.texts(css(".decision .badge")) == ["In the draft"]
    }

    expect chair.send(deciding(ann, forms, :accepted)) fails e and e.message.contains("leave a gap")
    tab.click("Accept")
    expect tab.has_text(css("dialog"), "lowers the public number")
    tab.click("Accept it")
    expect tab.texts(css(".decision .badge")) == ["Accepted"] and public_number() == 2
  })
}

test "an acceptance warns if it lowers the draft's number, though the public one would stay"
    with scenarios, test_tabs {
  play(() => {
    (TwoTopics { chair, ann, bo, a, b }, eve) = (TwoTopics(), joined("eve"))
    c = add_topic(chair, "C", 1)
    (forms, _, _) = (propose(ann, a, "Forms"), propose(ann, b, "Joins"), propose(bo, a, "Fonts"))
    (_, logs, _) =
      (propose(eve, b, "Graphs"), propose(eve, c, "Logs"), propose(joined("fay"), c, "Alerts"))
    chair.send(drafting_of(chair, logs))
    expect chair.send(deciding(ann, forms, :accepted)) fails e and e.message.contains("leave a gap")

    tab = chair.open_tab("/review/{forms}")
    tab.click("Accept")
    expect tab.has_text(css("dialog"), "This speaker is needed on another topic.")
    tab.click("Accept it")
    expect tab.texts(css(".decision .badge")) == ["Accepted"] and public_number() == 3
  })
}

// ## On Program

test "a drafted talk changes the chairs' figures, through a restart, and nobody else's"
    with scenarios, test_tabs {
  play(() => {
    TwoTopics { chair, ann, bo, a, b } = TwoTopics()
    (_, fonts, _) = (propose(ann, a, "Forms"), propose(bo, a, "Fonts"), propose(bo, b, "Joins"))
    (before, since) = (anonymous().send(Server.board.show()), checkpoint())
    expect chair.send(drafting_of(chair, fonts)) fails e and e.message.contains("leave a gap")
    tab = chair.open_tab("/program")
    expect tab.count(css(".draft .alert")) == 0
    tab.click("1 other proposal")
    tab.click("Draft Fonts")
    expect tab.has_text(css("dialog"), "Drafting this leaves a gap")
    tab.click("Draft it")

    for _ in 0..2 {
      expect badges(chair) == ["Topic full", "In the draft", "Set aside"]
      expect tab.is_visible("1 of 2 openings could be filled")
      expect tab.is_visible("With the draft, 1 could be filled. The public number is 2.")
      expect tab.texts(css(".legend li"))
        == ["0 accepted", "1 in the draft", "0 with a speaker waiting", "1 missing"]
      expect tab.texts(css(".talks a, .talks .badge, h2 + .badge, .gap"))
        == ["Fonts", "In the draft", "1 opening has no speaker"]
      expect tab.is_disabled("Download accepted talks")
      expect not chair.send(Server.program.as_csv()).contains("Fonts")
      expect anonymous().send(Server.board.show()) == before
      kill()
      start([])
      tab.reload()
    }

    expect open_tab("/").texts(css(".legend li, .short h3"))
      == ["0 accepted", "2 with a speaker waiting", "0 missing"]
    expect bo.open_tab("/proposals").texts(css(".badge")) == ["Waiting", "Waiting"]
    _ = propose(bo, b, "Graphs")
    expect mails_to(["ann", "bo", "admin"], since) == [0, 0, 0]
  })
}

test "a chair drafts the suggested talks, takes one out, and empties the draft"
    with scenarios, test_tabs {
  play(() => {
    TwoTopics { chair, ann, bo, a, b } = TwoTopics()
    tab = chair.open_tab("/program")
    expect tab.is_disabled("Draft the suggested talks") and tab.is_disabled("Empty the draft")
    _ = (propose(ann, a, "Forms"), propose(bo, a, "Fonts"), propose(bo, b, "Joins"))
    tab.reload()
    tab.click("Draft the suggested talks")
    expect badges(chair) == ["In the draft", "Set aside", "In the draft"]
    expect tab.has_text(css(".draft"), "It has 2 talks.")
      and tab.is_disabled("Draft the suggested talks")

    tab.click("Take out Forms")
    expect tab.texts(css(".talks .badge")) == ["Suggested", "In the draft"]
    tab.click("Draft the suggested talks")
    expect tab.texts(css(".talks .badge")) == ["In the draft", "In the draft"]
    tab.click("Empty the draft")
    tab.click("Empty it")
    expect badges(chair) == ["Suggested", "Leaves a gap", "Suggested"]
  })
}

test "no suggested talk is drafted if they aren't just those that Program showed"
    with scenarios, test_tabs {
  (is_edit, is_pressed_first) = (each(false, true), each(false, true))
  play(() => {
    TwoTopics { chair, ann, bo, a, b } = TwoTopics()
    forms = propose(ann, a, "Forms")
    tab = chair.open_tab("/program")
    if is_pressed_first {
      tab.set_network(:late_request(2s))
      tab.click("Draft the suggested talks")
    }

    if is_edit {
      change_to(ann, forms, pitch(a, "Buy my book"))
    } else {
      _ = propose(bo, b, "Joins")
    }

    tab.set_network(:ok)
    wait(4s)
    if not is_pressed_first { tab.click("Draft the suggested talks") }
    expect tab.has_text(css("body"), "changed")
    expect chair.send(Server.review.list()).all(it => it.outlook is :suggested)
  })
}

test "the draft isn't emptied of a talk that the chair hasn't seen" with scenarios {
  play(() => {
    TwoTopics { chair, ann, bo, a, b } = TwoTopics()
    ids = [propose(ann, a, "Forms"), propose(bo, b, "Joins")]
    for id in ids { chair.send(drafting_of(chair, id)) }
    expect chair.send(Server.drafting.empty(Seen.of([ids[0]]))) fails e
      and e.message.contains("look again")
    expect chair.send(Server.review.list()).all(it => it.outlook is :drafted)
  })
}
