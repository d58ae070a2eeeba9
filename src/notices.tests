import test_tabs { css }
import server/scenarios { Checkpoint, becomes_true, checkpoint, last_as_reply, wait }
import ./account { joined, signed_in }
import ./helpers { add_topic, deciding, mails_to, propose, take_back }
import ./main { play }
import ./people { disable, id_of, invited }
import ./board
import ./rows { Status }
import ./scenes { TwoTopics }

test "a speaker is mailed each decision, and sees where their proposals stand"
    with scenarios, test_tabs {
  play(() => {
    (chair, ann, _) = (signed_in("admin"), joined("ann"), joined("bo"))
    web = add_topic(chair, "Web", 2)
    ids = ["Forms", "Fonts", "Frames"].map(title => propose(ann, web, title))
    (tab, since) = (ann.open_tab("/proposals"), checkpoint())
    expect tab.texts(css(".badge")) == ["Waiting", "Waiting", "Waiting"]

    chair.send(deciding(ann, ids[0], :declined))
    chair.send(deciding(ann, ids[1], :accepted))
    expect mails_to(["ann", "bo", "admin"], since) == [2, 0, 0]
    expect last_as_reply(since.outgoing_calls("MAIL ann@example.com"))
      .contains("https://app.example/proposals")
    expect tab.texts(css(".badge")) == ["Declined", "Accepted", "Set aside"]
    expect tab.has_text(css(".alert"), "accepted “Fonts”") and not tab.is_visible("Edit Fonts")
  })
}

test "the chairs are mailed when a talk is withdrawn, but only if it was accepted" with scenarios {
  play(() => {
    (chair, ann, _) = (signed_in("admin"), joined("ann"), invited("cy", :chair))
    web = add_topic(chair, "Web", 1)
    (talk, spare) = (propose(ann, web, "Forms"), propose(ann, web, "Fonts"))
    chair.send(deciding(ann, talk, :accepted))
    wait(1m)

    since = checkpoint()
    take_back(ann, spare)
    expect mails_to(["admin", "cy", "ann"], since) == [0, 0, 0]
    take_back(ann, talk)
    expect mails_to(["admin", "cy", "ann"], since) == [1, 1, 0]
    expect chair.send(Server.board.show()).topics[0].need.is_short
  })
}

// Each mail's subject, and the link that ends it.
fn mail_for(name: Str, since: Checkpoint) -> List<(Text, Text)> {
  wait(1m)
  since.outgoing_calls("MAIL {name}@example.com")
    .map(mail => (mail.header("subject"), Text(mail.body.trim().lines().last() else "")))
}

test "each decision and each undoing is mailed, but a decision that's repeated isn't"
    with scenarios {
  play(() => {
    TwoTopics { chair, ann, a, .. } = TwoTopics()
    (forms, since) = (propose(ann, a, "Forms"), checkpoint())
    for status in [Status.declined, :declined, :pending, :accepted] {
      chair.send(deciding(ann, forms, status))
    }

    link: Text = "https://app.example/proposals"
    expect mail_for("ann", since).sorted() == [
      ("A decision on your proposal has been undone", link),
      ("There's a decision on your proposal", link),
      ("There's a decision on your proposal", link),
    ]
  })
}

test "a withdrawn talk isn't mailed to a disabled chair, or to a former one" with scenarios {
  play(() => {
    TwoTopics { chair: admin, ann, a, .. } = TwoTopics()
    for name in ["pat", "quinn", "rae"] { _ = invited(name, :chair) }
    forms = propose(ann, a, "Forms")
    admin.send(deciding(ann, forms, :accepted))
    disable(admin, "quinn")
    admin.send(Server.people.set_role(id_of(admin, "rae"), :speaker))
    wait(1m)  // for the mail of those steps

    since = checkpoint()
    take_back(ann, forms)
    for name in ["admin", "pat"] {
      expect mail_for(name, since)
        == [("An accepted talk has been withdrawn", "https://app.example/program")]
    }

    expect since.outgoing_calls("MAIL").size == 2
  })
}
