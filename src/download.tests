// What "Download accepted talks" has in it, and in what order.
import calls { Edit, Seen }
import csv
import test_tabs { css }
import server/scenarios { StoredRow, TestClient, anonymous, checkpoint, stored_rows, wait }
import ./account { joined, signed_in }
import ./announcing
import ./helpers { change_to, deciding, drafting_of, pitch, propose, rating }
import ./main { play }
import ./people { disable, id_of, invited }
import ./program
import ./proposals { Pitch }
import ./ratings { Opinion, Reading }
import ./rows { Score, Status }
import ./scenes { TwoTopics }
import ./topics { TopicDetails }

// Each topic wants five talks, and the chair is Pat, who isn't an admin.
fn pats_call() -> TwoTopics { TwoTopics.chaired_by(invited("pat", :chair).0, 5, 5) }

// A rated proposal, which is an accepted one on A unless the test says otherwise.
fn add_talk(
  call: TwoTopics,
  speaker: TestClient,
  scores: [Score],
  topic_id: Str? = none,
  status: Status = :accepted,
) -> ignorable Text {
  id = call.add_rated(speaker, topic_id else call.a, "An idea", scores)
  call.chair.send(deciding(speaker, id, status))
  id
}

// Each row's Speaker, Rating and Times rated.
fn downloaded_by(chair: TestClient) -> List<Text> {
  rows = csv.rows(chair.send(Server.program.as_csv()), ',')
  rows[1..].map(row => "{row[2]}, {row[5]}, {row[6]}")
}

test "the download has each talk's average and its number of scores, best first"
    with scenarios, test_tabs {
  play(() => {
    call = pats_call()
    add_talk(call, call.ann, [3, 4])
    add_talk(call, call.bo, [5, 4, 4])
    add_talk(call, joined("cy"), [5])
    tab = call.chair.open_tab("/program")
    tab.click("Download accepted talks")
    expect tab.downloads().map(it => it.name) == ["accepted-talks.csv"]
    expect tab.downloads()[0].body.starts_with("\u{feff}")
    expect tab.downloads()[0].text().replace(`"`, "").lines() == [
      "Topic,Title,Speaker,Email,Abstract,Rating,Times rated",
      "A,An idea,cy,cy@example.com,What I learned the hard way.,5.0,1",
      "A,An idea,bo,bo@example.com,What I learned the hard way.,4.3,3",
      "A,An idea,ann,ann@example.com,What I learned the hard way.,3.5,2",
    ]
  })
}

test "an unrated talk is placed as a 3, and ties go to the oldest" with scenarios {
  play(() => {
    call = pats_call()
    add_talk(call, call.ann, [2])
    add_talk(call, call.bo, [])
    add_talk(call, joined("cy"), [3])
    add_talk(call, joined("di"), [4])
    add_talk(call, joined("eve"), [])
    expect downloaded_by(call.chair)
      == ["di, 4.0, 1", "bo, , 0", "cy, 3.0, 1", "eve, , 0", "ann, 2.0, 1"]
  })
}

test "topics stay in the order that they were added, whatever their ratings or names"
    with scenarios {
  play(() => {
    call = pats_call()
    add_talk(call, call.ann, [5], topic_id: call.b)
    add_talk(call, call.bo, [1])
    expect downloaded_by(call.chair) == ["bo, 1.0, 1", "ann, 5.0, 1"]

    saved = call.chair.send(Server.topics.list())[0].topic
    renaming = Edit.of(saved, TopicDetails { ..saved, name: "Z" })
    _ = call.chair.send(Server.topics.update(call.a, renaming))
    expect downloaded_by(call.chair) == ["bo, 1.0, 1", "ann, 5.0, 1"]
  })
}

test "talks are placed by their averages before rounding" with scenarios {
  play(() => {
    call = pats_call()
    add_talk(call, call.ann, [4, 4, 4, 4, 4, 5])
    add_talk(call, call.bo, [4, 4, 4, 4, 5])
    expect downloaded_by(call.chair) == ["bo, 4.2, 5", "ann, 4.2, 6"]
  })
}

test "an older score counts, as does a former chair's, and notes and raters stay out"
    with scenarios {
  play(() => {
    TwoTopics { chair: pat, ann, a, .. } = pats_call()
    (admin, (quinn, _)) = (signed_in("admin"), invited("quinn", :chair))
    id = propose(ann, a, "Forms")
    first = pat.send(rating(pat, id, 2, "Too long"))
    shorter = Pitch { ..pitch(a, "Forms"), abstract: "Shorter." }
    change_to(ann, id, shorter)
    _ = quinn.send(rating(quinn, id, 5))
    pat.send(deciding(ann, id, :accepted))
    expect downloaded_by(pat) == ["ann, 3.5, 2"]
    for secret in ["Too long", "pat", "quinn"] {
      expect not pat.send(Server.program.as_csv()).contains(secret)
    }

    raising = Edit.of(first, some(Opinion { score: 4, note: "Too long" }))
    _ = pat.send(Server.ratings.rate(Seen.of(Reading { id, pitch: shorter }), raising))
    admin.send(Server.people.set_role(id_of(admin, "quinn"), :speaker))
    disable(admin, "ann")
    expect downloaded_by(pat) == ["ann (Speaker disabled), 4.5, 2"]
  })
}

test "only accepted talks are downloaded, and only by chairs" with scenarios {
  play(() => {
    call = pats_call()
    add_talk(call, call.ann, [2])
    call.chair.send(drafting_of(call.chair, add_talk(call, call.bo, [5], status: :pending)))
    add_talk(call, joined("cy"), [5], status: :pending)
    add_talk(call, joined("di"), [5], status: :declined)
    expect downloaded_by(call.chair) == ["ann, 2.0, 1"]

    plan = call.chair.send(Server.announcing.preview(false)).plan
    call.chair.send(Server.announcing.announce(Seen.of(plan)))
    expect downloaded_by(call.chair) == ["bo, 5.0, 1", "ann, 2.0, 1"]
    expect call.ann.post_call(Server.program.as_csv()).status() == 403
    expect anonymous().post_call(Server.program.as_csv()).status() == 401
  })
}

test "a chair's own talk is shown and placed as an unrated one, in their download alone"
    with scenarios {
  score: Score = each(1, 5)
  play(() => {
    (call, (quinn, _)) = (pats_call(), invited("quinn", :chair))
    TwoTopics { chair: pat, a, .. } = call
    add_talk(call, call.ann, [2])
    add_talk(call, call.bo, [4])
    own = propose(pat, a, "Forms")
    _ = quinn.send(rating(quinn, own, score))
    quinn.send(deciding(pat, own, :accepted))
    expect downloaded_by(pat) == ["bo, 4.0, 1", "pat, , 0", "ann, 2.0, 1"]
    expect downloaded_by(quinn)
      == if score == 5 {
        ["pat, 5.0, 1", "bo, 4.0, 1", "ann, 2.0, 1"]
      } else {
        ["bo, 4.0, 1", "ann, 2.0, 1", "pat, 1.0, 1"]
      }
  })
}

// This leaves out the sessions, since any request updates when its own was last used.
fn saved_rows() -> List<StoredRow> {
  stored_rows().filter(it => it.table != "kit_member_sessions.by_key")
}

test "downloading changes nothing and mails nobody" with scenarios {
  play(() => {
    call = pats_call()
    add_talk(call, call.ann, [2])
    add_talk(call, call.bo, [4, 5])
    call.chair.send(drafting_of(call.chair, add_talk(call, joined("cy"), [], status: :pending)))
    wait(1m)  // for the mail of those steps
    (saved, since) = (saved_rows(), checkpoint())
    expect downloaded_by(call.chair) == ["bo, 4.5, 2", "ann, 2.0, 1"]
    wait(1m)
    expect saved_rows() == saved and since.outgoing_calls("MAIL").is_empty()
  })
}

// A spreadsheet would otherwise take these for a date and a formula.
test "some text gains an apostrophe, and a line by the button says so" with scenarios, test_tabs {
  play(() => {
    TwoTopics { chair: pat, ann, a, .. } = pats_call()
    words = Pitch { topic_id: a, title: "3/4", abstract: "You will learn:\n- one thing" }
    pat.send(deciding(ann, ann.send(Server.proposals.submit(words)), :accepted))
    tab = pat.open_tab("/program")
    tab.click("Download accepted talks")
    row = copy csv.rows(tab.downloads()[0].text(), ',')[1]
    expect (row[1], row[4]) == ("'3/4", "You will learn:\n'- one thing")

    note = "Some text gains an apostrophe. Remove it before publishing."
    for width in [390, 1280] {
      tab.resize(width, 800)
      expect tab.is_visible(note) and not tab.overflows_horizontally(css("html"))
      (line, button) =
        (tab.bounding_box(css(".download small")), tab.bounding_box("Download accepted talks"))
      expect 0.0 <= line.y - (button.y + button.height) < 16.0 and line.height < 24.0
    }
  })
}
