// A title needs a letter or a digit.
import test_tabs { css }
import server/scenarios { anonymous, checkpoint }
import ./account { joined, mailed_code, signed_in }
import ./helpers { add_topic, change_to, pitch, propose, take_back }
import ./main { old_data, play, play_on }
import ./proposals { Pitch }
import ./reset

const advice = "Put a letter or a digit in the title."

test "both forms refuse a title with nothing to read, and keep what was typed"
    with scenarios, test_tabs {
  is_new = each(true, false)
  play(() => {
    (ann, web) = (joined("ann"), add_topic(signed_in("admin"), "Web", 1))
    id = propose(ann, web, "Forms")
    address: Text = if is_new { "/proposals/new?topic={web}" } else { "/proposals/{id}/edit" }
    tab = ann.open_tab(address)
    tab.type("Abstract", "It finds bugs.")
    for title in ["\u{200e}", "\u{ad}", "???", "  ", "\u{200b}"] {
      tab.type("Title", title)
      tab.click(if is_new { "Submit proposal" } else { "Save" })
      expect ann.send(Server.proposals.mine()).map(it => it.proposal.pitch) == [pitch(web, "Forms")]
      expect tab.is_visible(advice)
      expect tab.value("Title") == title and tab.value("Abstract") == "It finds bugs."
    }
  })
}

test "one letter or digit in any script is enough" with scenarios {
  title = each("C++", "404", "数据库")
  play(() => {
    (ann, web) = (joined("ann"), add_topic(signed_in("admin"), "Web", 1))
    change_to(ann, propose(ann, web, "Forms"), pitch(web, title))
    _ = propose(ann, web, title)
    expect ann.send(Server.proposals.mine()).count(it => it.proposal.pitch.title == title) == 2
  })
}

test "an invisible title that the first release saved can be opened, rated and accepted"
    with scenarios, test_tabs {
  play_on(old_data, () => {
    tab = signed_in("admin").open_tab("/review")
    tab.click(css("tr:last-child .row-link"))
    tab.click("4 · Good")
    tab.click("Save rating")
    tab.click("Accept")
    tab.click("Accept it")
    tab.click("Review")
    expect tab.texts(css("tbody td"))[1..6] == ["bo", "A", "4.0", "4", "Accepted"]
  })
}

test "a speaker can edit their abstract and leave such an old title as it is" with scenarios {
  play_on(old_data, () => {
    since = checkpoint()
    anonymous().send(Server.reset.send_link("bo@example.com"))
    anonymous().send(Server.reset.set_password(mailed_code("bo", since), "a-password"))
    bo = signed_in("bo")
    saved = copy bo.send(Server.proposals.mine())[0].proposal
    change_to(bo, saved.id, Pitch { ..saved.pitch, abstract: "It finds bugs." })
    expect change_to(bo, saved.id, Pitch { ..saved.pitch, title: "\u{ad}" }) fails e
      and e.message == advice
  })
}

table Piece      | text: Str          | is_enough: Bool {
  direction_mark | "\u{200e}"         | false
  soft_hyphen    | "\u{ad}"           | false
  hangul_filler  | "\u{3164}"         | false
  jamo_fillers   | "\u{115f}\u{1160}" | false
  narrow_filler  | "\u{ffa0}"         | false
  tag_letter     | "\u{e0041}"        | false
  blank_braille  | "\u{2800}"         | false
  lone_accent    | "\u{301}"          | false
  punctuation    | "_ ?"              | false
  emoji          | "🎤"               | false
  latin_letter   | "é"                | true
  hangul_letter  | "한"               | true
  rare_ideograph | "\u{20000}"        | true
  arabic_digit   | "\u{664}"          | true
}

test "a title is saved exactly when some part of it is a letter or a digit that shows" (
  drawn: [[Piece; 2]; 10],
) with scenarios {
  play(() => {
    (ann, web) = (joined("ann"), add_topic(signed_in("admin"), "Web", 1))
    id = propose(ann, web, "Forms")
    for pieces in Piece.all.map(it => [it, it]) + drawn {
      title: Text = "{pieces[0].text}{pieces[1].text}"
      if pieces.any(it => it.is_enough) {
        take_back(ann, propose(ann, web, title))
        change_to(ann, id, pitch(web, title))
      } else {
        expect propose(ann, web, title) fails e and e.message == advice
        expect change_to(ann, id, pitch(web, title)) fails e and e.message == advice
      }
    }
  })
}
