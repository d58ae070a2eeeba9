// Which proposals are suggested.
import test_tabs { css }
import server/scenarios { TestClient }
import ./account { joined, signed_in }
import ./helpers { add_topic, deciding, drafting_of, propose, rating }
import ./main { play }
import ./outlook { Outlook }
import ./paper_call { Idea, PaperCall }
import ./people { invited }
import ./review
import ./rows { Score }
import ./scenes { OneOfThree, TwoTopics }

// Oldest first.
fn outlooks_for(chair: TestClient) -> List<Outlook> {
  chair.send(Server.review.list()).sorted_by(it => it.id[..]).map(it => it.outlook)
}

test "a speaker's good proposal on a full topic doesn't get their poor one suggested"
    with scenarios, test_tabs {
  is_drafted = each(false, true)
  play(() => {
    call = TwoTopics()
    TwoTopics { chair, ann, bo, a, b } = call
    forms = propose(ann, a, "Forms")
    chair.send(if is_drafted { drafting_of(chair, forms) } else { deciding(ann, forms, :accepted) })
    call.add_rated(joined("cy"), b, "Joins", [4])
    call.add_rated(bo, b, "Graphs", [1])
    call.add_rated(bo, a, "Fonts", [5])
    fixed = if is_drafted { Outlook.drafted } else { :accepted }
    expect outlooks_for(chair) == [fixed, :suggested, :fits, :topic_full]

    tab = chair.open_tab("/program")
    expect tab.texts(css(".talks a")) == ["Forms", "Joins"]
    tab.click("Draft the suggested talks")
    expect outlooks_for(chair) == [fixed, :drafted, :topic_full, :topic_full]
  })
}

test "nor does one that loses its place to an older proposal with the same rating" with scenarios {
  play(() => {
    call = TwoTopics()
    TwoTopics { chair, ann, bo, a, b } = call
    call.add_rated(ann, a, "Forms", [5])
    call.add_rated(joined("cy"), b, "Joins", [4])
    call.add_rated(bo, b, "Graphs", [1])
    call.add_rated(bo, a, "Fonts", [5])
    expect outlooks_for(chair) == [:suggested, :suggested, :fits, :fits]
  })
}

test "a fuller program beats a better rated one, and an unrated proposal counts as 3"
    with scenarios {
  play(() => {
    call = TwoTopics()
    TwoTopics { chair, ann, bo, a, b } = call
    call.add_rated(ann, a, "Forms", [5])
    call.add_rated(ann, b, "Joins", [1])
    call.add_rated(bo, a, "Fonts", [1])
    expect outlooks_for(chair) == [:wasteful, :suggested, :suggested]

    _ = propose(joined("cy"), b, "Graphs")
    expect outlooks_for(chair) == [:suggested, :fits, :fits, :suggested]
  })
}

// ## Against trying every program

type OneOfFour = Int where 0 <= it < 4
data Drawn { speaker: OneOfFour, topic: OneOfThree, scores: [Score?; 3] }

// The positions of the suggested ones.
fn suggested_in(outlooks: [Outlook]) -> List<Size> {
  List.filled_by(outlooks.size, at => Size(at)).filter(at => outlooks[at] is :suggested)
}

test "every chair is suggested a best program, however three of them have rated" (drawn: [Drawn; 8])
    with scenarios {
  set_time_limit(5m)
  play(() => {
    chairs = [signed_in("admin"), invited("pat", :chair).0, invited("quinn", :chair).0]
    speakers = ["ann", "bo", "cy", "di"].map(name => joined(name))
    topics = [
      add_topic(chairs[0], "A", 1),
      add_topic(chairs[0], "B", 1),
      add_topic(chairs[0], "C", 2),
    ]
    var paper = PaperCall { wanted: [1, 1, 2] }
    for Drawn { speaker, topic, scores } in drawn {
      if paper.why_not_submit(Idea { speaker, topic }) is not none { continue }
      id = propose(speakers[speaker], topics[topic], "An idea")
      paper.ideas.push(Idea { id, speaker, topic })
      for at, chair in chairs {
        score = scores[at] else continue
        _ = chair.send(rating(chair, id, score))
        paper.scores.get_or_insert(id, []).push(score)
      }

      seen = chairs.map(chair => outlooks_for(chair))
      expect seen.all(it => it == seen[0])
      paper.check_suggestion(suggested_in(seen[0]))
    }
  })
}
