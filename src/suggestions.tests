// Which proposals are suggested.
import test_tabs { css }
import server/scenarios { TestClient }
import ./account { joined, signed_in }
import ./decisions { deciding }
import ./drafting { drafting_of }
import ./forecast { Outlook }
import ./main { play }
import ./proposals { propose }
import ./ratings { rating }
import ./review
import ./rows { Score }
import ./topics { add_topic }

// Topics A and B each want one talk.
data RatedCall { chair: TestClient, a: Text, b: Text }

fn RatedCall.new() -> RatedCall {
  chair = signed_in("admin")
  RatedCall { a: add_topic(chair, "A", 1), b: add_topic(chair, "B", 1), chair }
}

fn RatedCall.add(self, speaker: TestClient, topic_id: Str, title: Str, score: Score) {
  _ = @chair.send(rating(@chair, propose(speaker, topic_id, title), score))
}

// Oldest first.
fn RatedCall.outlooks(self) -> List<Outlook> {
  @chair.send(Server.review.list()).sorted_by(it => it.id[..]).map(it => it.outlook)
}

test "a speaker's good proposal on a full topic doesn't get their poor one suggested"
    with scenarios, test_tabs {
  is_drafted = each(false, true)
  play(() => {
    (call, ann, bo) = (RatedCall(), joined("ann"), joined("bo"))
    forms = propose(ann, call.a, "Forms")
    call.chair.send(
      if is_drafted { drafting_of(call.chair, forms) } else { deciding(ann, forms, :accepted) }
    )
    call.add(joined("cy"), call.b, "Joins", 4)
    call.add(bo, call.b, "Graphs", 1)
    call.add(bo, call.a, "Fonts", 5)
    fixed = if is_drafted { Outlook.drafted } else { :accepted }
    expect call.outlooks() == [fixed, :suggested, :fits, :topic_full]

    tab = call.chair.open_tab("/program")
    expect tab.texts(css(".talks a")) == ["Forms", "Joins"]
    tab.click("Draft the suggested talks")
    expect call.outlooks() == [fixed, :drafted, :topic_full, :topic_full]
  })
}

test "nor does one that loses its place to an older proposal with the same rating" with scenarios {
  play(() => {
    (call, bo) = (RatedCall(), joined("bo"))
    call.add(joined("ann"), call.a, "Forms", 5)
    call.add(joined("cy"), call.b, "Joins", 4)
    call.add(bo, call.b, "Graphs", 1)
    call.add(bo, call.a, "Fonts", 5)
    expect call.outlooks() == [:suggested, :suggested, :fits, :fits]
  })
}

test "a fuller program beats a better rated one, and an unrated proposal counts as 3"
    with scenarios {
  play(() => {
    (call, ann) = (RatedCall(), joined("ann"))
    call.add(ann, call.a, "Forms", 5)
    call.add(ann, call.b, "Joins", 1)
    call.add(joined("bo"), call.a, "Fonts", 1)
    expect call.outlooks() == [:wasteful, :suggested, :suggested]

    _ = propose(joined("cy"), call.b, "Graphs")
    expect call.outlooks() == [:suggested, :fits, :fits, :suggested]
  })
}
