// The calls that tests begin from. harbor_conf.tests has a larger, lifelike one.
import server/scenarios { TestClient }
import ./account { joined, signed_in }
import ./helpers { add_topic, deciding, drafting_of, propose, rating }
import ./people { invited }
import ./proposals
import ./rows { Score, Status, Wanted }

// A chair has added topic A and then B. Ann and Bo have joined, and nobody has proposed yet.
pub data TwoTopics { chair: TestClient, ann: TestClient, bo: TestClient, a: Text, b: Text }

// The admin is the chair.
pub fn TwoTopics.new(a_wants: Wanted = 1, b_wants: Wanted = 1) -> TwoTopics {
  TwoTopics.chaired_by(signed_in("admin"), a_wants, b_wants)
}

pub fn TwoTopics.chaired_by(chair: TestClient, a_wants: Wanted, b_wants: Wanted) -> TwoTopics {
  (a, b) = (add_topic(chair, "A", a_wants), add_topic(chair, "B", b_wants))
  TwoTopics { chair, ann: joined("ann"), bo: joined("bo"), a, b }
}

// The chair gives the proposal its first score, and a new chair gives each of the others.
pub fn TwoTopics.add_rated(
  self,
  speaker: TestClient,
  topic_id: Str,
  title: Str,
  scores: [Score],
) -> ignorable Text {
  id = propose(speaker, topic_id, title)
  for at, score in scores {
    rater = if at == 0 { copy @chair } else { @new_chair() }
    _ = rater.send(rating(rater, id, score))
  }

  id
}

fn TwoTopics.new_chair(self) -> TestClient {
  invited("chair-{@chair.send(Server.people.list()).size}", :chair).0
}

// Ann could speak on either topic, but Bo and Cy only on A.
pub fn fill_small_call() {
  TwoTopics { ann, bo, a, b, .. } = TwoTopics()
  _ = (propose(ann, a, "Forms"), propose(ann, b, "Joins"))
  _ = (propose(bo, a, "Fonts"), propose(joined("cy"), a, "Frames"))
}

// ## Drawn calls

pub type OneOfThree = Int where 0 <= it < 3

pub data DrawnProposal {
  speaker: OneOfThree,
  topic: OneOfThree,
  decision: Status?,
  is_drafted: Bool,
}

// Adds three topics and these proposals. Returns each one's id, or none if it couldn't be sent.
pub fn fill_drawn_call(
  chair: TestClient,
  speakers: [TestClient],
  drawn: [DrawnProposal],
) -> List<Text?> {
  topics = [add_topic(chair, "A", 1), add_topic(chair, "B", 1), add_topic(chair, "C", 2)]
  List.filled_by(drawn.size, at => {
    (one, speaker) = (drawn[at], speakers[drawn[at].speaker])
    if speaker.send(Server.proposals.why_not_submit()) is not none { return none }
    id = propose(speaker, topics[one.topic], "Idea {at}")

    // A step that's refused leaves the proposal as it was.
    _ = chair.post_call(deciding(speaker, id, one.decision else :pending))
    if one.is_drafted { _ = chair.post_call(drafting_of(chair, id)) }
    some(id)
  })
}
