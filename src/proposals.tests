import tasks
import server/scenarios { TestClient, anonymous, wait }
import ./account { joined, signed_in }
import ./conference { set_deadline }
import ./main { play }
import ./topics { add_topic }

pub fn pitch(topic_id: Str, title: Str) -> Pitch {
  Pitch { topic_id, title: Title.of(title) else never, abstract: "What I learned the hard way." }
}

pub fn propose(speaker: TestClient, topic_id: Str, title: Str) -> Text {
  speaker.send(Server.proposals.submit(pitch(topic_id, title)))
}

pub fn change_to(speaker: TestClient, id: Str, new_pitch: Pitch) {
  saved = speaker.send(Server.proposals.one(id))
  _ = speaker.send(Server.proposals.reword(id, Edit.of(saved.pitch, new_pitch)))
}

pub fn take_back(speaker: TestClient, id: Str) {
  speaker.send(Server.proposals.withdraw(Seen.of(speaker.send(Server.proposals.one(id)))))
}

test "of five proposals sent at once three are kept, and withdrawing frees a place" with scenarios {
  play(() => {
    (ann, topic) = (joined("ann"), add_topic(signed_in("admin"), "Testing", 1))
    replies =
      tasks.map_index(5, i => ann.post_call(Server.proposals.submit(pitch(topic, "Idea {i}"))))
    expect replies.count(reply => reply.contains("already have three")) == 2
    kept = ann.send(Server.proposals.mine())
    expect kept.size == 3

    take_back(ann, kept[0].id)
    _ = propose(ann, topic, "A better idea")
  })
}

test "nobody else can open, reword or withdraw a proposal as their own" with scenarios {
  play(() => {
    (ann, topic) = (joined("ann"), add_topic(signed_in("admin"), "Testing", 1))
    saved = ann.send(Server.proposals.one(propose(ann, topic, "Fuzzing")))
    change = Edit.of(saved.pitch, pitch(topic, "Mine now"))
    for other in [joined("bo"), signed_in("admin")] {
      expect other.send(Server.proposals.mine()).is_empty()
      expect other.send(Server.proposals.one(saved.id)) fails e and e.kind is :not_found
      expect other.send(Server.proposals.reword(saved.id, change)) fails e and e.kind is :not_found
      expect other.send(Server.proposals.withdraw(Seen.of(saved))) fails e and e.kind is :not_found
    }

    expect anonymous().send(Server.proposals.one(saved.id)) fails e and e.kind is :signed_out
  })
}

test "a proposal needs a topic that wants talks" with scenarios {
  play(() => {
    (ann, chair) = (joined("ann"), signed_in("admin"))
    id = propose(ann, add_topic(chair, "Testing", 1), "Fuzzing")
    for topic in [add_topic(chair, "Retired", 0), "unknown"] {
      expect propose(ann, topic, "Fuzzing") fails e and e.message.contains("isn't in the call")
      expect change_to(ann, id, pitch(topic, "Fuzzing")) fails e
        and e.message.contains("isn't in the call")
    }
  })
}

test "after the deadline a speaker can only withdraw" with scenarios {
  play(() => {
    (ann, chair) = (joined("ann"), signed_in("admin"))
    topic = add_topic(chair, "Testing", 1)
    set_deadline(chair, Clock.now() + 1m)
    id = propose(ann, topic, "Fuzzing")
    wait(1m)
    expect propose(ann, topic, "Late") fails e and e.message.contains("deadline has passed")
    expect change_to(ann, id, pitch(topic, "Late")) fails e
      and e.message.contains("deadline has passed")
    take_back(ann, id)
  })
}
