import calls { ExportCall }
import tasks
import server/scenarios { TestClient, kill, start }
import ./account { joined, signed_in }
import ./helpers { add_topic, change_to, deciding, pitch, propose, take_back }
import ./main { play }
import ./people { invited }
import ./proposals
import ./board

test "two chairs acting at once can't accept two talks from one speaker" with scenarios {
  play(() => {
    simulate(only: [], () => {
      (chairs, ann) = ([signed_in("admin"), invited("cy", :chair).0], joined("ann"))
      topics = [add_topic(chairs[0], "Web", 2), add_topic(chairs[0], "Data", 2)]
      accepts = topics.map(topic => deciding(ann, propose(ann, topic, "An idea"), :accepted))
      replies = tasks.map_index(2, i => chairs[i].post_call(accepts[i]))
      expect replies.count(reply => reply.contains("ann already has an accepted talk")) == 1
      expect ann.send(Server.proposals.mine()).count(it => it.proposal.status is :accepted) == 1
    })
  })
}

test "two chairs acting at once can't both fill a topic's last opening" with scenarios {
  play(() => {
    simulate(only: [], () => {
      chairs = [signed_in("admin"), invited("cy", :chair).0]
      web = add_topic(chairs[0], "Web", 1)
      accepts = [joined("ann"), joined("bo")].map(
        it => deciding(it, propose(it, web, "An idea"), :accepted)
      )
      replies = tasks.map_index(2, i => chairs[i].post_call(accepts[i]))
      expect replies.count(reply => reply.contains("Web is full")) == 1
      expect chairs[0].send(Server.board.show()).totals.accepted == 1
    })
  })
}

test "an acceptance lasts through a restart, and undoing it frees the speaker" with scenarios {
  play(() => {
    (chair, ann) = (signed_in("admin"), joined("ann"))
    web = add_topic(chair, "Web", 2)
    (first, second) = (propose(ann, web, "Forms"), propose(ann, web, "Fonts"))
    chair.send(deciding(ann, first, :accepted))
    kill()
    start([])
    expect chair.send(deciding(ann, second, :accepted)) fails e and e.message.contains("only one")
    expect propose(ann, web, "Frames") fails e and e.message.contains("only one")
    chair.send(deciding(ann, first, :pending))
    chair.send(deciding(ann, second, :accepted))
  })
}

test "a chair can't accept words that they haven't seen, or a withdrawn proposal" with scenarios {
  play(() => {
    (chair, ann) = (signed_in("admin"), joined("ann"))
    web = add_topic(chair, "Web", 1)
    id = propose(ann, web, "Forms")
    stale = deciding(ann, id, :accepted)
    change_to(ann, id, pitch(web, "Buy my book"))
    expect chair.send(stale) fails e and e.code == "changed_elsewhere"
    take_back(ann, id)
    expect chair.send(stale) fails e and e.message == "That proposal has been withdrawn."
  })
}

test "a speaker can't decide, or edit what's been decided" with scenarios {
  play(() => {
    (chair, ann) = (signed_in("admin"), joined("ann"))
    web = add_topic(chair, "Web", 1)
    id = propose(ann, web, "Forms")
    expect ann.send(deciding(ann, id, :accepted)) fails e and e.kind is :forbidden
    chair.send(deciding(ann, id, each(:accepted, :declined)))
    expect change_to(ann, id, pitch(web, "Fonts")) fails e and e.message.contains("have decided")
  })
}

test "accepting a declined proposal needs a warning too, if it leaves a gap" with scenarios {
  play(() => {
    (chair, ann, bo) = (signed_in("admin"), joined("ann"), joined("bo"))
    (web, data) = (add_topic(chair, "Web", 1), add_topic(chair, "Data", 1))
    (forms, _) = (propose(ann, web, "Forms"), propose(ann, data, "Joins"))
    _ = propose(bo, web, "Fonts")
    chair.send(deciding(ann, forms, :declined))
    expect chair.send(deciding(ann, forms, :accepted)) fails e and e.message.contains("leave a gap")
    expect chair.send(Server.board.show()).totals.fillable == 2

    chair.send(deciding(ann, forms, :accepted, was_warned: true))
    expect chair.send(Server.board.show()).totals.fillable == 1
  })
}
