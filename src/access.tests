import calls { Edit, Seen }
import server/access_test { Customer }
import server/request_search
import server/scenarios { anonymous, checkpoint }
import server/two_worlds
import ./account { joined, signed_in }
import ./decisions
import ./drafting
import ./helpers {
  add_topic, change_to, deciding, drafting_of, mails_to, pitch, propose, rating, take_back,
}
import ./main { play }
import ./people { id_of, invited }
import ./profiles { Profile }
import ./proposals { Pitch, Submission, Version }
import ./rows { Score, Status, TopicName }
import ./scenes { TwoTopics }
import ./topics
import ./review

// This fails if a user can see or change what's another's, or use what's only for chairs. It finds
// each export by itself, so only what's meant for everyone is listed.
test "each route keeps users apart" with scenarios {
  set_time_limit(5m)
  access_test.run(play, set_up_users, [
    :shared("/_calls/account/join"),
    :shared("/_calls/reset/*"),
    :shared_reply("/_calls/board/show"),
    :shared_input("/_calls/proposals/*", "topic_id"),
  ])
}

// The test above lets a `:shared` route send anything. This one plays a scene twice, changing only
// a secret, and fails if any route then sends an outsider something different.
test "only chairs can tell what a speaker's email address is" with scenarios {
  set_time_limit(5m)
  two_worlds.run(play, worlds => {
    (admin, (bo, _)) = (signed_in("admin"), invited("bo"))
    _ = worlds.secretly_either(
      owner: admin,
      outsiders: [bo, anonymous()],
      () => admin.post_call(Server.people.invite("Ann", "ann@example.com", :speaker)),
      () => admin.post_call(Server.people.invite("Ann", "amy@example.com", :speaker)),
    )
  })
}

test "other speakers and visitors can't tell what a proposal says" with scenarios {
  set_time_limit(5m)
  two_worlds.run(play, worlds => {
    (ann, bo, topic) = (joined("ann"), joined("bo"), add_topic(signed_in("admin"), "Testing", 2))
    _ = propose(bo, topic, "Mocks")
    _ = worlds.secretly_either(
      owner: ann,
      outsiders: [bo, anonymous()],
      () => ann.post_call(Server.proposals.submit(pitch(topic, "Fuzzing"))),
      () => ann.post_call(Server.proposals.submit(Pitch {
        topic_id: topic,
        title: "Proofs",
        abstract: "QED",
      })),
    )
  })
}

test "other speakers and visitors can't tell what an accepted or declined proposal says"
    with scenarios {
  set_time_limit(5m)
  status: Status = each(:accepted, :declined)
  two_worlds.run(play, worlds => {
    (chair, ann, bo) = (signed_in("admin"), joined("ann"), joined("bo"))
    topic = add_topic(chair, "Testing", 1)
    _ = propose(bo, topic, "Mocks")
    other_words = Pitch { topic_id: topic, title: "Proofs", abstract: "QED" }
    _ = worlds.secretly_either(
      owner: ann,
      outsiders: [bo, anonymous()],
      () => ann.post_call(Server.proposals.submit(pitch(topic, "Fuzzing"))),
      () => ann.post_call(Server.proposals.submit(other_words)),
    )
    id = copy ann.send(Server.proposals.mine())[0].proposal.id
    chair.send(deciding(ann, id, status))

    // These guesses are right in just one world, which their refusals mustn't show.
    guess = Submission { id, pitch: pitch(topic, "Fuzzing"), status }
    _ = bo.post_call(Server.proposals.withdraw(Seen.of(guess)))
    _ = bo.post_call(Server.proposals.reword(id, Edit.of(guess.pitch, other_words)))
    _ = bo.post_call(Server.decisions.decide(Seen.of(guess), status, false))
  })
}

test "other speakers and visitors can't tell a speaker's name or biography" with scenarios {
  set_time_limit(5m)
  status: Status = each(:pending, :accepted)
  two_worlds.run(play, worlds => {
    (chair, ann, bo) = (signed_in("admin"), joined("ann"), joined("bo"))
    topic = add_topic(chair, "Testing", 1)
    (id, _) = (propose(ann, topic, "Fuzzing"), propose(bo, topic, "Mocks"))
    chair.send(deciding(ann, id, status))
    blank = ann.send(Server.profiles.mine())
    one = Profile { name: "Ann Lee", biography: "I build forms." }
    other = Profile { name: "Annie", biography: "" }
    _ = worlds.secretly_either(
      owner: ann,
      outsiders: [bo, anonymous()],
      () => ann.post_call(Server.profiles.update(Edit.of(blank, one))),
      () => ann.post_call(Server.profiles.update(Edit.of(blank, other))),
    )
  })
}

test "a speaker can't tell how they were rated" with scenarios {
  set_time_limit(5m)
  two_worlds.run(play, worlds => {
    (chair, ann, bo) = (signed_in("admin"), joined("ann"), joined("bo"))
    topic = add_topic(chair, "Testing", 1)
    (id, _) = (propose(ann, topic, "Fuzzing"), propose(bo, topic, "Mocks"))
    _ = worlds.secretly_either(
      owner: chair,
      outsiders: [ann, bo, anonymous()],
      () => chair.post_call(rating(chair, id, 5, "Superb")),
      () => chair.post_call(rating(chair, id, 1, "Dull")),
    )
  })
}

type NextStep = nothing | submit | move | withdraw

test "speakers and visitors can't tell what's in the draft, whatever a speaker does next"
    with scenarios {
  set_time_limit(5m)
  next = each(NextStep.all)
  two_worlds.run(play, worlds => {
    TwoTopics { chair, ann, bo, a, b } = TwoTopics()
    (_, fonts, joins) = (propose(ann, a, "Forms"), propose(bo, a, "Fonts"), propose(bo, b, "Joins"))
    (call, since) = (drafting_of(chair, fonts, was_warned: true), checkpoint())
    _ = worlds.secretly(
      owner: chair,
      outsiders: [ann, copy bo, anonymous()],
      () => chair.post_call(call),
    )
    match next {
      :nothing => {}
      :submit => _ = propose(bo, a, "Frames")
      :move => change_to(bo, fonts, pitch(b, "Fonts"))
      :withdraw => take_back(bo, joins)
    }

    expect mails_to(["ann", "bo"], since) == [0, 0]
  })
}

// A rating may show in which talks are suggested, so each speaker has one proposal and room for it.
// Trying some of the writes gives Cy's a rival, so those are only tried with a 3, which ranks as no
// rating does.
test "a chair can't tell whether their own proposal was rated" with scenarios {
  set_time_limit(5m)
  score: Score = each(1, 3, 5)
  untried: List<Str> = if score == 3 {
    []
  } else {
    ["POST /_calls/decisions/decide", "POST /_calls/proposals/submit"]
  }

  two_worlds.run(play, except: untried, worlds => {
    (admin, (cy, _)) = (signed_in("admin"), invited("cy", :chair))
    topic = add_topic(admin, "Testing", 3)
    _ = propose(joined("ann"), topic, "Mocks")
    (own, _) = (propose(cy, topic, "Fuzzing"), propose(joined("bo"), topic, "Proofs"))
    call = rating(admin, own, score, "Frankly")
    _ = worlds.secretly(owner: admin, outsiders: [copy cy], () => admin.post_call(call))
    _ = cy.post_call(call)
    _ = cy.post_call(Server.drafting.add_suggested(Seen.of([Version { id: own, revision: 1 }])))
    _ = cy.post_call(Server.drafting.empty(Seen.of([own])))
  })
}

// This sends generated requests, and fails if one breaks a rule, panics or gets a 500.
test "no request breaks a rule" (seed: request_search.Seed) with scenarios {
  set_time_limit(5m)
  request_search.run(play, seed, set_up_search)
}

// The search only learns to remove a topic by seeing it done. It begins with a talk in the draft.
fn set_up_search(name: Str) -> Customer {
  admin = signed_in("admin")
  spare = add_topic(admin, "Spare", 1)
  listed = admin.send(Server.topics.list())
  admin.send(Server.topics.remove(Seen.of(listed.first_where(it => it.id == spare) else never)))
  customer = set_up_users(name)
  admin.send(
    drafting_of(
      admin,
      admin.send(Server.review.list()).last_where(it => it.speaker == name)?.id else never,
    )
  )
  customer
}

// List what a lower role may use after `except`, so that a route that's added later is refused too.
const only_for_admins = """
  /_calls/people/* except /_calls/people/list /_calls/people/invite /_calls/people/withdraw
  /_calls/people/set_disabled /_calls/people/email_of
  """

// This is called for each of two users, on one server. If the test can't make an export work, it
// prints a line to add here, and a release waits for that.
fn set_up_users(name: Str) -> Customer {
  (user, signed_out, admin) = (joined(name), joined("old-{name}"), signed_in("admin"))
  expect signed_out.post("/_calls/sign_out", "").status() == 204
  ((clerk, _), (leaver, leaver_id)) =
    (invited("clerk-{name}", :chair), invited("left-{name}", :chair))

  // Topics are public, so this one's name mustn't have the user's in it.
  topic_name = TopicName.of("Topic {admin.send(Server.topics.list()).size}") else never
  topic = add_topic(admin, topic_name, 2)
  _ = propose(leaver, topic, "A talk by left-{name}")
  _ = clerk.send(rating(clerk, propose(user, topic, "A talk by {name}"), 4))
  admin.send(Server.people.invite("Guest", "guest-{name}@example.com", :speaker))
  admin.send(Server.people.withdraw(id_of(admin, "guest-{name}")))
  Customer {
    people: [user],
    staff: [copy admin, copy clerk],  // They may see every user's data.
    staff_only: [
      "/_calls/people/*", "/_calls/conference/*", "/_calls/decisions/*", "/_calls/drafting/*",
      "/_calls/announcing/*", "/_calls/program/*", "/_calls/ratings/*", "/_calls/review/*",
      "/_calls/topics/*",
    ],
    refused: [(signed_out, "/_calls/profiles/mine"), (clerk, only_for_admins)],
    leavers: [(leaver, admin.new_call(Server.people.set_disabled(leaver_id, true)))],
  }
}
