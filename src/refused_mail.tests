// What becomes of a notice that the relay refuses.
import calls { Seen }
import server/scenarios { checkpoint, kill, wait }
import ./account { joined, signed_in }
import ./announcing
import ./helpers { add_topic, deciding, drafting_of, propose, take_back }
import ./main { play_beside }
import ./refusing_relay {
  Refusal, Relay, Stage, restart_on_refusing_relay, start_on_refusing_relay,
}

with Relay = refusing_relay.empty_mailroom()

fn play_with_relay(scene: fn()) { play_beside(refusing_relay.serve, scene) }

test "an announcement's mail outlasts two days at the relay's sending limit, and a restart"
    with scenarios {
  play_with_relay(() => {
    (chair, names) = (signed_in("admin"), ["ann", "bo", "cy", "di", "ed"])
    a = add_topic(chair, "A", 3)
    ids = names.map(name => propose(joined(name), a, "An idea"))
    for id in ids[..3] { chair.send(drafting_of(chair, id)) }
    restart_on_refusing_relay()
    Relay.refuse(Refusal { reply: "550 Daily sending limit reached" })
    chair.send(
      Server.announcing.announce(Seen.of(chair.send(Server.announcing.preview(true)).plan))
    )
    wait(1h)
    restart_on_refusing_relay()
    wait(47h)
    expect names.map(name => Relay.delivered(name)) == [0, 0, 0, 0, 0]

    Relay.recover()
    wait(1h)
    expect names.map(name => Relay.delivered(name)) == [1, 1, 1, 1, 1]
  })
}

// A chair accepts Bo's talk and then Ann's, while Bo's mailbox is full.
fn accept_with_full_mailbox() {
  (chair, ann, bo) = (signed_in("admin"), joined("ann"), joined("bo"))
  a = add_topic(chair, "A", 2)
  (forms, fonts) = (propose(ann, a, "Forms"), propose(bo, a, "Fonts"))
  restart_on_refusing_relay()
  Relay.refuse(Refusal { reply: "552 5.2.2 Mailbox full", prefix: "bo@" })
  chair.send(deciding(bo, fonts, :accepted))
  wait(1s)
  chair.send(deciding(ann, forms, :accepted))
  wait(1s)
  expect (Relay.delivered("ann"), Relay.delivered("bo")) == (1, 0)
}

test "a full mailbox holds up nobody else's mail, and gets its own once it's emptied"
    with scenarios {
  play_with_relay(() => {
    accept_with_full_mailbox()
    wait(70h, jumps: 500)
    Relay.recover()
    wait(1h)
    expect (Relay.delivered("ann"), Relay.delivered("bo")) == (1, 1)
  })
}

test "a mail is given up only after three days, and the log says whose it was" with scenarios {
  set_time_limit(2m)
  play_with_relay(() => {
    accept_with_full_mailbox()
    since = checkpoint()

    // A try that's due waits for the clock's next jump, so these are a minute each.
    wait(72h, jumps: 72 * 60)
    expect not since.was_logged("gave up")
    wait(24h, jumps: 24 * 60)
    expect since.log_lines().count(it => it.contains("gave up") and it.contains("bo@example.com"))
      == 1

    wait(2h)
    expect Relay.refused_at().size == 500
  })
}

// ## Any refusal

type Code = Int where 400 <= it <= 559
type Digit = Int where 0 <= it <= 7
type UnderThreeDays = Int where 1 <= it < 72
type News = decided | undone | withdrawn

data Trouble {
  code: Code,
  detail: (Digit, Digit)?,  // as in 5.2.2
  stage: Stage,
  news: News,
  hours: UnderThreeDays,
  restarts: Bool,
}

test "whatever the refusal, a mail is tried hourly, holds up no other, and arrives once it ends" (
  trouble: Trouble,
) with scenarios {
  set_time_limit(5m)
  play_with_relay(() => outlast(trouble))
}

test "the same goes for the refusals that relays often give" with scenarios {
  set_time_limit(5m)
  (code, detail): (Code, (Digit, Digit)) =
    each((421, (7, 0)), (452, (2, 2)), (530, (7, 0)), (550, (1, 1)), (554, (7, 1)))
  news: News = each(:decided, :undone, :withdrawn)
  play_with_relay(() => outlast(Trouble {
    code,
    detail,
    stage: :recipient,
    news,
    hours: 3,
    restarts: true,
  }))
}

fn outlast(trouble: Trouble) {
  Trouble { code, detail, stage, news, hours, restarts } = trouble
  (chair, ann, bo) = (signed_in("admin"), joined("ann"), joined("bo"))
  a = add_topic(chair, "A", 2)
  (forms, fonts) = (propose(ann, a, "Forms"), propose(bo, a, "Fonts"))
  if news is not :decided { chair.send(deciding(bo, fonts, :accepted)) }
  wait(1m)  // for that mail

  restart_on_refusing_relay()
  (reader, began) = (if news is :withdrawn { "admin" } else { "bo" }, Clock.now())
  status = detail.map(((subject, case)) => "{code / 100}.{subject}.{case} ") else ""
  Relay.refuse(Refusal { reply: "{code} {status}No", stage, prefix: "{reader}@" })
  match news {
    :decided => chair.send(deciding(bo, fonts, :accepted))
    :undone => chair.send(deciding(bo, fonts, :pending))
    :withdrawn => take_back(bo, fonts)
  }

  wait(1s)
  if stage is :recipient | :message {
    chair.send(deciding(ann, forms, :declined))
    wait(1s)
    expect Relay.delivered("ann") == 1
  }

  for hour in 0..hours {
    if restarts and hour == hours / 2 { restart_on_refusing_relay() }
    wait(1h, jumps: 6)
  }

  times = [began] + Relay.refused_at() + [Clock.now()]
  for at in 1..times.size { expect times[at] - times[at - 1] <= 1h }
  expect Relay.delivered(reader) == 0

  Relay.recover()
  wait(1h, jumps: 6)
  expect Relay.delivered(reader) == 1
}

test "days for which the server is stopped don't use up a refused mail's time" with scenarios {
  play_with_relay(() => {
    accept_with_full_mailbox()
    kill()
    wait(120h)
    start_on_refusing_relay()
    wait(70h, jumps: 500)
    Relay.recover()
    wait(1h)
    expect Relay.delivered("bo") == 1
  })
}
