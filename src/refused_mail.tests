// What becomes of a notice that the relay refuses.
import calls { Seen }
import server/scenarios { checkpoint, kill, start, wait }
import ./account { joined, signed_in }
import ./announcing
import ./decisions { deciding }
import ./drafting { drafting_of }
import ./main { play_beside }
import ./proposals { propose }
import ./refusing_relay { Refusal, Relay, restart_on_refusing_relay }
import ./topics { add_topic }

with Relay = refusing_relay.empty_mailroom()

fn play(scene: fn()) { play_beside(refusing_relay.serve, scene) }

test "an announcement's mail outlasts two days at the relay's sending limit, and a restart"
    with scenarios {
  play(() => {
    (chair, names) = (signed_in("admin"), ["ann", "bo", "cy", "di", "ed"])
    a = add_topic(chair, "A", 3)
    ids = names.map(name => propose(joined(name), a, "An idea"))
    for id in ids[..3] { chair.send(drafting_of(chair, id)) }
    restart_on_refusing_relay()
    Relay.refuse(Refusal { reply: "550 Daily sending limit reached" })
    chair.send(
      Server.announcing.announce(Seen.of(chair.send(Server.announcing.preview(true)).plan))
    )
    wait(1h)
    restart_on_refusing_relay()
    wait(47h)
    expect names.map(name => Relay.delivered(name)) == [0, 0, 0, 0, 0]

    Relay.recover()
    wait(1h)
    expect names.map(name => Relay.delivered(name)) == [1, 1, 1, 1, 1]
  })
}

// A chair accepts Bo's talk and then Ann's, while Bo's mailbox is full.
fn accept_with_full_mailbox() {
  (chair, ann, bo) = (signed_in("admin"), joined("ann"), joined("bo"))
  a = add_topic(chair, "A", 2)
  (forms, fonts) = (propose(ann, a, "Forms"), propose(bo, a, "Fonts"))
  restart_on_refusing_relay()
  Relay.refuse(Refusal { reply: "552 5.2.2 Mailbox full", prefix: "bo@" })
  chair.send(deciding(bo, fonts, :accepted))
  wait(1s)
  chair.send(deciding(ann, forms, :accepted))
  wait(1s)
  expect (Relay.delivered("ann"), Relay.delivered("bo")) == (1, 0)
}

test "a full mailbox holds up nobody else's mail, and gets its own once it's emptied"
    with scenarios {
  play(() => {
    accept_with_full_mailbox()
    wait(70h, jumps: 500)
    Relay.recover()
    wait(1h)
    expect (Relay.delivered("ann"), Relay.delivered("bo")) == (1, 1)
  })
}

test "a mail is given up only after three days, and the log says whose it was" with scenarios {
  play(() => {
    accept_with_full_mailbox()
    since = checkpoint()
    wait(72h, jumps: 500)
    expect not since.was_logged("gave up")
    wait(24h, jumps: 200)
    expect since.log_lines().count(it => it.contains("gave up") and it.contains("bo@example.com"))
      == 1

    tries = Relay.refused_at().size
    wait(2h)
    expect Relay.refused_at().size == tries
  })
}
