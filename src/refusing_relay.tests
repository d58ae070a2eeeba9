// A mail relay that can refuse mail in any words, at any stage, or for just some addresses. The one
// that scenes usually have can only refuse everyone, with a bare code.
import net
import streams
import tasks
import server/scenarios { kill, start }

pub type Stage = greeting | sender | recipient | message

// It's for the addresses that begin with `prefix`. Before the recipient is named, it's for all.
pub data Refusal { reply: Text, stage: Stage = :recipient, prefix: Text = "" }

pub shared port Relay = Mailroom { refuse, recover, answer, refused_at, delivered }

pub type Mailroom {
  refusal: Refusal? = none,
  refused: List<Moment> = [],
  taken: List<Text> = [],  // each mail's address
}

pub fn empty_mailroom() -> Mailroom { Mailroom {} }

pub fn Mailroom.refuse(edit self, refusal: Refusal) { @refusal = refusal }
pub fn Mailroom.recover(edit self) { @refusal = none }
pub fn Mailroom.refused_at(self) -> List<Moment> { @refused }

pub fn Mailroom.delivered(self, name: Str) -> Int {
  @taken.count(address => address == "{name}@example.com")
}

pub fn Mailroom.answer(edit self, stage: Stage, address: Str, now: Moment) -> Text {
  if @refusal is some(refusal)
      and refusal.stage == stage
      and (stage is :greeting | :sender or address.starts_with(refusal.prefix)) {
    @refused.push(now)
    return refusal.reply
  }

  if stage is :message { @taken.push(address) }
  if stage is :greeting { "220 ready" } else { "250 ok" }
}

const relay_port = 2525

// People join through the usual relay, and then this moves the server over.
pub fn restart_on_refusing_relay() {
  kill()
  start_on_refusing_relay()
}

pub fn start_on_refusing_relay() { start(["SMTP=127.0.0.1:{relay_port}"]) }

pub fn serve() {
  listener = net.listen("127.0.0.1", relay_port) catch _ { panic("the relay's port is free") }
  tasks.workers(() => listener.next_client(), client => talk_to(client) catch _ {})
}

fn talk_to(client: net.Conn) {
  var lines = streams.LineReader.new_fail_fast(max_line_bytes: 1_000), address = ""
  client.add("{Relay.answer(:greeting, address, Clock.now())}\r\n")
  while client.next_line(edit lines) {
    command: Text = lines.line().utf8_lossy()
    if command.starts_with("QUIT") { return client.add("221 bye\r\n") }

    var reply = "250 ok"
    if command.starts_with("MAIL") {
      reply = Relay.answer(:sender, address, Clock.now())
    } else if command.strip_prefix("RCPT TO:<") is some(rest) {
      address = rest.cut('>').0
      reply = Relay.answer(:recipient, address, Clock.now())
    } else if command.starts_with("DATA") {
      client.add("354 go on\r\n")
      while client.next_line(edit lines) and lines.line() != "." {}
      reply = Relay.answer(:message, address, Clock.now())
    }

    client.add("{reply}\r\n")
  }
}
