// These tests talk to a scripted relay on a simulated network.
import codec
import fake_net
import system { FakeEnv }
import test_peers { Step, with_peers }
import ./test_helpers/fake_relay { ReplyCode }
import ./password
import ./test_helpers/samples { address }

with fake_net

fn test_login() -> Login {
  var env = FakeEnv {}
  env.vars["RELAY_PASSWORD"] = "hunter2"
  secret = with Env = edit env { password.from_environment() else panic("it's set") }
  Login { user: "ops", password: secret }
}

fn test_settings(encryption: Encryption, signs_in: Bool) -> Settings {
  Settings {
    peer: settings.parse_peer("relay.test:587") else panic("that's a host and a port"),
    sender: address("timing@net.test"),
    encryption,
    login: if signs_in { test_login() } else { none },
  }
}

const connecting = "(connecting)"  // This stands for a line, to which the greeting is the reply.

// How a relay answers on a good day, by the start of each line. "." ends the message.
const usual_replies: [(Str, Str)] = [
  (connecting, "220 relay.test"),
  ("EHLO", "250-relay.test\r\n250-AUTH PLAIN\r\n250 STARTTLS"),
  ("AUTH", "235 welcome"),
  ("STARTTLS", "220 go ahead"),
  ("MAIL", "250 ok"),
  ("RCPT", "250 ok"),
  ("DATA", "354 go ahead"),
  (".", "250 queued"),
]

fn reply_to(line: Str, changes: [(Str, Str)]) -> List<Step> {
  for (start, reply) in changes {
    if not line.starts_with(start) { continue }
    if reply == "hang up" { return [Step { action: :close }] }
    if reply == "stall" { return [] }
    return [test_peers.send(1, "{reply}\r\n")]
  }

  for (start, reply) in usual_replies {
    if line.starts_with(start) { return [test_peers.send(1, "{reply}\r\n")] }
  }

  []
}

data Exchange { offer: Relay.offer, transmit: Relay.transmit?, heard: List<Text> = [] }

// Sends a message to two contacts, through a relay that gives these replies in place of its own.
fn exchange(
  changes: [(Str, Str)],
  encryption: Encryption = :starttls,
  signs_in: Bool = false,
) -> Exchange {
  var heard = List<Text>()
  run = with_peers(
    1h,
    [test_peers.Server { port: 587 }],
    [],
    (event, edit received) => {
      if event.kind is :opened { return reply_to(connecting, changes) }
      var steps = List<Step>()
      while test_peers.read_line(edit received) is some(bytes) {
        line = bytes.trim().utf8_lossy()
        steps.append(reply_to(line, changes))
        heard.push(line)
      }

      steps
    },
    () => with Relay = SmtpRelay.new(test_settings(encryption, signs_in)) {
      offer = Relay.offer([address("ann@alder.test"), address("al@alder.test")])
      transmit = if offer is :ready(_) { some(Relay.transmit("hello\r\n")) } else { none }
      Exchange { offer, transmit }
    },
  )

  Exchange { ..run.result else panic("the exchange ends"), heard }
}

test "a message goes to each contact, after STARTTLS" {
  expect exchange([]) == Exchange {
    offer: :ready([]),
    transmit: :accepted,
    heard: [
      "EHLO net.test",
      "STARTTLS",
      "EHLO net.test",
      "MAIL FROM:<timing@net.test>",
      "RCPT TO:<ann@alder.test>",
      "RCPT TO:<al@alder.test>",
      "DATA",
      "hello",
      ".",
      "QUIT",
    ],
  }
}

test "STARTTLS is skipped only when asked" {
  without_tls: [(Str, Str)] = [("EHLO", "250 relay.test")]
  expect exchange(without_tls).offer == :unavailable("the relay doesn't offer STARTTLS")

  expect exchange(without_tls, each(:off, :implicit)).transmit == :accepted
}

test "one refused contact doesn't stop the others" {
  result = exchange([("RCPT TO:<al@", "550 no such user")])
  expect result.offer == :ready([Rejection { index: 1, why: "the relay said 550 no such user" }])
  expect result.transmit == :accepted
}

test "the right contact is refused, also by a relay that takes commands in batches" {
  greeting: Str = each("250 relay.test", "250-relay.test\r\n250 PIPELINING")
  (index, contact) = each((0, "RCPT TO:<ann@"), (1, "RCPT TO:<al@"))
  reply: Str = each("550 no such user", "450 mailbox busy")
  result = exchange([("EHLO", greeting), (contact, reply)], :off)
  expect result.offer == :ready([Rejection { index, why: "the relay said {reply}" }])
  expect result.transmit == :accepted
}

test "a contact whom the relay had no room for isn't taken as accepted" {
  result = exchange([("RCPT TO:<al@", each("452 4.5.3 too many", "552 5.5.3 too many"))])
  expect result.offer is :ready([Rejection { index: 1, .. }]) and result.transmit == :accepted
}

test "a refusal of the message is told from a relay that's out of service" {
  why = "the relay said 451 later"
  expect exchange([(each("MAIL", "DATA"), "451 later")]).offer == :refused(why, [])
  expect exchange([("RCPT", "451 later")]).offer
    == :refused(why, [Rejection { index: 0, why }, Rejection { index: 1, why }])
  expect exchange([("EHLO", "421 closing")]).offer == :unavailable("the relay said 421 closing")
}

test "silence at any command before the text is a stall" {
  command: Str = each("EHLO", "STARTTLS", "AUTH", "MAIL", "RCPT", "DATA")
  expect exchange([(command, "stall")], signs_in: true).offer
    == :cut_short(:stalled("the peer timed out", []))
}

test "a relay that never greets is out of service" {
  expect exchange([(connecting, each("stall", "220-relay.test"))]).offer
    is :cut_short(:unavailable(_))
}

test "a handshake that times out is a stall only if the relay has greeted" {
  Tls.connect.answer_next(:timed_out)
  expect exchange([], :starttls).offer is :stalled(_, [])

  Tls.connect.answer_next(:timed_out)
  expect exchange([], :implicit).offer is :unavailable(_)

  Tls.connect.answer_next(:refused(:peer))
  expect exchange([], :starttls).offer is :unavailable(_)
}

test "a contact's refusal is kept if the message is then given up" {
  unknown = Rejection { index: 0, why: "the relay said 550 no such user" }
  later: (Str, Str) = each(("DATA", "451 later"), ("RCPT TO:<al@", "hang up"))
  expect exchange([("RCPT TO:<ann@", "550 no such user"), later]).offer is :refused(_, rejections)
    and rejections == [unknown]
  expect exchange([("RCPT TO:<ann@", "550 no such user"), (later.0, "stall")]).offer
    == :cut_short(:stalled("the peer timed out", [unknown]))
}

test "only a clear refusal of the text means that it wasn't sent" {
  refusal: Str = each("554 spam", "451 try later", "421 closing")
  expect exchange([(".", refusal)]).transmit == :refused("the relay said {refusal}")
  expect exchange([(".", each("hang up", "what?", "299 odd"))]).transmit is some(:unanswered)
  expect exchange([(".", "stall")]).transmit is some(:cut_short(:unanswered))
}

test "the password is sent after STARTTLS" {
  result = exchange([], signs_in: true)
  credentials = codec.base64("\u{0}ops\u{0}hunter2")
  expect result.heard[..4]
    == ["EHLO net.test", "STARTTLS", "EHLO net.test", "AUTH PLAIN {credentials}"]
  expect result.transmit == :accepted
}

test "the password is never sent unencrypted" {
  result = exchange(
    [("EHLO", "250-relay.test\r\n250 AUTH PLAIN LOGIN")],
    each(:starttls, :off),
    signs_in: true,
  )
  expect result.offer is :unavailable(_)
  expect not result.heard.any(line => line.starts_with("AUTH"))
}

test "a relay that repeats the password isn't quoted" {
  expect exchange([("AUTH", "535 hunter2 is wrong")], signs_in: true).offer
    == :unavailable("the relay refused the sign-in with 535")
  expect exchange([("AUTH", "hunter2")], signs_in: true).offer
    == :unavailable("the relay's answer isn't valid SMTP")
}

test "nor is it quoted when the name and the password are sent apart" {
  name = codec.base64("ops")
  secret = codec.base64("hunter2")
  refusal = "{each(535, 454, 421, 334)} hunter2 {secret}"
  changes: [(Str, Str)] = [
    ("EHLO", "250-relay.test\r\n250-AUTH LOGIN\r\n250 STARTTLS"),
    ("AUTH", "334 VXNlcm5hbWU6"),
    (name, "334 UGFzc3dvcmQ6"),
    (secret, refusal),
  ]

  result = exchange(changes, signs_in: true)
  expect result.heard.has(secret)
  expect result.offer is :unavailable(why)
    and not why.contains("hunter2")
    and not why.contains(secret)
}

test "nor is it quoted after the sign-in, though its codes are given" {
  (reply, shown) = each(
    ("550 5.7.1 ops:hunter2 may not send", "550 5.7.1"),
    ("550 hunter2 may not send", "550"),
    ("550 5.7.hunter2", "550"),
    ("550", "550"),
  )
  expect exchange([("MAIL", reply)], signs_in: true).offer == :refused("the relay said {shown}", [])
}

test "with a sign-in, nothing depends on a relay's words" (code: ReplyCode, words: Text) {
  command: Str = each("EHLO", "STARTTLS", "AUTH", "MAIL", "RCPT TO:<al@", "RCPT", "DATA", ".")
  status: Str = each("", "5.7.1 ")
  line = words.first_bytes(200).replace("\r", " ").replace("\n", " ")
  wordy = exchange([(command, "{code}-{status}see {line}\r\n{code} see {line}")], signs_in: true)
  terse = exchange([(command, "{code}-{status}no\r\n{code} no")], signs_in: true)
  expect wordy.offer == terse.offer and wordy.transmit == terse.transmit
}
