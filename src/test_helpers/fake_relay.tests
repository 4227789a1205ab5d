// A mail relay for the scenes. Unlike the scenes' own, it can stall at any command, refuse a
// message after its text, and hang up with or without keeping the message.
import net
import sim
import streams
import tasks

pub const peer = "127.0.0.1:2525"

pub type ReplyCode = Int where 200 <= it <= 599

const no_such_user = "550 no such user"

// What the relay does once it has a message's text.
pub type Ending = accepts | refuses | keeps_and_hangs_up | loses_and_hangs_up

pub table Command | word: Str {
  hello           | "EHLO"
  sender          | "MAIL"
  contact         | "RCPT"
  message         | "DATA"
}

pub type Reaction = stalls | refuses | hangs_up

// What goes wrong on one connection, after the greeting and before the message's text.
pub data Trouble { reaction: Reaction, at: Command }

// One contact's copy of a message.
pub data Letter { to: Text, message: Text }

pub port Mailroom {
  connect() -> Trouble?
  reply_to(contact: Str) -> Text
  receive(to: [Text], message: Str) -> Ending
}

// `replies` has what it says to some contacts, in place of "250 ok". In a simulation, it may also
// refuse any contact, and give any message any ending.
pub shared type FakeMailroom {
  pub replies: Map<Text, Text> = Map(),
  pub ending: Ending = :accepts,
  pub delivered: List<Letter> = [],
}

pub fn FakeMailroom.set_ending(edit self, ending: Ending) { @ending = ending }

pub fn FakeMailroom.set_reply(edit self, contact: Str, reply: Str) { @replies[contact] = reply }

// Sets how the next run goes, and forgets the earlier letters.
pub fn FakeMailroom.prepare(edit self, ending: Ending, unknown_user: Str) {
  @ending = ending
  @replies.clear()
  @set_reply(unknown_user, no_such_user)
  @delivered.clear()
}

pub FakeMailroom is Mailroom {
  fn connect(self) -> Trouble? { none }

  fn reply_to(self, contact: Str) -> Text {
    if sim.should_fail("refuse a contact") { return no_such_user }
    @replies.get(contact.lower_ascii()) else "250 ok"
  }

  fn receive(edit self, to: [Text], message: Str) -> Ending {
    ending = Ending.all[1..].first_where(fault => sim.should_fail(fault.name)) else @ending
    if ending is :accepts | :keeps_and_hangs_up {
      for contact in to {
        @delivered.push(Letter { to: contact.lower_ascii(), message })
      }
    }

    ending
  }
}

// Returns none if the connection closes before the message ends.
fn read_message(connection: net.Conn, edit lines: streams.LineReader) -> Text? {
  var message = ""
  while connection.next_line(edit lines) {
    line = lines.line().utf8_lossy()
    if line == "." { return message }
    message.add("{line}\n")
  }

  none
}

fn converse(connection: net.Conn) {
  var lines = streams.LineReader.new(1000), to = List<Text>()
  planned_trouble = Mailroom.connect()
  connection.add("220 relay.test\r\n")
  while connection.next_line(edit lines) {
    line = lines.line().utf8_lossy()
    var reply = "250 ok"
    if planned_trouble is some(trouble) and line.starts_with(trouble.at.word) {
      match trouble.reaction {
        :stalls => continue
        :refuses => reply = "451 later"
        :hangs_up => return
      }
    } else if line.strip_prefix("RCPT TO:<") is some(rest) {
      contact = rest.trim_suffix(">")
      reply = Mailroom.reply_to(contact)
      if reply.starts_with("2") { to.push(contact) }
    } else if line == "DATA" {
      connection.add("354 go ahead\r\n")
      message = read_message(connection, edit lines) else return
      match Mailroom.receive(to, message) {
        :accepts => {}
        :refuses => reply = "554 spam"
        :keeps_and_hangs_up | :loses_and_hangs_up => return
      }
    }

    connection.add("{reply}\r\n")
  }
}

// Pass this as a scene's `beside`.
pub fn serve() {
  listener = net.listen("127.0.0.1", 2525) catch e { panic("the relay's port is free: {e}") }
  tasks.workers(
    () => listener.next_client(),
    connection => {
      converse(connection) catch _ {}  // The program may be killed at any point.
    },
  )
}
