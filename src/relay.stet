// Hands a message to the mail relay, on a connection of its own.
import error
import net
import settings { Peer }
import smtp { Address }
import tls
import ./password { Login }

// A contact that the relay refused, by its position among those offered.
pub data Rejection { index: Int, why: Text }

// Sending takes two calls, so that the caller can put on record who may be about to get a message.
// The time limits are RFC 5321's.
pub port Relay {
  // Names the recipients. Nothing can be delivered yet. :refused is about this message, and
  // :unavailable would be the answer for any other too. :stalled means that the relay greeted, and
  // then didn't answer in time. The rejections in a :refused or a :stalled are those that came
  // before the message was given up.
  offer(to: [Address]) within 5m
    -> ready(List<Rejection>)
      | refused(Text, List<Rejection>)
      | stalled(Text, List<Rejection>)
      | unavailable(Text)

  // Sends the message after a :ready. Only :refused means that it certainly won't be delivered.
  transmit(message: Str) within 10m -> accepted | refused(Text) | unanswered
}

pub type Encryption = starttls | implicit | off

// The sender's domain stands for this machine, which may have no name that the relay knows.
fn new_client(sender: Address, to: [Address], options: smtp.Options) -> smtp.Client? {
  domain = try sender.as_str().cut_last('@').1
  smtp.Client.new(domain, sender, to, options)
}

fn can_greet(sender: Address) -> Bool { new_client(sender, [sender], smtp.Options {}) is not none }

pub type Sender = Address where can_greet(it)

pub data Settings {
  peer: Peer,
  sender: Sender,
  encryption: Encryption = :starttls,
  roots: tls.TrustStore? = none,
  login: Login? = none,
}

// `may_be_sent` is false only if the relay can't have taken the message.
data Broken { why: Text, may_be_sent: Bool, is_timeout: Bool = false }

type Session { connection: net.Conn, client: smtp.Client }

// Whether the latest handshake succeeded, and was checked against the relay's name.
spec fn is_secured(relay: Settings) -> Bool {
  last Tls.connect(_, host, _, _, _) returned :secured and host == relay.peer.host
}

fn secure(connection: net.Conn, relay: Settings) {
  outcome = Tls.connect(connection, relay.peer.host, [], relay.roots, none)
  match outcome {
    :secured => {}
    :refused(_) | :timed_out | :canceled | :malformed => {
      fail Broken {
        why: "TLS failed: {tls.describe_connect(outcome)}",
        may_be_sent: false,
        is_timeout: outcome is :timed_out,
      }
    }
  }
}

fn Session.open(relay: Settings, to: [Address]) -> Session {
  // The client only signs in once it hears that TLS is up, here or by `confirm_tls`.
  claim before smtp.Client.new(_, _, _, options) { options.sign_in_without_tls is none }
  claim if succeeds {
    last smtp.Client.new(_, _, _, options) returned _
      and (not options.implicit_tls or is_secured(relay))
  }

  options = smtp.Options {
    start_tls: if relay.encryption is :off { :never } else { :required },
    implicit_tls: relay.encryption is :implicit,
    sign_in: if relay.login is none { :never } else { :password },
  }

  client = new_client(relay.sender, to, options) else panic("a message has a recipient")
  connection = net.connect(relay.peer.host, relay.peer.port) catch e { fail broken(e) }
  if relay.encryption is :implicit { secure(connection, relay) }
  Session { connection, client }
}

fn broken(e: error.Error) -> Broken {
  Broken { why: e.operator_message(), may_be_sent: true, is_timeout: e.cause is :timed_out }
}

fn Session.send(self, bytes: [u8]) {
  if not bytes.is_empty() {
    @connection.add(bytes) catch e { fail broken(e) }
  }
}

fn Session.receive(self) -> List<u8> {
  received = @connection.next() catch e { fail broken(e) }
  received else fail Broken { why: "the relay closed the connection", may_be_sent: true }
}

// Whether this is an enhanced status code (RFC 3463), such as 5.1.1.
fn is_status(word: Str) -> Bool {
  parts = word.split('.').list()
  parts.size == 3 and parts.all(part => part.size <= 3 and part.parse_digits(10) is not none)
}

// A relay that's given the password may repeat it in any reply, and in any form. So if there's a
// login, only the reply's codes are kept.
fn reply_text(relay: Settings, code: Int, text: Str) -> Text {
  line = text.replace("\n", " ")
  if relay.login is none { return "the relay said {code} {line}" }

  first_word = line.cut(' ').0
  if is_status(first_word) { "the relay said {code} {first_word}" } else { "the relay said {code}" }
}

fn Session.explain(self, failure: smtp.Failure, relay: Settings) -> Broken {
  why: Text = match failure {
    :refused if @client.stage() is :sign_in => "the relay refused the sign-in with {@client.code}"
    :refused => reply_text(relay, @client.code, @client.last_reply_text)
    :malformed => "the relay's answer isn't valid SMTP"
    :no_tls => "the relay doesn't offer STARTTLS"
    :no_auth_method => "the relay doesn't offer a sign-in by password"
    :no_eight_bit | :no_utf8 | :wrong_state => "the SMTP client failed: {failure}"
  }

  Broken { why, may_be_sent: not (failure is :refused and @client.code >= 400) }
}

fn Session.rejections(self, relay: Settings) -> List<Rejection> {
  // The client only takes 250 to 252 for a yes, but a relay delivers after any 2xx.
  refusals = @client.refusals.filter(refusal => refusal.raw_code >= 300)
  refusals.map(refusal => Rejection {
    index: refusal.index,
    why: reply_text(relay, refusal.raw_code, refusal.text),
  })
}

// Carries the conversation on until the relay asks for the message, or has accepted it.
fn Session.converse(edit self, relay: Settings) {
  claim before smtp.Client.confirm_tls(_, _) { is_secured(relay) }

  var step = smtp.Step.need_input
  loop {
    var out = List<u8>()
    match step {
      :need_input => step = @client.read(@receive(), edit out)
      :start_tls => {
        secure(@connection, relay)
        step = @client.confirm_tls(edit out)
      }
      :sign_in => {
        login = relay.login else panic("the client only signs in if there's a login")
        step = login.sign_in(edit @client, @connection) catch e { fail broken(e) }
      }
      :send_body | :sent | :partly_sent => return
      :failed(failure) => fail @explain(failure, relay)
    }

    // Once the outcome is known, only QUIT is left to send, and losing that changes nothing.
    @send(out) catch e {
      if step is not :sent | :partly_sent | :failed(_) { fail e }
    }
  }
}

pub type SmtpRelay { settings: Settings, session: Session? = none }

pub fn SmtpRelay.new(take settings: Settings) -> SmtpRelay { SmtpRelay { settings } }

pub SmtpRelay is Relay {
  fn offer(edit self, to: [Address]) -> Relay.offer {
    @session = none
    var session = Session.open(@settings, to) catch e { return :unavailable(e.why) }
    session.converse(@settings) catch e {
      return if e.is_timeout and session.client.stage() is not :greeting {
        :stalled(e.why, session.rejections(@settings))
      } else if session.client.has_sent_mail_command {
        :refused(e.why, session.rejections(@settings))
      } else {
        :unavailable(e.why)
      }
    }

    rejections = session.rejections(@settings)
    @session = session
    :ready(rejections)
  }

  fn transmit(edit self, message: Str) -> Relay.transmit {
    var session = @session.take() else panic("an offer comes first")
    var out = List<u8>()
    if not session.client.write_data(message, edit out) { panic("the relay asked for the message") }
    _ = session.client.end_data(edit out)

    {
      session.send(out)
      session.converse(@settings)
    } catch e {
      return if e.may_be_sent { :unanswered } else { :refused(e.why) }
    }

    :accepted
  }
}
