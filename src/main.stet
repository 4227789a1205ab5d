// The command line: reads the list of sites, runs a command and chooses the exit code.
import cli
import io
import settings
import smtp
import system
import tls
import ./archive { Archive, ArchiveFailed }
import ./changes { PlanChanged }
import ./folder { Folder, NotOpened, Reservation }
import ./mailer { Mailer }
import ./mailing
import ./password { Login }
import ./plan { Plan, utc }
import ./preview
import ./relay { Encryption, Relay, SmtpRelay }
import ./report
import ./selection { NoSuchSite, Selection }
import ./settling
import ./sites
import ./standing { Delivery }
import ./told { NotTold }

// The claims of send_notices cover all the mail, because nothing else can send any.
claim never uses Relay except [mailing.send_notices]

// Nor can anything else replace the plan, and only settle and told can also change a record.
claim never uses Archive.save_plan except [mailing.send_notices]

claim never uses Archive.save_record except [mailing.send_notices, settling.settle, told.mark_told]

// No command waits for a folder, since those that wait aren't let in by turns.
claim before io.lock(_, wait) { wait == 0s }

// The claims about TLS cover every SMTP client, apart from the one that can_greet throws away.
claim never uses smtp.Client.new except [relay.Session.open, relay.can_greet]
claim never uses smtp.Client.confirm_tls except [relay.Session.converse]

// Plans GNSS antenna outages, and mails each site its latest safe restoration time.
type Command =
  | plan(sites: cli.File, PlanOptions)  // print the plan, and send nothing
  // save the plan, and mail the notices that haven't been sent
  | send(sites: cli.File, SendOptions)
  | settle(id: Text, SettleOptions)  // say what became of an unconfirmed message
  // say that you've withdrawn a contact's times yourself
  | told(site: Text, address: Text, ToldOptions)

type Horizon = Duration
  where it >= 1s and it.micros() % 1_000_000 == 0,
    "must be a whole number of seconds, and at least 1s"

data PlanOptions {
  horizon: Horizon,   // the longest outage to allow, such as 90m or 3d
  folder: cli.File?,  // also show who is due a message, by the record in this folder
  only: List<Text>,   // show that just for this site, and for any others that are named
}

data SendOptions {
  horizon: Horizon,  // the longest outage to allow, such as 90m or 3d
  folder: cli.File,  // where to keep the plan, and the record of who has been mailed
  relay: settings.Peer,  // the mail relay
  sender: Text,  // the address that the notices come from
  user: Text?,  // sign in with this name, and the password in RELAY_PASSWORD
  encryption: Encryption = :starttls,  // implicit is for port 465
  roots: cli.File?,  // trust the certificates in this PEM file, and not the system's
  revise: Bool,  // revise or withdraw any mailed times that the plan no longer gives
  only: List<Text>,  // mail just this site, and any others that are named
}

table Fate | words: Str {
  arrived  | "arrived"
  lost     | "was lost"
}

data SettleOptions {
  fate: Fate,        // what became of it
  folder: cli.File,  // the folder that send was given
}

data ToldOptions {
  folder: cli.File,  // the folder that send was given
}

Command is cli.Cli
PlanOptions is cli.Cli { folder as "--folder DIR", only as "--only SITE" }
SettleOptions is cli.Cli { fate as "--as", folder as "--folder DIR" }
ToldOptions is cli.Cli { folder as "--folder DIR" }

SendOptions is cli.Cli {
  folder as "--folder DIR",
  sender as "--from ADDRESS",
  user as "--user NAME",
  encryption as "--tls",
  roots as "--ca",
  only as "--only SITE"
}

table Exit   | code: u8 {
  done       | 0
  refused    | 1
  invalid    | 2
  unfinished | 3
}

// Ends a command early, with a message for the user.
data Stop { exit: Exit, message: Text } where exit is :invalid | :unfinished

fn invalid(message: Str) -> Stop { Stop { exit: :invalid, message } }

fn unfinished(message: Str) -> Stop { Stop { exit: :unfinished, message } }

fn read_plan(file: cli.File, horizon: Horizon) -> Plan {
  text = io.read_text(file.path()) catch e { fail invalid("{e}") }
  listed = sites.read(text) catch e { fail invalid("{file.text()}: {e.message}") }
  Plan.new(listed, horizon.seconds()) catch e { fail invalid("{file.text()}: {e}") }
}

fn print(text: Str) {
  io.write_stdout(text) catch e { fail unfinished("the output is incomplete: {e}") }
}

spec fn has_refusal(planned: Plan) -> Bool {
  any entry in planned.entries { entry.restoration is none }
}

fn exit_for(planned: Plan) -> Exit {
  claim result == if has_refusal(planned) { :refused } else { :done }

  if planned.refused_count() > 0 { :refused } else { :done }
}

fn show_plan(file: cli.File, options: PlanOptions) -> Exit {
  if options.folder is none and not options.only.is_empty() {
    fail invalid("--only needs --folder")
  }

  planned = read_plan(file, options.horizon)
  if options.folder is some(named) {
    deliveries = with Archive = Folder.open(named.path(), :read) {
      preview.deliveries(planned, Selection.new(options.only))
    }

    print("{planned.text()}\n{report.listing(deliveries, shows_messages: true)}")
  } else {
    print(planned.text())
  }

  exit_for(planned)
}

fn read_login(options: SendOptions) -> Login? {
  user = try options.user
  if options.encryption is :off { fail invalid("--user needs TLS, to protect the password") }
  secret = password.from_environment() else fail invalid("--user needs RELAY_PASSWORD to be set")
  Login { user, password: secret }
}

fn load_roots(file: cli.File) -> tls.TrustStore {
  :ok(roots) =
    Tls.load_trust(file.path()) else fail invalid("{file.text()}: can't read certificates from it")
  roots
}

fn relay_settings(options: SendOptions) -> relay.Settings {
  address = smtp.Address.parse(options.sender) else fail invalid("--from isn't an email address")
  sender =
    relay.Sender.of(address) else fail invalid("--from needs a domain that's a valid host name")
  relay.Settings {
    peer: options.relay,
    sender,
    encryption: options.encryption,
    roots: if options.roots is some(file) { load_roots(file) } else { none },
    login: read_login(options),
  }
}

fn mail(
  planned: Plan,
  only: Selection,
  take reserved: Reservation,
  options: SendOptions,
) -> List<Delivery> {
  claim if fails Stop { exit: :invalid, .. }
      or fails NotOpened
      or fails PlanChanged
      or fails NoSuchSite {
    Mailer.transmit never called
  }

  access = relay_settings(options)
  sender = copy access.sender
  with Archive = reserved.prepare(), Relay = SmtpRelay.new(access) {
    mailing.send_notices(planned, sender, options.revise, only) catch ArchiveFailed(e) {
      fail unfinished("stopped, perhaps with notices left to send: {e.why}")
    }
  }
}

fn send_plan(file: cli.File, options: SendOptions) -> Exit {
  claim if succeeds {
    last mailing.send_notices(planned, _, _, only) returned deliveries
      and last io.write_stdout(printed) returned _
      and printed == "{planned.text()}\n{report.text(only.rows(deliveries), options.revise)}"
      and (result is :unfinished)
        == any delivery in deliveries { delivery.outcome is not :sent | :sent_earlier }
  }

  // No other run can mail between the reading of the list and its own mail: either the folder was
  // locked first, or it still has no round.
  claim before mailing.send_notices(_) {
    io.read_text.calls.size == 1
      and io.lock returned _
      and (after io.lock returned _ { io.read_text called } or last Folder.has_round returned false)
  }

  reserved = folder.reserve(options.folder.path())
  if options.revise { reserved.check_has_round(options.folder.text()) }
  planned = read_plan(file, options.horizon)
  if io.is_same_file(file.path(), folder.plan_file(options.folder.path())) {
    fail invalid("{file.text()} is where the plan is saved, so give the list another name")
  }

  only = Selection.new(options.only)
  deliveries = mail(planned, only, reserved, options)
  print("{planned.text()}\n{report.text(only.rows(deliveries), shows_messages: options.revise)}")

  // The saved plan has every site, so the work isn't finished while any of them waits.
  waiting = only.left_waiting(deliveries)
  if not waiting.is_empty() { io.print_error("holdover: {report.reminder(waiting)}") }
  if report.is_complete(deliveries) { exit_for(planned) } else { :unfinished }
}

fn settle_message(id: Str, options: SettleOptions) -> Exit {
  settled = with Archive = Folder.open(options.folder.path(), :edit) {
    settling.settle(id, arrived: options.fate is :arrived)
  }

  message = settled else fail invalid("no unconfirmed message has the id {id}")
  what = match message.content {
    :times(times) => "notice for {utc(times.restore_by)}"
    :withdrawal => "withdrawal"
  }

  // What's due depends on the list, which this command doesn't read.
  print(
    "{message.site}: the {what} {options.fate.words}.\n"
      + "Run plan with --folder to see what's still due.\n"
  )
  :done
}

fn record_as_told(site: Str, address: Str, options: ToldOptions) -> Exit {
  key = sites.address_key(address)
  recorded_site = with Archive = Folder.open(options.folder.path(), :edit) {
    told.mark_told(site, key) catch NotTold(reason) {
      fail match reason {
        :holds_no_times => invalid("{key} holds no times for {site}")
        :unconfirmed(id) =>
          invalid("{key} has an unconfirmed message about {site}. First settle {id}")
      }
    }
  }

  print("{recorded_site}: {key} now holds the withdrawal.\n")
  :done
}

// Runs the command, and gives each kind of failure its exit code.
fn run(command: Command) -> Exit {
  match command {
    :plan(file, options) => show_plan(file, options)
    :send(file, options) => send_plan(file, options)
    :settle(id, options) => settle_message(id, options)
    :told(site, address, options) => record_as_told(site, address, options)
  } catch e {
    fail match e {
      Stop(stop) => stop
      NotOpened(reason) => match reason {
        :missing(_) | :no_round(_) => invalid("{reason}")
        :in_use(_) => unfinished("{reason}")
      }
      NoSuchSite(unknown) => invalid("{unknown}")
      PlanChanged(changed) => invalid(changed.describe())
      ArchiveFailed(failed) => unfinished(failed.why)
      io.Error(problem) => unfinished("{problem}")
    }
  }
}

fn main() -> u8 {
  // What's mailed is the plan for the sites that were read, with the horizon that was asked for.
  claim before mailing.send_notices(planned, _, may_revise, only) {
    last sites.read(_) returned listed
      and planned.entries.map(entry => entry.site) == listed
      and last cli.read<Command> returned :send(_, options)
      and planned.horizon == options.horizon.seconds()
      and may_revise == options.revise
      and only.names == options.only
  }

  // Only a round that has begun is revised.
  claim before mailing.send_notices(_, _, may_revise, _) {
    not may_revise or last Folder.has_round returned true
  }

  // What's settled is the message that was named, in the way that was asked for.
  claim before settling.settle(id, arrived) {
    last cli.read<Command> returned :settle(named, options)
      and id == named
      and arrived == (options.fate is :arrived)
  }

  // Only the contact who was named is taken as told.
  claim before told.mark_told(site, key) {
    last cli.read<Command> returned :told(named, address, _)
      and site == named
      and key == sites.address_key(address)
  }

  claim told.mark_told.calls.size <= 1

  // The claims below can't be met by ignoring the command line.
  claim cli.read<Command> called

  // `send` exits with 0 or 1 only if every notice is out, and then 1 means that a site is refused.
  claim result > 1
    or not cli.read<Command> returned :send(_, _)
    or any mailing.send_notices(planned, _) returned deliveries {
      (result == 1) == has_refusal(planned)
        and every delivery in deliveries { delivery.outcome is :sent | :sent_earlier }
    }

  // `plan` does so only if it has printed the plan for the sites and the horizon that it was given.
  claim result > 1
    or not cli.read<Command> returned :plan(_, _)
    or any Plan.new(_, _) returned planned {
      (result == 1) == has_refusal(planned)
        and last sites.read(_) returned listed
        and planned.entries.map(entry => entry.site) == listed
        and last cli.read<Command> returned :plan(_, options)
        and planned.horizon == options.horizon.seconds()
        and last io.write_stdout(printed) returned _
        and if options.folder is none {
          printed == planned.text()
        } else {
          last preview.deliveries(previewed, only) returned deliveries
            and only.names == options.only
            and previewed == planned
            and printed == "{planned.text()}\n{report.listing(deliveries, true)}"
        }
    }

  // After 2, nothing was sent.
  claim if result == 2 { Mailer.transmit never called }

  command = cli.read<Command>("holdover") catch e { return cli.report(e) }
  exit = run(command) catch stop {
    return io.report(stop.exit.code, "holdover: {system.unquoted_line(stop.message)}")
  }

  exit.code
}
