// What the end-to-end tests share: a simulated machine with the program on it, the usual commands,
// and ways to read what they did.
import codec
import io
import sha256
import tasks
import server/scenarios {
  CommandResult, mail_relay_address, main_host, read_file_bytes, run_command, write_file,
}
import ./fake_relay { FakeMailroom, Mailroom }
import ../main
import ./samples { site_list }

with Mailroom = FakeMailroom {}

pub const relay_password = "correct-horse"

// Runs the scene on a machine that has this list as sites.csv, beside the fake relay.
pub fn with_list(list: Str, scene: fn()) {
  scenarios.run(
    main.main,
    autostart: false,
    settings: ["RELAY_PASSWORD={relay_password}"],
    files: [("sites.csv", list.bytes)],
    beside: fake_relay.serve,
    scene,
  )
}

pub fn with_sites(rows: [Str], scene: fn()) { with_list(site_list(rows), scene) }

pub const preview = "plan sites.csv --horizon 1d --folder march"

pub const send = "send sites.csv --horizon 1d --folder march --relay {fake_relay.peer} --tls off "
  + "--from timing@net.test"

pub const revise = send + " --revise"

// Starts the simulation's own relay, named smtp, and returns a `send` that uses it. Unlike the fake
// relay, it has STARTTLS and a sign-in.
pub fn secure_send() -> Text {
  send.replace("{fake_relay.peer} --tls off", "{mail_relay_address("smtp")}")
}

// Returns the command with a relay at which nothing listens.
pub fn offline(command: Str) -> Text { command.replace(fake_relay.peer, "127.0.0.1:1") }

// What the report says of each message that such a command was to send.
pub const unsent = "NOT SENT: 127.0.0.1:1: refused"

// Runs the command with another folder than march.
pub fn run_in(folder: Str, command: Str) -> CommandResult {
  run_command(command.replace("--folder march", "--folder {folder}"))
}

pub fn rejection(message: Str) -> CommandResult {
  CommandResult { exit_code: 2, stderr: "holdover: {message}\n" }
}

// What `settle` gives, if it prints this line about the message.
pub fn settled(line: Str) -> CommandResult {
  CommandResult { stdout: "{line}\nRun plan with --folder to see what's still due.\n" }
}

// A row of the table of notices. `message` is "" if the table doesn't have that column.
pub data ReportRow { contact: Text, message: Text, notice: Text }

pub fn report_rows(result: CommandResult) -> List<ReportRow> {
  shows_messages = result.stdout.contains("  Message  ")
  result.stdout.lines().filter_map(line => {
    contact = try line.words().first_where(word => word.has('@'))
    rest = (try line.cut_text(" {contact} ").1).trim()
    message = if shows_messages { rest.cut(' ').0 } else { "" }
    ReportRow { contact, message, notice: rest.trim_prefix(message).trim() }
  })
}

// What the report says of each contact, in order.
pub fn notices(result: CommandResult) -> List<Text> {
  report_rows(result).map(row => copy row.notice)
}

pub fn notice_of(contact: Str, result: CommandResult) -> Text? {
  report_rows(result).first_where(row => row.contact == contact)?.notice
}

// Reads the id from what a report says of a notice.
pub fn unconfirmed_id(notice: Str) -> Text? {
  Text((try notice.strip_prefix("UNCONFIRMED: message "))[..36])
}

// Has an address for each copy that the fake relay has delivered, in order.
pub fn mailed() -> List<Text> { Mailroom.delivered.map(letter => copy letter.to) }

pub fn record_file(folder: Str, site: Str) -> Text {
  "{folder}/sent/{codec.hex(sha256.sha256(site.lower_ascii()))}.json"
}

// Writes a record as versions from before --revise did.
pub fn write_old_record(folder: Str, site: Str, start: Int, end: Int, contacts: Str) {
  write_file(
    record_file(folder, site),
    "\{\"site\": \"{site}\", \"outage_start\": {start}, \"restore_by\": {end}, "
      + "\"contacts\": {contacts}}",
  )
}

// Each file and folder on the machine, with what's in it if it's a file.
pub fn disk_contents() -> List<(Text, List<u8>?)> {
  entries = main_host().run_function(() => io.walk(".", _ => true))
  entries.map(entry => (entry.name, read_file_bytes(entry.name)))
}

pub const in_use = CommandResult {
  exit_code: 3,
  stderr: "holdover: march is in use by another run. Try again when it has finished\n",
}

// Starts the commands together. Each is tried again for as long as it finds the folder in use.
pub fn run_at_once(commands: [Text]) -> List<CommandResult> {
  simulate(only: [], () => tasks.map(commands, command => {
    var result = run_command(command)
    while result == in_use and tasks.sleep(1s) is :woke { result = run_command(command) }
    result
  }))
}
