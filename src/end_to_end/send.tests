// A first round of `send`: its mail, report and exit code.
import time { UnixSeconds }
import server/scenarios { CommandResult, checkpoint, read_file, run_command, set_peer, write_file }
import ../test_helpers/fake_relay { FakeMailroom, Mailroom }
import ../test_helpers/samples { alder, site_list, usual_sites }
import ../test_helpers/scenes { rejection, secure_send, with_sites }

with scenarios
with Mailroom = FakeMailroom {}

test "each site is mailed the time that the plan shows" {
  with_sites(usual_sites, () => {
    command = secure_send()
    since = checkpoint()
    plan = run_command("plan sites.csv --horizon 1d").stdout
    report = """
      Site   Contact         Notice
      Alder  ann@alder.test  sent
      Alder  al@alder.test   sent
      Cedar  cy@cedar.test   sent

      """
    expect run_command(command) == CommandResult { exit_code: 1, stdout: "{plan}\n{report}" }
    expect read_file("march/plan.txt") == plan
    expect run_command(command).stdout == "{plan}\n{report.replace("sent", "sent earlier")}"

    expect since.outgoing_calls("MAIL").size == 3
    for (site, contact) in [
      ("Alder", "ann@alder.test"),
      ("Alder", "al@alder.test"),
      ("Cedar", "cy@cedar.test"),
    ] {
      row = plan.lines().first_where(line => line.starts_with(site)) else panic("it's planned")
      shown = row.words().list()[2]
      [mail] = since.outgoing_calls("MAIL {contact}") else panic("there's one message")
      expect mail.header("subject") == "{site}: restore the GNSS antenna by {shown}"
      expect mail.body.contains("Restore by:     {shown}")
    }
  })
}

// The claims stop at the table's layout and the mail's encoding, which this covers.
fn expect_same_time(name: Str, start: UnixSeconds, seconds: u16) {
  with_sites(usual_sites, () => {
    command = secure_send()
    quoted = name.replace("\"", "\"\"")
    row = "\"{quoted}\",ann@net.test,{time.format(start.moment())},0,1,0,0,0,{seconds}"
    write_file("sites.csv", site_list([row]))
    since = checkpoint()
    expect run_command(command).exit_code == 0

    plan = read_file("march/plan.txt") else panic("it's saved")
    cells = (plan.lines()[1].strip_prefix(name) else panic("it's planned")).words().list()
    shown = cells[1]
    expect time.parse(shown) == start.moment() + 1s * Int(seconds)

    [mail] = since.outgoing_calls("MAIL") else panic("there's one message")
    expect mail.header("subject") == "{name}: restore the GNSS antenna by {shown}"
    expect mail.body.contains("Restore by:     {shown}\n")
  })
}

test "the plan and the notice show the same time" (name: Text, start: i32, seconds: u16) {
  // The list refuses control characters, and trims spaces from the ends of a name.
  var printable = ""
  for char in name.chars {
    if not char.is_unsafe_to_print() { printable.push_char(char) }
  }

  expect_same_time("<{printable}>", UnixSeconds(Int(start)), seconds)
}

test "the time outlasts a name that has to be encoded or folded, in any year" {
  name: Text = each("Tromsø ".repeat(200) + "x", "x".repeat(2000), ".", "=?utf-8?q?a?=", "a=3D")
  expect_same_time(name, UnixSeconds(each(-62_167_219_200, 253_402_300_739)), 60)
}

test "the exit code says whether every notice is out" {
  with_sites(usual_sites, () => {
    command = secure_send()
    write_file("sites.csv", site_list([alder]))
    set_peer("smtp", :down)
    failed = run_command(command)
    expect failed.exit_code == 3 and failed.stdout.count("NOT SENT: ") == 2

    set_peer("smtp", :ok)
    expect run_command(command).exit_code == 0
  })
}

test "the saved plan never replaces the list" {
  with_sites(usual_sites, () => {
    command = secure_send()
    list = site_list([alder])
    write_file("plan.txt", list)
    expect run_command(command.replace("sites.csv", "plan.txt").replace("march", "."))
      == rejection("plan.txt is where the plan is saved, so give the list another name")

    expect read_file("plan.txt") == list
  })
}
