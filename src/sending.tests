// These tests run the real send command against a simulated disk and mail relay.
import codec
import time { UnixSeconds }
import server/scenarios {
  CommandResult, checkpoint, count_writes_containing, mail_relay_address, read_file, run_command,
  set_certificate_problem, set_peer, write_file,
}
import ./main
import ./samples { alder, birch, cedar, run_at_once, site_list }

with scenarios

const password = "correct-horse"

// The scene is given the command that sends the notices.
fn with_relay(scene: fn(Str)) {
  list = site_list([alder, birch, cedar])
  relay = mail_relay_address("smtp")
  scenarios.run(
    main.main,
    autostart: false,
    settings: ["RELAY_PASSWORD={password}"],
    files: [("sites.csv", list.bytes)],
    () => scene(
      "send sites.csv --horizon 1d --folder outage --relay {relay} --from timing@net.test"
    ),
  )
}

test "each site is mailed the time that the plan shows" {
  with_relay(send => {
    since = checkpoint()
    plan = run_command("plan sites.csv --horizon 1d").stdout
    report = """
      Site   Contact         Notice
      Alder  ann@alder.test  sent
      Alder  al@alder.test   sent
      Cedar  cy@cedar.test   sent

      """
    expect run_command(send) == CommandResult { exit_code: 1, stdout: "{plan}\n{report}" }
    expect read_file("outage/plan.txt") == plan
    expect run_command(send).stdout == "{plan}\n{report.replace("sent", "sent earlier")}"

    expect since.outgoing_calls("MAIL").size == 3
    for (site, contact) in [
      ("Alder", "ann@alder.test"),
      ("Alder", "al@alder.test"),
      ("Cedar", "cy@cedar.test"),
    ] {
      row = plan.lines().first_where(line => line.starts_with(site)) else panic("it's planned")
      shown = row.words().list()[2]
      [mail] = since.outgoing_calls("MAIL {contact}") else panic("there's one message")
      expect mail.header("subject") == "{site}: restore the GNSS antenna by {shown}"
      expect mail.body.contains("Restore by:     {shown}")
    }
  })
}

// The claims stop at the table's layout and the mail's encoding, which this covers.
fn expect_same_time(name: Str, start: UnixSeconds, seconds: u16) {
  with_relay(send => {
    quoted = name.replace("\"", "\"\"")
    row = "\"{quoted}\",ann@net.test,{time.format(start.moment())},0,1,0,0,0,{seconds}"
    write_file("sites.csv", site_list([row]))
    since = checkpoint()
    expect run_command(send).exit_code == 0

    plan = read_file("outage/plan.txt") else panic("it's saved")
    cells = (plan.lines()[1].strip_prefix(name) else panic("it's planned")).words().list()
    shown = cells[1]
    expect time.parse(shown) == start.moment() + 1s * Int(seconds)

    [mail] = since.outgoing_calls("MAIL") else panic("there's one message")
    expect mail.header("subject") == "{name}: restore the GNSS antenna by {shown}"
    expect mail.body.contains("Restore by:     {shown}\n")
  })
}

test "the plan and the notice show the same time" (name: Text, start: i32, seconds: u16) {
  // The list refuses control characters, and trims spaces from the ends of a name.
  var printable = ""
  for char in name.chars {
    if not char.is_unsafe_to_print() { printable.push_char(char) }
  }

  expect_same_time("<{printable}>", UnixSeconds(Int(start)), seconds)
}

test "the time outlasts a name that has to be encoded or folded, in any year" {
  name: Text = each("Tromsø ".repeat(200) + "x", "x".repeat(2000), ".", "=?utf-8?q?a?=", "a=3D")
  expect_same_time(name, UnixSeconds(each(-62_167_219_200, 253_402_300_739)), 60)
}

test "the exit code says whether every notice is out" {
  with_relay(send => {
    write_file("sites.csv", site_list([alder]))
    set_peer("smtp", :down)
    failed = run_command(send)
    expect failed.exit_code == 3 and failed.stdout.count("NOT SENT: ") == 2

    set_peer("smtp", :ok)
    expect run_command(send).exit_code == 0
  })
}

test "a changed time is refused, and the saved plan stays" {
  with_relay(send => {
    _ = run_command(send)
    plan = read_file("outage/plan.txt")
    expect run_command(send.replace("1d", "1h")) == CommandResult {
      exit_code: 2,
      stderr: "holdover: Cedar was mailed an outage from 2027-03-02T10:00:00Z to "
        + "2027-03-03T10:00:00Z, which this plan doesn't show. To revise or withdraw it, "
        + "use --revise\n",
    }

    expect read_file("outage/plan.txt") == plan
  })
}

test "the password is neither printed nor saved" {
  with_relay(send => {
    result = run_command("{send} --user ops")
    expect result.exit_code == 1 and count_writes_containing("ann@alder.test") > 0
    for secret in [Text(password), codec.base64("\u{0}ops\u{0}{password}")] {
      expect not "{result.stdout}{result.stderr}".contains(secret)
      expect count_writes_containing(secret) == 0
    }
  })
}

test "nothing is sent with unsafe or mistaken settings" {
  with_relay(send => {
    since = checkpoint()
    expect run_command("{send} --user ops --tls off") == CommandResult {
      exit_code: 2,
      stderr: "holdover: --user needs TLS, to protect the password\n",
    }

    expect run_command("RELAY_PASSWORD= {send} --user ops")
      == CommandResult { exit_code: 2, stderr: "holdover: --user needs RELAY_PASSWORD to be set\n" }
    expect run_command(send.replace("@net.test", ""))
      == CommandResult { exit_code: 2, stderr: "holdover: --from isn't an email address\n" }

    set_certificate_problem("smtp", :wrong_host)
    expect run_command("{send} --user ops").stdout.count("NOT SENT: TLS failed") == 3
    expect since.outgoing_calls("MAIL").is_empty()
  })
}

test "a sender that no relay could be greeted with is a wrong option" {
  with_relay(send => {
    expect run_command(send.replace("@net.test", "@my_net.test")) == CommandResult {
      exit_code: 2,
      stderr: "holdover: --from needs a domain that's a valid host name\n",
    }

    expect read_file("outage/plan.txt") is none
  })
}

const domain_parts: List<Text> = ["a", "0", ".", "-", "_", "[1.2.3.4]", "x".repeat(63)]

test "any sender is either a wrong option or good enough to send with" (picks: List<u8>) {
  domain = picks.map(pick => domain_parts[Int(pick) % domain_parts.size]).join("")
  with_relay(send => {
    exit_code = run_command(send.replace("@net.test", "@{domain}")).exit_code
    expect exit_code == if read_file("outage/plan.txt") is none { 2 } else { 1 }
  })
}

test "two people who send at once mail each contact once" {
  with_relay(send => {
    since = checkpoint()
    results = run_at_once([send, send])
    expect results.all(result => result.exit_code == 1)
    expect since.outgoing_calls("MAIL").size == 3
  })
}

test "an unconfirmed notice is sent again only once it's settled as lost" {
  with_relay(send => {
    write_file("sites.csv", site_list([cedar]))
    set_peer("smtp", :drop)
    doubtful = run_command(send)
    expect doubtful.exit_code == 3 and doubtful.stdout.contains("holdover settle")
    id = (doubtful.stdout.cut_text("UNCONFIRMED: message ").1 else panic("it's in doubt"))[..36]

    set_peer("smtp", :ok)
    since = checkpoint()
    expect run_command(send) == doubtful

    (fate, copies) = each(("arrived", 0), ("lost", 1))
    settle = "settle {id} --as {fate} --folder outage"
    expect run_command(settle).exit_code == 0
    expect run_command(settle) == CommandResult {
      exit_code: 2,
      stderr: "holdover: no unconfirmed message has the id {id}\n",
    }

    expect run_command(send).exit_code == 0
    expect since.outgoing_calls("MAIL").size == copies
  })
}

test "the saved plan never replaces the list" {
  with_relay(send => {
    list = site_list([alder])
    write_file("plan.txt", list)
    expect run_command(send.replace("sites.csv", "plan.txt").replace("outage", "."))
      == CommandResult {
        exit_code: 2,
        stderr: "holdover: plan.txt is where the plan is saved, so give the list another name\n",
      }

    expect read_file("plan.txt") == list
  })
}
