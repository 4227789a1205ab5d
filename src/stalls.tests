// These tests run the real send command against a relay that stalls.
import server/scenarios { CommandResult, read_file, run_command, write_file }
import ./fake_relay { FakeMailroom, Mailroom, Trouble }
import ./main
import ./samples { site_list }

with scenarios
with Mailroom = FakeMailroom {}

const stall = Trouble { reaction: :stalls, at: :contact }
const untried = "NOT SENT: the relay stalled on three sites in a row"

fn with_relay(scene: fn()) {
  scenarios.run(main.main, autostart: false, beside: fake_relay.serve, scene)
}

fn contact_of(site: Int) -> Text { "s{site}@net.test" }

fn row_of(site: Int) -> Text {
  "S{site},{contact_of(site)},2027-03-02T08:00:00Z,0,1,0,0,0,100"
}

fn send(rows: [Text]) -> CommandResult {
  write_file("sites.csv", site_list(rows.map(row => row[..])))
  run_command(fake_relay.send)
}

fn send_to(sites: [Int]) -> CommandResult { send(sites.map(site => row_of(site))) }

// What the report says of each contact, in order.
fn notices(result: CommandResult) -> List<Text> {
  result.stdout.lines().filter_map(line => Text((try line.cut_text("@net.test ").1).trim()))
}

fn mailed() -> List<Text> { Mailroom.delivered.map(letter => copy letter.to) }

test "a relay that always stalls is tried for three sites, and the next run mails them all" {
  with_relay(() => {
    for _ in 0..3 { Mailroom.connect.answer_next(stall) }
    started = Clock.monotonic()
    result = send_to([1, 2, 3, 4, 5])
    expect Mailroom.connect.calls.size == 3 and 15m <= Clock.monotonic() - started < 16m
    expect result.exit_code == 3
    expect read_file("outage/plan.txt") is some(plan) and result.stdout.starts_with(plan)
    expect notices(result).map(notice => notice == untried) == [false, false, false, true, true]
    expect notices(result).all(notice => notice.starts_with("NOT SENT"))

    expect send_to([1, 2, 3, 4, 5]).exit_code == 0
    expect mailed() == [1, 2, 3, 4, 5].map(site => contact_of(site))
  })
}

test "stalls that aren't three in a row don't stop the run" {
  with_relay(() => {
    for site in 1..=6 {
      Mailroom.connect.answer_next(if site % 3 == 0 { none } else { stall })
    }

    expect send_to([1, 2, 3, 4, 5, 6]).exit_code == 3
    expect mailed() == [contact_of(3), contact_of(6)]
  })
}
