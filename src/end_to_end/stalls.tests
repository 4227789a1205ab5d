// A relay that stalls.
import server/scenarios { CommandResult, read_file, run_command, write_file }
import ../test_helpers/fake_relay { Command, FakeMailroom, Mailroom, Trouble }
import ../test_helpers/samples { site_list }
import ../test_helpers/scenes { ReportRow, mailed, notices, report_rows, revise, send, with_sites }

with scenarios
with Mailroom = FakeMailroom {}

const stall = Trouble { reaction: :stalls, at: :contact }
const untried = "NOT SENT: the relay stalled on three sites in a row"

fn contact_of(site: Int) -> Text { "s{site}@net.test" }

fn row_of(site: Int) -> Text {
  "S{site},{contact_of(site)},2027-03-02T08:00:00Z,0,1,0,0,0,100"
}

fn run_on(rows: [Text], command: Str = send) -> CommandResult {
  write_file("sites.csv", site_list(rows.map(row => row[..])))
  run_command(command)
}

fn send_to(sites: [Int]) -> CommandResult { run_on(sites.map(site => row_of(site))) }

test "a relay that always stalls is tried for three sites, and the next run mails them all" {
  with_sites([], () => {
    for _ in 0..3 { Mailroom.connect.answer_next(stall) }
    started = Clock.monotonic()
    result = send_to([1, 2, 3, 4, 5])
    expect Mailroom.connect.calls.size == 3 and 15m <= Clock.monotonic() - started < 16m
    expect result.exit_code == 3
    expect read_file("march/plan.txt") is some(plan) and result.stdout.starts_with(plan)
    expect notices(result).map(notice => notice == untried) == [false, false, false, true, true]
    expect notices(result).all(notice => notice.starts_with("NOT SENT"))

    expect send_to([1, 2, 3, 4, 5]).exit_code == 0
    expect mailed() == [1, 2, 3, 4, 5].map(site => contact_of(site))
  })
}

test "stalls that aren't three in a row don't stop the run" {
  with_sites([], () => {
    for site in 1..=6 {
      Mailroom.connect.answer_next(if site % 3 == 0 { none } else { stall })
    }

    expect send_to([1, 2, 3, 4, 5, 6]).exit_code == 3
    expect mailed() == [contact_of(3), contact_of(6)]
  })
}

test "moving slow sites to the end of the list lets the others go first" {
  with_sites([], () => {
    for site in 1..=4 {
      Mailroom.connect.answer_next(if site == 1 { none } else { stall })
    }

    expect notices(send_to([1, 2, 3, 4, 5])).last() == untried

    Mailroom.connect.answer_next(none)
    for _ in 0..3 { Mailroom.connect.answer_next(stall) }
    expect notices(send_to([1, 5, 2, 3, 4]))[..2] == ["sent earlier", "sent"]
  })
}

// How a site stands before a run, and what the relay does if it's tried.
type Site =
  | stalls(Command)
  | refuses(Command)
  | hangs_up(Command)
  | accepts
  | has_notice
  | over_limit

type Sites = List<Site> where 1 <= it.size <= 12

fn Site.trouble(self) -> Trouble? {
  match self {
    :stalls(at) => Trouble { reaction: :stalls, at }
    :refuses(at) => Trouble { reaction: :refuses, at }
    :hangs_up(at) => Trouble { reaction: :hangs_up, at }
    :accepts | :has_notice | :over_limit => none
  }
}

// What the report says of a site that's tried.
table reported(site: Site) -> Str {
  :stalls(_)   => "NOT SENT: the peer timed out"
  :refuses(_)  => "NOT SENT: the relay said 451 later"
  :hangs_up(_) => "NOT SENT: the relay closed the connection"
  else         => "sent"
}

// A plain model: after these sites have been tried, why is no other?
fn reason_to_stop(tried: [Site]) -> Str? {
  if tried.last() is some(last) and last is :refuses(:hello) | :hangs_up(:hello) {
    return reported(last)
  }

  if tried.last_items(3) is [:stalls(_), :stalls(_), :stalls(_)] { untried } else { none }
}

fn expect_run_follows_model(sites: [Site]) {
  var rows = List<Text>(), earlier_rows = List<Text>(), contacts = List<Text>()
  var tried = List<Site>(), report = List<Text>()
  for index, site in sites {
    if site is :over_limit {
      rows.push(row_of(index).replace("Z,0,", "Z,101,"))
      continue
    }

    rows.push(row_of(index))
    contacts.push(contact_of(index))
    if site is :has_notice {
      earlier_rows.push(row_of(index))
      report.push("sent earlier")
    } else if reason_to_stop(tried) is some(reason) {
      report.push(Text(reason))
    } else {
      tried.push(site)
      report.push(reported(site))
    }
  }

  with_sites([], () => {
    if not earlier_rows.is_empty() { expect run_on(earlier_rows).exit_code == 0 }
    for site in tried { Mailroom.connect.answer_next(site.trouble()) }
    result = run_on(rows)
    expect Mailroom.connect.calls.size == earlier_rows.size + tried.size
    expect notices(result) == report

    final_code = if sites.has(:over_limit) { 1 } else { 0 }
    is_complete = report.all(notice => notice.starts_with("sent"))
    expect result.exit_code == if is_complete { final_code } else { 3 }
    expect mailed().size == report.count(notice => notice.starts_with("sent"))

    // Once the relay is well again, everyone ends with one copy.
    expect run_on(rows).exit_code == final_code
    expect mailed().sorted() == contacts.sorted()
  })
}

test "whichever sites stall, the run agrees with a plain model" (sites: Sites) {
  expect_run_follows_model(sites)
}

// Drawn lists seldom have long rows of stalls, so this puts each kind of site among some.
test "only a site that's tried and doesn't stall starts the count again" (between: Site) {
  stalled = Site.stalls(each(Command.all))
  expect_run_follows_model([
    stalled,
    stalled,
    between,
    stalled,
    :accepts,
    :has_notice,
    :over_limit,
    :accepts,
  ])
}

// Each of these sites needs two messages: a first notice for a new contact, and a withdrawal for
// the one who's replaced. The relay may stall on either.
type StallPoint = first_notice | withdrawal
type StallPoints = List<StallPoint?> where 1 <= it.size <= 6

fn expect_each_site_counts_once(points: [StallPoint?]) {
  sites = List.filled_by(points.size, site => site)
  rows = sites.map(site => row_of(site).replace(",s", ",new").replace(",100", ",90"))
  with_sites([], () => {
    expect send_to(sites).exit_code == 0

    var firsts = List<Text>(), withdrawals = List<Text>(), connections = points.size
    timed_out = reported(:stalls(:contact))
    var stalled = List<Bool>()
    for point in points {
      if stalled.last_items(3) == [true, true, true] {
        firsts.push(untried)
        withdrawals.push(untried)
        continue
      }

      stalled.push(point is not none)
      firsts.push(if point == :first_notice { timed_out } else { "sent" })
      withdrawals.push(if point is none { "sent" } else { timed_out })
      troubles: List<Trouble?> = match point {
        some(:first_notice) => [stall]
        some(:withdrawal) => [none, stall]
        none => [none, none]
      }

      for trouble in troubles { Mailroom.connect.answer_next(trouble) }
      connections += troubles.size
    }

    result = run_on(rows, revise)
    expect notices(result) == firsts + withdrawals
    expect Mailroom.connect.calls.size == connections

    // Once the relay is well again, each old contact ends with two messages, and each new one with
    // one.
    expect run_on(rows, revise).exit_code == 0
    expect mailed().size == 3 * points.size and Set.of(mailed()).size == 2 * points.size
  })
}

test "a site that stalls is given up for the run, and counts once" (points: StallPoints) {
  expect_each_site_counts_once(points)
}

test "a message that goes through doesn't start the count again if its site then stalls" {
  point: StallPoint = each(:first_notice, :withdrawal)
  expect_each_site_counts_once([point, point, each(some(point), none), :withdrawal, none])
}

test "a site that --only leaves out doesn't start the count again" {
  with_sites([], () => {
    for _ in 0..3 { Mailroom.connect.answer_next(stall) }
    rows = [1, 2, 3, 4, 5].map(site => row_of(site))
    result = run_on(rows, send + " --only S5 --only S4 --only S2 --only S1")
    expect notices(result).map(notice => notice == untried) == [false, false, false, true]
    expect Mailroom.connect.calls.size == 3
  })
}

test "--only gets out a withdrawal that three slow sites hold up" {
  with_sites([], () => {
    expect send_to([4]).exit_code == 0
    rows = [1, 2, 3].map(site => row_of(site))
    for _ in 0..3 { Mailroom.connect.answer_next(stall) }
    held_up = ReportRow { contact: contact_of(4), message: "withdrawal", notice: untried }
    expect report_rows(run_on(rows, revise)).last() == held_up

    expect report_rows(run_on(rows, revise + " --only S4"))
      == [ReportRow { ..held_up, notice: "sent" }]
    expect mailed() == [contact_of(4), contact_of(4)]
  })
}
