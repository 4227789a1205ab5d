// The option --only, of `send` and of `plan --folder`.
import server/scenarios { CommandResult, read_file, run_command, write_file }
import ../test_helpers/fake_relay { FakeMailroom, Mailroom }
import ../test_helpers/samples { birch, example_alder, site_list }
import ../test_helpers/scenes {
  mailed, offline, preview, rejection, revise, run_in, send, with_sites, write_old_record,
}

with scenarios
with Mailroom = FakeMailroom {}

const mailed_alder = example_alder(4, "ann@alder.test;al@alder.test")
const mailed_cedar = "Cedar,cy@cedar.test,2027-03-09T10:00:00Z,5,-0.001,0.0005,0.002,1.5,1000"
const dale = "Dale Hill,di@dale.test;dan@dale.test,2027-03-10T12:00:00Z,0,0.1,0,0,0,360"

// Since they were mailed, Alder's swing has risen, Amy has replaced Al, and Cedar starts later.
const new_alder = example_alder(8, "ann@alder.test;amy@alder.test")
const new_cedar = mailed_cedar.replace("T10", "T14")

const new_plan = """
  Site   Outage start          Restore by            Seconds  Why
  Cedar  2027-03-09T14:00:00Z  2027-03-10T14:00:00Z    86400  capped at the horizon
  Birch  2027-03-02T09:00:00Z  REFUSED                     -  its offset of -120.5 ns is already over the 100 ns limit
  Alder  2027-03-02T08:00:00Z  2027-03-02T11:45:39Z    13539  reaches the 1500 ns limit

  2 planned, 1 refused, with a horizon of 86400 s

  """

const alder_preview = """
  Site   Contact         Message     Notice
  Alder  ann@alder.test  revision    due
  Alder  amy@alder.test  first       due
  Alder  al@alder.test   withdrawal  due

  """

const cedar_and_dale_preview = """
  Site       Contact        Message     Notice
  Cedar      cy@cedar.test  revision    due
  Dale Hill  dan@dale.test  withdrawal  due
  Dale Hill  di@dale.test   withdrawal  due

  """

const no_notices = "There are no notices to send.\n"

// Alder, Cedar and Dale Hill have been mailed, and the list now drops Dale Hill.
fn with_three_sites_mailed(scene: fn()) {
  with_sites([new_cedar, birch, new_alder], () => {
    to_alder = `{"ann@alder.test": "sent", "al@alder.test": "sent"}`
    to_dale = `{"di@dale.test": "sent", "dan@dale.test": "sent"}`
    write_old_record("march", "Alder", 1803974400, 1803994742, to_alder)
    write_old_record("march", "Cedar", 1804586400, 1804672800, `{"cy@cedar.test": "sent"}`)
    write_old_record("march", "Dale Hill", 1804680000, 1804683600, to_dale)
    scene()
  })
}

fn is_untouched() -> Bool { mailed().is_empty() and read_file("march/plan.txt") is none }

test "plan shows every site's time, and just the named sites' notices in their usual order" {
  (options, notices): (Str, Str) = each(
    ("--only Alder", alder_preview),
    (`--only " ALDER "`, alder_preview),
    (`--only "dale hill" --only CEDAR --only Cedar`, cedar_and_dale_preview),
    ("--only Birch", no_notices),
  )
  with_three_sites_mailed(() => {
    expect run_command("{preview} {options}")
      == CommandResult { exit_code: 1, stdout: "{new_plan}\n{notices}" }
  })
}

test "plan needs a folder for --only" {
  with_three_sites_mailed(() => {
    expect run_command("plan sites.csv --horizon 1d --only Alder")
      == rejection("--only needs --folder")
  })
}

test "a name that's neither listed nor mailed is rejected" {
  name: Str = each("Aldr", "Dale", "", "Elm")
  command: Str = each(preview, send, revise)
  with_three_sites_mailed(() => {
    write_old_record("march", "Elm", 1804680000, 1804683600, "\{}")  // Its message was refused.
    expect run_command("{command} --only Alder --only \"{name}\" --only Fir")
      == rejection("no site is named {name}")
    expect is_untouched()
  })
}

test "the whole list is still checked" {
  with_three_sites_mailed(() => {
    // Alder is as it was mailed, but the other sites need --revise.
    write_file("sites.csv", site_list([mailed_alder, new_cedar, dale]))
    changed = run_command("{send} --only Alder")
    expect changed.exit_code == 2 and changed == run_command(send)

    write_file("sites.csv", site_list([new_alder, mailed_cedar.replace("@cedar.test", ""), dale]))
    expect run_command("{revise} --only Alder")
      == rejection(`sites.csv: "cy" isn't an email address, on line 3`)
    expect is_untouched()
  })
}

const unchanged_output = """
  Site       Outage start          Restore by            Seconds  Why
  Alder      2027-03-02T08:00:00Z  2027-03-02T13:39:02Z    20342  reaches the 1500 ns limit
  Birch      2027-03-02T09:00:00Z  REFUSED                     -  its offset of -120.5 ns is already over the 100 ns limit
  Cedar      2027-03-09T10:00:00Z  2027-03-10T10:00:00Z    86400  capped at the horizon
  Dale Hill  2027-03-10T12:00:00Z  2027-03-10T13:00:00Z     3600  reaches the 360 ns limit

  3 planned, 1 refused, with a horizon of 86400 s

  Site       Contact        Notice
  Dale Hill  di@dale.test   sent earlier
  Dale Hill  dan@dale.test  sent earlier

  """

test "if nobody waits, send exits as it does without --only" {
  with_three_sites_mailed(() => {
    write_file("sites.csv", site_list([mailed_alder, birch, mailed_cedar, dale]))
    expect run_command(send + ` --only "Dale Hill"`)
      == CommandResult { exit_code: 1, stdout: unchanged_output }
  })
}

const unsent_output = """
  Site       Outage start          Restore by            Seconds  Why
  Alder      2027-03-02T08:00:00Z  2027-03-02T11:45:39Z    13539  reaches the 1500 ns limit
  Cedar      2027-03-09T10:00:00Z  2027-03-10T10:00:00Z    86400  capped at the horizon
  Dale Hill  2027-03-10T12:00:00Z  2027-03-10T13:00:00Z     3600  reaches the 360 ns limit

  3 planned, 0 refused, with a horizon of 86400 s

  Site   Contact         Message     Notice
  Alder  ann@alder.test  revision    NOT SENT: 127.0.0.1:1: refused
  Alder  amy@alder.test  first       NOT SENT: 127.0.0.1:1: refused
  Alder  al@alder.test   withdrawal  NOT SENT: 127.0.0.1:1: refused

  Run this command again to send what wasn't sent. Nobody gets a second copy.

  """

test "a named site's messages that aren't sent are reported as usual" {
  with_three_sites_mailed(() => {
    write_file("sites.csv", site_list([new_alder, mailed_cedar, dale]))
    expect run_command(offline(revise) + " --only alder")
      == CommandResult { exit_code: 3, stdout: unsent_output }
  })
}

const reminder = "holdover: these sites weren't named, and their contacts are still waiting:\n"

test "one site can be revised ahead of the others, and send exits with 3 until none waits" {
  with_three_sites_mailed(() => {
    expect run_command("{revise} --only Alder") == CommandResult {
      exit_code: 3,
      stdout: "{new_plan}\n{alder_preview.replace("due", "sent")}",
      stderr: "{reminder}  Cedar: cy@cedar.test\n  Dale Hill: dan@dale.test, di@dale.test\n",
    }

    expect read_file("march/plan.txt") == new_plan
    expect mailed() == ["ann@alder.test", "amy@alder.test", "al@alder.test"]

    // The saved plan has Cedar's new times, but Cy doesn't.
    expect run_command(send).exit_code == 2

    expect run_command(revise + ` --only "dale hill" --only cedar --only Cedar`) == CommandResult {
      exit_code: 1,
      stdout: "{new_plan}\n{cedar_and_dale_preview.replace("due", "sent")}",
    }

    expect mailed()[3..] == ["cy@cedar.test", "dan@dale.test", "di@dale.test"]
    expect run_command(revise + ` --only "Dale Hill"`)
      == CommandResult { exit_code: 1, stdout: "{new_plan}\n{no_notices}" }
  })
}

test "a site that's waiting for its first notice makes send exit with 3, even with no rows" {
  with_three_sites_mailed(() => {
    expect run_in("april", "{send} --only Birch") == CommandResult {
      exit_code: 3,
      stdout: "{new_plan}\n{no_notices}",
      stderr: "{reminder}  Cedar: cy@cedar.test\n  Alder: ann@alder.test, amy@alder.test\n",
    }

    expect mailed().is_empty() and read_file("april/plan.txt") == new_plan
  })
}
