// These tests run the real commands with --only.
import server/scenarios { CommandResult, run_command, write_file }
import ./main
import ./samples { site_list, write_old_record }

with scenarios

const birch = "Birch,bo@birch.test,2027-03-02T09:00:00Z,-120.5,0.002,0.001,0.003,2,100"
const cedar = "Cedar,cy@cedar.test,2027-03-09T10:00:00Z,5,-0.001,0.0005,0.002,1.5,1000"

// Since they were mailed, Alder's swing has risen, Amy has replaced Al, and Cedar starts later.
const new_alder = "Alder,ann@alder.test;amy@alder.test,2027-03-02T08:00:00Z,40,0.02,0.1,0.01,8,1500"
const new_cedar = cedar.replace("T10", "T14")

const new_plan = """
  Site   Outage start          Restore by            Seconds  Why
  Cedar  2027-03-09T14:00:00Z  2027-03-10T14:00:00Z    86400  capped at the horizon
  Birch  2027-03-02T09:00:00Z  REFUSED                     -  its offset of -120.5 ns is already over the 100 ns limit
  Alder  2027-03-02T08:00:00Z  2027-03-02T11:45:39Z    13539  reaches the 1500 ns limit

  2 planned, 1 refused, with a horizon of 86400 s

  """

const alder_preview = """
  Site   Contact         Message     Notice
  Alder  ann@alder.test  revision    due
  Alder  amy@alder.test  first       due
  Alder  al@alder.test   withdrawal  due

  """

const cedar_and_dale_preview = """
  Site       Contact        Message     Notice
  Cedar      cy@cedar.test  revision    due
  Dale Hill  dan@dale.test  withdrawal  due
  Dale Hill  di@dale.test   withdrawal  due

  """

const no_notices = "There are no notices to send.\n"

// Alder, Cedar and Dale Hill have been mailed, and the list now drops Dale Hill.
fn in_march(scene: fn()) {
  scenarios.run(main.main, autostart: false, () => {
    write_file("sites.csv", site_list([new_cedar, birch, new_alder]))
    to_alder = `{"ann@alder.test": "sent", "al@alder.test": "sent"}`
    to_dale = `{"di@dale.test": "sent", "dan@dale.test": "sent"}`
    write_old_record("march", "Alder", 1803974400, 1803994742, to_alder)
    write_old_record("march", "Cedar", 1804586400, 1804672800, `{"cy@cedar.test": "sent"}`)
    write_old_record("march", "Dale Hill", 1804680000, 1804683600, to_dale)
    scene()
  })
}

const preview = "plan sites.csv --horizon 1d --folder march"

fn rejection(message: Str) -> CommandResult {
  CommandResult { exit_code: 2, stderr: "holdover: {message}\n" }
}

test "plan shows every site's time, and just the named sites' notices in their usual order" {
  (options, notices): (Str, Str) = each(
    ("--only Alder", alder_preview),
    (`--only " ALDER "`, alder_preview),
    (`--only "dale hill" --only CEDAR --only Cedar`, cedar_and_dale_preview),
    ("--only Birch", no_notices),
  )
  in_march(() => {
    expect run_command("{preview} {options}")
      == CommandResult { exit_code: 1, stdout: "{new_plan}\n{notices}" }
  })
}

test "plan needs a folder for --only" {
  in_march(() => {
    expect run_command("plan sites.csv --horizon 1d --only Alder")
      == rejection("--only needs --folder")
  })
}

test "plan rejects a name that's neither listed nor mailed" {
  name: Str = each("Aldr", "Dale", "", "Elm")
  in_march(() => {
    write_old_record("march", "Elm", 1804680000, 1804683600, "\{}")  // Its message was refused.
    expect run_command("{preview} --only Alder --only \"{name}\" --only Fir")
      == rejection("no site is named {name}")
  })
}
