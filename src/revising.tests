// These tests run the real commands on folders that were written before times could be revised.
import codec
import sha256
import server/scenarios { CommandResult, read_file, run_command, write_file }
import ./main
import ./samples { birch, header, site_list }

with scenarios

fn record_file(folder: Str, site: Str) -> Text {
  "{folder}/sent/{codec.hex(sha256.sha256(site.lower_ascii()))}.json"
}

fn write_old_record(folder: Str, site: Str, start: Int, end: Int, contacts: Str) {
  write_file(
    record_file(folder, site),
    "\{\"site\": \"{site}\", \"outage_start\": {start}, \"restore_by\": {end}, \"contacts\": {contacts}}",
  )
}

// Alder's swing has risen, Birch is over its limit, Dale is dropped and Elm is new.
const march_list = """
  {header}
  Cedar,Cy@cedar.test,2027-03-02T10:00:00Z,0,0,0,0.001,5,1000
  Birch,Bo@birch.test;bea@birch.test,2027-03-02T09:00:00Z,150,0.2,0,0,0,100
  Alder,ann@alder.test;amy@alder.test,2027-03-02T08:00:00Z,20,0.02,0.1,0.01,8,1500
  Elm,ed@elm.test,2027-03-02T12:00:00Z,101,0,0,0,0,100

  """

const march_plan = """
  Site   Outage start          Restore by            Seconds  Why
  Cedar  2027-03-02T10:00:00Z  2027-03-03T10:00:00Z    86400  capped at the horizon
  Birch  2027-03-02T09:00:00Z  REFUSED                     -  its offset of 150 ns is already over the 100 ns limit
  Alder  2027-03-02T08:00:00Z  2027-03-02T11:48:31Z    13711  reaches the 1500 ns limit
  Elm    2027-03-02T12:00:00Z  REFUSED                     -  its offset of 101 ns is already over the 100 ns limit

  2 planned, 2 refused, with a horizon of 86400 s

  """

const march_preview = """
  Site   Contact         Message     Notice
  Cedar  Cy@cedar.test   -           sent earlier
  Alder  ann@alder.test  revision    due
  Alder  amy@alder.test  first       due
  Alder  al@alder.test   withdrawal  due
  Birch  bo@birch.test   withdrawal  due
  Dale   dan@dale.test   withdrawal  due
  Dale   di@dale.test    withdrawal  due

  """

fn in_march(scene: fn()) {
  scenarios.run(main.main, autostart: false, files: [("new.csv", march_list.bytes)], () => {
    write_file("march/plan.txt", "the old plan")
    write_old_record(
      "march",
      "Alder",
      1803974400,
      1803994981,
      `{"ann@alder.test": "sent", "al@alder.test": "sent"}`,
    )
    write_old_record(
      "march",
      "Dale",
      1803985200,
      1803986200,
      `{"di@dale.test": "sent", "dan@dale.test": "sent"}`,
    )
    write_old_record("march", "Birch", 1803978000, 1803978500, `{"bo@birch.test": "sent"}`)
    write_old_record(
      "march",
      "Cedar",
      1803981600,
      1804068000,
      `{"cy@cedar.test": "sent", "col@cedar.test": "sent"}`,
    )
    scene()
  })
}

const preview_march = "plan new.csv --horizon 1d --folder march"

test "plan shows who is due which message, and changes nothing" {
  in_march(() => {
    record = read_file(record_file("march", "Alder"))
    expect run_command(preview_march)
      == CommandResult { exit_code: 1, stdout: "{march_plan}\n{march_preview}" }
    expect read_file("march/plan.txt") == "the old plan"
    expect read_file(record_file("march", "Alder")) == record
  })
}

test "plan tells a missing folder from a damaged record" {
  in_march(() => {
    expect run_command(preview_march.replace("march", "may"))
      == CommandResult { exit_code: 2, stderr: "holdover: \"may/\": no such file or folder\n" }
    expect run_command(preview_march.replace("march", "new.csv")).exit_code == 2

    write_file(record_file("march", "Dale"), "")
    damaged = run_command(preview_march)
    expect damaged.exit_code == 3 and damaged.stdout == "" and damaged.stderr.contains("damaged")
  })
}

test "nobody holds anything in a folder that has never been used" {
  in_march(() => {
    write_file("may/notes.txt", "")
    preview_may = preview_march.replace("march", "may")
    expect run_command(preview_may).stdout.count("first    due\n") == 3

    write_file("new.csv", site_list([birch]))
    refused = run_command(preview_may)
    expect refused.exit_code == 1
    expect refused.stdout.ends_with(" s\n\nThere are no notices to send.\n")
  })
}
