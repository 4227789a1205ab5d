// How a round begins: when `send` makes a folder, and which folders `--revise` takes for a round.
import io
import system
import server/scenarios { CommandResult, main_host, read_file, run_command, write_file }
import ../test_helpers/fake_relay { FakeMailroom, Mailroom }
import ../test_helpers/march { in_march, march_plan }
import ../test_helpers/samples { site_list }
import ../test_helpers/scenes {
  disk_contents, offline, preview, record_file, rejection, revise, run_in, send, unsent, with_list,
  write_old_record,
}

with scenarios
with Mailroom = FakeMailroom {}

fn no_round(folder: Str) -> CommandResult {
  rejection(
    "{folder} has no saved plan or record to revise, so check --folder. "
      + "A round begins with a plain send"
  )
}

test "--revise with a mistyped folder doesn't start afresh" {
  in_march(() => {
    for typed in ["marhc", "marhc/./"] { expect run_in(typed, offline(revise)) == no_round(typed) }

    expect run_in("marhc", preview) == rejection("\"marhc/\": no such file or folder")
  })
}

const one_site_to_mail = """
  Site   Outage start          Restore by            Seconds  Why
  Alder  2027-03-02T08:00:00Z  2027-03-02T08:16:40Z     1000  reaches the 100 ns limit
  Birch  2027-03-02T08:00:00Z  REFUSED                     -  its offset of 150 ns is already over the 100 ns limit

  1 planned, 1 refused, with a horizon of 86400 s

  There are no notices to send.

  """

test "a missing folder is only made once the list and the options have passed" {
  planned = "Alder,ann@alder.test,2027-03-02T08:00:00Z,0,0.1,0,0,0,100"
  list = site_list([planned, "Birch,bo@birch.test,2027-03-02T08:00:00Z,150,0,0,0,0,100"])
  with_list(list, () => {
    write_file("twice.csv", site_list([planned, planned.replace("Alder", "ALDER")]))
    before = disk_contents()
    expect run_command(offline(revise.replace("sites.csv", "twice.csv"))) == no_round("march")
    expect run_command(offline(send.replace("sites.csv", "twice.csv")))
      == rejection("twice.csv: ALDER is listed twice, on line 3")

    expect run_command(offline("{send} --user ops"))
      == rejection("--user needs TLS, to protect the password")

    expect run_command(preview) == rejection("\"march/\": no such file or folder")
    expect disk_contents() == before

    first = run_command(offline("{send} --only Birch"))
    expect first.exit_code == 3 and first.stdout == one_site_to_mail
    expect first.stderr.contains("Alder: ann@alder.test")

    write_file(record_file("march", "Alder"), "\{\n")
    damaged = run_command("told Alder ann@alder.test --folder march")
    expect damaged.exit_code == 3 and damaged.stdout == "" and damaged.stderr.contains("is damaged")
  })
}

// What a path can lead to. A save that's interrupted leaves a hidden file.
data Contents {
  other_file: Bool,
  records_folder: Bool,
  hidden_files: Bool,
  plan: Bool,
  record: Bool,
}

test "--revise goes ahead just where there's a plan or a record, and creates nothing elsewhere" (
  has: Contents,
) {
  folder: Str = each("may", "2027/may")
  in_march(() => {
    if has.other_file { write_file("{folder}/notes.txt", "") }
    if has.records_folder {
      main_host().run_function(() => io.make_folders(system.any_path("{folder}/sent")))
    }

    if has.hidden_files { write_file("{folder}/sent/.leftover", "") }
    if has.plan { write_file("{folder}/plan.txt", "the old plan") }
    if has.record {
      write_old_record(folder, "Dale", 0, 60, `{"di@dale.test": "sent"}`)
    }

    before = disk_contents()
    result = run_in(folder, offline(revise))
    if has.plan or has.record {
      expect result.stdout.count(unsent) == if has.record { 4 } else { 3 }
      expect read_file("{folder}/plan.txt") == march_plan
    } else {
      expect result == no_round(folder) and disk_contents() == before
    }
  })
}
