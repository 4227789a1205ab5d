// `plan --folder`, which shows who is due a message.
import server/scenarios { CommandResult, read_file, run_command, write_file }
import ../test_helpers/fake_relay { FakeMailroom, Mailroom }
import ../test_helpers/march { in_march, march_plan, march_preview }
import ../test_helpers/samples { birch, site_list }
import ../test_helpers/scenes { preview, record_file, rejection, run_in }

with scenarios
with Mailroom = FakeMailroom {}

test "plan shows who is due which message, and changes nothing" {
  in_march(() => {
    record = read_file(record_file("march", "Alder"))
    expect run_command(preview)
      == CommandResult { exit_code: 1, stdout: "{march_plan}\n{march_preview}" }
    expect read_file("march/plan.txt") == "the old plan"
    expect read_file(record_file("march", "Alder")) == record
  })
}

test "plan tells a missing folder from a damaged record" {
  in_march(() => {
    expect run_in("may", preview) == rejection("\"may/\": no such file or folder")
    expect run_in("sites.csv", preview).exit_code == 2

    write_file(record_file("march", "Dale"), "")
    damaged = run_command(preview)
    expect damaged.exit_code == 3 and damaged.stdout == "" and damaged.stderr.contains("damaged")
  })
}

test "nobody holds anything in a folder that has never been used" {
  in_march(() => {
    write_file("may/notes.txt", "")
    expect run_in("may", preview).stdout.count("first    due\n") == 3

    write_file("sites.csv", site_list([birch]))
    refused = run_in("may", preview)
    expect refused.exit_code == 1
    expect refused.stdout.ends_with(" s\n\nThere are no notices to send.\n")
  })
}
