// The told command.
import server/scenarios { CommandResult, check_all_or_nothing, run_command, write_file }
import ../test_helpers/fake_relay { FakeMailroom, Mailroom }
import ../test_helpers/scenes {
  disk_contents, preview, record_file, rejection, revise, run_in, send, write_old_record,
}
import ../test_helpers/usual_round { after_al_left, tell_al }

with scenarios
with Mailroom = FakeMailroom {}

const al_is_told = CommandResult { stdout: "Alder: al@alder.test now holds the withdrawal.\n" }

const all_sent_earlier = """
  Site   Contact         Message  Notice
  Alder  ann@alder.test  -        sent earlier
  Alder  amy@alder.test  -        sent earlier
  Cedar  al@alder.test   -        sent earlier

  """

test "a closed mailbox holds up the round until I say that its owner was told" {
  after_al_left(() => {
    for _ in 0..2 {
      blocked = run_command(revise)
      expect blocked.exit_code == 3 and blocked.stdout.count("withdrawal  NOT SENT") == 1
    }

    connections = Mailroom.connect.calls.size
    expect run_command(each(tell_al, "told alder AL@alder.test --folder march")) == al_is_told

    finished = run_command(revise)
    expect finished.exit_code == 0 and finished.stdout.ends_with(all_sent_earlier)
    expect run_command(send).exit_code == 0 and Mailroom.connect.calls.size == connections
  })
}

test "someone who holds no times for the site is named, and nothing changes" {
  (site, address): (Str, Str) = each(
    ("Alder", "al@alder.test"),   // He already holds the withdrawal.
    ("Alder", "amy@alder.test"),  // She's listed, but hasn't been mailed.
    ("Cedar", "ann@alder.test"),
    ("Aldr", "ann@alder.test"),
    ("Alder", "ann"),
  )
  after_al_left(() => {
    expect run_command(tell_al) == al_is_told
    before = disk_contents()
    expect run_command("told {site} {address} --folder march")
      == rejection("{address} holds no times for {site}")
    expect disk_contents() == before
  })
}

test "an unconfirmed contact has to be settled first" {
  after_al_left(() => {
    write_old_record("march", "Birch", 0, 60, `{"bo@birch.test": {"unconfirmed": "1"}}`)
    before = disk_contents()
    tell_bo = "told Birch bo@birch.test --folder march"
    expect run_command(tell_bo)
      == rejection("bo@birch.test has an unconfirmed message about Birch. First settle 1")
    expect disk_contents() == before

    expect run_command("settle 1 --as arrived --folder march").exit_code == 0
    expect run_command(tell_bo).exit_code == 0
  })
}

test "a missing or damaged folder is treated as by settle" {
  (folder, exit_code): (Str, Int) = each(("other", 2), ("sites.csv", 2), (".", 3), ("march", 3))
  after_al_left(() => {
    write_file(record_file("march", "Cedar"), "")
    before = disk_contents()
    result = run_in(folder, tell_al)
    expect result.exit_code == exit_code and disk_contents() == before
    expect result == run_command("settle 1 --as lost --folder {folder}")
  })
}

test "whatever fails, the contact is either told or left as they were" {
  after_al_left(() => check_all_or_nothing(tell_al, reads: [preview]))
}
