// The settle command.
import server/scenarios { checkpoint, main_host, run_command, set_peer, write_file }
import ../test_helpers/fake_relay { FakeMailroom, Mailroom }
import ../test_helpers/march { in_march }
import ../test_helpers/samples { cedar, site_list, usual_sites }
import ../test_helpers/scenes {
  notices, record_file, rejection, run_in, secure_send, send, settled, unconfirmed_id, with_sites,
}
import ../test_helpers/usual_round { doubtful_id, has_one_copy_each, truthful_settling }

with scenarios
with Mailroom = FakeMailroom {}

test "an unconfirmed notice is sent again only once it's settled as lost" {
  with_sites(usual_sites, () => {
    command = secure_send()
    write_file("sites.csv", site_list([cedar]))
    set_peer("smtp", :drop)
    doubtful = run_command(command)
    expect doubtful.exit_code == 3 and doubtful.stdout.contains("holdover settle")
    id = unconfirmed_id(notices(doubtful)[0]) else panic("it's in doubt")

    set_peer("smtp", :ok)
    since = checkpoint()
    expect run_command(command) == doubtful

    (fate, copies) = each(("arrived", 0), ("lost", 1))
    settle = "settle {id} --as {fate} --folder march"
    expect run_command(settle).exit_code == 0
    expect run_command(settle) == rejection("no unconfirmed message has the id {id}")

    expect run_command(command).exit_code == 0
    expect since.outgoing_calls("MAIL").size == copies
  })
}

// Ann's revision and Bo's withdrawal are in doubt. Each would replace other times.
const alder_in_doubt = """
  \{"stet_version": 2, "site": "Alder", "contacts": \{"ann@alder.test": \{"unconfirmed": ["1",
  \{"times": \{"outage_start": 1803974400, "restore_by": 1803987939}},
  \{"times": \{"outage_start": 1803974400, "restore_by": 1803994742}}]}}}
  """

const birch_in_doubt = """
  \{"stet_version": 2, "site": "Birch", "contacts": \{"bo@birch.test": \{"unconfirmed": ["2",
  "withdrawal", \{"times": \{"outage_start": 1803978000, "restore_by": 1803979000}}]}}}
  """

test "settle says which message it settled, and nothing of what's due" {
  (fate, words): (Str, Str) = each(("arrived", "arrived"), ("lost", "was lost"))
  in_march(() => {
    write_file(record_file("april", "Alder"), alder_in_doubt)
    write_file(record_file("april", "Birch"), birch_in_doubt)
    expect run_command("settle 2 --as {fate} --folder april")
      == settled("Birch: the withdrawal {words}.")
    expect run_command("settle 1 --as {fate} --folder april")
      == settled("Alder: the notice for 2027-03-02T11:45:39Z {words}.")
  })
}

test "settle tells a failing disk from a mistyped folder" {
  with_sites(usual_sites, () => {
    Mailroom.receive.answer_next(:loses_and_hangs_up)
    settle = truthful_settling(doubtful_id(run_command(send)))
    expect run_in("other", settle).exit_code == 2

    main_host().edit_disk(disk => { disk.failing_syncs = 1 })
    expect run_command(settle).exit_code == 3
  })
}

test "whatever fails while a message is settled, each contact ends with one copy" {
  with_sites(usual_sites, () => {
    Mailroom.set_ending(each(:keeps_and_hangs_up, :loses_and_hangs_up))
    settle = truthful_settling(doubtful_id(run_command(send)))
    Mailroom.set_ending(:accepts)
    first = simulate(() => run_command(settle))
    expect first.exit_code != 2  // Nothing is wrong with the command.
    if first.exit_code != 0 { _ = run_command(settle) }

    expect run_command(send).exit_code == 1
    expect has_one_copy_each()
  })
}
