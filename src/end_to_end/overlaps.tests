// Runs that overlap: any command, while another is using its folder.
import io
import sim
import server/scenarios {
  check_concurrent, checkpoint, main_host, read_file, run_command, start_command, wait, write_file,
}
import ../test_helpers/fake_relay { FakeMailroom, Letter, Mailroom, Trouble }
import ../test_helpers/samples { cedar, example_alder, site_list, usual_sites }
import ../test_helpers/scenes {
  disk_contents, in_use, preview, revise, run_at_once, secure_send, send, with_sites,
}
import ../test_helpers/usual_round {
  after_al_left, doubtful_id, has_one_copy_each, is_revised_once, letters_to, tell_al,
  truthful_settling, write_changed_list,
}

with scenarios
with Mailroom = FakeMailroom {}

test "revisions don't queue up behind a send that the relay holds up" {
  with_sites([example_alder(4)], () => {
    Mailroom.connect.answer_next(Trouble { reaction: :stalls, at: :contact })
    held_up = start_command(send)
    wait(10s)

    for swing in [6, 8] {
      write_file("sites.csv", site_list([example_alder(swing)]))
      expect run_command(revise) == in_use
    }

    expect held_up.wait_for_exit(10m) == 3
    expect read_file("march/plan.txt") is some(plan) and plan.contains("13:39:02")

    expect run_command(revise).exit_code == 0
    expect Mailroom.delivered is [letter] and letter.message.contains("11:45:39")
  })
}

// What the sites were mailed, and what the saved plan says that they were.
fn mail_and_plan() -> (List<Letter>, Text?) {
  (copy Mailroom.delivered, read_file("march/plan.txt"))
}

// Mails the list as it stands. If that gets done, this returns how it left things.
fn catch_up() -> (List<Letter>, Text?)? {
  var result = run_command(send)
  if result.exit_code == 2 { result = run_command(revise) }
  if result == in_use { return none }
  expect result.exit_code is 0 | 1
  mail_and_plan()
}

type FolderState = missing | unused | mailed

const most_file_operations = 120

test "wherever a run is held up, its list never undoes the mail of a newer one" {
  state = each(FolderState.all)
  newer_rows: List<Text> =
    each([example_alder(8), cedar], [example_alder(6), cedar.replace(",0,0.001", ",1501,0")])
  operation = each(1..=most_file_operations)
  with_sites([example_alder(4), cedar], () => {
    if state is :unused { write_file("march/notes.txt", "") }
    if state is :mailed { expect run_command(send).exit_code == 0 }

    write_file("sites.csv", site_list([example_alder(6), cedar]))
    (_, newer) = sim.pause_at_file_operation(
      operation,
      3s,
      () => run_command(if state is :mailed { revise } else { send }),
      _ => {
        write_file("sites.csv", site_list(newer_rows.map(row => row[..])))
        catch_up()
      },
    )

    if operation == most_file_operations { expect newer is none }  // So none was left out.
    if newer is some(some(left)) { expect mail_and_plan() == left }
  })
}

test "while a run has the folder, any other gives up at once, unless both only look" {
  is_shared = each(true, false)
  other: Str = each(
    preview,
    send,
    revise,
    "settle 1 --as lost --folder march",
    "told Alder ann@alder.test --folder march",
  )
  with_sites([example_alder(4)], () => {
    write_file("march/plan.txt", "the old plan")
    _lock = main_host().run_function(() => io.lock("march/", shared: is_shared))
    before = disk_contents()
    started = Clock.monotonic()
    result = run_command(other)
    expect Clock.monotonic() - started < 1s
    expect disk_contents() == before and Mailroom.delivered.is_empty()
    expect if is_shared and other == preview { result.exit_code == 0 } else { result == in_use }
  })
}

test "two people who send at once mail each contact once" {
  with_sites(usual_sites, () => {
    command = secure_send()
    since = checkpoint()
    results = run_at_once([command, command])
    expect results.all(result => result.exit_code == 1)
    expect since.outgoing_calls("MAIL").size == 3
  })
}

test "of two different plans that are sent at once, only one is saved and mailed" {
  with_sites(usual_sites, () => {
    commands: List<Text> = [send, send.replace("1d", "1h")]
    results = run_at_once(commands)
    expect results.map(result => result.exit_code).sorted() == [1, 2] and has_one_copy_each()

    shown = if results[0].exit_code == 1 { "2027-03-03T10:00:00Z" } else { "2027-03-02T11:00:00Z" }
    expect read_file("march/plan.txt") is some(plan) and plan.contains(shown)
    expect letters_to("cy@cedar.test")[0].message.contains("Restore by:     {shown}")
  })
}

test "people who revise and look at once send each message once, and see none in doubt" {
  with_sites(usual_sites, () => {
    expect run_command(send).exit_code == 1
    write_changed_list()
    commands: List<Text> = [revise, preview, revise]
    results = run_at_once(commands)
    expect results.all(result => result.exit_code == 1) and is_revised_once()
    expect results[1].stdout.count(" due\n") is 0 | 4
    expect not results[1].stdout.contains("UNCONFIRMED")
  })
}

test "of two people who each revise a site at once, only the later one finds the work done" {
  with_sites(usual_sites, () => {
    expect run_command(send).exit_code == 1
    write_changed_list()
    commands: List<Text> = ["{revise} --only Alder", "{revise} --only Cedar"]
    results = run_at_once(commands)
    expect results.map(result => result.exit_code).sorted() == [1, 3] and is_revised_once()
  })
}

test "settling a lost message while others send gives each contact one copy" {
  with_sites(usual_sites, () => {
    Mailroom.receive.answer_next(:loses_and_hangs_up)
    settle = truthful_settling(doubtful_id(run_command(send)))
    commands: List<Text> = [settle, send, settle, send]
    results = run_at_once(commands)
    expect [results[0].exit_code, results[2].exit_code].sorted() == [0, 2]

    expect run_command(send).exit_code == 1
    expect has_one_copy_each()
  })
}

test "two people who each tell a contact of one site at once lose neither change" {
  after_al_left(() => {
    check_concurrent(tell_al, tell_al.replace("al@", "ann@"), reads: [preview], busy: ["is in use"])
  })
}
