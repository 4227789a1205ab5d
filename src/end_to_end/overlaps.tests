// These tests run the real commands while another run is using their folder.
import io
import sim
import server/scenarios { main_host, read_file, run_command, start_command, wait, write_file }
import ../test_helpers/fake_relay { FakeMailroom, Letter, Mailroom, Trouble }
import ../test_helpers/samples { cedar, example_alder, site_list }
import ../test_helpers/scenes { disk_contents, in_use, preview, revise, send, with_sites }

with scenarios
with Mailroom = FakeMailroom {}

test "revisions don't queue up behind a send that the relay holds up" {
  with_sites([example_alder(4)], () => {
    Mailroom.connect.answer_next(Trouble { reaction: :stalls, at: :contact })
    held_up = start_command(send)
    wait(10s)

    for swing in [6, 8] {
      write_file("sites.csv", site_list([example_alder(swing)]))
      expect run_command(revise) == in_use
    }

    expect held_up.wait_for_exit(10m) == 3
    expect read_file("march/plan.txt") is some(plan) and plan.contains("13:39:02")

    expect run_command(revise).exit_code == 0
    expect Mailroom.delivered is [letter] and letter.message.contains("11:45:39")
  })
}

// What the sites were mailed, and what the saved plan says that they were.
fn mail_and_plan() -> (List<Letter>, Text?) {
  (copy Mailroom.delivered, read_file("march/plan.txt"))
}

// Mails the list as it stands. If that gets done, this returns how it left things.
fn catch_up() -> (List<Letter>, Text?)? {
  var result = run_command(send)
  if result.exit_code == 2 { result = run_command(revise) }
  if result == in_use { return none }
  expect result.exit_code is 0 | 1
  mail_and_plan()
}

type FolderState = missing | unused | mailed

const most_file_operations = 120

test "wherever a run is held up, its list never undoes the mail of a newer one" {
  state = each(FolderState.all)
  newer_rows: List<Text> =
    each([example_alder(8), cedar], [example_alder(6), cedar.replace(",0,0.001", ",1501,0")])
  operation = each(1..=most_file_operations)
  with_sites([example_alder(4), cedar], () => {
    if state is :unused { write_file("march/notes.txt", "") }
    if state is :mailed { expect run_command(send).exit_code == 0 }

    write_file("sites.csv", site_list([example_alder(6), cedar]))
    (_, newer) = sim.pause_at_file_operation(
      operation,
      3s,
      () => run_command(if state is :mailed { revise } else { send }),
      _ => {
        write_file("sites.csv", site_list(newer_rows.map(row => row[..])))
        catch_up()
      },
    )

    if operation == most_file_operations { expect newer is none }  // So none was left out.
    if newer is some(some(left)) { expect mail_and_plan() == left }
  })
}

test "while a run has the folder, any other gives up at once, unless both only look" {
  is_shared = each(true, false)
  other: Str = each(
    preview,
    send,
    revise,
    "settle 1 --as lost --folder march",
    "told Alder ann@alder.test --folder march",
  )
  with_sites([example_alder(4)], () => {
    write_file("march/plan.txt", "the old plan")
    _lock = main_host().run_function(() => io.lock("march/", shared: is_shared))
    before = disk_contents()
    started = Clock.monotonic()
    result = run_command(other)
    expect Clock.monotonic() - started < 1s
    expect disk_contents() == before and Mailroom.delivered.is_empty()
    expect if is_shared and other == preview { result.exit_code == 0 } else { result == in_use }
  })
}
