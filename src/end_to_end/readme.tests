// The examples in README.md, on the lists in examples/.
import server/scenarios { CommandResult, run_command, write_file }
import ../test_helpers/fake_relay { FakeMailroom, Mailroom }
import ../test_helpers/scenes { preview, revise, send, with_list }

with scenarios
with Mailroom = FakeMailroom {}

const readme: [u8] = embed "../../README.md"
const first_list: [u8] = embed "../../examples/sites.csv"
const revised_list: [u8] = embed "../../examples/revised.csv"

fn is_in_readme(output: Str) -> Bool {
  indented = output.lines().map(line => if line.is_empty() { Text() } else { "    {line}" })
  not output.is_empty() and readme.contains(indented.join("\n") + "\n\n")
}

test "the examples print what README.md shows" {
  with_list(first_list.utf8_lossy(), () => {
    plan = run_command("plan sites.csv --horizon 1d")
    expect plan.exit_code == 1 and is_in_readme(plan.stdout)
    expect is_in_readme(run_command(send).stdout.trim_prefix("{plan.stdout}\n"))

    write_file("sites.csv", revised_list)
    due = run_command(preview).stdout
    expect is_in_readme(due)

    if each(true, false) {
      expect run_command(revise)
        == CommandResult { exit_code: 1, stdout: due.replace(" due\n", " sent\n") }
    } else {
      early = run_command("{revise} --only Alder")
      expect early.exit_code == 3 and is_in_readme(early.stdout + early.stderr)
    }
  })
}
