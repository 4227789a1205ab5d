// These tests run the real commands while another run is using their folder.
import server/scenarios { CommandResult, read_file, run_command, start_command, wait, write_file }
import ./fake_relay { FakeMailroom, Mailroom, Trouble, revise, send }
import ./main
import ./samples { site_list }

with scenarios
with Mailroom = FakeMailroom {}

const in_use = CommandResult {
  exit_code: 3,
  stderr: "holdover: outage is in use by another run. Try again when it has finished\n",
}

fn with_relay(scene: fn()) {
  scenarios.run(main.main, autostart: false, beside: fake_relay.serve, scene)
}

fn alder(swing: Int) -> Text {
  "Alder,ann@alder.test,2027-03-02T08:00:00Z,40,0.02,0.1,0.01,{swing},1500"
}

test "revisions don't queue up behind a send that the relay holds up" {
  with_relay(() => {
    write_file("sites.csv", site_list([alder(4)]))
    Mailroom.connect.answer_next(Trouble { reaction: :stalls, at: :contact })
    held_up = start_command(send)
    wait(10s)

    for swing in [6, 8] {
      write_file("sites.csv", site_list([alder(swing)]))
      expect run_command(revise) == in_use
    }

    expect held_up.wait_for_exit(10m) == 3
    expect read_file("outage/plan.txt") is some(plan) and plan.contains("13:39:02")

    expect run_command(revise).exit_code == 0
    expect Mailroom.delivered is [letter] and letter.message.contains("11:45:39")
  })
}
