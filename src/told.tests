// These tests run the real told command.
import server/scenarios { CommandResult, run_command, write_file }
import ./fake_relay { FakeMailroom, Mailroom, revise, send }
import ./main
import ./samples { alder, cedar, site_list }

with scenarios
with Mailroom = FakeMailroom {}

const tell_al = "told Alder al@alder.test --folder outage"
const al_is_told = CommandResult { stdout: "Alder: al@alder.test now holds the withdrawal.\n" }

// Al was mailed about both sites. Since then, Alder's time has changed, and he has left it.
fn after_al_left(scene: fn()) {
  scenarios.run(main.main, autostart: false, beside: fake_relay.serve, () => {
    als_cedar = cedar.replace("cy@cedar.test", "al@alder.test")
    write_file("sites.csv", site_list([alder, als_cedar]))
    expect run_command(send).exit_code == 0

    new_alder = alder.replace("al@", "amy@").replace(",1000", ",900")
    write_file("sites.csv", site_list([new_alder, als_cedar]))
    Mailroom.prepare(:accepts, "al@alder.test")
    scene()
  })
}

const all_sent_earlier = """
  Site   Contact         Message  Notice
  Alder  ann@alder.test  -        sent earlier
  Alder  amy@alder.test  -        sent earlier
  Cedar  al@alder.test   -        sent earlier

  """

test "a closed mailbox holds up the round until I say that its owner was told" {
  after_al_left(() => {
    for _ in 0..2 {
      blocked = run_command(revise)
      expect blocked.exit_code == 3 and blocked.stdout.count("withdrawal  NOT SENT") == 1
    }

    connections = Mailroom.connect.calls.size
    expect run_command(each(tell_al, "told alder AL@alder.test --folder outage")) == al_is_told

    finished = run_command(revise)
    expect finished.exit_code == 0 and finished.stdout.ends_with(all_sent_earlier)
    expect run_command(send).exit_code == 0 and Mailroom.connect.calls.size == connections
  })
}
