// A `send` without --revise, on a list that changes what was mailed.
import server/scenarios { read_file, run_command, write_file }
import ../test_helpers/fake_relay { FakeMailroom, Mailroom }
import ../test_helpers/samples { alder, birch, cedar, site_list, usual_sites }
import ../test_helpers/scenes { rejection, revise, secure_send, send, with_sites }
import ../test_helpers/usual_round {
  doubtful_id, has_one_copy_each, old_time, settle_all_truthfully, truthful_settling,
}

with scenarios
with Mailroom = FakeMailroom {}

test "a changed time is refused, and the saved plan stays" {
  with_sites(usual_sites, () => {
    command = secure_send()
    _ = run_command(command)
    plan = read_file("march/plan.txt")
    expect run_command(command.replace("1d", "1h")) == rejection(
      "Cedar was mailed an outage from 2027-03-02T10:00:00Z to "
        + "2027-03-03T10:00:00Z, which this plan doesn't show. To revise or withdraw it, "
        + "use --revise"
    )

    expect read_file("march/plan.txt") == plan
  })
}

test "a changed time that only an unconfirmed message holds up asks for it to be settled" {
  with_sites(usual_sites, () => {
    Mailroom.receive.answer_next(:loses_and_hangs_up)
    id = doubtful_id(run_command(send))
    write_file("sites.csv", site_list([alder.replace(",1000", ",900"), birch, cedar]))
    expect run_command(send) == rejection(
      "Alder may have been mailed an outage from 2027-03-02T08:00:00Z to "
        + "2027-03-02T08:20:00Z, which this plan doesn't show. First settle {id}"
    )

    expect run_command(truthful_settling(id)).exit_code == 0
    expect run_command(send).exit_code == 1 and has_one_copy_each()
  })
}

test "a send that doesn't revise says whether to settle a withdrawal or to revise it" {
  with_sites(usual_sites, () => {
    expect run_command(send).exit_code == 1
    write_file("sites.csv", site_list([birch, cedar]))
    Mailroom.set_ending(:keeps_and_hangs_up)
    expect run_command(revise).exit_code == 3

    doubtful = run_command(send)
    expect doubtful.exit_code == 2
      and doubtful.stderr.starts_with(
        "holdover: Alder may still hold an outage from 2027-03-02T08:00:00Z to {old_time}, "
          + "which this plan doesn't show. First settle "
      )

    settle_all_truthfully()
    write_file("sites.csv", site_list(usual_sites))
    expect run_command(send) == rejection(
      "Alder was mailed a withdrawal, and this plan gives it a time. "
        + "To send that, use --revise"
    )
  })
}
