// `send --revise`: who gets a revision or a withdrawal.
import server/scenarios { CommandResult, read_file, run_command, write_file }
import ../test_helpers/fake_relay { FakeMailroom, Mailroom }
import ../test_helpers/march { in_march, march_plan, march_preview }
import ../test_helpers/samples { header }
import ../test_helpers/scenes {
  offline, preview, rejection, revise, run_in, send, settled, unsent, with_list, write_old_record,
}

with scenarios
with Mailroom = FakeMailroom {}

const retry_advice = "Run this command again to send what wasn't sent. Nobody gets a second copy.\n"

const old_march_list = """
  {header}
  Alder,ann@alder.test;al@alder.test,2027-03-02T08:00:00Z,20,0.02,0.1,0.01,4,1500
  Dale,di@dale.test;dan@dale.test,2027-03-02T11:00:00Z,0,0.1,0,0,0,100
  Birch,bo@birch.test,2027-03-02T09:00:00Z,0,0.2,0,0,0,100
  Cedar,cy@cedar.test;col@cedar.test,2027-03-02T10:00:00Z,0,0,0,0.001,2,1000

  """

const old_march_output = """
  Site   Outage start          Restore by            Seconds  Why
  Alder  2027-03-02T08:00:00Z  2027-03-02T13:43:01Z    20581  reaches the 1500 ns limit
  Dale   2027-03-02T11:00:00Z  2027-03-02T11:16:40Z     1000  reaches the 100 ns limit
  Birch  2027-03-02T09:00:00Z  2027-03-02T09:08:20Z      500  reaches the 100 ns limit
  Cedar  2027-03-02T10:00:00Z  2027-03-03T10:00:00Z    86400  capped at the horizon

  4 planned, 0 refused, with a horizon of 86400 s

  Site   Contact         Notice
  Alder  ann@alder.test  sent earlier
  Alder  al@alder.test   sent earlier
  Dale   di@dale.test    sent earlier
  Dale   dan@dale.test   sent earlier
  Birch  bo@birch.test   sent earlier
  Cedar  cy@cedar.test   sent earlier
  Cedar  col@cedar.test  sent earlier

  """

test "only --revise takes a changed list, and until its messages leave, the old list still stands" {
  in_march(() => {
    expect run_command(offline(send)) == rejection(
      "Dale was mailed an outage from 2027-03-02T11:00:00Z to "
        + "2027-03-02T11:16:40Z, which this plan doesn't show. To revise or withdraw it, "
        + "use --revise"
    )

    expect read_file("march/plan.txt") == "the old plan"

    report = march_preview.replace("due", unsent)
    expect run_command(offline(revise))
      == CommandResult { exit_code: 3, stdout: "{march_plan}\n{report}\n{retry_advice}" }
    expect read_file("march/plan.txt") == march_plan

    write_file("sites.csv", old_march_list)
    expect run_command(offline(send)) == CommandResult { exit_code: 0, stdout: old_march_output }
  })
}

// Fir only starts later, hazel is renamed, Gum is respelled and Ivy is dropped.
const april_list = """
  {header}
  Fir,fay@fir.test;flo@fir.test,2027-04-06T08:08:20Z,0,0.2,0,0,0,100
  Hazelwood,hal@hazel.test,2027-04-06T10:00:00Z,0,0.1,0,0,0,100
  GUM,gus@gum.test,2027-04-06T09:00:00Z,0,0.1,0,0,0,100

  """

const april_plan = """
  Site       Outage start          Restore by            Seconds  Why
  Fir        2027-04-06T08:08:20Z  2027-04-06T08:16:40Z      500  reaches the 100 ns limit
  Hazelwood  2027-04-06T10:00:00Z  2027-04-06T10:16:40Z     1000  reaches the 100 ns limit
  GUM        2027-04-06T09:00:00Z  2027-04-06T09:16:40Z     1000  reaches the 100 ns limit

  3 planned, 0 refused, with a horizon of 86400 s

  """

const flo_id = "0a35caae-2284-4109-ba85-5d8def5fd366"
const ian_id = "7c1f0b52-9d3e-4a68-8f14-2b6e5d90c3a7"

const april_report = """
  Site       Contact         Message     Notice
  Fir        fay@fir.test    revision    {unsent}
  Fir        flo@fir.test    -           UNCONFIRMED: message {flo_id} may have been sent
  Hazelwood  hal@hazel.test  first       {unsent}
  GUM        gus@gum.test    -           sent earlier
  hazel      hal@hazel.test  withdrawal  {unsent}
  Ivy        ian@ivy.test    -           UNCONFIRMED: message {ian_id} may have been sent

  Run this command again to send what wasn't sent. Nobody gets a second copy.

  An unconfirmed message isn't sent again. Look for its id in the relay's log, or ask
  the site, and then run: holdover settle ID --as arrived|lost --folder DIR

  """

const april_preview = """
  Site       Contact         Message     Notice
  Fir        fay@fir.test    revision    due
  Fir        flo@fir.test    revision    due
  Hazelwood  hal@hazel.test  first       due
  GUM        gus@gum.test    -           sent earlier
  hazel      hal@hazel.test  withdrawal  due
  Ivy        ian@ivy.test    -           UNCONFIRMED: message {ian_id} may have been sent

  """

test "an unconfirmed contact gets nothing until it's settled, and everyone else goes ahead" {
  with_list(april_list, () => {
    fir = `{"fay@fir.test": "sent", "flo@fir.test": {"unconfirmed": "ID"}}`.replace("ID", flo_id)
    ivy = `{"ian@ivy.test": {"unconfirmed": "ID"}}`.replace("ID", ian_id)
    write_old_record("april", "Fir", 1806998400, 1806999400, fir)
    write_old_record("april", "Gum", 1807002000, 1807003000, `{"gus@gum.test": "sent"}`)
    write_old_record("april", "hazel", 1807005600, 1807006600, `{"hal@hazel.test": "sent"}`)
    write_old_record("april", "Ivy", 1807009200, 1807010200, ivy)

    expect run_in("april", offline(revise))
      == CommandResult { exit_code: 3, stdout: "{april_plan}\n{april_report}" }
    expect run_command("settle {flo_id} --as arrived --folder april")
      == settled("Fir: the notice for 2027-04-06T08:16:40Z arrived.")
    expect run_in("april", preview)
      == CommandResult { exit_code: 0, stdout: "{april_plan}\n{april_preview}" }
  })
}
