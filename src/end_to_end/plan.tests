// The plan that `plan` prints, and its exit code.
import server/scenarios { CommandResult, run_command }
import ../test_helpers/fake_relay { FakeMailroom, Mailroom }
import ../test_helpers/samples { alder, usual_sites }
import ../test_helpers/scenes { with_sites }

with scenarios
with Mailroom = FakeMailroom {}

const full_plan = """
  Site   Outage start          Restore by            Seconds  Why
  Alder  2027-03-02T08:00:00Z  2027-03-02T08:20:00Z     1200  reaches the 1000 ns limit
  Birch  2027-03-02T09:00:00Z  REFUSED                     -  its offset of -120.5 ns is already over the 100 ns limit
  Cedar  2027-03-02T10:00:00Z  2027-03-03T10:00:00Z    86400  capped at the horizon

  2 planned, 1 refused, with a horizon of 86400 s

  """

test "the plan shows each site's time, or why it's refused" {
  with_sites(usual_sites, () => {
    expect run_command("plan sites.csv --horizon 1d")
      == CommandResult { exit_code: 1, stdout: full_plan }
  })
}

test "a plan with no refusal exits with 0" {
  with_sites([alder], () => {
    expect run_command("plan sites.csv --horizon 1d").exit_code == 0
  })
}

test "a time ends at the first crossing, on either side and in the worst weather" {
  rows: [Str] = [
    "Alder,ann@alder.test,2027-03-02T08:00:00Z,0,0.11,-0.1728,0,0,1000",
    "Birch,bo@birch.test,2027-03-02T08:00:00Z,0,0.03,-0.1728,0,0,1000",
    "Cedar,cy@cedar.test,2027-03-02T08:00:00Z,0,-0.3,0,-0.05,4,1000",
  ]

  plan = """
    Site   Outage start          Restore by            Seconds  Why
    Alder  2027-03-02T08:00:00Z  2027-03-02T10:46:40Z    10000  reaches the 1000 ns limit
    Birch  2027-03-02T08:00:00Z  2027-03-02T21:53:20Z    50000  reaches the 1000 ns limit
    Cedar  2027-03-02T08:00:00Z  2027-03-02T08:33:20Z     2000  reaches the 1000 ns limit

    3 planned, 0 refused, with a horizon of 110000 s

    """
  with_sites(rows, () => {
    expect run_command("plan sites.csv --horizon 110000s") == CommandResult { stdout: plan }
  })
}

test "an error that's exactly at the limit is within it, at the start and at the horizon" {
  rows: [Str] = [
    "Alder,ann@alder.test,2027-03-02T08:00:00Z,100,0.1,0,0,0,100",
    "Birch,bo@birch.test,2027-03-02T08:00:00Z,-100.001,0.1,0,0,0,100",
    "Cedar,cy@cedar.test,2027-03-02T08:00:00Z,0,1e-1,0,0,0,360",
    "Dale,di@dale.test,2027-03-02T08:00:00Z,0,0.1,0,0,0,360.1",
  ]

  plan = """
    Site   Outage start          Restore by            Seconds  Why
    Alder  2027-03-02T08:00:00Z  2027-03-02T08:00:00Z        0  reaches the 100 ns limit
    Birch  2027-03-02T08:00:00Z  REFUSED                     -  its offset of -100.001 ns is already over the 100 ns limit
    Cedar  2027-03-02T08:00:00Z  2027-03-02T09:00:00Z     3600  reaches the 360 ns limit
    Dale   2027-03-02T08:00:00Z  2027-03-02T09:00:00Z     3600  capped at the horizon

    3 planned, 1 refused, with a horizon of 3600 s

    """
  with_sites(rows, () => {
    expect run_command("plan sites.csv --horizon 1h")
      == CommandResult { exit_code: 1, stdout: plan }
  })
}
