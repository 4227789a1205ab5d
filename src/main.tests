// These tests run the real main on a simulated machine.
import server/scenarios { CommandResult, run_command, write_file }
import ./samples { alder, birch, cedar, site_list }

with scenarios

fn with_sites(rows: [Str], scene: fn()) {
  list = site_list(rows)
  scenarios.run(main, autostart: false, files: [("sites.csv", list.bytes)], scene)
}

const full_plan = """
  Site   Outage start          Restore by            Seconds  Why
  Alder  2027-03-02T08:00:00Z  2027-03-02T08:20:00Z     1200  reaches the 1000 ns limit
  Birch  2027-03-02T09:00:00Z  REFUSED                     -  its offset of -120.5 ns is already over the 100 ns limit
  Cedar  2027-03-02T10:00:00Z  2027-03-03T10:00:00Z    86400  capped at the horizon

  2 planned, 1 refused, with a horizon of 86400 s

  """

test "the plan shows each site's time, or why it's refused" {
  with_sites([alder, birch, cedar], () => {
    expect run_command("plan sites.csv --horizon 1d")
      == CommandResult { exit_code: 1, stdout: full_plan }
  })
}

test "a plan with no refusal exits with 0" {
  with_sites([alder], () => {
    expect run_command("plan sites.csv --horizon 1d").exit_code == 0
  })
}

fn rejection(message: Str) -> CommandResult {
  CommandResult { exit_code: 2, stderr: "holdover: {message}\n" }
}

test "a mistake in the list or the horizon gives no plan" {
  with_sites([alder, alder], () => {
    expect run_command("plan sites.csv --horizon 1d")
      == rejection("sites.csv: Alder is listed twice, on line 3")
    expect run_command("plan other.csv --horizon 1d")
      == rejection(`"other.csv": no such file or folder`)

    write_file("sites.csv", site_list([alder]))
    for horizon in ["", "--horizon 0s", "--horizon 1.5s", "--horizon=-1h"] {
      result = run_command("plan sites.csv {horizon}")
      expect result.exit_code == 2 and result.stdout == "" and result.stderr.contains("--horizon")
    }
  })
}
