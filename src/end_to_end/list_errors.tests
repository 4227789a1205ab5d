// A mistake in the list, as the commands report it. sites.tests and cells.tests have each rule of
// reading a list.
import server/scenarios { CommandResult, read_file, run_command, write_file }
import ../test_helpers/fake_relay { FakeMailroom, Mailroom }
import ../test_helpers/samples { alder, header, site_list }
import ../test_helpers/scenes { rejection, with_list, with_sites }

with scenarios
with Mailroom = FakeMailroom {}

test "a mistake in the list or the horizon gives no plan" {
  with_sites([alder, alder], () => {
    expect run_command("plan sites.csv --horizon 1d")
      == rejection("sites.csv: Alder is listed twice, on line 3")
    expect run_command("plan other.csv --horizon 1d")
      == rejection(`"other.csv": no such file or folder`)

    write_file("sites.csv", site_list([alder]))
    for horizon in ["", "--horizon 0s", "--horizon 1.5s", "--horizon=-1h"] {
      result = run_command("plan sites.csv {horizon}")
      expect result.exit_code == 2 and result.stdout == "" and result.stderr.contains("--horizon")
    }
  })
}

const ditto_marks = """
  {header},notes
  Alder,ann@alder.test,2027-03-02T08:00:00Z,0,0.1,0,0,0,100,new cable
  Birch,bo@birch.test,2027-03-02T09:00:00Z,0,0.2,0,0,0,100,"
  Cedar,cy@cedar.test,2027-03-02T10:00:00Z,150,0.1,0,0,0,100,"
  Dogwood,di@dogwood.test,2027-03-02T11:00:00Z,0,0.5,0,0,0,100,new mast

  """

const unclosed_note = """
  {header},notes
  Alder,ann@alder.test,2027-03-02T08:00:00Z,0,0.1,0,0,0,100,"new cable
  Birch,bo@birch.test,2027-03-02T09:00:00Z,0,0.2,0,0,0,100,new mast
  Cedar,cy@cedar.test,2027-03-02T10:00:00Z,0,0.1,0,0,0,100,mount is 2"
  Dogwood,di@dogwood.test,2027-03-02T11:00:00Z,0,0.5,0,0,0,100,new mast

  """

const note_of_two_lines = """
  {header},notes
  Alder,ann@alder.test,2027-03-02T08:00:00Z,0,0.1,0,0,0,100,"new cable,
  and a new mast"

  """

const unclosed_heading = """
  {header},"notes
  Alder,ann@alder.test,2027-03-02T08:00:00Z,0,0.1,0,0,0,100,mount is 2"
  Birch,bo@birch.test,2027-03-02T09:00:00Z,0,0.2,0,0,0,100,new mast

  """

const ditto_marks_after_long_contacts = """
  notes,{header}
  new cable,Alder,"ann@alder.test
  al@alder.test",2027-03-02T08:00:00Z,0,0.1,0,0,0,100
  ",Birch,bo@birch.test,2027-03-02T09:00:00Z,0,0.2,0,0,0,100
  ",Cedar,cy@cedar.test,2027-03-02T10:00:00Z,150,0.1,0,0,0,100

  """

test "a line break in a note or a heading rejects the list" {
  (list, line) = each(
    (ditto_marks, 3),
    (unclosed_note, 2),
    (note_of_two_lines, 2),
    (unclosed_heading, 1),
    (ditto_marks_after_long_contacts, 4),
  )
  command: Str = each(
    "plan sites.csv",
    "send sites.csv --folder march --relay 127.0.0.1:1 --tls off --from timing@network.test",
  )
  with_list(list, () => {
    expect run_command("{command} --horizon 1d")
      == rejection("sites.csv: a cell has a line break, on line {line} (look for a stray quote)")
    expect read_file("march/plan.txt") is none
  })
}

test "contacts may take several lines, and a note may have commas and doubled quotes" {
  rows: [Str] = [
    "{header},notes",
    `Alder,"ann@alder.test`,
    `al@alder.test",2027-03-02T08:00:00Z,0,0.1,0,0,0,100,"cable, mast and 2"" mount"`,
    `Birch,bo@birch.test,2027-03-02T09:00:00Z,0,0.2,0,0,0,100,""""`,
    `Cedar,cy@cedar.test,2027-03-02T10:00:00Z,150,0.1,0,0,0,100,""""`,
    "Dogwood,di@dogwood.test,2027-03-02T11:00:00Z,0,0.5,0,0,0,100,",
  ]

  plan = """
    Site     Outage start          Restore by            Seconds  Why
    Alder    2027-03-02T08:00:00Z  2027-03-02T08:16:40Z     1000  reaches the 100 ns limit
    Birch    2027-03-02T09:00:00Z  2027-03-02T09:08:20Z      500  reaches the 100 ns limit
    Cedar    2027-03-02T10:00:00Z  REFUSED                     -  its offset of 150 ns is already over the 100 ns limit
    Dogwood  2027-03-02T11:00:00Z  2027-03-02T11:03:20Z      200  reaches the 100 ns limit

    3 planned, 1 refused, with a horizon of 86400 s

    """
  with_list(rows.join("\r\n") + "\r\n", () => {
    expect run_command("plan sites.csv --horizon 1d")
      == CommandResult { exit_code: 1, stdout: plan }
  })
}
