// Lists of sites, records and helpers for the tests of other modules.
import codec
import io
import sha256
import tasks
import server/scenarios { CommandResult, main_host, read_file_bytes, run_command, write_file }

pub const header = "site,contacts,outage_start,offset_ns,rate_ppb,aging_ppb_per_day,"
  + "sensitivity_ppb_per_c,swing_c,limit_ns"

pub fn site_list(rows: [Str]) -> Text { "{header}\n{rows.join("\n")}\n" }

// This is safe for 1,200 s.
pub const alder = "Alder,ann@alder.test;al@alder.test,2027-03-02T08:00:00Z,400,0.3,0,0.05,4,1000"

// This is over its limit from the start.
pub const birch = "Birch,bo@birch.test,2027-03-02T09:00:00Z,-120.5,0,0,0,0,100"

// This is safe for over a day.
pub const cedar = "Cedar,cy@cedar.test,2027-03-02T11:00:00+01:00,0,0.001,0,0,0,1500"

pub fn record_file(folder: Str, site: Str) -> Text {
  "{folder}/sent/{codec.hex(sha256.sha256(site.lower_ascii()))}.json"
}

pub fn write_old_record(folder: Str, site: Str, start: Int, end: Int, contacts: Str) {
  write_file(
    record_file(folder, site),
    "\{\"site\": \"{site}\", \"outage_start\": {start}, \"restore_by\": {end}, "
      + "\"contacts\": {contacts}}",
  )
}

// Each file and folder on the machine, with what's in it if it's a file.
pub fn disk_contents() -> List<(Text, List<u8>?)> {
  entries = main_host().run_function(() => io.walk(".", _ => true))
  entries.map(entry => (entry.name, read_file_bytes(entry.name)))
}

pub const in_use = CommandResult {
  exit_code: 3,
  stderr: "holdover: outage is in use by another run. Try again when it has finished\n",
}

// Starts the commands together. Each is tried again for as long as it finds the folder in use.
pub fn run_at_once(commands: [Text]) -> List<CommandResult> {
  simulate(only: [], () => tasks.map(commands, command => {
    var result = run_command(command)
    while result == in_use and tasks.sleep(1s) is :woke { result = run_command(command) }
    result
  }))
}
