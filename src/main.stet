// The command line: reads the list of sites, runs a command and chooses the exit code.
import cli
import io
import system
import ./plan { Plan }
import ./sites

// Plans GNSS antenna outages, and mails each site its latest safe restoration time.
type Command =
  | plan(sites: cli.File, PlanOptions)  // print the plan, and send nothing

type Horizon = Duration
  where it >= 1s and it.micros() % 1_000_000 == 0,
    "must be a whole number of seconds, and at least 1s"

data PlanOptions {
  horizon: Horizon,  // the longest outage to allow, such as 90m or 3d
}

Command is cli.Cli

table Exit   | code: u8 {
  done       | 0
  refused    | 1
  invalid    | 2
  unfinished | 3
}

// Ends a command early, with a message for the user.
data Stop { exit: Exit, message: Text }

fn invalid(message: Str) -> Stop { Stop { exit: :invalid, message } }

fn read_plan(file: cli.File, horizon: Horizon) -> Plan {
  text = io.read_text(file.path()) catch e { fail invalid("{e}") }
  listed = sites.read(text) catch e { fail invalid("{file.text()}: {e.message}") }
  Plan.new(listed, horizon.seconds()) catch e { fail invalid("{file.text()}: {e}") }
}

fn print(text: Str) {
  io.write_stdout(text) catch e {
    fail Stop { exit: :unfinished, message: "the output is incomplete: {e}" }
  }
}

fn show_plan(file: cli.File, options: PlanOptions) -> Exit {
  planned = read_plan(file, options.horizon)
  print(planned.text())
  if planned.refused_count() > 0 { :refused } else { :done }
}

fn run(command: Command) -> Exit {
  match command {
    :plan(file, options) => show_plan(file, options)
  }
}

fn main() -> u8 {
  command = cli.read<Command>("holdover") catch e { return cli.report(e) }
  exit = run(command) catch stop {
    return io.report(stop.exit.code, "holdover: {system.unquoted_line(stop.message)}")
  }

  exit.code
}
