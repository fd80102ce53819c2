// holdwatch COMMAND PLANT
//
// Reads the measurement files in PLANT/inbox, and writes hold notices to PLANT/notices.
import cli
import error
import io
import system
import ./plant { Plant }
import ./watcher { Watcher }

// Says which parts to hold, from the measurements of samples.
type Command =
  | scan(plant: cli.File)  // read what's in the inbox now, issue notices and exit

Command is cli.Cli

const needs_attention: u8 = 1
const failed: u8 = 2

fn scan(site: Plant) -> u8 {
  var state = Watcher.open(site)
  state.sweep()
  if state.has_problems() { needs_attention } else { 0 }
}

fn run(command: Command) -> u8 {
  match command {
    :scan(folder) => scan(Plant { top: folder.path() })
  }
}

fn main() -> u8 {
  command = cli.read<Command>("holdwatch") catch e { return cli.report(e) }
  run(command) catch e {
    message = if e is error.Error(failure) { failure.operator_message() } else { "{e}" }
    io.report(failed, "holdwatch: {system.unquoted_line(message)}")
  }
}
