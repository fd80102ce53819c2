// holdwatch COMMAND PLANT
//
// Reads the measurement files in PLANT/inbox, and writes hold notices to PLANT/notices.
import cli
import error
import io
import sockets
import system
import zone
import ./closeout { Request, Choice, DecisionRequest, RevokeRequest }
import ./event_loop
import ./inbox
import ./measurement { Name, Serial }
import ./plant { Plant }
import ./queries
import ./requests
import ./watcher { Watcher }

// Says which parts to hold, from the measurements of samples.
type Command =
  | watch(plant: cli.File, WatchOptions)                // issue notices as files arrive
  | scan(plant: cli.File)                               // read the inbox once, and issue notices
  | holds(plant: cli.File, HoldsOptions)                // list the holds in force
  | check(plant: cli.File, line: Text, serial: Serial)  // say whether a part is held, and why
  // release parts
  | accept(plant: cli.File, hold: Int, first: Serial, last: Serial, DecisionOptions)
  | scrap(plant: cli.File, hold: Int, first: Serial, last: Serial, DecisionOptions)  // scrap parts
  | revoke(plant: cli.File, decision: Int, RevokeOptions)  // take back an acceptance

data WatchOptions {
  sweep: SweepInterval = 10s,  // how often to look for files that the kernel didn't report
}

data HoldsOptions {
  all: Bool,  // include holds whose parts are all accepted or scrapped
}

data DecisionOptions {
  revision: Int,  // the hold's current revision
  by: Name,       // who decided
  why: Name,      // the reason
}

data RevokeOptions {
  by: Name,   // who takes it back
  why: Name,  // the reason
}

type SweepInterval = Duration where it >= 1s

Command is cli.Cli
WatchOptions is cli.Cli { sweep as "--sweep DURATION" }

HoldsOptions is cli.Cli

DecisionOptions is cli.Cli {
  revision as "--revision N", by as "--by NAME", why as "--why TEXT"
}

RevokeOptions is cli.Cli { by as "--by NAME", why as "--why TEXT" }

const needs_attention: u8 = 1
const failed: u8 = 2

fn watch(site: Plant, options: WatchOptions) -> u8 {
  sockets.receive_signals(
    [:hup, :int, :term],
    signals => event_loop.run(site, options.sweep, signals),
  )
  0
}

fn scan(site: Plant) -> u8 {
  var state = Watcher.open(site)
  state.sweep()
  if state.inbox_needs_attention() { needs_attention } else { 0 }
}

fn list_holds(site: Plant, options: HoldsOptions) -> u8 {
  io.write_stdout(queries.list_holds(site.read_record(), options.all))
  site.warn_of_problems()
  0
}

fn check_part(site: Plant, line: Str, serial: Serial) -> u8 {
  // The inbox has to come first, or a file could be recorded and deleted between the two, unseen.
  surveyed = inbox.survey(site.inbox())
  known = site.read_record()
  on_file = site.survey_rules()

  // A mistyped line has no holds, but its parts mustn't look free to ship.
  if not queries.is_known_line(known, surveyed, on_file, line) {
    fail error.other("there is no line named {line}")
  }

  local = zone.local(system.time_zone())
  report = queries.report_part(known, surveyed, on_file, line, serial, local)
  io.write_stdout(report.text)
  site.warn_of_problems()
  if report.is_cleared { 0 } else { needs_attention }
}

fn decide(
  site: Plant,
  choice: Choice,
  hold: Int,
  first: Serial,
  last: Serial,
  options: DecisionOptions,
) -> u8 {
  DecisionOptions { revision, by, why } = options
  submit(site, :decide(DecisionRequest { choice, hold, revision, first, last, by, why }))
}

fn revoke(site: Plant, decision: Int, options: RevokeOptions) -> u8 {
  submit(site, :revoke(RevokeRequest { decision, by: options.by, why: options.why }))
}

fn submit(site: Plant, request: Request) -> u8 {
  match requests.submit(site, request) {
    :carried_out(notice) => io.write_stdout(notice)
    :refused(reason) => fail error.other("refused, since {system.unquoted_line(reason)}")
  }

  0
}

fn run(command: Command) -> u8 {
  match command {
    :watch(folder, options) => watch(Plant { top: folder.path() }, options)
    :scan(folder) => scan(Plant { top: folder.path() })
    :holds(folder, options) => list_holds(Plant { top: folder.path() }, options)
    :check(folder, line, serial) => check_part(Plant { top: folder.path() }, line, serial)
    :accept(folder, hold, first, last, options) =>
      decide(Plant { top: folder.path() }, :accept, hold, first, last, options)
    :scrap(folder, hold, first, last, options) =>
      decide(Plant { top: folder.path() }, :scrap, hold, first, last, options)
    :revoke(folder, decision, options) => revoke(Plant { top: folder.path() }, decision, options)
  }
}

fn main() -> u8 {
  command = cli.read<Command>("holdwatch") catch e { return cli.report(e) }
  run(command) catch e {
    message = if e is error.Error(failure) { failure.operator_message() } else { "{e}" }
    io.report(failed, "holdwatch: {system.unquoted_line(message)}")
  }
}
