// The folder that the machines save into, which we only ever read. The watcher follows it with an
// Inbox, while `check` and `accept` each take a Survey of all of it.
import printf
import system { FsError }
import ./ledger { Arrival }
import ./measurement { Measurement, Parsed, Unusable }
import ./readings
import ./rules { Rules, Subject }
import ./walker { Found, Walker }

// None of this is saved, since reading a file again is harmless.
pub type Inbox {
  walker: Walker,
  problems: Map<Text, Text> = Map(),  // by name, in words that follow the name
}

pub fn Inbox.new(path: Path) -> Inbox { Inbox { walker: Walker.new(path) } }

// Reads every file that's new or has changed.
pub fn Inbox.sweep(edit self, current: Rules) -> List<Arrival> {
  var names: List<Text> = [""]
  arrivals = @read(edit names, current)
  present = Set.of(names)
  @walker.forget_all_but(present)
  @problems.retain((name, _) => present.has(name))
  arrivals
}

// Reads these files even if they look the same.
pub fn Inbox.read_again(edit self, take names: List<Text>, current: Rules) -> List<Arrival> {
  for name in names { @walker.forget(name) }

  @read(edit names, current)
}

// Returns the names that couldn't be read, and may yet be with no further event.
pub fn Inbox.unread(self) -> List<Text> {
  @problems.keys().filter(name => not @walker.remembers(name))
}

// Returns a line for each file that a person should look at.
pub fn Inbox.problem_lines(self) -> List<Text> {
  @problems.map((name, problem) => printf.replace_control_chars("inbox/{name}: {problem}")).sorted()
}

fn Inbox.read(edit self, edit names: List<Text>, current: Rules) -> List<Arrival> {
  var arrivals = List<Arrival>()
  @walker.walk(edit names, (name, found) => {
    match problem_with(found, current) {
      some(problem) => @problems[name] = problem
      none => _ = @problems.swap_remove(name)
    }

    if found is :file(Parsed { usable: some(measured), .. }) {
      arrivals.push(Arrival { file: name, measurement: measured })
    }
  })

  arrivals
}

fn problem_with(found: Found, current: Rules) -> Text? {
  match found {
    :gone | :folder(_) => none
    :still_open => "is still open for writing"
    :bad_file(complaint) => complaint
    :unseen(reason) => "can't be read: {reason}"
    :file(parsed) => {
      var warnings = List<Text>()
      if parsed.unusable is some(unusable) { warnings.push(unusable.complaint()) }
      if parsed.usable is some(measured)
          and warning_about(measured, current, Clock.now()) is some(warning) {
        warnings.push(warning)
      }

      if warnings.is_empty() { none } else { warnings.join("; ") }
    }
  }
}

// The measurement goes on record all the same.
fn warning_about(found: Measurement, current: Rules, now: Moment) -> Text? {
  line = found.line
  unruled = found.values.keys().filter(feature => current.get(Subject { line, feature }) is none)
  if not unruled.is_empty() { return "line {line} has no rule for {unruled.join(", ")}" }
  if readings.is_misdated(found.measured_at, now) {
    return "is dated in the future, so check its machine's clock"
  }

  none
}

// A name that may hide readings of any line. The inbox itself is "".
pub data Unseen { name: Text, reason: FsError }

pub data Survey {
  arrivals: List<Arrival> = [],
  unusable: List<(Text, Unusable)> = [],  // each with its file's name
  unseen: List<Unseen> = [],
  bad_json_files: List<(Text, Text)> = [],  // each one's name, and what's wrong with it
}

// Reads the whole inbox, just as a scan would.
pub fn survey(path: Path) -> Survey {
  var surveyed = Survey {}, fresh = Walker.new(path), names: List<Text> = [""]
  fresh.walk(edit names, (name, found) => surveyed.add(name, found))
  surveyed
}

fn Survey.add(edit self, name: Str, found: Found) {
  match found {
    :folder(_) | :still_open => {}
    :gone => if name == "" { @unseen.push(Unseen { name, reason: :missing }) }
    :unseen(reason) => @unseen.push(Unseen { name, reason })
    :bad_file(complaint) => {
      // We can't trust it to say whose it is. Only its name tells it from a report or a photo.
      if name.lower_ascii().ends_with(".json") { @bad_json_files.push((name, complaint)) }
    }
    :file(parsed) => {
      if parsed.unusable is some(unusable) { @unusable.push((name, unusable)) }
      if parsed.usable is some(measured) {
        @arrivals.push(Arrival { file: name, measurement: measured })
      }
    }
  }
}
