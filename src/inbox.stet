// The folder that the machines save into. We only ever read it, and follow no link in it.
import file_details
import io
import json
import printf
import system { FileTime, FsError }
import unix
import ./ledger { Arrival }
import ./measurement { Measurement, Parsed, Unusable }
import ./readings
import ./rules { Rules, Subject }

// Far more than any measurement needs. A stray video mustn't stop the watcher by filling its
// memory.
const max_file_bytes = 16 << 20

// Two writes within one tick of a disk's clock can leave the same stamp, so we only trust the stamp
// of a file that was older than this when we read it.
const coarsest_tick = 2s

// The kernel sets `changed` at each write, even if the writer then puts `modified` back.
data Stamp { inode: Int, size: Int, modified: FileTime, changed: FileTime }

// Names are relative to the inbox. None of this is saved, since reading a file again is harmless.
pub type Inbox {
  path: Path,
  stamps: Map<Text, Stamp> = Map(),  // of each file as it was when it was last read
  problems: Map<Text, Text> = Map(),
}

pub fn Inbox.new(path: Path) -> Inbox { Inbox { path } }

// Programs often give a file or a folder such a name until it's complete.
fn is_temporary(name: Str) -> Bool {
  name.split('/').any(part => {
    part.starts_with(".") or ["~", ".tmp", ".part"].any(suffix => part.ends_with(suffix))
  })
}

// A name that may hide readings of any line: a folder that can't be listed, or a file that the disk
// failed to give us this time. The inbox itself is "".
pub data Unseen { name: Text, reason: FsError }

pub data Survey {
  arrivals: List<Arrival> = [],
  unusable: List<(Text, Unusable)> = [],  // each with its file's name
  unseen: List<Unseen> = [],
  refused: List<(Text, Text)> = [],  // each .json file that gave nothing, and what's wrong with it
}

// We can't trust such a file to say whose it is. Only its name tells it from a report or a photo.
fn Survey.note_refused(edit self, name: Str, problem: Str) {
  if name.lower_ascii().ends_with(".json") { @refused.push((name, problem)) }
}

// Reads the whole inbox, just as a scan would. Rules only affect the problems, which this drops.
pub fn survey(path: Path) -> Survey {
  var fresh = Inbox.new(path), names: List<Text> = [""]
  fresh.visit_all(edit names, Rules { lines: Map() })
}

// Reads every file that's new or has changed.
pub fn Inbox.sweep(edit self, current: Rules) -> List<Arrival> {
  var names: List<Text> = [""]
  arrivals = @visit_all(edit names, current).arrivals
  present = Set.of(names)
  @stamps.retain((name, _) => present.has(name))
  @problems.retain((name, _) => present.has(name))
  arrivals
}

// Reads these files even if they look the same.
pub fn Inbox.read_again(edit self, take names: List<Text>, current: Rules) -> List<Arrival> {
  for name in names { @stamps.swap_remove(name) }

  @visit_all(edit names, current).arrivals
}

// Returns the names that couldn't be read, and may yet be with no further event.
pub fn Inbox.unread(self) -> List<Text> { @problems.keys().filter(name => not @stamps.has(name)) }

// Returns a line for each file that a person should look at.
pub fn Inbox.problem_lines(self) -> List<Text> {
  @problems.map((name, problem) => printf.replace_control_chars("inbox/{name}: {problem}")).sorted()
}

// Visits the names and all that's below them, which it adds to `names`. Whatever goes wrong is a
// problem of just one name, so that no file can hold up another.
fn Inbox.visit_all(edit self, edit names: List<Text>, current: Rules) -> Survey {
  // The inbox is opened by its path each time, in case it has been replaced or mounted over.
  top = io.Folder.open_to_read(@path) catch e {
    @problems[""] = "can't be read: {e.reason}"
    return Survey { unseen: [Unseen { name: "", reason: e.reason }] }
  }

  var surveyed = Survey {}, visited = 0
  while names.get(visited) is some(name) {
    visited += 1
    if is_temporary(name) { continue }
    found = @visit(top, name) catch e {
      match e {
        io.Error(failure) => {
          reason = failure.reason
          @note_unreadable(name, reason)
          if reason is not :missing or name == "" { surveyed.unseen.push(Unseen { name, reason }) }
        }
        Refused(refused) => {
          @note_unreadable(name, refused.reason)
          surveyed.note_refused(name, @problems[name])
        }
        json.Error(failure) => {
          @problems[name] = "isn't a measurement: {failure}"
          surveyed.note_refused(name, @problems[name])
        }
        StillOpen(_) => @problems[name] = "is still open for writing"
      }

      continue
    }

    match found {
      :nothing_new => {}
      :folder(children) => names.append(children)
      :file(parsed) => {
        var doubts = List<Text>()
        if parsed.unusable is some(unusable) {
          doubts.push(unusable.complaint())
          surveyed.unusable.push((name, unusable))
        }

        if parsed.usable is some(measured) {
          if doubt_about(measured, current, Clock.now()) is some(doubt) { doubts.push(doubt) }
          surveyed.arrivals.push(Arrival { file: name, measurement: measured })
        }

        if not doubts.is_empty() { @problems[name] = doubts.join("; ") }
      }
    }
  }

  surveyed
}

// With no stamp, the file is tried again even if it doesn't change.
fn Inbox.note_unreadable(edit self, name: Str, reason: FsError) {
  @stamps.swap_remove(name)
  if reason is not :missing { @problems[name] = "can't be read: {reason}" }
}

type Found = nothing_new | folder(children: List<Text>) | file(Parsed)
type StillOpen {}

// A file that no scan could read either, for as long as it stays as it is.
type Refused { reason: FsError }

fn Inbox.visit(edit self, top: io.Folder, name: Str) -> Found {
  details = if name == "" {
    file_details.metadata_of(top)
  } else {
    file_details.metadata_in(top, name)
  }

  if details is some(now) and stamp_of(now) == @stamps.get(name) { return :nothing_new }
  @problems.swap_remove(name)
  @stamps.swap_remove(name)
  before_reading = details else return :nothing_new
  if before_reading.kind is :folder {
    return :folder(top.list_names(name)
      .map(child => if name == "" { child } else { "{name}/{child}" }))
  }

  is_settled = Clock.now() - before_reading.changed.moment() > coarsest_tick
  contents = read_finished(top, name) catch io.Error(failure) {
    reason = failure.reason
    if reason is :changed { fail StillOpen {} }
    if reason is :denied | :link | :not_file | :too_large { fail Refused { reason } }
    fail failure
  }

  if is_settled { @stamps[name] = stamp_of(before_reading) }
  :file(measurement.parse(contents))
}

// A file that's being overwritten in place could have the new time beside the old values. Whoever
// was halfway through it as we read either still has it open, or has changed it since.
fn read_finished(top: io.Folder, name: Str) -> List<u8> {
  contents = top.read(name, max_file_bytes)
  if top.is_open_for_writing(name) == true { fail StillOpen {} }
  if top.read(name, max_file_bytes) != contents { fail StillOpen {} }
  contents
}

fn stamp_of(file: unix.Metadata) -> Stamp {
  Stamp { inode: file.inode, size: file.size, modified: file.modified, changed: file.changed }
}

// A doubtful measurement goes on record all the same.
fn doubt_about(found: Measurement, current: Rules, now: Moment) -> Text? {
  line = found.line
  unruled = found.values.keys().filter(feature => current.get(Subject { line, feature }) is none)
  if not unruled.is_empty() { return "line {line} has no rule for {unruled.join(", ")}" }
  if readings.is_misdated(found.measured_at, now) {
    return "is dated in the future, so check its machine's clock"
  }

  none
}
