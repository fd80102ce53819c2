// Walks the inbox's folders, and reads each file that's new or has changed. It follows no link.
// Names are relative to the inbox, which is itself "".
import file_details
import io
import system { FileTime, FsError }
import unix
import ./measurement { Parsed }

// Far more than any measurement needs. A stray video mustn't stop the watcher by filling its
// memory.
const max_file_bytes = 16 << 20

// Two writes within one tick of a disk's clock can leave the same stamp, so we only trust the stamp
// of a file that was older than this when we read it.
const coarsest_tick = 2s

// The kernel sets `changed` at each write, even if the writer then puts `modified` back.
data Stamp { inode: Int, size: Int, modified: FileTime, changed: FileTime }

pub type Walker {
  path: Path,
  stamps: Map<Text, Stamp> = Map(),  // of each file as it was when it was last read
}

pub fn Walker.new(path: Path) -> Walker { Walker { path } }

// What a name turned out to be. Whatever goes wrong is about just one name, so that no file can
// hold up another.
pub type Found =
  | gone
  | folder(children: List<Text>)
  | file(Parsed)
  | still_open
  | bad_file(complaint: Text)  // It gives no reading for as long as it stays as it is.
  | unseen(reason: FsError)    // It can't be listed, or the disk failed, so it may hide readings.

// Visits the names and all that's below them, which it adds to `names`. It leaves out temporary
// names, and files that haven't changed since they were read.
pub fn Walker.walk(edit self, edit names: List<Text>, report: fn(Str, Found)) {
  // The inbox is opened by its path each time, in case it has been replaced or mounted over.
  top = io.Folder.open_to_read(@path) catch e { return report("", :unseen(e.reason)) }
  var visited = 0
  while names.get(visited) is some(name) {
    visited += 1
    if is_temporary(name) { continue }
    found = @visit(top, name) else continue
    report(name, found)
    if found is :folder(children) { names.append(children) }
  }
}

// Has the next walk read this file even if it looks the same.
pub fn Walker.forget(edit self, name: Str) { @stamps.swap_remove(name) }

pub fn Walker.forget_all_but(edit self, names: Set<Text>) {
  @stamps.retain((name, _) => names.has(name))
}

pub fn Walker.remembers(self, name: Str) -> Bool { @stamps.has(name) }

// Programs often give a file or a folder such a name until it's complete.
fn is_temporary(name: Str) -> Bool {
  name.split('/').any(part => {
    part.starts_with(".") or ["~", ".tmp", ".part"].any(suffix => part.ends_with(suffix))
  })
}

// Returns none for a file that hasn't changed.
fn Walker.visit(edit self, top: io.Folder, name: Str) -> Found? {
  @read_if_changed(top, name) catch e {
    @forget(name)
    if e.reason is :missing { :gone } else { :unseen(e.reason) }
  }
}

fn Walker.read_if_changed(edit self, top: io.Folder, name: Str) -> Found? {
  details = if name == "" {
    file_details.metadata_of(top)
  } else {
    file_details.metadata_in(top, name)
  }

  if details is some(now) and stamp_of(now) == @stamps.get(name) { return none }
  @forget(name)
  before_reading = details else return :gone
  if before_reading.kind is :folder {
    return :folder(top.list_names(name)
      .map(child => if name == "" { child } else { "{name}/{child}" }))
  }

  is_settled = Clock.now() - before_reading.changed.moment() > coarsest_tick
  contents = read_finished(top, name) catch e {
    return match e.reason {
      :changed => :still_open
      :denied | :link | :not_file | :too_large => :bad_file("can't be read: {e.reason}")
      else => fail e
    }
  }

  if is_settled { @stamps[name] = stamp_of(before_reading) }
  :file(measurement.parse(contents) catch e { return :bad_file("isn't a measurement: {e}") })
}

// A file that's being overwritten in place could have the new time beside the old values. Whoever
// was halfway through it as we read either still has it open, or has changed it since.
fn read_finished(top: io.Folder, name: Str) -> List<u8> {
  contents = top.read(name, max_file_bytes)
  if top.is_open_for_writing(name) == true or top.read(name, max_file_bytes) != contents {
    fail top.error(name, :changed)
  }

  contents
}

fn stamp_of(file: unix.Metadata) -> Stamp {
  Stamp { inode: file.inode, size: file.size, modified: file.modified, changed: file.changed }
}
