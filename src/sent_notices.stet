// Guards against a record that's been lost, cut short or restored from an older backup. It would
// silently drop each later hold whose file has been deleted, and would use its numbers again. So a
// record has to have every notice that the files outside it show to have gone out.
import error
import io
import system
import ./ledger { Ledger }

// More than any notice has, even if its feature's name filled a whole measurement file.
const max_notice_bytes = 32 << 20

// People may take the notices away, so status/ also has a note of the latest one's number.
pub data SentNotices { notices: Path, status: Path }

// The latest notice to have gone out, or 0 if none has, and the file that says so.
pub type LatestNotice { sequence: Int, shown_by: Text }

pub fn LatestNotice.check_is_on_record(self, known: Ledger) {
  if known.notice_count >= @sequence { return }
  fault = "{@shown_by} shows that notice {@sequence} has gone out but isn't on record"
  fail error.other("{system.unquoted_line(fault)}, so restore record/ from a later backup")
}

pub fn SentNotices.find_latest(self) -> LatestNotice {
  noted = @read_note() else fail error.other("{@note().display()} should have a notice's number")
  var latest = LatestNotice { sequence: noted, shown_by: "status/latest-notice.txt" }
  folder = io.Folder.open_to_read(@notices) catch io.Error { reason: :missing, .. } {
    return latest
  }

  for name in folder.list_names() {
    sequence = notices_shown_by(name, read_notice(folder, name))
    if sequence >= latest.sequence {
      latest = LatestNotice { sequence, shown_by: "notices/{name}" }
    }
  }

  latest
}

fn SentNotices.note(self) -> Path { "{@status}/latest-notice.txt" }

// Returns 0 if there's no note, and none if its text isn't a number.
fn SentNotices.read_note(self) -> Int? {
  text = io.read_text(@note()) catch io.Error { reason: :missing, .. } { return 0 }
  text.trim().to_int()
}

pub fn SentNotices.save_note(self, sequence: Int) {
  io.make_folders(@status)
  io.save(@note(), "{sequence}\n")
}

// Saves the note again if someone has deleted or changed it.
pub fn SentNotices.restore_note(self, sequence: Int) {
  noted = @read_note() catch io.Error { reason: :not_utf8, .. } { none }
  if noted != sequence { @save_note(sequence) }
}

// People may put anything among the notices, or take one away as we look, and then there's no text.
// But a disk that fails could be hiding a notice.
fn read_notice(folder: io.Folder, name: Str) -> List<u8> {
  folder.read(name, max_notice_bytes) catch e {
    if e.reason is not :missing | :denied | :is_folder | :link | :not_file | :too_large | :changed {
      fail e
    }

    []
  }
}

// Returns how many notices a file shows there to have been. People rename notices, so the name only
// counts if the text has no number.
pub fn notices_shown_by(name: Str, contents: [u8]) -> Int {
  contents.split('\n').filter_map(sequence_in_line).max() else sequence_in_name(name) else 0
}

// A memo's line may start as ours does, so the whole of it has to match.
fn sequence_in_line(line: [u8]) -> Int? {
  (sequence, some(topic)) = (try line.strip_prefix("Notice:")).trim().cut(',') else return none
  number = match topic.strip_suffix(" of this hold") {
    some(revision) => try revision.strip_prefix(" revision ")
    none => try topic.strip_prefix(" decision ")
  }

  if number.parse_digits(10) is none { none } else { sequence.parse_digits(10) }
}

// Only our padding tells a notice's number from a date.
fn sequence_in_name(name: Str) -> Int? {
  topic = if name.contains("-hold-") { "-hold-" } else { "-decision-" }
  (sequence, some(rest)) = name.cut_text(topic) else return none
  (number, _) = rest.cut('-')
  is_padded = sequence.size == 8 and sequence.starts_with("0")
  if not is_padded or number.parse_digits(10) is none { none } else { sequence.parse_digits(10) }
}
