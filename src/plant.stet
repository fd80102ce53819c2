// The plant's folder, which has the rules, the inbox and all that we write.
import bytes
import error
import file_details
import io
import system
import unix
import server/wal
import ./ledger { Entry, Ledger }
import ./rules { Rules, RulesFile }
import ./wording

const log_name = "ledger"
const max_read_attempts = 10

// More than any notice has, even if its feature's name filled a whole measurement file.
const max_notice_bytes = 32 << 20

pub data Plant { top: Path }

fn Plant.rules(self) -> Path { "{@top}/rules.json" }
pub fn Plant.inbox(self) -> Path { "{@top}/inbox" }
pub fn Plant.notices(self) -> Path { "{@top}/notices" }
fn Plant.record(self) -> Path { "{@top}/record" }
pub fn Plant.requests(self) -> Path { "{@record()}/requests" }
fn Plant.status(self) -> Path { "{@top}/status" }
fn Plant.problems(self) -> Path { "{@status()}/problems.txt" }
fn Plant.latest_notice(self) -> Path { "{@status()}/latest-notice.txt" }

pub fn Plant.read_rules(self) -> Rules {
  contents = io.read(@rules())
  rules.parse(contents) catch e { fail error.other("{@rules().display()}: {e}") }
}

pub fn Plant.survey_rules(self) -> RulesFile {
  contents = io.read(@rules()) catch e { return :unusable("{e.reason}") }
  :usable(rules.parse(contents) catch e { return :unusable("{e}") })
}

// Decisions and revocations are made one at a time.
pub fn Plant.take_turn_to_submit(self) -> io.Lock { io.lock("{@record()}/") }

// A scan or a watcher waits for a decision, which it would otherwise take for another watcher.
// None can be under way if there's no record, or its disk can't lock a folder.
pub fn Plant.take_turn_to_start(self) -> io.Lock? {
  io.lock("{@record()}/", shared: true) catch io.Error { reason: :missing | :unsupported, .. } {
    return none
  }
}

pub data InUse { message: LogLine }

pub InUse is Shown {
  fn text(self) -> LogLine { @message }
}

// Replays the record into `into`, and locks it against other watchers until the process ends.
pub fn Plant.open_record(self, edit into: Ledger) -> wal.BlockingLog {
  sent = @notices_sent()
  record = wal.open_blocking(@record(), log_name, saved => replay(edit into, saved)) catch e {
    if e.cause is :busy {
      fail InUse { message: "another process is watching {@top.display()}" }
    }

    fail e
  }

  refuse_if_behind(into, sent)
  record
}

// Reads the record without a lock, so it works beside a watcher.
pub fn Plant.read_record(self) -> Ledger {
  sent = @notices_sent()  // This has to come first, since a watcher may send more at any time.
  var attempts = 0
  loop {
    attempts += 1
    var known = Ledger.new()
    wal.read(@record(), log_name, saved => replay(edit known, saved)) catch e {
      // :busy means that a watcher changed what we were reading.
      if e.cause is :busy and attempts < max_read_attempts { continue }
      if e.cause is :missing { fail @no_record() }
      fail e
    }

    refuse_if_behind(known, sent)
    return known
  }
}

fn Plant.no_record(self) -> error.Error {
  error.other("there is no record in {@top.display()} yet, so run watch or scan first")
}

// Permissions don't keep root out, and it would leave files that the watcher couldn't replace.
pub fn Plant.check_record_is_ours(self, action: LogLine) {
  log = file_details.metadata("{@record()}/{log_name}.0", follow: true) else fail @no_record()
  if log.user != Process.user() {
    fail error.other("only the user who owns {@record().display()} may {action}")
  }
}

// A record that's been lost, cut short or restored from an older backup would silently drop each
// later hold whose file has been deleted, and would use its numbers again.
fn refuse_if_behind(known: Ledger, sent: Sent) {
  if known.notice_count >= sent.count { return }
  fault = "{sent.shown_by} shows that notice {sent.count} has gone out but isn't on record"
  fail error.other("{system.unquoted_line(fault)}, so restore record/ from a later backup")
}

// How many notices have gone out, and the file outside record/ that says so.
data Sent { count: Int, shown_by: Text }

fn Plant.notices_sent(self) -> Sent {
  noted = io.read_text(@latest_notice()) catch io.Error { reason: :missing, .. } { "0" }
  number = noted.trim().to_int()
    else fail error.other("{@latest_notice().display()} should have a notice's number")
  var latest = Sent { count: number, shown_by: "status/latest-notice.txt" }
  folder = io.Folder.open_to_read(@notices()) catch io.Error { reason: :missing, .. } {
    return latest
  }

  for name in folder.list_names() {
    count = wording.notices_shown_by(name, read_notice(folder, name))
    if count >= latest.count { latest = Sent { count, shown_by: "notices/{name}" } }
  }

  latest
}

// People may put anything among the notices, or take one away as we look, and then there's no text.
// But a disk that fails could be hiding a notice.
fn read_notice(folder: io.Folder, name: Str) -> List<u8> {
  folder.read(name, max_notice_bytes) catch e {
    if e.reason is not :missing | :denied | :is_folder | :link | :not_file | :too_large | :changed {
      fail e
    }

    []
  }
}

// People may take the notices away, so we keep the latest one's number apart from them.
pub fn Plant.save_latest_notice(self, sequence: Int) {
  io.make_folders(@status())
  io.save(@latest_notice(), "{sequence}\n")
}

pub fn Plant.has_noted_latest_notice(self, sequence: Int) -> Bool {
  noted = io.read(@latest_notice()) catch io.Error { reason: :missing, .. } { return sequence == 0 }
  noted.trim().to_int() == sequence
}

fn replay(edit into: Ledger, saved: [u8]) -> Bool {
  into.apply(bytes.try_decode<Entry>(saved) else return false)
  true
}

pub fn Plant.save_problems(self, lines: [Text]) {
  io.make_folders(@status())
  if lines.is_empty() { return io.remove(@problems()) }
  io.save(@problems(), lines.join("\n") + "\n")
}

pub fn Plant.has_problems_file(self) -> Bool { io.exists(@problems()) }

pub fn Plant.warn_of_problems(self) {
  if @has_problems_file() {
    Log.line(
      "warning: a hold may be missing, since some files need attention: {@problems().display()}"
    )
  }
}
