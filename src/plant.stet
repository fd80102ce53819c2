// The plant's folder, which has the rules, the inbox and all that we write.
import bytes
import error
import file_details
import io
import unix
import server/wal
import ./ledger { Entry, Ledger }
import ./rules { Rules, RulesFile }
import ./sent_notices { SentNotices }

const log_name = "ledger"
const max_read_attempts = 10

pub data Plant { top: Path }

fn Plant.rules(self) -> Path { "{@top}/rules.json" }
pub fn Plant.inbox(self) -> Path { "{@top}/inbox" }
pub fn Plant.notices(self) -> Path { "{@top}/notices" }
fn Plant.record(self) -> Path { "{@top}/record" }
pub fn Plant.requests(self) -> Path { "{@record()}/requests" }
fn Plant.status(self) -> Path { "{@top}/status" }
fn Plant.problems(self) -> Path { "{@status()}/problems.txt" }

pub fn Plant.sent_notices(self) -> SentNotices {
  SentNotices { notices: @notices(), status: @status() }
}

pub fn Plant.read_rules(self) -> Rules {
  contents = io.read(@rules())
  rules.parse(contents) catch e { fail error.other("{@rules().display()}: {e}") }
}

pub fn Plant.survey_rules(self) -> RulesFile {
  contents = io.read(@rules()) catch e { return :unusable("{e.reason}") }
  :usable(rules.parse(contents) catch e { return :unusable("{e}") })
}

// Decisions and revocations are made one at a time.
pub fn Plant.take_turn_to_submit(self) -> io.Lock { io.lock("{@record()}/") }

// A scan or a watcher waits for a decision, which it would otherwise take for another watcher.
// None can be under way if there's no record, or its disk can't lock a folder.
pub fn Plant.take_turn_to_start(self) -> io.Lock? {
  io.lock("{@record()}/", shared: true) catch io.Error { reason: :missing | :unsupported, .. } {
    return none
  }
}

pub data InUse { message: LogLine }

pub InUse is Shown {
  fn text(self) -> LogLine { @message }
}

// Replays the record into `into`, and locks it against other watchers until the process ends.
pub fn Plant.open_record(self, edit into: Ledger) -> wal.BlockingLog {
  latest = @sent_notices().find_latest()
  record = wal.open_blocking(@record(), log_name, saved => replay(edit into, saved)) catch e {
    if e.cause is :busy {
      fail InUse { message: "another process is watching {@top.display()}" }
    }

    fail e
  }

  latest.check_is_on_record(into)
  record
}

// Reads the record without a lock, so it works beside a watcher.
pub fn Plant.read_record(self) -> Ledger {
  // This has to come first, since a watcher may send more at any time.
  latest = @sent_notices().find_latest()
  var attempts = 0
  loop {
    attempts += 1
    var known = Ledger.new()
    wal.read(@record(), log_name, saved => replay(edit known, saved)) catch e {
      // :busy means that a watcher changed what we were reading.
      if e.cause is :busy and attempts < max_read_attempts { continue }
      if e.cause is :missing { fail @no_record() }
      fail e
    }

    latest.check_is_on_record(known)
    return known
  }
}

fn Plant.no_record(self) -> error.Error {
  error.other("there is no record in {@top.display()} yet, so run watch or scan first")
}

// Permissions don't keep root out, and it would leave files that the watcher couldn't replace.
pub fn Plant.check_record_is_ours(self, action: LogLine) {
  log = file_details.metadata("{@record()}/{log_name}.0", follow: true) else fail @no_record()
  if log.user != Process.user() {
    fail error.other("only the user who owns {@record().display()} may {action}")
  }
}

fn replay(edit into: Ledger, saved: [u8]) -> Bool {
  into.apply(bytes.try_decode<Entry>(saved) else return false)
  true
}

pub fn Plant.save_problems(self, lines: [Text]) {
  io.make_folders(@status())
  if lines.is_empty() { return io.remove(@problems()) }
  io.save(@problems(), lines.join("\n") + "\n")
}

pub fn Plant.has_problems_file(self) -> Bool { io.exists(@problems()) }

pub fn Plant.warn_of_problems(self) {
  if @has_problems_file() {
    Log.line(
      "warning: a hold may be missing, since some files need attention: {@problems().display()}"
    )
  }
}
