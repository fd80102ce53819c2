// The plant's folder, which has the rules, the inbox and all that we write.
import bytes
import error
import io
import server/wal
import ./ledger { Entry, Ledger }
import ./rules { Rules }

const log_name = "ledger"
const max_read_attempts = 10

pub data Plant { top: Path }

pub fn Plant.inbox(self) -> Path { "{@top}/inbox" }
pub fn Plant.notices(self) -> Path { "{@top}/notices" }
fn Plant.record(self) -> Path { "{@top}/record" }
fn Plant.status(self) -> Path { "{@top}/status" }
fn Plant.problems(self) -> Path { "{@status()}/problems.txt" }

pub fn Plant.read_rules(self) -> Rules {
  path: Path = "{@top}/rules.json"
  contents = io.read(path)
  rules.parse(contents) catch e { fail error.other("{path.display()}: {e}") }
}

// Replays the record into `into`, and locks it against other watchers until the process ends.
pub fn Plant.open_record(self, edit into: Ledger) -> wal.BlockingLog {
  wal.open_blocking(@record(), log_name, saved => replay(edit into, saved)) catch e {
    if e.cause is :busy {
      fail error.other("another process is watching {@top.display()}")
    }

    fail e
  }
}

// Reads the record without a lock, so it works beside a watcher.
pub fn Plant.read_record(self) -> Ledger {
  var attempts = 0
  loop {
    attempts += 1
    var known = Ledger.new()
    wal.read(@record(), log_name, saved => replay(edit known, saved)) catch e {
      // :busy means that a watcher changed what we were reading.
      if e.cause is :busy and attempts < max_read_attempts { continue }
      if e.cause is :missing {
        fail error.other("there is no record in {@top.display()} yet, so run watch or scan first")
      }

      fail e
    }

    return known
  }
}

fn replay(edit into: Ledger, saved: [u8]) -> Bool {
  into.apply(bytes.try_decode<Entry>(saved) else return false)
  true
}

pub fn Plant.save_problems(self, lines: [Text]) {
  io.make_folders(@status())
  if lines.is_empty() { return io.remove(@problems()) }
  io.save(@problems(), lines.join("\n") + "\n")
}

pub fn Plant.warn_of_problems(self) {
  if io.exists(@problems()) {
    Log.line(
      "warning: a hold may be missing, since some files need attention: {@problems().display()}"
    )
  }
}
