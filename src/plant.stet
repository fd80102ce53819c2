// The plant's folder, which has the rules, the inbox and all that we write.
import bytes
import error
import io
import server/wal
import ./ledger { Entry, Ledger }
import ./rules { Rules }

const log_name = "ledger"

pub data Plant { top: Path }

pub fn Plant.inbox(self) -> Path { "{@top}/inbox" }
pub fn Plant.notices(self) -> Path { "{@top}/notices" }
fn Plant.record(self) -> Path { "{@top}/record" }
fn Plant.status(self) -> Path { "{@top}/status" }
fn Plant.problems(self) -> Path { "{@status()}/problems.txt" }

pub fn Plant.read_rules(self) -> Rules {
  path: Path = "{@top}/rules.json"
  contents = io.read(path)
  rules.parse(contents) catch e { fail error.other("{path.display()}: {e}") }
}

// Replays the record into `into`, and locks it against other watchers until the process ends.
pub fn Plant.open_record(self, edit into: Ledger) -> wal.BlockingLog {
  wal.open_blocking(@record(), log_name, saved => replay(edit into, saved))
}

fn replay(edit into: Ledger, saved: [u8]) -> Bool {
  into.apply(bytes.try_decode<Entry>(saved) else return false)
  true
}

pub fn Plant.save_problems(self, lines: [Text]) {
  io.make_folders(@status())
  if lines.is_empty() { return io.remove(@problems()) }
  io.save(@problems(), lines.join("\n") + "\n")
}
