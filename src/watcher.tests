import system { FakeDisk, FakeEnv, FakeLog }
import ./fixtures { bore_file, rules_file }
import ./ledger { Batch }
import ./measurement

with Fs, Disk, FileInfo, FileControl = FakeDisk.new(), Log = FakeLog.new(), Env = FakeEnv.new()

const site = Plant { top: "p" }

// An earlier version may have ranked the readings in another way, and so found nothing to hold.
fn record_failure_with_no_hold() {
  io.make_folders(site.inbox())
  io.save("p/rules.json", rules_file)
  measured = measurement.parse(bore_file(20, 25)).usable else panic("25 is usable")
  failure = Arrival { file: "20", measurement: measured }
  batch = Batch { at: Clock.now(), rules: site.read_rules(), arrivals: [failure], hold_notices: [] }
  var known = Ledger.new()
  var record = site.open_record(edit known)
  record.append(bytes.encode(Entry.batch(batch)))
}

fn scan() {
  var watcher = Watcher.open(site)
  watcher.sweep()
}

test "a start issues a hold that an earlier version missed, and only once" {
  record_failure_with_no_hold()
  for _ in 0..2 {
    scan()
    expect io.list_names(site.notices()) == ["00000001-hold-1-issued.txt"]
    expect site.read_record().holds.covering("A", 20).size == 1
  }
}

type Event = new_hold | bad_file | empty_inbox | lose_problems | lose_latest_notice | lose_status

fn status_file(name: Str) -> Text? {
  Fs.files.get("p/status/{name}").map(saved => saved.utf8_lossy())
}

test "after any sweep status/ is up to date, whatever has been deleted from it" (
  runs: List<List<Event>>,
) {
  io.make_folders(site.inbox())
  io.save("p/rules.json", rules_file)
  var notices = 0, has_bad_file = false
  for events in runs {
    var watcher = Watcher.open(site)
    for event in events {
      match event {
        :new_hold => {
          notices += 1
          io.save("p/inbox/failure", bore_file(10 * notices, 25))
          io.save("p/inbox/pass", bore_file(10 * notices + 5, 15))
        }
        :bad_file => {
          has_bad_file = true
          io.save("p/inbox/bad", "?")
        }
        :empty_inbox => {
          has_bad_file = false
          for name in io.list_names("p/inbox") { io.remove("p/inbox/{name}") }
        }
        :lose_problems => io.remove("p/status/problems.txt")
        :lose_latest_notice => io.remove("p/status/latest-notice.txt")
        :lose_status => io.remove_tree("p/status")
      }

      watcher.sweep()
      expect status_file("latest-notice.txt") == if notices == 0 { none } else { "{notices}\n" }
      expect (status_file("problems.txt") is not none) == has_bad_file
    }
  }
}

test "a sweep rewrites a note of the latest notice that has been garbled" {
  record_failure_with_no_hold()
  var watcher = Watcher.open(site)
  garbled: List<u8> = [each('?', '7', 0xff)]
  io.save("p/status/latest-notice.txt", garbled)
  watcher.sweep()
  expect status_file("latest-notice.txt") == "1\n"
}
