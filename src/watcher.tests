import system { FakeDisk, FakeLog }
import ./fixtures { bore_file, rules_file }
import ./ledger { Batch }
import ./measurement

with Fs, Disk, FileInfo, FileControl = FakeDisk.new(), Log = FakeLog.new()

const site = Plant { top: "p" }

// An earlier version may have ranked the readings in another way, and so found nothing to hold.
fn record_failure_with_no_hold() {
  io.make_folders(site.inbox())
  io.save("p/rules.json", rules_file)
  failure = Arrival { file: "20", measurement: measurement.parse(bore_file(20, 25)) }
  batch = Batch { at: Clock.now(), rules: site.read_rules(), arrivals: [failure], notices: [] }
  var known = Ledger.new()
  var record = site.open_record(edit known)
  record.append(bytes.encode(Entry.batch(batch)))
}

fn scan() {
  var watcher = Watcher.open(site)
  watcher.sweep()
}

test "a start issues a hold that an earlier version missed, and only once" {
  record_failure_with_no_hold()
  for _ in 0..2 {
    scan()
    expect io.list_names(site.notices()) == ["00000001-hold-1-issued.txt"]
    expect site.read_record().holds.covering("A", 20).size == 1
  }
}
