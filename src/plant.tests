import system { FakeDisk, FakeLog }

with Fs, Disk, FileInfo, FileControl = FakeDisk.new(), Log = FakeLog.new()

const site = Plant { top: "p" }

fn append(entry: [u8]) {
  var known = Ledger.new()
  var record = site.open_record(edit known)
  record.append(entry)
}

test "an entry that can't be understood is never skipped" {
  append(bytes.encode(Entry.published))
  expect site.read_record() succeeds
  append("not an entry")
  expect site.read_record() fails error.Error { .. }
  expect append(bytes.encode(Entry.published)) fails error.Error { .. }
}
