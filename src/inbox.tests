import file_details
import io
import sim
import system { FakeDisk }
import tasks
import ./doubts
import ./fixtures { bore_file, rules_file }
import ./spans { Span }

with Fs, Disk, FileInfo, FileControl = FakeDisk.new()

fn put(name: Str, contents: Str) { Fs.files["inbox/{name}"] = contents.bytes }

fn Inbox.swept(edit self, delay: Duration = 10s) -> Text {
  _ = tasks.sleep(delay)
  @sweep(rules.parse(rules_file)).map(arrival => arrival.file).join(" ")
}

test "a sweep reads each finished file once, until it changes" {
  for name in ["a", "cmm2/b", "c.tmp", ".d", ".staging/e"] { put(name, bore_file(1, 15)) }
  var inbox = Inbox.new("inbox")
  expect inbox.swept() == "a cmm2/b"
  expect inbox.swept() == ""
  io.save("inbox/a", bore_file(1, 16))
  expect inbox.swept() == "a"
  expect inbox.read_again(["a", "gone", "cmm2"], rules.parse(rules_file)).size == 1
  expect inbox.problem_lines().is_empty()
}

test "a bad file is a problem until it's mended or removed, and holds up no other" {
  put("cut", bore_file(1, 15).first_bytes(30))
  put("locked", bore_file(2, 15))
  put("sound", bore_file(3, 15))
  Fs.denied = ["inbox/locked"]
  var inbox = Inbox.new("inbox")
  expect inbox.swept() == "sound"
  expect inbox.swept() == ""
  [cut, locked] = inbox.problem_lines() else panic("expected two problems")
  expect cut.starts_with("inbox/cut: isn't a measurement: ")
  expect locked == "inbox/locked: can't be read: access is denied"

  Fs.denied = []
  io.remove("inbox/cut")
  expect inbox.swept() == "locked"
  expect inbox.problem_lines().is_empty()
}

test "a measurement with no rule, or from the future, is read and reported" {
  put("future", bore_file(1, 15).replace("1970", "2999"))
  put("typo", bore_file(1, 15).replace(`"A"`, `"Ａ"`))
  var inbox = Inbox.new("inbox")
  expect inbox.swept() == "future typo"
  expect inbox.problem_lines() == [
    "inbox/future: is dated in the future, so check its machine's clock",
    "inbox/typo: line Ａ has no rule for bore",
  ]
}

test "an unusable value hides no other problem with its file" {
  put("both", bore_file(1, 15).replace(`"bore"`, `"depth":null,"boar"`))
  var inbox = Inbox.new("inbox")
  expect inbox.swept() == "both"
  expect inbox.swept() == ""
  expect inbox.problem_lines()
    == ["inbox/both: has no usable value for depth; line A has no rule for boar"]
}

test "a missing inbox is a problem until it's back" {
  var inbox = Inbox.new("inbox")
  expect inbox.swept() == ""
  expect inbox.problem_lines() == ["inbox/: can't be read: no such file or folder"]
  put("a", bore_file(1, 15))
  expect inbox.swept() == "a"
  expect inbox.problem_lines().is_empty()
}

test "a survey lists what may hide readings, and not a file that no scan could read" {
  for name in ["locked", "closed/a", "names_only/b", ".staging/c", "sound"] {
    put(name, bore_file(1, 15))
  }

  for name in ["locked", "closed", ".staging"] { file_details.chmod("inbox/{name}", 0) }
  file_details.chmod("inbox/names_only", 0o400)
  surveyed = survey("inbox")
  expect surveyed.arrivals.map(arrival => arrival.file) == ["sound"]
  expect surveyed.unseen.map(unseen => Text(unseen.name.cut('/').0)) == ["closed", "names_only"]
}

// Why a part of this line can't be cleared, with nothing on record.
fn doubts_on(line: Str) -> List<Text> {
  part = Span { first: 1, last: 1 }
  doubts.doubts_about(ledger.Ledger.new(), survey("inbox"), :usable(no_rules), line, [part])
}

type Offset = Int where 0 <= it < 80
type Trouble = cut_at(Offset) | garbled_at(Offset) | denied | link | pipe | too_large

fn put_with(trouble: Trouble, name: Str) {
  var contents = bore_file(1, 25).into_bytes()
  path: Path = "inbox/cmm/{name}"
  match trouble {
    :cut_at(size) => io.save(path, contents[..size])
    :garbled_at(at) => {
      contents[at] = 0xff
      io.save(path, contents)
    }
    :denied => {
      io.save(path, contents)
      file_details.chmod(path, 0)
    }
    :link => file_details.make_symlink("elsewhere", path)
    :pipe => file_details.make_pipe(path, 0o600)
    :too_large => io.open_to_write(path).resize((16 << 20) + 1)
  }
}

table Naming | file: Str     | counts: Bool {
  lower      | "a.json"      | true
  upper      | "測定.JSON"   | true
  mixed      | "a.tmp.jSoN"  | true
  longer     | "a.jsonl"     | false
  no_dot     | "json"        | false
  report     | "a.json.pdf"  | false
  temporary  | "a.json.part" | false
  hidden     | ".a.json"     | false
}

test "whatever is wrong with a file, it puts every line in doubt just if it's named .json" (
  trouble: Trouble,
) {
  for naming in Naming.all {
    io.make_folders("inbox/cmm")
    put_with(trouble, naming.file)
    for line in ["A", "B"] {
      named = doubts_on(line).map(doubt => Text(doubt.cut(' ').0))
      expect named.join(" ") == if naming.counts { "inbox/cmm/{naming.file}" } else { "" }
    }

    io.remove_tree("inbox")
  }
}

test "half of a .json file puts no part in doubt until its writer has closed it" {
  io.make_folders("inbox/folder.json")
  file = io.open_to_write("inbox/a.json")
  file.write_at(0, bore_file(1, 25)[..30])
  expect doubts_on("A").is_empty()
  _ = take file
  expect doubts_on("A").size == 1
}

test "a file that had only just changed is read once more" {
  io.make_folders("inbox")
  io.save("inbox/a", bore_file(1, 15))
  var inbox = Inbox.new("inbox")
  expect inbox.swept(delay: 0s) == "a"
  expect inbox.swept() == "a"
  expect inbox.swept() == ""
}

test "a file that's overwritten is read again, even with its old size and time" {
  io.make_folders("inbox")
  io.save("inbox/a", bore_file(1, 15))
  var inbox = Inbox.new("inbox")
  expect inbox.swept() == "a"
  was = file_details.metadata("inbox/a", follow: false) else panic("it's there")
  io.open_to_write("inbox/a").write_at(0, bore_file(1, 25))
  file_details.set_times("inbox/a", was.modified, was.accessed)
  expect inbox.swept() == "a"
}

test "only the names that README.md lists are ignored" {
  for name in ["a~", "b.part", "c.tmp/d", "e/.f", "g.tmp.json", "~h", "i.parts"] {
    put(name, bore_file(1, 15))
  }

  var inbox = Inbox.new("inbox")
  expect inbox.swept() == "g.tmp.json i.parts ~h"
}

const no_rules = Rules { lines: Map() }

fn is_one_of(files: [Text], arrival: Arrival) -> Bool {
  files.any(
    file => (measurement.parse(file) catch e { panic("{e}") }).usable == arrival.measurement
  )
}

fn begin_overwrite(start: Str) -> io.File {
  file = io.open_to_write("inbox/latest")
  file.write_at(0, start)
  file
}

test "a file that's overwritten just as it's read gives no part another's value" {
  put("latest", bore_file(10, 15))
  operation = each(1..=30)
  (exit_code, writer) = sim.pause_at_file_operation(
    operation,
    1m,
    () => sim.process(() => {
      var inbox = Inbox.new("inbox")
      for arrival in inbox.sweep(no_rules) { expect is_one_of([bore_file(10, 15)], arrival) }
      0
    }),
    _ => begin_overwrite(bore_file(20, 25).first_bytes(30)) catch e { panic("{e}") },
  )

  expect exit_code == 0
  if operation == 30 { expect writer is none }  // So no operation was left out.
}

type WayToSave = in_place | truncated | made_anew | renamed

fn dawdle() {
  for _ in 0..Sim.below(12) { _ = tasks.yield_now() }
}

fn save_in_halves(contents: Str, way: WayToSave) {
  dawdle()
  if way is :made_anew { io.remove("inbox/latest", durable: false) }
  name = if way is :renamed { "latest.tmp" } else { "latest" }
  file = io.open_to_write("inbox/{name}", durable: false)
  if way is :truncated { file.resize(0) }
  file.write_at(0, contents[..30])
  dawdle()
  file.write_at(30, contents[30..])
  if way is :renamed { io.rename("inbox/{name}", "inbox/latest", durable: false) }
}

fn expect_whole_files(files: [Text]) {
  var inbox = Inbox.new("inbox"), found = List<Arrival>()
  for _ in files { found.append(inbox.sweep(no_rules)) }

  _ = tasks.sleep(1h)
  found.append(inbox.sweep(no_rules))
  for arrival in found { expect is_one_of(files, arrival) }

  expect found.last() is some(last) and is_one_of(files.last_items(1), last)
}

test "however saves and sweeps interleave, only whole files are read, and the last one is" {
  way = each(WayToSave.all)
  files = List.filled_by(10, i => bore_file(10 + i, 15 + i))
  put("latest", files[0])
  exit_codes = simulate(
    only: [],
    () => tasks.all(
      () => sim.process(() => {
        for file in files[1..] {
          save_in_halves(file, way) catch e { panic("{e}") }
        }

        0
      }),
      () => sim.process(() => {
        expect_whole_files(files)
        0
      }),
    ),
  )

  expect exit_codes == (some(0), some(0))
}
