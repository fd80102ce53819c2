// A simulated plant for the tests to share, in the folder p. Lines A and B each have a bore of
// 24.95 to 25.05 and a length of 9 to 11.
import server/scenarios {
  CommandResult, HostProcess, main_host, read_file, run_command, start_command, wait, write_file,
}
import ./main

const features = `
  "bore": {"min": 24.95, "max": 25.05, "drift_samples": 6},
  "length": {"min": 9, "max": 11, "drift_samples": 6}
  `

// The values are JSON members, such as `"bore": 25`, and were measured at this minute of a day long
// ago.
pub fn values_file(line: Str, serial: Int, values: Str, minute: Int) -> Text {
  time = Moment.from_seconds(60 * minute) - 24h
  """
    \{"line": "{line}", "serial": {serial}, "measured_at": "{time}",
    "values": \{{values}}}
    """
}

pub fn part_file(line: Str, serial: Int, bore: Str, length: Str = "10", minute: Int = 0) -> Text {
  values_file(line, serial, "\"bore\": {bore}, \"length\": {length}", minute)
}

// Saves a part of line A that has only these values.
pub fn save_values(serial: Int, values: Str) {
  write_file("p/inbox/A-{serial}.json", values_file("A", serial, values, minute: 1))
}

// Saves a part of line A.
pub fn save_part(serial: Int, bore: Str, length: Str = "10", minute: Int = 0) {
  write_file("p/inbox/A-{serial}.json", part_file("A", serial, bore, length, minute))
}

// Parts 1000 and 1100 of both lines have passed, and have been scanned. No watcher runs.
pub fn with_two_lines(scene: fn()) {
  rules = `{"lines": {"A": {FEATURES}, "B": {FEATURES}}}`.replace("FEATURES", features)
  scenarios.run(main.main, autostart: false, files: [("p/rules.json", rules)], () => {
    for line in ["A", "B"] {
      for serial in [1000, 1100] {
        write_file("p/inbox/{line}-{serial}.json", part_file(line, serial, "25"))
      }
    }

    expect run_command("scan p").exit_code == 0
    scene()
  })
}

pub fn rules_text() -> Text { read_file("p/rules.json") else panic("there are rules") }

pub fn scan_under(rules: Str) {
  write_file("p/rules.json", rules)
  _ = run_command("scan p")
}

// A part is given as on the command line, such as "A 1050".
pub fn expect_cleared(part: Str) { expect run_command("check p {part}").exit_code == 0 }

pub fn expect_not_cleared(part: Str, why: Str) {
  report = run_command("check p {part}")
  expect report.exit_code == 1
  expect report.stdout.contains(why)
}

// Returns a line's holds, each as its feature and its span, such as "bore 1001 to 1099".
pub fn held(line: Str = "A") -> List<Text> {
  listed = run_command("holds p")
  expect listed.exit_code == 0
  listed.stdout.split_text("\n\n").filter_map(hold => {
    [title, span, ..] = hold.lines() else return none
    feature = (try title.cut_text("(line {line}, ").1).cut(')').0
    "{feature} {span.trim_prefix("Hold:").trim()}"
  })
}

pub fn scan_part(serial: Int, bore: Str, length: Str = "10", minute: Int = 0) {
  save_part(serial, bore, length, minute)
  expect run_command("scan p").exit_code == 0
}

// Part 1050 of line A has failed too, so notice 1 has issued hold 1 on the bores of 1001 to 1099.
pub fn with_one_hold(scene: fn()) {
  with_two_lines(() => {
    scan_part(1050, "25.08")
    scene()
  })
}

// Decision 1 has accepted 1001 to 1010 of hold 1.
pub fn with_one_acceptance(scene: fn()) {
  with_one_hold(() => {
    _ = expect_decided("accept 1 1001 1010", "00000002-decision-1-accepted.txt")
    scene()
  })
}

pub fn start_watcher() -> HostProcess {
  process = start_command("watch p --sweep 1h")
  wait(1s)
  process
}

// Spells out a decision such as "accept 1 1001 1099", or a revocation such as "revoke 1".
pub fn in_full(decision: Str, revision: Int = 1) -> Text {
  (verb, some(operands)) = decision.cut(' ') else panic("a decision has operands")
  if verb == "revoke" { return "revoke p {operands} --by 検査課 --why 'wrong range'" }
  "{verb} p {operands} --revision {revision} --by 品質保証 --why 'sorted by gauge'"
}

pub fn notice_names() -> List<Text> {
  names = main_host().edit_disk(disk => disk.files.keys())
  names
    .filter(name => name.starts_with("p/notices/0"))
    .map(name => Text(name.trim_prefix("p/notices/")))
    .sorted()
}

pub fn notice(name: Str) -> Text {
  read_file("p/notices/{name}") else panic("a notice is missing")
}

// Returns the value of each field with this label.
pub fn fields(text: Str, label: Str) -> List<Text> {
  text.lines().filter_map(line => Text((try line.strip_prefix("{label}:")).trim()))
}

// Returns the notice, which has to be both printed and saved under this name.
pub fn expect_decided(decision: Str, name: Str, revision: Int = 1) -> Text {
  result = run_command(in_full(decision, revision))
  expect result.exit_code == 0
  expect result.stdout == notice(name)
  result.stdout
}

pub fn expect_refused(decision: Str, why: Str, revision: Int = 1) {
  before = (notice_names(), run_command("holds p"))
  expect run_command(in_full(decision, revision))
    == CommandResult { exit_code: 2, stderr: "holdwatch: refused, since {why}\n" }
  expect (notice_names(), run_command("holds p")) == before
}

// Scraps 1050, and accepts the rest of hold 1.
pub fn close_out() {
  expect_refused("accept 1 1001 1099", "part 1050 is out of range on bore")
  scrapped = expect_decided("scrap 1 1050 1050", "00000002-decision-1-scrapped.txt")
  expect fields(scrapped, "Release") == ["nothing"]
  accepted = expect_decided("accept 1 1001 1099", "00000003-decision-2-accepted.txt")
  for label in ["Parts", "Release"] {
    expect fields(accepted, label) == ["1001 to 1049, 1051 to 1099"]
  }

  expect_refused("accept 1 1001 1099", "every part in the range is already accepted or scrapped")
}

pub fn expect_closed_out() {
  report = run_command("check p A 1020")
  expect report.exit_code == 0 and report.stdout.contains("Decision 2 (line A, bore) accepted\n")
  expect_not_cleared("A 1050", "Part 1050 of line A is SCRAPPED.\n")
  expect run_command("check p B 1050")
    == CommandResult { stdout: "Part 1050 of line B is not held.\n" }
  expect run_command("holds p").stdout == "No holds are in force.\n"
  listed = run_command("holds p --all").stdout
  expect listed.starts_with("Hold 1 ")
  expect fields(listed, "Scrapped") == ["1050"] and fields(listed, "Still held") == ["nothing"]
}

// Accepts 1001 to 1049 of hold 1, and takes that back.
pub fn accept_and_revoke() {
  _ = expect_decided("accept 1 1001 1049", "00000002-decision-1-accepted.txt")
  revoked = expect_decided("revoke 1", "00000003-decision-1-revoked.txt")
  for label in ["Parts", "Hold again"] { expect fields(revoked, label) == ["1001 to 1049"] }
  expect fields(revoked, "By") == ["検査課"] and fields(revoked, "Why") == ["wrong range"]
}

// `holds_before` is how `holds` answered before the acceptance.
pub fn expect_revoked(holds_before: CommandResult) {
  report = run_command("check p A 1020")
  shown = report.stdout
  expect report.exit_code == 1 and shown.starts_with("Part 1020 of line A is HELD.\n")
  expect shown.contains("Decision 1 (line A, bore) accepted, but revoked\n")
  expect fields(shown, "By") == ["品質保証"] and fields(shown, "Why") == ["sorted by gauge"]
  expect fields(shown, "Revoked by") == ["検査課"]
    and fields(shown, "Why revoked") == ["wrong range"]
  expect run_command("holds p") == holds_before
}
