// A simulated plant for the tests to share, in the folder p. Lines A and B each have a bore of
// 24.95 to 25.05 and a length of 9 to 11.
import server/scenarios { run_command, write_file }
import ./main

const features = `
  "bore": {"min": 24.95, "max": 25.05, "drift_samples": 6},
  "length": {"min": 9, "max": 11, "drift_samples": 6}
  `

// The values are JSON, and were measured at this minute of a day long ago.
pub fn part_file(line: Str, serial: Int, bore: Str, length: Str = "10", minute: Int = 0) -> Text {
  time = Moment.from_seconds(60 * minute) - 24h
  """
    \{"line": "{line}", "serial": {serial}, "measured_at": "{time}",
    "values": \{"bore": {bore}, "length": {length}}}
    """
}

// Saves a part of line A.
pub fn save_part(serial: Int, bore: Str, length: Str = "10", minute: Int = 0) {
  write_file("p/inbox/A-{serial}.json", part_file("A", serial, bore, length, minute))
}

// Parts 1000 and 1100 of both lines have passed, and have been scanned. No watcher runs.
pub fn with_two_lines(scene: fn()) {
  rules = `{"lines": {"A": {FEATURES}, "B": {FEATURES}}}`.replace("FEATURES", features)
  scenarios.run(main.main, autostart: false, files: [("p/rules.json", rules)], () => {
    for line in ["A", "B"] {
      for serial in [1000, 1100] {
        write_file("p/inbox/{line}-{serial}.json", part_file(line, serial, "25"))
      }
    }

    expect run_command("scan p").exit_code == 0
    scene()
  })
}

// A part is given as on the command line, such as "A 1050".
pub fn expect_cleared(part: Str) { expect run_command("check p {part}").exit_code == 0 }

pub fn expect_not_cleared(part: Str, why: Str) {
  report = run_command("check p {part}")
  expect report.exit_code == 1
  expect report.stdout.contains(why)
}

// Returns a line's holds, each as its feature and its span, such as "bore 1001 to 1099".
pub fn held(line: Str = "A") -> List<Text> {
  listed = run_command("holds p")
  expect listed.exit_code == 0
  listed.stdout.split_text("\n\n").filter_map(hold => {
    [title, span, ..] = hold.lines() else return none
    feature = (try title.cut_text("(line {line}, ").1).cut(')').0
    "{feature} {span.trim_prefix("Hold:").trim()}"
  })
}
