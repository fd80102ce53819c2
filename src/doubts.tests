// These tests put parts in doubt for `check` and `accept`, by the inbox and then by rules.json.
import sim
import server/scenarios { main_host, read_file, remove_file, run_command, wait, write_file }
import ./one_line { expect_scan }
import ./two_lines {
  expect_cleared, expect_decided, expect_not_cleared, expect_refused, fields, held, in_full,
  part_file, rules_text, save_part, save_values, scan_part, scan_under, start_watcher,
  with_one_acceptance, with_one_hold, with_two_lines,
}

fn all_files() -> Map<Text, List<u8>> { main_host().edit_disk(disk => copy disk.files) }

fn remove_inbox() {
  main_host().edit_disk((edit disk) => {
    disk.files.retain((name, _) => not name.starts_with("p/inbox"))
    disk.folders.retain((name, _) => not name.starts_with("p/inbox"))
  })
}

test "check clears no part of a line that has an unread file, and writes nothing" with scenarios {
  with_two_lines(() => {
    save_part(1050, "25.08")
    before = all_files()
    for part in ["A 1050", "A 1200"] {
      expect_not_cleared(part, "since inbox/A-1050.json has a reading that isn't on record yet.")
    }

    expect_cleared("B 1050")
    expect all_files() == before
    expect run_command("scan p").exit_code == 0
    expect_not_cleared("A 1050", "is HELD")
    expect_cleared("A 1200")
  })
}

test "a copy or a temporary file doesn't stop check, but a missing inbox does" with scenarios {
  with_two_lines(() => {
    write_file("p/inbox/copy.json", read_file("p/inbox/A-1000.json") else panic("it's there"))
    write_file("p/inbox/A-1050.json.tmp", part_file("A", 1050, "25.08"))
    expect_cleared("A 1050")
    remove_inbox()
    expect_not_cleared("A 1050", "since the inbox can't be read: no such file or folder.")
  })
}

test "check clears no part of any line while a .json file is refused whole" with scenarios {
  file = part_file("A", 1050, "25.08")
  contents =
    each(part_file("A", 1050, "25.08", "NaN"), file.replace("Z", ""), Text(file[..50]), Text(""))
  name = each("A-1050.json", "A-1050.JSON")
  with_two_lines(() => {
    write_file("p/inbox/{name}", contents)
    for _ in 0..2 {
      for part in ["A 1050", "B 1050"] {
        expect_not_cleared(part, "since inbox/{name} isn't a measurement: ")
      }

      expect run_command("scan p").exit_code == 1
    }

    expect held().is_empty()
    remove_file("p/inbox/{name}")
    for other in ["A-1050.json.tmp", "report.pdf"] { write_file("p/inbox/{other}", contents) }
    for part in ["A 1050", "B 1050"] { expect_cleared(part) }
  })
}

type Line = a | b
type Choice = Int where 0 <= it <= 2
data Shot { line: Line, part: Choice, is_failure: Bool, minute: Choice }

table Place | path: Str {
  first     | "p/inbox/first"
  second    | "p/inbox/second"
  nested    | "p/inbox/cmm/nested"
  temporary | "p/inbox/first.tmp"
}

type Event = save(Place, Shot) | delete(Place) | scan

fn Shot.file(self) -> Text {
  bore = if @is_failure { "26" } else { "25" }
  part_file(@line.name.upper_ascii(), 1050 + 50 * @part, bore, minute: 1 + @minute)
}

fn deny(paths: List<Text>) { main_host().edit_disk((edit disk) => disk.denied = paths) }

// Returns the readings that are left in the inbox, and that no scan has seen.
fn play(events: [Event]) -> List<Shot> {
  var present = Map<Place, Shot>(), scanned = List<Shot>()
  for event in events {
    match event {
      :save(place, shot) => {
        write_file(place.path, shot.file())
        if place is not :temporary { present[place] = shot }
      }
      :delete(place) => if present.swap_remove(place) is not none { remove_file(place.path) }
      :scan => {
        expect run_command("scan p").exit_code == 0
        scanned.extend(present.values())
      }
    }
  }

  present.values().filter(shot => not scanned.has(shot))
}

test "check clears a part just when all of its line's evidence is in, and no scan then holds it" (
  events: List<Event>,
  has_locked_folder: Bool,
) with scenarios {
  with_two_lines(() => {
    write_file("p/inbox/cmm/.keep", "")
    unread = play(events)
    if has_locked_folder { deny(["p/inbox/cmm"]) }
    var cleared = List<Text>()
    for line in Line.all {
      for serial in [1050, 1200] {
        part = "{line.name.upper_ascii()} {serial}"
        report = run_command("check p {part}")
        is_in_doubt = has_locked_folder or unread.any(shot => shot.line == line)
        expect report.exit_code == if is_in_doubt or report.stdout.contains("HELD") { 1 } else { 0 }
        if report.exit_code == 0 { cleared.push(part) }
      }
    }

    deny([])
    expect run_command("scan p").exit_code == 0
    for part in cleared { expect_cleared(part) }
  })
}

test "whichever call to the disk fails, check doesn't overlook a failing file" with scenarios {
  with_two_lines(() => {
    write_file("p/inbox/cmm/1050", part_file("A", 1050, "25.08"))
    var call = 0
    while main_host().edit_disk(disk => disk.failing_calls.is_empty()) {
      main_host().edit_disk((edit disk) => disk.failing_calls = [call])
      expect run_command("check p A 1050").exit_code is 1 | 2
      call += 1
    }

    expect call > 30  // So the failures reached past the record, and into the inbox.
  })
}

test "check names a folder that it can't list, and the first file of a new line" with scenarios {
  with_two_lines(() => {
    write_file("p/inbox/cmm/c", part_file("C", 1, "25"))
    expect_not_cleared("C 1", "since inbox/cmm/c has a reading")
    deny(["p/inbox/cmm"])
    expect_not_cleared("B 1050", "since inbox/cmm can't be read: access is denied.")
  })
}

test "check misses no file that's recorded and deleted while it runs" with scenarios {
  operation = each(1..=120)
  with_two_lines(() => {
    save_part(1050, "25.08")
    (report, scanned) = sim.pause_at_file_operation(
      operation,
      1m,
      () => run_command("check p A 1050"),
      _ => {
        result = run_command("scan p")
        remove_file("p/inbox/A-1050.json")
        result.exit_code
      },
    )

    expect report.exit_code == 1
    if operation == 1 { expect scanned == 0 and report.stdout.contains("HELD") }
    if operation == 120 { expect scanned is none }  // So no operation was left out.
  })
}

test "check doesn't clear a part while its unusable value is in the inbox" with scenarios {
  (bore, unusable) = each(("25", "length"), ("null", "bore, length"))
  with_two_lines(() => {
    save_part(1050, bore, "null")
    expect run_command("scan p").exit_code == 1
    expect held().is_empty()
    expect_not_cleared("A 1050", "since inbox/A-1050.json has no usable value for {unusable}.")
    expect_cleared("A 1051")
    expect_cleared("B 1050")
    save_part(1050, "25", "10", minute: 1)
    expect_scan("")
    expect_cleared("A 1050")
  })
}

test "accept takes no part that has an unusable value in the inbox" with scenarios {
  (feature, value) = each(("bore", "9.9E37"), ("length", "null"))
  with_one_hold(() => {
    file = part_file("A", 1020, value).replace(`, "length": 10`, "").replace("bore", feature)
    write_file("p/inbox/A-1020.json", file)
    expect run_command("scan p").exit_code == 1
    expect_refused("accept 1 1001 1049", "inbox/A-1020.json has no usable value for {feature}")
    _ = expect_decided("accept 1 1001 1019", "00000002-decision-1-accepted.txt")
    _ = expect_decided("scrap 1 1020 1020", "00000003-decision-2-scrapped.txt")
    rest = expect_decided("accept 1 1001 1049", "00000004-decision-3-accepted.txt")
    expect fields(rest, "Release") == ["1021 to 1049"]
  })
}

test "an unread file of the line, or a folder that can't be listed, stops only accept"
    with scenarios {
  with_one_hold(() => {
    save_part(1020, "25.07", minute: 1)
    expect_refused("accept 1 1001 1010", "inbox/A-1020.json has a reading that isn't on record yet")
    _ = expect_decided("scrap 1 1050 1050", "00000002-decision-1-scrapped.txt")
    remove_file("p/inbox/A-1020.json")

    write_file("p/inbox/cmm/b", part_file("B", 1020, "25.07"))
    main_host().edit_disk((edit disk) => disk.denied = ["p/inbox/cmm"])
    expect_refused("accept 1 1001 1010", "inbox/cmm can't be read: access is denied")
    main_host().edit_disk((edit disk) => disk.denied = [])
    _ = expect_decided("accept 1 1001 1010", "00000003-decision-2-accepted.txt")
  })
}

test "a .json file that's cut short stops accept but not scrap, until it's removed" with scenarios {
  has_watcher = each(true, false)
  with_one_hold(() => {
    if has_watcher { _ = start_watcher() }
    write_file("p/inbox/A-1020.json", part_file("A", 1020, "25")[..50])
    result = run_command(in_full("accept 1 1001 1049"))
    expect result.exit_code == 2
    expect result.stderr.contains("refused, since inbox/A-1020.json isn't a measurement: ")
    _ = expect_decided("scrap 1 1050 1050", "00000002-decision-1-scrapped.txt")
    remove_file("p/inbox/A-1020.json")
    accepted = expect_decided("accept 1 1001 1049", "00000003-decision-2-accepted.txt")
    expect fields(accepted, "Release") == ["1001 to 1049"]
  })
}

// Line A's rules come first.
fn edit_first_rule(from: Str, to: Str) {
  rules = rules_text()
  (before, some(after)) = rules.cut_text(from) else panic("the rules have it")
  write_file("p/rules.json", "{before}{to}{after}")
}

const rules_differ = "line A's rules in rules.json differ from those in force. "
  + "To bring them into force, run scan or send the watcher SIGHUP"

const reordered_rules = `
  {"lines":{
  "B":{"length":{"max":11,"min":9.0,"drift_samples":6},
       "bore":{"drift_samples":6,"max":25.05,"min":2.495e1}},
  "A":{"length":{"max":11,"min":9,"drift_samples":6},
       "bore":{"drift_samples":6,"max":25.030,"min":24.95}}}}
  `

test "check clears no part of a line whose rules in rules.json aren't in force" with scenarios {
  with_two_lines(() => {
    scan_part(1050, "25.04")
    process = start_watcher()
    edit_first_rule("25.05", "25.03")
    for part in ["A 1050", "A 1200"] { expect_not_cleared(part, rules_differ) }
    expect_cleared("B 1050")

    process.signal(:hup)
    wait(1s)
    expect_not_cleared("A 1050", "is HELD")
    expect_cleared("A 1200")
    write_file("p/rules.json", reordered_rules)
    for part in ["A 1200", "B 1050"] { expect_cleared(part) }

    if each(true, false) {
      write_file("p/rules.json", reordered_rules[..50])
    } else {
      remove_file("p/rules.json")
    }

    for part in ["A 1200", "B 1050"] { expect_not_cleared(part, "since rules.json can't be used") }
  })
}

test "rules that aren't in force stop accept, but not holds, scrap or revoke" with scenarios {
  has_watcher = each(true, false)
  with_one_acceptance(() => {
    watching = if has_watcher { some(start_watcher()) } else { none }
    edit_first_rule(`11, "drift_samples": 6`, `11, "drift_samples": 7`)
    expect_refused("accept 1 1011 1049", rules_differ)
    expect run_command("holds p").exit_code == 0
    _ = expect_decided("scrap 1 1050 1050", "00000003-decision-2-scrapped.txt")
    _ = expect_decided("revoke 1", "00000004-decision-1-revoked.txt")

    match watching {
      some(process) => process.signal(:hup)
      none => expect run_command("scan p").exit_code == 0
    }

    accepted = expect_decided("accept 1 1011 1049", "00000005-decision-3-accepted.txt")
    expect fields(accepted, "Release") == ["1011 to 1049"]
  })
}

test "only accept needs a usable rules.json, and a rule for its feature" with scenarios {
  with_one_hold(() => {
    rules = rules_text()
    if each(true, false) { write_file("p/rules.json", "oops") } else { remove_file("p/rules.json") }
    result = run_command(in_full("accept 1 1001 1010"))
    expect result.exit_code == 2 and result.stderr.contains("since rules.json can't be used: ")
    expect run_command("holds p").exit_code == 0
    _ = expect_decided("scrap 1 1001 1010", "00000002-decision-1-scrapped.txt")
    scan_under(rules.replace("bore", "depth"))
    expect_refused("accept 1 1011 1020", "line A has no rule for bore")
    _ = expect_decided("scrap 1 1011 1020", "00000003-decision-2-scrapped.txt")
  })
}

type Feature = bore | length | depth

// A rule's fields, and which feature has that rule at first.
table Limits | json: Str                                         | usual_for: Feature? {
  bore       | `"min":24.95,"max":25.05,"drift_samples":6`       | :bore
  respelled  | `"drift_samples":6, "max":2505e-2, "min":24.9500` | :bore
  length     | `"min":9,"max":11,"drift_samples":6`              | :length
  lower_max  | `"min":24.95,"max":25.03,"drift_samples":6`       | none
  higher_min | `"min":25.045,"max":25.05,"drift_samples":6`      | none
  short_run  | `"min":24.95,"max":25.05,"drift_samples":2`       | none
  wider      | `"min":24.95,"max":25.050000001,"drift_samples":6` | none
}

// Limits of none delete the rule.
data RuleEdit { line: Line, feature: Feature, limits: Limits? }

// Rewrites rules.json, and returns the lines whose rules have changed.
fn edit_rules(edits: [RuleEdit]) -> List<Line> {
  var changed = List<Line>(), members = List<Text>()
  for line in reverse Line.all {
    var rules = Map.of_pairs([(Feature.length, Limits.length), (Feature.bore, Limits.bore)])
    for change in edits.filter(each => each.line == line) {
      rules.swap_remove(change.feature)
      if change.limits is some(limits) { rules[change.feature] = limits }
    }

    if rules.size != 2 or rules.any((feature, limits) => limits.usual_for != feature) {
      changed.push(line)
    }

    features = rules.map((feature, limits) => "\"{feature.name}\": \{{limits.json}}").join(",")
    if not rules.is_empty() { members.push("\"{line.name.upper_ascii()}\": \{{features}}") }
  }

  write_file("p/rules.json", "\{\"lines\": \{{members.join(",")}}}")
  changed
}

test "any edit to rules.json stops just the lines that it changes, and a scan holds no other" (
  edits: List<RuleEdit>,
) with scenarios {
  with_one_hold(() => {
    write_file("p/inbox/B-1200.json", part_file("B", 1200, "25.04"))
    scan_part(1200, "25.04")
    changed = edit_rules(edits)
    var cleared = List<Text>()
    for line in Line.all {
      part = "{line.name.upper_ascii()} 1200"
      if changed.has(line) { expect_not_cleared(part, "rules.json") } else { cleared.push(part) }
    }

    for part in cleared { expect_cleared(part) }
    accepted = run_command(in_full("accept 1 1001 1049"))
    expect accepted.exit_code == if changed.has(:a) { 2 } else { 0 }
    if accepted.exit_code == 0 { cleared.push("A 1020") }

    _ = run_command("scan p")
    for part in cleared { expect_cleared(part) }
    for line in ["A", "B"] {
      expect not run_command("check p {line} 1200").stdout.contains("rules.json")
    }
  })
}

test "check gives every kind of reason in order, and accept gives the first doubt" with scenarios {
  with_one_hold(() => {
    save_values(1020, `"depth": 1, "length": null`)
    expect run_command("scan p").exit_code == 1
    rules = rules_text()
    edit_first_rule("25.05", "25.06")
    write_file("p/inbox/bad.json", "")
    save_values(1200, `"bore": 25`)

    bad_file = "inbox/bad.json isn't a measurement: must be JSON, but is empty"
    unread = "inbox/A-1200.json has a reading that isn't on record yet"
    unusable = "inbox/A-1020.json has no usable value for length"
    reasons = ["line A has no rule for depth", rules_differ, bad_file, unread, unusable]
    listed = reasons.map(reason => "It can't be cleared, since {reason}.\n").join("")
    expect_not_cleared("A 1020", "Part 1020 of line A is HELD.\n{listed}\n")

    expect_refused("accept 1 1001 1049", rules_differ)
    write_file("p/rules.json", rules)
    expect_refused("accept 1 1001 1049", bad_file)
    remove_file("p/inbox/bad.json")
    expect_refused("accept 1 1001 1049", unread)
    remove_file("p/inbox/A-1200.json")
    expect_refused("accept 1 1001 1049", unusable)
  })
}
