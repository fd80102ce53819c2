// These tests scan values that are rounded, in a gauge's own format, or unusable.
import server/scenarios { read_file, remove_file, run_command, write_file }
import ./one_line { expect_scan }
import ./two_lines {
  expect_not_cleared, held, part_file, save_part, scan_part, values_file, with_two_lines,
}

test "a failing value with many decimals holds its parts" with scenarios {
  with_two_lines(() => {
    save_part(1050, "25.080000000000002", "1.4e-14")
    expect run_command("scan p").exit_code == 0
    expect held() == ["bore 1001 to 1099", "length 1001 to 1099"]
    for reading in ["  25.08 (counts)", "  0 (counts)"] { expect_not_cleared("A 1050", reading) }
  })
}

test "a value in a gauge's own format holds and releases parts" with scenarios {
  (bore, shown) = each(
    ("+25.08", "25.08"),
    ("025.080", "25.08"),
    (" 25.08 ", "25.08"),
    ("+2.508E+01", "25.08"),
    ("26.", "26"),
    (".5", "0.5"),
  )
  with_two_lines(() => {
    scan_part(1050, "\"{bore}\"")
    expect held() == ["bore 1001 to 1099"]
    expect_not_cleared("A 1050", "  {shown} (counts)")
    scan_part(1050, `"+25.00"`, minute: 1)
    expect held().is_empty()
  })
}

test "text that only looks like a number holds nothing" with scenarios {
  bore = each("", "+", ".", "+-25", "25 .08", "25,08", "25.08mm")
  with_two_lines(() => {
    save_part(1050, "\"{bore}\"")
    expect run_command("scan p").exit_code == 1
    expect held().is_empty()
  })
}

test "a value is judged once it has been rounded" with scenarios {
  with_two_lines(() => {
    save_part(1020, "24.949999999999999")
    save_part(1040, "25.0500000004")
    save_part(1060, "25.0500000005")
    expect run_command("scan p").exit_code == 0
    expect held() == ["bore 1041 to 1099"]
    expect_not_cleared("A 1060", "sample 1060 (25.050000001) is above the upper limit")
  })
}

test "a value that's spelled another way is the same reading, before and after a scan"
    with scenarios {
  with_two_lines(() => {
    write_file("p/inbox/a.json", values_file("A", 1050, `"bore": 25.04`, minute: 1))
    expect run_command("scan p").exit_code == 0
    write_file("p/inbox/b.json", values_file("A", 1050, `"bore": " +025.040"`, minute: 1))
    for _ in 0..2 {
      report = run_command("check p A 1050")
      expect report.exit_code == 0 and report.stdout.count(", measured ") == 1
      expect report.stdout.ends_with(", from a.json\n")
      expect run_command("scan p").exit_code == 0
    }
  })
}

test "an unusable value hides no failure beside it" with scenarios {
  length = each("null", `"ERR"`, "9.9e37")
  with_two_lines(() => {
    save_part(1050, "25.08", length)
    expect run_command("scan p").exit_code == 1
    expect held() == ["bore 1001 to 1099"]
    expect read_file("p/status/problems.txt")
      == "inbox/A-1050.json: has no usable value for length\n"
    remove_file("p/inbox/A-1050.json")
    expect_scan("")
    expect held() == ["bore 1001 to 1099"]
  })
}

test "an unusable remeasurement releases nothing, though the pass beside it counts" with scenarios {
  with_two_lines(() => {
    save_part(1050, "25.08", "12")
    _ = run_command("scan p")
    save_part(1050, `"ERR"`, "10", minute: 1)
    _ = run_command("scan p")
    expect read_file("p/notices/00000003-hold-2-withdrawn.txt") is some(text)
      and text.starts_with("Hold 2 (line A, length) withdrawn")
      and text.ends_with("Release:              nothing\n")
    expect held() == ["bore 1001 to 1099"]
  })
}

table Junk | json: Str {
  null     | "null"
  word     | `"ERR"`
  empty    | `""`
  overload | "9.9e37"
  endless  | "-1e99999999999999999999"
  too_far  | "1000000000.0000000005"
  flag     | "true"
  list     | "[10]"
  object   | `{"x": 10, "x": 10}`
}

type Outcome = pass | failure | junk(Junk)
type Position = Int where 0 <= it <= 2
data Mixed { position: Position, bore: Outcome, length: Outcome }

fn Outcome.json(self, passing: Str) -> Text {
  match self {
    :pass => passing
    :failure => "99"
    :junk(junk) => junk.json
  }
}

// Saves the file for line A, and just its usable values for line B, each in a file of its own.
fn save_on_both_lines(mixed: Mixed, minute: Int) {
  serial = 1050 + 50 * mixed.position
  (bore, length) = (mixed.bore.json("25"), mixed.length.json("10"))
  write_file("p/inbox/{minute}", part_file("A", serial, bore, length, minute))
  if mixed.bore is not :junk(_) {
    alone = part_file("B", serial, bore, "?", minute).replace(`, "length": ?`, "")
    write_file("p/inbox/{minute}-bore", alone)
  }

  if mixed.length is not :junk(_) {
    alone = part_file("B", serial, "?", length, minute).replace(`"bore": ?, `, "")
    write_file("p/inbox/{minute}-length", alone)
  }
}

test "an unusable value is reported, and the holds are as if it had been left out" (
  files: List<Mixed>,
) with scenarios {
  set_time_limit(120s)
  with_two_lines(() => {
    var expected = List<Text>()
    for at, mixed in files {
      save_on_both_lines(mixed, minute: at + 1)
      var unusable = List<Text>()
      if mixed.bore is :junk(_) { unusable.push("bore") }
      if mixed.length is :junk(_) { unusable.push("length") }
      if not unusable.is_empty() {
        expected.push("inbox/{at + 1}: has no usable value for {unusable.join(", ")}\n")
      }

      expect run_command("scan p").exit_code == if expected.is_empty() { 0 } else { 1 }
      expect (read_file("p/status/problems.txt") else "") == expected.sorted().join("")
      expect held("A").sorted() == held("B").sorted()
    }
  })
}
