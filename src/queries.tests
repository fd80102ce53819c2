// These tests read what `check` says of a part, its line and its readings.
import server/scenarios { CommandResult, remove_file, run_command, write_file }
import ./fixtures { bore_file, rules_file }
import ./one_line { expect_scan, with_plant }
import ./two_lines { expect_not_cleared, rules_text, with_two_lines }

test "check shows a remeasured part's earlier reading" with scenarios {
  with_plant(() => {
    _ = run_command("scan p")
    write_file("p/inbox/20", bore_file(20, 16, minute: 9))
    _ = run_command("scan p")
    expect run_command("holds p") == CommandResult { stdout: "No holds are in force.\n" }
    expected = """
      Part 20 of line A is not held.

      Readings of bore, as they arrived:
        25 (superseded), measured 1969-12-31 15:00:00 UTC, from 20
        16 (counts), measured 1969-12-31 15:09:00 UTC, from 20

      """
    expect run_command("check p A 20") == CommandResult { stdout: expected }
  })
}

test "check keeps lines apart, and knows a line by its rules or by its readings" with scenarios {
  with_plant(() => {
    write_file("p/rules.json", rules_file.replace(`{"A"`, `{"C":{},"A"`))
    write_file("p/inbox/b", bore_file(20, 99).replace(`"A"`, `"B"`))
    _ = run_command("scan p")
    report = run_command("check p B 20")
    expect report.exit_code == 1 and report.stdout == """
      Part 20 of line B is not held.
      It can't be cleared, since line B has no rules.

      Readings of bore, as they arrived:
        99 (no rule), measured 1969-12-31 15:00:00 UTC, from b

      """
    expect run_command("check p C 20").stdout
      == "Part 20 of line C is not held.\nIt can't be cleared, since line C has no rules.\n"
  })
}

test "check knows a line that's only in rules.json so far" with scenarios {
  with_two_lines(() => {
    write_file("p/rules.json", rules_text().replace(`"B"`, `"C"`))
    expect_not_cleared("C 1", "since line C's rules in rules.json differ")
  })
}

test "check clears no part that it knows nothing about, and warns of unread files" with scenarios {
  with_plant(() => {
    expect run_command("check p A 20") == CommandResult {
      exit_code: 2,
      stderr: "holdwatch: there is no record in p yet, so run watch or scan first\n",
    }

    write_file("p/inbox/5", "?")
    _ = run_command("scan p")
    expect run_command("check p a 20")
      == CommandResult { exit_code: 2, stderr: "holdwatch: there is no line named a\n" }
    expect run_command("check p A 5").stderr.contains("a hold may be missing")
    expect run_command("holds p").stderr.contains("a hold may be missing")
  })
}

test "check clears no part that no rule has judged, even once its file is gone" with scenarios {
  with_plant(() => {
    write_file("p/inbox/feature", bore_file(5, 99).replace("bore", "boar"))
    write_file("p/inbox/line", bore_file(5, 15).replace(`"A"`, `"a"`))
    _ = run_command("scan p")
    for name in ["p/inbox/feature", "p/inbox/line"] { remove_file(name) }
    expect_scan("")
    report = run_command("check p A 5")
    expect report.exit_code == 1 and report.stdout.contains("since line A has no rule for boar.")
    expect run_command("check p a 20").exit_code == 1
    expect run_command("check p A 10").exit_code == 0
  })
}
