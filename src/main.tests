// These tests run `scan` from end to end on a simulated machine, which may crash or lose power.
import server/scenarios {
  check_all_or_nothing, check_concurrent, power_loss, read_file, remove_file, run_command,
  write_file,
}
import ./fixtures { bore_file, rules_file }
import ./one_line { expect_scan, first_notice, latest_notice, with_plant }

test "a hold is issued, closed and withdrawn as files arrive" with scenarios {
  with_plant(() => {
    expect_scan("""
      journal: ledger wasn't in p/record, so a new empty one was created there
      Hold 1 (line A, bore) issued: 11 and every later part

      """)
    expect read_file(first_notice) is some(text)
      and text.contains("sample 20 (25) is above the upper limit")
    write_file("p/inbox/30", bore_file(30, 15))
    expect_scan("Hold 1 (line A, bore) revised: 11 to 29\n")
    write_file("p/inbox/20", bore_file(20, 15, minute: 9))
    expect_scan("Hold 1 (line A, bore) withdrawn\n")
    expect read_file("p/notices/00000003-hold-1-withdrawn.txt") is some(text)
      and text.ends_with("Release:              11 to 29\n")
  })
}

test "a hold is issued for whichever of a file's features fails" with scenarios {
  failing = each("bore", "length", "depth")
  with_plant(() => {
    rule = `{"min":10,"max":20,"drift_samples":4}`
    rules = `{"lines":{"A":{"bore":RULE,"length":RULE,"depth":RULE}}}`.replace("RULE", rule)
    write_file("p/rules.json", rules)
    for serial in [10, 20, 30] {
      file = bore_file(serial, 15).replace(`"bore":15`, `"bore":15,"length":15,"depth":15`)
      value = if serial == 20 { 25 } else { 15 }
      write_file("p/inbox/{serial}", file.replace("{failing}\":15", "{failing}\":{value}"))
    }

    expect run_command("scan p").stderr.lines()[1..]
      == ["Hold 1 (line A, {failing}) issued: 11 to 29"]
    report = run_command("check p A 20")
    expect report.exit_code == 1 and report.stdout.count("(counts)") == 3
  })
}

test "a notice that has been taken away isn't issued again" with scenarios {
  with_plant(() => {
    _ = run_command("scan p")
    remove_file(first_notice)
    expect_scan("")
    expect read_file(first_notice) is none
  })
}

test "problems.txt lists a bad file for as long as it's there" with scenarios {
  with_plant(() => {
    write_file("p/inbox/typo", bore_file(30, 15).replace("bore", "boar"))
    expect run_command("scan p").exit_code == 1
    expect read_file("p/status/problems.txt") == "inbox/typo: line A has no rule for boar\n"
    remove_file("p/inbox/typo")
    expect_scan("")
    expect read_file("p/status/problems.txt") is none
  })
}

test "it won't start without sound rules" with scenarios {
  with_plant(() => {
    expect run_command("scan elsewhere").exit_code == 2
    write_file("p/rules.json", rules_file.replace("10", "30"))
    result = run_command("scan p")
    expect result.exit_code == 2 and result.stderr.contains("min is above max")
  })
}

test "deleting or damaging a failing file releases nothing" with scenarios {
  with_plant(() => {
    _ = run_command("scan p")
    if each(true, false) { remove_file("p/inbox/20") } else { write_file("p/inbox/20", "") }
    _ = run_command("scan p")
    expect run_command("check p A 999999").exit_code == 1
    expect run_command("holds p").stdout == """
      Hold 1 (line A, bore), revision 1
      Hold:                 11 and every later part
      Good sample before:   10
      Good sample after:    none yet
      Reason:               sample 20 (25) is above the upper limit

      """
  })
}

test "whatever fails in a scan, a notice has its hold, and the next scan finishes" with scenarios {
  with_plant(() => {
    simulate(() => { _ = run_command("scan p") })

    // Once anyone has seen the notice, the hold can't depend on the file.
    if read_file(first_notice) is not none {
      expect read_file(latest_notice) == "1\n"
      remove_file("p/inbox/20")
    }

    expect run_command("scan p").exit_code == 0
    power_loss()
    expect run_command("check p A 20").exit_code == 1
    notice = read_file(first_notice) else panic("the notice was lost")
    expect notice.ends_with("above the upper limit\n")

    // If the good sample couldn't be read at first, the hold began wider and was then revised.
    revision = if notice.contains("issued: every part\n") { 2 } else { 1 }
    expect run_command("holds p").stdout.starts_with("""
      Hold 1 (line A, bore), revision {revision}
      Hold:                 11 and every later part
      """)
  })
}

test "a remeasurement and its revision are recorded together or not at all" with scenarios {
  with_plant(() => {
    _ = run_command("scan p")
    write_file("p/inbox/20", bore_file(20, 5, minute: 9))

    // These files have the time of the run in them, and so differ when it's repeated.
    check_all_or_nothing("scan p", reads: ["holds p", "check p A 20"], ignored_files: [
      "p/record/ledger.0", "p/record/ledger.1", "p/notices/00000002-hold-1-revised.txt",
    ])
  })
}

table Concurrent | arguments: Str {
  scan           | "scan p"
  holds          | "holds p"
}

test "two commands at once act as if one ran after the other" (
  first: Concurrent,
  second: Concurrent,
) with scenarios {
  with_plant(() => {
    _ = run_command("scan p")
    write_file("p/inbox/30", bore_file(30, 15))
    check_concurrent(first.arguments, second.arguments, reads: ["holds p"], busy: [
      "another process",
    ])
  })
}
