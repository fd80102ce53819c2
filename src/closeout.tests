// These tests run `accept`, `scrap` and `revoke` on a simulated machine, with no watcher.
import file_details
import server/scenarios { main_host, read_file, remove_file, run_command, wait, write_file }
import ./two_lines {
  accept_and_revoke, close_out, expect_cleared, expect_closed_out, expect_decided,
  expect_not_cleared, expect_refused, expect_revoked, fields, in_full, notice, notice_names,
  part_file, rules_text, save_part, save_values, scan_part, scan_under, with_one_hold,
  with_two_lines,
}

test "a hold is closed out by scrapping its bad part and accepting the rest" with scenarios {
  with_one_hold(() => {
    close_out()
    expect_closed_out()
    date = fields(notice("00000003-decision-2-accepted.txt"), "Date")[0]
    expect run_command("check p A 1020").stdout == """
      Part 1020 of line A is not held.

      Decision 2 (line A, bore) accepted
      Date:                 {date}
      Parts:                1001 to 1049, 1051 to 1099
      By:                   品質保証
      Why:                  sorted by gauge

      """
    save_part(1200, "25")
    expect_not_cleared("A 1020", "inbox/A-1200.json has a reading that isn't on record yet")
  })
}

test "a part that two features hold is released once both have accepted it" with scenarios {
  with_one_hold(() => {
    scan_part(1050, "25.08", "12", minute: 1)
    first = expect_decided("accept 1 1001 1049", "00000003-decision-1-accepted.txt")
    expect fields(first, "Release") == ["nothing"]
    expect_not_cleared("A 1020", "is HELD")
    second = expect_decided("accept 2 1001 1049", "00000004-decision-2-accepted.txt")
    expect fields(second, "Release") == ["1001 to 1049"]
    expect fields(run_command("holds p").stdout, "Still held") == ["1050 to 1099", "1050 to 1099"]
  })
}

test "a hold that was closed out is listed again when it grows" with scenarios {
  with_one_hold(() => {
    close_out()
    write_file("p/inbox/b", part_file("B", 1200, "25"))
    scan_part(1100, "25.09", minute: 1)
    listed = run_command("holds p").stdout
    expect listed.starts_with("Hold 1 (line A, bore), revision 2\n")
    for text in [listed, notice("00000004-hold-1-revised.txt")] {
      expect fields(text, "Hold") == ["1001 and every later part"]
      expect fields(text, "Still held") == ["1100 and every later part"]
    }

    expect_cleared("A 1020")
    expect_refused("scrap 1 1100 1100", "hold 1 is at revision 2, not 1")
    expect_refused(
      "scrap 1 1100 1101",
      "1101 is past the highest serial that line A has measured",
      revision: 2,
    )
    _ = expect_decided("scrap 1 1100 1100", "00000005-decision-3-scrapped.txt", revision: 2)
    expect fields(run_command("holds p").stdout, "Still held") == ["1101 and every later part"]
  })
}

test "a later pass releases no scrapped part" with scenarios {
  with_one_hold(() => {
    _ = expect_decided("scrap 1 1040 1060", "00000002-decision-1-scrapped.txt")
    scan_part(1050, "25", minute: 1)
    withdrawal = notice("00000003-hold-1-withdrawn.txt")
    expect fields(withdrawal, "Release") == ["1001 to 1039, 1061 to 1099"]
    expect fields(withdrawal, "Keep for other holds").is_empty()
    expect_not_cleared("A 1050", "is SCRAPPED")
    expect_refused("scrap 1 1001 1010", "hold 1 was withdrawn or merged", revision: 2)
  })
}

test "a failure suspends a whole acceptance, until a pass restores it" with scenarios {
  with_one_hold(() => {
    close_out()
    scan_part(1020, "25.07", minute: 1)
    expect fields(notice("00000005-decision-2-suspended.txt"), "Hold again")
      == ["1001 to 1049, 1051 to 1099"]
    expect_not_cleared("A 1080", "is HELD")
    remove_file("p/inbox/A-1020.json")
    expect run_command("scan p").stderr == ""
    expect_not_cleared("A 1080", "is HELD")

    scan_part(1020, "25", minute: 2)
    revision = notice("00000006-hold-1-revised.txt")
    expect fields(revision, "Hold") == ["1021 to 1099"]
    expect fields(revision, "Release") == ["1001 to 1020"]
    expect fields(notice("00000007-decision-2-restored.txt"), "Release")
      == ["1001 to 1049, 1051 to 1099"]
    expect notice_names().size == 7
    expect_closed_out()
  })
}

test "scrapping the failure lifts no suspension, but the rest may be accepted anew" with scenarios {
  with_one_hold(() => {
    close_out()
    scan_part(1020, "25.07", minute: 1)
    _ = expect_decided("scrap 1 1020 1020", "00000006-decision-3-scrapped.txt", revision: 2)
    expect_not_cleared("A 1080", "is HELD")
    anew = expect_decided("accept 1 1001 1099", "00000007-decision-4-accepted.txt", revision: 2)
    expect fields(anew, "Release") == ["1001 to 1019, 1021 to 1049, 1051 to 1099"]
    report = run_command("check p A 1080")
    expect report.exit_code == 0
    expect report.stdout.lines().filter(line => line.starts_with("Decision"))
      == ["Decision 2 (line A, bore) accepted, but suspended", "Decision 4 (line A, bore) accepted"]
  })
}

test "new limits suspend and restore an acceptance, and deleting its rule does neither"
    with scenarios {
  with_one_hold(() => {
    for at, bore in ["25.01", "25.02", "25.03", "25.04", "25.045", "25"] {
      write_file("p/inbox/drift-{at}", part_file("B", 1200 + 100 * at, bore))
    }

    rules = rules_text()
    scan_under(rules)
    accepted = expect_decided("accept 2 1001 1699", "00000003-decision-1-accepted.txt")
    expect fields(accepted, "Release") == ["1001 to 1699"]
    scan_under(rules.replace("bore", "depth"))
    expect_cleared("B 1250")
    scan_under(rules.replace("25.05", "25.04"))
    expect_not_cleared("B 1250", "is HELD")
    scan_under(rules.replace("bore", "depth"))
    expect_not_cleared("B 1250", "is HELD")
    scan_under(rules)
    expect_cleared("B 1250")
    expect notice_names()[3..] == [
      "00000004-hold-2-revised.txt", "00000005-decision-1-suspended.txt",
      "00000006-hold-2-revised.txt", "00000007-decision-1-restored.txt",
    ]
  })
}

test "an acceptance frees its parts from drift that's found later, until it's revoked"
    with scenarios {
  with_one_hold(() => {
    _ = expect_decided("accept 1 1001 1049", "00000002-decision-1-accepted.txt")
    scan_part(1050, "25", minute: 1)
    for at, bore in ["24.96", "24.97", "24.98", "24.99", "25.01", "25.02"] {
      save_values(1005 + 5 * at, "\"bore\": {bore}")
    }

    expect run_command("scan p").exit_code == 0
    issued = notice("00000004-hold-2-issued.txt")
    expect fields(issued, "Hold") == ["1001 to 1049"]
    expect fields(issued, "Still held") == ["nothing"]
    expect_cleared("A 1012")
    revoked = expect_decided("revoke 1", "00000005-decision-1-revoked.txt")
    expect fields(revoked, "Hold again") == ["1001 to 1049"]
  })
}

test "scrapping takes accepted parts, and no part twice" with scenarios {
  with_one_hold(() => {
    close_out()
    scrapped = expect_decided("scrap 1 1049 1051", "00000004-decision-3-scrapped.txt")
    expect fields(scrapped, "Parts") == ["1049, 1051"]
    expect_refused("scrap 1 1049 1051", "every part in the range is already scrapped")
  })
}

test "a decision needs its hold's revision, and a range inside that hold" with scenarios {
  verb = each("accept", "scrap")
  with_one_hold(() => {
    expect_refused("{verb} 9 1001 1010", "hold 9 doesn't exist")
    expect_refused("{verb} 1 1001 1010", "hold 1 is at revision 1, not 2", revision: 2)
    expect_refused("{verb} 1 1010 1001", "the range 1010 to 1001 is backwards")
    for range in ["1000 1010", "1090 1100"] {
      expect_refused(
        "{verb} 1 {range}",
        "the range reaches outside hold 1, which is on 1001 to 1099",
      )
    }
  })
}

test "a reading with no rule counts toward the line's highest measured serial" with scenarios {
  with_two_lines(() => {
    scan_part(1200, "25.08")
    expect_refused("scrap 1 1200 1300", "1300 is past the highest serial that line A has measured")
    save_values(1300, `"depth": 1`)
    expect run_command("scan p").exit_code == 1
    _ = expect_decided("scrap 1 1200 1300", "00000002-decision-1-scrapped.txt")
    expect fields(run_command("holds p").stdout, "Still held")
      == ["1101 to 1199, 1301 and every later part"]
  })
}

test "an open hold can be closed out up to the last serial, and held again" with scenarios {
  last = 999_999_999_999_999_999
  with_two_lines(() => {
    scan_part(last, "25.08")
    _ = expect_decided("scrap 1 {last} {last}", "00000002-decision-1-scrapped.txt")
    accepted = expect_decided("accept 1 1101 {last}", "00000003-decision-2-accepted.txt")
    expect fields(accepted, "Release") == ["1101 to 999999999999999998"]
    expect run_command("holds p").stdout == "No holds are in force.\n"
    revoked = expect_decided("revoke 2", "00000004-decision-2-revoked.txt")
    expect fields(revoked, "Hold again") == ["1101 to 999999999999999998"]
  })
}

// Tries a decision with this option left out, and with bad text in place of its usual value.
fn expect_needs_one_line(decision: Str, option: Str, value: Str) {
  for given in ["", "OPTION ''", "OPTION ' \u{3000}'", "OPTION 'a\nb'", "OPTION 'a\u{1b}b'"] {
    command = in_full(decision).replace("{option} {value}", given.replace("OPTION", option))
    result = run_command(command)
    expect result.exit_code == 2 and result.stderr.lines()[0].contains(option)
  }
}

test "a decision needs one printable line for who made it, and one for why" with scenarios {
  (option, value) = each(("--by", "品質保証"), ("--why", "'sorted by gauge'"))
  with_one_hold(() => {
    expect_needs_one_line("scrap 1 1001 1010", option, value)
    expect notice_names().size == 1
  })
}

test "accept takes a part whose reading of another feature has no rule, but check won't clear it"
    with scenarios {
  with_one_hold(() => {
    save_values(1020, `"boar": 25.08`)
    expect run_command("scan p").exit_code == 1
    accepted = expect_decided("accept 1 1001 1049", "00000002-decision-1-accepted.txt")
    expect fields(accepted, "Release") == ["1001 to 1049"]
    expect_not_cleared("A 1020", "since line A has no rule for boar.")
    expect_cleared("A 1021")
  })
}

test "only the record's user may decide" with scenarios {
  with_one_hold(() => {
    file_details.chown("p/record/ledger.0", 1000, 1000)
    result = run_command(in_full("scrap 1 1001 1010"))
    expect result.exit_code == 2 and result.stderr.contains("only the user who owns p/record")
    expect notice_names().size == 1
  })
}

test "a decision makes no record where there is none" with scenarios {
  with_one_hold(() => {
    result = run_command(in_full("scrap 1 1001 1010").replace(" p ", " q "))
    expect result.exit_code == 2 and result.stderr.contains("there is no record in q yet")
    expect run_command("holds q").stderr == result.stderr
  })
}

test "a revoked acceptance's parts are held again, and may be decided anew" with scenarios {
  with_one_hold(() => {
    holds_before = run_command("holds p")
    accept_and_revoke()
    expect_revoked(holds_before)

    anew = expect_decided("accept 1 1001 1009", "00000004-decision-2-accepted.txt")
    expect fields(anew, "Release") == ["1001 to 1009"]
    expect fields(run_command("holds p").stdout, "Still held") == ["1010 to 1099"]
    report = run_command("check p A 1005")
    expect report.exit_code == 0
    expect report.stdout.lines().filter(line => line.starts_with("Decision"))
      == ["Decision 1 (line A, bore) accepted, but revoked", "Decision 2 (line A, bore) accepted"]
  })
}

test "a revocation needs a decision that stands, a name and a reason" with scenarios {
  with_one_hold(() => {
    _ = expect_decided("accept 1 1001 1049", "00000002-decision-1-accepted.txt")
    for number in [-1, 0, 2] {
      expect_refused("revoke {number}", "decision {number} doesn't exist")
    }

    expect_needs_one_line("revoke 1", "--by", "検査課")
    expect_needs_one_line("revoke 1", "--why", "'wrong range'")
    expect_cleared("A 1020")
    _ = expect_decided("revoke 1", "00000003-decision-1-revoked.txt")
    expect_refused("revoke 1", "decision 1 is already revoked")
    expect notice_names().size == 3
  })
}

test "a scrapping can't be revoked" with scenarios {
  with_one_hold(() => {
    close_out()
    expect_refused("revoke 1", "decision 1 scrapped its parts, which is permanent")
    expect_closed_out()
  })
}

test "only the record's user may revoke" with scenarios {
  with_one_hold(() => {
    close_out()
    file_details.chown("p/record/ledger.0", 1000, 1000)
    result = run_command(in_full("revoke 2"))
    expect result.exit_code == 2
    expect result.stderr == "holdwatch: only the user who owns p/record may revoke a decision\n"
    expect notice_names().size == 3
  })
}

test "a revocation leaves other decisions alone" with scenarios {
  with_one_hold(() => {
    _ = expect_decided("accept 1 1001 1010", "00000002-decision-1-accepted.txt")
    _ = expect_decided("accept 1 1060 1099", "00000003-decision-2-accepted.txt")
    revoked = expect_decided("revoke 1", "00000004-decision-1-revoked.txt")
    expect fields(revoked, "Hold again") == ["1001 to 1010"]
    listed = run_command("holds p").stdout
    expect fields(listed, "Accepted") == ["1060 to 1099"]
    expect fields(listed, "Still held") == ["1001 to 1059"]
    expect_cleared("A 1070")
  })
}

test "a revocation fetches back the parts that a later acceptance passed over" with scenarios {
  with_one_hold(() => {
    _ = expect_decided("accept 1 1010 1019", "00000002-decision-1-accepted.txt")
    around = expect_decided("accept 1 1001 1049", "00000003-decision-2-accepted.txt")
    expect fields(around, "Release") == ["1001 to 1009, 1020 to 1049"]
    revoked = expect_decided("revoke 1", "00000004-decision-1-revoked.txt")
    expect fields(revoked, "Hold again") == ["1010 to 1019"]
    expect fields(run_command("holds p").stdout, "Still held") == ["1010 to 1019, 1050 to 1099"]
  })
}

test "a hold that was closed out is listed again when its acceptance is revoked" with scenarios {
  with_one_hold(() => {
    close_out()
    expect_closed_out()
    revoked = expect_decided("revoke 2", "00000004-decision-2-revoked.txt")
    expect fields(revoked, "Hold again") == ["1001 to 1049, 1051 to 1099"]
    listed = run_command("holds p").stdout
    expect listed.starts_with("Hold 1 (line A, bore), revision 1\n")
    expect fields(listed, "Still held") == ["1001 to 1049, 1051 to 1099"]
  })
}

test "a suspended acceptance can be revoked, and then no pass restores it" with scenarios {
  with_one_hold(() => {
    _ = expect_decided("accept 1 1001 1049", "00000002-decision-1-accepted.txt")
    scan_part(1020, "25.07", minute: 1)
    revoked = expect_decided("revoke 1", "00000005-decision-1-revoked.txt")
    expect fields(revoked, "Hold again") == ["1001 to 1049"]

    scan_part(1020, "25", minute: 2)
    expect notice_names()[3..] == [
      "00000004-decision-1-suspended.txt", "00000005-decision-1-revoked.txt",
      "00000006-hold-1-revised.txt",
    ]
    revision = notice("00000006-hold-1-revised.txt")
    expect fields(revision, "Hold") == ["1021 to 1099"]
    expect fields(revision, "Release") == ["1001 to 1020"]
    expect fields(revision, "Still held").is_empty()
    expect_not_cleared("A 1030", "is HELD")
  })
}

test "a revocation takes in no files, and needs neither the inbox nor a rule" with scenarios {
  can_be_read = each(true, false)
  with_one_hold(() => {
    _ = expect_decided("accept 1 1001 1049", "00000002-decision-1-accepted.txt")
    scan_under(rules_text().replace("bore", "depth"))
    save_part(1200, "25", "12", minute: 1)
    if not can_be_read {
      main_host().edit_disk((edit disk) => disk.denied = ["p/inbox", "p/rules.json"])
    }

    _ = expect_decided("revoke 1", "00000003-decision-1-revoked.txt")
    expect notice_names().size == 3 and read_file("p/status/latest-notice.txt") == "3\n"
    expect_not_cleared("A 1020", "is HELD")
  })
}

test "a revocation fetches back no part that's scrapped, accepted anew or out of the hold"
    with scenarios {
  with_one_hold(() => {
    _ = expect_decided("accept 1 1001 1049", "00000002-decision-1-accepted.txt")
    save_part(1010, "25", minute: 1)
    scan_part(1020, "25.07", minute: 1)
    _ = expect_decided("scrap 1 1020 1020", "00000005-decision-2-scrapped.txt", revision: 2)
    _ = expect_decided("accept 1 1040 1049", "00000006-decision-3-accepted.txt", revision: 2)
    revoked = expect_decided("revoke 1", "00000007-decision-1-revoked.txt")
    expect fields(revoked, "Parts") == ["1001 to 1049"]
    expect fields(revoked, "Hold again") == ["1011 to 1019, 1021 to 1039"]
  })
}

test "an acceptance can be revoked long after its hold has ended, and frees nothing from the next"
    with scenarios {
  with_one_hold(() => {
    accepted = expect_decided("accept 1 1001 1049", "00000002-decision-1-accepted.txt")
    scan_part(1050, "25", minute: 1)
    wait(24h)
    revoked = expect_decided("revoke 1", "00000004-decision-1-revoked.txt")
    expect fields(revoked, "Hold again") == ["nothing"]
    expect fields(revoked, "Date") != fields(accepted, "Date")
    report = run_command("check p A 1020")
    expect report.exit_code == 0
    expect fields(report.stdout, "Date") == fields(accepted, "Date")
    expect fields(report.stdout, "Revoked on") == fields(revoked, "Date")

    scan_part(1050, "25.08", minute: 2)
    expect_not_cleared("A 1020", "is HELD")
  })
}
