// These tests make decisions beside a watcher, beside other commands, and through crashes.
import sim
import tasks
import server/scenarios {
  CommandResult, HostProcess, check_concurrent, main_host, power_loss, remove_file, run_command,
  start_command, wait, write_file,
}
import ./two_lines {
  accept_and_revoke, close_out, edit_first_rule, rules_differ, expect_cleared, expect_closed_out,
  expect_decided, expect_not_cleared, expect_refused, expect_revoked, fields, in_full, notice,
  notice_names, part_file, rules_text, save_part, scan_part, with_one_hold, with_two_lines,
}

const first_notices: List<Text> = ["00000001-hold-1-issued.txt", "00000002-decision-1-accepted.txt"]

fn start_watcher() -> HostProcess {
  process = start_command("watch p --sweep 1h")
  wait(1s)
  process
}

test "a close-out is the same with a watcher, and outlasts it" with scenarios {
  with_one_hold(() => {
    process = start_watcher()
    close_out()
    expect_closed_out()
    expect process.stderr().contains("Decision 2 (line A, bore) accepted")
    process.signal(:kill)
    restarted = start_watcher()
    expect_closed_out()
    save_part(1020, "25.07", minute: 1)
    wait(1s)
    expect restarted.stderr().contains("Decision 2 (line A, bore) suspended")
  })
}

test "a revocation is the same with a watcher, and outlasts it" with scenarios {
  with_one_hold(() => {
    process = start_watcher()
    holds_before = run_command("holds p")
    accept_and_revoke()
    expect_revoked(holds_before)
    expect process.stderr().contains("Decision 1 (line A, bore) revoked")
    process.signal(:kill)
    _ = start_watcher()
    expect_revoked(holds_before)
  })
}

test "a .json file that's cut short stops accept but not scrap, until it's removed" with scenarios {
  has_watcher = each(true, false)
  with_one_hold(() => {
    if has_watcher { _ = start_watcher() }
    write_file("p/inbox/A-1020.json", part_file("A", 1020, "25")[..50])
    result = run_command(in_full("accept 1 1001 1049"))
    expect result.exit_code == 2
    expect result.stderr.contains("refused, since inbox/A-1020.json isn't a measurement: ")
    _ = expect_decided("scrap 1 1050 1050", "00000002-decision-1-scrapped.txt")
    remove_file("p/inbox/A-1020.json")
    accepted = expect_decided("accept 1 1001 1049", "00000003-decision-2-accepted.txt")
    expect fields(accepted, "Release") == ["1001 to 1049"]
  })
}

const reordered_rules = `
  {"lines":{
  "B":{"length":{"max":11,"min":9.0,"drift_samples":6},
       "bore":{"drift_samples":6,"max":25.05,"min":2.495e1}},
  "A":{"length":{"max":11,"min":9,"drift_samples":6},
       "bore":{"drift_samples":6,"max":25.030,"min":24.95}}}}
  `

test "check clears no part of a line whose rules in rules.json aren't in force" with scenarios {
  with_two_lines(() => {
    scan_part(1050, "25.04")
    process = start_watcher()
    edit_first_rule("25.05", "25.03")
    for part in ["A 1050", "A 1200"] { expect_not_cleared(part, rules_differ) }
    expect_cleared("B 1050")

    process.signal(:hup)
    wait(1s)
    expect_not_cleared("A 1050", "is HELD")
    expect_cleared("A 1200")
    write_file("p/rules.json", reordered_rules)
    for part in ["A 1200", "B 1050"] { expect_cleared(part) }

    if each(true, false) {
      write_file("p/rules.json", reordered_rules[..50])
    } else {
      remove_file("p/rules.json")
    }

    for part in ["A 1200", "B 1050"] { expect_not_cleared(part, "since rules.json can't be used") }
  })
}

test "rules that aren't in force stop accept, but not holds, scrap or revoke" with scenarios {
  has_watcher = each(true, false)
  with_one_acceptance(() => {
    watching = if has_watcher { some(start_watcher()) } else { none }
    edit_first_rule(`11, "drift_samples": 6`, `11, "drift_samples": 7`)
    expect_refused("accept 1 1011 1049", rules_differ)
    expect run_command("holds p").exit_code == 0
    _ = expect_decided("scrap 1 1050 1050", "00000003-decision-2-scrapped.txt")
    _ = expect_decided("revoke 1", "00000004-decision-1-revoked.txt")

    match watching {
      some(process) => process.signal(:hup)
      none => expect run_command("scan p").exit_code == 0
    }

    accepted = expect_decided("accept 1 1011 1049", "00000005-decision-3-accepted.txt")
    expect fields(accepted, "Release") == ["1011 to 1049"]
  })
}

test "a request reads back as the kind that it was" (request: Request) {
  expect decode_request(encode_request(request)) == request
}

test "of several decisions at once, each gets its own answer, and no part is taken twice"
    with scenarios {
  has_watcher = each(true, false)
  with_one_hold(() => {
    if has_watcher { _ = start_watcher() }
    (first, repeat, other) = simulate(
      only: [],
      () => tasks.all(
        () => run_command(in_full("accept 1 1001 1010")),
        () => run_command(in_full("accept 1 1001 1010")),
        () => run_command(in_full("scrap 1 1050 1050")),
      ),
    )
    expect [first.exit_code, repeat.exit_code].sorted() == [0, 2] and other.exit_code == 0
    expect fields(first.stdout + repeat.stdout, "Parts") == ["1001 to 1010"]
    expect fields(other.stdout, "Parts") == ["1050"]
    expect notice_names().size == 3
  })
}

test "a decision and a scan wait for each other" with scenarios {
  set_time_limit(120s)
  decision = in_full("scrap 1 1050 1050")
  is_scan_first = each(true, false)
  with_one_hold(() => {
    save_part(1200, "25")
    reads: List<Text> = ["holds p", "check p A 1200"]
    if is_scan_first {
      check_concurrent("scan p", decision, reads)
    } else {
      check_concurrent(decision, "scan p", reads)
    }
  })
}

test "a scan still works on a disk that can't lock a folder" with scenarios {
  with_one_hold(() => {
    main_host().edit_disk((edit disk) => disk.has_flock = false)
    expect run_command("scan p").exit_code == 0
  })
}

test "a request is dropped if its command is killed before the watcher gets to it" with scenarios {
  with_one_hold(() => {
    _ = start_watcher()
    wait(300ms)  // The watcher looks once a second.
    command = start_command(in_full("scrap 1 1001 1099"))
    wait(100ms)
    command.signal(:kill)
    _ = expect_decided("accept 1 1001 1010", first_notices[1])
    wait(1m)
    expect notice_names() == first_notices
  })
}

// Cuts the power, and then expects the decision to be on record and in notices/, or in neither.
fn expect_whole_or_absent(exit_code: Int) {
  power_loss()
  had_notice = notice_names() == first_notices
  expect had_notice or exit_code != 0
  expect run_command("scan p").exit_code == 0
  report = run_command("check p A 1005")
  count = report.stdout.count("Decision ")
  expect count == 1 or (count == 0 and not had_notice)
  expect report.exit_code == 1 - count and notice_names() == first_notices[..1 + count]

  expect run_command(in_full("accept 1 1001 1010")).exit_code == 2 * count
  expect notice_names() == first_notices
  expect fields(notice(first_notices[1]), "Release") == ["1001 to 1010"]
}

test "whatever fails, a decision is wholly on record, once, or not at all" with scenarios {
  has_watcher = each(true, false)
  with_one_hold(() => {
    result = simulate(() => {
      if has_watcher { _ = start_watcher() }
      run_command(in_full("accept 1 1001 1010"))
    })

    expect_whole_or_absent(result.exit_code)
  })
}

const last_operation = 400

// Hands a decision to a watcher, which is killed at this file operation.
fn run_and_kill_watcher(decision: Str, operation: Int) -> CommandResult {
  process = start_watcher()
  wait(980ms)
  (result, killed) = sim.pause_at_file_operation(
    operation,
    1m,
    () => run_command(in_full(decision)),
    _ => process.signal(:kill),
  )
  if operation == last_operation { expect killed is none }  // So no operation was left out.
  result
}

test "wherever the watcher is killed, the command ends, and says if it doesn't know"
    with scenarios {
  set_time_limit(120s)
  operation = each(1..=last_operation)
  with_one_hold(() => {
    result = run_and_kill_watcher("accept 1 1001 1010", operation)
    expect result.exit_code == 0 or result.stderr.contains("the watcher stopped before it answered")
    expect_whole_or_absent(result.exit_code)
  })
}

const revoked_notice = "00000003-decision-1-revoked.txt"

// Decision 1 has accepted 1001 to 1010 of hold 1.
fn with_one_acceptance(scene: fn()) {
  with_one_hold(() => {
    _ = expect_decided("accept 1 1001 1010", first_notices[1])
    scene()
  })
}

test "of two revocations at once, one is refused, and a decision beside them stands"
    with scenarios {
  has_watcher = each(true, false)
  with_one_acceptance(() => {
    if has_watcher { _ = start_watcher() }
    (first, repeat, other) = simulate(
      only: [],
      () => tasks.all(
        () => run_command(in_full("revoke 1")),
        () => run_command(in_full("revoke 1")),
        () => run_command(in_full("accept 1 1060 1099")),
      ),
    )
    expect [first.exit_code, repeat.exit_code].sorted() == [0, 2] and other.exit_code == 0
    expect fields(first.stdout + repeat.stdout, "Hold again") == ["1001 to 1010"]
    expect other.stdout.starts_with("Decision 2 ")
    expect fields(run_command("holds p").stdout, "Still held") == ["1001 to 1059"]
    expect notice_names().size == 4
  })
}

// Cuts the power, and then expects the revocation to be on record and in notices/, or in neither.
fn expect_revoked_or_untouched(exit_code: Int) {
  power_loss()
  had_notice = notice_names().has(revoked_notice)
  expect had_notice or exit_code != 0
  expect run_command("scan p").exit_code == 0
  report = run_command("check p A 1005")
  count = fields(report.stdout, "Revoked by").size
  expect count == 1 or (count == 0 and not had_notice)
  expect report.exit_code == count and notice_names().size == 2 + count

  expect run_command(in_full("revoke 1")).exit_code == 2 * count
  expect notice_names() == first_notices + [revoked_notice]
  expect fields(notice(revoked_notice), "Hold again") == ["1001 to 1010"]
}

test "whatever fails, a revocation is wholly on record, once, or not at all" with scenarios {
  has_watcher = each(true, false)
  with_one_acceptance(() => {
    result = simulate(() => {
      if has_watcher { _ = start_watcher() }
      run_command(in_full("revoke 1"))
    })

    expect_revoked_or_untouched(result.exit_code)
  })
}

test "wherever the watcher is killed, revoke ends, and says if it doesn't know" with scenarios {
  set_time_limit(120s)
  operation = each(1..=last_operation)
  with_one_acceptance(() => {
    result = run_and_kill_watcher("revoke 1", operation)
    expect result.exit_code == 0 or result.stderr.contains("whether the revocation is on record")
    expect_revoked_or_untouched(result.exit_code)
  })
}
