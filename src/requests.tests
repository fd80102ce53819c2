// These tests decide and revoke beside a watcher, beside other commands, and through crashes.
import sim
import tasks
import server/scenarios {
  CommandResult, check_concurrent, main_host, power_loss, run_command, start_command, wait,
}
import ./two_lines {
  accept_and_revoke, close_out, expect_closed_out, expect_decided, expect_revoked, fields, in_full,
  notice, notice_names, save_part, start_watcher, with_one_acceptance, with_one_hold,
}

const first_notices: List<Text> = ["00000001-hold-1-issued.txt", "00000002-decision-1-accepted.txt"]

test "a close-out is the same with a watcher, and outlasts it" with scenarios {
  with_one_hold(() => {
    process = start_watcher()
    close_out()
    expect_closed_out()
    expect process.stderr().contains("Decision 2 (line A, bore) accepted")
    process.signal(:kill)
    restarted = start_watcher()
    expect_closed_out()
    save_part(1020, "25.07", minute: 1)
    wait(1s)
    expect restarted.stderr().contains("Decision 2 (line A, bore) suspended")
  })
}

test "a revocation is the same with a watcher, and outlasts it" with scenarios {
  with_one_hold(() => {
    process = start_watcher()
    holds_before = run_command("holds p")
    accept_and_revoke()
    expect_revoked(holds_before)
    expect process.stderr().contains("Decision 1 (line A, bore) revoked")
    process.signal(:kill)
    _ = start_watcher()
    expect_revoked(holds_before)
  })
}

test "a request reads back as the kind that it was" (request: Request) {
  expect decode_request(encode_request(request)) == request
}

test "of several decisions at once, each gets its own answer, and no part is taken twice"
    with scenarios {
  has_watcher = each(true, false)
  with_one_hold(() => {
    if has_watcher { _ = start_watcher() }
    (first, repeat, other) = simulate(
      only: [],
      () => tasks.all(
        () => run_command(in_full("accept 1 1001 1010")),
        () => run_command(in_full("accept 1 1001 1010")),
        () => run_command(in_full("scrap 1 1050 1050")),
      ),
    )
    expect [first.exit_code, repeat.exit_code].sorted() == [0, 2] and other.exit_code == 0
    expect fields(first.stdout + repeat.stdout, "Parts") == ["1001 to 1010"]
    expect fields(other.stdout, "Parts") == ["1050"]
    expect notice_names().size == 3
  })
}

test "of two revocations at once, one is refused, and a decision beside them stands"
    with scenarios {
  has_watcher = each(true, false)
  with_one_acceptance(() => {
    if has_watcher { _ = start_watcher() }
    (first, repeat, other) = simulate(
      only: [],
      () => tasks.all(
        () => run_command(in_full("revoke 1")),
        () => run_command(in_full("revoke 1")),
        () => run_command(in_full("accept 1 1060 1099")),
      ),
    )
    expect [first.exit_code, repeat.exit_code].sorted() == [0, 2] and other.exit_code == 0
    expect fields(first.stdout + repeat.stdout, "Hold again") == ["1001 to 1010"]
    expect other.stdout.starts_with("Decision 2 ")
    expect fields(run_command("holds p").stdout, "Still held") == ["1001 to 1059"]
    expect notice_names().size == 4
  })
}

test "a decision and a scan wait for each other" with scenarios {
  set_time_limit(120s)
  decision = in_full("scrap 1 1050 1050")
  is_scan_first = each(true, false)
  with_one_hold(() => {
    save_part(1200, "25")
    reads: List<Text> = ["holds p", "check p A 1200"]
    if is_scan_first {
      check_concurrent("scan p", decision, reads)
    } else {
      check_concurrent(decision, "scan p", reads)
    }
  })
}

test "a scan still works on a disk that can't lock a folder" with scenarios {
  with_one_hold(() => {
    main_host().edit_disk((edit disk) => disk.has_flock = false)
    expect run_command("scan p").exit_code == 0
  })
}

test "a request is dropped if its command is killed before the watcher gets to it" with scenarios {
  with_one_hold(() => {
    _ = start_watcher()
    wait(300ms)  // The watcher looks once a second.
    command = start_command(in_full("scrap 1 1001 1099"))
    wait(100ms)
    command.signal(:kill)
    _ = expect_decided("accept 1 1001 1010", first_notices[1])
    wait(1m)
    expect notice_names() == first_notices
  })
}

// A request on 1001 to 1010, and what shows that it has been carried out.
data Attempt {
  command: Text,
  notices: List<Text>,  // all that are then in notices/, ending with its own
  instruction: Text,    // the field of its notice that names those parts
  check_shows: Text,
  check_clears: Bool,
}

const acceptance = Attempt {
  command: "accept 1 1001 1010",
  notices: first_notices,
  instruction: "Release",
  check_shows: "Decision ",
  check_clears: true,
}

const revocation = Attempt {
  command: "revoke 1",
  notices: first_notices + ["00000003-decision-1-revoked.txt"],
  instruction: "Hold again",
  check_shows: "\nRevoked by:",
  check_clears: false,
}

// Cuts the power, and then expects the request to be on record and in notices/, or in neither.
fn expect_whole_or_absent(attempt: Attempt, exit_code: Int) {
  Attempt { command, notices, instruction, check_shows, check_clears } = attempt
  earlier_count = notices.size - 1
  own_notice = notices[earlier_count]
  power_loss()
  had_notice = notice_names().has(own_notice)
  expect notice_names() == notices or exit_code != 0
  expect run_command("scan p").exit_code == 0
  report = run_command("check p A 1005")
  count = report.stdout.count(check_shows)
  expect count == 1 or (count == 0 and not had_notice)
  expect report.exit_code == if check_clears { 1 - count } else { count }
  expect notice_names() == notices[..earlier_count + count]

  expect run_command(in_full(command)).exit_code == 2 * count
  expect notice_names() == notices
  expect fields(notice(own_notice), instruction) == ["1001 to 1010"]
}

test "whatever fails, a decision is wholly on record, once, or not at all" with scenarios {
  has_watcher = each(true, false)
  with_one_hold(() => {
    result = simulate(() => {
      if has_watcher { _ = start_watcher() }
      run_command(in_full(acceptance.command))
    })

    expect_whole_or_absent(acceptance, result.exit_code)
  })
}

test "whatever fails, a revocation is wholly on record, once, or not at all" with scenarios {
  has_watcher = each(true, false)
  with_one_acceptance(() => {
    result = simulate(() => {
      if has_watcher { _ = start_watcher() }
      run_command(in_full(revocation.command))
    })

    expect_whole_or_absent(revocation, result.exit_code)
  })
}

const last_operation = 400

// Hands a request to a watcher, which is killed at this file operation.
fn run_and_kill_watcher(command: Str, operation: Int) -> CommandResult {
  process = start_watcher()
  wait(980ms)
  (result, killed) = sim.pause_at_file_operation(
    operation,
    1m,
    () => run_command(in_full(command)),
    _ => process.signal(:kill),
  )
  if operation == last_operation { expect killed is none }  // So no operation was left out.
  result
}

test "wherever the watcher is killed, the command ends, and says if it doesn't know"
    with scenarios {
  set_time_limit(120s)
  operation = each(1..=last_operation)
  with_one_hold(() => {
    result = run_and_kill_watcher(acceptance.command, operation)
    expect result.exit_code == 0 or result.stderr.contains("the watcher stopped before it answered")
    expect_whole_or_absent(acceptance, result.exit_code)
  })
}

test "wherever the watcher is killed, revoke ends, and says if it doesn't know" with scenarios {
  set_time_limit(120s)
  operation = each(1..=last_operation)
  with_one_acceptance(() => {
    result = run_and_kill_watcher(revocation.command, operation)
    expect result.exit_code == 0 or result.stderr.contains("whether the revocation is on record")
    expect_whole_or_absent(revocation, result.exit_code)
  })
}
