// These tests remeasure a part on machines whose clocks are wrong.
import server/scenarios { run_command, wait, write_file }
import ./fixtures { bore_file }
import ./one_line { expect_scan, with_plant }

// Remeasures part 20 on a machine whose clock is this far ahead, and says whether it's still held.
fn is_held_after(value: Int, ahead: Duration) -> Bool {
  wait(1m)
  file = bore_file(20, value).replace("1970-01-01T00:00:00+09:00", "{Clock.now() + ahead}")
  write_file("p/inbox/20", file)
  expect run_command("scan p").exit_code == if ahead > 5m { 1 } else { 0 }
  run_command("check p A 20").stdout.starts_with("Part 20 of line A is HELD.")
}

test "a pass that's dated in the future clears nothing, even once that time has come"
    with scenarios {
  with_plant(() => {
    _ = run_command("scan p")
    expect is_held_after(15, ahead: 6m)
    wait(1h)
    expect_scan("")
    report = run_command("check p A 20")
    expect report.exit_code == 1 and report.stdout.contains("15 (superseded)")
    expect report.stdout.count("by a wrong clock") == 1
    expect not is_held_after(15, ahead: 4m)
  })
}

test "a failure that's dated in the future is held until a pass is taken after it" with scenarios {
  with_plant(() => {
    expect not is_held_after(15, ahead: 0s)
    expect is_held_after(25, ahead: 9000h)
    expect is_held_after(15, ahead: -90s)
    expect not is_held_after(15, ahead: 0s)
  })
}

test "a pass from a clock that's a little fast hides no failure that follows it" with scenarios {
  with_plant(() => {
    expect not is_held_after(15, ahead: 4m)
    expect is_held_after(25, ahead: each(0s, 6m))
    expect not is_held_after(16, ahead: 0s)
  })
}
