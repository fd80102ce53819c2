// These tests run `watch` on a simulated machine. test/watch.py tries it on a real kernel.
import tasks
import server/scenarios {
  CommandResult, HostProcess, main_host, power_loss, read_file, remove_file, run_command,
  set_disk_fault, start_command, wait, write_file,
}
import ./fixtures { bore_file, rules_file }
import ./main

// Sweeps are an hour apart, so whatever is noticed sooner came from an event.
fn with_watcher(scene: fn(HostProcess)) {
  scenarios.run(main.main, autostart: false, files: [("p/rules.json", rules_file)], () => {
    write_file("p/inbox/10", bore_file(10, 15))
    process = start_command("watch p --sweep 1h")
    wait(1s)
    scene(process)
  })
}

fn deliver(serial: Int, value: Int) {
  write_file("p/inbox/{serial}", bore_file(serial, value))
  wait(500ms)
}

fn last_line(process: HostProcess) -> Text { process.stderr().lines().last() else "" }

test "a late file completes a trend, and another breaks it" with scenarios {
  with_watcher(process => {
    deliver(40, 19)
    deliver(20, 16)
    expect not process.stderr().contains("Hold")
    deliver(30, 17)
    expect last_line(process) == "Hold 1 (line A, bore) issued: every part"
    deliver(25, 14)
    expect last_line(process) == "Hold 1 (line A, bore) withdrawn"
    process.signal(:term)
    expect process.wait_for_exit(1s) == 0
  })
}

test "a hold outlasts its file and a power cut" with scenarios {
  with_watcher(_ => {
    deliver(20, 25)
    remove_file("p/inbox/20")
    wait(1s)
    power_loss()
    _ = run_command("scan p")
    expect run_command("check p A 5000").exit_code == 1
  })
}

test "several machines can save at the same time" with scenarios {
  with_watcher(_ => {
    simulate(only: [], () => {
      _ = tasks.all(() => deliver(20, 25), () => deliver(30, 25), () => deliver(40, 15))
    })

    wait(1m)
    for (serial, code) in [(10, 0), (11, 1), (39, 1), (40, 0)] {
      expect run_command("check p A {serial}").exit_code == code
    }
  })
}

test "SIGHUP applies new rules, and keeps the old ones if those are unsound" with scenarios {
  with_watcher(process => {
    write_file("p/rules.json", "oops")
    process.signal(:hup)
    wait(1s)
    expect last_line(process).starts_with("keeping the old rules: ")
    deliver(20, 25)
    expect last_line(process) == "Hold 1 (line A, bore) issued: 11 and every later part"
    write_file("p/rules.json", rules_file.replace("20", "25"))
    process.signal(:hup)
    wait(1s)
    expect last_line(process) == "Hold 1 (line A, bore) withdrawn"
  })
}

test "a file that waited for its rule is judged, and no longer a problem, after SIGHUP"
    with scenarios {
  with_watcher(process => {
    write_file("p/inbox/20", bore_file(20, 25).replace("bore", "depth"))
    wait(2h)
    expect read_file("p/status/problems.txt") == "inbox/20: line A has no rule for depth\n"
    write_file(
      "p/rules.json",
      rules_file.replace(`"bore"`, `"depth":{"min":1,"max":2,"drift_samples":4},"bore"`),
    )
    process.signal(:hup)
    wait(1s)
    expect last_line(process) == "Hold 1 (line A, depth) issued: every part"
    expect read_file("p/status/problems.txt") is none
  })
}

test "a file that couldn't be read is tried again with no event" with scenarios {
  with_watcher(process => {
    write_file("p/inbox/20", bore_file(20, 25))
    main_host().edit_disk((edit disk) => disk.denied = ["p/inbox/20"])
    wait(61m)  // The fake disk sends no event for a denied name, so it takes a sweep to find it.
    expect last_line(process) == "inbox/20: can't be read: access is denied"
    main_host().edit_disk((edit disk) => disk.denied = [])
    wait(2s)
    expect read_file("p/notices/00000001-hold-1-issued.txt") is not none
  })
}

test "a second watcher refuses to start" with scenarios {
  with_watcher(process => {
    expect run_command("watch p")
      == CommandResult { exit_code: 2, stderr: "holdwatch: another process is watching p\n" }
    expect process.exit_code() is none
  })
}

test "a full disk stops the watcher, and the next run catches up" with scenarios {
  with_watcher(process => {
    write_file("p/inbox/20", bore_file(20, 25))
    set_disk_fault(:full)
    expect process.wait_for_exit(5s) == 2
    set_disk_fault(:ok)
    expect run_command("scan p").stderr.contains("issued: 11 and every later part")
  })
}
