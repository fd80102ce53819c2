// A small simulated plant for the tests to share, in the folder p. Line A has a bore of 10 to 20.
import server/scenarios { CommandResult, run_command, write_file }
import ./fixtures { bore_file, rules_file }
import ./main

pub const first_notice = "p/notices/00000001-hold-1-issued.txt"
pub const latest_notice = "p/status/latest-notice.txt"

// Part 10 has passed and part 20 has failed, but neither file has been read yet.
pub fn with_plant(scene: fn()) {
  scenarios.run(main.main, autostart: false, files: [("p/rules.json", rules_file)], () => {
    write_file("p/inbox/10", bore_file(10, 15))
    write_file("p/inbox/20", bore_file(20, 25))
    scene()
  })
}

pub fn expect_scan(log: Str) {
  expect run_command("scan p") == CommandResult { stderr: log }
}
