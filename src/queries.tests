// These tests run `check` on a simulated machine.
import server/scenarios { main_host, read_file, run_command, write_file }
import ./two_lines { expect_cleared, expect_not_cleared, part_file, save_part, with_two_lines }

fn all_files() -> Map<Text, List<u8>> { main_host().edit_disk(disk => copy disk.files) }

fn remove_inbox() {
  main_host().edit_disk((edit disk) => {
    disk.files.retain((name, _) => not name.starts_with("p/inbox"))
    disk.folders.retain((name, _) => not name.starts_with("p/inbox"))
  })
}

test "check clears no part of a line that has an unread file, and writes nothing" with scenarios {
  with_two_lines(() => {
    save_part(1050, "25.08")
    before = all_files()
    for part in ["A 1050", "A 1200"] {
      expect_not_cleared(part, "since inbox/A-1050.json has a reading that isn't on record yet.")
    }

    expect_cleared("B 1050")
    expect all_files() == before
    expect run_command("scan p").exit_code == 0
    expect_not_cleared("A 1050", "is HELD")
    expect_cleared("A 1200")
  })
}

test "a copy or a temporary file doesn't stop check, but a missing inbox does" with scenarios {
  with_two_lines(() => {
    write_file("p/inbox/copy.json", read_file("p/inbox/A-1000.json") else panic("it's there"))
    write_file("p/inbox/A-1050.json.tmp", part_file("A", 1050, "25.08"))
    expect_cleared("A 1050")
    remove_inbox()
    expect_not_cleared("A 1050", "since the inbox can't be read: no such file or folder.")
  })
}
