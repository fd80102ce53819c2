// These tests lose records, restore backups, rename notices and leave memos among them.
import server/scenarios {
  CommandResult, read_file, read_file_bytes, remove_file, run_command, write_file,
}
import ./fixtures { bore_file }
import ./one_line { expect_scan, first_notice, latest_notice, with_plant }
import ./two_lines { expect_decided, held, save_part, with_one_hold, with_two_lines }

const second_notice = "p/notices/00000002-hold-2-issued.txt"

fn back_up_record() -> List<(Text, List<u8>)> {
  ["p/record/ledger.0", "p/record/ledger.1"].map(name => {
    (Text(name), read_file_bytes(name) else panic("the record has two files"))
  })
}

fn restore(backup: [(Text, List<u8>)]) {
  for (name, contents) in backup { write_file(name, contents) }
}

// Puts back a record that has hold 1 but not hold 2, whose file is gone. Returns the later record.
fn restore_older_record() -> List<(Text, List<u8>)> {
  write_file("p/inbox/30", bore_file(30, 15))
  _ = run_command("scan p")
  older = back_up_record()
  write_file("p/inbox/40", bore_file(40, 25))
  expect_scan("Hold 2 (line A, bore) issued: 31 and every later part\n")
  remove_file("p/inbox/40")
  later = back_up_record()
  restore(older)
  later
}

test "it won't start afresh when the record has been lost" with scenarios {
  with_plant(() => {
    write_file(first_notice, "Hold 1")
    result = run_command("scan p")
    expect result.exit_code == 2 and result.stderr.contains("restore record/")
    expect read_file(first_notice) == "Hold 1"

    // The refused start has left an empty record, which mustn't pass for one with no holds.
    expect run_command("holds p").exit_code == 2
  })
}

test "no command trusts a record that's older than the latest notice" with scenarios {
  removed = each(none, some(second_notice), some(latest_notice))
  with_plant(() => {
    later = restore_older_record()
    if removed is some(name) { remove_file(name) }
    file = (if removed == second_notice { latest_notice } else { second_notice }).trim_prefix("p/")
    for command in ["scan p", "watch p", "holds p", "check p A 40"] {
      expect run_command(command) == CommandResult {
        exit_code: 2,
        stderr: "holdwatch: {file} shows that notice 2 has gone out but isn't on record, "
          + "so restore record/ from a later backup\n",
      }
    }

    restore(later)
    expect_scan("")
    expect run_command("check p A 40").exit_code == 1
  })
}

test "an older record can be accepted by hand, and then catches up from the inbox" with scenarios {
  with_plant(() => {
    _ = restore_older_record()
    write_file("p/inbox/40", bore_file(40, 25))
    remove_file(second_notice)
    remove_file(latest_notice)
    expect_scan("Hold 2 (line A, bore) issued: 31 and every later part\n")
  })
}

test "a decision's notice shows up a record that lacks it" with scenarios {
  with_one_hold(() => {
    older = back_up_record()
    _ = expect_decided("scrap 1 1050 1050", "00000002-decision-1-scrapped.txt")
    rename("p/notices/00000002-decision-1-scrapped.txt", "p/notices/done")
    restore(older)
    remove_file(latest_notice)
    result = run_command("check p A 1050")
    expect result.exit_code == 2 and result.stderr.contains("notice 2 has gone out")
  })
}

test "a lost record is noticed even if status/ was once cleared out" with scenarios {
  with_plant(() => {
    _ = run_command("scan p")
    remove_file(latest_notice)
    expect_scan("")
    for name in [first_notice, "p/inbox/20", "p/record/ledger.0", "p/record/ledger.1"] {
      remove_file(name)
    }

    result = run_command("scan p")
    expect result.exit_code == 2 and result.stderr.contains("notice 1 has gone out")
  })
}

test "the note of the latest notice has the last of a batch" with scenarios {
  with_plant(() => {
    write_file("p/inbox/30", bore_file(30, 15))
    write_file("p/inbox/40", bore_file(40, 25))
    _ = run_command("scan p")
    expect read_file(latest_notice) == "2\n"
  })
}

test "a note of the latest notice that can't be understood isn't skipped" with scenarios {
  with_plant(() => {
    _ = run_command("scan p")
    write_file(latest_notice, "?")
    result = run_command("holds p")
    expect result.exit_code == 2 and result.stderr.contains("latest-notice.txt")
  })
}

fn rename(from: Str, to: Str) {
  contents = read_file(from) else panic("it's there")
  remove_file(from)
  write_file(to, contents)
}

test "a renamed notice stops nothing, and still shows up a record that lacks it" with scenarios {
  with_two_lines(() => {
    save_part(1050, "25.08")
    _ = run_command("scan p")
    older = back_up_record()
    save_part(1200, "25.09")
    _ = run_command("scan p")
    rename(second_notice, "p/notices/20270108-hold-2-issued.txt")
    expect_scan("")
    expect held() == ["bore 1001 to 1099", "bore 1101 and every later part"]

    restore(older)
    remove_file(latest_notice)
    for command in ["scan p", "holds p"] {
      result = run_command(command)
      expect result.exit_code == 2
      expect result.stderr.contains("notice 2 has gone out but isn't on record")
    }
  })
}

table NamePiece | text: Str {
  date          | "20270108"
  earlier       | "00000001"
  later         | "00000003"
  hold          | "-hold-2-"
  action        | "issued"
  done          | "済"
  suffix        | ".txt"
}

test "whatever a notice is named, just the records that lack it are refused" (
  start: NamePiece,
  rest: List<NamePiece>,
) with scenarios {
  with_plant(() => {
    later = restore_older_record()
    remove_file(latest_notice)
    remove_file(first_notice)
    pieces = "{start.text}{rest.map(piece => piece.text).join("")}"
    name = pieces.first_bytes(255)  // Linux allows no longer name.
    rename(second_notice, "p/notices/{name}")
    result = run_command("holds p")
    expect result.exit_code == 2
    expect result.stderr.contains("notices/{name} shows that notice 2 has gone out")
    restore(later)
    expect run_command("holds p").exit_code == 0
  })
}

test "a memo among the notices stops nothing, and a notice that isn't on record is named"
    with scenarios {
  with_two_lines(() => {
    write_file("p/notices/parts-on-hold-list.txt", "hello\n")
    write_file("p/notices/customer.txt", "Engineering change\nNotice: 4711, revision B\n")
    older = back_up_record()
    save_part(1050, "25.08")
    expect_scan("Hold 1 (line A, bore) issued: 1001 to 1099\n")
    expect_scan("")

    rename(first_notice, "p/notices/sent.txt")
    restore(older)
    remove_file(latest_notice)
    for command in ["scan p", "holds p"] {
      result = run_command(command)
      expect result.exit_code == 2
      expect result.stderr.contains("sent.txt shows that notice 1 has gone out but isn't on record")
    }
  })
}

test "a line counts just if it's a notice's from end to end" {
  start = each("Notice:", "> Notice:", "notice:", "Notice")
  number = each("4711", "+4711", "4711b", "47 11", "")
  (topic, is_ours) = each(
    (", revision 2 of this hold", true),
    (", decision 12", true),
    (", revision B", false),
    (", revision 2", false),
    (", revision B of this hold", false),
    (", revision 2 of this holder", false),
    (", revision 2 of this drawing", false),
    (", decision pending", false),
    (", decision 12 is pending", false),
    (", decision 12 of this hold", false),
    (", decision ", false),
    ("", false),
  )
  line = "{start.pad_end(22)}{number}{topic}{each("", "\n", "\r\nmore")}"
  expect notices_shown_by("memo.txt", "Engineering change\n{line}")
    == if start == "Notice:" and number == "4711" and is_ours { 4711 } else { 0 }
}

test "a name counts just if it starts as a notice's does, with a padded number" {
  number = each("00000007", "", "parts-on", "7", "007", "20270108", "0000000x", "PO-00000007")
  (topic, is_ours) = each(
    ("-hold-3-issued", true),
    ("-decision-2-accepted", true),
    ("-hold-list", false),
    ("-decision-meeting", false),
    ("", false),
  )
  expect notices_shown_by("{number}{topic}{each("", ".txt", ".pdf")}", "hello")
    == if number == "00000007" and is_ours { 7 } else { 0 }
}

test notices_shown_by {
  "readme.txt", "Notice: 20270108"         => 0
  "copy of 00000007-hold-3-issued.txt", "" => 0
  "20270107-hold-meeting.txt", ""          => 0
  "20270108-hold-3-issued.pdf", "%PDF"     => 0
  "20270107-decision-meeting.txt", ""      => 0
}
