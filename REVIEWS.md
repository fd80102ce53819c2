# Reviews
Bugs 2, 3 and 5 and gap 3 have since been fixed. So have gap 2, for a file named .json, and gap 6, except
that 9.9E37 still holds nothing. The other findings stand.

## 2027-01-08, at edfd4dd
Two bugs, both in how the record is checked when it's opened. None was found in holds, decisions or
`revoke`. The inputs use the rules and `measure` from "Try it" in README.md, with no watcher.

### Bug 1: a record that's cut short is used, and a hold is then missed
```sh
for i in 0 1 2 3 4; do measure 1${i}00 09:0$i 25.00$i; holdwatch scan plant; done
rm plant/inbox/*
truncate -s 480 plant/record/ledger.0   # inside the last entry, as an unfinished copy could be
holdwatch check plant A 1400
measure 1500 09:05 25.005               # the sixth rising sample
holdwatch scan plant
holdwatch check plant A 1450
```
- **Right:** each command after the cut exits with 2. NOTES.md says "No command uses a record that's
  damaged". Its exception is for an older backup, but this file ends halfway through an entry whose
  `scan` had exited with 0. Without the cut, a hold is issued for drift, and 1450 is HELD.
- **Seen:** every command exits with 0. Part 1400's reading is gone, no hold is issued, and 1450 is
  cleared. `check` and `holds` give no warning. `scan` logs once that 60 bytes "weren't complete lines,
  so they're being removed", and doesn't say that a reading was lost. A cut that loses a notice is refused.

### Bug 2 (minor): a memo in notices/ stops a plant that has had no notice yet
```sh
measure 1000 09:00 25.00; holdwatch scan plant
echo hello > plant/notices/parts-on-hold-list.txt
measure 1050 10:00 25.08; holdwatch scan plant
```
- **Right:** hold 1 is issued. NOTES.md says that a file with no notice's number in its text counts by
  its name, "but only by a number that's padded with zeros as ours are". This name has no number.
- **Seen:** `scan`, `watch`, `holds` and `check` exit with 2, and no hold is issued. The message is
  "notice 1 has gone out but isn't on record, so restore record/ from a later backup", which is untrue
  and doesn't name the file. A memo named readme.txt stops nothing. src/wording.tests expects a name
  like this to count, so that test and NOTES.md disagree.

### Known gaps that could hurt, for the owner to decide
Each was tried, and does what README.md or NOTES.md says.
1. **A pass that's dated before a failure can clear it.** Scan 1050 at 25.08, dated 6 minutes ahead, and
   then 1050 at 25, dated 4 minutes ahead. The hold is withdrawn, and `check` exits with 0, with only the
   general warning. README.md says that the files can't show a fast clock's mistakes, but here they do.
2. **`check` clears a part whose failing file is refused whole.** With a bore of 25.08 beside a bare
   `NaN`, it exits with 0. Until a scan or a watcher has seen the file, it gives no warning either,
   though it has just read that file. A time with no zone, or a serial in quotes, is refused too.
3. **Nothing says that rules.json differs from the rules in force.** With 1000 measured at 25.04, lower
   `max` to 25.03 and send the watcher no SIGHUP. `check` goes on clearing 1000, with no warning.
4. **A notice can release a part that `check` won't clear.** Remeasure a failed 1050 with bore 25 and
   length "ERR". The notice releases 1001 to 1099, while `check` of 1050 exits with 1.
5. **A mistyped `scrap` can't be taken back,** though the ticket speaks of any decision. This is the
   open question in NOTES.md.

### What else was tried, and was right
- 400 random runs of 60 steps through the built program, against a separate model: late files,
  remeasurements, drift, new limits, `accept`, `scrap` and `revoke` on two features. Refusals, `check`
  and obeying the notices' text all agreed.
- 250 kills of `revoke` or of its watcher, and eight revocations at once while files poured in.
- About 45 odd files (a BOM, huge exponents, years 0 and 9999, the first and last serials, nested
  look-alikes), Shift_JIS file names, pipes, odd NAMEs, and rules with repeated or missing fields.
- Links for each of the plant's folders, and replacing or moving them under a watcher. With record/
  replaced, it exits with 2 at its next save. A changed bit in any byte of the record's entries is refused.
- 300,000 files (first scan 10 s), new limits that made and revised 65,000 holds (at most 37 s), 30,000
  files of 200 features (11 s), and one file of 15 MB (2 s). One part with 20,000 readings takes 10 s for
  each command, against 0.3 s with 5,000. That isn't counted as a bug, since no real part has so many.

Not tried: a network disk, a real power cut, and a second user.

## 2027-01-08, second review, at bb13826
Three more bugs: one that stalls the watcher for minutes, and two minor ones. The code is the same as
in the first review, so its bugs and gaps are still open, and the numbers here carry on from them. The
inputs use the rules and `measure` from "Try it" in README.md.

### Bug 3: accepting around thousands of scrapped parts takes minutes, and stalls the watcher
```sh
measure 1000 09:00 25.00; measure 51000 10:00 25.08; measure 51001 10:01 25.00
holdwatch scan plant
for n in $(seq 1010 10 51000); do   # a sorting gauge rejects every tenth part
  holdwatch scrap plant 1 $n $n --revision 1 --by QA --why oversize
done
holdwatch watch plant &
sleep 2
time holdwatch accept plant 1 1001 51000 --revision 1 --by QA --why sorted
```
- **Right:** it takes a second or so. This is README.md's own way to close out a hold, on a larger lot.
  `holds --all` works out and prints the same 5,000 ranges in 0.2 s.
- **Seen:** it takes 129 s, against 11 s for a range with 2,000 scrapped parts and 0.8 s with 1,000. The
  watcher reads nothing meanwhile. Part 52000 at 25.09, whose file was in the inbox for 60 s of that time,
  never went on record, and `check` then cleared it with no warning. Failing 1005 and then passing it
  makes the `scan` that restores the acceptance take 134 s. `revoke` is slow too if the parts are also
  accepted for a second feature: 12 s with 2,000 scrapped parts.

### Bug 4 (minor): with many folders, the watcher loses inotify after every second sweep
With fs.inotify.max_user_watches at 206,315, make 110,000 folders in the inbox, as a machine that gives
each part a folder would. Start `watch`. Every 3 s, save a failing part's file and delete the one before.
- **Right:** every file is read. README.md says that a file is read "as soon as inotify says that it's been
  closed", and the folders need little more than half of the limit. With 100,000 folders, all 17 were.
- **Seen:** 7 of the 17 readings never went on record. Every second sweep logs "can't watch the inbox, so
  only sweeps will find files: … too many files are open", and the one after it works again. Nothing
  shows in status/. With 150,000 folders, a file that was left in place waited 13 s for its notice.

### Bug 5 (minor): a memo's text in notices/ stops a plant at any time
This is like bug 2, but comes from the text and not the name, and also hits a plant that has had notices.
```sh
measure 1000 09:00 25.00; measure 1050 10:00 25.08; holdwatch scan plant
printf 'Engineering change\nNotice: 4711, revision B\n' > plant/notices/customer.txt
holdwatch scan plant
```
- **Right:** it exits with 0. NOTES.md counts a file "by the notice's number in its text", but this isn't a
  notice's line, which would end in "revision 1 of this hold" or "decision 1".
- **Seen:** `scan`, `check` and `revoke` exit with 2, with "notice 4711 has gone out but isn't on record, so
  restore record/ from a later backup". That's untrue, and doesn't name the file.

### More known gaps that could hurt, for the owner to decide
Each was tried. README.md or NOTES.md allows it, or doesn't rule it out.

6. **A failing value of `"+25.08"`, `"025.080"` or `" 25.08"` is unusable,** though NOTES.md takes a value
   "however it's written, even in quotes". So is a gauge's overrange, 9.9E37. Nothing is held, and `check`
   clears the part's neighbors. Once the file is deleted, it clears the part too, with no warning. While
   the file is there, `accept` takes that part and its notice releases it.
7. **A mistyped serial can't be taken back.** With a hold on 1001 to 1099, a pass saved as 1049 for 1149
   releases 1001 to 1049, and correcting the file changes nothing. A failure saved as 10600 for 1060
   keeps an open hold on every part after the latest good sample, though 10600 is yet to be made.
8. **A failing file can be passed over while `check` clears its part.** In a folder named bracket.part/,
   no command says a word. With a full-width Ａ as its line, or in a linked folder inside the inbox,
   there's only the general warning.
9. **A machine that keeps its file open loses readings, even under a running watcher.** Write and flush
   a failing 1050, wait 12 s, overwrite it with 1100 and close it. 1050 is cleared all along, and the
   warning goes when the file is closed.
10. **A backup that passes the checks can change what's held.** One that lacks four rising samples, whose
    files are gone, misses the drift with no word. And a pass that wasn't believed, being dated over five
    minutes ahead, is believed when it's read again after a restore, and withdraws the hold.
11. **An acceptance also frees its parts from drift that's found later.** Accept 1001 to 1049, get the hold
    withdrawn, and scan six rising samples among those parts. Hold 2 is issued on them, but `holds` says
    "No holds are in force", and `check` clears them.
12. **An `accept` that exits with 2 may have released its parts,** as when its output goes to a full disk.
13. **Two plants whose notices/ lead to one folder overwrite each other's notices.** With both watchers
    running, the second 00000001-hold-1-issued.txt replaces the first, and neither watcher stops.

### What else was tried, and was right
- Records from five earlier builds open with the same holds. Those builds refuse a record that has a
  revocation, and leave it usable. A watcher from before `revoke` takes an `accept`, and refuses a `revoke`.
- 22,000 runs of `check` beside 8,000 scans all said HELD. Of 6,900 copies of record/ made meanwhile, one
  was unusable, and it was refused as damaged.
- A record with a wiped block, a dropped, repeated or swapped line, or CRLF line ends is refused. The
  exception is a wipe that reaches the end of its entries, which can pass as in bug 1. A `scan` that can't
  save exits with 2, and the next one issues the hold.
- Under a watcher: a log that's written nonstop, a file rewritten in a tight loop, a hard link, mmap, 300
  files over the size limit, moving 150,000 folders away, and an inbox that links to its own plant. In the
  tight loop, about 1,400 of the writer's 1.3 million opens with O_NONBLOCK failed with EAGAIN.
- 300 nested folders, 16 odd file names, 12 ways to write a time, lone surrogates and deep nesting beside a
  failing value, `--why -h`, odd serials, paths and time zones, and closed standard streams.

Not tried: a network disk, a real power cut, a second user, and a step in the watcher's own clock.
