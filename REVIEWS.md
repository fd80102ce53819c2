# Reviews

## 2027-01-08, at edfd4dd
Two bugs, both in how the record is checked when it's opened. None was found in holds, decisions or
`revoke`. The inputs use the rules and `measure` from "Try it" in README.md, with no watcher.

### Bug 1: a record that's cut short is used, and a hold is then missed
```sh
for i in 0 1 2 3 4; do measure 1${i}00 09:0$i 25.00$i; holdwatch scan plant; done
rm plant/inbox/*
truncate -s 480 plant/record/ledger.0   # inside the last entry, as an unfinished copy could be
holdwatch check plant A 1400
measure 1500 09:05 25.005               # the sixth rising sample
holdwatch scan plant
holdwatch check plant A 1450
```
- **Right:** each command after the cut exits with 2. NOTES.md says "No command uses a record that's
  damaged". Its exception is for an older backup, but this file ends halfway through an entry whose
  `scan` had exited with 0. Without the cut, a hold is issued for drift, and 1450 is HELD.
- **Seen:** every command exits with 0. Part 1400's reading is gone, no hold is issued, and 1450 is
  cleared. `check` and `holds` give no warning. `scan` logs once that 60 bytes "weren't complete lines,
  so they're being removed", and doesn't say that a reading was lost. A cut that loses a notice is refused.

### Bug 2 (minor): a memo in notices/ stops a plant that has had no notice yet
```sh
measure 1000 09:00 25.00; holdwatch scan plant
echo hello > plant/notices/parts-on-hold-list.txt
measure 1050 10:00 25.08; holdwatch scan plant
```
- **Right:** hold 1 is issued. NOTES.md says that a file with no notice's number in its text counts by
  its name, "but only by a number that's padded with zeros as ours are". This name has no number.
- **Seen:** `scan`, `watch`, `holds` and `check` exit with 2, and no hold is issued. The message is
  "notice 1 has gone out but isn't on record, so restore record/ from a later backup", which is untrue
  and doesn't name the file. A memo named readme.txt stops nothing. src/wording.tests expects a name
  like this to count, so that test and NOTES.md disagree.

### Known gaps that could hurt, for the owner to decide
Each was tried, and does what README.md or NOTES.md says.
1. **A pass that's dated before a failure can clear it.** Scan 1050 at 25.08, dated 6 minutes ahead, and
   then 1050 at 25, dated 4 minutes ahead. The hold is withdrawn, and `check` exits with 0, with only the
   general warning. README.md says that the files can't show a fast clock's mistakes, but here they do.
2. **`check` clears a part whose failing file is refused whole.** With a bore of 25.08 beside a bare
   `NaN`, it exits with 0. Until a scan or a watcher has seen the file, it gives no warning either,
   though it has just read that file. A time with no zone, or a serial in quotes, is refused too.
3. **Nothing says that rules.json differs from the rules in force.** With 1000 measured at 25.04, lower
   `max` to 25.03 and send the watcher no SIGHUP. `check` goes on clearing 1000, with no warning.
4. **A notice can release a part that `check` won't clear.** Remeasure a failed 1050 with bore 25 and
   length "ERR". The notice releases 1001 to 1099, while `check` of 1050 exits with 1.
5. **A mistyped `scrap` can't be taken back,** though the ticket speaks of any decision. This is the
   open question in NOTES.md.

### What else was tried, and was right
- 400 random runs of 60 steps through the built program, against a separate model: late files,
  remeasurements, drift, new limits, `accept`, `scrap` and `revoke` on two features. Refusals, `check`
  and obeying the notices' text all agreed.
- 250 kills of `revoke` or of its watcher, and eight revocations at once while files poured in.
- About 45 odd files (a BOM, huge exponents, years 0 and 9999, the first and last serials, nested
  look-alikes), Shift_JIS file names, pipes, odd NAMEs, and rules with repeated or missing fields.
- Links for each of the plant's folders, and replacing or moving them under a watcher. With record/
  replaced, it exits with 2 at its next save. A changed bit in any byte of the record's entries is refused.
- 300,000 files (first scan 10 s), new limits that made and revised 65,000 holds (at most 37 s), 30,000
  files of 200 features (11 s), and one file of 15 MB (2 s). One part with 20,000 readings takes 10 s for
  each command, against 0.3 s with 5,000. That isn't counted as a bug, since no real part has so many.

Not tried: a network disk, a real power cut, and a second user.
