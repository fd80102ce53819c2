# Notes

## Rules that must always hold
1. Every part between the good samples on either side of a bad one is held, and no other part is. The one
   exception is a part that's scrapped, or has an acceptance for that feature that's neither suspended
   nor revoked.
2. A hold with no later good sample stays open, and covers parts that haven't been made yet.
3. Trends follow production order. The order in which files arrive doesn't change what is held, unless
   a machine's clock is ahead of the watcher's.
4. A remeasured part counts once, by its latest reading, and its earlier readings stay on record.
5. Deleting or damaging a file never releases a hold, and nor does an unusable value.
6. No part is released or cleared if it's scrapped, if its own reading that counts is out of range, or if
   any hold still holds it. A hold still holds the parts that it covers, with the exception in rule 1.
7. A crash or a power cut loses no reading that was recorded, and no notice.
8. Losing the record, or restoring an older one, never drops a hold with no word. A real notice, however
   it's renamed, still shows up a record that lacks it.
9. While the inbox and rules.json stay as they are, `check` never clears a part that a `scan` would
   then hold.
10. A failing value holds the same parts, whatever the other features' values in its file are.
11. Someone who obeys the notices holds exactly the parts that are still held.
12. After any crash, a decision or a revocation is wholly on record, once, or not at all. One that
    exited with 0 is on record.
13. Neither a decision nor a revocation changes a hold's span, number or revision, or makes a sample good.
    Scrapping is permanent, and an acceptance never spreads to other parts or features.
14. A revoked decision stays on record, and never counts again, whatever files or rules come later.
    Revoking takes no decision number.
15. `accept` takes no part that the inbox or rules.json stops `check` from clearing.

## Other rules that a user would notice
- A file is refused whole if it isn't whole UTF-8 JSON, as with any Shift_JIS or a bare NaN. So is one that
  repeats the name of a feature or of one of our fields, has no values, or lacks a usable line, serial or time.
- A measured value is rounded to nine decimal places, with halves away from zero, and that's the reading.
  A limit with a tenth place is refused.
- A value in quotes may have a plus sign, leading zeros, no digit on one side of its point, and spaces
  around it, but no tab or full-width space. A value is also unusable if it's too large, or if its name
  isn't one line of printable text.
- The watcher waits for a file that changes as it's read, as it does for one that's open. A file that it
  ignores or waits for stops neither `check` nor `accept`, and nor does the last sweep's age.
- A link, a pipe, and a file that's too large or that we have no permission to read all count as files
  that can't be read.
- If two readings tie on `measured_at`, the one further from mid-range counts. A pass whose time isn't
  believed counts only if the part has no failing or believable reading, and several such passes tie.
- A pass never counts once a failure arrives that's dated at or after the time that the pass was
  measured or read. If the two are read together, only the time that it was measured is compared.
- A reading with no rule holds nothing, and is judged once it has one. Until then `check` clears its
  neighbors. Deleting its file ends the warning, but doesn't clear its part.
- Each feature has its own holds, and a sample says nothing about a feature that it didn't measure. A hold
  leaves out the good samples at its ends, and with no earlier one it reaches back to the line's first part.
- A hold is revised when its span or its reasons change, and gets its notices even once it's closed out.
  When it splits, the earliest piece keeps its number. When holds merge, the oldest keeps its number.
- `Accepted`, `Scrapped` and `Still held` share out a hold's parts, each to one of them. They're shown if it
  covers a part that's scrapped, or that has an acceptance for its feature which hasn't been revoked.
- When a feature's holds stop covering an accepted part, the notice releases it again.
- A suspension or a restoration has its own date and the acceptance's `By` and `Why`, and follows its
  scan's hold notices.
- `Hold again` names those of the acceptance's parts that any hold still holds. That leaves out a part that
  another acceptance took, and includes one that a later `accept` passed over as already accepted.
- `check` gives each kind of reason that it has not to clear a part, and `accept` gives just one.
- `check` exits with 2 for a line that it has never heard of, but with 1 for one that's only in rules.json.
- A line's highest measured serial is that of any reading on record, even one with no rule.
- A decision or a revocation takes in no files, and brings no rules into force. It waits for as long as a
  scan, another one or a busy watcher takes, and a `scan` or `watch` that starts meanwhile waits for it. If
  its command is killed before the watcher gets to it, it's dropped.
- After a crash, a notice that has been taken away may be written again, with the same name and text.
- No command uses a record that's damaged, except one that's cut short after its latest notice, which
  passes for an older backup.
- A file in notices/ counts by a whole `Notice` line such as ours have, whatever it's named. The spaces
  after its colon and at its end don't matter. If no such line can be read, it counts by its name, but
  only if that starts as ours do, with a number that's padded with zeros, as in 00000007-hold-3-.
