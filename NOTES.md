# Notes

## Rules that must always hold
1. Every part between the good samples on either side of a bad one is held, and no other part is. The one
   exception is a part that's scrapped, or has an acceptance for that feature that's neither suspended
   nor revoked.
2. A hold with no later good sample stays open, and covers parts that haven't been made yet.
3. Trends follow production order. The order in which files arrive doesn't change what is held, unless
   a machine's clock is ahead of the watcher's.
4. A remeasured part counts once, by its latest reading, and its earlier readings stay on record.
5. Deleting or damaging a file never releases a hold.
6. No notice tells us to release a part that any hold still holds. A hold still holds the parts that
   it covers, with the exception in rule 1.
7. A crash or a power cut loses no reading that was recorded, and no notice.
8. Losing the record, or restoring an older one, never drops a hold with no word.
9. While the inbox and rules.json stay as they are, `check` never clears a part that a `scan` would
   then hold.
10. A failing value holds the same parts, whatever the other features' values in its file are.
11. An unusable value never releases a hold.
12. No part is released or cleared if it's scrapped, or if its own reading that counts is out of range.
13. Someone who obeys the notices holds exactly the parts that are still held.
14. After any crash, a decision or a revocation is wholly on record, once, or not at all. One that
    exited with 0 is on record.
15. A decision changes no hold's span, number or revision, and makes no sample good. Scrapping is
    permanent, and an acceptance never spreads to other parts or features.
16. A revoked decision stays on record, and never counts again, whatever files or rules come later.
    Revoking takes no decision number, and changes no hold's span, number or revision.
17. `accept` takes no part that the inbox or rules.json stops `check` from clearing.
18. A real notice, however it's renamed, still shows up a record that lacks it.

## Other rules that a user would notice
- Files are UTF-8 JSON, so one with Shift_JIS anywhere in it is refused. Half of a JSON file is never
  valid, so a cut-off `25.09` can't be read as a passing `25.0`.
- Serial numbers are the production sequence. They rise on each line, and never start again.
- Steady drift is a set number of samples in a row, each strictly above the one before, or each
  strictly below. An equal value ends the run. Every sample of the run is suspect, including its first.
- Only measurements and changed rules revise a hold. One whose parts have all been accepted or
  scrapped stays on record, and still gets notices when it's revised, merged or withdrawn.
- New limits apply to old samples, so they can issue and release holds on parts made long ago.
- Each feature has its own holds, and a sample says nothing about a feature that it didn't measure.
- A value on a limit is in range. The good samples at a hold's two ends aren't in it.
- A hold with no earlier good sample reaches back to the line's first part.
- A part that's made after the latest sample isn't held if that sample is good.
- A file's line and serial number say which part it's about, and its name doesn't. So correcting a
  mistyped serial number leaves the first reading on the other part until that one is measured.
- `measured_at` says which reading is latest. If two tie, the one further from mid-range counts.
- The same value with the same time is one reading, however many files bring it.
- A time more than five minutes after its file was read isn't believed. Such a pass counts only if
  the part has no failing or believable reading. Such a failure is dated when it was read. Of
  several such passes, the one further from mid-range counts.
- A pass never counts once a failure arrives that's dated at or after the time that the pass was
  measured or read. If the two are read together, only the time that it was measured is compared.
- A reading with no rule goes on record, and is judged once it has one. Until then it holds nothing,
  and `check` clears its neighbors but not that part, even if the name was a typo. The warning stops
  when the file is deleted. Deleting a rule leaves its holds as they are.
- A hold is revised when its span or its reasons change. When it splits, the earliest piece keeps its
  number. When holds merge, the oldest keeps its number.
- After a crash, a notice that has been taken away may be written again, with the same name and text.
- No command uses a record that's damaged, or that lacks a notice which has gone out. The exception is
  one that's cut short after its latest notice, which passes for an older backup. A backup that
  only lacks readings which led to no notice is accepted, and gets back those still in the inbox.
- A backup that's older than the latest notice has to be accepted by hand, as README.md describes.
  Holds aren't rebuilt from notices, and the numbers that came after the backup are used again.
- A file in notices/ counts by a whole `Notice` line such as ours have, whatever it's named. The spaces
  after its colon and at its end don't matter. If no such line can be read, it counts by its name, but
  only if that starts as ours do, with a number that's padded with zeros, as in 00000007-hold-3-.
- Each sweep puts back a file that has been deleted from status/.
- Names of lines and features have to match exactly, so a full-width Ａ isn't A.
- A serial number has up to 18 digits. A value is within a billion of zero once it's rounded, and a
  file has up to 16 MiB. Anything else is reported.
- A measured value is rounded to nine decimal places, with halves away from zero, however it's
  written, even in quotes. The rounded value is the reading. A limit with a tenth place is refused.
- `drift_samples` is written with no point or exponent, so 6.0 makes rules.json unusable.
- A measured value in quotes may have a plus sign, leading zeros, no digit on one side of its point, and
  spaces around it. A tab or a full-width space makes it unusable.
- A value is unusable if it isn't a number, is too large, or has a name that isn't one line of
  printable text. It brings no reading, and is reported with its file and its feature's name. The
  file's other values count as usual.
- A file is refused whole if it isn't whole UTF-8 JSON, repeats the name of a feature or of one of our
  fields, has no values, or lacks a usable line, serial or time. A bare NaN isn't JSON.
- Inbox names that start with `.`, or end in `~`, `.tmp` or `.part`, are ignored. Symbolic links in
  the inbox are reported and not followed.
- A file that's open for writing waits until it's closed, if Linux can tell. It can for a local
  file that belongs to the watcher's user.
- A file that the watcher ignores or waits for stops neither `check` nor `accept`. It also waits for one
  that changes as it's read. The last sweep's age doesn't matter.
- A link, a pipe, and a file that's too large or that we have no permission to read all count as files
  that can't be read. So with a name that ends in .json, each stops `check` and `accept`.
- A decision or a revocation takes in no files, and brings no rules into force. Nor does `check`.
- A line that's only in rules.json so far isn't taken for a mistyped one, so `check` exits with 1.
- `check` gives each kind of reason that it has not to clear a part, and `accept` gives just one.
- `accept` looks for parts that are out of range on its own feature. One that fails on another
  feature can be accepted, and stays held for that one.
- The line's highest measured serial is that of any reading on record, even one with no rule.
- `Accepted`, `Scrapped` and `Still held` share out a hold's parts, each to one of them. They're shown
  if it covers a part that's scrapped, or that has an acceptance for its feature, even a suspended one.
  `holds` and later hold notices take no account of a revoked one.
- `Hold again` names those of the acceptance's parts that any hold still holds. A suspension or a
  restoration has its own date and the acceptance's `By` and `Why`, and follows its scan's hold notices.
- A revocation takes back a whole acceptance, even one that's suspended or whose hold has ended.
  Neither the inbox nor a missing rule stops it. Its notice has its own `Date`, `By` and `Why`, and
  ends with `Hold again`, which may be "nothing".
- A revocation changes no other decision. A part that another acceptance took stays accepted, and one
  that a later `accept` passed over, as already accepted, is held again.
- When a feature's holds stop covering an accepted part, the notice releases it again.
- Only the user who owns the record may decide or revoke, so root may not on another user's.
- A decision waits for as long as a scan, another decision or a busy watcher takes. If the command is
  killed before the watcher gets to it, it's dropped. A `scan` or `watch` that starts during a decision
  waits for it. All of that goes for a revocation too.
