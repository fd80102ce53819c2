# holdwatch

holdwatch tells a plant which parts to hold. Inspectors measure sample parts, and their machines save a
file for each measurement. holdwatch watches those files, puts each line's samples in production order,
and finds values that are out of range or drifting steadily. It then issues a notice that holds every
serial number between the good samples on either side.

As late files and remeasurements arrive, it revises the hold and says which parts can be released.
Inspectors can close out a hold by accepting or scrapping its parts, and can take back a mistaken
acceptance. It runs on Linux. Read "Limits" below before you set up a plant.

## Try it
Run this page's examples in order, in one shell. First build the program, and go to an empty folder.

```sh
stet build
cp tmp/main tmp/holdwatch
PATH="$PWD/tmp:$PATH"
cd "$(mktemp -d)"
```

A plant is a folder that has a rules.json and an inbox. These rules say that a bore on line A has to be
from 24.95 to 25.05, and that six rising or falling samples in a row are drift.

```sh
mkdir -p plant/inbox
cat > plant/rules.json <<'END'
{
  "lines": {
    "A": {
      "bore": {"min": 24.95, "max": 25.05, "drift_samples": 6}
    }
  }
}
END
```

Start the watcher, and save a measurement of part 1000 as a machine would.

```sh
holdwatch watch plant &
cat > plant/inbox/A-1000.json <<'END'
{
  "line": "A",
  "serial": 1000,
  "measured_at": "2024-12-01T09:00:00+09:00",
  "values": {"bore": 25.00}
}
END
```

Now measure some more parts. The watcher prints each notice's headline, and saves it in plant/notices.

```sh
measure() {  # serial, time, bore
  printf '{"line": "A", "serial": %s, "measured_at": "2024-12-01T%s:00+09:00", "values": {"bore": %s}}' \
    "$@" > "plant/inbox/A-$1.json"
  sleep 1
}
measure 1050 10:00 25.08      # Hold 1 (line A, bore) issued: 1001 and every later part
measure 1100 11:00 25.01      # Hold 1 (line A, bore) revised: 1001 to 1099
rm plant/inbox/A-1050.json
holdwatch holds plant         # Hold 1 is still there, at revision 2.
holdwatch check plant A 1020  # Part 1020 of line A is HELD.

measure 1150 12:00 25.09      # Hold 2 (line A, bore) issued: 1101 and every later part
measure 1150 12:30 25.02      # Hold 2 (line A, bore) withdrawn
holdwatch check plant A 1150  # It's not held, and both readings are on record.
cat plant/notices/*
kill $!
```

## Commands
| Command | What it does |
|-|-|
| `watch PLANT` | It issues notices as files arrive. SIGHUP reloads the rules, and SIGTERM or Ctrl-C stops it. |
| `scan PLANT` | It reads the inbox once, and issues notices. It exits with 1 if a file needs attention. |
| `holds PLANT` | It lists the holds that still hold a part. `--all` adds those that are closed out. |
| `check PLANT LINE SERIAL` | It shows a part's holds, decisions and readings. It exits with 1 if the part isn't cleared. |
| `accept PLANT HOLD FIRST LAST --revision N --by NAME --why TEXT` | It accepts the parts in that range that the hold still holds, for the hold's feature. |
| `scrap`, with the same arguments | It scraps the parts in that range, for good and for every feature. |
| `revoke PLANT DECISION --by NAME --why TEXT` | It takes back a whole acceptance, so that its parts are held again. |

Any failure exits with 2. That includes a watcher that can't save, so have your service manager
restart it. `holds` answers from the record, so it's only as fresh as the watcher is.

The watcher reads a file as soon as inotify says that it's been closed or moved in. It also sweeps
the inbox every 10 seconds (`--sweep 1m` changes that), to find files on a network disk.

## The plant's folder
**rules.json** gives a `min`, a `max` and `drift_samples` for each feature of each line. A value on a
limit is in range. Drift is that many samples in a row, each strictly above the one before or each
strictly below, and every sample of such a run is bad. Rules come into force at a `scan`, or when the
watcher starts or gets SIGHUP. They apply to old samples too, so they can hold or release parts that
were made long ago.

**inbox/** has one UTF-8 JSON file for each measurement, at any depth. It's only ever read, and it may be
a link or a mount. A symbolic link inside it is reported, and isn't followed.
- A file's `line` and `serial` say which part it's about, and its name doesn't. Serial numbers give the
  production order, so they have to rise on each line and never start again.
- `measured_at` is a time with its offset from UTC, and says which of a part's readings is the latest.
- `values` has a number for each feature that was measured. The names of lines and features have to
  match rules.json exactly, so a full-width Ａ isn't A.
- A value that isn't a number, such as null or "ERR", is *unusable*. It's reported and gives no reading,
  and the file's other values count as usual. A file that isn't a measurement, such as one that's cut
  short, is *refused whole*.
- A file or a folder is ignored if its name starts with `.`, or ends in `~`, `.tmp` or `.part`.

**notices/** has a numbered text file for each notice, in local time. You may rename them, take them
away, or keep other files among them.

**status/** has two files, which each sweep puts back if they've been deleted. problems.txt lists the
inbox's files that can't be read, have an unusable value or no rule, or are dated in the future, and it's
absent if there are none. latest-notice.txt has the latest notice's number, which shows up an older record
even if the notices have been taken away. Don't restore it from a backup.

**record/** has every reading, set of rules, decision, revocation and notice, so back it up. Only the
watcher's user can read it, so run every command as that user. Even root may not decide or revoke on
another user's record.

## Checking a part
`check` reads rules.json and the whole inbox as well as the record. It writes nothing, and works with or
without a watcher. It doesn't clear a part, and says why, in any of these cases:
- The part is scrapped, or a hold still holds it.
- It has a reading with no rule, or its line has no rules.
- Its line's rules in rules.json differ from those in force, or rules.json is missing or unusable.
  Layout, order and the spelling of a `min` or a `max` make no difference.
- The inbox has a usable reading of its line that isn't on record yet.
- A file in the inbox has an unusable value for that part, even if the part has been measured again.
  Replace the file, or remove it once it has been read.
- A file in the inbox is refused whole or can't be read, and its name ends in .json, in any letter case.
  It could be about any part, so this stops every line until the file is mended or taken out.
- The inbox or a folder in it can't be listed, or the disk fails while they're read.

## Closing out a hold
"Try it" left hold 1 on 1001 to 1099, at revision 2. Say that the inspectors sort its parts, and find
that only 1050 is bad.

```sh
holdwatch scrap  plant 1 1050 1050 --revision 2 --by 品質保証 --why "bore is oversize"
holdwatch accept plant 1 1001 1099 --revision 2 --by 品質保証 --why "sorted by gauge"
holdwatch check plant A 1020  # It's not held, and decision 2 is shown.
holdwatch check plant A 1050  # Part 1050 of line A is SCRAPPED.
holdwatch holds plant         # No holds are in force.
holdwatch holds plant --all   # Hold 1, with what's accepted, scrapped and still held.
```

Each decision prints its notice, and exits with 0 once it's on record and in notices/. Yours will have
another date.

```text
Decision 2 (line A, bore) accepted: 1001 to 1049, 1051 to 1099

Notice:               6, decision 2
Date:                 2024-12-01 13:00:00 JST
Parts:                1001 to 1049, 1051 to 1099
By:                   品質保証
Why:                  sorted by gauge
Release:              1001 to 1049, 1051 to 1099
```

Release only what `Release` names, since another feature may still hold an accepted part. Where a
hold's notice has `Still held`, hold those parts, and not all that `Hold` or `Added` names.

If any accepted part turns out to be out of range on that feature, through a new file or new limits,
the whole acceptance is suspended, and a notice says what to `Hold again`. It's restored once no such
reading counts. Scrapping that part doesn't restore it, but the rest may be accepted anew.

A decision is refused, with exit code 2 and the reason, in any of these cases:
- The hold isn't in force, or N isn't its current revision.
- The range is backwards, leaves the hold, goes past the line's highest measured serial, or has no
  part to take.
- NAME or TEXT isn't one line of printable text, or you aren't the record's user.
- For `accept`, the feature has no rule, or a part that it would take is out of range on that feature.
- For `accept`, the inbox or rules.json stops `check` from clearing a part that it would take, as an
  unusable value of any feature does.

`accept` does take a part whose reading of another feature has no rule, such as one with a mistyped name.
Its notice can release that part, but `check` still refuses to clear it.

With a watcher running, the command hands the decision to it, which takes up to a second. `accept`
reads the whole inbox as `check` does, and the watcher reads no new file meanwhile. After a crash or
any failure other than a refusal, the decision may be on record. `check` shows whether it is.

## Taking back an acceptance
Say that decision 2 above was a mistake, and only 1001 to 1009 had been sorted.

```sh
holdwatch revoke plant 2 --by 検査課 --why "wrong range"
holdwatch check plant A 1020  # It's HELD, and decision 2 is shown with who revoked it, when and why.
holdwatch accept plant 1 1001 1009 --revision 2 --by 品質保証 --why "sorted by gauge"
```

`revoke` prints its notice, and exits with 0 once it's on record and in notices/. Fetch back the parts
that `Hold again` names.

```text
Decision 2 (line A, bore) revoked: 1001 to 1049, 1051 to 1099

Notice:               7, decision 2
Date:                 2024-12-01 13:10:00 JST
Parts:                1001 to 1049, 1051 to 1099
By:                   検査課
Why:                  wrong range
Hold again:           1001 to 1049, 1051 to 1099
```

The whole decision is revoked, even if it's suspended or its hold has ended, so `Hold again` may be
"nothing". The decision stays on record, and never counts again.

Like `accept`, the command works with or without a watcher, and after a crash `check` shows whether it
took effect. It doesn't look at the inbox or the rules.

A revocation is refused, with exit code 2 and the reason, in any of these cases:
- The decision doesn't exist, or is already revoked.
- The decision scrapped its parts, which is permanent.
- NAME or TEXT isn't one line of printable text, or you aren't the record's user.

## Limits
Many of these can let a failed part ship with no warning, so a plant has to see to them itself.

**Machines and their files**
- The machines' clocks have to be right. A failing remeasurement from a slow clock looks like a late
  file, so the earlier pass still counts. An earlier pass that arrives late, from a clock that's fast,
  looks like a remeasurement and can clear a failure. A fast clock's failure can also keep a part held
  after it has passed, until it's measured once more.
- A file mustn't be replaced or deleted before it's read, as it may be while the watcher is stopped.
  Its readings are lost with no word, and `check` can't know of them. Give each measurement a new name.
- A machine has to close its file after each measurement. The watcher waits for a file that's open, so
  a measurement that's overwritten before then is lost.
- Linux can't see the writer on a network disk or in another user's file. A machine that pauses halfway
  through overwriting a file there can put a mix of two measurements on record. Have it write NAME.tmp,
  and rename that once it's complete.
- A file that's refused whole or can't be read stops nothing unless its name ends in .json, even if it has
  a failing value. A bad A-1050.txt only brings a warning, once a scan or the watcher has seen it.
- A folder with an ignored name, such as bracket.part/, is passed over with no word, and so is all that's
  in it.

**Readings, rules and decisions**
- A reading under a mistyped serial number can't be taken back. Correcting the file leaves it on the wrong
  part, where it counts until that part is measured.
- An acceptance also frees its parts from drift that's found later on its feature. Revoke it to hold them.
- `drift_samples` has to be written with no point or exponent, so 6.0 makes rules.json unusable.

**The record and the notices**
- A record that's cut short after its latest notice passes for an older backup. Either is used as long as
  it has every notice, and only gets back the later readings that are still in the inbox. So either can
  miss a drift, or believe a pass that was dated in the future when it was first read.
- If record/, notices/ and status/ are all restored from one backup, nothing shows that it's old.
- Each plant needs its own notices/. Two plants that share one overwrite each other's notices.

**Size and speed**
- A serial number has up to 18 digits, a value is within a billion of zero once it's rounded, and a file
  has up to 16 MiB. Anything larger is reported.
- The watcher needs two inotify watches for each folder in the inbox, or it falls back on sweeps. Linux
  sets that limit in fs.inotify.max_user_watches.
- The whole record is kept in memory. With 300,000 samples of five features on one line, that takes
  about 500 MB, a start takes 6 seconds, and a new file has its notice in 0.2 seconds. `check` and
  `accept` each take about as long as a `scan`.

## Upgrading
After upgrading, restart the watcher, or run `scan` if you have none, before you use `check` or `accept`.
A running watcher makes only its own build's checks on a decision, and a start issues any hold that an
earlier build missed.

A build from before `accept` never answers a decision, and can't read a record that has one. A build
from before `revoke` refuses a revocation, and can't read a record that has one.

## Restoring a backup
Stop the watcher, and put back record/ alone. If a notice has gone out since that backup, every
command exits with 2, because holds may be missing. It gives that notice's number, and names the file
that shows it. If there's no later backup:
1. Put every measurement file that you still have back in the inbox.
2. Move everything out of notices/ and keep it, and delete status/latest-notice.txt.
3. Run `scan`, and compare `holds` with the notices that went out. Hold by hand whatever is missing,
   and measure it again. Notices and holds after the backup are numbered anew, so tell their readers.
4. Repeat, in order, each decision and revocation that came after the backup. Until then, an acceptance
   that was revoked since the backup counts, and `check` clears its parts.

## What's proved
The proofs are about the readings, holds, decisions and notices in memory, in every run that doesn't
panic. They leave out three things.
- Getting each file from the inbox to the proved code is only tested. So are saving, printing, exit
  codes, and the checks on NAME, TEXT and the user.
- A file that's refused whole, such as one that's cut short, gives no reading. Even if it has a failing
  value, it holds nothing. Finding the .json files that are refused or can't be read is only tested.
- "Rules" are those in force, except where rules.json is named. Reading that file is only tested.

**Readings**
- Each of a file's values either gives a reading or is listed as unusable, whatever its other values
  are. Which values are usable, and how they're rounded, is only tested.
- Every reading goes on record, with the time that it was read, unless the part already has that value
  with that time. No reading is ever dropped.
- Each measured part counts once, in serial order. If none of its readings is dated after it was
  read, the latest counts, whichever arrived first.
- Only a pass with a later date clears a failure, and never one that was on record before the failure
  was measured and read.
- A date more than five minutes after the file was read isn't believed. Such a pass clears no failure.
  Such a failure is dated when it was read, so a pass that its machine dated earlier can clear it.

**Holds**
- A sample is good exactly when it's in range, and isn't one of `drift_samples` samples in a row that
  keep rising or keep falling.
- For each feature that has a rule, a hold covers a part exactly when no good sample separates it from
  a bad one, even if the part is yet to be made. That stays true whatever files arrive and however the
  rules change. Each start of `watch` or `scan` also makes it true of the features measured in an older
  version's record. One feature's holds never overlap.
- So while a feature has a rule, a hold covers each part whose failure no pass has cleared, and the
  unmeasured parts on both sides. Only an acceptance for that feature can free those neighbors to ship.
- Deleting a rule changes none of its holds or acceptances. With no file to read and the same rules,
  nothing changes.

**Decisions**
- `accept` and `scrap` are refused exactly for the reasons under "Closing out a hold", and then change
  nothing. Otherwise `accept` takes just the parts in the range that the hold still holds, and `scrap`
  just those that aren't yet scrapped. Neither changes a hold, a reading or another decision.
- `accept` takes no part that the inbox or rules.json stops `check` from clearing. It does take one
  whose reading of another feature has no rule in force.
- Files and rules never change a decision's parts, or undo a scrapping.
- Until it's revoked, and while its feature has a rule, an acceptance is suspended exactly when the
  reading that counts for one of its parts is out of range. So a part that's out of range is scrapped
  or still held, whatever has been decided.
- `revoke` is refused exactly when its decision doesn't exist, is a scrapping or is already revoked,
  and then changes nothing. Otherwise it records who revoked the decision, when and why. It takes no
  decision number, changes no hold, reading or other decision, and frees no part. Its `Hold again` has
  exactly those of the decision's parts that are then held.
- Once a decision is revoked, the same parts count as accepted and as scrapped as if it weren't on
  record. No file, rule or later decision brings it back.

**Notices, `check` and restarts**
- Every change to a hold or a decision has a notice.
- When a notice is issued, no part that it releases is scrapped or still held. `check` may have another
  reason not to clear such a part, such as an unusable value.
- `check` clears a part exactly when none of the reasons under "Checking a part" applies. If it clears one,
  then reading in the files and the rules that it found would change no hold or decision on that line.
- A restart gives the same readings, rules, holds and decisions, provided that the record reads back
  as it was saved.

## What's only tested
No proof covers the following, but tests do.
- The order in which files arrive doesn't change the holds. Generated cases compare that, the ranking of
  ties and wrong clocks, and the holds themselves with a slow model. They have files of several
  features, decisions, revocations and rules that change.
- A notice releases all that it can, so someone who obeys the notices' text holds just the parts that
  are still held.
- Files, rules and renamed notices are read correctly, and a memo in notices/ stops nothing.
- Holds get the right numbers and reasons, and all that's printed is right, with ranges in order and
  joined up.
- Accepting, suspending, restoring and revoking stay quick around 5,000 scrapped parts. Each takes
  under 0.1 seconds in slow/large_lot.py, which has to be run by hand.
- A deleted or damaged file, or an unusable value, brings no reading, and so releases nothing.
- A file that's being overwritten isn't read halfway, and sweeps put back status/.
- Entries read back as they were saved. The record and the notices survive kills, power cuts and a
  failing disk, in simulation.
- After any of those, a decision or a revocation is on record once or not at all, and always if it
  exited with 0, with or without a watcher. Several at the same time each get their own answer.
- inotify, open files, links, locks and signals work on a real kernel. No network disk has been tried.

`stet prove --thorough` runs the proofs, and `stet test --thorough --scripts` runs the tests.

## What's checked as it runs
- Each time that the record is read, it's checked for damage, and against the latest notice in
  notices/ and status/. "Limits" says what those checks miss.
- Before a feature's holds are revised, they're checked not to overlap.
