# Notes

## Open questions for the owner
SPEC.md leaves these open. Each says what the program does until you decide.

- **What do the machines write?** We assume UTF-8 JSON, as README.md shows. Half of a JSON file is
  never valid, so a cut-off `25.09` can't be read as a passing `25.0`. Keep that in any other format.
- **Is the serial number the production sequence?** We assume that it's a whole number that rises
  on each line and never starts again.
- **What is steady drift?** A set number of samples in a row, each strictly above the one before,
  or each strictly below. An equal value ends the run. Every sample of the run is suspect, including
  its first.
- **How does a hold end if its parts are scrapped or sorted by hand?** It doesn't. Only
  measurements and changed rules revise a hold, and there's no command to release one.
- **Do new limits apply to old samples?** Yes, so a change of rules can issue and release holds on
  parts that were made long ago.

## Rules that must always hold
1. Every part between the good samples on either side of a bad one is held, and no other part is.
2. A hold with no later good sample stays open, and covers parts that haven't been made yet.
3. Trends follow production order. The order in which files arrive doesn't change what is held.
4. A remeasured part counts once, by its latest reading, and its earlier readings stay on record.
5. Deleting or damaging a file never releases a hold.
6. No notice tells us to release a part that any hold still covers.
7. A crash or a power cut loses no reading that was recorded, and no notice.
