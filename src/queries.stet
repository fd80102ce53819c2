// Answers questions about the record, and about what has yet to reach it.
import printf
import zone { Zone }
import ./doubts { doubts_about, is_beyond_doubt }
import ./inbox { Survey }
import ./ledger { Ledger }
import ./measurement { Serial }
import ./readings
import ./rules { RulesFile, Subject }
import ./spans { Span }
import ./wording

pub fn list_holds(known: Ledger, includes_closed_out: Bool) -> Text {
  var in_force = known.holds.list()
  in_force.retain(hold => includes_closed_out or not hold.still_held(known.decisions).is_empty())
  if in_force.is_empty() { return "No holds are in force.\n" }
  in_force.map(hold => wording.hold_text(hold, known.decisions)).join("\n")
}

pub fn is_known_line(known: Ledger, surveyed: Survey, on_file: RulesFile, line: Str) -> Bool {
  known.rules.lines.any((name, _) => name == line)
    or (on_file is :usable(written) and written.lines.any((name, _) => name == line))
    or known.history.measured_subjects().any(subject => subject.line == line)
    or surveyed.arrivals.any(arrival => arrival.measurement.line == line)
    or surveyed.unusable.any(((_, unusable)) => unusable.line == line)
}

pub data PartReport { is_cleared: Bool, text: Text }

// Gives the holds that still hold a part, and every decision and reading that it has had.
pub fn report_part(
  known: Ledger,
  surveyed: Survey,
  on_file: RulesFile,
  line: Str,
  serial: Serial,
  local: Zone,
) -> PartReport {
  // A part is free to ship just when it isn't scrapped and nothing still holds it, and that isn't
  // for want of a rule or a reading.
  claim result.is_cleared
    == (known.holds.is_free(line, serial, known.decisions)
      and has_rules_for(known, line, serial)
      and is_beyond_doubt(known, surveyed, on_file, line, serial))

  holding =
    known.holds.covering(line, serial).filter(hold => hold.still_holds(serial, known.decisions))
  is_held = not holding.is_empty()
  prove is_held == known.holds.is_still_held(line, serial, known.decisions)
  is_scrapped = known.decisions.is_scrapped(line, serial)
  state = if is_scrapped { "SCRAPPED" } else if is_held { "HELD" } else { "not held" }
  var text = "Part {serial} of line {line} is {state}.\n"
  var reasons = doubts_about(known, surveyed, on_file, line, [Span { first: serial, last: serial }])
  if missing_rule(known, line, serial) is some(reason) { reasons.insert(0, reason) }
  for reason in reasons {
    text += "It can't be cleared, since {printf.replace_control_chars(reason)}.\n"
  }

  for hold in holding { text += "\n{wording.hold_text(hold, known.decisions)}" }
  for decision in known.decisions.on_part(line, serial) {
    text += "\n{wording.decision_text(decision, local)}"
  }

  for subject in known.history.measured_subjects() {
    if subject.line == line { text += readings_text(known, subject, serial, local) }
  }

  PartReport { is_cleared: not is_scrapped and not is_held and reasons.is_empty(), text }
}

// Whether a line has rules, and one for each of this part's readings.
spec fn has_rules_for(known: Ledger, line: Str, serial: Serial) -> Bool {
  (any name, features in known.rules.lines { name == line and not features.is_empty() })
    and every subject: Subject {
      if subject.line == line and known.rules.get(subject) is none {
        known.history.of_part(subject, serial).is_empty()
      }
    }
}

fn missing_rule(known: Ledger, line: Str, serial: Serial) -> Text? {
  claim (result is none) == has_rules_for(known, line, serial)

  if not known.rules.lines.any((name, features) => name == line and not features.is_empty()) {
    return "line {line} has no rules"
  }

  measured = known.history.measured_subjects()
  unjudged = try measured.first_where(subject => {
    subject.line == line
      and known.rules.get(subject) is none
      and not known.history.of_part(subject, serial).is_empty()
  })

  "line {line} has no rule for {unjudged.feature}"
}

fn readings_text(known: Ledger, subject: Subject, serial: Serial, local: Zone) -> Text {
  all = known.history.of_part(subject, serial)
  if all.is_empty() { return "" }
  counted = known.rules.get(subject).map(rule => readings.find_counted(all, rule))

  var text = "\nReadings of {subject.feature}, as they arrived:\n"
  for at, reading in all {
    standing = if counted is none {
      "no rule"
    } else if counted == at {
      "counts"
    } else {
      "superseded"
    }

    warning = if reading.is_misdated() { " by a wrong clock" } else { "" }
    text += "  {wording.value_text(reading.value)} ({standing}), "
    text += "measured {wording.time_text(reading.measured_at, local)}{warning}, "
    text += "from {printf.replace_control_chars(reading.file)}\n"
  }

  text
}
