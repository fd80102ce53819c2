// Answers questions about the record, and about what has yet to reach it.
import printf
import zone { Zone }
import ./inbox { Survey }
import ./ledger { Ledger }
import ./measurement { Serial }
import ./readings
import ./rules { RulesFile, Subject }
import ./spans { Span }
import ./wording

pub fn list_holds(known: Ledger, includes_closed_out: Bool) -> Text {
  var in_force = known.holds.list()
  in_force.retain(hold => includes_closed_out or not hold.still_held(known.decisions).is_empty())
  if in_force.is_empty() { return "No holds are in force.\n" }
  in_force.map(hold => wording.hold_text(hold, known.decisions)).join("\n")
}

pub fn is_known_line(known: Ledger, surveyed: Survey, on_file: RulesFile, line: Str) -> Bool {
  known.rules.lines.any((name, _) => name == line)
    or (on_file is :usable(written) and written.lines.any((name, _) => name == line))
    or known.history.measured_subjects().any(subject => subject.line == line)
    or surveyed.arrivals.any(arrival => arrival.measurement.line == line)
    or surveyed.unusable.any(((_, unusable)) => unusable.line == line)
}

// Whether nothing outside the record puts a part in doubt. Both `check` and `accept` need this.
pub spec fn is_beyond_doubt(
  known: Ledger,
  surveyed: Survey,
  on_file: RulesFile,
  line: Str,
  serial: Serial,
) -> Bool {
  on_file is :usable(written)
    and written.lines.get(line) == known.rules.lines.get(line)
    and surveyed.unseen.is_empty()
    and surveyed.bad_json_files.is_empty()
    and known.is_up_to_date(line, surveyed.arrivals)
    and every (_, unusable) in surveyed.unusable {
      unusable.line != line or unusable.serial != serial
    }
}

// Says what, outside the record, puts any of these parts of a line in doubt.
pub fn doubts_about(
  known: Ledger,
  surveyed: Survey,
  on_file: RulesFile,
  line: Str,
  parts: [Span],
) -> List<Text> {
  claim if any serial: Serial { spans.is_covered(parts, serial) } {
    result.is_empty() == every serial: Serial {
      if spans.is_covered(parts, serial) { is_beyond_doubt(known, surveyed, on_file, line, serial) }
    }
  }

  reasons = [
    changed_rules(known, on_file, line),
    unseen_name(surveyed),
    bad_json_file(surveyed),
    unread_file(known, surveyed, line),
    unusable_value(surveyed, line, parts),
  ]
  reasons.filter_map(reason => reason)
}

pub data PartReport { is_cleared: Bool, text: Text }

// Gives the holds that still hold a part, and every decision and reading that it has had.
pub fn report_part(
  known: Ledger,
  surveyed: Survey,
  on_file: RulesFile,
  line: Str,
  serial: Serial,
  local: Zone,
) -> PartReport {
  // A part is free to ship just when it isn't scrapped and nothing still holds it, and that isn't
  // for want of a rule or a reading.
  claim result.is_cleared
    == (known.holds.is_free(line, serial, known.decisions)
      and has_rules_for(known, line, serial)
      and is_beyond_doubt(known, surveyed, on_file, line, serial))

  holding =
    known.holds.covering(line, serial).filter(hold => hold.still_holds(serial, known.decisions))
  is_held = not holding.is_empty()
  prove is_held == known.holds.is_still_held(line, serial, known.decisions)
  is_scrapped = known.decisions.is_scrapped(line, serial)
  state = if is_scrapped { "SCRAPPED" } else if is_held { "HELD" } else { "not held" }
  var text = "Part {serial} of line {line} is {state}.\n"
  var doubts = doubts_about(known, surveyed, on_file, line, [Span { first: serial, last: serial }])
  if missing_rule(known, line, serial) is some(reason) { doubts.insert(0, reason) }
  for reason in doubts {
    text += "It can't be cleared, since {printf.replace_control_chars(reason)}.\n"
  }

  for hold in holding { text += "\n{wording.hold_text(hold, known.decisions)}" }
  for decision in known.decisions.on_part(line, serial) {
    text += "\n{wording.decision_text(decision, local)}"
  }

  for subject in known.history.measured_subjects() {
    if subject.line == line { text += readings_text(known, subject, serial, local) }
  }

  PartReport { is_cleared: not is_scrapped and not is_held and doubts.is_empty(), text }
}

// Whether a line has rules, and one for each of this part's readings.
spec fn has_rules_for(known: Ledger, line: Str, serial: Serial) -> Bool {
  (any name, features in known.rules.lines { name == line and not features.is_empty() })
    and every subject: Subject {
      if subject.line == line and known.rules.get(subject) is none {
        known.history.of_part(subject, serial).is_empty()
      }
    }
}

fn missing_rule(known: Ledger, line: Str, serial: Serial) -> Text? {
  claim (result is none) == has_rules_for(known, line, serial)

  if not known.rules.lines.any((name, features) => name == line and not features.is_empty()) {
    return "line {line} has no rules"
  }

  measured = known.history.measured_subjects()
  unjudged = try measured.first_where(subject => {
    subject.line == line
      and known.rules.get(subject) is none
      and not known.history.of_part(subject, serial).is_empty()
  })

  "line {line} has no rule for {unjudged.feature}"
}

fn changed_rules(known: Ledger, on_file: RulesFile, line: Str) -> Text? {
  remedy = "run scan or send the watcher SIGHUP"
  match on_file {
    :usable(written) if written.lines.get(line) == known.rules.lines.get(line) => none
    :usable(_) => "line {line}'s rules in rules.json differ from those in force. "
      + "To bring them into force, {remedy}"
    :unusable(reason) => "rules.json can't be used: {reason}. Mend it, and then {remedy}"
  }
}

fn unseen_name(surveyed: Survey) -> Text? {
  unseen = try surveyed.unseen.first()
  place = if unseen.name == "" { "the inbox" } else { "inbox/{unseen.name}" }
  "{place} can't be read: {unseen.reason}"
}

fn bad_json_file(surveyed: Survey) -> Text? {
  (file, complaint) = try surveyed.bad_json_files.first()
  "inbox/{file} {complaint}"
}

fn unread_file(known: Ledger, surveyed: Survey, line: Str) -> Text? {
  unread = try surveyed.arrivals.first_where(arrival => {
    arrival.measurement.line == line and not known.has_on_record(arrival.measurement)
  })

  "inbox/{unread.file} has a reading that isn't on record yet"
}

fn unusable_value(surveyed: Survey, line: Str, parts: [Span]) -> Text? {
  (file, unusable) = try surveyed.unusable.first_where(((_, each)) => {
    each.line == line and parts.any(span => span.covers(each.serial))
  })

  "inbox/{file} {unusable.complaint()}"
}

fn readings_text(known: Ledger, subject: Subject, serial: Serial, local: Zone) -> Text {
  all = known.history.of_part(subject, serial)
  if all.is_empty() { return "" }
  counted = known.rules.get(subject).map(rule => readings.find_counted(all, rule))

  var text = "\nReadings of {subject.feature}, as they arrived:\n"
  for at, reading in all {
    standing = if counted is none {
      "no rule"
    } else if counted == at {
      "counts"
    } else {
      "superseded"
    }

    warning = if reading.is_misdated() { " by a wrong clock" } else { "" }
    text += "  {wording.value_text(reading.value)} ({standing}), "
    text += "measured {wording.time_text(reading.measured_at, local)}{warning}, "
    text += "from {printf.replace_control_chars(reading.file)}\n"
  }

  text
}
