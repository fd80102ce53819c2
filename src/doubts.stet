// A doubt is something in the inbox or in rules.json that the record doesn't account for. `check`
// clears no part that's in doubt, and `accept` takes none.
import ./inbox { Survey }
import ./ledger { Ledger }
import ./measurement { Serial }
import ./rules { RulesFile }
import ./spans { Span }

// Whether nothing outside the record puts a part in doubt.
pub spec fn is_beyond_doubt(
  known: Ledger,
  surveyed: Survey,
  on_file: RulesFile,
  line: Str,
  serial: Serial,
) -> Bool {
  on_file is :usable(written)
    and written.lines.get(line) == known.rules.lines.get(line)
    and surveyed.unseen.is_empty()
    and surveyed.bad_json_files.is_empty()
    and known.is_up_to_date(line, surveyed.arrivals)
    and every (_, unusable) in surveyed.unusable {
      unusable.line != line or unusable.serial != serial
    }
}

// Says what, outside the record, puts any of these parts of a line in doubt.
pub fn doubts_about(
  known: Ledger,
  surveyed: Survey,
  on_file: RulesFile,
  line: Str,
  parts: [Span],
) -> List<Text> {
  claim if any serial: Serial { spans.is_covered(parts, serial) } {
    result.is_empty() == every serial: Serial {
      if spans.is_covered(parts, serial) { is_beyond_doubt(known, surveyed, on_file, line, serial) }
    }
  }

  reasons = [
    changed_rules(known, on_file, line),
    unseen_name(surveyed),
    bad_json_file(surveyed),
    unread_file(known, surveyed, line),
    unusable_value(surveyed, line, parts),
  ]
  reasons.filter_map(reason => reason)
}

fn changed_rules(known: Ledger, on_file: RulesFile, line: Str) -> Text? {
  remedy = "run scan or send the watcher SIGHUP"
  match on_file {
    :usable(written) if written.lines.get(line) == known.rules.lines.get(line) => none
    :usable(_) => "line {line}'s rules in rules.json differ from those in force. "
      + "To bring them into force, {remedy}"
    :unusable(reason) => "rules.json can't be used: {reason}. Mend it, and then {remedy}"
  }
}

fn unseen_name(surveyed: Survey) -> Text? {
  unseen = try surveyed.unseen.first()
  place = if unseen.name == "" { "the inbox" } else { "inbox/{unseen.name}" }
  "{place} can't be read: {unseen.reason}"
}

fn bad_json_file(surveyed: Survey) -> Text? {
  (file, complaint) = try surveyed.bad_json_files.first()
  "inbox/{file} {complaint}"
}

fn unread_file(known: Ledger, surveyed: Survey, line: Str) -> Text? {
  unread = try surveyed.arrivals.first_where(arrival => {
    arrival.measurement.line == line and not known.has_on_record(arrival.measurement)
  })

  "inbox/{unread.file} has a reading that isn't on record yet"
}

fn unusable_value(surveyed: Survey, line: Str, parts: [Span]) -> Text? {
  (file, unusable) = try surveyed.unusable.first_where(((_, each)) => {
    each.line == line and parts.any(span => span.covers(each.serial))
  })

  "inbox/{file} {unusable.complaint()}"
}
