// Lemmas for the ledger's claims.
part of ledger

proof fn stays_right(now: Ledger, was: Ledger, subject: Subject) {
  require was.is_right_about(subject), now.holds.is_unchanged_for(subject, was.holds)
  require now.rules.get(subject) is none or now.rules.get(subject) == was.rules.get(subject)
  require every part: Serial {
    had = was.history.of_part(subject, part)
    has = now.history.of_part(subject, part)
    if now.rules.get(subject) is none { had.is_empty() or not has.is_empty() } else { has == had }
  }

  claim now.is_right_about(subject)

  prove every serial: Serial {
    now.holds.is_held_for(subject, serial) == was.holds.is_held_for(subject, serial)
  }

  if now.rules.get(subject) is some(rule) {
    prove every samples: List<Sample> {
      if was.history.has_samples(subject, rule, samples) {
        now.history.has_samples(subject, rule, samples)
      }
    }
  }
}

proof fn is_right_while_unmeasured(now: Ledger, was: Ledger, subject: Subject) {
  require was.is_right_about(subject), now.holds.is_unchanged_for(subject, was.holds)
  require not was.history.has_measured(subject), not now.history.has_measured(subject)

  claim now.is_right_about(subject)

  if now.rules.get(subject) is some(rule) { prove now.history.has_samples(subject, rule, []) }
}

proof fn is_right_once_judged(now: Ledger, subject: Subject, rule: Rule) {
  require now.rules.get(subject) == rule, now.holds.has_no_overlap(subject)
  require is_judged(now.holds, now.history, subject, rule)

  claim now.is_right_about(subject)
}

proof fn is_judged_by(holds: Holds, history: History, found: Evidence, rule: Rule) {
  require is_evidence(found, history, rule), holds.agrees_with(found)

  claim is_judged(holds, history, found.subject, rule)
}

proof fn is_reviewed_by(decisions: Decisions, history: History, found: Evidence, rule: Rule) {
  require decisions.agrees_with(found.subject, found.failures)
  require every serial: Serial {
    found.failures.has(serial) == history.is_out_of_range(found.subject, rule, serial)
  }

  claim is_reviewed(decisions, history, found.subject, rule)
}

// A part has failed, and each of its passes can't be believed or came no later than the failure. A
// pass's own time can show that, and so can its having been on record already.
spec fn has_standing_failure(readings: [Reading], rule: Rule) -> Bool {
  any at, failure in readings {
    (failure.value < rule.min or failure.value > rule.max) and every i, other in readings {
      if rule.min <= other.value <= rule.max {
        other.measured_at - other.received_at > 5m
          or (other.measured_at <= failure.measured_at and other.measured_at <= failure.received_at)
          or (other.measured_at <= failure.measured_at and other.received_at == failure.received_at)
          or (i < at and other.measured_at <= failure.measured_at)
          or (i < at and other.received_at < min(failure.measured_at, failure.received_at))
      }
    }
  }
}

// The harm that matters most. A hold covers a failed part, and any part that was made between it
// and the next sample on either side, or after it if there's no later sample. Only an acceptance
// for that feature can free one of them to ship.
pub proof fn a_failure_holds_its_unmeasured_neighbors(
  known: Ledger,
  subject: Subject,
  rule: Rule,
  failed: Serial,
  part: Serial,
) {
  require known.is_right_about(subject), known.rules.get(subject) == rule
  require has_standing_failure(known.history.of_part(subject, failed), rule)
  require every other: Serial {
    if other != failed and min(failed, part) <= other <= max(failed, part) {
      known.history.of_part(subject, other).is_empty()
    }
  }

  claim not known.holds.covering(subject.line, part).is_empty()
  claim known.decisions.is_accepted(subject, part)
    or not known.holds.is_free(subject.line, part, known.decisions)

  prove every samples: List<Sample> {
    if known.history.has_samples(subject, rule, samples) {
      assessment.is_suspect(samples, rule, part)
    }
  } by {
    prove samples.any(sample => sample.serial == failed)
    prove every sample in samples {
      if min(failed, part) <= sample.serial <= max(failed, part) {
        sample.serial == failed and not rule.allows(sample.value)
      }
    }
  }

  prove known.holds.is_held_for(subject, part)
}

// Rule 6. Whatever has been decided, a part that's out of range isn't free, and only a free part
// is ever released or cleared.
pub proof fn no_decision_frees_a_failed_part(
  known: Ledger,
  subject: Subject,
  rule: Rule,
  part: Serial,
) {
  require known.is_right_about(subject),
    known.has_reviewed(subject),
    known.rules.get(subject) == rule
  require known.history.is_out_of_range(subject, rule, part)

  claim not known.holds.is_free(subject.line, part, known.decisions)

  prove every samples: List<Sample> {
    if known.history.has_samples(subject, rule, samples) {
      assessment.is_suspect(samples, rule, part)
    }
  } by {
    prove samples.any(sample => sample.serial == part)
    prove every sample in samples { sample.serial != part or not rule.allows(sample.value) }
  }

  prove known.holds.is_held_for(subject, part)
  prove not known.decisions.is_accepted(subject, part)
}

// take_in, record_decision and apply all claim `follows`, so replaying each batch keeps up with the
// watcher that made it.
pub proof fn replay_keeps_up(
  live_before: Ledger,
  live: Ledger,
  replayed_before: Ledger,
  replayed: Ledger,
  batch: Batch,
) {
  require replayed_before.knows_the_same_as(live_before)
  require live.follows(live_before, batch), replayed.follows(replayed_before, batch)

  claim replayed.knows_the_same_as(live)
}

pub proof fn a_restart_keeps_the_holds_right(replayed: Ledger, live: Ledger, subject: Subject) {
  require replayed.knows_the_same_as(live), live.is_right_about(subject)

  claim replayed.is_right_about(subject)
  claim if live.has_reviewed(subject) { replayed.has_reviewed(subject) }

  stays_right(replayed, live, subject)
}
