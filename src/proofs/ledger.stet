// Lemmas for the ledger's claims.
part of ledger

proof fn stays_right(now: Ledger, was: Ledger, subject: Subject) {
  require was.is_right_about(subject), now.holds.is_unchanged_for(subject, was.holds)
  require now.rules.get(subject) is none or now.rules.get(subject) == was.rules.get(subject)
  require every part: Serial {
    had = was.history.of_part(subject, part)
    has = now.history.of_part(subject, part)
    if now.rules.get(subject) is none { had.is_empty() or not has.is_empty() } else { has == had }
  }

  claim now.is_right_about(subject)

  prove every serial: Serial {
    now.holds.is_held_for(subject, serial) == was.holds.is_held_for(subject, serial)
  }

  if now.rules.get(subject) is some(rule) {
    prove every samples: List<Sample> {
      if was.history.has_samples(subject, rule, samples) {
        now.history.has_samples(subject, rule, samples)
      }
    }
  }
}

proof fn is_right_while_unmeasured(now: Ledger, was: Ledger, subject: Subject) {
  require was.is_right_about(subject), now.holds.is_unchanged_for(subject, was.holds)
  require not was.history.has_measured(subject), not now.history.has_measured(subject)

  claim now.is_right_about(subject)

  prove every serial: Serial {
    now.holds.is_held_for(subject, serial) == was.holds.is_held_for(subject, serial)
  }

  if now.rules.get(subject) is some(rule) { prove now.history.has_samples(subject, rule, []) }
}

proof fn is_right_once_judged(now: Ledger, subject: Subject, rule: Rule) {
  require now.rules.get(subject) == rule, now.holds.has_no_overlap(subject)
  require is_judged(now.holds, now.history, subject, rule)

  claim now.is_right_about(subject)
}

proof fn is_judged_by(holds: Holds, history: History, found: Evidence, rule: Rule) {
  require is_evidence(found, history, rule), holds.agrees_with(found)

  claim is_judged(holds, history, found.subject, rule)

  prove every serial: Serial {
    holds.is_held_for(found.subject, serial)
      == found.suspicions.any(each => each.span.covers(serial))
  }
}
