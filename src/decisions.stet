// What inspectors have decided about held parts. A decision stays with its parts, whatever becomes
// of the hold that it was made under.
import ./holds { Evidence }
import ./measurement { Name, Serial }
import ./rules { Subject }
import ./spans { Span }

// Scrapping is permanent. An acceptance may be suspended and restored any number of times, until
// it's revoked, which is permanent too.
pub type Status = scrapped | accepted | suspended | restored | revoked(Revocation)

pub data Revocation { at: Moment, by: Name, why: Name }

pub data Decision {
  number: Int,
  status: Status,
  subject: Subject,  // its hold's, though scrapping counts for the whole line
  parts: List<Span>,
  at: Moment,
  by: Name,
  why: Name,
}

pub fn Decision.covers(self, serial: Int) -> Bool { @parts.any(span => span.covers(serial)) }

// Takes some parts in production order, and returns one that this decision covers, if there is one.
pub fn Decision.first_of(self, serials: [Serial]) -> Serial? {
  proved require serials.is_sorted()

  claim (result is none) == not serials.any(serial => @covers(serial))

  for span in @parts {
    next = serials.get(serials.partition_point(serial => serial < span.first)) else continue
    if span.covers(next) { return next }
  }

  none
}

// Whether these failures call for it to be suspended or restored.
fn Decision.is_stale(self, subject: Subject, failures: [Serial]) -> Bool {
  proved require failures.is_sorted()

  @subject == subject
    and @status is not :scrapped | :revoked(_)
    and (@status is :suspended) == (@first_of(failures) is none)
}

fn Decision.scraps_on(self, line: Str) -> Bool { @status is :scrapped and @subject.line == line }

fn Decision.accepts_for(self, subject: Subject) -> Bool {
  @status is :accepted | :restored and @subject == subject
}

// Whether a hold of this subject has to account for it, as it does even for a suspended acceptance.
fn Decision.bears_on(self, subject: Subject) -> Bool {
  @scraps_on(subject.line) or (@subject == subject and @status is not :revoked(_))
}

// Gives a decision's new status. Scrapping releases nothing.
pub data DecisionNotice {
  decision: Decision,
  released: List<Span> = [],
  held_again: List<Span> = [],  // by a suspension or a revocation
}

pub type Decisions { made: Map<Int, Decision>, pub readonly last_number: Int }
  claim every number, decision in @made { decision.number == number and number <= @last_number }

pub fn Decisions.new() -> Decisions { Decisions { made: Map(), last_number: 0 } }

pub fn Decisions.numbered(self, number: Int) -> Decision? { @made.get(number) }

// The decision with this number, given what it was before these changes.
pub spec fn outcome(was: Decision?, number: Int, changed: [Decision]) -> Decision? {
  last = changed.last() else return was
  if last.number == number { return last }
  outcome(was, number, changed[..changed.size - 1])
}

// Whether these decisions are all that has changed.
pub spec fn Decisions.follows(self, earlier: Decisions, changed: [Decision]) -> Bool {
  every number: Int {
    @numbered(number) == outcome(earlier.numbered(number), number, changed)
  }
}

// Adds a decision, or gives one its new status.
pub fn Decisions.apply(edit self, decision: Decision) {
  @last_number = max(@last_number, decision.number)
  @made[decision.number] = decision
}

pub spec fn Decisions.is_unchanged_for(self, subject: Subject, earlier: Decisions) -> Bool {
  every number: Int {
    @numbered(number) == earlier.numbered(number)
      or (@numbered(number)?.subject != subject and earlier.numbered(number)?.subject != subject)
  }
}

pub spec fn Decision.is_same_but_for_status(self, other: Decision) -> Bool {
  @number == other.number
    and @subject == other.subject
    and @parts == other.parts
    and @at == other.at
    and @by == other.by
    and @why == other.why
}

// Whether readings and rules can suspend or restore it.
pub spec fn Decision.is_under_review(self) -> Bool { @status is :accepted | :suspended | :restored }

// Whether all that has changed is that acceptances have been suspended or restored.
pub spec fn Decisions.keeps(self, earlier: Decisions) -> Bool {
  every number: Int {
    if earlier.numbered(number) is some(was) {
      @numbered(number) is some(now)
        and now.is_same_but_for_status(was)
        and (now.status == was.status or (was.is_under_review() and now.is_under_review()))
    } else {
      @numbered(number) is none
    }
  }
}

// Whether a subject's suspended acceptances are just those that have one of these parts.
pub spec fn Decisions.agrees_with(self, subject: Subject, failures: [Serial]) -> Bool {
  every number: Int {
    if @numbered(number) is some(each) and each.subject == subject and each.is_under_review() {
      (each.status is :suspended) == failures.any(serial => each.covers(serial))
    }
  }
}

// Reviews the acceptances of these subjects, and returns those whose status has changed.
pub fn Decisions.update(edit self, all_evidence: [Evidence]) -> List<Decision> {
  proved require all_evidence.all_distinct(evidence => evidence.subject)
  proved require every evidence in all_evidence { evidence.failures.is_sorted() }

  claim every evidence in all_evidence { @agrees_with(evidence.subject, evidence.failures) }
  claim every subject: Subject {
    all_evidence.any(evidence => evidence.subject == subject)
      or @is_unchanged_for(subject, old self)
  }

  claim @keeps(old self) and @follows(old self, result)

  var changed = List<Decision>()
  for evidence in all_evidence {
    invariant @keeps(old self) and @follows(old self, changed)

    changed.append(@review(evidence.subject, evidence.failures))
  }

  changed
}

// Suspends each of a subject's acceptances that has one of these parts, and restores the others.
fn Decisions.review(edit self, subject: Subject, failures: [Serial]) -> List<Decision> {
  proved require failures.is_sorted()

  claim @agrees_with(subject, failures) and @keeps(old self) and @follows(old self, result)
  claim every other: Subject { other == subject or @is_unchanged_for(other, old self) }

  stale =
    @made.filter_map((number, each) => if each.is_stale(subject, failures) { number } else { none })
  prove stale.all_distinct(number => number)
  prove every number: Int {
    stale.has(number) == (@numbered(number) is some(each) and each.is_stale(subject, failures))
  }

  var changed = List<Decision>()
  for at, next in stale {
    invariant @follows(old self, changed)
    invariant every i in 0..at {
      is_toggled(@numbered(stale[i]), (old self).numbered(stale[i]))
    }

    invariant every number: Int {
      (any i in 0..at { stale[i] == number }) or @numbered(number) == (old self).numbered(number)
    }

    changed.push(@toggle(next))
  }

  changed
}

spec fn is_toggled(after: Decision?, before: Decision?) -> Bool {
  after is some(now)
    and before is some(was)
    and now.is_same_but_for_status(was)
    and now.status == if was.status is :suspended { :restored } else { :suspended }
}

// Suspends an acceptance, or restores one that's suspended.
fn Decisions.toggle(edit self, number: Int) -> Decision {
  claim @numbered(number) == result and is_toggled(result, (old self).numbered(number))
  claim every other: Int {
    other == number or @numbered(other) == (old self).numbered(other)
  }

  edit decision = @made[number]
  decision.status = if decision.status is :suspended { :restored } else { :suspended }
  decision
}

// Returns them in the order that they were made.
pub fn Decisions.on_part(self, line: Str, serial: Serial) -> List<Decision> {
  @made.values().filter(decision => decision.subject.line == line and decision.covers(serial))
}

pub fn Decisions.is_scrapped(self, line: Str, serial: Int) -> Bool {
  any _, decision in @made {
    decision.status is :scrapped and decision.subject.line == line and decision.covers(serial)
  }
}

pub fn Decisions.is_accepted(self, subject: Subject, serial: Int) -> Bool {
  any _, decision in @made {
    decision.status is not :scrapped | :suspended | :revoked(_)
      and decision.subject == subject
      and decision.covers(serial)
  }
}

// Rule 14. Just the same parts are accepted and scrapped as if it had never been made.
pub proof fn a_revoked_decision_counts_for_nothing(
  kept: Decisions,
  unmade: Decisions,
  number: Int,
) {
  require kept.numbered(number) is some(decision) and decision.status is :revoked(_)
  require unmade.numbered(number) is none
  require every other: Int {
    other == number or kept.numbered(other) == unmade.numbered(other)
  }

  claim every subject: Subject {
    every serial: Serial {
      kept.is_accepted(subject, serial) == unmade.is_accepted(subject, serial)
        and kept.is_scrapped(subject.line, serial) == unmade.is_scrapped(subject.line, serial)
    }
  }
}

// Returns the parts of the chosen decisions that touch `near`.
fn Decisions.parts_near(self, near: Span, is_chosen: fn(Decision) -> Bool) -> List<Span> {
  claim every serial: Serial {
    if near.covers(serial) {
      spans.is_covered(result, serial)
        == any _, each in @made { is_chosen(each) and each.covers(serial) }
    }
  }

  var found = List<Span>()
  for _, decision in @made {
    if decision.parts.any(span => span.overlaps(near)) and is_chosen(decision) {
      found.extend(decision.parts)
    }
  }

  found
}

pub fn Decisions.scrapped_near(self, line: Str, near: Span) -> List<Span> {
  claim every serial: Serial {
    if near.covers(serial) {
      spans.is_covered(result, serial) == @is_scrapped(line, serial)
    }
  }

  @parts_near(near, decision => decision.scraps_on(line))
}

// Returns the parts that a hold of this subject doesn't hold, even if it covers them.
pub fn Decisions.exempt_near(self, subject: Subject, near: Span) -> List<Span> {
  claim every serial: Serial {
    if near.covers(serial) {
      spans.is_covered(result, serial)
        == (@is_scrapped(subject.line, serial) or @is_accepted(subject, serial))
    }
  }

  @parts_near(near, decision => decision.scraps_on(subject.line) or decision.accepts_for(subject))
}

// Each of a hold's parts is in just one of these.
pub data Breakdown { accepted: List<Span>, scrapped: List<Span>, still_held: List<Span> }

// Returns none if no decision bears on these parts.
pub fn Decisions.breakdown(self, subject: Subject, span: Span) -> Breakdown? {
  claim every serial: Serial {
    is_scrapped = span.covers(serial) and @is_scrapped(subject.line, serial)
    is_accepted = span.covers(serial) and @is_accepted(subject, serial) and not is_scrapped
    if result is some(shares) {
      spans.is_covered(shares.scrapped, serial) == is_scrapped
        and spans.is_covered(shares.accepted, serial) == is_accepted
        and spans.is_covered(shares.still_held, serial)
          == (span.covers(serial) and not is_scrapped and not is_accepted)
    } else {
      not is_scrapped and not is_accepted
    }
  }

  if @parts_near(span, each => each.bears_on(subject)).is_empty() { return none }
  scrapped = span.shared_with(@scrapped_near(subject.line, span))
  still_held = span.without(@exempt_near(subject, span))
  Breakdown { accepted: span.without(scrapped + still_held), scrapped, still_held }
}
