// What inspectors have decided about held parts. A decision stays with its parts, whatever becomes
// of the hold that it was made under.
import ./measurement { Name, Serial }
import ./rules { Subject }
import ./spans { Span }

// Scrapping is permanent. An acceptance may be suspended and restored any number of times.
pub type Status = scrapped | accepted | suspended | restored

pub data Decision {
  number: Int,
  status: Status,
  subject: Subject,  // its hold's, though scrapping counts for the whole line
  parts: List<Span>,
  at: Moment,
  by: Name,
  why: Name,
}

pub fn Decision.covers(self, serial: Int) -> Bool { @parts.any(span => span.covers(serial)) }

// Takes some parts in production order, and returns one that this decision covers, if there is one.
pub fn Decision.first_of(self, serials: [Serial]) -> Serial? {
  proved require serials.is_sorted()

  claim (result is none) == not serials.any(serial => @covers(serial))

  for span in @parts {
    next = serials.get(serials.partition_point(serial => serial < span.first)) else continue
    if span.covers(next) { return next }
  }

  none
}

fn Decision.scraps_on(self, line: Str) -> Bool { @status is :scrapped and @subject.line == line }

fn Decision.accepts_for(self, subject: Subject) -> Bool {
  @status is :accepted | :restored and @subject == subject
}

// Gives a decision's new status. Scrapping releases nothing.
pub data DecisionNotice {
  decision: Decision,
  released: List<Span> = [],
  held_again: List<Span> = [],  // by a suspension
}

pub type Decisions { made: Map<Int, Decision>, pub readonly last_number: Int }
  claim every number, decision in @made { decision.number == number and number <= @last_number }

pub fn Decisions.new() -> Decisions { Decisions { made: Map(), last_number: 0 } }

pub spec fn Decisions.numbered(self, number: Int) -> Decision? { @made.get(number) }

// The decision with this number, given what it was before these notices.
pub spec fn outcome(was: Decision?, number: Int, notices: [DecisionNotice]) -> Decision? {
  last = notices.last() else return was
  if last.decision.number == number { return last.decision }
  outcome(was, number, notices[..notices.size - 1])
}

// Whether the notices say all that has changed.
pub spec fn Decisions.follows(self, earlier: Decisions, notices: [DecisionNotice]) -> Bool {
  every number: Int {
    @numbered(number) == outcome(earlier.numbered(number), number, notices)
  }
}

// Adds a decision, or gives one its new status.
pub fn Decisions.apply(edit self, decision: Decision) {
  @last_number = max(@last_number, decision.number)
  @made[decision.number] = decision
}

// Suspends each of a subject's acceptances that has one of these parts, and restores the others.
// Returns those that have changed.
pub fn Decisions.review(edit self, subject: Subject, failures: [Serial]) -> List<Decision> {
  proved require failures.is_sorted()

  changed = @made.filter_map((_, decision) => {
    if decision.status is :scrapped or decision.subject != subject { return none }
    has_failure = decision.first_of(failures) is not none
    if has_failure == (decision.status is :suspended) { return none }
    Decision { ..decision, status: if has_failure { :suspended } else { :restored } }
  })

  for decision in changed { @apply(decision) }

  changed
}

// Returns them in the order that they were made.
pub fn Decisions.on_part(self, line: Str, serial: Serial) -> List<Decision> {
  @made.values().filter(decision => decision.subject.line == line and decision.covers(serial))
}

pub fn Decisions.is_scrapped(self, line: Str, serial: Int) -> Bool {
  any _, decision in @made {
    decision.status is :scrapped and decision.subject.line == line and decision.covers(serial)
  }
}

pub fn Decisions.is_accepted(self, subject: Subject, serial: Int) -> Bool {
  any _, decision in @made {
    decision.status is not :scrapped | :suspended
      and decision.subject == subject
      and decision.covers(serial)
  }
}

// Returns the parts of the chosen decisions, leaving out ranges that don't touch `near`.
fn Decisions.parts_near(self, near: Span, is_chosen: fn(Decision) -> Bool) -> List<Span> {
  var found = List<Span>()
  for _, decision in @made {
    for span in decision.parts {
      if span.overlaps(near) and is_chosen(decision) { found.push(span) }
    }
  }

  found
}

pub fn Decisions.scrapped_near(self, line: Str, near: Span) -> List<Span> {
  claim every serial: Serial {
    if near.covers(serial) {
      spans.is_covered(result, serial) == @is_scrapped(line, serial)
    }
  }

  @parts_near(near, decision => decision.scraps_on(line))
}

// Returns the parts that a hold of this subject doesn't hold, even if it covers them.
pub fn Decisions.exempt_near(self, subject: Subject, near: Span) -> List<Span> {
  claim every serial: Serial {
    if near.covers(serial) {
      spans.is_covered(result, serial)
        == (@is_scrapped(subject.line, serial) or @is_accepted(subject, serial))
    }
  }

  @parts_near(near, decision => decision.scraps_on(subject.line) or decision.accepts_for(subject))
}

// Each of a hold's parts is in just one of these.
pub data Breakdown { accepted: List<Span>, scrapped: List<Span>, still_held: List<Span> }

// Returns none if no decision bears on these parts. A suspended acceptance does.
pub fn Decisions.breakdown(self, subject: Subject, span: Span) -> Breakdown? {
  claim every serial: Serial {
    is_scrapped = span.covers(serial) and @is_scrapped(subject.line, serial)
    is_accepted = span.covers(serial) and @is_accepted(subject, serial) and not is_scrapped
    if result is some(shares) {
      spans.is_covered(shares.scrapped, serial) == is_scrapped
        and spans.is_covered(shares.accepted, serial) == is_accepted
        and spans.is_covered(shares.still_held, serial)
          == (span.covers(serial) and not is_scrapped and not is_accepted)
    } else {
      not is_scrapped and not is_accepted
    }
  }

  decided = @parts_near(span, each => each.scraps_on(subject.line) or each.subject == subject)
  if decided.is_empty() { return none }
  scrapped = span.shared_with(@scrapped_near(subject.line, span))
  still_held = span.without(@exempt_near(subject, span))
  Breakdown { accepted: span.without(scrapped + still_held), scrapped, still_held }
}
