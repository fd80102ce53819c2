// The holds in force, and the notices that bring them into line with the evidence.
import ./assessment { Finding, Suspicion }
import ./decisions { Breakdown, Decisions }
import ./measurement { Serial }
import ./rules { Subject }
import ./spans { Span }

// A hold keeps its number for as long as it's in force, however its span changes.
pub data Hold { number: Int, revision: Int, subject: Subject, span: Span, findings: List<Finding> }

pub fn Hold.still_holds(self, serial: Int, decisions: Decisions) -> Bool {
  @span.covers(serial)
    and not decisions.is_scrapped(@subject.line, serial)
    and not decisions.is_accepted(@subject, serial)
}

pub fn Hold.still_held(self, decisions: Decisions) -> List<Span> {
  claim every serial: Serial {
    spans.is_covered(result, serial) == @still_holds(serial, decisions)
  }

  @span.without(decisions.exempt_near(@subject, @span))
}

pub type Action = issued | revised | merged(into: Int) | withdrawn

// The notice that ends a hold has the span and the findings that it last had.
pub data HoldNotice {
  hold: Hold,
  action: Action,
  previous_span: Span?,
  released: List<Span> = [],  // the parts that its feature gave up, and that are free to ship
  settled: List<Span> = [],   // the other parts of previous_span that aren't held, being decided
  breakdown: Breakdown? = none,
}

// All that is now suspect about one subject.
pub data Evidence {
  subject: Subject,
  suspicions: List<Suspicion>,
  failures: List<Serial> = [],  // the parts that are out of range, in production order
}

pub type Holds { in_force: Map<Int, Hold>, pub readonly last_number: Int }
  claim every number, hold in @in_force { hold.number == number and number <= @last_number }

pub fn Holds.new() -> Holds { Holds { in_force: Map(), last_number: 0 } }

// Returns the holds by line, and then in production order.
pub fn Holds.list(self) -> List<Hold> {
  @in_force.values().sorted_by(hold => (hold.subject.line[..], hold.span.first, hold.number))
}

pub fn Holds.covering(self, line: Str, serial: Serial) -> List<Hold> {
  claim result.is_empty() == not @is_held(line, serial)
  claim every hold in result { hold.subject.line == line and @numbered(hold.number) == hold }
  claim every _, hold in @in_force {
    result.has(hold) == (hold.subject.line == line and hold.span.covers(serial))
  }

  @list().filter(hold => hold.subject.line == line and hold.span.covers(serial))
}

pub spec fn Holds.is_held(self, line: Str, serial: Int) -> Bool {
  any _, hold in @in_force { hold.subject.line == line and hold.span.covers(serial) }
}

pub spec fn Holds.is_still_held(self, line: Str, serial: Int, decisions: Decisions) -> Bool {
  any _, hold in @in_force {
    hold.subject.line == line and hold.still_holds(serial, decisions)
  }
}

// The hold with this number, given what it was before these notices.
pub spec fn outcome(was: Hold?, number: Int, notices: [HoldNotice]) -> Hold? {
  last = notices.last() else return was
  if last.hold.number != number { return outcome(was, number, notices[..notices.size - 1]) }
  if last.action is :issued | :revised { last.hold } else { none }
}

pub fn Holds.numbered(self, number: Int) -> Hold? { @in_force.get(number) }

// Whether the notices say all that has changed.
pub spec fn Holds.follows(self, earlier: Holds, notices: [HoldNotice]) -> Bool {
  every number: Int {
    @numbered(number) == outcome(earlier.numbered(number), number, notices)
  }
}

spec fn stands_for(hold: Hold, subject: Subject, suspicion: Suspicion) -> Bool {
  hold.subject == subject and hold.span == suspicion.span and hold.findings == suspicion.findings
}

// Whether the subject has one hold for each suspicion, and no other.
pub spec fn Holds.agrees_with(self, evidence: Evidence) -> Bool {
  Evidence { subject, suspicions, .. } = evidence
  (every suspicion in suspicions {
    any _, hold in @in_force { stands_for(hold, subject, suspicion) }
  })
    and (every _, hold in @in_force {
      hold.subject != subject or suspicions.any(suspicion => stands_for(hold, subject, suspicion))
    })
    and @has_no_overlap(subject)
}

pub spec fn Holds.is_held_for(self, subject: Subject, serial: Int) -> Bool {
  any _, hold in @in_force { hold.subject == subject and hold.span.covers(serial) }
}

pub spec fn Holds.is_unchanged_for(self, subject: Subject, earlier: Holds) -> Bool {
  (every number, hold in @in_force { hold.subject != subject or earlier.numbered(number) == hold })
    and (every number, hold in earlier.in_force {
      hold.subject != subject or @numbered(number) == hold
    })
}

pub spec fn Evidence.is_in_order(self) -> Bool {
  every j in 0..@suspicions.size {
    every i in 0..j { @suspicions[i].span.ends_before(@suspicions[j].span) }
  }
}

pub fn Holds.apply(edit self, notice: HoldNotice) {
  number = notice.hold.number
  @last_number = max(@last_number, number)
  match notice.action {
    :issued | :revised => @in_force[number] = notice.hold
    :merged(_) | :withdrawn => _ = @in_force.swap_remove(number)
  }
}

pub spec fn Holds.is_free(self, line: Str, serial: Int, decisions: Decisions) -> Bool {
  not @is_still_held(line, serial, decisions) and not decisions.is_scrapped(line, serial)
}

pub spec fn Holds.allows_releases(self, notices: [HoldNotice], decisions: Decisions) -> Bool {
  every notice in notices {
    every serial: Serial {
      not spans.is_covered(notice.released, serial)
        or @is_free(notice.hold.subject.line, serial, decisions)
    }
  }
}

// Revises the holds of these subjects, and leaves the others alone.
pub fn Holds.update(edit self, all_evidence: [Evidence], decisions: Decisions) -> List<HoldNotice> {
  proved require all_evidence.all_distinct(evidence => evidence.subject)
  proved require every evidence in all_evidence { evidence.is_in_order() }

  claim every evidence in all_evidence { @agrees_with(evidence) }
  claim every subject: Subject {
    all_evidence.any(evidence => evidence.subject == subject)
      or @is_unchanged_for(subject, old self)
  }

  claim @follows(old self, result)

  // Nobody is told to ship a part that's scrapped or still held.
  claim @allows_releases(result, decisions)

  var notices = List<HoldNotice>()
  for at, evidence in all_evidence {
    invariant @follows(old self, notices)
    invariant every i in 0..at { @agrees_with(all_evidence[i]) }
    invariant every subject: Subject {
      (any i in 0..at { all_evidence[i].subject == subject })
        or @is_unchanged_for(subject, old self)
    }

    notices.append(@revise(evidence))
  }

  // This has to come last, since one feature's new hold may cover what another's gives up.
  notices.map(notice => @complete(notice, decisions))
}

// Fills in what a notice means for the parts themselves.
fn Holds.complete(self, notice: HoldNotice, decisions: Decisions) -> HoldNotice {
  claim result.hold == notice.hold and result.action == notice.action
  claim every serial: Serial {
    spans.is_covered(result.released, serial)
      == (notice.previous_span is some(was)
        and was.covers(serial)
        and not @is_held_for(notice.hold.subject, serial)
        and @is_free(notice.hold.subject.line, serial, decisions))
  }

  Hold { subject, span, .. } = notice.hold
  is_in_force = notice.action is :issued | :revised
  breakdown = if is_in_force { decisions.breakdown(subject, span) } else { none }
  previous = notice.previous_span else return HoldNotice { ..notice, released: [], breakdown }

  held = @still_held_near(subject.line, previous, decisions)
  scrapped = decisions.scrapped_near(subject.line, previous)
  released = previous.without(held + scrapped + @spans_near(subject, previous))
  HoldNotice { ..notice, released, breakdown, settled: previous.without(held + released) }
}

fn Holds.spans_near(self, subject: Subject, near: Span) -> List<Span> {
  @in_force.filter_map((_, hold) => {
    if hold.span.overlaps(near) and hold.subject == subject { hold.span } else { none }
  })
}

// Returns a line's parts that are still held. It's only right within `near`, since a long hold may
// have thousands of decisions elsewhere.
pub fn Holds.still_held_near(self, line: Str, near: Span, decisions: Decisions) -> List<Span> {
  claim every serial: Serial {
    if near.covers(serial) {
      spans.is_covered(result, serial) == @is_still_held(line, serial, decisions)
    }
  }

  covered = @spans_by_subject(line, near)

  // There may be thousands of holds too, so the decisions are only searched once for each feature.
  var held = List<Span>()
  for subject, parts in covered {
    invariant every serial: Serial {
      spans.is_covered(held, serial)
        == (near.covers(serial) and any _, hold in @in_force {
          hold.subject.line == line
            and not _rest.has(hold.subject)
            and hold.still_holds(serial, decisions)
        })
    }

    not_exempt = near.without(decisions.exempt_near(subject, near))
    held.append(spans.in_both(not_exempt, parts))
  }

  held
}

// Returns the spans of a line's holds that touch `near`.
fn Holds.spans_by_subject(self, line: Str, near: Span) -> Map<Subject, List<Span>> {
  claim every subject: Subject {
    every serial: Serial {
      if near.covers(serial) {
        (result.get(subject) is some(parts) and spans.is_covered(parts, serial))
          == (subject.line == line and @is_held_for(subject, serial))
      }
    }
  }

  var found = Map<Subject, List<Span>>()
  for _, hold in @in_force {
    invariant every subject, parts in found {
      subject.line == line and every span in parts {
        any _, each in @in_force { each.subject == subject and each.span == span }
      }
    }

    invariant every number, each in @in_force {
      if not _rest.has(number) and each.span.overlaps(near) and each.subject.line == line {
        found.get(each.subject) is some(parts) and parts.has(each.span)
      }
    }

    if hold.span.overlaps(near) and hold.subject.line == line {
      found.get_or_insert(hold.subject, []).push(hold.span)
    }
  }

  found
}

// A subject's holds never overlap, so in production order each ends before the next begins.
fn is_in_order(holds: [Hold]) -> Bool {
  every i in 1..holds.size { holds[i - 1].span.ends_before(holds[i].span) }
}

type InOrder = List<Hold> where is_in_order(it)

pub spec fn Holds.has_no_overlap(self, subject: Subject) -> Bool {
  every number, one in @in_force {
    every other_number, other in @in_force {
      if one.subject == subject and other.subject == subject and number != other_number {
        not one.span.overlaps(other.span)
      }
    }
  }
}

fn Holds.of_subject(self, subject: Subject) -> List<Hold> {
  claim every hold in result {
    hold.subject == subject and @in_force.get(hold.number) == hold
  }

  claim every _, hold in @in_force { hold.subject != subject or result.has(hold) }
  claim if @has_no_overlap(subject) { is_in_order(result) }

  var found = @in_force.filter_map((_, hold) => if hold.subject == subject { hold } else { none })
  prove found.all_distinct(hold => hold.number)
  found.sort_by_int(hold => hold.span.first)
  prove found.all_distinct(hold => hold.number)
  found
}

// Each suspicion takes over the oldest hold that it overlaps and that no earlier one has taken.
fn Holds.revise(edit self, evidence: Evidence) -> List<HoldNotice> {
  proved require evidence.is_in_order()

  claim @agrees_with(evidence)
  claim every other: Subject {
    other == evidence.subject or @is_unchanged_for(other, old self)
  }

  claim @follows(old self, result)

  Evidence { subject, suspicions, .. } = evidence
  before: InOrder = @of_subject(subject)  // This is checked, since the holds come from the record.

  var notices = List<HoldNotice>(), continued = Set<Int>(), absorbed_by = Map<Int, Int>()
  spec var numbers = List<Int>()  // of each suspicion's hold
  for at, suspicion in suspicions {
    invariant @follows(old self, notices) and @last_number >= (old self).last_number
    invariant numbers.size == at
    invariant every i in 0..at {
      @numbered(numbers[i]) is some(hold) and stands_for(hold, subject, suspicions[i])
    }

    invariant every number in numbers { continued.has(number) or number > (old self).last_number }
    invariant every number in continued {
      numbers.has(number) and before.any(was => was.number == number)
    }

    invariant every number: Int {
      numbers.has(number) or @numbered(number) == (old self).numbered(number)
    }

    Suspicion { span, findings } = suspicion
    overlapped = overlapping(before, span)
    unclaimed = overlapped.filter(hold => not continued.has(hold.number))
    var number = @last_number + 1
    if unclaimed.min_by(hold => hold.number) is some(was) {
      number = was.number
      continued.add(number)
      if was.span != span or was.findings != findings {
        hold = Hold { ..was, revision: was.revision + 1, span, findings }
        @send(HoldNotice { hold, action: :revised, previous_span: was.span }, edit notices)
      }
    } else {
      hold = Hold { number, revision: 1, subject, span, findings }
      @send(HoldNotice { hold, action: :issued, previous_span: none }, edit notices)
    }

    spec numbers = numbers + [number]
    for hold in overlapped { absorbed_by[hold.number] = number }
  }

  spec midway = self
  for at, was in before {
    invariant @follows(old self, notices)
    invariant every number: Int {
      is_ended = not continued.has(number) and any i in 0..at { before[i].number == number }
      @numbered(number) == if is_ended { none } else { midway.numbered(number) }
    }

    if not continued.has(was.number) {
      @send(ending(was, absorbed_by.get(was.number)), edit notices)
    }
  }

  prove every number, hold in (old self).in_force {
    hold.subject == subject or @numbered(number) == hold
  } by {
    prove if hold.subject != subject {
      not before.any(was => was.number == number) and not numbers.has(number)
    }
  }

  prove every number, hold in @in_force { hold.subject != subject or numbers.has(number) }
  proof one_hold_each(self, evidence, numbers)
  notices
}

proof fn one_hold_each(holds: Holds, evidence: Evidence, numbers: [Int]) {
  require evidence.is_in_order(), numbers.size == evidence.suspicions.size
  require every i, number in numbers {
    holds.numbered(number) is some(hold)
      and stands_for(hold, evidence.subject, evidence.suspicions[i])
  }

  require every number, hold in holds.in_force {
    hold.subject != evidence.subject or numbers.has(number)
  }

  claim holds.agrees_with(evidence)
}

fn Holds.send(edit self, notice: HoldNotice, edit sent: List<HoldNotice>) {
  @apply(notice)
  sent.push(notice)
}

fn overlapping(in_order: [Hold], span: Span) -> [Hold] {
  proved require is_in_order(in_order)

  claim every hold in result { in_order.has(hold) and hold.span.overlaps(span) }
  claim every hold in in_order { result.has(hold) or not hold.span.overlaps(span) }

  start = in_order.partition_point(hold => hold.span.last is some(last) and last < span.first)
  end = in_order.partition_point(
    hold => hold.span.first < span.first or span.covers(hold.span.first)
  )
  in_order[start..end]
}

fn ending(was: Hold, absorbed_by: Int?) -> HoldNotice {
  HoldNotice {
    hold: Hold { ..was, revision: was.revision + 1 },
    action: if absorbed_by is some(number) { :merged(number) } else { :withdrawn },
    previous_span: was.span,
  }
}
