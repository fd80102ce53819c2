// The holds in force, and the notices that bring them into line with the evidence.
import ./assessment { Finding, Suspicion }
import ./measurement { Serial }
import ./rules { Subject }
import ./spans { Span }

// A hold keeps its number for as long as it's in force, however its span changes.
pub data Hold { number: Int, revision: Int, subject: Subject, span: Span, findings: List<Finding> }

pub type Action = issued | revised | merged(into: Int) | withdrawn

// The notice that ends a hold has the span and the findings that it last had.
pub data Notice {
  hold: Hold,
  action: Action,
  previous_span: Span?,
  released: List<Span> = [],  // the parts of previous_span that no hold covers any more
}

// All that is now suspect about one subject.
pub data Evidence { subject: Subject, suspicions: List<Suspicion> }

pub type Holds { in_force: Map<Int, Hold>, last_number: Int }
  claim every number, hold in @in_force { hold.number == number and number <= @last_number }

pub fn Holds.new() -> Holds { Holds { in_force: Map(), last_number: 0 } }

// Returns the holds by line, and then in production order.
pub fn Holds.list(self) -> List<Hold> {
  @in_force.values().sorted_by(hold => (hold.subject.line[..], hold.span.first, hold.number))
}

pub fn Holds.covering(self, line: Str, serial: Serial) -> List<Hold> {
  claim result.is_empty() == not @is_held(line, serial)

  @list().filter(hold => hold.subject.line == line and hold.span.covers(serial))
}

spec fn Holds.is_held(self, line: Str, serial: Int) -> Bool {
  any _, hold in @in_force { hold.subject.line == line and hold.span.covers(serial) }
}

pub fn Holds.apply(edit self, notice: Notice) {
  number = notice.hold.number
  @last_number = max(@last_number, number)
  match notice.action {
    :issued | :revised => @in_force[number] = notice.hold
    :merged(_) | :withdrawn => _ = @in_force.swap_remove(number)
  }
}

// Revises the holds of these subjects, and leaves the others alone.
pub fn Holds.update(edit self, all_evidence: [Evidence]) -> List<Notice> {
  // Nobody is told to ship a part that any hold still covers.
  claim every notice in result {
    every serial: Serial {
      not (spans.is_covered(notice.released, serial) and @is_held(notice.hold.subject.line, serial))
    }
  }

  var notices = List<Notice>()
  for evidence in all_evidence {
    for notice in @plan(evidence) {
      @apply(notice)
      notices.push(notice)
    }
  }

  // This has to come last, since one feature's new hold may cover what another's gives up.
  notices.map(notice => Notice { ..notice, released: @released_by(notice) })
}

fn Holds.released_by(self, notice: Notice) -> List<Span> {
  claim every serial: Serial {
    spans.is_covered(result, serial)
      == (notice.previous_span is some(span)
        and span.covers(serial)
        and not @is_held(notice.hold.subject.line, serial))
  }

  previous = notice.previous_span else return []
  previous.without(@spans_on(notice.hold.subject.line))
}

fn Holds.spans_on(self, line: Str) -> List<Span> {
  claim every serial: Serial { spans.is_covered(result, serial) == @is_held(line, serial) }

  @in_force.filter_map((_, hold) => if hold.subject.line == line { hold.span } else { none })
}

// A subject's holds never overlap, so in production order each ends before the next begins.
fn is_in_order(holds: [Hold]) -> Bool {
  every i in 1..holds.size { holds[i - 1].span.ends_before(holds[i].span) }
}

type InOrder = List<Hold> where is_in_order(it)

pub spec fn Holds.has_no_overlap(self, subject: Subject) -> Bool {
  every number, one in @in_force {
    every other_number, other in @in_force {
      if one.subject == subject and other.subject == subject and number != other_number {
        not one.span.overlaps(other.span)
      }
    }
  }
}

fn Holds.of_subject(self, subject: Subject) -> List<Hold> {
  claim every hold in result {
    hold.subject == subject and @in_force.get(hold.number) == hold
  }

  claim every _, hold in @in_force { hold.subject != subject or result.has(hold) }
  claim if @has_no_overlap(subject) { is_in_order(result) }

  var found = @in_force.filter_map((_, hold) => if hold.subject == subject { hold } else { none })
  prove found.all_distinct(hold => hold.number)
  found.sort_by_int(hold => hold.span.first)
  prove found.all_distinct(hold => hold.number)
  found
}

// Each suspicion takes over the oldest hold that it overlaps and that no earlier one has taken.
fn Holds.plan(self, evidence: Evidence) -> List<Notice> {
  Evidence { subject, suspicions } = evidence
  before: InOrder = @of_subject(subject)  // This is checked, since the holds come from the record.

  var notices = List<Notice>(), last_number = @last_number
  var continued = Set<Int>(), absorbed_by = Map<Int, Int>()
  for suspicion in suspicions {
    Suspicion { span, findings } = suspicion
    overlapped = overlapping(before, span)
    unclaimed = overlapped.filter(hold => not continued.has(hold.number))
    var number = last_number + 1
    if unclaimed.min_by(hold => hold.number) is some(was) {
      number = was.number
      continued.add(number)
      if was.span != span or was.findings != findings {
        hold = Hold { ..was, revision: was.revision + 1, span, findings }
        notices.push(Notice { hold, action: :revised, previous_span: was.span })
      }
    } else {
      last_number = number
      hold = Hold { number, revision: 1, subject, span, findings }
      notices.push(Notice { hold, action: :issued, previous_span: none })
    }

    for hold in overlapped { absorbed_by[hold.number] = number }
  }

  for was in before {
    if not continued.has(was.number) { notices.push(ending(was, absorbed_by.get(was.number))) }
  }

  notices
}

fn overlapping(in_order: [Hold], span: Span) -> [Hold] {
  proved require is_in_order(in_order)

  claim every hold in result { in_order.has(hold) and hold.span.overlaps(span) }
  claim every hold in in_order { result.has(hold) or not hold.span.overlaps(span) }

  start = in_order.partition_point(hold => hold.span.last is some(last) and last < span.first)
  end = in_order.partition_point(
    hold => hold.span.first < span.first or span.covers(hold.span.first)
  )
  in_order[start..end]
}

fn ending(was: Hold, absorbed_by: Int?) -> Notice {
  Notice {
    hold: Hold { ..was, revision: was.revision + 1 },
    action: if absorbed_by is some(number) { :merged(number) } else { :withdrawn },
    previous_span: was.span,
  }
}
