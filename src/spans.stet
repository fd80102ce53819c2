// Ranges of serial numbers, and which of them a line's samples put in doubt.
import ./measurement { Serial }

// The parts from `first` to `last`, with both ends. With no `last` the span is open, and takes in
// every part that's still to be made.
pub data Span { first: Serial, last: Serial? } where first <= (last else first)

pub fn Span.covers(self, serial: Int) -> Bool {
  @first <= serial and (if @last is some(last) { serial <= last } else { true })
}

pub fn Span.overlaps(self, other: Span) -> Bool { @covers(other.first) or other.covers(@first) }

pub fn Span.ends_before(self, other: Span) -> Bool { @last is some(last) and last < other.first }

pub spec fn is_covered(spans: [Span], serial: Int) -> Bool {
  any span in spans { span.covers(serial) }
}

pub data Verdict { serial: Serial, is_good: Bool }

fn is_in_production_order(verdicts: [Verdict]) -> Bool {
  every i in 1..verdicts.size { verdicts[i - 1].serial < verdicts[i].serial }
}

spec fn is_good_sample(verdicts: [Verdict], serial: Int) -> Bool {
  any verdict in verdicts { verdict.is_good and verdict.serial == serial }
}

// The span has a bad sample and no good one, and on each side only a good sample ends it.
spec fn lies_between_good_samples(span: Span, verdicts: [Verdict]) -> Bool {
  (any verdict in verdicts { not verdict.is_good and span.covers(verdict.serial) })
    and (every verdict in verdicts { not (verdict.is_good and span.covers(verdict.serial)) })
    and (span.first == 0 or is_good_sample(verdicts, span.first - 1))
    and (if span.last is some(last) { is_good_sample(verdicts, last + 1) } else { true })
}

// Returns a span for each unbroken stretch of bad samples, in production order.
pub fn suspect_spans(verdicts: [Verdict]) -> List<Span> {
  require is_in_production_order(verdicts)

  claim every span in result { lies_between_good_samples(span, verdicts) }
  claim every verdict in verdicts { verdict.is_good or is_covered(result, verdict.serial) }
  claim every j in 0..result.size {
    every i in 0..j { result[i].ends_before(result[j]) }
  }

  var spans = List<Span>(), start = 0
  for at, verdict in verdicts {
    invariant 0 <= start <= at and (start == 0 or verdicts[start - 1].is_good)
    invariant every i in start..at { not verdicts[i].is_good }
    invariant every i in 0..start { verdicts[i].is_good or is_covered(spans, verdicts[i].serial) }
    invariant every span in spans {
      start > 0 and span.last is some(last) and last < verdicts[start - 1].serial
    }

    if verdict.is_good {
      if start < at { spans.push(span_around(verdicts, start, at)) }
      start = at + 1
    }
  }

  if start < verdicts.size { spans.push(span_around(verdicts, start, verdicts.size)) }

  spans
}

// Returns all that's between the neighbors of the bad samples in start..end.
fn span_around(verdicts: [Verdict], start: Int, end: Int) -> Span {
  proved require 0 <= start < end <= verdicts.size, is_in_production_order(verdicts)

  claim every i in 0..verdicts.size { result.covers(verdicts[i].serial) == (start <= i < end) }

  Span {
    first: if start == 0 { 0 } else { verdicts[start - 1].serial + 1 },
    last: if end == verdicts.size { none } else { verdicts[end].serial - 1 },
  }
}

// No good sample is at either of the two serial numbers, or between them.
pub spec fn has_no_good_sample_between(verdicts: [Verdict], one: Int, other: Int) -> Bool {
  every verdict in verdicts {
    not (verdict.is_good and min(one, other) <= verdict.serial <= max(one, other))
  }
}

// This takes in any part that's made after a bad sample, until a good one follows.
pub proof fn no_suspect_part_escapes(verdicts: [Verdict], bad: Verdict, part: Serial) {
  require is_in_production_order(verdicts), verdicts.has(bad), not bad.is_good
  require has_no_good_sample_between(verdicts, bad.serial, part)

  claim is_covered(suspect_spans(verdicts), part)
}

pub proof fn no_part_is_held_without_cause(verdicts: [Verdict], part: Serial) {
  require is_in_production_order(verdicts)

  claim if is_covered(suspect_spans(verdicts), part) {
    any bad in verdicts {
      not bad.is_good and has_no_good_sample_between(verdicts, bad.serial, part)
    }
  }
}

// Returns the parts of this span that none of the others covers, in order and in the fewest ranges.
pub fn Span.without(self, others: [Span]) -> List<Span> {
  claim every serial: Serial {
    is_covered(result, serial) == (@covers(serial) and not is_covered(others, serial))
  }

  var holes = others.filter(other => @overlaps(other))
  holes.sort_by_int(hole => hole.first)
  var pieces = List<Span>(), next: Serial = @first
  for at, hole in holes {
    invariant @covers(next)
    invariant every i in 0..at { holes[i].last is some(last) and last < next }
    invariant every serial: Serial {
      is_covered(pieces, serial) == (@first <= serial < next and not is_covered(holes, serial))
    }

    if next < hole.first { pieces.push(Span { first: next, last: hole.first - 1 }) }
    last = hole.last else return pieces
    next = Serial.of(max(next, last + 1)) else return pieces
    if not @covers(next) { return pieces }
  }

  pieces.push(Span { first: next, last: @last })
  pieces
}

// Returns the parts of this span that any of the others covers, in order and in the fewest ranges.
pub fn Span.shared_with(self, others: [Span]) -> List<Span> {
  claim every serial: Serial {
    is_covered(result, serial) == (@covers(serial) and is_covered(others, serial))
  }

  @without(@without(others))
}

// Returns the parts that both lists cover, in order and in the fewest ranges. Each list may have
// thousands of spans, so we don't compare them in pairs.
pub fn in_both(one: [Span], other: [Span]) -> List<Span> {
  claim every serial: Serial {
    is_covered(result, serial) == (is_covered(one, serial) and is_covered(other, serial))
  }

  whole = extent(one) else return []
  gaps_in_either = whole.without(one) + whole.without(other)
  whole.without(gaps_in_either)
}

// Returns one span that covers all of these, if there are any.
pub fn extent(all: [Span]) -> Span? {
  claim every serial: Serial {
    if is_covered(all, serial) { result is some(whole) and whole.covers(serial) }
  }

  earliest = try all.min_by(span => span.first)
  latest = try all.max_by(span => span.last else Int.max_value())
  Span { first: earliest.first, last: latest.last }
}
