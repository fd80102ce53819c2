// Applies a feature's rule to its samples, and says which parts are suspect and why.
import ./drift
import ./history { Sample }
import ./measurement { Serial }
import ./rules { Rule }
import ./spans { Span, Verdict }

pub type Fault = below_limit | above_limit | rising | falling

// The samples in a span that share a fault. Only the two ends are kept, so that each revision of a
// long hold doesn't repeat all of them.
pub data Finding { fault: Fault, count: Int, first: Sample, last: Sample }

pub data Suspicion { span: Span, findings: List<Finding> }

// Whether the sample at this position is in range, and in no steady rise or fall.
spec fn is_good(samples: [Sample], at: Int, rule: Rule) -> Bool {
  values = samples.map(sample => sample.value)
  0 <= at < samples.size
    and rule.min <= samples[at].value <= rule.max
    and not drift.is_in_run(values, at, rule.drift_samples, :up)
    and not drift.is_in_run(values, at, rule.drift_samples, :down)
}

spec fn has_good_sample_between(samples: [Sample], rule: Rule, one: Int, other: Int) -> Bool {
  any at, sample in samples {
    is_good(samples, at, rule) and min(one, other) <= sample.serial <= max(one, other)
  }
}

// Whether no good sample separates a part from some bad one. The part may be yet to be made.
pub spec fn is_suspect(samples: [Sample], rule: Rule, serial: Int) -> Bool {
  any at, sample in samples {
    not is_good(samples, at, rule)
      and not has_good_sample_between(samples, rule, sample.serial, serial)
  }
}

// Takes the samples in production order, and returns the suspect spans in that order.
pub fn assess(samples: [Sample], rule: Rule) -> List<Suspicion> {
  proved require every i in 1..samples.size { samples[i - 1].serial < samples[i].serial }

  claim every serial: Serial {
    result.any(suspicion => suspicion.span.covers(serial)) == is_suspect(samples, rule, serial)
  }

  claim every j in 0..result.size {
    every i in 0..j { result[i].span.ends_before(result[j].span) }
  }

  // A part that measures out of range is never left free to ship.
  claim every sample in samples {
    rule.allows(sample.value) or result.any(suspicion => suspicion.span.covers(sample.serial))
  }

  faults = find_faults(samples, rule)
  verdicts = List.filled_by(samples.size, i => {
    Verdict { serial: samples[i].serial, is_good: faults[i].is_empty() }
  })

  suspect = spans.suspect_spans(verdicts)
  prove every serial: Serial {
    spans.is_covered(suspect, serial) == is_suspect(samples, rule, serial)
  } by {
    prove every sample in samples {
      spans.has_no_good_sample_between(verdicts, sample.serial, serial)
        != has_good_sample_between(samples, rule, sample.serial, serial)
    }
  }

  suspect.map(span => Suspicion { span, findings: findings_in(span, samples, faults) })
}

// Returns the parts that are out of range, in production order.
pub fn failures(samples: [Sample], rule: Rule) -> List<Serial> {
  proved require every i in 1..samples.size { samples[i - 1].serial < samples[i].serial }

  claim result.is_sorted()
  claim every serial: Serial {
    result.has(serial) == samples.any(each => each.serial == serial and not rule.allows(each.value))
  }

  samples.filter(sample => not rule.allows(sample.value)).map(sample => sample.serial)
}

// Returns each sample's faults. A good sample has none.
fn find_faults(samples: [Sample], rule: Rule) -> List<List<Fault>> {
  claim result.size == samples.size
  claim every i in 0..samples.size { result[i].is_empty() == is_good(samples, i, rule) }

  values = samples.map(sample => sample.value)
  is_rising = drift.mark_runs(values, rule.drift_samples, :up)
  is_falling = drift.mark_runs(values, rule.drift_samples, :down)
  List.filled_by(samples.size, i => {
    var faults = List<Fault>()
    if values[i] < rule.min { faults.push(:below_limit) }
    if values[i] > rule.max { faults.push(:above_limit) }
    if is_rising[i] { faults.push(:rising) }
    if is_falling[i] { faults.push(:falling) }
    faults
  })
}

fn findings_in(span: Span, samples: [Sample], faults: [List<Fault>]) -> List<Finding> {
  var findings = List<Finding>()
  for at in samples.partition_point(sample => sample.serial < span.first)..samples.size {
    sample = samples[at]
    if not span.covers(sample.serial) { break }
    for fault in faults[at] {
      if edit findings.first_where(each => each.fault == fault) is some(finding) {
        finding.count += 1
        finding.last = sample
      } else {
        findings.push(Finding { fault, count: 1, first: sample, last: sample })
      }
    }
  }

  findings
}
