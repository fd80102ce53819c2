// Applies a feature's rule to its samples, and says which parts are suspect and why.
import ./drift
import ./history { Sample }
import ./rules { Rule }
import ./spans { Span, Verdict }

pub type Fault = below_limit | above_limit | rising | falling

// The samples in a span that share a fault. Only the two ends are kept, so that each revision of a
// long hold doesn't repeat all of them.
pub data Finding { fault: Fault, count: Int, first: Sample, last: Sample }

pub data Suspicion { span: Span, findings: List<Finding> }

// Takes the samples in production order, and returns the suspect spans in that order.
pub fn assess(samples: [Sample], rule: Rule) -> List<Suspicion> {
  // A part that measures out of range is never left free to ship.
  claim every sample in samples {
    rule.allows(sample.value) or result.any(suspicion => suspicion.span.covers(sample.serial))
  }

  faults = find_faults(samples, rule)
  verdicts = List.filled_by(samples.size, i => {
    Verdict { serial: samples[i].serial, is_good: faults[i].is_empty() }
  })

  spans.suspect_spans(verdicts).map(span => {
    Suspicion { span, findings: findings_in(span, samples, faults) }
  })
}

// Returns each sample's faults. A good sample has none.
fn find_faults(samples: [Sample], rule: Rule) -> List<List<Fault>> {
  claim result.size == samples.size
  claim every i in 0..samples.size { rule.allows(samples[i].value) or not result[i].is_empty() }

  values = samples.map(sample => sample.value)
  is_rising = drift.mark_runs(values, rule.drift_samples, :up)
  is_falling = drift.mark_runs(values, rule.drift_samples, :down)
  List.filled_by(samples.size, i => {
    var faults = List<Fault>()
    if values[i] < rule.min { faults.push(:below_limit) }
    if values[i] > rule.max { faults.push(:above_limit) }
    if is_rising[i] { faults.push(:rising) }
    if is_falling[i] { faults.push(:falling) }
    faults
  })
}

fn findings_in(span: Span, samples: [Sample], faults: [List<Fault>]) -> List<Finding> {
  var findings = List<Finding>()
  for at in samples.partition_point(sample => sample.serial < span.first)..samples.size {
    sample = samples[at]
    if not span.covers(sample.serial) { break }
    for fault in faults[at] {
      if edit findings.first_where(each => each.fault == fault) is some(finding) {
        finding.count += 1
        finding.last = sample
      } else {
        findings.push(Finding { fault, count: 1, first: sample, last: sample })
      }
    }
  }

  findings
}
