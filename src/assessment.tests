import ./measurement { NinePlaces, Value }

const rule = Rule { min: 10, max: 20, drift_samples: 4 }

// The samples are parts 10, 20, 30 and so on.
fn assess_values(values: [Value]) -> List<Suspicion> {
  assess(List.filled_by(values.size, i => Sample { serial: (i + 1) * 10, value: values[i] }), rule)
}

test "drift is suspect while every value is still in range" {
  first = Sample { serial: 20, value: 12 }
  last = Sample { serial: 50, value: 18 }
  expect assess_values([15, 12, 13, 14, 18, 15]) == [
    Suspicion {
      span: Span { first: 11, last: 59 },
      findings: [Finding { fault: :rising, count: 4, first, last }],
    },
  ]
}

test "a drift that leaves the range is one suspicion with both reasons" {
  [only] = assess_values([15, 15, 13, 11, 9]) else panic("expected one suspicion")
  expect only.span == Span { first: 11, last: none }
  expect only.findings.map(each => "{each.count} {each.fault.name}")
    == ["4 falling", "1 below_limit"]
}

test "each suspicion has only its own samples" {
  found = assess_values([21, 15, 22, 22, 15])
  expect found.map(each => each.findings[0].count) == [1, 2]
  expect found.map(each => each.findings[0].first.serial) == [10, 30]
}

type Level = Int where 8 <= it <= 22

fn has_fault(levels: [Level], at: Int, fault: Fault) -> Bool {
  match fault {
    :below_limit => levels[at] < 10
    :above_limit => levels[at] > 20
    :rising | :falling => any start in max(at - 2, 0)..min(at + 1, levels.size - 2) {
      (a, b, c) = (levels[start], levels[start + 1], levels[start + 2])
      if fault is :rising { a < b < c } else { a > b > c }
    }
  }
}

// Every part is measured here, so a span's first and last parts are samples.
test "the reasons sum up every fault of the samples in a span" (levels: List<Level>) {
  samples = List.filled_by(levels.size, i => {
    Sample { serial: i, value: NinePlaces.units(levels[i] * 1_000_000_000) }
  })

  for suspicion in assess(samples, Rule { ..rule, drift_samples: 3 }) {
    expected = Fault.all.filter_map(fault => {
      found = samples.filter(
        each => suspicion.span.covers(each.serial) and has_fault(levels, each.serial, fault)
      )
      Finding { fault, count: found.size, first: try found.first(), last: try found.last() }
    })

    expect not expected.is_empty()
    expect suspicion.findings.sorted_by(finding => Int(finding.fault)) == expected
  }
}
