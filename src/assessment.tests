import ./measurement { Value }

const rule = Rule { min: 10, max: 20, drift_samples: 4 }

// The samples are parts 10, 20, 30 and so on.
fn assess_values(values: [Value]) -> List<Suspicion> {
  assess(List.filled_by(values.size, i => Sample { serial: (i + 1) * 10, value: values[i] }), rule)
}

test "drift is suspect while every value is still in range" {
  first = Sample { serial: 20, value: 12 }
  last = Sample { serial: 50, value: 18 }
  expect assess_values([15, 12, 13, 14, 18, 15]) == [
    Suspicion {
      span: Span { first: 11, last: 59 },
      findings: [Finding { fault: :rising, count: 4, first, last }],
    },
  ]
}

test "a drift that leaves the range is one suspicion with both reasons" {
  [only] = assess_values([15, 15, 13, 11, 9]) else panic("expected one suspicion")
  expect only.span == Span { first: 11, last: none }
  expect only.findings.map(each => "{each.count} {each.fault.name}")
    == ["4 falling", "1 below_limit"]
}

test "each suspicion has only its own samples" {
  found = assess_values([21, 15, 22, 22, 15])
  expect found.map(each => each.findings[0].count) == [1, 2]
  expect found.map(each => each.findings[0].first.serial) == [10, 30]
}
