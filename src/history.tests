const rule = Rule { min: 10, max: 20, drift_samples: 6 }
const bore = Subject { line: "A", feature: "bore" }

fn reading(value: Value, measured: Duration, file: Str = "a") -> Reading {
  measured_at = Moment.epoch() + measured
  Reading { value, measured_at, received_at: measured_at, file }
}

test "samples come in production order, and a remeasured part comes once" {
  var history = History.new()
  expect history.add(bore, 100, reading(25, 1h))
  expect history.add(bore, 9, reading(12, 2h))
  expect history.add(bore, 100, reading(15, 3h))
  expect history.samples(bore, rule)
    == [Sample { serial: 9, value: 12 }, Sample { serial: 100, value: 15 }]
  expect history.of_part(bore, 100) == [reading(25, 1h), reading(15, 3h)]
}

test "a copy of a file adds nothing" {
  var history = History.new()
  expect history.add(bore, 1, reading(25, 1h))
  expect not history.add(bore, 1, reading(25, 1h, "copy"))
  expect history.of_part(bore, 1) == [reading(25, 1h)]
}

test "lines are kept apart" {
  var history = History.new()
  expect history.add(bore, 1, reading(25, 1h))
  expect history.samples(Subject { ..bore, line: "B" }, rule).is_empty()
}
