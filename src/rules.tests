import json

const sample = `{"lines":{"A":{"bore":{"min":24.95,"max":25.05,"drift_samples":6}}}}`

test "each line has its own rules" {
  found = parse(sample)
  expect found.get(Subject { line: "A", feature: "bore" })
    == Rule { min: 24.95, max: 25.05, drift_samples: 6 }
  expect found.get(Subject { line: "B", feature: "bore" }) is none
  expect found.get(Subject { line: "A", feature: "length" }) is none
}

test "a value on a limit is in range, and the next one isn't" {
  rule = Rule { min: 24.95, max: 25.05, drift_samples: 6 }
  expect rule.allows(24.95) and rule.allows(25.05)
  expect not rule.allows(24.949999999) and not rule.allows(25.050000001)
}

test "rules with a mistake are refused" {
  expect parse(sample.replace("24.95", "26")) fails json.Error { .. }
  expect parse(sample.replace("25.05", "25.0500000001")) fails json.Error { .. }  // Never rounded.
  expect parse(sample.replace(":6", ":1")) fails json.Error { .. }
  expect parse(sample.replace(":6", `:6,"maximum":3`)) fails json.Error { .. }
  expect parse(sample.replace(`{"A"`, `{"A":{},"A"`)) fails json.Error { .. }
}
