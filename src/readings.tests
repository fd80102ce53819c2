const rule = Rule { min: 10, max: 20, drift_samples: 6 }

fn reading(value: Value, measured: Duration, received: Duration) -> Reading {
  start = Moment.epoch()
  Reading { value, measured_at: start + measured, received_at: start + received, file: "a" }
}

// Returns the value that counts, which has to be the same in both orders.
fn counted(first: Reading, second: Reading) -> Value {
  forward = [first, second]
  backward = [second, first]
  value = forward[find_counted(forward, rule)].value
  expect backward[find_counted(backward, rule)].value == value
  value
}

test "the later measurement counts, even if its file came first" {
  expect counted(reading(25, 1h, 4h), reading(15, 2h, 3h)) == 15
  expect counted(reading(15, 1h, 4h), reading(25, 2h, 3h)) == 25
}

test "of two readings with the same time, the worse one counts" {
  expect counted(reading(9, 1h, 1h), reading(20, 1h, 2h)) == 9
  expect counted(reading(11, 1h, 1h), reading(16, 1h, 2h)) == 11
  expect counted(reading(11, 1h, 1h), reading(19, 1h, 2h)) == 19
}

test "a pass that is dated in the future hides no failure" {
  expect counted(reading(15, 9000h, 2h), reading(25, 1h, 1h)) == 25
  expect counted(reading(15, 9000h, 2h), reading(25, 3h, 3h)) == 25
}

test "a failure that is dated in the future is cleared by a pass taken after it arrived" {
  expect find_counted([reading(25, 9000h, 2h), reading(15, 3h, 3h)], rule) == 1
  expect counted(reading(25, 9000h, 2h), reading(15, 1h, 3h)) == 25
}

test "a clock may be five minutes fast" {
  expect counted(reading(25, 1h, 1h), reading(15, 2h + 5m, 2h)) == 15
  expect counted(reading(25, 1h, 1h), reading(15, 2h + 5m + 1s, 2h)) == 25
}

test "setting the watcher's clock back hides no failure" {
  expect find_counted([reading(15, 10h, 10h), reading(25, 11h, 2h)], rule) == 1
  expect find_counted([reading(15, 3h, 3h), reading(25, 9000h, 2h)], rule) == 1
}

test "a fast clock's pass clears its earlier failure, however the two files arrive" {
  failure = reading(25, 1h + 4m, each(1h, 1h + 2m, 2h))
  expect counted(failure, reading(15, 1h + 9m, 1h + 5m)) == 15
}

test "a fast clock's readings keep their order when they're read together" {
  expect counted(reading(25, 1h + 1m, 1h), reading(15, 1h + 4m, 1h)) == 15
  expect counted(reading(15, 1h + 4m, 1h), reading(25, 1h + 6m, 1h)) == 25
}
