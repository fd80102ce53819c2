// Takes a digit for each value, and draws an x under each one that's in a run.
fn marked(digits: Str, length: RunLength, direction: Direction) -> Text {
  var values = List<Value>()
  for digit in digits.bytes { values.push(measurement.NinePlaces.units(digit - '0')) }
  mark_runs(values, length, direction).map(is_marked => if is_marked { "x" } else { "." }).join("")
}

test "a run is marked from its first sample to its last" {
  expect marked("5123454", 4, :up) == ".xxxxx."
  expect marked("1987667", 4, :down) == ".xxxx.."
}

test "a run that is one short, or that pauses, isn't drift" {
  expect marked("123", 4, :up) == "..."
  expect marked("123345", 4, :up) == "......"
  expect marked("", 4, :up) == ""
}

test "a peak belongs to the rise and to the fall" {
  expect marked("12321", 3, :up) == "xxx.."
  expect marked("12321", 3, :down) == "..xxx"
}
