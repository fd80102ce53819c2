// Steady drift: a run of samples that keeps rising, or keeps falling.
import ./measurement { Value }
import ./rules { RunLength }

pub type Direction = up | down

fn moves(direction: Direction, from: Value, to: Value) -> Bool {
  match direction {
    :up => from < to
    :down => from > to
  }
}

// Whether the `length` values that end at `last` each go further than the one before.
spec fn ends_run(values: [Value], last: Int, length: Int, direction: Direction) -> Bool {
  1 <= length <= last + 1 <= values.size and every at in last + 2 - length..last + 1 {
    if direction is :up { values[at - 1] < values[at] } else { values[at - 1] > values[at] }
  }
}

pub spec fn is_in_run(values: [Value], at: Int, length: Int, direction: Direction) -> Bool {
  any last in at..values.size {
    last - at < length and ends_run(values, last, length, direction)
  }
}

// Says for each value whether it's part of a run. The values are in production order.
pub fn mark_runs(values: [Value], length: RunLength, direction: Direction) -> List<Bool> {
  claim result.size == values.size
  claim every i in 0..values.size { result[i] == is_in_run(values, i, length, direction) }

  var marks = List.filled(values.size, false), start = 0
  for at, value in values {
    // The values have kept moving since `start`, and no earlier.
    invariant start == 0 or not moves(direction, values[start - 1], values[start])
    invariant every i in start + 1..at { moves(direction, values[i - 1], values[i]) }

    if at > 0 and not moves(direction, values[at - 1], value) { start = at }

    // `start` is where the values last failed to move, so it alone says whether a run ends here.
    prove ends_run(values, at, length, direction) == (at + 1 - start >= length)
    if at + 1 - start >= length { mark(edit marks, at + 1 - length, at) }
  }

  marks
}

fn mark(edit marks: List<Bool>, first: Int, last: Int) {
  require 0 <= first <= last < marks.size

  claim marks.size == (old marks).size
  claim every i in 0..marks.size { marks[i] == ((old marks)[i] or first <= i <= last) }

  for i in first..last + 1 { marks[i] = true }
}
