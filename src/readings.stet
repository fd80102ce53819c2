// Which of a remeasured part's readings counts.
import ./measurement { Value }
import ./rules { Rule }

// How far a machine's clock may run ahead of ours before we stop believing it.
const clock_tolerance = 5m

// One value of one feature of one part, and the file that first brought it.
pub data Reading { value: Value, measured_at: Moment, received_at: Moment, file: Text }

// Nothing is measured after its file arrives, so such a time comes from a wrong clock.
pub fn is_misdated(measured_at: Moment, received_at: Moment) -> Bool {
  claim result == (measured_at - received_at > 5m)

  measured_at - received_at > clock_tolerance
}

pub fn Reading.is_misdated(self) -> Bool { is_misdated(@measured_at, @received_at) }

// Returns the time that a reading is ranked by, in microseconds. A misdated one could have been
// taken at any time before it arrived, so we assume whichever keeps the part on hold.
fn assumed_time(reading: Reading, rule: Rule) -> Int {
  if not reading.is_misdated() { return reading.measured_at.micros() }
  if rule.allows(reading.value) { Int.min_value() } else { reading.received_at.micros() }
}

// The later reading wins, and then the worse one. The value settles what's left, so that the order
// of arrival never does.
fn outranks(reading: Reading, other: Reading, rule: Rule) -> Bool {
  (assumed_time(reading, rule), rule.excess(reading.value), reading.value.units)
    > (assumed_time(other, rule), rule.excess(other.value), other.value.units)
}

// Whether a failure shows a pass to be out of date, even if a wrong clock ranks the pass higher.
fn overtakes(failure: Reading, pass: Reading, is_listed_later: Bool, rule: Rule) -> Bool {
  if rule.allows(failure.value) or not rule.allows(pass.value) { return false }

  // Files that were read together are listed in no telling order.
  if failure.received_at == pass.received_at { return failure.measured_at >= pass.measured_at }
  is_listed_later and failure.measured_at >= min(pass.measured_at, pass.received_at)
}

spec fn is_overtaken(readings: [Reading], at: Int, reading: Reading, rule: Rule) -> Bool {
  any i, other in readings { overtakes(other, reading, i > at, rule) }
}

// Whether this reading ranks highest of those that no failure has overtaken.
spec fn is_counted(readings: [Reading], at: Int, rule: Rule) -> Bool {
  0 <= at < readings.size
    and not is_overtaken(readings, at, readings[at], rule)
    and every i, other in readings {
      is_overtaken(readings, i, other, rule) or not outranks(other, readings[at], rule)
    }
}

pub spec fn counts(value: Value, readings: [Reading], rule: Rule) -> Bool {
  any at, reading in readings { reading.value == value and is_counted(readings, at, rule) }
}

// Takes a part's readings in the order that they arrived, and returns the position of the one that
// counts.
pub fn find_counted(readings: [Reading], rule: Rule) -> Size {
  require not readings.is_empty()

  claim result < readings.size
  claim is_counted(readings, result, rule)

  // Nothing overtakes a failure, and with no failure nothing is overtaken.
  var best: Size = readings.find_where(reading => not rule.allows(reading.value)) else 0

  // The last to arrive usually counts, so starting there saves most of the inner searches.
  for at, reading in reverse readings {
    invariant best < readings.size and not is_overtaken(readings, best, readings[best], rule)

    if not outranks(reading, readings[best], rule) { continue }
    if not (any i, other in readings { overtakes(other, reading, i > at, rule) }) { best = at }
  }

  best
}

// So what the lemmas below say of find_counted is true of any value that counts.
pub proof fn only_one_value_counts(value: Value, readings: [Reading], rule: Rule) {
  require counts(value, readings, rule)

  claim value == readings[find_counted(readings, rule)].value
}

pub proof fn the_latest_reading_counts(readings: [Reading], rule: Rule) {
  require not readings.is_empty(), every reading in readings { not reading.is_misdated() }

  // The exception is a pass from a fast clock, which was read before a failure was measured.
  claim every other in readings {
    other.measured_at <= readings[find_counted(readings, rule)].measured_at
      or (rule.allows(other.value) and any failure in readings {
        not rule.allows(failure.value)
          and other.received_at <= failure.measured_at < other.measured_at
      })
  }
}

// A part that has failed only passes by a believable reading that was taken strictly afterward.
pub proof fn only_a_later_pass_clears_a_failure(readings: [Reading], failure: Reading, rule: Rule) {
  require readings.has(failure), not rule.allows(failure.value)

  spec counted = readings[find_counted(readings, rule)]
  claim if rule.allows(counted.value) {
    not counted.is_misdated()
      and counted.measured_at
        > if failure.is_misdated() { failure.received_at } else { failure.measured_at }
  }
}

spec fn is_as_received(readings: [Reading]) -> Bool {
  every j in 0..readings.size {
    every i in 0..j { readings[i].received_at <= readings[j].received_at }
  }
}

// Order only matters if a clock is ahead of ours, and never among files that were read together.
pub proof fn arrival_order_is_ignored(some_order: [Reading], another: [Reading], rule: Rule) {
  require not some_order.is_empty(), is_permutation(some_order, another)
  require (every reading in some_order { reading.measured_at <= reading.received_at })
    or (is_as_received(some_order) and is_as_received(another))

  claim some_order[find_counted(some_order, rule)].value
    == another[find_counted(another, rule)].value
}
