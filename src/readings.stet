// Which of a remeasured part's readings counts.
import ./measurement { Value }
import ./rules { Rule }

// How far a machine's clock may run ahead of ours before we stop believing it.
const clock_tolerance = 5m

// One value of one feature of one part, and the file that first brought it.
pub data Reading { value: Value, measured_at: Moment, received_at: Moment, file: Text }

// Nothing is measured after its file arrives, so such a time comes from a wrong clock.
pub fn is_misdated(measured_at: Moment, received_at: Moment) -> Bool {
  claim result == (measured_at - received_at > 5m)

  measured_at - received_at > clock_tolerance
}

pub fn Reading.is_misdated(self) -> Bool { is_misdated(@measured_at, @received_at) }

// Returns the time that a reading is ranked by, in microseconds. A misdated one could have been
// taken at any time before it arrived, so we assume whichever keeps the part on hold.
fn assumed_time(reading: Reading, rule: Rule) -> Int {
  if not reading.is_misdated() { return reading.measured_at.micros() }
  if rule.allows(reading.value) { Int.min_value() } else { reading.received_at.micros() }
}

// The later reading wins, and then the worse one. The value settles what's left, so that the order
// of arrival never does.
fn outranks(reading: Reading, other: Reading, rule: Rule) -> Bool {
  (assumed_time(reading, rule), rule.excess(reading.value), reading.value.units)
    > (assumed_time(other, rule), rule.excess(other.value), other.value.units)
}

// Whether this is the value of a reading that no other outranks.
pub spec fn counts(value: Value, readings: [Reading], rule: Rule) -> Bool {
  any reading in readings {
    reading.value == value and every other in readings { not outranks(other, reading, rule) }
  }
}

// Returns the position of the reading that counts.
pub fn find_counted(readings: [Reading], rule: Rule) -> Size {
  require not readings.is_empty()

  claim result < readings.size
  claim every other in readings { not outranks(other, readings[result], rule) }

  var best = 0
  for at, reading in readings {
    if outranks(reading, readings[best], rule) { best = at }
  }

  best
}

// So what the lemmas below say of find_counted is true of any value that counts.
pub proof fn only_one_value_counts(value: Value, readings: [Reading], rule: Rule) {
  require counts(value, readings, rule)

  claim value == readings[find_counted(readings, rule)].value
}

pub proof fn the_latest_reading_counts(readings: [Reading], rule: Rule) {
  require not readings.is_empty(), every reading in readings { not reading.is_misdated() }

  claim every other in readings {
    other.measured_at <= readings[find_counted(readings, rule)].measured_at
  }
}

// A part that has failed only passes by a believable reading that was taken strictly afterward.
pub proof fn only_a_later_pass_clears_a_failure(readings: [Reading], failure: Reading, rule: Rule) {
  require readings.has(failure), not rule.allows(failure.value)

  spec counted = readings[find_counted(readings, rule)]
  claim if rule.allows(counted.value) {
    not counted.is_misdated()
      and counted.measured_at
        > if failure.is_misdated() { failure.received_at } else { failure.measured_at }
  }
}

pub proof fn arrival_order_is_ignored(some_order: [Reading], another: [Reading], rule: Rule) {
  require not some_order.is_empty(), is_permutation(some_order, another)

  claim some_order[find_counted(some_order, rule)].value
    == another[find_counted(another, rule)].value
}
