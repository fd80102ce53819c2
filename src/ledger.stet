// All that the watcher knows. Each change gives an Entry, and replaying those rebuilds it.
import bytes { Bytes }
import ./assessment
import ./history { History }
import ./holds { Evidence, Holds, Notice }
import ./measurement { Measurement, Serial }
import ./readings { Reading }
import ./rules { Rules, Subject }

pub data Arrival { file: Text, measurement: Measurement }

// What was new at one moment, and the notices that it led to. They're saved as one entry, so that a
// crash can't keep a failing reading and lose its hold.
pub data Batch { at: Moment, rules: Rules?, arrivals: List<Arrival>, notices: List<Notice> }

// :published says that every notice so far has been written out.
pub type Entry = batch(Batch) | published

pub Entry is Bytes { is_saved = true }

// A notice, with its place among all of the plant's notices.
pub data Issued { sequence: Int, at: Moment, follows_new_rules: Bool, notice: Notice }

pub type Ledger {
  pub readonly rules: Rules,
  pub readonly history: History,
  pub readonly holds: Holds,
  pub readonly unpublished: List<Issued> = [],
  pub readonly notice_count: Int = 0,
}

pub fn Ledger.new() -> Ledger {
  Ledger { rules: Rules { lines: Map() }, history: History.new(), holds: Holds.new() }
}

// A part's readings of one feature, once this file has been read at `now`.
spec fn after_arrival(
  had: [Reading],
  subject: Subject,
  part: Serial,
  arrival: Arrival,
  now: Moment,
) -> [Reading] {
  Measurement { line, serial, measured_at, values } = arrival.measurement
  if line != subject.line or serial != part { return had }
  value = values.get(subject.feature) else return had
  if had.any(kept => kept.value == value and kept.measured_at == measured_at) { return had }
  had + [Reading { value, measured_at, received_at: now, file: arrival.file }]
}

spec fn after_arrivals(
  had: [Reading],
  subject: Subject,
  part: Serial,
  arrivals: [Arrival],
  now: Moment,
) -> [Reading] {
  last = arrivals.last() else return had
  earlier = after_arrivals(had, subject, part, arrivals[..arrivals.size - 1], now)
  after_arrival(earlier, subject, part, last, now)
}

// Whether a history is the earlier one with every value in these files, and nothing else.
spec fn has_recorded(history: History, earlier: History, arrivals: [Arrival], now: Moment) -> Bool {
  every subject: Subject {
    every part: Serial {
      history.of_part(subject, part)
        == after_arrivals(earlier.of_part(subject, part), subject, part, arrivals, now)
    }
  }
}

// Takes in the current rules and some files, and returns what has to be saved, if anything was new.
pub fn Ledger.take_in(edit self, current: Rules, arrivals: [Arrival], now: Moment) -> Batch? {
  claim has_recorded(@history, (old self).history, arrivals, now)

  var batch = Batch { at: now, rules: none, arrivals: [], notices: [] }
  var affected = Set<Subject>()
  for at, arrival in arrivals {
    invariant has_recorded(@history, (old self).history, arrivals[..at], now)

    subjects = @add_readings(arrival, now)
    if not subjects.is_empty() { batch.arrivals.push(arrival) }
    affected.extend(subjects)
  }

  if current != @rules {
    batch.rules = current
    affected.extend(@history.measured_subjects())
  } else if affected.is_empty() {
    return none
  }

  evidence = affected.filter_map(subject => @evidence(subject, current))
  batch.notices = @holds.update(evidence)
  @finish(batch)
  batch
}

pub fn Ledger.apply(edit self, entry: Entry) {
  match entry {
    :batch(batch) => {
      for arrival in batch.arrivals { _ = @add_readings(arrival, batch.at) }
      for notice in batch.notices { @holds.apply(notice) }
      @finish(batch)
    }
    :published => @unpublished.clear()
  }
}

// Returns the subjects that have a new reading.
fn Ledger.add_readings(edit self, arrival: Arrival, received_at: Moment) -> List<Subject> {
  claim every subject: Subject {
    every part: Serial {
      had = (old self).history.of_part(subject, part)
      @history.of_part(subject, part) == after_arrival(had, subject, part, arrival, received_at)
        and (result.has(subject) or @history.of_part(subject, part) == had)
    }
  }

  Measurement { line, serial, measured_at, values } = arrival.measurement
  var subjects = List<Subject>()
  for feature, value in values {
    invariant every subject: Subject {
      every part: Serial {
        had = (old self).history.of_part(subject, part)
        @history.of_part(subject, part)
            == (if _rest.has(subject.feature) {
              had
            } else {
              after_arrival(had, subject, part, arrival, received_at)
            })
          and (subjects.has(subject) or @history.of_part(subject, part) == had)
      }
    }

    subject = Subject { line, feature }
    reading = Reading { value, measured_at, received_at, file: arrival.file }
    if @history.add(subject, serial, reading) { subjects.push(subject) }
  }

  subjects
}

// A subject with no rule isn't judged, so deleting a rule leaves its holds in force.
fn Ledger.evidence(self, subject: Subject, current: Rules) -> Evidence? {
  rule = try current.get(subject)
  Evidence { subject, suspicions: assessment.assess(@history.samples(subject, rule), rule) }
}

// Queues the batch's notices, and adopts its rules.
fn Ledger.finish(edit self, batch: Batch) {
  follows_new_rules = batch.rules is not none and not @rules.lines.is_empty()
  for notice in batch.notices {
    @notice_count += 1
    @unpublished.push(Issued { sequence: @notice_count, at: batch.at, follows_new_rules, notice })
  }

  if batch.rules is some(current) { @rules = current }
}
