// All that the watcher knows. Each change gives an Entry, and replaying those rebuilds it.
part proofs/ledger

import bytes { Bytes }
import ./assessment
import ./decisions { Decision, DecisionNotice, Decisions }
import ./history { History, Sample }
import ./holds { Evidence, Holds, HoldNotice }
import ./measurement { Measurement, Serial }
import ./readings { Reading }
import ./rules { Rule, Rules, Subject }
import ./spans

pub data Arrival { file: Text, measurement: Measurement }

// What was new at one moment, and the notices that it led to. They're saved as one entry, so that a
// crash can't keep a failing reading and lose its hold.
pub data Batch {
  at: Moment,
  rules: Rules?,
  arrivals: List<Arrival>,
  hold_notices: List<HoldNotice>,
  decision_notices: List<DecisionNotice> = [],
}

// The record has these fields under their first names.
pub Batch is Bytes {
  hold_notices as "notices"
  decision_notices as "decided"
}

pub type Notice = hold(HoldNotice) | decision(DecisionNotice)

fn Batch.notice_count(self) -> Int { @hold_notices.size + @decision_notices.size }

// The holds' notices are issued first.
fn Batch.notice(self, at: Int) -> Notice {
  require 0 <= at < @notice_count()

  if at < @hold_notices.size {
    :hold(@hold_notices[at])
  } else {
    :decision(@decision_notices[at - @hold_notices.size])
  }
}

// :published says that every notice so far has been written out.
pub type Entry = batch(Batch) | published

pub Entry is Bytes { is_saved = true }

// A notice, with its place among all of the plant's notices.
pub data Issued { sequence: Int, at: Moment, follows_new_rules: Bool, notice: Notice }

pub type Ledger {
  pub readonly rules: Rules,
  pub readonly history: History,
  pub readonly holds: Holds,
  pub readonly decisions: Decisions = Decisions.new(),
  pub readonly unpublished: List<Issued> = [],
  pub readonly notice_count: Int = 0,
}

// Rules 1 and 2: the parts that are held for a subject are just those that its samples make
// suspect.
spec fn is_judged(holds: Holds, history: History, subject: Subject, rule: Rule) -> Bool {
  any samples: List<Sample> {
    history.has_samples(subject, rule, samples) and every serial: Serial {
      holds.is_held_for(subject, serial) == assessment.is_suspect(samples, rule, serial)
    }
  }
}

// Its holds also never overlap, and it has none until it's been measured.
spec fn Ledger.is_right_about(self, subject: Subject) -> Bool {
  (if @rules.get(subject) is some(rule) { is_judged(@holds, @history, subject, rule) })
    and @holds.has_no_overlap(subject)
    and (@history.has_measured(subject)
      or every serial: Serial { not @holds.is_held_for(subject, serial) })
}

// Until it's revoked, an acceptance is suspended just while the reading that counts for one of its
// parts is out of range.
spec fn is_reviewed(decisions: Decisions, history: History, subject: Subject, rule: Rule) -> Bool {
  every number: Int {
    if decisions.numbered(number) is some(each)
        and each.subject == subject
        and each.is_under_review() {
      (each.status is :suspended) == any serial: Serial {
        each.covers(serial) and history.is_out_of_range(subject, rule, serial)
      }
    }
  }
}

// And none is suspended until its subject has been measured.
pub spec fn Ledger.has_reviewed(self, subject: Subject) -> Bool {
  (if @rules.get(subject) is some(rule) { is_reviewed(@decisions, @history, subject, rule) })
    and (@history.has_measured(subject) or @decisions.agrees_with(subject, []))
}

// Whether all that these notices release is neither scrapped nor still held.
pub spec fn Ledger.allows_releases(
  self,
  hold_notices: [HoldNotice],
  decision_notices: [DecisionNotice],
) -> Bool {
  @holds.allows_releases(hold_notices, @decisions) and every notice in decision_notices {
    every serial: Serial {
      not spans.is_covered(notice.released, serial)
        or @holds.is_free(notice.decision.subject.line, serial, @decisions)
    }
  }
}

pub spec fn Ledger.has_judged_all(self) -> Bool {
  every subject: Subject {
    if @history.has_measured(subject) and @rules.get(subject) is some(rule) {
      is_judged(@holds, @history, subject, rule)
        and is_reviewed(@decisions, @history, subject, rule)
    }
  }
}

pub fn Ledger.new() -> Ledger {
  claim every subject: Subject {
    result.is_right_about(subject) and result.has_reviewed(subject)
  }

  Ledger { rules: Rules { lines: Map() }, history: History.new(), holds: Holds.new() }
}

// A part's readings of one feature, once this file has been read at `now`.
spec fn after_arrival(
  had: [Reading],
  subject: Subject,
  part: Serial,
  arrival: Arrival,
  now: Moment,
) -> [Reading] {
  Measurement { line, serial, measured_at, values } = arrival.measurement
  if line != subject.line or serial != part { return had }
  value = values.get(subject.feature) else return had
  if had.any(kept => kept.value == value and kept.measured_at == measured_at) { return had }
  had + [Reading { value, measured_at, received_at: now, file: arrival.file }]
}

spec fn after_arrivals(
  had: [Reading],
  subject: Subject,
  part: Serial,
  arrivals: [Arrival],
  now: Moment,
) -> [Reading] {
  last = arrivals.last() else return had
  earlier = after_arrivals(had, subject, part, arrivals[..arrivals.size - 1], now)
  after_arrival(earlier, subject, part, last, now)
}

// Whether a history is the earlier one with every value in these files, and nothing else.
spec fn has_recorded(history: History, earlier: History, arrivals: [Arrival], now: Moment) -> Bool {
  every subject: Subject {
    every part: Serial {
      history.of_part(subject, part)
        == after_arrivals(earlier.of_part(subject, part), subject, part, arrivals, now)
    }
  }
}

spec fn decisions_in(notices: [DecisionNotice]) -> [Decision] {
  notices.map(notice => notice.decision)
}

// Whether this ledger is the earlier one with just the batch's changes, and has its notices queued.
pub spec fn Ledger.follows(self, earlier: Ledger, batch: Batch) -> Bool {
  has_recorded(@history, earlier.history, batch.arrivals, batch.at)
    and @holds.follows(earlier.holds, batch.hold_notices)
    and @decisions.follows(earlier.decisions, decisions_in(batch.decision_notices))
    and identical(@rules, batch.rules else earlier.rules)
    and @has_queued(earlier, batch)
}

spec fn Ledger.has_queued(self, earlier: Ledger, batch: Batch) -> Bool {
  waiting = earlier.unpublished.size
  @notice_count == earlier.notice_count + batch.notice_count()
    and @unpublished.size == waiting + batch.notice_count()
    and @unpublished[..waiting] == earlier.unpublished
    and every i in 0..batch.notice_count() {
      @unpublished[waiting + i].notice == batch.notice(i)
        and @unpublished[waiting + i].sequence == earlier.notice_count + i + 1
    }
}

spec fn Ledger.is_unchanged_for(self, subject: Subject, earlier: Ledger) -> Bool {
  @holds.is_unchanged_for(subject, earlier.holds)
    and @decisions.is_unchanged_for(subject, earlier.decisions)
}

spec fn Ledger.knows_the_same_as(self, other: Ledger) -> Bool {
  (every subject: Subject {
    @rules.get(subject) == other.rules.get(subject) and every part: Serial {
      @history.of_part(subject, part) == other.history.of_part(subject, part)
    }
  })
    and (every number: Int { @holds.numbered(number) == other.holds.numbered(number) })
    and (every number: Int {
      @decisions.numbered(number) == other.decisions.numbered(number)
    })
    and @notice_count == other.notice_count
}

// Whether reading this file would add nothing to the record.
pub fn Ledger.has_on_record(self, measured: Measurement) -> Bool {
  Measurement { line, serial, measured_at, values } = measured
  every feature, value in values {
    @history.of_part(Subject { line, feature }, serial)
      .any(kept => kept.value == value and kept.measured_at == measured_at)
  }
}

pub spec fn Ledger.is_up_to_date(self, line: Str, arrivals: [Arrival]) -> Bool {
  every arrival in arrivals {
    arrival.measurement.line != line or @has_on_record(arrival.measurement)
  }
}

// Takes in the current rules and some files, and returns what has to be saved, if anything was new.
pub fn Ledger.take_in(edit self, current: Rules, arrivals: [Arrival], now: Moment) -> Batch? {
  claim has_recorded(@history, (old self).history, arrivals, now)
  claim every subject: Subject { @rules.get(subject) == current.get(subject) }
  claim every subject: Subject {
    if (old self).is_right_about(subject) { @is_right_about(subject) }
  }

  claim every subject: Subject {
    if (old self).has_reviewed(subject) { @has_reviewed(subject) }
  }

  claim @decisions.keeps((old self).decisions)

  // Deleting a rule releases nothing.
  claim every subject: Subject {
    if current.get(subject) is none { @is_unchanged_for(subject, old self) }
  }

  // A file that's been deleted or damaged gives no arrival, and so changes nothing.
  claim if arrivals.is_empty() and current == (old self).rules { identical(self, old self) }

  // So once `check` has cleared a part, a scan of the same files doesn't go on to hold it, even if
  // it brings in new rules for another line.
  claim every subject: Subject {
    if current.lines.get(subject.line) == (old self).rules.lines.get(subject.line)
        and (old self).is_up_to_date(subject.line, arrivals) {
      @is_unchanged_for(subject, old self)
    }
  }

  // The batch has all that changed, and releases no part that's scrapped or still held.
  claim if result is some(saved) {
    @follows(old self, saved) and @allows_releases(saved.hold_notices, saved.decision_notices)
  } else {
    @knows_the_same_as(old self)
  }

  var batch = Batch { at: now, rules: none, arrivals: [], hold_notices: [] }
  var affected = Set<Subject>()
  for at, arrival in arrivals {
    invariant has_recorded(@history, (old self).history, arrivals[..at], now)
    invariant has_recorded(@history, (old self).history, batch.arrivals, now)
    invariant every subject: Subject {
      every part: Serial {
        had = (old self).history.of_part(subject, part)
        has = @history.of_part(subject, part)
        had.size <= has.size and (affected.has(subject) or has == had)
      }
    }

    invariant every subject in affected { not (old self).is_up_to_date(subject.line, arrivals) }

    subjects = @add_readings(arrival, now)
    if not subjects.is_empty() { batch.arrivals.push(arrival) }
    affected.extend(subjects)
  }

  if current != @rules {
    batch.rules = current
    measured = @history.measured_subjects()
    affected.extend(measured.filter(subject => current.get(subject) != @rules.get(subject)))
  } else if affected.is_empty() {
    prove every subject: Subject {
      if (old self).is_right_about(subject) { @is_right_about(subject) }
    } by {
      stays_right(self, old self, subject)
    }

    return none
  }

  (hold_notices, decision_notices) = @judge(affected, current)
  batch.hold_notices = hold_notices
  batch.decision_notices = decision_notices
  @finish(batch)
  prove every subject: Subject {
    if (old self).is_right_about(subject) { @is_right_about(subject) }
  } by {
    if affected.has(subject) and current.get(subject) is some(rule) {
      is_right_once_judged(self, subject, rule)
    } else if @history.has_measured(subject) {
      stays_right(self, old self, subject)
    } else {
      is_right_while_unmeasured(self, old self, subject)
    }
  }

  batch
}

// Judges every subject afresh, since the version that wrote the record may have judged otherwise.
// Returns what has to be saved, if any hold or acceptance has changed.
pub fn Ledger.judge_all(edit self, now: Moment) -> Batch? {
  claim @has_judged_all()
  claim every subject: Subject {
    if (old self).is_right_about(subject) { @is_right_about(subject) }
  }

  claim every subject: Subject {
    if (old self).has_reviewed(subject) { @has_reviewed(subject) }
  }

  claim @decisions.keeps((old self).decisions)
  claim every subject: Subject {
    if @rules.get(subject) is none { @is_unchanged_for(subject, old self) }
  }

  claim if result is some(saved) {
    @follows(old self, saved) and @allows_releases(saved.hold_notices, saved.decision_notices)
  } else {
    @knows_the_same_as(old self)
  }

  measured = Set.of(@history.measured_subjects())
  (hold_notices, decision_notices) = @judge(measured, @rules)
  batch = Batch { at: now, rules: none, arrivals: [], hold_notices, decision_notices }
  @finish(batch)
  prove every subject: Subject {
    if (old self).is_right_about(subject) { @is_right_about(subject) }
  } by {
    if measured.has(subject) and @rules.get(subject) is some(rule) {
      is_right_once_judged(self, subject, rule)
    } else if @history.has_measured(subject) {
      stays_right(self, old self, subject)
    }
  }

  if batch.notice_count() == 0 { none } else { batch }
}

// Brings the holds and acceptances of these subjects into line with their readings.
fn Ledger.judge(
  edit self,
  affected: Set<Subject>,
  current: Rules,
) -> (List<HoldNotice>, List<DecisionNotice>) {
  claim every subject: Subject {
    if affected.has(subject) and current.get(subject) is some(rule) {
      is_judged(@holds, @history, subject, rule)
        and @holds.has_no_overlap(subject)
        and is_reviewed(@decisions, @history, subject, rule)
    } else {
      @is_unchanged_for(subject, old self)
    }
  }

  claim @holds.follows((old self).holds, result.0) and @allows_releases(result.0, result.1)
  claim @decisions.follows((old self).decisions, decisions_in(result.1))
    and @decisions.keeps((old self).decisions)

  evidence = affected.filter_map(subject => @evidence(subject, current))

  // Each notice is worked out after both kinds of change, so that none undoes another's.
  changed = @decisions.update(evidence)
  hold_notices = @holds.update(evidence, @decisions)
  prove every found in evidence {
    current.get(found.subject) is some(rule) and is_judged(@holds, @history, found.subject, rule)
  } by {
    if current.get(found.subject) is some(rule) { is_judged_by(@holds, @history, found, rule) }
  }

  prove every found in evidence {
    current.get(found.subject) is some(rule)
      and is_reviewed(@decisions, @history, found.subject, rule)
  } by {
    if current.get(found.subject) is some(rule) {
      is_reviewed_by(@decisions, @history, found, rule)
    }
  }

  (hold_notices, changed.map(decision => @notice_of(decision)))
}

// Records a decision that's new or newly revoked, and returns what has to be saved.
pub fn Ledger.record_decision(edit self, decision: Decision, now: Moment) -> Batch {
  claim @follows(old self, result)
    and @allows_releases(result.hold_notices, result.decision_notices)
  claim every number: Int {
    @decisions.numbered(number)
      == if number == decision.number { decision } else { (old self).decisions.numbered(number) }
  }

  @decisions.apply(decision)
  decision_notices: List<DecisionNotice> = [@notice_of(decision)]
  batch = Batch { at: now, rules: none, arrivals: [], hold_notices: [], decision_notices }
  @finish(batch)
  batch
}

// Says what a decision's new status means for its parts, once all other changes have been made.
fn Ledger.notice_of(self, decision: Decision) -> DecisionNotice {
  claim result.decision == decision
  claim every serial: Serial {
    spans.is_covered(result.released, serial)
      == (decision.status is :accepted | :restored
        and decision.covers(serial)
        and @holds.is_free(decision.subject.line, serial, @decisions))
  }

  claim every serial: Serial {
    spans.is_covered(result.held_again, serial)
      == (decision.status is :suspended | :revoked(_)
        and decision.covers(serial)
        and @holds.is_still_held(decision.subject.line, serial, @decisions))
  }

  line = decision.subject.line
  var notice = DecisionNotice { decision }

  // A decision may have thousands of ranges, so they're worked out together.
  whole = spans.extent(decision.parts) else return notice
  held = @holds.still_held_near(line, whole, @decisions)
  match decision.status {
    :scrapped => {}
    :suspended | :revoked(_) => notice.held_again = spans.in_both(decision.parts, held)
    :accepted | :restored => {
      free = whole.without(held + @decisions.scrapped_near(line, whole))
      notice.released = spans.in_both(decision.parts, free)
    }
  }

  notice
}

pub fn Ledger.apply(edit self, entry: Entry) {
  claim if entry is :batch(saved) {
    @follows(old self, saved)
  } else {
    @knows_the_same_as(old self) and @has_judged_all() == (old self).has_judged_all()
  }

  match entry {
    :batch(batch) => {
      for at, arrival in batch.arrivals {
        invariant has_recorded(@history, (old self).history, batch.arrivals[..at], batch.at)

        _ = @add_readings(arrival, batch.at)
      }

      for at, notice in batch.hold_notices {
        invariant @holds.follows((old self).holds, batch.hold_notices[..at])

        @holds.apply(notice)
      }

      for at, notice in batch.decision_notices {
        invariant @decisions.follows(
          (old self).decisions,
          decisions_in(batch.decision_notices)[..at],
        )

        @decisions.apply(notice.decision)
      }

      @finish(batch)
    }
    :published => @unpublished.clear()
  }
}

// Returns the subjects that have a new reading.
fn Ledger.add_readings(edit self, arrival: Arrival, received_at: Moment) -> List<Subject> {
  claim every subject: Subject {
    every part: Serial {
      had = (old self).history.of_part(subject, part)
      @history.of_part(subject, part) == after_arrival(had, subject, part, arrival, received_at)
        and (result.has(subject) or @history.of_part(subject, part) == had)
    }
  }

  claim every subject in result {
    subject.line == arrival.measurement.line and not (old self).has_on_record(arrival.measurement)
  }

  Measurement { line, serial, measured_at, values } = arrival.measurement
  var subjects = List<Subject>()
  for feature, value in values {
    invariant every subject: Subject {
      every part: Serial {
        had = (old self).history.of_part(subject, part)
        @history.of_part(subject, part)
            == (if _rest.has(subject.feature) {
              had
            } else {
              after_arrival(had, subject, part, arrival, received_at)
            })
          and (subjects.has(subject) or @history.of_part(subject, part) == had)
      }
    }

    subject = Subject { line, feature }
    reading = Reading { value, measured_at, received_at, file: arrival.file }
    if @history.add(subject, serial, reading) { subjects.push(subject) }
  }

  subjects
}

spec fn is_evidence(found: Evidence, history: History, rule: Rule) -> Bool {
  any samples: List<Sample> {
    history.has_samples(found.subject, rule, samples) and every serial: Serial {
      found.suspicions.any(each => each.span.covers(serial))
        == assessment.is_suspect(samples, rule, serial)
    }
  }
}

// A subject with no rule isn't judged, so deleting a rule leaves its holds and acceptances alone.
fn Ledger.evidence(self, subject: Subject, current: Rules) -> Evidence? {
  claim (result is none) == (current.get(subject) is none)
  claim if result is some(found) and current.get(subject) is some(rule) {
    found.subject == subject
      and found.is_in_order()
      and is_evidence(found, @history, rule)
      and found.failures.is_sorted()
      and every serial: Serial {
        found.failures.has(serial) == @history.is_out_of_range(subject, rule, serial)
      }
  }

  rule = try current.get(subject)
  samples = @history.samples(subject, rule)
  Evidence {
    subject,
    suspicions: assessment.assess(samples, rule),
    failures: assessment.failures(samples, rule),
  }
}

// Queues the batch's notices, and adopts its rules.
fn Ledger.finish(edit self, batch: Batch) {
  claim identical(@rules, batch.rules else (old self).rules)
  claim @has_queued(old self, batch)

  follows_new_rules = batch.rules is not none and not @rules.lines.is_empty()
  for at in 0..batch.notice_count() {
    notice = batch.notice(at)
    @notice_count += 1
    @unpublished.push(Issued { sequence: @notice_count, at: batch.at, follows_new_rules, notice })
  }

  if batch.rules is some(current) { @rules = current }
}
