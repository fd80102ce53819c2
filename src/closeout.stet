// Turns an inspector's request into a decision or a revocation, or says why it can't be one.
import bytes { Bytes }
import ./assessment
import ./decisions { Decision, Revocation }
import ./doubts { doubts_about, is_beyond_doubt }
import ./holds { Hold }
import ./inbox { Survey }
import ./ledger { Batch, Ledger }
import ./measurement { Name, Serial }
import ./rules { RulesFile, Subject }
import ./spans { Span }
import ./wording

pub type Choice = accept | scrap

pub data DecisionRequest {
  choice: Choice,
  hold: Int,
  revision: Int,
  first: Serial,
  last: Serial,
  by: Name,
  why: Name,
}

pub DecisionRequest is Bytes

pub data RevokeRequest { decision: Int, by: Name, why: Name }

pub RevokeRequest is Bytes

pub type Request = decide(DecisionRequest) | revoke(RevokeRequest)

pub data Refusal { reason: Text }

spec fn would_take(known: Ledger, hold: Hold, request: DecisionRequest, serial: Int) -> Bool {
  request.first <= serial <= request.last and match request.choice {
    :accept => hold.still_holds(serial, known.decisions)
    :scrap => not known.decisions.is_scrapped(hold.subject.line, serial)
  }
}

spec fn has_sound_range(known: Ledger, hold: Hold, request: DecisionRequest) -> Bool {
  hold.span.covers(request.first)
    and hold.span.covers(request.last)
    and known.history.has_reached(hold.subject.line, request.last)
    and any serial: Serial { would_take(known, hold, request, serial) }
}

spec fn is_acceptable(
  known: Ledger,
  hold: Hold,
  request: DecisionRequest,
  surveyed: Survey,
  on_file: RulesFile,
) -> Bool {
  known.rules.get(hold.subject) is some(rule) and every serial: Serial {
    if would_take(known, hold, request, serial) {
      is_beyond_doubt(known, surveyed, on_file, hold.subject.line, serial)
        and not known.history.is_out_of_range(hold.subject, rule, serial)
    }
  }
}

// Whether the batch adds one decision, on just the parts that were asked for, and changes nothing
// else.
spec fn adds_decision(known: Ledger, was: Ledger, request: DecisionRequest, batch: Batch) -> Bool {
  number = was.decisions.last_number + 1
  was.holds.numbered(request.hold) is some(named)
    and known.decisions.numbered(number) is some(made)
    and made.subject == named.subject
    and made.status == (if request.choice is :accept { :accepted } else { :scrapped })
    and (every serial: Serial {
      made.covers(serial) == would_take(was, named, request, serial)
    })
    and (every other: Int {
      other == number or known.decisions.numbered(other) == was.decisions.numbered(other)
    })
    and identical(known.holds, was.holds)
    and identical(known.history, was.history)
    and identical(known.rules, was.rules)
    and (every subject: Subject {
      if was.has_reviewed(subject) { known.has_reviewed(subject) }
    })
    and known.follows(was, batch)
    and known.allows_releases(batch.hold_notices, batch.decision_notices)
}

// Accepts the parts in a range that a hold still holds, and returns what has to be saved.
pub fn accept(
  edit known: Ledger,
  request: DecisionRequest,
  surveyed: Survey,
  on_file: RulesFile,
  now: Moment,
) -> Batch {
  proved require request.choice is :accept

  spec was = old known
  claim succeeds
    == (was.holds.numbered(request.hold) is some(named)
      and named.revision == request.revision
      and has_sound_range(was, named, request)
      and is_acceptable(was, named, request, surveyed, on_file))
  claim if succeeds { adds_decision(known, was, request, result) } else { identical(known, was) }

  decision = draft_decision(known, request, now)
  check_acceptance(known, decision, surveyed, on_file)
  known.record_decision(decision, now)
}

// Scraps the parts in a range of a hold, and returns what has to be saved. That frees no part, so
// it needs neither the inbox nor the rules.
pub fn scrap(edit known: Ledger, request: DecisionRequest, now: Moment) -> Batch {
  proved require request.choice is :scrap

  spec was = old known
  claim succeeds
    == (was.holds.numbered(request.hold) is some(named)
      and named.revision == request.revision
      and has_sound_range(was, named, request))
  claim if succeeds { adds_decision(known, was, request, result) } else { identical(known, was) }

  decision = draft_decision(known, request, now)
  known.record_decision(decision, now)
}

fn draft_decision(known: Ledger, request: DecisionRequest, now: Moment) -> Decision {
  hold = find_hold(known, request)
  Decision {
    number: known.decisions.last_number + 1,
    status: if request.choice is :accept { :accepted } else { :scrapped },
    subject: hold.subject,
    parts: parts_to_take(known, hold, request),
    at: now,
    by: request.by,
    why: request.why,
  }
}

fn find_hold(known: Ledger, request: DecisionRequest) -> Hold {
  number = request.hold
  hold = known.holds.numbered(number) else {
    has_ended = 1 <= number <= known.holds.last_number
    why = if has_ended { "was withdrawn or merged" } else { "doesn't exist" }
    fail Refusal { reason: "hold {number} {why}" }
  }

  if hold.revision != request.revision {
    fail Refusal { reason: "hold {number} is at revision {hold.revision}, not {request.revision}" }
  }

  hold
}

fn parts_to_take(known: Ledger, hold: Hold, request: DecisionRequest) -> List<Span> {
  claim succeeds == has_sound_range(known, hold, request)
  claim if succeeds {
    every serial: Serial {
      spans.is_covered(result, serial) == would_take(known, hold, request, serial)
    }
  }

  DecisionRequest { first, last, .. } = request
  line = hold.subject.line
  if first > last {
    fail Refusal { reason: "the range {first} to {last} is backwards" }
  }

  if not hold.span.covers(first) or not hold.span.covers(last) {
    covered = wording.span_text(hold.span)
    fail Refusal { reason: "the range reaches outside hold {hold.number}, which is on {covered}" }
  }

  if not known.history.has_reached(line, last) {
    fail Refusal { reason: "{last} is past the highest serial that line {line} has measured" }
  }

  range = Span { first, last }
  (taken_already, verb) = match request.choice {
    :accept => (known.decisions.exempt_near(hold.subject, range), "accepted or scrapped")
    :scrap => (known.decisions.scrapped_near(line, range), "scrapped")
  }

  parts = range.without(taken_already)
  if parts.is_empty() {
    fail Refusal { reason: "every part in the range is already {verb}" }
  }

  prove spans.is_covered(parts, parts[0].first) and would_take(known, hold, request, parts[0].first)
  parts
}

fn check_acceptance(known: Ledger, decision: Decision, surveyed: Survey, on_file: RulesFile) {
  subject = decision.subject
  rule = known.rules.get(subject)
    else fail Refusal { reason: "line {subject.line} has no rule for {subject.feature}" }
  reasons = doubts_about(known, surveyed, on_file, subject.line, decision.parts)
  if reasons.first() is some(reason) { fail Refusal { reason } }
  failures = assessment.failures(known.history.samples(subject, rule), rule)
  if decision.first_of(failures) is some(serial) {
    fail Refusal { reason: "part {serial} is out of range on {subject.feature}" }
  }
}

// Takes back a whole acceptance, and returns what has to be saved.
pub fn revoke(edit known: Ledger, request: RevokeRequest, now: Moment) -> Batch {
  spec was = old known
  claim succeeds
    == (was.decisions.numbered(request.decision) is some(named)
      and named.status is not :scrapped | :revoked(_))
  claim if fails { identical(known, was) }

  // The decision stays as it was made, with the revocation beside it, and nothing else changes.
  claim if succeeds and was.decisions.numbered(request.decision) is some(named) {
    known.decisions.numbered(request.decision) is some(kept)
      and kept.is_same_but_for_status(named)
      and kept.status == :revoked(Revocation { at: now, by: request.by, why: request.why })
  }

  claim every other: Int {
    other == request.decision or known.decisions.numbered(other) == was.decisions.numbered(other)
  }

  claim known.decisions.last_number == was.decisions.last_number
  claim identical(known.holds, was.holds)
    and identical(known.history, was.history)
    and identical(known.rules, was.rules)
  claim every subject: Subject {
    if was.has_reviewed(subject) { known.has_reviewed(subject) }
  }

  // Its one notice fetches back each of the decision's parts that's now held.
  claim if succeeds and was.decisions.numbered(request.decision) is some(named) {
    known.follows(was, result)
      and result.hold_notices.is_empty()
      and result.decision_notices.size == 1
      and every serial: Serial {
        is_held = known.holds.is_still_held(named.subject.line, serial, known.decisions)
        spans.is_covered(result.decision_notices[0].held_again, serial)
            == (named.covers(serial) and is_held)
          and not spans.is_covered(result.decision_notices[0].released, serial)
      }
  }

  // Whatever number is typed, no part that was held or scrapped becomes free to ship.
  claim every line: Text {
    every serial: Serial {
      if known.holds.is_free(line, serial, known.decisions) {
        was.holds.is_free(line, serial, was.decisions)
      }
    }
  }

  acceptance = find_acceptance(known, request.decision)
  revocation = Revocation { at: now, by: request.by, why: request.why }
  known.record_decision(Decision { ..acceptance, status: :revoked(revocation) }, now)
}

fn find_acceptance(known: Ledger, number: Int) -> Decision {
  decision = known.decisions.numbered(number)
    else fail Refusal { reason: "decision {number} doesn't exist" }
  match decision.status {
    :accepted | :suspended | :restored => decision
    :revoked(_) => fail Refusal { reason: "decision {number} is already revoked" }
    :scrapped => fail Refusal { reason: "decision {number} scrapped its parts, which is permanent" }
  }
}
