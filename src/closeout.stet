// Turns an inspector's request into a decision, or says why it can't be one.
import bytes { Bytes }
import ./assessment
import ./decisions { Decision }
import ./holds { Hold }
import ./inbox { Survey }
import ./ledger { Batch, Ledger }
import ./measurement { Name, Serial }
import ./queries
import ./spans { Span }
import ./wording

pub type Choice = accept | scrap

pub data Request {
  choice: Choice,
  hold: Int,
  revision: Int,
  first: Serial,
  last: Serial,
  by: Name,
  why: Name,
}

pub Request is Bytes

pub data Refusal { reason: Text }

// Returns what has to be saved. Only an acceptance looks at `surveyed`.
pub fn decide(edit known: Ledger, request: Request, surveyed: Survey, now: Moment) -> Batch {
  hold = find_hold(known, request)
  decision = Decision {
    number: known.decisions.last_number + 1,
    status: if request.choice is :accept { :accepted } else { :scrapped },
    subject: hold.subject,
    parts: parts_to_take(known, hold, request),
    at: now,
    by: request.by,
    why: request.why,
  }

  if request.choice is :accept { check_acceptance(known, decision, surveyed) }
  known.decide(decision)
}

fn find_hold(known: Ledger, request: Request) -> Hold {
  number = request.hold
  hold = known.holds.numbered(number) else {
    has_ended = 1 <= number <= known.holds.last_number
    why = if has_ended { "was withdrawn or merged" } else { "doesn't exist" }
    fail Refusal { reason: "hold {number} {why}" }
  }

  if hold.revision != request.revision {
    fail Refusal { reason: "hold {number} is at revision {hold.revision}, not {request.revision}" }
  }

  hold
}

fn parts_to_take(known: Ledger, hold: Hold, request: Request) -> List<Span> {
  Request { first, last, .. } = request
  line = hold.subject.line
  if first > last {
    fail Refusal { reason: "the range {first} to {last} is backwards" }
  }

  if not hold.span.covers(first) or not hold.span.covers(last) {
    covered = wording.span_text(hold.span)
    fail Refusal { reason: "the range reaches outside hold {hold.number}, which is on {covered}" }
  }

  if not known.history.has_reached(line, last) {
    fail Refusal { reason: "{last} is past the highest serial that line {line} has measured" }
  }

  range = Span { first, last }
  (taken_already, verb) = match request.choice {
    :accept => (known.decisions.exempt_near(hold.subject, range), "accepted or scrapped")
    :scrap => (known.decisions.scrapped_near(line, range), "scrapped")
  }

  parts = range.without(taken_already)
  if parts.is_empty() {
    fail Refusal { reason: "every part in the range is already {verb}" }
  }

  parts
}

fn check_acceptance(known: Ledger, decision: Decision, surveyed: Survey) {
  subject = decision.subject
  rule = known.rules.get(subject)
    else fail Refusal { reason: "line {subject.line} has no rule for {subject.feature}" }
  doubt = queries.unseen_name(surveyed) else queries.unread_file(known, surveyed, subject.line)
  if doubt is some(reason) { fail Refusal { reason } }
  failures = assessment.failures(known.history.samples(subject, rule), rule)
  if decision.first_of(failures) is some(serial) {
    fail Refusal { reason: "part {serial} is out of range on {subject.feature}" }
  }
}
