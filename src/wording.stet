// The text that people read. Times are in the plant's own time zone.
import zone { Zone }
import ./assessment { Fault, Finding }
import ./decisions { Breakdown, Decision, DecisionNotice, Decisions, Status }
import ./history { Sample }
import ./holds { Hold, HoldNotice }
import ./ledger { Notice, Issued }
import ./measurement { Value }
import ./spans { Span }

// The names sort in the order that the notices were issued. sent_notices.stet reads them back.
pub fn notice_file_name(issued: Issued) -> Text {
  topic = match issued.notice {
    :hold(notice) => "hold-{notice.hold.number}-{action_word(notice.action)}"
    :decision(notice) => "decision-{notice.decision.number}-{status_word(notice.decision.status)}"
  }

  "{issued.sequence.zero_pad(8)}-{topic}.txt"
}

table action_word(action: holds.Action) -> Str {
  :issued    => "issued"
  :revised   => "revised"
  :merged(_) => "merged"
  :withdrawn => "withdrawn"
}

table status_word(status: Status) -> Str {
  :scrapped   => "scrapped"
  :accepted   => "accepted"
  :suspended  => "suspended"
  :restored   => "restored"
  :revoked(_) => "revoked"
}

fn title(hold: Hold) -> Text {
  "Hold {hold.number} (line {hold.subject.line}, {hold.subject.feature})"
}

fn decision_title(decision: Decision) -> Text {
  feature = if decision.status is :scrapped { "" } else { ", {decision.subject.feature}" }
  "Decision {decision.number} (line {decision.subject.line}{feature})"
}

pub fn headline(notice: Notice) -> Text {
  match notice {
    :hold(about_hold) => hold_headline(about_hold)
    :decision(DecisionNotice { decision, .. }) => {
      "{decision_title(decision)} {status_word(decision.status)}: {spans_text(decision.parts)}"
    }
  }
}

fn hold_headline(notice: HoldNotice) -> Text {
  start = "{title(notice.hold)} {action_word(notice.action)}"
  match notice.action {
    :issued | :revised => "{start}: {span_text(notice.hold.span)}"
    :merged(into) => "{start} into hold {into}"
    :withdrawn => start
  }
}

// sent_notices.stet knows a renamed notice by its Notice line.
pub fn notice_text(issued: Issued, local: Zone) -> Text {
  (topic, fields) = match issued.notice {
    :hold(notice) => ("revision {notice.hold.revision} of this hold", hold_notice_fields(notice))
    :decision(notice) => ("decision {notice.decision.number}", decision_notice_fields(notice))
  }

  var text = "{headline(issued.notice)}\n\n"
  text += field("Notice", "{issued.sequence}, {topic}")
  text += field("Date", time_text(issued.at, local))
  if issued.follows_new_rules { text += field("Note", "the plant's rules have just changed") }
  text + fields
}

fn decision_notice_fields(notice: DecisionNotice) -> Text {
  Decision { status, parts, by, why, .. } = notice.decision
  release = field("Release", spans_text(notice.released))
  hold_again = field("Hold again", spans_text(notice.held_again))
  match status {
    :scrapped | :accepted | :restored => decision_fields(parts, by, why) + release
    :suspended => decision_fields(parts, by, why) + hold_again
    :revoked(revocation) => decision_fields(parts, revocation.by, revocation.why) + hold_again
  }
}

pub fn decision_text(decision: Decision, local: Zone) -> Text {
  standing = match decision.status {
    :scrapped => "scrapped"
    :accepted | :restored => "accepted"
    :suspended => "accepted, but suspended"
    :revoked(_) => "accepted, but revoked"
  }

  var text = "{decision_title(decision)} {standing}\n"
  text += field("Date", time_text(decision.at, local))
  text += decision_fields(decision.parts, decision.by, decision.why)
  if decision.status is :revoked(revocation) {
    text += field("Revoked on", time_text(revocation.at, local))
    text += field("Revoked by", revocation.by)
    text += field("Why revoked", revocation.why)
  }

  text
}

fn decision_fields(parts: [Span], by: Str, why: Str) -> Text {
  field("Parts", spans_text(parts)) + field("By", by) + field("Why", why)
}

fn hold_notice_fields(notice: HoldNotice) -> Text {
  hold = notice.hold
  var text = "", accounted_for = notice.released + notice.settled
  if notice.action is :issued | :revised {
    text += hold_fields(hold, notice.breakdown)
    accounted_for.push(hold.span)
  }

  previous = notice.previous_span else return text
  text += field("Was", span_text(previous))
  text += spans_field("Added", hold.span.without([previous]))
  text += spans_field("Keep for other holds", previous.without(accounted_for))
  text + field("Release", spans_text(notice.released))
}

pub fn hold_text(hold: Hold, decisions: Decisions) -> Text {
  fields = hold_fields(hold, decisions.breakdown(hold.subject, hold.span))
  "{title(hold)}, revision {hold.revision}\n{fields}"
}

fn hold_fields(hold: Hold, breakdown: Breakdown?) -> Text {
  Span { first, last } = hold.span
  var text = field("Hold", span_text(hold.span))
  if breakdown is some(shares) {
    text += field("Accepted", spans_text(shares.accepted))
    text += field("Scrapped", spans_text(shares.scrapped))
    text += field("Still held", spans_text(shares.still_held))
  }

  text += field("Good sample before", if first == 0 { "none" } else { "{first - 1}" })
  text += field("Good sample after", last.map(serial => "{serial + 1}") else "none yet")
  for finding in hold.findings { text += field("Reason", finding_text(finding)) }

  text
}

table fault_text(fault: Fault) -> Str {
  :below_limit => "below the lower limit"
  :above_limit => "above the upper limit"
  :rising      => "rising steadily"
  :falling     => "falling steadily"
}

fn finding_text(finding: Finding) -> Text {
  Finding { fault, count, first, last } = finding
  if count == 1 { return "sample {sample_text(first)} is {fault_text(fault)}" }
  "{count} samples from {sample_text(first)} to {sample_text(last)} are {fault_text(fault)}"
}

fn sample_text(sample: Sample) -> Text { "{sample.serial} ({value_text(sample.value)})" }

pub fn span_text(span: Span) -> Text {
  last = span.last else {
    return if span.first == 0 { "every part" } else { "{span.first} and every later part" }
  }

  if span.first == last { return "{last}" }
  if span.first == 0 { "every part up to {last}" } else { "{span.first} to {last}" }
}

fn spans_text(parts: [Span]) -> Text {
  if parts.is_empty() { "nothing" } else { parts.map(span_text).join(", ") }
}

fn spans_field(label: Str, parts: [Span]) -> Text {
  if parts.is_empty() { "" } else { field(label, spans_text(parts)) }
}

fn field(label: Str, value: Str) -> Text { "{label}:".pad_end(22) + "{value}\n" }

pub fn value_text(value: Value) -> Text { value.text().without_trailing_zeros() }

pub fn time_text(at: Moment, local: Zone) -> Text { local.format("%Y-%m-%d %H:%M:%S %Z", at) }
