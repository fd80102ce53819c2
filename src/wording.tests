import ./decisions { Status }
import ./fixtures { japan, span }
import ./rules { Subject }
import ./sent_notices { notices_shown_by }

fn hold_on(parts: Span) -> Hold {
  first = Sample { serial: 20, value: 25 }
  last = Sample { serial: 30, value: 25.06 }
  Hold {
    number: 3,
    revision: 2,
    subject: Subject { line: "A", feature: "内径" },
    span: parts,
    findings: [
      Finding { fault: :rising, count: 6, first, last },
      Finding { fault: :above_limit, count: 1, first: last, last },
    ],
  }
}

fn text_in_japan(notice: HoldNotice, follows_new_rules: Bool) -> Text {
  notice_text(
    Issued { sequence: 7, at: Moment.epoch(), follows_new_rules, notice: :hold(notice) },
    japan(),
  )
}

test "a revision says what to hold, why, and what has changed" {
  notice = HoldNotice {
    hold: hold_on(span(16, none)),
    action: :revised,
    previous_span: span(11, 39),
    released: [span(11, 15)],
  }

  expect text_in_japan(notice, false) == """
    Hold 3 (line A, 内径) revised: 16 and every later part

    Notice:               7, revision 2 of this hold
    Date:                 1970-01-01 09:00:00 JST
    Hold:                 16 and every later part
    Good sample before:   15
    Good sample after:    none yet
    Reason:               6 samples from 20 (25) to 30 (25.06) are rising steadily
    Reason:               sample 30 (25.06) is above the upper limit
    Was:                  11 to 39
    Added:                40 and every later part
    Release:              11 to 15

    """
}

test "a withdrawal names the parts that other holds still cover" {
  notice = HoldNotice {
    hold: hold_on(span(0, 39)),
    action: :withdrawn,
    previous_span: span(0, 39),
    released: [span(0, 20), span(39, 39)],
  }

  expect text_in_japan(notice, true) == """
    Hold 3 (line A, 内径) withdrawn

    Notice:               7, revision 2 of this hold
    Date:                 1970-01-01 09:00:00 JST
    Note:                 the plant's rules have just changed
    Was:                  every part up to 39
    Keep for other holds: 21 to 38
    Release:              every part up to 20, 39

    """
}

test "a revision shares out decided parts, and doesn't ask for scrapped ones to be kept" {
  notice = HoldNotice {
    hold: Hold { ..hold_on(span(21, 39)), findings: [] },
    action: :revised,
    previous_span: span(11, 39),
    released: [span(11, 15)],
    settled: [span(16, 17), span(21, 29)],
    breakdown: Breakdown { accepted: [span(21, 29)], scrapped: [], still_held: [span(30, 39)] },
  }

  expect text_in_japan(notice, false) == """
    Hold 3 (line A, 内径) revised: 21 to 39

    Notice:               7, revision 2 of this hold
    Date:                 1970-01-01 09:00:00 JST
    Hold:                 21 to 39
    Accepted:             21 to 29
    Scrapped:             nothing
    Still held:           30 to 39
    Good sample before:   20
    Good sample after:    40
    Was:                  11 to 39
    Keep for other holds: 18 to 20
    Release:              11 to 15

    """
}

test "a merge names the hold that takes over, and releases nothing" {
  parts = span(31, 59)
  notice = HoldNotice { hold: hold_on(parts), action: :merged(2), previous_span: parts }
  expect text_in_japan(notice, false) == """
    Hold 3 (line A, 内径) merged into hold 2

    Notice:               7, revision 2 of this hold
    Date:                 1970-01-01 09:00:00 JST
    Was:                  31 to 59
    Keep for other holds: 31 to 59
    Release:              nothing

    """
}

fn decision_notice(status: Status) -> Notice {
  decision = Decision {
    number: 2,
    status,
    subject: Subject { line: "A", feature: "内径" },
    parts: [span(11, 19), span(21, 29)],
    at: Moment.epoch(),
    by: "品質保証",
    why: "Notice: 99, revision 1",
  }

  :decision(DecisionNotice { decision, released: [span(11, 19)], held_again: [span(21, 29)] })
}

test "a decision's notice has its own date, and ends with what to do" {
  (status, subject, word, end) = each(
    (Status.scrapped, "(line A)", "scrapped", "Release:              11 to 19"),
    (Status.accepted, "(line A, 内径)", "accepted", "Release:              11 to 19"),
    (Status.suspended, "(line A, 内径)", "suspended", "Hold again:           21 to 29"),
    (Status.restored, "(line A, 内径)", "restored", "Release:              11 to 19"),
  )
  notice = decision_notice(status)
  issued = Issued { sequence: 7, at: Moment.epoch() + 1h, follows_new_rules: false, notice }
  expect notice_file_name(issued) == "00000007-decision-2-{word}.txt"
  expect notice_text(issued, japan()) == """
    Decision 2 {subject} {word}: 11 to 19, 21 to 29

    Notice:               7, decision 2
    Date:                 1970-01-01 10:00:00 JST
    Parts:                11 to 19, 21 to 29
    By:                   品質保証
    Why:                  Notice: 99, revision 1
    {end}

    """
}

test "a revocation's notice has its own name and reason, and the decision keeps both" {
  notice = decision_notice(fixtures.revoked)
  issued = Issued { sequence: 7, at: Moment.epoch() + 1h, follows_new_rules: false, notice }
  expect notice_file_name(issued) == "00000007-decision-2-revoked.txt"
  expect notice_text(issued, japan()) == """
    Decision 2 (line A, 内径) revoked: 11 to 19, 21 to 29

    Notice:               7, decision 2
    Date:                 1970-01-01 10:00:00 JST
    Parts:                11 to 19, 21 to 29
    By:                   検査課
    Why:                  wrong range
    Hold again:           21 to 29

    """
  :decision(DecisionNotice { decision, .. }) = notice else panic("it's a decision's")
  expect decision_text(decision, japan()) == """
    Decision 2 (line A, 内径) accepted, but revoked
    Date:                 1970-01-01 09:00:00 JST
    Parts:                11 to 19, 21 to 29
    By:                   品質保証
    Why:                  Notice: 99, revision 1
    Revoked on:           1970-01-01 10:00:00 JST
    Revoked by:           検査課
    Why revoked:          wrong range

    """
}

test "a reason says which way a sample is wrong" {
  sample = Sample { serial: 20, value: 9 }
  reasons =
    Fault.all.map(fault => finding_text(Finding { fault, count: 1, first: sample, last: sample }))
  expect reasons.map(reason => reason.replace("sample 20 (9) is ", ""))
    == ["below the lower limit", "above the upper limit", "rising steadily", "falling steadily"]
}

test "a notice gives back its place among the notices, by its text or else by a padded name" {
  sequence = each(1, 10, 9_999_999, 123_456_789)
  merge = HoldNotice { hold: hold_on(span(0, none)), action: :merged(2), previous_span: none }
  notice = each(Notice.hold(merge), decision_notice(:scrapped))
  issued = Issued { sequence, at: Moment.epoch(), follows_new_rules: false, notice }
  name = notice_file_name(issued)
  text = notice_text(issued, japan())
  expect notices_shown_by(name, text) == sequence
  expect notices_shown_by("done", "Seen by Sato\n{text}".replace("\n", "\r\n")) == sequence
  expect notices_shown_by(name, "") == if sequence == 123_456_789 { 0 } else { sequence }
}
