// A test fails if it takes too many steps, so these catch a stall on any machine. Don't give them a
// time limit, which lifts that one. slow/large_lot.py times the built program.
import ./closeout { DecisionRequest, RevokeRequest }
import ./decisions { Decision, DecisionNotice, Status }
import ./inbox { Survey }
import ./ledger { Arrival, Batch, Ledger }
import ./measurement { Measurement, Value }
import ./rules { Rule, Rules, Subject }
import ./spans { Span }

const decided_count = 5000
const lot_end = 10 * decided_count

const rule = Rule { min: 10, max: 20, drift_samples: 6 }

const both_features = Rules {
  lines: Map.of_pairs([("A", Map.of_pairs([("bore", rule), ("length", rule)]))]),
}

fn measure(edit known: Ledger, feature: Str, serial: Int, value: Value, minute: Int = 0) -> Batch {
  measured_at = Moment.from_seconds(60 * minute)
  measurement = Measurement {
    line: "A",
    serial,
    measured_at,
    values: Map.of_pairs([(feature, value)]),
  }

  known.take_in(both_features, [Arrival { file: "f", measurement }], measured_at)
    else panic("the reading is new")
}

// Holds 1 and 2 are on the lot's bores and lengths, and every tenth part has its own decision.
fn large_lot(status: Status) -> Ledger {
  var known = Ledger.new()
  for failing in ["bore", "length"] { _ = measure(edit known, failing, lot_end + 1, 25) }
  decision_notices = List.filled_by(decided_count, i => DecisionNotice {
    decision: Decision {
      number: i + 1,
      status,
      subject: Subject { line: "A", feature: "bore" },
      parts: [Span { first: 10 * i + 10, last: 10 * i + 10 }],
      at: Moment.epoch(),
      by: "QA",
      why: "sorted",
    },
  })

  known.apply(:batch(Batch {
    at: Moment.epoch(),
    rules: none,
    arrivals: [],
    hold_notices: [],
    decision_notices,
  }))

  known
}

fn accept_lot(edit known: Ledger, hold: Int) -> DecisionNotice {
  request = DecisionRequest {
    choice: :accept,
    hold,
    revision: 1,
    first: 1,
    last: lot_end,
    by: "QA",
    why: "sorted",
  }

  batch = closeout.accept(edit known, request, Survey {}, :usable(both_features), Moment.epoch())
  batch.decision_notices[0]
}

test "no change to an acceptance stalls, whatever thousands of decisions it goes around" {
  var known = large_lot(each(Status.scrapped, Status.accepted))
  rest = List.filled_by(decided_count, i => Span { first: 10 * i + 1, last: 10 * i + 9 })
  is_length_accepted = each(true, false)
  if is_length_accepted { _ = accept_lot(edit known, 2) }
  released: List<Span> = if is_length_accepted { rest } else { [] }

  accepted = accept_lot(edit known, 1)
  expect accepted.released == released
  suspended = measure(edit known, "bore", 5, 25, minute: 1)
  expect suspended.decision_notices.map(notice => notice.held_again) == [rest]
  restored = measure(edit known, "bore", 5, 15, minute: 2)
  expect restored.decision_notices.map(notice => notice.released) == [released]

  request = RevokeRequest { decision: accepted.decision.number, by: "QA", why: "mistyped" }
  revoked = closeout.revoke(edit known, request, Moment.epoch())
  first = if is_length_accepted { 6 } else { 1 }  // The bore's hold now starts after that pass.
  expect revoked.decision_notices[0].held_again == [Span { first, last: 9 }] + rest[1..]
}
