import ./fixtures { decisions_of, revoked, span }

const bore = Subject { line: "A", feature: "bore" }

test "a hold's parts are shared out in order, and scrapping wins over accepting" {
  made = decisions_of([
    (:accepted, "bore", span(20, 39)),
    (:accepted, "bore", span(5, 19)),
    (:scrapped, "length", span(31, 35)),
    (:scrapped, "bore", span(30, 30)),
  ])
  expect made.breakdown(bore, span(11, none)) == Breakdown {
    accepted: [span(11, 29), span(36, 39)],
    scrapped: [span(30, 35)],
    still_held: [span(40, none)],
  }

  expect made.breakdown(bore, span(40, none)) is none
  expect made.breakdown(Subject { ..bore, line: "B" }, span(11, none)) is none
}

test "an acceptance counts only for its feature, and not while it's suspended" {
  parts = span(11, 29)
  expect decisions_of([(:accepted, "length", parts)]).breakdown(bore, parts) is none
  expect decisions_of([(:suspended, "bore", parts)]).breakdown(bore, parts)
    == Breakdown { accepted: [], scrapped: [], still_held: [parts] }
  expect decisions_of([(:restored, "bore", parts)]).breakdown(bore, parts)
    == Breakdown { accepted: [parts], scrapped: [], still_held: [] }
}

test "a revoked acceptance bears on no hold, and is neither suspended nor restored" {
  parts = span(11, 29)
  var made = decisions_of([(revoked, "bore", parts)])
  failures: List<Serial> = if each(true, false) { [20] } else { [] }
  expect made.update([Evidence { subject: bore, suspicions: [], failures }]).is_empty()
  expect made.breakdown(bore, parts) is none and not made.is_accepted(bore, 20)
  expect made.on_part("A", 20).map(decision => decision.status) == [revoked]
}
