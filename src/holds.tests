fn span(first: Serial, last: Serial?) -> Span { Span { first, last } }

fn evidence(feature: Str, suspect: [Span], line: Str = "A") -> Evidence {
  Evidence {
    subject: Subject { line, feature },
    suspicions: suspect.map(each => Suspicion { span: each, findings: [] }),
  }
}

// Sums up each notice as its hold's number and revision, its action and what it releases.
fn Holds.told(edit self, all_evidence: [Evidence]) -> List<Text> {
  @update(all_evidence).map(notice => {
    released = notice.released.map(each => " {each.first}-{each.last.map(n => "{n}") else ""}")
    "{notice.hold.number}.{notice.hold.revision} {notice.action}{released.join("")}"
  })
}

test "a hold keeps its number as it closes, narrows and ends, and that number isn't used again" {
  var holds = Holds.new()
  expect holds.told([evidence("bore", [span(11, none)])]) == ["1.1 issued"]
  expect holds.told([evidence("bore", [span(11, none)])]).is_empty()
  expect holds.told([evidence("bore", [span(11, 39)])]) == ["1.2 revised 40-"]
  expect holds.told([evidence("bore", [span(16, 29)])]) == ["1.3 revised 11-15 30-39"]
  expect holds.told([evidence("bore", [])]) == ["1.4 withdrawn 16-29"]
  expect holds.told([evidence("bore", [span(11, 39)])]) == ["2.1 issued"]
}

test "a split releases only the gap, and a merge releases nothing" {
  var holds = Holds.new()
  _ = holds.told([evidence("bore", [span(11, 59)])])
  expect holds.told([evidence("bore", [span(11, 29), span(31, 59)])])
    == ["1.2 revised 30-30", "2.1 issued"]
  expect holds.told([evidence("bore", [span(11, 59)])]) == ["1.3 revised", "2.2 merged(1)"]
  expect holds.list().map(hold => hold.number) == [1]
}

test "a part stays held for another feature, but not for another line" {
  var holds = Holds.new()
  _ = holds.told([evidence("bore", [span(11, 39)]), evidence("bore", [span(0, none)], "B")])
  expect holds.told([evidence("bore", []), evidence("length", [span(21, 49)])])
    == ["1.2 withdrawn 11-20", "3.1 issued"]
  expect holds.covering("A", 20).is_empty()
  expect holds.covering("A", 21).map(hold => hold.number) == [3]
}
