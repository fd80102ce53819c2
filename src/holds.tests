import ./fixtures { decisions_of, span }

fn evidence(feature: Str, suspect: [Span], line: Str = "A") -> Evidence {
  Evidence {
    subject: Subject { line, feature },
    suspicions: suspect.map(each => Suspicion { span: each, findings: [] }),
  }
}

// Sums up each notice as its hold's number and revision, its action and what it releases.
fn Holds.told(
  edit self,
  all_evidence: [Evidence],
  made: Decisions = Decisions.new(),
) -> List<Text> {
  @update(all_evidence, made).map(notice => {
    released = notice.released.map(each => " {each.first}-{each.last.map(n => "{n}") else ""}")
    "{notice.hold.number}.{notice.hold.revision} {notice.action}{released.join("")}"
  })
}

test "a hold keeps its number as it closes, narrows and ends, and that number isn't used again" {
  var holds = Holds.new()
  expect holds.told([evidence("bore", [span(11, none)])]) == ["1.1 issued"]
  expect holds.told([evidence("bore", [span(11, none)])]).is_empty()
  expect holds.told([evidence("bore", [span(11, 39)])]) == ["1.2 revised 40-"]
  expect holds.told([evidence("bore", [span(16, 29)])]) == ["1.3 revised 11-15 30-39"]
  expect holds.told([evidence("bore", [])]) == ["1.4 withdrawn 16-29"]
  expect holds.told([evidence("bore", [span(11, 39)])]) == ["2.1 issued"]
}

test "a split releases only the gap, and a merge releases nothing" {
  var holds = Holds.new()
  _ = holds.told([evidence("bore", [span(11, 59)])])
  expect holds.told([evidence("bore", [span(11, 29), span(31, 59)])])
    == ["1.2 revised 30-30", "2.1 issued"]
  expect holds.told([evidence("bore", [span(11, 59)])]) == ["1.3 revised", "2.2 merged(1)"]
  expect holds.list().map(hold => hold.number) == [1]
}

test "a part stays held for another feature, but not for another line" {
  var holds = Holds.new()
  _ = holds.told([evidence("bore", [span(11, 39)]), evidence("bore", [span(0, none)], "B")])
  expect holds.told([evidence("bore", []), evidence("length", [span(21, 49)])])
    == ["1.2 withdrawn 11-20", "3.1 issued"]
  expect holds.covering("A", 20).is_empty()
  expect holds.covering("A", 21).map(hold => hold.number) == [3]
}

test "no scrapped part is released, and a part that another feature has accepted is" {
  var holds = Holds.new()
  _ = holds.told([evidence("bore", [span(11, 39)]), evidence("length", [span(11, 39)])])
  made = decisions_of([(:accepted, "length", span(11, 29)), (:scrapped, "length", span(20, 20))])
  expect holds.told([evidence("bore", [])], made) == ["1.2 withdrawn 11-19 21-29"]
}

test "accepted parts aren't released again as their holds grow and merge" {
  var holds = Holds.new()
  _ = holds.told([evidence("bore", [span(11, 29), span(31, 59)])])
  made = decisions_of([(:accepted, "bore", span(11, 19)), (:accepted, "bore", span(31, 39))])
  expect holds.told([evidence("bore", [span(11, 59)])], made) == ["1.2 revised", "2.2 merged(1)"]
}

// Each run of set bits is a span, and one that reaches the top bit is open.
fn spans_of(bits: u16) -> List<Span> {
  List.filled_by(16, i => i).split_where(i => (bits >> i) & 1 == 0).filter_map(run => {
    last = try run.last()
    span(run[0], if last == 15 { none } else { last })
  })
}

fn share_a_part(one: Span, other: Span) -> Bool {
  any serial in 0..16 { one.covers(serial) and other.covers(serial) }
}

test "holds are numbered as NOTES.md says, however they split and merge" (steps: List<u16>) {
  var holds = Holds.new(), numbers_used = 0
  for bits in steps {
    before = holds.list().sorted_by(hold => hold.number)
    notices = holds.update([evidence("bore", spans_of(bits))], Decisions.new())
    after = holds.list()
    expect after.map(hold => hold.span) == spans_of(bits)

    var unclaimed = copy before
    for hold in after {
      if unclaimed.find_where(was => share_a_part(was.span, hold.span)) is some(at) {
        was = unclaimed.remove(at)
        expect hold.number == was.number
        expect hold.revision == was.revision + if was.span == hold.span { 0 } else { 1 }
      } else {
        numbers_used += 1
        expect hold.number == numbers_used and hold.revision == 1
      }
    }

    expect notices.size == after.count(hold => not before.has(hold)) + unclaimed.size
    for was in unclaimed {
      heir = after.last_where(hold => share_a_part(hold.span, was.span))
      action: Action = if heir is some(hold) { :merged(hold.number) } else { :withdrawn }
      expect notices.any(notice => notice.hold.number == was.number and notice.action == action)
    }
  }
}
