import ./fixtures { span }

// The samples are parts 10, 20, 30 and so on, and each x is a bad one.
fn spans_for(samples: Str) -> List<Span> {
  suspect_spans(List.filled_by(samples.size, i => {
    Verdict { serial: (i + 1) * 10, is_good: samples[i] != 'x' }
  }))
}

test "a span runs between the good samples on either side" {
  expect spans_for(".x.") == [span(11, 29)]
  expect spans_for("..xx.x..") == [span(21, 49), span(51, 69)]
  expect spans_for("...").is_empty() and spans_for("").is_empty()
}

test "with no good sample on one side, a span has no end there" {
  expect spans_for(".xx") == [span(11, none)]
  expect spans_for("x.") == [span(0, 19)]
  expect spans_for("x") == [span(0, none)]
}

test "taking other spans away leaves the gaps between them" {
  expect span(10, none).without([span(30, 39), span(0, 14)]) == [span(15, 29), span(40, none)]
  expect span(10, 20).without([span(21, none)]) == [span(10, 20)]
  expect span(10, 20).without([span(10, 20)]).is_empty()
  expect span(10, none).without([span(0, 999_999_999_999_999_999)]).is_empty()
}

type Part = Int where 0 <= it <= 12

test "those gaps are in order, and no two could be one range" (holes: List<(Part, Part?)>) {
  others = holes.map(((first, more)) => span(first, more.map(count => Serial(first + count))))
  gaps = span(2, each(some(10), none)).without(others)
  for i in 1..gaps.size {
    expect gaps[i - 1].last is some(last) and last + 1 < gaps[i].first
  }
}

test "the parts in both lists come in order, and are joined up" {
  one = [span(30, none), span(15, 19), span(10, 14)]
  expect in_both(one, [span(40, none), span(12, 35)])
    == [span(12, 19), span(30, 35), span(40, none)]
  expect in_both(one, [span(20, 29)]).is_empty()
  expect in_both([], one).is_empty() and in_both(one, []).is_empty()
}
