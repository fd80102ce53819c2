import ./measurement { NinePlaces, Serial, Value }
import ./rules { Rule }

const now = Moment.from_seconds(1000)

fn rules_up_to(limit: Value) -> Rules {
  rule = Rule { min: 1, max: limit, drift_samples: 3 }
  var all = Rules { lines: Map() }
  for line in ["A", "B"] {
    edit features = all.lines.get_or_insert(line, Map())
    for feature in ["bore", "length"] { features[feature] = rule }
  }

  all
}

// Few choices, so that parts are often remeasured and times often tie.
type Digit = Int where 0 <= it <= 7

table Place | line: Str | feature: Str {
  a_bore    | "A"       | "bore"
  a_length  | "A"       | "length"
  b_bore    | "B"       | "bore"
}

// Sample n is the part with serial number 2n.
data Shot { sample: Digit, value: Digit, time: Digit = 0, place: Place = :a_bore }

fn Shot.arrival(self) -> Arrival {
  var values = Map<measurement.Name, Value>()
  values[@place.feature] = NinePlaces.units(@value * 1_000_000_000)
  measured_at = Moment.from_seconds(@time)
  Arrival {
    file: "f",
    measurement: Measurement { line: @place.line, serial: @sample * 2, measured_at, values },
  }
}

// A slow model of one feature's holds, from the words of SPEC.md, for limits of 1 and 6.
fn model_holds(shots: [Shot], serial: Serial) -> Bool {
  var counted = List<Shot>()
  for sample in 0..8 {
    ranked = shots
      .filter(shot => shot.sample == sample)
      .sorted_by(shot => (shot.time, (2 * shot.value - 7).abs(), shot.value))
    if ranked.last() is some(latest) { counted.push(latest) }
  }

  var bad = Set.of(counted.filter(shot => shot.value is 0 | 7).map(shot => shot.sample))
  for i in 2..counted.size {
    (a, b, c) = (counted[i - 2], counted[i - 1], counted[i])
    if a.value < b.value < c.value or a.value > b.value > c.value {
      bad.extend([a.sample, b.sample, c.sample])
    }
  }

  (counted.last_where(shot => shot.sample * 2 <= serial) is some(before) and bad.has(before.sample))
    or (counted.first_where(shot => shot.sample * 2 >= serial) is some(next)
      and bad.has(next.sample))
}

fn expect_matches_model(ledger: Ledger, shots: [Shot]) {
  for line in ["A", "B"] {
    for serial in 0..17 {
      expected = Place.all.filter(place => {
        place.line == line and model_holds(shots.filter(shot => shot.place == place), serial)
      })

      expect ledger.holds.covering(line, serial)
          .map(hold => hold.subject.feature)
          .sorted()
          .join(" ")
        == expected.map(place => place.feature).join(" ")
    }
  }
}

test "the holds match the model after each batch, and for the reverse order" (
  batches: List<List<Shot>>,
) {
  var ledger = Ledger.new(), shots = List<Shot>()
  for batch in batches {
    _ = ledger.take_in(rules_up_to(6), batch.map(shot => shot.arrival()), now)
    shots.extend(batch)
    expect_matches_model(ledger, shots)
  }

  var reversed = Ledger.new()
  for shot in reverse shots { _ = reversed.take_in(rules_up_to(6), [shot.arrival()], now) }
  expect_matches_model(reversed, shots)
}

test "someone who obeys each notice in turn holds just the right parts" (
  batches: List<List<Shot>>,
) {
  var ledger = Ledger.new(), tagged = Set<(Text, Int)>()
  for batch in batches {
    _ = ledger.take_in(rules_up_to(6), batch.map(shot => shot.arrival()), now)
    for issued in ledger.unpublished {
      Notice { hold, action, released, .. } = issued.notice
      for serial in 0..17 {
        part: (Text, Int) = (hold.subject.line, serial)
        if action is :issued | :revised and hold.span.covers(serial) { tagged.add(part) }
        if released.any(span => span.covers(serial)) { tagged.swap_remove(part) }
      }
    }

    ledger.apply(:published)
    for line in ["A", "B"] {
      for serial in 0..17 {
        expect tagged.has((line, serial)) != ledger.holds.covering(line, serial).is_empty()
      }
    }
  }
}

test "replaying the saved entries rebuilds the ledger" (batches: List<(Bool, List<Shot>)>) {
  var live = Ledger.new(), replayed = Ledger.new()
  for (is_strict, shots) in batches {
    current = rules_up_to(if is_strict { 4 } else { 6 })
    batch = live.take_in(current, shots.map(shot => shot.arrival()), now) else continue
    saved = bytes.encode(Entry.batch(batch))
    replayed.apply(bytes.try_decode<Entry>(saved) else panic("an entry reads back"))
  }

  expect replayed == live
}

test "a file that comes again leaves nothing to save" {
  var ledger = Ledger.new()
  failure = Shot { sample: 1, value: 7 }.arrival()
  expect ledger.take_in(rules_up_to(6), [failure], now) is not none
  expect ledger.take_in(rules_up_to(6), [failure], now + 1h) is none
}

test "a reading waits for its rule, whose deletion releases nothing, though wider limits do" {
  var ledger = Ledger.new()
  no_rules = Rules { lines: Map() }
  _ = ledger.take_in(no_rules, [Shot { sample: 1, value: 7 }.arrival()], now)
  expect ledger.holds.list().is_empty()
  _ = ledger.take_in(rules_up_to(6), [], now)
  _ = ledger.take_in(no_rules, [], now)
  expect ledger.holds.list().size == 1
  _ = ledger.take_in(rules_up_to(7), [], now)
  expect ledger.holds.list().is_empty()
}
