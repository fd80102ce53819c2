import ./closeout { DecisionRequest, RevokeRequest }
import ./fixtures { japan }
import ./inbox { Survey }
import ./measurement { Name, NinePlaces, Value }
import ./model {
  Digit, Feature, Limits, Line, Model, Order, Shot, Step, busy_steps, busy_steps_with_orders,
  busy_steps_with_revocations, parts_to_check,
}
import ./rules { Rule }
import ./wording

fn value_of(digit: Digit) -> Value { NinePlaces.units(digit * 1_000_000_000) }

fn time_of(minute: Int) -> Moment { Moment.from_seconds(minute * 60) }

fn arrival_of(shot: Shot) -> Arrival {
  var values = Map<Name, Value>()
  for feature, digit in shot.values { values[feature.name] = value_of(digit) }
  measured_at = time_of(shot.minute)
  Arrival {
    file: "f",
    measurement: Measurement { line: shot.line.name, serial: shot.part, measured_at, values },
  }
}

fn rules_of(expected: Model) -> Rules {
  var all = Rules { lines: Map() }
  for (line, feature), limits in expected.limits {
    edit features = all.lines.get_or_insert(line.name, Map())
    features[feature.name] = Rule {
      min: value_of(limits.low),
      max: value_of(limits.high),
      drift_samples: limits.run,
    }
  }

  all
}

// The ledger and the model, which take each step together.
data Pair { ledger: Ledger = Ledger.new(), expected: Model = Model.new() }

fn Pair.take_step(edit self, step: Step) -> Batch? {
  @expected.take_step(step)
  @ledger.take_in(rules_of(@expected), step.shots.map(arrival_of), time_of(step.minute))
}

fn Pair.take_order(edit self, order: Order) -> Batch? {
  covering = @ledger.holds.covering(order.line.name, order.first)
  hold = covering.first_where(each => each.subject.feature == order.feature.name)
  request = DecisionRequest {
    choice: if order.is_scrap { :scrap } else { :accept },
    hold: hold?.number else 0,
    revision: hold?.revision else 0,
    first: order.first,
    last: order.last,
    by: "Sato",
    why: "sorted",
  }

  on_file = rules.RulesFile.usable(rules_of(@expected))
  batch = some(match request.choice {
    :accept => closeout.accept(edit @ledger, request, Survey {}, on_file, time_of(0))
    :scrap => closeout.scrap(edit @ledger, request, time_of(0))
  }) catch _ {
    none
  }

  is_allowed = @expected.take_order(order)
  expect (batch is not none) == is_allowed
  batch
}

fn Pair.revoke(edit self, number: Int) -> Batch? {
  request = RevokeRequest { decision: number, by: "Suzuki", why: "mistyped" }
  batch = some(closeout.revoke(edit @ledger, request, time_of(1))) catch _ { none }
  is_allowed = @expected.revoke(number)
  expect (batch is not none) == is_allowed
  batch
}

// Plays each step's files, orders and revocations in turn. After each of those, it passes on the
// batch, or none if nothing changed.
fn play(steps: [Step], after_each: fn(edit Pair, Batch?)) -> Pair {
  var pair = Pair {}
  for step in steps {
    taken_in = pair.take_step(step)
    after_each(edit pair, taken_in)
    for order in step.orders {
      batch = pair.take_order(order)
      after_each(edit pair, batch)
    }

    for number in step.to_revoke {
      batch = pair.revoke(number)
      after_each(edit pair, batch)
    }
  }

  pair
}

fn expect_same_holds(ledger: Ledger, expected: Model) {
  for line in Line.all {
    for part in parts_to_check {
      found = ledger.holds.covering(line.name, part).map(hold => "{hold.subject.feature}")
      held_for = Feature.all.filter(feature => expected.covers(line, feature, part))
      expect found.sorted() == held_for.map(feature => "{feature.name}").sorted()

      on_part = ledger.decisions.on_part(line.name, part)
      standing = on_part.filter(each => each.status is not :revoked(_))
      expect standing.map(each => (each.status is :scrapped, each.status is :suspended))
        == expected.rulings_on(line, part).map(each => (each.order.is_scrap, each.is_suspended))

      revoked = expected.revoked.filter(each => each.order.line == line and each.parts.has(part))
      expect on_part.filter(each => each.status is :revoked(_)).map(each => each.number)
        == revoked.map(each => each.number).sorted()
    }
  }
}

fn expect_matches_model(steps: [Step]) {
  pair = play(steps, (so_far, _) => expect_same_holds(so_far.ledger, so_far.expected))
  for (line, feature, part), seen in pair.expected.seen {
    kept = pair.ledger.history.of_part(Subject { line: line.name, feature: feature.name }, part)
    expect kept.map(each => (each.value, each.measured_at, each.received_at))
      == seen.map(each => (value_of(each.value), time_of(each.measured), time_of(each.received)))
  }
}

// The files are read late enough that every time is believed, and under the last step's rules.
fn expect_order_is_ignored(steps: [Step]) {
  shots = steps.flat_map(step => step.shots)
  new_limits = steps.flat_map(step => step.new_limits)
  var forward = Pair {}, backward = Ledger.new()
  _ = forward.take_step(Step { minute: 20, new_limits, shots })
  current = rules_of(forward.expected)
  for shot in reverse shots {
    _ = backward.take_in(current, [arrival_of(shot)], time_of(20))
  }

  expect_same_holds(forward.ledger, forward.expected)
  expect_same_holds(backward, forward.expected)
}

// Reads a notice as a person would, and says whether the line with this label names a part.
fn names_part(notice: Str, label: Str, serial: Int) -> Bool {
  line = notice.lines().first_where(each => each.starts_with(label)) else return false
  line.trim_prefix(label).trim().split_text(", ").any(parts => match parts.words().list() {
    ["nothing"] => false
    ["every", "part"] => true
    ["every", "part", "up", "to", last] => serial <= number_in(last)
    [first, "and", "every", "later", "part"] => number_in(first) <= serial
    [first, "to", last] => number_in(first) <= serial <= number_in(last)
    else => number_in(parts) == serial
  })
}

fn number_in(word: Str) -> Int { word.to_int() else panic("expected a serial number") }

// Says whether a notice's text has a part put on hold, and whether it has it taken off.
fn instructions(notice: Notice, text: Str, serial: Int) -> (Bool, Bool) {
  is_to_release = names_part(text, "Release:", serial)
  :hold(HoldNotice { hold, action, released, .. }) = notice else {
    is_to_scrap = text.contains(") scrapped: ") and names_part(text, "Parts:", serial)
    return (names_part(text, "Hold again:", serial), is_to_release or is_to_scrap)
  }

  expect names_part(text, "Hold:", serial)
    == (action is :issued | :revised and hold.span.covers(serial))
  expect is_to_release == released.any(span => span.covers(serial))
  label = if text.contains("Still held:") { "Still held:" } else { "Hold:" }
  (names_part(text, label, serial), is_to_release)
}

fn expect_notices_can_be_obeyed(steps: [Step]) {
  var tagged = Set<(Line, Int)>()
  _ = play(steps, (edit pair, _) => expect_obeyed(edit pair, edit tagged))
}

fn expect_obeyed(edit pair: Pair, edit tagged: Set<(Line, Int)>) {
  expected = pair.expected
  for issued in pair.ledger.unpublished {
    text = wording.notice_text(issued, japan())
    line: Line = if text.contains("(line a") { :a } else { :b }
    for serial in parts_to_check {
      (is_to_hold, is_to_untag) = instructions(issued.notice, text, serial)
      if is_to_hold { tagged.add((line, serial)) }
      if is_to_untag { tagged.swap_remove((line, serial)) }
      if is_to_hold or names_part(text, "Keep for other holds:", serial) {
        expect expected.is_still_held(line, serial)
      }

      if names_part(text, "Release:", serial) {
        expect not expected.is_scrapped(line, serial) and not expected.is_still_held(line, serial)
        expect not Feature.all.any(feature => expected.is_out_of_range(line, feature, serial))
      }
    }
  }

  pair.ledger.apply(:published)
  for line in Line.all {
    for serial in parts_to_check {
      expect tagged.has((line, serial)) == expected.is_still_held(line, serial)
    }
  }
}

fn expect_replay_rebuilds(steps: [Step]) {
  var replayed = Ledger.new()
  pair = play(steps, (_, batch) => {
    saved = bytes.encode(Entry.batch(batch else return))
    replayed.apply(bytes.try_decode<Entry>(saved) else panic("an entry reads back"))
  })

  expect replayed == pair.ledger
}

test "the holds match the model after each batch, and for the reverse order" (steps: List<Step>) {
  expect_matches_model(steps)
  expect_order_is_ignored(steps)
}

test "someone who obeys each notice in turn holds just the right parts" (steps: List<Step>) {
  expect_notices_can_be_obeyed(steps)
}

test "replaying the saved entries rebuilds the ledger" (steps: List<Step>) {
  expect_replay_rebuilds(steps)
}

fn expect_model_notices_and_replay_agree(steps: [Step]) {
  expect_matches_model(steps)
  expect_notices_can_be_obeyed(steps)
  expect_replay_rebuilds(steps)
}

test "the model, the notices, a replay and the reverse order agree on a line with long trends" {
  steps = busy_steps(each(0..100))
  expect_model_notices_and_replay_agree(steps)
  expect_order_is_ignored(steps)
}

test "the model, the notices and a replay agree as parts are accepted and scrapped" {
  expect_model_notices_and_replay_agree(busy_steps_with_orders(each(0..100)))
}

test "the model, the notices and a replay agree as acceptances are revoked" {
  expect_model_notices_and_replay_agree(busy_steps_with_revocations(each(0..100)))
}

// Returns a decision for each time that one was made or changed its status.
fn decisions_announced(steps: [Step]) -> List<Decision> {
  play(steps, (_, _) => {}).ledger.unpublished.filter_map(issued => {
    if issued.notice is :decision(notice) { notice.decision } else { none }
  })
}

test "the busy steps with orders often scrap, accept, suspend and restore" {
  var counts = Map<decisions.Status, Int>()
  for seed in 0..100 {
    for decision in decisions_announced(busy_steps_with_orders(seed)) {
      counts.increment(decision.status)
    }
  }

  expect counts.size == 4 and counts.all((_, count) => count >= 10)
}

test "the busy steps with revocations take back acceptances in every state" {
  var states = Set<decisions.Status>()
  for seed in 0..100 {
    var latest = Map<Int, decisions.Status>()
    for decision in decisions_announced(busy_steps_with_revocations(seed)) {
      if decision.status is :revoked(_) { states.add(latest[decision.number]) }
      latest[decision.number] = decision.status
    }
  }

  expect states == Set.of([:accepted, :suspended, :restored])
}

const failure = Shot { part: 2, values: Map.of_pairs([(Feature.bore, 7)]) }

test "a file that comes again leaves nothing to save" {
  var pair = Pair {}
  expect pair.take_step(Step { minute: 0, new_limits: [], shots: [failure] }) is not none
  expect pair.take_step(Step { minute: 20, new_limits: [], shots: [failure] }) is none
}

// Returns how many holds there are once the bore has this upper limit, or no rule.
fn Pair.holds_under(edit self, high: Digit?, shots: List<Shot> = []) -> Int {
  limits = high.map(limit => Limits { low: 1, high: limit, run: 3 })
  _ = @take_step(Step { minute: 0, new_limits: [(:a, :bore, limits)], shots })
  @ledger.holds.list().size
}

test "a reading waits for its rule, whose deletion releases nothing, though wider limits do" {
  var pair = Pair {}
  expect pair.holds_under(none, [failure]) == 0
  expect pair.holds_under(6) == 1
  expect pair.holds_under(none) == 1
  expect pair.holds_under(7) == 0
}

test "a notice has its batch's time, and says when new rules led to it" {
  var pair = Pair {}
  _ = pair.take_step(Step { minute: 1, new_limits: [], shots: [failure] })
  _ = pair.take_step(Step { minute: 2, new_limits: [], shots: [Shot { ..failure, part: 4 }] })
  wider = Limits { low: 1, high: 7, run: 3 }
  _ = pair.take_step(Step { minute: 3, new_limits: [(:a, :bore, wider)], shots: [] })
  expect pair.ledger.unpublished.map(issued => (issued.at, issued.follows_new_rules))
    == [(time_of(1), false), (time_of(2), false), (time_of(3), true)]
}
