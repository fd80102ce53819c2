// A slow model of which parts are held, from the words of SPEC.md, README.md and NOTES.md. It
// shares no code with the program. Its world is small, so that parts are often remeasured and times
// often tie.
import random

pub type Line = a | b
pub type Feature = bore | length | depth
pub type Digit = Int where 0 <= it <= 7
pub type Part = Int where 0 <= it <= 15
pub type Minute = Int where 0 <= it <= 20
pub type DecisionNumber = Int where 0 <= it <= 15
pub type Run = Int where 2 <= it <= 5

// Every part that can be measured, the next one, and one that will be made much later.
pub const parts_to_check: List<Int> = List.filled_by(18, i => if i < 17 { i } else { 1_000_000 })

pub data Limits { low: Digit, high: Digit, run: Run } where low <= high

// One file. `minute` is the time by its machine's clock.
pub data Shot { line: Line = :a, part: Part, values: Map<Feature, Digit>, minute: Minute = 0 }
  where not values.is_empty()

// An inspector's request, under whichever of the feature's holds covers `first`.
pub data Order { is_scrap: Bool, line: Line, feature: Feature, first: Part, last: Part }

// What the watcher finds at `minute`, and is then asked to do. Limits of none delete a rule.
pub data Step {
  minute: Minute,
  new_limits: List<(Line, Feature, Limits?)>,
  shots: List<Shot>,
  orders: List<Order> = [],
  to_revoke: List<DecisionNumber> = [],
}

pub data Seen { value: Digit, measured: Minute, received: Minute }

pub data Ruling { number: Int, order: Order, parts: List<Int>, is_suspended: Bool = false }

pub data Model {
  limits: Map<(Line, Feature), Limits>,
  seen: Map<(Line, Feature, Int), List<Seen>> = Map(),
  held: Map<(Line, Feature), List<Int>> = Map(),
  rulings: List<Ruling> = [],
  revoked: List<Ruling> = [],  // No rule looks at these, so it's as if they had never been made.
}

pub fn Model.new() -> Model {
  var model = Model { limits: Map() }
  for line in Line.all {
    for feature in Feature.all {
      model.limits[(line, feature)] = Limits { low: 1, high: 6, run: 3 }
    }
  }

  model
}

pub fn Model.take_step(edit self, step: Step) {
  for (line, feature, change) in step.new_limits {
    match change {
      some(limits) => @limits[(line, feature)] = limits
      none => _ = @limits.swap_remove((line, feature))
    }
  }

  for shot in step.shots {
    for feature, value in shot.values {
      edit seen = @seen.get_or_insert((shot.line, feature, shot.part), [])
      if not seen.any(each => each.value == value and each.measured == shot.minute) {
        seen.push(Seen { value, measured: shot.minute, received: step.minute })
      }
    }
  }

  // A feature with no rule keeps what it held.
  for (line, feature), limits in @limits {
    @held[(line, feature)] = @suspect_parts(line, feature, limits)
  }

  @rulings = @rulings.map(ruling => {
    Order { is_scrap, line, feature, .. } = ruling.order
    if is_scrap or not @limits.has((line, feature)) { return ruling }
    Ruling {
      ..ruling,
      is_suspended: ruling.parts.any(part => @is_out_of_range(line, feature, part)),
    }
  })
}

// Returns false if it's refused.
pub fn Model.take_order(edit self, order: Order) -> Bool {
  Order { is_scrap, line, feature, first, last } = order
  range = parts_to_check.filter(part => first <= part <= last)
  parts = range.filter(part => {
    if is_scrap { not @is_scrapped(line, part) } else { @still_holds(line, feature, part) }
  })

  is_acceptable =
    @limits.has((line, feature)) and not parts.any(part => @is_out_of_range(line, feature, part))
  is_allowed = not parts.is_empty()
    and range.all(part => @covers(line, feature, part))
    and @seen.keys().any(((its_line, _, part)) => its_line == line and part >= last)
    and (is_scrap or is_acceptable)
  number = @rulings.size + @revoked.size + 1
  if is_allowed { @rulings.push(Ruling { number, order, parts }) }
  is_allowed
}

// Returns false if it's refused.
pub fn Model.revoke(edit self, number: Int) -> Bool {
  at = @rulings.find_where(ruling => ruling.number == number) else return false
  if @rulings[at].order.is_scrap { return false }
  @revoked.push(@rulings.remove(at))
  true
}

pub fn Model.covers(self, line: Line, feature: Feature, part: Int) -> Bool {
  @held.get((line, feature)) is some(parts) and parts.has(part)
}

pub fn Model.rulings_on(self, line: Line, part: Int) -> List<Ruling> {
  @rulings.filter(ruling => ruling.order.line == line and ruling.parts.has(part))
}

pub fn Model.is_scrapped(self, line: Line, part: Int) -> Bool {
  @rulings_on(line, part).any(ruling => ruling.order.is_scrap)
}

fn Model.still_holds(self, line: Line, feature: Feature, part: Int) -> Bool {
  @covers(line, feature, part) and @rulings_on(line, part).all(ruling => {
    not ruling.order.is_scrap and (ruling.is_suspended or ruling.order.feature != feature)
  })
}

pub fn Model.is_still_held(self, line: Line, part: Int) -> Bool {
  Feature.all.any(feature => @still_holds(line, feature, part))
}

pub fn Model.is_out_of_range(self, line: Line, feature: Feature, part: Int) -> Bool {
  limits = @limits.get((line, feature)) else return false
  all = @seen.get((line, feature, part)) else return false
  counted_value(all, limits) is some(value) and not limits.passes(value)
}

fn Limits.passes(self, value: Int) -> Bool { @low <= value <= @high }

fn Seen.is_believed(self) -> Bool { @measured <= @received + 5 }

// Each failure strikes out the passes that are known to have come no later.
fn without_stale_passes(arrived: [Seen], limits: Limits) -> List<Seen> {
  var left = copy arrived
  for at, failure in arrived {
    if limits.passes(failure.value) { continue }
    for i, pass in arrived {
      is_together = pass.received == failure.received
      is_dated_first = (i < at or is_together) and pass.measured <= failure.measured
      was_read_first = i < at and not is_together and pass.received <= failure.measured
      if limits.passes(pass.value) and (is_dated_first or was_read_first) {
        left.retain(seen => seen != pass)
      }
    }
  }

  left
}

fn counted_value(arrived: [Seen], limits: Limits) -> Int? {
  all = without_stale_passes(arrived, limits)
  dated = all.filter(seen => seen.is_believed() or not limits.passes(seen.value))
  ranked = if dated.is_empty() {
    all.map(seen => (0, Int(seen.value)))
  } else {
    dated.map(seen => {
      (Int(if seen.is_believed() { seen.measured } else { seen.received }), Int(seen.value))
    })
  }

  ranked
    .max_by(((time, value)) => (time, (2 * value - limits.low - limits.high).abs(), value))
    .map(((_, value)) => value)
}

fn Model.suspect_parts(self, line: Line, feature: Feature, limits: Limits) -> List<Int> {
  var sampled = List<Int>(), values = List<Int>(), bad = Set<Int>()
  for part in parts_to_check {
    all = @seen.get((line, feature, part)) else continue
    value = counted_value(all, limits) else continue
    sampled.push(part)
    values.push(value)
    if not limits.passes(value) { bad.add(part) }

    recent = values.last_items(limits.run)
    if Set.of(recent).size == limits.run and (recent.is_sorted() or recent.reversed().is_sorted()) {
      bad.extend(sampled.last_items(limits.run))
    }
  }

  parts_to_check.filter(part => {
    (sampled.last_where(each => each <= part) is some(before) and bad.has(before))
      or (sampled.first_where(each => each >= part) is some(next) and bad.has(next))
  })
}

// Generated steps seldom hold a long trend, so these come from a line whose values tend to follow
// the serial number.
pub fn busy_steps(seed: Int) -> List<Step> {
  var rng = random.new(seed)
  List.filled_by(12, _ => {
    new_limits = List.filled_by(rng.below(2), _ => {
      limits = Limits { low: rng.below(3), high: 5 + rng.below(3), run: 2 + rng.below(4) }
      (Line.a, Feature.all[rng.below(3)], if rng.below(4) == 0 { none } else { some(limits) })
    })

    shots = List.filled_by(rng.below(4), _ => busy_shot(edit rng))
    Step { minute: rng.below(21), new_limits, shots }
  })
}

// Twice as many steps, so that acceptances have time to be suspended and restored.
pub fn busy_steps_with_orders(seed: Int) -> List<Step> {
  var rng = random.new(-seed)
  (busy_steps(seed) + busy_steps(seed + 1000)).map(step => Step {
    ..step,
    orders: List.filled_by(4, _ => busy_order(edit rng)),
  })
}

// The same steps, each of which also tries to revoke a decision.
pub fn busy_steps_with_revocations(seed: Int) -> List<Step> {
  var rng = random.new(seed + 2000)
  busy_steps_with_orders(seed).map(step => Step { ..step, to_revoke: [rng.below(12)] })
}

fn busy_order(edit rng: random.Rng) -> Order {
  first = rng.below(16)
  Order {
    is_scrap: rng.below(6) == 0,
    line: if rng.below(5) == 0 { :b } else { :a },
    feature: Feature.all[rng.below(3)],
    first,
    last: first + rng.below(min(5, 16 - first)),
  }
}

fn busy_shot(edit rng: random.Rng) -> Shot {
  part = rng.below(16)
  var features = copy Feature.all, values = Map<Feature, Digit>()
  rng.shuffle(edit features)
  for feature in features.first_items(1 + rng.below(3)) {
    trend = if feature is :bore { part / 2 } else { 7 - part % 8 }
    values[feature] = if rng.below(3) == 0 { rng.below(8) } else { trend }
  }

  Shot { line: if rng.below(5) == 0 { :b } else { :a }, part, values, minute: rng.below(21) }
}
