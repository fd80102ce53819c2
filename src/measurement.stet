// What a measuring machine saves: one file for each time that it measures a part.
import decimal
import json { Json }

// A part's place in its line's production order. Up to 18 digits, so the next one fits in an Int.
pub type Serial = Int where 0 <= it <= 999_999_999_999_999_999

// Values aren't floats, so one that is on a limit never ends up on the wrong side of it.
pub type NinePlaces = Decimal(9)
pub type Value = NinePlaces where -1_000_000_000 <= it <= 1_000_000_000

// The name of a line or a feature. Notices print it, so it can't hold a line break.
pub type Name = Text where is_name(it), "must be one line of printable text"

pub fn is_name(text: Str) -> Bool {
  not text.is_blank() and not text.char_list().any(c => c.is_unsafe_to_print() or c is '\n' | '\t')
}

// `values` has an entry for each feature that was measured, such as a bore or a length.
pub data Measurement { line: Name, serial: Serial, measured_at: Moment, values: Map<Name, Value> }
  where not values.is_empty(), "has no values"

// A file as it's written. Fields that a machine adds, such as the inspector's name, are skipped.
data Written { line: Name, serial: Serial, measured_at: Moment, values: Map<Text, json.RawJson> }
  where not values.is_empty(), "has no values"

Written is Json

// The features that a file names for a part, and gives no reading of.
pub data Unusable { line: Name, serial: Serial, features: List<Text> }

// Says what's wrong, in words that follow the file's name.
pub fn Unusable.complaint(self) -> Text {
  names = @features.map(feature => if is_name(feature) { feature } else { json.quote(feature) })
  "has no usable value for {names.join(", ")}"
}

// Each of a file's values is in one or the other.
pub data Parsed { usable: Measurement?, unusable: Unusable? }

// Fails only for a fault of the whole file, and never for one value's.
pub fn parse(contents: [u8]) -> Parsed { sort_values(json.decode<Written>(contents)) }

fn sort_values(written: Written) -> Parsed {
  // What becomes of a value depends on no other, and none is dropped with no word.
  claim every feature: Name {
    reading = if result.usable is some(usable) { usable.values.get(feature) } else { none }
    is_reported = result.unusable is some(unusable) and unusable.features.has(feature)
    match written.values.get(feature) {
      some(raw) => reading == read_value(raw.text()) and is_reported == (reading is none)
      none => reading is none and not is_reported
    }
  }

  claim every feature, _ in written.values {
    is_name(feature) or (result.unusable is some(unusable) and unusable.features.has(feature))
  }

  claim if result.usable is some(usable) {
    usable.line == written.line
      and usable.serial == written.serial
      and usable.measured_at == written.measured_at
  }

  claim if result.unusable is some(unusable) {
    unusable.line == written.line and unusable.serial == written.serial
  }

  Written { line, serial, measured_at, .. } = written
  var values = Map<Name, Value>(), features = List<Text>()
  for feature, raw in written.values {
    invariant every name: Name {
      if not _rest.has(name) and written.values.get(name) is some(given) {
        values.get(name) == read_value(given.text()) and features.has(name) != values.has(name)
      } else {
        not values.has(name) and not features.has(name)
      }
    }

    if is_name(feature) and read_value(raw.text()) is some(value) {
      values[feature] = value
    } else {
      features.push(feature)
    }
  }

  Parsed {
    usable: if values.is_empty() {
      none
    } else {
      Measurement { line, serial, measured_at, values }
    },
    unusable: if features.is_empty() { none } else { Unusable { line, serial, features } },
  }
}

// Takes any JSON, and returns none unless it's a number that fits. The number may be in quotes, and
// then in a gauge's own format, such as " +025.080" or ".5".
fn read_value(raw: Str) -> Value? {
  if not raw.starts_with("\"") { return round(raw) }
  quoted = try json.unquote(raw)
  round(quoted.trim_chars(" "))
}

// Rounds to nine places, with halves away from zero. It works on the digits, since going through a
// float would round twice.
fn round(text: Str) -> Value? {
  number = try decimal.split(text)
  (digits, scale) = number.significant()
  tenth_place = digits.size + scale + 9

  // The first digit isn't 0, so even a huge exponent ends this loop within 20 rounds.
  var units = 0
  for at in 0..tenth_place {
    digit = digits.get(at) else '0'
    units = try (try units.checked_mul(10)).checked_add(digit - '0')
  }

  if digits.get(tenth_place) is some('5'..='9') { units = try units.checked_add(1) }
  Value.of(NinePlaces.units(if number.is_negative { -units } else { units }))
}
