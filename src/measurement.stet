// What a measuring machine saves: one file for each time that it measures a part.
import decimal
import json { Json }

// A part's place in its line's production order. Up to 18 digits, so the next one fits in an Int.
pub type Serial = Int where 0 <= it <= 999_999_999_999_999_999

// Values aren't floats, so one that is on a limit never ends up on the wrong side of it.
pub type NinePlaces = Decimal(9)
pub type Value = NinePlaces where -1_000_000_000 <= it <= 1_000_000_000

// The name of a line or a feature. Notices print it, so it can't hold a line break.
pub type Name = Text where is_name(it), "must be one line of printable text"

pub fn is_name(text: Str) -> Bool {
  not text.is_blank() and not text.char_list().any(c => c.is_unsafe_to_print() or c is '\n' | '\t')
}

// `values` has an entry for each feature that was measured, such as a bore or a length.
pub data Measurement { line: Name, serial: Serial, measured_at: Moment, values: Map<Name, Value> }
  where not values.is_empty(), "has no values"

// A file as it's written. Fields that a machine adds, such as the inspector's name, are skipped.
data Written { line: Name, serial: Serial, measured_at: Moment, values: Map<Name, json.RawJson> }
  where not values.is_empty(), "has no values"

Written is Json

pub fn parse(contents: [u8]) -> Measurement {
  written = json.decode<Written>(contents)
  var values = Map<Name, Value>()
  for feature, raw in written.values {
    values[feature] = read_value(raw.text())
      else fail json.Error { path: "values", reason: "must be numbers within a billion of zero" }
  }

  Measurement {
    line: written.line,
    serial: written.serial,
    measured_at: written.measured_at,
    values,
  }
}

// Takes any JSON, and returns none unless it's a number that fits. The number may be in quotes.
fn read_value(raw: Str) -> Value? {
  if raw.starts_with("\"") { round(try json.unquote(raw)) } else { round(raw) }
}

// Rounds to nine places, with halves away from zero. It works on the digits, since going through a
// float would round twice.
fn round(text: Str) -> Value? {
  number = try decimal.split(text)
  (digits, scale) = number.significant()
  tenth_place = digits.size + scale + 9

  // The first digit isn't 0, so even a huge exponent ends this loop within 20 rounds.
  var units = 0
  for at in 0..tenth_place {
    digit = digits.get(at) else '0'
    units = try (try units.checked_mul(10)).checked_add(digit - '0')
  }

  if digits.get(tenth_place) is some('5'..='9') { units = try units.checked_add(1) }
  Value.of(NinePlaces.units(if number.is_negative { -units } else { units }))
}
