// What a measuring machine saves: one file for each time that it measures a part.
import json { Json }

// A part's place in its line's production order. Up to 18 digits, so the next one fits in an Int.
pub type Serial = Int where 0 <= it <= 999_999_999_999_999_999

// Values are exact, so one that is on a limit is never rounded to the wrong side of it.
pub type NinePlaces = Decimal(9)
pub type Value = NinePlaces where -1_000_000_000 <= it <= 1_000_000_000

// The name of a line or a feature. Notices print it, so it can't hold a line break.
pub type Name = Text where is_name(it), "must be one line of printable text"

pub fn is_name(text: Str) -> Bool {
  not text.is_blank() and not text.char_list().any(c => c.is_unsafe_to_print() or c is '\n' | '\t')
}

// `values` has an entry for each feature that was measured, such as a bore or a length.
pub data Measurement { line: Name, serial: Serial, measured_at: Moment, values: Map<Name, Value> }
  where not values.is_empty(), "has no values"

pub Measurement is Json

// Fields that a machine adds, such as the inspector's name, are skipped.
pub fn parse(contents: [u8]) -> Measurement { json.decode<Measurement>(contents) }
