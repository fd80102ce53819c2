// The plant's rules: what each feature has to measure, on each production line.
import json { Json }
import ./measurement { Name, Value }

// How many samples in a row make a trend.
pub type RunLength = Int where it >= 2

// `min` and `max` are themselves in range.
pub data Rule { min: Value, max: Value, drift_samples: RunLength }
  where min <= max, "min is above max"

// Returns how far a value is past the nearer limit, in billionths. It's negative between them.
pub fn Rule.excess(self, value: Value) -> Int {
  claim (result <= 0) == @allows(value)

  max(@min.units - value.units, value.units - @max.units)
}

pub fn Rule.allows(self, value: Value) -> Bool { @min <= value <= @max }

// One feature on one line. Each has its own rule, trend and holds.
pub data Subject { line: Name, feature: Name }

pub data Rules { lines: Map<Name, Map<Name, Rule>> }

pub Rules is Json

pub fn Rules.get(self, subject: Subject) -> Rule? {
  // The ledger's claims call this too, so they wouldn't notice if it gave another feature's rule.
  claim every line, features in @lines {
    line != subject.line or result == features.get(subject.feature)
  }

  claim @lines.has(subject.line) or result is none

  features = try @lines.get(subject.line)
  features.get(subject.feature)
}

// What rules.json has now, which may not be in force yet.
pub type RulesFile = usable(Rules) | unusable(reason: Text)

// An unknown field is refused, since it may be a misspelled rule.
pub fn parse(contents: [u8]) -> Rules { json.decode_strict<Rules>(contents) }
