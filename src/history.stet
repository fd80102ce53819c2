// Every reading that has ever arrived. It can only grow, whatever becomes of the files.
import ./measurement { Serial, Value }
import ./readings { Reading }
import ./rules { Rule, Subject }

type PartReadings = List<Reading> where not it.is_empty()

pub type History { subjects: Map<Subject, Map<Serial, PartReadings>> }
  claim every method {
    every subject: Subject {
      every serial: Serial {
        every reading in (old self).of_part(subject, serial) {
          @of_part(subject, serial).has(reading)
        }
      }
    }
  }

pub fn History.new() -> History { History { subjects: Map() } }

pub spec fn History.has_measured(self, subject: Subject) -> Bool {
  any part: Serial { not @of_part(subject, part).is_empty() }
}

pub fn History.measured_subjects(self) -> List<Subject> {
  claim every subject: Subject { result.has(subject) or not @has_measured(subject) }

  @subjects.keys()
}

// Returns a part's readings in the order that they arrived.
pub fn History.of_part(self, subject: Subject, serial: Serial) -> [Reading] {
  parts = @subjects.get(subject) else return []
  parts.get(serial) else return []
}

// Whether this part of a line, or any later one, has been measured.
pub fn History.has_reached(self, line: Str, serial: Serial) -> Bool {
  claim result == any subject: Subject {
    subject.line == line
      and any part: Serial { part >= serial and not @of_part(subject, part).is_empty() }
  }

  @subjects.any((subject, parts) => subject.line == line and parts.any((part, _) => part >= serial))
}

// Returns false if the same value and time are on record already, as when a file is sent twice.
pub fn History.add(edit self, subject: Subject, serial: Serial, reading: Reading) -> Bool {
  claim @of_part(subject, serial).any(kept => is_repeat(kept, reading))
  spec had = (old self).of_part(subject, serial)
  claim result
    == not had.any(kept => kept.value == reading.value and kept.measured_at == reading.measured_at)
  claim every other: Subject {
    every part: Serial {
      @of_part(other, part)
        == if result and other == subject and part == serial {
          had + [reading]
        } else {
          (old self).of_part(other, part)
        }
    }
  }

  earlier = @of_part(subject, serial)
  if earlier.any(kept => is_repeat(kept, reading)) { return false }
  all = earlier + [reading]
  edit parts = @subjects.get_or_insert(subject, Map())
  parts[serial] = all
  true
}

fn is_repeat(one: Reading, other: Reading) -> Bool {
  one.value == other.value and one.measured_at == other.measured_at
}

// A measured part, and the one value that counts for it.
pub data Sample { serial: Serial, value: Value }

// Whether these are the measured parts, once each and in production order, with the values that
// count.
pub spec fn History.has_samples(self, subject: Subject, rule: Rule, samples: [Sample]) -> Bool {
  (every i in 1..samples.size { samples[i - 1].serial < samples[i].serial })
    and (every serial: Serial {
      @of_part(subject, serial).is_empty() != samples.any(sample => sample.serial == serial)
    })
    and (every sample in samples {
      readings.counts(sample.value, @of_part(subject, sample.serial), rule)
    })
}

pub spec fn History.is_out_of_range(self, subject: Subject, rule: Rule, serial: Serial) -> Bool {
  any value: Value {
    readings.counts(value, @of_part(subject, serial), rule)
      and (value < rule.min or value > rule.max)
  }
}

pub fn History.samples(self, subject: Subject, rule: Rule) -> List<Sample> {
  claim @has_samples(subject, rule, result)
  claim every serial: Serial {
    @is_out_of_range(subject, rule, serial)
      == result.any(each => each.serial == serial and not rule.allows(each.value))
  }

  parts = @subjects.get(subject) else return []
  parts.keys().sorted().map(serial => Sample { serial, value: counted_value(parts[serial], rule) })
}

fn counted_value(all: [Reading], rule: Rule) -> Value {
  all[readings.find_counted(all, rule)].value
}
