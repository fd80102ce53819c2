// Files, spans, decisions and a time zone for the tests to share.
import zone { Zone }
import ./decisions { Decision, Decisions, Revocation, Status }
import ./measurement { Serial }
import ./rules { Subject }
import ./spans { Span }

pub const rules_file = `{"lines":{"A":{"bore":{"min":10,"max":20,"drift_samples":4}}}}`

// The bore of a part on line A, as it was measured at this minute of an hour long ago.
pub fn bore_file(serial: Int, value: Int, minute: Int = 0) -> Text {
  `{"line":"A","serial":SERIAL,"measured_at":"1970-01-01T00:MINUTE:00+09:00","values":{"bore":VALUE}}`
    .replace("SERIAL", "{serial}")
    .replace("MINUTE", minute.zero_pad(2))
    .replace("VALUE", "{value}")
}

pub fn span(first: Serial, last: Serial?) -> Span { Span { first, last } }

pub fn japan() -> Zone { zone.parse_posix("JST-9") else panic("that's a zone") }

pub const revoked: Status =
  :revoked(Revocation { at: Moment.epoch() + 1h, by: "検査課", why: "wrong range" })

// Takes decisions on line A, each as its status, its hold's feature and its parts.
pub fn decisions_of(all: [(Status, Str, Span)]) -> Decisions {
  var made = Decisions.new()
  for (status, feature, span) in all {
    made.apply(Decision {
      number: made.last_number + 1,
      status,
      subject: Subject { line: "A", feature },
      parts: [span],
      at: Moment.epoch(),
      by: "品質保証",
      why: "sorted by gauge",
    })
  }

  made
}
