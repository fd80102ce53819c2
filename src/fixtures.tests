// Files for the tests to share.
pub const rules_file = `{"lines":{"A":{"bore":{"min":10,"max":20,"drift_samples":4}}}}`

// The bore of a part on line A, as it was measured at this minute of an hour long ago.
pub fn bore_file(serial: Int, value: Int, minute: Int = 0) -> Text {
  `{"line":"A","serial":SERIAL,"measured_at":"1970-01-01T00:MINUTE:00+09:00","values":{"bore":VALUE}}`
    .replace("SERIAL", "{serial}")
    .replace("MINUTE", minute.zero_pad(2))
    .replace("VALUE", "{value}")
}
