import json

const sample =
  `{"line":"第1","serial":40,"measured_at":"2027-01-07T09:00:00+09:00","values":{"内径":25.09}}`

test "a file gives its part, its time and its exact values" {
  found = parse(sample)
  expect found.line == "第1" and found.serial == 40
  expect found.measured_at == Moment.from_seconds(1_799_280_000)
  expect found.values.size == 1 and found.values["内径"] == 25.09
}

test "a byte-order mark and a machine's own fields are skipped" {
  expect parse("\u{feff}{sample}\r\n") == parse(sample)
  expect parse(sample.replace(`"serial"`, `"inspector":"佐藤","serial"`)) == parse(sample)
}

test "a file that was cut short is never read" {
  for size in 0..sample.size { expect parse(sample.bytes[..size]) fails json.Error { .. } }
}

table Mistake  | right: Str     | wrong: Str {
  no_time_zone | "+09:00"       | ""
  below_zero   | ":40"          | ":-40"
  blank_line   | "第1"          | " "
  line_break   | "内径"         | `a\nb`
  no_values    | `"内径":25.09` | ""
  no_number    | "25.09"        | "null"
  two_values   | "25.09"        | `25.09,"内径":25`
  ten_places   | "25.09"        | "25.0500000001"
  huge_value   | "25.09"        | "1000000000.000000001"
  long_serial  | ":40"          | ":1000000000000000000"
  two_serials  | ":40"          | `:40,"serial":41`
}

test "a file that leaves any doubt is refused" (mistake: Mistake) {
  expect parse(sample.replace(mistake.right, mistake.wrong)) fails json.Error { .. }
}

test "the largest numbers are read exactly" {
  expect parse(sample.replace(":40", ":999999999999999999")).serial == 999_999_999_999_999_999
  expect parse(sample.replace("25.09", "999999999.999999999")).values["内径"].units
    == 999_999_999_999_999_999
  expect parse(sample.replace("25.09", "-1000000000")).values["内径"] == -1_000_000_000
}
