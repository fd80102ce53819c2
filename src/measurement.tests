import json

const sample =
  `{"line":"第1","serial":40,"measured_at":"2027-01-07T09:00:00+09:00","values":{"内径":25.09}}`

fn usable_in(file: Str) -> Measurement { parse(file).usable else panic("expected a usable value") }

test "a file gives its part, its time and its exact values" {
  found = usable_in(sample)
  expect found.line == "第1" and found.serial == 40
  expect found.measured_at == Moment.from_seconds(1_799_280_000)
  expect found.values.size == 1 and found.values["内径"] == 25.09
}

test "a byte-order mark and a machine's own fields are skipped" {
  expect parse("\u{feff}{sample}\r\n") == parse(sample)
  expect parse(sample.replace(`"serial"`, `"inspector":"佐藤","serial"`)) == parse(sample)
}

test "a file that was cut short is never read" {
  for size in 0..sample.size { expect parse(sample.bytes[..size]) fails json.Error { .. } }
}

table Mistake  | right: Str     | wrong: Str {
  no_time_zone | "+09:00"       | ""
  below_zero   | ":40"          | ":-40"
  blank_line   | "第1"          | " "
  no_values    | `"内径":25.09` | ""
  two_values   | "25.09"        | `25.09,"内径":25`
  null_first   | "25.09"        | `null,"内径":25`
  not_json     | "25.09"        | `25.09,"length":NaN`
  long_serial  | ":40"          | ":1000000000000000000"
  two_serials  | ":40"          | `:40,"serial":41`
}

test "a file that leaves any doubt is refused" (mistake: Mistake) {
  expect parse(sample.replace(mistake.right, mistake.wrong)) fails json.Error { .. }
}

test "a value that can't be used brings no reading, and is named" {
  (member, name) = each(
    (`"length":null`, "length"),
    (`"length":1000000000.000000001`, "length"),
    (`"length":-9223372036.8547758075`, "length"),
    (`"length":"NaN"`, "length"),
    (`"length":"10.."`, "length"),
    (`"a\nb":10`, `"a\nb"`),
    (`"":10`, `""`),
  )

  parsed = parse(sample.replace(`"内径"`, "{member},\"内径\""))
  expect parsed.usable == usable_in(sample)
  expect parsed.unusable?.complaint() == "has no usable value for {name}"
}

test "a file is refused if one of its values isn't UTF-8" {
  shift_jis: List<u8> = [0x91, 0xaa]
  file = concat([sample.trim_suffix("}}"), `,"length":"`, shift_jis, `"}}`])
  expect parse(file) fails json.Error { .. }
}

test "the largest numbers are read exactly" {
  expect usable_in(sample.replace(":40", ":999999999999999999")).serial == 999_999_999_999_999_999
  expect usable_in(sample.replace("25.09", "999999999.999999999")).values["内径"].units
    == 999_999_999_999_999_999
  expect usable_in(sample.replace("25.09", "-1000000000")).values["内径"] == -1_000_000_000
}

type Billionths = Int where 0 <= it < 1_000_000_000_000_000_000
type Digit = Int where 0 <= it <= 9
type Exponent = Int where -30 <= it <= 30

type Few = Int where 0 <= it <= 30

// What a gauge may do to a number that it puts in quotes.
data Quoting {
  spaces_before: Few,
  spaces_after: Few,
  has_plus: Bool,
  leading_zeros: Few,
  has_bare_point: Bool,
}

// One way to write a number. `tail` has the digits from the tenth place on.
data Spelling {
  is_negative: Bool,
  billionths: Billionths,
  tail: List<Digit>,
  exponent: Exponent?,
  quoting: Quoting?,
}

fn Spelling.json(self) -> Text {
  digits = @billionths.zero_pad(50) + @tail.map(digit => "{digit}").join("") + "0".repeat(30)
  point = 41 - (@exponent else 0)
  first = min(digits.skip(0, "0"), point - 1)
  sign = if @is_negative { "-" } else if @quoting?.has_plus == true { "+" } else { "" }
  var size = Text("{digits[first..point]}.{digits[point..]}".without_trailing_zeros())
  power = @exponent.map(exponent => "e{exponent}") else ""
  style = @quoting else return "{sign}{size}{power}"
  if style.has_bare_point {
    size = if size.contains(".") { Text(size.trim_prefix("0")) } else { "{size}." }
  }

  number = "{sign}{"0".repeat(style.leading_zeros)}{size}{power}"
  json.quote(" ".repeat(style.spaces_before) + number + " ".repeat(style.spaces_after))
}

fn value_from(written: Str) -> Value { usable_in(sample.replace("25.09", written)).values["内径"] }

test "however a value is written, it's rounded to nine places, with halves away from zero" (
  number: Spelling,
) {
  size = number.billionths + if number.tail.first() is some(5..=9) { 1 } else { 0 }
  expect value_from(number.json()).units == if number.is_negative { -size } else { size }
}

test value_from {
  "-0.0000000005"           => -0.000000001
  "0.00000000049999999999"  => 0
  "5E-10"                   => 0.000000001
  `"10."`                   => 10
  "5e-11"                   => 0
  "0.2508E+0002"            => 25.08
  "999999999.9999999995"    => 1_000_000_000
  "-1000000000.0000000004"  => -1_000_000_000
  "0e99999999999999999999"  => 0
  "9e-99999999999999999999" => 0
  " \n\"25.08\" "           => 25.08
}

// Takes a text whose only digit is 0. A longer run of digits or spaces is as good as one of them.
fn is_number(text: Str) -> Bool {
  var shape = Text(text)
  for _ in 0..text.size { shape = shape.replace("00", "0").replace("  ", " ") }
  (size, power) = shape.trim_prefix(" ").trim_suffix(" ").cut('e')
  ["", "+", "-"].any(sign => size.strip_prefix(sign) is some("0" | "0." | ".0" | "0.0"))
    and power is none | some("0" | "+0" | "-0")
}

test "of all short texts in quotes, just the numbers are usable" {
  var texts: List<Text> = [""]
  for _ in 0..5 {
    texts = texts.flat_map(start => "0.+-e, \t".char_list().map(next => "{start}{next}"))
    for text in texts {
      expect (text, read_value(json.quote(text)) is not none) == (text, is_number(text))
    }
  }
}
