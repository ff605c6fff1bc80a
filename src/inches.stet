// Sizes as a carpenter writes them. Each is held as a whole number of 64ths of an inch.
import ./precision { nearest }

// Lengths, rips and offcuts are given in 16ths of an inch.
pub const sixteenth = 4

pub fn nearest_64th(inches: F64) -> Int { nearest(inches * 64.0) }

pub fn nearest_16th(inches: F64) -> Int { nearest(inches * 16.0) * sixteenth }

// Reads a size such as 1.5, 3/4 or 1 1/2. Returns none if it's over a billion inches, as no model
// could hold it, or if it rounds to nothing.
pub fn parse(text: Str) -> Size? {
  inches = try parse_unrounded(text)
  if not (0.0 < inches <= 1e9) { return none }
  size = nearest_64th(inches)
  if size == 0 { none } else { size }
}

// What a saw takes off: from nothing to 12".
pub type Allowance = Int where 0 <= it <= 12 * 64

// Reads a kerf or a trim, which is written and rounded as a size is.
pub fn parse_allowance(text: Str) -> Allowance? {
  inches = try parse_unrounded(text)
  if 0.0 <= inches <= 12.0 { nearest_64th(inches) } else { none }
}

fn parse_unrounded(text: Str) -> F64? {
  match text.words().list() {
    [word] => if word.has('/') { parse_fraction(word) } else { word.to_float() }
    [whole, fraction] => F64(try whole.parse_digits(10)) + try parse_fraction(fraction)
    else => none
  }
}

fn parse_fraction(text: Str) -> F64? {
  // It takes every fraction that's less than one, and nothing else.
  claim (result is not none)
    == (text.cut('/') is (top, some(bottom))
      and top.parse_digits(10) is some(parts)
      and bottom.parse_digits(10) is some(whole)
      and parts < whole)

  (above, below) = text.cut('/')
  (numerator, denominator) = (try above.parse_digits(10), try (try below).parse_digits(10))

  // 11/2 is most likely 1 1/2 without its space, and 5/4 is a board's name and not its size.
  if numerator >= denominator { return none }
  F64(numerator) / F64(denominator)
}

// Writes a size such as 96 1/2".
pub fn format(size: Size) -> Text {
  (whole, rest) = (size / 64, size % 64)
  if rest == 0 { return "{whole}\"" }
  common = rest.gcd(64)
  fraction = "{rest / common}/{64 / common}\""
  if whole == 0 { fraction } else { "{whole} {fraction}" }
}

expect parse(each("1.5", "1 1/2", " 1  2/4 ")) == 96
expect parse("23/32") == 46

expect parse(each("", "0", "0.001", "-1", "nan", "inf", "2e9", "1/0", "11/2", "1 2", "1-1/2"))
  is none

expect parse_allowance(each("0", "0.0", "0/8", "0.007")) == 0
expect parse_allowance(each("1/8", "0.125", "0.12")) == 8
expect parse_allowance(each("12", "11 999/1000")) == 768
expect parse_allowance(each("", "-1", "-0.001", "12.001", "12 1/64", "nan", "8/8", "1/8\"")) is none

test "a fraction is taken just if it's less than one" {
  for denominator in 0..=64 {
    for numerator in 1..=65 {
      fraction = "{numerator}/{denominator}"
      expect (parse(fraction) is not none) == (numerator < denominator)
      expect (parse("4 {fraction}") is not none) == (numerator < denominator)
    }
  }
}

// As in a model, rounding goes up from just under halfway.
test "a size goes to the nearest 64th" {
  for thousandths in 8..=12_000 {
    (below, past) = (thousandths * 64 / 1000, thousandths * 64 % 1000)
    (whole, rest) = (thousandths / 1000, thousandths % 1000)
    for text in ["{whole}.{rest.zero_pad(3)}", "{whole} {rest}/1000"] {
      expect parse(text) == if past <= 468 { below } else { below + 1 }
      expect parse_allowance(text) == parse(text)
    }
  }
}

expect [0, 4, 64, 6176].map(size => format(size)) == ["0\"", "1/16\"", "1\"", "96 1/2\""]

test "a size reads back" (size: u32) {
  if size > 0 { expect parse(format(size).trim_suffix("\"")) == Size(size) }
}
