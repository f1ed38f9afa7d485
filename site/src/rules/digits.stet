// Reading, rounding and writing numbers by their significant digits.
import unicode

// The power of ten of the value's first digit.
fn magnitude(value: F64) -> Int { value.abs().log10().floor().to_int_clamped(-40, 40) }

pub fn round(value: F64, significant: Int) -> F64 {
  if value == 0.0 or not value.is_finite() { return value }
  exponent = magnitude(value) - significant + 1
  units = (value * F64.from_decimal(1, -exponent)).round().to_int() else return value
  F64.from_decimal(units, exponent)
}

// For a positive value that mustn't grow. Float noise past the twelfth digit doesn't count, so that
// 0.02 isn't taken for 0.0199999.
pub fn round_down(value: F64, significant: Int) -> F64 {
  nearest = round(value, significant)
  if nearest <= round(value, 12) { return nearest }
  round(nearest - F64.from_decimal(1, magnitude(value) - significant + 1), significant)
}

// For a figure that was worked out. It keeps its trailing zeros, as in 6.00, and all of its whole
// part, as in 12,345.
pub fn figure(value: F64, significant: Int = 3) -> Text {
  if value == 0.0 { return "0" }
  places = significant - 1 - magnitude(round(value, significant))
  if places <= 0 and value.round().to_int() is some(whole) { return whole.with_commas() }
  value.to_fixed(places.clamp(0, 20))
}

// For a number that someone may type or a program may read, as in 0.04 or 2000.
pub fn plain(value: F64, significant: Int = 10) -> Text {
  text = round(value, significant).without_exponent()
  text.strip_suffix(".0") else text
}

// With its sign, as in +3.0 or -3.0, unless it rounds to zero.
pub fn signed(value: F64, places: Int = 1) -> Text {
  size = value.abs().to_fixed(places)
  if size == (0.0).to_fixed(places) { return size }
  if value < 0.0 { "-{size}" } else { "+{size}" }
}

// Reads a number whose decimal mark is a point or a comma. One such as 2,200 is refused, since
// readers in different countries would take it for sizes a thousand times apart.
pub fn read(typed: Str) -> F64? {
  text = unicode.trim(typed)
  if text.cut(',') is (whole, some(rest)) and rest.size == 3 and (whole.to_int() else 0) != 0 {
    return none
  }

  number = try text.replace(",", ".").to_float()
  if number.is_finite() { number } else { none }
}

expect [read(" 0.04 "), read("0,040"), read("4e-2"), read(".04")].all(it => it == 0.04)

expect [read("2,200"), read("1,000,000"), read("200 N"), read("NaN"), read("")].all(
  it => it is none
)

expect round(0.019952623, 3) == 0.02 and round(1234.5, 2) == 1200.0
expect round(0.1 + 0.2, 10) == 0.3
expect [round_down(0.1239, 3), round_down(0.9999, 3), round_down(1e-10, 3)] == [0.123, 0.999, 1e-10]
expect round_down(0.019999999999999997, 6) == 0.02
expect [figure(6.0), figure(9.996), figure(0.012345)] == ["6.00", "10.0", "0.0123"]
expect [figure(0.0), figure(999.7), figure(12_345.4)] == ["0", "1,000", "12,345"]
expect [plain(2000.0), plain(0.04), plain(1e-10)] == ["2000", "0.04", "0.0000000001"]
expect [signed(3.01), signed(-3.01), signed(-0.01)] == ["+3.0", "-3.0", "0.0"]
