// Lengths are whole thousandths of the letterer's unit, so that widths add up and compare exactly.

// The limit on every number that's given, and on a balloon's size. The test of a corner multiplies
// four lengths, and that has to fit in an i128.
pub const max_units = 1_000_000
pub const max_length = 1000 * max_units

pub type Length = Int where 0 <= it <= max_length

// A length as people write it, such as 6.25.
pub type Units = Decimal(3)

// A `where`'s message can't name a constant, so a test in main.tests ties these two to max_units.
pub type PositiveUnits = Units where 0 < it <= max_units, "must be above 0 and at most 1000000"
pub type NonNegativeUnits = Units where 0 <= it <= max_units, "must be from 0 to 1000000"

pub fn parse(text: Str) -> Length? {
  amount = try Units.read(text)
  Length.of(amount.units)
}

pub fn show(length: Int) -> Text { Units.units(length).text().without_trailing_zeros() }

test "a length has up to three decimal places, and isn't rounded" {
  expect parse("6.25") == 6250 and parse("0") == 0 and parse("1000000") == max_length
  expect parse(each("6.2505", "-1", "1000000.001", "wide", "")) is none
  expect show(6250) == "6.25" and show(100_000) == "100" and show(0) == "0"
}

test "a length reads back as it was shown" (length: Length) { expect parse(show(length)) == length }

test "every fraction is shown exactly, with no zero at its end" {
  whole = each(0, 7, 10, 100, 999_999)
  for fraction in 1..1000 {
    expect show(1000 * whole + fraction) == "{whole}.{fraction.zero_pad(3).trim_end_chars("0")}"
  }

  expect show(1000 * whole) == "{whole}"
}
