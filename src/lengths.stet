// Lengths are whole thousandths of the letterer's unit, so that widths add up and compare exactly.

// A million units. The test of a corner multiplies four lengths, and that has to fit in an i128.
pub const max_length = 1_000_000_000

pub type Length = Int where 0 <= it <= max_length

// A length as people write it, such as 6.25.
pub type Units = Decimal(3)

pub fn parse(text: Str) -> Length? {
  amount = try Units.read(text)
  Length.of(amount.units)
}

pub fn show(length: Int) -> Text { Units.units(length).text().without_trailing_zeros() }

test "a length has up to three decimal places, and isn't rounded" {
  expect parse("6.25") == 6250 and parse("0") == 0 and parse("1000000") == max_length
  expect parse(each("6.2505", "-1", "1000000.001", "wide", "")) is none
  expect show(6250) == "6.25" and show(100_000) == "100" and show(0) == "0"
}

test "a length reads back as it was shown" (length: Length) { expect parse(show(length)) == length }

test "every fraction is shown exactly, with no zero at its end" {
  whole = each(0, 7, 10, 100, 999_999)
  for fraction in 1..1000 {
    expect show(1000 * whole + fraction) == "{whole}.{fraction.zero_pad(3).trim_end_chars("0")}"
  }

  expect show(1000 * whole) == "{whole}"
}
