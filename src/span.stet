// Stretches of days, and the days in them that get a view.
import ./planet { Days }
import ./sky { Day }

pub const last_day = 1_000_000

// The days that the program chooses are rounded to this many places.
pub const decimals = 4

// The days from --from to --to, or a whole year, or those from one eclipse's start to its end.
pub data Span { start: Day, end: Day }

// The day as it's printed. Reading that text gives exactly this number again.
pub fn rounded(day: Day) -> Day {
  day.to_fixed(decimals).to_float() else panic("a day is finite")
}

// The rounded day that's `part` out of `whole` of the way through.
pub fn Span.moment(self, part: Size, whole: Size) -> Day {
  rounded(@start + (@end - @start) * (F64(part) / F64(whole)))
}

// The days of `count` views that are evenly spread, with the first at the start.
pub fn Span.spread(self, count: Size) -> List<Day> {
  List.filled_by(count, index => @moment(index, count))
}

// The days of `count` views that are evenly spread over a year. An equinox or a solstice isn't
// rounded, since it would no longer be one.
pub fn days_around_year(year: Days, count: Size) -> List<Day> {
  var days = Span { start: 0.0, end: year }.spread(count)
  for index, edit day in days {
    if 4 * index % count == 0 { day = quarter_day(year, 4 * index / count) }
  }

  days
}

// This multiplies the year's decimal digits, because 686.983 * 0.75 gives 515.2372499999999.
fn quarter_day(year: Days, quarters: Int) -> Day {
  require 0 <= quarters < 4

  (digits, exponent) = year.decimal_digits() else panic("a year is finite")
  F64.from_decimal(digits * 25 * quarters, exponent - 2)
}

expect Span { start: 9.19, end: 9.29 }.spread(3) == [9.19, 9.2233, 9.2567]
expect days_around_year(360.0, 4) == [0.0, 90.0, 180.0, 270.0]
expect days_around_year(686.983, 4) == [0.0, 171.74575, 343.4915, 515.23725]
expect days_around_year(0.00007, 6) == [0.0, 0.0, 0.0, 0.000035, 0.0, 0.0001]

test "a rounded day is the nearest one that can be printed" (whole: u32, part: u32) {
  day = F64(whole % last_day) + F64(part) / 4294967296.0
  expect (rounded(day) - day).abs() < 0.0000501
  expect rounded(day).to_fixed(4).to_float() == rounded(day)
}
