// The days from --from to --to.
import ./sky { Day }

pub const last_day = 1_000_000

// The days in a span are printed to this many places.
pub const decimals = 4

pub data Span { start: Day, end: Day }

// The day as it's printed. Reading that text gives exactly this number again.
pub fn rounded(day: Day) -> Day {
  day.to_fixed(decimals).to_float() else panic("a day is finite")
}

// The rounded day that's `part` out of `whole` of the way through.
pub fn Span.moment(self, part: Size, whole: Size) -> Day {
  rounded(@start + (@end - @start) * (F64(part) / F64(whole)))
}

// The days of `count` views that are evenly spread, with the first at the start.
pub fn Span.spread(self, count: Size) -> List<Day> {
  List.filled_by(count, index => @moment(index, count))
}

expect Span { start: 9.19, end: 9.29 }.spread(3) == [9.19, 9.2233, 9.2567]

test "a rounded day is the nearest one that can be printed" (whole: u32, part: u32) {
  day = F64(whole % last_day) + F64(part) / 4294967296.0
  expect (rounded(day) - day).abs() < 0.0000501
  expect rounded(day).to_fixed(4).to_float() == rounded(day)
}
