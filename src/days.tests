pub fn on(text: Str) -> Day { Day.read(text) else panic("that's a date") }

pub fn days_after(day: Day, count: Int) -> Day { Day(Int(day) + count) }

// Counted from the day on which every scene starts.
pub fn in_days(count: Int) -> Day { days_after(on("2027-03-01"), count) }

test "a day reads back from its text" (day: Day) { expect Day.read("{day}") == day }

test "only the years 2000 to 2199 are read" {
  expect "{on("2000-01-01")}" == "2000-01-01" and "{on("2199-12-31")}" == "2199-12-31"
  expect Day.read(each("1999-12-31", "2200-01-01", "2570-03-01", "2027-02-29", "")) is none
}

test "the day changes at midnight in Thailand" {
  midnight = time.parse("2027-03-01T17:00:00Z") else panic("that's a time")
  expect day_at(midnight - 1ms) == on("2027-03-01")
  expect day_at(midnight) == on("2027-03-02")
}
