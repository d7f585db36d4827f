// Days of the calendar at the center, which is in Thailand.
import time

// Counted from 1970-01-01, and written as YYYY-MM-DD. The years run from 2000 to 2199, which keeps
// out a Buddhist year copied from a Thai label: a jar printed 2570 would never expire.
pub type Day = distinct Int where 10_957 <= it <= 84_005

pub Day is Shown, FromText {
  misfit = "must be a date such as 2027-03-01, from 2000 to 2199 (a Buddhist year less 543)"
  fn text(self) -> Text { "{time.Date.from_day_number(Int(self))}" }
  fn read(text: Str) -> Day? { Day.of((try time.Date.parse(text)).day_number()) }
}

// Thailand has one time zone, and no daylight saving.
const ahead_of_utc = 7h

pub fn day_at(moment: Moment) -> Day {
  Day.of(time.date(moment + ahead_of_utc).day_number()) else panic("the clock is far off")
}

pub fn today() -> Day { day_at(Clock.now()) }
