// Why a replay's jars are enough, and why no fewer would be.
part of replay

proof fn opened_by_rises(openings: [Opening], earlier: Int, later: Int) {
  claim 0 <= opened_by(openings, later) <= jars_in(openings)
  claim if earlier <= later { opened_by(openings, earlier) <= opened_by(openings, later) }
}

// Where the replay last began a day with no good jar.
spec fn fresh_start(days: [Demand], size: Portion, keeps_days: KeepsDays) -> Int {
  claim 0 <= result < max(days.size, 1)

  demand = days.last() else return 0
  earlier = days[..days.size - 1]
  if has_good_jar(shelf_after(earlier, size, keeps_days), Int(demand.day), keeps_days) {
    fresh_start(earlier, size, keeps_days)
  } else {
    earlier.size
  }
}

// Since its fresh start, the replay has wasted nothing. The other way had opened as many jars by
// the time that they'd be no good for that start, so it has needed as many again since.
proof fn other_way_keeps_up(timetable: Timetable, size: Portion, other: [Opening], done: Int) {
  require is_enough(other, timetable, size), 0 <= done <= timetable.days.size

  spec days = timetable.days
  spec keeps = timetable.keeps_days
  spec shelf = shelf_after(days[..done], size, keeps)
  spec start = fresh_start(days[..done], size, keeps)
  claim if shelf.openings.last() is some(newest) {
    jars_in(shelf.openings) <= opened_by(other, Int(newest.day))
  }

  claim if done > 0 {
    size.units * (jars_in(shelf.openings) - opened_by(other, Int(days[start].day) - keeps))
      <= needed(days[start..done]) + shelf.left
  }

  if done > 0 {
    other_way_keeps_up(timetable, size, other, done - 1)
    today = Int(days[done - 1].day)
    last_night = shelf_after(days[..done - 1], size, keeps)
    prove days[..done][..done - 1] == days[..done - 1]
    prove needed(days[start..done]) == needed(days[start..done - 1]) + days[done - 1].grams.units
    opened_by_rises(other, today, today - keeps)
    if last_night.openings.last() is some(newest) {
      opened_by_rises(other, Int(newest.day), today - keeps)
    }

    stale = opened_by(other, Int(days[start].day) - keeps)
    prove size.units * (jars_in(last_night.openings) - stale)
      <= needed(days[start..done - 1]) + on_morning_of(today, last_night, keeps).left
    prove size.units * (jars_in(shelf.openings) - stale) <= needed(days[start..done]) + shelf.left
    prove needed(days[start..done]) <= size.units * (opened_by(other, today) - stale)
    prove jars_in(shelf.openings) <= opened_by(other, today)
  }
}

// From any day on, the replay has drawn only on jars that were still good that day, or newer ones.
proof fn own_jars_cover(timetable: Timetable, size: Portion, first: Int, done: Int) {
  require 0 <= first < done <= timetable.days.size

  spec days = timetable.days
  spec keeps = timetable.keeps_days
  spec shelf = shelf_after(days[..done], size, keeps)
  spec stale_by = Int(days[first].day) - keeps
  claim needed(days[first..done]) + shelf.left
    <= size.units * (jars_in(shelf.openings) - opened_by(shelf.openings, stale_by))

  last_night = shelf_after(days[..done - 1], size, keeps)
  morning = on_morning_of(Int(days[done - 1].day), last_night, keeps)
  prove days[..done][..done - 1] == days[..done - 1]
  prove days[first].day <= days[done - 1].day
  prove opened_by(shelf.openings, stale_by) == opened_by(last_night.openings, stale_by)
  prove needed(days[first..done]) == needed(days[first..done - 1]) + days[done - 1].grams.units
  if first < done - 1 {
    own_jars_cover(timetable, size, first, done - 1)
  } else if morning.left > 0 {
    opened_by_rises(last_night.openings[..last_night.openings.size - 1], stale_by, stale_by)
    prove opened_by(last_night.openings, stale_by) < jars_in(last_night.openings)
  }

  prove needed(days[first..done - 1]) + morning.left
    <= size.units * (jars_in(last_night.openings) - opened_by(last_night.openings, stale_by))
}

// The jars that the replay had opened after a class were all opened by that class's day.
proof fn opened_in_time(timetable: Timetable, size: Portion, last: Int, done: Int) {
  require 0 <= last < timetable.days.size, 0 <= done <= timetable.days.size

  spec days = timetable.days
  spec keeps = timetable.keeps_days
  claim jars_in(shelf_after(days[..min(last + 1, done)], size, keeps).openings)
    <= opened_by(shelf_after(days[..done], size, keeps).openings, Int(days[last].day))

  if done > 0 {
    opened_in_time(timetable, size, last, done - 1)
    prove days[..done][..done - 1] == days[..done - 1]
    prove if done - 1 <= last { days[done - 1].day <= days[last].day }
  }
}

// Later classes open no jar on a day before that class's.
proof fn none_opened_early(timetable: Timetable, size: Portion, last: Int, done: Int, day: Int) {
  require 0 <= last < done <= timetable.days.size, day < Int(timetable.days[last].day)

  spec days = timetable.days
  spec keeps = timetable.keeps_days
  claim opened_by(shelf_after(days[..done], size, keeps).openings, day)
    == opened_by(shelf_after(days[..last + 1], size, keeps).openings, day)

  if done > last + 1 {
    none_opened_early(timetable, size, last, done - 1, day)
    prove days[..done][..done - 1] == days[..done - 1]
    prove days[last].day <= days[done - 1].day
  }
}

proof fn own_jars_are_enough(timetable: Timetable, size: Portion) {
  spec days = timetable.days
  spec own = shelf_after(days, size, timetable.keeps_days).openings
  claim is_enough(own, timetable, size)

  prove days[..days.size] == days
  prove every last in 0..days.size {
    every first in 0..=last { covers(own, timetable, size, first, last) }
  } by {
    own_jars_cover(timetable, size, first, last + 1)
    opened_in_time(timetable, size, last, days.size)
    prove days[first].day <= days[last].day
    none_opened_early(timetable, size, last, days.size, Int(days[first].day) - timetable.keeps_days)
  }
}

proof fn no_fewer_are_enough(timetable: Timetable, size: Portion, other: [Opening]) {
  spec days = timetable.days
  spec own = shelf_after(days, size, timetable.keeps_days).openings
  claim if is_enough(other, timetable, size) { jars_in(own) <= jars_in(other) }

  if is_enough(other, timetable, size) {
    prove days[..days.size] == days
    other_way_keeps_up(timetable, size, other, days.size)
    day = if own.last() is some(newest) { Int(newest.day) } else { 0 }
    opened_by_rises(other, day, day)
  }
}
