// Why a replay's jars are enough, and why no fewer would be.
part of replay

proof fn opened_by_rises(openings: [Opening], earlier: Int, later: Int) {
  claim 0 <= opened_by(openings, later) <= jars_in(openings)
  claim if earlier <= later { opened_by(openings, earlier) <= opened_by(openings, later) }
}

// Where the replay last began a day with no good jar.
spec fn fresh_start(days: [Demand], size: Portion, keeps_days: KeepsDays) -> Int {
  claim 0 <= result < max(days.size, 1)

  demand = days.last() else return 0
  earlier = days[..days.size - 1]
  if has_good_jar(shelf_after(earlier, size, keeps_days), Int(demand.day), keeps_days) {
    fresh_start(earlier, size, keeps_days)
  } else {
    earlier.size
  }
}

// The other way's count of jars keeps up with the replay's. At a fresh start, at least as many of
// its jars have gone off, and from then on the replay wastes nothing.
proof fn other_way_keeps_up(timetable: Timetable, size: Portion, other: [Opening], done: Int) {
  require is_enough(other, timetable, size), 0 <= done <= timetable.days.size

  spec days = timetable.days
  spec keeps = timetable.keeps_days
  spec shelf = shelf_after(days[..done], size, keeps)
  spec start = fresh_start(days[..done], size, keeps)
  claim if shelf.openings.last() is some(newest) {
    jars_in(shelf.openings) <= opened_by(other, Int(newest.day))
  }

  claim if done > 0 {
    size.units * (jars_in(shelf.openings) - opened_by(other, Int(days[start].day) - keeps))
      <= needed(days[start..done]) + shelf.left
  }

  if done > 0 {
    other_way_keeps_up(timetable, size, other, done - 1)
    today = Int(days[done - 1].day)
    last_night = shelf_after(days[..done - 1], size, keeps)
    prove needed(days[start..done]) == needed(days[start..done - 1]) + days[done - 1].grams.units
    if last_night.openings.last() is some(newest) {
      opened_by_rises(other, Int(newest.day), today - keeps)
    }

    stale = opened_by(other, Int(days[start].day) - keeps)
    prove size.units * (jars_in(shelf.openings) - stale) <= needed(days[start..done]) + shelf.left
    prove needed(days[start..done]) <= size.units * (opened_by(other, today) - stale)

    // Less than a whole jar is left, so the replay can't be a jar ahead.
    prove jars_in(shelf.openings) <= opened_by(other, today)
  }
}

// From any day on, the replay has drawn only on jars that were still good that day, or newer ones.
proof fn own_jars_cover(timetable: Timetable, size: Portion, first: Int, done: Int) {
  require 0 <= first < done <= timetable.days.size

  spec days = timetable.days
  spec keeps = timetable.keeps_days
  spec shelf = shelf_after(days[..done], size, keeps)
  spec stale_by = Int(days[first].day) - keeps
  claim needed(days[first..done]) + shelf.left
    <= size.units * (jars_in(shelf.openings) - opened_by(shelf.openings, stale_by))

  last_night = shelf_after(days[..done - 1], size, keeps)
  morning = on_morning_of(Int(days[done - 1].day), last_night, keeps)
  if first < done - 1 { own_jars_cover(timetable, size, first, done - 1) }

  prove needed(days[first..done - 1]) + morning.left
    <= size.units * (jars_in(last_night.openings) - opened_by(last_night.openings, stale_by))
}

// The jars that the replay had opened after a class were all opened by that class's day.
proof fn opened_in_time(timetable: Timetable, size: Portion, last: Int, done: Int) {
  require 0 <= last < timetable.days.size, 0 <= done <= timetable.days.size

  spec days = timetable.days
  spec keeps = timetable.keeps_days
  claim jars_in(shelf_after(days[..min(last + 1, done)], size, keeps).openings)
    <= opened_by(shelf_after(days[..done], size, keeps).openings, Int(days[last].day))

  if done > 0 { opened_in_time(timetable, size, last, done - 1) }
}

// Later classes open no jar on a day before that class's.
proof fn none_opened_early(timetable: Timetable, size: Portion, last: Int, done: Int, day: Int) {
  require 0 <= last < done <= timetable.days.size, day < Int(timetable.days[last].day)

  spec days = timetable.days
  spec keeps = timetable.keeps_days
  claim opened_by(shelf_after(days[..done], size, keeps).openings, day)
    == opened_by(shelf_after(days[..last + 1], size, keeps).openings, day)

  if done > last + 1 { none_opened_early(timetable, size, last, done - 1, day) }
}

proof fn own_jars_are_enough(timetable: Timetable, size: Portion) {
  spec days = timetable.days
  spec own = shelf_after(days, size, timetable.keeps_days).openings
  claim is_enough(own, timetable, size)

  prove every last in 0..days.size {
    every first in 0..=last { covers(own, timetable, size, first, last) }
  } by {
    own_jars_cover(timetable, size, first, last + 1)
    opened_in_time(timetable, size, last, days.size)
    none_opened_early(timetable, size, last, days.size, Int(days[first].day) - timetable.keeps_days)
  }
}

proof fn no_fewer_are_enough(timetable: Timetable, size: Portion, other: [Opening]) {
  spec days = timetable.days
  spec own = shelf_after(days, size, timetable.keeps_days).openings
  claim if is_enough(other, timetable, size) { jars_in(own) <= jars_in(other) }

  if is_enough(other, timetable, size) { other_way_keeps_up(timetable, size, other, days.size) }
}
