import ./days { on }
import ./expiry { Life }
import ./plan { jar }

fn class_on(day: Day, grams: Portion) -> Outstanding {
  Outstanding { product_id: 1, day, station_id: 1, grams }
}

test "a jar that's opened for the last class spoils over the break, and a sealed one doesn't" {
  shelf = [jar(1, 20, "2027-03-01"), jar(2, 100), jar(3, 100)]
  outlook = after_classes(shelf, [class_on(on("2027-03-02"), 15), class_on(on("2027-03-09"), 15)])
  expect spoiled_after(outlook.left, on("2027-04-07")) == [jar(2, 90, "2027-03-09")]
  expect spoiled_after(outlook.left, on("2027-04-06")).is_empty()
}

test "a jar that expires before a class leaves it short" {
  outlook = after_classes([jar(1, 50, "2027-03-01")], [class_on(on("2027-03-31"), 15)])
  expect outlook == Outlook { left: [jar(1, 50, "2027-03-01")], short_g: 15 }
}

type Few = Int where 1 <= it <= 9

data SmallJar { grams: Few, printed_in: Few, is_open: Bool, is_delivered: Bool }
data SmallClass { grams: Few, days_later: u8 }

// The model takes a gram at a time from the best container, and counts days from the first class.
test "matches taking one gram at a time" (jars: [SmallJar], classes: [SmallClass], keeps: Few) {
  start = Int(on("2027-03-01"))
  var grams = jars.map(each => Int(each.grams)), is_open = jars.map(each => each.is_open)
  var last_day = jars.map(each => min(each.printed_in, if each.is_open { keeps - 1 } else { 99 }))
  var day = 0, short = 0, timetable = List<Outstanding>()
  for class in classes {
    day += class.days_later % 3
    timetable.push(class_on(Day(start + day), Grams(class.grams)))
    for _ in 0..class.grams {
      usable =
        List.filled_by(jars.size, at => at).filter(at => grams[at] > 0 and day <= last_day[at])
      ahead = usable.filter(at => is_open[at] or not jars[at].is_delivered)
      soonest = ahead.min_by(at => (not is_open[at], last_day[at], grams[at], at))
      best = (soonest else usable.first()) else {
        short += 1
        continue
      }

      if not is_open[best] { last_day[best] = min(last_day[best], day + keeps - 1) }
      is_open[best] = true
      grams[best] -= 1
    }
  }

  shelf = List.filled_by(jars.size, at => Stock {
    id: at,
    station_id: 1,
    life: Life {
      printed_expiry: Day(start + jars[at].printed_in),
      keeps_days: keeps,
      opened_on: if jars[at].is_open { Day(start) } else { none },
    },
    remaining_g: Grams(jars[at].grams),
    is_delivered: jars[at].is_delivered,
  })

  outlook = after_classes(shelf, timetable)
  expect outlook.short_g == Grams(short) and outlook.left.size == grams.count(each => each > 0)
  for stock in outlook.left {
    expect stock.remaining_g == Grams(grams[stock.id])
    expect stock.life.use_by() == Day(start + last_day[stock.id])
  }
}
