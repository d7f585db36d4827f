// The cheapest mix of packages for classes that have nothing else to use.
//
// Think of all that the classes need as one line of grams, in order of time. A jar is opened where
// the one before it stopped, and covers the line until it's empty or past its limit. Starting
// further along never makes it stop sooner, so a mix is only worth adding to if nothing cheaper
// covers as much.
import ./amounts { Grams }
import ./days { Day }
import ./replay { Offer, Timetable }

// The search takes up to a step for each hundredth of a gram.
pub const most_g: Grams = 100_000

// Jars of one package that are opened in a row, on one day.
pub data Line { offer: Offer, jars: Int, open_on: Day }

pub data Mix { lines: List<Line> = [], spoiled_g: Grams = 0, left_g: Grams = 0 }

// A tie in cost goes to fewer grams, and then to fewer jars.
pub fn cheapest(timetable: Timetable, offers: [Offer]) -> Mix {
  require not offers.is_empty(), timetable.days.sum(demand => demand.grams.units) <= most_g.units

  needs = Needs(timetable)
  steps = search(needs, offers)
  lines = lines_of(steps, needs, offers)
  newest = lines.last() else return Mix {}

  // Only the newest jar can still be good. Each of the others was emptied, or had expired.
  last = steps[steps.size - 1]
  in_newest = newest.offer.size_g.units - (needs.total() - steps[last.before].covered)
  is_good = Int(timetable.last_day) + 1 - Int(newest.open_on) < timetable.keeps_days
  left_g = Grams.units(if is_good { in_newest } else { 0 })
  Mix { lines, spoiled_g: Grams.units(last.cost.bought - needs.total()) - left_g, left_g }
}

// The line of grams, in hundredths. `starts` has where each class's part starts, and then the end.
type Needs { timetable: Timetable, starts: List<Int> }

fn Needs.new(take timetable: Timetable) -> Needs {
  var starts: List<Int> = [0]
  for at, demand in timetable.days { starts.push(starts[at] + demand.grams.units) }
  Needs { timetable, starts }
}

fn Needs.total(self) -> Int { @starts[@starts.size - 1] }

// The day of the first class that needs more than `covered`.
fn Needs.day_after(self, covered: Int) -> Day {
  @timetable.days[@starts.partition_point(start => start <= covered) - 1].day
}

// How far along the line a jar stays good, if it's opened at `covered`.
fn Needs.good_until(self, covered: Int) -> Int {
  if covered >= @total() { return @total() }
  gone_off = Int(@day_after(covered)) + @timetable.keeps_days
  @starts[@timetable.days.partition_point(demand => Int(demand.day) < gone_off)]
}

// These are compared in order. `bought` is in hundredths of a gram.
data Cost { satang: Int = 0, bought: Int = 0, jars: Int = 0 }
Cost is Ordered

fn Cost.plus(self, offer: Offer) -> Cost {
  Cost {
    satang: @satang + offer.price_baht.units,
    bought: @bought + offer.size_g.units,
    jars: @jars + 1,
  }
}

// A mix, as one more jar after an earlier step's. There may be ten million, so they're kept small.
data Step {
  cost: Cost = Cost {},
  covered: u32 = 0,
  next_good_until: u32,
  before: u32 = 0,
  offer_at: u32 = 0,
}

fn Step.covered_with(self, offer: Offer) -> Int {
  min(Int(@covered) + offer.size_g.units, Int(@next_good_until))
}

// The first step has no jars, and the last covers everything. Each is the cheapest mix that covers
// more than the step before it.
fn search(needs: Needs, offers: [Offer]) -> List<Step> {
  var steps: List<Step> = [Step { next_good_until: u32(needs.good_until(0)) }]

  // For each offer, the first step from which its jar gets past all that's covered so far.
  var bases = List.filled(offers.size, 0)
  var covered = 0
  while covered < needs.total() {
    for at, offer in offers {
      while steps[bases[at]].covered_with(offer) <= covered { bases[at] += 1 }
    }

    // A tie always goes to the same offer, which keeps a package's jars together in one line.
    var best = 0, cost = steps[bases[0]].cost.plus(offers[0])
    for at in 1..offers.size {
      other = steps[bases[at]].cost.plus(offers[at])
      if other < cost { (best, cost) = (at, other) }
    }

    covered = steps[bases[best]].covered_with(offers[best])
    steps.push(Step {
      cost,
      covered: u32(covered),
      next_good_until: u32(needs.good_until(covered)),
      before: u32(bases[best]),
      offer_at: u32(best),
    })
  }

  steps
}

// Follows the last step back to the first.
fn lines_of(steps: [Step], needs: Needs, offers: [Offer]) -> List<Line> {
  var lines = List<Line>(), at = steps.size - 1
  while at > 0 {
    offer = offers[steps[at].offer_at]
    at = steps[at].before
    open_on = needs.day_after(steps[at].covered)
    if lines.last() is some(next) and next.offer == offer and next.open_on == open_on {
      lines[lines.size - 1].jars += 1
    } else {
      lines.push(Line { offer, jars: 1, open_on })
    }
  }

  lines.reversed()
}
