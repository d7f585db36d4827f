// The cheapest mix of packages for classes that have nothing else to use.
//
// Think of all that the classes need as one line of grams, in order of time. A jar is opened where
// the one before it stopped, and covers the line until it's empty or past its limit. Starting
// further along never makes it stop sooner, so a mix is only worth adding to if nothing cheaper
// covers as much.
part proofs/mix

import ./amounts { Grams }
import ./days { Day }
import ./replay { Demand, Offer, Timetable }

// The search takes up to a step for each hundredth of a gram.
pub const most_g: Grams = 100_000

type Count = Int where it >= 1

// Jars of one package that are opened in a row, on one day.
pub data Line { offer: Offer, jars: Count, open_on: Day }

pub data Mix { lines: List<Line> = [], spoiled_g: Grams = 0, left_g: Grams = 0 }

spec fn needed(days: [Demand]) -> Int { days.sum(demand => demand.grams.units) }

spec fn needed_before(days: [Demand], day: Int) -> Int {
  days.sum(demand => if Int(demand.day) < day { demand.grams.units } else { 0 })
}

// The day of the first class that needs more than `covered`, or else of the last class.
spec fn day_needing(days: [Demand], covered: Int) -> Int {
  demand = days.last() else return 0
  earlier = days[..days.size - 1]
  if earlier.size > 0 and covered < needed(earlier) {
    day_needing(earlier, covered)
  } else {
    Int(demand.day)
  }
}

// A jar is good for `keeps_days` days, of which the day that it's opened is the first.
spec fn limit_from(covered: Int, timetable: Timetable) -> Int {
  needed_before(timetable.days, day_needing(timetable.days, covered) + timetable.keeps_days)
}

// How much the classes get before one is short, if they open these jars one at a time.
spec fn covered_by(jars: [Offer], timetable: Timetable) -> Int {
  jar = jars.last() else return 0
  before = covered_by(jars[..jars.size - 1], timetable)
  min(before + jar.size_g.units, limit_from(before, timetable))
}

spec fn repeated(jar: Offer, count: Int) -> [Offer] {
  if count <= 0 { [] } else { [jar] + repeated(jar, count - 1) }
}

spec fn jars_of(lines: [Line]) -> [Offer] {
  lines.flat_map(line => repeated(line.offer, line.jars))
}

spec fn price_of(jars: [Offer]) -> Int { jars.sum(jar => jar.price_baht.units) }
spec fn weight_of(jars: [Offer]) -> Int { jars.sum(jar => jar.size_g.units) }

spec fn are_on_sale(jars: [Offer], offers: [Offer]) -> Bool {
  every jar in jars { offers.has(jar) }
}

// A tie in cost goes to fewer grams, and then to fewer jars.
spec fn rank_of(jars: [Offer]) -> (Int, Int, Int) { (price_of(jars), weight_of(jars), jars.size) }

// The jars cover every class, and no others that are on sale do that for less.
spec fn is_cheapest(jars: [Offer], timetable: Timetable, offers: [Offer]) -> Bool {
  are_on_sale(jars, offers)
    and covered_by(jars, timetable) == needed(timetable.days)
    and every other: List<Offer> {
      if are_on_sale(other, offers) and covered_by(other, timetable) >= needed(timetable.days) {
        rank_of(jars) <= rank_of(other)
      }
    }
}

pub fn cheapest(timetable: Timetable, offers: [Offer]) -> Mix {
  require not offers.is_empty(), timetable.days.sum(demand => demand.grams.units) <= most_g.units

  claim is_cheapest(jars_of(result.lines), timetable, offers)
  claim weight_of(jars_of(result.lines))
    == needed(timetable.days) + result.spoiled_g.units + result.left_g.units

  needs = Needs(timetable)
  steps = search(needs, offers)
  lines = lines_of(steps, needs, offers)
  proof jars_match_step(steps, steps.size - 1, timetable, offers)
  newest = lines.last() else return Mix {}

  // Only the newest jar can still be good. Each of the others was emptied, or had expired.
  last = steps[steps.size - 1]
  in_newest = newest.offer.size_g.units - (needs.total() - steps[last.before].covered)
  is_good = Int(timetable.last_day) + 1 - Int(newest.open_on) < timetable.keeps_days
  left_g = Grams.units(if is_good { in_newest } else { 0 })
  Mix { lines, spoiled_g: Grams.units(last.cost.bought - needs.total()) - left_g, left_g }
}

// The line of grams, in hundredths. `starts` has where each class's part starts, and then the end.
type Needs { timetable: Timetable, starts: List<Int> }
  claim @starts.size == @timetable.days.size + 1
  claim every at, start in @starts { start == needed(@timetable.days[..at]) }

fn Needs.new(take timetable: Timetable) -> Needs {
  claim result.timetable == timetable

  var starts: List<Int> = [0]
  for at, demand in timetable.days { starts.push(starts[at] + demand.grams.units) }

  Needs { timetable, starts }
}

fn Needs.total(self) -> Int { @starts[@starts.size - 1] }

// The day of the first class that needs more than `covered`.
fn Needs.day_after(self, covered: Int) -> Day {
  claim Int(result) == day_needing(@timetable.days, covered)

  at = @starts.partition_point(start => start <= covered) - 1
  proof day_of_part(@timetable.days, at, covered)
  @timetable.days[at].day
}

// How far along the line a jar stays good, if it's opened at `covered`.
fn Needs.good_until(self, covered: Int) -> Int {
  claim result == limit_from(covered, @timetable)

  if covered >= @total() { return @total() }
  gone_off = Int(@day_after(covered)) + @timetable.keeps_days
  served = @timetable.days.partition_point(demand => Int(demand.day) < gone_off)
  proof classes_before(@timetable.days, served, gone_off)
  @starts[served]
}

// These are compared in order. `bought` is in hundredths of a gram.
data Cost { satang: Int = 0, bought: Int = 0, jars: Int = 0 }
Cost is Ordered

fn Cost.plus(self, offer: Offer) -> Cost {
  Cost {
    satang: @satang + offer.price_baht.units,
    bought: @bought + offer.size_g.units,
    jars: @jars + 1,
  }
}

// A mix, as one more jar after an earlier step's. There may be ten million, so they're kept small.
data Step {
  cost: Cost = Cost {},
  covered: u32 = 0,
  next_good_until: u32,
  before: u32 = 0,
  offer_at: u32 = 0,
}

fn Step.covered_with(self, offer: Offer) -> Int {
  min(Int(@covered) + offer.size_g.units, Int(@next_good_until))
}

// The first step has no jars, and the last covers everything. Each is the cheapest mix that covers
// more than the step before it.
fn search(needs: Needs, offers: [Offer]) -> List<Step> {
  claim are_steps(result, needs.timetable, offers)
  claim result[result.size - 1].covered >= needed(needs.timetable.days)

  var steps: List<Step> = [Step { next_good_until: u32(needs.good_until(0)) }]

  // For each offer, the first step from which its jar gets past all that's covered so far.
  var bases = List.filled(offers.size, 0)
  var covered = 0
  while covered < needs.total() {
    invariant are_steps(steps, needs.timetable, offers) and covered == steps[steps.size - 1].covered
    invariant are_bases(bases, steps, offers, covered)

    for at, offer in offers {
      invariant are_bases(bases, steps, offers, covered)
      invariant every done in 0..at {
        bases[done] < steps.size and reach(steps[bases[done]], offers[done]) > covered
      }

      while steps[bases[at]].covered_with(offer) <= covered {
        invariant are_bases(bases, steps, offers, covered)
        invariant every done in 0..at {
          bases[done] < steps.size and reach(steps[bases[done]], offers[done]) > covered
        }

        bases[at] += 1
      }
    }

    // A tie always goes to the same offer, which keeps a package's jars together in one line.
    var best = 0, cost = steps[bases[0]].cost.plus(offers[0])
    for at in 1..offers.size {
      invariant 0 <= best < offers.size
        and cost.rank() == rank_with(steps[bases[best]], offers[best])
      invariant every done in 0..at { cost.rank() <= rank_with(steps[bases[done]], offers[done]) }

      other = steps[bases[at]].cost.plus(offers[at])
      if other < cost { (best, cost) = (at, other) }
    }

    prove is_least_beyond(cost, covered, needs.timetable, offers) by {
      next_step_is_cheapest(steps, bases, cost, needs.timetable, offers)
    }

    covered = steps[bases[best]].covered_with(offers[best])
    steps.push(Step {
      cost,
      covered: u32(covered),
      next_good_until: u32(needs.good_until(covered)),
      before: u32(bases[best]),
      offer_at: u32(best),
    })
  }

  steps
}

// Follows the last step back to the first.
fn lines_of(steps: [Step], needs: Needs, offers: [Offer]) -> List<Line> {
  proved require are_steps(steps, needs.timetable, offers)

  claim jars_of(result) == jars_at(steps, steps.size - 1, offers)

  var lines = List<Line>(), at = steps.size - 1
  while at > 0 {
    invariant 0 <= at < steps.size
    invariant jars_at(steps, at, offers) + jars_of(lines.reversed())
      == jars_at(steps, steps.size - 1, offers)

    offer = offers[steps[at].offer_at]
    at = steps[at].before
    open_on = needs.day_after(steps[at].covered)
    var line = Line { offer, jars: 1, open_on }
    if lines.last() is some(next) and next.offer == offer and next.open_on == open_on {
      proof one_more_in_front(lines[..lines.size - 1], next)
      line.jars += next.jars
      _ = lines.pop()
    }

    proof one_more_in_front(lines, line)
    lines.push(line)
  }

  lines.reversed()
}
