// Why the search's last step covers every class, and why no other jars would for less.
part of mix

proof fn day_of_part(days: [Demand], at: Int, covered: Int) {
  claim if 0 <= at < days.size and needed(days[..at]) <= covered < needed(days[..at + 1]) {
    day_needing(days, covered) == Int(days[at].day)
  }

  if 0 <= at < days.size - 1 { day_of_part(days[..days.size - 1], at, covered) }
}

spec fn are_in_order(days: [Demand]) -> Bool {
  every at in 1..days.size { days[at - 1].day <= days[at].day }
}

proof fn classes_before(days: [Demand], count: Int, day: Int) {
  require are_in_order(days), 0 <= count <= days.size
  require count == 0 or Int(days[count - 1].day) < day
  require count == days.size or Int(days[count].day) >= day

  claim needed_before(days, day) == needed(days[..count])

  if days.size > 0 {
    classes_before(days[..days.size - 1], min(count, days.size - 1), day)
  }
}

proof fn later_grams_have_later_days(days: [Demand], less: Int, more: Int) {
  require are_in_order(days), less <= more

  claim day_needing(days, less) <= day_needing(days, more)
  claim if days.last() is some(last) { day_needing(days, more) <= Int(last.day) }

  if days.size > 0 {
    later_grams_have_later_days(days[..days.size - 1], less, more)
  }
}

// Starting further along never makes a jar stop sooner.
proof fn limit_rises(timetable: Timetable, less: Int, more: Int) {
  claim if less <= more { limit_from(less, timetable) <= limit_from(more, timetable) }

  if less <= more { later_grams_have_later_days(timetable.days, less, more) }
}

spec fn Cost.rank(self) -> (Int, Int, Int) { (@satang, @bought, @jars) }

spec fn rank_with(step: Step, offer: Offer) -> (Int, Int, Int) {
  (
    step.cost.satang + offer.price_baht.units,
    step.cost.bought + offer.size_g.units,
    step.cost.jars + 1,
  )
}

spec fn reach(step: Step, offer: Offer) -> Int {
  min(Int(step.covered) + offer.size_g.units, Int(step.next_good_until))
}

spec fn is_least_beyond(cost: Cost, covered: Int, timetable: Timetable, offers: [Offer]) -> Bool {
  every other: List<Offer> {
    if are_on_sale(other, offers) and covered_by(other, timetable) > covered {
      cost.rank() <= rank_of(other)
    }
  }
}

spec fn adds_a_jar(step: Step, earlier: [Step], offers: [Offer]) -> Bool {
  step.before < earlier.size
    and step.offer_at < offers.size
    and step.cost.rank() == rank_with(earlier[step.before], offers[step.offer_at])
    and step.covered == reach(earlier[step.before], offers[step.offer_at])
}

spec fn are_steps(steps: [Step], timetable: Timetable, offers: [Offer]) -> Bool {
  steps.size > 0
    and steps[0].cost == Cost {}
    and steps[0].covered == 0
    and (every step in steps { step.next_good_until == limit_from(step.covered, timetable) })
    and every at in 1..steps.size {
      adds_a_jar(steps[at], steps[..at], offers)
        and steps[at - 1].covered < needed(timetable.days)
        and is_least_beyond(steps[at].cost, steps[at - 1].covered, timetable, offers)
    }
}

// No offer gets past `covered` from the step before its base.
spec fn are_bases(bases: [Int], steps: [Step], offers: [Offer], covered: Int) -> Bool {
  bases.size == offers.size and every at, base in bases {
    0 <= base <= steps.size and (base == 0 or reach(steps[base - 1], offers[at]) <= covered)
  }
}

spec fn beats_every_base(cost: Cost, bases: [Int], steps: [Step], offers: [Offer]) -> Bool {
  bases.size == offers.size and every at, base in bases {
    0 <= base < steps.size and cost.rank() <= rank_with(steps[base], offers[at])
  }
}

// Take the jar with which other jars first get past the last step. Those before it got past the
// step before its offer's base, and so cost at least as much as that base.
proof fn others_cost_more(
  steps: [Step],
  bases: [Int],
  cost: Cost,
  timetable: Timetable,
  offers: [Offer],
  other: [Offer],
) {
  require are_steps(steps, timetable, offers), beats_every_base(cost, bases, steps, offers)
  require are_bases(bases, steps, offers, steps[steps.size - 1].covered)

  claim if are_on_sale(other, offers)
      and covered_by(other, timetable) > steps[steps.size - 1].covered {
    cost.rank() <= rank_of(other)
  }

  if other.last() is some(jar) and offers.find(jar) is some(at) {
    earlier = other[..other.size - 1]
    others_cost_more(steps, bases, cost, timetable, offers, earlier)
    if bases[at] > 0 {
      limit_rises(timetable, covered_by(earlier, timetable), steps[bases[at] - 1].covered)
    }
  }
}

proof fn next_step_is_cheapest(
  steps: [Step],
  bases: [Int],
  cost: Cost,
  timetable: Timetable,
  offers: [Offer],
) {
  require are_steps(steps, timetable, offers), beats_every_base(cost, bases, steps, offers)
  require are_bases(bases, steps, offers, steps[steps.size - 1].covered)

  claim is_least_beyond(cost, steps[steps.size - 1].covered, timetable, offers)

  prove every other: List<Offer> {
    if are_on_sale(other, offers) and covered_by(other, timetable) > steps[steps.size - 1].covered {
      cost.rank() <= rank_of(other)
    }
  } by {
    others_cost_more(steps, bases, cost, timetable, offers, other)
  }
}

spec fn jars_at(steps: [Step], at: Int, offers: [Offer]) -> [Offer] {
  decreases max(at, 0)

  step = steps.get(at) else return []
  offer = offers.get(step.offer_at) else return []
  if step.before < at { jars_at(steps, step.before, offers) + [offer] } else { [] }
}

proof fn jars_match_step(steps: [Step], at: Int, timetable: Timetable, offers: [Offer]) {
  require are_steps(steps, timetable, offers), 0 <= at < steps.size
  decreases at

  spec jars = jars_at(steps, at, offers)
  claim are_on_sale(jars, offers) and rank_of(jars) == steps[at].cost.rank()
  claim covered_by(jars, timetable) == steps[at].covered

  if at > 0 { jars_match_step(steps, steps[at].before, timetable, offers) }
}

// `lines` are in reverse, as they're found.
proof fn one_more_in_front(lines: [Line], line: Line) {
  claim jars_of((lines + [line]).reversed())
    == repeated(line.offer, line.jars) + jars_of(lines.reversed())
}
