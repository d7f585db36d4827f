// The books against what really happened to a container, however late it was written down.
import json
import keys
import server/scenarios { Reply, wait }
import ./amounts { Grams }
import ./center {
  School, amend, balance, created, is_refused, last_entry, set_up, test_keys, with_server,
}

with scenarios
with keys.Keys, keys.KeyChecks = test_keys()

type Origin = opened_jar | jar_opened_by_pouring | pot

// Returns an open container, and the grams in it.
fn add_container(school: School, origin: Origin) -> (Int, Int) {
  if origin is :opened_jar { return (school.add_open_jar(), 100) }
  jar = school.add_jar()
  pot = created(school.decant(jar, "50"))
  (if origin is :pot { pot } else { jar }, 50)
}

type Amount = Int where 1 <= it <= 40
type Few = Int where 0 <= it <= 3

// A day's first report is its use or its spill, and later ones correct that. Any may leave out some
// grams.
data Report { days_late: Few, left_out: Few }

// The weighing comes before the class. README.md has the limit on a day when it doesn't.
data SchoolDay { is_weighed: Bool, taken: Amount, is_spilled: Bool, reports: [Report; 3] }
type Week = [SchoolDay; 5]

data Taking {
  day: Text,
  class: Int?,  // none for a spill
  grams: Int,
  is_weighed: Bool = false,
  logged: Int = 0,
  entry: Int? = none,
}

fn Taking.report(edit self, school: School, container: Int, grams: Int) {
  if @entry is some(entry) {
    expect amend(school.trainee, entry, "{grams}").status() == 201
  } else if grams > 0 {
    reply = match @class {
      some(class) => school.use(container, class, "{grams}")
      none => school.spill(container, "{grams}", @day)
    }

    expect reply.status() == 201
    @entry = reply.int_at("entry_id")
  }

  @logged = grams
}

// A gram that was taken is use once it's logged for a class, or waste if it's logged as a spill.
// Until then it's waste if the scale has missed it, and otherwise nobody knows that it has gone.
fn true_balance(contents: Int, takings: [Taking]) -> Text {
  used = takings.filter(taking => taking.class is not none).sum(taking => taking.logged)
  gone = takings.sum(taking => if taking.is_weighed { taking.grams } else { taking.logged })
  "{contents}.00 = {used}.00 used + {gone - used}.00 wasted + {contents - gone}.00 left"
}

test "each gram counts once, however late it's logged or corrected" (origin: Origin, week: Week) {
  set_time_limit(5m)
  with_server(() => {
    school = set_up()
    (container, contents) = add_container(school, origin)
    other_jar = school.add_open_jar()
    var takings = List<Taking>()
    for today, day in week {
      left = contents - takings.sum(taking => taking.grams)
      if day.is_weighed {
        expect school.weigh(container, "{left}", tare_g: "0").status() == 201
        for edit taking in takings { taking.is_weighed = true }
      } else {
        expect school.weigh(other_jar, "130").status() == 201
      }

      date = "2027-03-0{today + 1}"
      class = if day.is_spilled { none } else { school.add_class(date, "1") }
      takings.push(Taking { day: date, class, grams: min(day.taken, left) })
      for report in day.reports {
        edit taking = takings[max(today - report.days_late, 0)]
        taking.report(school, container, max(taking.grams - report.left_out, 0))
        expect balance(container) == true_balance(contents, takings)
      }

      wait(24h, jumps: 1)
    }
  })
}

// ## Reports and readings that may be wrong
// The server moves a jar's totals a step at a time. The model works them out afresh from what each
// entry now says, and refuses a step if the books couldn't then be true.

type Some = Int where 0 <= it <= 100

type Step =
  | use(days_late: Few, grams: Amount)
  | spill(days_late: Few, grams: Amount)
  | correct(which: Few, grams: Some)
  | weigh(left: Some)

// Each day, by how late it is.
const dates: List<Text> = ["2027-03-01", "2027-02-28", "2027-02-27", "2027-02-26"]

data Line { entry: Int = 0, is_use: Bool, days_late: Few, grams: Int, is_weighed: Bool = false }

// One container's side of a pouring. `gained` is below zero for the source.
data Side { entry: Int, is_source: Bool, gained: Int, is_weighed: Bool = false }

// The books of a container. `gone` is what its latest weighing found.
data Books {
  contents: Int = 100,
  lines: List<Line> = [],
  pourings: List<Side> = [],
  gone: Int? = none,
  is_discarded: Bool = false,
}

fn Books.add(edit self, is_use: Bool, days_late: Few, grams: Int) {
  @lines.push(Line { is_use, days_late, grams, is_weighed: days_late > 0 and @gone is not none })
}

fn Books.total(self, is_use: Bool, is_weighed: Bool) -> Int {
  @lines
    .filter(line => line.is_use == is_use and line.is_weighed == is_weighed)
    .sum(line => line.grams)
}

fn Books.logged(self, is_weighed: Bool) -> Int { @total(is_use: true, is_weighed) }
fn Books.spilled(self, is_weighed: Bool) -> Int { @total(is_use: false, is_weighed) }
fn Books.all_logged(self) -> Int { @logged(is_weighed: true) + @logged(is_weighed: false) }

fn Books.weighed_use(self) -> Int {
  min(@logged(is_weighed: true), (@gone else 0) - @spilled(is_weighed: true))
}

fn Books.left(self) -> Int {
  @contents - (@gone else 0) - @logged(is_weighed: false) - @spilled(is_weighed: false)
}

fn Books.can_follow(self, before: Books) -> Bool {
  is_weighed_use_raised = @all_logged() > before.all_logged() and @left() == before.left()
  @left() >= 0 and @weighed_use() >= 0 and not (is_weighed_use_raised and @all_logged() > @contents)
}

fn Books.balance(self) -> Text {
  used = @weighed_use() + @logged(is_weighed: false)
  left = if @is_discarded { 0 } else { @left() }
  "{@contents}.00 = {used}.00 used + {@contents - used - left}.00 wasted + {left}.00 left"
}

fn Books.try_step(edit self, school: School, jar: Int, classes: [Int], step: Step) {
  var next = copy self
  reply = match step {
    :use(days_late, grams) => {
      next.add(is_use: true, days_late, grams)
      school.use(jar, classes[days_late], "{grams}")
    }
    :spill(days_late, grams) => {
      next.add(is_use: false, days_late, grams)
      school.spill(jar, "{grams}", dates[days_late])
    }
    :correct(which, grams) => {
      if @lines.is_empty() { return }
      edit line = next.lines[which % @lines.size]
      line.grams = grams
      amend(school.trainee, line.entry, "{grams}")
    }
    :weigh(left) => {
      next.gone = @contents - left
      for edit line in next.lines { line.is_weighed = true }
      for edit side in next.pourings { side.is_weighed = true }
      school.weigh(jar, "{left}", tare_g: "0")
    }
  }

  is_allowed = next.can_follow(self) and (not @is_discarded or step is :correct(_, _) | :use(_, _))
  expect reply.status() == if is_allowed { 201 } else { 409 }
  if is_allowed {
    if next.lines.size > @lines.size { next.lines[@lines.size].entry = reply.int_at("entry_id") }
    self = next
  }

  @try_limits(school, jar)
  expect balance(jar) == @balance()
}

// Drawn amounts seldom land on a limit, so this raises each entry to a gram past its own, and does
// the same for a new spill from yesterday.
fn Books.try_limits(self, school: School, jar: Int) {
  for at, line in @lines {
    var next = copy self
    while next.can_follow(self) { next.lines[at].grams += 1 }
    expect is_refused(amend(school.trainee, line.entry, "{next.lines[at].grams}"), "does_not_fit")
  }

  if @is_discarded { return }
  var spilled = copy self
  spilled.add(is_use: false, days_late: 1, grams: 0)
  while spilled.can_follow(self) { spilled.lines[@lines.size].grams += 1 }
  too_much = spilled.lines[@lines.size].grams
  expect is_refused(school.spill(jar, "{too_much}", dates[1]), "not_enough")
}

// The purchaser's days add up to the jar's use. Each has its share of what the scale found to be
// used, within a hundredth of a gram for each entry, and all that the scale hasn't seen.
fn Books.check_replay(self, school: School) {
  var total = 0
  whole = max(@logged(is_weighed: true), 1)
  for days_late, day in dates {
    advice = school.purchaser.get("/products/{school.product}/sizes?from={day}&to={day}")
    shown = json.decode<Grams>(advice.json_at("used_g")).units
    own = Books { lines: @lines.filter(line => line.is_use and line.days_late == days_late) }
    share = shown - 100 * own.logged(is_weighed: false)
    error = share * whole - 100 * @weighed_use() * own.logged(is_weighed: true)
    expect error.abs() <= own.lines.count(line => line.is_weighed) * whole
    total += shown
  }

  expect total == 100 * (@weighed_use() + @logged(is_weighed: false))
}

test "the totals follow from the entries, however wrong" (in_use: [Step; 12], in_bin: [Step; 4]) {
  set_time_limit(5m)
  with_server(() => {
    school = set_up()
    jar = school.add_open_jar("2027-02-26")
    classes = dates.map(day => school.add_class(day, "1"))
    var books = Books {}
    for step in in_use { books.try_step(school, jar, classes, step) }
    school.throw_away(jar)
    books.is_discarded = true
    for step in in_bin { books.try_step(school, jar, classes, step) }
    books.check_replay(school)
  })
}

// What a use's reply says, and the balance that it leaves.
fn outcome(reply: Reply, container: Int) -> (Text, Text) {
  (if reply.status() == 201 { "logged" } else { reply.text_at("code") }, balance(container))
}

test "a use comes to the same, or gets the same refusal, just before a discard or just after" (
  earlier: [Step; 4],
  days_late: Few,
  grams: Amount,
  corrected: Some,
) {
  set_time_limit(5m)
  opened_on = each("2027-02-26", "2027-02-28", "2027-01-30")  // The last expires on 28 February.
  with_server(() => {
    school = set_up()
    classes = dates.map(day => school.add_class(day, "1"))
    outcomes = [false, true].map(is_late => {
      jar = school.add_open_jar("2027-02-26")
      var books = Books {}
      for step in earlier { books.try_step(school, jar, classes, step) }
      _ = center.redate(school.instructor, jar, opened_on)

      if is_late { school.throw_away(jar) }
      reply = school.use(jar, classes[days_late], "{3 * grams}")
      if not is_late { school.throw_away(jar) }
      logged = outcome(reply, jar)
      if reply.status() != 201 { return [logged, logged] }
      [logged, outcome(amend(school.trainee, reply.int_at("entry_id"), "{corrected}"), jar)]
    })

    expect outcomes[0] == outcomes[1]
  })
}

// A top-up into the pot, or from it into another, and then a step.
data PouringStep { is_poured_in: Bool, grams: Amount, then: Step }

fn Books.try_top_up(edit self, school: School, pot: Int, other_pot: Int, step: PouringStep) {
  if step.is_poured_in {
    expect school.top_up(other_pot, pot, "{step.grams}").status() == 201
    @contents += step.grams
  } else if step.grams <= @left() {
    expect school.top_up(pot, other_pot, "{step.grams}").status() == 201
    @contents -= step.grams
  } else {
    expect is_refused(school.top_up(pot, other_pot, "{step.grams}"), "not_enough")
  }

  expect balance(pot) == @balance()
  expect balance(other_pot).starts_with("{500 - @contents}.00 = ")
}

test "a pot's totals follow from its entries, however it's topped up" (steps: [PouringStep; 10]) {
  set_time_limit(5m)
  with_server(() => {
    school = set_up()
    jar = school.with_package("500", "600").add_open_jar("2027-02-26")
    (pot, other_pot) = (created(school.decant(jar, "100")), created(school.decant(jar, "400")))
    classes = dates.map(day => school.add_class(day, "1"))
    var books = Books {}
    for step in steps {
      books.try_top_up(school, pot, other_pot, step)
      books.try_step(school, pot, classes, step.then)
    }

    books.check_replay(school)
  })
}

// ## Pourings that may be wrong

type Which = Int where 0 <= it <= 1

// Each is done to one of two pots. It's the source of a pouring, and its entry is the one named in
// a correction.
type PairStep = pour(grams: Amount) | correct_pouring(which: Few, grams: Some) | other(Step)

// Two pots, and their books. The first was filled from a jar, and the second from the first.
data Pair { ids: [Int; 2], books: [Books; 2] }

fn Pair.add_pouring(edit self, source: Which, grams: Int) {
  for at, id in @ids {
    gained = if at == source { -grams } else { grams }
    @books[at].contents += gained
    @books[at].pourings.push(Side { entry: last_entry(id), is_source: at == source, gained })
  }
}

// The books as they'd be if the pouring had been typed as `grams`. The scale read what it read, so
// a weighing since would have found that much more or less to be gone.
fn Books.retyped(self, which: Int, grams: Int) -> Books {
  var next = copy self
  edit side = next.pourings[which]
  side.gained = if side.is_source { -grams } else { grams }
  more = side.gained - @pourings[which].gained
  if side.is_weighed { next.gone = @gone.map(gone => gone + more) }
  next.contents += more
  next
}

fn Pair.can_retype(self, which: Int, grams: Int) -> Bool {
  @books.all(books => books.retyped(which, grams).can_follow(books))
}

fn Pair.try_correction(edit self, school: School, named: Which, which: Int, grams: Int) {
  reply = amend(school.trainee, @books[named].pourings[which].entry, "{grams}")
  if not @can_retype(which, grams) {
    expect is_refused(reply, "does_not_fit")
    return
  }

  expect reply.status() == 201 and reply.int_at("container.id") == @ids[named]
  for edit books in @books { books = books.retyped(which, grams) }
}

fn Pair.try_step(edit self, school: School, classes: [Int], pot: Which, step: PairStep) {
  match step {
    :pour(grams) => {
      is_allowed = grams <= @books[pot].left() and not @books.any(books => books.is_discarded)
      expect school.top_up(@ids[pot], @ids[1 - pot], "{grams}").status()
        == if is_allowed { 201 } else { 409 }
      if is_allowed { @add_pouring(pot, grams) }
    }
    :correct_pouring(drawn, grams) => {
      // Drawn amounts seldom land on a limit, so this first tries both sides of each.
      which = drawn % @books[pot].pourings.size
      fitting = List.filled_by(101, each => each).filter(each => @can_retype(which, each))
      (least, most) = (fitting[0], fitting[fitting.size - 1])
      was = @books[pot].pourings[which].gained.abs()
      for tried in [max(least - 1, 0), least, most + 1, most, was, grams] {
        @try_correction(school, pot, which, tried)
        expect @ids.map(id => balance(id)) == @books.map(books => books.balance())
      }
    }
    :other(other) => @books[pot].try_step(school, @ids[pot], classes, other)
  }

  expect @ids.map(id => balance(id)) == @books.map(books => books.balance())
}

test "two pots' totals follow from their entries, however the pourings were mistyped" (
  in_use: [(Which, PairStep); 12],
  first_binned: Which,
  in_bin: [[(Which, PairStep); 3]; 2],
) {
  set_time_limit(5m)
  with_server(() => {
    school = set_up()
    first = created(school.decant(school.add_open_jar("2027-02-26"), "100"))
    second = created(school.decant(first, "50"))
    classes = dates.map(day => school.add_class(day, "1"))
    var pair = Pair { ids: [first, second], books: [Books {}, Books { contents: 0 }] }
    pair.add_pouring(source: 0, grams: 50)
    for (pot, step) in in_use { pair.try_step(school, classes, pot, step) }
    for at, binned in [first_binned, 1 - first_binned] {
      school.throw_away(pair.ids[binned])
      pair.books[binned].is_discarded = true
      for (pot, step) in in_bin[at] { pair.try_step(school, classes, pot, step) }
    }
  })
}
