import ./days { on }

fn sealed_jar() -> Container { Container.sealed(100, on("2027-12-31"), 30) }

fn open_jar() -> Container {
  var jar = sealed_jar()
  jar.open(on("2027-03-01"))
  jar
}

test "use, a spill and throwing away account for all of a jar" {
  var jar = open_jar()
  _ = jar.use(60.25, on("2027-03-02"), History {})
  jar.spill(0.1, on("2027-03-02"), History {})
  expect jar.remaining_g == 39.65
  jar.discard()
  expect jar.used_g == 60.25 and jar.wasted_g() == 39.75 and jar.remaining_g == 0
  discard = Discard { day: on("2027-03-02"), grams: 39.65 }
  expect jar.use(1, on("2027-03-03"), History { discard }) fails :discarded
}

test "a jar is used only from its opening to its last day, and only for what it holds" {
  var jar = sealed_jar()
  expect jar.use(1, on("2027-03-01"), History {}) fails :sealed
  expect jar.open(on("2028-01-01")) fails :expired
  jar.open(on("2027-03-01"))
  expect jar.open(on("2027-03-02")) fails :already_open
  expect jar.use(1, on("2027-02-28"), History {}) fails :not_yet_open
  expect jar.use(1, on("2027-03-31"), History {}) fails :expired
  expect jar.use(100.01, on("2027-03-30"), History {}) fails :not_enough
  _ = jar.use(100, on("2027-03-30"), History {})
}

test "a pot poured from a pot expires with the first jar" {
  var jar = open_jar()
  var pot = jar.decant(40, on("2027-03-20"))
  var small_pot = pot.decant(15, on("2027-03-30"))
  expect small_pot.life.use_by() == on("2027-03-30")
  expect (jar.contents_g, pot.contents_g, small_pot.contents_g) == (60, 25, 15)
  expect small_pot.decant(1, on("2027-03-31")) fails :expired
}

test "pouring from a sealed jar opens it" {
  var jar = sealed_jar()
  pot = jar.decant(40, on("2027-03-10"))
  expect jar.life.use_by() == on("2027-04-08") and pot.life.use_by() == on("2027-04-08")
}

test "a top-up moves its grams, and leaves the pot's use, waste, tare and dates alone" {
  var jar = open_jar()
  var pot = jar.decant(50, on("2027-03-02"), pot_tare: 20)
  _ = pot.use(30, on("2027-03-02"), History {})
  pot.weigh(35, none)
  pot.top_up(edit jar, 40.5, on("2027-03-30"))
  expect (pot.contents_g, pot.used_g, pot.wasted_g(), pot.remaining_g) == (90.5, 30, 5, 55.5)
  expect pot.tare_g == 20 and pot.life.use_by() == on("2027-03-30")
  expect (jar.contents_g, jar.remaining_g) == (9.5, 9.5)
}

test "a top-up needs a source that can pour, and a pot that's kept and has the same dates" {
  var jar = open_jar(), fresh = sealed_jar()
  var pot = jar.decant(50, on("2027-03-02"))
  expect pot.top_up(edit jar, 50.01, on("2027-03-02")) fails :not_enough
  expect pot.top_up(edit jar, 1, on("2027-03-31")) fails :expired
  expect pot.top_up(edit fresh, 1, on("2027-03-02")) fails :other_jar
  expect fresh == sealed_jar()

  var fresh_pot = fresh.decant(10, on("2027-03-02"))
  expect fresh_pot.top_up(edit jar, 1, on("2027-03-02")) fails :other_jar
  pot.discard()
  expect pot.top_up(edit jar, 1, on("2027-03-02")) fails :discarded
  expect jar.remaining_g == 50
}

test "a weighing turns what nobody logged into waste, and what was over-logged back into product" {
  var jar = sealed_jar()
  jar.weigh(130, none)
  jar.open(on("2027-03-01"))
  _ = jar.use(20, on("2027-03-01"), History {})
  jar.spill(5, on("2027-03-01"), History {})
  jar.weigh(98, none)
  expect (jar.used_g, jar.wasted_g(), jar.remaining_g) == (20, 12, 68)
  jar.weigh(120, none)
  expect (jar.used_g, jar.wasted_g(), jar.remaining_g) == (5, 5, 90)
}

test "a right reading undoes a wrong one" (wrong: Weight) {
  var jar = open_jar()
  _ = jar.use(20, on("2027-03-01"), History {})
  jar.weigh(Grams.units(wrong.units % 15_000), 30) catch _ {}
  jar.weigh(110, 30)
  expect (jar.used_g, jar.wasted_g(), jar.remaining_g) == (20, 0, 80)
}

test "a reading that can't be true is refused" {
  var jar = sealed_jar()
  expect jar.weigh(99.99, none) fails :too_light
  expect jar.weigh(130, 30) fails :sealed
  jar.open(on("2027-03-01"))
  jar.spill(5, on("2027-03-01"), History {})
  expect jar.weigh(100, none) fails :tare_unknown
  expect jar.weigh(29.99, 30) fails :too_light
  expect jar.weigh(125.01, 30) fails :too_heavy
  jar.weigh(each(Grams(30), Grams(125)), 30)
}
