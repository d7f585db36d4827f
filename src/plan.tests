import ./days { on }

// A container of a product that keeps 30 days, at station 1.
pub fn jar(id: Int, grams: Portion, opened: Str? = none, printed: Str = "2028-01-31") -> Stock {
  life = Life { printed_expiry: on(printed), keeps_days: 30, opened_on: opened.map(day => on(day)) }
  Stock { id, station_id: 1, life, remaining_g: grams, is_delivered: false }
}

fn delivered(stock: Stock) -> Stock { Stock { ..stock, is_delivered: true } }

fn shown(picks: [Pick]) -> Text {
  picks.map(pick => "#{pick.stock.id} {pick.grams}").join(", ")
}

const today = on("2027-03-01")

test "open jars that just cover a class are used, and a hundredth of a gram more opens one" {
  shelf = [jar(1, 100), jar(2, 10, "2027-02-20"), jar(3, 15, "2027-02-10")]
  exact = for_class(shelf, 25, today, 1)
  expect shown(exact.from_open) == "#3 15.00, #2 10.00" and exact.from_sealed.is_empty()
  expect shown(for_class(shelf, 25.01, today, 1).from_sealed) == "#1 0.01"
}

test "a jar is used on its last day, and not on the next" {
  shelf = [jar(1, 50, "2027-01-30"), jar(2, 5, "2027-01-31"), jar(3, 50, printed: "2027-02-28")]
  plan = for_class(shelf, 20, today, 1)
  expect shown(plan.from_open) == "#2 5.00" and plan.from_sealed.is_empty() and plan.short_g == 15
}

test "an open jar at another station comes before a new one, and after one at hand" {
  far = Stock { ..jar(1, 5, "2027-02-20"), station_id: 2 }
  shelf = [far, jar(2, 9, "2027-02-20"), jar(3, 8, "2027-02-20"), jar(4, 100)]
  expect shown(for_class(shelf, 20, today, 1).from_open) == "#3 8.00, #2 9.00, #1 3.00"
}

test "the sealed jar with the earliest printed date is opened first" {
  shelf = [jar(1, 50), jar(2, 50, printed: "2027-06-30"), jar(3, 50)]
  expect shown(for_class(shelf, 60, today, 1).from_sealed) == "#2 50.00, #1 10.00"
}

test "delivered jars are opened last and by number, and an expired one is passed over" {
  shelf = [
    delivered(jar(4, 5, printed: "2027-03-01")),
    delivered(jar(1, 50, printed: "2027-02-28")),
    delivered(Stock { ..jar(2, 50), station_id: 2 }),
    delivered(jar(3, 10)),
    jar(5, 20, printed: "2199-12-31"),
  ]
  expect shown(for_class(shelf, 81, today, 1).from_sealed)
    == "#5 20.00, #2 50.00, #3 10.00, #4 1.00"
}

test "once it's open, a delivered jar is like any other" {
  shelf = [
    jar(1, 5, "2027-02-20"),
    delivered(jar(2, 5, "2027-02-25")),
    delivered(jar(3, 5, "2027-02-10")),
  ]
  expect shown(for_class(shelf, 15, today, 1).from_open) == "#3 5.00, #1 5.00, #2 5.00"
}

test "an empty shelf is short of everything, and no need takes nothing" {
  expect for_class([], 7, today, 1).short_g == 7
  expect for_class([jar(1, 50)], 0, today, 1) == Plan { from_open: [], from_sealed: [], short_g: 0 }
}

test "no container is picked twice, and only the last isn't emptied" (
  any_jars: [Stock],
  need: Weight,
) {
  shelf = List.filled_by(any_jars.size, at => Stock { ..any_jars[at], id: at })
  plan = for_class(shelf, need, on("2000-01-01"), 1)
  picks = plan.from_open + plan.from_sealed
  expect Set.of(picks.map(pick => pick.stock.id)).size == picks.size
  for at in 1..picks.size {
    expect picks[at - 1].grams == picks[at - 1].stock.remaining_g
  }
}
