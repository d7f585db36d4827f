import ./days { on }

const sealed = Life { printed_expiry: on("2027-06-30"), keeps_days: 30, opened_on: none }

test "a sealed jar is good through its printed date" {
  expect sealed.is_good_on(on("2027-06-30")) and not sealed.is_good_on(on("2027-07-01"))
}

test "an open jar expires at whichever limit comes first" {
  expect sealed.opened(on("2027-03-01")).use_by() == on("2027-03-30")
  expect sealed.opened(on("2027-05-31")).use_by() == on("2027-06-29")
  expect sealed.opened(on(each("2027-06-01", "2027-06-02", "2027-08-01"))).use_by()
    == on("2027-06-30")
}

test "a product that keeps one day is good only on the day that it's opened" {
  expect Life { ..sealed, keeps_days: 1 }.opened(on("2027-03-01")).use_by() == on("2027-03-01")
}

test "opening a jar again doesn't restart its limit" {
  expect sealed.opened(on("2027-03-01")).opened(on("2027-03-20")).use_by() == on("2027-03-30")
}
