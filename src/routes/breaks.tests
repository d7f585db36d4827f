import keys
import server/scenarios
import /src/center { School, created, is_refused, set_up, test_keys, with_server }

with scenarios
with keys.Keys, keys.KeyChecks = test_keys()

fn add_break_of(school: School, first_day: Str, last_day: Str) -> Int {
  body = "\{\"first_day\":\"{first_day}\",\"last_day\":\"{last_day}\"}"
  created(school.instructor.post("/breaks", body))
}

test "the forecast follows the remaining classes, and prices what they leave" {
  with_server(() => {
    school = set_up()
    _ = school.add_open_jar("2027-02-05")  // Its last day is 6 March.
    _ = (school.add_jar(), school.add_jar())
    for (day, grams) in [
      ("2027-03-16", "25"),
      ("2027-03-02", "60"),
      ("2027-02-23", "500"),  // This one is over, and the next comes after the break.
      ("2027-05-17", "500"),
    ] {
      _ = school.add_class(day, grams)
    }

    summer = add_break_of(school, "2027-03-20", "2027-05-16")
    expect school.purchaser.get("/breaks/{summer}/forecast").body
      == `{"spoils_before_break":{"value_baht":80.00,"containers":[{"container_id":1,`
        + `"product_id":1,"station_id":1,"use_by":"2027-03-06","grams":40.00,"value_baht":80.00}]},`
        + `"spoils_over_break":{"value_baht":150.00,"containers":[{"container_id":2,`
        + `"product_id":1,"station_id":1,"use_by":"2027-04-14","grams":75.00,"value_baht":150.00}]},`
        + `"shortages":[]}`
    expect center.balance(2) == "100.00 = 0.00 used + 0.00 wasted + 100.00 left"
  })
}

test "a sealed jar spoils by its printed date, unless it lasts until the first day back" {
  with_server(() => {
    school = set_up()
    for printed in ["2027-05-17", "2027-05-16", "2027-03-20", "2027-03-19"] {
      _ = school.add_jar(printed)
    }

    shown =
      school.trainee.get("/breaks/{add_break_of(school, "2027-03-20", "2027-05-16")}/forecast")
    expect shown.json_at("spoils_over_break.value_baht") == "400.00"
    expect shown.int_at("spoils_over_break.containers.0.container_id") == 3
    expect shown.int_at("spoils_over_break.containers.1.container_id") == 2
    expect shown.int_at("spoils_before_break.containers.0.container_id") == 4
  })
}

test "classes that share a jar, or have none, show up as a shortage" {
  with_server(() => {
    school = set_up()
    path = "/breaks/{add_break_of(school, "2027-03-20", "2027-05-16")}/forecast"
    for day in ["2027-03-01", "2027-03-03"] { _ = school.add_class(day, "70") }
    expect school.trainee.get(path).json_at("shortages") == `[{"product_id":1,"grams":140.00}]`
    _ = school.use(school.add_open_jar(), 1, "50")
    expect school.trainee.get(path).json_at("shortages") == `[{"product_id":1,"grams":40.00}]`
  })
}

test "each product runs by itself, and a pot is valued by its jar's package" {
  with_server(() => {
    school = set_up()
    with_gel = school.with_product("Gel", keeps_days: 25, size_g: "30", price_baht: "100")
    _ = (school.add_open_jar(), school.decant(with_gel.add_jar(), "10"))
    _ = (school.add_class("2027-03-02", "60"), with_gel.add_class("2027-03-02", "9"))
    _ = with_gel.add_class("2027-05-16", "4")  // This is on the break's last day.
    school.throw_away(school.add_open_jar())

    summer = add_break_of(school, "2027-03-20", "2027-05-16")
    expect school.trainee.get("/breaks/{summer}/forecast").body
      == `{"spoils_before_break":{"value_baht":0.00,"containers":[]},`
        + `"spoils_over_break":{"value_baht":150.00,"containers":[`
        + `{"container_id":2,"product_id":2,"station_id":1,"use_by":"2027-03-25",`
        + `"grams":20.00,"value_baht":66.67},`
        + `{"container_id":3,"product_id":2,"station_id":1,"use_by":"2027-03-25",`
        + `"grams":1.00,"value_baht":3.33},`
        + `{"container_id":1,"product_id":1,"station_id":1,"use_by":"2027-03-30",`
        + `"grams":40.00,"value_baht":80.00}]},"shortages":[{"product_id":2,"grams":4.00}]}`
  })
}

test "of two classes on one day, the earlier one opens the first jar, wherever that is" {
  with_server(() => {
    facials = set_up()
    nails = School { ..facials, station: center.add_station("Nails") }
    (at_facials, _) = (facials.add_jar(), nails.add_jar())
    _ = facials.add_class("2027-03-02", "10")
    earlier = nails.class_body("2027-03-02", "10").replace("09:00", "08:00")
    _ = created(nails.instructor.post("/classes", earlier))

    shown = nails.trainee.get("/breaks/{add_break_of(nails, "2027-03-20", "2027-05-16")}/forecast")
    expect shown.json_at("spoils_over_break.value_baht") == "160.00"
    expect shown.int_at("spoils_over_break.containers.0.container_id") == at_facials
  })
}

test "of two classes on one day, the earlier one starts on the open jar at its station" {
  with_server(() => {
    facials = set_up()
    nails = School { ..facials, station: center.add_station("Nails") }
    (_, at_nails) = (facials.add_open_jar(), nails.add_open_jar())

    // This class has no jar at hand, so it takes the one that the earlier class left emptier.
    _ = School { ..facials, station: center.add_station("Brows") }.add_class("2027-03-02", "10")
    earlier = nails.class_body("2027-03-02", "10").replace("09:00", "08:00")
    _ = created(nails.instructor.post("/classes", earlier))

    shown = nails.trainee.get("/breaks/{add_break_of(nails, "2027-03-20", "2027-05-16")}/forecast")
    expect shown.int_at("spoils_over_break.containers.1.container_id") == at_nails
    expect shown.json_at("spoils_over_break.containers.1.grams") == "80.00"
  })
}

test "a break can't end before it starts, and has no forecast once it's over" {
  with_server(() => {
    school = set_up()
    backward = `{"first_day":"2027-03-20","last_day":"2027-03-19"}`
    expect school.instructor.post("/breaks", backward).status() == 400
    past = add_break_of(school, "2027-02-28", "2027-02-28")
    expect is_refused(school.trainee.get("/breaks/{past}/forecast"), "break_over")
    expect school.instructor.delete("/breaks/{past}").status() == 204
    expect school.trainee.get("/breaks").int_at("items.size") == 0
  })
}
