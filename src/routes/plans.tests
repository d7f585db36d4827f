import keys
import server/scenarios
import /src/center { School, amend, is_refused, set_up, test_keys, with_server }

with scenarios
with keys.Keys, keys.KeyChecks = test_keys()

fn plan_of(school: School, class: Int) -> Text {
  school.trainee.get("/classes/{class}/plan").json_at("products.0")
}

test "a class goes to the open jar and its pot, and a later class to a new jar" {
  with_server(() => {
    school = set_up()
    _ = school.add_jar()
    _ = school.decant(school.add_open_jar("2027-02-10"), "30")
    expect plan_of(school, school.add_class("2027-03-11", "100"))
      == `{"product_id":1,"needed_g":100.00,"use_open":[`
        + `{"container_id":3,"station_id":1,"use_by":"2027-03-11","grams":30.00},`
        + `{"container_id":2,"station_id":1,"use_by":"2027-03-11","grams":70.00}],`
        + `"open_new":[],"short_g":0.00}`
    expect plan_of(school, school.add_class("2027-03-12", "120"))
      == `{"product_id":1,"needed_g":120.00,"use_open":[],"open_new":[`
        + `{"container_id":1,"station_id":1,"use_by":"2027-04-10","grams":100.00}],"short_g":20.00}`
  })
}

test "what a class has already used doesn't send it to a new jar" {
  with_server(() => {
    school = set_up()
    (_, jar) = (school.add_jar(), school.add_open_jar())
    class = school.add_class("2027-03-01", "90")
    _ = school.use(jar, class, "60")
    expect plan_of(school, class).contains(`"grams":30.00}],"open_new":[]`)
    _ = school.use(jar, class, "35")
    expect plan_of(school, class).contains(`"needed_g":0.00,"use_open":[],"open_new":[]`)
  })
}

test "a class's plan follows a correction of what it used" {
  with_server(() => {
    school = set_up()
    (_, jar) = (school.add_jar(), school.add_open_jar())
    class = school.add_class("2027-03-01", "100")
    entry = school.use(jar, class, "6").int_at("entry_id")
    expect amend(school.trainee, entry, "60").status() == 201
    expect plan_of(school, class).ends_with(`"grams":40.00}],"open_new":[],"short_g":0.00}`)
  })
}

test "a plan leaves out other products and discarded jars, and a past class has none" {
  with_server(() => {
    school = set_up()
    with_gel = school.with_product("Gel", keeps_days: 30, size_g: "100", price_baht: "50")
    gel_jar = with_gel.add_open_jar()
    school.throw_away(school.add_open_jar())
    class = school.add_class("2027-03-01", "10")
    expect school.use(gel_jar, class, "4").status() == 201
    expect plan_of(school, class).ends_with(`"use_open":[],"open_new":[],"short_g":10.00}`)
    past = school.add_class("2027-02-28", "10")
    expect is_refused(school.trainee.get("/classes/{past}/plan"), "class_over")
  })
}

test "each product is planned from its own jars, starting at the class's station" {
  with_server(() => {
    facials = set_up()
    nails = School { ..facials, station: center.add_station("Nails") }
    with_gel = facials.with_product("Gel", keeps_days: 7, size_g: "20", price_baht: "50")
    (far, at_hand) = (facials.add_open_jar(), nails.add_open_jar())
    _ = with_gel.add_jar()
    expect nails.use(at_hand, nails.add_class("2027-03-01", "5"), "5").status() == 201
    expect facials.use(far, facials.add_class("2027-03-01", "10"), "10").status() == 201

    gel_need = "\{\"product_id\":{with_gel.product},\"grams\":25},"
    body = nails.class_body("2027-03-01", "100").replace("[", "[{gel_need}")
    class = center.created(nails.instructor.post("/classes", body))
    expect nails.trainee.get("/classes/{class}/plan").body
      == `{"class_id":3,"day":"2027-03-01","products":[`
        + `{"product_id":1,"needed_g":100.00,"use_open":[`
        + `{"container_id":2,"station_id":2,"use_by":"2027-03-30","grams":95.00},`
        + `{"container_id":1,"station_id":1,"use_by":"2027-03-30","grams":5.00}],`
        + `"open_new":[],"short_g":0.00},`
        + `{"product_id":2,"needed_g":25.00,"use_open":[],"open_new":[`
        + `{"container_id":3,"station_id":1,"use_by":"2027-03-07","grams":20.00}],"short_g":5.00}]}`
  })
}

test "sealed jars go by printed date, size and number, and only open ones by station" {
  with_server(() => {
    facials = set_up()
    nails = School { ..facials, station: center.add_station("Nails") }
    large = center.add_package(facials.product, "500", "600")
    w = School { ..nails, package: large }.add_jar("2028-04-04")
    x = facials.add_jar("2028-04-04")
    y = nails.add_jar("2028-04-04")
    z = School { ..facials, package: large }.add_jar("2027-03-21")
    class = nails.add_class("2027-03-01", "1200")
    expect nails.picks(class, "open_new")
      == [(z, "500.00"), (x, "100.00"), (y, "100.00"), (w, "500.00")]

    for jar in [x, y] {
      expect nails.trainee.post("/containers/{jar}/open", "").status() == 200
    }

    expect nails.picks(class, "use_open") == [(y, "100.00"), (x, "100.00")]
    expect nails.picks(class, "open_new") == [(z, "500.00"), (w, "500.00")]
  })
}

test "a plan and a forecast open a single jar first, and then a delivery's in their order" {
  with_server(() => {
    school = set_up()
    small = center.add_package(school.product, "30", "90")
    expect school.deliver([(school.package, 1), (small, 1)]).status() == 201
    _ = school.add_jar("2029-01-31")
    expect plan_of(school, school.add_class("2027-03-02", "120")).contains(
      `"open_new":[{"container_id":3,"station_id":1,"use_by":"2027-03-31","grams":100.00},`
        + `{"container_id":1,"station_id":1,"use_by":"2027-03-31","grams":20.00}]`
    )

    _ = school.instructor.post("/breaks", `{"first_day":"2027-03-20","last_day":"2027-05-16"}`)
    expect school.trainee.get("/breaks/1/forecast").json_at("spoils_over_break")
      == `{"value_baht":160.00,"containers":[{"container_id":1,"product_id":1,"station_id":1,`
        + `"use_by":"2027-03-31","grams":80.00,"value_baht":160.00}]}`
  })
}
