import keys
import server/scenarios { Reply }
import /src/center { School, add_package, created, set_up, test_keys, with_server }
import /src/days { in_days }

with scenarios
with keys.Keys, keys.KeyChecks = test_keys()

// The tint keeps 14 days. Package 2 is 500 g for 600 baht, 3 is 100 g for 200 and 4 is 30 g for 90.
// Each class is a number of days from today, and the grams that it needs.
fn tint_classes(classes: [(Int, Str)]) -> School {
  school = set_up().with_product("Tint", keeps_days: 14, size_g: "500", price_baht: "600")
  _ = (add_package(school.product, "100", "200"), add_package(school.product, "30", "90"))
  for (day, grams) in classes { _ = school.add_class("{in_days(day)}", grams) }
  school
}

fn order_to(school: School, days: Int) -> Reply {
  reply = school.purchaser.get("/order?to={in_days(days)}")
  expect reply.status() == 200
  reply
}

fn figures(order: Reply) -> Text {
  ["short_g", "cost_baht", "spoiled_g", "left_g"]
    .map(name => "{name} {order.json_at("products.0.{name}")}")
    .join(", ")
}

// The first product's `lines` or `buy`, as packages and their numbers of jars.
fn jars_in(order: Reply, list: Str) -> List<(Int, Int)> {
  path = "products.0.{list}"
  List.filled_by(order.int_at("{path}.size"), at => {
    (order.int_at("{path}.{at}.package_id"), order.int_at("{path}.{at}.jars"))
  })
}

const nothing: Str = `{"cost_baht":0.00,"products":[]}`

const uneven_term: List<(Int, Str)> = [
  (1, "270"),
  (3, "260"),
  (30, "25"),
  (60, "280"),
  (62, "300"),
  (90, "20"),
]

test "an uneven term gets a mix, and once that's delivered nothing is short" {
  with_server(() => {
    school = tint_classes(uneven_term)
    order = order_to(school, 150)
    expect figures(order) == "short_g 1155.00, cost_baht 1670.00, spoiled_g 35.00, left_g 0.00"
    expect order.json_at("products.0.buy")
      == `[{"package_id":2,"size_g":500.00,"jars":2,"cost_baht":1200.00},`
        + `{"package_id":3,"size_g":100.00,"jars":1,"cost_baht":200.00},`
        + `{"package_id":4,"size_g":30.00,"jars":3,"cost_baht":270.00}]`
    expect order_to(school, 150).body == order.body
    expect school.trainee.get("/containers").int_at("items.size") == 0

    expect school.deliver(jars_in(order, "lines")).status() == 201
    expect order_to(school, 150).body == nothing
    days = "\{\"first_day\":\"{in_days(110)}\",\"last_day\":\"{in_days(150)}\"}"
    forecast =
      school.trainee.get("/breaks/{created(school.instructor.post("/breaks", days))}/forecast")
    losses = "spoils_before_break.containers"
    spoiled = List.filled_by(forecast.int_at("{losses}.size"), at => {
      forecast.json_at("{losses}.{at}.grams").to_float() else panic("that's a number")
    })

    expect spoiled.sum() == 35.0 and forecast.json_at("shortages") == "[]"
  })
}

test "a sealed jar in stock goes first" {
  with_server(() => {
    school = tint_classes(uneven_term)
    _ = school.add_jar("{in_days(400)}")
    order = order_to(school, 150)
    expect figures(order).starts_with("short_g 655.00, cost_baht 1070.00")
    expect order.json_at("products.0.lines.0") == `{"package_id":4,"jars":1,"open_on":"2027-03-04"}`
  })
}

test "a delivered order is opened in its order, after a jar that's entered singly" {
  with_server(() => {
    school = tint_classes([(1, "480"), (30, "25")])
    order = order_to(school, 30)
    expect order.body
      == `{"cost_baht":690.00,"products":[{"product_id":2,"cost_baht":690.00,"short_g":505.00,`
        + `"lines":[{"package_id":2,"jars":1,"open_on":"2027-03-02"},`
        + `{"package_id":4,"jars":1,"open_on":"2027-03-31"}],`
        + `"buy":[{"package_id":2,"size_g":500.00,"jars":1,"cost_baht":600.00},`
        + `{"package_id":4,"size_g":30.00,"jars":1,"cost_baht":90.00}],`
        + `"spoiled_g":20.00,"left_g":5.00,"problem":null}]}`
    expect school.deliver(jars_in(order, "lines")).status() == 201
    expect school.picks(1, "open_new") == [(1, "480.00")]
    _ = School { ..school, package: 3 }.add_jar("{in_days(500)}")
    expect school.picks(1, "open_new") == [(3, "100.00"), (1, "380.00")]
  })
}

test "a delivered order leaves no class short, whichever of two at one hour goes first" {
  first = each(0..2)
  with_server(() => {
    facials = set_up()
    large = add_package(facials.product, "500", "600")
    nails = School { ..facials, station: center.add_station("Nails"), package: large }
    (small_jar, large_jar) = (facials.add_jar("{in_days(400)}"), nails.add_jar("{in_days(400)}"))
    at_nine = [facials.add_class("{in_days(0)}", "40"), nails.add_class("{in_days(0)}", "40")]
    later = facials.add_class("{in_days(40)}", "600")
    order = order_to(facials, 40)
    expect jars_in(order, "lines") == [(facials.package, 1)]
    expect order.json_at("cost_baht") == "200.00"
    delivered = facials.deliver(jars_in(order, "lines")).int_at("containers.0.id")

    for class in at_nine {
      expect facials.picks(class, "open_new") == [(small_jar, "40.00")]
    }

    expect facials.trainee.post("/containers/{small_jar}/open", "").status() == 200
    for class in [at_nine[first], at_nine[1 - first]] {
      expect facials.use(small_jar, class, "40").status() == 201
    }

    expect facials.picks(later, "open_new") == [(large_jar, "500.00"), (delivered, "100.00")]
    expect facials.trainee.get("/classes/{later}/plan").json_at("products.0.short_g") == "0.00"
  })
}

test "a large jar serves a class on its last day, and not on the next" {
  with_server(() => {
    school = tint_classes([(1, "250"), (14, "250")])
    expect jars_in(order_to(school, 15), "lines") == [(2, 1)]
    expect order_to(school, 15).json_at("cost_baht") == "600.00"
    expect school.instructor.put("/classes/2", school.class_body("{in_days(15)}", "250")).status()
      == 200
    order = order_to(school, 15)
    expect jars_in(order, "buy") == [(3, 4), (4, 4)]
    expect figures(order) == "short_g 500.00, cost_baht 1160.00, spoiled_g 10.00, left_g 10.00"
  })
}

test "a small jar puts off opening the large one" {
  with_server(() => {
    order = order_to(tint_classes([(1, "20"), (10, "250"), (20, "260")]), 20)
    expect order.json_at("products.0.lines")
      == `[{"package_id":4,"jars":1,"open_on":"2027-03-02"},`
        + `{"package_id":2,"jars":1,"open_on":"2027-03-11"}]`
    expect figures(order) == "short_g 530.00, cost_baht 690.00, spoiled_g 0.00, left_g 0.00"
  })
}

test "what's logged isn't bought again, a tie goes to fewer grams and jars, and none may be on sale" {
  with_server(() => {
    school = tint_classes([(0, "120")])
    jar = School { ..school, package: 3 }.add_open_jar()
    expect school.use(jar, 1, "30").status() == 201
    expect school.spill(jar, "30", "{in_days(0)}").status() == 201
    _ = school.add_open_jar("{in_days(-14)}")
    expect figures(order_to(school, 0)).starts_with("short_g 50.00, cost_baht 180.00")
    expect jars_in(order_to(school, 0), "lines") == [(4, 2)]

    (fifty, _) = (add_package(school.product, "50", "180"), add_package(school.product, "25", "90"))
    expect jars_in(order_to(school, 0), "lines") == [(fifty, 1)]

    for id in 2..=6 {
      _ = school.purchaser.patch("/packages/{id}", `{"is_on_sale":false}`)
    }

    expect order_to(school, 0).body
      == `{"cost_baht":0.00,"products":[{"product_id":2,"cost_baht":0.00,"short_g":50.00,`
        + `"lines":[],"buy":[],"spoiled_g":0.00,"left_g":0.00,"problem":"none_on_sale"}]}`
  })
}

test "100 kg is ordered, and any more is too large, though other products are still ordered" {
  with_server(() => {
    school = tint_classes([(1, "100000")])
    expect jars_in(order_to(school, 1), "lines") == [(2, 200)]
    expect order_to(school, 1).json_at("cost_baht") == "120000.00"
    _ = school.add_class("{in_days(1)}", "0.01")
    _ = School { ..school, product: 1, package: 1 }.add_class("{in_days(1)}", "150")
    order = order_to(school, 1)
    expect order.json_at("cost_baht") == "400.00" and jars_in(order, "lines") == [(1, 2)]
    expect order.json_at("products.1")
      == `{"product_id":2,"cost_baht":0.00,"short_g":100000.01,"lines":[],"buy":[],`
        + `"spoiled_g":0.00,"left_g":0.00,"problem":"too_large"}`
  })
}

test "an order adds up its products, or keeps to one, for the classes from today through `to`" {
  with_server(() => {
    school = tint_classes([(-1, "500"), (2, "30"), (3, "500")])
    _ = School { ..school, product: 1, package: 1 }.add_class("{in_days(0)}", "150")
    expect order_to(school, 2).json_at("cost_baht") == "490.00"
    for (product, cost) in [(1, "400.00"), (2, "90.00")] {
      order = school.instructor.get("/order?to={in_days(2)}&product_id={product}")
      expect order.int_at("products.size") == 1 and order.json_at("cost_baht") == cost
    }

    expect school.purchaser.get("/order?to={in_days(1)}&product_id=2").body == nothing
  })
}

test "an order is for staff, and needs a day that isn't past and a known product" {
  with_server(() => {
    school = tint_classes([])
    expect school.trainee.get("/order?to={in_days(0)}").status() == 403
    for (query, field) in [
      ("", "to"),
      ("to={in_days(-1)}", "to"),
      ("to={in_days(0)}&product_id=99", "product_id"),
    ] {
      reply = school.purchaser.get("/order?{query}")
      expect reply.status() == 400 and reply.text_at("field") == field
    }
  })
}
