import keys
import tasks
import server/scenarios
import /src/center { balance, is_refused, set_up, test_keys, with_server }

with scenarios
with keys.Keys, keys.KeyChecks = test_keys()

test "use is judged by the day of its class" {
  with_server(() => {
    school = set_up()
    jar = school.add_open_jar("2027-01-10")  // Its last day was 8 February.
    expect school.use(jar, school.add_class("2027-02-08", "1"), "1").status() == 201
    for (day, code) in [
      ("2027-01-09", "not_yet_open"),
      ("2027-02-09", "expired"),
      ("2027-03-02", "class_not_held"),
    ] {
      expect is_refused(school.use(jar, school.add_class(day, "1"), "1"), code)
    }

    expect is_refused(school.use(school.add_jar(), 1, "1"), "sealed")
    expect school.use(jar, 99, "1").status() == 400 and school.use(99, 1, "1").status() == 404
  })
}

test "a class that has logged use keeps its day" {
  with_server(() => {
    school = set_up()
    class = school.add_class("2027-03-01", "30")
    expect school.use(school.add_open_jar(), class, "5").status() == 201
    path = "/classes/{class}"
    expect is_refused(school.instructor.put(path, school.class_body("2027-03-02", "30")), "has_use")
    expect is_refused(school.instructor.delete(path), "has_use")
    expect school.instructor.put(path, school.class_body("2027-03-01", "40")).status() == 200
  })
}

test "trainees who log at once can't take more than the jar holds" {
  with_server(() => {
    school = set_up()
    (jar, class) = (school.add_open_jar(), school.add_class("2027-03-01", "30"))
    statuses = tasks.map_index(5, _ => school.use(jar, class, "30").status())
    expect statuses.sorted() == [201, 201, 201, 409, 409]
    expect balance(jar) == "100.00 = 90.00 used + 0.00 wasted + 10.00 left"
  })
}

test "a use that's sent again after a lost reply counts once" {
  with_server(() => {
    school = set_up()
    (jar, class) = (school.add_open_jar(), school.add_class("2027-03-01", "30"))
    phone = school.trainee.with_header("idempotency-key", "k")
    (path, body) = ("/containers/{jar}/uses", "\{\"class_id\":{class},\"grams\":7}")
    _ = simulate(only: [:lost_reply], () => phone.post(path, body))
    expect phone.post(path, body).status() == 201
    expect balance(jar) == "100.00 = 7.00 used + 0.00 wasted + 93.00 left"
  })
}

test "a class isn't moved past a jar's last day while use of that jar is being logged" {
  with_server(() => {
    school = set_up()
    (jar, class) = (school.add_open_jar(), school.add_class("2027-03-01", "30"))
    (mover, moved) = (each(0..2), school.class_body("2027-04-30", "30"))
    replies = tasks.map_index(2, i => {
      if i == mover {
        school.instructor.put("/classes/{class}", moved)
      } else {
        school.use(jar, class, "5")
      }
    })

    (move, use) = (replies[mover], replies[1 - mover])
    expect (use.status() == 201 and is_refused(move, "has_use"))
      or (move.status() == 200 and is_refused(use, "class_not_held"))
  })
}
