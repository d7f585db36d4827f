import keys
import tasks
import server/scenarios
import /src/center { amend, balance, is_refused, set_up, test_keys, with_server }

with scenarios
with keys.Keys, keys.KeyChecks = test_keys()

test "a jar's contents are its use, waste and remainder, and its history says who logged what" {
  with_server(() => {
    school = set_up()
    (jar, class) = (school.add_open_jar(), school.add_class("2027-03-01", "30"))
    expect school.use(jar, class, "0.1").status() == 201
    expect school.use(jar, class, "0.2").status() == 201
    expect school.trainee.post("/containers/{jar}/spills", `{"grams":4}`).status() == 201
    expect balance(jar) == "100.00 = 0.30 used + 4.00 wasted + 95.70 left"

    expect school.trainee.post("/containers/{jar}/discard", "").status() == 403
    school.throw_away(jar)
    expect balance(jar) == "100.00 = 0.30 used + 99.70 wasted + 0.00 left"
    expect is_refused(school.spill(jar, "1", "2027-03-01"), "discarded")

    history = school.purchaser.get("/containers/{jar}/entries")
    expect List.filled_by(6, i => history.text_at("items.{i}.kind")).join(" ")
      == "received opened used used spilled discarded"
    expect history.int_at("items.2.account_id") == 2 and history.int_at("items.5.account_id") == 3
  })
}

test "a mistyped use or spill is corrected by its author or an instructor" {
  with_server(() => {
    school = set_up()
    (jar, class) = (school.add_open_jar(), school.add_class("2027-03-01", "30"))
    use = school.use(jar, class, "50").int_at("entry_id")
    spill = school.trainee.post("/containers/{jar}/spills", `{"grams":9}`).int_at("entry_id")
    expect amend(center.add_person("Ploy", "trainee"), use, "5").status() == 403
    expect amend(school.purchaser, use, "5").status() == 403
    for _ in 0..2 { expect amend(school.trainee, use, "5").status() == 201 }
    expect amend(school.instructor, spill, "0").status() == 201
    expect balance(jar) == "100.00 = 5.00 used + 0.00 wasted + 95.00 left"
    expect is_refused(amend(school.trainee, use, "100.01"), "does_not_fit")
    expect is_refused(amend(school.instructor, 1, "5"), "not_correctable")
  })
}

test "corrections of one entry that are sent at once don't add up" {
  with_server(() => {
    school = set_up()
    (jar, class) = (school.add_open_jar(), school.add_class("2027-03-01", "30"))
    use = school.use(jar, class, "10").int_at("entry_id")
    replies = tasks.map_index(4, _ => amend(school.trainee, use, "25"))
    expect replies.all(reply => reply.status() == 201)
    expect balance(jar) == "100.00 = 25.00 used + 0.00 wasted + 75.00 left"
  })
}
