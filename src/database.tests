import keys
import sql
import server/scenarios
import server/test_db
import ./main
import ./center { admin, amend, balance, is_refused, redate, set_up, test_keys, with_server }

with scenarios
with keys.Keys, keys.KeyChecks = test_keys()

// No route sends these, so they go straight to the database.
fn is_rejected(statement: sql.Statement) -> Bool {
  with db.Pool = db.new_pool(), db.Db = test_db.of_scene() {
    _ = db.execute(statement) catch _ { return true }
  }

  false
}

test "the database refuses to unbalance a container, rewrite its history or reset its dates" {
  with_server(() => {
    school = set_up()
    _ = school.decant(school.add_open_jar("2027-02-20"), "10")
    expect not is_rejected("update container set tare_g = 1")
    expect is_rejected("update container set missing_g = 1")
    expect is_rejected("update container set missing_g = 1, remaining_g = remaining_g - 1")
    expect is_rejected("update entry set account_id = 1")
    expect is_rejected("delete from entry where kind = 'poured_out'")
    expect is_rejected("update container set opened_on = '2027-03-01' where id = 2")
    expect is_rejected("update container set opened_on = null where id = 2")
    expect is_rejected("update container set printed_expiry = '2030-01-01' where id = 2")
    expect is_rejected("update container set is_delivered = true where id = 2")
    expect not is_rejected(empty_pot("2027-02-20"))
    expect is_rejected(empty_pot("2027-03-01"))
  })
}

test "the database only moves an opening's day for the correction that names both days" {
  with_server(() => {
    school = set_up()
    jar = school.add_open_jar("2027-02-20")
    _ = school.decant(jar, "10")
    expect is_rejected("update container set opened_on = '2027-02-21' where id = 1")
    for day in ["2027-02-21", "2027-02-20"] {
      expect redate(school.instructor, jar, day).status() == 200
    }

    for id in [1, 2] {
      expect is_rejected("update container set opened_on = '2027-02-21' where id = {id}")
      expect is_rejected("update container set opened_on = null where id = {id}")
      expect is_rejected("update container set printed_expiry = '2030-01-01' where id = {id}")
    }

    expect is_rejected("update container set opened_on = '2027-02-21'")
    expect is_rejected(
      "update container set opened_on = '2027-02-21', poured_from = null where id = 2"
    )
  })
}

fn empty_pot(opened_on: Str) -> sql.Statement {
  """
    with pot as (
      insert into container (
        product_id, package_id, station_id, poured_from, printed_expiry, keeps_days, opened_on,
        contents_g, logged_g, used_g, binned_g, missing_g, remaining_g, is_discarded)
      values (1, 1, 1, 1, '2028-01-31', 30, {opened_on}::date, 0, 0, 0, 0, 0, 0, false) returning id)
    insert into entry (container_id, kind, account_id, contents_g, used_g, wasted_g, logged_g, binned_g)
    select id, 'poured_in', 1, 0, 0, 0, 0, 0 from pot
    """
}

// A jar that was opened on 20 February. Its spill was logged at 00:30 on the 25th in Thailand, and
// a pot was poured on the 27th.
const older_rows: Sql = """
  insert into station (name) values ('Facials');
  insert into product (name, keeps_days) values ('Cream', 30);
  insert into package (product_id, size_g, price_baht) values (1, 100, 200);
  with containers as (
    insert into container (
      product_id, package_id, station_id, poured_from, printed_expiry, keeps_days, opened_on,
      contents_g, logged_g, used_g, binned_g, missing_g, remaining_g, is_discarded)
    values
      (1, 1, 1, null, '2028-01-31', 30, '2027-02-20', 60, 0, 0, 5, 0, 55, false),
      (1, 1, 1, 1, '2028-01-31', 30, '2027-02-20', 40, 0, 0, 0, 0, 40, false))
  insert into entry (container_id, kind, account_id, at, contents_g, used_g, wasted_g, logged_g, binned_g)
  values
    (1, 'received', 1, '2027-02-20T03:00Z', 100, 0, 0, 0, 0),
    (1, 'opened', 1, '2027-02-20T04:00Z', 0, 0, 0, 0, 0),
    (1, 'spilled', 1, '2027-02-24T17:30Z', 0, 0, 5, 0, 5),
    (1, 'poured_out', 1, '2027-02-27T03:00Z', -40, 0, 0, 0, 0),
    (2, 'poured_in', 1, '2027-02-27T03:00Z', 40, 0, 0, 0, 0)
  """

test "a spill from before spills had days goes by when it was logged, and older pots follow" {
  test_db.run(main.main, Migrations.steps[..15], inserts: [older_rows], scene: () => {
    expect is_refused(redate(admin(), 1, "2027-02-26"), "not_yet_open")
    expect redate(admin(), 1, "2027-02-25").status() == 200
    expect admin().get("/containers/2").text_at("opened_on") == "2027-02-25"
    expect admin().get("/containers/1").json_at("is_delivered") == "false"
    expect amend(admin(), 3, "8").status() == 201
    expect balance(1) == "60.00 = 0.00 used + 8.00 wasted + 52.00 left"
  })
}

test "an older build's pouring can't be corrected, but a new one between its containers can" {
  test_db.run(main.main, Migrations.steps[..15], inserts: [older_rows], scene: () => {
    expect admin().post("/containers/1/decant", `{"grams":40,"into":2}`).status() == 201
    for older in [4, 5] {
      reply = amend(admin(), older, "4")
      expect is_refused(reply, "not_correctable")
    }

    expect amend(admin(), center.last_entry(1), "4").status() == 201
    expect balance(1) == "56.00 = 0.00 used + 5.00 wasted + 51.00 left"
    expect balance(2) == "44.00 = 0.00 used + 0.00 wasted + 44.00 left"
  })
}
