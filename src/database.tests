import keys
import sql
import server/scenarios
import server/test_db
import ./center { redate, set_up, test_keys, with_server }

with scenarios
with keys.Keys, keys.KeyChecks = test_keys()

// No route sends these, so they go straight to the database.
fn is_rejected(statement: sql.Statement) -> Bool {
  with db.Pool = db.new_pool(), db.Db = test_db.of_scene() {
    _ = db.execute(statement) catch _ { return true }
  }

  false
}

test "the database refuses to unbalance a container, rewrite its history or reset its dates" {
  with_server(() => {
    school = set_up()
    _ = school.decant(school.add_open_jar("2027-02-20"), "10")
    expect not is_rejected("update container set tare_g = 1")
    expect is_rejected("update container set missing_g = 1")
    expect is_rejected("update container set missing_g = 1, remaining_g = remaining_g - 1")
    expect is_rejected("update entry set account_id = 1")
    expect is_rejected("delete from entry where kind = 'poured_out'")
    expect is_rejected("update container set opened_on = '2027-03-01' where id = 2")
    expect is_rejected("update container set opened_on = null where id = 2")
    expect is_rejected("update container set printed_expiry = '2030-01-01' where id = 2")
    expect not is_rejected(empty_pot("2027-02-20"))
    expect is_rejected(empty_pot("2027-03-01"))
  })
}

test "the database only moves an opening's day for the correction that names both days" {
  with_server(() => {
    school = set_up()
    jar = school.add_open_jar("2027-02-20")
    _ = school.decant(jar, "10")
    expect is_rejected("update container set opened_on = '2027-02-21' where id = 1")
    for day in ["2027-02-21", "2027-02-20"] {
      expect redate(school.instructor, jar, day).status() == 200
    }

    for id in [1, 2] {
      expect is_rejected("update container set opened_on = '2027-02-21' where id = {id}")
      expect is_rejected("update container set opened_on = null where id = {id}")
      expect is_rejected("update container set printed_expiry = '2030-01-01' where id = {id}")
    }

    expect is_rejected("update container set opened_on = '2027-02-21'")
    expect is_rejected(
      "update container set opened_on = '2027-02-21', poured_from = null where id = 2"
    )
  })
}

fn empty_pot(opened_on: Str) -> sql.Statement {
  """
    with pot as (
      insert into container (
        product_id, package_id, station_id, poured_from, printed_expiry, keeps_days, opened_on,
        contents_g, logged_g, used_g, binned_g, missing_g, remaining_g, is_discarded)
      values (1, 1, 1, 1, '2028-01-31', 30, {opened_on}::date, 0, 0, 0, 0, 0, 0, false) returning id)
    insert into entry (container_id, kind, account_id, contents_g, used_g, wasted_g, logged_g, binned_g)
    select id, 'poured_in', 1, 0, 0, 0, 0, 0 from pot
    """
}
