// How much product the classes need.
import sql { Row, Rows }
import server/db { Tx }
import ./access { Classes }
import ./amounts { Weight }
import ./days { Day }

// What a class needs of one product, less what it has already logged.
pub data Outstanding is Row { product_id: Int, day: Day, station_id: Int, grams: Weight }

// In the order of the timetable.
pub fn outstanding(edit tx: Tx, classes: Rows<Classes>) -> List<Outstanding> {
  tx.all<Outstanding>("""
    select need.product_id, class.day, class.station_id, greatest(0, need.grams - (
      select coalesce(sum(entry.logged_g), 0)
      from {access.entries()} join {access.containers()} on container.id = entry.container_id
      where entry.class_id = class.id and container.product_id = need.product_id)) as grams
    from {classes} join {access.needs()} on need.class_id = class.id
    order by class.day, class.starts_at, class.id, need.product_id
    """)
}
