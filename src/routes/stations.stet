// The training stations, where classes meet and containers stand.
import error
import json { Json }
import sql { Row }
import server/db { Page, Tx }
import server/http { Created, SignedIn }
import server/owned
import server/row_ids { Id }
import server/verbs { Verbs }
import /src/access { Instructor, Stations }
import /src/names { Name }

pub fn add_routes(edit router: http.Router<Text>) {
  router.read("GET /stations", list_stations)
  router.change("POST /stations", add_station)
}

data Station is Json, Row { id: Id<Stations>, name: Text }

fn list_stations(_: SignedIn<Text>, paging: owned.Wanted<200>) -> Page<Station> {
  db.page<Station>(access.stations(), "id", paging.page())
}

data NewStation is Json { name: Name }

fn add_station(instructor: Instructor, edit tx: Tx, new: NewStation) -> Created<Station> {
  added = tx.execute_one<Station>("""
    insert into {access.stations_for(instructor)} (name) values ({new.name})
    on conflict (name) do nothing returning *
    """)
  Created(added else fail error.conflict("a station has that name", code: "name_taken"))
}

// Checks the `station_id` of a request's body.
pub fn check_exists(edit tx: Tx, id: Int) {
  _ = error.check_field("station_id", tx.find<Station>(access.stations(), id), "isn't a station")
}
