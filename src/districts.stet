// Volunteers list the districts, so that a misspelled one is refused and can't lose a rider a
// bonus.
import error
import json { Json }
import sql { Row }
import server/db { Page, Tx }
import server/http
import server/owned
import server/verbs { Verbs }
import ./access { Rider, Volunteer }
import ./pay/records { District }

pub fn add_routes(edit router: http.Router<Text>) {
  claim before http.Router.adds(_, route, _) { route.entry is :staff or not route.writes }

  router.read("GET /districts", list_districts)
  router.change("POST /districts", add_district)
}

pub data Listed is Json, Row { name: District }

fn list_districts(_: Rider, paging: owned.Wanted<500>) -> Page<Listed> {
  db.page<Listed>(access.districts(), "name", paging.page())
}

// Adding one that's already listed changes nothing.
fn add_district(caller: Volunteer, edit tx: Tx, new: Listed) {
  districts = access.districts_for_volunteer(caller)
  tx.execute("insert into {districts} (name) values ({new.name}) on conflict (name) do nothing")
}

// No district is ever removed, so this stays true.
pub fn check_listed(edit tx: Tx, names: [District]) {
  listed = tx.all<District>("select name from {access.districts()} where name = any({names})")
  if not Set.of(listed).has_all(Set.of(names)) {
    fail error.bad_request("That district isn't listed. See /districts.", code: "unknown_district")
  }
}
