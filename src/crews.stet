// Crews, and the foreman who keeps each one's log.
import error
import json { Json }
import sql { Row }
import server/db { Page, Tx }
import server/http { Created }
import server/owned
import server/row_ids { Id }
import server/verbs { Verbs }
import ./access { Caller, Crews, Foreman, Manager, Role }
import ./names { Name }
import ./waiting

pub fn add_routes(edit router: http.Router<Caller>) {
  router.read("GET /crews", list_crews)
  router.change("POST /crews", add_crew)
  router.change("PUT /crews/:id/foreman", hand_over)
}

data NewCrew is Json { name: Name, foreman_id: Int }
data NewForeman is Json { foreman_id: Int }
data Crew is Json, Row { id: Id<Crews>, name: Text, foreman_id: Int }

fn list_crews(foreman: Foreman, paging: owned.Wanted<500>) -> Page<Crew> {
  db.page<Crew>(access.visible_crews(foreman), "id", paging.page())
}

fn check_is_foreman(manager: Manager, edit tx: Tx, id: Int) {
  role = tx.one<Role>("select role from {access.accounts(manager)} where id = {id}")
  if role != :foreman {
    fail error.with_field(error.bad_request("isn't a foreman"), "foreman_id")
  }
}

fn add_crew(manager: Manager, edit tx: Tx, new: NewCrew) -> Created<Crew> {
  check_is_foreman(manager, edit tx, new.foreman_id)
  crews = access.editable_crews(manager, waiting.for_closing(edit tx))
  added = tx.execute_one<Crew>("""
    insert into {crews} (name, foreman_id)
    values ({new.name}, {new.foreman_id})
    on conflict (name) do nothing returning *
    """)
  Created(added else fail error.conflict("another crew has that name", code: "name_taken"))
}

// The new foreman takes over the crew's whole log, including its past days.
fn hand_over(manager: Manager, edit tx: Tx, id: Int, new: NewForeman) {
  check_is_foreman(manager, edit tx, new.foreman_id)
  crews = access.editable_crews(manager, waiting.for_closing(edit tx))
  tx.must_change("update {crews} set foreman_id = {new.foreman_id} where id = {id}")
}
