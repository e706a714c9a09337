import keys
import server/scenarios
import ./scenes { hire, manager, with_server }

with scenarios
with Keys, KeyChecks = scenes.server_keys()

test "a foreman sees only their own crews, until the manager hands one over" {
  with_server(() => {
    (red, tito) = (scenes.add_crew("Red"), hire("Tito", "foreman"))
    expect red.foreman.get("/crews").json_at("items") == `[{"id":1,"name":"Red","foreman_id":2}]`
    expect tito.client.get("/crews").int_at("items.size") == 0

    to_tito = json.object().put("foreman_id", tito.id).finish()
    expect tito.client.put("/crews/{red.id}/foreman", to_tito).status() == 403
    expect red.hand_to(tito.id).status() == 204
    expect red.foreman.get("/crews").int_at("items.size") == 0
    expect tito.client.get("/crews").int_at("items.size") == 1
  })
}

test "a crew needs a name of its own, and a foreman" {
  with_server(() => {
    (_, ana) = (scenes.add_crew("Red"), hire("Ana"))
    expect manager().post("/crews", `{"name":"Red","foreman_id":2}`).text_at("code") == "name_taken"
    for id in [ana.id, 99] {
      body = json.object().put("name", "Blue").put("foreman_id", id).finish()
      expect manager().post("/crews", body).text_at("field") == "foreman_id"
    }
  })
}
