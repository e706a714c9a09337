import keys
import server/scenarios
import ./scenes { hire, manager, with_server }
import ./times { in_march }

with scenarios
with Keys, KeyChecks = scenes.server_keys()

test "a foreman sees only their own crews, until the manager hands one over" {
  with_server(() => {
    (red, tito) = (scenes.add_crew("Red"), hire("Tito", "foreman"))
    expect red.foreman.get("/crews").json_at("items") == `[{"id":1,"name":"Red","foreman_id":2}]`
    expect tito.client.get("/crews").int_at("items.size") == 0

    to_tito = json.object().put("foreman_id", tito.id).finish()
    expect tito.client.put("/crews/{red.id}/foreman", to_tito).status() == 403
    expect red.hand_to(tito.id).status() == 204
    expect red.foreman.get("/crews").int_at("items.size") == 0
    expect tito.client.get("/crews").int_at("items.size") == 1
  })
}

test "a crew's new foreman takes over its past days" {
  scenes.with_march_morning(v => {
    _ = v.red.check_out(in_march("12:00"))
    _ = v.red.hand_to(v.blue.foreman.get("/crews").int_at("items.0.foreman_id"))
    expect v.red.correct(1, "ended_at", in_march("13:00")).status() == 404

    taken_over = scenes.Crew { id: v.red.id, foreman: v.blue.foreman }
    expect taken_over.correct(1, "ended_at", in_march("13:00")).status() == 200
    expect scenes.march_sheets<Int>("total") == [15_000, 12_000]
  })
}

test "a crew needs a name of its own, and a foreman" {
  with_server(() => {
    (_, ana) = (scenes.add_crew("Red"), hire("Ana"))
    expect manager().post("/crews", `{"name":"Red","foreman_id":2}`).text_at("code") == "name_taken"
    for id in [ana.id, 99] {
      body = json.object().put("name", "Blue").put("foreman_id", id).finish()
      expect manager().post("/crews", body).text_at("field") == "foreman_id"
    }
  })
}
