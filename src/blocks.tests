import keys
import server/scenarios
import ./scenes { hire, manager, with_server }

with scenarios
with Keys, KeyChecks = scenes.server_keys()

test "a manager adds and removes blocks, and a picker can only list them" {
  with_server(() => {
    (ana, north) = (hire("Ana"), `{"name":"North","grape":"Carménère","slope":"steep"}`)
    expect ana.client.post("/blocks", north).status() == 403
    expect manager().post("/blocks", north).status() == 201
    expect manager().post("/blocks", north).text_at("code") == "name_taken"
    expect ana.client.get("/blocks").json_at("items")
      == `[{"id":1,"name":"North","grape":"carménère","slope":"steep"}]`
    expect ana.client.delete("/blocks/1").status() == 403
    expect manager().delete("/blocks/1").status() == 204
    expect ana.client.get("/blocks").int_at("items.size") == 0
  })
}
