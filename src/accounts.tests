import keys
import server/scenarios { anonymous }
import ./scenes { hire, manager, with_server }

with scenarios
with Keys, keys.KeyChecks = scenes.server_keys()

test "a manager adds an account, which needs a name and a known role" {
  with_server(() => {
    ana = `{"name":"Ana","role":"picker"}`
    expect anonymous().post("/accounts", ana).status() == 401
    expect manager().post("/accounts", ana).body == `{"id":2,"name":"Ana","role":"picker"}`
    expect manager().post("/accounts", `{"name":" ","role":"picker"}`).status() == 400
    expect manager().post("/accounts", `{"name":"Ana","role":"owner"}`).status() == 400
  })
}

test "a manager sees every account, a foreman the pickers, and a picker none" {
  with_server(() => {
    (ana, rosa) = (hire("Ana"), hire("Rosa", "foreman"))
    expect manager().get("/accounts").int_at("items.size") == 3
    expect rosa.client.get("/accounts").json_at("items")
      == `[{"id":2,"name":"Ana","role":"picker"}]`
    expect ana.client.get("/accounts").status() == 403
  })
}

test "only a manager hands out tokens, and one that's replaced or revoked stops working" {
  with_server(() => {
    (rosa, tito) = (hire("Rosa", "foreman"), hire("Tito", "foreman"))
    expect rosa.client.post("/accounts/{rosa.id}/token", "").status() == 403
    expect manager().post("/accounts/{rosa.id}/token", "").status() == 201
    expect rosa.client.get("/accounts").status() == 401
    expect manager().delete("/accounts/{tito.id}/token").status() == 204
    expect tito.client.get("/accounts").status() == 401
    expect manager().post("/accounts/99/token", "").status() == 404
  })
}

test "asking for a token again makes a new one, even under the same key" {
  with_server(() => {
    (ana, asker) = (hire("Ana"), manager().with_header("idempotency-key", "k"))
    tokens = List.filled_by(2, _ => asker.post("/accounts/{ana.id}/token", "").text_at("token"))
    expect tokens[0] != tokens[1]
    expect tokens.map(token => scenes.with_token("Ana", token).get("/my-payslips").status())
      == [401, 200]
  })
}

test "the admin's token can't be replaced or revoked, since it's a setting" {
  with_server(() => {
    ines = hire("Inés", "manager")
    expect ines.client.post("/accounts/1/token", "").text_at("code") == "admin_token"
    expect ines.client.delete("/accounts/1/token").text_at("code") == "admin_token"
    expect manager().delete("/accounts/{ines.id}/token").status() == 204
    expect ines.client.get("/accounts").status() == 401
  })
}
