// Steps for the tests that run the real server beside an empty database, on a simulated network and
// clock.
import json { Json }
import keys { FakeKeys }
import sql
import server/db { Schema }
import server/scenarios { Reply, TestClient, as_user }
import server/test_db
import ./database
import ./main
import ./times { at, in_march, march, moment }

const admin_token: Str = "the admin's token for tests"

// The test database accepts any client, so its password is empty.
pub fn server_keys() -> FakeKeys {
  FakeKeys.with_keys([("DATABASE_URL", "".bytes), ("ADMIN_TOKEN", admin_token.bytes)])
}

pub fn with_server(scene: fn()) { test_db.run(main.main, database.Migrations.steps, scene) }

// Writes straight to the database. Returns "saved", or else its reason for refusing.
pub fn outcome(statement: sql.Statement) -> Text {
  with db.Pool = db.new_pool(), db.Db = test_db.of_scene() {
    db.transaction(tx => tx.execute(statement)) catch e { return "{e}" }
  }

  "saved"
}

pub fn with_token(name: Str, token: Str) -> TestClient {
  as_user(name).with_header("authorization", "Bearer {token}")
}

pub fn manager() -> TestClient { with_token("manager", admin_token) }

pub data Person { id: Int, client: TestClient }

pub fn hire(name: Str, role: Str = "picker") -> Person {
  body = json.object().put("name", name).put("role", role).finish()
  sign_in(name, manager().post("/accounts", body).int_at("id"))
}

pub fn sign_in(name: Str, id: Int) -> Person {
  token = manager().post("/accounts/{id}/token", "").text_at("token")
  Person { id, client: with_token(name, token) }
}

pub fn add_block(name: Str, grape: Str = "merlot", slope: Str = "flat") -> Int {
  body = json.object().put("name", name).put("grape", grape).put("slope", slope).finish()
  manager().post("/blocks", body).int_at("id")
}

pub fn set_rate(
  from_day: Str,
  per_bin: Int,
  bonus: Int = 0,
  grape: Str = "merlot",
  slope: Str = "flat",
) {
  body = json.object()
    .put("grape", grape)
    .put("slope", slope)
    .put("from_day", from_day)
    .put("per_bin", per_bin)
    .put("bonus", bonus)
    .finish()
  expect manager().put("/rates", body).status() == 204
}

pub fn set_minimum(from_day: Str, per_hour: Int) {
  body = json.object().put("from_day", from_day).put("per_hour", per_hour).finish()
  expect manager().put("/minimums", body).status() == 204
}

pub data Crew { id: Int, foreman: TestClient }

// Adds a crew, and a foreman of the same name.
pub fn add_crew(name: Str) -> Crew {
  foreman = hire(name, "foreman")
  body = json.object().put("name", name).put("foreman_id", foreman.id).finish()
  Crew { id: manager().post("/crews", body).int_at("id"), foreman: foreman.client }
}

// The crew, with the manager keeping its log.
pub fn crew_by_manager(id: Int) -> Crew { Crew { id, foreman: manager() } }
pub fn Crew.by_manager(self) -> Crew { crew_by_manager(@id) }

pub fn Crew.with_key(self, key: Str) -> Crew {
  Crew { id: @id, foreman: @foreman.with_header("idempotency-key", key) }
}

pub fn Crew.hand_to(self, foreman_id: Int) -> Reply {
  manager().put("/crews/{@id}/foreman", json.object().put("foreman_id", foreman_id).finish())
}

// In these entries, a time that's none is left out of the request.
pub fn Crew.check_in(
  self,
  pickers: [Person],
  block_id: Int,
  from: Str? = none,
  to: Str? = none,
) -> Reply {
  var body =
    json.object().put("picker_ids", pickers.map(picker => picker.id)).put("block_id", block_id)
  if from is some(start) { body = body.put("started_at", start) }
  if to is some(end) { body = body.put("ended_at", end) }
  @foreman.post("/crews/{@id}/check-ins", body.finish())
}

// It's for the whole crew, unless `only` names some pickers.
pub fn Crew.check_out(self, when: Str? = none, only: [Person] = []) -> Reply {
  var body = json.object()
  if not only.is_empty() { body = body.put("picker_ids", only.map(picker => picker.id)) }
  if when is some(end) { body = body.put("ended_at", end) }
  @foreman.post("/crews/{@id}/check-outs", body.finish())
}

pub fn Crew.correct(self, stint_id: Int, field: Str, when: Str) -> Reply {
  @foreman.patch("/crews/{@id}/stints/{stint_id}", json.object().put(field, when).finish())
}

pub fn Crew.reopen(self, stint_id: Int) -> Reply {
  @foreman.patch("/crews/{@id}/stints/{stint_id}", `{"ended_at":null}`)
}

pub fn Crew.remove_stint(self, id: Int) -> Reply { @foreman.delete("/crews/{@id}/stints/{id}") }

pub fn Crew.stints(self, day: Int = 22) -> Reply {
  @foreman.get("/crews/{@id}/stints?day=2027-02-{day.zero_pad(2)}&limit=500")
}

pub fn Crew.fill(self, block_id: Int, when: Str? = none, kilos: F64 = 400) -> Reply {
  var body = json.object().put("block_id", block_id).put("kilos", kilos)
  if when is some(filled_at) { body = body.put("filled_at", filled_at) }
  @foreman.post("/crews/{@id}/bins", body.finish())
}

pub fn Crew.grade(self, bin_id: Int, quality: Str) -> Reply {
  @foreman.put("/crews/{@id}/bins/{bin_id}/quality", json.object().put("quality", quality).finish())
}

pub fn Crew.remove_bin(self, id: Int) -> Reply { @foreman.delete("/crews/{@id}/bins/{id}") }

pub fn Crew.bins(self) -> Reply { @foreman.get("/crews/{@id}/bins?day=2027-02-22") }

pub const february: Str = "from=2027-02-01&to=2027-02-28"

pub fn Person.pay(self) -> Reply { @client.get("/my-pay?{february}") }

// Two crews, three pickers and two flat blocks of merlot.
pub data Vineyard {
  red: Crew,
  blue: Crew,
  ana: Person,
  beto: Person,
  caro: Person,
  north: Int,
  south: Int,
}

// From 1 February, a bin pays 10,000 pesos with a bonus of 1,000, and the minimum is 3,000 an hour.
pub fn with_vineyard(scene: fn(Vineyard)) {
  with_server(() => {
    (north, south) = (add_block("North"), add_block("South"))
    set_rate("2027-02-01", 10_000, bonus: 1000)
    set_minimum("2027-02-01", 3000)
    scene(Vineyard {
      red: add_crew("Red"),
      blue: add_crew("Blue"),
      ana: hire("Ana"),
      beto: hire("Beto"),
      caro: hire("Caro"),
      north,
      south,
    })
  })
}

// A bin pays 24,000 pesos. Ana and Beto have been with Red on North since 08:00, in stints 1 and 2,
// and filled a bin at 09:00.
pub fn with_morning(scene: fn(Vineyard)) {
  with_vineyard(v => {
    set_rate("2027-02-01", 24_000)
    expect v.red.check_in([v.ana, v.beto], v.north, at("08:00")).status() == 201
    expect v.red.fill(v.north, at("09:00")).status() == 201
    scene(v)
  })
}

// Checks Ana in with that crew on North, and returns the id of her new stint.
pub fn move_ana(v: Vineyard, to: Crew, clock: Str) -> Int {
  to.check_in([v.ana], v.north, at(clock)).int_at("items.0.id")
}

// Returns the hour in Chile at which Red's first stint, which is Ana's, ends, or none if it's open.
pub fn anas_end(v: Vineyard) -> Int? {
  end = json.decode<Moment?>(v.red.stints().json_at("items.0.ended_at"))
  midnight = moment(at("00:00"))
  hours = ((try end) - midnight).seconds() / 3600
  expect end == midnight + 1h * hours
  hours
}

// Returns the seconds worked, the total and the provisional mark, of a picker who worked one day.
pub fn sheet_of(picker: Person) -> (Int, Int, Bool) {
  pay = picker.pay()
  (
    pay.int_at("days.0.seconds_worked"),
    pay.int_at("total"),
    pay.json_at("days.0.is_provisional") == "true",
  )
}

// From 1 March 2026, a bin pays 24,000 with no bonus, and the minimum is 3,000.
pub fn with_march_rates(scene: fn(Vineyard)) {
  with_vineyard(v => {
    set_rate(march(1), 24_000)
    set_minimum(march(1), 3000)
    scene(v)
  })
}

// At those rates, Ana and Beto have been with Red on North since 08:00 on 16 March, in stints 1 and
// 2. They have filled no bin.
pub fn with_march_morning(scene: fn(Vineyard)) {
  with_march_rates(v => {
    expect v.red.check_in([v.ana, v.beto], v.north, in_march("08:00")).status() == 201
    scene(v)
  })
}

// Returns this field of each sheet of 16 March, in the order of the pickers' ids.
pub fn march_sheets<T: Json + Owned>(field: Str) -> List<T> {
  day = manager().get("/pay-sheets?day={march(16)}")
  List.filled_by(day.int_at("sheets.size"), i => json.decode<T>(day.json_at("sheets.{i}.{field}")))
}

// Returns a valid request for each route that writes, for a manager to send in `with_morning`.
pub fn every_write(client: TestClient) -> List<scenarios.Call> {
  rate = `{"grape":"merlot","slope":"flat","from_day":"2027-02-01","per_bin":1,"bonus":0}`
  writes: List<(Str, Str, Str)> = [
    ("POST", "/accounts", `{"name":"Dani","role":"picker"}`),
    ("POST", "/accounts/4/token", ""),
    ("DELETE", "/accounts/4/token", ""),
    ("POST", "/blocks", `{"name":"East","grape":"merlot","slope":"flat"}`),
    ("DELETE", "/blocks/2", ""),
    ("PUT", "/rates", rate),
    ("PUT", "/minimums", `{"from_day":"2027-02-01","per_hour":1}`),
    ("POST", "/crews", `{"name":"Green","foreman_id":2}`),
    ("PUT", "/crews/2/foreman", `{"foreman_id":2}`),
    ("POST", "/crews/1/check-ins", `{"picker_ids":[4],"block_id":1}`),
    ("POST", "/crews/1/check-outs", `{"ended_at":"2027-02-22T12:00:00-03:00"}`),
    ("PATCH", "/crews/1/stints/1", `{"started_at":"2027-02-22T07:00:00-03:00"}`),
    ("DELETE", "/crews/1/stints/1", ""),
    ("POST", "/crews/1/bins", `{"block_id":1,"kilos":400,"filled_at":"2027-02-22T10:00:00-03:00"}`),
    ("PUT", "/crews/1/bins/1/quality", `{"quality":"passed"}`),
    ("DELETE", "/crews/1/bins/1", ""),
    ("POST", "/payrolls", `{"through":"2027-02-21"}`),
  ]

  // A route that's added later needs its request here too.
  for (method, pattern) in scenarios.served_routes() {
    paths = scenarios.fill_in_path(pattern, ["1", "2", "4"])
    expect method == "GET" or writes.any(write => write.0 == method and paths.has(write.1))
  }

  writes.map(((method, path, body)) => client.new_request(method, path, body))
}
