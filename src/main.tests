import json
import keys
import server/access_test { Customer }
import server/request_search
import server/scenarios { TestClient }
import server/test_db
import ./scenes { february, manager, with_server }
import ./times { at }

with scenarios
with Keys, KeyChecks = scenes.server_keys()

fn read_two_pages(client: TestClient, path: Str) {
  _ = client.get("{path}&after={client.get(path).text_at("next")}")
}

// The picker works on the first day of February that's still open, and is paid for it.
fn close_a_day(crew: scenes.Crew, picker: scenes.Person, block: Int) {
  day = manager().get("/payrolls").int_at("items.size") + 1
  _ = crew.check_in([picker], block, at("08:00", day), at("09:00", day))
  closing = json.object().put("through", "2027-02-{day.zero_pad(2)}").finish()
  _ = manager().get("/payrolls/{manager().post("/payrolls", closing).int_at("id")}")
}

// A crew, with a foreman and two pickers, that has worked on a block of its own.
fn set_up_crew(name: Str) -> Customer {
  (crew, block) = (scenes.add_crew(name), scenes.add_block(name))
  for from_day in ["2027-01-01", "2027-02-01"] {
    scenes.set_rate(from_day, 10_000, bonus: 1000)
    scenes.set_minimum(from_day, 3000)
  }

  (picker, partner) = (scenes.hire("{name} picker"), scenes.hire("{name} partner"))

  early = crew.check_in([picker], block, at("06:00"), at("07:00")).int_at("items.0.id")
  _ = crew.correct(early, "started_at", at("06:30"))
  _ = crew.check_in([picker, partner], block, at("08:00"))
  _ = crew.fill(block, at("09:00"))
  _ = crew.grade(crew.fill(block, at("10:00")).int_at("id"), "passed")
  _ = crew.check_out(at("12:00"), only: [picker, partner])
  mistake = crew.check_in([picker], block, at("13:00")).int_at("items.0.id")
  _ = crew.remove_stint(mistake)

  _ = picker.pay()
  for list in ["rates", "minimums"] { read_two_pages(picker.client, "/{list}?limit=1") }
  for list in ["stints", "bins"] {
    read_two_pages(crew.foreman, "/crews/{crew.id}/{list}?day=2027-02-22&limit=1")
  }

  _ = manager().get("/pickers/{picker.id}/pay?{february}")
  _ = manager().get("/pay-sheets?day=2027-02-22")
  _ = manager().get("/block-costs?{february}")
  _ = manager().get("/payroll-preview?through=2027-02-22")
  for _ in 0..2 { close_a_day(crew, picker, block) }
  read_two_pages(manager(), "/payrolls?limit=1")
  read_two_pages(picker.client, "/my-payslips?limit=1")

  Customer {
    people: [crew.foreman, picker.client],
    staff: [manager()],
    staff_only: [
      "POST /crews", "/pickers/*", "/pay-sheets", "/block-costs", "/accounts/:id/token",
      "/crews/:id/foreman", "/payroll-preview", "/payrolls/*",
    ],
    never_changes: [
      ([crew.foreman, picker.client], "select id, name, role, token_hash::text from account"),
      ([crew.foreman, picker.client], "select * from block"),
      ([crew.foreman, picker.client], "select * from rate"),
      ([crew.foreman, picker.client], "select * from minimum"),
      ([crew.foreman, picker.client], "select * from crew"),
      ([crew.foreman, picker.client], "select * from payroll"),
      ([picker.client], "select * from stint"),
      ([picker.client], "select * from bin"),
    ],
    refused: [(picker.client, "/crews/*"), (picker.client, "/accounts/*")],
  }
}

// This finds each route by itself, including any that's added later.
test "each route keeps crews apart, and each role to its own job" {
  set_time_limit(5m)
  access_test.run(
    with_server,
    set_up_crew,
    [
      :shared("/blocks/*"),
      :shared("/rates"),
      :shared("/minimums"),

      // Any picker may join any crew, on any block. attendance.tests has the test that a foreman
      // can't check anyone in to another's crew.
      :shared_reply("GET /accounts"),
      :shared("POST /crews/:crew_id/check-ins"),
    ],
    read_rows: test_db.rows,
  )
}

// The search only sends requests as `people`, so the manager is one of them here.
fn set_up_with_manager(name: Str) -> Customer {
  people = [manager()] + set_up_crew(name).people

  // It goes on until each route has saved something, which is slow for these without an example.
  _ = manager().delete("/blocks/{scenes.add_block("{name} mistake")}")
  _ = scenes.add_block("{name} unworked")
  relief = scenes.hire("{name} relief", "foreman")
  _ = scenes.add_crew("{name} spare").hand_to(relief.id)

  Customer { people }
}

test "no request gets a 500 or a panic" (seed: request_search.Seed) {
  set_time_limit(5m)

  // These rightly save nothing when the search repeats them, so it needn't go on until they do.
  once_only = ["POST /crews/:crew_id/check-ins", "POST /crews/:crew_id/check-outs"]
  request_search.run(with_server, seed, set_up_with_manager, except: once_only, requests: 300)
}

test "every write is refused if its query has a name, and changes nothing" {
  queries: List<(Str, Str)> = [
    ("cash=true", "cash"),
    ("id=1&id=1", "id"),
    ("dry_run", "dry_run"),
    ("&=1&picker_ids=", "picker_ids"),
    ("d%C3%ADa+1=2", "día 1"),
    ("ids%5B%5D=%zz", "ids[]"),
    ("%zz", "%zz"),
  ]
  scenes.with_morning(_ => {
    before = test_db.read_rows()
    for write in scenes.every_write(manager()) {
      for (query, name) in queries {
        reply = scenarios.Call { ..copy write, path: "{write.path}?{query}" }.send()
        expect reply.status() == 400 and reply.text_at("field") == name
      }
    }

    expect test_db.read_rows() == before
  })
}

test "a query makes no difference to a read or a stranger, or if it has no name" {
  scenes.with_vineyard(v => {
    expect manager().get("/payrolls?cash=true").status() == 200
    expect scenarios.anonymous().post("/payrolls?cash=true", "").status() == 401
    expect v.ana.client.post("/payrolls?cash=true", "").status() == 403
    expect manager().post("/nowhere?cash=true", "").status() == 404
    expect manager().put("/payrolls?cash=true", "").status() == 405
    expect manager().delete("/blocks/{v.north}?").status() == 204
  })
}
