// What happens to the writes that are sent while a payroll is being closed.
import json
import keys
import random
import tasks
import server/db
import server/scenarios { Reply }
import server/test_db
import ./scenes { Crew, Person, manager, with_vineyard }
import ./times { at }

with scenarios
with Keys, KeyChecks = scenes.server_keys()

// Calls `send` a second into a closing, which a lock holds up for `length`.
fn during_closing<R: Owned>(length: Duration, send: concurrent fn() -> R) -> R {
  (_, closed, sent) = tasks.all(
    () => lock_payrolls(1s + length),
    () => after(1s, () => manager().with_timeout(3m).post("/payrolls", `{"through":"2027-02-20"}`)),
    () => after(2s, send),
  )

  // A closing that lost to another write, and had to do its work again, would have used up this id.
  expect closed.status() == 201 and closed.int_at("id") == 1
  sent
}

fn lock_payrolls(length: Duration) {
  var database = test_db.of_scene()
  database.idle_transaction_timeout = none
  with db.Pool = db.new_pool(), db.Db = database {
    db.transaction_no_retry(tx => {
      _ = tx.execute_and_count("lock table payroll in share mode")
      scenarios.wait(length)
    })
  }
}

fn after<R: Owned>(delay: Duration, send: concurrent fn() -> R) -> R {
  scenarios.wait(delay)
  send()
}

const an_hour_ago: Str = "2027-03-01T08:00:00Z"

fn bin_pay_today(picker: Person) -> Int {
  picker.client.get("/my-pay?from=2027-03-01&to=2027-03-01").int_at("days.0.bin_pay")
}

// Expects the entry to be accepted, with the second in which it was sent as this field.
fn expect_logged_as_sent(field: Str, send: fn() -> Reply) {
  sent = Clock.now()
  reply = send()
  expect reply.status() < 300
  expect json.decode<Moment>(reply.json_at(field)).seconds() == sent.seconds()
}

test "a picker who's checked in during a closing shares the bin that's sent after that" {
  with_vineyard(v => {
    scenes.set_rate("2027-03-01", 24_000)
    _ = v.red.check_in([v.beto], v.north, an_hour_ago)
    _ = during_closing(
      5s,
      () => tasks.all(
        () => expect_logged_as_sent("items.0.started_at", () => v.red.check_in([v.ana], v.north)),
        () => after(2s, () => expect_logged_as_sent("filled_at", () => v.red.fill(v.north))),
      ),
    )
    expect [v.ana, v.beto].map(bin_pay_today) == [12_000, 12_000]
  })
}

test "a picker who's checked out during a closing shares the bin that was sent before that" {
  set_time_limit(120s)
  crew_count = each(1, 20)
  with_vineyard(v => {
    scenes.set_rate("2027-03-01", 24_000)
    crews = List.filled_by(crew_count, i => scenes.add_crew("Crew {i}"))
    pairs = List.filled_by(crew_count, i => [scenes.hire("Ana {i}"), scenes.hire("Beto {i}")])
    for i, crew in crews { _ = crew.check_in(pairs[i], v.north, an_hour_ago) }

    replies = during_closing(
      5s,
      () => tasks.map_index(
        crew_count,
        i => tasks.all(
          () => crews[i].fill(v.north),
          () => after(2s, () => crews[i].check_out(only: [pairs[i][0]])),
        ),
      ),
    )
    for (filled, left) in replies {
      expect filled.text_at("filled_at") < left.text_at("items.0.ended_at")
    }

    for pair in pairs { expect pair.map(bin_pay_today) == [12_000, 12_000] }
  })
}

type Seed = u64 where it < 8

// There are more requests than connections, so some wait before they're even signed in.
test "an entry with no time is logged as of when it was sent, however long it waits" (seed: Seed) {
  set_time_limit(120s)
  with_vineyard(v => {
    var rng = random.new(seed)
    seconds = 2 + rng.below(25)
    pickers = List.filled_by(40, i => scenes.hire("Picker {i}"))
    plans = List.filled_by(pickers.size, _ => (rng.below(seconds), rng.below(4)))
    _ = v.red.check_in(pickers, v.north, an_hour_ago)
    _ = v.red.check_in([v.beto], v.south, an_hour_ago)

    _ = during_closing(1s * seconds, () => tasks.map_index(pickers.size, i => {
      (delay, kind) = plans[i]
      scenarios.wait(1s * delay)
      match kind {
        0 => expect_logged_as_sent(
          "items.0.started_at",
          () => v.blue.check_in([pickers[i]], v.south),
        )
        1 => expect_logged_as_sent("items.0.ended_at", () => v.red.check_out(only: [pickers[i]]))
        2 => expect_logged_as_sent("filled_at", () => v.red.fill(v.south))
        else => expect pickers[i].pay().status() == 200
      }
    }))
  })
}

test "a payroll is closed while foremen log bins and the manager adds accounts or makes tokens" {
  is_enrolling = each(true, false)
  with_vineyard(v => {
    _ = v.red.check_in([v.ana], v.north, at("08:00", 20), at("12:00", 20))
    _ = v.red.check_in([v.beto], v.north, an_hour_ago)
    seen = manager().get("/payroll-preview?through=2027-02-20")

    replies = during_closing(
      5s,
      () => tasks.map_index(
        4,
        i => after(
          1s * i,
          () => tasks.all(
            () => v.red.fill(v.north),
            () => if is_enrolling {
              manager().post("/accounts", `{"name":"Dani","role":"picker"}`)
            } else {
              manager().post("/accounts/{v.ana.id}/token", "")
            },
          ),
        ),
      ),
    )
    for (filled, added) in replies { expect (filled.status(), added.status()) == (201, 201) }
    expect manager().get("/payrolls/1").int_at("total") == seen.int_at("total")
  })
}

test "no write makes a closing start again, or fails for having waited" {
  set_time_limit(120s)
  length = each(5s, 110s)
  scenes.with_morning(v => {
    _ = v.red.check_in([v.ana], v.north, at("08:00", 20), at("12:00", 20))
    _ = v.red.check_in([v.beto], v.north, an_hour_ago)
    red = Crew { id: v.red.id, foreman: v.red.foreman.with_timeout(3m) }
    writes = scenes.every_write(manager().with_timeout(3m))
    write = writes[each(0..writes.size)]

    (_, reply) = during_closing(
      length,
      () => tasks.all(
        () => expect_logged_as_sent("filled_at", () => red.fill(v.north)),
        () => after(1s, () => write.send()),
      ),
    )
    expect reply.status() < 300
  })
}
