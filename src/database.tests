// These write straight to the database, as a route that forgot a check would.
import keys
import sql
import server/scenarios
import server/test_db
import ./scenes { at, with_vineyard }

with scenarios
with Keys, KeyChecks = scenes.server_keys()

// Returns "saved", or else the database's reason for refusing.
fn outcome(statement: sql.Statement) -> Text {
  with db.Pool = db.new_pool(), db.Db = test_db.of_scene() {
    db.transaction(tx => tx.execute(statement)) catch e { return "{e}" }
  }

  "saved"
}

test "the database keeps a stint within its day, and apart from the picker's others" {
  with_vineyard(v => {
    for (day, from, to, expected) in [
      (22, at("23:59", 21), at("01:00"), "stint_is_within_its_day"),
      (22, at("23:00"), at("00:01", 23), "stint_is_within_its_day"),
      (22, at("00:00", 23), "", "stint_is_within_its_day"),
      (22, at("00:00"), at("00:00", 23), "saved"),
      (22, at("23:59"), "", "already exists"),
      (23, at("23:59"), "", "stint_is_within_its_day"),
      (23, at("00:00", 23), "", "saved"),
      (23, at("23:00", 23), at("23:30", 23), "already exists"),
    ] {
      expect outcome("""
        insert into stint (picker_id, crew_id, block_id, day, started_at, ended_at)
        values ({v.ana.id}, {v.red.id}, {v.north}, make_date(2027, 2, {day}::int),
          {from}::timestamptz, nullif({to}, '')::timestamptz)
        """)
        .contains(expected)
    }

    expect outcome("update stint set ended_at = ended_at + interval '1s'")
      .contains("stint_is_within_its_day")
  })
}

test "the database keeps a bin within its day, though a stint with no end has no last moment" {
  with_vineyard(v => {
    _ = v.red.check_in([v.ana], v.north, at("00:00"))
    _ = v.red.fill(v.north, at("09:00"))
    for (filled_at, expected) in [
      (at("00:01"), "saved"),
      (at("00:00", 23), "saved"),
      (at("00:01", 23), "bin_is_within_its_day"),
    ] {
      expect outcome("update bin set filled_at = {filled_at}::timestamptz").contains(expected)
    }
  })
}

test "the database and the routes agree on where a day ends when the clocks change" {
  with_vineyard(v => {
    scenes.set_rate("2026-01-01", 10_000)
    scenes.set_minimum("2026-01-01", 3000)
    for (day, from, to, hours) in [
      ("2026-04-04", "2026-04-04T00:00:00-03:00", "2026-04-05T00:00:00-04:00", 25),
      ("2026-04-05", "2026-04-05T00:00:00-04:00", "2026-04-06T00:00:00-04:00", 24),
      ("2026-09-05", "2026-09-05T00:00:00-04:00", "2026-09-06T01:00:00-03:00", 24),
      ("2026-09-06", "2026-09-06T01:00:00-03:00", "2026-09-07T00:00:00-03:00", 23),
    ] {
      expect v.red.check_in([v.ana], v.north, from, to).text_at("items.0.day") == day
      expect v.red.fill(v.north, from.replace(":00-", ":01-")).text_at("day") == day
      expect v.red.fill(v.north, to).text_at("day") == day
      expect v.ana.client.get("/my-pay?from={day}&to={day}").int_at("total") == hours * 3000
    }
  })
}
