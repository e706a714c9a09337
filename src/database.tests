// These write straight to the database, as a route that forgot a check would.
import keys
import sql
import server/scenarios
import server/test_db
import ./main
import ./scenes { outcome, with_vineyard }
import ./shares { Bin, Stint }
import ./times { at, moment }

with scenarios
with Keys, KeyChecks = scenes.server_keys()

test "the database keeps a stint within its day, and apart from the picker's others" {
  with_vineyard(v => {
    for (day, from, to, expected) in [
      (22, at("23:59", 21), at("01:00"), "stint_is_within_its_day"),
      (22, at("23:00"), at("00:01", 23), "stint_is_within_its_day"),
      (22, at("00:00", 23), "", "stint_is_within_its_day"),
      (22, at("00:00"), at("00:00", 23), "saved"),
      (22, at("23:59"), "", "already exists"),
      (23, at("23:59"), "", "stint_is_within_its_day"),
      (23, at("00:00", 23), "", "saved"),
      (23, at("23:00", 23), at("23:30", 23), "already exists"),
    ] {
      expect outcome("""
        insert into stint (picker_id, crew_id, block_id, day, started_at, ended_at)
        values ({v.ana.id}, {v.red.id}, {v.north}, make_date(2027, 2, {day}::int),
          {from}::timestamptz, nullif({to}, '')::timestamptz)
        """)
        .contains(expected)
    }

    expect outcome("update stint set ended_at = ended_at + interval '1s'")
      .contains("stint_is_within_its_day")
  })
}

test "the database keeps a bin within its day, though a stint with no end has no last moment" {
  with_vineyard(v => {
    _ = v.red.check_in([v.ana], v.north, at("00:00"))
    _ = v.red.fill(v.north, at("09:00"))
    for (filled_at, expected) in [
      (at("00:01"), "saved"),
      (at("00:00", 23), "saved"),
      (at("00:01", 23), "bin_is_within_its_day"),
    ] {
      expect outcome("update bin set filled_at = {filled_at}::timestamptz").contains(expected)
    }
  })
}

test "the database and the routes agree on where a day ends when the clocks change" {
  with_vineyard(v => {
    scenes.set_rate("2026-01-01", 10_000)
    scenes.set_minimum("2026-01-01", 3000)
    for (day, from, to, hours) in [
      ("2026-04-04", "2026-04-04T00:00:00-03:00", "2026-04-05T00:00:00-04:00", 25),
      ("2026-04-05", "2026-04-05T00:00:00-04:00", "2026-04-06T00:00:00-04:00", 24),
      ("2026-09-05", "2026-09-05T00:00:00-04:00", "2026-09-06T01:00:00-03:00", 24),
      ("2026-09-06", "2026-09-06T01:00:00-03:00", "2026-09-07T00:00:00-03:00", 23),
    ] {
      expect v.red.check_in([v.ana], v.north, from, to).text_at("items.0.day") == day
      expect v.red.fill(v.north, from.replace(":00-", ":01-")).text_at("day") == day
      expect v.red.fill(v.north, to).text_at("day") == day
      expect v.ana.client.get("/my-pay?from={day}&to={day}").int_at("total") == hours * 3000
    }
  })
}

test "the database refuses a stint with no minimum, and a bin with no rate" {
  with_vineyard(v => {
    for (day, expected) in [("2027-01-31", "stint_has_minimum"), ("2027-02-01", "saved")] {
      expect outcome("""
        insert into stint (picker_id, crew_id, block_id, day, started_at)
        values ({v.ana.id}, {v.red.id}, {v.north}, {day}::date, ({day} || 'T12:00Z')::timestamptz)
        """)
        .contains(expected)
    }

    hill = scenes.add_block("Hill", grape: "syrah", slope: "steep")
    _ = v.red.check_in([v.ana], hill, at("08:00"))
    for (from_day, grape, slope, expected) in [
      ("2027-02-22", "syrah", "flat", "bin_has_rate"),
      ("2027-02-22", "merlot", "steep", "bin_has_rate"),
      ("2027-02-23", "syrah", "steep", "bin_has_rate"),
      ("2027-02-22", "syrah", "steep", "saved"),
    ] {
      scenes.set_rate(from_day, 14_000, 0, grape, slope)
      expect outcome("""
        insert into bin (crew_id, block_id, day, filled_at, kilos)
        values ({v.red.id}, {hill}, '2027-02-22', {at("09:00")}::timestamptz, 400)
        """)
        .contains(expected)
    }
  })
}

test "the database refuses each change that could leave logged work with no minimum or rate" {
  with_vineyard(v => {
    _ = v.red.check_in([v.ana], v.north, at("08:00"), at("09:00"))
    expect outcome("""
      update stint set day = day - 30,
        started_at = started_at - interval '720h', ended_at = ended_at - interval '720h'
      """)
      .contains("stint_keeps_its_day")

    _ = v.red.fill(v.north, at("09:00"))
    hill = scenes.add_block("Hill", slope: "steep")
    expect outcome(
      "with moved as (update stint set block_id = {hill}) update bin set block_id = {hill}"
    ).contains("bin_keeps_its_day_and_block")
    expect outcome("update block set grape = 'syrah'").contains("block_keeps_its_grape_and_slope")
    expect outcome("update block set slope = 'steep'").contains("block_keeps_its_grape_and_slope")
    expect outcome("update minimum set from_day = '2027-02-23'").contains("minimum_keeps_its_day")
    expect outcome("update rate set from_day = '2027-02-23'").contains("rate_keeps_its_key")
    expect outcome("update rate set grape = 'syrah'").contains("rate_keeps_its_key")
    expect outcome("update rate set slope = 'steep'").contains("rate_keeps_its_key")
    expect outcome("delete from minimum").contains("minimum_is_never_removed")
    expect outcome("delete from rate").contains("rate_is_never_removed")

    // The manager can still replace them.
    scenes.set_rate("2027-02-01", 2000)
    scenes.set_minimum("2027-02-01", 3500)
    expect (v.ana.pay().int_at("days.0.bin_pay"), v.ana.pay().int_at("total")) == (2000, 3500)
  })
}

// The migrations of two older builds. Steps are only added at the end, so these never change.
// The first ends with bin_has_pickers, before any rule about days, minimums or rates.
const before_rules_on_days_and_rates = Migrations.steps[..9]

// The second ends just before add_stint_ended_by.
const before_moves_were_recorded = Migrations.steps[..20]

test "a database that was in use before these rules takes them on, and pays as it did" {
  old_log: Sql = """
    insert into account (name, role) values ('Ana', 'picker');
    insert into crew (name, foreman_id) values ('Red', 1);
    insert into block (name, grape, slope) values ('North', 'merlot', 'flat');
    insert into rate values ('merlot', 'flat', '2027-02-22', 10000, 0);
    insert into minimum values ('2027-02-22', 3000);
    insert into stint (picker_id, crew_id, block_id, day, started_at, ended_at)
      values (2, 1, 1, '2027-02-22', '2027-02-22 00:00-03', '2027-02-23 00:00-03');
    insert into bin (crew_id, block_id, day, filled_at, kilos)
      values (1, 1, '2027-02-22', '2027-02-23 00:00-03', 400)
    """
  test_db.run(main.main, before_rules_on_days_and_rates, inserts: [old_log], () => {
    expect scenes.manager().get("/pay-sheets?day=2027-02-22").int_at("total") == 72_000
    expect outcome("delete from rate").contains("rate_is_never_removed")
  })
}

test "the database refuses to remove a stint and leave another ended by it" {
  with_vineyard(v => {
    _ = v.red.check_in([v.ana], v.north, at("08:00"))
    _ = v.blue.check_in([v.ana], v.north, at("10:00"))
    expect outcome("delete from stint where id = 2").contains("a link to another record")
  })
}

test "an end that was saved before moves were recorded stays when the next stint is removed" {
  old_log: Sql = """
    insert into account (name, role) values ('Ana', 'picker');
    insert into crew (name, foreman_id) values ('Red', 1);
    insert into block (name, grape, slope) values ('North', 'merlot', 'flat');
    insert into minimum values ('2027-02-22', 3000);
    insert into stint (picker_id, crew_id, block_id, day, started_at, ended_at) values
      (2, 1, 1, '2027-02-22', '2027-02-22 08:00-03', '2027-02-22 10:00-03'),
      (2, 1, 1, '2027-02-22', '2027-02-22 10:00-03', null)
    """
  test_db.run(main.main, before_moves_were_recorded, inserts: [old_log], () => {
    (red, ana) = (scenes.crew_by_manager(1), scenes.sign_in("Ana", 2))

    // An old stint that a new move ends does open again.
    _ = red.remove_stint(red.check_in([ana], 1, at("11:00")).int_at("items.0.id"))
    expect red.stints().json_at("items.1.ended_at") == "null"

    expect red.remove_stint(2).status() == 204
    expect red.stints().text_at("items.0.ended_at") == "2027-02-22T13:00:00.000Z"
  })
}

test "the database refuses each change to a closed payroll" {
  with_vineyard(v => {
    _ = v.red.check_in([v.ana], v.north, at("08:00"), at("09:00"))
    closed = scenes.manager().post("/payrolls", `{"through":"2027-02-22"}`)
    _ = scenes.manager().post("/payrolls", `{"through":"2027-02-23"}`)

    expect outcome("update payroll set through = through + 2").contains("payroll_is_final")
    expect outcome("update payslip set days = '[]'").contains("payslip_is_final")
    expect outcome("delete from payroll where id = 2").contains("payroll_is_never_removed")
    expect outcome("""
      insert into payslip values (1, {v.beto.id}, 'Beto', '[]', 0, 0, '[]', 0, 0, 0)
      """)
      .contains("payroll_has_its_slips")
    expect outcome("""
      with removed as (delete from payslip)
      insert into payslip values (1, {v.beto.id}, 'Beto', '[]', 3000, 0, '[]', 0, 3000, 0)
      """)
      .contains("payslip_is_never_removed")
    expect scenes.manager().get("/payrolls/1").body == closed.body
  })
}

// If the database were the looser, a day's pay couldn't be read. If it were the stricter, it would
// refuse a bin that someone had picked.
test "bin_has_pickers and was_present_for mean the same by present" {
  with_vineyard(v => {
    (from, to) = (moment(at("08:00")), moment(at("12:00")))
    edges = [from - 1us, from, from + 1us, to - 1us, to, to + 1us, moment(at("00:00", 23))]
    _ = v.red.check_in([v.ana], v.north, at("08:00"))
    for ended_at in [none, some(to)] {
      expect outcome("update stint set ended_at = {ended_at}") == "saved"
      stint = Stint {
        picker_id: v.ana.id,
        crew_id: v.red.id,
        block_id: v.north,
        started_at: from,
        ended_at,
      }

      for (crew_id, block_id) in [(v.red.id, v.north), (v.red.id, v.south), (v.blue.id, v.north)] {
        for filled_at in edges {
          is_present =
            stint.was_present_for(Bin { id: 1, crew_id, block_id, filled_at, pay: 1, bonus: 0 })
          expect outcome("""
            insert into bin (crew_id, block_id, day, filled_at, kilos)
            values ({crew_id}, {block_id}, '2027-02-22', {filled_at}, 400)
            """)
            .contains(if is_present { "saved" } else { "no picker present" })
        }
      }

      expect outcome("delete from bin") == "saved"
    }
  })
}
