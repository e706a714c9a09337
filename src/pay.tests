import keys
import server/db { Schema }
import server/scenarios { wait }
import server/test_db
import server/two_worlds
import ./database
import ./main
import ./scenes { february, manager, with_vineyard }
import ./times { at, in_march, march }

with scenarios
with Keys, KeyChecks = scenes.server_keys()

test "a picker who moves gets a share of each crew's bins for the time that they were in it" {
  with_vineyard(v => {
    _ = v.red.check_in([v.ana, v.beto, v.caro], v.north, at("08:00"))
    _ = v.red.grade(v.red.fill(v.north, at("09:00")).int_at("id"), "passed")
    _ = v.blue.check_in([v.ana], v.south, at("09:00"))
    _ = v.red.grade(v.red.fill(v.north, at("09:30")).int_at("id"), "failed")
    _ = v.blue.fill(v.south, at("10:00"))
    _ = (v.red.check_out(at("12:00")), v.blue.check_out(at("10:00")))

    expect v.ana.pay().json_at("days.0.shares")
      == `[{"bin_id":1,"pay":3334,"bonus":333},{"bin_id":3,"pay":10000,"bonus":0}]`
    expect v.ana.pay().int_at("total") == 13_667

    day = manager().get("/pay-sheets?day=2027-02-22")
    expect day.int_at("total") == 13_667 + 2 * 12_000
    expect day.json_at("sheets.1")
      == `{"picker_id":5,"name":"Beto","seconds_worked":14400,`
        + `"hourly_minimum":3000,"bin_pay":8333,"bonus":334,"top_up":3333,"total":12000,`
        + `"is_provisional":false,"blocks":`
        + `[{"block_id":1,"seconds_worked":14400,"bin_pay":8333,"bonus":334,"top_up":3333}]}`
  })
}

// The proof that they agree supposes that the picker's query finds the whole day of each of their
// crews, in the manager's order. Here a narrower one, or another order, would move an odd peso.
test "a picker and the manager see the same odd pesos, which earlier bins of the crew's decide" {
  with_vineyard(v => {
    scenes.set_rate("2027-02-01", 10_001, bonus: 1001)
    _ = v.blue.check_in([v.caro], v.north, at("08:00"), at("10:00"))
    _ = v.blue.check_in([v.ana], v.north, at("08:00"), at("10:00"))
    _ = v.red.check_in([v.ana, v.caro], v.north, at("10:00"), at("12:00"))
    _ = v.blue.fill(v.north, at("09:00"))
    _ = v.red.grade(v.red.fill(v.north, at("11:00")).int_at("id"), "passed")

    // This is logged late, and was before Ana came, on a block that she never worked.
    _ = v.red.check_in([v.beto], v.south, at("06:00"), at("07:00"))
    _ = v.red.fill(v.south, at("07:00"))

    expect v.ana.pay().json_at("days.0.shares")
      == `[{"bin_id":1,"pay":5001,"bonus":0},{"bin_id":2,"pay":5000,"bonus":501}]`
    day = manager().get("/pay-sheets?day=2027-02-22")
    for place, picker in [v.ana, v.beto, v.caro] {
      pay = picker.pay()
      for field in ["seconds_worked", "bin_pay", "bonus", "top_up", "total", "blocks"] {
        expect pay.json_at("days.0.{field}") == day.json_at("sheets.{place}.{field}")
      }
    }
  })
}

test "a good day doesn't cancel another day's top-up" {
  with_vineyard(v => {
    _ = v.red.check_in([v.ana], v.north, at("08:00"), at("09:00"))
    for clock in ["08:20", "08:40", "09:00"] { _ = v.red.fill(v.north, at(clock)) }
    _ = v.red.check_in([v.ana], v.north, at("08:00", 23), at("12:00", 23))
    _ = v.red.fill(v.north, at("12:00", 23))
    pay = v.ana.pay()
    expect (pay.int_at("days.0.top_up"), pay.int_at("days.1.top_up")) == (0, 2000)
    expect pay.int_at("total") == 42_000
  })
}

test "a new rate or minimum leaves earlier days as they were" {
  with_vineyard(v => {
    for day in [22, 23] {
      _ = v.red.check_in([v.ana], v.north, at("08:00", day), at("12:00", day))
      _ = v.red.fill(v.north, at("12:00", day))
    }

    scenes.set_rate("2027-02-23", 11_000)
    scenes.set_rate("2027-02-23", 50_000, slope: "steep")
    _ = scenes.add_block("East", grape: "syrah")
    scenes.set_rate("2027-02-23", 50_000, grape: "syrah")
    scenes.set_minimum("2027-02-23", 4000)
    pay = v.ana.pay()
    expect (pay.int_at("days.0.bin_pay"), pay.int_at("days.0.total")) == (10_000, 12_000)
    expect (pay.int_at("days.1.bin_pay"), pay.int_at("days.1.total")) == (11_000, 16_000)
  })
}

test "each day has the latest rate and minimum, even if they fell or were set out of order" {
  with_vineyard(v => {
    for day in [21, 22, 23, 24] {
      _ = v.red.check_in([v.ana], v.north, at("08:00", day), at("12:00", day))
      _ = v.red.grade(v.red.fill(v.north, at("12:00", day)).int_at("id"), "passed")
    }

    scenes.set_rate("2027-02-23", 7000, bonus: 200)
    scenes.set_rate("2027-02-22", 12_000, bonus: 3000)
    scenes.set_minimum("2027-02-23", 2000)
    scenes.set_minimum("2027-02-22", 5000)
    pay = v.ana.client.get("/my-pay?from=2027-02-22&to=2027-02-23")
    fields = ["bin_pay", "bonus", "top_up"]
    expect fields.map(field => pay.int_at("days.0.{field}")) == [12_000, 3000, 5000]
    expect fields.map(field => pay.int_at("days.1.{field}")) == [7000, 200, 800]
    expect (pay.int_at("days.size"), pay.int_at("total")) == (2, 28_000)
  })
}

test "bins that are filled at the same moment are shared in the order that they were logged" {
  with_vineyard(v => {
    _ = v.red.check_in([v.ana, v.beto, v.caro], v.north, at("08:00"), at("09:00"))
    for _ in 0..2 { _ = v.red.fill(v.north, at("09:00")) }
    expect v.beto.pay().json_at("days.0.shares")
      == `[{"bin_id":1,"pay":3333,"bonus":0},{"bin_id":2,"pay":3334,"bonus":0}]`
  })
}

test "in a crew that's split between blocks, the same picker may get each odd peso" {
  scenes.with_march_morning(v => {
    scenes.set_rate(march(1), 12_001)
    _ = v.red.check_in([v.caro, scenes.hire("Dani")], v.south, in_march("08:00"))
    for clock in ["09:00", "09:20"] { _ = v.red.fill(v.north, in_march(clock)) }
    for clock in ["09:10", "09:30"] { _ = v.red.fill(v.south, in_march(clock)) }
    expect scenes.march_sheets<Int>("bin_pay") == [12_002, 12_000, 12_000, 12_002]
  })
}

test "a bin at midnight is paid on the day that it ends" {
  with_vineyard(v => {
    _ = v.red.check_in([v.ana], v.north, at("23:00"))
    _ = v.red.check_in([v.beto], v.north, at("00:00", 23), at("01:00", 23))
    _ = v.red.fill(v.north, at("00:00", 23))
    expect v.ana.pay().int_at("days.0.bin_pay") == 10_000
    expect v.beto.pay().int_at("days.0.bin_pay") == 0
  })
}

test "without a check-out, pay is provisional and counts until now, or that day's midnight" {
  with_vineyard(v => {
    _ = v.red.check_in([v.ana], v.north, at("20:00"))
    expect v.ana.pay().int_at("total") == 12_000 and v.ana.pay().contains(`"is_provisional":true`)
    _ = v.red.check_out(at("21:00"))
    expect v.ana.pay().int_at("total") == 3000 and v.ana.pay().contains(`"is_provisional":false`)

    _ = v.red.check_in([v.ana], v.north)
    wait(1h)
    today = v.ana.client.get("/my-pay?from=2027-03-01&to=2027-03-01")
    expect 3600 <= today.int_at("days.0.seconds_worked") <= 3601
  })
}

test "pay is provisional while a crewmate who shared one of its bins isn't checked out" {
  with_vineyard(v => {
    _ = v.red.check_in([v.caro], v.north, at("07:00"), at("08:30"))
    _ = v.red.check_in([v.ana], v.north, at("08:00"), at("09:00"))
    _ = v.red.check_in([v.beto], v.north, at("08:00"))
    for clock in ["08:00", "09:00"] { _ = v.red.fill(v.north, at(clock)) }
    day = manager().get("/pay-sheets?day=2027-02-22")
    expect [0, 1, 2].map(i => day.json_at("sheets.{i}.is_provisional")) == ["true", "true", "false"]
    expect v.ana.pay().int_at("total") == 5000 and v.ana.pay().contains(`"is_provisional":true`)

    // It turns out that Beto had left before their bin was full.
    _ = v.red.check_out(at("08:30"))
    expect v.ana.pay().int_at("total") == 10_000 and v.ana.pay().contains(`"is_provisional":false`)
  })
}

test "only the picker and a manager see a picker's pay" {
  with_vineyard(v => {
    _ = v.red.check_in([v.ana], v.north, at("08:00"), at("09:00"))
    expect manager().get("/pickers/{v.ana.id}/pay?{february}").body == v.ana.pay().body
    expect v.beto.pay().int_at("days.size") == 0
    for client in [v.beto.client, v.red.foreman] {
      expect client.get("/pickers/{v.ana.id}/pay?{february}").status() == 403
      expect client.get("/pay-sheets?day=2027-02-22").status() == 403
    }

    expect v.red.foreman.get("/my-pay?{february}").status() == 403
    expect manager().get("/pickers/1/pay?{february}").status() == 404
  })
}

// Ana (3) and Beto (4) fill a bin together, and he fills another after she has left. The
// rows are inserted, since two_worlds tries every word of a scene in every input.
fn with_shared_morning(scene: fn()) {
  rows: Sql = """
    insert into account (name, role)
      values ('Rosa', 'foreman'), ('Ana', 'picker'), ('Beto', 'picker');
    insert into crew (name, foreman_id) values ('Red', 2);
    insert into block (name, grape, slope) values ('North', 'merlot', 'flat');
    insert into rate values ('merlot', 'flat', '2027-02-22', 10000, 1000);
    insert into minimum values ('2027-02-22', 3000);
    insert into stint (picker_id, crew_id, block_id, day, started_at, ended_at) values
      (3, 1, 1, '2027-02-22', '2027-02-22 08:00-03', '2027-02-22 09:00-03'),
      (4, 1, 1, '2027-02-22', '2027-02-22 08:00-03', null);
    insert into bin (crew_id, block_id, day, filled_at, kilos) values
      (1, 1, '2027-02-22', '2027-02-22 09:00-03', 400),
      (1, 1, '2027-02-22', '2027-02-22 10:00-03', 400)
    """
  test_db.run(main.main, database.Migrations.steps, inserts: [rows], scene)
}

fn check_out_and_pay(crew: scenes.Crew, clock: Str) -> scenarios.Reply {
  reply = crew.check_out(at(clock))
  expect manager().post("/payrolls", `{"through":"2027-02-22"}`).status() == 201
  reply
}

// Beto's whole day is in the log that Ana's sheet is worked out from.
test "no route tells a picker a crewmate's hours, bonus, top-up or total" {
  set_time_limit(5m)
  two_worlds.run(with_shared_morning, worlds => {
    (ana, beto) = (scenes.sign_in("Ana", 3), scenes.sign_in("Beto", 4))
    red = scenes.crew_by_manager(1)
    _ = worlds.secretly_either(
      owner: beto.client,
      outsiders: [ana.client],
      () => {
        _ = red.grade(2, "passed")
        check_out_and_pay(red, "10:00")
      },
      () => check_out_and_pay(red, "17:00"),
    )
    worlds.also_get([
      "/my-pay?{february}",
      "/pickers/4/pay?{february}",
      "/pay-sheets?day=2027-02-22",
      "/block-costs?{february}",
      "/my-payslips",
      "/payrolls/1",
    ])
  })
}

test "a day without work has no sheets, and a period can't run backwards" {
  with_vineyard(v => {
    expect manager().get("/pay-sheets?day=9999-12-31").json_at("sheets") == "[]"
    expect v.ana.client.get("/my-pay?from=2027-02-02&to=2027-02-01").text_at("field") == "to"
  })
}
