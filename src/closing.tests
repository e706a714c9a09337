import keys
import tasks
import server/scenarios { Reply }
import ./scenes { Vineyard, manager }
import ./times { in_march, march }

with scenarios
with Keys, KeyChecks = scenes.server_keys()

// Ana and Beto join Red at 08:00, and fill two bins.
fn begin_day(v: Vineyard, day: Int) {
  expect v.red.check_in([v.ana, v.beto], v.north, in_march("08:00", day)).status() == 201
  for clock in ["09:00", "11:00"] {
    expect v.red.fill(v.north, in_march(clock, day)).status() == 201
  }
}

// On each ordinary day, Ana and Beto work until 12:00, so each earns 24,000, with 12,000
// guaranteed.
fn with_march(ordinary_days: [Int], scene: fn(Vineyard)) {
  scenes.with_march_rates(v => {
    for day in ordinary_days {
      begin_day(v, day)
      expect v.red.check_out(in_march("12:00", day)).status() == 200
    }

    scene(v)
  })
}

// In these two, `cash` is sent as it's written, so that it can be malformed.
fn look(through: Int, cash: Str? = none) -> Reply {
  var path = "/payroll-preview?through={march(through)}"
  if cash is some(value) { path.add("&cash={value}") }
  manager().get(path)
}

fn pay(through: Int, expected_total: Int? = none, cash: Str? = none) -> Reply {
  var body = json.object().put("through", march(through))
  if expected_total is some(total) { body = body.put("expected_total", total) }
  if cash is some(value) { body = body.raw("cash", value) }
  manager().post("/payrolls", body.finish())
}

fn conflict(reply: Reply) -> Text {
  expect reply.status() == 409
  reply.text_at("code")
}

// Returns this field of each slip.
fn each_slips(reply: Reply, field: Str) -> List<Int> {
  List.filled_by(reply.int_at("slips.size"), i => reply.int_at("slips.{i}.{field}"))
}

test "a preview has a slip for each picker who worked, with her sheets through that day" {
  with_march([17, 23], v => {
    scenes.set_rate(march(1), 24_000, bonus: 1000)
    _ = v.blue.check_in([v.beto], v.south, in_march("08:00", 16), in_march("18:00", 16))
    _ = v.blue.grade(v.blue.fill(v.south, in_march("09:00", 16)).int_at("id"), "passed")

    seen = look(22)
    expect (seen.text_at("through"), seen.int_at("total")) == (march(22), 78_000)
    expect each_slips(seen, "picker_id") == [v.ana.id, v.beto.id]
    expect seen.json_at("slips.1")
      == `{"picker_id":5,"name":"Beto","days":[`
        + `{"day":"2026-03-16","seconds_worked":36000,`
        + `"bin_pay":24000,"bonus":1000,"top_up":5000,"total":30000},`
        + `{"day":"2026-03-17","seconds_worked":14400,`
        + `"bin_pay":24000,"bonus":0,"top_up":0,"total":24000}],`
        + `"earned":54000,"guaranteed":42000,"adjustments":[],`
        + `"owed_before":0,"paid":54000,"owed_after":0}`
    expect [15, 16, 23].map(day => look(day).int_at("total")) == [0, 30_000, 126_000]
  })
}

test "an open stint is previewed until midnight, and prevents closing even from an earlier period" {
  with_march([], v => {
    begin_day(v, 16)
    _ = v.red.correct(1, "ended_at", in_march("12:00", 16))
    _ = v.red.check_in([v.ana], v.north, in_march("08:00", 23))
    expect look(22).json_at("open_stints")
      == `[{"id":2,"picker_id":5,"crew_id":1,"block_id":1,"day":"2026-03-16",`
        + `"started_at":"2026-03-16T11:00:00.000Z","ended_at":null}]`
    expect each_slips(look(22), "paid") == [24_000, 48_000]
    expect [pay(16), pay(22), pay(22, 1)].all(reply => conflict(reply) == "open_stints")

    _ = v.red.check_out(in_march("12:00", 16))
    expect pay(22).int_at("total") == 48_000

    _ = v.red.by_manager().check_out(in_march("12:00", 23))
    expect v.red.by_manager().reopen(2).status() == 200
    expect [22, 29].map(day => conflict(pay(day))) == ["already_closed", "open_stints"]
  })
}

test "a period has to end on a day that's over" {
  scenes.with_server(() => {
    for day in ["2027-03-01", "9999-12-31", "0000-01-01", "2026-02-30"] {
      seen = manager().get("/payroll-preview?through={day}")
      closed = manager().post("/payrolls", json.object().put("through", day).finish())
      for reply in [seen, closed] {
        expect (reply.status(), reply.text_at("field")) == (400, "through")
      }
    }

    for day in ["0001-01-01", "2027-02-28"] {
      expect manager().get("/payroll-preview?through={day}").json_at("slips") == "[]"
    }
  })
}

test "closing pays what the preview showed, and the next period starts after it" {
  with_march([16, 17, 23], _ => {
    seen = look(22)
    expect seen.int_at("total") == 96_000 and each_slips(seen, "days.size") == [2, 2]
    for (field, pesos) in [("earned", 48_000), ("guaranteed", 24_000), ("paid", 48_000)] {
      expect each_slips(seen, field) == [pesos, pesos]
    }

    expect conflict(pay(22, 95_999)) == "total_changed"
    expect manager().get("/payrolls").json_at("items") == "[]"
    expect manager().get("/payrolls/1").status() == 404

    first = pay(22, 96_000)
    expect first.status() == 201
    expect (first.text_at("through"), first.int_at("total")) == (march(22), 96_000)
    expect first.text_at("closed_at").starts_with("2027-03-01T09:")
    expect first.json_at("slips") == seen.json_at("slips")
    expect [pay(22), pay(20), look(22)].all(reply => conflict(reply) == "already_closed")
    expect manager().post("/payrolls", `{"through":"2027-03-01"}`).status() == 400
    expect each_slips(pay(29), "paid") == [24_000, 24_000]
    expect manager().get("/payrolls/{first.int_at("id")}").body == first.body
  })
}

test "payrolls are listed in pages, oldest first and without slips" {
  with_march([16], _ => {
    closed = [pay(15), pay(16)]
    first = manager().get("/payrolls?limit=1")
    for i, page in [first, manager().get("/payrolls?limit=1&after={first.text_at("next")}")] {
      expect not page.contains("slip")
      for field in ["id", "through", "closed_at", "total"] {
        expect page.json_at("items.0.{field}") == closed[i].json_at(field)
      }
    }
  })
}

test "an overpayment is taken back over several slips, and never from their minimums" {
  with_march([16, 17, 23, 31], v => {
    first = pay(22)
    expect v.red.by_manager().remove_stint(1).status() == 204

    second = pay(29)
    expect each_slips(second, "adjustments.0.amount") == [-24_000, 24_000]
    expect each_slips(second, "paid") == [12_000, 48_000]
    expect each_slips(second, "owed_after") == [12_000, 0]

    third = pay(30)
    expect each_slips(third, "picker_id") == [v.ana.id]
    expect each_slips(third, "paid") == [0] and each_slips(third, "owed_after") == [12_000]

    fourth = pay(31)
    expect each_slips(fourth, "owed_before") == [12_000, 0]
    expect each_slips(fourth, "paid") == [12_000, 24_000]
    expect each_slips(fourth, "owed_after") == [0, 0]

    expect [first, second, third, fourth].sum(reply => reply.int_at("total")) == 192_000
    expect manager().get("/block-costs?from={march(1)}&to={march(31)}").int_at("total") == 192_000
  })
}

test "a backdated rate adjusts only the days whose totals it changes, and so does putting it back" {
  with_march([17], v => {
    _ = v.red.check_in([v.ana, v.beto], v.north, in_march("08:00", 16), in_march("16:00", 16))
    _ = v.red.fill(v.north, in_march("09:00", 16))
    expect each_slips(pay(22), "days.0.top_up") == [12_000, 12_000]

    scenes.set_rate(march(1), 30_000)
    raised = pay(23)
    expect each_slips(raised, "paid") == [6000, 6000]

    scenes.set_rate(march(1), 24_000)
    lowered = pay(24)
    expect each_slips(lowered, "paid") == [0, 0]
    expect each_slips(lowered, "owed_after") == [6000, 6000]
    for i in 0..2 {
      expect raised.json_at("slips.{i}.adjustments") == `[{"day":"2026-03-17","amount":6000}]`
      expect lowered.json_at("slips.{i}.adjustments") == `[{"day":"2026-03-17","amount":-6000}]`
    }
  })
}

test "a backdated minimum is an adjustment, which the next slip's minimum doesn't cover" {
  scenes.with_march_morning(v => {
    _ = v.red.check_out(in_march("12:00"))
    first = pay(16)
    expect each_slips(first, "paid") == [12_000, 12_000]

    scenes.set_minimum(march(1), 3500)
    next = pay(17)
    for i in 0..2 {
      expect next.json_at("slips.{i}.adjustments") == `[{"day":"2026-03-16","amount":2000}]`
    }

    expect each_slips(next, "guaranteed") == [0, 0] and each_slips(next, "paid") == [2000, 2000]
    expect manager().get("/payrolls/{first.int_at("id")}").body == first.body
  })
}

test "adjustments that cancel out still make a slip" {
  with_march([16], v => {
    stint = v.red.check_in([v.caro], v.north, in_march("08:00", 17), in_march("12:00", 17))
      .int_at("items.0.id")
    _ = pay(22)
    _ = v.red.by_manager().remove_stint(stint)
    _ = v.red.by_manager().check_in([v.caro], v.north, in_march("08:00", 18), in_march("12:00", 18))

    next = pay(29)
    expect each_slips(next, "picker_id") == [v.caro.id]
    expect next.json_at("slips.0.adjustments")
      == `[{"day":"2026-03-17","amount":-12000},{"day":"2026-03-18","amount":12000}]`
    for field in ["days.size", "paid", "owed_after"] { expect each_slips(next, field) == [0] }
  })
}

test "a closing that's retried under its key gets the same payroll, even if a reply is lost" {
  with_march([16], _ => {
    client = manager().with_header("idempotency-key", "k")
    _ = simulate(only: [:lost_reply], () => client.post("/payrolls", `{"through":"2026-03-22"}`))
    again = client.post("/payrolls", `{"through":"2026-03-22"}`)
    expect (again.status(), again.int_at("total")) == (201, 48_000)
    expect manager().get("/payrolls").int_at("items.size") == 1
  })
}

test "a picker reads her own slips in pages, oldest first, and nothing else of a payroll" {
  with_march([16, 23], v => {
    _ = v.blue.check_in([v.beto], v.south, in_march("08:00", 17), in_march("09:00", 17))
    closed = [pay(16), pay(22), pay(29)]
    first = v.ana.client.get("/my-payslips?limit=1")
    second = v.ana.client.get("/my-payslips?after={first.text_at("next")}")
    for (page, whole) in [(first, closed[0]), (second, closed[2])] {
      heading = json.object()
        .put("payroll_id", whole.int_at("id"))
        .put("through", whole.text_at("through"))
        .finish()
      expect page.json_at("items")
        == "[{heading.trim_suffix(`}`)},{whole.json_at("slips.0").trim_prefix(`{`)}]"
    }

    expect v.caro.client.get("/my-payslips").json_at("items") == "[]"
  })
}

test "payrolls are only for managers, and their own slips only for pickers" {
  with_march([16], v => {
    _ = pay(22)
    for client in [v.red.foreman, manager()] { expect client.get("/my-payslips").status() == 403 }
    for client in [v.red.foreman, v.ana.client] {
      expect client.post("/payrolls", `{"through":"2026-03-29"}`).status() == 403
      for path in ["/payrolls", "/payrolls/1", "/payroll-preview?through=2026-03-29"] {
        expect client.get(path).status() == 403
      }
    }

    expect manager().get("/payrolls").int_at("items.size") == 1
  })
}

test "a foreman can read a closed day's log, but not change it" {
  with_march([16, 23], v => {
    _ = pay(22)
    paths = ["stints", "bins"].map(list => "/crews/{v.red.id}/{list}?day={march(16)}")
    before = paths.map(path => v.red.foreman.get(path).json_at("items"))
    for reply in [
      v.red.fill(v.north, in_march("10:00", 16)),
      v.red.grade(1, "passed"),
      v.red.remove_bin(1),
      v.red.correct(1, "ended_at", in_march("13:00", 16)),
      v.red.remove_stint(1),
      v.red.check_in([v.ana], v.north, in_march("08:00", 18)),
      v.red.check_in([v.ana], v.north, in_march("08:00", 22), in_march("09:00", 22)),

      // Each of these would get another 409 on an open day.
      v.red.check_out(in_march("12:00", 16)),
      v.blue.check_in([v.ana], v.north, in_march("10:00", 16)),
      v.red.fill(v.south, in_march("10:00", 16)),
      v.red.check_in([v.ana], v.north, "2026-02-01T08:00:00Z"),
      v.red.fill(v.north, "2026-02-01T08:00:00Z"),
    ] {
      expect conflict(reply) == "day_closed"
    }

    expect paths.map(path => v.red.foreman.get(path).json_at("items")) == before
    expect v.blue.remove_stint(1).status() == 404 and v.blue.grade(1, "passed").status() == 404
    expect v.red.fill(v.north, in_march("10:00", 23)).status() == 201
  })
}

test "on a closed day, a foreman's retry gets its first reply, and a bad entry gets its 400" {
  scenes.with_march_morning(v => {
    first = v.red.with_key("k").fill(v.north, in_march("09:00"))
    _ = v.red.check_out(in_march("12:00"))
    closed = manager().post("/payrolls", `{"through":"2026-03-16","expected_total":null}`)
    expect (closed.status(), closed.int_at("total")) == (201, 24_000)

    again = v.red.with_key("k").fill(v.north, in_march("09:00"))
    expect again.status() == 201 and again.body == first.body
    expect v.red.foreman.get("/crews/{v.red.id}/bins?day={march(16)}").int_at("items.size") == 1
    expect conflict(v.red.with_key("new").fill(v.north, in_march("09:00"))) == "day_closed"

    nowhere = v.red.fill(99, in_march("09:00"))
    expect (nowhere.status(), nowhere.text_at("field")) == (400, "block_id")
  })
}

test "the manager's late bin changes the sheets and the next payroll, but not the closed one" {
  with_march([16, 23], v => {
    closed = pay(22)
    expect v.red.by_manager().fill(v.north, in_march("10:00", 16)).status() == 201
    day = manager().get("/pay-sheets?day={march(16)}")
    expect [0, 1].all(i => day.int_at("sheets.{i}.total") == 36_000)
    expect manager().get("/payrolls/1").body == closed.body

    next = pay(29)
    expect each_slips(next, "earned") == [24_000, 24_000]
    expect each_slips(next, "paid") == [36_000, 36_000]
    for i in 0..2 {
      expect next.json_at("slips.{i}.adjustments") == `[{"day":"2026-03-16","amount":12000}]`
    }

    last = pay(30)
    expect (last.json_at("slips"), last.int_at("total")) == ("[]", 0)
  })
}

test "at the midnight that ends a closed day, a bin is refused and a check-in isn't" {
  with_march([], v => {
    midnight = in_march("00:00", 17)
    _ = v.red.check_in([v.ana], v.north, in_march("22:00", 16), midnight)
    for day in [14, 15] {
      _ = v.red.check_in([v.ana], v.north, in_march("08:00", day), "{march(day)}T08:00:04-03:00")
    }

    closed = pay(16)
    expect each_slips(closed, "guaranteed") == [6008] and each_slips(closed, "paid") == [6008]
    expect conflict(v.red.fill(v.north, midnight)) == "day_closed"
    expect v.red.check_in([v.ana], v.north, midnight).status() == 201
  })
}

test "of ten closings sent at once, one makes a payroll" {
  with_march([16], v => {
    replies = tasks.map_index(10, _ => pay(22))
    expect replies.count(reply => reply.status() == 201) == 1
    expect replies.all(reply => reply.status() == 201 or conflict(reply) == "already_closed")
    own = v.ana.client.get("/my-payslips")
    expect (own.int_at("items.size"), own.int_at("items.0.paid")) == (1, 24_000)
    expect not own.contains("Beto") and not own.contains("48000")
  })
}

test "when entries race closings through different days, each peso is paid once" {
  set_time_limit(120s)
  with_march([16], v => {
    (_, _, late_bin, _) = simulate(
      only: [],
      () => tasks.all(
        () => pay(20),
        () => pay(22),
        () => v.red.fill(v.north, in_march("10:00", 16)),
        () => v.blue.by_manager()
          .check_in([v.caro], v.south, in_march("08:00", 17), in_march("09:00", 17)),
      ),
    )

    // The foreman's bin was counted or refused, so only the manager's entry can be left to pay.
    is_counted = late_bin.status() == 201
    expect is_counted or conflict(late_bin) == "day_closed"
    expect each_slips(pay(23), "picker_id").all(id => id == v.caro.id)
    listed = manager().get("/payrolls")
    totals = List.filled_by(listed.int_at("items.size"), i => listed.int_at("items.{i}.total"))
    expect totals.sum() == if is_counted { 75_000 } else { 51_000 }
  })
}

// Ana and Beto each earn 24,007 on an ordinary day.
fn with_odd_pesos(ordinary_days: [Int], scene: fn(Vineyard)) {
  with_march(ordinary_days, v => {
    scenes.set_rate(march(1), 24_007)
    scene(v)
  })
}

fn expect_both_slips(reply: Reply, owed_before: Int, paid: Int, owed_after: Int) {
  expect each_slips(reply, "owed_before") == [owed_before, owed_before]
  expect each_slips(reply, "paid") == [paid, paid] and reply.int_at("total") == 2 * paid
  expect each_slips(reply, "owed_after") == [owed_after, owed_after]
}

test "a cash payroll pays what its preview showed, and rounds nothing but what's paid" {
  with_odd_pesos([16], v => {
    seen = look(22, cash: "true")
    expect [look(22), look(22, cash: "false"), seen].map(reply => reply.int_at("total"))
      == [48_014, 48_014, 48_000]

    expect conflict(pay(22, 48_014, cash: "true")) == "total_changed"

    closed = pay(22, 48_000, cash: "true")
    expect closed.status() == 201 and closed.json_at("slips") == seen.json_at("slips")
    expect each_slips(closed, "earned") == [24_007, 24_007]
    expect_both_slips(closed, owed_before: 0, paid: 24_000, owed_after: -7)

    own = v.ana.client.get("/my-payslips")
    expect ["earned", "paid", "owed_after"].map(field => own.int_at("items.0.{field}"))
      == [24_007, 24_000, -7]
    expect [seen, closed, own].all(reply => not reply.contains("cash"))

    period = "from={march(16)}&to={march(16)}"
    expect v.ana.client.get("/my-pay?{period}").int_at("days.0.total") == 24_007
    expect manager().get("/block-costs?{period}").int_at("total") == 48_014
  })
}

test "odd pesos are carried from slip to slip, until a payroll without cash pays them" {
  with_odd_pesos([16, 23, 30], _ => {
    expect_both_slips(pay(22, cash: "true"), owed_before: 0, paid: 24_000, owed_after: -7)
    expect_both_slips(pay(29, cash: "true"), owed_before: -7, paid: 24_010, owed_after: -4)
    expect_both_slips(pay(30), owed_before: -4, paid: 24_011, owed_after: 0)
  })
}

test "small change gets no envelope, and stays outstanding" {
  with_odd_pesos([16], _ => {
    _ = pay(22, cash: "true")
    empty = pay(23, cash: "true")
    expect (empty.json_at("slips"), empty.int_at("total")) == ("[]", 0)

    exact = pay(24, cash: "false")
    expect each_slips(exact, "days.size") == [0, 0]
    expect_both_slips(exact, owed_before: -7, paid: 7, owed_after: 0)
    expect pay(25).json_at("slips") == "[]"
  })
}

test "an adjustment and odd pesos add up to a coin" {
  with_odd_pesos([16], _ => {
    _ = pay(22, cash: "true")
    scenes.set_rate(march(1), 24_012)
    next = pay(23, cash: "true")
    expect_both_slips(next, owed_before: -7, paid: 10, owed_after: -2)
    for i in 0..2 {
      expect next.json_at("slips.{i}.adjustments") == `[{"day":"2026-03-16","amount":5}]`
    }
  })
}

test "a debt of a whole coin stays on cash payrolls" {
  with_odd_pesos([16], _ => {
    _ = pay(22, cash: "true")
    scenes.set_rate(march(1), 23_990)
    next = pay(23, cash: "true")
    expect each_slips(next, "adjustments.0.amount") == [-17, -17]
    expect_both_slips(next, owed_before: -7, paid: 0, owed_after: 10)
    expect_both_slips(pay(24, cash: "true"), owed_before: 10, paid: 0, owed_after: 10)
  })
}

test "cash is rounded up to keep the minimum, and a later slip takes the advance back" {
  with_odd_pesos([30], v => {
    _ = v.red.check_in(
      [v.ana, v.beto],
      v.north,
      in_march("08:00", 16),
      "{march(16)}T12:00:04-03:00",
    )
    first = pay(22, cash: "true")
    expect each_slips(first, "guaranteed") == [12_004, 12_004]
    expect_both_slips(first, owed_before: 0, paid: 12_010, owed_after: 6)
    expect pay(29, cash: "true").json_at("slips") == "[]"
    expect_both_slips(pay(30), owed_before: 6, paid: 24_001, owed_after: 0)
  })
}

test "cash has to be true or false, or null in a body" {
  with_odd_pesos([16], _ => {
    for cash in [`"yes"`, `"true"`, `""`, "1", "0", "[]"] {
      reply = pay(22, cash: cash)
      expect reply.status() == 400 and reply.text_at("field") == "cash"
    }

    for cash in ["maybe", "null", "", "1", "0", "on", "yes", "TRUE", "true&cash=false"] {
      reply = look(22, cash: cash)
      expect reply.status() == 400 and reply.text_at("field") == "cash"
    }

    expect manager().get("/payrolls").json_at("items") == "[]"
    expect_both_slips(pay(22, cash: "null"), owed_before: 0, paid: 24_007, owed_after: 0)
  })
}

test "a closing or a check-out with its options in the address is refused" {
  with_march([], v => {
    _ = v.red.check_in([v.ana, v.beto], v.north, in_march("08:00", 16))
    leaving = `{"ended_at":"2026-03-16T12:00:04-03:00"}`
    refused = v.red.foreman.post("/crews/1/check-outs?picker_ids={v.ana.id}", leaving)
    expect refused.status() == 400 and refused.text_at("field") == "picker_ids"
    expect v.red.foreman.post("/crews/1/check-outs", leaving).int_at("items.size") == 2

    for (name, value) in [("cash", "true"), ("expected_total", "1")] {
      reply = manager().post("/payrolls?{name}={value}", `{"through":"2026-03-16"}`)
      expect reply.status() == 400 and reply.text_at("field") == name
    }

    expect manager().get("/payrolls").json_at("items") == "[]"
    expect each_slips(pay(16, cash: "true"), "paid") == [12_010, 12_010]
  })
}
