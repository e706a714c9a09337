import keys
import server/scenarios { Reply }
import ./scenes { Crew, Person, Vineyard, manager }

with scenarios
with Keys, KeyChecks = scenes.server_keys()

fn march(day: Int) -> Text { "2026-03-{day.zero_pad(2)}" }
fn at(clock: Str, day: Int) -> Text { "{march(day)}T{clock}:00-03:00" }

// Ana and Beto join Red at 08:00, and fill two bins.
fn begin_day(v: Vineyard, day: Int) {
  expect v.red.check_in([v.ana, v.beto], v.north, at("08:00", day)).status() == 201
  for clock in ["09:00", "11:00"] { expect v.red.fill(v.north, at(clock, day)).status() == 201 }
}

// From 1 March 2026, a bin pays 24,000 and the minimum is 3,000. On each ordinary day, Ana and Beto
// work until 12:00, so each earns 24,000, with 12,000 guaranteed.
fn with_march(ordinary_days: [Int], scene: fn(Vineyard)) {
  scenes.with_vineyard(v => {
    scenes.set_rate(march(1), 24_000)
    scenes.set_minimum(march(1), 3000)
    for day in ordinary_days {
      begin_day(v, day)
      expect v.red.check_out(at("12:00", day)).status() == 200
    }

    scene(v)
  })
}

fn look(through: Int) -> Reply { manager().get("/payroll-preview?through={march(through)}") }

// Returns this field of each slip.
fn each_slips(reply: Reply, field: Str) -> List<Int> {
  List.filled_by(reply.int_at("slips.size"), i => reply.int_at("slips.{i}.{field}"))
}

test "a preview has a slip for each picker who worked, with her sheets through that day" {
  with_march([17, 23], v => {
    scenes.set_rate(march(1), 24_000, bonus: 1000)
    _ = v.blue.check_in([v.beto], v.south, at("08:00", 16), at("18:00", 16))
    _ = v.blue.grade(v.blue.fill(v.south, at("09:00", 16)).int_at("id"), "passed")

    seen = look(22)
    expect (seen.text_at("through"), seen.int_at("total")) == (march(22), 78_000)
    expect each_slips(seen, "picker_id") == [v.ana.id, v.beto.id]
    expect seen.json_at("slips.1")
      == `{"picker_id":5,"name":"Beto","days":[`
        + `{"day":"2026-03-16","seconds_worked":36000,`
        + `"bin_pay":24000,"bonus":1000,"top_up":5000,"total":30000},`
        + `{"day":"2026-03-17","seconds_worked":14400,`
        + `"bin_pay":24000,"bonus":0,"top_up":0,"total":24000}],`
        + `"earned":54000,"guaranteed":42000,"adjustments":[],`
        + `"owed_before":0,"paid":54000,"owed_after":0}`
    expect [15, 16, 23].map(day => look(day).int_at("total")) == [0, 30_000, 126_000]
  })
}

test "a preview lists the open stints through its day, and counts them until midnight" {
  with_march([], v => {
    begin_day(v, 16)
    _ = v.red.correct(1, "ended_at", at("12:00", 16))
    _ = v.red.check_in([v.ana], v.north, at("08:00", 23))
    expect look(22).json_at("open_stints")
      == `[{"id":2,"picker_id":5,"crew_id":1,"block_id":1,"day":"2026-03-16",`
        + `"started_at":"2026-03-16T11:00:00.000Z","ended_at":null}]`
    expect each_slips(look(22), "paid") == [24_000, 48_000]
  })
}

test "a period has to end on a day that's over" {
  scenes.with_server(() => {
    for day in ["2027-03-01", "9999-12-31", "0000-01-01", "2026-02-30"] {
      seen = manager().get("/payroll-preview?through={day}")
      expect (seen.status(), seen.text_at("field")) == (400, "through")
    }

    for day in ["0001-01-01", "2027-02-28"] {
      expect manager().get("/payroll-preview?through={day}").json_at("slips") == "[]"
    }
  })
}
