import keys
import server/scenarios
import ./scenes { february, manager, with_vineyard }
import ./times { at }

with scenarios
with Keys, KeyChecks = scenes.server_keys()

expect per_kilo(10_000, 412.5) == 24.24
expect per_kilo(1, 200) == 0.01

test "a block's cost per kilo includes its bonuses and top-ups" {
  with_vineyard(v => {
    _ = v.red.check_in([v.ana, v.beto], v.north, at("08:00"), at("12:00"))
    _ = v.red.grade(v.red.fill(v.north, at("10:00"), kilos: 420).int_at("id"), "passed")
    _ = v.red.fill(v.north, at("12:00"), kilos: 380)
    report = manager().get("/block-costs?{february}")
    expect report.int_at("total") == 24_000
    expect report.json_at("blocks.0")
      == `{"block_id":1,"name":"North","grape":"merlot",`
        + `"slope":"flat","bins":2,"kilos":800.0,"bin_pay":20000,"bonus":1000,"top_up":3000,`
        + `"total":24000,"cost_per_kilo":30.00,"hours":8.00,"topped_up_hours":8.00,`
        + `"is_flagged":true,"is_provisional":false}`

    // Nobody has worked on the other block.
    expect report.json_at("blocks.1.cost_per_kilo") == "null"
    expect report.json_at("blocks.1.is_flagged") == "false"
  })
}

test "a report has the kilos and the pay of the same bins, failed ones too, and only the period's" {
  with_vineyard(v => {
    for day in [21, 22, 23, 24] {
      _ = v.red.check_in([v.ana], v.north, at("08:00", day), at("09:00", day))
      _ = v.red.grade(v.red.fill(v.north, at("09:00", day)).int_at("id"), "failed")
      _ = v.red.check_in([v.ana], v.south, at("23:00", day))
      _ = v.red.fill(v.south, at("00:00", day + 1), kilos: F64(day * 10))
    }

    report = manager().get("/block-costs?from=2027-02-22&to=2027-02-23")
    fields = ["bins", "kilos", "total", "cost_per_kilo"]
    expect fields.map(field => report.json_at("blocks.0.{field}"))
      == ["2", "800.0", "20000", "25.00"]
    expect fields.map(field => report.json_at("blocks.1.{field}"))
      == ["2", "450.0", "20000", "44.44"]
    expect (report.int_at("blocks.size"), report.int_at("total")) == (2, 40_000)
  })
}

test "a block is flagged when more than a quarter of the period's hours needed a top-up" {
  with_vineyard(v => {
    _ = v.red.check_in([v.ana], v.north, at("08:00"), at("11:00"))
    _ = v.red.fill(v.north, at("11:00"))
    _ = v.red.check_in([v.ana], v.north, at("08:00", 23), at("09:00", 23))
    expect not is_north_flagged(february)
    expect is_north_flagged("{february}&flag_above_percent=24")
    expect is_north_flagged("from=2027-02-23&to=2027-02-23")
    expect manager().get("/block-costs?from=2027-02-23&to=2027-02-23").int_at("blocks.0.bins") == 0

    _ = v.red.check_in([v.beto], v.north, at("08:00", 23), at("08:01", 23))
    expect is_north_flagged(february)
  })
}

fn is_north_flagged(query: Str) -> Bool {
  manager().get("/block-costs?{query}").json_at("blocks.0.is_flagged") == "true"
}

test "a block's cost is provisional while someone there isn't checked out" {
  with_vineyard(v => {
    _ = v.red.check_in([v.ana], v.north, at("08:00"), at("12:00"))
    _ = v.red.check_in([v.ana], v.south, at("12:00"))
    expect provisional_marks() == ["true", "true"]

    // Once North has paid her the minimum, no top-up can fall on it.
    for _ in 0..2 { _ = v.red.fill(v.north, at("12:00")) }
    expect provisional_marks() == ["false", "true"]
  })
}

fn provisional_marks() -> List<Text> {
  report = manager().get("/block-costs?{february}")
  [0, 1].map(i => report.json_at("blocks.{i}.is_provisional"))
}

test "a slow block's cost is provisional while its picker isn't checked out of another" {
  with_vineyard(v => {
    _ = v.red.check_in([v.ana], v.north, at("08:00"), at("12:00"))
    _ = v.red.check_in([v.ana], v.south, at("12:00"))
    for _ in 0..2 { _ = v.red.fill(v.south, at("13:00")) }
    expect north_in_february() == ["12000", "true", "true"]

    // Her hour on South turns out to have made up for the morning.
    _ = v.red.check_out(at("13:00"))
    expect north_in_february() == ["0", "false", "false"]
  })
}

fn north_in_february() -> List<Text> {
  report = manager().get("/block-costs?{february}")
  ["top_up", "is_flagged", "is_provisional"].map(field => report.json_at("blocks.0.{field}"))
}

test "only a manager sees costs, and a threshold is a percentage" {
  with_vineyard(v => {
    expect v.red.foreman.get("/block-costs?{february}").status() == 403
    expect manager().get("/block-costs?{february}&flag_above_percent=101").status() == 400
  })
}
