import keys
import tasks
import server/scenarios
import ./scenes { manager, with_morning, with_vineyard }
import ./times { at, in_march, march }

with scenarios
with Keys, KeyChecks = scenes.server_keys()

test "a foreman logs, checks and removes their own crew's bins" {
  with_vineyard(v => {
    _ = v.red.check_in([v.ana], v.north, at("08:00"))
    id = v.red.fill(v.north, at("09:00")).int_at("id")
    expect v.red.bins().text_at("items.0.quality") == "unchecked"
    expect v.blue.grade(id, "failed").status() == 404
    expect v.red.grade(id, "passed").text_at("quality") == "passed"
    expect v.blue.remove_bin(id).status() == 404
    expect v.red.remove_bin(id).status() == 204
    expect v.red.bins().int_at("items.size") == 0
  })
}

test "a bin needs a weight and a rate" {
  with_vineyard(v => {
    hill = scenes.add_block("Hill", slope: "steep")
    _ = v.red.check_in([v.ana], hill, at("08:00"))
    scenes.set_rate("2027-02-23", 14_000, slope: "steep")
    expect v.red.fill(hill, at("09:00")).text_at("code") == "no_rate"
    scenes.set_rate("2027-02-22", 14_000, slope: "steep")
    expect v.red.fill(hill, at("09:00"), kilos: 0).text_at("field") == "kilos"
    expect v.red.fill(hill, at("09:00")).status() == 201
  })
}

test "a bin weighs up to 10,000 kilos, in tenths, and pays its rate whatever it weighs" {
  scenes.with_march_morning(v => {
    for kilos in [0.1, 10_000] {
      expect v.red.fill(v.north, in_march("09:00"), kilos).status() == 201
    }

    for kilos in [10_000.1, 412.55] {
      reply = v.red.fill(v.north, in_march("09:00"), kilos)
      expect (reply.status(), reply.text_at("field")) == (400, "kilos")
    }

    _ = v.red.check_out(in_march("12:00"))
    expect scenes.march_sheets<Int>("bin_pay") == [24_000, 24_000]
    report = manager().get("/block-costs?from={march(16)}&to={march(16)}")
    expect report.json_at("blocks.0.kilos") == "10000.1"
    expect report.json_at("blocks.0.cost_per_kilo") == "4.80"
  })
}

test "a bin that nobody was present for is refused" {
  with_vineyard(v => {
    _ = v.red.check_in([v.ana], v.north, at("08:00"), at("12:00"))
    _ = v.red.check_in([v.beto], v.north, at("08:00", 21))
    expect v.red.fill(v.north, at("08:00")).status() == 409
    expect v.red.fill(v.north, at("12:01")).status() == 409
    expect v.red.fill(v.south, at("09:00")).status() == 409
    expect v.blue.fill(v.north, at("09:00")).contains("no picker present")
    expect v.red.fill(v.north, at("12:00")).status() == 201
  })
}

test "no change of attendance takes a bin's last picker away" {
  with_vineyard(v => {
    id = v.red.check_in([v.ana], v.north, at("08:00")).int_at("items.0.id")
    _ = v.red.fill(v.north, at("10:00"))
    expect v.red.check_out(at("09:00")).status() == 409
    expect v.blue.check_in([v.ana], v.north, at("09:00")).status() == 409
    expect v.red.check_in([v.ana], v.south, at("09:00")).contains("no picker present")
    expect v.red.correct(id, "started_at", at("10:00")).status() == 409
    expect v.red.remove_stint(id).status() == 409
    expect v.red.check_out(at("10:00")).status() == 200
  })
}

test "when a bin is logged just as its only picker is moved, one of the two is refused" {
  with_vineyard(v => {
    _ = v.red.check_in([v.ana], v.north, at("08:00"))
    statuses = tasks.map_index(2, i => {
      if i == 0 { return v.red.fill(v.north, at("10:00")).status() }
      v.blue.check_in([v.ana], v.south, at("09:00")).status()
    })

    expect statuses.sorted() == [201, 409]
  })
}

test "a retry doesn't log a bin twice, even if a reply is lost" {
  with_vineyard(v => {
    _ = v.red.check_in([v.ana], v.north, at("08:00"))
    red = v.red.with_key("k")
    _ = simulate(only: [:lost_reply], () => red.fill(v.north, at("09:00")))
    expect red.fill(v.north, at("09:00")).status() == 201
    expect v.red.bins().int_at("items.size") == 1
  })
}

// Brings Red to this many bins, by copying its first.
fn give_red_bins(count: Int) {
  expect scenes.outcome("""
    insert into bin (crew_id, block_id, day, filled_at, kilos)
    select crew_id, block_id, day, filled_at, kilos from bin, generate_series(2, {count})
    """)
    == "saved"
}

test "a crew has at most 2,000 bins in a day, over all blocks" {
  with_morning(v => {
    give_red_bins(1999)
    expect v.red.fill(v.north, at("11:00")).status() == 201
    reply = v.red.fill(v.north, at("11:00"))
    expect reply.status() == 409 and reply.text_at("code") == "too_many"
    expect v.red.remove_bin(1).status() == 204
    expect v.red.fill(v.north, at("11:00")).status() == 201

    day = manager().get("/pay-sheets?day=2027-02-22")
    expect day.int_at("sheets.0.bin_pay") + day.int_at("sheets.1.bin_pay") == 48_000_000
    expect manager().get("/block-costs?{scenes.february}").int_at("blocks.0.bin_pay") == 48_000_000

    for (crew, date, from, status) in [
      (v.red, 22, "08:00", 409),
      (v.blue, 22, "09:00", 201),
      (v.red, 23, "08:00", 201),
    ] {
      expect crew.check_in([v.caro], v.south, at(from, date)).status() == 201
      expect crew.fill(v.south, at("11:00", date)).status() == status
    }
  })
}

test "when a crew's 2,000th bin is logged on two blocks at once, one is refused" {
  with_morning(v => {
    give_red_bins(1999)
    _ = v.red.check_in([v.caro], v.south, at("08:00"))
    block_ids = [v.north, v.south]
    statuses = tasks.map_index(2, i => v.red.fill(block_ids[i], at("11:00")).status())
    expect statuses.sorted() == [201, 409]
  })
}

test "a crew's day that's already over the limit can be read, corrected and cut down" {
  with_morning(v => {
    give_red_bins(2002)
    expect v.red.grade(1, "passed").status() == 200
    expect v.red.remove_bin(2).status() == 204
    expect v.red.fill(v.north, at("11:00")).text_at("code") == "too_many"
    expect v.ana.pay().int_at("days.0.bin_pay") == 2001 * 12_000
  })
}
