import keys
import server/scenarios
import ./scenes { hire, manager, with_server }
import ./times { at }

with scenarios
with Keys, KeyChecks = scenes.server_keys()

test "a rate replaces only the one for the same grape, slope and day" {
  with_server(() => {
    _ = scenes.add_block("North", grape: "Carménère")
    scenes.set_rate("2027-02-01", 9000, grape: "Carménère")
    scenes.set_rate("2027-02-01", 9500, grape: " CARMÉNÈRE")
    scenes.set_rate("2027-02-15", 9900, grape: "Carménère")
    scenes.set_rate("2027-02-01", 12_000, grape: "Carménère", slope: "steep")
    rates = hire("Ana").client.get("/rates")
    expect rates.int_at("items.size") == 3
    expect [0, 1, 2].map(at => rates.int_at("items.{at}.per_bin")) == [9500, 9900, 12_000]
  })
}

test "a minimum replaces only the one for the same day" {
  with_server(() => {
    scenes.set_minimum("2027-02-01", 2900)
    scenes.set_minimum("2027-02-01", 3000)
    scenes.set_minimum("2027-03-01", 3100)
    expect hire("Ana").client.get("/minimums").json_at("items")
      == `[{"from_day":"2027-02-01","per_hour":3000},{"from_day":"2027-03-01","per_hour":3100}]`
  })
}

test "only a manager sets pay, and only in whole pesos" {
  with_server(() => {
    _ = scenes.add_block("North")
    rosa = hire("Rosa", "foreman").client
    rate = `{"grape":"merlot","slope":"flat","from_day":"2027-02-01","per_bin":9000,"bonus":0}`
    minimum = `{"from_day":"2027-02-01","per_hour":9000}`
    for (path, body) in [("/rates", rate), ("/minimums", minimum)] {
      expect rosa.put(path, body).status() == 403
      expect manager().put(path, body.replace("2027", "0000")).status() == 400
      for amount in ["-1", "0.5", "1000001"] {
        expect manager().put(path, body.replace("9000", amount)).status() == 400
      }
    }
  })
}

test "rates are listed a page at a time" {
  with_server(() => {
    _ = scenes.add_block("North")
    for (slope, per_bin) in [("steep", 12_000), ("flat", 9000)] {
      scenes.set_rate("2027-02-01", per_bin, slope: slope)
    }

    first = manager().get("/rates?limit=1")
    second = manager().get("/rates?limit=1&after={first.text_at("next")}")
    expect (first.int_at("items.0.per_bin"), second.int_at("items.0.per_bin")) == (9000, 12_000)
  })
}

test "a rate is refused for a grape that no block has, on any slope" {
  with_server(() => {
    _ = scenes.add_block("North", grape: "Carménère", slope: "steep")
    scenes.set_rate("2027-02-01", 24_000, grape: "Carménère", slope: "steep")
    before = manager().get("/rates").body
    mistyped =
      `{"grape":"Carmenere","slope":"steep","from_day":"2027-02-22","per_bin":30000,"bonus":0}`
    reply = manager().put("/rates", mistyped)
    expect reply.status() == 400 and reply.text_at("field") == "grape"
    expect manager().get("/rates").body == before
    scenes.set_rate("2027-02-22", 30_000, grape: "CARMÉNÈRE", slope: "flat")

    // Rates that are already saved outlast their grape's last block.
    expect manager().delete("/blocks/1").status() == 204
    expect manager().get("/rates").int_at("items.size") == 2
  })
}

const spellings: List<Text> = [
  "Carménère", " CARMÉNÈRE", "Carmenere", "Carménere", "País", "pais", "Merlot",
]

// The bin's pay says whether the two spellings match, so this needs no rule of its own for that.
test "a rate is accepted just when its spelling would change a block's pay" {
  (of_block, of_rate) = (each(spellings), each(spellings))
  scenes.with_vineyard(v => {
    for id in [v.north, v.south] { _ = manager().delete("/blocks/{id}") }
    block = scenes.add_block("Hill", grape: of_block, slope: "steep")
    scenes.set_rate("2027-02-01", 24_000, grape: of_block, slope: "steep")
    _ = v.red.check_in([v.ana], block, at("08:00"))
    _ = v.red.fill(block, at("09:00"))

    raise =
      `{"grape":"?","slope":"steep","from_day":"2027-02-22","per_bin":30000,"bonus":0}`.replace(
        "?",
        of_rate,
      )
    status = manager().put("/rates", raise).status()

    // Another block of that spelling gets a refused rate saved, to show what it would have done.
    _ = scenes.add_block("Other", grape: of_rate)
    expect manager().put("/rates", raise).status() == 204
    expect status == if v.ana.pay().int_at("days.0.bin_pay") == 30_000 { 204 } else { 400 }
  })
}
