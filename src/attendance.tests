import keys
import tasks
import server/scenarios
import ./scenes {
  Person, Vineyard, anas_end, manager, move_ana, sheet_of, with_morning, with_vineyard,
}
import ./times { at }

with scenarios
with Keys, KeyChecks = scenes.server_keys()

// ## Check-ins

test "a crew's log is kept by its own foreman or a manager" {
  with_vineyard(v => {
    for (client, status) in [(v.ana.client, 403), (v.blue.foreman, 404), (manager(), 201)] {
      crew = scenes.Crew { id: v.red.id, foreman: client }
      expect crew.check_in([v.ana], v.north, at("08:00")).status() == status
    }

    expect manager().delete("/blocks/{v.north}").status() == 409
  })
}

test "a check-in needs pickers, a block, a time that has come and a minimum for its day" {
  with_vineyard(v => {
    a_foreman = Person { id: 2, client: v.red.foreman }
    expect v.red.check_in([a_foreman], v.north, at("08:00")).text_at("field") == "picker_ids"
    expect v.red.check_in([], v.north, at("08:00")).text_at("field") == "picker_ids"
    expect v.red.check_in([v.ana], 99, at("08:00")).text_at("field") == "block_id"
    expect v.red.check_in([v.ana], v.north, at("08:00"), at("08:00")).text_at("field") == "ended_at"
    expect v.red.check_in([v.ana], v.north, "2027-03-02T08:00:00Z").text_at("field") == "started_at"
    expect v.red.check_in([v.ana], v.north, "2027-01-31T12:00:00Z").text_at("code") == "no_minimum"
  })
}

test "a check-in that would put a picker in two places is refused for everyone in it" {
  with_vineyard(v => {
    _ = v.red.check_in([v.ana], v.north, at("08:00"), at("12:00"))
    _ = v.red.check_in([v.beto], v.north, at("08:00"))
    expect v.blue.check_in([v.ana, v.beto], v.south, at("11:00")).text_at("code") == "overlap"
    expect v.blue.check_in([v.beto], v.south, at("07:00")).text_at("code") == "overlap"
    expect v.blue.check_in([v.beto], v.south, at("09:00"), at("10:00")).text_at("code") == "overlap"
    expect v.blue.stints().int_at("items.size") == 0
    expect v.red.stints().json_at("items.1.ended_at") == "null"
    expect v.blue.check_in([v.ana], v.south, at("12:00"), at("13:00")).status() == 201
  })
}

test "when two foremen check a picker in at once, only one gets them" {
  with_vineyard(v => {
    crews = [v.red, v.blue]
    statuses = tasks.map_index(2, i => crews[i].check_in([v.ana], v.north, at("08:00")).status())
    expect statuses.sorted() == [201, 409]
  })
}

test "a stint stays within its day, so a night crew checks in again at midnight" {
  with_vineyard(v => {
    expect v.red.check_in([v.ana], v.north, at("22:00"), at("02:00", 23)).status() == 400
    _ = v.red.check_in([v.ana], v.north, at("22:00"))
    expect v.red.check_out(at("02:00", 23)).text_at("code") == "not_checked_in"
    expect v.red.check_in([v.ana], v.north, at("00:00", 23)).text_at("items.0.day") == "2027-02-23"
    expect v.red.check_out(at("00:00", 23)).text_at("items.0.day") == "2027-02-22"
  })
}

// ## Check-outs

test "a check-out names some of the crew, who have to be checked in" {
  with_vineyard(v => {
    _ = v.red.check_in([v.ana, v.beto], v.north, at("08:00"))
    expect v.red.check_out(at("12:00"), only: [v.ana, v.caro]).status() == 409
    expect v.red.check_out(at("12:00"), only: [v.ana, v.ana]).status() == 200
    expect v.red.check_out(at("07:00")).text_at("code") == "not_checked_in"
    expect v.red.check_out(at("17:00")).int_at("items.0.picker_id") == v.beto.id
  })
}

test "a check-out that comes after its stint has ended says to correct the stint" {
  with_vineyard(v => {
    _ = v.red.check_in([v.ana], v.north, at("08:00"))
    _ = v.blue.check_in([v.ana], v.south, at("14:00"))
    advice = "To change an end that's already logged, correct the stint."
    expect v.red.check_out(at("12:00"), only: [v.ana]).text_at("error")
      == "picker {v.ana.id} has no open stint here at that time. {advice}"
    expect v.red.check_out(at("12:00")).text_at("error")
      == "nobody has an open stint here at that time. {advice}"
    expect v.red.correct(1, "ended_at", at("12:00")).status() == 200
  })
}

test "a whole crew's check-out lists whoever is logged as staying later" {
  with_morning(v => {
    _ = (move_ana(v, v.blue, "14:00"), v.blue.check_out(at("15:00")))
    reply = v.red.check_out(at("12:00"))
    expect reply.json_at("items") == "[{v.red.stints().json_at("items.1")}]"
    expect reply.json_at("stayed_later") == "[{v.red.stints().json_at("items.0")}]"
    expect anas_end(v) == 14 and v.ana.pay().int_at("total") == 21_000

    _ = v.red.correct(1, "ended_at", at("12:00"))
    expect (v.ana.pay().int_at("total"), v.ana.pay().int_at("days.0.top_up")) == (15_000, 3000)
  })
}

test "a check-out of some pickers lists nobody as staying later" {
  with_morning(v => {
    _ = move_ana(v, v.blue, "14:00")
    expect v.red.check_out(at("12:00"), only: [v.beto]).json_at("stayed_later") == "[]"
  })
}

test "those who stayed later are in the order of their stints, and only from across that moment" {
  with_morning(v => {
    (dani, eli) = (scenes.hire("Dani"), scenes.hire("Eli"))
    _ = v.red.check_in([dani], v.south, at("11:00"), at("13:00"))
    _ = v.red.check_in([v.caro], v.north, at("10:00"), at("12:01"))
    _ = v.blue.check_in([eli], v.north, at("10:00"), at("13:00"))
    _ = (move_ana(v, v.red, "12:00"), move_ana(v, v.blue, "14:00"))
    stayed = json.decode<List<Stint>>(v.red.check_out(at("12:00")).json_at("stayed_later"))
    expect stayed.map(stint => stint.picker_id) == [dani.id, v.caro.id]
  })
}

// ## Corrections and removals

test "a stint's times can be corrected, within its day and clear of the picker's others" {
  with_vineyard(v => {
    id = v.red.check_in([v.ana], v.north, at("08:00")).int_at("items.0.id")
    _ = v.blue.check_in([v.ana], v.north, at("12:00"))
    expect v.red.correct(id, "started_at", at("07:30")).status() == 200
    expect v.red.correct(id, "ended_at", at("12:30")).text_at("code") == "overlap"
    expect v.red.correct(id, "ended_at", at("07:00")).text_at("field") == "ended_at"
    expect v.blue.correct(id, "started_at", at("11:00")).status() == 404

    other_day = json.object().put("started_at", at("08:00", 21)).put("ended_at", at("09:00", 21))
    expect v.red.foreman.patch("/crews/{v.red.id}/stints/{id}", other_day.finish()).status() == 400
    expect v.red.stints().text_at("items.0.started_at") == "2027-02-22T10:30:00.000Z"
    expect v.red.stints().text_at("items.0.ended_at") == "2027-02-22T15:00:00.000Z"
  })
}

test "a foreman removes only their own stints, and undoes a check-out with a null end" {
  with_vineyard(v => {
    first = v.red.check_in([v.ana], v.north, at("08:00")).int_at("items.0.id")
    mistake = v.blue.check_in([v.ana], v.north, at("12:00")).int_at("items.0.id")
    expect v.red.remove_stint(mistake).status() == 404
    expect v.blue.remove_stint(mistake).status() == 204
    expect v.red.check_out(at("13:00")).status() == 200
    expect v.red.reopen(first).status() == 200
    expect v.red.stints().json_at("items.0.ended_at") == "null"
  })
}

// ## The limit on a picker's stints

// Brings her to this many stints, by checking her in with Red again each minute from 10:01.
fn give_ana_stints(v: Vineyard, count: Int) {
  for minute in 1..count { _ = move_ana(v, v.red, "10:{minute.zero_pad(2)}") }
}

test "a picker has at most 50 stints in a day, over all crews" {
  with_morning(v => {
    give_ana_stints(v, 50)
    before = v.red.stints().body
    reply = v.blue.check_in([v.ana, v.beto], v.north, at("11:00"))
    expect reply.status() == 409 and reply.text_at("code") == "too_many"
    expect v.blue.check_in([v.ana], v.north, at("06:00"), at("07:00")).text_at("code") == "too_many"
    expect v.red.stints().body == before and v.blue.stints().int_at("items.size") == 0

    expect v.blue.check_in([v.beto], v.north, at("11:00")).status() == 201
    expect v.blue.check_in([v.ana], v.north, at("11:00", 23)).status() == 201
    _ = v.red.remove_stint(10)
    expect v.blue.check_in([v.ana, v.ana], v.north, at("11:00")).status() == 201
  })
}

test "when two foremen log a picker's 50th stint at once, one is refused" {
  with_morning(v => {
    give_ana_stints(v, 49)
    crews = [v.red, v.blue]
    statuses = tasks.map_index(
      2,
      i => crews[i].check_in([v.ana], v.north, at("0{i}:00"), at("0{i}:30")).status(),
    )
    expect statuses.sorted() == [201, 409]
  })
}

test "a picker's day that's already over the limit can be read, corrected and cut down" {
  with_morning(v => {
    expect scenes.outcome("""
      insert into stint (picker_id, crew_id, block_id, day, started_at, ended_at)
      select picker_id, crew_id, block_id, day,
        started_at - n * interval '1m', started_at - (n - 1) * interval '1m'
      from stint, generate_series(1, 60) n where id = 1
      """)
      == "saved"
    expect v.red.check_in([v.ana], v.north, at("11:00")).text_at("code") == "too_many"
    expect v.red.check_out(at("12:00")).int_at("items.size") == 2
    expect v.red.correct(1, "ended_at", at("11:00")).status() == 200
    expect v.red.remove_stint(10).status() == 204
    expect sheet_of(v.ana) == (4 * 3600 - 60, 12_000, false)
  })
}
