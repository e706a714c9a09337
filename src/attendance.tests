import keys
import tasks
import server/scenarios
import ./scenes { Person, Vineyard, manager, march_sheets, with_morning, with_vineyard }
import ./times { at, in_march, moment, on_the_hour }

with scenarios
with Keys, KeyChecks = scenes.server_keys()

test "checking in to another crew ends the stint in the first" {
  with_vineyard(v => {
    expect v.red.check_in([v.ana, v.beto], v.north, at("08:00")).int_at("items.size") == 2
    expect v.blue.check_in([v.ana], v.south, at("10:00")).status() == 201
    expect v.red.stints().text_at("items.0.ended_at") == "2027-02-22T13:00:00.000Z"
    expect v.red.stints().json_at("items.1.ended_at") == "null"
    expect v.red.check_out(at("17:00")).int_at("items.size") == 1
    expect v.blue.stints().json_at("items.0.ended_at") == "null"
  })
}

test "a check-in that would put a picker in two places is refused for everyone in it" {
  with_vineyard(v => {
    _ = v.red.check_in([v.ana], v.north, at("08:00"), at("12:00"))
    _ = v.red.check_in([v.beto], v.north, at("08:00"))
    expect v.blue.check_in([v.ana, v.beto], v.south, at("11:00")).text_at("code") == "overlap"
    expect v.blue.check_in([v.beto], v.south, at("07:00")).text_at("code") == "overlap"
    expect v.blue.check_in([v.beto], v.south, at("09:00"), at("10:00")).text_at("code") == "overlap"
    expect v.blue.stints().int_at("items.size") == 0
    expect v.red.stints().json_at("items.1.ended_at") == "null"
    expect v.blue.check_in([v.ana], v.south, at("12:00"), at("13:00")).status() == 201
  })
}

test "when two foremen check a picker in at once, only one gets them" {
  with_vineyard(v => {
    crews = [v.red, v.blue]
    statuses = tasks.map_index(2, i => crews[i].check_in([v.ana], v.north, at("08:00")).status())
    expect statuses.sorted() == [201, 409]
  })
}

test "a check-out names some of the crew, who have to be checked in" {
  with_vineyard(v => {
    _ = v.red.check_in([v.ana, v.beto], v.north, at("08:00"))
    expect v.red.check_out(at("12:00"), only: [v.ana, v.caro]).status() == 409
    expect v.red.check_out(at("12:00"), only: [v.ana, v.ana]).status() == 200
    expect v.red.check_out(at("07:00")).text_at("code") == "not_checked_in"
    expect v.red.check_out(at("17:00")).int_at("items.0.picker_id") == v.beto.id
  })
}

test "a check-out that comes after its stint has ended says to correct the stint" {
  with_vineyard(v => {
    _ = v.red.check_in([v.ana], v.north, at("08:00"))
    _ = v.blue.check_in([v.ana], v.south, at("14:00"))
    advice = "To change an end that's already logged, correct the stint."
    expect v.red.check_out(at("12:00"), only: [v.ana]).text_at("error")
      == "picker {v.ana.id} has no open stint here at that time. {advice}"
    expect v.red.check_out(at("12:00")).text_at("error")
      == "nobody has an open stint here at that time. {advice}"
    expect v.red.correct(1, "ended_at", at("12:00")).status() == 200
  })
}

test "a stint stays within its day, so a night crew checks in again at midnight" {
  with_vineyard(v => {
    expect v.red.check_in([v.ana], v.north, at("22:00"), at("02:00", 23)).status() == 400
    _ = v.red.check_in([v.ana], v.north, at("22:00"))
    expect v.red.check_out(at("02:00", 23)).text_at("code") == "not_checked_in"
    expect v.red.check_in([v.ana], v.north, at("00:00", 23)).text_at("items.0.day") == "2027-02-23"
    expect v.red.check_out(at("00:00", 23)).text_at("items.0.day") == "2027-02-22"
  })
}

test "a check-in needs pickers, a block, a time that has come and a minimum for its day" {
  with_vineyard(v => {
    a_foreman = Person { id: 2, client: v.red.foreman }
    expect v.red.check_in([a_foreman], v.north, at("08:00")).text_at("field") == "picker_ids"
    expect v.red.check_in([], v.north, at("08:00")).text_at("field") == "picker_ids"
    expect v.red.check_in([v.ana], 99, at("08:00")).text_at("field") == "block_id"
    expect v.red.check_in([v.ana], v.north, at("08:00"), at("08:00")).text_at("field") == "ended_at"
    expect v.red.check_in([v.ana], v.north, "2027-03-02T08:00:00Z").text_at("field") == "started_at"
    expect v.red.check_in([v.ana], v.north, "2027-01-31T12:00:00Z").text_at("code") == "no_minimum"
  })
}

test "a crew's log is kept by its own foreman or a manager" {
  with_vineyard(v => {
    for (client, status) in [(v.ana.client, 403), (v.blue.foreman, 404), (manager(), 201)] {
      crew = scenes.Crew { id: v.red.id, foreman: client }
      expect crew.check_in([v.ana], v.north, at("08:00")).status() == status
    }

    expect manager().delete("/blocks/{v.north}").status() == 409
  })
}

test "a stint's times can be corrected, within its day and clear of the picker's others" {
  with_vineyard(v => {
    id = v.red.check_in([v.ana], v.north, at("08:00")).int_at("items.0.id")
    _ = v.blue.check_in([v.ana], v.north, at("12:00"))
    expect v.red.correct(id, "started_at", at("07:30")).status() == 200
    expect v.red.correct(id, "ended_at", at("12:30")).text_at("code") == "overlap"
    expect v.red.correct(id, "ended_at", at("07:00")).text_at("field") == "ended_at"
    expect v.blue.correct(id, "started_at", at("11:00")).status() == 404

    other_day = json.object().put("started_at", at("08:00", 21)).put("ended_at", at("09:00", 21))
    expect v.red.foreman.patch("/crews/{v.red.id}/stints/{id}", other_day.finish()).status() == 400
    expect v.red.stints().text_at("items.0.started_at") == "2027-02-22T10:30:00.000Z"
    expect v.red.stints().text_at("items.0.ended_at") == "2027-02-22T15:00:00.000Z"
  })
}

test "a foreman removes only their own stints, and undoes a check-out with a null end" {
  with_vineyard(v => {
    first = v.red.check_in([v.ana], v.north, at("08:00")).int_at("items.0.id")
    mistake = v.blue.check_in([v.ana], v.north, at("12:00")).int_at("items.0.id")
    expect v.red.remove_stint(mistake).status() == 404
    expect v.blue.remove_stint(mistake).status() == 204
    expect v.red.check_out(at("13:00")).status() == 200
    expect v.red.reopen(first).status() == 200
    expect v.red.stints().json_at("items.0.ended_at") == "null"
  })
}

test "another crew's foreman can't move a picker away from a bin that's logged" {
  with_morning(v => {
    _ = v.red.fill(v.north, at("11:00"))
    for from in [at("08:01"), "2027-02-22T10:59:59-03:00"] {
      reply = v.blue.check_in([v.caro, v.ana], v.north, from)
      expect reply.status() == 409 and reply.text_at("code") == "takes_bins"
      expect reply.text_at("error")
        == "picker {v.ana.id} would lose their share of a bin that's already logged. "
          + "Their crew's foreman must check them out first."
    }

    expect v.blue.stints().int_at("items.size") == 0
    _ = v.red.check_out(at("12:00"))
    expect (v.ana.pay().int_at("total"), v.beto.pay().int_at("total")) == (24_000, 24_000)
  })
}

test "any foreman can move a picker as of the moment of her last bin" {
  with_morning(v => {
    _ = v.red.fill(v.north, at("11:00"))
    expect v.blue.check_in([v.ana], v.north, at("11:00")).status() == 201
    expect v.ana.pay().int_at("days.0.bin_pay") == 24_000
  })
}

test "the manager, or a foreman of both crews, can move a picker away from a bin" {
  is_manager = each(true, false)
  with_morning(v => {
    _ = v.red.fill(v.north, at("11:00"))
    if not is_manager {
      _ = v.blue.hand_to(v.red.foreman.get("/crews").int_at("items.0.foreman_id"))
    }

    blue = scenes.Crew {
      id: v.blue.id,
      foreman: if is_manager { manager() } else { v.red.foreman },
    }

    expect blue.check_in([v.ana], v.north, at("10:00")).status() == 201
    expect [v.ana, v.beto].map(picker => picker.pay().int_at("days.0.bin_pay")) == [12_000, 36_000]
  })
}

test "a move that takes a bin's last picker is refused for taking her bin" {
  with_vineyard(v => {
    _ = v.red.check_in([v.ana], v.north, at("08:00"))
    _ = v.red.fill(v.north, at("10:00"))
    expect v.blue.check_in([v.ana], v.north, at("09:00")).text_at("code") == "takes_bins"
  })
}

// Returns the id of her new stint.
fn move_ana(v: Vineyard, to: scenes.Crew, clock: Str) -> Int {
  to.check_in([v.ana], v.north, at(clock)).int_at("items.0.id")
}

// Returns the hour in Chile at which her first stint ends, or none if it's open.
fn anas_end(v: Vineyard) -> Int? {
  end = json.decode<Moment?>(v.red.stints().json_at("items.0.ended_at"))
  midnight = moment(at("00:00"))
  hours = ((try end) - midnight).seconds() / 3600
  expect end == midnight + 1h * hours
  hours
}

// Returns the seconds worked, the total and the provisional mark.
fn sheet_of(picker: Person) -> (Int, Int, Bool) {
  pay = picker.pay()
  (
    pay.int_at("days.0.seconds_worked"),
    pay.int_at("total"),
    pay.json_at("days.0.is_provisional") == "true",
  )
}

test "removing a mistaken move opens the stint that it ended" {
  with_morning(v => {
    mistake = move_ana(v, v.blue, "10:00")
    _ = v.red.fill(v.north, at("11:00"))
    expect v.blue.remove_stint(mistake).status() == 204
    expect anas_end(v) is none
    expect v.red.check_out(at("12:00")).int_at("items.size") == 2
    for picker in [v.ana, v.beto] { expect sheet_of(picker) == (4 * 3600, 24_000, false) }
  })
}

test "a stint that opens again after its crew's check-out makes their pay provisional" {
  with_morning(v => {
    mistake = move_ana(v, v.blue, "10:00")
    _ = (v.red.fill(v.north, at("11:00")), v.red.check_out(at("12:00")))
    _ = v.blue.remove_stint(mistake)
    expect anas_end(v) is none and sheet_of(v.ana).2 and sheet_of(v.beto).2
    _ = v.red.check_out(at("12:00"))
    for picker in [v.ana, v.beto] { expect sheet_of(picker) == (4 * 3600, 24_000, false) }
  })
}

test "a mistaken move keeps a picker off the bins that are logged after it, until it's removed" {
  scenes.with_march_morning(v => {
    mistake = v.blue.check_in([v.ana], v.north, in_march("08:01")).int_at("items.0.id")
    _ = v.blue.check_out(in_march("08:02"))
    for clock in ["09:00", "11:00"] { _ = v.red.fill(v.north, in_march(clock)) }
    _ = v.red.check_out(in_march("12:00"))
    expect march_sheets<Int>("total") == [100, 48_000]

    _ = v.blue.remove_stint(mistake)
    _ = v.red.check_out(in_march("12:00"))
    expect march_sheets<Int>("total") == [24_000, 24_000]
  })
}

test "an end that was corrected stays when the move is removed" {
  with_morning(v => {
    mistake = move_ana(v, v.blue, "10:00")
    _ = (v.red.fill(v.north, at("11:00")), v.red.check_out(at("12:00")))
    _ = v.red.correct(1, "ended_at", at("09:30"))
    expect v.blue.remove_stint(mistake).status() == 204
    expect sheet_of(v.ana) == (5400, 12_000, false)
    expect sheet_of(v.beto) == (4 * 3600, 36_000, false)
  })
}

test "corrections that leave an end as it was don't stop it from being undone" {
  with_morning(v => {
    mistake = move_ana(v, v.blue, "10:00")
    expect v.red.correct(1, "started_at", at("07:00")).status() == 200
    expect v.red.correct(1, "ended_at", at("10:00")).status() == 200
    expect v.blue.correct(mistake, "started_at", at("11:00")).status() == 200
    expect anas_end(v) == 11
    _ = v.blue.remove_stint(mistake)
    expect anas_end(v) is none
  })
}

test "removing the first of two moves has the stint run until the second, which then ended it" {
  with_morning(v => {
    green = scenes.add_crew("Green")
    (first, second) = (move_ana(v, v.blue, "10:00"), move_ana(v, green, "11:00"))
    _ = v.blue.remove_stint(first)
    expect anas_end(v) == 11
    _ = green.remove_stint(second)
    expect anas_end(v) is none
  })
}

test "a stint runs on until the picker's next that day, whichever was logged first" {
  with_morning(v => {
    _ = v.blue.check_in([v.ana], v.north, at("08:00", 23))
    mistake = move_ana(v, v.blue, "10:00")
    _ = v.blue.check_out(at("11:00"))
    latest = move_ana(v, v.blue, "15:00")
    next = v.blue.check_in([v.ana], v.north, at("13:00"), at("14:00")).int_at("items.0.id")
    ends: List<(Int, Int?)> = [(mistake, 13), (next, 15), (latest, none)]
    for (removed, end) in ends {
      expect v.blue.remove_stint(removed).status() == 204 and anas_end(v) == end
    }
  })
}

test "when two foremen remove their moves at once, the first stint is open again" {
  with_morning(v => {
    crews = [v.blue, scenes.add_crew("Green")]
    moves = [move_ana(v, crews[0], "10:00"), move_ana(v, crews[1], "11:00")]
    statuses =
      simulate(only: [], () => tasks.map_index(2, i => crews[i].remove_stint(moves[i]).status()))
    expect statuses == [204, 204] and anas_end(v) is none
  })
}

test "when a move is corrected to a later time, the stint that it ended follows" {
  with_vineyard(v => {
    scenes.set_rate("2027-02-01", 24_000)
    _ = v.red.check_in([v.ana, v.beto], v.north, at("08:00"))
    moved = move_ana(v, v.blue, "09:00")
    expect v.blue.correct(moved, "started_at", at("12:00")).body
      == v.blue.stints().json_at("items.0")
    expect anas_end(v) == 12

    for clock in ["10:00", "11:00"] { _ = v.red.fill(v.north, at(clock)) }
    for crew in [v.red, v.blue] { _ = crew.check_out(at("13:00")) }
    for picker in [v.ana, v.beto] { expect sheet_of(picker) == (5 * 3600, 24_000, false) }
    expect v.blue.remove_stint(moved).status() == 204 and anas_end(v) is none
  })
}

test "correcting a move to an earlier time is refused as a move at that time would be" {
  with_morning(v => {
    _ = v.red.fill(v.north, at("11:00"))
    moved = move_ana(v, v.blue, "12:00")
    before = (v.red.stints().body, v.blue.stints().body)
    reply = v.blue.correct(moved, "started_at", "2027-02-22T10:59:59-03:00")
    expect reply.status() == 409 and reply.text_at("code") == "takes_bins"
    expect v.blue.correct(moved, "started_at", at("08:00")).text_at("code") == "overlap"
    expect (v.red.stints().body, v.blue.stints().body) == before

    expect v.blue.correct(moved, "started_at", at("11:00")).status() == 200
    expect anas_end(v) == 11 and v.ana.pay().int_at("days.0.bin_pay") == 24_000

    expect v.blue.by_manager().correct(moved, "started_at", at("10:00")).status() == 200
    expect [v.ana, v.beto].map(picker => picker.pay().int_at("days.0.bin_pay")) == [12_000, 36_000]
    expect v.blue.by_manager().correct(moved, "started_at", at("08:00")).text_at("code")
      == "overlap"

    // She's no longer on the bin of 11:00, so this takes nothing from her.
    expect v.blue.correct(moved, "started_at", at("09:00")).status() == 200
  })
}

test "a move can't be corrected so as to leave a bin with nobody" {
  with_morning(v => {
    moved = move_ana(v, v.blue, "09:00")
    _ = v.blue.fill(v.north, at("10:00"))
    reply = v.blue.correct(moved, "started_at", at("12:00"))
    expect reply.status() == 409 and reply.contains("no picker present")
    expect anas_end(v) == 9

    // If it's another foreman's bin, that refusal comes first.
    back = move_ana(v, v.red, "11:00")
    expect v.red.correct(back, "started_at", at("09:30")).text_at("code") == "takes_bins"
    expect v.red.by_manager().correct(back, "started_at", at("09:30")).contains("no picker present")
  })
}

test "an end that was corrected stays when the move is corrected" {
  with_morning(v => {
    moved = move_ana(v, v.blue, "09:00")
    _ = v.red.correct(1, "ended_at", at("08:30"))
    expect v.blue.correct(moved, "started_at", at("12:00")).status() == 200
    expect v.red.stints().text_at("items.0.ended_at") == "2027-02-22T11:30:00.000Z"
  })
}

test "a stint follows the move that has come to end it, and never runs over another" {
  with_morning(v => {
    (first, second) = (move_ana(v, v.blue, "10:00"), move_ana(v, v.blue, "11:00"))
    _ = v.blue.check_out(at("13:00"))
    later = json.object().put("started_at", at("14:00")).put("ended_at", at("15:00")).finish()
    expect v.blue.foreman.patch("/crews/2/stints/{first}", later).text_at("code") == "overlap"

    _ = v.blue.remove_stint(first)
    expect v.blue.correct(second, "started_at", at("12:00")).status() == 200 and anas_end(v) == 12
  })
}

test "correcting a move can stretch the stint that it ended past its crew's check-out" {
  scenes.with_march_morning(v => {
    moved = v.blue.check_in([v.ana], v.north, in_march("10:00")).int_at("items.0.id")
    _ = v.red.check_out(in_march("12:00"))
    expect v.blue.correct(moved, "started_at", in_march("16:00")).status() == 200
    _ = v.blue.check_out(in_march("18:00"))
    expect march_sheets<Int>("seconds_worked") == [10 * 3600, 4 * 3600]
    expect march_sheets<Int>("total") == [30_000, 12_000]
    expect march_sheets<Bool>("is_provisional") == [false, false]
  })
}

test "a gap that an older build left before a move is closed once its start changes" {
  hour = each(9, 11, 13)
  with_morning(v => {
    moved = move_ana(v, v.blue, "10:00")
    expect scenes.outcome("update stint set started_at = started_at + interval '2h' where id = 3")
      == "saved"
    expect v.blue.correct(moved, "ended_at", at("15:00")).status() == 200 and anas_end(v) == 10
    expect v.blue.correct(moved, "started_at", on_the_hour(hour)).status() == 200
    expect anas_end(v) == hour
  })
}

test "when a lone picker's bin races a correction of her move, one is refused" {
  with_vineyard(v => {
    _ = v.red.check_in([v.ana], v.north, at("08:00"))
    moved = move_ana(v, v.blue, "12:00")
    (filled, corrected) = simulate(
      only: [],
      () => tasks.all(
        () => v.red.fill(v.north, at("11:00")).status(),
        () => v.blue.correct(moved, "started_at", at("10:00")).status(),
      ),
    )
    expect (filled, corrected, anas_end(v)) is (201, 409, some(12)) | (409, 200, some(10))
  })
}

test "a whole crew's check-out lists whoever is logged as staying later" {
  with_morning(v => {
    _ = (move_ana(v, v.blue, "14:00"), v.blue.check_out(at("15:00")))
    reply = v.red.check_out(at("12:00"))
    expect reply.json_at("items") == "[{v.red.stints().json_at("items.1")}]"
    expect reply.json_at("stayed_later") == "[{v.red.stints().json_at("items.0")}]"
    expect anas_end(v) == 14 and v.ana.pay().int_at("total") == 21_000

    _ = v.red.correct(1, "ended_at", at("12:00"))
    expect (v.ana.pay().int_at("total"), v.ana.pay().int_at("days.0.top_up")) == (15_000, 3000)
  })
}

test "a check-out of some pickers lists nobody as staying later" {
  with_morning(v => {
    _ = move_ana(v, v.blue, "14:00")
    expect v.red.check_out(at("12:00"), only: [v.beto]).json_at("stayed_later") == "[]"
  })
}

test "those who stayed later are in the order of their stints, and only from across that moment" {
  with_morning(v => {
    (dani, eli) = (scenes.hire("Dani"), scenes.hire("Eli"))
    _ = v.red.check_in([dani], v.south, at("11:00"), at("13:00"))
    _ = v.red.check_in([v.caro], v.north, at("10:00"), at("12:01"))
    _ = v.blue.check_in([eli], v.north, at("10:00"), at("13:00"))
    _ = (move_ana(v, v.red, "12:00"), move_ana(v, v.blue, "14:00"))
    stayed = json.decode<List<Stint>>(v.red.check_out(at("12:00")).json_at("stayed_later"))
    expect stayed.map(stint => stint.picker_id) == [dani.id, v.caro.id]
  })
}

// Brings her to this many stints, by checking her in with Red again each minute from 10:01.
fn give_ana_stints(v: Vineyard, count: Int) {
  for minute in 1..count { _ = move_ana(v, v.red, "10:{minute.zero_pad(2)}") }
}

test "a picker has at most 50 stints in a day, over all crews" {
  with_morning(v => {
    give_ana_stints(v, 50)
    before = v.red.stints().body
    reply = v.blue.check_in([v.ana, v.beto], v.north, at("11:00"))
    expect reply.status() == 409 and reply.text_at("code") == "too_many"
    expect v.blue.check_in([v.ana], v.north, at("06:00"), at("07:00")).text_at("code") == "too_many"
    expect v.red.stints().body == before and v.blue.stints().int_at("items.size") == 0

    expect v.blue.check_in([v.beto], v.north, at("11:00")).status() == 201
    expect v.blue.check_in([v.ana], v.north, at("11:00", 23)).status() == 201
    _ = v.red.remove_stint(10)
    expect v.blue.check_in([v.ana, v.ana], v.north, at("11:00")).status() == 201
  })
}

test "when two foremen log a picker's 50th stint at once, one is refused" {
  with_morning(v => {
    give_ana_stints(v, 49)
    crews = [v.red, v.blue]
    statuses = tasks.map_index(
      2,
      i => crews[i].check_in([v.ana], v.north, at("0{i}:00"), at("0{i}:30")).status(),
    )
    expect statuses.sorted() == [201, 409]
  })
}

test "a picker's day that's already over the limit can be read, corrected and cut down" {
  with_morning(v => {
    expect scenes.outcome("""
      insert into stint (picker_id, crew_id, block_id, day, started_at, ended_at)
      select picker_id, crew_id, block_id, day,
        started_at - n * interval '1m', started_at - (n - 1) * interval '1m'
      from stint, generate_series(1, 60) n where id = 1
      """)
      == "saved"
    expect v.red.check_in([v.ana], v.north, at("11:00")).text_at("code") == "too_many"
    expect v.red.check_out(at("12:00")).int_at("items.size") == 2
    expect v.red.correct(1, "ended_at", at("11:00")).status() == 200
    expect v.red.remove_stint(10).status() == 204
    expect sheet_of(v.ana) == (4 * 3600 - 60, 12_000, false)
  })
}
