import json
import keys
import tasks
import server/scenarios
import ./scenes { anas_end, manager, march_sheets, move_ana, sheet_of, with_morning, with_vineyard }
import ./times { at, in_march, on_the_hour }

with scenarios
with Keys, KeyChecks = scenes.server_keys()

// ## Making a move

test "checking in to another crew ends the stint in the first" {
  with_vineyard(v => {
    expect v.red.check_in([v.ana, v.beto], v.north, at("08:00")).int_at("items.size") == 2
    expect v.blue.check_in([v.ana], v.south, at("10:00")).status() == 201
    expect v.red.stints().text_at("items.0.ended_at") == "2027-02-22T13:00:00.000Z"
    expect v.red.stints().json_at("items.1.ended_at") == "null"
    expect v.red.check_out(at("17:00")).int_at("items.size") == 1
    expect v.blue.stints().json_at("items.0.ended_at") == "null"
  })
}

test "another crew's foreman can't move a picker away from a bin that's logged" {
  with_morning(v => {
    _ = v.red.fill(v.north, at("11:00"))
    for from in [at("08:01"), "2027-02-22T10:59:59-03:00"] {
      reply = v.blue.check_in([v.caro, v.ana], v.north, from)
      expect reply.status() == 409 and reply.text_at("code") == "takes_bins"
      expect reply.text_at("error")
        == "picker {v.ana.id} would lose their share of a bin that's already logged. "
          + "Their crew's foreman must check them out first."
    }

    expect v.blue.stints().int_at("items.size") == 0
    _ = v.red.check_out(at("12:00"))
    expect (v.ana.pay().int_at("total"), v.beto.pay().int_at("total")) == (24_000, 24_000)
  })
}

test "any foreman can move a picker as of the moment of her last bin" {
  with_morning(v => {
    _ = v.red.fill(v.north, at("11:00"))
    expect v.blue.check_in([v.ana], v.north, at("11:00")).status() == 201
    expect v.ana.pay().int_at("days.0.bin_pay") == 24_000
  })
}

test "the manager, or a foreman of both crews, can move a picker away from a bin" {
  is_manager = each(true, false)
  with_morning(v => {
    _ = v.red.fill(v.north, at("11:00"))
    if not is_manager {
      _ = v.blue.hand_to(v.red.foreman.get("/crews").int_at("items.0.foreman_id"))
    }

    blue = scenes.Crew {
      id: v.blue.id,
      foreman: if is_manager { manager() } else { v.red.foreman },
    }

    expect blue.check_in([v.ana], v.north, at("10:00")).status() == 201
    expect [v.ana, v.beto].map(picker => picker.pay().int_at("days.0.bin_pay")) == [12_000, 36_000]
  })
}

test "a move that takes a bin's last picker is refused for taking her bin" {
  with_vineyard(v => {
    _ = v.red.check_in([v.ana], v.north, at("08:00"))
    _ = v.red.fill(v.north, at("10:00"))
    expect v.blue.check_in([v.ana], v.north, at("09:00")).text_at("code") == "takes_bins"
  })
}

// ## Correcting a move

test "when a move is corrected to a later time, the stint that it ended follows" {
  with_vineyard(v => {
    scenes.set_rate("2027-02-01", 24_000)
    _ = v.red.check_in([v.ana, v.beto], v.north, at("08:00"))
    moved = move_ana(v, v.blue, "09:00")
    expect v.blue.correct(moved, "started_at", at("12:00")).body
      == v.blue.stints().json_at("items.0")
    expect anas_end(v) == 12

    for clock in ["10:00", "11:00"] { _ = v.red.fill(v.north, at(clock)) }
    for crew in [v.red, v.blue] { _ = crew.check_out(at("13:00")) }
    for picker in [v.ana, v.beto] { expect sheet_of(picker) == (5 * 3600, 24_000, false) }
    expect v.blue.remove_stint(moved).status() == 204 and anas_end(v) is none
  })
}

test "correcting a move to an earlier time is refused as a move at that time would be" {
  with_morning(v => {
    _ = v.red.fill(v.north, at("11:00"))
    moved = move_ana(v, v.blue, "12:00")
    before = (v.red.stints().body, v.blue.stints().body)
    reply = v.blue.correct(moved, "started_at", "2027-02-22T10:59:59-03:00")
    expect reply.status() == 409 and reply.text_at("code") == "takes_bins"
    expect v.blue.correct(moved, "started_at", at("08:00")).text_at("code") == "overlap"
    expect (v.red.stints().body, v.blue.stints().body) == before

    expect v.blue.correct(moved, "started_at", at("11:00")).status() == 200
    expect anas_end(v) == 11 and v.ana.pay().int_at("days.0.bin_pay") == 24_000

    expect v.blue.by_manager().correct(moved, "started_at", at("10:00")).status() == 200
    expect [v.ana, v.beto].map(picker => picker.pay().int_at("days.0.bin_pay")) == [12_000, 36_000]
    expect v.blue.by_manager().correct(moved, "started_at", at("08:00")).text_at("code")
      == "overlap"

    // She's no longer on the bin of 11:00, so this takes nothing from her.
    expect v.blue.correct(moved, "started_at", at("09:00")).status() == 200
  })
}

test "a move can't be corrected so as to leave a bin with nobody" {
  with_morning(v => {
    moved = move_ana(v, v.blue, "09:00")
    _ = v.blue.fill(v.north, at("10:00"))
    reply = v.blue.correct(moved, "started_at", at("12:00"))
    expect reply.status() == 409 and reply.contains("no picker present")
    expect anas_end(v) == 9

    // If it's another foreman's bin, that refusal comes first.
    back = move_ana(v, v.red, "11:00")
    expect v.red.correct(back, "started_at", at("09:30")).text_at("code") == "takes_bins"
    expect v.red.by_manager().correct(back, "started_at", at("09:30")).contains("no picker present")
  })
}

test "an end that was corrected stays when the move is corrected" {
  with_morning(v => {
    moved = move_ana(v, v.blue, "09:00")
    _ = v.red.correct(1, "ended_at", at("08:30"))
    expect v.blue.correct(moved, "started_at", at("12:00")).status() == 200
    expect v.red.stints().text_at("items.0.ended_at") == "2027-02-22T11:30:00.000Z"
  })
}

test "a stint follows the move that has come to end it, and never runs over another" {
  with_morning(v => {
    (first, second) = (move_ana(v, v.blue, "10:00"), move_ana(v, v.blue, "11:00"))
    _ = v.blue.check_out(at("13:00"))
    later = json.object().put("started_at", at("14:00")).put("ended_at", at("15:00")).finish()
    expect v.blue.foreman.patch("/crews/2/stints/{first}", later).text_at("code") == "overlap"

    _ = v.blue.remove_stint(first)
    expect v.blue.correct(second, "started_at", at("12:00")).status() == 200 and anas_end(v) == 12
  })
}

test "correcting a move can stretch the stint that it ended past its crew's check-out" {
  scenes.with_march_morning(v => {
    moved = v.blue.check_in([v.ana], v.north, in_march("10:00")).int_at("items.0.id")
    _ = v.red.check_out(in_march("12:00"))
    expect v.blue.correct(moved, "started_at", in_march("16:00")).status() == 200
    _ = v.blue.check_out(in_march("18:00"))
    expect march_sheets<Int>("seconds_worked") == [10 * 3600, 4 * 3600]
    expect march_sheets<Int>("total") == [30_000, 12_000]
    expect march_sheets<Bool>("is_provisional") == [false, false]
  })
}

test "a gap that an older build left before a move is closed once its start changes" {
  hour = each(9, 11, 13)
  with_morning(v => {
    moved = move_ana(v, v.blue, "10:00")
    expect scenes.outcome("update stint set started_at = started_at + interval '2h' where id = 3")
      == "saved"
    expect v.blue.correct(moved, "ended_at", at("15:00")).status() == 200 and anas_end(v) == 10
    expect v.blue.correct(moved, "started_at", on_the_hour(hour)).status() == 200
    expect anas_end(v) == hour
  })
}

test "when a lone picker's bin races a correction of her move, one is refused" {
  with_vineyard(v => {
    _ = v.red.check_in([v.ana], v.north, at("08:00"))
    moved = move_ana(v, v.blue, "12:00")
    (filled, corrected) = simulate(
      only: [],
      () => tasks.all(
        () => v.red.fill(v.north, at("11:00")).status(),
        () => v.blue.correct(moved, "started_at", at("10:00")).status(),
      ),
    )
    expect (filled, corrected, anas_end(v)) is (201, 409, some(12)) | (409, 200, some(10))
  })
}

// ## Removing a move

test "removing a mistaken move opens the stint that it ended" {
  with_morning(v => {
    mistake = move_ana(v, v.blue, "10:00")
    _ = v.red.fill(v.north, at("11:00"))
    expect v.blue.remove_stint(mistake).status() == 204
    expect anas_end(v) is none
    expect v.red.check_out(at("12:00")).int_at("items.size") == 2
    for picker in [v.ana, v.beto] { expect sheet_of(picker) == (4 * 3600, 24_000, false) }
  })
}

test "a stint that opens again after its crew's check-out makes their pay provisional" {
  with_morning(v => {
    mistake = move_ana(v, v.blue, "10:00")
    _ = (v.red.fill(v.north, at("11:00")), v.red.check_out(at("12:00")))
    _ = v.blue.remove_stint(mistake)
    expect anas_end(v) is none and sheet_of(v.ana).2 and sheet_of(v.beto).2
    _ = v.red.check_out(at("12:00"))
    for picker in [v.ana, v.beto] { expect sheet_of(picker) == (4 * 3600, 24_000, false) }
  })
}

test "a mistaken move keeps a picker off the bins that are logged after it, until it's removed" {
  scenes.with_march_morning(v => {
    mistake = v.blue.check_in([v.ana], v.north, in_march("08:01")).int_at("items.0.id")
    _ = v.blue.check_out(in_march("08:02"))
    for clock in ["09:00", "11:00"] { _ = v.red.fill(v.north, in_march(clock)) }
    _ = v.red.check_out(in_march("12:00"))
    expect march_sheets<Int>("total") == [100, 48_000]

    _ = v.blue.remove_stint(mistake)
    _ = v.red.check_out(in_march("12:00"))
    expect march_sheets<Int>("total") == [24_000, 24_000]
  })
}

test "an end that was corrected stays when the move is removed" {
  with_morning(v => {
    mistake = move_ana(v, v.blue, "10:00")
    _ = (v.red.fill(v.north, at("11:00")), v.red.check_out(at("12:00")))
    _ = v.red.correct(1, "ended_at", at("09:30"))
    expect v.blue.remove_stint(mistake).status() == 204
    expect sheet_of(v.ana) == (5400, 12_000, false)
    expect sheet_of(v.beto) == (4 * 3600, 36_000, false)
  })
}

test "corrections that leave an end as it was don't stop it from being undone" {
  with_morning(v => {
    mistake = move_ana(v, v.blue, "10:00")
    expect v.red.correct(1, "started_at", at("07:00")).status() == 200
    expect v.red.correct(1, "ended_at", at("10:00")).status() == 200
    expect v.blue.correct(mistake, "started_at", at("11:00")).status() == 200
    expect anas_end(v) == 11
    _ = v.blue.remove_stint(mistake)
    expect anas_end(v) is none
  })
}

test "removing the first of two moves has the stint run until the second, which then ended it" {
  with_morning(v => {
    green = scenes.add_crew("Green")
    (first, second) = (move_ana(v, v.blue, "10:00"), move_ana(v, green, "11:00"))
    _ = v.blue.remove_stint(first)
    expect anas_end(v) == 11
    _ = green.remove_stint(second)
    expect anas_end(v) is none
  })
}

test "a stint runs on until the picker's next that day, whichever was logged first" {
  with_morning(v => {
    _ = v.blue.check_in([v.ana], v.north, at("08:00", 23))
    mistake = move_ana(v, v.blue, "10:00")
    _ = v.blue.check_out(at("11:00"))
    latest = move_ana(v, v.blue, "15:00")
    next = v.blue.check_in([v.ana], v.north, at("13:00"), at("14:00")).int_at("items.0.id")
    ends: List<(Int, Int?)> = [(mistake, 13), (next, 15), (latest, none)]
    for (removed, end) in ends {
      expect v.blue.remove_stint(removed).status() == 204 and anas_end(v) == end
    }
  })
}

test "when two foremen remove their moves at once, the first stint is open again" {
  with_morning(v => {
    crews = [v.blue, scenes.add_crew("Green")]
    moves = [move_ana(v, crews[0], "10:00"), move_ana(v, crews[1], "11:00")]
    statuses =
      simulate(only: [], () => tasks.map_index(2, i => crews[i].remove_stint(moves[i]).status()))
    expect statuses == [204, 204] and anas_end(v) is none
  })
}
