// Foremen log who worked with their crew, on which block, and when. These handlers check what
// was sent, and src/moves.stet saves the entries that may change a second stint.
import error
import json { Json }
import sql { Row }
import time { Date }
import server/db { Page, Tx }
import server/http { Created }
import server/owned
import server/row_ids
import server/verbs { Verbs }
import ./access { Caller, LogKeeper }
import ./blocks
import ./calendar { OnDay }
import ./moves
import ./rates

pub fn add_routes(edit router: http.Router<Caller>) {
  router.read("GET /crews/:crew_id/stints", list_stints)
  router.change("POST /crews/:crew_id/check-ins", check_in)
  router.change("POST /crews/:crew_id/check-outs", check_out)
  router.change("PATCH /crews/:crew_id/stints/:id", correct_stint)
  router.change("DELETE /crews/:crew_id/stints/:id", remove_stint)
}

pub data Stint {
  id: Int,
  picker_id: Int,
  crew_id: Int?? = none,  // A reply leaves this out, unless it lists several crews' stints.
  block_id: Int,
  day: Date,
  started_at: Moment,
  ended_at: Moment?,
}

pub Stint is Json { writes_null = true }
pub Stint is Row { skip crew_id }
pub Stint is row_ids.Searchable { skip crew_id }  // The library would take an `Int??` for text.

fn list_stints(keeper: LogKeeper, on: OnDay, paging: owned.Wanted<500>) -> Page<Stint> {
  db.page<Stint>(access.stints(keeper).where("day = {on.day}"), "id", paging.page())
}

type PickerIds = List<Int> where not it.is_empty()

// With `ended_at`, this logs a stint that's already over.
data CheckIn is Json {
  picker_ids: PickerIds,
  block_id: Int,
  started_at: Moment? = none,
  ended_at: Moment? = none,
}

data CheckedIn is Json { items: List<Stint> }

pub data Span { day: Date, started_at: Moment, ended_at: Moment? }

fn span_to_log(given_start: Moment?, given_end: Moment?, arrived_at: Moment) -> Span {
  started_at = calendar.time_to_log("started_at", given_start, arrived_at)
  day = calendar.day_starting(started_at)
  if given_end is none { return Span { day, started_at, ended_at: none } }

  ended_at = calendar.time_to_log("ended_at", given_end, arrived_at)
  if not (started_at < ended_at <= calendar.end_of(day)) {
    fail error.with_field(
      error.bad_request("must be after the start, and by that midnight"),
      "ended_at",
    )
  }

  Span { day, started_at, ended_at }
}

// The work of paying a day grows with its stints times its bins, so both have a limit.
const max_stints_per_day = 50

fn check_in(keeper: LogKeeper, edit tx: Tx, new: CheckIn) -> Created<CheckedIn> {
  span = span_to_log(new.started_at, new.ended_at, keeper.arrived_at)
  block = blocks.named_in_request(edit tx, new.block_id)
  pickers =
    Set.of(tx.all<Int>("select id from {access.pickers(keeper)} where id = any({new.picker_ids})"))
  if new.picker_ids.first_where(id => not pickers.has(id)) is some(id) {
    fail error.with_field(error.bad_request("{id} isn't a picker"), "picker_ids")
  }

  writer = keeper.writing_on(edit tx, span.day)
  if rates.hourly_minimum(edit tx, span.day) is none {
    fail error.conflict("the manager hasn't set that day's hourly minimum", code: "no_minimum")
  }

  added = moves.check_in(writer, edit tx, new.picker_ids, block.id, span)
  if access.picker_with_more_stints(keeper, edit tx, new.picker_ids, span.day, max_stints_per_day)
      is some(id) {
    fail error.conflict(
      "picker {id} can't have more than {max_stints_per_day} stints in a day",
      code: "too_many",
    )
  }

  Created(CheckedIn { items: added })
}

// Returns one of these pickers who has none of the stints.
pub fn left_out(picker_ids: [Int], stints: [Stint]) -> Int? {
  logged = Set.of(stints.map(stint => stint.picker_id))
  picker_ids.first_where(id => not logged.has(id))
}

// Without `picker_ids`, this is for the whole crew.
data CheckOut { picker_ids: PickerIds? = none, ended_at: Moment? = none }
CheckOut is Json { null_is_none = false }

// `stayed_later` has the stints that a whole crew's check-out left alone, because they already had
// a later end. Only the foreman knows whether that's right.
data CheckedOut is Json { items: List<Stint>, stayed_later: List<Stint> }

fn check_out(keeper: LogKeeper, edit tx: Tx, leaving: CheckOut) -> CheckedOut {
  at = calendar.time_to_log("ended_at", leaving.ended_at, keeper.arrived_at)
  day = calendar.day_ending(at)
  var stints = access.editable_stints(keeper.writing_on(edit tx, day))
  if leaving.picker_ids is some(ids) { stints = stints.where("picker_id = any({ids})") }
  ended = tx.execute_all<Stint>("""
    update {stints} set ended_at = {at}
    where day = {day} and ended_at is null and started_at < {at}
    returning *
    """)
  if leaving.picker_ids is some(ids) and left_out(ids, ended) is some(id) {
    fail not_checked_in("picker {id} has no open stint here at that time")
  }

  if ended.is_empty() {
    fail not_checked_in("nobody has an open stint here at that time")
  }

  items = ended.sorted_by(stint => stint.id)
  if leaving.picker_ids is not none { return CheckedOut { items, stayed_later: [] } }

  stayed_later = tx.all<Stint>(
    "select * from {stints} where day = {day} and started_at < {at} and ended_at > {at} order by id"
  )
  CheckedOut { items, stayed_later }
}

// They may well have been there, in a stint that a later move or check-out has ended.
fn not_checked_in(why: error.Sentence) -> error.Error {
  error.conflict(
    "{why}. To change an end that's already logged, correct the stint.",
    code: "not_checked_in",
  )
}

data Times is Json { started_at: Moment, ended_at: Moment? }

// A null `ended_at` opens the stint again.
fn correct_stint(keeper: LogKeeper, edit tx: Tx, id: Int, patch: http.Patch<Times>) -> Stint {
  stint = error.found(tx.find<Stint>(access.stints(keeper), id))
  times = patch.applied_to(Times { started_at: stint.started_at, ended_at: stint.ended_at })
  span = span_to_log(times.started_at, times.ended_at, keeper.arrived_at)
  if span.day != stint.day {
    fail error.with_field(error.bad_request("must be on the stint's day"), "started_at")
  }

  moves.correct(keeper.writing_on(edit tx, stint.day), edit tx, stint, span)
}

fn remove_stint(keeper: LogKeeper, edit tx: Tx, id: Int) {
  stint = error.found(tx.find<Stint>(access.stints(keeper), id))
  moves.remove(keeper.writing_on(edit tx, stint.day), edit tx, id)
}
