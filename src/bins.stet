// Foremen log the bins that their crews fill, and the bins' quality checks.
import error
import json { Json }
import sql { Row }
import time { Date }
import server/db { Page, Tx }
import server/http { Created }
import server/owned
import server/row
import server/verbs { Verbs }
import ./access { Caller, LogKeeper, LogWriter }
import ./blocks
import ./calendar { OnDay }
import ./rates

pub fn add_routes(edit router: http.Router<Caller>) {
  router.read("GET /crews/:crew_id/bins", list_bins)
  router.change("POST /crews/:crew_id/bins", add_bin)
  router.change("PUT /crews/:crew_id/bins/:id/quality", record_check)
  router.change("DELETE /crews/:crew_id/bins/:id", remove_bin)
}

pub type Kilos = Decimal(1)
type BinKilos = Kilos where 0 < it <= 10_000

pub type Quality = unchecked | passed | failed
pub Quality is Json
pub Quality is Row

data Bin is Json, Row {
  id: Int,
  block_id: Int,
  day: Date,
  filled_at: Moment,
  kilos: Kilos,
  quality: Quality,
}

fn list_bins(keeper: LogKeeper, on: OnDay, paging: owned.Wanted<500>) -> Page<Bin> {
  db.page<Bin>(access.bins(keeper).where("day = {on.day}"), "id", paging.page())
}

data NewBin is Json { block_id: Int, kilos: BinKilos, filled_at: Moment? = none }

const max_bins_per_day = 2000

// The rule bin_has_pickers refuses a bin that nobody was present for.
fn add_bin(keeper: LogKeeper, edit tx: Tx, new: NewBin) -> Created<Bin> {
  filled_at = calendar.time_to_log("filled_at", new.filled_at, keeper.arrived_at)
  day = calendar.day_ending(filled_at)
  block = blocks.named_in_request(edit tx, new.block_id)
  writer = keeper.writing_on(edit tx, day)
  if not rates.in_force(edit tx, day).has(block.id.value) {
    fail error.conflict("the manager hasn't set that day's rate for this block", code: "no_rate")
  }

  logged = row.required(tx.one<Int>("select count(*) from {access.bins(keeper)} where day = {day}"))
  if logged >= max_bins_per_day {
    fail error.conflict(
      "a crew can't have more than {max_bins_per_day} bins in a day",
      code: "too_many",
    )
  }

  Created(row.required(tx.execute_one<Bin>("""
    insert into {access.editable_bins(writer)} (crew_id, block_id, day, filled_at, kilos)
    values ({keeper.crew_id}, {block.id}, {day}, {filled_at}, {new.kilos})
    returning *
    """)))
}

fn writer_of_bin(keeper: LogKeeper, edit tx: Tx, id: Int) -> LogWriter {
  bin = error.found(tx.find<Bin>(access.bins(keeper), id))
  keeper.writing_on(edit tx, bin.day)
}

data Check is Json { quality: Quality }

// A later check replaces an earlier one.
fn record_check(keeper: LogKeeper, edit tx: Tx, id: Int, check: Check) -> Bin {
  bins = access.editable_bins(writer_of_bin(keeper, edit tx, id))
  error.found(
    tx.execute_one<Bin>("update {bins} set quality = {check.quality} where id = {id} returning *")
  )
}

fn remove_bin(keeper: LogKeeper, edit tx: Tx, id: Int) {
  bins = access.editable_bins(writer_of_bin(keeper, edit tx, id))
  tx.must_change("delete from {bins} where id = {id}")
}
