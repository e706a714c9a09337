// What the vineyard pays: a rate for each grape and slope, and the hourly minimum. Each holds from
// its day until the next one's, so setting a new one leaves earlier days as they were.
import error
import json { Json }
import sql { Row }
import time { Date }
import server/db { Page, Tx }
import server/http { SignedIn }
import server/owned
import server/verbs { Verbs }
import ./access { Caller, Manager }
import ./blocks { Slope }
import ./names { Name }
import ./waiting

pub fn add_routes(edit router: http.Router<Caller>) {
  router.read("GET /rates", list_rates)
  router.change("PUT /rates", set_rate)
  router.read("GET /minimums", list_minimums)
  router.change("PUT /minimums", set_minimum)
}

// Far above any real rate, and low enough that a day's arithmetic can't overflow.
type Pesos = Int where 0 <= it <= 1_000_000

data NewRate is Json { grape: Name, slope: Slope, from_day: Date, per_bin: Pesos, bonus: Pesos }
data Rate is Json, Row { grape: Text, slope: Slope, from_day: Date, per_bin: Pesos, bonus: Pesos }

fn list_rates(_: SignedIn<Caller>, paging: owned.Wanted<500>) -> Page<Rate> {
  db.page<Rate>(access.rates(), "grape, slope, from_day", paging.page())
}

fn set_rate(manager: Manager, edit tx: Tx, new: NewRate) {
  grape = blocks.grape_key(new.grape)
  if tx.one<Int>("select id from {access.blocks()} where grape = {grape} limit 1") is none {
    fail error.with_field(error.bad_request("isn't any block's grape"), "grape")
  }

  rates = access.editable_rates(manager, waiting.for_closing(edit tx))
  tx.execute("""
    insert into {rates} (grape, slope, from_day, per_bin, bonus)
    values ({grape}, {new.slope}, {new.from_day}, {new.per_bin}, {new.bonus})
    on conflict (grape, slope, from_day)
    do update set per_bin = excluded.per_bin, bonus = excluded.bonus
    """)
}

data Minimum is Json, Row { from_day: Date, per_hour: Pesos }

fn list_minimums(_: SignedIn<Caller>, paging: owned.Wanted<500>) -> Page<Minimum> {
  db.page<Minimum>(access.minimums(), "from_day", paging.page())
}

fn set_minimum(manager: Manager, edit tx: Tx, new: Minimum) {
  minimums = access.editable_minimums(manager, waiting.for_closing(edit tx))
  tx.execute("""
    insert into {minimums} (from_day, per_hour)
    values ({new.from_day}, {new.per_hour})
    on conflict (from_day) do update set per_hour = excluded.per_hour
    """)
}

pub fn hourly_minimum(edit tx: Tx, day: Date) -> Size? {
  tx.one<Size>(
    "select per_hour from {access.minimums()} where from_day <= {day} order by from_day desc limit 1"
  )
}

pub data BlockRate { block_id: Int, per_bin: Size, bonus: Size }
pub BlockRate is Row

// Returns each block's rate on that day, if it has one. Rates are never removed, so a bin that had
// one when it was logged always will.
pub fn in_force(edit tx: Tx, day: Date) -> Map<Int, BlockRate> {
  found = tx.all<BlockRate>("""
    select distinct on (block.id) block.id as block_id, rate.per_bin, rate.bonus
    from {access.blocks()} join {access.rates()} using (grape, slope)
    where rate.from_day <= {day} order by block.id, rate.from_day desc
    """)
  Map.of(found, rate => (rate.block_id, rate))
}
