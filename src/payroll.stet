// Reads a day's log and prices it. Pay isn't stored, so it always agrees with the log.
import error
import sql { Row }
import time { Date }
import server/db { Tx }
import server/http
import ./access { DayLog, Stints }
import ./bins { Quality }
import ./calendar { Period }
import ./rates
import ./shares { Bin, Stint }
import ./sheets { Sheet, Terms }

// For the routes that work out pay. A day of 600 pickers and 3,600 bins takes about 40 ms, and a
// report does that for each day of the season.
pub const route_limits = http.Options { cpu: 5s, time_limit: 2m }

data LoggedBin is Row { id: Int, crew_id: Int, block_id: Int, filled_at: Moment, quality: Quality }

pub data Payday { day: Date, hourly_minimum: Size, sheets: List<Sheet> }

pub fn days_worked(edit tx: Tx, stints: sql.Rows<Stints>, period: Period) -> List<Date> {
  if period.to < period.from {
    fail error.with_field(error.bad_request("can't be before from"), "to")
  }

  tx.all<Date>(
    "select distinct day from {stints} where day between {period.from} and {period.to} order by day"
  )
}

// Returns none if nobody worked. The orders here decide who gets the odd pesos, so they have to be
// the same for every reader.
pub fn work_out(edit tx: Tx, log: DayLog, now: Moment) -> Payday? {
  claim if succeeds and result is some(payday) {
    payday.day == log.day and every sheet in payday.sheets { sheets.adds_up(sheet) }
  }

  stints = tx.all<Stint>("""
    select picker_id, crew_id, block_id, started_at, ended_at from {log.stints}
    order by picker_id, started_at
    """)
  if stints.is_empty() { return none }

  logged = tx.all<LoggedBin>(
    "select id, crew_id, block_id, filled_at, quality from {log.bins} order by filled_at, id"
  )
  rate_by_block = rates.in_force(edit tx, log.day)
  priced = logged.map(bin => {
    price(bin, rate_by_block.get(bin.block_id) else panic("a bin is only logged with a rate"))
  })

  hourly_minimum =
    rates.hourly_minimum(edit tx, log.day) else panic("a stint is only logged with a minimum")
  terms = Terms { hourly_minimum, open_until: min(now, calendar.end_of(log.day)) }
  Payday { day: log.day, hourly_minimum, sheets: sheets.for_day(priced, stints, terms) }
}

fn price(bin: LoggedBin, rate: rates.BlockRate) -> Bin {
  Bin {
    id: bin.id,
    crew_id: bin.crew_id,
    block_id: bin.block_id,
    filled_at: bin.filled_at,
    pay: rate.per_bin,
    bonus: match bin.quality {
      :passed => rate.bonus
      :failed | :unchecked => 0
    },
  }
}
