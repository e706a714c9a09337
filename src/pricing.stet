// Reads a day's log and prices it. Sheets aren't stored, so they always agree with the log.
import error
import sql { Row }
import time { Date }
import server/db { Tx }
import server/http
import ./access { DayLog, PayLog }
import ./bins { Quality }
import ./calendar { Period }
import ./rates { BlockRate }
import ./shares { Bin, Stint }
import ./sheets { Sheet, Terms }

// A closing has this limit too, so it's also how long a write may have to wait for one.
pub const time_limit = 2m

// For the routes that work out pay. A day of 600 pickers and 3,600 bins takes about 40 ms, and a
// report does that for each day of the season.
pub const route_limits = http.Options { cpu: 5s, time_limit }

data LoggedBin is Row { id: Int, crew_id: Int, block_id: Int, filled_at: Moment, quality: Quality }

pub data Payday { day: Date, hourly_minimum: Size, sheets: List<Sheet> }

// Works out each day of the period on which the log has work, oldest first. A long period's
// sheets won't all fit in memory, so each day is passed to `visit` in turn.
pub fn for_each_payday(edit tx: Tx, log: PayLog, period: Period, now: Moment, visit: fn(Payday)) {
  claim if succeeds { has_worked_out(period) }

  days = days_worked(edit tx, log, period)
  for done, day in days {
    invariant paydays().map(each => each.day) == days[..done]

    visit(work_out(edit tx, log.on(day), now) else panic("someone worked that day"))
  }
}

fn days_worked(edit tx: Tx, log: PayLog, period: Period) -> List<Date> {
  if period.to < period.from {
    fail error.with_field(error.bad_request("can't be before from"), "to")
  }

  stints = log.stints()
  tx.all<Date>(
    "select distinct day from {stints} where day between {period.from} and {period.to} order by day"
  )
}

// Returns none if nobody worked. The orders here decide who gets the odd pesos, so they have to be
// the same for every reader.
pub fn work_out(edit tx: Tx, log: DayLog, now: Moment) -> Payday? {
  claim if succeeds and result is some(payday) {
    payday.day == log.day and every sheet in payday.sheets {
      sheets.adds_up(sheet)
        and sheets.shares_add_up(sheet)
        and sheets.meets_minimum(sheet, payday.hourly_minimum)
    }
  }

  claim if succeeds {
    last Tx.all<Stint> returned worked and (result is none) == worked.is_empty()
  }

  // It only fails if the database does, so no refusal can give anyone's pay away.
  claim if fails {
    Tx.all<Stint> failed _
      or Tx.all<LoggedBin> failed _
      or rates.in_force failed _
      or rates.hourly_minimum failed _
  }

  // The sheets come from the rows that this call read, at that day's own rates and minimum, and
  // from nothing else. So no other day can make up for this one.
  claim before rates.in_force(_, day) { day == log.day }
  claim before rates.hourly_minimum(_, day) { day == log.day }
  claim if succeeds and result is some(payday) {
    last rates.hourly_minimum returned minimum
      and minimum == payday.hourly_minimum
      and last sheets.for_day returned found
      and found == payday.sheets
  }

  claim before sheets.for_day(given_bins, given_stints, given_terms) {
    last Tx.all<Stint> returned worked
      and given_stints == worked
      and last Tx.all<LoggedBin> returned filled
      and last rates.in_force returned in_force
      and are_priced(given_bins, filled, in_force)
      and last rates.hourly_minimum returned minimum
      and minimum == given_terms.hourly_minimum
      and given_terms.open_until == min(now, calendar.end_of(log.day))
  }

  stints = tx.all<Stint>("""
    select picker_id, crew_id, block_id, started_at, ended_at from {log.stints}
    order by picker_id, started_at
    """)
  if stints.is_empty() { return none }

  logged = tx.all<LoggedBin>(
    "select id, crew_id, block_id, filled_at, quality from {log.bins} order by filled_at, id"
  )
  rate_by_block = rates.in_force(edit tx, log.day)
  priced = logged.map(bin => {
    price(bin, rate_by_block.get(bin.block_id) else panic("a bin is only logged with a rate"))
  })

  hourly_minimum =
    rates.hourly_minimum(edit tx, log.day) else panic("a stint is only logged with a minimum")
  terms = Terms { hourly_minimum, open_until: min(now, calendar.end_of(log.day)) }
  Payday { day: log.day, hourly_minimum, sheets: sheets.for_day(priced, stints, terms) }
}

// Each day that a handler has worked out so far.
pub spec fn paydays() -> [Payday] {
  work_out.calls.flat_map(call => if call.result is some(some(payday)) { [payday] } else { [] })
}

// None of the days that were found in the period has been left out, or counted twice.
pub spec fn has_worked_out(period: Period) -> Bool {
  last days_worked(_, _, asked) returned days
    and asked == period
    and paydays().map(payday => payday.day) == days
}

// A bin pays its rate whatever its check found, and earns the bonus just if it passed.
spec fn is_priced(bin: Bin, logged: LoggedBin, rate: BlockRate) -> Bool {
  (bin.id, bin.crew_id, bin.block_id, bin.filled_at)
      == (logged.id, logged.crew_id, logged.block_id, logged.filled_at)
    and bin.pay == rate.per_bin
    and bin.bonus == if logged.quality is :passed { rate.bonus } else { 0 }
}

// Each bin that was logged is here once, at its own block's rate.
spec fn are_priced(priced: [Bin], logged: [LoggedBin], rate_by_block: Map<Int, BlockRate>) -> Bool {
  priced.size == logged.size and every at, bin in logged {
    rate_by_block.get(bin.block_id) is some(rate) and is_priced(priced[at], bin, rate)
  }
}

fn price(bin: LoggedBin, rate: BlockRate) -> Bin {
  claim is_priced(result, bin, rate)

  Bin {
    id: bin.id,
    crew_id: bin.crew_id,
    block_id: bin.block_id,
    filled_at: bin.filled_at,
    pay: rate.per_bin,
    bonus: match bin.quality {
      :passed => rate.bonus
      :failed | :unchecked => 0
    },
  }
}
