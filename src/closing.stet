// Payrolls: the manager looks at what a period would pay, and closes it.
import error
import json { Json }
import sql { Row }
import time { Date }
import server/db { Tx }
import server/http
import server/verbs { Verbs }
import ./access { Manager }
import ./calendar
import ./payroll
import ./sheets { Sheet }
import ./slips { DayPay, History, Slip, WorkedDay }

pub fn add_routes(edit router: http.Router<Text>) {
  router.with(payroll.route_limits, group => { group.query("GET /payroll-preview", preview) })
}

fn day_pay(day: Date, sheet: Sheet) -> DayPay {
  DayPay {
    day,
    seconds_worked: sheet.seconds,
    bin_pay: sheet.bin_pay,
    bonus: sheet.bonus,
    top_up: sheet.top_up,
    total: sheet.total,
  }
}

// Returns every sheet from the beginning, oldest first, since any day's pay may have changed.
fn worked_through(manager: Manager, edit tx: Tx, through: Date) -> List<WorkedDay> {
  now = Clock.now()
  var worked = List<WorkedDay>()
  for day in payroll.days_worked(edit tx, access.all_stints(manager), calendar.up_to(through)) {
    payday = payroll.work_out(edit tx, access.whole_log(manager, day), now)
      else panic("someone worked that day")
    worked += payday.sheets.map(sheet => WorkedDay {
      picker_id: sheet.picker_id,
      pay: day_pay(day, sheet),
      hourly_minimum: payday.hourly_minimum,
    })
  }

  worked
}

// The days after `after`, or from the beginning, up to and including `through`.
data PayPeriod { after: Date?, through: Date }

fn PayPeriod.starts_after(self, day: Date) -> Bool { @after is some(closed) and day <= closed }

fn next_period(through: Date) -> PayPeriod {
  if through < calendar.first_day or not calendar.is_over(through, Clock.now()) {
    fail error.with_field(error.bad_request("must be a day that's over"), "through")
  }

  PayPeriod { after: none, through }
}

data Picker is Row { id: Int, name: Text }

fn slips_for(manager: Manager, edit tx: Tx, period: PayPeriod) -> List<Slip> {
  by_picker = worked_through(manager, edit tx, period.through).group_by(each => each.picker_id)
  pickers = tx.all<Picker>(
    "select id, name from {access.accounts(manager)} where role = 'picker' order by id"
  )
  var found = List<Slip>()
  for picker in pickers {
    own = by_picker.get(picker.id) else []
    history = History {
      picker_id: picker.id,
      name: picker.name,
      before_period: own.filter(each => period.starts_after(each.pay.day)),
      in_period: own.filter(each => not period.starts_after(each.pay.day)),
      slips: [],
    }

    if history.next_slip() is some(slip) { found.push(slip) }
  }

  found
}

data OpenStint {
  id: Int,
  picker_id: Int,
  crew_id: Int,
  block_id: Int,
  day: Date,
  started_at: Moment,
  ended_at: Moment?,
}

OpenStint is Json { writes_null = true }
OpenStint is Row

fn open_stints(manager: Manager, edit tx: Tx, through: Date) -> List<OpenStint> {
  tx.all<OpenStint>("""
    select * from {access.all_stints(manager)} where day <= {through} and ended_at is null
    order by id
    """)
}

data Through is http.Query { through: Date }
data Preview is Json { through: Date, total: Int, slips: List<Slip>, open_stints: List<OpenStint> }

fn preview(manager: Manager, edit tx: Tx, asked: Through) -> Preview {
  due = slips_for(manager, edit tx, next_period(asked.through))
  Preview {
    through: asked.through,
    total: due.sum(slip => slip.paid),
    slips: due,
    open_stints: open_stints(manager, edit tx, asked.through),
  }
}
