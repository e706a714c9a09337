// Payrolls: the manager looks at what a period would pay, and closes it. Pickers read their slips.
import error
import format
import json { Json }
import sql { Row }
import time { Date }
import server/db { Page, Tx }
import server/http { Created, SignedIn }
import server/owned
import server/row
import server/verbs { Verbs }
import ./access { Caller, Manager }
import ./accounts { Named }
import ./attendance { Stint }
import ./calendar
import ./pricing { Payday }
import ./sheets { Sheet }
import ./slips { DayPay, History, Slip, WorkedDay }
import ./waiting

pub fn add_routes(edit router: http.Router<Caller>) {
  router.read("GET /payrolls", list_payrolls)
  router.read("GET /my-payslips", list_own_slips)
  router.with(pricing.route_limits, group => {
    group.query("GET /payroll-preview", preview)
    group.query("GET /payrolls/:id", show_payroll)

    // A season's reply is too large to be kept for a retry, so it's read from what was saved.
    group.change_then("POST /payrolls", close, reply_to_closing)
  })
}

spec fn shows(worked: WorkedDay, sheet: Sheet, payday: Payday) -> Bool {
  DayPay { day, seconds_worked, bin_pay, bonus, top_up, total } = worked.pay
  (day, worked.hourly_minimum) == (payday.day, payday.hourly_minimum)
    and (worked.picker_id, seconds_worked) == (sheet.picker_id, sheet.seconds)
    and (bin_pay, bonus, top_up, total) == (sheet.bin_pay, sheet.bonus, sheet.top_up, sheet.total)
}

fn worked_on(payday: Payday) -> List<WorkedDay> {
  claim result.size == payday.sheets.size
  claim every at, sheet in payday.sheets { shows(result[at], sheet, payday) }

  payday.sheets.map(sheet => WorkedDay {
    picker_id: sheet.picker_id,
    pay: DayPay {
      day: payday.day,
      seconds_worked: sheet.seconds,
      bin_pay: sheet.bin_pay,
      bonus: sheet.bonus,
      top_up: sheet.top_up,
      total: sheet.total,
    },
    hourly_minimum: payday.hourly_minimum,
  })
}

// Returns every sheet from the beginning, oldest first, since any day's pay may have changed.
fn worked_through(manager: Manager, edit tx: Tx, through: Date) -> List<WorkedDay> {
  claim if succeeds { pricing.has_worked_out(calendar.up_to(through)) }
  claim if succeeds { result == pricing.paydays().flat_map(worked_on) }

  var worked = List<WorkedDay>()
  log = access.whole_log(manager)
  pricing.for_each_payday(edit tx, log, calendar.up_to(through), Clock.now(), payday => {
    worked += worked_on(payday)
  })

  worked
}

// The days after `after`, or from the beginning, up to and including `through`.
data PayPeriod { after: Date?, through: Date }

fn next_period(edit tx: Tx, through: Date) -> PayPeriod {
  if through < calendar.first_day or not calendar.is_over(through, Clock.now()) {
    fail error.with_field(error.bad_request("must be a day that's over"), "through")
  }

  after = access.closed_through(edit tx)
  if after is some(closed) and through <= closed {
    fail error.conflict("an earlier payroll has closed that day", code: "already_closed")
  }

  PayPeriod { after, through }
}

spec fn divides(history: History, own: [WorkedDay], period: PayPeriod) -> Bool {
  closed = period.after else return history.before_period.is_empty() and history.in_period == own
  history.before_period == own.filter(each => each.pay.day <= closed)
    and history.in_period == own.filter(each => each.pay.day > closed)
}

fn history_of(picker: Named, own: [WorkedDay], earlier: [Slip], period: PayPeriod) -> History {
  claim result.picker_id == picker.id and result.slips == earlier and divides(result, own, period)

  var history = History {
    picker_id: picker.id,
    name: picker.name,
    before_period: [],
    in_period: own,
    slips: earlier,
  }

  if period.after is some(closed) {
    history.before_period = own.filter(each => each.pay.day <= closed)
    history.in_period = own.filter(each => each.pay.day > closed)
  }

  history
}

spec fn slips_made() -> [Slip] {
  History.next_slip.calls.flat_map(call => if call.result is some(some(slip)) {
    [slip]
  } else {
    []
  })
}

fn slips_for(manager: Manager, edit tx: Tx, period: PayPeriod, is_cash: Bool) -> List<Slip> {
  // A slip comes from all of that picker's sheets, each on its own side of the period's start.
  claim before History.next_slip(given, _) {
    last worked_through(_, _, asked) returned worked
      and asked == period.through
      and divides(given, worked.filter(each => each.picker_id == given.picker_id), period)
      and last Tx.all<Slip> returned earlier
      and given.slips == earlier
  }

  claim before History.next_slip(_, in_cash) { in_cash == is_cash }
  claim if succeeds { result == slips_made() }

  by_picker = worked_through(manager, edit tx, period.through).group_by(each => each.picker_id)
  pickers = tx.all<Named>(
    "select id, name from {access.accounts(manager)} where role = 'picker' order by id"
  )
  var found = List<Slip>()
  for picker in pickers {
    invariant found == slips_made()

    own = by_picker.get(picker.id) else []
    earlier = tx.all<Slip>(
      "select * from {access.payslips(manager)} where picker_id = {picker.id} order by payroll_id"
    )
    if history_of(picker, own, earlier, period).next_slip(is_cash) is some(slip) {
      found.push(slip)
    }
  }

  found
}

data StintInCrew is Row { stint: Stint, crew_id: Int }

fn open_stints(manager: Manager, edit tx: Tx, through: Date) -> List<Stint> {
  found = tx.all<StintInCrew>("""
    select * from {access.all_stints(manager)} where day <= {through} and ended_at is null
    order by id
    """)
  found.map(each => Stint { ..each.stint, crew_id: some(some(each.crew_id)) })
}

// A Bool in a query would also accept "yes", "on" and "1".
type TrueOrFalse = Text where it == "true" or it == "false", "must be true or false"

data PreviewQuery is http.Query { through: Date, cash: TrueOrFalse = "false" }
data Preview is Json { through: Date, total: Int, slips: List<Slip>, open_stints: List<Stint> }

fn preview(manager: Manager, edit tx: Tx, asked: PreviewQuery) -> Preview {
  due = slips_for(
    manager,
    edit tx,
    next_period(edit tx, asked.through),
    is_cash: asked.cash == "true",
  )
  Preview {
    through: asked.through,
    total: due.sum(slip => slip.paid),
    slips: due,
    open_stints: open_stints(manager, edit tx, asked.through),
  }
}

data Closing is Json { through: Date, expected_total: Int? = none, cash: Bool? = none }
data SavedSlip is Row { payroll_id: Int, slip: Slip }

// Returns the new payroll's id.
fn close(manager: Manager, edit tx: Tx, new: Closing) -> http.Noted<db.NoNote, Int> {
  claim before slips_for(_, _, _, is_cash) { is_cash == (new.cash is some(true)) }

  period = next_period(edit tx, new.through)
  waited = waiting.pause_writes(manager, edit tx)
  if not open_stints(manager, edit tx, new.through).is_empty() {
    fail error.conflict("some stints have no end. The preview lists them.", code: "open_stints")
  }

  due = slips_for(manager, edit tx, period, is_cash: new.cash else false)
  total = due.sum(slip => slip.paid)
  if new.expected_total is some(expected) and expected != total {
    fail error.conflict("the total isn't the one that was expected", code: "total_changed")
  }

  closed_at = Moment.from_seconds(Clock.now().seconds())
  payroll_id = row.required(tx.execute_one<Int>("""
    insert into {access.editable_payrolls(manager, waited)} (through, closed_at, total, slip_count)
    values ({new.through}, {closed_at}, {total}, {due.size}) returning id
    """))
  saved = due.map(slip => SavedSlip { payroll_id, slip })
  _ = tx.insert_all(access.editable_payslips(manager, waited), saved)
  http.Noted { note: (), reply: payroll_id }
}

data Summary is Json, Row { id: Int, through: Date, closed_at: Moment, total: Int }
data Payroll is Json { summary: format.Flat<Summary>, slips: List<Slip> }

fn show_payroll(manager: Manager, edit tx: Tx, id: Int) -> Payroll {
  Payroll {
    summary: format.Flat(error.found(tx.find<Summary>(access.payrolls(manager), id))),
    slips: tx.all<Slip>(
      "select * from {access.payslips(manager)} where payroll_id = {id} order by picker_id"
    ),
  }
}

fn reply_to_closing(manager: Manager, edit tx: Tx, id: Int) -> Created<Payroll>? {
  Created(show_payroll(manager, edit tx, id))
}

fn list_payrolls(manager: Manager, paging: owned.Wanted<500>) -> Page<Summary> {
  db.page<Summary>(access.payrolls(manager), "id", paging.page())
}

data DatedSlip is Row { payroll_id: Int, through: Date, slip: Slip }
data OwnSlip is Json { payroll_id: Int, through: Date, slip: format.Flat<Slip> }

fn list_own_slips(caller: SignedIn<Caller>, paging: owned.Wanted<500>) -> Page<OwnSlip> {
  own = access.own_pay(caller).payslips()
  dated: sql.Rows<DatedSlip> =
    "select payslip.*, through from {own} join {access.payroll_days()} closed using (payroll_id)"
  page = db.page<DatedSlip>(dated, "payroll_id", paging.page())
  Page {
    items: page.items.map(each => OwnSlip {
      payroll_id: each.payroll_id,
      through: each.through,
      slip: format.Flat(each.slip),
    }),
    next: page.next,
  }
}
