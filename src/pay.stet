// Pay sheets: a picker sees their own, and a manager sees everyone's.
import format
import json { Json }
import sql { Row }
import time { Date }
import server/db { Tx }
import server/http { SignedIn }
import server/verbs { Verbs }
import ./access { Caller, Manager, PayReader, Role }
import ./accounts { Named }
import ./calendar { OnDay, Period }
import ./pricing { Payday }
import ./shares { Share }
import ./sheets { Line, Sheet }

pub fn add_routes(edit router: http.Router<Caller>) {
  router.with(pricing.route_limits, group => {
    group.query("GET /my-pay", show_own_pay)
    group.query("GET /pickers/:id/pay", show_pickers_pay)
    group.query("GET /pay-sheets", show_day)
  })
}

data BlockLine is Json { block_id: Int, seconds_worked: Int, bin_pay: Int, bonus: Int, top_up: Int }

data SheetView is Json {
  seconds_worked: Int,
  hourly_minimum: Int,
  bin_pay: Int,
  bonus: Int,
  top_up: Int,
  total: Int,
  is_provisional: Bool,
  blocks: List<BlockLine>,
}

// The specs here take each reply apart, so a new field won't compile until they say what's in it.
spec fn shows_line(shown: BlockLine, line: Line) -> Bool {
  BlockLine { block_id, seconds_worked, bin_pay, bonus, top_up } = shown
  (block_id, seconds_worked) == (line.work.block_id, line.work.seconds)
    and (bin_pay, bonus, top_up) == (line.work.bin_pay, line.work.bonus, line.top_up)
}

spec fn shows(shown: SheetView, sheet: Sheet, minimum: Int) -> Bool {
  SheetView {
    seconds_worked,
    hourly_minimum,
    bin_pay,
    bonus,
    top_up,
    total,
    is_provisional,
    blocks,
  } = shown

  (seconds_worked, hourly_minimum) == (sheet.seconds, minimum)
    and (bin_pay, bonus, top_up, total) == (sheet.bin_pay, sheet.bonus, sheet.top_up, sheet.total)
    and is_provisional == sheet.lines.any(line => line.work.is_provisional)
    and blocks.size == sheet.lines.size
    and every at, line in sheet.lines { shows_line(blocks[at], line) }
}

fn view(sheet: Sheet, hourly_minimum: Int) -> SheetView {
  claim shows(result, sheet, hourly_minimum)

  SheetView {
    seconds_worked: sheet.seconds,
    hourly_minimum,
    bin_pay: sheet.bin_pay,
    bonus: sheet.bonus,
    top_up: sheet.top_up,
    total: sheet.total,
    is_provisional: sheet.lines.any(line => line.work.is_provisional),
    blocks: sheet.lines.map(line => BlockLine {
      block_id: line.work.block_id,
      seconds_worked: line.work.seconds,
      bin_pay: line.work.bin_pay,
      bonus: line.work.bonus,
      top_up: line.top_up,
    }),
  }
}

data PickersDay is Json { day: Date, sheet: format.Flat<SheetView>, shares: List<Share> }
data PickersPay is Json { picker_id: Int, total: Int, days: List<PickersDay> }

spec fn shows_own_sheet(shown: PickersDay, picker_id: Int, payday: Payday) -> Bool {
  PickersDay { day, sheet, shares: listed } = shown
  day == payday.day and any own in payday.sheets {
    own.picker_id == picker_id
      and shows(sheet.value, own, payday.hourly_minimum)
      and listed == own.shares
  }
}

fn own_day(picker_id: Int, payday: Payday) -> PickersDay {
  claim shows_own_sheet(result, picker_id, payday)

  own = payday.sheets.first_where(sheet => sheet.picker_id == picker_id)
    else panic("whoever has a stint has a sheet")
  PickersDay {
    day: payday.day,
    sheet: format.Flat(view(own, payday.hourly_minimum)),
    shares: own.shares,
  }
}

// The reply has this picker's sheet for each of the days, their total, and nothing else.
spec fn is_pay_of(reply: PickersPay, owner_id: Int, paydays: [Payday]) -> Bool {
  PickersPay { picker_id, total, days } = reply
  picker_id == owner_id
    and total == days.sum(day => day.sheet.value.total)
    and days.size == paydays.size
    and every at, payday in paydays { shows_own_sheet(days[at], owner_id, payday) }
}

fn show_own_pay(caller: SignedIn<Caller>, edit tx: Tx, period: Period) -> PickersPay {
  claim if succeeds { is_pay_of(result, caller.id.account_id, pricing.paydays()) }

  claim fails == (caller.role != Int(Role.picker) or pay_over failed _)

  pay_over(edit tx, access.own_pay(caller), period)
}

fn show_pickers_pay(manager: Manager, edit tx: Tx, id: Int, period: Period) -> PickersPay {
  claim if succeeds { is_pay_of(result, id, pricing.paydays()) }

  pay_over(edit tx, access.pay_of(manager, edit tx, id), period)
}

fn pay_over(edit tx: Tx, reader: PayReader, period: Period) -> PickersPay {
  claim if succeeds { is_pay_of(result, reader.picker_id, pricing.paydays()) }
  claim if succeeds { pricing.has_worked_out(period) }

  // No refusal can come of what's on a sheet.
  claim fails == (pricing.days_worked failed _ or pricing.work_out failed _)

  var days = List<PickersDay>()
  pricing.for_each_payday(edit tx, reader.crews_log(), period, Clock.now(), payday => {
    days.push(own_day(reader.picker_id, payday))
  })

  // From these steps, the prover finds what that loop keeps true.
  prove days.size == pricing.paydays().size
  prove every at, payday in pricing.paydays() {
    shows_own_sheet(days[at], reader.picker_id, payday)
  }

  PickersPay { picker_id: reader.picker_id, total: days.sum(day => day.sheet.value.total), days }
}

data NamedSheet is Json { picker_id: Int, name: Text, sheet: format.Flat<SheetView> }
data DaysPay is Json { day: Date, total: Int, sheets: List<NamedSheet> }

spec fn shows_everyone(reply: DaysPay, found: Payday?) -> Bool {
  payday = found else return reply.total == 0 and reply.sheets.is_empty()
  reply.total == payday.sheets.sum(sheet => sheet.total)
    and reply.sheets.size == payday.sheets.size
    and every at, sheet in payday.sheets {
      reply.sheets[at].picker_id == sheet.picker_id
        and shows(reply.sheets[at].sheet.value, sheet, payday.hourly_minimum)
    }
}

fn show_day(manager: Manager, edit tx: Tx, on: OnDay) -> DaysPay {
  claim before pricing.work_out(_, log, _) { log.day == on.day }
  claim if succeeds {
    last pricing.work_out returned found and shows_everyone(result, found)
  }

  payday = pricing.work_out(edit tx, access.whole_log(manager).on(on.day), Clock.now())
    else return DaysPay { day: on.day, total: 0, sheets: [] }

  ids = payday.sheets.map(sheet => sheet.picker_id)
  named = tx.all<Named>("select id, name from {access.accounts(manager)} where id = any({ids})")
  names = Map.of(named, picker => (picker.id, picker.name))
  DaysPay {
    day: on.day,
    total: payday.sheets.sum(sheet => sheet.total),
    sheets: payday.sheets.map(sheet => NamedSheet {
      picker_id: sheet.picker_id,
      name: names.get(sheet.picker_id) else panic("a stint's picker has an account"),
      sheet: format.Flat(view(sheet, payday.hourly_minimum)),
    }),
  }
}
