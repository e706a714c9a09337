// Pay sheets: a picker sees their own, and a manager sees everyone's.
import format
import json { Json }
import sql { Row }
import time { Date }
import server/db { Tx }
import server/http { SignedIn }
import server/verbs { Verbs }
import ./access { Manager, PayReader }
import ./calendar { OnDay, Period }
import ./payroll { Payday }
import ./shares { Share }
import ./sheets { Sheet }

pub fn add_routes(edit router: http.Router<Text>) {
  router.with(payroll.route_limits, group => {
    group.query("GET /my-pay", show_own_pay)
    group.query("GET /pickers/:id/pay", show_pickers_pay)
    group.query("GET /pay-sheets", show_day)
  })
}

data BlockLine is Json { block_id: Int, seconds_worked: Int, bin_pay: Int, bonus: Int, top_up: Int }

data SheetView is Json {
  seconds_worked: Int,
  hourly_minimum: Int,
  bin_pay: Int,
  bonus: Int,
  top_up: Int,
  total: Int,
  is_provisional: Bool,
  blocks: List<BlockLine>,
}

fn view(sheet: Sheet, hourly_minimum: Int) -> SheetView {
  SheetView {
    seconds_worked: sheet.seconds,
    hourly_minimum,
    bin_pay: sheet.bin_pay,
    bonus: sheet.bonus,
    top_up: sheet.top_up,
    total: sheet.total,
    is_provisional: sheet.lines.any(line => line.work.is_provisional),
    blocks: sheet.lines.map(line => BlockLine {
      block_id: line.work.block_id,
      seconds_worked: line.work.seconds,
      bin_pay: line.work.bin_pay,
      bonus: line.work.bonus,
      top_up: line.top_up,
    }),
  }
}

data PickersDay is Json { day: Date, sheet: format.Flat<SheetView>, shares: List<Share> }
data PickersPay is Json { picker_id: Int, total: Int, days: List<PickersDay> }

fn show_own_pay(caller: SignedIn<Text>, edit tx: Tx, period: Period) -> PickersPay {
  pay_over(edit tx, access.own_pay(caller), period)
}

fn show_pickers_pay(manager: Manager, edit tx: Tx, id: Int, period: Period) -> PickersPay {
  pay_over(edit tx, access.pay_of(manager, edit tx, id), period)
}

fn pay_over(edit tx: Tx, reader: PayReader, period: Period) -> PickersPay {
  now = Clock.now()
  var days = List<PickersDay>()
  for day in payroll.days_worked(edit tx, reader.stints(), period) {
    payday =
      payroll.work_out(edit tx, reader.crews_log(day), now) else panic("they worked that day")
    own = payday.sheets.first_where(sheet => sheet.picker_id == reader.picker_id)
      else panic("whoever has a stint has a sheet")
    days.push(PickersDay {
      day,
      sheet: format.Flat(view(own, payday.hourly_minimum)),
      shares: own.shares,
    })
  }

  PickersPay { picker_id: reader.picker_id, total: days.sum(day => day.sheet.value.total), days }
}

data NamedSheet is Json { picker_id: Int, name: Text, sheet: format.Flat<SheetView> }
data DaysPay is Json { day: Date, total: Int, sheets: List<NamedSheet> }
data Named is Row { id: Int, name: Text }

fn show_day(manager: Manager, edit tx: Tx, on: OnDay) -> DaysPay {
  payday = payroll.work_out(edit tx, access.whole_log(manager, on.day), Clock.now())
    else return DaysPay { day: on.day, total: 0, sheets: [] }

  ids = payday.sheets.map(sheet => sheet.picker_id)
  named = tx.all<Named>("select id, name from {access.accounts(manager)} where id = any({ids})")
  names = Map.of(named, picker => (picker.id, picker.name))
  DaysPay {
    day: on.day,
    total: payday.sheets.sum(sheet => sheet.total),
    sheets: payday.sheets.map(sheet => NamedSheet {
      picker_id: sheet.picker_id,
      name: names.get(sheet.picker_id) else panic("a stint's picker has an account"),
      sheet: format.Flat(view(sheet, payday.hourly_minimum)),
    }),
  }
}
