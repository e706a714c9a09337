// Works out what a payroll pays one picker, from her daily sheets and her earlier slips.
import json { Json }
import sql { Row }
import time { Date }

pub data DayPay {
  day: Date,
  seconds_worked: Size,
  bin_pay: Size,
  bonus: Size,
  top_up: Size,
  total: Size,
}

pub DayPay is Json

pub data Adjustment { day: Date, amount: Int }
pub Adjustment is Json

pub data Slip {
  picker_id: Int,
  name: Text,
  days: json.AsText<List<DayPay>>,
  earned: Int,
  guaranteed: Int,
  adjustments: json.AsText<List<Adjustment>>,
  owed_before: Int,
  paid: Int,
  owed_after: Int,
}

pub Slip is Json
pub Slip is Row

// A daily sheet as the log now has it.
pub data WorkedDay { picker_id: Int, pay: DayPay, hourly_minimum: Size }

// All that a picker's next slip depends on. Each list is oldest first.
pub data History {
  picker_id: Int,
  name: Text,
  before_period: List<WorkedDay>,
  in_period: List<WorkedDay>,
  slips: List<Slip>,
}

fn WorkedDay.guaranteed(self) -> Size { (@hourly_minimum * @pay.seconds_worked).ceil_div(3600) }

// Returns how far each of these days' pay now is from what the slips counted for it.
fn adjustments_for(worked: [WorkedDay], slips: [Slip]) -> List<Adjustment> {
  var changes = Map<Date, Int>()
  for each in worked { changes.get_or_insert(each.pay.day, 0) += each.pay.total }
  for slip in slips {
    for pay in slip.days.value { changes.get_or_insert(pay.day, 0) -= pay.total }
    for made in slip.adjustments.value { changes.get_or_insert(made.day, 0) -= made.amount }
  }

  changes.entry_list()
    .map(change => Adjustment { day: change.key, amount: change.value })
    .filter(adjustment => adjustment.amount != 0)
    .sorted_by(adjustment => adjustment.day)
}

// Returns none if she didn't work in the period, has no adjustment and owes nothing.
pub fn History.next_slip(self) -> Slip? {
  adjustments = adjustments_for(@before_period, @slips)
  owed_before = @slips.last()?.owed_after else 0
  if @in_period.is_empty() and adjustments.is_empty() and owed_before == 0 { return none }

  earned = @in_period.sum(worked => worked.pay.total)
  guaranteed = @in_period.sum(worked => worked.guaranteed())
  due = earned + adjustments.sum(adjustment => adjustment.amount) - owed_before
  paid = max(due, guaranteed)
  Slip {
    picker_id: @picker_id,
    name: @name,
    days: json.AsText(@in_period.map(worked => worked.pay)),
    earned,
    guaranteed,
    adjustments: json.AsText(adjustments),
    owed_before,
    paid,
    owed_after: paid - due,
  }
}
