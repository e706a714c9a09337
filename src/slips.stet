// Works out what a payroll pays one picker, from her daily sheets and her earlier slips.
import json { Json }
import sql { Row }
import time { Date }

const smallest_coin = 10

pub data DayPay {
  day: Date,
  seconds_worked: Size,
  bin_pay: Size,
  bonus: Size,
  top_up: Size,
  total: Size,
}

pub DayPay is Json

pub data Adjustment { day: Date, amount: Int }
pub Adjustment is Json

pub data Slip {
  picker_id: Int,
  name: Text,
  days: json.AsText<List<DayPay>>,
  earned: Int,
  guaranteed: Int,
  adjustments: json.AsText<List<Adjustment>>,
  owed_before: Int,
  paid: Int,
  owed_after: Int,  // This is negative if odd pesos are held over for her.
}

pub Slip is Json
pub Slip is Row

// A daily sheet as the log now has it.
pub data WorkedDay { picker_id: Int, pay: DayPay, hourly_minimum: Size }

// All that a picker's next slip depends on. Each list is oldest first.
pub data History {
  picker_id: Int,
  name: Text,
  before_period: List<WorkedDay>,
  in_period: List<WorkedDay>,
  slips: List<Slip>,
}

fn WorkedDay.guaranteed(self) -> Size {
  claim result == least_for(self)

  (@hourly_minimum * @pay.seconds_worked).ceil_div(3600)
}

// The minimum for that day's hours, rounded up to a peso.
spec fn least_for(worked: WorkedDay) -> Int {
  (worked.hourly_minimum * worked.pay.seconds_worked + 3599) / 3600
}

spec fn total_of(worked: [WorkedDay]) -> Int { worked.sum(each => each.pay.total) }

spec fn counted(slip: Slip) -> Int {
  slip.days.value.sum(pay => pay.total) + slip.adjustments.value.sum(made => made.amount)
}

spec fn total_on(day: Date, worked: [WorkedDay]) -> Int {
  worked.sum(each => if each.pay.day == day { each.pay.total } else { 0 })
}

spec fn paid_on(day: Date, days: [DayPay]) -> Int {
  days.sum(pay => if pay.day == day { pay.total } else { 0 })
}

spec fn adjusted_on(day: Date, adjustments: [Adjustment]) -> Int {
  adjustments.sum(made => if made.day == day { made.amount } else { 0 })
}

spec fn counted_on(day: Date, slip: Slip) -> Int {
  paid_on(day, slip.days.value) + adjusted_on(day, slip.adjustments.value)
}

spec fn change_on(day: Date, worked: [WorkedDay], slips: [Slip]) -> Int {
  total_on(day, worked) - slips.sum(slip => counted_on(day, slip))
}

// Each day whose pay isn't what the slips counted is listed with the difference, and no other is.
spec fn lists_changes(listed: [Adjustment], worked: [WorkedDay], slips: [Slip]) -> Bool {
  every made in listed {
    made.amount != 0 and made.amount == change_on(made.day, worked, slips)
  }
    and every day: Date {
      change_on(day, worked, slips) == 0 or any made in listed { made.day == day }
    }
}

spec fn amount_on(day: Date, amounts: Map<Date, Int>) -> Int { amounts.get(day) else 0 }

fn deduct(edit changes: Map<Date, Int>, slip: Slip) {
  claim changes.values().sum() == (old changes).values().sum() - counted(slip)
  claim every day: Date {
    amount_on(day, changes) == amount_on(day, old changes) - counted_on(day, slip)
  }

  days = slip.days.value
  for done, pay in days {
    invariant changes.values().sum()
      == (old changes).values().sum() - days[..done].sum(each => each.total)
    invariant every day: Date {
      amount_on(day, changes) == amount_on(day, old changes) - paid_on(day, days[..done])
    }

    changes.get_or_insert(pay.day, 0) -= pay.total
  }

  spec before = changes
  adjustments = slip.adjustments.value
  for done, made in adjustments {
    invariant changes.values().sum()
      == before.values().sum() - adjustments[..done].sum(each => each.amount)
    invariant every day: Date {
      amount_on(day, changes) == amount_on(day, before) - adjusted_on(day, adjustments[..done])
    }

    changes.get_or_insert(made.day, 0) -= made.amount
  }
}

// Returns how far each day's pay now is from what the slips counted for it.
fn changes_by_day(worked: [WorkedDay], slips: [Slip]) -> Map<Date, Int> {
  claim result.values().sum() == total_of(worked) - slips.sum(counted)
  claim every day: Date { amount_on(day, result) == change_on(day, worked, slips) }

  var changes = Map<Date, Int>()
  for done, each in worked {
    invariant changes.values().sum() == total_of(worked[..done])
    invariant every day: Date { amount_on(day, changes) == total_on(day, worked[..done]) }

    changes.get_or_insert(each.pay.day, 0) += each.pay.total
  }

  for done, slip in slips {
    invariant changes.values().sum() == total_of(worked) - slips[..done].sum(counted)
    invariant every day: Date {
      amount_on(day, changes) == change_on(day, worked, slips[..done])
    }

    deduct(edit changes, slip)
  }

  changes
}

fn adjustments_for(worked: [WorkedDay], slips: [Slip]) -> List<Adjustment> {
  claim lists_changes(result, worked, slips)
  claim result.sum(made => made.amount) == total_of(worked) - slips.sum(counted)

  changes_by_day(worked, slips)
    .entry_list()
    .map(change => Adjustment { day: change.key, amount: change.value })
    .filter(adjustment => adjustment.amount != 0)
    .sorted_by(adjustment => adjustment.day)
}

spec fn still_owed(slips: [Slip]) -> Int {
  if slips.last() is some(latest) { latest.owed_after } else { 0 }
}

// All that she's been paid, less what she still owes.
spec fn kept(slips: [Slip]) -> Int { slips.sum(slip => slip.paid) - still_owed(slips) }

spec fn due_on(slip: Slip) -> Int { counted(slip) - slip.owed_before }
spec fn paid_without_cash(slip: Slip) -> Int { max(due_on(slip), slip.guaranteed) }

// Returns none if she didn't work in the period, has no adjustment, and too little is outstanding
// to be paid, whoever owes it.
pub fn History.next_slip(self, is_cash: Bool) -> Slip? {
  // Each peso is paid once. The condition is true before her first slip, and each closing keeps it.
  spec slips_after = if result is some(slip) { @slips + [slip] } else { @slips }
  claim if kept(@slips) == @slips.sum(counted) {
    kept(slips_after) == slips_after.sum(counted)
      and kept(slips_after) == total_of(@before_period) + total_of(@in_period)
  }

  // She gets her minimum, however she's paid.
  claim if result is some(slip) {
    slip.guaranteed == @in_period.sum(least_for) and slip.paid >= slip.guaranteed >= 0
  }

  // Without cash, nothing above it is held back unless she owed it.
  claim if not is_cash and result is some(slip) {
    slip.owed_after >= 0 and (slip.owed_after == 0 or slip.paid == slip.guaranteed)
  }

  // Cash is paid in whole coins, and is only rounded up if one fewer wouldn't reach her minimum.
  claim if is_cash and result is some(slip) {
    slip.paid % 10 == 0
      and -10 < slip.paid - paid_without_cash(slip) < 10
      and (slip.paid <= paid_without_cash(slip) or slip.paid - 10 < slip.guaranteed)
  }

  // With a slip or without one, all she's been paid is never 10 pesos short of all she's earned.
  claim if kept(@slips) == @slips.sum(counted) {
    total_of(@before_period) + total_of(@in_period) - slips_after.sum(slip => slip.paid) < 10
  }

  spec is_worth_a_slip = if is_cash {
    still_owed(@slips) <= -10 or still_owed(@slips) >= 10
  } else {
    still_owed(@slips) != 0
  }

  claim if result is some(slip) {
    slip.picker_id == @picker_id
      and slip.days.value == @in_period.map(worked => worked.pay)
      and slip.earned == total_of(@in_period)
      and slip.owed_before == still_owed(@slips)
      and slip.owed_after == slip.paid - due_on(slip)
      and lists_changes(slip.adjustments.value, @before_period, @slips)
      and (slip.days.value.size > 0 or slip.adjustments.value.size > 0 or is_worth_a_slip)
  } else {
    @in_period.is_empty() and lists_changes([], @before_period, @slips) and not is_worth_a_slip
  }

  unit = if is_cash { smallest_coin } else { 1 }
  adjustments = adjustments_for(@before_period, @slips)
  owed_before = @slips.last()?.owed_after else 0
  if @in_period.is_empty() and adjustments.is_empty() and owed_before.abs() < unit { return none }

  earned = @in_period.sum(worked => worked.pay.total)
  guaranteed = @in_period.sum(worked => worked.guaranteed())
  due = earned + adjustments.sum(adjustment => adjustment.amount) - owed_before

  // Odd pesos are held over, unless that would leave her short of her minimum.
  paid = max(due.round_down(unit), guaranteed.round_up(unit))
  Slip {
    picker_id: @picker_id,
    name: @name,
    days: json.AsText(@in_period.map(worked => worked.pay)),
    earned,
    guaranteed,
    adjustments: json.AsText(adjustments),
    owed_before,
    paid,
    owed_after: paid - due,
  }
}
