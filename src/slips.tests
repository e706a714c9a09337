import ./times { date, march }

// The minimum is 3,000 an hour.
fn worked(day: Int, seconds: Size, bin_pay: Size) -> WorkedDay {
  total = max(bin_pay, (seconds * 5 + 5) / 6)
  pay = DayPay {
    day: date(march(day)),
    seconds_worked: seconds,
    bin_pay,
    bonus: 0,
    top_up: total - bin_pay,
    total,
  }

  WorkedDay { picker_id: 1, pay, hourly_minimum: 3000 }
}

fn slip_for(
  before_period: [WorkedDay],
  in_period: [WorkedDay],
  slips: [Slip],
  is_cash: Bool = false,
) -> Slip? {
  History { picker_id: 1, name: "Ana", before_period, in_period, slips }.next_slip(is_cash)
}

expect slip_for([], [], []) is none

test "each day's minimum is rounded up by itself" {
  expect slip_for([], [worked(14, 4, 100), worked(15, 4, 100)], [])?.guaranteed == 8
}

test "adjustments are oldest first, and leave out a day whose pay is the same" {
  first = slip_for([], [worked(2, 3600, 5000), worked(3, 3600, 1000)], []) else panic("she worked")
  second = slip_for([worked(1, 3600, 4000), worked(3, 3600, 2000), worked(4, 3600, 0)], [], [first])
    else panic("her pay has changed")
  expect second.adjustments.value.map(made => (made.day, made.amount))
    == [(date(march(1)), 4000), (date(march(2)), -5000), (date(march(4)), 3000)]
  expect second.paid == 2000
}

test "cash is rounded down, unless that would be less than the minimum" {
  // The minimum for these 14,404 seconds is 12,004.
  for (bin_pay, paid, owed_after) in [
    (0, 12_010, 6),
    (12_009, 12_010, 1),
    (12_010, 12_010, 0),
    (12_019, 12_010, -9),
    (12_020, 12_020, 0),
  ] {
    slip = slip_for([], [worked(16, 14_404, bin_pay)], [], is_cash: true) else panic("she worked")
    expect (slip.guaranteed, slip.paid, slip.owed_after) == (12_004, paid, owed_after)
  }
}

test "small change alone makes no cash slip, whoever owes it" {
  for (bin_pay, paid, owed_after) in [(0, 0, 9), (12_019, 9, 0)] {
    days = [worked(16, 14_401, bin_pay)]
    first = slip_for([], days, [], is_cash: true) else panic("she worked")
    expect slip_for(days, [], [first], is_cash: true) is none

    exact = slip_for(days, [], [first]) else panic("9 pesos are outstanding")
    expect (exact.paid, exact.owed_after) == (paid, owed_after)
  }
}

test "cash advances add up while she stays on the minimum, and come back once she earns more" {
  days = [worked(1, 3601, 0), worked(2, 3601, 0), worked(3, 3601, 5000)]
  var slips = List<Slip>()
  for done, day in days {
    slips.push(slip_for(days[..done], [day], slips, is_cash: true) else panic("she worked"))
  }

  expect slips.map(slip => (slip.paid, slip.owed_after)) == [(3010, 9), (3010, 18), (4980, -2)]
}

type DayOfMonth = Int where 1 <= it <= 6

type Step =
  | log(day: DayOfMonth, seconds: u16, bin_pay: u16)
  | remove(DayOfMonth)
  | close(is_cash: Bool)

test "over any run of corrections and closings, each peso is paid once" (steps: List<Step>) {
  var log = List<WorkedDay>(), slips = List<Slip>(), through = date(march(1))
  for step in steps {
    match step {
      :log(day, seconds, bin_pay) => {
        log.retain(each => each.pay.day != date(march(day)))
        log.push(worked(day, seconds, bin_pay))
        log.sort_by(each => each.pay.day)
      }
      :remove(day) => log.retain(each => each.pay.day != date(march(day)))
      :close(is_cash) => {
        before = log.filter(each => each.pay.day < through)
        during = log.filter(each => each.pay.day == through)
        if slip_for(before, during, slips, is_cash) is some(slip) {
          if is_cash { expect slip.paid % 10 == 0 }
          expect slip.paid * 3600 >= 3000 * during.sum(each => each.pay.seconds_worked)
          slips.push(slip)
        }

        owed = slips.last()?.owed_after else 0
        expect if is_cash { owed > -10 } else { owed >= 0 }
        expect slips.sum(slip => slip.paid) - owed == (before + during).sum(each => each.pay.total)
        through = through.plus_days(1) else panic("no run is that long")
      }
    }
  }
}
