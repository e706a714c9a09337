fn march(day: Int) -> Date { Date.of(2026, 3, day) else panic("March has that day") }

// The minimum is 3,000 an hour.
fn worked(day: Int, seconds: Size, bin_pay: Size) -> WorkedDay {
  total = max(bin_pay, (seconds * 5 + 5) / 6)
  pay = DayPay {
    day: march(day),
    seconds_worked: seconds,
    bin_pay,
    bonus: 0,
    top_up: total - bin_pay,
    total,
  }

  WorkedDay { picker_id: 1, pay, hourly_minimum: 3000 }
}

fn slip_for(before_period: [WorkedDay], in_period: [WorkedDay], slips: [Slip]) -> Slip? {
  History { picker_id: 1, name: "Ana", before_period, in_period, slips }.next_slip()
}

expect slip_for([], [], []) is none

test "each day's minimum is rounded up by itself" {
  expect slip_for([], [worked(14, 4, 100), worked(15, 4, 100)], [])?.guaranteed == 8
}

test "adjustments are oldest first, and leave out a day whose pay is the same" {
  first = slip_for([], [worked(2, 3600, 5000), worked(3, 3600, 1000)], []) else panic("she worked")
  second = slip_for([worked(1, 3600, 4000), worked(3, 3600, 2000), worked(4, 3600, 0)], [], [first])
    else panic("her pay has changed")
  expect second.adjustments.value.map(made => (made.day, made.amount))
    == [(march(1), 4000), (march(2), -5000), (march(4), 3000)]
  expect second.paid == 2000
}

type DayOfMonth = Int where 1 <= it <= 6
type Step = log(day: DayOfMonth, seconds: u16, bin_pay: u16) | remove(DayOfMonth) | close

test "over any run of corrections and closings, each peso is paid once" (steps: List<Step>) {
  var log = List<WorkedDay>(), slips = List<Slip>(), through = march(1)
  for step in steps {
    match step {
      :log(day, seconds, bin_pay) => {
        log.retain(each => each.pay.day != march(day))
        log.push(worked(day, seconds, bin_pay))
        log.sort_by(each => each.pay.day)
      }
      :remove(day) => log.retain(each => each.pay.day != march(day))
      :close => {
        before = log.filter(each => each.pay.day < through)
        during = log.filter(each => each.pay.day == through)
        if slip_for(before, during, slips) is some(slip) {
          expect slip.paid * 3600 >= 3000 * during.sum(each => each.pay.seconds_worked)
          slips.push(slip)
        }

        owed = slips.last()?.owed_after else 0
        expect owed >= 0
        expect slips.sum(slip => slip.paid) - owed == (before + during).sum(each => each.pay.total)
        through = through.plus_days(1) else panic("no run is that long")
      }
    }
  }
}
