// The vineyard's days, which run from midnight to midnight in mainland Chile. Its clocks go back
// during harvest, so a day may have 25 hours.
import error
import time { Date }
import tzdata
import zone
import server/http

const chile: zone.Zone = tzdata.load("America/Santiago") else panic("tzdata has Santiago")

// Reads `?day=2027-03-01`.
pub data OnDay is http.Query { day: Date }

// Reads `?from=2027-03-01&to=2027-03-07`, which includes both days.
pub data Period is http.Query { from: Date, to: Date }

// A Date can be in the year 0, which Postgres doesn't have.
pub const first_day = Date { year: 1, month: 1, day: 1 }

pub fn up_to(day: Date) -> Period { Period { from: first_day, to: day } }

// Returns the day on which work that starts at this time is done.
pub fn day_starting(at: Moment) -> Date { chile.to_local(at).date }

// Returns the day on which work that ends at this time was done. Midnight ends the day before it.
pub fn day_ending(at: Moment) -> Date { day_starting(at - 1s) }

pub fn is_over(day: Date, now: Moment) -> Bool { day < day_starting(now) }

pub fn end_of(day: Date) -> Moment {
  chile.start_of_day(day.plus_days(1) else panic("no work is logged on the calendar's last day"))
}

// Returns the time to log, in whole seconds: the one that a foreman gave in `field`, or else the
// entry's arrival. That may be well before now, if it has waited for a closing.
pub fn time_to_log(field: Str, given: Moment?, arrived_at: Moment) -> Moment {
  at = given else arrived_at
  if at > arrived_at {
    fail error.with_field(error.bad_request("is in the future"), field)
  }

  if at < Moment.epoch() {
    fail error.with_field(error.bad_request("is before 1970"), field)
  }

  Moment.from_seconds(at.seconds())
}
