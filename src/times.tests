// Days and times for the tests. A scene begins on the morning of 1 March 2027, so these are past.
import time { Date }

pub fn moment(text: Str) -> Moment { time.parse(text) else panic("that's a time") }
pub fn date(text: Str) -> Date { Date.parse(text) else panic("that's a date") }

// Returns a time in Chile on a day of February 2027.
pub fn at(clock: Str, day: Int = 22) -> Text { "2027-02-{day.zero_pad(2)}T{clock}:00-03:00" }

pub fn on_the_hour(hour: Int) -> Text { at("{hour.zero_pad(2)}:00") }

// Payrolls are tested in March 2026, where whole weeks are over.
pub fn march(day: Int) -> Text { "2026-03-{day.zero_pad(2)}" }
pub fn in_march(clock: Str, day: Int = 16) -> Text { "{march(day)}T{clock}:00-03:00" }
