import ./times { date, moment }

test "a day ends at midnight in Chile, and not in UTC" {
  midnight = moment("2027-03-02T00:00:00-03:00")
  expect end_of(date("2027-03-01")) == midnight
  expect day_starting(midnight - 1s) == date("2027-03-01")
  expect day_ending(midnight) == date("2027-03-01")
  expect day_starting(midnight) == date("2027-03-02")
  expect day_ending(midnight + 1s) == date("2027-03-02")
}

test "a day has 25 hours when the clocks go back, and 23 when they go forward" {
  expect end_of(date("2027-04-03")) - end_of(date("2027-04-02")) == 25h
  expect day_starting(moment("2027-04-03T23:30:00-04:00")) == date("2027-04-03")
  expect end_of(date("2027-09-05")) - end_of(date("2027-09-04")) == 23h
}

test "a day is over at its own midnight, even if the clocks go back then" {
  expect not is_over(date("2027-04-03"), moment("2027-04-03T23:59:59-04:00"))
  expect is_over(date("2027-04-03"), moment("2027-04-04T00:00:00-04:00"))
}

test "a logged time is in whole seconds, and never after the entry's arrival" {
  arrival = moment("2027-03-01T10:00:00.700Z")
  expect time_to_log("at", none, arrival) == moment("2027-03-01T10:00:00Z")
  expect time_to_log("at", arrival - 1h, arrival) == moment("2027-03-01T09:00:00Z")
  expect time_to_log("at", arrival + 1s, arrival) fails error.Error { status: 400, .. }
  expect time_to_log("at", moment("0001-01-01T00:00:00Z"), arrival) fails error.Error {
    status: 400,
    ..,
  }
}

test "every day ends where the next starts, through all of Chile's changes of clock" {
  for days in 0..30_000 {
    day = date("1970-01-01").plus_days(days) else panic("that's before 2053")
    midnight = end_of(day)
    expect [1s, 1h, 2h].all(gap => day_starting(midnight - gap) == day)
    expect [0s, 1h, 2h].all(gap => day_starting(midnight + gap) == day.plus_days(1))
  }
}
