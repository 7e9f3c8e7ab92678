fn day(text: Str) -> Day { parse_day(text) else panic("not a date") }

test "the weekend is Saturday and Sunday" (any_day: Day) {
  expect is_weekend(any_day) == (time.Date.from_day_number(any_day).weekday() >= 6)
}

test "a count starts on the next day, and skips weekends" {
  expect add_working_days(day("2027-03-01"), 4) == day("2027-03-05")
  expect add_working_days(day("2027-03-01"), 5) == day("2027-03-08")
  expect add_working_days(day("2027-03-06"), 1) == day("2027-03-08")
  expect add_working_days(day("2028-02-28"), 2) == day("2028-03-01")
}
