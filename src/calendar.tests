import ./helpers { day, with_holidays }

test "the weekend is Saturday and Sunday" (any_day: Day) {
  expect is_weekend(any_day) == (time.Date.from_day_number(any_day).weekday() >= 6)
}

test "a count starts on the next day, and skips weekends" {
  plain = with_holidays([])
  expect plain.add_working_days(day("2027-03-01"), 4) == day("2027-03-05")
  expect plain.add_working_days(day("2027-03-01"), 5) == day("2027-03-08")
  expect plain.add_working_days(day("2027-03-06"), 1) == day("2027-03-08")
  expect plain.add_working_days(day("2028-02-28"), 2) == day("2028-03-01")
}

test "a count skips holidays, and one at a weekend changes nothing" {
  easter = with_holidays(["2027-03-29", "2027-03-28", "2027-03-26"])
  expect easter.add_working_days(day("2027-03-25"), 1) == day("2027-03-30")
  expect easter.add_working_days(day("2027-03-26"), 1) == day("2027-03-30")
  expect easter.first_working_day_from(day("2027-03-25")) == day("2027-03-25")
  expect easter.first_working_day_from(day("2027-03-26")) == day("2027-03-30")
}

test "a span leaves out its first day and includes its last" {
  easter = with_holidays(["2027-03-29", "2027-03-28", "2027-03-26"])
  expect easter.working_days_between(day("2027-03-24"), day("2027-03-30")) == 2
  expect easter.working_days_between(day("2027-03-30"), day("2027-03-24")) == 0
  expect easter.holidays_skipped(day("2027-03-26"), day("2027-03-29")) == [day("2027-03-29")]
}
