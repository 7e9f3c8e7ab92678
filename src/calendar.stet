// Days, and counting the ones that the office works.
import time

// A date, as a count from 1970-01-01.
pub type Day = time.DayNumber
pub type Year = time.Year

// The length of a period that the law sets.
pub type WorkingDays = Int where 1 <= it <= 1_000

pub data Calendar { holidays: Set<Day> }

// These are the claims' own definitions. Counting Monday as 0, day 0 was weekday 3.
pub spec fn is_worked(calendar: Calendar, day: Int) -> Bool {
  (day + 3).floor_mod(7) < 5 and not calendar.holidays.has(day)
}

pub spec fn days_worked(calendar: Calendar, after: Int, through: Int) -> Int {
  range_list(after + 1, through + 1).count(day => is_worked(calendar, day))
}

pub spec fn is_weekday_holiday(calendar: Calendar, day: Int) -> Bool {
  (day + 3).floor_mod(7) < 5 and calendar.holidays.has(day)
}

// It has just the years from that of `start` to that of `end` in which no holiday falls, in order.
pub spec fn are_unlisted_years(years: [Year], calendar: Calendar, start: Day, end: Day) -> Bool {
  (every i in 1..years.size { years[i - 1] < years[i] }) and every year: Year {
    years.has(year)
      == (time.Date.from_day_number(start).year <= year <= time.Date.from_day_number(end).year
        and not calendar.holidays.any(day => time.Date.from_day_number(day).year == year))
  }
}

pub fn parse_day(text: Str) -> Day? { time.Date.parse(text).map(date => date.day_number()) }

pub fn format_day(day: Day) -> Text { "{time.Date.from_day_number(day)}" }

// Day 0 was a Thursday, so days 2 and 3 were a weekend.
pub fn is_weekend(day: Day) -> Bool {
  claim result == (time.Date.from_day_number(day).weekday() >= 6)

  day.floor_mod(7) is 2 | 3
}

pub fn Calendar.is_working_day(self, day: Day) -> Bool {
  not is_weekend(day) and not @holidays.has(day)
}

// Counts from the day after `start`, and returns the day on which the count reaches `days`.
pub fn Calendar.add_working_days(self, start: Day, days: WorkingDays) -> Day {
  claim result > start and is_worked(self, result)
  claim days_worked(self, start, result) == days

  var day = start, counted = 0
  while counted < days {
    invariant day >= start and counted == days_worked(self, start, day)
    invariant counted < days or (day > start and is_worked(self, day))

    day = day_after(day)
    if @is_working_day(day) { counted += 1 }
  }

  day
}

// Returns `start` if it's a working day, and otherwise the next one.
pub fn Calendar.first_working_day_from(self, start: Day) -> Day {
  claim result >= start and is_worked(self, result)
  claim days_worked(self, start - 1, result) == 1

  if @is_working_day(start) { start } else { @add_working_days(start, 1) }
}

// Counts the working days after `start` and up to `end`.
pub fn Calendar.working_days_between(self, start: Day, end: Day) -> Int {
  claim result == days_worked(self, start, end)

  var count = 0
  for day in start + 1..=end {
    if @is_working_day(day) { count += 1 }
  }

  count
}

// Lists the holidays after `start` and up to `end`, apart from those at weekends.
pub fn Calendar.holidays_skipped(self, start: Day, end: Day) -> List<Day> {
  claim every day: Day {
    result.has(day) == (start < day <= end and is_weekday_holiday(self, day))
  }

  claim every i in 1..result.size { result[i - 1] < result[i] }

  var skipped = List<Day>()
  for day in start + 1..=end {
    if @holidays.has(day) and not is_weekend(day) { skipped.push(day) }
  }

  skipped
}

// Lists the years from that of `start` to that of `end` that have no holiday, even at a weekend.
pub fn Calendar.unlisted_years(self, start: Day, end: Day) -> List<Year> {
  claim are_unlisted_years(result, self, start, end)

  listed = Set.of(@holidays.map(day => year_of(day)))
  var unlisted = List<Year>()
  for year in year_of(start)..year_of(end) + 1 {
    invariant every each: Year {
      unlisted.has(each) == (year_of(start) <= each < year and not listed.has(each))
    }

    if not listed.has(year) { unlisted.push(year) }
  }

  unlisted
}

fn year_of(day: Day) -> Year { time.Date.from_day_number(day).year }

// Counts start no later than today, and the periods and the holiday list have limited sizes, so a
// count ends long before the year 9999 does.
fn day_after(day: Day) -> Day { Day.of(day + 1) else panic("a count passed the year 9999") }
