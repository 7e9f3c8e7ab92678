// Days, and counting the ones that the office works.
import time

// A date, as a count from 1970-01-01.
pub type Day = time.DayNumber

// The length of a period that the law sets.
pub type WorkingDays = Int where 1 <= it <= 1_000

pub fn parse_day(text: Str) -> Day? { time.Date.parse(text).map(date => date.day_number()) }

pub fn format_day(day: Day) -> Text { "{time.Date.from_day_number(day)}" }

// Day 0 was a Thursday, so days 2 and 3 were a weekend.
pub fn is_weekend(day: Day) -> Bool { day.floor_mod(7) is 2 | 3 }

// Counts from the day after `start`, and returns the day on which the count reaches `days`.
pub fn add_working_days(start: Day, days: WorkingDays) -> Day {
  var day = start, counted = 0
  while counted < days {
    day = day_after(day)
    if not is_weekend(day) { counted += 1 }
  }

  day
}

// Counts start no later than today, so they end long before the year 9999 does.
fn day_after(day: Day) -> Day { Day.of(day + 1) else panic("a count passed the year 9999") }
