import ./calendar { Calendar, Day }

pub fn day(text: Str) -> Day { calendar.parse_day(text) else panic("not a date") }

pub fn with_holidays(dates: [Str]) -> Calendar {
  Calendar { holidays: Set.of(dates.map(date => day(date))) }
}
