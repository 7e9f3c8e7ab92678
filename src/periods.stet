// Merges spans of days that overlap.
import ./calendar { Day }

// It includes both `first` and `last`. One with no last day is still running.
pub data Period { first: Day, last: Day? }

// Returns the same days in date order, with periods that share a day joined into one.
pub fn merge(periods: [Period]) -> List<Period> {
  var merged = List<Period>()
  for period in periods.sorted_by(each => each.first) {
    if merged.last() is some(latest) and latest.lasts_until(period.first) {
      merged[merged.size - 1].last = later_end(latest.last, period.last)
    } else {
      merged.push(period)
    }
  }

  merged
}

fn Period.lasts_until(self, day: Day) -> Bool {
  if @last is some(last) { day <= last } else { true }
}

fn later_end(a: Day?, b: Day?) -> Day? { max(try a, try b) }
