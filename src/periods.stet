// Merges spans of days that overlap.
import ./calendar { Day }

// It includes both `first` and `last`. One with no last day is still running.
pub data Period { first: Day, last: Day? }

pub spec fn covers(periods: [Period], day: Int) -> Bool {
  any period in periods {
    period.first <= day and (period.last is none or (period.last is some(last) and day <= last))
  }
}

// One of the periods has both that day and the next.
pub spec fn joins(periods: [Period], day: Int) -> Bool {
  any period in periods {
    period.first <= day and (period.last is none or (period.last is some(last) and day < last))
  }
}

pub spec fn are_apart(periods: [Period]) -> Bool {
  every at, later in periods {
    every earlier in periods[..at] { earlier.last is some(last) and last < later.first }
  }
}

// Returns the same days in date order, with periods that share a day joined into one.
pub fn merge(periods: [Period]) -> List<Period> {
  claim every day: Int { covers(result, day) == covers(periods, day) }
  claim every day: Int { joins(result, day) == joins(periods, day) }
  claim are_apart(result)

  in_order = periods.sorted_by(each => each.first)
  var merged = List<Period>()
  for at, period in in_order {
    invariant every day: Int { covers(merged, day) == covers(in_order[..at], day) }
    invariant every day: Int { joins(merged, day) == joins(in_order[..at], day) }
    invariant if merged.size > 0 {
      at > 0 and merged[merged.size - 1].first <= in_order[at - 1].first
    }

    if merged.last() is some(latest) and latest.lasts_until(period.first) {
      merged[merged.size - 1].last = later_end(latest.last, period.last)
    } else {
      merged.push(period)
    }
  }

  merged
}

fn Period.lasts_until(self, day: Day) -> Bool {
  if @last is some(last) { day <= last } else { true }
}

fn later_end(a: Day?, b: Day?) -> Day? { max(try a, try b) }
