// Works out which reminders a watching caseworker hasn't had yet today. Nothing about them is
// saved, so a crash can't lose one: whoever begins to watch gets all that apply.
//
// A *sweep* goes through the front of the queue in batches. The day's first covers every request.
// A request gets a new stamp whenever it could have come nearer, so the day's other sweeps need to
// cover only those that have been stamped since. proofs/reminders.stet shows that it's enough.
import ./calendar { Calendar, Day, WorkingDays, days_worked, is_worked }
import ./office { Office, Place, is_past }
import ./request { Name }

part proofs/reminders

pub type Urgency = overdue | due_today | due_in(working_days: Int)

pub data Reminder { id: Name, due: Day, urgency: Urgency }

// How far one caseworker's reminders have got.
pub type Progress {
  day: Day? = none,
  covered: Size = 0,     // The requests with lower stamps have been swept on that day.
  sweep: Sweep? = none,  // One that's unfinished.
}
  claim if @sweep is some(sweep) { @covered < sweep.end }

// It covers the requests from stamp `covered` up to `end`, and has got as far as `reached`.
data Sweep { end: Size, reached: Place }

pub data Batch { reminders: List<Reminder>, progress: Progress }

pub fn Progress.new() -> Progress {
  claim result.day is none and result.covered == 0 and result.sweep is none

  Progress {}
}

pub fn Progress.is_mid_sweep(self) -> Bool { @sweep is not none }

// Returns up to `limit` reminders, of requests that are overdue or due within `notice`.
pub fn next_batch(
  office: Office,
  so_far: Progress,
  today: Day,
  notice: WorkingDays,
  limit: Size,
) -> Batch {
  claim result.skips_none(office, so_far, today, notice)
  claim result.has_only_those_owed(office, so_far, today, notice)
  claim result.advances(office, so_far, today, limit)
  claim every at, reminder in result.reminders {
    every earlier in result.reminders[..at] { earlier.id != reminder.id }
  }

  progress = if so_far.day == today { so_far } else { Progress { day: today } }
  end = progress.sweep?.end else office.next_stamp
  var reminders = List<Reminder>()
  if progress.covered == end { return Batch { reminders, progress } }

  calendar = office.policy.calendar
  horizon = calendar.add_working_days(today, notice)
  prove every day: Day {
    if is_worked(calendar, day) {
      (day <= horizon) == (days_worked(calendar, today, day) <= notice)
    }
  }

  prove every place: Place {
    if is_near(office, place, today, notice) { place.0 <= horizon }
  }

  spec var places = List<Place>()  // Where in the queue each of the reminders came from.
  for queued in office.queue_after(progress.sweep?.reached) {
    invariant limit == 0 or reminders.size < limit
    invariant every at, reminder in reminders {
      every earlier in reminders[..at] { earlier.id != reminder.id }
    }

    invariant places.size == reminders.size
    invariant every i, place in places { is_reminder(reminders[i], office, place, today) }
    invariant every place in places { is_near(office, place, today, notice) }
    invariant every place in places {
      is_stamped(office, place, progress.covered, end) and is_past(place, progress.sweep?.reached)
    }

    invariant every place in places {
      every left in _rest.entries() { place < left.key }
    }

    // Each place that this sweep has to cover has been reminded of, or is still to come.
    invariant every place: Place {
      if office.has_place(place)
          and is_past(place, progress.sweep?.reached)
          and is_stamped(office, place, progress.covered, end) {
        places.has(place) or _rest.entries().any(left => left.key == place)
      }
    }

    (due, position) = queued.key
    if due > horizon { break }
    if not progress.covered <= office.stamps[position] < end { continue }

    prove every place in places { place.1 != position }
    prove every earlier in reminders { earlier.id != office.dockets[position].id }
    reminders.push(Reminder {
      id: office.id_of(position),
      due,
      urgency: urgency(calendar, today, due),
    })

    prove is_near(office, queued.key, today, notice)
    spec places = places + [queued.key]
    if reminders.size == limit {
      return Batch {
        reminders,
        progress: Progress { ..progress, sweep: Sweep { end, reached: queued.key } },
      }
    }
  }

  prove every place: Place {
    if is_near(office, place, today, notice)
        and is_past(place, progress.sweep?.reached)
        and is_stamped(office, place, progress.covered, end) {
      places.has(place)
    }
  }

  Batch { reminders, progress: Progress { day: today, covered: end } }
}

fn urgency(calendar: Calendar, today: Day, due: Day) -> Urgency {
  claim is_urgency(result, calendar, today, due)

  if due < today { return :overdue }
  if due == today { return :due_today }
  :due_in(calendar.working_days_between(today, due))
}

// ## What the claims mean

// An open request that's overdue, or due within `notice` working days.
spec fn is_near(office: Office, place: Place, today: Day, notice: Int) -> Bool {
  office.has_place(place) and days_worked(office.policy.calendar, today, place.0) <= notice
}

// The request at that place has a stamp from `first` up to `end`.
spec fn is_stamped(office: Office, place: Place, first: Int, end: Int) -> Bool {
  office.stamps.get(place.1) is some(stamp) and first <= stamp < end
}

// Today's sweeps have been past that place, and won't come back unless it gets a new stamp.
spec fn Progress.has_passed(self, office: Office, place: Place, today: Day) -> Bool {
  @day == today
    and (is_stamped(office, place, 0, @covered)
      or (@sweep is some(sweep)
        and is_stamped(office, place, 0, sweep.end)
        and place <= sweep.reached))
}

// It has covered no stamp that hasn't been given yet.
spec fn Progress.fits(self, office: Office) -> Bool {
  (@sweep?.end else @covered) <= office.next_stamp
}

spec fn is_urgency(shown: Urgency, calendar: Calendar, today: Day, due: Day) -> Bool {
  match shown {
    :overdue => due < today
    :due_today => due == today
    :due_in(days) => due > today and days == days_worked(calendar, today, due)
  }
}

spec fn is_reminder(reminder: Reminder, office: Office, place: Place, today: Day) -> Bool {
  place.1 < office.dockets.size
    and reminder.id == office.dockets[place.1].id
    and reminder.due == place.0
    and is_urgency(reminder.urgency, office.policy.calendar, today, place.0)
}

// **No reminder is skipped.** The sweep gets past a request that's near only by reminding of it.
pub spec fn Batch.skips_none(
  self,
  office: Office,
  so_far: Progress,
  today: Day,
  notice: Int,
) -> Bool {
  every place: Place {
    if is_near(office, place, today, notice) and @progress.has_passed(office, place, today) {
      so_far.has_passed(office, place, today)
        or @reminders.any(reminder => is_reminder(reminder, office, place, today))
    }
  }
}

// Each reminder is true, and is of a request that's near and that the sweep has only now passed.
pub spec fn Batch.has_only_those_owed(
  self,
  office: Office,
  so_far: Progress,
  today: Day,
  notice: Int,
) -> Bool {
  every reminder in @reminders {
    any place: Place {
      is_reminder(reminder, office, place, today)
        and is_near(office, place, today, notice)
        and not so_far.has_passed(office, place, today)
        and @progress.has_passed(office, place, today)
    }
  }
}

// The sweep never goes back. It stops early only if the batch is full, and otherwise has passed
// every request that has kept its stamp since it began.
pub spec fn Batch.advances(self, office: Office, so_far: Progress, today: Day, limit: Int) -> Bool {
  end = if so_far.day == today and so_far.sweep is some(sweep) {
    sweep.end
  } else {
    office.next_stamp
  }

  @progress.day == today
    and (@progress.sweep?.end else @progress.covered) == end
    and (@progress.sweep is none or @reminders.size == limit)
    and (limit == 0 or @reminders.size <= limit)
    and if so_far.fits(office) {
      every place: Place {
        if so_far.has_passed(office, place, today) { @progress.has_passed(office, place, today) }
      }
    }
}
