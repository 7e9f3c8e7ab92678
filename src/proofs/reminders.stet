// Shows that no reminder is missed over a whole day.
//
// `told` is the ids that a watcher has been reminded of today, since each last became news.
// `is_up_to_date` holds when they begin to watch and at each new day, and then through any mix of
// batches and commands.
part of reminders

spec fn is_up_to_date(
  told: [Name],
  progress: Progress,
  office: Office,
  today: Day,
  notice: Int,
) -> Bool {
  progress.fits(office) and every place: Place {
    if is_near(office, place, today, notice) and progress.has_passed(office, place, today) {
      told.has(office.dockets[place.1].id)
    }
  }
}

pub proof fn a_day_begins_up_to_date(
  progress: Progress,
  office: Office,
  today: Day,
  notice: WorkingDays,
) {
  require progress.fits(office), progress.day != today
  claim is_up_to_date([], progress, office, today, notice)
}

// A command can't move a request that wasn't reminded of to a place that the sweep has passed.
// An earlier reminder doesn't count for a request that's news, so that one is owed another.
pub proof fn a_command_hides_no_request(
  told: [Name],
  still_told: [Name],
  progress: Progress,
  before: Office,
  after: Office,
  today: Day,
  notice: WorkingDays,
) {
  require is_up_to_date(told, progress, before, today, notice), after.hides_nothing(before)
  require every position, docket in after.dockets {
    if told.has(docket.id) and not after.is_news(before, position) { still_told.has(docket.id) }
  }

  claim is_up_to_date(still_told, progress, after, today, notice)

  prove every place: Place {
    if is_near(after, place, today, notice) and progress.has_passed(after, place, today) {
      still_told.has(after.dockets[place.1].id)
    }
  } by {
    position = place.1
    was_due = before.due_if_open(position) else place.0
    earlier: Place = (was_due, position)
    later_is_no_nearer(before.policy.calendar, today, earlier.0, place.0)

    // The request was near and passed before the command too, so it had been reminded of.
    prove is_near(before, earlier, today, notice) and progress.has_passed(before, earlier, today)
  }
}

// Once a sweep ends, the watcher has been told of every request that's near and that it covered.
pub proof fn a_batch_keeps_up_to_date(
  told: [Name],
  progress: Progress,
  office: Office,
  today: Day,
  notice: WorkingDays,
  limit: Size,
) {
  require is_up_to_date(told, progress, office, today, notice)
  claim if next_batch(office, progress, today, notice, limit) returns batch {
    all_told = told + batch.reminders.map(reminder => reminder.id)
    is_up_to_date(all_told, batch.progress, office, today, notice)
      and every position, docket in office.dockets {
        if office.stamps[position] < batch.progress.covered
            and docket.request is some(request)
            and request.closure is none
            and days_worked(
              office.policy.calendar,
              today,
              request.deadline(office.policy.calendar).due,
            ) <= notice {
          all_told.has(docket.id)
        }
      }
  }
}

proof fn later_is_no_nearer(calendar: Calendar, today: Day, earlier: Day, later: Day) {
  require earlier <= later
  claim days_worked(calendar, today, earlier) <= days_worked(calendar, today, later)
}
