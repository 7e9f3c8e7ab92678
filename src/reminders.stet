// Works out which reminders a watching caseworker hasn't had yet today. Nothing about them is
// saved, so a crash can't lose one: whoever begins to watch gets all that apply.
//
// A *sweep* goes through the front of the queue in batches. The day's first covers every request.
// While the server runs, a deadline only moves later, so the day's other sweeps need to cover only
// the requests that have been entered since.
import ./calendar { Calendar, Day, WorkingDays }
import ./office { Office, Place }
import ./request { Name }

pub type Urgency = overdue | due_today | due_in(working_days: Int)

pub data Reminder { id: Name, due: Day, urgency: Urgency }

// How far one caseworker's reminders have got.
pub type Progress {
  day: Day? = none,
  covered: Size = 0,     // The requests with lower numbers have been swept on that day.
  sweep: Sweep? = none,  // One that's unfinished.
}

// It covers the requests from number `covered` up to `end`, and has got as far as `reached`.
data Sweep { end: Size, reached: Place }

pub data Batch { reminders: List<Reminder>, progress: Progress }

pub fn Progress.new() -> Progress { Progress {} }

pub fn Progress.is_mid_sweep(self) -> Bool { @sweep is not none }

// Returns up to `limit` reminders, of requests that are overdue or due within `notice`.
pub fn next_batch(
  office: Office,
  so_far: Progress,
  today: Day,
  notice: WorkingDays,
  limit: Size,
) -> Batch {
  progress = if so_far.day == today { so_far } else { Progress { day: today } }
  end = progress.sweep?.end else office.request_count()
  var reminders = List<Reminder>()
  if progress.covered == end { return Batch { reminders, progress } }

  calendar = office.policy.calendar
  horizon = calendar.add_working_days(today, notice)
  for entry in office.queue_after(progress.sweep?.reached) {
    (due, number) = entry.key
    if due > horizon { break }
    if number < progress.covered or number >= end { continue }

    reminders.push(Reminder {
      id: office.id_of(number),
      due,
      urgency: urgency(calendar, today, due),
    })

    if reminders.size == limit {
      return Batch {
        reminders,
        progress: Progress { ..progress, sweep: Sweep { end, reached: entry.key } },
      }
    }
  }

  Batch { reminders, progress: Progress { day: today, covered: end } }
}

fn urgency(calendar: Calendar, today: Day, due: Day) -> Urgency {
  if due < today { return :overdue }
  if due == today { return :due_today }
  :due_in(calendar.working_days_between(today, due))
}
