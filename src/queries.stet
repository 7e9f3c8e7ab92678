// The questions that can be asked of the Office. They change nothing, and aren't logged.
import ./calendar { Day, WorkingDays, Year, are_unlisted_years }
import ./docket { Entry }
import ./office { Office, Policy, QueueLine }
import ./refusal { Refusal }
import ./reminders { Batch, Progress }
import ./request { Deadline, Name, Request }

const page_size = 100

pub type Query =
  | policy
  | deadline(id: Name)
  | explanation(id: Name)
  | history(id: Name)
  | queue(after: QueueLine?)
  | reminders(progress: Progress, today: Day, notice: WorkingDays)

// All that EXPLAIN shows.
pub data Explanation {
  request: Request,
  deadline: Deadline,
  unlisted_years: List<Year>,  // Those that an open request spans, and that have no holiday.
  corrections: Size,
}

pub type Finding =
  | refused(Refusal)
  | policy(Policy)
  | deadline(Day)
  | explanation(Explanation)
  | history(List<Entry>)
  | queue(List<QueueLine>)
  | reminders(Batch)

pub fn run(office: Office, query: Query) -> Finding {
  claim is_answer(result, query, office)

  find(office, query) catch reason { :refused(reason) }
}

fn find(office: Office, query: Query) -> Finding {
  match query {
    :policy => :policy(office.policy)
    :deadline(id) => :deadline(office.due_day(id))
    :explanation(id) => :explanation(explain(office, id))
    :history(id) => :history(office.docket(id).entries)
    :queue(after) => :queue(office.queue_page(after, page_size))
    :reminders(progress, today, notice) =>
      :reminders(reminders.next_batch(office, progress, today, notice, page_size))
  }
}

fn explain(office: Office, id: Name) -> Explanation {
  request = office.request(id)
  deadline = request.deadline(office.policy.calendar)
  unlisted_years: List<Year> = if request.closure is none {
    office.policy.calendar.unlisted_years(request.received, deadline.due)
  } else {
    []
  }

  Explanation { request, deadline, unlisted_years, corrections: office.docket(id).strike_count() }
}

spec fn is_answer(found: Finding, query: Query, office: Office) -> Bool {
  calendar = office.policy.calendar
  is_unknown = found is :refused(:no_such_request)
  match query {
    :policy => found is :policy(policy) and policy == office.policy
    :deadline(id) => if office.find_request(id) is some(request) {
      found is :deadline(day) and day == request.deadline(calendar).due
    } else {
      is_unknown
    }
    :explanation(id) => if office.find_request(id) is some(request) {
      found is :explanation(shown)
        and shown.request == request
        and shown.deadline == request.deadline(calendar)
        and office.find_docket(id) is some(docket)
        and shown.corrections == docket.entries.count(entry => entry.struck is not none)
        and if request.closure is none {
          are_unlisted_years(shown.unlisted_years, calendar, request.received, shown.deadline.due)
        } else {
          shown.unlisted_years.is_empty()
        }
    } else {
      is_unknown
    }
    :history(id) => if office.find_docket(id) is some(docket) {
      found is :history(entries) and entries == docket.entries
    } else {
      is_unknown
    }
    :queue(after) => if after is some(line) and office.find_docket(line.id) is none {
      is_unknown
    } else {
      found is :queue(page) and office.is_page(page, after, 100)
    }
    :reminders(progress, today, notice) => found is :reminders(batch)
      and batch.skips_none(office, progress, today, notice)
      and batch.has_only_those_owed(office, progress, today, notice)
      and batch.advances(office, progress, today, 100)
  }
}
