// The questions that can be asked of the Office. They change nothing, and aren't logged.
import ./calendar { Day, WorkingDays }
import ./office { Office, Policy, QueueEntry }
import ./refusal { Refusal }
import ./reminders { Batch, Progress }
import ./request { Deadline, Name, Request }

const page_size = 100

pub type Query =
  | policy
  | deadline(id: Name)
  | explanation(id: Name)
  | queue(after: QueueEntry?)
  | reminders(progress: Progress, today: Day, notice: WorkingDays)

pub type Finding =
  | refused(Refusal)
  | policy(Policy)
  | deadline(Day)
  | explanation(Request, Deadline)
  | queue(List<QueueEntry>)
  | reminders(Batch)

pub fn run(office: Office, query: Query) -> Finding {
  find(office, query) catch reason { :refused(reason) }
}

fn find(office: Office, query: Query) -> Finding {
  match query {
    :policy => :policy(office.policy)
    :deadline(id) => :deadline(office.due_day(id))
    :explanation(id) => {
      request = office.request(id)
      :explanation(request, request.deadline(office.policy.calendar))
    }
    :queue(after) => :queue(office.queue_page(after, page_size))
    :reminders(progress, today, notice) =>
      :reminders(reminders.next_batch(office, progress, today, notice, page_size))
  }
}
