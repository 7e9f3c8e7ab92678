// The questions that can be asked of the Office. They change nothing, and aren't logged.
import ./calendar { Day }
import ./office { Office, Policy, QueueEntry }
import ./refusal { Refusal }
import ./request { Deadline, Name, Request }

const page_size = 100

pub type Query = policy | deadline(id: Name) | explanation(id: Name) | queue(after: QueueEntry?)

pub type Finding =
  | refused(Refusal)
  | policy(Policy)
  | deadline(Day)
  | explanation(Request, Deadline)
  | queue(List<QueueEntry>)

pub fn run(office: Office, query: Query) -> Finding {
  find(office, query) catch reason { :refused(reason) }
}

fn find(office: Office, query: Query) -> Finding {
  match query {
    :policy => :policy(office.policy)
    :deadline(id) => :deadline(office.due_day(id))
    :explanation(id) => {
      request = office.request(id)
      :explanation(request, request.deadline(office.policy.calendar))
    }
    :queue(after) => :queue(office.queue_page(after, page_size))
  }
}
