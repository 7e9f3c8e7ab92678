// The questions that can be asked of the Office. They change nothing, and aren't logged.
import ./calendar { Day }
import ./office { Office, Policy }
import ./refusal { Refusal }
import ./request { Name }

pub type Query = policy | deadline(id: Name)

pub type Finding = refused(Refusal) | policy(Policy) | deadline(Day)

pub fn run(office: Office, query: Query) -> Finding {
  find(office, query) catch reason { :refused(reason) }
}

fn find(office: Office, query: Query) -> Finding {
  match query {
    :policy => :policy(office.policy)
    :deadline(id) => :deadline(office.due_day(id))
  }
}
