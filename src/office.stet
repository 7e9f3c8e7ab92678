// All of the office's requests. This is the state that's saved, so nothing here reads the clock or
// a setting.
import bytes { Bytes }
import server/state_machine
import ./calendar { Calendar, Day }
import ./refusal { Refusal }
import ./request { Name, Request, Terms }

// The settings that deadlines depend on.
pub data Policy { terms: Terms, calendar: Calendar }

pub type Office {
  pub readonly policy: Policy,

  // A request's number is its position in this list, which is the order that they were entered in.
  requests: List<Request> = [],
  numbers: Map<Name, Size> = Map(),
}

// The first policy is a placeholder, which main replaces by a logged command before it listens.
pub fn Office.new() -> Office {
  terms = Terms { statutory_days: 1, extension_days: 1 }
  Office { policy: Policy { terms, calendar: Calendar { holidays: Set() } } }
}

// ## Changes

pub fn Office.set_policy(edit self, policy: Policy) { @policy = policy }

pub fn Office.receive(edit self, id: Name, day: Day) {
  if @numbers.has(id) { fail Refusal.request_exists }
  @add(Request(id, day, @policy.terms, @policy.calendar))
}

pub fn Office.consult(edit self, id: Name, submitter: Name, day: Day) {
  @requests[@number_of(id)].consult(submitter, day)
}

pub fn Office.conclude(edit self, id: Name, submitter: Name, day: Day) {
  @requests[@number_of(id)].conclude(submitter, day)
}

pub fn Office.close(edit self, id: Name, day: Day) {
  @requests[@number_of(id)].close(day, @policy.calendar)
}

fn Office.add(edit self, take request: Request) {
  @numbers[request.id] = @requests.size
  @requests.push(request)
}

// ## Reading

pub fn Office.request(self, id: Name) -> read Request { @requests[@number_of(id)] }

pub fn Office.due_day(self, id: Name) -> Day { @request(id).deadline(@policy.calendar).due }

fn Office.number_of(self, id: Name) -> Size { @numbers.get(id) else fail Refusal.no_such_request }

// ## Snapshots

pub type SavedRow = policy(Policy) | request(Request)
pub SavedRow is Bytes

pub Office is state_machine.InRows {
  Row = SavedRow

  fn each_row(self, save: fn(take SavedRow)) {
    save(:policy(@policy))
    for request in @requests { save(:request(request)) }
  }

  fn restore(edit self, row: SavedRow) {
    match row {
      :policy(policy) => @set_policy(policy)
      :request(request) => @add(request)
    }
  }
}
