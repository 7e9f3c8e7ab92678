// All of the office's requests. This is the state that's saved, so nothing here reads the clock or
// a setting.
import bytes { Bytes }
import server/state_machine
import ./calendar { Day }
import ./refusal { Refusal }
import ./request { Name, Request }

// A request's number is its position in `requests`, which is the order that they were entered in.
pub type Office { requests: List<Request> = [], numbers: Map<Name, Size> = Map() }

pub fn Office.new() -> Office { Office {} }

// Returns the new request's deadline.
pub fn Office.receive(edit self, id: Name, day: Day) -> Day {
  if @numbers.has(id) { fail Refusal.request_exists }
  request = Request(id, day)
  @add(request)
  request.original_deadline
}

fn Office.add(edit self, take request: Request) {
  @numbers[request.id] = @requests.size
  @requests.push(request)
}

// ## Snapshots

pub type SavedRow = request(Request)
pub SavedRow is Bytes

pub Office is state_machine.InRows {
  Row = SavedRow

  fn each_row(self, save: fn(take SavedRow)) {
    for request in @requests { save(:request(request)) }
  }

  fn restore(edit self, row: SavedRow) {
    match row {
      :request(request) => @add(request)
    }
  }
}
