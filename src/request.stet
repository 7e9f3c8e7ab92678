// One information request, and the rules for its deadline.
import bytes { Bytes }
import ./calendar { Day }

const statutory_days = 20

// A request's id. It's one word of printable ASCII.
pub type Name = Text where 1 <= it.size <= 64 and it.bytes.all(byte => byte is '!'..='~')

pub type Request {
  pub readonly id: Name,
  pub readonly received: Day,
  pub readonly original_deadline: Day,
}

pub Request is Bytes

pub fn Request.new(id: Name, received: Day) -> Request {
  Request { id, received, original_deadline: calendar.add_working_days(received, statutory_days) }
}
