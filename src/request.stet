// One information request, and the rules for its deadline. A Request holds only what happened, and
// its deadline is counted from that each time.
import bytes { Bytes }
import ./calendar { Calendar, Day, WorkingDays }

// A request's id. It's one word of printable ASCII.
pub type Name = Text where 1 <= it.size <= 64 and it.bytes.all(byte => byte is '!'..='~')

// The periods that the law allows.
pub data Terms { statutory_days: WorkingDays, extension_days: WorkingDays }

pub type Request {
  pub readonly id: Name,
  pub readonly received: Day,
  pub readonly terms: Terms,            // Those that were in force when it was entered.
  pub readonly original_deadline: Day,  // The statutory deadline, as it was counted then.
}

pub Request is Bytes

pub fn Request.new(id: Name, received: Day, terms: Terms, calendar: Calendar) -> Request {
  original_deadline = calendar.add_working_days(received, terms.statutory_days)
  Request { id, received, terms, original_deadline }
}

// This is the original deadline unless the holidays have changed since. A new holiday can push it
// back, but taking one off the list never brings it to before the original.
pub fn Request.statutory_deadline(self, calendar: Calendar) -> Day {
  counted = calendar.add_working_days(@received, @terms.statutory_days)
  calendar.first_working_day_from(max(counted, @original_deadline))
}
