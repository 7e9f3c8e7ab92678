// One information request, and the rules for its deadline. A Request holds only what happened, and
// while it's open its deadline is counted from that each time.
import bytes { Bytes }
import ./calendar { Calendar, Day, WorkingDays }
import ./periods { Period }
import ./refusal { Refusal }

const max_consultations = 1_000

// A request's id, or a submitter's name. It's one word of printable ASCII.
pub type Name = Text where 1 <= it.size <= 64 and it.bytes.all(byte => byte is '!'..='~')

// The periods that the law allows.
pub data Terms { statutory_days: WorkingDays, extension_days: WorkingDays }

pub data Consultation { submitter: Name, opened: Day, concluded: Day? = none }

// A deadline, with the steps that led to it.
pub data Deadline {
  counted: Day,  // The end of the statutory period.
  statutory: Day,  // The first working day that's before neither that nor the original deadline.
  due: Day,  // The day to answer by, which includes any extension.
  holidays: List<Day>,  // Those that were skipped on the way.
}

// A closed request keeps its deadline, so that whether it was met doesn't change afterward.
pub data Closure { day: Day, deadline: Deadline }

pub type Request {
  pub readonly id: Name,
  pub readonly received: Day,
  pub readonly terms: Terms,            // Those that were in force when it was entered.
  pub readonly original_deadline: Day,  // The statutory deadline, as it was counted then.
  pub readonly consultations: List<Consultation> = [],
  pub readonly closure: Closure? = none,
}

pub Request is Bytes

pub fn Request.new(id: Name, received: Day, terms: Terms, calendar: Calendar) -> Request {
  original_deadline = calendar.add_working_days(received, terms.statutory_days)
  Request { id, received, terms, original_deadline }
}

// ## The deadline

// The first consultation earns the extension, and the others share it.
pub fn Request.is_extended(self) -> Bool { not @consultations.is_empty() }

pub fn Request.deadline(self, calendar: Calendar) -> Deadline {
  if @closure is some(closure) { return closure.deadline }

  // This is the original deadline unless the holidays have changed since. A new holiday can push it
  // back, but taking one off the list never brings it to before the original.
  counted = calendar.add_working_days(@received, @terms.statutory_days)
  statutory = calendar.first_working_day_from(max(counted, @original_deadline))

  due = if @is_extended() {
    calendar.add_working_days(statutory, @terms.extension_days)
  } else {
    statutory
  }

  Deadline { counted, statutory, due, holidays: calendar.holidays_skipped(@received, due) }
}

// Returns the stretches of time in which some submitter was being consulted.
pub fn Request.consultation_periods(self) -> List<Period> {
  periods.merge(@consultations.map(each => Period { first: each.opened, last: each.concluded }))
}

// ## Changes

pub fn Request.consult(edit self, submitter: Name, day: Day) {
  @check_open()
  if @find_open_consultation(submitter) is not none { fail Refusal.already_consulting }
  if day < @received { fail Refusal.date_too_early }
  if @consultations.size >= max_consultations { fail Refusal.too_many_consultations }
  @consultations.push(Consultation { submitter, opened: day })
}

pub fn Request.conclude(edit self, submitter: Name, day: Day) {
  @check_open()
  index = @find_open_consultation(submitter) else fail Refusal.not_consulting
  if day < @consultations[index].opened { fail Refusal.date_too_early }
  @consultations[index].concluded = day
}

pub fn Request.close(edit self, day: Day, calendar: Calendar) {
  @check_open()
  if @consultations.any(each => each.concluded is none) { fail Refusal.still_consulting }
  if day < @received or @consultations.any(each => each.concluded is some(end) and day < end) {
    fail Refusal.date_too_early
  }

  @closure = Closure { day, deadline: @deadline(calendar) }
}

fn Request.check_open(self) {
  if @closure is not none { fail Refusal.request_closed }
}

fn Request.find_open_consultation(self, submitter: Name) -> Size? {
  @consultations.find_where(each => each.concluded is none and each.submitter == submitter)
}
