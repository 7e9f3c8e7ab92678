// One information request, and the rules for its deadline. A Request holds only what happened, and
// while it's open its deadline is counted from that each time.
import bytes { Bytes }
import ./calendar { Calendar, Day, WorkingDays, days_worked, is_weekday_holiday, is_worked }
import ./periods { Period }
import ./refusal { Refusal }

const max_consultations = 1_000
const date_separators = ascii_set("/-.")

// A request's id, or a submitter's name. It's one word of printable ASCII.
pub type Name = Text where 1 <= it.size <= 64 and it.bytes.all(byte => byte is '!'..='~')

// No consultation is opened with a submitter like that, though an earlier build may have saved one.
pub fn is_like_date(word: Str) -> Bool {
  runs = word.split_in(date_separators)
  runs.size == 3 and runs.all(run => not run.is_empty() and run.bytes.all(byte => byte.is_digit()))
}

// The periods that the law allows.
pub data Terms { statutory_days: WorkingDays, extension_days: WorkingDays }

pub data Consultation {
  submitter: Name,
  opened: Day,
  concluded: Day? = none,

  // Whether it opened by the statutory deadline, as that stood when it was entered or the request
  // was last redated. Earlier builds extended for every consultation and didn't save this, so the
  // default keeps those extensions.
  earns_extension: Bool = true,
}

// A deadline, with the steps that led to it.
pub data Deadline {
  counted: Day,  // The end of the statutory period.
  statutory: Day,  // The first working day that's before neither that nor the original deadline.
  due: Day,  // The day to answer by, which includes any extension.
  holidays: List<Day>,  // Those that were skipped on the way.
}

// A closed request keeps its deadline as it was counted then, so that a shorter holiday list can't
// make its answer late.
pub data Closure { day: Day, deadline: Deadline }

pub type Request {
  pub readonly id: Name,
  pub readonly received: Day,
  pub readonly terms: Terms,            // Those that were in force when it was entered.
  pub readonly original_deadline: Day,  // The statutory deadline, as it was counted then.
  pub readonly consultations: List<Consultation> = [],
  pub readonly closure: Closure? = none,
}
  // Nothing but a REDATE changes where a request's count began.
  claim every method except [redate] { @has_start_of(old self) }

  // Only a correction drops a consultation or takes the extension back.
  claim every method except [undo_consult] { @consultations.size >= old @consultations.size }
  claim every method except [undo_consult, redate] {
    if (old self).is_extended() { @is_extended() }
  }

  // A submitter never comes to have two consultations that are open.
  claim every method {
    if has_one_open_each(old @consultations) { has_one_open_each(@consultations) }
  }

  // A closed request doesn't change until it's reopened.
  claim every method except [undo_close] {
    if old @closure is not none { identical(self, old self) }
  }

  // A closed request has no open consultation, and its deadline isn't before the original.
  claim if @closure is some(closure) {
    @consultations.all(each => each.concluded is not none)
      and closure.deadline.due >= @original_deadline
  }

pub Request is Bytes

pub fn Request.new(id: Name, received: Day, terms: Terms, calendar: Calendar) -> Request {
  claim result.id == id and result.received == received and result.terms == terms
  claim result.consultations.is_empty() and result.closure is none
  claim is_worked(calendar, result.original_deadline)
  claim days_worked(calendar, received, result.original_deadline) == terms.statutory_days
  claim result.deadline(calendar).due == result.original_deadline

  original_deadline = calendar.add_working_days(received, terms.statutory_days)
  Request { id, received, terms, original_deadline }
}

// ## The deadline

// However many consultations earn the extension, they share it.
pub fn Request.is_extended(self) -> Bool { @consultations.any(each => each.earns_extension) }

pub fn Request.deadline(self, calendar: Calendar) -> Deadline {
  // **Never earlier,** whatever has become of the holidays.
  claim result.due >= @original_deadline

  // **A working day,** whether the request is open or closed.
  claim is_worked(calendar, result.due)

  // A closed request isn't counted again. It has the deadline that it was closed with, or if that
  // day has since become a holiday, the next working day.
  claim if @closure is some(closure) {
    kept = closure.deadline
    days_worked(calendar, kept.due - 1, result.due) == 1
      and if is_worked(calendar, kept.due) { result == kept }
  }

  // **One extension.** The deadline is exactly that far past the statutory one, or not past it at
  // all if nobody was consulted in time. The statutory deadline doesn't depend on the
  // consultations.
  claim if @closure is none {
    result.due >= result.statutory
      and days_worked(calendar, result.statutory, result.due)
        == if @is_extended() { @terms.extension_days } else { 0 }
  }

  claim if @closure is none {
    is_worked(calendar, result.counted)
      and days_worked(calendar, @received, result.counted) == @terms.statutory_days
      and is_worked(calendar, result.statutory)
      and days_worked(calendar, max(result.counted, @original_deadline) - 1, result.statutory) == 1
  }

  // The holidays that explain it are just those that the counts passed over.
  claim if @closure is none {
    every day: Day {
      result.holidays.has(day)
        == (@received < day <= result.due and is_weekday_holiday(calendar, day))
    }
  }

  if @closure is some(closure) { return closure.deadline.moved_off_holidays(calendar) }
  count_deadline(@received, @terms, @original_deadline, @is_extended(), calendar)
}

// Returns the deadline that a request would have if it were received on that day, and extended.
pub fn deadline_if_extended(received: Day, terms: Terms, calendar: Calendar) -> Day {
  original = calendar.add_working_days(received, terms.statutory_days)
  count_deadline(received, terms, original, is_extended: true, calendar).due
}

fn Deadline.moved_off_holidays(self, calendar: Calendar) -> Deadline {
  if calendar.is_working_day(@due) { return self }
  due = calendar.add_working_days(@due, 1)
  Deadline { ..self, due, holidays: @holidays + [@due] + calendar.holidays_skipped(@due, due) }
}

fn count_deadline(
  received: Day,
  terms: Terms,
  original: Day,
  is_extended: Bool,
  calendar: Calendar,
) -> Deadline {
  // These are the original deadline unless the holidays have changed since. A new holiday can push
  // it back, but taking one off the list never brings it to before the original.
  counted = calendar.add_working_days(received, terms.statutory_days)
  statutory = calendar.first_working_day_from(max(counted, original))

  due = if is_extended {
    calendar.add_working_days(statutory, terms.extension_days)
  } else {
    statutory
  }

  Deadline { counted, statutory, due, holidays: calendar.holidays_skipped(received, due) }
}

spec fn Consultation.covers(self, day: Int) -> Bool {
  @opened <= day and not (@concluded is some(end) and end < day)
}

spec fn Consultation.runs_past(self, day: Int) -> Bool {
  @opened <= day and not (@concluded is some(end) and end <= day)
}

// Returns the stretches of time in which some submitter was being consulted.
pub fn Request.consultation_periods(self) -> List<Period> {
  claim every day: Int {
    periods.covers(result, day) == @consultations.any(each => each.covers(day))
  }

  // A period runs on to the next day just when a consultation does, so consultations that overlap
  // are in one period, and those that only follow one another aren't.
  claim every day: Int {
    periods.joins(result, day) == @consultations.any(each => each.runs_past(day))
  }

  claim periods.are_apart(result)

  periods.merge(@consultations.map(each => Period { first: each.opened, last: each.concluded }))
}

// ## When a change is allowed, and what it does
// The claims here and on the logged commands both use these.

pub spec fn Request.has_start_of(self, other: Request) -> Bool {
  @id == other.id
    and @received == other.received
    and @terms == other.terms
    and @original_deadline == other.original_deadline
}

spec fn Consultation.is_open_with(self, submitter: Name) -> Bool {
  @submitter == submitter and @concluded is none
}

spec fn has_one_open_each(consultations: [Consultation]) -> Bool {
  every at, later in consultations {
    every earlier in consultations[..at] { not earlier.is_open_with(later.submitter) }
  }
}

pub spec fn Request.may_consult(self, submitter: Name, day: Day) -> Bool {
  @closure is none
    and day >= @received
    and @consultations.size < 1_000
    and every each in @consultations {
      if each.submitter == submitter { each.concluded is some(end) and end < day }
    }
}

pub spec fn Request.is_after_consult(
  self,
  before: Request,
  submitter: Name,
  day: Day,
  calendar: Calendar,
) -> Bool {
  is_in_time = day <= before.deadline(calendar).statutory
  @closure is none
    and @consultations
      == before.consultations
        + [Consultation { submitter, opened: day, earns_extension: is_in_time }]
}

pub spec fn Request.may_conclude(self, submitter: Name, day: Day) -> Bool {
  @consultations.first_where(each => each.is_open_with(submitter)) is some(open)
    and day >= open.opened
}

// That submitter's open consultation has ended on that day, and the others are as they were.
pub spec fn Request.is_after_conclude(self, before: Request, submitter: Name, day: Day) -> Bool {
  earlier = before.consultations
  @closure is none
    and earlier.find_where(each => each.is_open_with(submitter)) is some(at)
    and @consultations == earlier.with_item_at(at, Consultation { ..earlier[at], concluded: day })
}

pub spec fn Request.may_close(self, day: Day) -> Bool {
  @closure is none
    and day >= @received
    and @consultations.all(each => each.concluded is some(end) and end <= day)
}

pub spec fn Request.is_after_close(self, before: Request, day: Day, calendar: Calendar) -> Bool {
  @consultations == before.consultations
    and @closure is some(closure)
    and closure.day == day
    and closure.deadline == before.deadline(calendar)
}

// That submitter's last consultation, which was open since that day, is gone.
pub spec fn Request.is_after_undo_consult(
  self,
  before: Request,
  submitter: Name,
  day: Day,
) -> Bool {
  earlier = before.consultations
  before.closure is none
    and @closure is none
    and earlier.find_last_where(each => each.submitter == submitter) is some(at)
    and earlier[at].opened == day
    and earlier[at].concluded is none
    and @consultations == earlier.without(at)
}

// That submitter's last consultation, which had ended on that day, is open again.
pub spec fn Request.is_after_undo_conclude(
  self,
  before: Request,
  submitter: Name,
  day: Day,
) -> Bool {
  earlier = before.consultations
  before.closure is none
    and @closure is none
    and earlier.find_last_where(each => each.submitter == submitter) is some(at)
    and earlier[at].concluded == day
    and @consultations == earlier.with_item_at(at, Consultation { ..earlier[at], concluded: none })
}

pub spec fn Request.is_after_undo_close(self, before: Request, day: Day) -> Bool {
  before.closure?.day == day and @closure is none and @consultations == before.consultations
}

// Its original deadline, and which consultations were in time, are what its date of receipt, its
// own periods and those holidays give.
spec fn Request.is_counted_by(self, calendar: Calendar) -> Bool {
  is_worked(calendar, @original_deadline)
    and days_worked(calendar, @received, @original_deadline) == @terms.statutory_days
    and @consultations.all(each => each.earns_extension == (each.opened <= @original_deadline))
}

pub spec fn Request.may_redate(self, day: Day, calendar: Calendar) -> Bool {
  @closure is none
    and not (day == @received and @is_counted_by(calendar))
    and @consultations.all(each => day <= each.opened)
}

// It's counted from that day by its own periods, and has the same consultations, each judged again.
pub spec fn Request.is_after_redate(self, before: Request, day: Day, calendar: Calendar) -> Bool {
  @id == before.id
    and @received == day
    and @terms == before.terms
    and calendar.add_working_days(day, @terms.statutory_days) returns _
    and @original_deadline == calendar.add_working_days(day, @terms.statutory_days)
    and @closure is none
    and @consultations == before.consultations.map(each => Consultation {
      ..each,
      earns_extension: each.opened <= @original_deadline,
    })
}

spec fn keeps_deadline(before: Request, after: Request) -> Bool {
  every calendar: Calendar {
    if before.deadline(calendar) returns deadline { after.deadline(calendar) == deadline }
  }
}

// ## Changes

pub fn Request.consult(edit self, submitter: Name, day: Day, calendar: Calendar) {
  claim succeeds == (old self).may_consult(submitter, day)
  claim if succeeds { @is_after_consult(old self, submitter, day, calendar) }
  claim if fails { identical(self, old self) }

  // Once the request is extended, another consultation gains the office no time.
  claim if (old self).is_extended() { keeps_deadline(old self, self) }

  @check_open()
  if @find_open_consultation(submitter) is not none { fail Refusal.already_consulting }
  if day < @received or @has_concluded_since(submitter, day) { fail Refusal.date_too_early }
  if @consultations.size >= max_consultations { fail Refusal.too_many_consultations }

  earns_extension = day <= @deadline(calendar).statutory
  @consultations.push(Consultation { submitter, opened: day, earns_extension })
}

pub fn Request.conclude(edit self, submitter: Name, day: Day) {
  claim succeeds == (old self).may_conclude(submitter, day)
  claim if succeeds { @is_after_conclude(old self, submitter, day) }
  claim if fails { identical(self, old self) }
  claim keeps_deadline(old self, self)

  @check_open()
  index = @find_open_consultation(submitter) else fail Refusal.not_consulting
  if day < @consultations[index].opened { fail Refusal.date_too_early }
  @consultations[index].concluded = day
}

pub fn Request.close(edit self, day: Day, calendar: Calendar) {
  claim succeeds == (old self).may_close(day)
  claim if succeeds { @is_after_close(old self, day, calendar) }
  claim @deadline(calendar) == (old self).deadline(calendar)
  claim if fails { identical(self, old self) }

  @check_open()
  if @consultations.any(each => each.concluded is none) { fail Refusal.still_consulting }
  if day < @received or @consultations.any(each => each.concluded is some(end) and day < end) {
    fail Refusal.date_too_early
  }

  @closure = Closure { day, deadline: @deadline(calendar) }
}

// ## Corrections

pub fn Request.redate(edit self, day: Day, calendar: Calendar) {
  claim succeeds == (old self).may_redate(day, calendar)
  claim if succeeds { @is_after_redate(old self, day, calendar) }
  claim if fails { identical(self, old self) }

  // **No wrong count outlasts it.** It's refused as needless only if there's nothing to put right.
  claim if succeeds or fails Refusal.same_date { @is_counted_by(calendar) }

  // The earlier original deadline leaves no trace, even if it was later than the new one.
  claim if succeeds and @deadline(calendar) returns deadline {
    deadline.statutory == @original_deadline
  }

  @check_open()
  if @consultations.any(each => each.opened < day) { fail Refusal.date_too_late }

  // Even the same date can give another count, if the holidays have changed.
  original = calendar.add_working_days(day, @terms.statutory_days)
  judged =
    @consultations.map(each => Consultation { ..each, earns_extension: each.opened <= original })
  if day == @received and original == @original_deadline and judged == @consultations {
    fail Refusal.same_date
  }

  @received = day
  @original_deadline = original
  @consultations = judged
}

// This and the next two each undo a change, which has to be one that no later change relies on.
pub fn Request.undo_consult(edit self, submitter: Name, day: Day) {
  claim @is_after_undo_consult(old self, submitter, day)

  index = @last_consultation_with(submitter)
  last = @consultations[index]
  if last.opened != day or last.concluded is not none { panic("that CONSULT is their last entry") }
  _ = @consultations.remove(index)
}

pub fn Request.undo_conclude(edit self, submitter: Name, day: Day) {
  claim @is_after_undo_conclude(old self, submitter, day)
  claim keeps_deadline(old self, self)

  index = @last_consultation_with(submitter)
  if @closure is not none or @consultations[index].concluded != day {
    panic("that CONCLUDE is their last entry, and no CLOSE stands")
  }

  @consultations[index].concluded = none
}

pub fn Request.undo_close(edit self, day: Day) {
  claim @is_after_undo_close(old self, day)

  if @closure?.day != day { panic("that CLOSE stands") }
  @closure = none
}

// ## Lookups

fn Request.last_consultation_with(self, submitter: Name) -> Size {
  @consultations.find_last_where(each => each.submitter == submitter)
    else panic("a standing entry's consultation is on its request")
}

pub fn Request.check_open(self) {
  if @closure is not none { fail Refusal.request_closed }
}

fn Request.find_open_consultation(self, submitter: Name) -> Size? {
  @consultations.find_where(each => each.concluded is none and each.submitter == submitter)
}

// The day itself counts, or a CONCLUDE that's sent again could end a consultation reopened that
// day.
fn Request.has_concluded_since(self, submitter: Name, day: Day) -> Bool {
  @consultations.any(
    each => each.concluded is some(end) and end >= day and each.submitter == submitter
  )
}
