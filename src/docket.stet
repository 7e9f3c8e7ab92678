// All that has been entered under one id: its history, and the request that its standing
// entries describe. An entry stands until it's struck.
import bytes { Bytes }
import ./calendar { Calendar, Day }
import ./refusal { Refusal }
import ./request { Consultation, Name, Request, Terms, is_like_date }

const max_strikes = 1_000

// What a caseworker says has happened to a request.
pub type Event =
  | receive(day: Day)
  | consult(submitter: Name, day: Day)
  | conclude(submitter: Name, day: Day)
  | close(day: Day)

pub fn Event.day(self) -> Day {
  match self {
    :receive(day) | :consult(_, day) | :conclude(_, day) | :close(day) => day
  }
}

pub type Reason = Text where 1 <= it.size <= 200 and it.bytes.all(byte => byte is ' '..='~')

// When an entry was struck, and why.
pub data Strike { day: Day, reason: Reason }

pub data Entry {
  event: Event,
  struck: Strike? = none,
  is_reentered: Bool = false,
  is_by_conclude_all: Bool = false,  // It's only there so that a resend can be refused.
}

pub type Docket {
  pub readonly id: Name,
  pub readonly entries: List<Entry> = [],  // Caseworkers number them from 1.
  pub readonly request: Request? = none,   // There's none while no RECEIVE stands.
}
  claim if @request is some(request) { request.id == @id }

  // **A history only grows.**
  claim every method { @continues(old self) }

pub Docket is Bytes

pub fn Docket.new(id: Name) -> Docket { Docket { id } }

// Earlier builds saved no history, so this writes one from what they did save.
pub fn Docket.from_old(take request: Request) -> Docket {
  claim result.id == request.id and result.request == request
  claim result.is_faithful() and result.entries.all(entry => entry.struck is none)

  var entries: List<Entry> = [Entry { event: :receive(request.received) }]
  for at, each in request.consultations {
    invariant every event: Event {
      times_standing(entries, event)
        == times_in(request.consultations[..at], event)
          + if event == :receive(request.received) { 1 } else { 0 }
    }

    entries.push(Entry { event: :consult(each.submitter, each.opened) })
    if each.concluded is some(day) {
      entries.push(Entry { event: :conclude(each.submitter, day) })
    }
  }

  if request.closure is some(closure) { entries.push(Entry { event: :close(closure.day) }) }
  Docket { id: request.id, entries, request }
}

// Returns the deadline of a request that's open, and otherwise none.
pub fn Docket.open_deadline(self, calendar: Calendar) -> Day? {
  request = try @request
  if request.closure is none { request.deadline(calendar).due } else { none }
}

pub fn Docket.strike_count(self) -> Size { @entries.count(entry => entry.struck is not none) }

// ## Additions

pub fn Docket.enter(edit self, event: Event, terms: Terms, calendar: Calendar) {
  claim succeeds == ((old self).allows(event) and not (old self).has_struck(event))
  claim if succeeds { @is_after_enter(old self, event, terms, calendar) }
  claim if fails { identical(self, old self) }

  request = @request_after(event, terms, calendar)
  @check_not_struck(event)

  @request = request
  @entries.push(Entry { event })
}

// Enters a CONCLUDE for each open consultation, or for none if any of them is refused.
pub fn Docket.conclude_all(edit self, day: Day) {
  claim succeeds == (old self).may_conclude_all(day)
  claim if succeeds { @is_after_conclude_all(old self, day) }
  claim if fails { identical(self, old self) }

  // It leaves nobody to hold up a CLOSE, and ends no consultation before it began.
  claim if succeeds and old @request is some(before) {
    @request is some(now) and every at, each in before.consultations {
      now.consultations.get(at)?.concluded is some(end)
        and (each.concluded == end or (each.concluded is none and each.opened <= end))
    }
  }

  was = @request else fail Refusal.no_such_request
  was.check_open()

  var request = copy was, added = List<Entry>()
  for at, each in was.consultations {
    invariant request.consultations
      == all_ended(was.consultations[..at], day) + was.consultations[at..]
    invariant added == conclusions(was.consultations[..at], day)
    invariant every done in was.consultations[..at] {
      if done.concluded is none {
        done.opened <= day and not @has_struck(:conclude(done.submitter, day))
      }
    }

    if each.concluded is none {
      event: Event = :conclude(each.submitter, day)
      request.conclude(each.submitter, day)
      @check_not_struck(event)
      added.push(Entry { event, is_by_conclude_all: true })
    }
  }

  if added.is_empty() { fail Refusal.not_consulting }

  // A resend would otherwise end the consultations that were entered or reopened since.
  if @entries.any(entry => entry.is_by_conclude_all and entry.event.day() == day) {
    fail Refusal.already_concluded
  }

  @request = request
  @entries.append(added)
}

pub fn Docket.reenter(edit self, entry_number: Int, today: Day, terms: Terms, calendar: Calendar) {
  claim succeeds == (old self).may_reenter(entry_number, today)
  claim if succeeds { @is_after_reenter(old self, entry_number, terms, calendar) }
  claim if fails { identical(self, old self) }

  at = @find(entry_number)
  entry = @entries[at]
  if entry.struck is none { fail Refusal.not_struck }
  if entry.is_reentered { fail Refusal.already_reentered }

  // The parser checks these of a command that's typed. The entry may be an earlier build's, and the
  // date at the office may have gone back since.
  event = entry.event
  if event is :consult(submitter, _) and is_like_date(submitter) { fail Refusal.bad_name }
  if event.day() > today { fail Refusal.future_date }

  @request = @request_after(event, terms, calendar)
  @entries.push(Entry { event })
  @entries[at].is_reentered = true
}

fn Docket.check_not_struck(self, event: Event) {
  if @entries.any(entry => entry.struck is not none and entry.event == event) {
    fail Refusal.struck
  }
}

fn Docket.request_after(self, event: Event, terms: Terms, calendar: Calendar) -> Request {
  var request = @request else {
    :receive(day) = event else fail Refusal.no_such_request
    return Request(@id, day, terms, calendar)
  }

  match event {
    :receive(_) => fail Refusal.request_exists
    :consult(submitter, day) => request.consult(submitter, day, calendar)
    :conclude(submitter, day) => request.conclude(submitter, day)
    :close(day) => request.close(day, calendar)
  }

  request
}

// ## Corrections

pub fn Docket.strike(edit self, entry_number: Int, strike: Strike) {
  claim succeeds == (old self).may_strike(entry_number)
  claim if succeeds { @is_after_strike(old self, entry_number, strike) }
  claim if fails { identical(self, old self) }

  at = @find_standing(entry_number)
  if @is_relied_on(at) { fail Refusal.relied_on }
  @check_room_to_strike()

  @request = @request_without(@entries[at].event)
  @entries[at].struck = strike
}

pub fn Docket.redate(edit self, entry_number: Int, day: Day, strike: Strike, calendar: Calendar) {
  claim succeeds == (old self).may_redate(entry_number, day, calendar)
  claim if succeeds {
    @is_after_redate(old self, entry_number, day, strike, calendar)
  }

  claim if fails { identical(self, old self) }

  at = @find_standing(entry_number)
  if @entries[at].event is not :receive(_) { fail Refusal.not_a_receipt }
  var request = @standing_request()
  request.redate(day, calendar)
  @check_room_to_strike()

  @request = request
  @entries[at].struck = strike
  @entries.push(Entry { event: :receive(day) })
}

fn Docket.is_relied_on(self, at: Size) -> Bool {
  proved require at < @entries.size

  match @entries[at].event {
    // After a REDATE, the RECEIVE isn't the first entry that stands.
    :receive(_) => @entries.any(entry => entry.struck is none and entry.event is not :receive(_))
    :consult(submitter, _) | :conclude(submitter, _) => @request?.closure is not none
      or @entries[at + 1..].any(entry => entry.struck is none and entry.event.is_with(submitter))
    :close(_) => false
  }
}

fn Event.is_with(self, submitter: Name) -> Bool {
  self is :consult(named, _) | :conclude(named, _) and named == submitter
}

fn Docket.request_without(self, event: Event) -> Request? {
  var request = @standing_request()
  match event {
    :receive(_) => return none
    :consult(submitter, day) => request.undo_consult(submitter, day)
    :conclude(submitter, day) => request.undo_conclude(submitter, day)
    :close(day) => request.undo_close(day)
  }

  request
}

fn Docket.standing_request(self) -> Request {
  @request else panic("an entry stands only while a RECEIVE does")
}

fn Docket.check_room_to_strike(self) {
  if @strike_count() >= max_strikes { fail Refusal.too_many_strikes }
}

// ## Finding an entry

// Returns where the entry with that number is in the list.
fn Docket.find(self, entry_number: Int) -> Size {
  if not 1 <= entry_number <= @entries.size { fail Refusal.no_such_entry }
  entry_number - 1
}

fn Docket.find_standing(self, entry_number: Int) -> Size {
  at = @find(entry_number)
  if @entries[at].struck is not none { fail Refusal.already_struck }
  at
}

// ## What the claims mean

// It has every entry that it had `before`, under the same number, and those that were struck still
// are, with the same date and reason. None gets its REENTER back.
pub spec fn Docket.continues(self, before: Docket) -> Bool {
  @id == before.id and @entries.size >= before.entries.size and every at, was in before.entries {
    now = @entries[at]
    now.event == was.event
      and now.is_by_conclude_all == was.is_by_conclude_all
      and if was.struck is not none { now.struck == was.struck }
      and if was.is_reentered { now.is_reentered }
  }
}

// Each standing entry shows in its request once, and its request shows nothing else.
pub spec fn Docket.is_faithful(self) -> Bool {
  every event: Event { times_standing(@entries, event) == @times_shown(event) }
}

pub spec fn times_standing(entries: [Entry], event: Event) -> Int {
  entries.count(entry => entry.struck is none and entry.event == event)
}

pub spec fn Docket.times_shown(self, event: Event) -> Int {
  request = @request else return 0
  match event {
    :receive(day) => if request.received == day { 1 } else { 0 }
    :consult(_, _) | :conclude(_, _) => times_in(request.consultations, event)
    :close(day) => if request.closure?.day == day { 1 } else { 0 }
  }
}

spec fn times_in(consultations: [Consultation], event: Event) -> Int {
  match event {
    :consult(submitter, day) =>
      consultations.count(each => each.submitter == submitter and each.opened == day)
    :conclude(submitter, day) =>
      consultations.count(each => each.submitter == submitter and each.concluded == day)
    :receive(_) | :close(_) => 0
  }
}

pub spec fn Docket.has_struck(self, event: Event) -> Bool {
  any entry in @entries { entry.event == event and entry.struck is not none }
}

pub spec fn Docket.has_concluded_all(self, day: Day) -> Bool {
  any entry in @entries { entry.is_by_conclude_all and entry.event.day() == day }
}

pub spec fn Docket.entry(self, entry_number: Int) -> Entry? {
  if 1 <= entry_number <= @entries.size { @entries[entry_number - 1] } else { none }
}

pub spec fn Docket.allows(self, event: Event) -> Bool {
  request = @request else return event is :receive(_)
  match event {
    :receive(_) => false
    :consult(submitter, day) => request.may_consult(submitter, day)
    :conclude(submitter, day) => request.may_conclude(submitter, day)
    :close(day) => request.may_close(day)
  }
}

pub spec fn Docket.is_after_enter(
  self,
  before: Docket,
  event: Event,
  terms: Terms,
  calendar: Calendar,
) -> Bool {
  @entries == before.entries + [Entry { event }] and @shows(before, event, terms, calendar)
}

// Its request is the one from `before`, as that event leaves it.
spec fn Docket.shows(self, before: Docket, event: Event, terms: Terms, calendar: Calendar) -> Bool {
  now = @request else return false
  if event is :receive(day) {
    return Request(@id, day, terms, calendar) returns _
      and now == Request(@id, day, terms, calendar)
  }

  before.request is some(was) and now.has_start_of(was) and match event {
    :receive(_) => false
    :consult(submitter, day) => now.is_after_consult(was, submitter, day, calendar)
    :conclude(submitter, day) => now.is_after_conclude(was, submitter, day)
    :close(day) => now.is_after_close(was, day, calendar)
  }
}

pub spec fn Docket.may_conclude_all(self, day: Day) -> Bool {
  @request is some(request)
    and not @has_concluded_all(day)
    and request.consultations.any(each => each.concluded is none)
    and every each in request.consultations {
      if each.concluded is none {
        each.opened <= day and not @has_struck(:conclude(each.submitter, day))
      }
    }
}

// Each consultation that was open has ended on that day and has an entry, in the same order. The
// others are as they were.
pub spec fn Docket.is_after_conclude_all(self, before: Docket, day: Day) -> Bool {
  before.request is some(was)
    and @request is some(now)
    and now.has_start_of(was)
    and now.closure is none
    and now.consultations == all_ended(was.consultations, day)
    and @entries == before.entries + conclusions(was.consultations, day)
}

spec fn all_ended(consultations: [Consultation], day: Day) -> [Consultation] {
  consultations.map(each => Consultation { ..each, concluded: each.concluded else day })
}

spec fn conclusions(consultations: [Consultation], day: Day) -> [Entry] {
  consultations
    .filter(each => each.concluded is none)
    .map(each => Entry { event: :conclude(each.submitter, day), is_by_conclude_all: true })
}

spec fn Docket.has_room_to_strike(self) -> Bool {
  @entries.count(entry => entry.struck is not none) < 1_000
}

pub spec fn Docket.may_strike(self, entry_number: Int) -> Bool {
  @entry(entry_number) is some(entry)
    and entry.struck is none
    and @has_room_to_strike()
    and match entry.event {
      :receive(_) => every other in @entries {
        other.struck is not none or other.event is :receive(_)
      }
      :consult(submitter, _) | :conclude(submitter, _) => @request?.closure is none
        and every later in @entries[entry_number..] {
          if later.event is :consult(named, _) | :conclude(named, _) and named == submitter {
            later.struck is not none
          }
        }
      :close(_) => true
    }
}

pub spec fn Docket.is_after_strike(
  self,
  before: Docket,
  entry_number: Int,
  strike: Strike,
) -> Bool {
  entry = before.entry(entry_number) else return false
  @entries == before.entries.with_item_at(entry_number - 1, Entry { ..entry, struck: strike })
    and @has_undone(before, entry.event)
}

// Its request is the one from `before`, without that event.
spec fn Docket.has_undone(self, before: Docket, event: Event) -> Bool {
  was = before.request else return false
  now = @request else return event is :receive(_)
  now.has_start_of(was) and match event {
    :receive(_) => false
    :consult(submitter, day) => now.is_after_undo_consult(was, submitter, day)
    :conclude(submitter, day) => now.is_after_undo_conclude(was, submitter, day)
    :close(day) => now.is_after_undo_close(was, day)
  }
}

pub spec fn Docket.may_redate(self, entry_number: Int, day: Day, calendar: Calendar) -> Bool {
  @entry(entry_number) is some(entry)
    and entry.struck is none
    and entry.event is :receive(_)
    and @request is some(request)
    and request.may_redate(day, calendar)
    and @has_room_to_strike()
}

pub spec fn Docket.is_after_redate(
  self,
  before: Docket,
  entry_number: Int,
  day: Day,
  strike: Strike,
  calendar: Calendar,
) -> Bool {
  entry = before.entry(entry_number) else return false
  marked = before.entries.with_item_at(entry_number - 1, Entry { ..entry, struck: strike })
  @entries == marked + [Entry { event: :receive(day) }]
    and before.request is some(was)
    and @request is some(now)
    and now.is_after_redate(was, day, calendar)
}

pub spec fn Docket.may_reenter(self, entry_number: Int, today: Day) -> Bool {
  @entry(entry_number) is some(entry)
    and entry.struck is not none
    and not entry.is_reentered
    and not (entry.event is :consult(submitter, _) and is_like_date(submitter))
    and entry.event.day() <= today
    and @allows(entry.event)
}

pub spec fn Docket.is_after_reenter(
  self,
  before: Docket,
  entry_number: Int,
  terms: Terms,
  calendar: Calendar,
) -> Bool {
  entry = before.entry(entry_number) else return false
  marked = before.entries.with_item_at(entry_number - 1, Entry { ..entry, is_reentered: true })
  @entries == marked + [Entry { event: entry.event }]
    and @shows(before, entry.event, terms, calendar)
}
