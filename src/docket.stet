// All that has been entered under one id: its history, and the request that those entries describe.
import bytes { Bytes }
import ./calendar { Calendar, Day }
import ./refusal { Refusal }
import ./request { Name, Request, Terms }

// What a caseworker says has happened to a request.
pub type Event =
  | receive(day: Day)
  | consult(submitter: Name, day: Day)
  | conclude(submitter: Name, day: Day)
  | close(day: Day)

pub data Entry { event: Event }

pub type Docket {
  pub readonly id: Name,
  pub readonly entries: List<Entry> = [],  // Caseworkers number them from 1.
  pub readonly request: Request? = none,
}
  claim if @request is some(request) { request.id == @id }

  // **A history only grows.**
  claim every method { @continues(old self) }

pub Docket is Bytes

pub fn Docket.new(id: Name) -> Docket { Docket { id } }

// Earlier builds saved no history, so this writes one from what they did save.
pub fn Docket.from_old(take request: Request) -> Docket {
  claim result.id == request.id and result.request == request

  var entries: List<Entry> = [Entry { event: :receive(request.received) }]
  for each in request.consultations {
    entries.push(Entry { event: :consult(each.submitter, each.opened) })
    if each.concluded is some(day) {
      entries.push(Entry { event: :conclude(each.submitter, day) })
    }
  }

  if request.closure is some(closure) { entries.push(Entry { event: :close(closure.day) }) }
  Docket { id: request.id, entries, request }
}

// Returns the deadline of a request that's open, and otherwise none.
pub fn Docket.open_deadline(self, calendar: Calendar) -> Day? {
  request = try @request
  if request.closure is none { request.deadline(calendar).due } else { none }
}

// ## Changes

pub fn Docket.enter(edit self, event: Event, terms: Terms, calendar: Calendar) {
  claim succeeds == (old self).allows(event)
  claim if succeeds { @is_after_enter(old self, event, terms, calendar) }
  claim if fails { identical(self, old self) }

  @request = @request_after(event, terms, calendar)
  @entries.push(Entry { event })
}

fn Docket.request_after(self, event: Event, terms: Terms, calendar: Calendar) -> Request {
  var request = @request else {
    :receive(day) = event else fail Refusal.no_such_request
    return Request(@id, day, terms, calendar)
  }

  match event {
    :receive(_) => fail Refusal.request_exists
    :consult(submitter, day) => request.consult(submitter, day, calendar)
    :conclude(submitter, day) => request.conclude(submitter, day)
    :close(day) => request.close(day, calendar)
  }

  request
}

// ## What the claims mean

// It has every entry that it had `before`, under the same number.
pub spec fn Docket.continues(self, before: Docket) -> Bool {
  @id == before.id
    and @entries.size >= before.entries.size
    and every at, was in before.entries { @entries[at].event == was.event }
}

pub spec fn Docket.allows(self, event: Event) -> Bool {
  request = @request else return event is :receive(_)
  match event {
    :receive(_) => false
    :consult(submitter, day) => request.may_consult(submitter, day)
    :conclude(submitter, day) => request.may_conclude(submitter, day)
    :close(day) => request.may_close(day)
  }
}

pub spec fn Docket.is_after_enter(
  self,
  before: Docket,
  event: Event,
  terms: Terms,
  calendar: Calendar,
) -> Bool {
  @entries == before.entries + [Entry { event }] and @shows(before, event, terms, calendar)
}

// Its request is the one from `before`, as that event leaves it.
spec fn Docket.shows(self, before: Docket, event: Event, terms: Terms, calendar: Calendar) -> Bool {
  now = @request else return false
  if event is :receive(day) { return now == Request(@id, day, terms, calendar) }
  before.request is some(was) and now.has_start_of(was) and match event {
    :receive(_) => false
    :consult(submitter, day) => now.is_after_consult(was, submitter, day, calendar)
    :conclude(submitter, day) => now.is_after_conclude(was, submitter, day)
    :close(day) => now.is_after_close(was, day, calendar)
  }
}
