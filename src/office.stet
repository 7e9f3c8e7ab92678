// All of the office's requests. This is the state that's saved, so nothing here reads the clock or
// a setting.
import bytes { Bytes }
import sorted
import server/state_machine
import ./calendar { Calendar, Day, is_worked }
import ./refusal { Refusal }
import ./request { Name, Request, Terms }

// The settings that deadlines depend on.
pub data Policy { terms: Terms, calendar: Calendar }

// A place in the queue, which is a deadline and then a request's number.
pub type Place = (Day, Size)

pub data QueueEntry { due: Day, id: Name }

pub type Office {
  pub readonly policy: Policy,

  // A request's number is its position in this list, which is the order that they were entered in.
  pub readonly requests: List<Request> = [],
  numbers: Map<Name, Size> = Map(),

  // The open requests, most urgent first. It's sorted throughout, which a binary heap isn't, so a
  // request can leave from the middle, and the queue can be read a page at a time.
  queue: sorted.SortedMap<Place, ()> = sorted.SortedMap.new(),
}
  // **Every request can be found by its id,** so no two share one.
  claim every id, number in @numbers { number < @requests.size and @requests[number].id == id }
  claim every number, request in @requests { @numbers.get(request.id) == number }

  // No request is ever dropped, counted from another start, or changed once it's closed.
  claim every pub method {
    @requests.size >= old @requests.size and every number, request in old @requests {
      @requests[number].id == request.id
        and @requests[number].received == request.received
        and @requests[number].terms == request.terms
        and @requests[number].original_deadline == request.original_deadline
        and if request.closure is not none { @requests[number] == request }
    }
  }

  // **The queue** has every open request, under its deadline, and nothing else.
  claim @queue.is_valid()
  claim every number, request in @requests {
    if request.closure is none { @queue.has((request.deadline(@policy.calendar).due, number)) }
  }
  claim every entry in @queue.entries() {
    entry.key.1 < @requests.size
      and @requests[entry.key.1].closure is none
      and @requests[entry.key.1].deadline(@policy.calendar).due == entry.key.0
  }
  claim every entry in @queue.entries() { is_worked(@policy.calendar, entry.key.0) }

// The first policy is a placeholder, which main replaces by a logged command before it listens.
pub fn Office.new() -> Office {
  terms = Terms { statutory_days: 1, extension_days: 1 }
  Office { policy: Policy { terms, calendar: Calendar { holidays: Set() } } }
}

// ## Changes

pub fn Office.set_policy(edit self, policy: Policy) {
  @policy = policy
  @queue.clear()
  for number, request in @requests {
    if request.closure is none {
      _ = @queue.put(place_of(request, number, policy.calendar), ())
    }
  }
}

pub fn Office.receive(edit self, id: Name, day: Day) {
  if @numbers.has(id) { fail Refusal.request_exists }
  @add(Request(id, day, @policy.terms, @policy.calendar))
}

pub fn Office.consult(edit self, id: Name, submitter: Name, day: Day) {
  number = @number_of(id)
  var request = @requests[number]
  request.consult(submitter, day, @policy.calendar)
  @update(number, request)
}

pub fn Office.conclude(edit self, id: Name, submitter: Name, day: Day) {
  number = @number_of(id)
  var request = @requests[number]
  request.conclude(submitter, day)
  @update(number, request)
}

pub fn Office.close(edit self, id: Name, day: Day) {
  number = @number_of(id)
  var request = @requests[number]
  request.close(day, @policy.calendar)
  @update(number, request)
}

// Stores a changed request, and moves it in the queue or takes it out.
fn Office.update(edit self, number: Size, take request: Request) {
  proved require number < @requests.size and request.id == @requests[number].id

  _ = @queue.remove(place_of(@requests[number], number, @policy.calendar))
  if request.closure is none {
    _ = @queue.put(place_of(request, number, @policy.calendar), ())
  }

  @requests[number] = request
}

fn Office.add(edit self, take request: Request) {
  proved require not @numbers.has(request.id)

  number = @requests.size
  @numbers[request.id] = number
  if request.closure is none {
    _ = @queue.put(place_of(request, number, @policy.calendar), ())
  }

  @requests.push(request)
}

// ## Reading

pub fn Office.request(self, id: Name) -> read Request {
  claim if @named(id) is some(request) { succeeds and result == request } else { fails }

  @requests[@number_of(id)]
}

pub fn Office.due_day(self, id: Name) -> Day {
  claim if @named(id) is some(request) {
    succeeds and result == request.deadline(@policy.calendar).due
  } else {
    fails
  }

  @request(id).deadline(@policy.calendar).due
}

// Lists up to `limit` open requests, from the front of the queue or from behind `after`. That entry
// marks a place, so the next page is right even if its request has since been extended or closed.
pub fn Office.queue_page(self, after: QueueEntry?, limit: Size) -> List<QueueEntry> {
  claim fails == (after is some(entry) and @named(entry.id) is none)
  claim if succeeds { @is_page(result, after, limit) }

  mark: Place? = if after is some(entry) { (entry.due, @number_of(entry.id)) } else { none }
  prove if after is some(entry) { mark is some(place) and place == @place_of_entry(entry) }

  var page = List<QueueEntry>()
  for entry in @queue_after(mark) {
    invariant every listed in page { @is_queued(listed) }
    invariant every listed in page { @is_behind(listed, after) }
    invariant every i in 1..page.size { @is_behind(page[i], page[i - 1]) }
    invariant every listed in page {
      every left in _rest.entries() { @place_of_entry(listed) < left.key }
    }

    invariant every place: Place {
      if @has_place(place) and is_past(place, mark) {
        page.any(listed => @place_of_entry(listed) == place)
          or _rest.entries().any(left => left.key == place)
      }
    }

    if page.size == limit { break }
    prove is_past(entry.key, mark)
    page.push(@entry_at(entry.key))
  }

  page
}

// Goes through the queue from behind `mark`, or from its front.
pub fn Office.queue_after(self, mark: Place?) -> sorted.Iter<Place, ()> {
  claim result.is_valid() and not result.is_reversed()
  claim every at, later in result.entries() {
    every i in 0..at { result.entries()[i].key < later.key }
  }

  claim every entry in result.entries() { @has_place(entry.key) and is_past(entry.key, mark) }
  claim every place: Place {
    if @has_place(place) and is_past(place, mark) {
      result.entries().any(entry => entry.key == place)
    }
  }

  if mark is some(place) { @queue.iter().greater_than(place) } else { @queue.iter() }
}

fn Office.entry_at(self, place: Place) -> QueueEntry {
  proved require @has_place(place)
  claim @is_queued(result) and @place_of_entry(result) == place

  (due, number) = place
  QueueEntry { due, id: @id_of(number) }
}

pub fn Office.request_count(self) -> Size { @requests.size }

pub fn Office.id_of(self, number: Size) -> Name {
  (@requests.get(number) else panic("the number came from the queue")).id
}

fn place_of(request: Request, number: Size, calendar: Calendar) -> Place {
  (request.deadline(calendar).due, number)
}

fn Office.number_of(self, id: Name) -> Size {
  claim succeeds == (@named(id) is not none)
  claim if succeeds { result < @requests.size and @named(id) == @requests[result] }

  @numbers.get(id) else fail Refusal.no_such_request
}

// ## Snapshots
// The queue and the numbers aren't saved, since they follow from the rest.

pub type SavedRow = policy(Policy) | request(Request)
pub SavedRow is Bytes

pub Office is state_machine.InRows {
  Row = SavedRow

  fn each_row(self, save: fn(take SavedRow)) {
    save(:policy(@policy))
    for request in @requests { save(:request(request)) }
  }

  fn restore(edit self, row: SavedRow) {
    match row {
      :policy(policy) => @set_policy(policy)
      :request(request) => {
        if @numbers.has(request.id) { panic("a snapshot has each id once") }
        @add(request)
      }
    }
  }
}

// ## What the claims mean

// The claims' own way to find a request, which doesn't rely on `numbers`.
pub spec fn Office.named(self, id: Name) -> Request? {
  @requests.first_where(request => request.id == id)
}

// Since `before`, no request has gone or been reopened, and no deadline has moved earlier.
pub spec fn Office.only_postpones(self, before: Office) -> Bool {
  identical(@policy, before.policy)
    and @requests.size >= before.requests.size
    and every number, was in before.requests {
      now = @requests[number]
      now.id == was.id
        and now.deadline(@policy.calendar).due >= was.deadline(@policy.calendar).due
        and if was.closure is not none { now.closure is not none }
    }
}

pub proof fn ids_are_distinct(office: Office) {
  claim every request in office.requests { office.named(request.id) == request }
  claim every number, request in office.requests {
    every earlier in office.requests[..number] { earlier.id != request.id }
  }
}

// By the claims on Office, this means that the request is open and that's its deadline.
pub spec fn Office.has_place(self, place: Place) -> Bool {
  claim if result {
    place.1 < @requests.size and is_worked(@policy.calendar, place.0)
  }

  @queue.has(place)
}

pub spec fn is_past(place: Place, mark: Place?) -> Bool {
  if mark is some(ahead) { ahead < place }
}

// It's an open request, with its deadline.
spec fn Office.is_queued(self, entry: QueueEntry) -> Bool {
  @named(entry.id) is some(request)
    and request.closure is none
    and entry.due == request.deadline(@policy.calendar).due
}

spec fn Office.place_of_entry(self, entry: QueueEntry) -> (Int, Int) {
  (entry.due, @requests.find_where(request => request.id == entry.id) else -1)
}

// It's due later than `mark`, or is due the same day and was entered later.
spec fn Office.is_behind(self, entry: QueueEntry, mark: QueueEntry?) -> Bool {
  if mark is some(ahead) { @place_of_entry(ahead) < @place_of_entry(entry) }
}

// The page has the open requests behind `after` in order, and leaves one out only if it's full of
// those that come first.
pub spec fn Office.is_page(self, page: [QueueEntry], after: QueueEntry?, limit: Int) -> Bool {
  page.size <= limit
    and every entry in page { @is_queued(entry) and @is_behind(entry, after) }
    and every i in 1..page.size { @is_behind(page[i], page[i - 1]) }
    and every place: Place {
      if @has_place(place) and (if after is some(ahead) { @place_of_entry(ahead) < place }) {
        page.any(listed => @place_of_entry(listed) == place)
          or (page.size == limit and page.all(listed => @place_of_entry(listed) < place))
      }
    }
}
