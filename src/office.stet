// All of the office's requests. This is the state that's saved, so nothing here reads the clock or
// a setting.
import bytes { Bytes }
import sorted
import server/state_machine
import ./calendar { Calendar, Day, is_worked }
import ./docket { Docket, Event, Strike }
import ./refusal { Refusal }
import ./request { Name, Request, Terms }

// The settings that deadlines depend on.
pub data Policy { terms: Terms, calendar: Calendar }

// A place in the queue, which is a deadline and then a docket's position.
pub type Place = (Day, Size)

// An open request, as QUEUE lists it.
pub data QueueLine { due: Day, id: Name }

// A *correction* strikes an entry, as STRIKE and REDATE do. An *addition* only adds entries, as
// REENTER does too.
pub type ChangeKind = addition | correction

pub type Office {
  pub readonly policy: Policy,

  // A docket's *position* is its index in this list, which is in the order that the ids were first
  // entered.
  pub readonly dockets: List<Docket> = [],
  positions: Map<Name, Size> = Map(),

  // A request gets the next *stamp* whenever it enters the queue or a correction moves it, which
  // tells the reminders that it's news. The stamps are saved, because the engine may load the
  // office again under a connected watcher, as it does when the disk is full.
  pub readonly stamps: List<Size> = [],  // By position.
  pub readonly next_stamp: Size = 0,

  // The open requests, most urgent first. It's sorted throughout, which a binary heap isn't, so a
  // request can leave from the middle, and the queue can be read a page at a time.
  queue: sorted.SortedMap<Place, ()> = sorted.SortedMap.new(),
}
  // **Every request can be found by its id,** so no two share one.
  claim every id, position in @positions {
    position < @dockets.size and @dockets[position].id == id
  }
  claim every position, docket in @dockets { @positions.get(docket.id) == position }

  // The next stamp is the lowest that's past them all, so it needn't be saved.
  claim @stamps.size == @dockets.size
  claim every stamp in @stamps { stamp < @next_stamp }
  claim @next_stamp == 0 or @stamps.has(@next_stamp - 1)

  // **No history is lost,** and no id loses its position.
  claim every pub method {
    @dockets.size >= old @dockets.size
      and every position, was in old @dockets { @dockets[position].continues(was) }
  }

  // A refused change leaves no trace.
  claim every pub method {
    if fails { identical(self, old self) }
  }

  // Only a correction drops a request, counts it from another start, or changes one that's closed.
  claim every pub method except [strike, redate] {
    every position, docket in old @dockets {
      if docket.request is some(was) {
        @dockets.get(position)?.request is some(now)
          and now.has_start_of(was)
          and if was.closure is not none { now == was }
      }
    }
  }

  // **The queue** has every open request, under its deadline, and nothing else.
  claim @queue.is_valid()
  claim every position, docket in @dockets {
    if docket.request is some(request) and request.closure is none {
      @queue.has((request.deadline(@policy.calendar).due, position))
    }
  }
  claim every queued in @queue.entries() {
    queued.key.1 < @dockets.size
      and @dockets[queued.key.1].request is some(request)
      and request.closure is none
      and request.deadline(@policy.calendar).due == queued.key.0
  }
  claim every queued in @queue.entries() { is_worked(@policy.calendar, queued.key.0) }

// The first policy is a placeholder, which main replaces by a logged command before it listens.
pub fn Office.new() -> Office {
  terms = Terms { statutory_days: 1, extension_days: 1 }
  Office { policy: Policy { terms, calendar: Calendar { holidays: Set() } } }
}

// ## Settings

pub fn Office.set_policy(edit self, policy: Policy) {
  claim identical(@policy, policy) and @dockets == old @dockets and @stamps == old @stamps

  @policy = policy
  @queue.clear()
  for position, docket in @dockets {
    if docket.open_deadline(policy.calendar) is some(due) { _ = @queue.put((due, position), ()) }
  }
}

// ## Additions

pub fn Office.enter(edit self, id: Name, event: Event) {
  spec was = (old self).docket_or_empty(id)
  claim succeeds == (was.allows(event) and not was.has_struck(event))
  claim if succeeds {
    @find_docket(id) is some(now)
      and now.is_after_enter(was, event, @policy.terms, @policy.calendar)
  }

  claim if succeeds { @is_after_entry(old self, id, event) }
  claim @changes_only(old self, id)

  if @positions.get(id) is some(position) {
    @update(
      position,
      :addition,
      (docket, policy) => docket.enter(event, policy.terms, policy.calendar),
    )
  } else {
    var docket = Docket(id)
    docket.enter(event, @policy.terms, @policy.calendar)
    @add(docket, @next_stamp)
  }
}

pub fn Office.conclude_all(edit self, id: Name, day: Day) {
  spec was = (old self).docket_or_empty(id)
  claim succeeds == was.may_conclude_all(day)
  claim if succeeds {
    @find_docket(id) is some(now) and now.is_after_conclude_all(was, day)
  }

  claim @changes_only(old self, id)
  claim @keeps_every_deadline(old self)
  claim if succeeds {
    @marks_news(old self, :addition) and @hides_nothing(old self)
  }

  @update(@position_of(id), :addition, (docket, _) => docket.conclude_all(day))
}

pub fn Office.reenter(edit self, id: Name, entry_number: Int, today: Day) {
  spec was = (old self).docket_or_empty(id)
  claim succeeds == was.may_reenter(entry_number, today)
  claim if succeeds {
    @find_docket(id) is some(now)
      and now.is_after_reenter(was, entry_number, @policy.terms, @policy.calendar)
  }

  claim if succeeds {
    was.entry(entry_number) is some(struck) and @is_after_entry(old self, id, struck.event)
  }

  claim @changes_only(old self, id)

  @update(
    @position_of(id),
    :addition,
    (docket, policy) => docket.reenter(entry_number, today, policy.terms, policy.calendar),
  )
}

// ## Corrections

pub fn Office.strike(edit self, id: Name, entry_number: Int, strike: Strike) {
  spec was = (old self).docket_or_empty(id)
  claim succeeds == was.may_strike(entry_number)
  claim if succeeds {
    @find_docket(id) is some(now) and now.is_after_strike(was, entry_number, strike)
  }

  claim @changes_only(old self, id) and @extends_nothing(old self)
  claim if succeeds {
    @marks_news(old self, :correction) and @hides_nothing(old self)
  }

  @update(@position_of(id), :correction, (docket, _) => docket.strike(entry_number, strike))
}

pub fn Office.redate(edit self, id: Name, entry_number: Int, day: Day, strike: Strike) {
  spec was = (old self).docket_or_empty(id)
  claim succeeds == was.may_redate(entry_number, day, @policy.calendar)
  claim if succeeds {
    @find_docket(id) is some(now)
      and now.is_after_redate(was, entry_number, day, strike, @policy.calendar)
  }

  claim @changes_only(old self, id)
  claim if succeeds {
    @marks_news(old self, :correction) and @hides_nothing(old self)
  }

  @update(
    @position_of(id),
    :correction,
    (docket, policy) => docket.redate(entry_number, day, strike, policy.calendar),
  )
}

// ## Keeping the queue in step

// Changes a docket in place, since its history may be long, and then moves its request in the queue
// or takes it out.
inline fn Office.update(
  edit self,
  position: Size,
  kind: ChangeKind,
  change: fn(edit Docket, Policy) fails Refusal,
) {
  proved require position < @dockets.size

  was_due = @dockets[position].open_deadline(@policy.calendar)
  change(edit @dockets[position], @policy)
  now_due = @dockets[position].open_deadline(@policy.calendar)
  if was_due is some(due) { _ = @queue.remove((due, position)) }
  if now_due is some(due) {
    _ = @queue.put((due, position), ())
    if was_due is none or (kind is :correction and was_due != due) {
      @stamps[position] = @next_stamp
      @next_stamp += 1
    }
  }
}

fn Office.add(edit self, take docket: Docket, stamp: Size) {
  proved require not @positions.has(docket.id)

  position = @dockets.size
  @positions[docket.id] = position
  if docket.open_deadline(@policy.calendar) is some(due) { _ = @queue.put((due, position), ()) }
  @dockets.push(docket)
  @stamps.push(stamp)
  @next_stamp = max(@next_stamp, Size.of(stamp + 1) else panic("stamps count from 0"))
}

// ## Reading

pub fn Office.docket(self, id: Name) -> read Docket {
  claim if @find_docket(id) is some(docket) { succeeds and result == docket } else { fails }

  @dockets[@position_of(id)]
}

pub fn Office.request(self, id: Name) -> read Request {
  claim if @find_request(id) is some(request) { succeeds and result == request } else { fails }

  @docket(id).request else fail Refusal.no_such_request
}

pub fn Office.due_day(self, id: Name) -> Day {
  claim if @find_request(id) is some(request) {
    succeeds and result == request.deadline(@policy.calendar).due
  } else {
    fails
  }

  @request(id).deadline(@policy.calendar).due
}

// Lists up to `limit` open requests, from the front of the queue or from behind `after`. That line
// marks a place, so the next page is right even if its request has since moved or left the queue.
pub fn Office.queue_page(self, after: QueueLine?, limit: Size) -> List<QueueLine> {
  claim fails == (after is some(line) and @find_docket(line.id) is none)
  claim if succeeds { @is_page(result, after, limit) }

  mark: Place? = if after is some(line) { (line.due, @position_of(line.id)) } else { none }
  prove if after is some(line) { mark is some(place) and place == @place_of_line(line) }

  var page = List<QueueLine>()
  for queued in @queue_after(mark) {
    invariant every listed in page { @is_queued(listed) }
    invariant every listed in page { @is_behind(listed, after) }
    invariant every i in 1..page.size { @is_behind(page[i], page[i - 1]) }
    invariant every listed in page {
      every left in _rest.entries() { @place_of_line(listed) < left.key }
    }

    invariant every place: Place {
      if @has_place(place) and is_past(place, mark) {
        page.any(listed => @place_of_line(listed) == place)
          or _rest.entries().any(left => left.key == place)
      }
    }

    if page.size == limit { break }
    prove is_past(queued.key, mark)
    page.push(@line_at(queued.key))
  }

  page
}

// Goes through the queue from behind `mark`, or from its front.
pub fn Office.queue_after(self, mark: Place?) -> sorted.Iter<Place, ()> {
  claim result.is_valid() and not result.is_reversed()
  claim every at, later in result.entries() {
    every i in 0..at { result.entries()[i].key < later.key }
  }

  claim every queued in result.entries() { @has_place(queued.key) and is_past(queued.key, mark) }
  claim every place: Place {
    if @has_place(place) and is_past(place, mark) {
      result.entries().any(queued => queued.key == place)
    }
  }

  if mark is some(place) { @queue.iter().greater_than(place) } else { @queue.iter() }
}

fn Office.line_at(self, place: Place) -> QueueLine {
  proved require @has_place(place)
  claim @is_queued(result) and @place_of_line(result) == place

  (due, position) = place
  QueueLine { due, id: @id_of(position) }
}

pub fn Office.id_of(self, position: Size) -> Name {
  (@dockets.get(position) else panic("the position came from the queue")).id
}

fn Office.position_of(self, id: Name) -> Size {
  claim succeeds == (@find_docket(id) is not none)
  claim if succeeds {
    result < @dockets.size and @find_docket(id) == @dockets[result]
  }

  @positions.get(id) else fail Refusal.no_such_request
}

// ## Snapshots
// The queue and the positions aren't saved, since they follow from the rest.

pub type SavedRow =
  | policy(Policy)
  | request(Request)  // Only earlier builds wrote these.
  | docket(docket: Docket, stamp: Size)

pub SavedRow is Bytes

pub Office is state_machine.InRows {
  Row = SavedRow

  fn each_row(self, save: fn(take SavedRow)) {
    save(:policy(@policy))
    for position, docket in @dockets { save(:docket(docket, @stamps[position])) }
  }

  fn restore(edit self, row: SavedRow) {
    match row {
      :policy(policy) => @set_policy(policy)
      :request(request) => @restore_docket(Docket.from_old(request), @next_stamp)
      :docket(docket, stamp) => @restore_docket(docket, stamp)
    }
  }
}

fn Office.restore_docket(edit self, take docket: Docket, stamp: Size) {
  if @positions.has(docket.id) { panic("a snapshot has each id once") }
  @add(docket, stamp)
}

// ## What the claims mean

// The claims' own way to find a docket, which doesn't rely on `positions`. It's none for an id
// that has never been received.
pub spec fn Office.find_docket(self, id: Name) -> Docket? {
  @dockets.first_where(docket => docket.id == id)
}

// It's none too while the id's RECEIVE is struck.
pub spec fn Office.find_request(self, id: Name) -> Request? { @find_docket(id)?.request }

// An id that has never been received counts as having an empty docket.
pub spec fn Office.docket_or_empty(self, id: Name) -> Docket { @find_docket(id) else Docket(id) }

// Since `before`, no other id's docket has changed or been added, and the policy is the same.
pub spec fn Office.changes_only(self, before: Office, id: Name) -> Bool {
  identical(@policy, before.policy)
    and @dockets.size >= before.dockets.size
    and every position, was in before.dockets { @dockets[position].id == was.id }
    and every position, docket in @dockets {
      docket.id == id or before.dockets.get(position) == docket
    }
}

// The deadline of the request at that position, if it's open.
pub spec fn Office.due_if_open(self, position: Int) -> Day? {
  request = try @dockets.get(position)?.request
  if request.closure is none { request.deadline(@policy.calendar).due } else { none }
}

spec fn Office.is_after_entry(self, before: Office, id: Name, event: Event) -> Bool {
  @extends_only_for(before, id, event)
    and @keeps_deadlines_before(before, event.day())
    and @marks_news(before, :addition)
    and @hides_nothing(before)
}

spec fn Office.is_extended(self, position: Int) -> Bool {
  @dockets.get(position)?.request is some(request) and request.is_extended()
}

// The same requests are extended as `before`, and so is `id` if the event is a CONSULT in time.
pub spec fn Office.extends_only_for(self, before: Office, id: Name, event: Event) -> Bool {
  every position, docket in @dockets {
    is_earned = docket.id == id
      and event is :consult(_, day)
      and before.dockets.get(position)?.request is some(was)
      and day <= was.deadline(before.policy.calendar).statutory
    @is_extended(position) == (before.is_extended(position) or is_earned)
  }
}

pub spec fn Office.extends_nothing(self, before: Office) -> Bool {
  every position in 0..@dockets.size { before.is_extended(position) or not @is_extended(position) }
}

// Each deadline that was before that day is where it was.
pub spec fn Office.keeps_deadlines_before(self, before: Office, day: Day) -> Bool {
  every position, docket in before.dockets {
    if docket.request is some(was)
        and was.deadline(before.policy.calendar) returns missed
        and missed.due < day {
      @dockets.get(position)?.request is some(now)
        and now.deadline(@policy.calendar).due == missed.due
    }
  }
}

// Each request has the deadline that it had `before`, and is extended just if it was.
pub spec fn Office.keeps_every_deadline(self, before: Office) -> Bool {
  every position, docket in before.dockets {
    @is_extended(position) == before.is_extended(position)
      and if docket.request is some(was) and was.deadline(before.policy.calendar) returns kept {
        @dockets.get(position)?.request is some(now) and now.deadline(@policy.calendar) == kept
      }
  }
}

// A request has the next stamp if it has come into the queue, or a correction has moved it there.
// Any other keeps the stamp that it had.
pub spec fn Office.marks_news(self, before: Office, kind: ChangeKind) -> Bool {
  every position, stamp in @stamps {
    was_due = before.due_if_open(position)
    if @due_if_open(position) is some(due)
        and (was_due is none or (kind is :correction and was_due != due)) {
      stamp == before.next_stamp
    } else {
      before.stamps.get(position) == stamp
    }
  }
}

// It has had a new stamp since `before`.
pub spec fn Office.is_news(self, before: Office, position: Int) -> Bool {
  @stamps.get(position) is some(stamp) and stamp >= before.next_stamp
}

// Since `before`, no request has come into the queue or moved earlier in it, unless it's news.
pub spec fn Office.hides_nothing(self, before: Office) -> Bool {
  identical(@policy, before.policy)
    and @dockets.size >= before.dockets.size
    and @next_stamp >= before.next_stamp
    and every position, now in @dockets {
      @is_news(before, position)
        or (before.dockets.get(position) is some(was)
          and now.id == was.id
          and @stamps[position] == before.stamps[position]
          and if @due_if_open(position) is some(due) {
            before.due_if_open(position) is some(was_due) and due >= was_due
          })
    }
}

pub proof fn ids_are_distinct(office: Office) {
  claim every docket in office.dockets { office.find_docket(docket.id) == docket }
  claim every position, docket in office.dockets {
    every earlier in office.dockets[..position] { earlier.id != docket.id }
  }
}

// By the claims on Office, this means that the request is open and that's its deadline.
pub spec fn Office.has_place(self, place: Place) -> Bool {
  claim if result {
    place.1 < @dockets.size and is_worked(@policy.calendar, place.0)
  }

  @queue.has(place)
}

pub spec fn is_past(place: Place, mark: Place?) -> Bool {
  if mark is some(ahead) { ahead < place }
}

// It's an open request, with its deadline.
spec fn Office.is_queued(self, line: QueueLine) -> Bool {
  @find_request(line.id) is some(request)
    and request.closure is none
    and line.due == request.deadline(@policy.calendar).due
}

spec fn Office.place_of_line(self, line: QueueLine) -> (Int, Int) {
  (line.due, @dockets.find_where(docket => docket.id == line.id) else -1)
}

// It's due later than `mark`, or is due the same day and was entered later.
spec fn Office.is_behind(self, line: QueueLine, mark: QueueLine?) -> Bool {
  if mark is some(ahead) { @place_of_line(ahead) < @place_of_line(line) }
}

// The page has the open requests behind `after` in order, and leaves one out only if it's full of
// those that come first.
pub spec fn Office.is_page(self, page: [QueueLine], after: QueueLine?, limit: Int) -> Bool {
  page.size <= limit
    and every line in page { @is_queued(line) and @is_behind(line, after) }
    and every i in 1..page.size { @is_behind(page[i], page[i - 1]) }
    and every place: Place {
      if @has_place(place) and (if after is some(ahead) { @place_of_line(ahead) < place }) {
        page.any(listed => @place_of_line(listed) == place)
          or (page.size == limit and page.all(listed => @place_of_line(listed) < place))
      }
    }
}
