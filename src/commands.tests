// Compares the Office with a plain model, which is written from SPEC.md and NOTES.md and calls none
// of the program's functions. Its days are counts from Monday 2027-03-01.
import ./calendar { Calendar }
import ./office { SavedRow }
import ./refusal { Refusal }
import ./reminders { Progress, Urgency }
import ./request { Terms }

// There are few of each, so that steps often meet.
type Id = a | b | c
type Submitter = acme | birch
type Offset = Int where 0 <= it <= 20
type Length = Int where 1 <= it <= 6

type Step =
  | configure(statutory_days: Length, extension_days: Length, holidays: List<Offset>)
  | receive(Id, Offset)
  | consult(Id, Submitter, Offset)
  | conclude(Id, Submitter, Offset)
  | close(Id, Offset)
  | snapshot

// ## The model

data ModelRequest {
  received: Int,
  statutory_days: Int,
  extension_days: Int,
  original: Int,
  last_event: Int,
  consulting: Map<Submitter, Int> = Map(),
  was_consulted: Bool = false,
  final_deadline: Int? = none,
}

data Model {
  statutory_days: Int = 0,
  extension_days: Int = 0,
  holidays: List<Int> = [],
  requests: Map<Id, ModelRequest> = Map(),
}

fn Model.working_days_after(self, start: Int) -> List<Int> {
  List
    .filled_by(80, i => start + 1 + i)
    .filter(day => day.floor_mod(7) < 5 and not @holidays.has(day))
}

fn Model.deadline(self, request: ModelRequest) -> Int {
  if request.final_deadline is some(day) { return @working_days_after(day - 1)[0] }
  days = @working_days_after(request.received)
  at_original = days.count(day => day < request.original)
  extension = if request.was_consulted { request.extension_days } else { 0 }
  days[max(request.statutory_days - 1, at_original) + extension]
}

fn Model.queue(self) -> List<(Int, Text)> {
  @requests
    .filter_map((id, request) => if request.final_deadline is none {
      (@deadline(request), "{id.name}")
    } else {
      none
    })
    .sorted_by(entry => entry.0)
}

// Returns whether the step is accepted.
fn Model.apply(edit self, step: Step) -> Bool {
  match step {
    :configure(statutory_days, extension_days, holidays) => {
      self = Model {
        statutory_days,
        extension_days,
        holidays: holidays.map(day => Int(day)),
        requests: @requests,
      }
    }
    :receive(id, day) => {
      if @requests.has(id) { return false }
      @requests[id] = ModelRequest {
        received: day,
        statutory_days: @statutory_days,
        extension_days: @extension_days,
        original: @working_days_after(day)[@statutory_days - 1],
        last_event: day,
      }
    }
    :consult(id, submitter, day) => {
      edit request = @requests.get(id) else return false
      if request.final_deadline is not none or day < request.received { return false }
      if request.consulting.has(submitter) { return false }
      request.consulting[submitter] = day
      request.was_consulted = true
    }
    :conclude(id, submitter, day) => {
      edit request = @requests.get(id) else return false
      if day < (request.consulting.get(submitter) else return false) { return false }
      request.consulting.swap_remove(submitter)
      request.last_event = max(request.last_event, day)
    }
    :close(id, day) => {
      request = @requests.get(id) else return false
      if request.final_deadline is not none or day < request.last_event { return false }
      if not request.consulting.is_empty() { return false }
      @requests[id] = ModelRequest { ..request, final_deadline: @deadline(request) }
    }
    :snapshot => {}
  }

  true
}

// ## Driving the program

const monday = 20_878

expect calendar.format_day(monday) == "2027-03-01"

fn command_for(step: Step) -> Command? {
  match step {
    :configure(statutory_days, extension_days, offsets) => :set_policy(Policy {
      terms: Terms { statutory_days, extension_days },
      calendar: Calendar { holidays: Set.of(offsets.map(offset => Day(monday + offset))) },
    })
    :receive(id, day) => :receive(id.name, monday + day)
    :consult(id, submitter, day) => :consult(id.name, submitter.name, monday + day)
    :conclude(id, submitter, day) => :conclude(id.name, submitter.name, monday + day)
    :close(id, day) => :close(id.name, monday + day)
    :snapshot => none
  }
}

// Runs a command as a restart would, from its bytes. Returns whether it's accepted.
fn run_logged(edit office: Office, command: Command) -> Bool {
  logged = bytes.try_decode<Command>(bytes.encode(command)) else panic("it doesn't read back")
  _ = run(edit office, logged) catch Refusal(_) { return false }
  true
}

fn through_snapshot(office: Office) -> Office {
  var restored = Office()
  office.each_row(row => {
    restored.restore(
      bytes.try_decode<SavedRow>(bytes.encode(row)) else panic("it doesn't read back")
    )
  })

  restored
}

// Takes all the reminders that are due, one to a batch.
fn sweep(office: Office, today: Offset) -> List<(Int, Text, Urgency)> {
  var progress = Progress(), found = List<(Int, Text, Urgency)>()
  loop {
    batch = reminders.next_batch(office, progress, monday + today, 3, 1)
    for each in batch.reminders { found.push((each.due - monday, each.id, each.urgency)) }
    progress = batch.progress
    if not progress.is_mid_sweep() { return found }
  }
}

fn Model.reminders(self, today: Int) -> List<(Int, Text, Urgency)> {
  @queue().filter_map(((due, id)) => {
    left = @working_days_after(today).count(day => day <= due)
    urgency: Urgency = if due < today {
      :overdue
    } else if left == 0 {
      :due_today
    } else {
      :due_in(left)
    }

    if left <= 3 { (due, id, urgency) } else { none }
  })
}

test "deadlines, the queue and reminders agree with the model" (steps: List<Step>, today: Offset) {
  var office = Office(), model = Model {}
  opening: List<Step> = [:configure(5, 3, [4]), :receive(:a, 0)]
  for step in opening + steps {
    is_accepted = model.apply(step)
    if command_for(step) is some(command) {
      expect run_logged(edit office, command) == is_accepted
    } else {
      office = through_snapshot(office)
    }

    expect office.request_count() == model.requests.size
    for id, request in model.requests {
      expect office.due_day(id.name) - monday == model.deadline(request)
    }

    queue: List<(Int, Text)> =
      office.queue_page(none, 9).map(entry => (entry.due - monday, "{entry.id}"))
    expect queue == model.queue()
    expect sweep(office, today) == model.reminders(today)
  }
}
