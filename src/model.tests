// A plain model of the server, which is written from SPEC.md, NOTES.md and README.md and calls none
// of the program's functions. Its days are counts from Monday 2027-02-08.
import time

// There are few of each, so that steps often meet.
pub type Id = a | b | c | d | e | f
pub type Submitter = acme | birch
pub type Offset = Int where 0 <= it <= 20
pub type Length = Int where 1 <= it <= 6
pub type Number = Int where 0 <= it <= 8

pub type Step =
  | configure(statutory_days: Length, extension_days: Length, holidays: List<Offset>)
  | receive(Id, Offset)
  | consult(Id, Submitter, Offset)
  | conclude(Id, Submitter, Offset)
  | conclude_all(Id, Offset)
  | close(Id, Offset)
  | strike(Id, Number)
  | redate(Id, Number, Offset)
  | reenter(Id, Number)
  | snapshot

pub fn Step.id(self) -> Id? {
  match self {
    :receive(id, _) | :consult(id, _, _) | :conclude(id, _, _) | :close(id, _) => id
    :strike(id, _) | :redate(id, _, _) | :reenter(id, _) | :conclude_all(id, _) => id
    :configure(_, _, _) | :snapshot => none
  }
}

pub fn Step.with_id(self, id: Id) -> Step {
  match self {
    :receive(_, day) => :receive(id, day)
    :consult(_, submitter, day) => :consult(id, submitter, day)
    :conclude(_, submitter, day) => :conclude(id, submitter, day)
    :conclude_all(_, day) => :conclude_all(id, day)
    :close(_, day) => :close(id, day)
    :strike(_, number) => :strike(id, number)
    :redate(_, number, day) => :redate(id, number, day)
    :reenter(_, number) => :reenter(id, number)
    :configure(_, _, _) | :snapshot => self
  }
}

// A run begins with requests in every state, so that even a short one has something to change.
pub const opening: List<Step> = [
  :configure(5, 3, [4]),
  :receive(:d, 2),
  :close(:d, 3),
  :receive(:a, 0),
  :receive(:e, 0),
  :consult(:e, :birch, 1),
  :conclude(:e, :birch, 5),
  :consult(:e, :acme, 5),
]

pub const monday = 20_857

// Each correction is made on this day, which is 2027-03-01, and has the reason "slip".
pub const correction_day = 21

pub fn date(day: Int) -> Text { "{time.Date.from_day_number(monday + day)}" }

expect date(0) == "2027-02-08" and time.Date.from_day_number(monday).weekday() == 1

data Consulting { submitter: Submitter, opened: Int, concluded: Int? = none }

// The day that a request was closed, and the holidays that were listed then.
data Closing { day: Int, holidays: List<Int> }

data State {
  received: Int,
  statutory_days: Int,
  extension_days: Int,
  original: Int,
  consultations: List<Consulting> = [],
  is_extended: Bool = false,
  closing: Closing? = none,
}

// A line of a history, with what was settled as it was entered.
data Line {
  step: Step,
  statutory_days: Int,
  extension_days: Int,
  holidays: List<Int>,
  is_in_time: Bool = false,
  is_struck: Bool = false,
  is_reentered: Bool = false,
}

// It keeps no requests, and reads each afresh from its history's standing lines.
pub type Model {
  statutory_days: Int = 0,
  extension_days: Int = 0,
  holidays: List<Int> = [],
  histories: Map<Id, List<Line>> = Map(),
  concluded_all: List<(Id, Int)> = [],  // Each CONCLUDEALL that was accepted.
}

pub fn Model.new() -> Model { Model {} }

pub fn Model.ids(self) -> List<Id> { @histories.keys() }

fn Model.state(self, id: Id) -> State? {
  standing = (try @histories.get(id)).filter(line => not line.is_struck)
  receipt = try standing.first_where(line => line.step is :receive(_, _))
  :receive(_, received) = receipt.step else panic("that's what was looked for")
  var entry = State {
    received,
    statutory_days: receipt.statutory_days,
    extension_days: receipt.extension_days,
    original: working_days_after(received, receipt.holidays)[receipt.statutory_days - 1],
    is_extended: standing.any(line => line.is_in_time),
  }

  for line in standing {
    match line.step {
      :consult(_, submitter, opened) => entry.consultations.push(Consulting { submitter, opened })
      :conclude(_, submitter, day) => {
        at = entry.find_open(submitter) else panic("a CONCLUDE stands without its CONSULT")
        entry.consultations[at].concluded = day
      }
      :close(_, day) => entry.closing = Closing { day, holidays: line.holidays }
      else => {}
    }
  }

  entry
}

// ## Deadlines

fn working_days_after(start: Int, holidays: [Int]) -> List<Int> {
  List
    .filled_by(80, i => start + 1 + i)
    .filter(day => day.floor_mod(7) < 5 and not holidays.has(day))
}

// Returns where the statutory period ends, the statutory deadline, and the deadline.
fn State.count(self, holidays: [Int]) -> (Int, Int, Int) {
  days = working_days_after(@received, @closing?.holidays else holidays)
  statutory = max(@statutory_days - 1, days.count(day => day < @original))
  extension = if @is_extended { @extension_days } else { 0 }
  (days[@statutory_days - 1], days[statutory], days[statutory + extension])
}

fn State.deadline(self, holidays: [Int]) -> Int {
  working_days_after(@count(holidays).2 - 1, holidays)[0]
}

pub fn Model.deadline(self, id: Id) -> Int? { (try @state(id)).deadline(@holidays) }

pub fn Model.queue(self) -> List<(Int, Id)> {
  @ids()
    .filter_map(id => {
      entry = try @state(id)
      if entry.closing is none { (entry.deadline(@holidays), id) } else { none }
    })
    .sorted_by(place => place.0)
}

// ## Changes

// Takes the step, or returns the word that it's refused with.
pub fn Model.apply(edit self, step: Step) -> Text? {
  match step {
    :configure(statutory_days, extension_days, holidays) => {
      @statutory_days = statutory_days
      @extension_days = extension_days
      @holidays = holidays.map(day => Int(day))
    }
    :receive(id, _) | :consult(id, _, _) | :conclude(id, _, _) | :close(id, _) => {
      if @refusal(id, step) is some(word) { return word }
      if @histories.get(id) is some(lines)
          and lines.any(line => line.is_struck and line.step == step) {
        return "struck"
      }

      @add_line(id, step)
    }
    :conclude_all(id, day) => return @conclude_all(id, day)
    :strike(id, number) => return @strike(id, number)
    :redate(id, number, day) => return @redate(id, number, day)
    :reenter(id, number) => return @reenter(id, number)
    :snapshot => {}
  }

  none
}

fn Model.refusal(self, id: Id, step: Step) -> Text? {
  entry = @state(id) else return if step is :receive(_, _) { none } else { "no_such_request" }
  if step is :receive(_, _) { return "request_exists" }
  if entry.closing is not none { return "request_closed" }
  match step {
    :consult(_, submitter, opened) => {
      if entry.find_open(submitter) is not none { return "already_consulting" }
      if opened < entry.received { return "date_too_early" }
      theirs = entry.consultations.filter(each => each.submitter == submitter)
      if theirs.filter_map(each => each.concluded).max() is some(latest) and opened <= latest {
        return "date_too_early"
      }
    }
    :conclude(_, submitter, day) => {
      at = entry.find_open(submitter) else return "not_consulting"
      if day < entry.consultations[at].opened { return "date_too_early" }
    }
    :close(_, day) => {
      ends = entry.consultations.filter_map(each => each.concluded)
      if ends.size < entry.consultations.size { return "still_consulting" }
      if day < (ends.max() else entry.received) { return "date_too_early" }
    }
    else => panic("no other step is an entry")
  }

  none
}

fn Model.add_line(edit self, id: Id, step: Step) {
  line = Line {
    step,
    statutory_days: @statutory_days,
    extension_days: @extension_days,
    holidays: @holidays,
    is_in_time: step is :consult(_, _, opened)
      and @state(id) is some(entry)
      and opened <= entry.count(@holidays).1,
  }

  @histories.get_or_insert(id, []).push(line)
}

// Types each CONCLUDE in turn, and goes back to where it began if one is refused.
fn Model.conclude_all(edit self, id: Id, day: Offset) -> Text? {
  entry = @state(id) else return "no_such_request"
  if entry.closing is not none { return "request_closed" }
  open = entry.consultations.filter(each => each.concluded is none)
  if open.is_empty() { return "not_consulting" }

  var trial = copy self
  for each in open {
    if trial.apply(:conclude(id, each.submitter, day)) is some(word) { return word }
  }

  if @concluded_all.has((id, day)) { return "already_concluded" }
  @concluded_all.push((id, day))
  @histories = trial.histories
  none
}

fn Step.submitter(self) -> Submitter? {
  if self is :consult(_, submitter, _) | :conclude(_, submitter, _) { submitter } else { none }
}

fn Model.strike(edit self, id: Id, number: Int) -> Text? {
  edit lines = @histories.get(id) else return "no_such_request"
  line = lines.get(number - 1) else return "no_such_entry"
  if line.is_struck { return "already_struck" }
  for at, other in lines {
    goes_first = other.step is :close(_, _)
      or line.step is :receive(_, _)
      or (at >= number and line.step.submitter() is some(own) and other.step.submitter() == own)
    if goes_first and at != number - 1 and not other.is_struck { return "relied_on" }
  }

  lines[number - 1].is_struck = true
  none
}

fn Model.redate(edit self, id: Id, number: Int, day: Offset) -> Text? {
  line =
    (@histories.get(id) else return "no_such_request").get(number - 1) else return "no_such_entry"
  if line.is_struck { return "already_struck" }
  if line.step is not :receive(_, _) { return "not_a_receipt" }
  entry = @state(id) else panic("its RECEIVE stands")
  if entry.closing is not none { return "request_closed" }
  if entry.consultations.any(each => day > each.opened) { return "date_too_late" }

  original = working_days_after(day, @holidays)[entry.statutory_days - 1]
  var judged = copy @histories[id]
  for edit each in judged {
    if not each.is_struck and each.step is :consult(_, _, opened) {
      each.is_in_time = opened <= original
    }
  }

  if (day, original) == (entry.received, entry.original) and judged == @histories[id] {
    return "same_date"
  }

  judged[number - 1].is_struck = true
  judged.push(Line { ..line, step: :receive(id, day), holidays: @holidays })
  @histories[id] = judged
  none
}

fn Model.reenter(edit self, id: Id, number: Int) -> Text? {
  lines = @histories.get(id) else return "no_such_request"
  line = lines.get(number - 1) else return "no_such_entry"
  if not line.is_struck { return "not_struck" }
  if line.is_reentered { return "already_reentered" }
  if @refusal(id, line.step) is some(word) { return word }
  @add_line(id, line.step)
  @histories[id][number - 1].is_reentered = true
  none
}

fn State.find_open(self, submitter: Submitter) -> Size? {
  @consultations.find_where(each => each.submitter == submitter and each.concluded is none)
}

// ## What a caseworker is sent

pub fn listing(lines: [Text]) -> Text {
  "OK {lines.size}\n" + lines.map(line => "{line}\n").join("")
}

// The reply to DEADLINE.
pub fn Model.confirmation(self, id: Id) -> Text {
  if @deadline(id) is some(day) { "OK {date(day)}\n" } else { "ERR no_such_request\n" }
}

fn days_text(count: Int) -> Text {
  if count == 1 { "1 working day" } else { "{count} working days" }
}

fn span(first: Int, last: Int?) -> Text { "{date(first)} {last.map(day => date(day)) else "open"}" }

// Whether someone was being consulted on both that day and the next.
fn State.runs_past(self, day: Int) -> Bool {
  @consultations.any(each => each.opened <= day < (each.concluded else 99))
}

pub fn Model.explanation(self, id: Id) -> Text {
  entry = @state(id) else return "ERR no_such_request\n"
  (counted, statutory, due) = entry.count(@holidays)
  deadline = entry.deadline(@holidays)
  var lines: List<Text> = [
    "received {date(entry.received)}",
    "original {date(entry.original)} after {days_text(entry.statutory_days)}",
  ]

  if counted != entry.original { lines.push("recounted {date(counted)}") }
  if statutory != entry.original { lines.push("moved {date(statutory)}") }
  for each in entry.consultations {
    lines.push("consultation {each.submitter.name} {span(each.opened, each.concluded)}")
  }

  days = List.filled_by(21, day => Int(day))
  for first in days {
    if entry.consultations.any(each => each.opened == first) and not entry.runs_past(first - 1) {
      last: Int? = days.first_where(day => day >= first and not entry.runs_past(day))
      lines.push("period {span(first, last)}")
    }
  }

  if entry.is_extended {
    lines.push("extended once by {days_text(entry.extension_days)}")
  } else if not entry.consultations.is_empty() {
    lines.push("not extended: consulted late")
  }

  for day in entry.received + 1..deadline {
    is_listed = if day < due and entry.closing is some(closing) {
      closing.holidays.has(day)
    } else {
      @holidays.has(day)
    }

    if is_listed and day % 7 < 5 { lines.push("holiday {date(day)}") }
  }

  // All of the model's days are in one year.
  if entry.closing is none and @holidays.is_empty() { lines.push("no holidays listed in 2027") }
  if entry.closing is some(closing) { lines.push("closed {date(closing.day)}") }
  if due != deadline { lines.push("due_when_closed {date(due)}") }
  corrections = @histories[id].count(line => line.is_struck)
  if corrections > 0 { lines.push("corrections {corrections}") }
  listing(lines + ["deadline {date(deadline)}"])
}

pub fn Model.history(self, id: Id) -> Text {
  history = @histories.get(id) else return "ERR no_such_request\n"
  var lines = List<Text>()
  for at, line in history {
    words: Text = match line.step {
      :receive(_, day) => "RECEIVE {date(day)}"
      :consult(_, submitter, day) => "CONSULT {submitter.name} {date(day)}"
      :conclude(_, submitter, day) => "CONCLUDE {submitter.name} {date(day)}"
      :close(_, day) => "CLOSE {date(day)}"
      else => panic("no other step is an entry")
    }

    mark: Text = if line.is_struck { " struck {date(correction_day)} slip" } else { "" }
    lines.push("{at + 1} {words}{mark}")
  }

  listing(lines)
}

// Leaves out the places in the queue that are in `heard`.
pub fn Model.reminders(self, today: Int, notice: Int, heard: [(Int, Id)] = []) -> Text {
  var text = ""
  for (due, id) in @queue() {
    left = working_days_after(today, @holidays).count(day => day <= due)
    urgency: Text = if due < today {
      "overdue"
    } else if left == 0 {
      "due today"
    } else {
      "due in {days_text(left)}"
    }

    if left <= notice and not heard.has((due, id)) {
      text.add("REMINDER {date(due)} {id.name} {urgency}\n")
    }
  }

  text
}
