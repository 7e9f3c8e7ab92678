// The text that caseworkers are sent. README.md describes it.
import ./calendar { Day, Year, format_day }
import ./docket { Entry, Event }
import ./queries { Explanation, Finding }
import ./refusal { Refusal }
import ./reminders { Reminder }

pub fn refusal(reason: Refusal) -> Text { "ERR {reason.name}\n" }

pub fn confirmation(due: Day?) -> Text {
  if due is some(day) { "OK {format_day(day)}\n" } else { "OK\n" }
}

pub fn finding(found: Finding) -> Text {
  match found {
    :refused(reason) => refusal(reason)
    :deadline(day) => confirmation(day)
    :explanation(explanation) => listing(explain(explanation))
    :history(entries) => listing(history(entries))
    :queue(page) => listing(page.map(line => "{format_day(line.due)} {line.id}"))
    :policy(_) | :reminders(_) => panic("only the server itself asks for these")
  }
}

pub fn reminder(about: Reminder) -> Text {
  urgency: Text = match about.urgency {
    :overdue => "overdue"
    :due_today => "due today"
    :due_in(days) => "due in {working_days(days)}"
  }

  "REMINDER {format_day(about.due)} {about.id} {urgency}\n"
}

// EXPLAIN and the log at a start both give this. The log would put a Text in quotes.
pub fn holiday_warning(year: Year) -> LogLine { "no holidays listed in {year.zero_pad(4)}" }

fn listing(lines: [Text]) -> Text {
  var text = "OK {lines.size}\n"
  for line in lines { text.add("{line}\n") }
  text
}

fn explain(explanation: Explanation) -> List<Text> {
  request = explanation.request
  deadline = explanation.deadline
  original = request.original_deadline
  var lines: List<Text> = [
    "received {format_day(request.received)}",
    "original {format_day(original)} after {working_days(request.terms.statutory_days)}",
  ]

  if deadline.counted != original { lines.push("recounted {format_day(deadline.counted)}") }
  if deadline.statutory != original { lines.push("moved {format_day(deadline.statutory)}") }

  for each in request.consultations {
    lines.push("consultation {each.submitter} {format_span(each.opened, each.concluded)}")
  }

  for period in request.consultation_periods() {
    lines.push("period {format_span(period.first, period.last)}")
  }

  if request.is_extended() {
    lines.push("extended once by {working_days(request.terms.extension_days)}")
  } else if not request.consultations.is_empty() {
    lines.push("not extended: consulted late")
  }

  for holiday in deadline.holidays { lines.push("holiday {format_day(holiday)}") }
  for year in explanation.unlisted_years { lines.push(holiday_warning(year).unquoted()) }
  if request.closure is some(closure) {
    lines.push("closed {format_day(closure.day)}")
    kept = closure.deadline.due
    if kept != deadline.due { lines.push("due_when_closed {format_day(kept)}") }
  }

  if explanation.corrections > 0 { lines.push("corrections {explanation.corrections}") }
  lines.push("deadline {format_day(deadline.due)}")
  lines
}

fn history(entries: [Entry]) -> List<Text> {
  var lines = List<Text>()
  for at, entry in entries {
    var line = "{at + 1} {format_event(entry.event)}"
    if entry.struck is some(strike) { line.add(" struck {format_day(strike.day)} {strike.reason}") }
    lines.push(line)
  }

  lines
}

fn format_event(event: Event) -> Text {
  match event {
    :receive(day) => "RECEIVE {format_day(day)}"
    :consult(submitter, day) => "CONSULT {submitter} {format_day(day)}"
    :conclude(submitter, day) => "CONCLUDE {submitter} {format_day(day)}"
    :close(day) => "CLOSE {format_day(day)}"
  }
}

fn format_span(first: Day, last: Day?) -> Text {
  "{format_day(first)} {last.map(day => format_day(day)) else "open"}"
}

fn working_days(count: Int) -> Text { count.with_noun("working day", "working days") }
