// Compares the Office with the plain model in model.tests.
import ./calendar { Calendar }
import ./model { Id, Length, Model, Offset, Step, correction_day, monday, opening }
import ./office { QueueLine, SavedRow }
import ./queries
import ./refusal { Refusal }
import ./reminders { Progress }
import ./replies
import ./request { Terms }

const slip = Strike { day: monday + correction_day, reason: "slip" }

fn command_for(step: Step) -> Command? {
  match step {
    :configure(statutory_days, extension_days, offsets) => :set_policy(Policy {
      terms: Terms { statutory_days, extension_days },
      calendar: Calendar { holidays: Set.of(offsets.map(offset => Day(monday + offset))) },
    })
    :receive(id, day) => :receive(id.name, monday + day)
    :consult(id, submitter, day) => :consult(id.name, submitter.name, monday + day)
    :conclude(id, submitter, day) => :conclude(id.name, submitter.name, monday + day)
    :conclude_all(id, day) => :conclude_all(id.name, monday + day)
    :close(id, day) => :close(id.name, monday + day)
    :strike(id, number) => :strike(id.name, number, slip)
    :redate(id, number, day) => :redate(id.name, number, monday + day, slip)
    :reenter(id, number) => :reenter(id.name, number, slip.day)
    :snapshot => none
  }
}

// Runs a command as a restart would, from its bytes. Returns the word that it's refused with.
fn run_logged(edit office: Office, command: Command) -> Text? {
  logged = bytes.try_decode<Command>(bytes.encode(command)) else panic("it doesn't read back")
  _ = run(edit office, logged) catch Refusal(reason) { return "{reason.name}" }
  none
}

fn through_snapshot(office: Office) -> Office {
  var restored = Office()
  office.each_row(row => {
    restored.restore(
      bytes.try_decode<SavedRow>(bytes.encode(row)) else panic("it doesn't read back")
    )
  })

  restored
}

// Takes all the reminders that are due, one to a batch.
fn sweep(edit progress: Progress, office: Office, today: Offset, notice: Length) -> Text {
  var text = ""
  loop {
    batch = reminders.next_batch(office, progress, monday + today, notice, 1)
    for each in batch.reminders { text.add(replies.reminder(each)) }
    progress = batch.progress
    if not progress.is_mid_sweep() { return text }
  }
}

// Reads the whole queue, two to a page.
fn whole_queue(office: Office) -> List<QueueLine> {
  var lines = List<QueueLine>()
  loop {
    page = office.queue_page(lines.last(), 2)
    if page.is_empty() { return lines }
    lines.append(page)
  }
}

fn compare(steps: [Step], today: Offset, notice: Length) {
  var office = Office(), plain = Model(), watcher = Progress()
  for step in steps {
    queued = plain.queue()
    refused_with = plain.apply(step)
    if command_for(step) is some(command) {
      expect run_logged(edit office, command) == refused_with
    } else {
      office = through_snapshot(office)
    }

    expect office.dockets.size == plain.ids().size
    for id in Id.all {
      expect replies.finding(queries.run(office, :deadline(id.name))) == plain.confirmation(id)
      expect replies.finding(queries.run(office, :explanation(id.name))) == plain.explanation(id)
      expect replies.finding(queries.run(office, :history(id.name))) == plain.history(id)
    }

    expect whole_queue(office)
      == plain.queue().map(((due, id)) => QueueLine { due: monday + due, id: id.name })
    var newcomer = Progress()
    expect sweep(edit newcomer, office, today, notice) == plain.reminders(today, notice)

    // One who has been watching all day hears only of what this step entered or corrected.
    is_news = step is :strike(_, _) | :redate(_, _, _) or plain.queue().size > queued.size
    heard = if is_news { queued } else { plain.queue() }
    expect sweep(edit watcher, office, today, notice) == plain.reminders(today, notice, heard)
  }
}

test "deadlines, explanations, the queue and reminders agree with the model" (
  steps: List<Step>,
  today: Offset,
  notice: Length,
) {
  compare(opening + steps + [:snapshot], today, notice)
}

// Generated lists are mostly short, and it takes many steps to build up a request's consultations.
test "they agree over a long run" (steps: [Step; 60], today: Offset, notice: Length) {
  compare(opening[..1] + steps[..] + [:snapshot], today, notice)
}

// A correction is seldom accepted unless many steps have gone to the same request.
test "they agree when every step is about one request" (
  steps: [Step; 60],
  id: Id,
  today: Offset,
  notice: Length,
) {
  compare(opening + steps.map(step => step.with_id(id)) + [:snapshot], today, notice)
}

// The steps above seldom redate a request to its own date after the holidays have changed.
test "they agree when the settings change under a request, and it's redated to its own date" (
  settings: [(Length, Length, List<Offset>); 3],
  received: Offset,
  opened: [Offset; 2],
  today: Offset,
  notice: Length,
) {
  changes =
    settings.map(((statutory, extension, days)) => Step.configure(statutory, extension, days))
  compare(
    [
      changes[0],
      :receive(:a, received),
      :consult(:a, :acme, opened[0]),
      changes[1],
      :consult(:a, :birch, opened[1]),
      changes[2],
      :redate(:a, 1, received),
    ],
    today,
    notice,
  )
}

test "a change that was accepted is refused if it's sent again, whatever came between" (
  steps: [Step; 60],
  only: Id?,
) {
  var office = Office(), accepted = List<Command>()
  for step in opening + steps.map(step => if only is some(id) { step.with_id(id) } else { step }) {
    if command_for(step) is some(command) {
      is_accepted = run_logged(edit office, command) is none
      if is_accepted and command is not :set_policy(_) { accepted.push(command) }
    } else {
      office = through_snapshot(office)
    }

    for change in accepted { expect run_logged(edit office, change) is not none }
  }
}
