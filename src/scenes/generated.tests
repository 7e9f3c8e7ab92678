// Generated sessions, in which each of the server's replies is compared with the plain model's.
import server/scenarios
import ../model { Id, Length, Model, Step, date, listing, opening }
import ./harness { config_file, reminders_sent, restart, restart_with, send, with_server }

with scenarios

type Steps = List<Step> where it.size <= 24

// The model's number for 2027-03-01.
const today = 21

// Returns none if the step is a restart.
fn line_for(step: Step) -> Text? {
  match step {
    :receive(id, day) => "RECEIVE {id.name} {date(day)}"
    :consult(id, submitter, day) => "CONSULT {id.name} {submitter.name} {date(day)}"
    :conclude(id, submitter, day) => "CONCLUDE {id.name} {submitter.name} {date(day)}"
    :conclude_all(id, day) => "CONCLUDEALL {id.name} {date(day)}"
    :close(id, day) => "CLOSE {id.name} {date(day)}"
    :strike(id, number) => "STRIKE {id.name} {number} slip"
    :redate(id, number, day) => "REDATE {id.name} {number} {date(day)} slip"
    :reenter(id, number) => "REENTER {id.name} {number}"
    :configure(_, _, _) | :snapshot => none
  }
}

// Takes a step on the server. Returns its reply, or none if the step is a restart.
fn take_step(connection: Str, step: Step, notice: Length) -> Text? {
  if line_for(step) is some(line) { return send(connection, line) }
  if step is :configure(statutory_days, extension_days, offsets) {
    holidays = offsets.map(day => date(day))
    restart_with(
      config_file(holidays.map(day => day[..]), statutory_days, "UTC", extension_days, notice)
    )
  } else {
    restart(:after_shutdown)
  }

  none
}

// Takes a step on the model, and returns the reply that the server should give.
fn model_reply(edit plain: Model, step: Step) -> Text? {
  if plain.apply(step) is some(word) { return "ERR {word}" }
  if plain.deadline(try step.id()) is some(day) { "OK {date(day)}" } else { "OK" }
}

fn expect_same_answers(connection: Str, plain: Model, notice: Length) {
  for id in Id.all {
    expect send(connection, "DEADLINE {id.name}") == plain.confirmation(id).trim_end()
    expect send(connection, "EXPLAIN {id.name}") == plain.explanation(id).trim_end()
    expect send(connection, "HISTORY {id.name}") == plain.history(id).trim_end()
  }

  queue = plain.queue().map(((due, id)) => "{date(due)} {id.name}")
  expect send(connection, "QUEUE") == listing(queue).trim_end()
  expect send(connection, "WATCH") == "OK\n{plain.reminders(today, notice)}".trim_end()
}

test "every reply agrees with the model, through new settings, restarts and a power cut" (
  steps: Steps,
  notice: Length,
) {
  with_server(() => {
    var plain = Model()
    for i, step in opening + steps {
      expect take_step("step {i}", step, notice) == model_reply(edit plain, step)
    }

    expect_same_answers("before", plain, notice)
    restart(:after_power_cut)
    expect_same_answers("after", plain, notice)
  })
}

// ## Blank lines

table Blank | text: Str {
  space     | " "
  tab       | "\t"
  lf        | "\n"
  crlf      | "\r\n"
}

type Blanks = List<Blank> where it.size <= 8

// Any mix of blank lines, or none. What follows the last of them is the next line's indent.
fn blank_text(blanks: Blanks) -> Text { blanks.map(blank => blank.text).join("") }

// The model is never sent the blank lines.
test "blank lines, wherever they come, change no reply, no reminder and no request" (
  steps: Steps,
  gaps: [Blanks; 8],
  notice: Length,
) {
  with_server(() => {
    var plain = Model(), batch = "", replies = List<Text>()
    expect take_step("ann", opening[0], notice) == model_reply(edit plain, opening[0])
    for i, step in opening + steps {
      line = line_for(step) else continue
      batch.add("{blank_text(gaps[i % gaps.size])}{line}\n")
      replies.push(model_reply(edit plain, step) else panic("a line gets a reply"))
    }

    expect send("bob", "{blank_text(gaps[0])}WATCH\n{blank_text(gaps[1])}") == "OK"
    expect send("ann", batch + blank_text(gaps[2])) == replies.join("\n")
    expect send("bob", blank_text(gaps[3])) == ""
    expect reminders_sent("bob") == plain.reminders(today, notice).trim_end()
    expect send("bob", blank_text(gaps[4])) + reminders_sent("bob") == ""
    expect_same_answers("ann", plain, notice)
  })
}
