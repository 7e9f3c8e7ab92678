// These tests run the real main on a simulated network, disk and clock.
import tasks
import server/scenarios
import ./model { Id, Length, Model, Step, date, listing, opening }
import ./scenes/harness {
  Restart, config_file, enter_all, expect_replies, reminders_sent, restart, restart_with,
  sample_config, sample_with_holiday, send, with_server,
}

with scenarios

test "a correction counts by the new holidays, but only a fresh RECEIVE gets the new periods" {
  with_server(sample_config, today: "2027-01-07", () => {
    enter_all("ann", [
      "RECEIVE foi 2026-12-07",
      "CONSULT foi acme 2026-12-09",
      "CONCLUDE foi acme 2026-12-18",
      "CLOSE foi 2027-01-06",
      "RECEIVE twin 2027-01-05",
      "RECEIVE typo 2027-01-05",
    ])
    restart_with(
      sample_with_holiday("2027-01-11").replace(`"statutory_days": 20`, `"statutory_days": 5`)
    )
    expect_replies("bob", [
      ("DEADLINE foi", "OK 2027-01-21"),
      ("STRIKE foi 4 sent to the wrong address", "OK 2027-01-22"),
      ("REDATE twin 1 2027-01-04 came a day sooner", "OK 2027-02-02"),
      ("STRIKE typo 1 duplicate", "OK"),
      ("REENTER typo 1", "OK 2027-01-13"),
    ])
  })
}

test "CONCLUDEALL ends that request's open consultations in order, and outlasts a kill" {
  with_server(sample_config, today: "2027-01-07", () => {
    expect_replies("ann", [
      ("RECEIVE tender 2026-12-07", "OK 2027-01-07"),
      ("RECEIVE other 2026-12-07", "OK 2027-01-07"),
      ("CONSULT tender cedar 2026-12-14", "OK 2027-01-21"),
      ("CONSULT tender birch 2026-12-09", "OK 2027-01-21"),
      ("CONSULT tender acme 2026-12-10", "OK 2027-01-21"),
      ("CONCLUDE tender birch 2026-12-11", "OK 2027-01-21"),
      ("CONSULT other acme 2026-12-10", "OK 2027-01-21"),
      ("CONCLUDEALL tender 2026-12-11", "ERR date_too_early"),
    ])
    expect send("ann", "HISTORY tender").starts_with("OK 5\n")
    expect send("ann", "CONCLUDEALL tender 2026-12-21") == "OK 2027-01-21"
    expect send("ann", "CLOSE other") == "ERR still_consulting"

    restart(:after_kill)
    expect send("bob", "HISTORY tender") == """
      OK 7
      1 RECEIVE 2026-12-07
      2 CONSULT cedar 2026-12-14
      3 CONSULT birch 2026-12-09
      4 CONSULT acme 2026-12-10
      5 CONCLUDE birch 2026-12-11
      6 CONCLUDE cedar 2026-12-21
      7 CONCLUDE acme 2026-12-21
      """
  })
}

test "one of a CONCLUDEALL's consultations can be reopened, and the next CONCLUDEALL ends it" {
  with_server(sample_config, today: "2027-01-07", () => {
    enter_all("ann", [
      "RECEIVE tender 2026-12-07",
      "CONSULT tender cedar 2026-12-14",
      "CONSULT tender acme 2026-12-10",
      "CONCLUDEALL tender 2026-12-21",
    ])
    restart(:after_kill)
    expect send("bob", "STRIKE tender 4 given more time") == "OK 2027-01-21"
    explanation = send("bob", "EXPLAIN tender")
    expect explanation.contains("\nconsultation cedar 2026-12-14 open\n")
    expect explanation.contains("\nconsultation acme 2026-12-10 2026-12-21\n")
    for line in ["CONSULT tender dale 2027-01-04", "CONCLUDEALL tender", "CLOSE tender"] {
      expect send("bob", line) == "OK 2027-01-21"
    }

    expect send("bob", "HISTORY tender").lines().last_items(4).join("\n") == """
      6 CONSULT dale 2027-01-04
      7 CONCLUDE cedar 2027-01-07
      8 CONCLUDE dale 2027-01-07
      9 CLOSE 2027-01-07
      """
  })
}

test "CONCLUDEALL ends a late consultation, and leaves the request overdue" {
  with_server(sample_config, today: "2027-01-07", () => {
    enter_all("ann", ["RECEIVE other 2026-12-07", "CONSULT other acme 2026-12-10"])
    expect_replies("ann", [
      ("RECEIVE late 2026-11-30", "OK 2026-12-30"),
      ("CONCLUDEALL late 2027-01-04", "ERR not_consulting"),
      ("CONSULT late acme 2027-01-05", "OK 2026-12-30"),
      ("CONCLUDEALL late 2027-01-05", "OK 2026-12-30"),
      ("QUEUE", "OK 2\n2026-12-30 late\n2027-01-21 other"),
    ])
    explanation = send("ann", "EXPLAIN late")
    expect explanation.contains("\nconsultation acme 2027-01-05 2027-01-05\n")
    expect explanation.contains("\nnot extended: consulted late\n")
  })
}

test "a CONCLUDEALL that's malformed, or names no open request, changes nothing" {
  with_server(sample_config, today: "2027-01-07", () => {
    enter_all("ann", [
      "RECEIVE tender 2026-12-07",
      "CONSULT tender acme 2026-12-10",
      "CONCLUDEALL tender",
      "CLOSE tender",
      "RECEIVE other 2026-12-07",
      "CONSULT other acme 2026-12-10",
    ])
    questions = ["QUEUE", "HISTORY tender", "HISTORY other", "EXPLAIN other", "HISTORY nobody"]
    before = questions.map(line => send("ann", line))
    expect_replies("ann", [
      ("CONCLUDEALL", "ERR bad_arguments"),
      ("CONCLUDEALL other acme 2027-01-05", "ERR bad_arguments"),
      ("CONCLUDEALL other acme", "ERR bad_date"),
      ("CONCLUDEALL 2027-01-05", "ERR bad_name"),
      ("CONCLUDEALL other 2099-01-05", "ERR future_date"),
      ("CONCLUDEALL nobody 2099-01-05", "ERR future_date"),
      ("CONCLUDEALL nobody", "ERR no_such_request"),
      ("CONCLUDEALL tender 2027-01-06", "ERR request_closed"),
    ])
    expect questions.map(line => send("ann", line)) == before
  })
}

test "CONCLUDEALL ends a thousand consultations" {
  with_server(sample_config, today: "2027-01-07", () => {
    expect send("ann", "RECEIVE big 2026-12-07") == "OK 2027-01-07"
    for i in 1..=1_000 {
      expect send("ann", "CONSULT big s{i} 2026-12-09") == "OK 2027-01-21"
    }

    expect send("ann", "CONCLUDEALL big 2026-12-21") == "OK 2027-01-21"
    expect send("ann", "CLOSE big 2026-12-21") == "OK 2027-01-21"
    history = send("ann", "HISTORY big")
    expect history.starts_with("OK 2002\n")
    expect history.contains("\n1002 CONCLUDE s1 2026-12-21\n")
    expect history.contains("\n2001 CONCLUDE s1000 2026-12-21\n")
  })
}

test "CONCLUDEALL ends none if one would be refused, and gives the first one's refusal" {
  (first, second, refusal) = each(("acme", "birch", "struck"), ("birch", "acme", "date_too_early"))
  with_server(() => {
    expect send("ann", "RECEIVE foi 2027-02-01") == "OK 2027-03-01"
    for submitter in ["cedar", first, second] {
      opened = if submitter == "birch" { "2027-02-12" } else { "2027-02-02" }
      expect send("ann", "CONSULT foi {submitter} {opened}") == "OK 2027-03-15"
    }

    expect send("ann", "CONCLUDE foi acme 2027-02-10") == "OK 2027-03-15"
    expect send("ann", "STRIKE foi 5 slip") == "OK 2027-03-15"
    questions = ["EXPLAIN foi", "HISTORY foi"]
    before = questions.map(line => send("ann", line))
    expect send("ann", "CONCLUDEALL foi 2027-02-10") == "ERR {refusal}"
    expect questions.map(line => send("ann", line)) == before
  })
}

test "a CONCLUDEALL that's sent again doesn't end a consultation that was entered since" {
  how = each(Restart.skipped, :after_kill, :after_shutdown)
  with_server(() => {
    expect_replies("ann", [
      ("RECEIVE foi 2027-02-01", "OK 2027-03-01"),
      ("CONSULT foi acme 2027-02-02", "OK 2027-03-15"),
      ("CONCLUDEALL foi", "OK 2027-03-15"),
      ("CONCLUDEALL foi 2027-03-01", "ERR not_consulting"),
      ("CONSULT foi birch", "OK 2027-03-15"),
    ])
    restart(how)
    expect_replies("bob", [
      ("CONCLUDEALL foi 2027-03-01", "ERR already_concluded"),
      ("CONCLUDEALL foi", "ERR already_concluded"),
      ("CLOSE foi", "ERR still_consulting"),
      ("CONCLUDE foi birch", "OK 2027-03-15"),
    ])
  })
}

test "a CONCLUDEALL's entries are struck and entered again singly, and its date stays used" {
  with_server(() => {
    expect_replies("ann", [
      ("RECEIVE foi 2027-02-01", "OK 2027-03-01"),
      ("CONSULT foi acme 2027-02-02", "OK 2027-03-15"),
      ("CONSULT foi birch 2027-02-02", "OK 2027-03-15"),
      ("CONCLUDEALL foi 2027-02-10", "OK 2027-03-15"),
      ("STRIKE foi 4 slip", "OK 2027-03-15"),
      ("CONCLUDEALL foi 2027-02-10", "ERR struck"),
      ("REENTER foi 4", "OK 2027-03-15"),
      ("CONCLUDEALL foi 2027-02-10", "ERR not_consulting"),
    ])
    for number in [5, 3, 6, 2, 1] {
      expect send("ann", "STRIKE foi {number} slip").starts_with("OK")
    }

    expect_replies("ann", [
      ("CONCLUDEALL foi 2027-02-10", "ERR no_such_request"),
      ("RECEIVE foi 2027-02-02", "OK 2027-03-02"),
      ("CONSULT foi cedar 2027-02-03", "OK 2027-03-16"),
      ("CONCLUDEALL foi 2027-02-10", "ERR already_concluded"),
      ("CONCLUDEALL foi 2027-02-09", "OK 2027-03-16"),
    ])
  })
}

test "when caseworkers conclude and consult at once, each consultation is ended at most once" {
  with_server(() => {
    expect send("ann", "RECEIVE foi") == "OK 2027-03-29"
    for submitter in ["acme", "birch", "cedar"] {
      expect send("ann", "CONSULT foi {submitter}") == "OK 2027-04-12"
    }

    lines = ["CONCLUDEALL foi", "CONCLUDEALL foi", "CONCLUDE foi birch", "CONSULT foi dale"]
    replies = simulate(only: [], () => tasks.map_index(4, i => send("{i}", lines[i])))
    both = replies[..2].sorted()
    expect both[0][..] is "ERR not_consulting" | "ERR already_concluded"
    expect both[1] == "OK 2027-04-12" and replies[3] == "OK 2027-04-12"

    history = send("ann", "HISTORY foi")
    for submitter in ["acme", "birch", "cedar"] {
      expect history.count("CONCLUDE {submitter}") == 1
    }

    is_birch_first = history.bytes.find_bytes("CONCLUDE birch") is some(at)
      and history[at..].contains("CONCLUDE acme")
    expect replies[2] == if is_birch_first { "OK 2027-04-12" } else { "ERR not_consulting" }

    // Dale's consultation is ended only if it came before the CONCLUDEALL.
    is_dale_late = history.ends_with("CONSULT dale 2027-03-01")
    expect history.count("CONCLUDE dale") == if is_dale_late { 0 } else { 1 }
  })
}

test "REDATE to a request's own date takes back the day that a wrong holiday gave it" {
  with_server(sample_with_holiday("2026-12-24"), today: "2027-01-07", () => {
    expect send("ann", "RECEIVE h 2026-11-30") == "OK 2026-12-31"
    restart_with(sample_config)
    expect send("bob", "CONSULT h x 2026-12-31") == "OK 2027-01-15"
    expect send("cy", "WATCH") == "OK"
    expect send("bob", "REDATE h 1 2026-11-30 wrong holiday") == "OK 2026-12-30"
    expect reminders_sent("cy") == "REMINDER 2026-12-30 h overdue"
    expect_replies("bob", [
      ("REDATE h 1 2026-11-30 wrong holiday", "ERR already_struck"),
      ("REDATE h 3 2026-11-30 again", "ERR same_date"),
    ])

    restart(:after_kill)
    explanation = send("di", "EXPLAIN h")
    expect explanation.contains("\noriginal 2026-12-30 after 20 working days\n")
    expect explanation.contains("\nnot extended: consulted late\n")
    expect explanation.contains("\ncorrections 1\n")
    expect send("di", "HISTORY h") == """
      OK 3
      1 RECEIVE 2026-11-30 struck 2027-01-07 wrong holiday
      2 CONSULT x 2026-12-31
      3 RECEIVE 2026-11-30
      """
  })
}

test "REDATE to a request's own date extends it if only a missing holiday made a consultation late" {
  with_server(config_file(["2026-12-25", "2026-12-28"]), today: "2027-01-07", () => {
    expect send("ann", "RECEIVE y 2026-12-03") == "OK 2027-01-04"
    expect send("ann", "CONSULT y acme 2027-01-05") == "OK 2027-01-04"
    restart_with(sample_config)
    expect send("bob", "DEADLINE y") == "OK 2027-01-05"
    expect send("bob", "REDATE y 1 2026-12-03 holiday added") == "OK 2027-01-19"
  })
}

test "REDATE to a request's own date is accepted if it changes only whether one was in time" {
  with_server(sample_config, today: "2027-01-07", () => {
    expect send("ann", "RECEIVE j 2026-12-04") == "OK 2027-01-06"
    restart_with(sample_with_holiday("2027-01-06"))
    expect send("bob", "CONSULT j x 2027-01-07") == "OK 2027-01-21"
    restart_with(sample_config)
    expect send("cy", "DEADLINE j") == "OK 2027-01-20"
    expect send("cy", "REDATE j 1 2026-12-04 not a holiday") == "OK 2027-01-06"
  })
}

test "REDATE to its own date judges a consultation again even if another keeps the extension" {
  with_server(sample_config, today: "2027-01-07", () => {
    expect send("ann", "RECEIVE j 2026-12-04") == "OK 2027-01-06"
    expect send("ann", "CONSULT j early 2026-12-07") == "OK 2027-01-20"
    restart_with(sample_with_holiday("2027-01-06"))
    expect send("bob", "CONSULT j x 2027-01-07") == "OK 2027-01-21"
    restart_with(sample_config)
    expect send("cy", "REDATE j 1 2026-12-04 not a holiday") == "OK 2027-01-20"
    expect send("cy", "STRIKE j 2 wrong request") == "OK 2027-01-06"
  })
}

test "a wrong period outlasts REDATE, and is put right by striking and entering again" {
  config = sample_config.replace(`"statutory_days": 20`, `"statutory_days": 30`)
  with_server(config, today: "2027-01-07", () => {
    expect send("ann", "RECEIVE p 2026-11-30") == "OK 2027-01-14"
    expect send("ann", "RECEIVE q 2026-11-30") == "OK 2027-01-14"
    expect send("ann", "CONSULT q acme 2026-12-01") == "OK 2027-01-28"
    restart_with(sample_config)
    expect_replies("bob", [
      ("REDATE p 1 2026-11-30 wrong period", "ERR same_date"),
      ("STRIKE p 1 wrong period", "OK"),
      ("REENTER p 1", "OK 2026-12-30"),
      ("STRIKE q 2 wrong period", "OK 2027-01-14"),
      ("STRIKE q 1 wrong period", "OK"),
      ("REENTER q 1", "OK 2026-12-30"),
      ("REENTER q 2", "OK 2027-01-14"),
    ])
  })
}

type Steps = List<Step> where it.size <= 24

// The model's number for 2027-03-01.
const today = 21

// Returns none if the step is a restart.
fn line_for(step: Step) -> Text? {
  match step {
    :receive(id, day) => "RECEIVE {id.name} {date(day)}"
    :consult(id, submitter, day) => "CONSULT {id.name} {submitter.name} {date(day)}"
    :conclude(id, submitter, day) => "CONCLUDE {id.name} {submitter.name} {date(day)}"
    :conclude_all(id, day) => "CONCLUDEALL {id.name} {date(day)}"
    :close(id, day) => "CLOSE {id.name} {date(day)}"
    :strike(id, number) => "STRIKE {id.name} {number} slip"
    :redate(id, number, day) => "REDATE {id.name} {number} {date(day)} slip"
    :reenter(id, number) => "REENTER {id.name} {number}"
    :configure(_, _, _) | :snapshot => none
  }
}

// Takes a step on the server. Returns its reply, or none if the step is a restart.
fn take_step(connection: Str, step: Step, notice: Length) -> Text? {
  if line_for(step) is some(line) { return send(connection, line) }
  if step is :configure(statutory_days, extension_days, offsets) {
    holidays = offsets.map(day => date(day))
    restart_with(
      config_file(holidays.map(day => day[..]), statutory_days, "UTC", extension_days, notice)
    )
  } else {
    restart(:after_shutdown)
  }

  none
}

// Takes a step on the model, and returns the reply that the server should give.
fn model_reply(edit plain: Model, step: Step) -> Text? {
  if plain.apply(step) is some(word) { return "ERR {word}" }
  if plain.deadline(try step.id()) is some(day) { "OK {date(day)}" } else { "OK" }
}

fn expect_same_answers(connection: Str, plain: Model, notice: Length) {
  for id in Id.all {
    expect send(connection, "DEADLINE {id.name}") == plain.confirmation(id).trim_end()
    expect send(connection, "EXPLAIN {id.name}") == plain.explanation(id).trim_end()
    expect send(connection, "HISTORY {id.name}") == plain.history(id).trim_end()
  }

  queue = plain.queue().map(((due, id)) => "{date(due)} {id.name}")
  expect send(connection, "QUEUE") == listing(queue).trim_end()
  expect send(connection, "WATCH") == "OK\n{plain.reminders(today, notice)}".trim_end()
}

test "every reply agrees with the model, through new settings, restarts and a power cut" (
  steps: Steps,
  notice: Length,
) {
  with_server(() => {
    var plain = Model()
    for i, step in opening + steps {
      expect take_step("step {i}", step, notice) == model_reply(edit plain, step)
    }

    expect_same_answers("before", plain, notice)
    restart(:after_power_cut)
    expect_same_answers("after", plain, notice)
  })
}

table Blank | text: Str {
  space     | " "
  tab       | "\t"
  lf        | "\n"
  crlf      | "\r\n"
}

type Blanks = List<Blank> where it.size <= 8

// Any mix of blank lines, or none. What follows the last of them is the next line's indent.
fn blank_text(blanks: Blanks) -> Text { blanks.map(blank => blank.text).join("") }

// The model is never sent the blank lines.
test "blank lines, wherever they come, change no reply, no reminder and no request" (
  steps: Steps,
  gaps: [Blanks; 8],
  notice: Length,
) {
  with_server(() => {
    var plain = Model(), batch = "", replies = List<Text>()
    expect take_step("ann", opening[0], notice) == model_reply(edit plain, opening[0])
    for i, step in opening + steps {
      line = line_for(step) else continue
      batch.add("{blank_text(gaps[i % gaps.size])}{line}\n")
      replies.push(model_reply(edit plain, step) else panic("a line gets a reply"))
    }

    expect send("bob", "{blank_text(gaps[0])}WATCH\n{blank_text(gaps[1])}") == "OK"
    expect send("ann", batch + blank_text(gaps[2])) == replies.join("\n")
    expect send("bob", blank_text(gaps[3])) == ""
    expect reminders_sent("bob") == plain.reminders(today, notice).trim_end()
    expect send("bob", blank_text(gaps[4])) + reminders_sent("bob") == ""
    expect_same_answers("ann", plain, notice)
  })
}
