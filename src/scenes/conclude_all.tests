// Ending all of a request's open consultations with one command.
import tasks
import server/scenarios
import ./harness { Restart, enter_all, expect_replies, restart, sample_config, send, with_server }

with scenarios

test "CONCLUDEALL ends that request's open consultations in order, and outlasts a kill" {
  with_server(sample_config, today: "2027-01-07", () => {
    expect_replies("ann", [
      ("RECEIVE tender 2026-12-07", "OK 2027-01-07"),
      ("RECEIVE other 2026-12-07", "OK 2027-01-07"),
      ("CONSULT tender cedar 2026-12-14", "OK 2027-01-21"),
      ("CONSULT tender birch 2026-12-09", "OK 2027-01-21"),
      ("CONSULT tender acme 2026-12-10", "OK 2027-01-21"),
      ("CONCLUDE tender birch 2026-12-11", "OK 2027-01-21"),
      ("CONSULT other acme 2026-12-10", "OK 2027-01-21"),
      ("CONCLUDEALL tender 2026-12-11", "ERR date_too_early"),
    ])
    expect send("ann", "HISTORY tender").starts_with("OK 5\n")
    expect send("ann", "CONCLUDEALL tender 2026-12-21") == "OK 2027-01-21"
    expect send("ann", "CLOSE other") == "ERR still_consulting"

    restart(:after_kill)
    expect send("bob", "HISTORY tender") == """
      OK 7
      1 RECEIVE 2026-12-07
      2 CONSULT cedar 2026-12-14
      3 CONSULT birch 2026-12-09
      4 CONSULT acme 2026-12-10
      5 CONCLUDE birch 2026-12-11
      6 CONCLUDE cedar 2026-12-21
      7 CONCLUDE acme 2026-12-21
      """
  })
}

test "CONCLUDEALL ends a late consultation, and leaves the request overdue" {
  with_server(sample_config, today: "2027-01-07", () => {
    enter_all("ann", ["RECEIVE other 2026-12-07", "CONSULT other acme 2026-12-10"])
    expect_replies("ann", [
      ("RECEIVE late 2026-11-30", "OK 2026-12-30"),
      ("CONCLUDEALL late 2027-01-04", "ERR not_consulting"),
      ("CONSULT late acme 2027-01-05", "OK 2026-12-30"),
      ("CONCLUDEALL late 2027-01-05", "OK 2026-12-30"),
      ("QUEUE", "OK 2\n2026-12-30 late\n2027-01-21 other"),
    ])
    explanation = send("ann", "EXPLAIN late")
    expect explanation.contains("\nconsultation acme 2027-01-05 2027-01-05\n")
    expect explanation.contains("\nnot extended: consulted late\n")
  })
}

test "CONCLUDEALL ends a thousand consultations" {
  with_server(sample_config, today: "2027-01-07", () => {
    expect send("ann", "RECEIVE big 2026-12-07") == "OK 2027-01-07"
    for i in 1..=1_000 {
      expect send("ann", "CONSULT big s{i} 2026-12-09") == "OK 2027-01-21"
    }

    expect send("ann", "CONCLUDEALL big 2026-12-21") == "OK 2027-01-21"
    expect send("ann", "CLOSE big 2026-12-21") == "OK 2027-01-21"
    history = send("ann", "HISTORY big")
    expect history.starts_with("OK 2002\n")
    expect history.contains("\n1002 CONCLUDE s1 2026-12-21\n")
    expect history.contains("\n2001 CONCLUDE s1000 2026-12-21\n")
  })
}

test "when caseworkers conclude and consult at once, each consultation is ended at most once" {
  with_server(() => {
    expect send("ann", "RECEIVE foi") == "OK 2027-03-29"
    for submitter in ["acme", "birch", "cedar"] {
      expect send("ann", "CONSULT foi {submitter}") == "OK 2027-04-12"
    }

    lines = ["CONCLUDEALL foi", "CONCLUDEALL foi", "CONCLUDE foi birch", "CONSULT foi dale"]
    replies = simulate(only: [], () => tasks.map_index(4, i => send("{i}", lines[i])))
    both = replies[..2].sorted()
    expect both[0][..] is "ERR not_consulting" | "ERR already_concluded"
    expect both[1] == "OK 2027-04-12" and replies[3] == "OK 2027-04-12"

    history = send("ann", "HISTORY foi")
    for submitter in ["acme", "birch", "cedar"] {
      expect history.count("CONCLUDE {submitter}") == 1
    }

    is_birch_first = history.bytes.find_bytes("CONCLUDE birch") is some(at)
      and history[at..].contains("CONCLUDE acme")
    expect replies[2] == if is_birch_first { "OK 2027-04-12" } else { "ERR not_consulting" }

    // Dale's consultation is ended only if it came before the CONCLUDEALL.
    is_dale_late = history.ends_with("CONSULT dale 2027-03-01")
    expect history.count("CONCLUDE dale") == if is_dale_late { 0 } else { 1 }
  })
}

// ## Refusals

test "a CONCLUDEALL that's malformed, or names no open request, changes nothing" {
  with_server(sample_config, today: "2027-01-07", () => {
    enter_all("ann", [
      "RECEIVE tender 2026-12-07",
      "CONSULT tender acme 2026-12-10",
      "CONCLUDEALL tender",
      "CLOSE tender",
      "RECEIVE other 2026-12-07",
      "CONSULT other acme 2026-12-10",
    ])
    questions = ["QUEUE", "HISTORY tender", "HISTORY other", "EXPLAIN other", "HISTORY nobody"]
    before = questions.map(line => send("ann", line))
    expect_replies("ann", [
      ("CONCLUDEALL", "ERR bad_arguments"),
      ("CONCLUDEALL other acme 2027-01-05", "ERR bad_arguments"),
      ("CONCLUDEALL other acme", "ERR bad_date"),
      ("CONCLUDEALL 2027-01-05", "ERR bad_name"),
      ("CONCLUDEALL other 2099-01-05", "ERR future_date"),
      ("CONCLUDEALL nobody 2099-01-05", "ERR future_date"),
      ("CONCLUDEALL nobody", "ERR no_such_request"),
      ("CONCLUDEALL tender 2027-01-06", "ERR request_closed"),
    ])
    expect questions.map(line => send("ann", line)) == before
  })
}

test "CONCLUDEALL ends none if one would be refused, and gives the first one's refusal" {
  (first, second, refusal) = each(("acme", "birch", "struck"), ("birch", "acme", "date_too_early"))
  with_server(() => {
    expect send("ann", "RECEIVE foi 2027-02-01") == "OK 2027-03-01"
    for submitter in ["cedar", first, second] {
      opened = if submitter == "birch" { "2027-02-12" } else { "2027-02-02" }
      expect send("ann", "CONSULT foi {submitter} {opened}") == "OK 2027-03-15"
    }

    expect send("ann", "CONCLUDE foi acme 2027-02-10") == "OK 2027-03-15"
    expect send("ann", "STRIKE foi 5 slip") == "OK 2027-03-15"
    questions = ["EXPLAIN foi", "HISTORY foi"]
    before = questions.map(line => send("ann", line))
    expect send("ann", "CONCLUDEALL foi 2027-02-10") == "ERR {refusal}"
    expect questions.map(line => send("ann", line)) == before
  })
}

test "a CONCLUDEALL that's sent again doesn't end a consultation that was entered since" {
  how = each(Restart.skipped, :after_kill, :after_shutdown)
  with_server(() => {
    expect_replies("ann", [
      ("RECEIVE foi 2027-02-01", "OK 2027-03-01"),
      ("CONSULT foi acme 2027-02-02", "OK 2027-03-15"),
      ("CONCLUDEALL foi", "OK 2027-03-15"),
      ("CONCLUDEALL foi 2027-03-01", "ERR not_consulting"),
      ("CONSULT foi birch", "OK 2027-03-15"),
    ])
    restart(how)
    expect_replies("bob", [
      ("CONCLUDEALL foi 2027-03-01", "ERR already_concluded"),
      ("CONCLUDEALL foi", "ERR already_concluded"),
      ("CLOSE foi", "ERR still_consulting"),
      ("CONCLUDE foi birch", "OK 2027-03-15"),
    ])
  })
}

// ## Striking its entries

test "one of a CONCLUDEALL's consultations can be reopened, and the next CONCLUDEALL ends it" {
  with_server(sample_config, today: "2027-01-07", () => {
    enter_all("ann", [
      "RECEIVE tender 2026-12-07",
      "CONSULT tender cedar 2026-12-14",
      "CONSULT tender acme 2026-12-10",
      "CONCLUDEALL tender 2026-12-21",
    ])
    restart(:after_kill)
    expect send("bob", "STRIKE tender 4 given more time") == "OK 2027-01-21"
    explanation = send("bob", "EXPLAIN tender")
    expect explanation.contains("\nconsultation cedar 2026-12-14 open\n")
    expect explanation.contains("\nconsultation acme 2026-12-10 2026-12-21\n")
    for line in ["CONSULT tender dale 2027-01-04", "CONCLUDEALL tender", "CLOSE tender"] {
      expect send("bob", line) == "OK 2027-01-21"
    }

    expect send("bob", "HISTORY tender").lines().last_items(4).join("\n") == """
      6 CONSULT dale 2027-01-04
      7 CONCLUDE cedar 2027-01-07
      8 CONCLUDE dale 2027-01-07
      9 CLOSE 2027-01-07
      """
  })
}

test "a CONCLUDEALL's entries are struck and entered again singly, and its date stays used" {
  with_server(() => {
    expect_replies("ann", [
      ("RECEIVE foi 2027-02-01", "OK 2027-03-01"),
      ("CONSULT foi acme 2027-02-02", "OK 2027-03-15"),
      ("CONSULT foi birch 2027-02-02", "OK 2027-03-15"),
      ("CONCLUDEALL foi 2027-02-10", "OK 2027-03-15"),
      ("STRIKE foi 4 slip", "OK 2027-03-15"),
      ("CONCLUDEALL foi 2027-02-10", "ERR struck"),
      ("REENTER foi 4", "OK 2027-03-15"),
      ("CONCLUDEALL foi 2027-02-10", "ERR not_consulting"),
    ])
    for number in [5, 3, 6, 2, 1] {
      expect send("ann", "STRIKE foi {number} slip").starts_with("OK")
    }

    expect_replies("ann", [
      ("CONCLUDEALL foi 2027-02-10", "ERR no_such_request"),
      ("RECEIVE foi 2027-02-02", "OK 2027-03-02"),
      ("CONSULT foi cedar 2027-02-03", "OK 2027-03-16"),
      ("CONCLUDEALL foi 2027-02-10", "ERR already_concluded"),
      ("CONCLUDEALL foi 2027-02-09", "OK 2027-03-16"),
    ])
  })
}
