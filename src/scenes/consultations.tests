// Opening and concluding consultations, and the extension that they earn.
import tasks
import server/scenarios
import ./harness { Restart, restart, restart_with, sample_config, send, with_server }

with scenarios

test "a consultation is opened and concluded" {
  with_server(() => {
    expect send("ann", "CONSULT foi-1 acme") == "ERR no_such_request"
    expect send("ann", "RECEIVE foi-1 2027-02-22") == "OK 2027-03-22"
    expect send("ann", "CONSULT foi-1") == "ERR bad_arguments"
    expect send("ann", "CONSULT foi-1 2027-02-24") == "ERR bad_name"
    expect send("ann", "CONSULT foi-1 acme 2027-02-24") == "OK 2027-04-05"
    expect send("bob", "CONCLUDE foi-1 acme 2027-02-23") == "ERR date_too_early"
    expect send("bob", "CONCLUDE foi-1 acme") == "OK 2027-04-05"
  })
}

test "a mistyped date isn't taken for a submitter" {
  with_server(sample_config, () => {
    expect send("ann", "RECEIVE 27/01/003 2026-12-07") == "OK 2027-01-07"
    for slip in ["07/01/2027", "2027-1-7", "7.1.27", "2026-02-30"] {
      expect send("ann", "CONSULT 27/01/003 {slip}") == "ERR bad_name"
      expect send("ann", "CONSULT 27/01/003 {slip} 2026-12-09") == "ERR bad_name"
    }

    expect send("ann", "DEADLINE 27/01/003") == "OK 2027-01-07"
    expect send("ann", "CONSULT 27/01/003 01234567 2026-12-09") == "OK 2027-01-21"
    expect send("ann", "CONSULT 27/01/003 3M-1-2 2026-12-09") == "OK 2027-01-21"
  })
}

// ## In time or late

test "a consultation that opens after the deadline leaves the request overdue" {
  with_server(sample_config, () => {
    expect send("ann", "RECEIVE late 2026-11-30") == "OK 2026-12-30"
    expect send("ann", "CONSULT late acme 2027-01-07") == "OK 2026-12-30"
    expect send("ann", "CONCLUDE late acme 2027-01-07") == "OK 2026-12-30"
    expect send("ann", "QUEUE") == "OK 1\n2026-12-30 late"
    expect send("ann", "CLOSE late 2027-01-08") == "OK 2026-12-30"
    expect send("ann", "EXPLAIN late").contains("\nnot extended: consulted late\n")
  })
}

test "a late consultation is recorded, and one that opened in time still earns the extension" {
  with_server(sample_config, () => {
    expect send("ann", "RECEIVE late 2026-11-30") == "OK 2026-12-30"
    expect send("ann", "CONSULT late acme 2026-12-31") == "OK 2026-12-30"
    expect send("ann", "CLOSE late") == "ERR still_consulting"
    expect send("bob", "WATCH") == "OK\nREMINDER 2026-12-30 late overdue"
    expect send("ann", "EXPLAIN late") == """
      OK 8
      received 2026-11-30
      original 2026-12-30 after 20 working days
      consultation acme 2026-12-31 open
      period 2026-12-31 open
      not extended: consulted late
      holiday 2026-12-25
      holiday 2026-12-28
      deadline 2026-12-30
      """

    expect send("ann", "CONSULT late birch 2026-12-30") == "OK 2027-01-14"
    expect send("ann", "CONSULT late cedar 2027-01-05") == "OK 2027-01-14"
    explanation = send("ann", "EXPLAIN late")
    expect explanation.contains("\nextended once by 10 working days\n")
    expect not explanation.contains("not extended")

    restart(:after_kill)
    expect send("cy", "DEADLINE late") == "OK 2027-01-14"
  })
}

test "a change of holidays neither grants the extension nor takes it back" {
  how = each(Restart.skipped, :after_shutdown)
  with_server(sample_config, () => {
    expect send("a", "RECEIVE gap 2026-11-30") == "OK 2026-12-30"
    expect send("a", "CONSULT gap acme 2026-12-31") == "OK 2026-12-30"

    restart(how)
    restart_with(sample_config.replace(`"2026-12-25"`, `"2026-12-24", "2026-12-25"`))
    expect send("b", "DEADLINE gap") == "OK 2026-12-31"
    expect send("b", "CONSULT gap birch 2026-12-31") == "OK 2027-01-15"

    restart(how)
    restart_with(sample_config)
    expect send("c", "DEADLINE gap") == "OK 2027-01-14"
  })
}

// ## Consulting again

test "a consultation that's sent again after its end is refused, and doesn't block closing" {
  with_server(() => {
    expect send("ann", "RECEIVE foi-1 2027-02-22") == "OK 2027-03-22"
    expect send("ann", "CONSULT foi-1 acme 2027-02-24") == "OK 2027-04-05"
    expect send("bob", "CONCLUDE foi-1 acme") == "OK 2027-04-05"
    expect send("ann", "CONSULT foi-1 acme 2027-02-24") == "ERR date_too_early"
    expect send("bob", "CLOSE foi-1") == "OK 2027-04-05"
  })
}

test "a submitter is consulted again only after their conclusion, which then can't act twice" {
  with_server(sample_config, () => {
    expect send("ann", "RECEIVE foi 2026-12-07") == "OK 2027-01-07"
    expect send("ann", "CONSULT foi acme 2026-12-09") == "OK 2027-01-21"
    expect send("bob", "CONCLUDE foi acme 2026-12-18") == "OK 2027-01-21"
    for day in ["2026-12-09", "2026-12-08", "2026-12-18"] {
      expect send("ann", "CONSULT foi acme {day}") == "ERR date_too_early"
    }

    expect send("ann", "CONSULT foi birch 2026-12-08") == "OK 2027-01-21"
    expect send("ann", "CONSULT foi acme 2026-12-19") == "OK 2027-01-21"
    expect send("ann", "CONSULT foi acme 2026-12-09") == "ERR already_consulting"
    expect send("bob", "CONCLUDE foi acme 2026-12-18") == "ERR date_too_early"
    expect send("bob", "CONCLUDE foi acme 2026-12-19") == "OK 2027-01-21"
    expect send("bob", "CONCLUDE foi acme 2026-12-19") == "ERR not_consulting"
  })
}

// ## Several caseworkers at once

test "a consultation that's sent again as a colleague concludes it is refused either way" {
  with_server(() => {
    expect send("ann", "RECEIVE foi-1") == "OK 2027-03-29"
    expect send("ann", "CONSULT foi-1 acme") == "OK 2027-04-12"
    replies = simulate(
      only: [],
      () => tasks.all(
        () => send("bob", "CONCLUDE foi-1 acme"),
        () => send("cy", "CONSULT foi-1 acme 2027-03-01"),
      ),
    )
    expect replies is ("OK 2027-04-12", "ERR already_consulting" | "ERR date_too_early")
    expect send("ann", "CLOSE foi-1") == "OK 2027-04-12"
  })
}

test "caseworkers who open consultations at the same time get one extension" {
  with_server(() => {
    expect send("ann", "RECEIVE foi-1") == "OK 2027-03-29"
    submitters = ["acme", "birch", "cedar", "acme"]
    replies = simulate(
      only: [],
      () => tasks.map_index(4, i => send("caseworker-{i}", "CONSULT foi-1 {submitters[i]}")),
    )
    expect replies.count(reply => reply == "OK 2027-04-12") == 3
    expect replies.has("ERR already_consulting")
    expect send("ann", "DEADLINE foi-1") == "OK 2027-04-12"
  })
}

test "when one caseworker closes a request as another consults on it, only one succeeds" {
  with_server(() => {
    expect send("ann", "RECEIVE foi-1") == "OK 2027-03-29"
    replies = simulate(
      only: [],
      () => tasks.all(() => send("bob", "CLOSE foi-1"), () => send("cy", "CONSULT foi-1 acme")),
    )
    expect replies is ("OK 2027-03-29", "ERR request_closed")
      | ("ERR still_consulting", "OK 2027-04-12")
  })
}
