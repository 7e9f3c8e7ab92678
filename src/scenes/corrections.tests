// Histories, and putting a mistake right with STRIKE, REDATE and REENTER.
import tasks
import server/scenarios { move_clock }
import ./harness {
  enter_all, expect_replies, reminders_sent, restart, sample_config, send, with_server,
}

with scenarios

test "a history lists the changes that were accepted, as they were entered" {
  with_server(() => {
    expect send("ann", "HISTORY foi") == "ERR no_such_request"
    expect send("ann", "CONSULT foi acme") == "ERR no_such_request"
    expect send("ann", "HISTORY foi") == "ERR no_such_request"
    for line in [
      "RECEIVE foi 2027-02-01",
      "CONSULT foi acme 2027-02-03",
      "CONSULT foi birch 2027-02-02",
      "CLOSE foi",
      "CONCLUDE foi birch",
      "CONCLUDE foi acme 2027-02-04",
      "CLOSE foi",
    ] {
      _ = send("ann", line)
    }

    restart(each(:after_kill, :after_shutdown))
    expect send("bob", "HISTORY foi") == """
      OK 6
      1 RECEIVE 2027-02-01
      2 CONSULT acme 2027-02-03
      3 CONSULT birch 2027-02-02
      4 CONCLUDE birch 2027-03-01
      5 CONCLUDE acme 2027-02-04
      6 CLOSE 2027-03-01
      """
  })
}

// ## STRIKE

test "a struck entry stays in the history, with its date and reason" {
  with_server(sample_config, today: "2027-01-07", () => {
    expect_replies("ann", [
      ("RECEIVE foi 2026-12-07", "OK 2027-01-07"),
      ("CONSULT foi acme 2026-12-09", "OK 2027-01-21"),
      ("CONSULT foi birch 2026-12-14", "OK 2027-01-21"),
      ("CONCLUDE foi acme 2026-12-18", "OK 2027-01-21"),
      ("STRIKE foi 2 wrong request", "ERR relied_on"),
      ("STRIKE foi 1 wrong request", "ERR relied_on"),
      ("STRIKE foi 3 meant   for foi-18", "OK 2027-01-21"),
      ("STRIKE foi 3 meant   for foi-18", "ERR already_struck"),
    ])
    expect send("ann", "HISTORY foi") == """
      OK 4
      1 RECEIVE 2026-12-07
      2 CONSULT acme 2026-12-09
      3 CONSULT birch 2026-12-14 struck 2027-01-07 meant for foi-18
      4 CONCLUDE acme 2026-12-18
      """
  })
}

test "a STRIKE needs a reason of up to 200 printable characters, and then an entry's number" {
  with_server(() => {
    longest = "{"x".repeat(100)} {"~".repeat(99)}"
    expect_replies("ann", [
      ("RECEIVE foi", "OK 2027-03-29"),
      ("STRIKE foi 1  ", "ERR bad_arguments"),
      ("STRIKE 2027-03-01 1 slip", "ERR bad_name"),
      ("STRIKE nobody x slïp", "ERR bad_reason"),
      ("STRIKE nobody x slip", "ERR no_such_request"),
    ])
    expect send("ann", "STRIKE foi 1 {longest}x") == "ERR bad_reason"
    expect send("ann", "STRIKE foi 1 a{Char(u8(127))}") == "ERR bad_reason"
    for number in ["-1", "+1", "1.0", "9223372036854775809", "18446744073709551617"] {
      expect send("ann", "STRIKE foi {number} slip") == "ERR no_such_entry"
    }

    expect send("ann", "STRIKE foi 1 {longest.replace(" ", " \t ")} \r") == "OK"
    expect send("ann", "HISTORY foi") == "OK 1\n1 RECEIVE 2027-03-01 struck 2027-03-01 {longest}"
  })
}

test "entries are struck in order, and the extension goes with the last that earned it" {
  with_server(sample_config, today: "2027-01-07", () => {
    expect_replies("ann", [
      ("RECEIVE foi 2026-11-30", "OK 2026-12-30"),
      ("CONSULT foi acme 2026-12-01", "OK 2027-01-14"),
      ("CONSULT foi birch 2026-12-02", "OK 2027-01-14"),
      ("CONCLUDE foi acme 2026-12-03", "OK 2027-01-14"),
      ("CONSULT foi acme 2027-01-04", "OK 2027-01-14"),
      ("CONCLUDE foi acme", "OK 2027-01-14"),
      ("CONCLUDE foi birch", "OK 2027-01-14"),
      ("CLOSE foi", "OK 2027-01-14"),
      ("STRIKE foi 7 slip", "ERR relied_on"),
      ("STRIKE foi 8 slip", "OK 2027-01-14"),
      ("CLOSE foi", "ERR struck"),
      ("STRIKE foi 4 slip", "ERR relied_on"),
      ("STRIKE foi 7 slip", "OK 2027-01-14"),
      ("STRIKE foi 3 slip", "OK 2027-01-14"),
      ("STRIKE foi 6 slip", "OK 2027-01-14"),
      ("STRIKE foi 5 slip", "OK 2027-01-14"),
      ("STRIKE foi 4 slip", "OK 2027-01-14"),
      ("CONSULT foi cedar", "OK 2027-01-14"),
      ("STRIKE foi 2 slip", "OK 2026-12-30"),
      ("STRIKE foi 1 slip", "ERR relied_on"),
      ("STRIKE foi 9 slip", "OK 2026-12-30"),
      ("STRIKE foi 1 slip", "OK"),
      ("QUEUE", "OK 0"),
    ])
    for line in ["DEADLINE foi", "EXPLAIN foi", "CONSULT foi x", "CONCLUDE foi x", "CLOSE foi"] {
      expect send("ann", line) == "ERR no_such_request"
    }
  })
}

test "striking the last consultation takes the extension back, and a watcher hears of it" {
  with_server(sample_config, today: "2027-01-07", () => {
    enter_all("ann", [
      "RECEIVE foi 2026-12-07",
      "CONSULT foi acme 2026-12-09",
      "CONSULT foi birch 2026-12-14",
      "CONCLUDE foi acme 2026-12-18",
      "STRIKE foi 3 wrong request",
    ])
    expect send("bob", "WATCH") == "OK"
    expect_replies("ann", [
      ("STRIKE foi 4 wrong request", "OK 2027-01-21"),
      ("CLOSE foi", "ERR still_consulting"),
      ("STRIKE foi 2 wrong request", "OK 2027-01-07"),
    ])
    expect reminders_sent("bob") == "REMINDER 2027-01-07 foi due today"
    expect send("ann", "EXPLAIN foi") == """
      OK 7
      received 2026-12-07
      original 2027-01-07 after 20 working days
      holiday 2026-12-25
      holiday 2026-12-28
      holiday 2027-01-01
      corrections 3
      deadline 2027-01-07
      """
  })
}

test "a closed request can't be corrected until its CLOSE is struck, which reopens it" {
  with_server(sample_config, today: "2027-01-07", () => {
    enter_all("ann", [
      "RECEIVE foi 2026-12-07",
      "CONSULT foi acme 2026-12-09",
      "CONCLUDE foi acme 2026-12-18",
      "CLOSE foi 2027-01-05",
    ])
    expect_replies("ann", [
      ("STRIKE foi 3 slip", "ERR relied_on"),
      ("REDATE foi 1 2026-12-04 slip", "ERR request_closed"),
      ("STRIKE foi 4 not answered yet", "OK 2027-01-21"),
      ("QUEUE", "OK 1\n2027-01-21 foi"),
      ("CLOSE foi 2027-01-05", "ERR struck"),
      ("CLOSE foi 2027-01-06", "OK 2027-01-21"),
    ])
    restart(:after_kill)
    expect send("bob", "QUEUE") == "OK 0"
  })
}

test "an id whose RECEIVE is struck keeps its history and its place, and can be received afresh" {
  with_server(sample_config, today: "2027-01-07", () => {
    enter_all("ann", ["RECEIVE post 2026-12-02", "CONSULT post acme 2027-01-04"])
    expect_replies("ann", [
      ("RECEIVE typo 2026-01-05", "OK 2026-02-02"),
      ("RECEIVE twin 2027-01-05", "OK 2027-02-02"),
      ("STRIKE typo 1 wrong year", "OK"),
      ("DEADLINE typo", "ERR no_such_request"),
      ("HISTORY typo", "OK 1\n1 RECEIVE 2026-01-05 struck 2027-01-07 wrong year"),
      ("QUEUE 2026-02-02 typo", "OK 2\n2027-01-18 post\n2027-02-02 twin"),
      ("RECEIVE typo 2026-01-05", "ERR struck"),
      ("RECEIVE typo 2027-01-05", "OK 2027-02-02"),
      ("QUEUE", "OK 3\n2027-01-18 post\n2027-02-02 typo\n2027-02-02 twin"),
    ])
    expect send("ann", "HISTORY typo").ends_with("\n2 RECEIVE 2027-01-05")
  })
}

// ## REDATE

test "REDATE counts the deadline afresh, judges a consultation again and outlasts a kill" {
  with_server(sample_config, today: "2027-01-07", () => {
    expect send("bob", "WATCH") == "OK"
    expect_replies("ann", [
      ("RECEIVE post 2026-12-07", "OK 2027-01-07"),
      ("CONSULT post acme 2027-01-04", "OK 2027-01-21"),
      ("REDATE post 1 2026-11-30 found in the post room", "OK 2026-12-30"),
      ("REDATE post 1 2026-11-30 found in the post room", "ERR already_struck"),
    ])
    explanation = send("ann", "EXPLAIN post")
    expect explanation.contains("\noriginal 2026-12-30 after 20 working days\n")
    expect explanation.contains("\nnot extended: consulted late\n")
    expect explanation.contains("\ncorrections 1\n")
    expect reminders_sent("bob") == "REMINDER 2026-12-30 post overdue"
    expect send("ann", "REDATE post 3 2026-12-02 stamp misread") == "OK 2027-01-18"

    restart(:after_kill)
    expect send("cy", "DEADLINE post") == "OK 2027-01-18"
    expect send("cy", "HISTORY post") == """
      OK 4
      1 RECEIVE 2026-12-07 struck 2027-01-07 found in the post room
      2 CONSULT acme 2027-01-04
      3 RECEIVE 2026-11-30 struck 2027-01-07 stamp misread
      4 RECEIVE 2026-12-02
      """
  })
}

test "an entry's number may begin with zeros, and REDATE may go back to a struck date" {
  with_server(sample_config, today: "2027-01-07", () => {
    expect_replies("ann", [
      ("RECEIVE r 2026-12-07", "OK 2027-01-07"),
      ("REDATE r 01 2026-12-04 misread", "OK 2027-01-06"),
      ("REDATE r 002 2026-12-07 right after all", "OK 2027-01-07"),
    ])
    expect send("ann", "HISTORY r") == """
      OK 3
      1 RECEIVE 2026-12-07 struck 2027-01-07 misread
      2 RECEIVE 2026-12-04 struck 2027-01-07 right after all
      3 RECEIVE 2026-12-07
      """
  })
}

test "a correction that's refused changes nothing" {
  with_server(sample_config, today: "2027-01-07", () => {
    enter_all("ann", [
      "RECEIVE post 2026-12-07",
      "CONSULT post acme 2027-01-04",
      "REDATE post 1 2026-11-30 slip",
      "REDATE post 3 2026-12-02 slip",
    ])
    history = send("ann", "HISTORY post")
    restart(:after_kill)
    expect send("bob", "STRIKE post 2 {"x".repeat(201)}") == "ERR bad_reason"
    expect_replies("bob", [
      ("REDATE post 2 2026-12-03 slip", "ERR not_a_receipt"),
      ("REDATE post 4 2026-12-02 slip", "ERR same_date"),
      ("REDATE post 4 2027-01-05 slip", "ERR date_too_late"),
      ("REDATE post 4 2099-01-05 slip", "ERR future_date"),
      ("REENTER post 1", "ERR request_exists"),
      ("STRIKE post 2", "ERR bad_arguments"),
      ("STRIKE post 0 slip", "ERR no_such_entry"),
      ("STRIKE post 5 slip", "ERR no_such_entry"),
      ("STRIKE post two slip", "ERR no_such_entry"),
      ("HISTORY nobody", "ERR no_such_request"),
      ("STRIKE nobody 1 slip", "ERR no_such_request"),
      ("DEADLINE post", "OK 2027-01-18"),
      ("HISTORY post", history),
    ])
  })
}

// ## REENTER

test "a struck entry can't be typed again, but REENTER runs it once" {
  with_server(sample_config, today: "2027-01-07", () => {
    enter_all("ann", [
      "RECEIVE foi 2026-12-07",
      "CONSULT foi acme 2026-12-09",
      "CONCLUDE foi acme 2026-12-18",
      "STRIKE foi 3 wrong request",
      "STRIKE foi 2 wrong request",
    ])
    expect_replies("ann", [
      ("CONSULT foi acme 2026-12-09", "ERR struck"),
      ("REENTER foi 3", "ERR not_consulting"),
      ("REENTER foi 1", "ERR not_struck"),
      ("REENTER foi 2", "OK 2027-01-21"),
      ("REENTER foi 2", "ERR already_reentered"),
      ("CONSULT foi acme 2026-12-09", "ERR already_consulting"),
      ("REENTER foi 3", "OK 2027-01-21"),
      ("CLOSE foi 2027-01-05", "OK 2027-01-21"),
    ])
    restart(:after_kill)
    expect send("bob", "DEADLINE foi") == "OK 2027-01-21"
  })
}

test "an entry isn't entered again while its date is in the future" {
  with_server(() => {
    expect_replies("ann", [("RECEIVE foi", "OK 2027-03-29"), ("STRIKE foi 1 slip", "OK")])
    move_clock(-24h)
    expect send("ann", "REENTER foi 1") == "ERR future_date"
    move_clock(24h)
    expect send("ann", "REENTER foi 1") == "OK 2027-03-29"
  })
}

// ## Several caseworkers at once

test "when caseworkers correct the same entry at once, only one of them does" {
  with_server(() => {
    expect send("ann", "RECEIVE foi") == "OK 2027-03-29"
    lines = ["STRIKE foi 1 slip", "REDATE foi 1 2027-02-01 slip", "CONSULT foi acme"]
    replies = simulate(only: [], () => tasks.map(lines, line => send(line, line)))
    outcome = replies.join(", ")
    expect outcome[..] is "OK, ERR already_struck, ERR no_such_request"
      | "ERR already_struck, OK 2027-03-01, OK 2027-03-15"
      | "ERR already_struck, OK 2027-03-15, OK 2027-04-12"
      | "ERR relied_on, OK 2027-03-15, OK 2027-04-12"
  })
}

test "when caseworkers enter a struck entry again at once, it's entered once" {
  with_server(() => {
    expect_replies("ann", [("RECEIVE foi", "OK 2027-03-29"), ("STRIKE foi 1 slip", "OK")])
    replies = simulate(only: [], () => tasks.map_index(3, i => send("{i}", "REENTER foi 1")))
    expect replies.sorted() == ["ERR already_reentered", "ERR already_reentered", "OK 2027-03-29"]
  })
}
