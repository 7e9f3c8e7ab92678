// How a deadline is counted, and what a change of settings does to it.
import server/scenarios { move_clock }
import ./harness { config_file, restart_with, sample_config, send, with_server }

with scenarios

test "a request gets its statutory deadline" {
  with_server(() => {
    expect send("ann", "RECEIVE foi-1") == "OK 2027-03-29"
    expect send("ann", "RECEIVE foi-2 2027-02-06") == "OK 2027-03-05"
    expect send("bob", "RECEIVE foi-1 2027-02-01") == "ERR request_exists"
    expect send("bob", "DEADLINE foi-1") == "OK 2027-03-29"
    expect send("bob", "DEADLINE foi-3") == "ERR no_such_request"
  })
}

test "the sample config gives the deadlines that README.md shows" {
  with_server(sample_config, () => {
    expect send("ann", "RECEIVE foi-17 2026-12-07") == "OK 2027-01-07"
    expect send("ann", "CONSULT foi-17 acme 2026-12-09") == "OK 2027-01-21"
    expect send("ann", "CONSULT foi-17 birch 2026-12-14") == "OK 2027-01-21"
    expect send("ann", "CONCLUDE foi-17 acme 2026-12-18") == "OK 2027-01-21"
    expect send("ann", "QUEUE") == "OK 1\n2027-01-21 foi-17"
    expect send("ann", "EXPLAIN foi-17") == """
      OK 10
      received 2026-12-07
      original 2027-01-07 after 20 working days
      consultation acme 2026-12-09 2026-12-18
      consultation birch 2026-12-14 open
      period 2026-12-09 open
      extended once by 10 working days
      holiday 2026-12-25
      holiday 2026-12-28
      holiday 2027-01-01
      deadline 2027-01-21
      """
  })
}

test "today is the date at the office" {
  with_server(config_file(time_zone: "Pacific/Auckland"), () => {
    expect send("a", "RECEIVE foi-1") == "OK 2027-03-29"
    move_clock(3h)  // It's noon in UTC, and one in the morning in Auckland.
    expect send("a", "RECEIVE foi-2") == "OK 2027-03-30"
  })
}

test "the earliest and latest dates that can be written are handled" {
  with_server(() => {
    expect send("ann", "RECEIVE foi-1 0000-01-01") == "OK 0000-01-28"
    expect send("ann", "QUEUE 0000-01-01 foi-1") == "OK 1\n0000-01-28 foi-1"
    expect send("ann", "QUEUE 9999-12-31 foi-1") == "OK 0"
    expect send("bob", "WATCH") == "OK\nREMINDER 0000-01-28 foi-1 overdue"
  })
}

// ## Changes of settings

test "a new holiday pushes a deadline back, and taking it off the list undoes that" {
  with_server(() => {
    expect send("a", "RECEIVE foi-1") == "OK 2027-03-29"
    restart_with(config_file(["2027-03-26", "2027-03-29"]))
    expect send("b", "DEADLINE foi-1") == "OK 2027-03-31"
    restart_with(config_file())
    expect send("c", "DEADLINE foi-1") == "OK 2027-03-29"
  })
}

test "no change to the holidays brings a deadline to before its original" {
  with_server(config_file(["2027-03-26", "2027-03-29"]), () => {
    expect send("a", "RECEIVE foi-1") == "OK 2027-03-31"
    restart_with(config_file())
    expect send("b", "DEADLINE foi-1") == "OK 2027-03-31"
    restart_with(config_file(["2027-03-31"]))
    expect send("c", "DEADLINE foi-1") == "OK 2027-04-01"
  })
}

test "a closed request's deadline doesn't stay on a day that's later listed as a holiday" {
  with_server(() => {
    expect send("a", "RECEIVE foi-1") == "OK 2027-03-29"
    expect send("a", "CLOSE foi-1") == "OK 2027-03-29"
    restart_with(config_file(["2027-03-26", "2027-03-29", "2027-03-30"]))
    expect send("b", "DEADLINE foi-1") == "OK 2027-03-31"
    expect send("b", "EXPLAIN foi-1") == """
      OK 7
      received 2027-03-01
      original 2027-03-29 after 20 working days
      holiday 2027-03-29
      holiday 2027-03-30
      closed 2027-03-01
      due_when_closed 2027-03-29
      deadline 2027-03-31
      """

    restart_with(config_file(["2027-03-26"]))
    expect send("c", "DEADLINE foi-1") == "OK 2027-03-29"
  })
}

test "a new statutory period applies only to later requests" {
  with_server(() => {
    expect send("a", "RECEIVE foi-1") == "OK 2027-03-29"
    restart_with(config_file(statutory_days: 30))
    expect send("b", "DEADLINE foi-1") == "OK 2027-03-29"
    expect send("b", "RECEIVE foi-2") == "OK 2027-04-12"
  })
}

test "a new extension period applies only to later requests" {
  with_server(() => {
    expect send("a", "RECEIVE foi-1") == "OK 2027-03-29"
    restart_with(config_file(extension_days: 5))
    expect send("b", "CONSULT foi-1 acme") == "OK 2027-04-12"
    expect send("b", "RECEIVE foi-2") == "OK 2027-03-29"
    expect send("b", "CONSULT foi-2 acme") == "OK 2027-04-05"
  })
}
