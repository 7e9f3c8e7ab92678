// What EXPLAIN shows, and the warning that it and the log give about a holiday list that has run
// out.
import server/scenarios { checkpoint }
import ./harness { config_file, restart_with, sample_config, send, with_server }

with scenarios

test "an explanation shows the merged consultations, the one extension and the holidays" {
  with_server(config_file(["2027-03-29", "2027-03-27", "2027-03-26", "2027-05-03"]), () => {
    expect send("ann", "RECEIVE foi-1 2027-02-15") == "OK 2027-03-15"
    for line in [
      "CONSULT foi-1 acme 2027-02-17",
      "CONSULT foi-1 birch 2027-02-16",
      "CONCLUDE foi-1 birch 2027-02-18",
      "CONCLUDE foi-1 acme 2027-02-22",
      "CONSULT foi-1 cedar",
    ] {
      expect send("ann", line) == "OK 2027-03-31"
    }

    expect send("bob", "EXPLAIN foi-2") == "ERR no_such_request"
    expect send("bob", "EXPLAIN foi-1") == """
      OK 11
      received 2027-02-15
      original 2027-03-15 after 20 working days
      consultation acme 2027-02-17 2027-02-22
      consultation birch 2027-02-16 2027-02-18
      consultation cedar 2027-03-01 open
      period 2027-02-16 2027-02-22
      period 2027-03-01 open
      extended once by 10 working days
      holiday 2027-03-26
      holiday 2027-03-29
      deadline 2027-03-31
      """
  })
}

test "an explanation shows a change of holidays, and stays the same once the request is closed" {
  with_server(() => {
    expect send("a", "RECEIVE foi-1") == "OK 2027-03-29"
    restart_with(config_file(["2027-03-26"]))
    expect send("b", "CLOSE foi-1") == "OK 2027-03-30"
    restart_with(config_file())
    expect send("c", "EXPLAIN foi-1") == """
      OK 7
      received 2027-03-01
      original 2027-03-29 after 20 working days
      recounted 2027-03-30
      moved 2027-03-30
      holiday 2027-03-26
      closed 2027-03-01
      deadline 2027-03-30
      """
  })
}

// ## Years with no holidays

// Returns the warnings about holidays that the log has as the server starts with that config.
fn warnings_at_start(file: Str) -> List<Text> {
  since = checkpoint()
  restart_with(file)
  since.log_lines().filter(line => line.contains("no holidays"))
}

test "the log and an explanation warn of a year with no holidays, until it has some" {
  with_server(sample_config, today: "2027-01-07", () => {
    short_list = config_file(["2026-12-25", "2026-12-28"])
    for _ in 0..2 {
      expect warnings_at_start(short_list) == ["no holidays listed in 2027"]
    }

    expect send("ann", "RECEIVE z 2026-12-02") == "OK 2027-01-01"
    expect send("ann", "EXPLAIN z") == """
      OK 6
      received 2026-12-02
      original 2027-01-01 after 20 working days
      holiday 2026-12-25
      holiday 2026-12-28
      no holidays listed in 2027
      deadline 2027-01-01
      """

    expect warnings_at_start(sample_config).is_empty()
    expect not send("bob", "EXPLAIN z").contains("no holidays")
  })
}

test "an open request is warned of each year with no holidays, and a closed one of none" {
  with_server(today: "2027-01-07", () => {
    expect send("ann", "RECEIVE e 2026-12-07") == "OK 2027-01-04"
    expect send("ann", "EXPLAIN e") == """
      OK 5
      received 2026-12-07
      original 2027-01-04 after 20 working days
      no holidays listed in 2026
      no holidays listed in 2027
      deadline 2027-01-04
      """

    expect send("ann", "CLOSE e 2026-12-21") == "OK 2027-01-04"
    expect send("ann", "EXPLAIN e") == """
      OK 4
      received 2026-12-07
      original 2027-01-04 after 20 working days
      closed 2026-12-21
      deadline 2027-01-04
      """
  })
}

test "a reopened request is warned again, and a holiday at a weekend counts as listing its year" {
  with_server(config_file(["2026-12-26"]), today: "2027-01-07", () => {
    for line in ["RECEIVE w 2026-12-07", "CLOSE w 2026-12-21", "STRIKE w 2 not answered"] {
      expect send("ann", line) == "OK 2027-01-04"
    }

    expect send("ann", "EXPLAIN w") == """
      OK 5
      received 2026-12-07
      original 2027-01-04 after 20 working days
      no holidays listed in 2027
      corrections 1
      deadline 2027-01-04
      """
  })
}

// With one weekday holiday, 2027 has 218 working days left after 2027-03-01.
test "the log warns of a year as soon as an extension would reach it" {
  extension_days = each(198, 199)
  with_server(() => {
    expect warnings_at_start(config_file(["2027-05-03"], extension_days: extension_days))
      == if extension_days == 199 { ["no holidays listed in 2028"] } else { [] }
    expect send("ann", "RECEIVE foi") == "OK 2027-03-29"
    expect send("ann", "CONSULT foi acme")
      == if extension_days == 199 { "OK 2028-01-03" } else { "OK 2027-12-31" }
  })
}
