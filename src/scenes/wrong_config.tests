// Putting a request right after the config was wrong, as README.md says to.
import server/scenarios
import ./harness {
  config_file, enter_all, expect_replies, reminders_sent, restart, restart_with, sample_config,
  sample_with_holiday, send, with_server,
}

with scenarios

test "a correction counts by the new holidays, but only a fresh RECEIVE gets the new periods" {
  with_server(sample_config, today: "2027-01-07", () => {
    enter_all("ann", [
      "RECEIVE foi 2026-12-07",
      "CONSULT foi acme 2026-12-09",
      "CONCLUDE foi acme 2026-12-18",
      "CLOSE foi 2027-01-06",
      "RECEIVE twin 2027-01-05",
      "RECEIVE typo 2027-01-05",
    ])
    restart_with(
      sample_with_holiday("2027-01-11").replace(`"statutory_days": 20`, `"statutory_days": 5`)
    )
    expect_replies("bob", [
      ("DEADLINE foi", "OK 2027-01-21"),
      ("STRIKE foi 4 sent to the wrong address", "OK 2027-01-22"),
      ("REDATE twin 1 2027-01-04 came a day sooner", "OK 2027-02-02"),
      ("STRIKE typo 1 duplicate", "OK"),
      ("REENTER typo 1", "OK 2027-01-13"),
    ])
  })
}

// ## A wrong holiday

test "REDATE to a request's own date takes back the day that a wrong holiday gave it" {
  with_server(sample_with_holiday("2026-12-24"), today: "2027-01-07", () => {
    expect send("ann", "RECEIVE h 2026-11-30") == "OK 2026-12-31"
    restart_with(sample_config)
    expect send("bob", "CONSULT h x 2026-12-31") == "OK 2027-01-15"
    expect send("cy", "WATCH") == "OK"
    expect send("bob", "REDATE h 1 2026-11-30 wrong holiday") == "OK 2026-12-30"
    expect reminders_sent("cy") == "REMINDER 2026-12-30 h overdue"
    expect_replies("bob", [
      ("REDATE h 1 2026-11-30 wrong holiday", "ERR already_struck"),
      ("REDATE h 3 2026-11-30 again", "ERR same_date"),
    ])

    restart(:after_kill)
    explanation = send("di", "EXPLAIN h")
    expect explanation.contains("\noriginal 2026-12-30 after 20 working days\n")
    expect explanation.contains("\nnot extended: consulted late\n")
    expect explanation.contains("\ncorrections 1\n")
    expect send("di", "HISTORY h") == """
      OK 3
      1 RECEIVE 2026-11-30 struck 2027-01-07 wrong holiday
      2 CONSULT x 2026-12-31
      3 RECEIVE 2026-11-30
      """
  })
}

test "REDATE to a request's own date extends it if only a missing holiday made a consultation late" {
  with_server(config_file(["2026-12-25", "2026-12-28"]), today: "2027-01-07", () => {
    expect send("ann", "RECEIVE y 2026-12-03") == "OK 2027-01-04"
    expect send("ann", "CONSULT y acme 2027-01-05") == "OK 2027-01-04"
    restart_with(sample_config)
    expect send("bob", "DEADLINE y") == "OK 2027-01-05"
    expect send("bob", "REDATE y 1 2026-12-03 holiday added") == "OK 2027-01-19"
  })
}

test "REDATE to a request's own date is accepted if it changes only whether one was in time" {
  with_server(sample_config, today: "2027-01-07", () => {
    expect send("ann", "RECEIVE j 2026-12-04") == "OK 2027-01-06"
    restart_with(sample_with_holiday("2027-01-06"))
    expect send("bob", "CONSULT j x 2027-01-07") == "OK 2027-01-21"
    restart_with(sample_config)
    expect send("cy", "DEADLINE j") == "OK 2027-01-20"
    expect send("cy", "REDATE j 1 2026-12-04 not a holiday") == "OK 2027-01-06"
  })
}

test "REDATE to its own date judges a consultation again even if another keeps the extension" {
  with_server(sample_config, today: "2027-01-07", () => {
    expect send("ann", "RECEIVE j 2026-12-04") == "OK 2027-01-06"
    expect send("ann", "CONSULT j early 2026-12-07") == "OK 2027-01-20"
    restart_with(sample_with_holiday("2027-01-06"))
    expect send("bob", "CONSULT j x 2027-01-07") == "OK 2027-01-21"
    restart_with(sample_config)
    expect send("cy", "REDATE j 1 2026-12-04 not a holiday") == "OK 2027-01-20"
    expect send("cy", "STRIKE j 2 wrong request") == "OK 2027-01-06"
  })
}

test "a closed request is put right after a wrong holiday, by reopening it for the REDATE" {
  with_server(sample_with_holiday("2026-12-24"), today: "2027-01-07", () => {
    expect send("ann", "RECEIVE c 2026-11-30") == "OK 2026-12-31"
    expect send("ann", "CLOSE c 2026-12-31") == "OK 2026-12-31"
    restart_with(sample_config)
    expect_replies("bob", [
      ("REDATE c 1 2026-11-30 wrong holiday", "ERR request_closed"),
      ("STRIKE c 2 wrong holiday", "OK 2026-12-31"),
      ("REDATE c 1 2026-11-30 wrong holiday", "OK 2026-12-30"),
      ("CLOSE c 2026-12-31", "ERR struck"),
      ("REENTER c 2", "OK 2026-12-30"),
      ("QUEUE", "OK 0"),
    ])
    expect send("bob", "EXPLAIN c") == """
      OK 7
      received 2026-11-30
      original 2026-12-30 after 20 working days
      holiday 2026-12-25
      holiday 2026-12-28
      closed 2026-12-31
      corrections 2
      deadline 2026-12-30
      """
  })
}

// ## A wrong period

test "a wrong period outlasts REDATE, and is put right by striking and entering again" {
  config = sample_config.replace(`"statutory_days": 20`, `"statutory_days": 30`)
  with_server(config, today: "2027-01-07", () => {
    expect send("ann", "RECEIVE p 2026-11-30") == "OK 2027-01-14"
    expect send("ann", "RECEIVE q 2026-11-30") == "OK 2027-01-14"
    expect send("ann", "CONSULT q acme 2026-12-01") == "OK 2027-01-28"
    restart_with(sample_config)
    expect_replies("bob", [
      ("REDATE p 1 2026-11-30 wrong period", "ERR same_date"),
      ("STRIKE p 1 wrong period", "OK"),
      ("REENTER p 1", "OK 2026-12-30"),
      ("STRIKE q 2 wrong period", "OK 2027-01-14"),
      ("STRIKE q 1 wrong period", "OK"),
      ("REENTER q 1", "OK 2026-12-30"),
      ("REENTER q 2", "OK 2027-01-14"),
    ])
  })
}

test "a closed request is put right after a wrong extension, by striking and entering it all" {
  config = sample_config.replace(`"extension_days": 10`, `"extension_days": 15`)
  with_server(config, today: "2027-01-07", () => {
    expect_replies("ann", [
      ("RECEIVE x 2026-12-07", "OK 2027-01-07"),
      ("CONSULT x acme 2026-12-09", "OK 2027-01-28"),
      ("CONCLUDEALL x 2026-12-18", "OK 2027-01-28"),
      ("CLOSE x 2027-01-05", "OK 2027-01-28"),
    ])
    restart_with(sample_config)
    expect_replies("bob", [
      ("STRIKE x 4 wrong period", "OK 2027-01-28"),
      ("STRIKE x 3 wrong period", "OK 2027-01-28"),
      ("STRIKE x 2 wrong period", "OK 2027-01-07"),
      ("STRIKE x 1 wrong period", "OK"),
      ("REENTER x 1", "OK 2027-01-07"),
      ("REENTER x 2", "OK 2027-01-21"),
      ("REENTER x 3", "OK 2027-01-21"),
      ("REENTER x 4", "OK 2027-01-21"),
    ])
    explanation = send("bob", "EXPLAIN x")
    expect explanation.contains("\nextended once by 10 working days\n")
    expect explanation.contains("\nclosed 2027-01-05\n")
    expect explanation.contains("\ncorrections 4\n")
  })
}
