// Starting on data that an earlier build left at SIGTERM.
import server/scenarios
import ./harness { Restart, expect_replies, restart, sample_config, send, with_server }

with scenarios

// ## The first build

// That build extended a request for any consultation. Its one request here was consulted on only
// after the deadline, has acme's consultation twice, and has a submitter who's named like a date.
const data_from_first_build = embed "../../test/data_from_first_build/"

test "what an earlier build saved keeps its extension, and can be concluded and closed" {
  with_server(sample_config, saved: data_from_first_build, () => {
    how = each(Restart.skipped, :after_kill, :after_shutdown)
    for line in [
      "DEADLINE old",
      "CONCLUDE old acme 2027-01-05",
      "CONCLUDE old 07/01/2027 2027-01-05",
      "CLOSE old 2027-01-06",
    ] {
      expect send(line, line) == "OK 2027-01-14"
      restart(how)
    }

    expect send("ann", "EXPLAIN old") == """
      OK 12
      received 2026-11-30
      original 2026-12-30 after 20 working days
      consultation acme 2027-01-04 2027-01-05
      consultation acme 2027-01-04 2027-01-05
      consultation 07/01/2027 2027-01-05 2027-01-05
      period 2027-01-04 2027-01-05
      extended once by 10 working days
      holiday 2026-12-25
      holiday 2026-12-28
      holiday 2027-01-01
      closed 2027-01-06
      deadline 2027-01-14
      """
  })
}

test "REENTER judges an earlier build's consultations by today's rules" {
  with_server(sample_config, today: "2027-01-07", saved: data_from_first_build, () => {
    expect_replies("ann", [
      ("STRIKE old 5 not a submitter", "OK 2027-01-14"),
      ("REENTER old 5", "ERR bad_name"),
      ("STRIKE old 2 twice", "ERR relied_on"),
      ("STRIKE old 4 twice", "OK 2027-01-14"),
      ("REENTER old 4", "ERR date_too_early"),
      ("STRIKE old 3 slip", "OK 2027-01-14"),
      ("STRIKE old 2 slip", "OK 2026-12-30"),
      ("REENTER old 2", "OK 2026-12-30"),
    ])
  })
}

test "REDATE judges an earlier build's consultations again too" {
  with_server(sample_config, today: "2027-01-07", saved: data_from_first_build, () => {
    expect_replies("ann", [
      ("REDATE old 1 2026-11-27 slip", "OK 2026-12-29"),
      ("REDATE old 6 2026-12-02 slip", "OK 2027-01-18"),
    ])
  })
}

test "REDATE to its own date takes back the extension that an earlier build gave for a late one" {
  with_server(sample_config, today: "2027-01-07", saved: data_from_first_build, () => {
    expect send("ann", "REDATE old 1 2026-11-30 consulted late") == "OK 2026-12-30"
  })
}

test "CONCLUDEALL ends an earlier build's duplicate consultation, and one that's named like a date" {
  with_server(sample_config, today: "2027-01-07", saved: data_from_first_build, () => {
    expect send("ann", "CONCLUDEALL old 2027-01-05") == "OK 2027-01-14"
    expect send("ann", "HISTORY old")
      .ends_with("\n6 CONCLUDE acme 2027-01-05\n7 CONCLUDE 07/01/2027 2027-01-05")
    expect send("ann", "CLOSE old") == "OK 2027-01-14"
  })
}

// ## The last build without histories

// It was sent birch's CONCLUDE first.
const data_without_history = embed "../../test/data_without_history/"

test "a request that was saved without a history is given one, which can be corrected" {
  with_server(sample_config, today: "2027-01-07", saved: data_without_history, () => {
    expect send("ann", "DEADLINE old") == "OK 2027-01-21"
    expect send("ann", "STRIKE old 6 not answered yet") == "OK 2027-01-21"
    expect send("ann", "CONSULT old cedar 2027-01-06") == "OK 2027-01-21"
    expect send("ann", "HISTORY old") == """
      OK 7
      1 RECEIVE 2026-12-07
      2 CONSULT acme 2026-12-09
      3 CONCLUDE acme 2026-12-18
      4 CONSULT birch 2026-12-10
      5 CONCLUDE birch 2026-12-11
      6 CLOSE 2027-01-05 struck 2027-01-07 not answered yet
      7 CONSULT cedar 2027-01-06
      """
  })
}

// ## The last build without CONCLUDEALL

// Its one request has three consultations. Birch's is concluded, and cedar's CONCLUDE is struck.
const data_before_conclude_all = embed "../../test/data_before_conclude_all/"

test "a history that an earlier build saved is kept, and its CONCLUDEs use up no date" {
  with_server(sample_config, today: "2027-01-07", saved: data_before_conclude_all, () => {
    expect send("ann", "CONCLUDEALL old 2026-12-18") == "ERR struck"
    expect send("ann", "CONCLUDEALL old 2026-12-21") == "OK 2027-01-21"
    expect send("ann", "HISTORY old") == """
      OK 8
      1 RECEIVE 2026-12-07
      2 CONSULT acme 2026-12-09
      3 CONSULT birch 2026-12-10
      4 CONSULT cedar 2026-12-10
      5 CONCLUDE birch 2026-12-21
      6 CONCLUDE cedar 2026-12-18 struck 2027-01-07 given more time
      7 CONCLUDE acme 2026-12-21
      8 CONCLUDE cedar 2026-12-21
      """
  })
}
