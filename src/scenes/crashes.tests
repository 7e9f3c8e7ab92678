// What's kept through a restart, a crash or a failing disk. ../sessions.tests has a crash in the
// middle of a scripted session.
import tasks
import server/scenarios { move_clock, set_disk_fault }
import ./harness { config_file, restart, restart_with, send, with_server }

with scenarios

test "a request outlasts a kill and a shutdown" {
  with_server(() => {
    expect send("ann", "RECEIVE foi-1") == "OK 2027-03-29"
    restart(each(:after_kill, :after_shutdown))
    expect send("bob", "RECEIVE foi-1") == "ERR request_exists"
    expect send("bob", "DEADLINE foi-1") == "OK 2027-03-29"
  })
}

test "on a full disk, changes are refused and deadlines can still be read" {
  with_server(() => {
    expect send("a", "RECEIVE foi-1") == "OK 2027-03-29"
    set_disk_fault(:full)
    expect send("a", "RECEIVE foi-2") == "ERR unavailable"
    restart(:after_kill)
    expect send("b", "DEADLINE foi-1") == "OK 2027-03-29"
    expect send("b", "DEADLINE foi-2") == "ERR no_such_request"
  })
}

test "a change whose sync fails is reported as unknown, since it may have been saved" {
  with_server(() => {
    set_disk_fault(:error)
    expect send("a", "RECEIVE foi-1") == "ERR outcome_unknown"
  })
}

// ## Whatever fails
// Each of these runs many times, with a different fault inside `simulate`: a crash, a power loss, a
// full disk or a failed sync, at each write and sync in turn.

test "whatever fails, a confirmed consultation is kept, and sending it again extends only once" {
  with_server(() => {
    expect send("ann", "RECEIVE foi-1") == "OK 2027-03-29"
    lines = ["CONSULT foi-1 acme", "CONSULT foi-1 birch"]
    replies = simulate(() => tasks.map(lines, line => send("first {line}", line)))

    for i, line in lines {
      again = send("second {line}", line)
      match replies[i] {
        "OK 2027-04-12" => expect again == "ERR already_consulting"
        "ERR unavailable" => expect again == "OK 2027-04-12"
        "ERR outcome_unknown" | "" => expect again is "OK 2027-04-12" | "ERR already_consulting"
        else => panic("an unexpected reply")
      }
    }

    restart(:after_power_cut)
    expect send("bob", "QUEUE") == "OK 1\n2027-04-12 foi-1"
  })
}

test "whatever fails as a request is entered, concluded and closed, what was confirmed is kept" {
  with_server(() => {
    lines = ["RECEIVE foi-1", "CONSULT foi-1 acme", "CONCLUDE foi-1 acme", "CLOSE foi-1"]
    replies = simulate(() => {
      var heard = List<Text>()
      for line in lines {
        heard.push(send(line, line))
        if not heard[heard.size - 1].starts_with("OK") { break }
      }

      heard
    })

    restart(:after_power_cut)
    explanation = send("bob", "EXPLAIN foi-1")
    traces = ["received", "consultation acme", "acme 2027-03-01 2027-03-01", "closed"]
    for i, reply in replies {
      is_saved = explanation.contains(traces[i])
      match reply {
        "ERR unavailable" => expect not is_saved
        "ERR outcome_unknown" | "" => {}
        else => expect is_saved and reply == if i == 0 { "OK 2027-03-29" } else { "OK 2027-04-12" }
      }
    }
  })
}

test "whatever fails, a correction is saved whole or not at all, and acts once if it's sent again" {
  with_server(() => {
    expect send("ann", "RECEIVE foi") == "OK 2027-03-29"
    expect send("ann", "CONSULT foi acme") == "OK 2027-04-12"
    corrections = [
      ("STRIKE foi 2 wrong request", "OK 2027-03-29", "ERR already_struck"),
      ("REDATE foi 1 2027-02-22 misread", "OK 2027-03-22", "ERR already_struck"),
      ("REENTER foi 2", "OK 2027-04-05", "ERR already_reentered"),
    ]
    replies = simulate(() => {
      var heard = List<Text>()
      for (line, confirmation, _) in corrections {
        heard.push(send("first {line}", line))
        if heard[heard.size - 1] != confirmation { break }
      }

      heard
    })

    restart(:after_power_cut)
    for i, (line, confirmation, refusal) in corrections {
      again = send("second {line}", line)
      match replies.get(i) else "not sent" {
        "ERR unavailable" | "not sent" => expect again == confirmation
        "ERR outcome_unknown" | "" => expect again == confirmation or again == refusal
        else => expect replies[i] == confirmation and again == refusal
      }
    }

    move_clock(24h)
    restart(:after_shutdown)
    expect send("bob", "REENTER foi 2") == "ERR already_reentered"
    expect send("bob", "HISTORY foi") == """
      OK 4
      1 RECEIVE 2027-03-01 struck 2027-03-01 misread
      2 CONSULT acme 2027-03-01 struck 2027-03-01 wrong request
      3 RECEIVE 2027-02-22
      4 CONSULT acme 2027-03-01
      """
  })
}

test "whatever fails, CONCLUDEALL ends all or none, and acts once if it's sent again" {
  with_server(() => {
    expect send("ann", "RECEIVE foi") == "OK 2027-03-29"
    for submitter in ["acme", "birch", "cedar"] {
      expect send("ann", "CONSULT foi {submitter}") == "OK 2027-04-12"
    }

    reply = simulate(() => send("bob", "CONCLUDEALL foi"))

    restart(:after_power_cut)
    ended = send("cy", "HISTORY foi").count("CONCLUDE")
    expect send("cy", "EXPLAIN foi").count("2027-03-01 2027-03-01\n")
      == if ended == 0 { 0 } else { 4 }
    match reply {
      "OK 2027-04-12" => expect ended == 3
      "ERR unavailable" => expect ended == 0
      "ERR outcome_unknown" | "" => expect ended is 0 | 3
      else => panic("an unexpected reply")
    }

    expect send("cy", "CONSULT foi dale") == "OK 2027-04-12"
    expect send("cy", "CONCLUDEALL foi 2027-03-01")
      == if ended == 0 { "OK 2027-04-12" } else { "ERR already_concluded" }
  })
}

test "whatever fails during a shutdown and a start, every deadline is rebuilt exactly" {
  with_server(() => {
    expect send("a", "RECEIVE closed") == "OK 2027-03-29"
    expect send("a", "CLOSE closed") == "OK 2027-03-29"
    expect send("a", "RECEIVE extended") == "OK 2027-03-29"
    restart_with(config_file(["2027-03-26"], statutory_days: 30))
    expect send("b", "CONSULT extended acme") == "OK 2027-04-13"
    expect send("b", "RECEIVE plain") == "OK 2027-04-13"
    questions = ["QUEUE", "EXPLAIN closed", "EXPLAIN extended", "EXPLAIN plain"]
    before = questions.map(line => send("b", line))

    simulate(() => restart(:after_shutdown))

    move_clock(24h * 400)
    expect questions.map(line => send("c", line)) == before
  })
}
