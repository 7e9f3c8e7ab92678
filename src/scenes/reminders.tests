// The reminders that a watcher is sent.
import server/scenarios { move_clock, set_disk_fault, wait, write_bytes, write_bytes_until }
import ./harness {
  config_file, reminders_sent, restart, sample_config, send, slow_batch, with_server,
}

with scenarios

test "a watcher is reminded once a day, from three working days ahead until the request is closed" {
  with_server(config_file(["2027-03-04"]), () => {
    expect send("ann", "RECEIVE foi-1 2027-02-05") == "OK 2027-03-08"
    expect send("bob", "WATCH") == "OK"
    expect reminders_sent("bob") == ""

    for urgency in [
      "due in 3 working days",
      "due in 2 working days",
      "due in 2 working days",  // the holiday
      "due in 1 working day",
      "due in 1 working day",
      "due in 1 working day",
      "due today",
      "overdue",
    ] {
      move_clock(24h)
      expect reminders_sent("bob") == "REMINDER 2027-03-08 foi-1 {urgency}"
      expect reminders_sent("bob") == ""
    }

    expect reminders_sent("ann") == ""
    expect send("bob", "CLOSE foi-1") == "OK 2027-03-08"
    move_clock(24h)
    expect reminders_sent("bob") == ""
  })
}

test "every watcher hears of a request that's entered late, however long they've been silent" {
  with_server(() => {
    for name in ["bob", "cy"] { expect send(name, "WATCH") == "OK" }
    wait(2h)
    expect send("ann", "RECEIVE foi-1 2027-02-01") == "OK 2027-03-01"
    for name in ["bob", "cy"] {
      expect reminders_sent(name) == "REMINDER 2027-03-01 foi-1 due today"
    }
  })
}

test "each watcher is reminded again of a request that's moved or reopened, and of no other" {
  with_server(() => {
    for id in ["moved", "other"] {
      expect send("ann", "RECEIVE {id} 2027-01-18") == "OK 2027-02-15"
    }

    expect send("ann", "CONSULT moved acme 2027-01-19") == "OK 2027-03-01"
    for name in ["bob", "cy"] {
      expect send(name, "WATCH")
        == "OK\nREMINDER 2027-02-15 other overdue\nREMINDER 2027-03-01 moved due today"
    }

    overdue = "REMINDER 2027-02-15 moved overdue"
    for (line, reminders) in [
      ("CONCLUDE moved acme", ""),
      ("STRIKE moved 3 slip", ""),
      ("STRIKE moved 2 slip", overdue),
      ("CLOSE moved", ""),
      ("STRIKE moved 4 slip", overdue),
      ("STRIKE moved 1 slip", ""),
      ("RECEIVE moved 2027-01-19", "REMINDER 2027-02-16 moved overdue"),
      ("STRIKE moved 5 slip", ""),
      ("REENTER moved 1", overdue),
      ("REENTER moved 2", ""),
      ("REDATE moved 6 2027-01-19 slip", "REMINDER 2027-03-02 moved due in 1 working day"),
      ("REDATE moved 8 2027-01-16 slip", "REMINDER 2027-02-26 moved overdue"),
      ("REDATE moved 9 2027-01-17 the same deadline", ""),
    ] {
      expect send("ann", line).starts_with("OK")
      for name in ["bob", "cy"] { expect (line, reminders_sent(name)[..]) == (line, reminders) }
    }
  })
}

test "two corrections between two checks bring one reminder" {
  with_server(sample_config, today: "2027-01-07", () => {
    expect send("bob", "WATCH") == "OK"
    expect send("ann", "RECEIVE m 2026-12-07") == "OK 2027-01-07"

    // This returns as soon as the reminder comes, and so just after a check.
    expect write_bytes("bob", "", 1m).bytes() == "REMINDER 2027-01-07 m due today\n"
    expect send("ann", "REDATE m 1 2026-12-04 slip") == "OK 2027-01-06"
    expect send("ann", "REDATE m 2 2026-12-03 slip") == "OK 2027-01-05"
    expect reminders_sent("bob") == "REMINDER 2027-01-05 m overdue"
    expect reminders_sent("bob") == ""
  })
}

// ## While the watcher is sending

test "a watcher is reminded within a minute, even partway through typing a line" {
  with_server(() => {
    expect send("bob", "WATCH") == "OK"
    expect send("ann", "RECEIVE foi-1 2027-02-01") == "OK 2027-03-01"
    wait(10s)
    expect write_bytes("bob", "DEADLINE ", 50s).bytes() == "REMINDER 2027-03-01 foi-1 due today\n"
    expect send("bob", "foi-1") == "OK 2027-03-01"
    expect send("bob", "WATCH") == "OK\nREMINDER 2027-03-01 foi-1 due today"
  })
}

test "a watcher who pauses partway through a line still gets the next reminder" {
  with_server(() => {
    expect send("bob", "WATCH") == "OK"
    expect write_bytes("bob", "DEADLINE ", 1s).bytes().is_empty()
    wait(2m)
    expect send("ann", "RECEIVE foi-1 2027-02-01") == "OK 2027-03-01"
    expect reminders_sent("bob") == "REMINDER 2027-03-01 foi-1 due today"
    expect send("bob", "foi-1") == "OK 2027-03-01"
  })
}

test "a watcher is reminded within a minute, even partway through a batch of their own" {
  with_server(() => {
    expect send("bob", "WATCH") == "OK"
    expect send("ann", "RECEIVE foi-1 2027-02-01") == "OK 2027-03-01"
    reminder = "REMINDER 2027-03-01 foi-1 due today\n"
    heard = write_bytes_until("bob", slow_batch(), 1m, reply => reply.bytes().contains(reminder))
    expect heard.bytes().contains(reminder)
  })
}

// ## When something fails

test "whoever begins to watch gets all of the day's reminders, even after a crash" {
  with_server(() => {
    for i in 0..101 {
      expect send("ann", "RECEIVE foi-{i} 2027-01-04") == "OK 2027-02-01"
    }

    restart(:after_kill)
    expected = List.filled_by(101, i => "REMINDER 2027-02-01 foi-{i} overdue").join("\n")
    expect send("bob", "WATCH") == "OK\n{expected}"
  })
}

test "a request that a full disk refused doesn't make a watcher miss the next" {
  with_server(() => {
    expect send("bob", "WATCH") == "OK"
    set_disk_fault(:full)
    expect send("ann", "RECEIVE lost 2027-02-01") == "ERR unavailable"
    expect reminders_sent("bob") == ""
    set_disk_fault(:ok)
    wait(1m)
    expect send("cy", "RECEIVE kept 2027-02-01") == "OK 2027-03-01"
    expect reminders_sent("bob") == "REMINDER 2027-03-01 kept due today"
  })
}

// A full disk makes the engine load the office again, while the watcher stays connected.
test "a STRIKE that a full disk refused doesn't make a watcher miss the next, or hear of others" {
  with_server(() => {
    for id in ["a", "b", "c"] {
      expect send("ann", "RECEIVE {id} 2027-02-01") == "OK 2027-03-01"
      expect send("ann", "CLOSE {id}") == "OK 2027-03-01"
    }

    expect send("ann", "STRIKE a 2 slip") == "OK 2027-03-01"
    restart(each(:skipped, :after_shutdown))
    expect send("bob", "WATCH") == "OK\nREMINDER 2027-03-01 a due today"
    set_disk_fault(:full)
    expect send("cy", "STRIKE b 2 slip") == "ERR unavailable"
    expect reminders_sent("bob") == ""
    set_disk_fault(:ok)
    wait(1m)
    expect send("di", "STRIKE c 2 slip") == "OK 2027-03-01"
    expect reminders_sent("bob") == "REMINDER 2027-03-01 c due today"
  })
}

test "while a sync is failing, a watcher is told and disconnected, and can watch again later" {
  with_server(() => {
    expect send("bob", "WATCH") == "OK"
    set_disk_fault(:error)
    expect send("ann", "RECEIVE foi-1 2027-02-01") == "ERR outcome_unknown"
    wait(1m)
    heard = write_bytes("bob", "", 1s)
    expect heard.bytes() == "ERR unavailable\n" and heard.is_closed()

    set_disk_fault(:ok)
    wait(1m)
    expect send("cy", "WATCH") == "OK\nREMINDER 2027-03-01 foi-1 due today"
  })
}
