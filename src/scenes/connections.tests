// Lines that are malformed or blank, batches of lines, and when a connection is closed.
import server/scenarios { wait, write_bytes }
import ./harness { reminders_sent, sample_config, send, slow_batch, with_server }

with scenarios

// ## Malformed lines

test "a malformed command is refused, and the connection goes on" {
  with_server(() => {
    expect send("ann", "RECEIVE") == "ERR bad_arguments"
    expect send("ann", "RECEIVE foi-1 2027-03-01 noon") == "ERR bad_arguments"
    expect send("ann", "RECEIVE 2027-03-01") == "ERR bad_name"
    expect send("ann", "RECEIVE {"x".repeat(65)}") == "ERR bad_name"
    expect send("ann", "RECEIVE foi-1 2027-02-29") == "ERR bad_date"
    expect send("ann", "RECEIVE foi-1 2027-03-02") == "ERR future_date"
    expect send("ann", "RECEIVE foi-1\r") == "OK 2027-03-29"
  })
}

test "a command with a word too many or too few, or a bad one, changes nothing" {
  with_server(() => {
    expect send("ann", "RECEIVE foi-1 2027-02-01") == "OK 2027-03-01"
    expect send("ann", "CONSULT foi-1 acme 2027-02-02") == "OK 2027-03-15"
    before = send("ann", "EXPLAIN foi-1")
    for (line, refusal) in [
      ("CONSULT foi-1 birch 2027-03-02", "future_date"),
      ("CONSULT foi-1 birch ltd 2027-03-01", "bad_arguments"),
      ("CONSULT foi-1 birch ltd", "bad_date"),
      ("CONSULT foi-1 bïrch", "bad_name"),
      ("CONCLUDE foi-1", "bad_arguments"),
      ("CONCLUDE foi-1 2027-03-01", "bad_name"),
      ("CONCLUDE foi-1 acme 2027-03-02", "future_date"),
      ("CONCLUDE foi-1 ACME", "not_consulting"),
      ("CLOSE", "bad_arguments"),
      ("CLOSE foi-1 9999-12-31", "future_date"),
      ("CLOSE FOI-1", "no_such_request"),
      ("DEADLINE foi-1 foi-2", "bad_arguments"),
      ("EXPLAIN", "bad_arguments"),
      ("HISTORY", "bad_arguments"),
      ("HISTORY foi-1 1", "bad_arguments"),
      ("REDATE foi-1 1 2027-01-29", "bad_arguments"),
      ("REDATE foi-1 1 a slip", "bad_date"),
      ("REDATE foi-2 1 2027-01-29 slïp", "bad_reason"),
      ("REDATE foi-2 1 2027-03-02 slip", "future_date"),
      ("REDATE foi-2 x 2027-01-29 slip", "no_such_request"),
      ("REDATE foi-1 3 2027-01-29 slip", "no_such_entry"),
      ("REENTER foi-1", "bad_arguments"),
      ("REENTER foi-1 1 slip", "bad_arguments"),
      ("REENTER foi-1 first", "no_such_entry"),
      ("REENTER foi-2 first", "no_such_request"),
      ("QUEUE foi-1 2027-03-15", "bad_date"),
      ("WATCH foi-1", "bad_arguments"),
    ] {
      expect send("ann", line) == "ERR {refusal}"
    }

    expect send("ann", "EXPLAIN foi-1") == before
  })
}

test "bytes that aren't text close the connection" {
  with_server(() => {
    reply = write_bytes("stranger", concat(["RECEIVE foi-", [u8(0xff)], "\n"]), 5s)
    expect reply.bytes() == "ERR unknown_command\n" and reply.is_closed()
  })
}

test "a line that isn't a command closes the connection, and the lines after it aren't run" {
  with_server(() => {
    (line, refusal) = each(("HELLO", "unknown_command"), ("x".repeat(2_000), "line_too_long"))
    reply = write_bytes("stranger", "{line}\nRECEIVE foi-1\n", 5s)
    expect reply.bytes() == "ERR {refusal}\n"
    expect reply.is_closed()
    expect send("ann", "RECEIVE foi-1") == "OK 2027-03-29"
  })
}

// ## Blank lines
// generated.tests has them in generated sessions too.

test "a blank line is skipped, so a watcher goes on watching and a batch is run to its end" {
  with_server(sample_config, today: "2027-01-07", () => {
    expect send("bob", "WATCH") == "OK"
    expect send("bob", "") == ""
    expect send("ann", "\nRECEIVE a 2026-12-07\n\r\n  \t\nRECEIVE b 2026-12-08")
      == "OK 2027-01-07\nOK 2027-01-08"
    expect reminders_sent("bob") == """
      REMINDER 2027-01-07 a due today
      REMINDER 2027-01-08 b due in 1 working day
      """

    expect write_bytes("browser", "\nPOST / HTTP/1.1\n\nCLOSE a\n", 5s).is_closed()
    expect send("ann", "QUEUE") == "OK 2\n2027-01-07 a\n2027-01-08 b"
  })
}

test "a blank line has the same limit on its length as any other" {
  ending = each("\n", "\r\n")
  with_server(() => {
    expect send("ann", "{" ".repeat(1_024)}{ending}QUEUE") == "OK 0"
    reply = write_bytes("ann", "{" ".repeat(1_025)}{ending}QUEUE\n", 5s)
    expect reply.bytes() == "ERR line_too_long\n" and reply.is_closed()
  })
}

test "a line with any other white space isn't blank, and closes the connection" {
  space = each(0x0b, 0x0c, 0x0d, 0xa0, 0x200b)
  with_server(() => {
    other = Char.of(u32(space)) else panic("it's a character")
    reply = write_bytes("stranger", " {other} \nQUEUE\n", 5s)
    expect reply.bytes() == "ERR unknown_command\n" and reply.is_closed()
  })
}

// ## Silence

test "a silent connection is closed after thirty minutes" {
  with_server(() => {
    expect send("ann", "QUEUE") == "OK 0"
    wait(29m)
    expect not write_bytes("ann", "", 1s).is_closed()
    wait(2m)
    expect write_bytes("ann", "", 1s).is_closed()
  })
}

test "whatever came last, only thirty silent minutes close a connection, and never a watcher's" {
  is_watching = each(false, true)
  last_sent =
    each("", "\n", "QUEUE\n", "CLOSE\n", "RECEIVE foi-1\n", "QUE", "QUEUE\r", "QUEUE\nQUE")
  silence = each(2m, 29m, 31m, 24h)
  with_server(() => {
    if is_watching { expect send("ann", "WATCH") == "OK" }
    _ = write_bytes("ann", last_sent, 1s)
    wait(silence, jumps: 10)
    expect write_bytes("ann", "", 1s).is_closed() == (silence > 30m and not is_watching)
  })
}

test "a blank line starts a connection's thirty minutes again" {
  with_server(() => {
    for line in ["", "", "QUEUE"] {
      expect not write_bytes("ann", "{line}\n", 1s).is_closed()
      wait(20m, jumps: 10)
    }
  })
}

// ## Batches

test "a confirmation doesn't wait for the lines that were sent after its own" {
  with_server(() => {
    expect write_bytes("ann", slow_batch(), 3s).bytes() == "OK 2027-03-29\n"
  })
}
