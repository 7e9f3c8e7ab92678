// These tests run the real main on a simulated network, disk and clock. Each begins on Monday
// 2027-03-01.
import server/scenarios { kill, send_sigterm, start, write_bytes }

with scenarios

fn with_server(scene: fn()) {
  scenarios.run(main, settings: ["--listen", "127.0.0.1:8090", "--data", "data"], scene)
}

// Sends a line on the named connection, which stays open. Returns the reply, which is empty if
// there wasn't one.
fn send(connection: Str, line: Str) -> Text {
  write_bytes(connection, "{line}\n", 10s).bytes().utf8_lossy().trim_end()
}

test "a request gets its statutory deadline" {
  with_server(() => {
    expect send("ann", "RECEIVE foi-1") == "OK 2027-03-29"
    expect send("ann", "RECEIVE foi-2 2027-02-06") == "OK 2027-03-05"
    expect send("bob", "RECEIVE foi-1 2027-02-01") == "ERR request_exists"
  })
}

test "a malformed command is refused, and the connection goes on" {
  with_server(() => {
    expect send("ann", "RECEIVE") == "ERR bad_arguments"
    expect send("ann", "RECEIVE foi-1 2027-03-01 noon") == "ERR bad_arguments"
    expect send("ann", "RECEIVE 2027-03-01") == "ERR bad_name"
    expect send("ann", "RECEIVE {"x".repeat(65)}") == "ERR bad_name"
    expect send("ann", "RECEIVE foi-1 2027-02-29") == "ERR bad_date"
    expect send("ann", "RECEIVE foi-1 2027-03-02") == "ERR future_date"
    expect send("ann", "RECEIVE foi-1\r") == "OK 2027-03-29"
  })
}

test "a line that isn't a command closes the connection, and the lines after it aren't run" {
  with_server(() => {
    (line, refusal) = each(("HELLO", "unknown_command"), ("x".repeat(2_000), "line_too_long"))
    reply = write_bytes("stranger", "{line}\nRECEIVE foi-1\n", 5s)
    expect reply.bytes() == "ERR {refusal}\n"
    expect reply.is_closed()
    expect send("ann", "RECEIVE foi-1") == "OK 2027-03-29"
  })
}

test "a request outlasts a kill and a shutdown" {
  with_server(() => {
    expect send("ann", "RECEIVE foi-1") == "OK 2027-03-29"
    if each(true, false) { kill() } else { send_sigterm() }
    start([])
    expect send("bob", "RECEIVE foi-1") == "ERR request_exists"
  })
}
