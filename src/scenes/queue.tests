// The queue of open requests, and its pages.
import server/scenarios
import ./harness { config_file, restart_with, send, with_server }

with scenarios

test "the queue has the open requests, most urgent first" {
  with_server(() => {
    expect send("a", "QUEUE") == "OK 0"
    for id in ["x", "c", "b", "a"] { expect send("a", "RECEIVE {id}") == "OK 2027-03-29" }
    expect send("a", "RECEIVE old 2027-01-04") == "OK 2027-02-01"
    expect send("a", "CONSULT x acme") == "OK 2027-04-12"
    expect send("a", "CLOSE b") == "OK 2027-03-29"
    expect send("a", "QUEUE") == "OK 4\n2027-02-01 old\n2027-03-29 c\n2027-03-29 a\n2027-04-12 x"

    // The places that b and x have left still work as marks.
    expect send("a", "QUEUE 2027-03-29 b") == "OK 2\n2027-03-29 a\n2027-04-12 x"
    expect send("a", "QUEUE 2027-03-29 x") == "OK 3\n2027-03-29 c\n2027-03-29 a\n2027-04-12 x"
    expect send("a", "QUEUE 2027-03-29 y") == "ERR no_such_request"
    expect send("a", "QUEUE 2027-03-29") == "ERR bad_arguments"

    restart_with(config_file(["2027-03-29"]))
    expect send("b", "QUEUE") == "OK 4\n2027-02-01 old\n2027-03-30 c\n2027-03-30 a\n2027-04-13 x"
  })
}

test "the queue is listed a hundred at a time" {
  with_server(() => {
    for i in 0..101 { expect send("a", "RECEIVE foi-{i}") == "OK 2027-03-29" }
    page = send("a", "QUEUE").lines().map(line => "{line}")
    expect page.size == 101 and page[0] == "OK 100"
    expect send("a", "QUEUE {page[100]}") == "OK 1\n2027-03-29 foi-100"
  })
}
