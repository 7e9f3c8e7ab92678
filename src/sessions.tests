// Scripted caseworker sessions against the real main, with a crash in the middle.
import fake_net
import system { FakeDisk, FakeEnv }
import test_peers { Client, Step, with_peers }
import ./main

const config_file =
  `{"statutory_days":20,"extension_days":10,"time_zone":"UTC","holidays":["2020-03-17"]}`

fn office_disk() -> FakeDisk {
  var disk = FakeDisk.new()
  disk.write_file("office.json", config_file)
  disk
}

with fake_net,
  Fs, Disk, FileInfo, FileControl = office_disk(),
  Env = FakeEnv {
    arguments: ["--listen", "127.0.0.1:7000", "--config", "office.json", "--data", "data"],
  }

// A caseworker who connects, and then sends one line each second.
fn caseworker(name: Str, start_ms: Int, lines: [Str]) -> Client {
  dial: List<Step> = [Step { after_ms: start_ms, action: :dial(7000) }]
  Client { name, steps: dial + lines.map(line => test_peers.send(1_000, line)) }
}

// Runs the server until it's killed, ten seconds in. Returns all that each caseworker was sent.
fn run_until_crash(caseworkers: List<Client>) -> Map<Text, Text> {
  crash = Client { name: "crash", steps: [Step { after_ms: 10_000, action: :kill }] }
  var heard = Map<Text, Text>()
  outcome = with_peers(
    1m,
    [],
    caseworkers + [crash],
    (event, received) => {
      while test_peers.read_line(edit received) is some(line) {
        heard.get_or_insert(event.peer, "").add("{line.utf8_lossy()}\n")
      }

      []
    },
    () => main.main(),
  )
  expect outcome.result is none and outcome.unfinished_steps.is_empty()
  heard
}

test "a crash in the middle of a consultation keeps it open, and earns no second extension" {
  before = run_until_crash([
    caseworker("ann", 100, [
      "RECEIVE foi-1 2020-03-02\n",
      "CONSULT foi-1 acme 2020-03-03\n",
      "EXPLAIN foi-1\n",
    ]),

    // The crash comes while this line is half sent.
    caseworker("bob", 5_000, ["CONCLUDE foi-1 acme"]),
  ])
  explanation = """
    OK 7
    received 2020-03-02
    original 2020-03-31 after 20 working days
    consultation acme 2020-03-03 open
    period 2020-03-03 open
    extended once by 10 working days
    holiday 2020-03-17
    deadline 2020-04-14
    """
  expect before.get("ann") == "OK 2020-03-31\nOK 2020-04-14\n{explanation}\n"
  expect not before.has("bob")

  Disk.restart(each(0..3))
  after = run_until_crash([
    caseworker("ann", 100, ["EXPLAIN foi-1\n", "CONSULT foi-1 acme 2020-03-03\n"]),
    caseworker("bob", 3_000, [
      "CONSULT foi-1 birch 2020-03-04\n",
      "CONCLUDE foi-1 acme 2020-03-05\n",
      "CLOSE foi-1\n",
    ]),
  ])
  expect after.get("ann") == "{explanation}\nERR already_consulting\n"
  expect after.get("bob") == "OK 2020-04-14\nOK 2020-04-14\nERR still_consulting\n"
}
