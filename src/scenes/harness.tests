// What the scenes in this folder share. A scene runs the real main on a simulated network, disk and
// clock.
import json
import server/scenarios {
  kill, main_host, move_clock, power_loss, send_sigterm, set_disk_fault, start, wait, write_bytes,
}
import ../helpers { day }
import ../main

// ## Configs

pub fn config_file(
  holidays: [Str] = [],
  statutory_days: Int = 20,
  time_zone: Str = "UTC",
  extension_days: Int = 10,
  reminder_days: Int? = none,
) -> Text {
  var file = json.object()
  if reminder_days is some(days) { file = file.put("reminder_days", days) }
  file
    .put("statutory_days", statutory_days)
    .put("extension_days", extension_days)
    .put("time_zone", time_zone)
    .put("holidays", holidays)
    .finish()
}

const plain_config: Text = config_file()

pub const sample_config: Str = embed "../../office.json"

pub fn sample_with_holiday(holiday: Str) -> Text {
  sample_config.replace(`"2026-12-25"`, "\"{holiday}\", \"2026-12-25\"")
}

// ## Starting and stopping

pub const flags = ["--listen", "127.0.0.1:8090", "--config", "office.json", "--data", "data"]

// The simulated clock begins on this Monday, just after 09:00 UTC.
const first_day = "2027-03-01"

// Starts the server with the `saved` files in its data folder, and runs a scene on `today`. Unless
// the test says otherwise, it's Monday 2027-03-01, and there's no data and no holiday.
pub fn with_server(
  config: Str = plain_config,
  today: Str = first_day,
  saved: [(Str, [u8])] = [],
  scene: fn(),
) {
  paths = saved.map(((name, _)) => "data/{name}")
  var files: List<(Str, [u8])> = [("office.json", config.bytes)]
  for i, (_, contents) in saved { files.push((paths[i], contents)) }
  scenarios.run(main.main, settings: flags, files: files, () => {
    move_clock(24h * (day(today) - day(first_day)))
    scene()
  })
}

// Runs a scene on a machine that has the config, but on which the server has never been started.
pub fn without_server(config: Str, scene: fn()) {
  scenarios.run(main.main, autostart: false, files: [("office.json", config.bytes)], scene)
}

// After a kill or a power cut the server replays its log, and after a shutdown it loads a snapshot.
// A power cut also loses what wasn't synced.
pub type Restart = skipped | after_kill | after_power_cut | after_shutdown

pub fn restart(how: Restart) {
  match how {
    :skipped => return
    :after_kill => kill()
    :after_power_cut => power_loss()
    :after_shutdown => send_sigterm()
  }

  start([])
}

// Kills the server, and starts it with another config.
pub fn restart_with(config: Str) {
  kill()
  main_host().write_file("office.json", config)
  start([])
}

// ## Talking to the server

// Sends a line on the named connection, which stays open. Returns the reply, which is empty if
// there wasn't one.
pub fn send(connection: Str, line: Str) -> Text {
  write_bytes(connection, "{line}\n", 10s).bytes().utf8_lossy().trim_end()
}

pub fn expect_replies(connection: Str, exchanges: [(Str, Str)]) {
  for (line, reply) in exchanges { expect (line, send(connection, line)[..]) == (line, reply) }
}

// Sets a test up with commands that all have to be accepted.
pub fn enter_all(connection: Str, lines: [Str]) {
  for line in lines {
    expect (line, send(connection, line).cut(' ').0) == (line, "OK")
  }
}

// Returns what the connection has been sent, once the server has had a minute to notice the date.
pub fn reminders_sent(connection: Str) -> Text {
  wait(1m)
  write_bytes(connection, "", 1s).bytes().utf8_lossy().trim_end()
}

// A batch of lines, such as an import, that takes a slow disk a hundred seconds.
pub fn slow_batch() -> Text {
  set_disk_fault(:slow(2s))
  List.filled_by(50, i => "RECEIVE batch-{i}\n").join("")
}
