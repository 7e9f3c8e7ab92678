// Handles one connection: it reads each line, has the engine carry it out, and sends the reply.
// Between replies, it sends reminders to a caseworker who has asked for them.
import error
import net
import tasks
import server/listener
import ./calendar { Day }
import ./config { Config }
import ./engine
import ./protocol
import ./refusal { Refusal }
import ./reminders { Progress }
import ./replies

const max_line_size = 1_024

// A reminder comes within twice this time of becoming due.
const reminder_interval = 30s
const time_passed = tasks.Notify.new()

pub const options: listener.Options = listener.Options {
  idle_timeout: 30m,
  shutdown_timeout: 4s,
  files_per_connection: 0,
  limits: tasks.Limits { cpu: :per_slice(10s), memory: 4 << 20 },
}

// A connection that has asked for reminders.
data Watcher { progress: Progress, next_check: MonotonicTime }

fn Watcher.is_due(self) -> Bool { Clock.monotonic() >= @next_check }

spec fn is_all_sent() -> Bool {
  after listener.Connection.send returned _ { listener.Connection.flush returned _ }
}

pub fn handle_connection(edit connection: listener.Connection, config: Config) {
  // No caseworker can change the policy, which would move deadlines without a reminder.
  claim before engine.execute(command) { command is not :set_policy(_) }
  claim never uses engine.Engine except [engine.execute, engine.look_up]

  // The engine may wait for the disk, and nothing that's ready for the caseworker waits with it.
  claim before engine.execute { is_all_sent() }
  claim before engine.look_up { is_all_sent() }

  converse(edit connection, config) catch error.Error(failure) {
    connection.send(report_failure(failure))
  }
}

fn converse(edit connection: listener.Connection, config: Config) {
  var watcher: Watcher? = none
  loop {
    if edit watcher is some(watching) and watching.is_due() {
      send_reminders(edit connection, edit watching, config)
    }

    connection.mark_idle()  // A shutdown doesn't wait for a connection that is between requests.
    line = if watcher is some(watching) {
      connection.read_line_or(max_line_size, time_passed, () => watching.is_due()) else continue
    } else {
      connection.read_line(max_line_size)
    }

    if protocol.is_blank(line) { continue }

    reply = respond(line, config.today(), edit watcher) catch Refusal(reason) {
      // The client may be speaking another protocol, so its later lines mustn't run as commands.
      if reason is :unknown_command { return connection.send(replies.refusal(reason)) }
      replies.refusal(reason)
    }

    send_now(edit connection, reply)

    // A watcher may only listen. TCP keepalive drops a dead one.
    if watcher is not none { connection.idle_timeout = forever }
  }
}

fn respond(line: [u8], today: Day, edit watcher: Watcher?) -> Text {
  match protocol.parse(line, today) {
    :command(command) => replies.confirmation(engine.execute(command))
    :query(query) => replies.finding(engine.look_up(query))
    :watch => {
      watcher = Watcher { progress: Progress(), next_check: Clock.monotonic() }
      replies.confirmation(none)
    }
  }
}

fn send_reminders(edit connection: listener.Connection, edit watcher: Watcher, config: Config) {
  loop {
    found = engine.look_up(:reminders(watcher.progress, config.today(), config.reminder_days))
    :reminders(batch) = found else panic("a query gets a finding of its own kind")
    send_now(edit connection, batch.reminders.map(each => replies.reminder(each)).join(""))
    watcher.progress = batch.progress
    if not batch.progress.is_mid_sweep() { break }
  }

  watcher.next_check = Clock.monotonic() + reminder_interval
}

// By itself, `send` holds the text back if more lines have already arrived.
fn send_now(edit connection: listener.Connection, text: Str) {
  connection.send(text)
  connection.flush()
}

// Runs in the background, so that a watcher that sends nothing still checks for reminders.
pub fn wake_watchers() {
  while tasks.sleep(reminder_interval) is :woke { time_passed.wake_all() }
}

// Logs why the engine couldn't answer, and returns the connection's last line.
fn report_failure(failure: error.Error) -> Text {
  Log.line("can't answer a caseworker: {failure}")
  if failure.had_no_effect() { "ERR unavailable\n" } else { "ERR outcome_unknown\n" }
}

pub fn send_goodbye(socket: net.Conn, reason: listener.EndReason) {
  match reason {
    :full => _ = Net.write(socket, "ERR busy\n")
    :too_long => _ = Net.write(socket, "ERR line_too_long\n")
    :draining | :idle | :stopped(_) | :closed | :aborted => {}
  }
}
