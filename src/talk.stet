// Handles one connection: it reads each line, has the engine carry it out, and sends the reply.
import error
import net
import tasks
import server/listener
import ./calendar { Day }
import ./config { Config }
import ./engine
import ./protocol
import ./refusal { Refusal }
import ./replies

const max_line_size = 1_024

pub const options: listener.Options = listener.Options {
  idle_timeout: 30m,
  read_timeout: 1m,
  shutdown_timeout: 4s,
  files_per_connection: 0,
  limits: tasks.Limits { cpu: :per_slice(10s), memory: 4 << 20 },
}

pub fn handle_connection(edit connection: listener.Connection, config: Config) {
  loop {
    connection.mark_idle()  // A shutdown doesn't wait for a connection that is between requests.
    line = connection.read_line(max_line_size)
    reply = respond(line, config.today()) catch e {
      match e {
        // The client may be speaking another protocol, so its later lines mustn't run as commands.
        Refusal(:unknown_command) => return connection.send(replies.refusal(:unknown_command))
        Refusal(reason) => replies.refusal(reason)
        error.Error(failure) => return connection.send(report_failure(failure))
      }
    }

    connection.send(reply)
  }
}

fn respond(line: [u8], today: Day) -> Text {
  match protocol.parse(line, today) {
    :command(command) => replies.confirmation(engine.execute(command))
    :query(query) => replies.finding(engine.look_up(query))
  }
}

// Logs why the engine couldn't answer, and returns the connection's last line.
fn report_failure(failure: error.Error) -> Text {
  Log.line("can't answer a caseworker: {failure}")
  if failure.had_no_effect() { "ERR unavailable\n" } else { "ERR outcome_unknown\n" }
}

pub fn send_goodbye(socket: net.Conn, reason: listener.EndReason) {
  match reason {
    :full => _ = Net.write(socket, "ERR busy\n")
    :too_long => _ = Net.write(socket, "ERR line_too_long\n")
    :draining | :idle | :stopped(_) | :closed | :aborted => {}
  }
}
