// clocks --listen HOST:PORT --config FILE --data FOLDER
//
// Keeps the legal deadlines of a records office's information requests. README.md has the protocol.
must only panic explicitly

import cli
import error
import net
import runtime
import serving
import system
import server/listener
import server/state_machine
import ./config { Config }
import ./engine { Engine }
import ./office { Policy }
import ./replies
import ./request
import ./talk

// The memory that the listener and a few caseworkers' connections need.
const room_to_answer = 512 << 10

// The bytes that the process may have, and those that its data and code take.
data Memory { limit: Int, used: Int }

data Options is cli.Cli {
  listen: net.Address,  // where caseworkers connect
  config: cli.File,     // the periods, holidays and time zone, in JSON
  data: cli.File,       // the folder that holds the log
}

fn main() {
  claim never uses state_machine.execute except [serve]

  system.private_file_modes()  // so that this machine's other users can't read what it saves
  options = cli.read<Options>("clocks")
  settings = config.load(options.config.path())
  with Engine = state_machine.new() {
    engine.run(options.data.path(), () => serve(options.listen, settings))
  }
}

fn serve(address: net.Address, settings: Config) {
  // The policy is in place before anyone connects, and stays as it is while they watch.
  claim before listener.serve { engine.adopt(settings.policy) returned _ }
  claim engine.adopt.calls.size <= 1
  claim never uses Engine except [
    engine.adopt,
    engine.look_up,
    engine.try_snapshot,
    talk.handle_connection,
  ]

  // It never says that it's listening unless it has found room to answer.
  claim before listener.serve { check_room_to_answer returned _ }
  claim before listener.serve { snapshot_if_memory_is_tight returned _ }

  check_room_to_answer()
  snapshot_if_memory_is_tight()
  engine.adopt(settings.policy)
  warn_of_unlisted_years(settings)
  has_listened = listener.serve(
    address.host,
    address.port,
    talk.options,
    port => Console.line("listening on {address.line_with_port(port)}"),
    connection => talk.handle_connection(edit connection, settings),
    talk.send_goodbye,
    background: talk.wake_watchers,
  )
  if not has_listened { fail error.other("can't listen for caseworkers") }
}

// `Split.last` is 15/16 of the limit. Past that, the runtime stops every connection's task, though
// the listener stays open.
fn check_room_to_answer() {
  memory = read_memory() else return
  if memory.used > serving.Split.last.of(memory.limit) - room_to_answer {
    fail error.other(
      "the data takes {memory.used >> 20} MB, leaving no room to answer. Raise STET_MEMORY"
    )
  }
}

// After a crash the engine begins a snapshot. Past `Split.full`, which is 70% of the limit, that
// would crowd out the first callers, so this finishes one before they come.
fn snapshot_if_memory_is_tight() {
  memory = read_memory() else return
  if memory.used > serving.Split.full.of(memory.limit) { engine.try_snapshot() }
}

// Returns none only where there's no limit, as in a test.
fn read_memory() -> Memory? {
  Memory { limit: try runtime.read(:memory_limit), used: try runtime.read(:memory_long_lived) }
}

// It looks as far ahead as a request would run if it were received today and extended.
fn warn_of_unlisted_years(settings: Config) {
  Policy { terms, calendar } = settings.policy
  today = settings.today()
  due = request.deadline_if_extended(today, terms, calendar)
  for year in calendar.unlisted_years(today, due) { Log.line(replies.holiday_warning(year)) }
}
