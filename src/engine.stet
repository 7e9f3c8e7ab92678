// The one task that owns the Office. It saves each command before the command is answered.
import error
import server/state_machine
import ./calendar { Day }
import ./commands { Command }
import ./office { Office, Policy }
import ./queries { Finding, Query }
import ./refusal { Refusal }

pub shared port Engine = state_machine.Machine<Office, Command, Query, Day?, Refusal, Finding>

// Loads what's saved in `folder`, and runs the engine for as long as `serve` runs.
pub fn run(folder: Path, serve: concurrent fn() fails error.Error) {
  state_machine.run(
    Engine,
    folder,
    Office.new,
    execute: (office, command) => commands.run(edit office, command),
    look_up: (office, query) => queries.run(office, query),
    serve: serve,
  )
}

// The claims in main and talk see only calls of these three, so none may run a command of its own.
pub fn execute(command: Command) -> Day? {
  claim before state_machine.execute<Office, Command>(_, sent) { identical(sent, command) }
  claim never uses state_machine.call_all except [state_machine.execute]

  state_machine.execute(Engine, command)
}

pub fn look_up(query: Query) -> Finding {
  claim never uses state_machine.execute
  claim never uses state_machine.call_all except [state_machine.look_up]

  state_machine.look_up(Engine, query)
}

// Returns once a snapshot has been taken, or has failed, as on a full disk. That loses nothing.
pub fn try_snapshot() {
  claim never uses state_machine.execute
  claim never uses state_machine.call_all

  _ = state_machine.snapshot_now(Engine)
}

// Logs the policy only if it has changed, so that a restart on a full disk can still answer
// queries.
pub fn adopt(policy: Policy) {
  if look_up(:policy) is :policy(saved) and saved == policy { return }
  _ = execute(:set_policy(policy)) catch Refusal(_) { panic("a policy is never refused") }
  Log.line("adopted the periods and holidays in the config file")
}
