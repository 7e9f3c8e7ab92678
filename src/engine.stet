// The one task that owns the Office. It saves each command before the command is answered.
import error
import server/state_machine
import ./calendar { Day }
import ./commands { Command }
import ./office { Office }
import ./refusal { Refusal }

pub shared port Engine = state_machine.Machine<Office, Command, (), Day, Refusal, ()>

// Loads what's saved in `folder`, and runs the engine for as long as `serve` runs.
pub fn run(folder: Path, serve: concurrent fn() fails error.Error) {
  state_machine.run(
    Engine,
    folder,
    Office.new,
    execute: (office, command) => commands.run(edit office, command),
    look_up: (_, _) => (),
    serve: serve,
  )
}

pub fn execute(command: Command) -> Day { state_machine.execute(Engine, command) }
