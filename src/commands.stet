// The changes that are logged. A restart runs them again, so each holds all that it depends on,
// including its date.
import bytes { Bytes }
import ./calendar { Day }
import ./office { Office }
import ./request { Name }

pub type Command = receive(id: Name, day: Day)
pub Command is Bytes

// Returns the deadline of the request that the command was about.
pub fn run(edit office: Office, command: Command) -> Day {
  match command {
    :receive(id, day) => office.receive(id, day)
  }
}
