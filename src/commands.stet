// The changes that are logged. A restart runs them again, so each holds all that it depends on,
// including its date. The settings come in as a command too, so that the commands before it are
// run again by the settings of their own time.
import bytes { Bytes }
import ./calendar { Day }
import ./office { Office, Policy }
import ./request { Name }

pub type Command =
  | set_policy(Policy)
  | receive(id: Name, day: Day)
  | consult(id: Name, submitter: Name, day: Day)
  | conclude(id: Name, submitter: Name, day: Day)
  | close(id: Name, day: Day)

pub Command is Bytes

// Returns the deadline of the request that the command was about, if it was about one.
pub fn run(edit office: Office, command: Command) -> Day? {
  match command {
    :set_policy(policy) => {
      office.set_policy(policy)
      none
    }
    :receive(id, day) => {
      office.receive(id, day)
      office.due_day(id)
    }
    :consult(id, submitter, day) => {
      office.consult(id, submitter, day)
      office.due_day(id)
    }
    :conclude(id, submitter, day) => {
      office.conclude(id, submitter, day)
      office.due_day(id)
    }
    :close(id, day) => {
      office.close(id, day)
      office.due_day(id)
    }
  }
}
