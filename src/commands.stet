// The changes that are logged. A restart runs them again, so each holds all that it depends on,
// including its date. The settings come in as a command too, so that the commands before it are
// run again by the settings of their own time.
import bytes { Bytes }
import ./calendar { Day }
import ./docket { Event, Strike }
import ./office { ChangeKind, Office, Policy }
import ./request { Name }

// `entry` is an entry's number. It keeps that name here because this type is saved.
pub type Command =
  | set_policy(Policy)
  | receive(id: Name, day: Day)
  | consult(id: Name, submitter: Name, day: Day)
  | conclude(id: Name, submitter: Name, day: Day)
  | close(id: Name, day: Day)
  | strike(id: Name, entry: Int, strike: Strike)
  | redate(id: Name, entry: Int, day: Day, strike: Strike)
  | reenter(id: Name, entry: Int, today: Day)
  | conclude_all(id: Name, day: Day)

pub Command is Bytes

// Carries the command out, and returns the named request's deadline. There's none if the command
// names no request, or has struck its RECEIVE.
pub fn run(edit office: Office, command: Command) -> Day? {
  claim succeeds == is_allowed(command, old office)
  claim if succeeds { was_carried_out(command, old office, office) }

  // The engine rolls nothing back, so a refusal has to come before any change.
  claim if fails { identical(office, old office) }

  // **Only the named request changes,** and it's the only one that can be added.
  claim if subject(command) is some(id) {
    office.changes_only(old office, id)
  } else {
    office.dockets == old office.dockets and office.stamps == old office.stamps
  }

  // **The answer** is the named request's deadline, after the change.
  claim if succeeds {
    if subject(command) is some(id) and office.find_request(id) is some(request) {
      result == request.deadline(office.policy.calendar).due
    } else {
      result is none
    }
  }

  // **Only a consultation that opens in time earns the extension,** and no entry takes it back.
  claim if succeeds
      and subject(command) is some(id)
      and entered(command, old office) is some(event) {
    office.extends_only_for(old office, id, event)
  }

  // **A missed deadline stays missed.** No entry that's dated after a deadline moves it, and no
  // STRIKE extends a request.
  claim if succeeds and entered(command, old office) is some(event) {
    office.keeps_deadlines_before(old office, event.day())
  }

  claim if command is :strike(_, _, _) { office.extends_nothing(old office) }

  // **CONCLUDEALL moves no deadline,** whatever its date, and neither earns nor loses the
  // extension.
  claim if command is :conclude_all(_, _) { office.keeps_every_deadline(old office) }

  // **A request is reminded of afresh** just when it comes into the queue, or a correction moves
  // it. The reminders rely on that being enough.
  claim if succeeds and command is not :set_policy(_) {
    office.marks_news(old office, kind_of(command)) and office.hides_nothing(old office)
  }

  match command {
    :set_policy(policy) => office.set_policy(policy)
    :receive(id, day) => office.enter(id, :receive(day))
    :consult(id, submitter, day) => office.enter(id, :consult(submitter, day))
    :conclude(id, submitter, day) => office.enter(id, :conclude(submitter, day))
    :conclude_all(id, day) => office.conclude_all(id, day)
    :close(id, day) => office.enter(id, :close(day))
    :strike(id, entry_number, strike) => office.strike(id, entry_number, strike)
    :redate(id, entry_number, day, strike) => office.redate(id, entry_number, day, strike)
    :reenter(id, entry_number, today) => office.reenter(id, entry_number, today)
  }

  request = try office.docket(try command.id()).request
  request.deadline(office.policy.calendar).due
}

// The claims have their own `subject`, so that a slip here can't change them too.
fn Command.id(self) -> read Name? {
  match self {
    :set_policy(_) => none
    :receive(id, _) | :consult(id, _, _) | :conclude(id, _, _) | :close(id, _) => id
    :strike(id, _, _) | :redate(id, _, _, _) | :reenter(id, _, _) | :conclude_all(id, _) => id
  }
}

// ## What the claims mean

pub spec fn subject(command: Command) -> Name? {
  match command {
    :set_policy(_) => none
    :receive(id, _) | :consult(id, _, _) | :conclude(id, _, _) | :close(id, _) => id
    :strike(id, _, _) | :redate(id, _, _, _) | :reenter(id, _, _) | :conclude_all(id, _) => id
  }
}

// The event that a RECEIVE, CONSULT, CONCLUDE or CLOSE reports.
pub spec fn reported(command: Command) -> Event? {
  match command {
    :set_policy(_) | :strike(_, _, _) | :redate(_, _, _, _) | :reenter(_, _, _) => none
    :conclude_all(_, _) => none
    :receive(_, day) => :receive(day)
    :consult(_, submitter, day) => :consult(submitter, day)
    :conclude(_, submitter, day) => :conclude(submitter, day)
    :close(_, day) => :close(day)
  }
}

spec fn kind_of(command: Command) -> ChangeKind {
  if command is :strike(_, _, _) | :redate(_, _, _, _) { :correction } else { :addition }
}

// The event that a command enters, whether it's typed or comes from a struck entry.
spec fn entered(command: Command, office: Office) -> Event? {
  :reenter(id, entry_number, _) = command else return reported(command)
  (try (try office.find_docket(id)).entry(entry_number)).event
}

spec fn is_allowed(command: Command, office: Office) -> Bool {
  id = subject(command) else return true
  docket = office.docket_or_empty(id)
  match command {
    :strike(_, entry_number, _) => docket.may_strike(entry_number)
    :redate(_, entry_number, day, _) => docket.may_redate(entry_number, day, office.policy.calendar)
    :reenter(_, entry_number, today) => docket.may_reenter(entry_number, today)
    :conclude_all(_, day) => docket.may_conclude_all(day)
    else =>
      reported(command) is some(event) and docket.allows(event) and not docket.has_struck(event)
  }
}

spec fn was_carried_out(command: Command, before: Office, after: Office) -> Bool {
  id = subject(command)
    else return command is :set_policy(adopted) and identical(after.policy, adopted)
  was = before.docket_or_empty(id)
  now = after.find_docket(id) else return false
  policy = before.policy
  match command {
    :strike(_, entry_number, strike) => now.is_after_strike(was, entry_number, strike)
    :redate(_, entry_number, day, strike) =>
      now.is_after_redate(was, entry_number, day, strike, policy.calendar)
    :reenter(_, entry_number, _) =>
      now.is_after_reenter(was, entry_number, policy.terms, policy.calendar)
    :conclude_all(_, day) => now.is_after_conclude_all(was, day)
    else => reported(command) is some(event)
      and now.is_after_enter(was, event, policy.terms, policy.calendar)
  }
}
