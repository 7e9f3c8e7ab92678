// The changes that are logged. A restart runs them again, so each holds all that it depends on,
// including its date. The settings come in as a command too, so that the commands before it are
// run again by the settings of their own time.
import bytes { Bytes }
import ./calendar { Calendar, Day }
import ./office { Office, Policy }
import ./request { Name, Request }

pub type Command =
  | set_policy(Policy)
  | receive(id: Name, day: Day)
  | consult(id: Name, submitter: Name, day: Day)
  | conclude(id: Name, submitter: Name, day: Day)
  | close(id: Name, day: Day)

pub Command is Bytes

// Returns the deadline of the request that the command was about, if it was about one.
pub fn run(edit office: Office, command: Command) -> Day? {
  claim succeeds == is_allowed(command, old office)
  claim if succeeds { was_carried_out(command, old office, office) }

  // The engine rolls nothing back, so a refusal has to come before any change.
  claim if fails { identical(office, old office) }

  // **Only the named request changes,** and it's the only one that can be added.
  claim every number, request in old office.requests {
    request.id == subject(command) or office.requests[number] == request
  }

  claim every request in office.requests[old office.requests.size..] {
    request.id == subject(command)
  }

  claim command is :set_policy(_) or identical(office.policy, old office.policy)

  // **The answer** is the named request's deadline, after the change.
  claim if succeeds {
    if subject(command) is some(id) {
      office.named(id) is some(request) and result == request.deadline(office.policy.calendar).due
    } else {
      result is none
    }
  }

  // **Only a consultation that opens in time earns the extension,** and nothing takes it back.
  claim every number, was in old office.requests {
    is_earned = succeeds and consults_in_time(command, was, old office.policy.calendar)
    office.requests[number].is_extended() == (was.is_extended() or is_earned)
  }

  claim every request in office.requests[old office.requests.size..] { not request.is_extended() }

  // **A missed deadline stays missed.** Nothing that's dated after a deadline moves it.
  claim every number, was in old office.requests {
    due = was.deadline(old office.policy.calendar).due
    if is_dated_after(command, due) {
      office.requests[number].deadline(office.policy.calendar).due == due
    }
  }

  // The reminders rely on this.
  claim command is :set_policy(_) or office.only_postpones(old office)

  match command {
    :set_policy(policy) => {
      office.set_policy(policy)
      none
    }
    :receive(id, day) => {
      office.receive(id, day)
      office.due_day(id)
    }
    :consult(id, submitter, day) => {
      office.consult(id, submitter, day)
      office.due_day(id)
    }
    :conclude(id, submitter, day) => {
      office.conclude(id, submitter, day)
      office.due_day(id)
    }
    :close(id, day) => {
      office.close(id, day)
      office.due_day(id)
    }
  }
}

// ## What the claims mean

pub spec fn subject(command: Command) -> Name? {
  match command {
    :set_policy(_) => none
    :receive(id, _) | :consult(id, _, _) | :conclude(id, _, _) | :close(id, _) => id
  }
}

spec fn is_dated_after(command: Command, limit: Day) -> Bool {
  match command {
    :set_policy(_) => false
    :receive(_, day) | :consult(_, _, day) | :conclude(_, _, day) | :close(_, day) => day > limit
  }
}

spec fn consults_in_time(command: Command, request: Request, calendar: Calendar) -> Bool {
  command is :consult(id, _, day)
    and id == request.id
    and day <= request.deadline(calendar).statutory
}

spec fn is_allowed(command: Command, office: Office) -> Bool {
  match command {
    :set_policy(_) => true
    :receive(id, _) => office.named(id) is none
    :consult(id, submitter, day) =>
      office.named(id) is some(request) and request.may_consult(submitter, day)
    :conclude(id, submitter, day) =>
      office.named(id) is some(request) and request.may_conclude(submitter, day)
    :close(id, day) => office.named(id) is some(request) and request.may_close(day)
  }
}

spec fn was_carried_out(command: Command, before: Office, after: Office) -> Bool {
  policy = before.policy
  match command {
    :set_policy(adopted) => identical(after.policy, adopted)
    :receive(id, day) => after.named(id) == Request(id, day, policy.terms, policy.calendar)
    :consult(id, submitter, day) => before.named(id) is some(was)
      and after.named(id) is some(now)
      and now.is_after_consult(was, submitter, day, policy.calendar)
    :conclude(id, submitter, day) => before.named(id) is some(was)
      and after.named(id) is some(now)
      and now.is_after_conclude(was, submitter, day)
    :close(id, day) => before.named(id) is some(was)
      and after.named(id) is some(now)
      and now.is_after_close(was, day, policy.calendar)
  }
}
