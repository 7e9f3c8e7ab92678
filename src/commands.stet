// The changes that are logged. A restart runs them again, so each holds all that it depends on,
// including its date. The settings come in as a command too, so that the commands before it are
// run again by the settings of their own time.
import bytes { Bytes }
import ./calendar { Calendar, Day }
import ./docket { Docket, Event, Strike }
import ./office { Office, Policy }
import ./request { Name, Request }

pub type Command =
  | set_policy(Policy)
  | receive(id: Name, day: Day)
  | consult(id: Name, submitter: Name, day: Day)
  | conclude(id: Name, submitter: Name, day: Day)
  | close(id: Name, day: Day)
  | strike(id: Name, entry: Int, strike: Strike)
  | redate(id: Name, entry: Int, day: Day, strike: Strike)
  | reenter(id: Name, entry: Int, today: Day)

pub Command is Bytes

// Returns the deadline of the request that the command was about, if there is one now.
pub fn run(edit office: Office, command: Command) -> Day? {
  claim succeeds == is_allowed(command, old office)
  claim if succeeds { was_carried_out(command, old office, office) }

  // The engine rolls nothing back, so a refusal has to come before any change.
  claim if fails { identical(office, old office) }

  // **Only the named request changes,** and it's the only one that can be added.
  claim every number, docket in old office.dockets {
    docket.id == subject(command) or office.dockets[number] == docket
  }

  claim every docket in office.dockets[old office.dockets.size..] { docket.id == subject(command) }
  claim command is :set_policy(_) or identical(office.policy, old office.policy)

  // **The answer** is the named request's deadline, after the change.
  claim if succeeds {
    if subject(command) is some(id) and office.named(id) is some(request) {
      result == request.deadline(office.policy.calendar).due
    } else {
      result is none
    }
  }

  // **Only a consultation that opens in time earns the extension,** and only a correction takes it
  // back.
  claim every number, docket in office.dockets {
    was = (old office.dockets).get(number)?.request
    is_earned = succeeds and was is some(request) and consults_in_time(command, old office, request)
    match command {
      :strike(_, _, _) => is_extended(was) or not is_extended(docket.request)
      :redate(id, _, _, _) if succeeds and id == docket.id => docket.request is some(now)
        and now.is_extended() == now.consultations.any(
          each => each.opened <= now.deadline(office.policy.calendar).statutory
        )
      else => is_extended(docket.request) == (is_extended(was) or is_earned)
    }
  }

  // **A missed deadline stays missed.** Nothing that's dated after a deadline moves it.
  claim every number, docket in old office.dockets {
    if docket.request is some(was) {
      due = was.deadline(old office.policy.calendar).due
      if is_dated_after(command, old office, due) {
        office.dockets[number].request is some(now)
          and now.deadline(office.policy.calendar).due == due
      }
    }
  }

  // The reminders rely on this.
  claim command is :set_policy(_) or office.hides_nothing(old office)

  // **A request is reminded of afresh** just when it comes into the queue, or a correction moves
  // it.
  claim every number, now in office.dockets {
    calendar = office.policy.calendar
    was_due: Day? = if (old office.dockets).get(number) is some(was) {
      was.open_deadline(calendar)
    } else {
      none
    }

    office.is_news(old office, number)
      == (now.open_deadline(calendar) is some(due)
        and (was_due is none or (is_correction(command) and was_due != due)))
  }

  match command {
    :set_policy(policy) => {
      office.set_policy(policy)
      none
    }
    :receive(id, day) => {
      office.enter(id, :receive(day))
      office.due_day(id)
    }
    :consult(id, submitter, day) => {
      office.enter(id, :consult(submitter, day))
      office.due_day(id)
    }
    :conclude(id, submitter, day) => {
      office.enter(id, :conclude(submitter, day))
      office.due_day(id)
    }
    :close(id, day) => {
      office.enter(id, :close(day))
      office.due_day(id)
    }
    :strike(id, entry, strike) => {
      office.strike(id, entry, strike)
      if office.docket(id).request is none { none } else { office.due_day(id) }
    }
    :redate(id, entry, day, strike) => {
      office.redate(id, entry, day, strike)
      office.due_day(id)
    }
    :reenter(id, entry, today) => {
      office.reenter(id, entry, today)
      office.due_day(id)
    }
  }
}

// ## What the claims mean

pub spec fn subject(command: Command) -> Name? {
  match command {
    :set_policy(_) => none
    :receive(id, _) | :consult(id, _, _) | :conclude(id, _, _) | :close(id, _) => id
    :strike(id, _, _) | :redate(id, _, _, _) | :reenter(id, _, _) => id
  }
}

// The event that a RECEIVE, CONSULT, CONCLUDE or CLOSE reports.
pub spec fn reported(command: Command) -> Event? {
  match command {
    :set_policy(_) | :strike(_, _, _) | :redate(_, _, _, _) | :reenter(_, _, _) => none
    :receive(_, day) => :receive(day)
    :consult(_, submitter, day) => :consult(submitter, day)
    :conclude(_, submitter, day) => :conclude(submitter, day)
    :close(_, day) => :close(day)
  }
}

spec fn is_correction(command: Command) -> Bool {
  command is :strike(_, _, _) | :redate(_, _, _, _)
}

spec fn is_extended(request: Request?) -> Bool { request is some(found) and found.is_extended() }

// The event that a command enters, whether it's typed or comes from a struck entry.
spec fn entered(command: Command, office: Office) -> Event? {
  :reenter(id, entry, _) = command else return reported(command)
  (try (try office.docket_named(id)).entry(entry)).event
}

spec fn is_dated_after(command: Command, office: Office, limit: Day) -> Bool {
  entered(command, office) is some(event) and event.day() > limit
}

spec fn consults_in_time(command: Command, office: Office, request: Request) -> Bool {
  entered(command, office) is some(:consult(_, day))
    and subject(command) == request.id
    and day <= request.deadline(office.policy.calendar).statutory
}

spec fn is_allowed(command: Command, office: Office) -> Bool {
  id = subject(command) else return true
  docket = office.docket_named(id) else Docket(id)
  match command {
    :strike(_, entry, _) => docket.may_strike(entry)
    :redate(_, entry, day, _) => docket.may_redate(entry, day)
    :reenter(_, entry, today) => docket.may_reenter(entry, today)
    else =>
      reported(command) is some(event) and docket.allows(event) and not docket.has_struck(event)
  }
}

spec fn was_carried_out(command: Command, before: Office, after: Office) -> Bool {
  id = subject(command)
    else return command is :set_policy(adopted) and identical(after.policy, adopted)
  was = before.docket_named(id) else Docket(id)
  now = after.docket_named(id) else return false
  policy = before.policy
  match command {
    :strike(_, entry, strike) => now.is_after_strike(was, entry, strike)
    :redate(_, entry, day, strike) => now.is_after_redate(was, entry, day, strike, policy.calendar)
    :reenter(_, entry, _) => now.is_after_reenter(was, entry, policy.terms, policy.calendar)
    else => reported(command) is some(event)
      and now.is_after_enter(was, event, policy.terms, policy.calendar)
  }
}
