// Shows that a request is just what its standing entries say. A docket that's new or was made from
// an earlier build's request is *faithful*, and each change keeps it so.
import ../calendar { Calendar, Day }
import ../commands { Command, subject }
import ../docket { Docket, Event, Strike, times_standing }
import ../office { Office }
import ../request { Name, Terms }

pub proof fn an_empty_docket_is_faithful(id: Name) { claim Docket(id).is_faithful() }

// Returns whether the command was accepted.
pub fn try_to_run(edit office: Office, command: Command) -> Bool {
  _ = commands.run(edit office, command) catch _ { return false }
  true
}

pub fn a_docket_stays_faithful(take office: Office, command: Command, id: Name) -> ProofOnly<Bool> {
  proved require office.docket_or_empty(id).is_faithful()
  claim result

  spec was = office.docket_or_empty(id)
  spec policy = office.policy
  is_accepted = try_to_run(edit office, command)
  spec now = office.docket_or_empty(id)
  prove if is_accepted and subject(command) == id { now.is_faithful() } by {
    match command {
      :set_policy(_) => {}
      :receive(_, day) => after_enter(was, now, :receive(day), policy.terms, policy.calendar)
      :consult(_, submitter, day) =>
        after_enter(was, now, :consult(submitter, day), policy.terms, policy.calendar)
      :conclude(_, submitter, day) =>
        after_enter(was, now, :conclude(submitter, day), policy.terms, policy.calendar)
      :conclude_all(_, day) => after_conclude_all(was, now, day)
      :close(_, day) => after_enter(was, now, :close(day), policy.terms, policy.calendar)
      :strike(_, entry_number, strike) => after_strike(was, now, entry_number, strike)
      :redate(_, entry_number, day, strike) =>
        after_redate(was, now, entry_number, day, strike, policy.calendar)
      :reenter(_, entry_number, today) =>
        after_reenter(was, now, entry_number, today, policy.terms, policy.calendar)
    }
  }

  prove if not is_accepted or subject(command) != id { now == was }
  proof_only(office.docket_or_empty(id).is_faithful())
}

proof fn after_enter(was: Docket, now: Docket, event: Event, terms: Terms, calendar: Calendar) {
  require was.is_faithful(), was.allows(event), now.is_after_enter(was, event, terms, calendar)
  claim now.is_faithful()
}

proof fn after_conclude_all(was: Docket, now: Docket, day: Day) {
  require was.is_faithful(), was.may_conclude_all(day), now.is_after_conclude_all(was, day)
  claim now.is_faithful()
}

proof fn after_reenter(
  was: Docket,
  now: Docket,
  entry_number: Int,
  today: Day,
  terms: Terms,
  calendar: Calendar,
) {
  require was.is_faithful(),
    was.may_reenter(entry_number, today),
    now.is_after_reenter(was, entry_number, terms, calendar)
  claim now.is_faithful()
}

proof fn after_strike(was: Docket, now: Docket, entry_number: Int, strike: Strike) {
  require was.is_faithful(),
    was.may_strike(entry_number),
    now.is_after_strike(was, entry_number, strike)
  claim now.is_faithful()

  event = was.entries[entry_number - 1].event
  prove every other: Event {
    now.times_shown(other) == was.times_shown(other) - if other == event { 1 } else { 0 }
  }
}

proof fn after_redate(
  was: Docket,
  now: Docket,
  entry_number: Int,
  day: Day,
  strike: Strike,
  calendar: Calendar,
) {
  require was.is_faithful(),
    was.may_redate(entry_number, day, calendar),
    now.is_after_redate(was, entry_number, day, strike, calendar)
  claim now.is_faithful()
}
