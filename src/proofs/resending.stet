// Shows that a change that was accepted is refused if it's sent again, whatever came between. It
// leaves a record, no later command removes that, and a change that's on record is refused.
//
// The last step needs the request to be faithful to its history, which history.stet shows, and to
// be in order. It is for a request that hasn't been entered yet, and then stays so. One that an
// earlier build saved may be out of order.
import ../calendar { Day }
import ../commands { Command, reported, subject }
import ../docket { Docket, Event, times_standing }
import ../office { Office }
import ../request { Name }
import ./history { try_to_run }

spec fn is_on_record(command: Command, office: Office) -> Bool {
  subject(command) is some(id) and office.find_docket(id) is some(docket) and match command {
    :strike(_, entry_number, _) | :redate(_, entry_number, _, _) =>
      docket.entry(entry_number) is some(entry) and entry.struck is not none
    :reenter(_, entry_number, _) => docket.entry(entry_number) is some(entry) and entry.is_reentered
    :conclude_all(_, day) => docket.has_concluded_all(day)
    else => docket.entries.any(entry => entry.event == reported(command))
  }
}

// Each of a submitter's consultations on that request began after the one before it had ended.
spec fn is_in_order(office: Office, id: Name) -> Bool {
  if office.find_request(id) is some(request) {
    every at, later in request.consultations {
      (if later.concluded is some(end) { later.opened <= end })
        and every earlier in request.consultations[..at] {
          if earlier.submitter == later.submitter {
            earlier.concluded is some(end) and end < later.opened
          }
        }
    }
  }
}

pub fn history_stays_in_order(take office: Office, command: Command, id: Name) -> ProofOnly<Bool> {
  proved require is_in_order(office, id)
  claim result

  spec was = office.find_request(id)
  is_accepted = try_to_run(edit office, command)

  // The proof needs a long search unless the other requests are set aside first.
  prove if not is_accepted or subject(command) != id { office.find_request(id) == was }
  proof_only(is_in_order(office, id))
}

pub fn a_change_leaves_a_record(take office: Office, change: Command) -> ProofOnly<Bool> {
  proved require change is not :set_policy(_)
  claim result

  spec before = office
  is_accepted = try_to_run(edit office, change)
  prove if is_accepted and change is :conclude_all(id, day) {
    office.docket_or_empty(id).has_concluded_all(day)
  } by {
    if change is :conclude_all(id, day) {
      conclude_all_leaves_a_record(before.docket_or_empty(id), office.docket_or_empty(id), day)
    }
  }

  proof_only(if is_accepted { is_on_record(change, office) })
}

proof fn conclude_all_leaves_a_record(was: Docket, now: Docket, day: Day) {
  require was.may_conclude_all(day), now.is_after_conclude_all(was, day)
  claim now.has_concluded_all(day)
}

pub fn a_record_is_kept(take office: Office, change: Command, later: Command) -> ProofOnly<Bool> {
  proved require is_on_record(change, office)
  claim result

  _ = try_to_run(edit office, later)
  proof_only(is_on_record(change, office))
}

pub fn a_change_on_record_is_refused(take office: Office, change: Command) -> Bool {
  proved require is_on_record(change, office)
  proved require subject(change) is some(id) and office.docket_or_empty(id).is_faithful()
  proved require subject(change) is some(id)
    and (reported(change) is none or is_in_order(office, id))
  claim result

  prove if subject(change) is some(id) and reported(change) is some(event) {
    docket = office.docket_or_empty(id)
    docket.has_struck(event) or not docket.allows(event)
  } by {
    if subject(change) is some(id) and reported(change) is some(event) {
      a_standing_event_is_refused(office, id, event)
    }
  }

  not try_to_run(edit office, change)
}

proof fn a_standing_event_is_refused(office: Office, id: Name, event: Event) {
  require office.docket_or_empty(id).is_faithful(), is_in_order(office, id)
  require office.docket_or_empty(id).entries.any(entry => entry.event == event)
  claim office.docket_or_empty(id).has_struck(event) or not office.docket_or_empty(id).allows(event)

  docket = office.docket_or_empty(id)
  if not docket.has_struck(event) { prove docket.times_shown(event) >= 1 }
}
