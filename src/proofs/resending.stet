// Shows that a change that was accepted is refused if it's sent again, whatever came between. It
// leaves a record, no later command removes that, and a change that's on record is refused.
//
// The last step needs the request's history to be in order. It is for a request that hasn't been
// entered yet, and then stays so. One that an earlier build saved may be out of order.
import ../commands { Command, subject }
import ../office { Office }
import ../request { Name }

spec fn is_on_record(command: Command, office: Office) -> Bool {
  subject(command) is some(id) and office.named(id) is some(request) and match command {
    :set_policy(_) | :receive(_, _) => true
    :consult(_, submitter, day) =>
      request.consultations.any(each => each.submitter == submitter and each.opened == day)
    :conclude(_, submitter, day) =>
      request.consultations.any(each => each.submitter == submitter and each.concluded == day)
    :close(_, _) => request.closure is not none
    :reenter(_, entry, _) =>
      office.docket_named(id) is some(docket) and docket.entry(entry)?.is_reentered == true
    :strike(_, entry, _) | :redate(_, entry, _, _) =>
      office.docket_named(id) is some(docket) and docket.entry(entry)?.struck is not none
  }
}

// Each of a submitter's consultations on that request began after the one before it had ended.
spec fn is_in_order(office: Office, id: Name) -> Bool {
  if office.named(id) is some(request) {
    every at, later in request.consultations {
      (if later.concluded is some(end) { later.opened <= end })
        and every earlier in request.consultations[..at] {
          if earlier.submitter == later.submitter {
            earlier.concluded is some(end) and end < later.opened
          }
        }
    }
  }
}

// Returns whether the command was accepted.
fn try_to_run(edit office: Office, command: Command) -> Bool {
  _ = commands.run(edit office, command) catch _ { return false }
  true
}

pub fn history_stays_in_order(take office: Office, command: Command, id: Name) -> ProofOnly<Bool> {
  proved require is_in_order(office, id)
  claim result

  _ = try_to_run(edit office, command)
  proof_only(is_in_order(office, id))
}

pub fn a_change_leaves_a_record(take office: Office, change: Command) -> ProofOnly<Bool> {
  proved require change is not :set_policy(_)
  claim result

  is_accepted = try_to_run(edit office, change)
  proof_only(if is_accepted { is_on_record(change, office) })
}

pub fn a_record_is_kept(take office: Office, change: Command, later: Command) -> ProofOnly<Bool> {
  proved require is_on_record(change, office)
  claim result

  _ = try_to_run(edit office, later)
  proof_only(is_on_record(change, office))
}

pub fn a_change_on_record_is_refused(take office: Office, change: Command) -> Bool {
  proved require is_on_record(change, office)
  proved require subject(change) is some(id) and is_in_order(office, id)
  claim result

  not try_to_run(edit office, change)
}
