// Why a line was refused. The caseworker gets "ERR" and the case's name.
pub type Refusal =
  | unknown_command         // The line doesn't begin with a command.
  | bad_arguments           // The command has too many or too few words.
  | bad_name                // An id or a submitter isn't a Name, or is taken to be a date.
  | bad_date                // A date isn't YYYY-MM-DD, or doesn't exist.
  | future_date             // Something is said to have happened after today.
  | request_exists          // A request already has that id.
  | no_such_request         // No request has that id, or its RECEIVE has been struck.
  | date_too_early          // The date is before something that has to come first.
  | already_consulting      // That submitter's consultation is open already.
  | not_consulting          // That submitter has no open consultation, or for CONCLUDEALL none has.
  | too_many_consultations  // The request has no room for another.
  | request_closed          // The request has been closed.
  | still_consulting        // The request can't be closed, because a consultation is open.
  | bad_reason              // A reason is too long, or isn't printable ASCII.
  | no_such_entry           // The request's history has no entry with that number.
  | already_struck          // That entry has been struck already.
  | relied_on               // Another entry has to be struck first.
  | too_many_strikes        // The history has no room for another struck entry.
  | struck                  // The command repeats a struck entry, and so may be a resend.
  | not_struck              // That entry stands, so it can't be entered again.
  | already_reentered       // That entry has been entered again already.
  | not_a_receipt           // That entry isn't a RECEIVE.
  | same_date               // The request has that date already, and REDATE would change nothing.
  | date_too_late           // The date of receipt is after a consultation opened.
  | already_concluded       // The id has had a CONCLUDEALL with that date, so it may be a resend.
