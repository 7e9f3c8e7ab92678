// The text that caseworkers are sent. README.md describes it.
import ./calendar { Day, format_day }
import ./queries { Finding }
import ./refusal { Refusal }

pub fn refusal(reason: Refusal) -> Text { "ERR {reason.name}\n" }

pub fn confirmation(due: Day?) -> Text {
  if due is some(day) { "OK {format_day(day)}\n" } else { "OK\n" }
}

pub fn finding(found: Finding) -> Text {
  match found {
    :refused(reason) => refusal(reason)
    :deadline(day) => confirmation(day)
    :policy(_) => panic("no line asks for the policy")
  }
}
