// Parses a caseworker's line. README.md lists the commands.
import ./calendar { Day }
import ./commands { Command }
import ./docket { Reason, Strike }
import ./office { QueueLine }
import ./queries { Query }
import ./refusal { Refusal }
import ./request { Name, is_like_date }

pub type Line = command(Command) | query(Query) | watch

// A line that's skipped. Other white space doesn't count, as it would for `Str.is_blank`.
pub fn is_blank(line: [u8]) -> Bool { line.all(byte => byte is ' ' | '\t') }

pub fn parse(line: [u8], today: Day) -> Line {
  // A caseworker's command is about a request, and is dated no later than today.
  claim if succeeds and result is :command(command) {
    match command {
      :set_policy(_) => false
      :receive(_, day) | :consult(_, _, day) | :conclude(_, _, day) | :close(_, day) => day <= today
      :conclude_all(_, day) => day <= today
      :strike(_, _, strike) => strike.day == today
      :redate(_, _, day, strike) => day <= today and strike.day == today
      :reenter(_, _, day) => day == today
    }
  }

  text = line.utf8() else fail Refusal.unknown_command
  words = text.words().list()
  match words[..] {
    ["RECEIVE", id, ..] => :command(:receive(parse_name(id), parse_event_day(words[2..], today)))
    ["CONSULT", id, submitter, ..] => :command(
      :consult(parse_name(id), parse_new_submitter(submitter), parse_event_day(words[3..], today))
    )
    ["CONCLUDE", id, submitter, ..] =>
      :command(:conclude(parse_name(id), parse_name(submitter), parse_event_day(words[3..], today)))
    ["CONCLUDEALL", id, ..] =>
      :command(:conclude_all(parse_name(id), parse_event_day(words[2..], today)))
    ["CLOSE", id, ..] => :command(:close(parse_name(id), parse_event_day(words[2..], today)))
    ["STRIKE", id, number, _, ..] =>
      :command(:strike(parse_name(id), parse_entry_number(number), parse_strike(words[3..], today)))
    ["REDATE", id, number, _, _, ..] => :command(
      :redate(
        parse_name(id),
        parse_entry_number(number),
        parse_event_day(words[3..4], today),
        parse_strike(words[4..], today),
      )
    )
    ["REENTER", id, number] => :command(:reenter(parse_name(id), parse_entry_number(number), today))
    ["DEADLINE", id] => :query(:deadline(parse_name(id)))
    ["EXPLAIN", id] => :query(:explanation(parse_name(id)))
    ["HISTORY", id] => :query(:history(parse_name(id)))
    ["QUEUE"] => :query(:queue(none))
    ["QUEUE", due, id] => :query(:queue(QueueLine { due: parse_day(due), id: parse_name(id) }))
    ["WATCH"] => :watch
    [
      "RECEIVE" | "CONSULT" | "CONCLUDE" | "CONCLUDEALL" | "CLOSE" | "STRIKE" | "REDATE" | "REENTER"
        | "DEADLINE" | "EXPLAIN" | "HISTORY" | "QUEUE" | "WATCH",
      ..,
    ] => fail Refusal.bad_arguments
    else => fail Refusal.unknown_command
  }
}

// A date where a name belongs means that the name was left out.
fn parse_name(word: Str) -> Name {
  if calendar.parse_day(word) is not none { fail Refusal.bad_name }
  Name.of(word) else fail Refusal.bad_name
}

// A mistyped date means that too. It's allowed as an id, and in CONCLUDE, since an earlier build
// may have saved a consultation under it.
fn parse_new_submitter(word: Str) -> Name {
  if is_like_date(word) { fail Refusal.bad_name }
  parse_name(word)
}

fn parse_day(word: Str) -> Day { calendar.parse_day(word) else fail Refusal.bad_date }

// Parses a date that says when something happened, which is today if it's left out.
fn parse_event_day(words: [Str], today: Day) -> Day {
  day = match words {
    [] => today
    [word] => parse_day(word)
    else => fail Refusal.bad_arguments
  }

  if day > today { fail Refusal.future_date }
  day
}

// A word that isn't a number is refused only once the request has been found, so it's passed on as
// 0, which is no entry's number.
fn parse_entry_number(word: Str) -> Int {
  number = word.to_u64() else return 0
  Int.of(number) else 0
}

fn parse_strike(words: [Str], today: Day) -> Strike {
  Strike { day: today, reason: Reason.of(words.join(" ")) else fail Refusal.bad_reason }
}
