import ./helpers { day, with_holidays }
import ./office { Office, Policy }
import ./queries
import ./request { Terms }

type YearOffset = Int where 0 <= it <= 9

// A slip is likeliest at either end of a year.
table DayOfYear | text: Str {
  first         | "01-01"
  summer        | "07-04"
  advent        | "12-03"
  last          | "12-31"
}

data Dated { year: YearOffset, day: DayOfYear }

fn Dated.text(self, first_year: Int) -> Text { "{(first_year + @year).zero_pad(4)}-{@day.text}" }

test "an open request's explanation names each year that it spans with no holiday, and no other" (
  received: Dated,
  terms: Terms,
  lists: [List<Dated>; 2],
  is_extended: Bool,
  is_closed: Bool,
  is_ancient: Bool,
) {
  first_year = if is_ancient { 0 } else { 2020 }
  receipt = day(received.text(first_year))
  policies = lists.map(list => {
    dates = list.map(each => each.text(first_year))
    Policy { terms, calendar: with_holidays(dates.map(date => date[..])) }
  })

  var office = Office()
  office.set_policy(policies[0])
  office.enter("foi", :receive(receipt))
  if is_extended {
    office.enter("foi", :consult("acme", receipt))
    office.enter("foi", :conclude("acme", receipt))
  }

  if is_closed { office.enter("foi", :close(receipt)) }
  office.set_policy(policies[1])

  explanation = finding(queries.run(office, :explanation("foi")))
  due = format_day(office.due_day("foi"))
  var warnings = ""
  for offset in received.year..40 {
    year = (first_year + offset).zero_pad(4)
    if not is_closed and year[..] <= due[..4] and not lists[1].any(each => each.year == offset) {
      warnings.add("no holidays listed in {year}\n")
    }
  }

  expect explanation.count("no holidays") == warnings.count("\n")
  expect explanation.ends_with("\n{warnings}deadline {due}\n")
}
