import ./helpers { day }

// A word is built from parts, so the test knows its shape without parsing it.
table Run | text: Str              | is_digits: Bool {
  short   | "7"                    | true
  padded  | "01"                   | true
  huge    | "99999999999999999999" | true
  empty   | ""                     | false
  mixed   | "3M"                   | false
  signed  | "+1"                   | false
}

fn is_bad_name(line: Str) -> Bool {
  _ = parse(line, day("2027-03-01")) catch Refusal(reason) { return reason is :bad_name }
  false
}

// Only CONSULT's submitter is ever refused for looking like a date.
fn expect_refusal(word: Str, is_refused: Bool) {
  expect is_bad_name("CONSULT foi {word}") == is_refused
  expect is_bad_name("CONSULT foi {word} 2027-02-01") == is_refused
  for line in ["CONCLUDE foi {word}", "CONSULT {word} acme", "RECEIVE {word}", "DEADLINE {word}"] {
    expect parse(line, day("2027-03-01")) is :command(_) | :query(_)
  }
}

test "a submitter of three runs is refused just if they're digits, with a date's marks between" {
  (a, b, c) = (each(Run.all), each(Run.all), each(Run.all))
  for first in ["/", "-", ".", "_"] {
    for second in ["/", "-", ".", ","] {
      is_like_date = [a, b, c].all(run => run.is_digits) and first != "_" and second != ","
      expect_refusal("{a.text}{first}{b.text}{second}{c.text}", is_like_date)
    }
  }
}

test "a submitter with fewer or more runs is allowed" {
  word = each("20270107", "07/01", "1.2.3.4", "-7-1-27", "7.1.27.", "7//1/27")
  expect_refusal(word, false)
}
