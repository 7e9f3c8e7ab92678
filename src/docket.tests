import ./helpers { day, with_holidays }

const plain = with_holidays([])
const terms = Terms { statutory_days: 20, extension_days: 10 }
const slip = Strike { day: day("2027-03-05"), reason: "slip" }

// It has a thousand entries, each of which is a RECEIVE that's struck.
fn with_all_strikes_used() -> Docket {
  var docket = Docket("foi-1")
  for number in 1..=1_000 {
    docket.enter(:receive(day("2020-01-01") + number), terms, plain)
    docket.strike(number, slip)
  }

  docket
}

test "a history has room for a thousand struck entries, which is the last thing checked" {
  var docket = with_all_strikes_used()
  docket.enter(:receive(day("2027-03-01")), terms, plain)
  docket.enter(:consult("acme", day("2027-03-02")), terms, plain)
  expect docket.strike(1_000, slip) fails :already_struck
  expect docket.strike(1_001, slip) fails :relied_on
  expect docket.strike(1_002, slip) fails :too_many_strikes
  expect docket.redate(1_001, day("2027-03-03"), slip, plain) fails :date_too_late
  expect docket.redate(1_001, day("2027-03-02"), slip, plain) fails :too_many_strikes
  expect docket.open_deadline(plain) == day("2027-04-12")
}

test "a struck consultation makes room for another" {
  var docket = Docket("foi-1")
  docket.enter(:receive(day("2027-03-01")), terms, plain)
  for i in 0..1_000 {
    docket.enter(:consult("firm-{i}", day("2027-03-02")), terms, plain)
  }

  one_more: Event = :consult("acme", day("2027-03-02"))
  expect docket.enter(one_more, terms, plain) fails :too_many_consultations
  docket.strike(2, slip)
  docket.enter(one_more, terms, plain)
}

test "a struck entry can still be entered again when there's no room to strike another" {
  var docket = with_all_strikes_used()
  docket.reenter(1, slip.day, terms, plain)
  expect docket.open_deadline(plain) == day("2020-01-30")
}
