import ./helpers { day, with_holidays }

const plain = with_holidays([])

// Its statutory deadline is 2027-03-29, and an extension runs to 2027-04-12.
fn new_request() -> Request {
  terms = Terms { statutory_days: 20, extension_days: 10 }
  Request("foi-1", day("2027-03-01"), terms, plain)
}

fn Request.plain_due_day(self) -> Day { @deadline(plain).due }

test "consultations that overlap or follow one another earn one extension" {
  var request = new_request()
  expect request.plain_due_day() == day("2027-03-29")

  request.consult("acme", day("2027-03-02"), plain)
  expect request.plain_due_day() == day("2027-04-12")

  request.consult("birch", day("2027-03-03"), plain)
  request.conclude("acme", day("2027-03-04"))
  request.conclude("birch", day("2027-03-05"))
  expect request.plain_due_day() == day("2027-04-12")

  request.consult("acme", day("2027-04-01"), plain)
  expect request.plain_due_day() == day("2027-04-12")
}

test "the extension counts from the statutory deadline, whenever in time the consultation opens" {
  var request = new_request()
  request.consult("acme", day(each("2027-03-01", "2027-03-15", "2027-03-29")), plain)
  expect request.plain_due_day() == day("2027-04-12")
  expect request.deadline(with_holidays(["2027-04-12"])).due == day("2027-04-13")
}

test "a consultation that opens after the statutory deadline earns nothing" {
  var request = new_request()
  request.consult("acme", day(each("2027-03-30", "2027-04-12", "2027-06-01")), plain)
  expect request.plain_due_day() == day("2027-03-29")
}

test "a consultation's steps have to come in order" {
  var request = new_request()
  expect request.consult("acme", day("2027-02-28"), plain) fails :date_too_early
  expect request.conclude("acme", day("2027-03-02")) fails :not_consulting
  expect request.plain_due_day() == day("2027-03-29")

  request.consult("acme", day("2027-03-02"), plain)
  expect request.consult("acme", day("2027-03-03"), plain) fails :already_consulting
  expect request.conclude("acme", day("2027-03-01")) fails :date_too_early
  request.conclude("acme", day("2027-03-02"))
  expect request.conclude("acme", day("2027-03-02")) fails :not_consulting
}

test "a submitter is consulted again only after every one of their conclusions" {
  // An earlier build allowed this history, in which the latest conclusion isn't the last entered.
  var request = Request {
    ..new_request(),
    consultations: [
      Consultation { submitter: "acme", opened: day("2027-03-10"), concluded: day("2027-03-12") },
      Consultation { submitter: "acme", opened: day("2027-03-02"), concluded: day("2027-03-03") },
    ],
  }

  expect request.consult("acme", day("2027-03-04"), plain) fails :date_too_early
  expect request.consult("acme", day("2027-03-12"), plain) fails :date_too_early
  request.consult("acme", day("2027-03-13"), plain)
}

test "concluding ends that submitter's open consultation, and no other" {
  var request = new_request()
  request.consult("acme", day("2027-03-02"), plain)
  request.conclude("acme", day("2027-03-03"))
  request.consult("birch", day("2027-03-04"), plain)
  request.consult("acme", day("2027-03-05"), plain)
  request.conclude("acme", day("2027-03-08"))
  expect request.consultations.map(each => each.concluded)
    == [day("2027-03-03"), none, day("2027-03-08")]
}

test "a request has room for a thousand consultations" {
  var request = new_request()
  for i in 0..1_000 { request.consult("firm-{i}", day("2027-03-02"), plain) }
  expect request.consult("acme", day("2027-03-02"), plain) fails :too_many_consultations
  expect request.plain_due_day() == day("2027-04-12")
}

test "a request is closed only after its consultations, and then can't change" {
  var request = new_request()
  expect request.close(day("2027-02-28"), plain) fails :date_too_early
  request.consult("acme", day("2027-03-02"), plain)
  expect request.close(day("2027-03-09"), plain) fails :still_consulting
  request.conclude("acme", day("2027-03-09"))
  expect request.close(day("2027-03-08"), plain) fails :date_too_early

  request.close(day("2027-03-09"), plain)
  expect request.consult("birch", day("2027-03-09"), plain) fails :request_closed
  expect request.conclude("acme", day("2027-03-09")) fails :request_closed
  expect request.close(day("2027-03-10"), plain) fails :request_closed
  expect request.deadline(with_holidays(["2027-03-26"])).due == day("2027-04-12")
}

test "a new date of receipt judges each consultation again, by the deadline that it gives" {
  var request = new_request()
  request.consult("acme", day("2027-03-29"), plain)
  request.consult("birch", day("2027-03-30"), plain)
  for (received, due, verdicts) in [
    ("2027-02-26", "2027-03-26", [false, false]),
    ("2027-03-02", "2027-04-13", [true, true]),
    ("2027-03-01", "2027-04-12", [true, false]),
    ("2027-03-29", "2027-05-10", [true, true]),
  ] {
    request.redate(day(received), plain)
    expect request.plain_due_day() == day(due)
    expect request.consultations.map(each => each.earns_extension) == verdicts
  }
}
