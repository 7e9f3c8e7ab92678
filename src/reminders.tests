import ./docket { Strike }
import ./helpers { day, with_holidays }
import ./office { Policy }
import ./request { Terms }

// Each request is due on 2027-03-29.
fn office_with(ids: [Name]) -> Office {
  var office = Office()
  terms = Terms { statutory_days: 20, extension_days: 10 }
  office.set_policy(Policy { terms, calendar: with_holidays([]) })
  for id in ids { office.enter(id, :receive(day("2027-03-01"))) }
  office
}

// Takes a batch of two at most, with three days' notice, and returns its ids.
fn Progress.next_ids(edit self, office: Office, today: Str) -> Text {
  batch = next_batch(office, self, day(today), 3, 2)
  self = batch.progress
  batch.reminders.map(reminder => "{reminder.id}").join(" ")
}

test "changes in the middle of a sweep neither lose a reminder nor repeat one" {
  var office = office_with(["a", "b", "c", "d", "e"]), progress = Progress()
  expect progress.next_ids(office, "2027-03-24") == "a b"

  office.enter("b", :close(day("2027-03-24")))
  office.enter("c", :consult("acme", day("2027-03-24")))
  office.enter("ahead", :receive(day("2027-02-01")))
  office.enter("behind", :receive(day("2027-03-01")))
  expect progress.next_ids(office, "2027-03-24") == "d e"
  expect progress.next_ids(office, "2027-03-24") == ""
  expect progress.next_ids(office, "2027-03-24") == "ahead behind"
  expect progress.next_ids(office, "2027-03-24") == ""
  expect progress.next_ids(office, "2027-03-24") == ""
}

test "a sweep starts again if the date changes in the middle, in either direction" {
  office = office_with(["a", "b", "c"])
  var progress = Progress()
  expect progress.next_ids(office, "2027-03-25") == "a b"
  expect progress.next_ids(office, each("2027-03-24", "2027-03-26")) == "a b"
}

test "a request that's extended in the middle of a sweep, and is still near, is reminded of again" {
  var office = office_with(["a", "b", "c"]), progress = Progress()
  expect progress.next_ids(office, "2027-04-09") == "a b"

  office.enter("a", :consult("acme", day("2027-03-29")))
  office.enter("c", :consult("acme", day("2027-03-29")))
  expect progress.next_ids(office, "2027-04-09") == "a c"
}

test "a request that's corrected in the middle of a sweep is reminded of once more, by the next" {
  var office = office_with(["a", "b", "c", "d", "e"]), progress = Progress()
  for id in ["a", "e"] { office.enter(Name(id), :consult("acme", day("2027-03-02"))) }
  office.enter("b", :close(day("2027-03-02")))
  expect progress.next_ids(office, "2027-04-09") == "c d"

  // Each of these lands behind or ahead of the place that the sweep has reached.
  slip = Strike { day: day("2027-04-09"), reason: "slip" }
  for id in ["a", "b", "e"] { office.strike(Name(id), 2, slip) }
  expect progress.next_ids(office, "2027-04-09") == ""
  expect progress.next_ids(office, "2027-04-09") == "a b"
  expect progress.next_ids(office, "2027-04-09") == "e"
  expect progress.next_ids(office, "2027-04-09") == ""
}
