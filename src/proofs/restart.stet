// Shows that a restart rebuilds the same office. The engine restores a snapshot's rows into a new
// Office, and then runs the commands that were logged since.
import bytes
import ../calendar { Day }
import ../commands { Command, subject }
import ../office { Office, Place, SavedRow, ids_are_distinct }
import ../request { Name }

// They agree on all that's saved.
spec fn is_same(a: Office, b: Office) -> Bool {
  identical(a.policy, b.policy) and a.dockets == b.dockets and a.stamps == b.stamps
}

pub proof fn a_row_reads_back(row: SavedRow) {
  claim bytes.is_copy(bytes.try_decode<SavedRow>(bytes.encode(row)), row)
}

pub proof fn a_command_reads_back(command: Command) {
  claim bytes.is_copy(bytes.try_decode<Command>(bytes.encode(command)), command)
}

pub fn through_snapshot(saved: Office) -> Office {
  claim is_same(result, saved)

  var restored = Office()
  spec var rows = 0
  saved.each_row(row => {
    // The first row is the policy.
    invariant rows == 0 or identical(restored.policy, saved.policy)

    // The others are the dockets, in order.
    invariant restored.dockets == saved.dockets[..max(rows - 1, 0)]
    invariant restored.stamps == saved.stamps[..max(rows - 1, 0)]

    // So `restore` doesn't panic over an id that it has had already.
    prove if row is :docket(next, _) { restored.find_docket(next.id) is none }
    restored.restore(row)
    spec rows += 1
  })

  restored
}

// So what isn't saved makes no difference to a deadline, to the queue or to the reminders.
pub proof fn the_same_deadlines(a: Office, b: Office, id: Name, place: Place) {
  require is_same(a, b)
  claim a.find_docket(id) == b.find_docket(id)
  claim if a.due_day(id) returns day { b.due_day(id) == day }
  claim a.has_place(place) == b.has_place(place)
  claim a.next_stamp == b.next_stamp
}

// Nor to what a command does, so two offices that are the same stay so through a whole log.
pub fn replays_alike(take a: Office, take b: Office, command: Command) -> ProofOnly<Bool> {
  proved require is_same(a, b)
  claim result

  spec a_was = a
  spec b_was = b
  first: Day? = commands.run(edit a, command) catch _ { none }
  second: Day? = commands.run(edit b, command) catch _ { none }
  prove identical(a.policy, b.policy)
  prove if subject(command) is some(id) { a.find_docket(id) == b.find_docket(id) }
  prove a.dockets == b.dockets by {
    if subject(command) is some(id) { the_same_dockets(a_was, b_was, a, b, id) }
  }

  proof_only(first == second and is_same(a, b))
}

// A command adds one docket at most, so the one that it names is at the same place in both.
proof fn the_same_dockets(a_was: Office, b_was: Office, a: Office, b: Office, id: Name) {
  require is_same(a_was, b_was), a.changes_only(a_was, id), b.changes_only(b_was, id)
  require a.find_docket(id) == b.find_docket(id)
  claim a.dockets == b.dockets

  ids_are_distinct(a)
  ids_are_distinct(b)
  size = a_was.dockets.size
  prove a.dockets.size <= size + 1
  prove b.dockets.size <= size + 1
  prove if b.dockets.size > size { b.dockets[size].id == id and a.dockets.size > size }
}
