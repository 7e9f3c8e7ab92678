# Notes

## Open questions
- **Should a mistaken entry be correctable?** SPEC.md has no such command, so none is. A wrong date
  of receipt stays, and a `CONSULT` on the wrong request extends it for good, if it's in time. A
  `CONCLUDE` with too late a date also stops that submitter being consulted on or before it.

## Rules that must always hold
1. A request is extended only for a consultation that opened in time, and then exactly once, however
   many overlap or follow one another. One that an earlier build extended keeps its extension.
2. A request's deadline is never earlier than its original statutory deadline.
3. Every deadline falls on a working day.
4. After a crash or a restart with the same holidays, every request has the deadline that it had
   before. Nothing that was confirmed is lost.
5. No open request drops out of the queue, or nears its deadline without a reminder to those who
   are watching.
6. A request isn't closed while a submitter is still being consulted.
7. Installing a new build moves no saved request's deadline.
8. A change that was accepted is refused if it's sent again with its date, whatever came between.
   That leaves out requests from before the rule, whose history may be out of order.

## Other rules
- A request keeps the statutory and extension periods that were configured when it was entered.
- When the holidays change, an open request is counted again, but a closed one isn't. Moving a
  closed deadline off a new holiday can make a late answer count as on time.
- Every watcher is reminded of every request.
- If the periods or holidays have changed and can't be saved, as on a full disk, the server doesn't
  start.
- An id or a submitter that's a valid YYYY-MM-DD is refused, since it means that a word was left
  out. Other words that look like dates are allowed as ids, and as the submitter in a CONCLUDE.
- A submitter can be consulted again on a request only once their open consultation is concluded.
- A blank line is an `unknown_command`, and so is a line that isn't UTF-8.
- A consultation can't open before its request was received, or be concluded before it opened.
- A request can't be closed on a day before it was received or a consultation was concluded. Once
  it's closed it can't be changed, and its id can't be used again.
- Consultations overlap if they share a day. One that's open overlaps all that open after it.
- Requests with the same deadline are queued in the order that they were entered.
- Reminders come on weekends and holidays too. A second WATCH sends the day's reminders again.
- A request that's extended while the day's reminders are being sent can get a second one, with its
  new deadline. One that's extended after they've been sent gets its next on the next day.
