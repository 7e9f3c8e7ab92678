# Notes

## Open questions
- Should a server that's too full for changes start if its periods or holidays have changed too? It
  can't save them, so it doesn't, as on a full disk. Starting would mean giving deadlines by the old
  list. More memory, or the old config, gets it going.

## Rules that must always hold
Rules 1 to 6 are about a request's standing entries, which are those that aren't struck.
1. A request is extended only for a consultation that opened in time, and then exactly once, however
   many overlap or follow one another. One that an earlier build extended keeps its extension. Only
   STRIKE and REDATE can take an extension back, and only REDATE judges a consultation again.
2. A request's deadline is never earlier than the original statutory deadline that its standing
   RECEIVE gives.
3. Every deadline falls on a working day.
4. After a crash or a restart with the same holidays, every request has the deadline that it had
   before. Nothing that was confirmed is lost.
5. No open request drops out of the queue, or nears its deadline without a reminder to those who
   are watching. One that a correction reopens or moves is reminded of again.
6. A request isn't closed while a submitter is still being consulted.
7. Installing a new build moves no saved request's deadline.
8. A change that was accepted is refused if it's sent again with its date, whatever came between.
   That includes CONCLUDEALL, STRIKE, REDATE and REENTER. It leaves out the CONSULTs and CONCLUDEs
   of requests from before the rule, whose history may be out of order.
9. A history only grows. No entry is ever lost, renumbered or reworded, and a struck one stays
   struck, with its date and reason, through any crash.
10. CONCLUDEALL ends all of a request's open consultations or none of them, through any crash.
11. CONCLUDEALL moves no deadline, and changes no other request and no consultation that was already
    concluded.
12. After an accepted REDATE, to any date, the original deadline and each consultation's being in
    time or late follow from that date, the request's own periods and the current holidays.
13. Blank lines, wherever they come, change no reply, no reminder and no request.
14. An open request's explanation names every year that it spans in which no holiday is listed, and
    no other.

## Other rules
- A request keeps the statutory and extension periods that were configured when it was entered.
  REDATE keeps them too, but an id that's received afresh gets the current ones.
- When the holidays change, an open request is counted again, but a closed one isn't. Moving a
  closed deadline off a new holiday can make a late answer count as on time.
- Every watcher is reminded of every request.
- If the periods or holidays have changed and can't be saved, as on a full disk or when memory is
  too full for changes, the server doesn't start.
- An id or a submitter that's a valid YYYY-MM-DD is refused, since it means that a word was left
  out. Other words that look like dates are allowed as ids, and as the submitter in a CONCLUDE.
- A submitter can be consulted again on a request only once their open consultation is concluded.
- A line that isn't UTF-8 is an `unknown_command`.
- A blank line isn't silence, so it starts a connection's 30 minutes again.
- A consultation can't open before its request was received, or be concluded before it opened.
- A request can't be closed on a day before it was received or a consultation was concluded. While
  its CLOSE stands it can't be changed, and its id can't be used again.
- Consultations overlap if they share a day. One that's open overlaps all that open after it.
- Requests with the same deadline are queued in the order that their ids were first entered.
- Reminders come on weekends and holidays too. A second WATCH sends the day's reminders again.
- A request that's extended while the day's reminders are being sent can get a second one, with its
  new deadline. One that's extended after they've been sent gets its next on the next day.
- An entry's number is written in digits alone. Any other word there is `no_such_entry`.
- A command with no date repeats a struck entry that's dated today, and so gets `ERR struck`.
- REDATE may go back to a date that was struck.
- A REENTER that's refused doesn't use up the entry's one turn. It's refused just as the command
  would be today, which includes `future_date`, and `bad_name` for a submitter like a date.
- REDATE and REENTER judge an earlier build's consultation like any other, so a late one then loses
  the extension that it had. That's enough for a REDATE to the request's own date to be accepted.
- The limit of 1,000 struck entries and EXPLAIN's `corrections` count an id's whole history, even if
  it was received afresh. At that limit REENTER still works, since it strikes nothing.
- The limit of 1,000 consultations counts only standing ones.
- A correction that neither reopens a request nor moves its deadline brings no second reminder.
  Several that come between two checks for reminders bring one, of the request as it then stands.
- An id that's received afresh is reminded of as a new request is.
- A CONCLUDEALL uses up its date for that id for good, even if its entries are struck or the id is
  received afresh. One with no date counts as dated today. A CONCLUDE uses up no date.
