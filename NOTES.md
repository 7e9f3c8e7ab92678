# Notes

## Rules that must always hold
Rules 1 to 7 are about a request's standing entries, which are those that aren't struck. A
*correction* is a STRIKE or a REDATE.
1. A request is extended only for a consultation that opened in time, and then exactly once, however
   many overlap or follow one another. Only a correction can take an extension back.
2. Only REDATE judges a consultation again. After one that's accepted, to any date, the original
   deadline and each consultation's being in time or late follow from that date, the request's own
   periods and the current holidays.
3. A request's deadline is never earlier than the original statutory deadline that its standing
   RECEIVE gives.
4. Every deadline falls on a working day.
5. After a crash, a restart or an upgrade with the same holidays, every request has the deadline and
   the extension that it had before. Nothing that was confirmed is lost.
6. No open request drops out of the queue, or nears its deadline without a reminder to everyone who
   is watching. One that a correction reopens or moves is reminded of again.
7. A request isn't closed while a submitter is still being consulted.
8. A change of any kind that was accepted is refused if it's sent again with its date, whatever came
   between. That leaves out the CONSULTs and CONCLUDEs of a request that the first build saved,
   whose history may be out of order.
9. A history only grows. No entry is ever lost, renumbered or reworded, and a struck one stays
   struck, with its date and reason, through any crash.
10. CONCLUDEALL ends all of a request's open consultations or none of them, through any crash. It
    moves no deadline, and changes no other request and no consultation that was already concluded.
11. Blank lines, wherever they come, change no reply, no reminder and no request.
12. An open request's explanation names every year that it spans in which no holiday is listed, and
    no other.

## Other rules
These are the rules that neither SPEC.md nor README.md gives.

**Lines**
- A line that isn't UTF-8 is an `unknown_command`. A connection whose first line looks like HTTP is
  closed with no reply.
- A blank line isn't silence, so it starts a connection's 30 minutes again.
- An id or a submitter that's a valid YYYY-MM-DD is refused, since it means that a word was left
  out. Other words that look like dates are allowed as ids, and as the submitter in a CONCLUDE.
- An entry's number is written in digits alone, and may begin with zeros. Any other word there is
  `no_such_entry`.
- A command with no date counts as dated today, so it can repeat a struck entry or a CONCLUDEALL.

**Requests and consultations**
- A consultation can't open before its request was received, or while that submitter has one open on
  it, and can't be concluded before it opened. Only standing ones count toward the limit of 1,000.
- Consultations overlap if they share a day. One that's open overlaps all that open after it.
- A CONCLUDEALL uses up its date for that id for good, even if its entries are struck or the id is
  received afresh. A CONCLUDE uses up no date.
- A request can't be closed on a day before it was received or a consultation was concluded. While
  its CLOSE stands it can't be changed, and its id can't be used again.
- Moving a closed request's deadline off a new holiday can make a late answer count as on time.
- Requests with the same deadline are queued in the order that their ids were first entered.

**Struck entries**
- An id that's received afresh gets the current periods, and is reminded of as a new request is. The
  limit of 1,000 struck entries and EXPLAIN's `corrections` still count its whole history.
- REDATE may go back to a date that was struck.
- REENTER is refused just as the command would be today, which includes `future_date`, and
  `bad_name` for a submitter like a date. That doesn't use up the entry's one turn. It still works
  at the limit of struck entries, since it strikes nothing.
- REDATE and REENTER judge the first build's consultations like any others, so a late one then loses
  the extension that it had. That's enough for a REDATE to the request's own date to be accepted.

**Reminders**
- Reminders come on weekends and holidays too. A second WATCH sends the day's reminders again.
- A request that's extended while the day's reminders are being sent can get a second one, with its
  new deadline. One that's extended after they've been sent gets its next on the next day.
- A correction that neither reopens a request nor moves its deadline brings no second reminder.
  Several that come between two checks for reminders bring one, of the request as it then stands.
