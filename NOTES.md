# Notes

## Open questions
- **Does a consultation that opens after the statutory deadline still earn the extension?** SPEC.md
  sets no condition, so it does. The extension counts from the statutory deadline, so opening late
  gains no days, but it can make an overdue request not overdue.
- **What should a change to the holiday list do to requests that are already there?** Open requests
  are counted again by the new list, but never to before their original statutory deadline. A
  closed request isn't counted again, and keeps the deadline that it had when it was closed. But
  SPEC.md puts every deadline on a working day, so while that very day is listed as a holiday, the
  deadline is the next working day. That can make a late answer count as on time.
- **Who may connect, and who is reminded?** SPEC.md names no accounts and gives no request an owner.
  So anyone who can reach the port may do anything, and whoever asks is reminded of every request.

## Rules that must always hold
1. A request is extended at most once, however many consultations overlap or follow one another.
2. A request's deadline is never earlier than its original statutory deadline.
3. Every deadline falls on a working day.
4. After a crash or a restart, every request has the deadline that it had before, and nothing that
   was confirmed is lost.
5. No open request drops out of the queue, or nears its deadline without a reminder to those who
   are watching.
6. A request isn't closed while a submitter is still being consulted.

## Other rules
- A request keeps the statutory and extension periods that were configured when it was entered.
- An id or a submitter that reads as a date is refused, since it means that a word was left out.
- A submitter has one open consultation on a request at a time, and can be consulted again later.
- A consultation can't open before its request was received, or be concluded before it opened.
- A request can't be closed on a day before it was received or a consultation was concluded. Once
  it's closed it can't be changed, and its id can't be used again.
- Consultations overlap if they share a day. One that's open overlaps all that open after it.
- Requests with the same deadline are queued in the order that they were entered.
- Reminders come on weekends and holidays too. A second WATCH sends the day's reminders again.
- A request that's extended while the day's reminders are being sent can get a second one, with its
  new deadline. One that's extended after they've been sent gets its next on the next day.
