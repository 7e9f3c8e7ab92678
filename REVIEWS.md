# Reviews

## 2027-01-07, of ee70545

**No bug found.**

### What was tried
All of it was on the built server.
- 90,000 random commands, with resends, kills, shutdowns and changes of settings. The replies,
  histories, queue and reminders agreed with a new model written from the tickets and README.md.
- Upgrades from random data that four earlier builds wrote, then corrections on that data.
- Odd text, the years 0000 and 9999, lines at the limit, a line cut short, an HTTP request, bad
  configs, far time zones, and a silent watcher through a real midnight.
- Twenty caseworkers concluding at once, and 30 kills around a `CONCLUDEALL` of 1,000.
- The longest history read by 50 callers at once, and 200,000 requests, which restart in 0.4 s.
- A second server on the same data, data reached through a link, and files damaged or cut short. A
  crash's log that's cut short loads up to the cut, with a warning. Other damage is refused, or
  loses nothing.
- A data folder swapped for a copy while in use. One more change was confirmed, and went to the
  folder that had been moved away. Then the server logged the swap and refused changes.

### For the owner to decide
README.md or NOTES.md names each of these, but each could hurt a user. They use office.json, on
2027-01-07, and the worst is first.

1. **Should a new holiday make a late answer look on time?** `RECEIVE n 2026-12-04` is due on
   2027-01-06, so `CLOSE n 2027-01-07` is late. List 2027-01-06 as a holiday, and its deadline is
   2027-01-07. Only `EXPLAIN` still has the old one.
2. **Should a new holiday make a late consultation count?** With the same receipt,
   `CONSULT l x 2027-01-07` is late. After the same change, `EXPLAIN` has `moved 2027-01-07`, a
   consultation that opened on that day, and still `not extended: consulted late`.
3. **Should a holiday list that's too short bring a warning?** With `statutory_days` 250,
   `RECEIVE far` is due on 2028-01-03, a bank holiday past the list's end. And dropping December
   2026's holidays moves a request that was received on 2026-11-23, and extended, from 2027-01-07 to
   2027-01-05.
4. **Should more kinds of mistyped date be refused?** After `RECEIVE m 2026-12-07`, each of
   `CONSULT m 9-Dec-2026`, `CONSULT m 20261209` and `CONSULT m 09/12` opens a consultation with that
   "submitter", dated today, and the request is extended. `RECEIVE 07/01/2027` enters that id.
5. **Should a second `CONCLUDEALL` on one day work?** `CONCLUDEALL t`, `CONSULT t b` and
   `CONCLUDEALL t` ends in `ERR already_concluded`, where its ticket has `OK`. This is the open
   question in NOTES.md.
6. **Should an entry say who made it?** Anyone who can connect can close or strike any request, and
   the history doesn't show who did.
7. **Should room be kept for work on the requests that are there?** With `STET_MEMORY=24M`, after
   about 41,000 requests even `CONSULT` and `CLOSE` get `ERR unavailable`.
8. **Should a wrong `CLOSE` always be correctable?** With 1,000 struck entries, striking it gets
   `ERR too_many_strikes`, so the request stays closed and unreminded for good. Taking back one
   `CONCLUDEALL` of 1,000 uses them all.
9. **Does a resend across an upgrade matter?** On the first build, send `CONSULT a x 2026-12-09`,
   `CONCLUDE a x 2026-12-18` and `CONSULT a x 2026-12-18`. On this one, that `CONCLUDE` is accepted
   again, and ends the second consultation.

## 2027-01-07, second review, of aee0fa7

**No bug found.**

### What was tried
All of it was on the built server, where the review above didn't look.
- Real writes refused off and on, 30 times, by a limit on file size, under twelve caseworkers and
  three watchers. All 137,000 changes acted once, every watcher had every reminder, and a kill lost
  nothing.
- Memory filled at six limits from 16 to 64 MB, with three sizes of request. Each restarted at the
  same limit with the same queue, after a kill or a shutdown, and with new holidays.
- Going back to two earlier builds, after a kill and after a shutdown. Each refused the data, and
  this build still read it afterward.
- Forty copies of the data folder, taken under load. Each had what was confirmed before it began.
- Fifty watchers who stop reading a backlog of 200,000, and a shutdown while they're stuck. Also 400
  callers who ask for the longest history with 32 MB of memory. Most of those were cut off, and the
  server went on.
- Thirty real silent minutes, a million questions on one connection, a client that closes its
  sending side early, SIGINT and SIGHUP, and 100,000 changes with no room for another connection.
- Today's date in 598 time zones, an explanation of 22,000 lines, and a start with 50,000 open
  requests and periods of 1,000 days, which took 3 s.
- Lines that resemble HTTP. As a connection's first line, `CONSULT a HTTP/1.1` closes it with no
  reply, which is the server library's guard against browsers.

### For the owner to decide
These add to the nine above. They use office.json, on 2027-01-07, and the worst is first.

10. **Should a request that was entered under a wrong config be easier to put right?** List
    2026-12-24 as a holiday by mistake, and `RECEIVE h 2026-11-30` is due on 2026-12-31. Mend the
    list, and it still is, a day after the legal deadline. So `CONSULT h x 2026-12-31` counts as in
    time, and gives 2027-01-15. `REDATE` to the true date gets `ERR same_date`, so it takes one to a
    false date and another back. A wrong `statutory_days` outlasts `REDATE` too, so every entry has
    to be struck and entered again. Only each request's `EXPLAIN` shows which are affected.
11. **Should the server refuse to start when its data doesn't fit in memory?** On b92ae5d, the last
    build without histories, enter 100,000 requests with a `RECEIVE`, `CONSULT`, `CONCLUDE` and
    `CLOSE` each. That build serves them with `STET_MEMORY=64M`. This one, with the same limit,
    prints `listening on` and then answers nobody: `DEADLINE` had no reply in 70 s. It does the same
    on its own data. The log gives the cause, and with 128M it answers again. It's how the server
    library holds off callers, but README.md warns only of refused changes. The upgrade also took
    each request from about 300 bytes to 730, where README.md has 450 to 750.
12. **Should a blank line close the connection?** A watcher who presses Enter gets
    `ERR unknown_command`, and no more reminders. In a batch of `RECEIVE a`, a blank line and
    `RECEIVE b`, the last isn't entered.
13. **Should a new data folder have to be asked for?** Without `DATA_THERE=1`, a mistyped `--data`
    starts an empty office, where `QUEUE` gives `OK 0`. The only warning is in the log.
14. **Should ids that differ only in case be two requests?** After `RECEIVE foi-17 2026-12-07`,
    `RECEIVE FOI-17` is accepted, and gives 2027-02-04 for what was due on 2027-01-07.
