# Reviews

## 2027-01-07, of ee70545

**No bug found.**

### What was tried
All of it was on the built server.
- 90,000 random commands, with resends, kills, shutdowns and changes of settings. The replies,
  histories, queue and reminders agreed with a new model written from the tickets and README.md.
- Upgrades from random data that four earlier builds wrote, then corrections on that data.
- Odd text, the years 0000 and 9999, lines at the limit, a line cut short, an HTTP request, bad
  configs, far time zones, and a silent watcher through a real midnight.
- Twenty caseworkers concluding at once, and 30 kills around a `CONCLUDEALL` of 1,000.
- The longest history read by 50 callers at once, and 200,000 requests, which restart in 0.4 s.
- A second server on the same data, data reached through a link, and files damaged or cut short. A
  crash's log that's cut short loads up to the cut, with a warning. Other damage is refused, or
  loses nothing.
- A data folder swapped for a copy while in use. One more change was confirmed, and went to the
  folder that had been moved away. Then the server logged the swap and refused changes.

### For the owner to decide
README.md or NOTES.md names each of these, but each could hurt a user. They use office.json, on
2027-01-07, and the worst is first.

1. **Should a new holiday make a late answer look on time?** `RECEIVE n 2026-12-04` is due on
   2027-01-06, so `CLOSE n 2027-01-07` is late. List 2027-01-06 as a holiday, and its deadline is
   2027-01-07. Only `EXPLAIN` still has the old one.
2. **Should a new holiday make a late consultation count?** With the same receipt,
   `CONSULT l x 2027-01-07` is late. After the same change, `EXPLAIN` has `moved 2027-01-07`, a
   consultation that opened on that day, and still `not extended: consulted late`.
3. **Should a holiday list that's too short bring a warning?** With `statutory_days` 250,
   `RECEIVE far` is due on 2028-01-03, a bank holiday past the list's end. And dropping December
   2026's holidays moves a request that was received on 2026-11-23, and extended, from 2027-01-07 to
   2027-01-05.
4. **Should more kinds of mistyped date be refused?** After `RECEIVE m 2026-12-07`, each of
   `CONSULT m 9-Dec-2026`, `CONSULT m 20261209` and `CONSULT m 09/12` opens a consultation with that
   "submitter", dated today, and the request is extended. `RECEIVE 07/01/2027` enters that id.
5. **Should a second `CONCLUDEALL` on one day work?** `CONCLUDEALL t`, `CONSULT t b` and
   `CONCLUDEALL t` ends in `ERR already_concluded`, where its ticket has `OK`. This is the open
   question in NOTES.md.
6. **Should an entry say who made it?** Anyone who can connect can close or strike any request, and
   the history doesn't show who did.
7. **Should room be kept for work on the requests that are there?** With `STET_MEMORY=24M`, after
   about 41,000 requests even `CONSULT` and `CLOSE` get `ERR unavailable`.
8. **Should a wrong `CLOSE` always be correctable?** With 1,000 struck entries, striking it gets
   `ERR too_many_strikes`, so the request stays closed and unreminded for good. Taking back one
   `CONCLUDEALL` of 1,000 uses them all.
9. **Does a resend across an upgrade matter?** On the first build, send `CONSULT a x 2026-12-09`,
   `CONCLUDE a x 2026-12-18` and `CONSULT a x 2026-12-18`. On this one, that `CONCLUDE` is accepted
   again, and ends the second consultation.
