# Submitter Consultation Clocks

This is a TCP server that keeps the legal deadlines of a public records office's information
requests. The office has a fixed number of working days to answer each one. If it has to consult an
outside *submitter* about their papers, the law extends that deadline once, however many
consultations there are.

Caseworkers tell the server when a request arrives, and when its consultations open and end. The
server counts the working days, applies the extension, explains each deadline and sends reminders.
Mistakes can be corrected, and each correction stays on record. Each change is on disk before it's
confirmed.

## A first run

Build the server and start it, from the top of this project. The sample config, office.json, allows
20 working days and an extension of 10.

    stet build
    tmp/main --listen 127.0.0.1:7000 --config office.json --data data

Once it prints `listening on 127.0.0.1:7000`, paste this into bash in another terminal. It connects,
enters a request, consults two submitters on it, and asks how the deadline was reached.

    exec 3<>/dev/tcp/127.0.0.1/7000
    echo 'RECEIVE foi-17 2026-12-07' >&3
    echo 'CONSULT foi-17 acme 2026-12-09' >&3
    echo 'CONSULT foi-17 birch 2026-12-14' >&3
    echo 'CONCLUDE foi-17 acme 2026-12-18' >&3
    echo 'EXPLAIN foi-17' >&3
    head -n 15 <&3

Each of the first four replies is the request's deadline. The first consultation extends it from
2027-01-07 to 2027-01-21, and the second adds nothing. The rest is the explanation.

    OK 2027-01-07
    OK 2027-01-21
    OK 2027-01-21
    OK 2027-01-21
    OK 10
    received 2026-12-07
    original 2027-01-07 after 20 working days
    consultation acme 2026-12-09 2026-12-18
    consultation birch 2026-12-14 open
    period 2026-12-09 open
    extended once by 10 working days
    holiday 2026-12-25
    holiday 2026-12-28
    holiday 2027-01-01
    deadline 2027-01-21

To type commands one at a time, connect with any plain TCP client, such as `nc 127.0.0.1 7000`.
Ctrl-C stops the server. The request stays in the folder named data, so delete that folder before
you run the example again. Read "Running it for an office" before you enter real requests.

## The protocol

A command is one line of words. A date is YYYY-MM-DD, and one in brackets defaults to today and
can't be later. An id or a submitter is 1 to 64 printable ASCII characters, and case matters. A
client may send many lines at once, but has to stay connected and read the replies, or the later
lines may not be run. A line that's empty, or has only spaces and tabs, is skipped with no reply.

| Command | What it does | Reply |
|-|-|-|
| `RECEIVE id [date]` | Enters a request. | `OK deadline` |
| `CONSULT id submitter [date]` | Opens a consultation. A request can have 1,000. | `OK deadline` |
| `CONCLUDE id submitter [date]` | Ends that consultation. | `OK deadline` |
| `CONCLUDEALL id [date]` | Ends every open consultation on that request, or none. | `OK deadline` |
| `CLOSE id [date]` | Closes a request that was answered or withdrawn. | `OK deadline` |
| `DEADLINE id` | Gives its deadline. | `OK deadline` |
| `EXPLAIN id` | Shows how that was reached. | `OK n`, then n lines |
| `QUEUE [deadline id]` | Lists 100 open requests, most urgent first, as in `2027-01-21 foi-17`. For the next page, add the last line. | `OK n`, then n lines |
| `WATCH` | Asks for reminders on this connection. | `OK` |
| `HISTORY id` | Lists a request's entries. | `OK n`, then n lines |
| `STRIKE id n reason` | Takes back entry n. | `OK deadline`, or `OK` for a `RECEIVE` |
| `REDATE id n date reason` | Strikes entry n, a `RECEIVE`, and adds one with that date. | `OK deadline` |
| `REENTER id n` | Runs struck entry n as a new command. | `OK deadline` |

NOTES.md has the finer rules that this section leaves out.

### Consultations and the extension

A consultation earns the extension only if it opened on or before the statutory deadline, as that
stands when the `CONSULT` is entered. The date on the command counts, so history can be entered
afterwards. A later change to the holidays neither grants the extension nor takes it back. A late
consultation is still recorded, and has to be concluded before `CLOSE`.

A `CONSULT` has to be dated after every conclusion of that submitter on that request, or it gets
`ERR date_too_early`. So one submitter's history has to be entered in order, and they can't be
consulted again on the day of a conclusion. Different submitters can be entered in any order.

`CONSULT` takes a submitter that's just three runs of digits, with a `/`, `-` or `.` between each
two, for a mistyped date. So `CONSULT foi-17 07/01/2027` gets `ERR bad_name`.

`CONCLUDEALL` enters an ordinary `CONCLUDE` for each open consultation, late ones included, in the
order that `EXPLAIN` lists them. Each can be struck, and entered again, by itself. If any would be
refused, it ends none, and gives the first one's refusal. If none is open, it gives
`ERR not_consulting`. The request stays open, and can be consulted on again.

A second `CONCLUDEALL` with the same id and date may only be a resend, and would end consultations
that the first never saw. So if it would otherwise be accepted, it gets `ERR already_concluded`. If
it's meant, send a `CONCLUDE` for each.

### Explanations

A `period` is a run of overlapping consultations, merged. An explanation can also have these lines,
which the example above doesn't show:

- `not extended: consulted late` takes the place of `extended once by …` if all of the request's
  consultations were late.
- `recounted` is where the statutory period ends by the new list, if the holidays have changed since
  the request was entered. `moved` is the statutory deadline, if that's no longer the original.
- `no holidays listed in YYYY` follows any `holiday` lines of an open request. It comes for each
  year, from that of receipt to that of the deadline, in which the holiday list has no date.
- `closed` is the day that the request was closed. `due_when_closed` is the deadline that it had
  then, if that has since been moved off a holiday.
- `corrections` is the number of struck entries, if there are any.

### Reminders

After `WATCH`, the connection gets one line a day for each open request that's near its deadline or
past it, starting with today's. They come between replies, and within a minute of midnight or of the
request being entered. If `STRIKE` or `REDATE` reopens a request or moves its deadline, and leaves
it near or overdue, its reminder comes within a minute too, even as a second one that day. A line
looks like `REMINDER 2027-01-21 foi-17 due in 3 working days`, or ends in `due today` or `overdue`.

### Histories and corrections

Each accepted `RECEIVE`, `CONSULT`, `CONCLUDE` or `CLOSE` is an *entry*, numbered from 1. After the
first run above, `HISTORY foi-17` gives:

    OK 4
    1 RECEIVE 2026-12-07
    2 CONSULT acme 2026-12-09
    3 CONSULT birch 2026-12-14
    4 CONCLUDE acme 2026-12-18

An entry *stands* until it's struck, and every other rule goes by the standing ones. To take back
birch's consultation, send `STRIKE foi-17 3 meant for foi-18`. Its line stays in the history, and
then ends with the word `struck`, the date on which you struck it, and your reason. A reason is the
rest of the command's words, up to 200 printable ASCII characters. A history can have 1,000 struck
entries.

- A `CLOSE` has to be struck before anything else, a submitter's later entries before their earlier
  ones, and the `RECEIVE` last.
- Striking a `CLOSE` reopens the request, counted by the current holidays. Striking a `CONCLUDE`
  reopens the consultation. Striking a `CONSULT` removes the extension, unless a standing one earned
  it too.
- Striking the `RECEIVE` removes the request. Its id keeps its history and its place among ties in
  the queue, can still mark a page, and can be received afresh.
- `REDATE` needs an open request, and a date that isn't after any standing `CONSULT`'s. It counts
  the original deadline afresh, by the request's own periods and the current holidays, and judges
  each consultation again as in time or late. The date can be the request's own, but if that would
  change neither the original deadline nor how any consultation is judged, it gets `ERR same_date`.
- A command that repeats a struck entry, date included, may only be a resend. So if it would
  otherwise be accepted, it gets `ERR struck`. If it's meant, use `REENTER`, which works once for
  each entry.

### Errors

A refused command changes nothing, and gets `ERR` and one of the words that src/refusal.stet
explains. The server closes the connection after `unknown_command`, after 30 silent minutes unless
it's watching, and after these:

- `line_too_long` means that the line was over 1,024 bytes.
- `busy` means that there's no room for another connection.
- `unavailable` means that nothing was done, as when the disk is full. If the disk is failing, a
  watcher can get this in place of reminders, and has to connect and `WATCH` again.
- `outcome_unknown` means that the change may have been saved. After this or no reply, send it
  again, with its date. If it was saved, that's refused, whatever anyone has done since.

## Running it for an office

There's no sign-in and no TLS, so listen only where everyone who can connect is a caseworker. A
missing data folder is created empty, so after the first start set `DATA_THERE=1`, and a mistyped
`--data` is then refused.

### The config

The file that `--config` names is read at each start. If its periods or holidays have changed and
can't be saved, as on a full disk or when memory is too full for changes, the server doesn't start.

| Field | Meaning |
|-|-|
| `statutory_days` | The working days allowed for an answer, counted from the day after receipt. |
| `extension_days` | The working days that consulting adds to the statutory deadline. |
| `reminder_days` | How many working days ahead reminders begin. It's 3 if left out. |
| `time_zone` | The zone that decides what day it is, such as `Europe/London`. |
| `holidays` | Up to 10,000 dates that aren't working days, besides Saturdays and Sundays. |

Each number is from 1 to 1,000. A request keeps the statutory and extension periods that were
configured when it was entered. A changed holiday list applies to the open requests, so keep a past
holiday on it for as long as they count across it. A closed request's deadline moves only if that
day itself is listed.

Keep the holiday list ahead of the deadlines, including any extension. Past its end, every weekday
counts as a working day. At each start, the log has `no holidays listed in YYYY` for each year with
no date on the list that a request would span if it were received that day and extended. `EXPLAIN`
warns in the same words, and nothing is refused. A year that's only partly listed brings no warning.
The sample's list runs from Christmas 2026 to December 2027.

### After a wrong config

Mend the file and restart. A request still keeps its periods, its original deadline and how its
consultations were judged, so then put right each one that was entered or changed while the config
was wrong.

- After a wrong or missing holiday, `REDATE` it to its own date, as in
  `REDATE foi-17 1 2026-12-07 wrong holiday`. `ERR same_date` means that it's right already. If it's
  closed, `STRIKE` its `CLOSE` first, and `REENTER` that afterwards.
- After a wrong `statutory_days` or `extension_days`, `REDATE` doesn't help. `STRIKE` each standing
  entry, from the latest back, leaving the `RECEIVE` until last. Then `REENTER` the `RECEIVE`, and
  the others in their order.

### Memory

Every request stays in memory with its history, even once it's closed or struck. One with four
entries takes about 750 bytes. The limit is `STET_MEMORY` if that's set, as in `STET_MEMORY=128M`,
and otherwise the container's or the machine's memory. Near the limit, changes get
`ERR unavailable`, even `CLOSE`, until the server is restarted with more. If many caseworkers are
busy just as it fills, some may be cut off with no reply.

The server refuses to start if its data takes more than 15/16 of the limit, less half a megabyte,
which is about 93%. It exits with 1 and an error that names `STET_MEMORY`, and loses nothing. Under
that it starts and answers questions, but when it's close there's room for only a few connections,
and one that asks for a very long reply is cut off.

### Upgrades and earlier builds

Stop the server with SIGTERM before an upgrade, since a new build won't replay the log that an old
one's crash left. If it refuses, start the old build and stop that. Don't set `DATA_NEW_RULES=1`, as
the error offers, since that judges the old commands by the new rules and can take an extension
away. Copy the data folder if you may want to go back, since an earlier build can't read what this
one saves.

Requests that an earlier build saved differ in these ways:

- The first build extended a request for any consultation. Such a request stays extended, however
  late it was consulted, until it's corrected.
- The first build also let one submitter's consultations share a day, or be entered out of order. On
  such a request, a `CONSULT` or a `CONCLUDE` that's sent again may be accepted. That a resend is
  refused is proved there only of `CONCLUDEALL`, `STRIKE`, `REDATE` and `REENTER`.
- A request that was saved without a history is given one. It begins with the `RECEIVE`, then has
  each `CONSULT` followed by its `CONCLUDE`, and then the `CLOSE`. It's proved to have just that
  request's dates, and its order is only tested.
- A request with four entries took about 450 bytes in the builds without histories, so allow more
  memory when you upgrade from one.

## What's proved

`stet prove` shows that these hold for every input, and not only for those that a test tries.

**Deadlines**
- The *original* deadline is the statutory number of working days after receipt, as counted
  when the `RECEIVE` was entered. It doesn't change while that entry stands, and the deadline is
  never before it, whatever happens to the holiday list.
- An open request's *statutory* deadline is that count made by the current holidays, but is never
  before the original.
- A request becomes extended just when a consultation is entered that opened on or before its
  statutory deadline, or `REDATE` finds that one did. No other command or change of settings grants
  the extension, and only `STRIKE` and `REDATE` take it back.
- An open request's deadline is exactly one extension past its statutory deadline if it's extended,
  and otherwise is the statutory deadline. Once it's extended, a further consultation doesn't move
  it, and the end of one never does.
- A `CONSULT`, `CONCLUDE` or `CLOSE` that's dated after a request's deadline doesn't move that
  deadline, even through `REENTER`.
- Every deadline is a working day, and so not a Saturday, a Sunday or a listed holiday.
- Closing a request keeps the deadline that it has then. While that day is listed as a holiday, the
  deadline is the next working day. A closed request has no open consultation, and doesn't change
  unless it's reopened.
- The `period`s in `EXPLAIN` cover exactly the days of the consultations, and don't overlap.
  Consultations that overlap are in one period, and one that shares no day with an earlier one
  begins another.
- An open request's explanation has just the weekday holidays after receipt and up to its deadline.
- It names, in order, every year from that of receipt to that of the deadline in which no holiday is
  listed, and no other. A closed request's names none.
- The numbers of statutory and extension days, and the holidays, don't change while the server is
  listening.

**Histories and corrections**
- A history only grows. No command loses, renumbers or rewords an entry, and a struck one stays
  struck, with its date and reason.
- A request has just the dates of receipt, consulting, concluding and closing that its standing
  entries give.
- `STRIKE` undoes only the entry that it names, and leaves the other consultations judged as they
  were. `REDATE` keeps the request's consultations and its numbers of statutory and extension days,
  and judges each consultation as in time or late by the new original deadline.
- After a `REDATE` that's accepted, to any date, the original deadline and each consultation's being
  in time or late follow from that date, the request's own periods and the current holidays. It's
  refused as `same_date` only if they do already.

**Ending all consultations**
- An accepted `CONCLUDEALL` ends every open consultation on its date, and none before it opened. It
  adds one `CONCLUDE` entry for each, in the consultations' order. A refused one ends none.
- It moves no deadline, and changes no other request and no consultation that was already concluded.

**Commands and questions**
- Every request can be found by its id, and no two share one.
- No command that's dated after today is accepted.
- A well-formed command is accepted just when the rules under "The protocol" and in NOTES.md allow
  it, as long as the server can save it. It then does what it says to that request, leaves the
  others alone, and returns that request's deadline if it still has one. A refused one changes
  nothing.
- A change that was accepted is refused if it's sent again with its date, whatever commands came
  between. "Upgrades and earlier builds" has the one exception.
- `DEADLINE` and `EXPLAIN` find the named request and its deadline, `EXPLAIN` counts its struck
  entries, and `HISTORY` finds all of its entries.
- Once a reply or reminder is written to a connection, it's sent before that connection's next
  command or question runs. That each is written as soon as it's ready is only tested.
- The queue holds every open request under its deadline, and nothing else. A page has the next 100
  in order, or all that are left.

**Reminders**
- A reminder is of an open request that's near its deadline or past it, and has the right deadline
  and number of days.
- Each day's checks for a watcher's reminders find every such request, whatever commands come in
  the middle of a check.
- If such a request has just been entered or reopened, or had its deadline moved by `STRIKE` or
  `REDATE`, the next check finds it, even if it has had a reminder that day.

**Restarts**
- From the snapshot and the commands that it saved, the same build gets back the same histories,
  requests, deadlines and queue. Writing and reading the files is only tested.

**Where the proofs stop.** They take today's date and the settings as given, and don't say which
command a line's words become. They end at the dates and lists that a reply is made from, before
those are put into words. They don't rule out the server stopping on a failed check, such as those
below, and they rely on what Stet's libraries claim.

## What's checked at run time

The server stops if a count would run past the year 9999, or if a snapshot has an id twice. It
won't load a closed request that has an open consultation, or a deadline before its original.

Each `STRIKE` of a `CONSULT` or a `CONCLUDE` checks that it's undoing that submitter's latest step,
and stops the server if it isn't. That the order of striking always makes it so is only tested.

## What's only tested

`stet test` runs the tests, and `stet test --scripts` adds those on the built server.

- It's only tested that the server runs the proved commands and questions, and that the right
  snapshot and commands reach the disk and come back. The tests cut the power, fail the disk and
  kill the server during each kind of command, a shutdown and a start. They check that a crash
  leaves all of a `CONCLUDEALL`'s entries or none.
- Generated sessions compare the server's replies with a plain model, through changes of settings
  and restarts. They and the other tests cover reading the config and applying it at a start, the
  date at the office, the words of a command, which error a refused command gets, and the text of
  the replies.
- Those sessions also put blank lines anywhere, to test that they change no reply, reminder or
  request.
- Tests show that each watcher's reminders are fetched and sent, within a minute and once a day, and
  that a silent connection is closed on time.
- The log's warning, at a start, of years with no holidays is only tested.
- Tests start on the data that three earlier builds wrote. They check that it opens, that its
  requests keep their deadlines, extensions and histories, and that those can still be concluded,
  corrected and closed.
- test/run.py tries the built server with many caseworkers at once, the largest request, the longest
  history, 1,000 consultations ended at once, and no room for another connection.
- test/memory.py runs it short of memory. It checks that the server refuses to start with too
  little, and answers with the least that it starts with.

## How it's built

- **main** and **config** start the server. **talk** runs each connection, with **protocol** to
  parse a line and **replies** to word the answer.
- **engine** logs the **commands** and answers the **queries**, over one **office**, which has the
  dockets and their queue. **reminders** sweeps the front of that queue.
- A **docket** is one id's history, with the request that it describes and the rules for correcting
  it.
- **request** has the rules for one request, using **calendar** and **periods**.
- src/proofs/ has the proofs that span several calls: a restart, a request's agreement with its
  history, a change that's sent again, and a day of reminders.
- src/scenes/ has the tests that run the whole server on a simulated machine, with a file for each
  subject and their shared setup in harness.tests. A module's own tests are beside it, and the plain
  model is src/model.tests.
