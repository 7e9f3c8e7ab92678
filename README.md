# Submitter Consultation Clocks

A TCP server that keeps the legal deadlines of a public records office's information requests.
Caseworkers tell it when a request arrives, and when consultations with outside submitters open and
end. It counts working days, applies the statutory extension once, explains each deadline and sends
reminders. Each change is on disk before it's confirmed.

## Running it

    stet build
    tmp/main --listen 127.0.0.1:7000 --config office.json --data data

There's no sign-in and no TLS, so listen only where everyone who can connect is a caseworker. A
missing data folder is created empty, so after the first start set `DATA_THERE=1`, and a mistyped
`--data` is then refused.

Stop it with SIGTERM before an upgrade, since a new build won't replay the log that an old one's
crash left. If it refuses, start the old build and stop that. Don't set `DATA_NEW_RULES=1`, as the
error offers, since that judges the old commands by the new rules and can take an extension away.
Copy the data folder if you may want to go back, since an earlier build can't read what this one
saves.

office.json is a sample config. It's read at each start.

| Field | Meaning |
|-|-|
| `statutory_days` | The working days allowed for an answer, counted from the day after receipt. |
| `extension_days` | The working days that consulting adds to the statutory deadline. |
| `reminder_days` | How many working days ahead reminders begin. It's 3 if left out. |
| `time_zone` | The zone that decides what day it is, such as `Europe/London`. |
| `holidays` | Up to 10,000 dates that aren't working days, besides Saturdays and Sundays. |

Each number is from 1 to 1,000. A changed holiday list applies to the open requests, so keep a past
holiday on it for as long as they count across it. A closed request's deadline moves only if
that day itself is listed.

Keep the holiday list ahead of the deadlines, including any extension. Past its end, every weekday
counts as a working day, with no warning. The sample's list ends in December 2027.

## The protocol

A command is one line of words. A date is YYYY-MM-DD, and one in brackets defaults to today and
can't be later. An id or a submitter is 1 to 64 printable ASCII characters, and case matters. A
client may send many lines at once, but has to stay connected and read the replies, or the later
lines may not be run.

`CONSULT` takes a submitter that's just three runs of digits, with a `/`, `-` or `.` between each
two, for a mistyped date. So `CONSULT foi-17 07/01/2027` gets `ERR bad_name`.

| Command | What it does | Reply |
|-|-|-|
| `RECEIVE id [date]` | Enters a request. | `OK deadline` |
| `CONSULT id submitter [date]` | Opens a consultation. A request can have 1,000. | `OK deadline` |
| `CONCLUDE id submitter [date]` | Ends that consultation. | `OK deadline` |
| `CLOSE id [date]` | Closes a request that was answered or withdrawn. | `OK deadline` |
| `DEADLINE id` | Gives its deadline. | `OK deadline` |
| `EXPLAIN id` | Shows how that was reached. | `OK n`, then n lines |
| `QUEUE [deadline id]` | Lists 100 open requests, most urgent first. For the next page, add the last line. | `OK n`, then n lines |
| `WATCH` | Asks for reminders on this connection. | `OK` |

    > RECEIVE foi-17 2026-12-07
    OK 2027-01-07
    > CONSULT foi-17 acme 2026-12-09
    OK 2027-01-21
    > CONSULT foi-17 birch 2026-12-14
    OK 2027-01-21
    > CONCLUDE foi-17 acme 2026-12-18
    OK 2027-01-21
    > EXPLAIN foi-17
    OK 10
    received 2026-12-07
    original 2027-01-07 after 20 working days
    consultation acme 2026-12-09 2026-12-18
    consultation birch 2026-12-14 open
    period 2026-12-09 open
    extended once by 10 working days
    holiday 2026-12-25
    holiday 2026-12-28
    holiday 2027-01-01
    deadline 2027-01-21
    > QUEUE
    OK 1
    2027-01-21 foi-17

**The extension.** A consultation earns it only if it opened on or before the statutory deadline, as
that stands when the `CONSULT` is entered. The date on the command counts, so history can be entered
afterwards. A later change to the holidays neither grants the extension nor takes it back. A late
consultation is still recorded, and has to be concluded before `CLOSE`. If all of a request's were
late, `EXPLAIN` has `not extended: consulted late` in place of `extended once by …`. A request that
an earlier build extended stays extended, however late it was consulted.

**Consulting again.** A `CONSULT` has to be dated after every conclusion of that submitter on that
request, or it gets `ERR date_too_early`. So one submitter's history has to be entered in order, and
they can't be consulted again on the day of a conclusion. Different submitters can be entered in any
order.

**Explanations.** A `period` is a run of overlapping consultations, merged. If the holidays have
changed since the request was entered, `recounted` is where the statutory period ends by the new
list, and `moved` is the statutory deadline if that's no longer the original. A closed request also
has a `closed` line, and `due_when_closed` if its deadline has since been moved off a holiday.

**Reminders.** After `WATCH`, the connection gets one line a day for each open request that's near
its deadline or past it, starting with today's. They come between replies, and within a minute of
midnight or of the request being entered. A line looks like
`REMINDER 2027-01-21 foi-17 due in 3 working days`, or ends in `due today` or `overdue`.

**Errors.** A refused command changes nothing, and gets `ERR` and one of the words that
src/refusal.stet explains. The server closes the connection after `unknown_command`, after 30
silent minutes unless it's watching, and after these:

- `line_too_long`: the line was over 1,024 bytes.
- `busy`: there's no room for another connection.
- `unavailable`: nothing was done, as when the disk is full. If the disk is failing, a watcher can
  get this in place of reminders, and has to connect and `WATCH` again.
- `outcome_unknown`: the change may have been saved. After this or no reply, send it again, with its
  date. If it was saved, that's refused, whatever anyone has done since.

## What's proved

**Deadlines**
- A request becomes extended just when a consultation is entered that opened on or before its
  statutory deadline. No other command or change of settings grants the extension, and none takes
  it back.
- An open request's deadline is exactly one extension past its statutory deadline if it's extended,
  and otherwise is the statutory deadline. Once it's extended, a further consultation doesn't move
  it, and the end of one never does.
- A command that's dated after a request's deadline doesn't move that deadline.
- The original deadline is the statutory number of working days after receipt. It never changes,
  and the deadline is never before it, whatever happens to the holiday list.
- Every deadline is a working day, and so not a Saturday, a Sunday or a listed holiday.
- Closing a request keeps the deadline that it has then. While that day is listed as a holiday, the
  deadline is the next working day. A closed request has no open consultation, and never changes.
- A request's merged periods cover exactly the days of its consultations, and don't overlap.
  Consultations that overlap are in one period, and one that shares no day with an earlier one
  begins another.
- An open request's explanation has just the weekday holidays from receipt to its deadline.

**Commands and questions**
- Every request can be found by its id, and no two share one.
- A command is accepted just when its request allows it, and no line is taken as a command that's
  dated after today. An accepted command does what it says to that request, leaves the others
  alone, and returns that request's deadline. A refused one changes nothing.
- A change that was accepted is refused if it's sent again with its date, whatever commands came
  between. That leaves out a request on which an earlier build let one submitter's consultations
  share a day or be entered out of order.
- `DEADLINE` and `EXPLAIN` find the named request and its deadline.
- A reply or reminder that's ready isn't held back while its connection runs the next command or
  question.
- The queue holds every open request under its deadline, and nothing else. A page has the next 100
  in order, or all that are left.

**Reminders**
- A reminder is of an open request that's near its deadline or past it, and has the right deadline
  and number of days.
- A day's pass through the queue misses no such request that was there when the pass began,
  whatever commands come in the middle. A later pass picks up those entered since.
- The periods and holidays don't change while the server is listening, and no caseworker's command
  moves a deadline earlier.

**Restarts**
- A snapshot's rows and the logged commands read back from their bytes as they were written.
- Restoring those rows gives the same requests, deadlines and queue, and the same command then
  has the same effect. A changed holiday list is applied after that.

**Where the proofs stop.** They take today's date and the settings as given, and don't say which
command a line's words become. They end at the dates and lists that a reply is made from, before
those are put into words. They say nothing of a call that panics, and rely on the libraries' claims.

## What's checked at run time

The server stops if a count would run past the year 9999, or if a snapshot has an id twice. It
won't load a closed request that has an open consultation, or a deadline before its original.

## What's only tested

- That the engine is wired to the proved commands and queries, and that the right snapshot and
  commands reach the disk and come back. The tests cut the power, fail the disk and kill the server
  during each kind of command, a shutdown and a start.
- That what an earlier build saved keeps its extension, and can be concluded and closed. The test
  starts on test/old_data, which that build wrote.
- Reading and adopting the config, the date at the office, the words of a command, which error a
  refused command gets, and the text of the replies. Generated sessions compare the server's replies
  with a plain model, src/model.tests, through changes of settings and restarts.
- That each watcher's reminders are fetched and sent, within a minute and once a day, and when a
  silent connection is closed.
- Many caseworkers at once, the largest request, a full listener and running short of memory, which
  test/run.py tries on the built server.

## How it's built

- **main** and **config** start the server. **talk** runs each connection, with **protocol** to parse
  a line and **replies** to word the answer.
- **engine** logs the **commands** and answers the **queries**, over one **office**, which has the
  requests and their queue. **reminders** sweeps the front of that queue.
- **request** has the rules for one request, using **calendar** and **periods**.
- src/proofs/ has the proofs that span several calls: a restart, a change that's sent again, and a
  day of reminders.

Every request stays in memory, even once it's closed. Near the memory limit, changes get
`ERR unavailable`, even `CLOSE`, until the server is restarted with more. The limit is `STET_MEMORY`
if that's set, and otherwise the container's or the machine's memory.
