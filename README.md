# Submitter Consultation Clocks

A TCP server that keeps the legal deadlines of a public records office's information requests.
Caseworkers tell it when a request arrives, and when consultations with outside submitters open and
end. It counts working days, applies the statutory extension once, explains each deadline and sends
reminders. Each change is on disk before it's confirmed.

## Running it

    stet build
    tmp/main --listen 127.0.0.1:7000 --config office.json --data data

There's no sign-in and no TLS, so listen only where everyone who can connect is a caseworker. Stop
it with SIGTERM before an upgrade, since a new build won't replay the log that an old one's crash
left.

office.json is a sample config. It's read at each start.

| Field | Meaning |
|-|-|
| `statutory_days` | The working days allowed for an answer, counted from the day after receipt. |
| `extension_days` | The working days that consulting adds to the statutory deadline. |
| `reminder_days` | How many working days ahead reminders begin. It's 3 if left out. |
| `time_zone` | The zone that decides what day it is, such as `Europe/London`. |
| `holidays` | Up to 10,000 dates that aren't working days, besides Saturdays and Sundays. |

Each number is from 1 to 1,000. A changed holiday list applies to the open requests, so keep a past
holiday on it for as long as they count across it. A closed request's deadline moves only if
that day itself is listed.

## The protocol

A command is one line of words. A date is YYYY-MM-DD, and one in brackets defaults to today and
can't be later. An id or a submitter is 1 to 64 printable ASCII characters, and case matters.

| Command | What it does | Reply |
|-|-|-|
| `RECEIVE id [date]` | Enters a request. | `OK deadline` |
| `CONSULT id submitter [date]` | Opens a consultation. A request can have 1,000. | `OK deadline` |
| `CONCLUDE id submitter [date]` | Ends that consultation. | `OK deadline` |
| `CLOSE id [date]` | Closes a request that was answered or withdrawn. | `OK deadline` |
| `DEADLINE id` | Gives its deadline. | `OK deadline` |
| `EXPLAIN id` | Shows how that was reached. | `OK n`, then n lines |
| `QUEUE [deadline id]` | Lists 100 open requests, most urgent first. For the next page, add the last line. | `OK n`, then n lines |
| `WATCH` | Asks for reminders on this connection. | `OK` |

    > RECEIVE foi-17 2026-12-07
    OK 2027-01-07
    > CONSULT foi-17 acme 2026-12-09
    OK 2027-01-21
    > CONSULT foi-17 birch 2026-12-14
    OK 2027-01-21
    > CONCLUDE foi-17 acme 2026-12-18
    OK 2027-01-21
    > EXPLAIN foi-17
    OK 10
    received 2026-12-07
    original 2027-01-07 after 20 working days
    consultation acme 2026-12-09 2026-12-18
    consultation birch 2026-12-14 open
    period 2026-12-09 open
    extended once by 10 working days
    holiday 2026-12-25
    holiday 2026-12-28
    holiday 2027-01-01
    deadline 2027-01-21
    > QUEUE
    OK 1
    2027-01-21 foi-17

A `period` is a run of overlapping consultations, merged. If the holidays have changed since the
request was entered, `recounted` is where the statutory period ends by the new list, and `moved` is
the statutory deadline if that's no longer the original. A closed request also has a `closed` line,
and `due_when_closed` if its deadline has since been moved off a holiday.

**Reminders.** After `WATCH`, the connection gets one line a day for each open request that's near
its deadline or past it, starting with today's. They come between replies, and within a minute of
midnight or of the request being entered. A line looks like
`REMINDER 2027-01-21 foi-17 due in 3 working days`, or ends in `due today` or `overdue`.

**Errors.** A refused command changes nothing, and gets `ERR` and one of the words that
src/refusal.stet explains. The server closes the connection after `unknown_command`, after 30
silent minutes unless it's watching, and after these:

- `line_too_long`: the line was over 1,024 bytes.
- `busy`: there's no room for another connection.
- `unavailable`: nothing was done, as when the disk is full.
- `outcome_unknown`: the change may have been saved. After this or no reply, send it again. If it
  was saved, that's refused, unless someone has since concluded or reopened the same consultation.

## What's proved

- A consulted request's deadline is exactly one extension past its statutory deadline, and any
  other request's is the statutory deadline. A further consultation, or the end of one, doesn't
  move it.
- The original deadline is the statutory number of working days after receipt. It never changes,
  and the deadline is never before it, whatever happens to the holiday list.
- Every deadline is a working day. Closing a request keeps the deadline that it has then, unless
  that day becomes a holiday, and a closed request has no open consultation.
- Merged periods cover exactly the days that they were made from, and don't overlap.
- The queue holds every open request under its deadline, and nothing else.

These are about src/calendar.stet, src/request.stet, src/periods.stet and src/office.stet. They
assume that no count runs past the year 9999, which is checked at run time.

## What's only tested

- That a restart rebuilds the same deadlines. The compiler does check that a logged command can't
  read the clock or a setting. The tests cut the power, fail the disk and kill the server, including
  in the middle of a consultation.
- Reading the config and the commands, passing the right request and settings to each rule, and the
  text of the replies.
- That the days taken for weekends are Saturdays and Sundays.
- Reminders and the queue's pages. Like deadlines, they're compared with a plain model.
- Many caseworkers at once, and the largest request, which test/run.py tries on the built server.

## How it's built

- **main** and **config** start the server. **talk** runs each connection, with **protocol** to parse
  a line and **replies** to word the answer.
- **engine** logs the **commands** and answers the **queries**, over one **office**, which has the
  requests and their queue. **reminders** sweeps the front of that queue.
- **request** has the rules for one request, using **calendar** and **periods**.

Every request stays in memory, even once it's closed. Near the memory limit, changes get
`ERR unavailable`.
