#!/usr/bin/env python3
"""Runs the built server on real sockets and a real disk, with many caseworkers and at its limits.

REQUESTS sets how many requests each caseworker enters.
"""
import os
import resource
from concurrent.futures import ThreadPoolExecutor
from contextlib import contextmanager
from datetime import date, timedelta

from harness import CASEWORKERS, Caseworker, configure, running, shut_down

REQUESTS = int(os.environ.get("REQUESTS", 100))


def add_working_days(day, count, holidays):
    while count:
        day += timedelta(1)
        count -= day.weekday() < 5 and day not in holidays
    return day


def check_after_kill_and_shutdown(name, check):
    """Starts a server that was killed, and then starts it again, and runs the check each time.

    The first start replays the log. The second follows a shutdown, and so loads a snapshot.
    """
    for _ in range(2):
        with running(name) as server:
            check(Caseworker())
            shut_down(server)


def a_busy_office_is_rebuilt():
    holidays = {date(2020, 4, 10), date(2020, 4, 13), date(2020, 5, 8)}
    configure("busy", 20, 10, holidays)

    def enter_requests(worker):
        caseworker, entries = Caseworker(), []
        for i in range(REQUESTS):
            name, received = f"foi-{worker}-{i}", date(2020, 3, 1) + timedelta((worker + i) % 60)
            due = add_working_days(received, 20, holidays)
            assert caseworker.ask(f"RECEIVE {name} {received}") == f"OK {due}"
            for submitter in range(i % 3):
                due = add_working_days(received, 30, holidays)
                assert caseworker.ask(f"CONSULT {name} firm-{submitter} {received}") == f"OK {due}"
            if i % 2:
                assert caseworker.ask(f"CONSULT {name} latecomer") == f"OK {due}"
            entries.append(f"{due} {name}")
        return entries

    with running("busy"), ThreadPoolExecutor(CASEWORKERS) as pool:
        expected = sum(pool.map(enter_requests, range(CASEWORKERS)), [])
        queue = Caseworker().whole_queue()
        assert sorted(queue) == sorted(expected)
        assert queue == sorted(queue, key=lambda entry: entry.split()[0])

    def check_queue(watcher):
        assert watcher.whole_queue() == queue
        assert watcher.ask("WATCH") == "OK"
        for entry in queue:
            assert watcher.read() == f"REMINDER {entry} overdue"

    check_after_kill_and_shutdown("busy", check_queue)


def most_holidays():
    days = (date(2020, 1, 1) + timedelta(i) for i in range(14_000))
    holidays = {day for day in days if day.weekday() < 5}
    assert len(holidays) == 10_000
    return holidays


# The largest request has the longest id, and is counted across all of the holidays.
MOST_HOLIDAYS = most_holidays()
ID = "r" * 64
RECEIVED = date(2019, 12, 31)
EXTENDED = f"OK {add_working_days(RECEIVED, 2_000, MOST_HOLIDAYS)}"


@contextmanager
def largest_request(name, received=RECEIVED):
    """Runs the server on the largest config, and gives a caseworker who has just entered ID."""
    configure(name, 1_000, 1_000, MOST_HOLIDAYS)
    with running(name):
        caseworker = Caseworker()
        assert caseworker.ask(f"RECEIVE {ID} {received}").startswith("OK")
        yield caseworker


def the_largest_request_is_explained():
    with largest_request("largest") as caseworker:
        for i in range(1_000):
            for verb in ["CONSULT", "CONCLUDE"]:
                day = RECEIVED + timedelta(i)
                assert caseworker.ask(f"{verb} {ID} {i:064} {day}") == EXTENDED

        assert caseworker.ask(f"CONSULT {ID} acme") == "ERR too_many_consultations"
        assert caseworker.ask(f"CLOSE {ID}") == EXTENDED
        explanation = caseworker.listing(f"EXPLAIN {ID}")
        kinds = [line.split()[0] for line in explanation]
        assert [kinds.count(kind) for kind in ["consultation", "period", "extended", "holiday"]] == [
            1_000, 1_000, 1, 10_000
        ]

    with running("largest"):
        assert Caseworker().listing(f"EXPLAIN {ID}") == explanation


def the_longest_history_is_listed():
    reason = "x" * 200

    with largest_request("longest", RECEIVED - timedelta(1)) as caseworker:
        for i in range(1_000):
            for verb in ["CONSULT", "CONCLUDE"]:
                assert caseworker.ask(f"{verb} {ID} {i:064} {RECEIVED}").startswith("OK")

        assert caseworker.ask(f"REDATE {ID} 1 {RECEIVED} {reason}") == EXTENDED
        for number in [2_001, *range(2_003, 3_001)]:
            assert caseworker.ask(f"STRIKE {ID} {number} {reason}") == EXTENDED
            assert caseworker.ask(f"REENTER {ID} {number}") == EXTENDED

        assert caseworker.ask(f"CLOSE {ID}") == EXTENDED
        assert caseworker.ask(f"STRIKE {ID} 3002 {reason}") == "ERR too_many_strikes"
        assert caseworker.listing(f"EXPLAIN {ID}")[-2] == "corrections 1000"
        history = caseworker.listing(f"HISTORY {ID}")
        assert len(history) == 3_002 and sum(line.endswith(reason) for line in history) == 1_000

    def check_history(caseworker):
        assert caseworker.listing(f"HISTORY {ID}") == history

    check_after_kill_and_shutdown("longest", check_history)


def the_largest_request_is_put_right():
    late = add_working_days(RECEIVED, 1_001, set())

    with largest_request("mended"):
        pass  # It only has to be entered while the holidays are wrong.

    configure("mended", 1_000, 1_000, [])
    with running("mended"):
        caseworker = Caseworker()
        for i in range(1_000):
            assert caseworker.ask(f"CONSULT {ID} {i:064} {late}").startswith("OK")

        def warnings():
            return [line for line in caseworker.listing(f"EXPLAIN {ID}") if "holiday" in line]

        last_year = add_working_days(RECEIVED, 2_000, MOST_HOLIDAYS).year
        assert warnings() == [f"no holidays listed in {year}" for year in range(2019, last_year + 1)]

        due = add_working_days(RECEIVED, 1_000, set())
        assert caseworker.ask(f"REDATE {ID} 1 {RECEIVED} wrong holidays") == f"OK {due}"
        assert caseworker.ask(f"REDATE {ID} 1002 {RECEIVED} again") == "ERR same_date"
        assert warnings() == [f"no holidays listed in {year}" for year in range(2019, due.year + 1)]


def the_most_consultations_are_ended_at_once():
    last = f"CONCLUDEALL {ID} {RECEIVED + timedelta(1)}"

    with largest_request("tender") as caseworker:
        for i in range(1_000):
            assert caseworker.ask(f"CONSULT {ID} {i:064} {RECEIVED}") == EXTENDED

        assert caseworker.ask(f"CONCLUDEALL {ID} {RECEIVED}") == EXTENDED
        for number in range(1_002, 2_002):
            assert caseworker.ask(f"STRIKE {ID} {number} slip") == EXTENDED

        assert caseworker.ask(f"CONCLUDEALL {ID} {RECEIVED}") == "ERR struck"
        assert caseworker.ask(last) == EXTENDED

    def check_conclusions(caseworker):
        assert caseworker.listing(f"HISTORY {ID}")[2_001:] == [
            f"{2_002 + i} CONCLUDE {i:064} {RECEIVED + timedelta(1)}" for i in range(1_000)
        ]
        assert caseworker.ask(last) == "ERR not_consulting"

    check_after_kill_and_shutdown("tender", check_conclusions)


def a_full_server_turns_a_newcomer_away():
    configure("crowded", 20, 10, [])

    def allow_few_files():
        resource.setrlimit(resource.RLIMIT_NOFILE, (128, 128))

    with running("crowded", preexec_fn=allow_few_files):
        seated = []
        for i in range(128):
            newcomer = Caseworker()
            reply = newcomer.ask(f"RECEIVE foi-{i} 2020-03-02")
            if reply != "OK 2020-03-30":
                break
            seated.append(newcomer)

        assert reply == "ERR busy" and newcomer.read() == ""
        for caseworker in seated:
            assert caseworker.ask(f"DEADLINE foi-{len(seated)}") == "ERR no_such_request"


a_busy_office_is_rebuilt()
the_largest_request_is_explained()
the_longest_history_is_listed()
the_largest_request_is_put_right()
the_most_consultations_are_ended_at_once()
a_full_server_turns_a_newcomer_away()
