#!/usr/bin/env python3
"""Runs the built server on real sockets and a real disk, with many caseworkers and at its limits.

REQUESTS sets how many requests each caseworker enters.
"""
import os
import resource
from concurrent.futures import ThreadPoolExecutor
from datetime import date, timedelta

from harness import CASEWORKERS, Caseworker, configure, running, shut_down

REQUESTS = int(os.environ.get("REQUESTS", 100))


def add_working_days(day, count, holidays):
    while count:
        day += timedelta(1)
        count -= day.weekday() < 5 and day not in holidays
    return day


def check_after_kill_and_shutdown(name, check):
    """Starts a server that was killed, and then starts it again, and runs the check each time.

    The first start replays the log. The second follows a shutdown, and so loads a snapshot.
    """
    for _ in range(2):
        with running(name) as server:
            check(Caseworker())
            shut_down(server)


def a_busy_office_is_rebuilt():
    holidays = {date(2020, 4, 10), date(2020, 4, 13), date(2020, 5, 8)}
    configure("busy", 20, 10, holidays)

    def enter_requests(worker):
        caseworker, entries = Caseworker(), []
        for i in range(REQUESTS):
            name, received = f"foi-{worker}-{i}", date(2020, 3, 1) + timedelta((worker + i) % 60)
            due = add_working_days(received, 20, holidays)
            assert caseworker.ask(f"RECEIVE {name} {received}") == f"OK {due}"
            for submitter in range(i % 3):
                due = add_working_days(received, 30, holidays)
                assert caseworker.ask(f"CONSULT {name} firm-{submitter} {received}") == f"OK {due}"
            if i % 2:
                assert caseworker.ask(f"CONSULT {name} latecomer") == f"OK {due}"
            entries.append(f"{due} {name}")
        return entries

    with running("busy"), ThreadPoolExecutor(CASEWORKERS) as pool:
        expected = sum(pool.map(enter_requests, range(CASEWORKERS)), [])
        queue = Caseworker().whole_queue()
        assert sorted(queue) == sorted(expected)
        assert queue == sorted(queue, key=lambda entry: entry.split()[0])

    def check_queue(watcher):
        assert watcher.whole_queue() == queue
        assert watcher.ask("WATCH") == "OK"
        for entry in queue:
            assert watcher.read() == f"REMINDER {entry} overdue"

    check_after_kill_and_shutdown("busy", check_queue)


def most_holidays():
    days = (date(2020, 1, 1) + timedelta(i) for i in range(14_000))
    holidays = {day for day in days if day.weekday() < 5}
    assert len(holidays) == 10_000
    return holidays


def the_largest_request_is_explained():
    holidays = most_holidays()
    configure("largest", 1_000, 1_000, holidays)
    name, received = "r" * 64, date(2019, 12, 31)
    confirmed = f"OK {add_working_days(received, 2_000, holidays)}"

    with running("largest"):
        caseworker = Caseworker()
        assert caseworker.ask(f"RECEIVE {name} {received}").startswith("OK")
        for i in range(1_000):
            for verb in ["CONSULT", "CONCLUDE"]:
                assert caseworker.ask(f"{verb} {name} {i:064} {received + timedelta(i)}") == confirmed

        assert caseworker.ask(f"CONSULT {name} acme") == "ERR too_many_consultations"
        assert caseworker.ask(f"CLOSE {name}") == confirmed
        explanation = caseworker.listing(f"EXPLAIN {name}")
        kinds = [line.split()[0] for line in explanation]
        assert [kinds.count(kind) for kind in ["consultation", "period", "extended", "holiday"]] == [
            1_000, 1_000, 1, 10_000
        ]

    with running("largest"):
        assert Caseworker().listing(f"EXPLAIN {name}") == explanation


def the_longest_history_is_listed():
    configure("longest", 1_000, 1_000, most_holidays())
    name, received, reason = "r" * 64, date(2019, 12, 31), "x" * 200
    confirmed = f"OK {add_working_days(received, 2_000, most_holidays())}"

    with running("longest"):
        caseworker = Caseworker()
        assert caseworker.ask(f"RECEIVE {name} {received - timedelta(1)}").startswith("OK")
        for i in range(1_000):
            for verb in ["CONSULT", "CONCLUDE"]:
                assert caseworker.ask(f"{verb} {name} {i:064} {received}").startswith("OK")

        assert caseworker.ask(f"REDATE {name} 1 {received} {reason}") == confirmed
        for number in [2_001, *range(2_003, 3_001)]:
            assert caseworker.ask(f"STRIKE {name} {number} {reason}") == confirmed
            assert caseworker.ask(f"REENTER {name} {number}") == confirmed

        assert caseworker.ask(f"CLOSE {name}") == confirmed
        assert caseworker.ask(f"STRIKE {name} 3002 {reason}") == "ERR too_many_strikes"
        assert caseworker.listing(f"EXPLAIN {name}")[-2] == "corrections 1000"
        history = caseworker.listing(f"HISTORY {name}")
        assert len(history) == 3_002 and sum(line.endswith(reason) for line in history) == 1_000

    def check_history(caseworker):
        assert caseworker.listing(f"HISTORY {name}") == history

    check_after_kill_and_shutdown("longest", check_history)


def the_largest_request_is_put_right():
    configure("mended", 1_000, 1_000, most_holidays())
    name, received = "r" * 64, date(2019, 12, 31)
    late = add_working_days(received, 1_001, set())

    with running("mended"):
        assert Caseworker().ask(f"RECEIVE {name} {received}").startswith("OK")

    configure("mended", 1_000, 1_000, [])
    with running("mended"):
        caseworker = Caseworker()
        for i in range(1_000):
            assert caseworker.ask(f"CONSULT {name} {i:064} {late}").startswith("OK")

        def warnings():
            return [line for line in caseworker.listing(f"EXPLAIN {name}") if "holiday" in line]

        last_year = add_working_days(received, 2_000, most_holidays()).year
        assert warnings() == [f"no holidays listed in {year}" for year in range(2019, last_year + 1)]

        due = add_working_days(received, 1_000, set())
        assert caseworker.ask(f"REDATE {name} 1 {received} wrong holidays") == f"OK {due}"
        assert caseworker.ask(f"REDATE {name} 1002 {received} again") == "ERR same_date"
        assert warnings() == [f"no holidays listed in {year}" for year in range(2019, due.year + 1)]


def the_most_consultations_are_ended_at_once():
    configure("tender", 1_000, 1_000, most_holidays())
    name, received = "r" * 64, date(2019, 12, 31)
    confirmed = f"OK {add_working_days(received, 2_000, most_holidays())}"
    last = f"CONCLUDEALL {name} {received + timedelta(1)}"

    with running("tender"):
        caseworker = Caseworker()
        assert caseworker.ask(f"RECEIVE {name} {received}").startswith("OK")
        for i in range(1_000):
            assert caseworker.ask(f"CONSULT {name} {i:064} {received}") == confirmed

        assert caseworker.ask(f"CONCLUDEALL {name} {received}") == confirmed
        for number in range(1_002, 2_002):
            assert caseworker.ask(f"STRIKE {name} {number} slip") == confirmed

        assert caseworker.ask(f"CONCLUDEALL {name} {received}") == "ERR struck"
        assert caseworker.ask(last) == confirmed

    def check_conclusions(caseworker):
        assert caseworker.listing(f"HISTORY {name}")[2_001:] == [
            f"{2_002 + i} CONCLUDE {i:064} {received + timedelta(1)}" for i in range(1_000)
        ]
        assert caseworker.ask(last) == "ERR not_consulting"

    check_after_kill_and_shutdown("tender", check_conclusions)


def a_full_server_turns_a_newcomer_away():
    configure("crowded", 20, 10, [])

    def allow_few_files():
        resource.setrlimit(resource.RLIMIT_NOFILE, (128, 128))

    with running("crowded", preexec_fn=allow_few_files):
        seated = []
        for i in range(128):
            newcomer = Caseworker()
            reply = newcomer.ask(f"RECEIVE foi-{i} 2020-03-02")
            if reply != "OK 2020-03-30":
                break
            seated.append(newcomer)

        assert reply == "ERR busy" and newcomer.read() == ""
        for caseworker in seated:
            assert caseworker.ask(f"DEADLINE foi-{len(seated)}") == "ERR no_such_request"


a_busy_office_is_rebuilt()
the_largest_request_is_explained()
the_longest_history_is_listed()
the_largest_request_is_put_right()
the_most_consultations_are_ended_at_once()
a_full_server_turns_a_newcomer_away()
