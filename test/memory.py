#!/usr/bin/env python3
"""Runs the built server short of memory, which no simulated test can."""
import os
import shutil
from concurrent.futures import ThreadPoolExecutor
from contextlib import contextmanager

from harness import (
    CASEWORKERS, Caseworker, begins_listening, configure, launched, running, shut_down,
)


def with_memory(limit):
    return {**os.environ, "STET_MEMORY": limit}


def short_of_memory_nothing_confirmed_is_lost():
    configure("cramped", 20, 10, [])

    def enter_until_refused(worker):
        caseworker, entries = Caseworker(), []
        for i in range(10_000):
            name = f"{worker:03}-{i:060}"
            reply = caseworker.ask(f"RECEIVE {name} 2020-03-02")
            if reply != "OK 2020-03-30":
                break
            entries.append(f"2020-03-30 {name}")

        assert reply == "ERR unavailable"
        return entries

    little_memory = with_memory("24M")
    with running("cramped", env=little_memory), ThreadPoolExecutor(CASEWORKERS) as pool:
        confirmed = sum(pool.map(enter_until_refused, range(CASEWORKERS)), [])
        watcher = Caseworker()
        queue = watcher.whole_queue()
        assert queue and sorted(queue) == sorted(confirmed)
        assert watcher.ask("WATCH") == "OK"
        for entry in queue:
            assert watcher.read() == f"REMINDER {entry} overdue"

    with running("cramped", env=little_memory):
        assert Caseworker().whole_queue() == queue

    with running("cramped"):
        assert Caseworker().ask("RECEIVE one-more 2020-03-02") == "OK 2020-03-30"


@contextmanager
def attempted_start(name, limit):
    """Tries a start with that much memory, and gives whether the server is listening.

    One that isn't has to fail, and say what to change.
    """
    with open(f"{name}.log", "w+") as log:
        with launched(name, env=with_memory(limit), stderr=log) as server:
            is_listening = begins_listening(server)
            if not is_listening:
                assert server.wait(30) > 0
                log.seek(0)
                assert "STET_MEMORY" in log.read()

            yield is_listening


def refuses_to_start(name, limit):
    with attempted_start(name, limit) as is_listening:
        return not is_listening


def enter_all(requests):
    """Each request is a list of lines, all of which have to be accepted."""

    def enter_share(worker):
        caseworker = Caseworker()
        for lines in requests[worker::CASEWORKERS]:
            replies = [caseworker.ask("\n".join(lines))] + [caseworker.read() for _ in lines[1:]]
            assert all(reply.startswith("OK") for reply in replies), replies

    with ThreadPoolExecutor(CASEWORKERS) as pool:
        list(pool.map(enter_share, range(CASEWORKERS)))


def closed_request(name):
    return [
        f"RECEIVE {name} 2026-12-07",
        f"CONSULT {name} a 2026-12-08",
        f"CONCLUDE {name} a 2026-12-09",
        f"CLOSE {name} 2026-12-10",
    ]


ARCHIVE_HOLIDAYS = ["2026-12-25", "2026-12-28", "2027-01-01"]

# The archive takes 74 MB in what `stet build` makes, but 82 MB in the test runner's build.
TOO_FULL_FOR_CHANGES = "92M"


def save_archive(name):
    """Leaves 100,000 closed requests in a snapshot."""
    configure(name, 20, 10, ARCHIVE_HOLIDAYS)
    with running(name) as server:
        enter_all([closed_request(f"r{i}") for i in range(1, 100_001)])
        shut_down(server)


def data_that_leaves_no_room_to_answer_stops_the_start():
    save_archive("archive")
    for limit in ["64M", "32M"]:
        assert refuses_to_start("archive", limit), f"it listens with {limit}"

    for limit, reply in [(TOO_FULL_FOR_CHANGES, "ERR unavailable"), ("128M", "OK 2027-01-07")]:
        with running("archive", env=with_memory(limit)):
            caseworker = Caseworker()
            for name in ["r1", "r100000"]:
                assert caseworker.ask(f"DEADLINE {name}") == "OK 2027-01-21"
            assert caseworker.ask("RECEIVE new 2026-12-07") == reply


def a_server_too_full_to_save_new_holidays_does_not_start():
    save_archive("full")
    assert not refuses_to_start("full", TOO_FULL_FOR_CHANGES), "it doesn't start on the old list"

    configure("full", 20, 10, [*ARCHIVE_HOLIDAYS, "2028-01-03"])
    with launched("full", env=with_memory(TOO_FULL_FOR_CHANGES)) as server:
        assert not begins_listening(server) and server.wait(30) == 1

    with running("full", env=with_memory("128M")):
        assert Caseworker().ask("DEADLINE r1") == "OK 2027-01-21"


def whatever_its_memory_a_server_that_listens_answers():
    configure("tight", 20, 10, ["2020-12-25"])
    names = [f"{i:064}" for i in range(35_000)]

    def answers_everything():
        caseworker, watcher = Caseworker(), Caseworker()
        assert caseworker.ask(f"DEADLINE {names[0]}") == "OK 2020-03-30"
        assert caseworker.listing(f"EXPLAIN {names[0]}")[-1] == "deadline 2020-03-30"
        assert caseworker.listing(f"HISTORY {names[-1]}") == ["1 RECEIVE 2020-03-02"]
        assert len(caseworker.listing("QUEUE")) == 100
        assert watcher.ask("WATCH") == "OK"
        reminders = sorted(watcher.read() for _ in names)
        assert reminders == [f"REMINDER 2020-03-30 {name} overdue" for name in names]

    with running("tight"):
        enter_all([[f"RECEIVE {name} 2020-03-02"] for name in names])

    # The first search starts from what a kill left, and the second from a shutdown's snapshot.
    for _ in range(2):
        shutil.move("tight", "saved")

        # It closes in on the least memory that the server starts with, in KB.
        too_little, enough = 16 << 10, 64 << 10
        while enough - too_little > 16:
            limit = (too_little + enough) // 2
            shutil.copytree("saved", "tight")
            with attempted_start("tight", f"{limit}K") as is_listening:
                if is_listening:
                    answers_everything()
                    enough = limit
                else:
                    too_little = limit
            shutil.rmtree("tight")

        assert enough < 64 << 10, "it never started"
        shutil.move("saved", "tight")
        assert refuses_to_start("tight", "16M")
        with running("tight") as server:
            answers_everything()
            shut_down(server)


short_of_memory_nothing_confirmed_is_lost()
data_that_leaves_no_room_to_answer_stops_the_start()
a_server_too_full_to_save_new_holidays_does_not_start()
whatever_its_memory_a_server_that_listens_answers()
