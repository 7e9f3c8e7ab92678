#!/usr/bin/env python3
"""Runs the built server on real sockets and a real disk, with many caseworkers and at its limits.

The test runner sets PROGRAM and PORT, and starts this in an empty folder. REQUESTS sets how many
requests each caseworker enters.
"""
import json
import os
import resource
import shutil
import socket
import subprocess
from concurrent.futures import ThreadPoolExecutor
from contextlib import contextmanager
from datetime import date, timedelta

PORT = int(os.environ["PORT"])
CASEWORKERS = 100
REQUESTS = int(os.environ.get("REQUESTS", 100))


def command_line(name):
    listen = f"127.0.0.1:{PORT}"
    return [os.environ["PROGRAM"], "--listen", listen, "--config", f"{name}.json", "--data", name]


def configure(name, statutory_days, extension_days, holidays):
    with open(f"{name}.json", "w") as file:
        config = {"statutory_days": statutory_days, "extension_days": extension_days}
        json.dump({**config, "time_zone": "UTC", "holidays": [str(day) for day in holidays]}, file)


@contextmanager
def running(name, **process_options):
    """Starts the server, and kills it afterward if it's still running."""
    server = subprocess.Popen(command_line(name), stdout=subprocess.PIPE, **process_options)
    try:
        assert server.stdout.readline().startswith(b"listening on"), "the server didn't start"
        yield server
    finally:
        server.kill()
        server.wait()


class Caseworker:
    def __init__(self):
        self.socket = socket.create_connection(("127.0.0.1", PORT), timeout=60)
        self.replies = self.socket.makefile()

    def read(self):
        return self.replies.readline().rstrip("\n")

    def ask(self, line):
        self.socket.sendall(f"{line}\n".encode())
        return self.read()

    def listing(self, line):
        return [self.read() for _ in range(int(self.ask(line).removeprefix("OK ")))]

    def whole_queue(self):
        entries, page = [], self.listing("QUEUE")
        while page:
            entries += page
            page = self.listing(f"QUEUE {page[-1]}")
        return entries


def add_working_days(day, count, holidays):
    while count:
        day += timedelta(1)
        count -= day.weekday() < 5 and day not in holidays
    return day


def a_busy_office_is_rebuilt():
    holidays = {date(2020, 4, 10), date(2020, 4, 13), date(2020, 5, 8)}
    configure("busy", 20, 10, holidays)

    def enter_requests(worker):
        caseworker, entries = Caseworker(), []
        for i in range(REQUESTS):
            name, received = f"foi-{worker}-{i}", date(2020, 3, 1) + timedelta((worker + i) % 60)
            due = add_working_days(received, 20, holidays)
            assert caseworker.ask(f"RECEIVE {name} {received}") == f"OK {due}"
            for submitter in range(i % 3):
                due = add_working_days(received, 30, holidays)
                assert caseworker.ask(f"CONSULT {name} firm-{submitter} {received}") == f"OK {due}"
            if i % 2:
                assert caseworker.ask(f"CONSULT {name} latecomer") == f"OK {due}"
            entries.append(f"{due} {name}")
        return entries

    with running("busy"), ThreadPoolExecutor(CASEWORKERS) as pool:
        expected = sum(pool.map(enter_requests, range(CASEWORKERS)), [])
        queue = Caseworker().whole_queue()
        assert sorted(queue) == sorted(expected)
        assert queue == sorted(queue, key=lambda entry: entry.split()[0])

    # The first start follows a kill, and replays the log. The second loads a snapshot.
    for _ in range(2):
        with running("busy") as server:
            watcher = Caseworker()
            assert watcher.whole_queue() == queue
            assert watcher.ask("WATCH") == "OK"
            for entry in queue:
                assert watcher.read() == f"REMINDER {entry} overdue"

            server.terminate()
            assert server.wait(30) == 0


def most_holidays():
    days = (date(2020, 1, 1) + timedelta(i) for i in range(14_000))
    holidays = {day for day in days if day.weekday() < 5}
    assert len(holidays) == 10_000
    return holidays


def the_largest_request_is_explained():
    holidays = most_holidays()
    configure("largest", 1_000, 1_000, holidays)
    name, received = "r" * 64, date(2019, 12, 31)
    confirmed = f"OK {add_working_days(received, 2_000, holidays)}"

    with running("largest"):
        caseworker = Caseworker()
        assert caseworker.ask(f"RECEIVE {name} {received}").startswith("OK")
        for i in range(1_000):
            for verb in ["CONSULT", "CONCLUDE"]:
                assert caseworker.ask(f"{verb} {name} {i:064} {received + timedelta(i)}") == confirmed

        assert caseworker.ask(f"CONSULT {name} acme") == "ERR too_many_consultations"
        assert caseworker.ask(f"CLOSE {name}") == confirmed
        explanation = caseworker.listing(f"EXPLAIN {name}")
        kinds = [line.split()[0] for line in explanation]
        assert [kinds.count(kind) for kind in ["consultation", "period", "extended", "holiday"]] == [
            1_000, 1_000, 1, 10_000
        ]

    with running("largest"):
        assert Caseworker().listing(f"EXPLAIN {name}") == explanation


def the_longest_history_is_listed():
    configure("longest", 1_000, 1_000, most_holidays())
    name, received, reason = "r" * 64, date(2019, 12, 31), "x" * 200
    confirmed = f"OK {add_working_days(received, 2_000, most_holidays())}"

    with running("longest"):
        caseworker = Caseworker()
        assert caseworker.ask(f"RECEIVE {name} {received - timedelta(1)}").startswith("OK")
        for i in range(1_000):
            for verb in ["CONSULT", "CONCLUDE"]:
                assert caseworker.ask(f"{verb} {name} {i:064} {received}").startswith("OK")

        assert caseworker.ask(f"REDATE {name} 1 {received} {reason}") == confirmed
        for number in [2_001, *range(2_003, 3_001)]:
            assert caseworker.ask(f"STRIKE {name} {number} {reason}") == confirmed
            assert caseworker.ask(f"REENTER {name} {number}") == confirmed

        assert caseworker.ask(f"CLOSE {name}") == confirmed
        assert caseworker.ask(f"STRIKE {name} 3002 {reason}") == "ERR too_many_strikes"
        assert caseworker.listing(f"EXPLAIN {name}")[-2] == "corrections 1000"
        history = caseworker.listing(f"HISTORY {name}")
        assert len(history) == 3_002 and sum(line.endswith(reason) for line in history) == 1_000

    # The first start follows a kill, and replays the log. The second loads a snapshot.
    for _ in range(2):
        with running("longest") as server:
            assert Caseworker().listing(f"HISTORY {name}") == history
            server.terminate()
            assert server.wait(30) == 0


def the_most_consultations_are_ended_at_once():
    configure("tender", 1_000, 1_000, most_holidays())
    name, received = "r" * 64, date(2019, 12, 31)
    confirmed = f"OK {add_working_days(received, 2_000, most_holidays())}"
    last = f"CONCLUDEALL {name} {received + timedelta(1)}"

    with running("tender"):
        caseworker = Caseworker()
        assert caseworker.ask(f"RECEIVE {name} {received}").startswith("OK")
        for i in range(1_000):
            assert caseworker.ask(f"CONSULT {name} {i:064} {received}") == confirmed

        assert caseworker.ask(f"CONCLUDEALL {name} {received}") == confirmed
        for number in range(1_002, 2_002):
            assert caseworker.ask(f"STRIKE {name} {number} slip") == confirmed

        assert caseworker.ask(f"CONCLUDEALL {name} {received}") == "ERR struck"
        assert caseworker.ask(last) == confirmed

    # The first start follows a kill, and replays the log. The second loads a snapshot.
    for _ in range(2):
        with running("tender") as server:
            caseworker = Caseworker()
            assert caseworker.listing(f"HISTORY {name}")[2_001:] == [
                f"{2_002 + i} CONCLUDE {i:064} {received + timedelta(1)}" for i in range(1_000)
            ]
            assert caseworker.ask(last) == "ERR not_consulting"
            server.terminate()
            assert server.wait(30) == 0


def a_full_server_turns_a_newcomer_away():
    configure("crowded", 20, 10, [])

    def allow_few_files():
        resource.setrlimit(resource.RLIMIT_NOFILE, (128, 128))

    with running("crowded", preexec_fn=allow_few_files):
        seated = []
        for i in range(128):
            newcomer = Caseworker()
            reply = newcomer.ask(f"RECEIVE foi-{i} 2020-03-02")
            if reply != "OK 2020-03-30":
                break
            seated.append(newcomer)

        assert reply == "ERR busy" and newcomer.read() == ""
        for caseworker in seated:
            assert caseworker.ask(f"DEADLINE foi-{len(seated)}") == "ERR no_such_request"


def with_memory(limit):
    return {**os.environ, "STET_MEMORY": limit}


def short_of_memory_nothing_confirmed_is_lost():
    configure("cramped", 20, 10, [])

    def enter_until_refused(worker):
        caseworker, entries = Caseworker(), []
        for i in range(10_000):
            name = f"{worker:03}-{i:060}"
            reply = caseworker.ask(f"RECEIVE {name} 2020-03-02")
            if reply != "OK 2020-03-30":
                break
            entries.append(f"2020-03-30 {name}")

        assert reply == "ERR unavailable"
        return entries

    little_memory = with_memory("24M")
    with running("cramped", env=little_memory), ThreadPoolExecutor(CASEWORKERS) as pool:
        confirmed = sum(pool.map(enter_until_refused, range(CASEWORKERS)), [])
        watcher = Caseworker()
        queue = watcher.whole_queue()
        assert queue and sorted(queue) == sorted(confirmed)
        assert watcher.ask("WATCH") == "OK"
        for entry in queue:
            assert watcher.read() == f"REMINDER {entry} overdue"

    with running("cramped", env=little_memory):
        assert Caseworker().whole_queue() == queue

    with running("cramped"):
        assert Caseworker().ask("RECEIVE one-more 2020-03-02") == "OK 2020-03-30"


def refuses_to_start(name, limit, if_listening=lambda: None):
    """Tries a start with that much memory. A refusal has to fail, and say what to change."""
    with open(f"{name}.log", "w+") as log:
        options = {"env": with_memory(limit), "stdout": subprocess.PIPE, "stderr": log}
        server = subprocess.Popen(command_line(name), **options)
        try:
            if server.stdout.readline().startswith(b"listening on"):
                if_listening()
                return False

            assert server.wait(30) > 0
            log.seek(0)
            assert "STET_MEMORY" in log.read()
            return True
        finally:
            server.kill()
            server.wait()


def enter_all(requests):
    """Each request is a list of lines, all of which have to be accepted."""

    def enter_share(worker):
        caseworker = Caseworker()
        for lines in requests[worker::CASEWORKERS]:
            replies = [caseworker.ask("\n".join(lines))] + [caseworker.read() for _ in lines[1:]]
            assert all(reply.startswith("OK") for reply in replies), replies

    with ThreadPoolExecutor(CASEWORKERS) as pool:
        list(pool.map(enter_share, range(CASEWORKERS)))


def closed_request(name):
    return [
        f"RECEIVE {name} 2026-12-07",
        f"CONSULT {name} a 2026-12-08",
        f"CONCLUDE {name} a 2026-12-09",
        f"CLOSE {name} 2026-12-10",
    ]


def data_that_leaves_no_room_to_answer_stops_the_start():
    configure("archive", 20, 10, ["2026-12-25", "2026-12-28", "2027-01-01"])
    with running("archive") as server:
        enter_all([closed_request(f"r{i}") for i in range(1, 100_001)])
        server.terminate()
        assert server.wait(30) == 0

    for limit in ["64M", "32M"]:
        assert refuses_to_start("archive", limit), f"it listens with {limit}"

    # The data takes 74 MB in what `stet build` makes, but 82 MB in the test runner's build.
    for limit, reply in [("92M", "ERR unavailable"), ("128M", "OK 2027-01-07")]:
        with running("archive", env=with_memory(limit)):
            caseworker = Caseworker()
            for name in ["r1", "r100000"]:
                assert caseworker.ask(f"DEADLINE {name}") == "OK 2027-01-21"
            assert caseworker.ask("RECEIVE new 2026-12-07") == reply


def whatever_its_memory_a_server_that_listens_answers():
    configure("tight", 20, 10, ["2020-12-25"])
    names = [f"{i:064}" for i in range(35_000)]

    def answers_everything():
        caseworker, watcher = Caseworker(), Caseworker()
        assert caseworker.ask(f"DEADLINE {names[0]}") == "OK 2020-03-30"
        assert caseworker.listing(f"EXPLAIN {names[0]}")[-1] == "deadline 2020-03-30"
        assert caseworker.listing(f"HISTORY {names[-1]}") == ["1 RECEIVE 2020-03-02"]
        assert len(caseworker.listing("QUEUE")) == 100
        assert watcher.ask("WATCH") == "OK"
        reminders = sorted(watcher.read() for _ in names)
        assert reminders == [f"REMINDER 2020-03-30 {name} overdue" for name in names]

    with running("tight"):
        enter_all([[f"RECEIVE {name} 2020-03-02"] for name in names])

    # The first search starts from what a kill left, and the second from a shutdown's snapshot.
    for _ in range(2):
        shutil.move("tight", "saved")

        # It closes in on the least memory that the server starts with, in KB.
        too_little, enough = 16 << 10, 64 << 10
        while enough - too_little > 16:
            limit = (too_little + enough) // 2
            shutil.copytree("saved", "tight")
            if refuses_to_start("tight", f"{limit}K", answers_everything):
                too_little = limit
            else:
                enough = limit
            shutil.rmtree("tight")

        assert enough < 64 << 10, "it never started"
        shutil.move("saved", "tight")
        assert refuses_to_start("tight", "16M")
        with running("tight") as server:
            answers_everything()
            server.terminate()
            assert server.wait(30) == 0


a_busy_office_is_rebuilt()
the_largest_request_is_explained()
the_longest_history_is_listed()
the_most_consultations_are_ended_at_once()
a_full_server_turns_a_newcomer_away()
short_of_memory_nothing_confirmed_is_lost()
data_that_leaves_no_room_to_answer_stops_the_start()
whatever_its_memory_a_server_that_listens_answers()
