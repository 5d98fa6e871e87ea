#!/usr/bin/env python3
"""Runs the built daemon, $PROGRAM, with floods of tries beside its longest queues."""
import contextlib
import multiprocessing
import os
import signal
import subprocess
import time

from load import MAX_WAITING, ask, daemon, replies


def run_within(seconds, arguments):
    """Runs a command of the client, and returns its exit code."""
    command = [os.environ["PROGRAM"], "--socket", "pacer.sock"] + arguments.split()
    return subprocess.run(command, timeout=seconds, capture_output=True).returncode


@contextlib.contextmanager
def waiting(requests):
    """Keeps these calls in the queue, once each has had its first estimate."""
    with contextlib.ExitStack() as callers:
        waiters = [callers.enter_context(ask(request, patience=600)) for request in requests]
        assert all(waiter.readline().startswith("wait ") for waiter in waiters)
        yield


def subsets(count):
    """Returns this many different sets of the limits p0 to p10."""
    return [" ".join(f"p{bit}" for bit in range(11) if number >> bit & 1) for number in range(count)]


def parts(count):
    return [f"p{number}=10/1s" for number in range(count)]


def tries_beside_many_sets():
    """Tries that are slow to judge hold up neither a refusal nor each other."""
    with daemon("sets", ["sec=1/10s", "day=2000/1d", "free=10/1s"] + parts(11)):
        assert replies("acquire 1 day") == ["go"]
        assert replies("refused 600000 sec") == ["ok"]
        with waiting(f"acquire 1 sec day {own}" for own in subsets(MAX_WAITING)):
            began = time.monotonic()
            tries = [ask("try 1 day") for _ in range(400)]
            assert run_within(2, "refused --retry-after 1h free") == 0
            assert run_within(2, "status") == 0
            assert all(each.read() == "busy\n" for each in tries)
            assert time.monotonic() - began < 5
            assert " used=1/2000 " in replies("status")[1]


def tries_beside_one_line():
    """Beside an ordinary queue, even a full one, a burst of tries gets just the room that's spare."""
    with daemon("line", ["sec=1/50s", "day=1800/1d"]):
        assert replies("refused 635000 sec") == ["ok"]
        with waiting(["acquire 1 sec day"] * MAX_WAITING):
            tries = [ask("try 1 day") for _ in range(200)]
            answers = [each.read() for each in tries]

            # After the pause, 1,716 calls get their turns within the day.
            assert sorted(answers) == ["busy\n"] * 116 + ["go\n"] * 84


def send_tries(request, count, results):
    """Sends tries in bursts until it's killed, and reports each burst's replies and time."""
    while True:
        began = time.monotonic()
        tries = [ask(request) for _ in range(count)]
        results.put(({each.read() for each in tries}, time.monotonic() - began))


def check_flood(request, count):
    """However many of these tries keep coming, they and the other requests get prompt replies."""
    results = multiprocessing.Queue()
    flood = multiprocessing.Process(target=send_tries, args=(request, count, results))
    flood.start()
    try:
        for _ in range(5):
            time.sleep(0.1)
            for other in ["refused 0 other", "status", "resume other"]:
                began = time.monotonic()
                assert replies(other)[-1] == "ok", (request[:40], other)
                assert time.monotonic() - began < 2, (request[:40], other)
        answers, seconds = results.get(timeout=30)
        assert answers <= {"go\n", "busy\n"} and seconds < 5, (request[:40], answers, seconds)
    finally:
        flood.kill()
        flood.join()


def floods_beside(sets, width):
    """Tries hold nothing up, whatever they name, and whatever the shape of the queue."""
    limits = ["sec=1/50s", "day=5000/1d", "free=1000000/1s", "other=1/1s"] + parts(11 + width)
    wide = " ".join(f"p{11 + number}" for number in range(width))
    own = subsets(sets)
    with daemon(f"floods{sets}", limits, signal.SIGKILL):
        assert replies("refused 600000 sec") == ["ok"]
        calls = (f"acquire 1 sec day=3 {own[place % sets]} {wide}" for place in range(MAX_WAITING))
        with waiting(calls):
            for request in ["try 1 day", "try 1 free", "try 1 sec", f"try 1 free p0 {wide}"]:
                check_flood(request, 2000)


def flood_on_few_connections():
    """Tries that wait to be judged or saved leave connections for the other requests."""
    limits = ["sec=1/50s", "day=1000/1d", "free=1000000/1s", "other=1/1s"] + parts(11)
    with daemon("crowded", limits, files=1024):
        assert replies("refused 600000 sec") == ["ok"]
        with waiting(f"acquire 1 sec day=2 {own}" for own in subsets(600)):
            for request in ["try 1 day", "try 1 free"]:
                check_flood(request, 1000)


if __name__ == "__main__":
    tries_beside_many_sets()
    tries_beside_one_line()
    for sets, width in [(1, 0), (50, 200), (2000, 0)]:
        floods_beside(sets, width)
    flood_on_few_connections()
