#!/usr/bin/env python3
"""Runs the built daemon, $PROGRAM, with floods of tries beside waiting calls."""
import contextlib
import signal
import socket
import threading
import time
from concurrent.futures import ThreadPoolExecutor

from harness import (
    MAX_WAITING, ask, check_flood, daemon, parts, replies, run_within, subsets, waiting,
)


def flood_beside_expensive_call():
    """An expensive call gets its turn, though some try is always being saved when it asks."""
    is_done = threading.Event()

    def script():
        while not is_done.is_set():
            assert replies("try 1 tokens") in (["go"], ["busy"])

    with daemon("flooded", ["tokens=1000000/200ms"]), ThreadPoolExecutor(17) as pool:
        scripts = [pool.submit(script) for _ in range(16)]
        try:
            for cost in [1_000_000, 999_999, 999_990]:
                time.sleep(0.3)
                assert pool.submit(replies, f"acquire {cost} tokens").result(20)[-1] == "go"
        finally:
            is_done.set()
        for each in scripts:
            each.result()


def tries_beside_many_sets():
    """Tries that are slow to judge hold up neither a refusal nor each other."""
    with daemon("sets", ["sec=1/10s", "day=2000/1d", "free=10/1s"] + parts(11)):
        assert replies("acquire 1 day") == ["go"]
        assert replies("refused 600000 sec") == ["ok"]
        with waiting(f"acquire 1 sec day {own}" for own in subsets(MAX_WAITING)):
            began = time.monotonic()
            tries = [ask("try 1 day") for _ in range(400)]
            assert run_within(2, "refused --retry-after 1h free") == 0
            assert run_within(2, "status") == 0
            assert all(each.read() == "busy\n" for each in tries)
            assert time.monotonic() - began < 5
            assert " used=1/2000 " in replies("status")[1]


def tries_beside_one_line():
    """Beside an ordinary queue, even a full one, a burst of tries gets just the room that's spare."""
    with daemon("line", ["sec=1/50s", "day=1800/1d"]):
        assert replies("refused 635000 sec") == ["ok"]
        with waiting(["acquire 1 sec day"] * MAX_WAITING):
            tries = [ask("try 1 day") for _ in range(200)]
            answers = [each.read() for each in tries]

            # After the pause, 1,716 calls get their turns within the day.
            assert sorted(answers) == ["busy\n"] * 116 + ["go\n"] * 84


def floods_beside(sets, width):
    """Tries hold nothing up, whatever they name, and whatever the shape of the queue."""
    limits = ["sec=1/50s", "day=5000/1d", "free=1000000/1s", "other=1/1s"] + parts(11 + width)
    wide = " ".join(f"p{11 + number}" for number in range(width))
    own = subsets(sets)
    with daemon(f"floods{sets}", limits, signal.SIGKILL):
        assert replies("refused 600000 sec") == ["ok"]
        calls = (f"acquire 1 sec day=3 {own[place % sets]} {wide}" for place in range(MAX_WAITING))
        with waiting(calls):
            for request in ["try 1 day", "try 1 free", "try 1 sec", f"try 1 free p0 {wide}"]:
                check_flood(request, 2000)


def flood_on_few_connections():
    """Tries that wait to be judged or saved leave connections for the other requests."""
    limits = ["sec=1/50s", "day=1000/1d", "free=1000000/1s", "other=1/1s"] + parts(11)
    with daemon("crowded", limits, files=1024):
        assert replies("refused 600000 sec") == ["ok"]
        with waiting(f"acquire 1 sec day=2 {own}" for own in subsets(600)):
            for request in ["try 1 day", "try 1 free"]:
                check_flood(request, 1000)


def tries_while_crowded():
    """Tries are busy while nearly all the connections are in use, and other requests still work."""
    with daemon("silent", ["day=1/1d", "free=100/1h"], files=1024):
        assert replies("acquire 1 day") == ["go"]
        with waiting(["acquire 1 day"] * 616):
            assert replies("try 1 free") == ["go"]
            with contextlib.ExitStack() as silent:
                for _ in range(60):
                    silent.enter_context(socket.socket(socket.AF_UNIX)).connect("pacer.sock")
                time.sleep(1)  # Nothing shows when the daemon has noticed them come or go.
                assert replies("try 1 free") == ["busy"]
                assert replies("acquire 1 free") == ["go"]
                assert replies("refused 0 day") == ["ok"]
            time.sleep(1)
            assert replies("try 1 free") == ["go"]
            assert " used=3/100 " in replies("status")[1]


if __name__ == "__main__":
    flood_beside_expensive_call()
    tries_beside_many_sets()
    tries_beside_one_line()
    for sets, width in [(1, 0), (50, 200), (2000, 0)]:
        floods_beside(sets, width)
    flood_on_few_connections()
    tries_while_crowded()
