#!/usr/bin/env python3
"""Runs the built daemon, $PROGRAM, with busy scripts, its longest queues, a compaction and
the most receipts."""
import contextlib
import os
import signal
import time
from concurrent.futures import ThreadPoolExecutor

from harness import MAX_FILES, MAX_WAITING, ask, daemon, parts, replies, subsets


def busy_scripts():
    """Cheap and expensive calls all get through, and never faster than the limit allows."""
    def script(cost):
        grants = []
        for _ in range(200 if cost == 1 else 5):
            assert replies(f"acquire {cost} fast day")[-1] == "go"
            grants.append((time.monotonic(), cost))
        return grants

    with daemon("busy", ["fast=100/100ms", "day=1000000/1d"]), ThreadPoolExecutor(18) as pool:
        began = time.monotonic()
        grants = sorted(sum(pool.map(script, [1] * 16 + [100] * 2), []))
        total = 0
        for heard_at, cost in grants:
            total += cost
            assert total <= 100 * (int((heard_at - began) / 0.1) + 1)
        assert f" used={total}/1000000 " in replies("status")[1]
        print(f"{len(grants)} grants in {time.monotonic() - began:.1f} s")


def full_queue():
    """Every waiter gets its estimate, one more is turned away, and all else still gets in."""
    with daemon("full", ["hour=1/1h", "second=10/1s"]):
        assert replies("acquire 1 hour") == ["go"]
        began = time.monotonic()
        waiters = []
        for place in range(1, MAX_WAITING + 1):
            waiters.append(ask("acquire 1 hour second"))
            word, ms = waiters[-1].readline().split()
            assert word == "wait" and round(int(ms) / 3_600_000) == place
        print(f"{MAX_WAITING} estimates in {time.monotonic() - began:.1f} s")

        assert replies("acquire 1 hour") == [f"unavailable {MAX_WAITING} calls are waiting already"]
        assert replies("acquire 1 second") == ["go"]
        assert replies("estimate 1 second") == ["wait 0"]
        assert replies("refused 0 second") == ["ok"]
    for waiter in waiters:
        with waiter:
            assert waiter.read() == "unavailable the daemon is stopping\n"


def tangled_queue():
    """Estimates are slowest when each call has its own set of limits, but hold nobody else up."""
    limits = ["hour=1/1h", "free=10/1s"] + parts(11)
    with daemon("tangled", limits), contextlib.ExitStack() as callers:
        assert replies("acquire 1 hour") == ["go"]
        began = time.monotonic()
        calls = [f"acquire 1 hour {own}" for own in subsets(MAX_WAITING - 1)]
        waiters = [callers.enter_context(ask(call)) for call in calls]
        estimates = [callers.enter_context(ask("estimate 1 hour")) for _ in range(500)]

        assert replies("refused 0 p0") == ["ok"]
        assert replies("resume p0") == ["ok"]
        assert replies("acquire 1 free") == ["go"]
        assert replies("try 1 p1") == ["go"]
        assert replies("try 1 hour") == ["busy"]
        assert replies("acquire 11 free") == ["impossible free allows a cost of at most 10"]
        assert replies("status")[-1] == "ok"
        assert estimates[0].readline().startswith("wait ")
        hours = [round(int(waiter.readline().split()[1]) / 3_600_000) for waiter in waiters]
        assert sorted(hours) == list(range(1, MAX_WAITING))
        elapsed = time.monotonic() - began
        print(f"{len(waiters)} tangled estimates in {elapsed:.1f} s")
        assert elapsed < 15


def few_connections(files):
    """However few connections the machine allows, waiters leave some for the other requests."""
    limits = ["hour=1/1h", "search=100/1h"]
    with daemon(f"few{files}", limits, files=files), contextlib.ExitStack() as waiters:
        assert replies("acquire 1 hour") == ["go"]
        waiting = 0
        while waiters.enter_context(ask("acquire 1 hour")).readline().startswith("wait"):
            waiting += 1
        assert waiting >= files // 4
        assert replies("acquire 1 hour") == [f"unavailable {waiting} calls are waiting already"]
        assert replies("estimate 1 search") == ["wait 0"]
        assert replies("acquire 1 search") == ["go"]
        assert replies("refused 0 search") == ["ok"]
        assert replies("refused 60000 hour") == ["ok"]
        assert f" waiting={waiting} pace=50% " in replies("status")[0]
        assert replies("resume hour") == ["ok"]


def long_request():
    """A caller that's still sending a request that's too long gets to hear why it's refused."""
    with daemon("long", ["sec=1/1s"]):
        assert replies("x" * 1_000_000) == ["invalid a request is at most 16384 bytes"]


def compaction():
    """Grants that are on their way while the log is compacted are counted once after a kill."""
    names = [f"{number:064}" for number in range(50)]
    limits = [f"{name}=1000000/1d" for name in names]
    grants = 1500

    def script(_):
        assert replies(f"acquire 1 {' '.join(names)}") == ["go"]

    with daemon("compacted", limits, signal.SIGKILL), ThreadPoolExecutor(16) as pool:
        list(pool.map(script, range(grants)))
    log_size = sum(file.stat().st_size for file in os.scandir("compacted"))
    assert log_size < 2 * grants * len("".join(names)), "the log wasn't compacted"
    with daemon("compacted", limits):
        assert sum(f" used={grants}/" in line for line in replies("status")) == len(names)


def most_receipts():
    """One receipt too many closes the oldest for good, and the others outlast a kill."""
    limits = ["big=1000000/1h"]
    with daemon("receipts", limits, signal.SIGKILL):
        receipts = [replies("reserve 2 big")[0].removeprefix("go ") for _ in range(10_001)]
        assert len(set(receipts)) == len(receipts)
        assert replies(f"spent {receipts[0]} big=0") == ["stale"]
        assert replies(f"spent {receipts[1]} big=0") == ["ok"]
        assert " used=20000/1000000 " in replies("status")[0]
    with daemon("receipts", limits), ThreadPoolExecutor(16) as pool:
        answers = list(pool.map(lambda receipt: replies(f"spent {receipt} big=1"), receipts))
        assert answers == [["stale"]] * 2 + [["ok"]] * 9999
        assert " used=10001/1000000 " in replies("status")[0]


if __name__ == "__main__":
    busy_scripts()
    full_queue()
    tangled_queue()
    for files in [128, 256, 512, 1024, 2048, 4096]:
        few_connections(min(files, MAX_FILES))
    long_request()
    compaction()
    most_receipts()
