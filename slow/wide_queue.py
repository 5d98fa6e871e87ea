#!/usr/bin/env python3
"""Runs tries beside a queue that takes over a minute to fill. Run it with PROGRAM set to the built
daemon's whole path."""
import os
import random
import signal
import sys
import tempfile

sys.path.insert(0, os.path.join(os.path.dirname(os.path.abspath(__file__)), "../test"))
from harness import MAX_WAITING, check_flood, daemon, parts, replies, run_within, waiting


def try_beside_wide_sets():
    """A try that would take many seconds to judge is answered in time, and charged only for go."""
    draws = random.Random(7)
    sets = [draws.sample(range(600), 590) for _ in range(MAX_WAITING)]
    names = [" ".join(f"p{number}" for number in own) for own in sets]
    limits = ["sec=1/50s", "day=1900/1d", "free=1000000/1s", "other=1/1s"] + parts(600)
    with daemon("wide", limits, signal.SIGKILL):
        assert replies("refused 600000 sec") == ["ok"]
        with waiting(f"acquire 1 sec day {own}" for own in names):
            exit_code = run_within(5, "try day")
            used = replies("status")[1].split()[2]
            assert (exit_code, used) in [(5, "used=0/1900"), (0, "used=1/1900")]
            for request in ["try 1 day", "try 1 free", f"try 1 {names[0]}"]:
                check_flood(request, 400)


with tempfile.TemporaryDirectory() as folder:
    os.chdir(folder)
    try_beside_wide_sets()
