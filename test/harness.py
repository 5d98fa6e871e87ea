"""What the scripts in test/ and slow/ share: it starts the built daemon, $PROGRAM, talks to it, and
builds queues and floods."""
import contextlib
import multiprocessing
import os
import resource
import signal
import socket
import subprocess
import time

MAX_WAITING = 2000

# Each waiting call takes a descriptor here as well as in the daemon.
_, MAX_FILES = resource.getrlimit(resource.RLIMIT_NOFILE)
resource.setrlimit(resource.RLIMIT_NOFILE, (MAX_FILES, MAX_FILES))


@contextlib.contextmanager
def daemon(state, limits, ending=signal.SIGTERM, files=None):
    command = [os.environ["PROGRAM"], "--socket", "pacer.sock", "serve", "--state", state]
    command += [f"--limit={limit}" for limit in limits]
    if files:
        command = ["sh", "-c", f'ulimit -n {files} && exec "$@"', "sh"] + command
    with subprocess.Popen(command, stdout=subprocess.PIPE) as process:
        try:
            assert process.stdout.readline().startswith(b"listening")
            yield
        finally:
            process.send_signal(ending)
        assert process.wait(30) == (0 if ending == signal.SIGTERM else -ending)


def ask(request, patience=60):
    """Sends a request, and returns a file of its replies. Closing that withdraws the request."""
    with socket.socket(socket.AF_UNIX) as connection:
        connection.connect("pacer.sock")
        connection.settimeout(patience)
        connection.sendall(f"{request}\n".encode())
        return connection.makefile()


def replies(request):
    with ask(request) as lines:
        return lines.read().splitlines()


def run_within(seconds, arguments):
    """Runs a command of the client, and returns its exit code."""
    command = [os.environ["PROGRAM"], "--socket", "pacer.sock"] + arguments.split()
    return subprocess.run(command, timeout=seconds, capture_output=True).returncode


@contextlib.contextmanager
def waiting(requests):
    """Keeps these calls in the queue, once each has had its first estimate."""
    with contextlib.ExitStack() as callers:
        waiters = [callers.enter_context(ask(request, patience=600)) for request in requests]
        assert all(waiter.readline().startswith("wait ") for waiter in waiters)
        yield


def parts(count):
    """Returns this many limits, from p0 on, that have room to spare."""
    return [f"p{number}=10/1s" for number in range(count)]


def subsets(count):
    """Returns this many different sets of the limits p0 to p10."""
    return [" ".join(f"p{bit}" for bit in range(11) if number >> bit & 1) for number in range(count)]


def send_tries(request, count, results):
    """Sends tries in bursts until it's killed, and reports each burst's replies and time."""
    while True:
        began = time.monotonic()
        tries = [ask(request) for _ in range(count)]
        results.put(({each.read() for each in tries}, time.monotonic() - began))


def check_flood(request, count):
    """However many of these tries keep coming, they and the other requests get prompt replies."""
    results = multiprocessing.Queue()
    flood = multiprocessing.Process(target=send_tries, args=(request, count, results))
    flood.start()
    try:
        for _ in range(5):
            time.sleep(0.1)
            for other in ["refused 0 other", "status", "resume other"]:
                began = time.monotonic()
                assert replies(other)[-1] == "ok", (request[:40], other)
                assert time.monotonic() - began < 2, (request[:40], other)
        answers, seconds = results.get(timeout=30)
        assert answers <= {"go\n", "busy\n"} and seconds < 5, (request[:40], answers, seconds)
    finally:
        flood.kill()
        flood.join()
