#!/bin/sh
# Tests the built program, $PROGRAM, with a real socket, disk and signals. It runs in an empty folder.
set -eu
export PACER_SOCKET=pacer.sock

start_daemon() {
  "$PROGRAM" serve --state state --limit second=2/1s --limit hour=10/1h &
  daemon=$!
  for _ in $(seq 200); do
    if "$PROGRAM" status > /dev/null 2>&1; then return; fi
    sleep 0.05
  done
  echo "the daemon didn't start"
  exit 1
}

expect_exit() {
  expected=$1
  shift
  code=0
  "$@" || code=$?
  [ "$code" = "$expected" ] || { echo "$*: expected exit code $expected, but got $code"; exit 1; }
}

expect_status() {
  "$PROGRAM" status > status
  grep -q "$1" status || { echo "expected '$1' in: $(cat status)"; exit 1; }
}

trap 'kill $daemon 2> /dev/null || true' EXIT
umask 007
start_daemon
test "$(stat -c %a pacer.sock)" = 770  # The umask decides who may connect.

# Five calls at two a second take at least two seconds, whichever scripts make them.
began=$(date +%s%N)
scripts=
for _ in 1 2 3 4 5; do
  "$PROGRAM" acquire -q second hour &
  scripts="$scripts $!"
done
for script in $scripts; do wait "$script"; done
test $(($(date +%s%N) - began)) -ge 2000000000

expect_exit 1 "$PROGRAM" acquire --cost 3 second hour
expect_exit 5 "$PROGRAM" try --cost 6 hour
expect_exit 124 timeout 0.5 "$PROGRAM" acquire --cost 6 hour
"$PROGRAM" acquire hour  # The call that gave up is no longer in the way.
"$PROGRAM" refused --retry-after 1h second

# A kill leaves a stale socket behind, and loses nothing.
kill -KILL $daemon
expect_exit 137 wait $daemon
expect_exit 3 "$PROGRAM" acquire hour
start_daemon
expect_status '^hour used=6/10 .* waiting=0 '
expect_status '^second .* pace=50% paused_ms=3[0-9]\{6\}$'

kill -TERM $daemon
expect_exit 0 wait $daemon
