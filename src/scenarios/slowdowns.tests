// How a refusal pauses and slows limits, and how they recover.
import server/scenarios { CommandResult, becomes_true, start_command, wait }
import ../main {
  beside, exchange, has_status, pacer, run, seconds_to_wait, start_daemon, time_of, used,
  with_daemon,
}

test "a refusal pauses and slows a limit, until it recovers or is resumed" with scenarios {
  with_daemon(() => {
    expect pacer("refused --retry-after 30s second minute") == CommandResult {}
    expect seconds_to_wait("second") == 30 and seconds_to_wait("minute") == 30
    expect pacer("status").stdout.contains("second used=0/2 window=1s waiting=0 pace=50%")
    first = time_of("acquire second")
    expect 0.95s < time_of("acquire second") - first < 1.05s

    wait(1m)
    expect has_status("second used=0/2 window=1s waiting=0 pace=200% ")
    wait(4m)
    expect pacer("status").stdout.count("pace=100%") == 3
    run("refused --retry-after 1h second")
    waiting = start_command("acquire second")
    wait(1s)
    run("resume second")
    expect waiting.wait_for_exit(100ms) == 0
  })
}

test "a refusal slows a limit that another refusal has only paused" with scenarios {
  with_daemon(() => {
    run("refused --retry-after 30s second minute")
    run("refused --retry-after 30s minute day")
    expect pacer("status").stdout.contains("minute used=0/5 window=1m0s waiting=0 pace=50%")
    first = time_of("acquire minute")
    expect 23.9s < time_of("acquire minute") - first < 24.1s
  })
}

test "--recovery sets how fast the pace climbs back" with scenarios {
  with_daemon("api=1/1s", recovery: "100m", () => {
    run("refused api")
    wait(20m + 30s)
    expect pacer("status").stdout.contains("pace=70%")
  })
}

test "a recovery doesn't end in a burst" with scenarios {
  with_daemon("hour=1000/1h", recovery: "20s", () => {
    expect exchange("refused 0 hour\n") == "ok\n"
    refused_at = Clock.monotonic()
    beside(1000, "acquire 1 hour", () => {
      var total = 0, last = 0
      for step in 1..=27 {
        wait(step * 2s - (Clock.monotonic() - refused_at))
        count = used("hour") - total
        expect count <= 3 * last + 10
        total += count
        last = count
      }

      expect total == 1000
    })
  })
}

test "a limit that was never refused, or has been resumed, spaces no calls out" with scenarios {
  with_daemon("hour=1000/1h", recovery: "20s", () => {
    if each(false, true) {
      expect exchange("refused 0 hour\n") == "ok\n" and exchange("resume hour\n") == "ok\n"
    }

    beside(1000, "acquire 1 hour", () => { expect becomes_true(3s, () => used("hour") == 1000) })
  })
}

test "a limit that's left out while it recovers keeps its pace" with scenarios {
  with_daemon("api=1/1s", recovery: "100h", () => {
    run("refused api")
    wait(30m)
    start_daemon("other=1/1s")
    run("acquire other")
    wait(2h)  // The log is compacted meanwhile.
    start_daemon("api=1/1s", recovery: "100h")
    expect pacer("status").stdout.contains("pace=52%")
  })
}

test "a limit that's paused as it loosens keeps its pace, even if it's left out" with scenarios {
  with_daemon("second=1/1s day=5000/1d", recovery: "100h", () => {
    run("refused day")
    wait(61h)
    run("refused second day")
    wait(1m)
    start_daemon("other=1/1s")
    run("acquire other")
    wait(2h)  // The log is compacted meanwhile.
    start_daemon("day=5000/1d", recovery: "100h")
    expect has_status(" pace=400% ")

    run("refused day")
    expect has_status(" pace=50% ")
  })
}

test "a shorter --recovery leaves no gap from an earlier run" with scenarios {
  with_daemon("day=5000/1d", recovery: "1d", () => {
    expect exchange("refused 0 day\n") == "ok\n"
    expect exchange("acquire 1000 day\n") == "wait 1000\ngo\n"
    start_daemon("day=5000/1d", recovery: "1d")
    expect (seconds_to_wait("day") + 30) / 60 == 576

    start_daemon("day=5000/1d", recovery: "2s")
    wait(8s)
    expect exchange("estimate 1 day\n") == "wait 0\n" and exchange("try 1 day\n") == "go\n"
    expect has_status("day used=1001/5000 window=24h0m0s waiting=0 pace=100% ")
  })
}
