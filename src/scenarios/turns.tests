// Who waits for whom, and how long they're told that it will be.
import sim
import tasks
import server/scenarios { start_command, wait }
import ../main {
  beside, exchange, has_status, pacer, reserve, run, seconds_to_wait, spent, time_of, used,
  wait_for_queue, with_daemon,
}

test "a call goes at once, or is told how long it will wait" with scenarios {
  with_daemon(() => {
    expect exchange("acquire 2 second minute\n") == "go\n"
    expect exchange("estimate 1 second\n") == "wait 1000\n"
    expect exchange("acquire 1 second minute\n") == "wait 1000\ngo\n"
    expect exchange("status\n") == """
      limit second used=1/2 window=1s waiting=0 pace=100% paused_ms=0
      limit minute used=3/5 window=1m0s waiting=0 pace=100% paused_ms=0
      limit day used=0/100 window=24h0m0s waiting=0 pace=100% paused_ms=0
      ok

      """
  })
}

test "scripts that ask at the same time keep to both limits together" with scenarios {
  with_daemon(() => {
    sim.set_max_delay(5ms)
    times = simulate(only: [], () => tasks.map_index(6, _ => time_of("acquire second minute")))
    began = times.min() else panic("there are six")
    expect times.sorted().map(at => (at - began + 500ms).seconds()) == [0, 0, 1, 1, 2, 60]
  })
}

test "a script that's killed as it waits is charged nothing, and holds nobody up" with scenarios {
  with_daemon(() => {
    run("acquire minute")
    expensive = start_command("acquire -c 5 minute")
    wait(1s)
    cheap = start_command("acquire minute")
    expect cheap.wait_for_exit(5s) is none

    expensive.signal(:kill)
    expect cheap.wait_for_exit(100ms) == 0
    expect pacer("status").stdout.contains("minute used=2/5 window=1m0s waiting=0")
  })
}

test "a caller that a pause holds up gets a new estimate" with scenarios {
  with_daemon(() => {
    expect exchange("acquire 2 second\n") == "go\n"
    replies = tasks.all(
      () => exchange("acquire 1 second\n"),
      () => {
        wait(500ms)
        exchange("refused 10000 second\n")
      },
    )
    expect replies == ("wait 1000\nwait 8500\ngo\n", "ok\n")
  })
}

test "callers further back get their estimates, and new ones after a pause" with scenarios {
  with_daemon("api=1/1m", recovery: "1s", () => {
    expect exchange("acquire 1 api\n") == "go\n"
    sim.set_max_delay(1ms)
    (replies, _) = simulate(
      only: [],
      () => tasks.all(
        () => tasks.map_index(3, _ => exchange("acquire 1 api\n")),
        () => {
          wait(30s)
          expect exchange("estimate 1 api\n") == "wait 210000\n"
          expect exchange("refused 570000 api\n") == "ok\n"
        },
      ),
    )
    expect Set.of(replies)
      == Set.of([60, 120, 180].map(first => "wait {first}000\nwait 539000\ngo\n"))
  })
}

fn with_key_paused(scene: fn()) {
  with_daemon("keyA=10/1s keyB=10/1s day=5000/1d", () => {
    expect exchange("refused 3600000 keyA\n") == "ok\n"
    scene()
  })
}

test "calls that wait for a paused key don't stop another key, even if they fill the queue"
    with scenarios {
  count = each(1, 2000)
  with_key_paused(() => beside(count, "acquire 1 keyA day", () => {
    wait_for_queue("keyA", count)
    expect exchange("estimate 1 keyB day\n") == "wait 0\n"
    expect exchange("acquire 1 keyB day\n") == "go\n" and used("day") == 1
  }))
}

test "another key may take only the room that the paused key's calls leave" with scenarios {
  with_key_paused(() => {
    paused = start_command("acquire keyA day=4000")
    expect paused.wait_for_exit(1s) is none
    expect exchange("acquire 1 keyB day=1000\n") == "go\n"
    expect start_command("acquire keyB day").wait_for_exit(1s) is none

    expect exchange("resume keyA\n") == "ok\n"
    expect paused.wait_for_exit(100ms) == 0
    expect has_status("day used=5000/5000 window=24h0m0s waiting=1 ")
  })
}

test "a report that makes room for all lets another key's call past the paused key's"
    with scenarios {
  with_key_paused(() => {
    receipt = reserve("3000 day")
    paused = start_command("acquire keyA day=2000")
    expect paused.wait_for_exit(1s) is none
    other = start_command("acquire keyB day=500")
    expect other.wait_for_exit(1s) is none

    expect spent(receipt, "day=2500") == "ok"
    expect other.wait_for_exit(100ms) == 0
    expect has_status("day used=3000/5000 window=24h0m0s waiting=1 ")
  })
}

test "a withdrawal that makes room for all lets another key's call past the paused key's"
    with scenarios {
  with_key_paused(() => {
    scripts = ["keyA day=3000", "keyA day=2000", "keyB day=2000"].map(limits => {
      script = start_command("acquire {limits}")
      expect script.wait_for_exit(1s) is none
      script
    })

    scripts[1].signal(:kill)
    expect scripts[2].wait_for_exit(100ms) == 0
    expect has_status("day used=2000/5000 window=24h0m0s waiting=1 ")
    expect exchange("try 1 keyB day\n") == "busy\n"
  })
}

// Runs the scene while a backlog of exports waits, with one more call behind it.
fn with_exports(count: Size, last: Str, scene: fn()) {
  with_daemon("export=1/10m hour=1000/1h", () => {
    expect exchange("acquire 1 export\n") == "go\n"
    beside(count, "acquire 1 export", () => {
      wait_for_queue("export", count)
      beside(1, last, () => {
        wait_for_queue("export", count + 1)
        scene()
      })
    })
  })
}

test "a backlog on one limit doesn't shut an idle one" with scenarios {
  with_exports(each(100, 1999), each("acquire 1 export hour", "acquire 1 export hour=1000"), () => {
    expect exchange("estimate 1 hour\n") == "wait 0\n"
    expect exchange("acquire 1 hour\n") == "go\n" and used("hour") == 1
  })
}

test "a call still waits if it would delay one that's behind a short backlog" with scenarios {
  with_daemon("export=1/10m hour=1000/1h", () => {
    expect exchange("acquire 1 export\n") == "go\n"
    scripts = ["export", "export", "export hour=1000", "hour"].map(limits => {
      script = start_command("acquire {limits}")
      expect script.wait_for_exit(1s) is none
      script
    })

    expect scripts[2].stderr().starts_with("pacer: waiting about 179")
    expect scripts[3].stderr().starts_with("pacer: waiting about 539")
    expect scripts[2].wait_for_exit(30m) == 0
    expect scripts[3].wait_for_exit(59m) is none and scripts[3].wait_for_exit(2m) == 0
  })
}

test "calls that name two limits aren't a backlog" with scenarios {
  with_daemon("export=1/10m key=10/1s hour=1000/1h", () => {
    expect exchange("acquire 1 export\n") == "go\n"
    beside(10, "acquire 1 export key", () => {
      wait_for_queue("export", 10)
      last = start_command("acquire export hour=1000")
      wait(1s)
      expect last.stderr().starts_with("pacer: waiting about 659")
      expect (seconds_to_wait("hour") + 30) / 60 == 170
      expect exchange("try 1 hour\n") == "go\n"
    })
  })
}
