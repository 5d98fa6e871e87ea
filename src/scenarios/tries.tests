// Calls that go now or not at all.
import sim
import tasks
import server/scenarios { CommandResult, power_loss, set_disk_fault, start_command, wait }
import ../main {
  Ending, exchange, has_status, is_invalid, log_size, pacer, restart, seconds_to_wait, time_of,
  used, with_daemon,
}

const lookups = "tokens=1000/1m search=100/1h"

test "a try is charged to all of its limits, or is busy and charged to none" with scenarios {
  with_daemon(lookups, () => {
    expect exchange("try 3 tokens search\n") == "go\n"
    expect pacer("try tokens search=97") == CommandResult {}
    expect used("tokens") == 4 and used("search") == 100

    saved = log_size()
    expect exchange("try 1 tokens search\n") == "busy\n"
    expect pacer("try search")
      == CommandResult { exit_code: 5, stderr: "pacer: busy, as the limits can't spare that now\n" }
    expect used("tokens") == 4 and used("search") == 100 and log_size() == saved
    expect exchange("status\n").count(" waiting=0 ") == 2
  })
}

test "a wrong or impossible try is refused as an acquire is" with scenarios {
  with_daemon(lookups, () => {
    expect exchange("try 1001 tokens\n") == "impossible tokens allows a cost of at most 1000\n"
    expect pacer("try --cost 1001 tokens").exit_code == 1
    for wrong in ["1", "0 tokens", "1 nonesuch", "1 tokens tokens=5"] {
      expect is_invalid("try {wrong}") and pacer("try --cost {wrong}").exit_code == 2
    }

    expect exchange("try 1 tokens\n", closes_early: true)
      == "invalid keep the connection open until the last reply\n"
    expect used("tokens") == 0 and used("search") == 0
  })
}

test "a paused limit has nothing to spare" with scenarios {
  with_daemon(lookups, () => {
    expect exchange("refused 60000 search\n") == "ok\n"
    expect exchange("try 1 tokens search\n") == "busy\n" and exchange("try 1 tokens\n") == "go\n"
    expect exchange("resume search\n") == "ok\n"
    expect exchange("try 1 tokens search\n") == "go\n"
    expect used("tokens") == 2 and used("search") == 1
  })
}

test "a limit has nothing to spare in the gap of a slowed pace" with scenarios {
  with_daemon(lookups, () => {
    expect exchange("refused 0 search\n") == "ok\n"
    wait(2s)
    expect exchange("try 1 search\n") == "go\n"
    expect exchange("try 1 search\n") == "busy\n" and used("search") == 1
  })
}

test "a try goes ahead of a waiting call, and an acquire still doesn't" with scenarios {
  with_daemon(lookups, () => {
    expect exchange("acquire 900 tokens\n") == "go\n"
    waiting = start_command("acquire -c 200 tokens")
    expect waiting.wait_for_exit(1s) is none
    expect exchange("try 30 tokens\n") == "go\n"
    expect has_status("tokens used=930/1000 window=1m0s waiting=1 ")
    expect exchange("try 71 tokens\n") == "busy\n"
    expect seconds_to_wait("tokens") == 59
    expect exchange("acquire 1 tokens\n") == "wait 59000\ngo\n"
    expect waiting.wait_for_exit(100ms) == 0
  })
}

test "tries that keep coming don't delay an expensive call" with scenarios {
  with_daemon(() => {
    began = time_of("acquire -c 50 day")
    waiting = start_command("acquire -c 97 day")
    replies = List.filled_by(6, _ => {
      wait(5s)  // They all fall in the same thousandth of the day.
      exchange("try 1 day\n")
    })

    expect replies.join("") == "go\ngo\ngo\nbusy\nbusy\nbusy\n"
    expect waiting.wait_for_exit(24h + 100ms - (Clock.monotonic() - began)) == 0
  })
}

test "tries that come together share the room, and are remembered" with scenarios {
  with_daemon(lookups, () => {
    replies = tasks.map_index(30, _ => exchange("try 10 search\n"))
    expect replies.count(reply => reply == "go\n") == 10
    expect replies.count(reply => reply == "busy\n") == 20
    each(Ending.all).happen()
    restart()
    expect used("search") == 100 and exchange("try 1 search\n") == "busy\n"
  })
}

test "tries that take turns to be judged share just the room that a waiting call leaves"
    with scenarios {
  with_daemon(lookups, () => {
    expect exchange("acquire 900 tokens\n") == "go\n"
    waiting = start_command("acquire -c 970 tokens")
    wait(1s)
    sim.set_max_delay(5ms)
    replies = simulate(only: [], () => tasks.map_index(5, _ => exchange("try 10 tokens\n")))
    expect replies.sorted() == ["busy\n", "busy\n", "go\n", "go\n", "go\n"]
    expect waiting.wait_for_exit(59.1s) == 0
  })
}

test "a try isn't granted or charged while the disk fails" with scenarios {
  with_daemon(lookups, () => {
    set_disk_fault(each(:full, :error, :error_after(0)))
    expect exchange("try 1 search\n") == "unavailable the grant couldn't be saved\n"
    expect pacer("try search").exit_code == 3 and used("search") == 0
  })
}

test "whatever fails, a try that got go is remembered, in both limits or neither" with scenarios {
  with_daemon("day=2/1d week=500/7d", () => {
    results = simulate(() => tasks.map_index(3, _ => pacer("try week day")))
    power_loss()
    restart()

    heard = results.count(result => result.exit_code == 0)
    expect heard <= used("day") <= 2 and used("week") == used("day")
  })
}
