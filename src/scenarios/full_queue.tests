// What a queue with no places left turns away, and what it still lets by.
import tasks
import server/scenarios { CommandResult, kill, send_sigterm, set_disk_fault, wait }
import ../main {
  beside, exchange, has_status, pacer, reserve, restart, seconds_to_wait, turned_away, used,
  wait_for_queue, with_daemon,
}

// Runs the scene while a batch job's calls wait for tomorrow's quota.
fn with_batch_waiting(count: Size, scene: fn()) {
  with_daemon("second=10/1s export=5/1d search=100/1h", () => {
    expect exchange("acquire 4 second export\n") == "go\n"
    beside(count, "acquire 5 second export", () => {
      wait_for_queue("export", count)
      scene()
    })
  })
}

test "a call that needn't wait goes past a full queue, and is charged and saved" with scenarios {
  with_batch_waiting(2000, () => {
    expect exchange("acquire 1 search\n") == "go\n"
    expect has_status("search used=1/100 window=1h0m0s waiting=0 ")
    expect has_status("export used=4/5 window=24h0m0s waiting=2000 ")
    kill()
    restart()
    expect used("search") == 1
  })
}

test "a full queue lets a call by that shares a limit, unless it would delay a waiter"
    with scenarios {
  with_batch_waiting(2000, () => {
    expect exchange("acquire 1 export search\n") == turned_away
    expect pacer("acquire export").exit_code == 3
    expect used("export") == 4 and used("search") == 0
    expect pacer("acquire second search") == CommandResult {}

    expect exchange("acquire 6 export\n") == "impossible export allows a cost of at most 5\n"
    expect exchange("acquire 1 nope\n") == "invalid there is no limit named nope\n"
  })
}

test "a full queue lets a call by as soon as its window has room again" with scenarios {
  with_batch_waiting(2000, () => {
    for _ in 0..2 {
      wait(1s)
      expect exchange("acquire 10 second\n") == "go\n"
      expect exchange("acquire 1 second\n") == turned_away
    }
  })
}

test "a full queue turns away a call that would wait for a pause or a slowed pace" with scenarios {
  with_batch_waiting(2000, () => {
    expect exchange("refused 60000 search\n") == "ok\n"
    expect exchange("acquire 1 search\n") == turned_away
    expect exchange("estimate 1 search\n") == "wait 60000\n"

    // The first call after the pause leaves a gap.
    wait(1m)
    expect exchange("acquire 1 search\n") == "go\n"
    expect exchange("acquire 1 search\n") == turned_away

    expect exchange("refused 60000 search\n") == "ok\n"
    expect exchange("resume search\n") == "ok\n"
    expect exchange("acquire 1 search\n") == "go\n"
  })
}

test "calls that reach a full queue together are each judged after the grants before them"
    with scenarios {
  free_places = each(0, 1)
  with_batch_waiting(2000 - free_places, () => {
    (replies, _) = tasks.all(
      () => tasks.map_index(30, _ => exchange("acquire 10 search\n")),
      () => {
        wait(1s)
        expect has_status("search used=100/100 window=1h0m0s waiting={free_places} ")
        expect has_status("export used=4/5 window=24h0m0s waiting={2000 - free_places} ")
        send_sigterm()
      },
    )
    expect replies.count(reply => reply == "go\n") == 10
    expect replies.count(reply => reply.starts_with("wait 3600000\n")) == free_places
    expect replies.count(reply => reply == turned_away) == 20 - free_places
  })
}

test "a full queue treats reserve as it does acquire" with scenarios {
  with_batch_waiting(2000, () => {
    _ = reserve("1 second search=100")
    expect exchange("reserve 1 search\n") == turned_away and used("search") == 100
  })
}

test "a full queue doesn't turn a try away" with scenarios {
  with_daemon("tokens=1000/1m search=100/1h", () => {
    expect exchange("acquire 100 search\n") == "go\n"
    beside(2000, "acquire 1 search", () => {
      wait_for_queue("search", 2000)
      expect exchange("acquire 1 search\n") == turned_away
      expect exchange("try 1 tokens\n") == "go\n" and exchange("try 1 search\n") == "busy\n"
    })
  })
}

test "a full queue doesn't turn an estimate away" with scenarios {
  with_batch_waiting(2000, () => {
    expect exchange("estimate 1 search\n") == "wait 0\n"
    expect (seconds_to_wait("-c 5 second export") + 43_200) / 86_400 == 2001
    expect used("export") == 4 and used("search") == 0
  })
}

test "no call goes past a full queue while the disk fails" with scenarios {
  with_batch_waiting(2000, () => {
    set_disk_fault(:full)
    for _ in 0..2 {
      expect exchange("acquire 1 search\n") == "unavailable the grant couldn't be saved\n"
    }

    expect used("search") == 0
  })
}

test "a caller that has closed its connection isn't charged at a full queue" with scenarios {
  with_batch_waiting(each(0, 2000), () => {
    expect exchange("acquire 1 search\n", closes_early: true)
      == "invalid keep the connection open until the last reply\n"
    expect used("search") == 0
  })
}
