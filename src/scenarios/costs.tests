// Costs that differ between limits, and those that are reserved and then reported.
import sim
import tasks
import server/scenarios { CommandResult, kill, power_loss, set_disk_fault, start_command, wait }
import ../main {
  Ending, exchange, is_invalid, pacer, reserve, restart, run, seconds_to_wait, spent, start_daemon,
  used, with_daemon,
}

// These are the limits of a service that counts tokens as well as requests.
const without_burst = "requests=10/1h tokens=1000/1h big=1000000/1h"
const metered = "{without_burst} burst=100/4s"

test "each limit goes by its own cost" with scenarios {
  with_daemon(metered, () => {
    expect exchange("acquire 1 requests tokens=600\n") == "go\n"
    expect used("requests") == 1 and used("tokens") == 600
    expect exchange("estimate 1 requests tokens=400\n") == "wait 0\n"
    expect seconds_to_wait("requests tokens=401") == 3600
    expect start_command("acquire --cost 2 requests tokens=500").wait_for_exit(5s) is none
    expect used("requests") == 1
  })
}

test "a limit's own cost has to fit, and to agree with any other that it's given" with scenarios {
  with_daemon(metered, () => {
    command = each("acquire", "reserve", "estimate")
    expect exchange("{command} 1 requests tokens=1001\n")
      == "impossible tokens allows a cost of at most 1000\n"
    expect is_invalid("acquire 1 tokens=0") and is_invalid("refused 0 tokens=5")
    expect is_invalid("acquire 1 tokens tokens=5") and is_invalid("estimate 1 tokens=1001 tokens")
    for wrong in ["acquire tokens=0", "acquire tokens tokens=5", "resume tokens=5"] {
      expect pacer(wrong).exit_code == 2
    }

    expect exchange("acquire 500 requests=1 tokens tokens=500\n") == "go\n"
    expect used("requests") == 1 and used("tokens") == 500
  })
}

test "reserve waits as acquire does, and prints just its receipt" with scenarios {
  with_daemon(metered, () => {
    first = reserve("80 burst")
    result = pacer("reserve --cost 30 burst requests=1")
    expect result.exit_code == 0 and result.stderr.starts_with("pacer: waiting about 3.9")
    expect result.stdout.lines() is [receipt]
      and receipt != first
      and 1 <= receipt.size <= 64
      and receipt.bytes.all(byte => byte.is_letter() or byte.is_digit())
    expect used("burst") == 30 and used("requests") == 1
    expect pacer("reserve burst=101").exit_code == 1
  })
}

test "a report lets the calls that now fit go in order, unless there's a pause" with scenarios {
  with_daemon(metered, () => {
    receipt = copy pacer("reserve requests tokens=900").stdout.trim()
    expensive = start_command("acquire requests tokens=700")
    wait(1s)
    cheap = start_command("acquire requests tokens=50")
    wait(1s)
    is_paused = each(false, true)
    if is_paused { expect exchange("refused 60000 tokens\n") == "ok\n" }

    expect pacer("spent {receipt} tokens=280") == CommandResult {}
    if is_paused {
      expect expensive.wait_for_exit(1s) is none and used("requests") == 1 and used("tokens") == 280
    } else {
      expect expensive.wait_for_exit(100ms) == 0 and used("requests") == 2 and used("tokens") == 980
    }

    expect cheap.wait_for_exit(1s) is none
  })
}

test "a report doesn't shorten the gap of a slowed pace" with scenarios {
  with_daemon(metered, () => {
    run("refused burst")
    wait(1s)
    expect spent(reserve("100 burst"), "burst=0") == "ok" and used("burst") == 0
    expect seconds_to_wait("burst") == 8
  })
}

test "a wrong report leaves its receipt open, and a right one counts once" with scenarios {
  with_daemon(metered, () => {
    expect exchange("acquire 300 tokens\n") == "go\n"
    receipt = reserve("1 requests tokens=600")
    for wrong in ["requests=0 tokens=601", "burst=0", "tokens", "", "nope=0", "tokens=1 tokens=2"] {
      expect is_invalid("spent {receipt} {wrong}")
        and pacer("spent {receipt} {wrong}").exit_code == 2
    }

    expect used("requests") == 1 and used("tokens") == 900
    expect spent(receipt, each("tokens=100", "tokens=100 requests=1 tokens=100")) == "ok"
    expect used("requests") == 1 and used("tokens") == 400

    expect spent(receipt, "tokens=0") == "stale"
    expect pacer("spent nonesuch tokens=0")
      == CommandResult { stderr: "pacer: the receipt is stale, so nothing was given back\n" }
    expect used("requests") == 1 and used("tokens") == 400
  })
}

test "a report on a limit that isn't served is invalid, even if its receipt isn't open"
    with scenarios {
  with_daemon(metered, () => {
    (open, closed) = (reserve("1 tokens"), reserve("1 tokens"))
    expect spent(closed, "tokens=1") == "ok"
    for receipt in [open, closed, "nonesuch"] {
      expect spent(receipt, "tokens=0 nope=0") == "invalid there is no limit named nope"
    }
  })
}

test "what was spent leaves its window when the grant would have" with scenarios {
  with_daemon(metered, () => {
    receipt = reserve("80 burst")
    wait(2s)
    expect spent(receipt, "burst=30") == "ok" and used("burst") == 30
    wait(1.5s)
    expect used("burst") == 30
    wait(1s)
    expect used("burst") == 0
  })
}

test "a report doesn't change a window that its grant has left" with scenarios {
  with_daemon(metered, () => {
    (receipt, run_out) = (reserve("80 burst tokens"), reserve("10 burst"))
    wait(5s)
    expect exchange("acquire 100 burst\n") == "go\n"
    expect spent(receipt, "burst=0 tokens=10") == "ok" and spent(run_out, "burst=0") == "stale"
    expect used("burst") == 100 and used("tokens") == 10
  })
}

test "scripts that reserve together, and each report twice at once, are refunded once"
    with scenarios {
  with_daemon(metered, () => {
    sim.set_max_delay(5ms)
    replies = simulate(only: [], () => tasks.map_index(3, _ => {
      receipt = reserve("300 tokens")
      tasks.map_index(2, _ => spent(receipt, "tokens=200")).sorted()
    }))

    expect replies.all(pair => pair == ["ok", "stale"]) and used("tokens") == 600
  })
}

test "a receipt's number is never given twice, even without its random part" with scenarios {
  with_daemon(metered, () => {
    first = reserve("1 burst")
    wait(each(0s, 2h))  // The longer wait has a compaction.
    each(Ending.all).happen()
    restart()
    expect reserve("1 burst").cut('x').0 != first.cut('x').0
  })
}

test "receipts and reports outlast a shutdown, a kill and a power cut" with scenarios {
  with_daemon(metered, () => {
    wait(each(0s, 59m))  // After the longer wait, the log is compacted while they're open.
    (first, second) = (reserve("600 tokens"), reserve("300 tokens"))
    expect spent(first, "tokens=100") == "ok"
    wait(each(0s, 5m))
    ending = each(Ending.all)
    ending.happen()
    restart()
    expect used("tokens") == 400

    third = reserve("50 tokens")
    expect third != first and third != second
    expect spent(first, "tokens=0") == "stale" and spent(second, "tokens=0") == "ok"
    expect used("tokens") == 150
    ending.happen()
    restart()
    expect spent(second, "tokens=0") == "stale" and used("tokens") == 150
  })
}

test "a report frees nobody else's use in a window that has been lengthened" with scenarios {
  with_daemon(metered, () => {
    (receipt, run_out) = (reserve("30 burst tokens"), reserve("5 burst"))
    wait(5s)

    // Once a failing disk is back there's a snapshot, which drops the use that has left.
    if each(false, true) { start_daemon(without_burst) }
    is_dropped = each(false, true)
    if is_dropped {
      set_disk_fault(:error)
      expect pacer("acquire big").exit_code == 3
      set_disk_fault(:ok)
      wait(1m)
    }

    start_daemon("{without_burst} burst=100/1h")
    expect exchange("acquire 60 burst\n") == "go\n"
    expect spent(receipt, "burst=0 tokens=10") == "ok" and spent(run_out, "burst=0") == "stale"
    for _ in 0..2 {
      expect used("burst") == (if is_dropped { 60 } else { 65 }) and used("tokens") == 10
      kill()
      start_daemon("{without_burst} burst=100/1h")
    }
  })
}

test "a receipt stays open while its limit is left out, or for a longer window" with scenarios {
  with_daemon(metered, () => {
    receipt = reserve("80 burst")
    start_daemon("{without_burst} burst=100/1d")
    start_daemon(without_burst)
    expect is_invalid("spent {receipt} burst=0")
    wait(2h)  // The log is compacted meanwhile.
    start_daemon("{without_burst} burst=100/1d")
    expect spent(receipt, "burst=30") == "ok" and used("burst") == 30
  })
}

test "a report that can't be saved is safe to send again" with scenarios {
  with_daemon(metered, () => {
    run("acquire tokens=400")
    receipt = reserve("600 tokens")
    wait(1s)
    set_disk_fault(each(:full, :error, :error_after(0)))
    for _ in 0..2 {
      expect spent(receipt, "tokens=300") == "unavailable the report couldn't be saved"
    }

    set_disk_fault(:ok)
    if each(false, true) {
      wait(1m)
    } else {
      power_loss()
      restart()
    }

    is_in_force = used("tokens") == 700
    expect spent(receipt, "tokens=300") == if is_in_force { "stale" } else { "ok" }
    power_loss()
    restart()
    expect used("tokens") == 700
  })
}

test "whatever fails, a receipt that was heard is refunded once, and a report that was isn't lost"
    with scenarios {
  with_daemon(() => {
    run("acquire day=40")
    (grant, report) = simulate(() => {
      result = pacer("reserve day=30")
      (result, pacer("spent {result.stdout.trim()} day=10"))
    })

    power_loss()
    restart()

    if grant.exit_code != 0 {
      expect used("day") is 40 | 70
      return
    }

    if report.exit_code == 0 { expect used("day") == 50 }
    expect pacer("spent {grant.stdout.trim()} day=10").exit_code == 0 and used("day") == 50
  })
}

test "a receipt outlasts a snapshot that's taken while its grant is being saved" with scenarios {
  with_daemon(() => {
    wait(59m + 50s + each(0..8) * 2s)
    set_disk_fault(:slow(3s))
    receipt = reserve("30 day")
    power_loss()
    set_disk_fault(:ok)
    restart()
    expect spent(receipt, "day=10") == "ok" and used("day") == 10
  })
}
