// What scripts are told, and what's remembered, when the disk or the machine fails.
import tasks
import server/scenarios { CommandResult, kill, power_loss, set_disk_fault, start_command, wait }
import ../main {
  Ending, hours_paused, pacer, restart, run, seconds_to_wait, time_of, used, with_daemon,
}

test "nothing is granted or charged while the disk fails" with scenarios {
  with_daemon(() => {
    set_disk_fault(each(:full, :error))
    expect pacer("acquire day")
      == CommandResult { exit_code: 3, stderr: "pacer: the grant couldn't be saved\n" }
    expect pacer("refused second").exit_code == 3 and used("day") == 0

    set_disk_fault(:ok)
    wait(5s)
    run("acquire day")
    power_loss()
    restart()
    expect used("day") == 1
  })
}

test "a grant whose sync fails is given back, in the log too" with scenarios {
  with_daemon(() => {
    run("acquire day")
    set_disk_fault(:error_after(0))
    expect pacer("acquire -c 10 day").exit_code == 3 and used("day") == 1

    set_disk_fault(:ok)
    wait(each(1m, 2h))  // The longer wait has a compaction.
    for _ in 0..2 { run("acquire day") }
    kill()
    restart()
    expect used("day") == 3
  })
}

test "a call that a failing disk turned away isn't charged by a later restart" with scenarios {
  with_daemon(() => {
    set_disk_fault(:error_after(0))
    expect pacer("acquire -c 100 day").exit_code == 3

    set_disk_fault(:ok)
    wait(30m)
    restart()
    expect used("day") == 0
  })
}

test "a settlement that's saved late doesn't undo the pause that it's saved with" with scenarios {
  with_daemon(() => {
    set_disk_fault(:error_after(0))
    expect pacer("acquire day").exit_code == 3

    set_disk_fault(:ok)
    wait(1m)
    run("refused --retry-after 1h day")
    restart()
    expect used("day") == 0 and seconds_to_wait("day") == 3600
  })
}

test "a slow disk doesn't bring two grants closer than their window" with scenarios {
  with_daemon(() => {
    set_disk_fault(:slow(5s))
    slow = start_command("acquire -c 2 second")
    wait(1s)
    set_disk_fault(:ok)
    (first, next) = tasks.all(
      () => {
        expect slow.wait_for_exit(1m) == 0
        Clock.monotonic()
      },
      () => time_of("acquire second"),
    )
    expect next - first >= 1s
  })
}

table Attempt | arguments: Str {
  acquire     | "acquire day"
  refuse      | "refused --retry-after 9h day"
  resume      | "resume day"
}

type Attempts = List<Attempt> where 1 <= it.size <= 4

test "soon after a failing disk is back, a restart changes no use and no pause" (
  attempts: Attempts,
  ending: Ending,
) with scenarios {
  with_daemon(() => {
    set_disk_fault(each(:full, :error, :error_after(0), :error_after(1)), optional: true)
    for attempt in attempts {
      script = start_command(attempt.arguments)
      if script.wait_for_exit(5s) is none { script.signal(:kill) }
    }

    wait(each(0s, 1h))  // The longer wait has a compaction that fails.
    set_disk_fault(:ok)
    wait(2m)
    before = (used("day"), hours_paused("day"))
    ending.happen()
    restart()
    expect (used("day"), hours_paused("day")) == before
  })
}

test "whatever fails, a grant that was heard is remembered, in both limits or neither"
    with scenarios {
  with_daemon("day=100/1d week=500/7d", () => {
    run("acquire week day")
    results = simulate(() => tasks.map_index(2, _ => pacer("acquire week day")))
    power_loss()
    restart()

    heard = 1 + results.count(result => result.exit_code == 0)
    expect heard <= used("day") <= 3 and used("week") == used("day")
  })
}

test "whatever fails, a pause that was confirmed is remembered" with scenarios {
  with_daemon(() => {
    report = simulate(() => pacer("refused --retry-after 1d day"))
    power_loss()
    restart()
    if report.exit_code == 0 { expect seconds_to_wait("day") > 23 * 3600 }
  })
}

test "whatever fails during a compaction, use and pauses are remembered" with scenarios {
  with_daemon(() => {
    run("acquire -c 60 day")
    run("refused --retry-after 1d minute")
    wait(59m)
    simulate(() => wait(2m))
    power_loss()
    restart()
    expect used("day") == 60 and seconds_to_wait("minute") > 22 * 3600
  })
}
