// Stopping and starting: what outlasts a run, whatever happens to the limits or the date.
import bytes
import codec
import sim
import server/scenarios {
  kill, main_host, move_clock, power_loss, send_sigterm, set_disk_fault, start_command, wait,
  write_file,
}
import server/wal
import ../main {
  Ending, has_status, hours_paused, log_size, on_machine, pacer, restart, run, seconds_to_wait,
  serve_command, spent, start_daemon, time_of, used, with_daemon,
}
import ../memory { Entry }

test "a shutdown sends waiting scripts away without permission" with scenarios {
  on_machine(() => {
    server = start_command(serve_command())
    wait(1s)
    run("acquire -c 5 minute")
    waiting = start_command("acquire minute")
    wait(1s)

    server.signal(:term)
    expect waiting.wait_for_exit(1s) == 3 and server.wait_for_exit(1s) == 0
    expect waiting.stderr().ends_with("pacer: the daemon is stopping\n")
  })
}

test "a call that gets its turn as a shutdown sends an older one away is charged" with scenarios {
  on_machine(() => {
    server = start_command(serve_command())
    wait(1s)
    run("acquire minute")
    expensive = start_command("acquire -c 5 minute")
    wait(1s)
    cheap = List.filled_by(3, _ => start_command("acquire minute day"))
    wait(1s)

    sim.set_max_delay(5ms)
    simulate(only: [], () => {
      server.signal(:term)
      expect server.wait_for_exit(1s) == 0
    })

    exit_codes = cheap.map(script => script.wait_for_exit(1s))
    expect expensive.wait_for_exit(1s) == 3 and exit_codes.all(code => code == 0 or code == 3)

    heard = exit_codes.count(code => code == 0)
    sim.note_untested("no call got its turn during the shutdown", unless: heard > 0)
    start_daemon()
    expect used("minute") == 1 + heard and used("day") == heard
  })
}

test "a second daemon can't share the state or take the socket" with scenarios {
  with_daemon(() => {
    expect pacer("--socket other.sock serve --state state --limit a=1/1s").exit_code == 3
    expect pacer("serve --state other --limit a=1/1s").exit_code == 1
    run("acquire second")
  })
}

// Adds to the log while no daemon is running.
fn append_to_log(record: [u8]) {
  main_host().run_function(() => {
    {
      var log = wal.open_blocking("state", "use", _ => true)
      log.append(record)
    } catch e {
      panic("{e}")
    }
  })
}

test "a log with an entry that can't be read stops the daemon from starting" with scenarios {
  with_daemon(() => {
    run("acquire day")
    send_sigterm()
    append_to_log("not an entry")
    result = pacer(serve_command())
    expect result.exit_code == 4 and result.stderr.contains("can't replay its record")
  })
}

// An earlier version wrote these entries, with the limits and the recovery of the test below. It
// was sent `reserve 600 day` and `refused 0 day`, and 7.5 s later `refused 3600000 second day`.
const earlier_log = """
  84c60dba78e79663ec82c579d8c6832b08cb5c41711e4638083ea1680619c832e000600060

  84c60dba78e79663ec82c579d8c6832b08cb5c41711e32ce083ea168061938c7e019709461c138af85a558766bc7
  7035ab3afe4f72307863653739323735666266393000e062436461791958026001a106fd01df3048550fa0c0abb3
  c2604364617984a38fcb956d9884b5186400001970941958021c0060d71d1460

  84c60dba78e79663ec82c579d8c6832b08cb5c41711efadd083ea1680619d8d6e01910a461c138af85a558766bc7
  7035ab3afe4f723078636537393237356662663930001910a462436461791958026001a106fd01df3048550fa0c0
  abb3c2a102ad4264db1910a41958024364617984a38fcb956d9884b5186400001970943957021c0060d71d1460

  84c60dba78e79663ec82c579d8c6832b08cb5c41711edee5083ea1680619a8dee019e0ab6001a106fd01df304855
  0fa0c0abb3c2604364617984a38fcb956d9884b51832001a20ee0f197094001c0060d71d1460

  84c60dba78e79663ec82c579d8c6832b08cb5c41711e5c727b3ea168061ae06a73e01a1838736001a206fd01df30
  48550fa0c0abb3c260467365636f6e6484a38fcb956d9884b51832001b18dc06d700001a40420f60604364617984
  a38fcb956d9884b5186418b91b18dc06d7197094001c0060d71d1460
  """

fn earlier_entries() -> List<List<u8>> {
  earlier_log.split_text("\n\n").map(entry => {
    codec.from_hex(entry.replace("\n", "")) else panic("it's hex")
  })
}

test "entries are written just as the earlier version wrote them" {
  for saved in earlier_entries() {
    expect bytes.try_decode<Entry>(saved) is some(entry) and bytes.encode(entry) == saved
  }
}

test "an earlier version's log loads, with its pauses, paces and receipts" with scenarios {
  on_machine(() => {
    for entry in earlier_entries() { append_to_log(entry) }
    start_daemon("second=10/1s day=5000/1d", recovery: "10s")
    expect hours_paused("second") == 1 and hours_paused("day") == 1
    expect has_status("second used=0/10 window=1s waiting=0 pace=50% ")
    expect has_status("day used=600/5000 window=24h0m0s waiting=0 pace=400% ")
    expect spent("r0xce79275fbf90", "day=100") == "ok" and used("day") == 100
  })
}

test "use and pauses outlast a shutdown, a kill and a power cut" with scenarios {
  with_daemon(() => {
    run("acquire -c 5 minute")
    wait(10s)
    run("refused --retry-after 30s second day")
    each(Ending.all).happen()
    wait(10s)
    restart()
    expect seconds_to_wait("minute") == 40 and seconds_to_wait("second") == 20
    expect seconds_to_wait("day") == 20
    expect pacer("status").stdout.contains("pace=50%")
  })
}

test "use and pauses outlast the compaction of the log" with scenarios {
  with_daemon(() => {
    for _ in 0..20 { run("acquire -c 5 day") }
    run("refused --retry-after 3h minute")
    full_size = log_size()
    wait(2h)
    expect log_size() < full_size / 2

    each(Ending.all).happen()
    restart()
    expect used("day") == 100 and seconds_to_wait("day") == 22 * 3600
    expect seconds_to_wait("minute") == 3600
  })
}

test "a limit that's left out for a while, and then lowered, keeps its use" with scenarios {
  with_daemon(() => {
    run("acquire -c 60 day")
    start_daemon("other=1/1s")
    run("acquire other")
    wait(2h)  // The log is compacted meanwhile.
    start_daemon("day=50/1d")
    expect used("day") == 60 and seconds_to_wait("day") / 60 is 1319 | 1320
  })
}

test "a window that's lengthened, and then left out, keeps its use for the new length"
    with scenarios {
  with_daemon(() => {
    run("acquire -c 5 minute")
    start_daemon("minute=5/1d")
    wait(10m)
    start_daemon("other=1/1s")
    run("acquire other")
    wait(2h)  // The log is compacted meanwhile.
    start_daemon("minute=5/1d")
    expect used("minute") == 5
  })
}

const boot_id = "/proc/sys/kernel/random/boot_id"
const first_boot: [(Str, [u8])] = [(boot_id, "first\n")]

test "changing the date neither frees a window nor holds it up" with scenarios {
  on_machine(first_boot, () => {
    start_daemon()
    run("acquire -c 5 minute")
    move_clock(each(24h, -24h))
    expect seconds_to_wait("minute") == 60

    // Nor does it while the daemon is down, as long as the machine stays up.
    kill()
    move_clock(each(24h, -24h))
    wait(10s)
    restart()
    expect seconds_to_wait("minute") == 50
  })
}

test "a date that's put right some time before a reboot frees no window" with scenarios {
  on_machine(first_boot, () => {
    start_daemon()
    run("acquire -c 100 day")
    move_clock(24h)
    wait(10m)
    power_loss()
    write_file(boot_id, "second\n")
    restart()
    expect used("day") == 100
  })
}

test "a date that's wrong only while a snapshot is taken frees no window" with scenarios {
  on_machine(first_boot, () => {
    start_daemon()
    wait(3s)
    run("acquire -c 100 day")

    // There's a snapshot when a failing disk is back, and otherwise after an hour.
    if each(true, false) {
      set_disk_fault(:error)
      expect pacer("acquire second").exit_code == 3
    } else {
      wait(59m + 50s)
    }

    wait(each(0..10) * 1s)
    move_clock(-24h)
    set_disk_fault(:ok)
    wait(6s)
    move_clock(24h)

    wait(10m)
    power_loss()
    write_file(boot_id, "second\n")
    restart()
    expect used("day") == 100
  })
}

type DateChanges = List<i16> where it.size <= 3  // in minutes

test "however the date changes while the daemon runs, a reboot changes no wait" (
  changes: DateChanges,
  ending: Ending,
) with scenarios {
  on_machine(first_boot, () => {
    start_daemon()
    began = time_of("acquire -c 100 day")
    run("refused --retry-after 1d minute")
    for minutes in changes {
      wait(40m)
      move_clock(Int(minutes) * 1m)
    }

    // Without a warning, the daemon needs a moment to have seen the change.
    if ending is not :shutdown { wait(11s) }
    ending.happen()
    wait(5m)
    write_file(boot_id, "second\n")
    restart()

    left = (24h - (Clock.monotonic() - began) + 500ms).seconds()
    expect seconds_to_wait("day") == left and seconds_to_wait("minute") == left
  })
}
