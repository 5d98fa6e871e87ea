// These tests run the real main on a simulated machine.
import net
import sim
import tasks
import server/scenarios {
  CommandResult, becomes_true, kill, main_host, move_clock, power_loss, read_file_bytes,
  run_command, send_sigterm, set_disk_fault, start, start_command, wait, write_file,
}
import server/wal

const usual_limits = "second=2/1s minute=5/1m day=100/1d"

// Runs the scene on a machine that has no daemon yet.
pub fn on_machine(files: [(Str, [u8])] = [], scene: fn()) {
  scenarios.run(main, autostart: false, settings: ["PACER_SOCKET=pacer.sock"], files: files, scene)
}

// The limits are written as `--limit` takes them, with spaces in between.
pub fn serve_command(limits: Str = usual_limits, recovery: Str? = none) -> Text {
  var command = "serve --state=state"
  for limit in limits.words() { command.add(" --limit={limit}") }
  if recovery is some(length) { command.add(" --recovery={length}") }
  command
}

// Starts the daemon, after shutting down any that's running.
pub fn start_daemon(limits: Str = usual_limits, recovery: Str? = none) {
  start(serve_command(limits, recovery).words().map(word => "{word}"))
}

// Starts the daemon as it was last started.
pub fn restart() { start([]) }

pub fn with_daemon(limits: Str = usual_limits, recovery: Str? = none, scene: fn()) {
  on_machine(() => {
    start_daemon(limits, recovery)
    scene()
  })
}

pub type Ending = shutdown | kill | power_cut

pub fn Ending.happen(self) {
  match self {
    :shutdown => send_sigterm()
    :kill => kill()
    :power_cut => power_loss()
  }
}

// Sends bytes over the socket, and returns all that the daemon sends until it closes.
pub fn exchange(request: [u8], closes_early: Bool = false) -> Text {
  main_host().run_function(() => {
    var replies = List<u8>()
    {
      connection = net.connect_at("pacer.sock")
      connection.add(request)
      if closes_early { Net.shutdown(connection) }
      while connection.next() is some(chunk) { replies.append(chunk) }
    } catch _ {
      replies.extend("(broken)")
    }

    replies.utf8_lossy().lines().map(line => rounded(line) + "\n").join("")
  })
}

// Each message takes a simulated millisecond, so estimates are compared to the nearest 100 ms.
fn rounded(line: Str) -> Text {
  ms = line.strip_prefix("wait ")?.to_int() else return line
  "wait {(ms + 50) / 100 * 100}"
}

pub fn is_invalid(request: Str) -> Bool { exchange("{request}\n").starts_with("invalid ") }

// Returns the receipt of a call that has to go at once.
pub fn reserve(arguments: Str) -> Text {
  reply = exchange("reserve {arguments}\n")
  reply.trim().strip_prefix("go ") else panic("the reply is {reply}")
}

pub fn spent(receipt: Str, costs: Str) -> Text { exchange("spent {receipt} {costs}\n").trim() }

pub fn pacer(arguments: Str) -> CommandResult { run_command(arguments) }

// Runs a command that has to succeed.
pub fn run(arguments: Str) { expect pacer(arguments).exit_code == 0 }

// Runs a command that has to succeed, and returns when it ended.
pub fn time_of(arguments: Str) -> MonotonicTime {
  run(arguments)
  Clock.monotonic()
}

pub fn seconds_to_wait(arguments: Str) -> Int {
  seconds = pacer("estimate {arguments}").stdout.trim().to_float() else panic("it isn't a number")
  seconds.round().to_int() else panic("it's out of range")
}

pub fn has_status(part: Str) -> Bool { exchange("status\n").contains(part) }

pub fn used(name: Str) -> Int {
  status = pacer("status").stdout
  (_, after) = status.cut_text("{name} used=")
  after?.cut('/').0.to_int() else panic("the status lacks {name}")
}

pub fn hours_paused(name: Str) -> Int {
  line = pacer("status").stdout.lines().first_where(line => line.starts_with(name))
  ms = line?.cut_last('=').1?.to_int() else panic("the status lacks {name}")
  (ms + 1_800_000) / 3_600_000
}

pub fn log_size() -> Int {
  ["state/use.0", "state/use.1"].sum(path => read_file_bytes(path)?.size else 0)
}

// Runs the scene while this many callers send the same request, and stay connected.
pub fn beside(count: Size, request: Str, scene: fn()) {
  tasks.cancel_when(
    scene,
    () => main_host().run_function(() => stay_connected(count, request) catch e { panic("{e}") }),
  )
}

fn stay_connected(count: Size, request: Str) {
  _connections = List.filled_by(count, _ => {
    connection = net.connect_at("pacer.sock")
    connection.add("{request}\n")
    connection
  })

  _ = tasks.sleep(forever)
}

// Returns once this many calls are waiting for the limit.
pub fn wait_for_queue(name: Str, count: Size) {
  expect becomes_true(1m, () => {
    exchange("status\n").lines().any(line => {
      line.starts_with("limit {name} ") and line.contains(" waiting={count} ")
    })
  })
}

pub const turned_away = "unavailable 2000 calls are waiting already\n"

test "a wrong or impossible request is refused at once" with scenarios {
  with_daemon(() => {
    expect exchange("acquire 3 minute second\n") == "impossible second allows a cost of at most 2\n"
    expect exchange("acquire 1 hour\n") == "invalid there is no limit named hour\n"
    expect exchange("hello\n").starts_with("invalid expected acquire")
    expect exchange("x".repeat(20_000)) == "invalid a request is at most 16384 bytes\n"
  })
}

test "a waiting caller that closes its sending side is told why it gets no turn" with scenarios {
  with_daemon(() => {
    expect exchange("acquire 5 minute\n") == "go\n"
    expect exchange("acquire 1 minute\n", closes_early: true)
      == "wait 60000\ninvalid keep the connection open until the last reply\n"
  })
}

test "acquire returns when the call may be made" with scenarios {
  with_daemon(() => {
    expect pacer("acquire --cost 5 minute") == CommandResult {}
    began = Clock.monotonic()
    expect seconds_to_wait("minute") == 60

    result = pacer("acquire minute second")
    expect result.exit_code == 0 and result.stderr.starts_with("pacer: waiting about 59.9")
    expect 59.9s < Clock.monotonic() - began < 60.1s
    expect pacer("acquire -q -c 2 second") == CommandResult {}
  })
}

test "each kind of failure has its exit code" with scenarios {
  with_daemon(() => {
    expect pacer("acquire -c 6 minute")
      == CommandResult { exit_code: 1, stderr: "pacer: minute allows a cost of at most 5\n" }
    expect pacer("acquire hour")
      == CommandResult { exit_code: 2, stderr: "pacer: there is no limit named hour\n" }
    for wrong in ["acquire", "acquire -c 0 minute", "refused --retry-after=-1s minute", "serve"] {
      expect pacer(wrong).exit_code == 2
    }

    expect pacer("serve --state s --limit a=1/1s --limit a=2/1h").stderr
      .contains("has the same name twice")
    expect run_command("--socket other.sock acquire minute").exit_code == 3
  })
}

test "--retry-after is never rounded down" with scenarios {
  on_machine(() => {
    (request, _) = tasks.all(
      () => main_host().run_function(() => overhear() catch e { panic("{e}") }),
      () => {
        wait(1s)
        pacer("refused --retry-after 2000001us day")
      },
    )
    expect request == "refused 2001 day\n"
  })
}

// Stands in for the daemon, and returns the first request.
fn overhear() -> Text {
  socket = net.listen_at("pacer.sock")
  :ok(connection) = socket.next_client() else panic("a client connects")
  (connection.next() else panic("a client sends a request")).utf8_lossy()
}

test "a shutdown sends waiting scripts away without permission" with scenarios {
  on_machine(() => {
    server = start_command(serve_command())
    wait(1s)
    run("acquire -c 5 minute")
    waiting = start_command("acquire minute")
    wait(1s)

    server.signal(:term)
    expect waiting.wait_for_exit(1s) == 3 and server.wait_for_exit(1s) == 0
    expect waiting.stderr().ends_with("pacer: the daemon is stopping\n")
  })
}

test "a call that gets its turn as a shutdown sends an older one away is charged" with scenarios {
  on_machine(() => {
    server = start_command(serve_command())
    wait(1s)
    run("acquire minute")
    expensive = start_command("acquire -c 5 minute")
    wait(1s)
    cheap = List.filled_by(3, _ => start_command("acquire minute day"))
    wait(1s)

    sim.set_max_delay(5ms)
    simulate(only: [], () => {
      server.signal(:term)
      expect server.wait_for_exit(1s) == 0
    })

    exit_codes = cheap.map(script => script.wait_for_exit(1s))
    expect expensive.wait_for_exit(1s) == 3 and exit_codes.all(code => code == 0 or code == 3)

    heard = exit_codes.count(code => code == 0)
    sim.note_untested("no call got its turn during the shutdown", unless: heard > 0)
    start_daemon()
    expect used("minute") == 1 + heard and used("day") == heard
  })
}

test "use and pauses outlast a shutdown, a kill and a power cut" with scenarios {
  with_daemon(() => {
    run("acquire -c 5 minute")
    wait(10s)
    run("refused --retry-after 30s second day")
    each(Ending.all).happen()
    wait(10s)
    restart()
    expect seconds_to_wait("minute") == 40 and seconds_to_wait("second") == 20
    expect seconds_to_wait("day") == 20
    expect pacer("status").stdout.contains("pace=50%")
  })
}

const boot_id = "/proc/sys/kernel/random/boot_id"
const first_boot: [(Str, [u8])] = [(boot_id, "first\n")]

test "changing the date neither frees a window nor holds it up" with scenarios {
  on_machine(first_boot, () => {
    start_daemon()
    run("acquire -c 5 minute")
    move_clock(each(24h, -24h))
    expect seconds_to_wait("minute") == 60

    // Nor does it while the daemon is down, as long as the machine stays up.
    kill()
    move_clock(each(24h, -24h))
    wait(10s)
    restart()
    expect seconds_to_wait("minute") == 50
  })
}

test "a date that's put right some time before a reboot frees no window" with scenarios {
  on_machine(first_boot, () => {
    start_daemon()
    run("acquire -c 100 day")
    move_clock(24h)
    wait(10m)
    power_loss()
    write_file(boot_id, "second\n")
    restart()
    expect used("day") == 100
  })
}

test "a date that's wrong only while a snapshot is taken frees no window" with scenarios {
  on_machine(first_boot, () => {
    start_daemon()
    wait(3s)
    run("acquire -c 100 day")

    // There's a snapshot when a failing disk is back, and otherwise after an hour.
    if each(true, false) {
      set_disk_fault(:error)
      expect pacer("acquire second").exit_code == 3
    } else {
      wait(59m + 50s)
    }

    wait(each(0..10) * 1s)
    move_clock(-24h)
    set_disk_fault(:ok)
    wait(6s)
    move_clock(24h)

    wait(10m)
    power_loss()
    write_file(boot_id, "second\n")
    restart()
    expect used("day") == 100
  })
}

type DateChanges = List<i16> where it.size <= 3  // in minutes

test "however the date changes while the daemon runs, a reboot changes no wait" (
  changes: DateChanges,
  ending: Ending,
) with scenarios {
  on_machine(first_boot, () => {
    start_daemon()
    began = time_of("acquire -c 100 day")
    run("refused --retry-after 1d minute")
    for minutes in changes {
      wait(40m)
      move_clock(Int(minutes) * 1m)
    }

    // Without a warning, the daemon needs a moment to have seen the change.
    if ending is not :shutdown { wait(11s) }
    ending.happen()
    wait(5m)
    write_file(boot_id, "second\n")
    restart()

    left = (24h - (Clock.monotonic() - began) + 500ms).seconds()
    expect seconds_to_wait("day") == left and seconds_to_wait("minute") == left
  })
}

test "a limit that's left out for a while, and then lowered, keeps its use" with scenarios {
  with_daemon(() => {
    run("acquire -c 60 day")
    start_daemon("other=1/1s")
    run("acquire other")
    wait(2h)  // The log is compacted meanwhile.
    start_daemon("day=50/1d")
    expect used("day") == 60 and seconds_to_wait("day") / 60 is 1319 | 1320
  })
}

test "a window that's lengthened, and then left out, keeps its use for the new length"
    with scenarios {
  with_daemon(() => {
    run("acquire -c 5 minute")
    start_daemon("minute=5/1d")
    wait(10m)
    start_daemon("other=1/1s")
    run("acquire other")
    wait(2h)  // The log is compacted meanwhile.
    start_daemon("minute=5/1d")
    expect used("minute") == 5
  })
}

test "use and pauses outlast the compaction of the log" with scenarios {
  with_daemon(() => {
    for _ in 0..20 { run("acquire -c 5 day") }
    run("refused --retry-after 3h minute")
    full_size = log_size()
    wait(2h)
    expect log_size() < full_size / 2

    each(Ending.all).happen()
    restart()
    expect used("day") == 100 and seconds_to_wait("day") == 22 * 3600
    expect seconds_to_wait("minute") == 3600
  })
}

test "a log with an entry that can't be read stops the daemon from starting" with scenarios {
  with_daemon(() => {
    run("acquire day")
    send_sigterm()
    main_host()
      .run_function(
        () => {
          var log = wal.open_blocking("state", "use", _ => true)
          log.append("not an entry")
        } catch e {
          panic("{e}")
        }
      )

    result = pacer(serve_command())
    expect result.exit_code == 4 and result.stderr.contains("can't replay its record")
  })
}

test "a second daemon can't share the state or take the socket" with scenarios {
  with_daemon(() => {
    expect pacer("--socket other.sock serve --state state --limit a=1/1s").exit_code == 3
    expect pacer("serve --state other --limit a=1/1s").exit_code == 1
    run("acquire second")
  })
}
