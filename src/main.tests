// These tests run the real main on a simulated machine.
import net
import tasks
import server/scenarios {
  CommandResult, becomes_true, kill, main_host, power_loss, read_file_bytes, run_command,
  send_sigterm, start, wait,
}

const usual_limits = "second=2/1s minute=5/1m day=100/1d"

// Runs the scene on a machine that has no daemon yet.
pub fn on_machine(files: [(Str, [u8])] = [], scene: fn()) {
  scenarios.run(main, autostart: false, settings: ["PACER_SOCKET=pacer.sock"], files: files, scene)
}

// The limits are written as `--limit` takes them, with spaces in between.
pub fn serve_command(limits: Str = usual_limits, recovery: Str? = none) -> Text {
  var command = "serve --state=state"
  for limit in limits.words() { command.add(" --limit={limit}") }
  if recovery is some(length) { command.add(" --recovery={length}") }
  command
}

// Starts the daemon, after shutting down any that's running.
pub fn start_daemon(limits: Str = usual_limits, recovery: Str? = none) {
  start(serve_command(limits, recovery).words().map(word => "{word}"))
}

// Starts the daemon as it was last started.
pub fn restart() { start([]) }

pub fn with_daemon(limits: Str = usual_limits, recovery: Str? = none, scene: fn()) {
  on_machine(() => {
    start_daemon(limits, recovery)
    scene()
  })
}

pub type Ending = shutdown | kill | power_cut

pub fn Ending.happen(self) {
  match self {
    :shutdown => send_sigterm()
    :kill => kill()
    :power_cut => power_loss()
  }
}

// Sends bytes over the socket, and returns all that the daemon sends until it closes.
pub fn exchange(request: [u8], closes_early: Bool = false) -> Text {
  main_host().run_function(() => {
    var replies = List<u8>()
    {
      connection = net.connect_at("pacer.sock")
      connection.add(request)
      if closes_early { Net.shutdown(connection) }
      while connection.next() is some(chunk) { replies.append(chunk) }
    } catch _ {
      replies.extend("(broken)")
    }

    replies.utf8_lossy().lines().map(line => rounded(line) + "\n").join("")
  })
}

// Each message takes a simulated millisecond, so estimates are compared to the nearest 100 ms.
fn rounded(line: Str) -> Text {
  ms = line.strip_prefix("wait ")?.to_int() else return line
  "wait {(ms + 50) / 100 * 100}"
}

pub fn is_invalid(request: Str) -> Bool { exchange("{request}\n").starts_with("invalid ") }

// Returns the receipt of a call that has to go at once.
pub fn reserve(arguments: Str) -> Text {
  reply = exchange("reserve {arguments}\n")
  reply.trim().strip_prefix("go ") else panic("the reply is {reply}")
}

pub fn spent(receipt: Str, costs: Str) -> Text { exchange("spent {receipt} {costs}\n").trim() }

pub fn pacer(arguments: Str) -> CommandResult { run_command(arguments) }

// Runs a command that has to succeed.
pub fn run(arguments: Str) { expect pacer(arguments).exit_code == 0 }

// Runs a command that has to succeed, and returns when it ended.
pub fn time_of(arguments: Str) -> MonotonicTime {
  run(arguments)
  Clock.monotonic()
}

pub fn seconds_to_wait(arguments: Str) -> Int {
  seconds = pacer("estimate {arguments}").stdout.trim().to_float() else panic("it isn't a number")
  seconds.round().to_int() else panic("it's out of range")
}

pub fn has_status(part: Str) -> Bool { exchange("status\n").contains(part) }

pub fn used(name: Str) -> Int {
  status = pacer("status").stdout
  (_, after) = status.cut_text("{name} used=")
  after?.cut('/').0.to_int() else panic("the status lacks {name}")
}

pub fn hours_paused(name: Str) -> Int {
  line = pacer("status").stdout.lines().first_where(line => line.starts_with(name))
  ms = line?.cut_last('=').1?.to_int() else panic("the status lacks {name}")
  (ms + 1_800_000) / 3_600_000
}

pub fn log_size() -> Int {
  ["state/use.0", "state/use.1"].sum(path => read_file_bytes(path)?.size else 0)
}

// Runs the scene while this many callers send the same request, and stay connected.
pub fn beside(count: Size, request: Str, scene: fn()) {
  tasks.cancel_when(
    scene,
    () => main_host().run_function(() => stay_connected(count, request) catch e { panic("{e}") }),
  )
}

fn stay_connected(count: Size, request: Str) {
  _connections = List.filled_by(count, _ => {
    connection = net.connect_at("pacer.sock")
    connection.add("{request}\n")
    connection
  })

  _ = tasks.sleep(forever)
}

// Returns once this many calls are waiting for the limit.
pub fn wait_for_queue(name: Str, count: Size) {
  expect becomes_true(1m, () => {
    exchange("status\n").lines().any(line => {
      line.starts_with("limit {name} ") and line.contains(" waiting={count} ")
    })
  })
}

pub const turned_away = "unavailable 2000 calls are waiting already\n"

test "a wrong or impossible request is refused at once" with scenarios {
  with_daemon(() => {
    expect exchange("acquire 3 minute second\n") == "impossible second allows a cost of at most 2\n"
    expect exchange("acquire 1 hour\n") == "invalid there is no limit named hour\n"
    expect exchange("hello\n").starts_with("invalid expected acquire")
    expect exchange("x".repeat(20_000)) == "invalid a request is at most 16384 bytes\n"
  })
}

test "a waiting caller that closes its sending side is told why it gets no turn" with scenarios {
  with_daemon(() => {
    expect exchange("acquire 5 minute\n") == "go\n"
    expect exchange("acquire 1 minute\n", closes_early: true)
      == "wait 60000\ninvalid keep the connection open until the last reply\n"
  })
}

test "acquire returns when the call may be made" with scenarios {
  with_daemon(() => {
    expect pacer("acquire --cost 5 minute") == CommandResult {}
    began = Clock.monotonic()
    expect seconds_to_wait("minute") == 60

    result = pacer("acquire minute second")
    expect result.exit_code == 0 and result.stderr.starts_with("pacer: waiting about 59.9")
    expect 59.9s < Clock.monotonic() - began < 60.1s
    expect pacer("acquire -q -c 2 second") == CommandResult {}
  })
}

test "each kind of failure has its exit code" with scenarios {
  with_daemon(() => {
    expect pacer("acquire -c 6 minute")
      == CommandResult { exit_code: 1, stderr: "pacer: minute allows a cost of at most 5\n" }
    expect pacer("acquire hour")
      == CommandResult { exit_code: 2, stderr: "pacer: there is no limit named hour\n" }
    for wrong in ["acquire", "acquire -c 0 minute", "refused --retry-after=-1s minute", "serve"] {
      expect pacer(wrong).exit_code == 2
    }

    expect pacer("serve --state s --limit a=1/1s --limit a=2/1h").stderr
      .contains("has the same name twice")
    expect run_command("--socket other.sock acquire minute").exit_code == 3
  })
}

test "--retry-after is never rounded down" with scenarios {
  on_machine(() => {
    (request, _) = tasks.all(
      () => main_host().run_function(() => overhear() catch e { panic("{e}") }),
      () => {
        wait(1s)
        pacer("refused --retry-after 2000001us day")
      },
    )
    expect request == "refused 2001 day\n"
  })
}

// Stands in for the daemon, and returns the first request.
fn overhear() -> Text {
  socket = net.listen_at("pacer.sock")
  :ok(connection) = socket.next_client() else panic("a client connects")
  (connection.next() else panic("a client sends a request")).utf8_lossy()
}
