// Runs the real main on a simulated machine, for the tests in scenarios/.
import net
import tasks
import server/scenarios {
  CommandResult, becomes_true, kill, main_host, power_loss, read_file_bytes, run_command,
  send_sigterm, start,
}

const usual_limits = "second=2/1s minute=5/1m day=100/1d"

// Runs the scene on a machine that has no daemon yet.
pub fn on_machine(
  files: [(Str, [u8])] = [],
  settings: [Str] = ["PACER_SOCKET=pacer.sock"],
  scene: fn(),
) {
  scenarios.run(main, autostart: false, settings: settings, files: files, scene)
}

// The limits are written as `--limit` takes them, with spaces in between.
pub fn serve_command(limits: Str = usual_limits, recovery: Str? = none) -> Text {
  var command = "serve --state=state"
  for limit in limits.words() { command.add(" --limit={limit}") }
  if recovery is some(length) { command.add(" --recovery={length}") }
  command
}

// Starts the daemon, after shutting down any that's running.
pub fn start_daemon(limits: Str = usual_limits, recovery: Str? = none) {
  start(serve_command(limits, recovery).words().map(word => "{word}"))
}

// Starts the daemon as it was last started.
pub fn restart() { start([]) }

pub fn with_daemon(limits: Str = usual_limits, recovery: Str? = none, scene: fn()) {
  on_machine(() => {
    start_daemon(limits, recovery)
    scene()
  })
}

pub type Ending = shutdown | kill | power_cut

pub fn Ending.happen(self) {
  match self {
    :shutdown => send_sigterm()
    :kill => kill()
    :power_cut => power_loss()
  }
}

// Sends bytes over the socket, and returns all that the daemon sends until it closes.
pub fn exchange(request: [u8], closes_early: Bool = false) -> Text {
  main_host().run_function(() => {
    var replies = List<u8>()
    {
      connection = net.connect_at("pacer.sock")
      connection.add(request)
      if closes_early { Net.shutdown(connection) }
      while connection.next() is some(chunk) { replies.append(chunk) }
    } catch _ {
      replies.extend("(broken)")
    }

    replies.utf8_lossy().lines().map(line => rounded(line) + "\n").join("")
  })
}

// Each message takes a simulated millisecond, so estimates are compared to the nearest 100 ms.
fn rounded(line: Str) -> Text {
  ms = line.strip_prefix("wait ")?.to_int() else return line
  "wait {(ms + 50) / 100 * 100}"
}

pub fn is_invalid(request: Str) -> Bool { exchange("{request}\n").starts_with("invalid ") }

// Returns the receipt of a call that has to go at once.
pub fn reserve(arguments: Str) -> Text {
  reply = exchange("reserve {arguments}\n")
  reply.trim().strip_prefix("go ") else panic("the reply is {reply}")
}

pub fn spent(receipt: Str, costs: Str) -> Text { exchange("spent {receipt} {costs}\n").trim() }

pub fn pacer(arguments: Str) -> CommandResult { run_command(arguments) }

// Runs a command that has to succeed.
pub fn run(arguments: Str) { expect pacer(arguments).exit_code == 0 }

// Runs a command that has to succeed, and returns when it ended.
pub fn time_of(arguments: Str) -> MonotonicTime {
  run(arguments)
  Clock.monotonic()
}

pub fn seconds_to_wait(arguments: Str) -> Int {
  seconds = pacer("estimate {arguments}").stdout.trim().to_float() else panic("it isn't a number")
  seconds.round().to_int() else panic("it's out of range")
}

pub fn has_status(part: Str) -> Bool { exchange("status\n").contains(part) }

pub fn used(name: Str) -> Int {
  status = pacer("status").stdout
  (_, after) = status.cut_text("{name} used=")
  after?.cut('/').0.to_int() else panic("the status lacks {name}")
}

pub fn hours_paused(name: Str) -> Int {
  line = pacer("status").stdout.lines().first_where(line => line.starts_with(name))
  ms = line?.cut_last('=').1?.to_int() else panic("the status lacks {name}")
  (ms + 1_800_000) / 3_600_000
}

pub fn log_size() -> Int {
  ["state/use.0", "state/use.1"].sum(path => read_file_bytes(path)?.size else 0)
}

// Runs the scene while this many callers send the same request, and stay connected.
pub fn beside(count: Size, request: Str, scene: fn()) {
  tasks.cancel_when(
    scene,
    () => main_host().run_function(() => stay_connected(count, request) catch e { panic("{e}") }),
  )
}

fn stay_connected(count: Size, request: Str) {
  _connections = List.filled_by(count, _ => {
    connection = net.connect_at("pacer.sock")
    connection.add("{request}\n")
    connection
  })

  _ = tasks.sleep(forever)
}

// Returns once this many calls are waiting for the limit.
pub fn wait_for_queue(name: Str, count: Size) {
  expect becomes_true(1m, () => {
    exchange("status\n").lines().any(line => {
      line.starts_with("limit {name} ") and line.contains(" waiting={count} ")
    })
  })
}

pub const turned_away = "unavailable 2000 calls are waiting already\n"
