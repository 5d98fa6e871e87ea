// Starts the daemon: it replays the log, and then serves the socket until it's told to stop.
import bytes
import net
import semaphore { Semaphore }
import tasks
import server/listener
import server/wal
import ./connections { Connections }
import ./desk { Desk }
import ./estimates
import ./memory { Entry, Memory }
import ./rule { Rule }
import ./session
import ./tries
import ./window { Span }

pub fn run(socket: Path, state_folder: Path, rules: [Rule], recovery: Span) -> u8 {
  var remembered = Memory()
  var log = wal.open(state_folder, "use", record => {
    remembered.apply(bytes.try_decode<Entry>(record) else return false)
    true
  })

  with wal.Wal = edit log,
      Connections = connections.Count(session.options.effective_max_connections()),
      estimates.Trials = Semaphore(1),
      tries.Judge = Semaphore(1),
      tries.Rests = tries.Effort() {
    with Desk = desk.State(remembered, rules, recovery, session.places()) {
      has_listened = tasks.cancel_when(() => listen(socket), keep_log)
      if has_listened { 0 } else { 1 }
    }
  }
}

fn listen(socket: Path) -> Bool {
  listener.serve(
    net.socket_at(socket),
    0,
    session.options,
    _ => Console.line("listening on {socket.display()}"),
    connection => session.handle(edit connection),
    session.send_goodbye,
    background: () => tasks.cancel_when(desk.run, estimates.run),
  )
}

// Syncs the log, and now and then replaces it with a snapshot.
fn keep_log() {
  wal.run_writer(
    checkpoint => {
      checkpoint.put(bytes.encode(Desk.snapshot()))
      true
    },
    record => bytes.try_decode<Entry>(record) is not none,
  )
}
