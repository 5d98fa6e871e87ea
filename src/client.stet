// The commands that scripts run. Each sends one request, and turns the replies into an exit code.
import error
import io
import net
import streams
import system
import tasks
import ./protocol { Reply, Request }

// How long the daemon may be silent, beyond any wait that it has announced.
const patience = 1m

const exit_impossible: u8 = 1
const exit_invalid: u8 = 2
const exit_unavailable: u8 = 3
const exit_busy: u8 = 5

pub fn run(socket: Path, request: Request, is_quiet: Bool = false) -> u8 {
  converse(socket, request, is_quiet) catch e {
    io.report(exit_unavailable, "pacer: no answer from the daemon at {socket.display()}: {e}")
  }
}

fn converse(socket: Path, request: Request, is_quiet: Bool) -> u8 {
  // Nothing but `go` lets a script make its call.
  claim if succeeds and result == 0 and request is :acquire(_, _) | :reserve(_, _) | :try(_, _) {
    next_reply returned :go(_)
  }

  connection = net.connect_at(socket)
  tasks.limit_waits(patience, () => connection.add(request.line()))

  var lines = streams.LineReader.new_fail_fast(protocol.max_line_bytes), announced = 0s
  loop {
    reply = tasks.limit_waits(announced + patience, () => next_reply(connection, edit lines))
    match (request, reply) {
      (:acquire(_, _) | :reserve(_, _), :wait(ms)) => {
        announced = Duration.from_ms(ms)
        if not is_quiet { io.print_error("pacer: waiting about {in_seconds(ms)}s") }
      }
      (:estimate(_, _), :wait(ms)) => {
        Console.print(in_seconds(ms))
        return 0
      }
      (:status, :limit(line)) => Console.print(line)
      (:reserve(_, _), :go(some(receipt))) => {
        Console.print(receipt)
        return 0
      }
      (:acquire(_, _) | :try(_, _), :go(none)) => return 0
      (:try(_, _), :busy) => return report(exit_busy, "busy, as the limits can't spare that now")
      (:spent(_, _) | :refused(_, _) | :resume(_) | :status, :ok) => return 0
      (:spent(_, _), :stale) => return report(0, "the receipt is stale, so nothing was given back")
      (_, :impossible(reason)) => return report(exit_impossible, reason)
      (_, :invalid(reason)) => return report(exit_invalid, reason)
      (_, :unavailable(reason)) => return report(exit_unavailable, reason)
      else => fail error.other("its reply doesn't fit the request")
    }
  }
}

fn next_reply(connection: net.Conn, edit lines: streams.LineReader) -> Reply {
  if not connection.next_line(edit lines) { fail error.other("it closed the connection") }
  protocol.parse_reply(lines.line()) else fail error.other("its reply can't be read")
}

fn in_seconds(ms: Size) -> Text { "{ms / 1000}.{(ms % 1000).zero_pad(3)}" }

fn report(exit_code: u8, reason: Str) -> u8 {
  io.report(exit_code, "pacer: {system.unquoted_line(reason)}")
}
