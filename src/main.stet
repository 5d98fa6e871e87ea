// pacer --socket PATH COMMAND
import cli
import net
import settings
import server/listener
import ./desk { Desk }
import ./rule { Rule }
import ./session
import ./window { max_span }

// Tells scripts when they may call a service, so that together they keep to its rate limits.
data Options {
  socket: cli.File?,  // the daemon's Unix socket, if it isn't the one in PACER_SOCKET
  command: Command,
}

type Command =
  | serve(Serve)  // run the daemon

data Serve {
  limits: Rules,            // a limit, such as api.hour=1000/1h
  recovery: Recovery = 2m,  // how long a slowed pace takes to climb from nothing to full
}

type Rules = List<Rule>
  where it.size > 0, "has to be given at least once",
    Set.of(it.map(rule => rule.name)).size == it.size, "has the same name twice"

type Recovery = Duration where 1 <= it.micros() <= max_span, "must be from 1us to ten years"

Options is cli.Cli { socket as "--socket PATH", command as "COMMAND" }
Serve is cli.Cli { limits as "--limit NAME=AMOUNT/WINDOW" }

fn serve(socket: Path, options: Serve) -> u8 {
  with Desk = desk.State(options.limits, options.recovery.micros()) {
    has_listened = listener.serve(
      net.socket_at(socket),
      0,
      session.options,
      _ => Console.line("listening on {socket.display()}"),
      connection => session.handle(edit connection),
      session.send_goodbye,
      background: desk.run_turns,
    )
    if has_listened { 0 } else { 1 }
  }
}

fn main() -> u8 {
  options = cli.read<Options>("pacer") catch e { return cli.report(e) }
  socket = options.socket?.path()
    else settings.path("PACER_SOCKET")
    else return cli.report(cli.invalid("pacer", "give --socket, or set PACER_SOCKET"))
  match options.command {
    :serve(daemon) => serve(socket, daemon)
  }
}
