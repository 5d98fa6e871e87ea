// pacer --socket PATH COMMAND
import cli
import settings
import ./client
import ./daemon
import ./protocol { Expenses, Names, Receipt, Terms }
import ./rule { Rule }
import ./window { Cost, max_span }

// Tells scripts when they may call a service, so that together they keep to its rate limits.
data Options {
  socket: cli.File?,  // the daemon's Unix socket, if it isn't the one in PACER_SOCKET
  command: Command,
}

type Command =
  | serve(Serve)                              // run the daemon
  | acquire(limits: Terms, Acquire)           // wait until a call may be made
  | reserve(limits: Terms, Acquire)           // acquire, and print a receipt
  | try(limits: Terms, Try)                   // acquire now, or else exit with 5
  | spent(receipt: Receipt, costs: Expenses)  // report what a reserved call really cost
  | estimate(limits: Terms, Estimate)         // print how many seconds a call would wait
  | refused(limits: Names, Refused)           // report that the service refused a call
  | resume(limits: Names)                     // lift a pause and a slowdown
  | status                                    // print each limit's use

data Serve {
  state: cli.File,          // the folder where use is remembered
  limits: Rules,            // a limit, such as api.hour=1000/1h
  recovery: Recovery = 2m,  // how long a slowed pace takes to climb from nothing to full
}

data Acquire {
  cost: Cost = 1,  // how much the call takes from each limit that isn't written NAME=COST
  quiet: Bool,     // don't print the estimated wait
}

data Try {
  cost: Cost = 1,  // how much the call takes from each limit that isn't written NAME=COST
}

data Estimate {
  cost: Cost = 1,  // how much the call would take from each limit that isn't written NAME=COST
}

data Refused {
  retry_after: Pause = 0s,  // how long the service said to stay away
}

type Rules = List<Rule>
  where it.size > 0, "has to be given at least once",
    Set.of(it.map(rule => rule.name)).size == it.size, "has the same name twice"

type Recovery = Duration where 1 <= it.micros() <= max_span, "must be from 1us to ten years"
type Pause = Duration where 0 <= it.micros() <= max_span, "must be from 0s to ten years"

Options is cli.Cli { socket as "--socket PATH", command as "COMMAND" }

Serve is cli.Cli {
  state as "--state FOLDER"
  limits as "--limit NAME=AMOUNT/WINDOW"
}

Acquire is cli.Cli { cost as "-c --cost N", quiet as "-q --quiet" }
Try is cli.Cli { cost as "-c --cost N" }
Estimate is cli.Cli { cost as "-c --cost N" }

fn main() -> u8 {
  options = cli.read<Options>("pacer") catch e { return cli.report(e) }
  socket = options.socket?.path()
    else settings.path("PACER_SOCKET")
    else return cli.report(cli.invalid("pacer", "give --socket, or set PACER_SOCKET"))
  match options.command {
    :serve(serve) => daemon.run(socket, serve.state.path(), serve.limits, serve.recovery.micros())
    :acquire(limits, call) => client.run(socket, :acquire(call.cost, limits), call.quiet)
    :reserve(limits, call) => client.run(socket, :reserve(call.cost, limits), call.quiet)
    :try(limits, call) => client.run(socket, :try(call.cost, limits))
    :spent(receipt, costs) => client.run(socket, :spent(receipt, costs))
    :estimate(limits, call) => client.run(socket, :estimate(call.cost, limits))
    :refused(limits, report) => {
      client.run(socket, :refused(report.retry_after.round_up(1ms).ms(), limits))
    }
    :resume(limits) => client.run(socket, :resume(limits))
    :status => client.run(socket, :status)
  }
}
