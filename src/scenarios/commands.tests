// The command line and the protocol: what's printed, the exit codes, and wrong requests.
import net
import tasks
import server/scenarios { CommandResult, main_host, run_command, wait }
import ../main {
  exchange, is_invalid, on_machine, pacer, run, seconds_to_wait, serve_command, with_daemon,
}

test "acquire returns when the call may be made" with scenarios {
  with_daemon(() => {
    expect pacer("acquire --cost 5 minute") == CommandResult {}
    began = Clock.monotonic()
    expect seconds_to_wait("minute") == 60

    result = pacer("acquire minute second")
    expect result.exit_code == 0 and result.stderr.starts_with("pacer: waiting about 59.9")
    expect 59.9s < Clock.monotonic() - began < 60.1s
    expect pacer("acquire -q -c 2 second") == CommandResult {}
  })
}

test "estimate prints seconds, and status prints a line for each limit" with scenarios {
  with_daemon("second=10/1s day=5000/1d", () => {
    expect pacer("estimate day") == CommandResult { stdout: "0.000\n" }
    run("acquire --cost 3 day")
    expect pacer("status").stdout == """
      second used=0/10 window=1s waiting=0 pace=100% paused_ms=0
      day used=3/5000 window=24h0m0s waiting=0 pace=100% paused_ms=0

      """
  })
}

test "a command has to be told where the socket is" with scenarios {
  on_machine(settings: [], () => {
    result = pacer("status")
    expect result.exit_code == 2 and result.stderr.contains("give --socket, or set PACER_SOCKET")
  })
}

test "each kind of failure has its exit code" with scenarios {
  with_daemon(() => {
    expect pacer("acquire -c 6 minute")
      == CommandResult { exit_code: 1, stderr: "pacer: minute allows a cost of at most 5\n" }
    expect pacer("acquire hour")
      == CommandResult { exit_code: 2, stderr: "pacer: there is no limit named hour\n" }
    for wrong in ["acquire", "acquire -c 0 minute", "refused --retry-after=-1s minute", "serve"] {
      expect pacer(wrong).exit_code == 2
    }

    expect pacer("serve --state s --limit a=1/1s --limit a=2/1h").stderr
      .contains("has the same name twice")
    expect run_command("--socket other.sock acquire minute").exit_code == 3
  })
}

test "a wrong or impossible request is refused at once" with scenarios {
  with_daemon(() => {
    expect exchange("acquire 3 minute second\n") == "impossible second allows a cost of at most 2\n"
    expect exchange("acquire 1 hour\n") == "invalid there is no limit named hour\n"
    expect exchange("hello\n").starts_with("invalid expected acquire")
    expect exchange("x".repeat(20_000)) == "invalid a request is at most 16384 bytes\n"
  })
}

test "the longest name, the largest cost and the longest pause are taken" with scenarios {
  name = "n".repeat(64)
  with_daemon("{name}=1000000000000000/1h", () => {
    expect exchange("acquire 1000000000000000 {name}\r\n") == "go\n"
    expect exchange("refused 315360000000 {name}\n") == "ok\n"
    expect is_invalid("refused 315360000001 {name}")
    expect pacer(serve_command("{name}n=1/1h")).exit_code == 2
  })
}

test "a waiting caller that closes its sending side is told why it gets no turn" with scenarios {
  with_daemon(() => {
    expect exchange("acquire 5 minute\n") == "go\n"
    expect exchange("acquire 1 minute\n", closes_early: true)
      == "wait 60000\ninvalid keep the connection open until the last reply\n"
  })
}

// Stands in for the daemon, and returns the first request.
fn overhear() -> Text {
  socket = net.listen_at("pacer.sock")
  :ok(connection) = socket.next_client() else panic("a client connects")
  (connection.next() else panic("a client sends a request")).utf8_lossy()
}

test "--retry-after is never rounded down" with scenarios {
  on_machine(() => {
    (request, _) = tasks.all(
      () => main_host().run_function(() => overhear() catch e { panic("{e}") }),
      () => {
        wait(1s)
        pacer("refused --retry-after 2000001us day")
      },
    )
    expect request == "refused 2001 day\n"
  })
}
