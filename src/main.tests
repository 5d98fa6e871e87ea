// These tests run the real main on a simulated machine.
import tasks
import server/scenarios { main_host, run_command, send_sigterm, start, wait }

const daemon: [Str] = [
  "PACER_SOCKET=pacer.sock",
  "serve",
  "--limit=second=2/1s",
  "--limit=minute=5/1m",
]

fn with_daemon(scene: fn()) {
  scenarios.run(main, autostart: false, settings: daemon, () => {
    start([])
    scene()
  })
}

// Sends bytes over the socket, and returns all that the daemon sends until it closes.
fn exchange(request: [u8]) -> Text {
  main_host().run_function(() => {
    var replies = List<u8>()
    {
      connection = net.connect_at("pacer.sock")
      connection.add(request)
      while connection.next() is some(chunk) { replies.append(chunk) }
    } catch _ {
      replies.extend("(broken)")
    }

    replies.utf8_lossy().lines().map(line => rounded(line) + "\n").join("")
  })
}

// Each message takes a simulated millisecond, so estimates are compared to the nearest 100 ms.
fn rounded(line: Str) -> Text {
  ms = line.strip_prefix("wait ")?.to_int() else return line
  "wait {(ms + 50) / 100 * 100}"
}

test "a call goes at once, or is told how long it will wait" with scenarios {
  with_daemon(() => {
    expect exchange("acquire 2 second minute\n") == "go\n"
    expect exchange("estimate 1 second\n") == "wait 1000\n"
    expect exchange("acquire 1 second minute\n") == "wait 1000\ngo\n"
    expect exchange("status\n") == """
      limit second used=1/2 window=1s waiting=0 pace=100% paused_ms=0
      limit minute used=3/5 window=1m0s waiting=0 pace=100% paused_ms=0
      ok

      """
  })
}

test "a wrong or impossible request is refused at once" with scenarios {
  with_daemon(() => {
    expect exchange("acquire 3 minute second\n") == "impossible second allows a cost of at most 2\n"
    expect exchange("acquire 1 hour\n") == "invalid there is no limit named hour\n"
    expect exchange("hello\n").starts_with("invalid expected acquire")
    expect exchange("x".repeat(20_000)) == "invalid a request is at most 16384 bytes\n"
  })
}

test "a caller that a pause holds up gets a new estimate" with scenarios {
  with_daemon(() => {
    expect exchange("acquire 2 second\n") == "go\n"
    replies = tasks.all(
      () => exchange("acquire 1 second\n"),
      () => {
        wait(500ms)
        exchange("refused 10000 second\n")
      },
    )
    expect replies == ("wait 1000\nwait 8500\ngo\n", "ok\n")
  })
}
