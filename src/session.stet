// The daemon's side of one connection.
import net
import server/listener { Connection, EndReason }
import server/wal
import ./connections { Connections }
import ./desk { Desk, EntryNumber }
import ./estimates
import ./pacer { Costs, Refusal }
import ./pacer/queue { Ticket }
import ./protocol { Receipt, Reply, Request, TwoCosts }
import ./receipts { BadReport, Spent }
import ./tries

// A caller that's still waiting this long after its estimate gets a new one.
const estimate_slack = 1s

pub const options = listener.Options {
  files_per_connection: 0,
  memory_per_connection: 96 << 10,  // A waiting connection buffers up to 64 KB of stray input.
  shutdown_timeout: 4s,
  close_wait: 0s,  // A caller that's slow to read its last reply mustn't keep a connection.
  queues_new_callers: false,  // A refusal mustn't wait in line while estimates are worked out.
}

// Returns how many calls may wait. Each keeps its connection, and a machine may allow only a few,
// so some are left for the other requests. Above all, a refusal has to get in.
pub fn places() -> Size {
  min(pacer.max_waiting, options.effective_max_connections() * 7 / 8)
}

unique type Visit {} cleanup Connections.leave()

pub fn handle(edit connection: Connection) fails EndReason {
  Connections.enter()
  _visit = Visit {}
  connection.mark_idle()
  line = connection.read_line(protocol.max_line_bytes)
  request = protocol.parse_request(line) else {
    commands = "acquire, reserve, try, spent, estimate, refused, resume or status"
    return send(edit connection, :invalid("expected {commands}, with its arguments"))
  }

  answer(edit connection, request) catch e {
    match e {
      Refusal(refusal) => send(edit connection, explain(refusal))
      BadReport(mistake) => send(edit connection, explain_report(mistake))
      TwoCosts(limit) => send(edit connection, :invalid("{limit.name} has two different costs"))
      EndReason(reason) => fail reason
    }
  }
}

fn answer(edit connection: Connection, request: Request) {
  match request {
    :acquire(cost, terms) | :reserve(cost, terms) => {
      acquire(edit connection, protocol.costs_of(cost, terms), request is :reserve(_, _))
    }
    :try(cost, terms) => try_now(edit connection, protocol.costs_of(cost, terms))
    :spent(receipt, expenses) => report(edit connection, receipt, protocol.spent_of(expenses))
    :estimate(cost, terms) => {
      wait = estimates.for_new_call(protocol.costs_of(cost, terms)) else fail EndReason.draining
      send(edit connection, wait_reply(wait))
    }
    :refused(pause, names) => confirm(edit connection, Desk.slow_down(names, pause))
    :resume(names) => confirm(edit connection, Desk.resume(names))
    :status => {
      for line in Desk.status() { send(edit connection, :limit(line)) }
      send(edit connection, :ok)
    }
  }
}

fn is_saved(entry: EntryNumber) -> Bool { entry is some(number) and wal.wait_synced(number) }

fn confirm(edit connection: Connection, entry: EntryNumber) {
  claim before send(_, reply) {
    reply is not :ok or (entry is some(number) and wal.wait_synced(number) returned true)
  }

  reason = "the change is in force, but it couldn't be saved"
  send(edit connection, if is_saved(entry) { :ok } else { :unavailable(reason) })
}

fn report(edit connection: Connection, receipt: Receipt, spent: Spent) {
  // `ok` is sent only once the log has synced this report.
  claim before send(_, reply) {
    reply is not :ok
      or any Desk.report(_, _) returned reported {
        reported is :taken(entry) and wal.wait_synced(entry) returned true
      }
  }

  reply: Reply = match Desk.report(receipt, spent) {
    :taken(entry) if is_saved(entry) => :ok
    :stale(last_report) if last_report is none or is_saved(last_report) => :stale
    else => :unavailable("the report couldn't be saved")
  }

  send(edit connection, reply)
}

// The log has confirmed that this ticket's grant is on disk.
spec fn has_synced_grant(ticket: Ticket) -> Bool {
  any Desk.entry_of(asked) returned entry {
    asked == ticket and entry is some(number) and wal.wait_synced(number) returned true
  }
}

// A grant has been given back, although its `go` was sent, or failed while it was being sent.
spec fn took_back_sent_grant() -> Bool {
  Desk.leave(_, false) called
    and ((any send(_, reply) returned _ { reply is :go(_) })
      or (any send(_, reply) failed { reply is :go(_) }))
}

fn acquire(edit connection: Connection, costs: Costs, wants_receipt: Bool) {
  // `go` is sent only once the log has synced this call's own grant.
  claim before send(_, reply) {
    reply is not :go(_)
      or (any Desk.join(joined, _) returned ticket { joined == costs and has_synced_grant(ticket) })
  }

  // A grant stays held until `go` has been sent, and is never given back after that, even if the
  // sending fails. Only a panic is left out.
  claim before send(_, reply) { reply is not :go(_) or not Desk.leave called }
  claim if succeeds or fails { not took_back_sent_grant() }

  // However it ends, the call leaves.
  claim after Desk.join(_, _) returned ticket { Desk.leave(ticket, _) called }

  see_through(edit connection, Desk.join(costs, wants_receipt))
}

fn try_now(edit connection: Connection, costs: Costs) {
  // These are the rules of `acquire`.
  claim before send(_, reply) {
    reply is not :go(_)
      or (any Desk.try_grant(tried, _) returned some(ticket) {
        tried == costs and has_synced_grant(ticket)
      })
  }

  claim before send(_, reply) { reply is not :go(_) or not Desk.leave called }
  claim if succeeds or fails { not took_back_sent_grant() }
  claim after Desk.try_grant(_, _) returned some(ticket) { Desk.leave(ticket, _) called }

  ticket = tries.judge(costs) else return send(edit connection, :busy)
  see_through(edit connection, ticket)
}

// However a connection ends, its call leaves. If it had a grant, that may have been sent.
unique type Place { ticket: Ticket } cleanup Desk.leave(ticket, true)

// Takes a call from its ticket to its last reply. It waits for its turn, unless it has been granted
// already, and then for its grant to be saved.
fn see_through(edit connection: Connection, ticket: Ticket) {
  place = Place { ticket }
  wait_for_turn(edit connection, place.ticket) catch e {
    Desk.leave(place.ticket, false)
    fail e
  }

  if not is_saved(Desk.entry_of(place.ticket)) {
    Desk.leave(place.ticket, false)
    return send(edit connection, :unavailable("the grant couldn't be saved"))
  }

  send(edit connection, :go(Desk.receipt_of(place.ticket)))
  Desk.leave(place.ticket, true)
}

fn wait_for_turn(edit connection: Connection, ticket: Ticket) fails EndReason {
  call_changed = desk.call_changed.derive(ticket)

  // A call that was granted as it came never waits below, where a caller that has left is noticed.
  if not Desk.is_waiting(ticket)
      and connection.wait_for(call_changed, 0s, () => false) is :peer_closed {
    fail EndReason.closed
  }

  while Desk.is_waiting(ticket) {
    if Desk.is_closing() { fail EndReason.draining }
    estimate = Desk.take_estimate(ticket)
    if estimate is some(wait) and wait > 0s {
      send(edit connection, wait_reply(wait))
      connection.mark_idle()  // Otherwise a shutdown resets the connection without saying why.
    }

    end = connection.wait_for(
      call_changed,
      estimate.map(wait => wait + estimate_slack) else forever,
      () => not Desk.is_waiting(ticket) or Desk.is_closing() or Desk.has_estimate(ticket),
    )
    if end is :peer_closed { fail EndReason.closed }
  }
}

fn wait_reply(wait: Duration) -> Reply { :wait(wait.round_up(1ms).ms()) }

fn explain(refusal: Refusal) -> Reply {
  match refusal {
    :unknown_limit(name) => :invalid("there is no limit named {name}")
    :never_fits(name, capacity) => :impossible("{name} allows a cost of at most {capacity}")
    :too_many_waiting(count) => :unavailable("{count} calls are waiting already")
  }
}

fn explain_report(mistake: BadReport) -> Reply {
  match mistake {
    :not_reserved(name) => :invalid("nothing was reserved on {name}")
    :above_reserved(name, reserved) => :invalid("only {reserved} was reserved on {name}")
  }
}

fn send(edit connection: Connection, reply: Reply) {
  connection.send(reply.line())
  connection.flush()
}

pub fn send_goodbye(socket: net.Conn, reason: EndReason) {
  reply: Reply = match reason {
    :full => :unavailable("the daemon has too many connections")
    :draining => :unavailable("the daemon is stopping")
    :too_long => :invalid("a request is at most {protocol.max_line_bytes} bytes")
    // A caller that only closed its sending side can't be told from one that left, but may read.
    :closed => :invalid("keep the connection open until the last reply")
    :idle | :stopped(_) | :aborted => return
  }

  _ = Net.write(socket, reply.line())

  if reason is :full | :too_long { skip_request(socket) }
}

// Closing on a caller that's still sending would stop it before it had read the reply. The listener
// limits how long this may take.
fn skip_request(socket: net.Conn) {
  Net.shutdown(socket)
  loop {
    chunk = (socket.next() catch _ { none }) else return
    if chunk.has('\n') { return }
  }
}
