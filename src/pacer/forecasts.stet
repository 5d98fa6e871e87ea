// Works out when calls will go, by playing the queue forward.
part of pacer

// Returns when each waiting call will be granted if nobody arrives, leaves or is refused meanwhile.
// It plays the whole queue forward on a copy, which is slow when there are many lines.
pub fn Pacer.forecast(self) -> Map<Ticket, Time> {
  // Every waiting call gets an answer.
  claim every ticket: Ticket {
    if has_ticket(@queue.lines, ticket) { result.has(ticket) }
  }

  var future = copy self, times = Map<Ticket, Time>()
  future.charge_all_held()
  while future.next_turn() is some(turn) {
    invariant every ticket: Ticket {
      if has_ticket(@queue.lines, ticket) {
        times.has(ticket) or has_ticket(future.queue.lines, ticket)
      }
    }

    // Time alone can change who's in whose way, so the grant may not go to the call in `turn`.
    future.advance(turn.at)
    grant = future.grant_next() else continue
    times[grant.ticket] = future.now
    future.settle(grant, true)
  }

  times
}

// Returns when a call would be granted if it joined now, and there were a place for it.
pub fn Pacer.forecast_new(self, costs: Costs) -> Time {
  claim succeeds == @is_possible(costs)

  var trial = copy self
  ticket = trial.line_up(costs)
  trial.forecast().get(ticket) else panic("a call that has just joined is waiting")
}

fn Pacer.charge_all_held(edit self) {
  for edit limit in @limits {
    if limit.window.held > 0 { limit.window.charge(limit.window.held) }
  }
}
