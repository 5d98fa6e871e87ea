// Judges a `try`, which may take only the room that no waiting call will need at its turn.
part of pacer

// Each of the call's limits is ready for it, and has no waiters.
spec fn Pacer.has_limits_to_itself(self, costs: Costs) -> Bool {
  every position, limit in @limits {
    if costs.get(limit.name) is some(cost) {
      cost <= limit.window.capacity
        and limit.ready_at(cost) == @now
        and every line in @queue.lines { not line.limits.has(position) }
    }
  }
}

// Returns whether a `try` can only be judged by looking through the queue, which may be slow.
pub fn Pacer.needs_look_ahead(self, costs: Costs) -> Bool {
  call = @line_of(costs)
  ready_at(@limits, call, @now) == @now and not @fits_beside_all(call)
}

// Returns whether each of a call's limits has no waiters, or else room now for them and the call.
fn Pacer.fits_beside_all(self, call: Line) -> Bool {
  proved require is_well_formed(@limits, call.limits, call.first.costs)
  claim result or any line in @queue.lines {
    any position in call.limits { line.limits.has(position) }
  }

  claim if result {
    every line in @queue.lines {
      every position in line.limits {
        if call.limits.has(position) {
          @limits[position].all_fit(line.first.costs[position] + call.first.costs[position])
        }
      }
    }
  }

  call.limits.all(position => {
    total = @queue.wanted[position] + call.first.costs[position]
    @queue.wanted[position] == 0 or @limits[position].all_fit_at(total) == @now
  })
}

// Holds a call's costs without lining it up, if its limits can spare them now, and that can be told
// while `has_time` is true.
pub fn Pacer.try_grant(edit self, costs: Costs, has_time: fn() -> Bool) -> Grant? {
  // A full queue is no reason to fail, and a call that isn't granted changes nothing.
  claim succeeds == (old self).is_possible(costs)
  claim if fails or result is none { identical(self, old self) }
  claim @now == old @now and @queue.lines == old @queue.lines and @limits.size == (old @limits).size

  // It's granted if its limits are ready, and nobody is waiting for them.
  claim if succeeds and (old self).has_limits_to_itself(costs) { result is not none }

  // Each limit that it named holds the cost that it stated, and was neither paused nor in a gap.
  claim if succeeds and result is some(grant) {
    every position, before in old @limits {
      if costs.get(before.name) is some(cost) {
        grant.cost_in(position) == cost
          and @limits[position].is_after_holding(before, cost)
          and before.slowdown.paused_until <= @now
          and before.slowdown.next_grant_at <= @now
      } else {
        grant.cost_in(position) == 0 and @limits[position] == before
      }
    }
  }

  // It delays neither the oldest call, nor any line's first that isn't giving way to an older one.
  claim every index, line in @queue.lines {
    if is_unhindered(old @limits, @queue.lines, index, @now) {
      ready_at(@limits, line, @now) <= ready_at(old @limits, line, @now)
    }
  }

  call = @line_of(costs)
  if ready_at(@limits, call, @now) > @now { return none }

  var turns = List<Time>()
  if not @fits_beside_all(call) {
    if not @spares_fronts(call) { return none }
    turns = try @turns_beside(call, has_time)
  }

  grant = Grant { ticket: call.first.ticket, costs: call.first.costs, limits: call.limits }
  @queue.skip_ticket()
  hold(edit @limits, grant)
  pin(edit @limits, grant.limits, turns)
  grant
}

fn pin(edit limits: List<Limit>, positions: [Size], turns: [Time]) {
  claim limits.size == (old limits).size
  claim every position, before in old limits {
    limit = limits[position]
    if positions.has(position) {
      limit == Limit { ..before, window: limit.window }
        and limit.window.differs_only_in_pin(before.window)
    } else {
      limit == before
    }
  }

  for position, edit limit in limits {
    if positions.has(position) { limit.window.pin(turns) }
  }
}

spec fn Pacer.spares(self, call: Line, line: Line) -> Bool {
  every position in line.limits {
    if call.limits.has(position) {
      @limits[position].can_spare(
        call.first.costs[position],
        line.first.costs[position],
        ready_at(@limits, line, @now),
      )
    }
  }
}

// Returns whether a call could go now and delay no line's first call, unless that's giving way to
// an older one. It's the quick part of judging a `try`, and the part that's proved.
fn Pacer.spares_fronts(self, call: Line) -> Bool {
  proved require is_well_formed(@limits, call.limits, call.first.costs)
  claim if result {
    every index, line in @queue.lines {
      if is_unhindered(@limits, @queue.lines, index, @now) { @spares(call, line) }
    }
  }

  // For each limit, the earliest that one of the lines so far is ready for it.
  var first_ready: List<Int?> = List.filled(@limits.size, none)
  for index, line in @queue.lines {
    invariant every position, time in first_ready {
      if time is some(earliest) {
        any older in 0..index {
          @queue.lines[older].limits.has(position)
            and ready_at(@limits, @queue.lines[older], @now) <= earliest
        }
      }
    }

    invariant every older in 0..index {
      if is_unhindered(@limits, @queue.lines, older, @now) { @spares(call, @queue.lines[older]) }
    }

    ready = ready_at(@limits, line, @now)
    gives_way = any place, position in line.limits {
      way_on(@limits, line, place, ready, first_ready[position]) is :blocked(_)
    }

    if not gives_way
        and not line.limits.all(
          position => @can_spare(call, position, line.first.costs[position], ready)
        ) {
      return false
    }

    for position in line.limits {
      first_ready[position] = min(first_ready[position] else ready, ready)
    }
  }

  true
}

// Plays the queue forward for as long as a call that went now could matter to it. Returns the times
// of the turns until then, or none if the call would be in the way of one, or the time runs out.
fn Pacer.turns_beside(self, call: Line, has_time: fn() -> Bool) -> List<Time>? {
  var future = copy self, taken = List.filled(@limits.size, 0), turns = List<Time>()
  future.charge_all_held()
  while future.next_turn() is some(turn) {
    turns.push(turn.at)
    has_room_for_rest = call.limits.all(position => {
      taken[position] == @queue.wanted[position]
        or @can_spare(call, position, @queue.wanted[position], turn.at)
    })

    if has_room_for_rest { break }
    if not has_time() { return none }
    if turn.at > future.now {
      future.advance(turn.at)
      continue
    }

    // A call that passes older ones because they all fit needs their room too.
    line = future.queue.lines[turn.line]
    for index, position in line.limits {
      taken[position] += line.first.costs[position]
      passed = if turn.shared.has(position) { line.ahead[index] } else { 0 }
      if not @can_spare(call, position, taken[position] + passed, turn.at) { return none }
    }

    future.settle(future.grant_first(turn.line), true)
  }

  turns
}

fn Pacer.can_spare(self, call: Line, position: Size, wanted: Int, turn: Int) -> Bool {
  cost = call.first.costs[position]
  cost == 0 or @limits[position].can_spare(cost, wanted, turn)
}
