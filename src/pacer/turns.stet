// Chooses whose turn is next.
//
// Calls that share a limit go in the order that they arrived, with two exceptions. A later call may
// go first if its cost will have left that window before the earlier one could go anyway, or if the
// limit isn't slowed and has room for it and all the older calls together.
part of pacer

// Returns when a line's first call could go if nobody else were waiting.
pub fn ready_at(limits: [Limit], line: Line, now: Time) -> Int {
  proved require is_well_formed(limits, line.limits, line.first.costs)
  claim never panics
  claim result >= now
  claim every position in line.limits {
    limits[position].ready_at(line.first.costs[position]) <= result
  }

  claim result == now or any position in line.limits {
    limits[position].ready_at(line.first.costs[position]) == result
  }

  var ready: Int = now
  for position in line.limits {
    ready = max(ready, limits[position].ready_at(line.first.costs[position]))
  }

  ready
}

// One of a line's limits has room for its first call and all the older ones, and isn't slowed.
spec fn all_fit(limits: [Limit], line: Line, index: Int) -> Bool {
  position = line.limits[index]
  limits[position].all_fit(line.ahead[index] + line.first.costs[position])
}

// A grant at `time` would still be in one of the older line's limits when that line could go, and
// that limit lacks room for all.
spec fn is_in_way(limits: [Limit], line: Line, time: Int, older: Line, older_time: Int) -> Bool {
  any index, position in line.limits {
    older.limits.has(position)
      and limits[position].clear_at(line.first.costs[position], time) >= older_time
      and not all_fit(limits, line, index)
  }
}

// Only its own limits keep this line's first call waiting, as it's in the way of no older line.
spec fn is_unhindered(limits: [Limit], lines: [Line], index: Int, now: Time) -> Bool {
  line = lines[index]
  ready = ready_at(limits, line, now)
  every older in lines[..index] {
    not is_in_way(limits, line, ready, older, ready_at(limits, older, now))
  }
}

// If a turn is now, `shared` has the limits on which it only passes older calls because they all
// fit.
pub data Turn { line: Size, at: Int, shared: List<Size> = [] }

// Returns which line goes next and when, if nothing changes meanwhile.
pub fn Pacer.next_turn(self) -> Turn? {
  claim (result is none) == @queue.lines.is_empty()
  claim if result is some(turn) {
    turn.line < @queue.lines.size
      and ready_at(@limits, @queue.lines[turn.line], @now) <= turn.at
      and turn.at <= ready_at(@limits, @queue.lines[0], @now)
  }

  // A line that gives way to nobody isn't passed over, and nobody who goes first is in its way.
  claim if result is some(turn) {
    every index, line in @queue.lines {
      ready = ready_at(@limits, line, @now)
      if is_unhindered(@limits, @queue.lines, index, @now) {
        turn.at <= ready
          and if turn.at == @now and index < turn.line {
            ready > @now and not is_in_way(@limits, @queue.lines[turn.line], @now, line, ready)
          }
      }
    }
  }

  // For each limit, the earliest time that one of the lines so far could need it.
  var needed_at: List<Int?> = List.filled(@limits.size, none)

  // And its backlog, which is what's ahead of the first line that names it along with another.
  var backlogs: List<Int?> = List.filled(@limits.size, none)
  var next: Turn? = none
  for index, line in @queue.lines {
    invariant every time in needed_at {
      if time is some(needed) { needed > @now }
    }

    invariant if index == 0 {
      next is none and every time in needed_at { time is none }
    }

    invariant if index > 0 {
      next is some(turn)
        and turn.line < @queue.lines.size
        and @now < turn.at
        and ready_at(@limits, @queue.lines[turn.line], @now) <= turn.at
    }

    invariant every position, time in needed_at {
      if time is some(needed) {
        any older in 0..index {
          @queue.lines[older].limits.has(position)
            and ready_at(@limits, @queue.lines[older], @now) <= needed
        }
      }
    }

    invariant every older in 0..index {
      ready = ready_at(@limits, @queue.lines[older], @now)
      if is_unhindered(@limits, @queue.lines, older, @now) {
        next is some(turn) and turn.at <= ready and every position in @queue.lines[older].limits {
          needed_at[position] is some(needed) and needed <= ready
        }
      }
    }

    start = start_of(@limits, line, @now, needed_at, backlogs)
    prove if is_unhindered(@limits, @queue.lines, index, @now) {
      start == ready_at(@limits, line, @now)
    }

    if start == @now {
      shared = line.limits.filter(position => {
        needed_at[position] is some(needed)
          and @limits[position].clear_at(line.first.costs[position], @now) >= needed
      })

      return Turn { line: index, at: start, shared }
    }

    if next is none or (next is some(turn) and start < turn.at) {
      next = Turn { line: index, at: start }
    }

    for place, position in line.limits {
      needed_at[position] = min(needed_at[position] else start, start)
      if backlogs[position] is none and line.limits.size > 1 {
        backlogs[position] = line.ahead[place]
      }
    }
  }

  next
}

// Returns the earliest that a line's first call could go, behind any older call that it would
// delay.
fn start_of(limits: [Limit], line: Line, now: Time, needed_at: [Int?], backlogs: [Int?]) -> Int {
  proved require is_well_formed(limits, line.limits, line.first.costs)
    and needed_at.size == limits.size
  proved require line.ahead.size == line.limits.size
  proved require every limit in limits { limit.window.now == now }
  claim result >= ready_at(limits, line, now)
  claim if result == now {
    every index, position in line.limits {
      if needed_at[position] is some(needed) and needed > now {
        limits[position].clear_at(line.first.costs[position], now) < needed
          or all_fit(limits, line, index)
      }
    }
  }

  claim result == ready_at(limits, line, now) or any index, position in line.limits {
    needed_at[position] is some(needed)
      and limits[position].clear_at(line.first.costs[position], ready_at(limits, line, now))
        >= needed
      and not all_fit(limits, line, index)
  }

  var earliest = ready_at(limits, line, now)
  spec ready = earliest
  spec is_hindered = any index, position in line.limits {
    needed_at[position] is some(needed)
      and limits[position].clear_at(line.first.costs[position], ready) >= needed
      and not all_fit(limits, line, index)
  }

  loop {
    invariant earliest == ready or (earliest > ready and is_hindered)

    var start = earliest, shared_at = earliest
    for index, position in line.limits {
      invariant start >= earliest and shared_at >= earliest
      invariant max(start, shared_at) == ready or is_hindered
      invariant if max(start, shared_at) == now {
        every done, own in line.limits[..index] {
          if needed_at[own] is some(needed) and needed > now {
            limits[own].clear_at(line.first.costs[own], now) < needed or all_fit(limits, line, done)
          }
        }
      }

      needed = needed_at[position] else continue
      limit = limits[position]
      cost = line.first.costs[position]

      // Nothing else can hold up a backlog's calls, so this one is sure to go after them all.
      backlog = backlogs[position] else line.ahead[index]
      behind = if backlog > 0 { limit.drained_at(backlog + cost, needed) } else { needed }
      if behind <= start or limit.clear_at(cost, earliest) < needed { continue }

      if all_fit_at(limits, line, index) is some(time) and time < behind {
        shared_at = max(shared_at, time)
      } else {
        start = behind
      }
    }

    if start >= shared_at { return start }
    earliest = shared_at  // By then, it may be in the way on another limit.
  }
}

// Returns when one of a line's limits will have room for its first call and all the older ones.
fn all_fit_at(limits: [Limit], line: Line, index: Size) -> Int? {
  position = line.limits[index]
  limits[position].all_fit_at(line.ahead[index] + line.first.costs[position])
}

pub fn Pacer.can_grant(self) -> Bool { @next_turn() is some(turn) and turn.at == @now }

// Each limit that two lines share will be clear of a grant to one before the other is ready, or
// else has room for both.
spec fn leaves_room(limits: [Limit], line: Line, other: Line, now: Time) -> Bool {
  every position in line.limits {
    cost = line.first.costs[position]
    if other.limits.has(position) {
      limits[position].clear_at(cost, now) < ready_at(limits, other, now)
        or limits[position].all_fit(cost + other.first.costs[position])
    }
  }
}

proof fn passes_safely(limits: [Limit], lines: [Line], older: Int, later: Int, now: Time) {
  require 0 <= older < later < lines.size
  require is_by_age(lines) and knows_what_is_ahead(lines[later], lines)
  require every line in lines { is_well_formed(limits, line.limits, line.first.costs) }
  require not is_in_way(
    limits,
    lines[later],
    now,
    lines[older],
    ready_at(limits, lines[older], now),
  )
  claim leaves_room(limits, lines[later], lines[older], now)

  // What's ahead of a line includes the first call of each older one.
  prove every index, position in lines[later].limits {
    lines[later].ahead[index] >= lines[older].first.cost_up_to(any_ticket, position)
  }
}

// A line whose limits all have room for it and the older calls is ready, and gives way to nobody.
proof fn goes_if_all_fit(limits: [Limit], lines: [Line], index: Int, now: Time) {
  require 0 <= index < lines.size
  require every limit in limits { limit.window.now == now and limit.gap_ends_in_time() }
  require every line in lines {
    is_well_formed(limits, line.limits, line.first.costs) and knows_what_is_ahead(line, lines)
  }

  require every place in 0..lines[index].limits.size { all_fit(limits, lines[index], place) }
  claim is_unhindered(limits, lines, index, now) and ready_at(limits, lines[index], now) == now
}
