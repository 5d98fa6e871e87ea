// Chooses whose turn is next.
//
// Calls that share a limit go in the order that they arrived, with two exceptions. A later call may
// go first if its cost will have left that window before the earlier one could go anyway, or if the
// limit isn't slowed and has room for it and all the older calls together.
part of pacer

// Returns when a line's first call could go if nobody else were waiting.
pub fn ready_at(limits: [Limit], line: Line, now: Time) -> Int {
  proved require is_well_formed(limits, line.limits, line.first.costs)
  claim never panics
  claim result >= now
  claim every position in line.limits {
    limits[position].ready_at(line.first.costs[position]) <= result
  }

  claim result == now or any position in line.limits {
    limits[position].ready_at(line.first.costs[position]) == result
  }

  var ready: Int = now
  for position in line.limits {
    ready = max(ready, limits[position].ready_at(line.first.costs[position]))
  }

  ready
}

// One of a line's limits has room for its first call and all the older ones, and isn't slowed.
spec fn all_fit(limits: [Limit], line: Line, index: Int) -> Bool {
  position = line.limits[index]
  limits[position].all_fit(line.ahead[index] + line.first.costs[position])
}

// A grant at `time` would still be in one of the older line's limits when that line could go, and
// that limit lacks room for all.
spec fn is_in_way(limits: [Limit], line: Line, time: Int, older: Line, older_time: Int) -> Bool {
  any index, position in line.limits {
    older.limits.has(position)
      and limits[position].clear_at(line.first.costs[position], time) >= older_time
      and not all_fit(limits, line, index)
  }
}

// Only its own limits keep this line's first call waiting, as it's in the way of no older line.
spec fn is_unhindered(limits: [Limit], lines: [Line], index: Int, now: Time) -> Bool {
  line = lines[index]
  ready = ready_at(limits, line, now)
  every older in lines[..index] {
    not is_in_way(limits, line, ready, older, ready_at(limits, older, now))
  }
}

// How a call stands to the older calls on one of its limits, if it goes at a given time.
type Way =
  | clear                       // none goes until its cost has left
  | shared                      // one goes before that, but the limit has room for them all
  | blocked(shared_from: Int?)  // it's in their way, until there's that much room, if ever

// Returns the way of a line's first call on one of its limits, if it goes at `time` and the first
// of the older calls there goes at `older_time`.
fn way_on(limits: [Limit], line: Line, index: Size, time: Int, older_time: Int?) -> Way {
  older = older_time else return :clear
  position = line.limits[index]
  limit = limits[position]
  cost = line.first.costs[position]
  if limit.clear_at(cost, time) < older { return :clear }

  shared_from = limit.all_fit_at(line.ahead[index] + cost)
  if shared_from is some(from) and from <= time { :shared } else { :blocked(shared_from) }
}

// What the older lines have planned on one limit.
data Plan {
  first_turn: Int? = none,  // the earliest of their turns
  backlog: Int? = none,     // what's ahead of the first of them that names another limit too
}

// If a turn is now, `shared` has the limits on which it only passes older calls because they all
// fit.
pub data Turn { line: Size, at: Int, shared: List<Size> = [] }

// Returns which line goes next and when, if nothing changes meanwhile.
pub fn Pacer.next_turn(self) -> Turn? {
  claim (result is none) == @queue.lines.is_empty()
  claim if result is some(turn) {
    turn.line < @queue.lines.size
      and ready_at(@limits, @queue.lines[turn.line], @now) <= turn.at
      and turn.at <= ready_at(@limits, @queue.lines[0], @now)
  }

  // A line that gives way to nobody isn't passed over, and nobody who goes first is in its way.
  claim if result is some(turn) {
    every index, line in @queue.lines {
      ready = ready_at(@limits, line, @now)
      if is_unhindered(@limits, @queue.lines, index, @now) {
        turn.at <= ready
          and if turn.at == @now and index < turn.line {
            ready > @now and not is_in_way(@limits, @queue.lines[turn.line], @now, line, ready)
          }
      }
    }
  }

  var plans = List.filled(@limits.size, Plan {})
  var next: Turn? = none
  for index, line in @queue.lines {
    invariant every plan in plans {
      if plan.first_turn is some(planned) { planned > @now }
    }

    invariant if index == 0 {
      next is none and every plan in plans { plan.first_turn is none }
    }

    invariant if index > 0 {
      next is some(turn)
        and turn.line < @queue.lines.size
        and @now < turn.at
        and ready_at(@limits, @queue.lines[turn.line], @now) <= turn.at
    }

    invariant every position, plan in plans {
      if plan.first_turn is some(planned) {
        any older in 0..index {
          @queue.lines[older].limits.has(position)
            and ready_at(@limits, @queue.lines[older], @now) <= planned
        }
      }
    }

    invariant every older in 0..index {
      ready = ready_at(@limits, @queue.lines[older], @now)
      if is_unhindered(@limits, @queue.lines, older, @now) {
        next is some(turn) and turn.at <= ready and every position in @queue.lines[older].limits {
          plans[position].first_turn is some(planned) and planned <= ready
        }
      }
    }

    at = plan_turn(@limits, line, @now, plans)
    prove if is_unhindered(@limits, @queue.lines, index, @now) {
      at == ready_at(@limits, line, @now)
    }

    if at == @now {
      return Turn { line: index, at, shared: shared_by(@limits, line, at, plans) }
    }

    if next is none or (next is some(turn) and at < turn.at) { next = Turn { line: index, at } }

    for place, position in line.limits {
      edit plan = plans[position]
      plan.first_turn = min(plan.first_turn else at, at)
      if plan.backlog is none and line.limits.size > 1 { plan.backlog = line.ahead[place] }
    }
  }

  next
}

fn shared_by(limits: [Limit], line: Line, time: Int, plans: [Plan]) -> List<Size> {
  var shared = List<Size>()
  for index, position in line.limits {
    way = way_on(limits, line, index, time, plans[position].first_turn)
    if way is :shared { shared.push(position) }
  }

  shared
}

// A line's first call would be in the way of a turn that's planned, if it went at `time`.
spec fn upsets(limits: [Limit], line: Line, time: Int, plans: [Plan]) -> Bool {
  any index, position in line.limits {
    plans[position].first_turn is some(planned)
      and limits[position].clear_at(line.first.costs[position], time) >= planned
      and not all_fit(limits, line, index)
  }
}

// Returns the earliest that a line's first call could go, behind any older call that it would
// delay.
fn plan_turn(limits: [Limit], line: Line, now: Time, plans: [Plan]) -> Int {
  proved require is_well_formed(limits, line.limits, line.first.costs) and plans.size == limits.size
  proved require line.ahead.size == line.limits.size
  proved require every limit in limits { limit.window.now == now }
  claim result >= ready_at(limits, line, now)
  claim if result == now { keeps_out_of_way(limits, line, now, plans) }
  claim result == ready_at(limits, line, now)
    or upsets(limits, line, ready_at(limits, line, now), plans)

  var time = ready_at(limits, line, now)
  loop {
    // Turns are planned afresh once an older call has gone, so that wait needs no second look. But
    // a wait for room ends with no grant, and by then the call may be in the way on another limit.
    waits = waits_from(limits, line, now, time, plans)
    if waits.for_older_calls >= waits.for_room { return waits.for_older_calls }
    time = waits.for_room
  }
}

// If a line's first call goes now, it delays no turn that's planned for later.
spec fn keeps_out_of_way(limits: [Limit], line: Line, now: Time, plans: [Plan]) -> Bool {
  every index, position in line.limits {
    if plans[position].first_turn is some(planned) and planned > now {
      limits[position].clear_at(line.first.costs[position], now) < planned
        or all_fit(limits, line, index)
    }
  }
}

// On each limit where its way is blocked, a call waits until the older calls have gone, or until
// there's room for them all, whichever is sooner. These are the times when the last of each ends.
data Waits { for_older_calls: Int, for_room: Int }

// Returns how long a line's first call is held if it wants to go at `time`. That's also the end of
// a wait that it doesn't have.
fn waits_from(limits: [Limit], line: Line, now: Time, time: Int, plans: [Plan]) -> Waits {
  proved require is_well_formed(limits, line.limits, line.first.costs) and plans.size == limits.size
  proved require line.ahead.size == line.limits.size and time >= now
  proved require every limit in limits { limit.window.now == now }
  claim result.for_older_calls >= time and result.for_room >= time
  claim max(result.for_older_calls, result.for_room) == time or upsets(limits, line, time, plans)
  claim if max(result.for_older_calls, result.for_room) == now {
    keeps_out_of_way(limits, line, now, plans)
  }

  var waits = Waits { for_older_calls: time, for_room: time }
  for index, position in line.limits {
    first_turn = plans[position].first_turn else continue

    // Nothing else can hold up a backlog's calls, so this one is sure to go after them all. If no
    // older line names another limit, they're all in the backlog.
    backlog = plans[position].backlog else line.ahead[index]
    turn_behind = if backlog > 0 {
      limits[position].drained_at(backlog + line.first.costs[position], first_turn)
    } else {
      first_turn
    }

    if turn_behind <= waits.for_older_calls { continue }  // It's held that long anyway.
    match way_on(limits, line, index, time, first_turn) {
      :clear | :shared => {}
      :blocked(some(from)) if from < turn_behind => waits.for_room = max(waits.for_room, from)
      :blocked(_) => waits.for_older_calls = turn_behind
    }
  }

  waits
}

pub fn Pacer.can_grant(self) -> Bool { @next_turn() is some(turn) and turn.at == @now }

// Each limit that two lines share will be clear of a grant to one before the other is ready, or
// else has room for both.
spec fn leaves_room(limits: [Limit], line: Line, other: Line, now: Time) -> Bool {
  every position in line.limits {
    cost = line.first.costs[position]
    if other.limits.has(position) {
      limits[position].clear_at(cost, now) < ready_at(limits, other, now)
        or limits[position].all_fit(cost + other.first.costs[position])
    }
  }
}

proof fn passes_safely(limits: [Limit], lines: [Line], older: Int, later: Int, now: Time) {
  require 0 <= older < later < lines.size
  require is_by_age(lines) and knows_what_is_ahead(lines[later], lines)
  require every line in lines { is_well_formed(limits, line.limits, line.first.costs) }
  require not is_in_way(
    limits,
    lines[later],
    now,
    lines[older],
    ready_at(limits, lines[older], now),
  )
  claim leaves_room(limits, lines[later], lines[older], now)

  // What's ahead of a line includes the first call of each older one.
  prove every index, position in lines[later].limits {
    lines[later].ahead[index] >= lines[older].first.cost_up_to(any_ticket, position)
  }
}

// A line whose limits all have room for it and the older calls is ready, and gives way to nobody.
proof fn goes_if_all_fit(limits: [Limit], lines: [Line], index: Int, now: Time) {
  require 0 <= index < lines.size
  require every limit in limits { limit.window.now == now and limit.gap_ends_in_time() }
  require every line in lines {
    is_well_formed(limits, line.limits, line.first.costs) and knows_what_is_ahead(line, lines)
  }

  require every place in 0..lines[index].limits.size { all_fit(limits, lines[index], place) }
  claim is_unhindered(limits, lines, index, now) and ready_at(limits, lines[index], now) == now
}
