// Decides who goes next. It uses no ports: the caller says what time it is.
//
// Calls that share a limit go in the order that they arrived, with three exceptions. A later call
// may go first if its cost will have left that window before the earlier one could go anyway, or if
// the limit isn't slowed and has room for it and all the older calls together. And a `try` may take
// room that no waiting call will need at its turn.
part pacer/forecasts, pacer/refusals, pacer/tries

import ./limit { Limit }
import ./pacer/queue {
  Line, Queue, Ticket, Waiter, any_ticket, calls_in, has_ticket, is_by_age, keeps_others,
  knows_what_is_ahead,
}
import ./slowdown { Slowdown }
import ./window { Amount, Cost, Time, Use }

pub const max_waiting = 2000

// What a call takes from each limit that it names.
pub type Costs = Map<Text, Cost>

// A call whose costs are held in its limits, until it's settled.
pub data Grant { ticket: Ticket, costs: Frozen<List<Amount>>, limits: List<Size> }

spec fn Grant.cost_in(self, position: Size) -> Int {
  if @limits.has(position) { @costs[position] } else { 0 }
}

pub type Refusal =
  | unknown_limit(Text)
  | never_fits(name: Text, capacity: Cost)
  | too_many_waiting(Size)

pub type Pacer {
  pub readonly now: Time,
  pub readonly limits: List<Limit>,
  pub readonly queue: Queue,
  pub readonly places: Size,  // how many calls may wait at once
}
  claim every limit in @limits { limit.window.now == @now }

  // No call waits for a limit that it could never fit.
  claim every line in @queue.lines {
    is_well_formed(@limits, line.limits, line.first.costs)
      and every waiter in line.rest { is_well_formed(@limits, line.limits, waiter.costs) }
  }

  claim @queue.wanted.size == @limits.size

  // A slowdown that's over leaves no gap behind.
  claim every limit in @limits { limit.gap_ends_in_time() }

  // No limit is ever replaced or loses a charge, so what its window proves holds for the whole run.
  claim every method {
    @limits.size == (old @limits).size and every position, before in old @limits {
      @limits[position].name == before.name and @limits[position].window.continues(before.window)
    }
  }

  // Nothing else refunds a charge.
  claim every method except [refund] {
    @limits.size == (old @limits).size and every position, before in old @limits {
      @limits[position].window.refunds == before.window.refunds
    }
  }

  // Only `resume` cuts a pause short.
  claim every method except [resume] {
    @limits.size == (old @limits).size and every position, before in old @limits {
      @limits[position].slowdown.paused_until >= before.slowdown.paused_until
    }
  }

  // The gap that a grant leaves stays until the next grant, or a `resume`.
  claim every method except [resume, grant_next, grant_first, try_grant] {
    @limits.size == (old @limits).size and every position, before in old @limits {
      @limits[position].slowdown.next_grant_at == before.slowdown.next_grant_at
    }
  }

  // A call waits until it's granted or withdrawn.
  claim every pub method except [grant_next, withdraw] {
    keeps_others(@queue.lines, old @queue.lines, none)
  }

// A call has a cost in just the limits that it names, and none is above that limit's capacity.
spec fn is_well_formed(limits: [Limit], positions: [Size], costs: [Amount]) -> Bool {
  costs.size == limits.size
    and every position in positions {
      position < limits.size and 1 <= costs[position] <= limits[position].window.capacity
    }
    and every position, cost in costs { cost == 0 or positions.has(position) }
}

spec fn are_named(limits: [Limit], positions: [Size], names: [Text]) -> Bool {
  every position: Size {
    positions.has(position) == (position < limits.size and names.has(limits[position].name))
  }
}

pub fn Pacer.new(take limits: List<Limit>, now: Time, places: Size = max_waiting) -> Pacer {
  require limits.all(limit => limit.window.now == now and limit.gap_ends_in_time())

  Pacer { now, queue: Queue(limits.size), limits, places }
}

pub fn Pacer.advance(edit self, now: Time) {
  require now >= @now
  claim @now == now
  claim @limits.size == (old @limits).size
  claim every position, before in old @limits {
    limit = @limits[position]
    limit.slowdown == before.slowdown and limit.window.has_same_history(before.window)
  }

  for edit limit in @limits { limit.window.advance(now) }
  @now = now
}

// Returns the positions of the named limits, in order and without repeats.
pub fn Pacer.positions_of(self, names: [Text]) -> List<Size> {
  claim fails == names.any(name => not @limits.any(limit => limit.name == name))
  claim if succeeds { are_named(@limits, result, names) }

  for name in names {
    if not @limits.any(limit => limit.name == name) { fail Refusal.unknown_limit(name) }
  }

  var positions = List<Size>()
  for position, limit in @limits {
    if names.has(limit.name) { positions.push(position) }
  }

  positions
}

// The call names only limits that there are, and none that it could never fit.
spec fn Pacer.is_possible(self, costs: Costs) -> Bool {
  not costs.keys().any(name => not @limits.any(limit => limit.name == name))
    and not @limits.any(
      limit => costs.get(limit.name) is some(cost) and cost > limit.window.capacity
    )
}

// Each of the call's limits is ready for it, and would be clear of it before any waiter could go.
spec fn Pacer.has_clear_way(self, costs: Costs) -> Bool {
  every position, limit in @limits {
    if costs.get(limit.name) is some(cost) {
      cost <= limit.window.capacity
        and limit.ready_at(cost) == @now
        and every line in @queue.lines {
          if line.limits.has(position) {
            limit.clear_at(cost, @now) < ready_at(@limits, line, @now)
          }
        }
    }
  }
}

// Puts a call at the end of its line. A full queue takes it only if some call can then be granted,
// which is this one or else one whose place it gets. The caller has to make that grant at once.
pub fn Pacer.join(edit self, costs: Costs) -> Ticket {
  // A call that could never fit is refused, and no other is without a reason.
  claim succeeds
    == ((old self).is_possible(costs)
      and (calls_in(old @queue.lines) < @places or (old self).could_grant_with(costs)))
  claim if succeeds and calls_in(@queue.lines) > @places { @can_grant() }
  claim if fails { identical(self, old self) }
  claim identical(@limits, old @limits)
  claim if succeeds { calls_in(@queue.lines) == calls_in(old @queue.lines) + 1 }

  // However full the queue is, a call that has nothing to wait for isn't turned away.
  claim if (old self).is_possible(costs) and (old self).has_clear_way(costs) { succeeds }

  // It waits with the cost that it stated for each limit, and for just the limits that it named.
  claim if succeeds {
    any line in @queue.lines {
      waiter = line.rest.last() else line.first
      waiter.ticket == result
        and are_named(@limits, line.limits, costs.keys())
        and every position in line.limits {
          costs.get(@limits[position].name) is some(cost) and cost == waiter.costs[position]
        }
    }
  }

  if @queue.waiting_count() >= @places and not @could_grant_with(costs) {
    fail Refusal.too_many_waiting(@places)
  }

  @line_up(costs)
}

// Returns whether it would be some call's turn now, if this one joined.
fn Pacer.could_grant_with(self, costs: Costs) -> Bool {
  claim succeeds == @is_possible(costs)
  claim if succeeds and @has_clear_way(costs) { result }

  var trial = copy self
  _ = trial.line_up(costs)
  trial.can_grant()
}

// Puts a call at the end of its line, however many are waiting.
fn Pacer.line_up(edit self, costs: Costs) -> Ticket {
  claim if succeeds and (old self).has_clear_way(costs) {
    any index, line in @queue.lines {
      ready_at(@limits, line, @now) == @now and is_unhindered(@limits, @queue.lines, index, @now)
    }
  }

  call = @line_of(costs)
  ticket = call.first.ticket

  // A call whose way is clear starts a line, since it would be held by one with the same limits.
  prove if @has_clear_way(costs) {
    every position in call.limits {
      limit = @limits[position]
      costs.has(limit.name) and limit.slowdown.open_at() <= @now
    }
  }

  prove every line in @queue.lines {
    if @has_clear_way(costs) and line.limits == call.limits {
      every position in call.limits {
        @now + @limits[position].window.span < ready_at(@limits, line, @now)
      }
    }
  }

  prove every line in @queue.lines {
    if @has_clear_way(costs) and not call.limits.is_empty() { line.limits != call.limits }
  }

  @queue.add(call)
  ticket
}

// Returns a line that has just this call, with the next ticket.
fn Pacer.line_of(self, costs: Costs) -> Line {
  claim succeeds == @is_possible(costs)
  claim if succeeds {
    @queue.is_next(result)
      and is_well_formed(@limits, result.limits, result.first.costs)
      and are_named(@limits, result.limits, costs.keys())
      and every position, limit in @limits {
        result.first.costs[position] == cost_of(costs, limit.name)
      }
  }

  limits = @positions_of(costs.keys())
  for limit in @limits {
    if costs.get(limit.name) is some(cost) and cost > limit.window.capacity {
      fail Refusal.never_fits(limit.name, limit.window.capacity)
    }
  }

  @queue.line_for(limits, @limits.map(limit => cost_of(costs, limit.name)))
}

fn cost_of(costs: Costs, name: Text) -> Amount {
  if costs.get(name) is some(cost) { cost } else { 0 }
}

// Takes a call out of its line, if it's still waiting.
pub fn Pacer.withdraw(edit self, ticket: Ticket) {
  claim identical(@limits, old @limits)
  claim keeps_others(@queue.lines, old @queue.lines, ticket)
  claim calls_in(@queue.lines) <= calls_in(old @queue.lines)
  claim not has_ticket(@queue.lines, ticket)
    or calls_in(@queue.lines) == calls_in(old @queue.lines) - 1

  @queue.withdraw(ticket)
}

// Returns when a line's first call could go if nobody else were waiting.
pub fn ready_at(limits: [Limit], line: Line, now: Time) -> Int {
  proved require is_well_formed(limits, line.limits, line.first.costs)
  claim never panics
  claim result >= now
  claim every position in line.limits {
    limits[position].ready_at(line.first.costs[position]) <= result
  }

  claim result == now or any position in line.limits {
    limits[position].ready_at(line.first.costs[position]) == result
  }

  var ready: Int = now
  for position in line.limits {
    ready = max(ready, limits[position].ready_at(line.first.costs[position]))
  }

  ready
}

// One of a line's limits has room for its first call and all the older ones, and isn't slowed.
spec fn all_fit(limits: [Limit], line: Line, index: Int) -> Bool {
  position = line.limits[index]
  limits[position].all_fit(line.ahead[index] + line.first.costs[position])
}

// A grant at `time` would still be in one of the older line's limits when that line could go, and
// that limit lacks room for all.
spec fn is_in_way(limits: [Limit], line: Line, time: Int, older: Line, older_time: Int) -> Bool {
  any index, position in line.limits {
    older.limits.has(position)
      and limits[position].clear_at(line.first.costs[position], time) >= older_time
      and not all_fit(limits, line, index)
  }
}

// Only its own limits keep this line's first call waiting, as it's in the way of no older line.
spec fn is_unhindered(limits: [Limit], lines: [Line], index: Int, now: Time) -> Bool {
  line = lines[index]
  ready = ready_at(limits, line, now)
  every older in lines[..index] {
    not is_in_way(limits, line, ready, older, ready_at(limits, older, now))
  }
}

// If a turn is now, `shared` has the limits on which it only passes older calls because they all
// fit.
pub data Turn { line: Size, at: Int, shared: List<Size> = [] }

// Returns which line goes next and when, if nothing changes meanwhile.
pub fn Pacer.next_turn(self) -> Turn? {
  claim (result is none) == @queue.lines.is_empty()
  claim if result is some(turn) {
    turn.line < @queue.lines.size
      and ready_at(@limits, @queue.lines[turn.line], @now) <= turn.at
      and turn.at <= ready_at(@limits, @queue.lines[0], @now)
  }

  // A line that gives way to nobody isn't passed over, and nobody who goes first is in its way.
  claim if result is some(turn) {
    every index, line in @queue.lines {
      ready = ready_at(@limits, line, @now)
      if is_unhindered(@limits, @queue.lines, index, @now) {
        turn.at <= ready
          and if turn.at == @now and index < turn.line {
            ready > @now and not is_in_way(@limits, @queue.lines[turn.line], @now, line, ready)
          }
      }
    }
  }

  // For each limit, the earliest time that one of the lines so far could need it.
  var needed_at: List<Int?> = List.filled(@limits.size, none)

  // And its backlog, which is what's ahead of the first line that names it along with another.
  var backlogs: List<Int?> = List.filled(@limits.size, none)
  var next: Turn? = none
  for index, line in @queue.lines {
    invariant every time in needed_at {
      if time is some(needed) { needed > @now }
    }

    invariant if index == 0 {
      next is none and every time in needed_at { time is none }
    }

    invariant if index > 0 {
      next is some(turn)
        and turn.line < @queue.lines.size
        and @now < turn.at
        and ready_at(@limits, @queue.lines[turn.line], @now) <= turn.at
    }

    invariant every position, time in needed_at {
      if time is some(needed) {
        any older in 0..index {
          @queue.lines[older].limits.has(position)
            and ready_at(@limits, @queue.lines[older], @now) <= needed
        }
      }
    }

    invariant every older in 0..index {
      ready = ready_at(@limits, @queue.lines[older], @now)
      if is_unhindered(@limits, @queue.lines, older, @now) {
        next is some(turn) and turn.at <= ready and every position in @queue.lines[older].limits {
          needed_at[position] is some(needed) and needed <= ready
        }
      }
    }

    start = start_of(@limits, line, @now, needed_at, backlogs)
    prove if is_unhindered(@limits, @queue.lines, index, @now) {
      start == ready_at(@limits, line, @now)
    }

    if start == @now {
      shared = line.limits.filter(position => {
        needed_at[position] is some(needed)
          and @limits[position].clear_at(line.first.costs[position], @now) >= needed
      })

      return Turn { line: index, at: start, shared }
    }

    if next is none or (next is some(turn) and start < turn.at) {
      next = Turn { line: index, at: start }
    }

    for place, position in line.limits {
      needed_at[position] = min(needed_at[position] else start, start)
      if backlogs[position] is none and line.limits.size > 1 {
        backlogs[position] = line.ahead[place]
      }
    }
  }

  next
}

// Returns the earliest that a line's first call could go, behind any older call that it would
// delay.
fn start_of(limits: [Limit], line: Line, now: Time, needed_at: [Int?], backlogs: [Int?]) -> Int {
  proved require is_well_formed(limits, line.limits, line.first.costs)
    and needed_at.size == limits.size
  proved require line.ahead.size == line.limits.size
  proved require every limit in limits { limit.window.now == now }
  claim result >= ready_at(limits, line, now)
  claim if result == now {
    every index, position in line.limits {
      if needed_at[position] is some(needed) and needed > now {
        limits[position].clear_at(line.first.costs[position], now) < needed
          or all_fit(limits, line, index)
      }
    }
  }

  claim result == ready_at(limits, line, now) or any index, position in line.limits {
    needed_at[position] is some(needed)
      and limits[position].clear_at(line.first.costs[position], ready_at(limits, line, now))
        >= needed
      and not all_fit(limits, line, index)
  }

  var earliest = ready_at(limits, line, now)
  spec ready = earliest
  spec is_hindered = any index, position in line.limits {
    needed_at[position] is some(needed)
      and limits[position].clear_at(line.first.costs[position], ready) >= needed
      and not all_fit(limits, line, index)
  }

  loop {
    invariant earliest == ready or (earliest > ready and is_hindered)

    var start = earliest, shared_at = earliest
    for index, position in line.limits {
      invariant start >= earliest and shared_at >= earliest
      invariant max(start, shared_at) == ready or is_hindered
      invariant if max(start, shared_at) == now {
        every done, own in line.limits[..index] {
          if needed_at[own] is some(needed) and needed > now {
            limits[own].clear_at(line.first.costs[own], now) < needed or all_fit(limits, line, done)
          }
        }
      }

      needed = needed_at[position] else continue
      limit = limits[position]
      cost = line.first.costs[position]

      // Nothing else can hold up a backlog's calls, so this one is sure to go after them all.
      backlog = backlogs[position] else line.ahead[index]
      behind = if backlog > 0 { limit.drained_at(backlog + cost, needed) } else { needed }
      if behind <= start or limit.clear_at(cost, earliest) < needed { continue }

      if all_fit_at(limits, line, index) is some(time) and time < behind {
        shared_at = max(shared_at, time)
      } else {
        start = behind
      }
    }

    if start >= shared_at { return start }
    earliest = shared_at  // By then, it may be in the way on another limit.
  }
}

// Returns when one of a line's limits will have room for its first call and all the older ones.
fn all_fit_at(limits: [Limit], line: Line, index: Size) -> Int? {
  position = line.limits[index]
  limits[position].all_fit_at(line.ahead[index] + line.first.costs[position])
}

pub fn Pacer.can_grant(self) -> Bool { @next_turn() is some(turn) and turn.at == @now }

// If it's some call's turn now, holds its cost in each of its limits.
pub fn Pacer.grant_next(edit self) -> Grant? {
  claim (result is not none) == (old self).can_grant()
  claim if result is none { identical(self, old self) }
  claim @limits.size == (old @limits).size

  // Each of a waiting call's limits holds the whole of its own cost, and no other holds anything.
  claim if result is some(grant) {
    any line in old @queue.lines {
      line.first == Waiter { ticket: grant.ticket, costs: grant.costs }
        and line.limits == grant.limits
    }
  }

  claim if result is some(grant) {
    every position, limit in old @limits {
      @limits[position].window.held == limit.window.held + grant.cost_in(position)
    }
  }

  // That call stops waiting, and no other does.
  claim if result is some(grant) {
    keeps_others(@queue.lines, old @queue.lines, grant.ticket)
      and calls_in(@queue.lines) == calls_in(old @queue.lines) - 1
  }

  // None of its limits is paused, or in the gap that a slowed pace leaves after a grant.
  claim if result is some(grant) {
    every position in grant.limits {
      slowdown = (old @limits)[position].slowdown
      slowdown.paused_until <= @now and slowdown.next_grant_at <= @now
    }
  }

  // It leaves a new gap in each of its limits, and the slowdown of any other as it was.
  claim if result is some(grant) {
    every position, before in old @limits {
      if grant.limits.has(position) {
        @limits[position].is_after_holding(before, grant.costs[position])
      } else {
        @limits[position].slowdown == before.slowdown
      }
    }
  }

  // The oldest call goes as soon as its limits allow, and no other grant makes that any later.
  claim if (old @queue.lines).first() is some(oldest) {
    ready = ready_at(old @limits, oldest, @now)
    is_granted = result is some(grant) and grant.ticket == oldest.first.ticket
    is_granted or (ready > @now and ready_at(@limits, oldest, @now) <= ready)
  }

  // The same goes for each call behind it that isn't giving way to an older one.
  claim every index, line in old @queue.lines {
    ready = ready_at(old @limits, line, @now)
    is_older_granted = result is some(grant) and grant.ticket <= line.first.ticket
    if is_unhindered(old @limits, old @queue.lines, index, @now) {
      is_older_granted or (ready > @now and ready_at(@limits, line, @now) <= ready)
    }
  }

  // No call is left waiting if each of its limits has room for it and all the older ones.
  claim every line in old @queue.lines {
    if every index in 0..line.limits.size { all_fit(old @limits, line, index) } {
      result is not none
    }
  }

  prove every index, line in @queue.lines {
    if every place in 0..line.limits.size { all_fit(@limits, line, place) } {
      is_unhindered(@limits, @queue.lines, index, @now) and ready_at(@limits, line, @now) == @now
    }
  } by {
    goes_if_all_fit(@limits, @queue.lines, index, @now)
  }

  turn = try @next_turn()
  if turn.at > @now { return none }

  prove every index, line in @queue.lines {
    if index < turn.line and is_unhindered(@limits, @queue.lines, index, @now) {
      leaves_room(@limits, @queue.lines[turn.line], line, @now)
    }
  } by {
    passes_safely(@limits, @queue.lines, index, turn.line, @now)
  }

  @grant_first(turn.line)
}

fn Pacer.grant_first(edit self, position: Size) -> Grant {
  claim every line in old @queue.lines {
    if leaves_room(old @limits, (old @queue.lines)[position], line, @now) {
      ready_at(@limits, line, @now) <= ready_at(old @limits, line, @now)
    }
  }

  line = @queue.lines[position]
  grant = Grant { ticket: line.first.ticket, costs: line.first.costs, limits: line.limits }
  @queue.remove_first(position)
  hold(edit @limits, grant)
  grant
}

// Each limit that two lines share will be clear of a grant to one before the other is ready, or
// else has room for both.
spec fn leaves_room(limits: [Limit], line: Line, other: Line, now: Time) -> Bool {
  every position in line.limits {
    cost = line.first.costs[position]
    if other.limits.has(position) {
      limits[position].clear_at(cost, now) < ready_at(limits, other, now)
        or limits[position].all_fit(cost + other.first.costs[position])
    }
  }
}

proof fn passes_safely(limits: [Limit], lines: [Line], older: Int, later: Int, now: Time) {
  require 0 <= older < later < lines.size
  require is_by_age(lines) and knows_what_is_ahead(lines[later], lines)
  require every line in lines { is_well_formed(limits, line.limits, line.first.costs) }
  require not is_in_way(
    limits,
    lines[later],
    now,
    lines[older],
    ready_at(limits, lines[older], now),
  )
  claim leaves_room(limits, lines[later], lines[older], now)

  // What's ahead of a line includes the first call of each older one.
  prove every index, position in lines[later].limits {
    lines[later].ahead[index] >= lines[older].first.cost_up_to(any_ticket, position)
  }
}

// A line whose limits all have room for it and the older calls is ready, and gives way to nobody.
proof fn goes_if_all_fit(limits: [Limit], lines: [Line], index: Int, now: Time) {
  require 0 <= index < lines.size
  require every limit in limits { limit.window.now == now and limit.gap_ends_in_time() }
  require every line in lines {
    is_well_formed(limits, line.limits, line.first.costs) and knows_what_is_ahead(line, lines)
  }

  require every place in 0..lines[index].limits.size { all_fit(limits, lines[index], place) }
  claim is_unhindered(limits, lines, index, now) and ready_at(limits, lines[index], now) == now
}

fn hold(edit limits: List<Limit>, grant: Grant) {
  proved require is_well_formed(limits, grant.limits, grant.costs)
  claim limits.size == (old limits).size
  claim every position, before in old limits {
    if grant.limits.has(position) {
      limits[position].is_after_holding(before, grant.costs[position])
    } else {
      limits[position] == before
    }
  }

  for position, edit limit in limits {
    if grant.limits.has(position) { limit.hold(grant.costs[position]) }
  }
}

// Charges a grant that may have been sent, or gives back the cost of one that never was.
pub fn Pacer.settle(edit self, grant: Grant, was_sent: Bool) {
  require grant.costs.size == @limits.size
  claim @limits.size == (old @limits).size
  claim every position, limit in old @limits {
    window = @limits[position].window
    is_charged = was_sent and grant.limits.has(position)
    window.held == limit.window.held - grant.cost_in(position)
      and window.used == limit.window.used + (if is_charged { grant.costs[position] } else { 0 })
      and window.charges
        == limit.window.charges
          + (if is_charged { [Use { at: @now, cost: grant.costs[position] }] } else { [] })
  }

  for position, edit limit in @limits {
    if grant.limits.has(position) {
      if was_sent {
        limit.window.charge(grant.costs[position])
      } else {
        limit.window.release(grant.costs[position])
      }
    }
  }
}

// Gives back what a grant didn't spend of each limit, unless it has left that window.
pub fn Pacer.refund(edit self, unspent: Costs, charged_at: Time) {
  claim @now == old @now and @queue.lines == old @queue.lines and @limits.size == (old @limits).size
  claim every position, before in old @limits {
    limit = @limits[position]
    if unspent.get(before.name) is some(cost) and before.window.can_refund(charged_at) {
      limit.window.used == before.window.used - cost
        and window.is_refunded(limit.window.uses, before.window.uses, Use { at: charged_at, cost })
        and (limit.window.held, limit.slowdown) == (before.window.held, before.slowdown)
    } else {
      identical(limit, before)
    }
  }

  for edit limit in @limits {
    if refund_to(limit, unspent, charged_at) is some(use) { limit.window.refund(use) }
  }
}

pub fn refund_to(limit: Limit, unspent: Costs, charged_at: Time) -> Use? {
  cost = try unspent.get(limit.name)
  if limit.window.can_refund(charged_at) { Use { at: charged_at, cost } } else { none }
}
