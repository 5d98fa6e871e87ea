// Decides who goes next. It uses no ports: the caller says what time it is.
part pacer/forecasts, pacer/refusals, pacer/tries, pacer/turns

import ./limit { Limit }
import ./pacer/queue {
  Line, Queue, Ticket, Waiter, any_ticket, calls_in, has_ticket, is_by_age, keeps_others,
  knows_what_is_ahead,
}
import ./slowdown { Slowdown }
import ./window { Amount, Cost, Time, Use }

pub const max_waiting = 2000

// What a call takes from each limit that it names.
pub type Costs = Map<Text, Cost>

// A call whose costs are held in its limits, until it's settled.
pub data Grant { ticket: Ticket, costs: Frozen<List<Amount>>, limits: List<Size> }

spec fn Grant.cost_in(self, position: Size) -> Int {
  if @limits.has(position) { @costs[position] } else { 0 }
}

pub type Refusal =
  | unknown_limit(Text)
  | never_fits(name: Text, capacity: Cost)
  | too_many_waiting(Size)

pub type Pacer {
  pub readonly now: Time,
  pub readonly limits: List<Limit>,
  pub readonly queue: Queue,
  pub readonly places: Size,  // how many calls may wait at once
}
  claim every limit in @limits { limit.window.now == @now }

  // No call waits for a limit that it could never fit.
  claim every line in @queue.lines {
    is_well_formed(@limits, line.limits, line.first.costs)
      and every waiter in line.rest { is_well_formed(@limits, line.limits, waiter.costs) }
  }

  claim @queue.wanted.size == @limits.size

  // A slowdown that's over leaves no gap behind.
  claim every limit in @limits { limit.gap_ends_in_time() }

  // No limit is ever replaced or loses a charge, so what its window proves holds for the whole run.
  claim every method {
    @limits.size == (old @limits).size and every position, before in old @limits {
      @limits[position].name == before.name and @limits[position].window.continues(before.window)
    }
  }

  // Nothing else refunds a charge.
  claim every method except [refund] {
    @limits.size == (old @limits).size and every position, before in old @limits {
      @limits[position].window.refunds == before.window.refunds
    }
  }

  // Only `resume` cuts a pause short.
  claim every method except [resume] {
    @limits.size == (old @limits).size and every position, before in old @limits {
      @limits[position].slowdown.paused_until >= before.slowdown.paused_until
    }
  }

  // The gap that a grant leaves stays until the next grant, or a `resume`.
  claim every method except [resume, grant_next, grant_first, try_grant] {
    @limits.size == (old @limits).size and every position, before in old @limits {
      @limits[position].slowdown.next_grant_at == before.slowdown.next_grant_at
    }
  }

  // A call waits until it's granted or withdrawn.
  claim every pub method except [grant_next, withdraw] {
    keeps_others(@queue.lines, old @queue.lines, none)
  }

// A call has a cost in just the limits that it names, and none is above that limit's capacity.
spec fn is_well_formed(limits: [Limit], positions: [Size], costs: [Amount]) -> Bool {
  costs.size == limits.size
    and every position in positions {
      position < limits.size and 1 <= costs[position] <= limits[position].window.capacity
    }
    and every position, cost in costs { cost == 0 or positions.has(position) }
}

spec fn are_named(limits: [Limit], positions: [Size], names: [Text]) -> Bool {
  every position: Size {
    positions.has(position) == (position < limits.size and names.has(limits[position].name))
  }
}

pub fn Pacer.new(take limits: List<Limit>, now: Time, places: Size = max_waiting) -> Pacer {
  require limits.all(limit => limit.window.now == now and limit.gap_ends_in_time())

  Pacer { now, queue: Queue(limits.size), limits, places }
}

pub fn Pacer.advance(edit self, now: Time) {
  require now >= @now
  claim @now == now
  claim @limits.size == (old @limits).size
  claim every position, before in old @limits {
    limit = @limits[position]
    limit.slowdown == before.slowdown and limit.window.has_same_history(before.window)
  }

  for edit limit in @limits { limit.window.advance(now) }
  @now = now
}

// Returns the positions of the named limits, in order and without repeats.
pub fn Pacer.positions_of(self, names: [Text]) -> List<Size> {
  claim fails == names.any(name => not @limits.any(limit => limit.name == name))
  claim if succeeds { are_named(@limits, result, names) }

  for name in names {
    if not @limits.any(limit => limit.name == name) { fail Refusal.unknown_limit(name) }
  }

  var positions = List<Size>()
  for position, limit in @limits {
    if names.has(limit.name) { positions.push(position) }
  }

  positions
}

// The call names only limits that there are, and none that it could never fit.
spec fn Pacer.is_possible(self, costs: Costs) -> Bool {
  not costs.keys().any(name => not @limits.any(limit => limit.name == name))
    and not @limits.any(
      limit => costs.get(limit.name) is some(cost) and cost > limit.window.capacity
    )
}

// Each of the call's limits is ready for it, and would be clear of it before any waiter could go.
spec fn Pacer.has_clear_way(self, costs: Costs) -> Bool {
  every position, limit in @limits {
    if costs.get(limit.name) is some(cost) {
      cost <= limit.window.capacity
        and limit.ready_at(cost) == @now
        and every line in @queue.lines {
          if line.limits.has(position) {
            limit.clear_at(cost, @now) < ready_at(@limits, line, @now)
          }
        }
    }
  }
}

// Puts a call at the end of its line. A full queue takes it only if some call can then be granted,
// which is this one or else one whose place it gets. The caller has to make that grant at once.
pub fn Pacer.join(edit self, costs: Costs) -> Ticket {
  // A call that could never fit is refused, and no other is without a reason.
  claim succeeds
    == ((old self).is_possible(costs)
      and (calls_in(old @queue.lines) < @places or (old self).could_grant_with(costs)))
  claim if succeeds and calls_in(@queue.lines) > @places { @can_grant() }
  claim if fails { identical(self, old self) }
  claim identical(@limits, old @limits)
  claim if succeeds { calls_in(@queue.lines) == calls_in(old @queue.lines) + 1 }

  // However full the queue is, a call that has nothing to wait for isn't turned away.
  claim if (old self).is_possible(costs) and (old self).has_clear_way(costs) { succeeds }

  // It waits with the cost that it stated for each limit, and for just the limits that it named.
  claim if succeeds {
    any line in @queue.lines {
      waiter = line.rest.last() else line.first
      waiter.ticket == result
        and are_named(@limits, line.limits, costs.keys())
        and every position in line.limits {
          costs.get(@limits[position].name) is some(cost) and cost == waiter.costs[position]
        }
    }
  }

  if @queue.waiting_count() >= @places and not @could_grant_with(costs) {
    fail Refusal.too_many_waiting(@places)
  }

  @line_up(costs)
}

// Returns whether it would be some call's turn now, if this one joined.
fn Pacer.could_grant_with(self, costs: Costs) -> Bool {
  claim succeeds == @is_possible(costs)
  claim if succeeds and @has_clear_way(costs) { result }

  var trial = copy self
  _ = trial.line_up(costs)
  trial.can_grant()
}

// Puts a call at the end of its line, however many are waiting.
fn Pacer.line_up(edit self, costs: Costs) -> Ticket {
  claim if succeeds and (old self).has_clear_way(costs) {
    any index, line in @queue.lines {
      ready_at(@limits, line, @now) == @now and is_unhindered(@limits, @queue.lines, index, @now)
    }
  }

  call = @line_of(costs)
  ticket = call.first.ticket

  // A call whose way is clear starts a line, since it would be held by one with the same limits.
  prove if @has_clear_way(costs) {
    every position in call.limits {
      limit = @limits[position]
      costs.has(limit.name) and limit.slowdown.open_at() <= @now
    }
  }

  prove every line in @queue.lines {
    if @has_clear_way(costs) and line.limits == call.limits {
      every position in call.limits {
        @now + @limits[position].window.span < ready_at(@limits, line, @now)
      }
    }
  }

  prove every line in @queue.lines {
    if @has_clear_way(costs) and not call.limits.is_empty() { line.limits != call.limits }
  }

  @queue.add(call)
  ticket
}

// Returns a line that has just this call, with the next ticket.
fn Pacer.line_of(self, costs: Costs) -> Line {
  claim succeeds == @is_possible(costs)
  claim if succeeds {
    @queue.is_next(result)
      and is_well_formed(@limits, result.limits, result.first.costs)
      and are_named(@limits, result.limits, costs.keys())
      and every position, limit in @limits {
        result.first.costs[position] == cost_of(costs, limit.name)
      }
  }

  limits = @positions_of(costs.keys())
  for limit in @limits {
    if costs.get(limit.name) is some(cost) and cost > limit.window.capacity {
      fail Refusal.never_fits(limit.name, limit.window.capacity)
    }
  }

  @queue.line_for(limits, @limits.map(limit => cost_of(costs, limit.name)))
}

fn cost_of(costs: Costs, name: Text) -> Amount {
  if costs.get(name) is some(cost) { cost } else { 0 }
}

// Takes a call out of its line, if it's still waiting.
pub fn Pacer.withdraw(edit self, ticket: Ticket) {
  claim identical(@limits, old @limits)
  claim keeps_others(@queue.lines, old @queue.lines, ticket)
  claim calls_in(@queue.lines) <= calls_in(old @queue.lines)
  claim not has_ticket(@queue.lines, ticket)
    or calls_in(@queue.lines) == calls_in(old @queue.lines) - 1

  @queue.withdraw(ticket)
}

// If it's some call's turn now, holds its cost in each of its limits.
pub fn Pacer.grant_next(edit self) -> Grant? {
  claim (result is not none) == (old self).can_grant()
  claim if result is none { identical(self, old self) }
  claim @limits.size == (old @limits).size

  // Each of a waiting call's limits holds the whole of its own cost, and no other holds anything.
  claim if result is some(grant) {
    any line in old @queue.lines {
      line.first == Waiter { ticket: grant.ticket, costs: grant.costs }
        and line.limits == grant.limits
    }
  }

  claim if result is some(grant) {
    every position, limit in old @limits {
      @limits[position].window.held == limit.window.held + grant.cost_in(position)
    }
  }

  // That call stops waiting, and no other does.
  claim if result is some(grant) {
    keeps_others(@queue.lines, old @queue.lines, grant.ticket)
      and calls_in(@queue.lines) == calls_in(old @queue.lines) - 1
  }

  // None of its limits is paused, or in the gap that a slowed pace leaves after a grant.
  claim if result is some(grant) {
    every position in grant.limits {
      slowdown = (old @limits)[position].slowdown
      slowdown.paused_until <= @now and slowdown.next_grant_at <= @now
    }
  }

  // It leaves a new gap in each of its limits, and the slowdown of any other as it was.
  claim if result is some(grant) {
    every position, before in old @limits {
      if grant.limits.has(position) {
        @limits[position].is_after_holding(before, grant.costs[position])
      } else {
        @limits[position].slowdown == before.slowdown
      }
    }
  }

  // The oldest call goes as soon as its limits allow, and no other grant makes that any later.
  claim if (old @queue.lines).first() is some(oldest) {
    ready = ready_at(old @limits, oldest, @now)
    is_granted = result is some(grant) and grant.ticket == oldest.first.ticket
    is_granted or (ready > @now and ready_at(@limits, oldest, @now) <= ready)
  }

  // The same goes for each call behind it that isn't giving way to an older one.
  claim every index, line in old @queue.lines {
    ready = ready_at(old @limits, line, @now)
    is_older_granted = result is some(grant) and grant.ticket <= line.first.ticket
    if is_unhindered(old @limits, old @queue.lines, index, @now) {
      is_older_granted or (ready > @now and ready_at(@limits, line, @now) <= ready)
    }
  }

  // No call is left waiting if each of its limits has room for it and all the older ones.
  claim every line in old @queue.lines {
    if every index in 0..line.limits.size { all_fit(old @limits, line, index) } {
      result is not none
    }
  }

  prove every index, line in @queue.lines {
    if every place in 0..line.limits.size { all_fit(@limits, line, place) } {
      is_unhindered(@limits, @queue.lines, index, @now) and ready_at(@limits, line, @now) == @now
    }
  } by {
    goes_if_all_fit(@limits, @queue.lines, index, @now)
  }

  turn = try @next_turn()
  if turn.at > @now { return none }

  prove every index, line in @queue.lines {
    if index < turn.line and is_unhindered(@limits, @queue.lines, index, @now) {
      leaves_room(@limits, @queue.lines[turn.line], line, @now)
    }
  } by {
    passes_safely(@limits, @queue.lines, index, turn.line, @now)
  }

  @grant_first(turn.line)
}

fn Pacer.grant_first(edit self, position: Size) -> Grant {
  claim every line in old @queue.lines {
    if leaves_room(old @limits, (old @queue.lines)[position], line, @now) {
      ready_at(@limits, line, @now) <= ready_at(old @limits, line, @now)
    }
  }

  line = @queue.lines[position]
  grant = Grant { ticket: line.first.ticket, costs: line.first.costs, limits: line.limits }
  @queue.remove_first(position)
  hold(edit @limits, grant)
  grant
}

fn hold(edit limits: List<Limit>, grant: Grant) {
  proved require is_well_formed(limits, grant.limits, grant.costs)
  claim limits.size == (old limits).size
  claim every position, before in old limits {
    if grant.limits.has(position) {
      limits[position].is_after_holding(before, grant.costs[position])
    } else {
      limits[position] == before
    }
  }

  for position, edit limit in limits {
    if grant.limits.has(position) { limit.hold(grant.costs[position]) }
  }
}

// Charges a grant that may have been sent, or gives back the cost of one that never was.
pub fn Pacer.settle(edit self, grant: Grant, was_sent: Bool) {
  require grant.costs.size == @limits.size
  claim @limits.size == (old @limits).size
  claim every position, limit in old @limits {
    window = @limits[position].window
    is_charged = was_sent and grant.limits.has(position)
    window.held == limit.window.held - grant.cost_in(position)
      and window.used == limit.window.used + (if is_charged { grant.costs[position] } else { 0 })
      and window.charges
        == limit.window.charges
          + (if is_charged { [Use { at: @now, cost: grant.costs[position] }] } else { [] })
  }

  for position, edit limit in @limits {
    if grant.limits.has(position) {
      if was_sent {
        limit.window.charge(grant.costs[position])
      } else {
        limit.window.release(grant.costs[position])
      }
    }
  }
}

// Gives back what a grant didn't spend of each limit, unless it has left that window.
pub fn Pacer.refund(edit self, unspent: Costs, charged_at: Time) {
  claim @now == old @now and @queue.lines == old @queue.lines and @limits.size == (old @limits).size
  claim every position, before in old @limits {
    limit = @limits[position]
    if unspent.get(before.name) is some(cost) and before.window.can_refund(charged_at) {
      limit.window.used == before.window.used - cost
        and window.is_refunded(limit.window.uses, before.window.uses, Use { at: charged_at, cost })
        and (limit.window.held, limit.slowdown) == (before.window.held, before.slowdown)
    } else {
      identical(limit, before)
    }
  }

  for edit limit in @limits {
    use = refund_to(limit, unspent, charged_at) else continue

    // Checking that the window has this much use takes one pass through its thousand or so slots.
    // allow(slow-guard): the refund makes that pass anyway, and a wrong one would free others' use
    limit.window.refund(use)
  }
}

pub fn refund_to(limit: Limit, unspent: Costs, charged_at: Time) -> Use? {
  cost = try unspent.get(limit.name)
  if limit.window.can_refund(charged_at) { Use { at: charged_at, cost } } else { none }
}
