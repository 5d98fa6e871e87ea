// Decides who goes next. It uses no ports: the caller says what time it is.
//
// Calls that share a limit go in the order that they arrived, with three exceptions. A later call
// may go first if its cost will have left that window before the earlier one could go anyway, or if
// the limit isn't slowed and has room for it and all the older calls together. And a `try` may take
// room that no waiting call will need at its turn.
import ./limit { Limit }
import ./slowdown { Slowdown }
import ./window { Amount, Cost, Time, Use }

pub const max_waiting = 2000

// Tickets are given out in the order of arrival.
pub type Ticket = Size

// What a call takes from each limit that it names.
pub type Costs = Map<Text, Cost>

// `costs` has one for each of the pacer's limits, by position. It's shared with copies of the
// queue.
pub data Waiter { ticket: Ticket, costs: Frozen<List<Amount>> }

// The calls that wait for the very same limits. Only the first of them competes with other lines,
// so choosing a call takes no longer when the lines are long.
pub data Line {
  limits: List<Size>,
  ahead: List<Int>,  // for each of those, what the calls older than `first` are waiting to take
  first: Waiter,
  rest: List<Waiter> = [],
}

// A call whose costs are held in its limits, until it's settled.
pub data Grant { ticket: Ticket, costs: Frozen<List<Amount>>, limits: List<Size> }

spec fn Grant.cost_in(self, position: Size) -> Int {
  if @limits.has(position) { @costs[position] } else { 0 }
}

pub type Refusal =
  | unknown_limit(Text)
  | never_fits(name: Text, capacity: Cost)
  | too_many_waiting(Size)

pub type Pacer {
  pub readonly now: Time,
  pub readonly limits: List<Limit>,
  pub readonly lines: List<Line> = [],
  pub readonly places: Size,  // how many calls may wait at once
  next_ticket: Ticket = 0,
  wanted: List<Int>,  // for each limit, what all the waiting calls will take
}
  claim every limit in @limits { limit.window.now == @now }

  // No call waits for a limit that it could never fit.
  claim every line in @lines {
    is_well_formed(@limits, line.limits, line.first.costs)
      and every waiter in line.rest { is_well_formed(@limits, line.limits, waiter.costs) }
  }

  // The first call of the first line is the oldest of all.
  claim is_by_age(@lines)
  claim every line in @lines { is_in_order(line, @next_ticket) }

  // The totals are those of the calls that are waiting.
  claim @wanted.size == @limits.size
    and every position, total in @wanted { total == cost_up_to(@lines, any_ticket, position) }

  claim every line in @lines { knows_what_is_ahead(line, @lines) }

  // A slowdown that's over leaves no gap behind.
  claim every limit in @limits { limit.gap_ends_in_time() }

  // No limit is ever replaced or loses a charge, so what its window proves holds for the whole run.
  claim every method {
    @limits.size == (old @limits).size and every position, before in old @limits {
      @limits[position].name == before.name and @limits[position].window.continues(before.window)
    }
  }

  // Nothing else refunds a charge.
  claim every method except [refund] {
    @limits.size == (old @limits).size and every position, before in old @limits {
      @limits[position].window.refunds == before.window.refunds
    }
  }

  // Only `resume` cuts a pause short.
  claim every method except [resume] {
    @limits.size == (old @limits).size and every position, before in old @limits {
      @limits[position].slowdown.paused_until >= before.slowdown.paused_until
    }
  }

  // The gap that a grant leaves stays until the next grant, or a `resume`.
  claim every method except [resume, grant_next, grant_first, try_grant] {
    @limits.size == (old @limits).size and every position, before in old @limits {
      @limits[position].slowdown.next_grant_at == before.slowdown.next_grant_at
    }
  }

  // A call waits until it's granted or withdrawn.
  claim every pub method except [grant_next, withdraw] { keeps_others(@lines, old @lines, none) }

// A call has a cost in just the limits that it names, and none is above that limit's capacity.
spec fn is_well_formed(limits: [Limit], positions: [Size], costs: [Amount]) -> Bool {
  costs.size == limits.size
    and every position in positions {
      position < limits.size and 1 <= costs[position] <= limits[position].window.capacity
    }
    and every position, cost in costs { cost == 0 or positions.has(position) }
}

// No ticket is later than this.
const any_ticket = Size.largest()

// These are what the calls up to a ticket will take from one limit.
spec fn Waiter.cost_up_to(self, last: Int, position: Int) -> Int {
  if @ticket <= last { @costs.get(position) else 0 } else { 0 }
}

spec fn Line.cost_up_to(self, last: Int, position: Int) -> Int {
  @first.cost_up_to(last, position) + @rest.sum(waiter => waiter.cost_up_to(last, position))
}

spec fn cost_up_to(lines: [Line], last: Int, position: Int) -> Int {
  lines.sum(line => line.cost_up_to(last, position))
}

spec fn knows_what_is_ahead(line: Line, lines: [Line]) -> Bool {
  line.ahead.size == line.limits.size and every index, position in line.limits {
    line.ahead[index] + line.first.cost_up_to(line.first.ticket, position)
      == cost_up_to(lines, line.first.ticket, position)
  }
}

spec fn is_by_age(lines: [Line]) -> Bool {
  every later in 0..lines.size {
    every earlier in 0..later { lines[earlier].first.ticket <= lines[later].first.ticket }
  }
}

spec fn is_in_order(line: Line, next_ticket: Int) -> Bool {
  line.first.ticket < next_ticket and every later in 0..line.rest.size {
    line.first.ticket < line.rest[later].ticket < next_ticket
      and every earlier in 0..later { line.rest[earlier].ticket < line.rest[later].ticket }
  }
}

pub spec fn calls_in(lines: [Line]) -> Int { lines.sum(line => 1 + line.rest.size) }

spec fn Line.has(self, waiter: Waiter) -> Bool { @first == waiter or @rest.has(waiter) }

spec fn waits_in(lines: [Line], waiter: Waiter, limits: [Size]) -> Bool {
  any line in lines { line.has(waiter) and line.limits == limits }
}

spec fn has_ticket(lines: [Line], ticket: Ticket) -> Bool {
  any line in lines {
    line.first.ticket == ticket or any waiter in line.rest { waiter.ticket == ticket }
  }
}

// Every call but any with this ticket still waits, with the same costs for the same limits.
spec fn keeps_others(lines: [Line], before: [Line], ticket: Ticket?) -> Bool {
  every line in before {
    (line.first.ticket == ticket or waits_in(lines, line.first, line.limits))
      and every waiter in line.rest {
        waiter.ticket == ticket or waits_in(lines, waiter, line.limits)
      }
  }
}

spec fn are_named(limits: [Limit], positions: [Size], names: [Text]) -> Bool {
  every position: Size {
    positions.has(position) == (position < limits.size and names.has(limits[position].name))
  }
}

pub fn Pacer.new(take limits: List<Limit>, now: Time, places: Size = max_waiting) -> Pacer {
  require limits.all(limit => limit.window.now == now and limit.gap_ends_in_time())

  Pacer { now, wanted: List.filled(limits.size, 0), limits, places }
}

pub fn Pacer.advance(edit self, now: Time) {
  require now >= @now
  claim @now == now
  claim @limits.size == (old @limits).size
  claim every position, before in old @limits {
    limit = @limits[position]
    limit.slowdown == before.slowdown and limit.window.has_same_history(before.window)
  }

  for edit limit in @limits { limit.window.advance(now) }
  @now = now
}

pub fn Pacer.waiting_count(self) -> Int {
  claim result == calls_in(@lines)

  @lines.sum(line => 1 + line.rest.size)
}

pub fn Pacer.waiting_for(self, position: Size) -> Int {
  @lines.sum(line => if line.limits.has(position) { 1 + line.rest.size } else { 0 })
}

// Returns the positions of the named limits, in order and without repeats.
pub fn Pacer.positions_of(self, names: [Text]) -> List<Size> {
  claim fails == names.any(name => not @limits.any(limit => limit.name == name))
  claim if succeeds { are_named(@limits, result, names) }

  for name in names {
    if not @limits.any(limit => limit.name == name) { fail Refusal.unknown_limit(name) }
  }

  var positions = List<Size>()
  for position, limit in @limits {
    if names.has(limit.name) { positions.push(position) }
  }

  positions
}

// The call names only limits that there are, and none that it could never fit.
spec fn Pacer.is_possible(self, costs: Costs) -> Bool {
  not costs.keys().any(name => not @limits.any(limit => limit.name == name))
    and not @limits.any(
      limit => costs.get(limit.name) is some(cost) and cost > limit.window.capacity
    )
}

// Each of the call's limits is ready for it, and would be clear of it before any waiter could go.
spec fn Pacer.has_clear_way(self, costs: Costs) -> Bool {
  every position, limit in @limits {
    if costs.get(limit.name) is some(cost) {
      cost <= limit.window.capacity and limit.ready_at(cost) == @now and every line in @lines {
        if line.limits.has(position) { limit.clear_at(cost, @now) < ready_at(@limits, line, @now) }
      }
    }
  }
}

// Puts a call at the end of its line. A full queue takes it only if some call can then be granted,
// which is this one or else one whose place it gets. The caller has to make that grant at once.
pub fn Pacer.join(edit self, costs: Costs) -> Ticket {
  // A call that could never fit is refused, and no other is without a reason.
  claim succeeds
    == ((old self).is_possible(costs)
      and (calls_in(old @lines) < @places or (old self).could_grant_with(costs)))
  claim if succeeds and calls_in(@lines) > @places { @can_grant() }
  claim if fails { identical(self, old self) }
  claim identical(@limits, old @limits)
  claim if succeeds { calls_in(@lines) == calls_in(old @lines) + 1 }

  // However full the queue is, a call that has nothing to wait for isn't turned away.
  claim if (old self).is_possible(costs) and (old self).has_clear_way(costs) { succeeds }

  // It waits with the cost that it stated for each limit, and for just the limits that it named.
  claim if succeeds {
    any line in @lines {
      waiter = line.rest.last() else line.first
      waiter.ticket == result
        and are_named(@limits, line.limits, costs.keys())
        and every position in line.limits {
          costs.get(@limits[position].name) is some(cost) and cost == waiter.costs[position]
        }
    }
  }

  if @waiting_count() >= @places and not @could_grant_with(costs) {
    fail Refusal.too_many_waiting(@places)
  }

  @line_up(costs)
}

// Returns whether it would be some call's turn now, if this one joined.
fn Pacer.could_grant_with(self, costs: Costs) -> Bool {
  claim succeeds == @is_possible(costs)
  claim if succeeds and @has_clear_way(costs) { result }

  var trial = copy self
  _ = trial.line_up(costs)
  trial.can_grant()
}

// Puts a call at the end of its line, however many are waiting.
fn Pacer.line_up(edit self, costs: Costs) -> Ticket {
  claim if succeeds and (old self).has_clear_way(costs) {
    any index, line in @lines {
      ready_at(@limits, line, @now) == @now and is_unhindered(@limits, @lines, index, @now)
    }
  }

  Line { limits, ahead, first: waiter, .. } = @line_of(costs)
  @next_ticket += 1
  for position, edit total in @wanted { total += waiter.costs[position] }
  if @lines.find_where(line => line.limits == limits) is some(position) {
    // It shares a limit with this line, so its way isn't clear.
    spec ready = ready_at(@limits, @lines[position], @now)
    prove if (old self).has_clear_way(costs) {
      every own in limits {
        limit = @limits[own]
        costs.has(limit.name)
          and limit.slowdown.open_at() <= @now
          and @now + limit.window.span < ready
      }
    }

    prove if not limits.is_empty() { not (old self).has_clear_way(costs) }

    @lines[position].rest.push(waiter)
  } else {
    @lines.push(Line { limits, ahead, first: waiter })
  }

  prove every last: Int, position: Int {
    cost_up_to(@lines, last, position)
      == cost_up_to(old @lines, last, position) + waiter.cost_up_to(last, position)
  }

  prove every position: Int {
    cost_up_to(old @lines, waiter.ticket, position) == cost_up_to(old @lines, any_ticket, position)
  }

  waiter.ticket
}

// Returns a line that has just this call, with the next ticket.
fn Pacer.line_of(self, costs: Costs) -> Line {
  claim succeeds == @is_possible(costs)
  claim if succeeds {
    result.first.ticket == @next_ticket
      and is_well_formed(@limits, result.limits, result.first.costs)
      and are_named(@limits, result.limits, costs.keys())
      and every position, limit in @limits {
        result.first.costs[position] == cost_of(costs, limit.name)
      }
  }

  claim if succeeds {
    result.ahead.size == result.limits.size
      and every index, position in result.limits { result.ahead[index] == @wanted[position] }
  }

  limits = @positions_of(costs.keys())
  for limit in @limits {
    if costs.get(limit.name) is some(cost) and cost > limit.window.capacity {
      fail Refusal.never_fits(limit.name, limit.window.capacity)
    }
  }

  by_position: List<Amount> = @limits.map(limit => cost_of(costs, limit.name))
  waiter = Waiter { ticket: @next_ticket, costs: Frozen.of(by_position) }

  Line { ahead: limits.map(position => @wanted[position]), limits, first: waiter }
}

fn cost_of(costs: Costs, name: Text) -> Amount {
  if costs.get(name) is some(cost) { cost } else { 0 }
}

// Takes a call out of its line, if it's still waiting.
pub fn Pacer.withdraw(edit self, ticket: Ticket) {
  claim identical(@limits, old @limits)
  claim keeps_others(@lines, old @lines, ticket)
  claim calls_in(@lines) <= calls_in(old @lines)
  claim not has_ticket(@lines, ticket) or calls_in(@lines) == calls_in(old @lines) - 1

  position = @lines.find_where(line => {
    line.first.ticket == ticket or line.rest.any(waiter => waiter.ticket == ticket)
  }) else return

  place = @lines[position].rest.find_where(waiter => waiter.ticket == ticket)
    else return @remove_first(position)
  waiter = @lines[position].rest.remove(place)
  deduct(edit @lines, edit @wanted, waiter)
}

fn Pacer.remove_first(edit self, position: Size) {
  claim keeps_others(@lines, old @lines, (old @lines)[position].first.ticket)
  claim calls_in(@lines) == calls_in(old @lines) - 1

  var line = @lines.remove(position)
  deduct(edit @lines, edit @wanted, line.first)
  if line.rest.is_empty() { return }

  gone = replace(edit line.first, line.rest.remove(0))
  spec before = line
  prove every last: Int, limit: Int {
    cost_up_to(old @lines, last, limit)
      == cost_up_to(@lines, last, limit)
        + gone.cost_up_to(last, limit)
        + line.cost_up_to(last, limit)
  }

  prove every limit: Int { line.cost_up_to(gone.ticket, limit) == 0 }

  for done, other in @lines {
    invariant line.has_same_calls(before) and every index, limit in line.limits {
      line.ahead[index] - before.ahead[index]
        == cost_up_to(@lines[..done], line.first.ticket, limit)
          - cost_up_to(@lines[..done], gone.ticket, limit)
    }

    count_ahead(edit line, other, gone.ticket)
  }

  place = @lines.find_where(other => other.first.ticket > line.first.ticket) else @lines.size

  spec moved = line
  @lines.insert(place, line)

  prove knows_what_is_ahead(moved, @lines)
}

spec fn Line.has_same_calls(self, other: Line) -> Bool {
  @limits == other.limits
    and @first == other.first
    and @rest == other.rest
    and @ahead.size == other.ahead.size
}

// Takes a call that has stopped waiting out of the totals.
fn deduct(edit lines: List<Line>, edit wanted: List<Int>, waiter: Waiter) {
  proved require every line in lines { line.ahead.size == line.limits.size }
  claim wanted.size == (old wanted).size and every position, before in old wanted {
    wanted[position] == before - waiter.cost_up_to(any_ticket, position)
  }

  claim lines.size == (old lines).size and every place, before in old lines {
    lines[place].has_same_calls(before) and every index, position in before.limits {
      lines[place].ahead[index]
        == before.ahead[index] - waiter.cost_up_to(before.first.ticket, position)
    }
  }

  claim calls_in(lines) == calls_in(old lines)
  claim every last: Int, position: Int {
    cost_up_to(lines, last, position) == cost_up_to(old lines, last, position)
  }

  for position, edit total in wanted { total -= waiter.costs[position] }
  for edit line in lines {
    if waiter.ticket <= line.first.ticket { add_ahead(edit line, waiter, -1) }
  }
}

// Adds to what's ahead of a line the calls of another that came after `since`, up to its first.
fn count_ahead(edit line: Line, other: Line, since: Ticket) {
  proved require line.ahead.size == line.limits.size
  proved require since <= line.first.ticket and is_in_order(other, any_ticket + 1)
  claim line.has_same_calls(old line) and every index, position in line.limits {
    line.ahead[index] - (old line).ahead[index]
      == other.cost_up_to(line.first.ticket, position) - other.cost_up_to(since, position)
  }

  last = line.first.ticket
  if since < other.first.ticket <= last { add_ahead(edit line, other.first, 1) }
  start = other.rest.partition_point(waiter => waiter.ticket <= since)
  end = other.rest.partition_point(waiter => waiter.ticket <= last)
  for waiter in other.rest[start..end] { add_ahead(edit line, waiter, 1) }
}

// With a `sign` of -1, it takes the call's costs away.
fn add_ahead(edit line: Line, waiter: Waiter, sign: Int) {
  proved require line.ahead.size == line.limits.size
  claim line.has_same_calls(old line) and every index, position in line.limits {
    line.ahead[index] == (old line).ahead[index] + sign * waiter.cost_up_to(any_ticket, position)
  }

  for index, position in line.limits { line.ahead[index] += sign * waiter.costs[position] }
}

// Returns when a line's first call could go if nobody else were waiting.
pub fn ready_at(limits: [Limit], line: Line, now: Time) -> Int {
  proved require is_well_formed(limits, line.limits, line.first.costs)
  claim never panics
  claim result >= now
  claim every position in line.limits {
    limits[position].ready_at(line.first.costs[position]) <= result
  }

  claim result == now or any position in line.limits {
    limits[position].ready_at(line.first.costs[position]) == result
  }

  var ready: Int = now
  for position in line.limits {
    ready = max(ready, limits[position].ready_at(line.first.costs[position]))
  }

  ready
}

// One of a line's limits has room for its first call and all the older ones, and isn't slowed.
spec fn all_fit(limits: [Limit], line: Line, index: Int) -> Bool {
  position = line.limits[index]
  limits[position].all_fit(line.ahead[index] + line.first.costs[position])
}

// A grant at `time` would still be in one of the older line's limits when that line could go, and
// that limit lacks room for all.
spec fn is_in_way(limits: [Limit], line: Line, time: Int, older: Line, older_time: Int) -> Bool {
  any index, position in line.limits {
    older.limits.has(position)
      and limits[position].clear_at(line.first.costs[position], time) >= older_time
      and not all_fit(limits, line, index)
  }
}

// Only its own limits keep this line's first call waiting, as it's in the way of no older line.
spec fn is_unhindered(limits: [Limit], lines: [Line], index: Int, now: Time) -> Bool {
  line = lines[index]
  ready = ready_at(limits, line, now)
  every older in lines[..index] {
    not is_in_way(limits, line, ready, older, ready_at(limits, older, now))
  }
}

// If a turn is now, `shared` has the limits on which it only passes older calls because they all
// fit.
pub data Turn { line: Size, at: Int, shared: List<Size> = [] }

// Returns which line goes next and when, if nothing changes meanwhile.
pub fn Pacer.next_turn(self) -> Turn? {
  claim (result is none) == @lines.is_empty()
  claim if result is some(turn) {
    turn.line < @lines.size
      and ready_at(@limits, @lines[turn.line], @now) <= turn.at
      and turn.at <= ready_at(@limits, @lines[0], @now)
  }

  // A line that gives way to nobody isn't passed over, and nobody who goes first is in its way.
  claim if result is some(turn) {
    every index, line in @lines {
      ready = ready_at(@limits, line, @now)
      if is_unhindered(@limits, @lines, index, @now) {
        turn.at <= ready
          and if turn.at == @now and index < turn.line {
            ready > @now and not is_in_way(@limits, @lines[turn.line], @now, line, ready)
          }
      }
    }
  }

  // For each limit, the earliest time that one of the lines so far could need it.
  var needed_at: List<Int?> = List.filled(@limits.size, none)

  // And its backlog, which is what's ahead of the first line that names it along with another.
  var backlogs: List<Int?> = List.filled(@limits.size, none)
  var next: Turn? = none
  for index, line in @lines {
    invariant every time in needed_at {
      if time is some(needed) { needed > @now }
    }

    invariant if index == 0 {
      next is none and every time in needed_at { time is none }
    }

    invariant if index > 0 {
      next is some(turn)
        and turn.line < @lines.size
        and @now < turn.at
        and ready_at(@limits, @lines[turn.line], @now) <= turn.at
    }

    invariant every position, time in needed_at {
      if time is some(needed) {
        any older in 0..index {
          @lines[older].limits.has(position) and ready_at(@limits, @lines[older], @now) <= needed
        }
      }
    }

    invariant every older in 0..index {
      ready = ready_at(@limits, @lines[older], @now)
      if is_unhindered(@limits, @lines, older, @now) {
        next is some(turn) and turn.at <= ready and every position in @lines[older].limits {
          needed_at[position] is some(needed) and needed <= ready
        }
      }
    }

    start = start_of(@limits, line, @now, needed_at, backlogs)
    prove if is_unhindered(@limits, @lines, index, @now) { start == ready_at(@limits, line, @now) }
    if start == @now {
      shared = line.limits.filter(position => {
        needed_at[position] is some(needed)
          and @limits[position].clear_at(line.first.costs[position], @now) >= needed
      })

      return Turn { line: index, at: start, shared }
    }

    if next is none or (next is some(turn) and start < turn.at) {
      next = Turn { line: index, at: start }
    }

    for place, position in line.limits {
      needed_at[position] = min(needed_at[position] else start, start)
      if backlogs[position] is none and line.limits.size > 1 {
        backlogs[position] = line.ahead[place]
      }
    }
  }

  next
}

// Returns the earliest that a line's first call could go, behind any older call that it would
// delay.
fn start_of(limits: [Limit], line: Line, now: Time, needed_at: [Int?], backlogs: [Int?]) -> Int {
  proved require is_well_formed(limits, line.limits, line.first.costs)
    and needed_at.size == limits.size
  proved require line.ahead.size == line.limits.size
  proved require every limit in limits { limit.window.now == now }
  claim result >= ready_at(limits, line, now)
  claim if result == now {
    every index, position in line.limits {
      if needed_at[position] is some(needed) and needed > now {
        limits[position].clear_at(line.first.costs[position], now) < needed
          or all_fit(limits, line, index)
      }
    }
  }

  claim result == ready_at(limits, line, now) or any index, position in line.limits {
    needed_at[position] is some(needed)
      and limits[position].clear_at(line.first.costs[position], ready_at(limits, line, now))
        >= needed
      and not all_fit(limits, line, index)
  }

  var earliest = ready_at(limits, line, now)
  spec ready = earliest
  spec is_hindered = any index, position in line.limits {
    needed_at[position] is some(needed)
      and limits[position].clear_at(line.first.costs[position], ready) >= needed
      and not all_fit(limits, line, index)
  }

  loop {
    invariant earliest == ready or (earliest > ready and is_hindered)

    var start = earliest, shared_at = earliest
    for index, position in line.limits {
      invariant start >= earliest and shared_at >= earliest
      invariant max(start, shared_at) == ready or is_hindered
      invariant if max(start, shared_at) == now {
        every done, own in line.limits[..index] {
          if needed_at[own] is some(needed) and needed > now {
            limits[own].clear_at(line.first.costs[own], now) < needed or all_fit(limits, line, done)
          }
        }
      }

      needed = needed_at[position] else continue
      limit = limits[position]
      cost = line.first.costs[position]

      // Nothing else can hold up a backlog's calls, so this one is sure to go after them all.
      backlog = backlogs[position] else line.ahead[index]
      behind = if backlog > 0 { limit.drained_at(backlog + cost, needed) } else { needed }
      if behind <= start or limit.clear_at(cost, earliest) < needed { continue }

      if all_fit_at(limits, line, index) is some(time) and time < behind {
        shared_at = max(shared_at, time)
      } else {
        start = behind
      }
    }

    if start >= shared_at { return start }
    earliest = shared_at  // By then, it may be in the way on another limit.
  }
}

// Returns when one of a line's limits will have room for its first call and all the older ones.
fn all_fit_at(limits: [Limit], line: Line, index: Size) -> Int? {
  position = line.limits[index]
  limits[position].all_fit_at(line.ahead[index] + line.first.costs[position])
}

pub fn Pacer.can_grant(self) -> Bool { @next_turn() is some(turn) and turn.at == @now }

// If it's some call's turn now, holds its cost in each of its limits.
pub fn Pacer.grant_next(edit self) -> Grant? {
  claim (result is not none) == (old self).can_grant()
  claim if result is none { identical(self, old self) }
  claim @limits.size == (old @limits).size

  // Each of a waiting call's limits holds the whole of its own cost, and no other holds anything.
  claim if result is some(grant) {
    any line in old @lines {
      line.first == Waiter { ticket: grant.ticket, costs: grant.costs }
        and line.limits == grant.limits
    }
  }

  claim if result is some(grant) {
    every position, limit in old @limits {
      @limits[position].window.held == limit.window.held + grant.cost_in(position)
    }
  }

  // That call stops waiting, and no other does.
  claim if result is some(grant) {
    keeps_others(@lines, old @lines, grant.ticket) and calls_in(@lines) == calls_in(old @lines) - 1
  }

  // None of its limits is paused, or in the gap that a slowed pace leaves after a grant.
  claim if result is some(grant) {
    every position in grant.limits {
      slowdown = (old @limits)[position].slowdown
      slowdown.paused_until <= @now and slowdown.next_grant_at <= @now
    }
  }

  // It leaves a new gap in each of its limits, and the slowdown of any other as it was.
  claim if result is some(grant) {
    every position, before in old @limits {
      if grant.limits.has(position) {
        @limits[position].is_after_holding(before, grant.costs[position])
      } else {
        @limits[position].slowdown == before.slowdown
      }
    }
  }

  // The oldest call goes as soon as its limits allow, and no other grant makes that any later.
  claim if (old @lines).first() is some(oldest) {
    ready = ready_at(old @limits, oldest, @now)
    is_granted = result is some(grant) and grant.ticket == oldest.first.ticket
    is_granted or (ready > @now and ready_at(@limits, oldest, @now) <= ready)
  }

  // The same goes for each call behind it that isn't giving way to an older one.
  claim every index, line in old @lines {
    ready = ready_at(old @limits, line, @now)
    is_older_granted = result is some(grant) and grant.ticket <= line.first.ticket
    if is_unhindered(old @limits, old @lines, index, @now) {
      is_older_granted or (ready > @now and ready_at(@limits, line, @now) <= ready)
    }
  }

  // No call is left waiting if each of its limits has room for it and all the older ones.
  claim every line in old @lines {
    if every index in 0..line.limits.size { all_fit(old @limits, line, index) } {
      result is not none
    }
  }

  prove every index, line in @lines {
    if every place in 0..line.limits.size { all_fit(@limits, line, place) } {
      is_unhindered(@limits, @lines, index, @now) and ready_at(@limits, line, @now) == @now
    }
  } by {
    goes_if_all_fit(@limits, @lines, index, @now)
  }

  turn = try @next_turn()
  if turn.at > @now { return none }

  prove every index, line in @lines {
    if index < turn.line and is_unhindered(@limits, @lines, index, @now) {
      leaves_room(@limits, @lines[turn.line], line, @now)
    }
  } by {
    passes_safely(@limits, @lines, index, turn.line, @now)
  }

  @grant_first(turn.line)
}

fn Pacer.grant_first(edit self, position: Size) -> Grant {
  claim every line in old @lines {
    if leaves_room(old @limits, (old @lines)[position], line, @now) {
      ready_at(@limits, line, @now) <= ready_at(old @limits, line, @now)
    }
  }

  line = @lines[position]
  grant = Grant { ticket: line.first.ticket, costs: line.first.costs, limits: line.limits }
  @remove_first(position)
  hold(edit @limits, grant)
  grant
}

// Each limit that two lines share will be clear of a grant to one before the other is ready, or
// else has room for both.
spec fn leaves_room(limits: [Limit], line: Line, other: Line, now: Time) -> Bool {
  every position in line.limits {
    cost = line.first.costs[position]
    if other.limits.has(position) {
      limits[position].clear_at(cost, now) < ready_at(limits, other, now)
        or limits[position].all_fit(cost + other.first.costs[position])
    }
  }
}

proof fn passes_safely(limits: [Limit], lines: [Line], older: Int, later: Int, now: Time) {
  require 0 <= older < later < lines.size
  require is_by_age(lines) and knows_what_is_ahead(lines[later], lines)
  require every line in lines { is_well_formed(limits, line.limits, line.first.costs) }
  require not is_in_way(
    limits,
    lines[later],
    now,
    lines[older],
    ready_at(limits, lines[older], now),
  )
  claim leaves_room(limits, lines[later], lines[older], now)

  // What's ahead of a line includes the first call of each older one.
  prove every index, position in lines[later].limits {
    lines[later].ahead[index] >= lines[older].first.cost_up_to(any_ticket, position)
  }
}

// A line whose limits all have room for it and the older calls is ready, and gives way to nobody.
proof fn goes_if_all_fit(limits: [Limit], lines: [Line], index: Int, now: Time) {
  require 0 <= index < lines.size
  require every limit in limits { limit.window.now == now and limit.gap_ends_in_time() }
  require every line in lines {
    is_well_formed(limits, line.limits, line.first.costs) and knows_what_is_ahead(line, lines)
  }

  require every place in 0..lines[index].limits.size { all_fit(limits, lines[index], place) }
  claim is_unhindered(limits, lines, index, now) and ready_at(limits, lines[index], now) == now
}

// Each of the call's limits is ready for it, and has no waiters.
spec fn Pacer.has_limits_to_itself(self, costs: Costs) -> Bool {
  every position, limit in @limits {
    if costs.get(limit.name) is some(cost) {
      cost <= limit.window.capacity
        and limit.ready_at(cost) == @now
        and every line in @lines { not line.limits.has(position) }
    }
  }
}

// Returns whether a `try` can only be judged by looking through the queue, which may be slow.
pub fn Pacer.needs_look_ahead(self, costs: Costs) -> Bool {
  call = @line_of(costs)
  ready_at(@limits, call, @now) == @now and not @fits_beside_all(call)
}

// Returns whether each of a call's limits has no waiters, or else room now for them and the call.
fn Pacer.fits_beside_all(self, call: Line) -> Bool {
  proved require is_well_formed(@limits, call.limits, call.first.costs)
  claim result or any line in @lines {
    any position in call.limits { line.limits.has(position) }
  }

  claim if result {
    every line in @lines {
      every position in line.limits {
        if call.limits.has(position) {
          @limits[position].all_fit(line.first.costs[position] + call.first.costs[position])
        }
      }
    }
  }

  call.limits.all(position => {
    total = @wanted[position] + call.first.costs[position]
    @wanted[position] == 0 or @limits[position].all_fit_at(total) == @now
  })
}

// Holds a call's costs without lining it up, if its limits can spare them now, and that can be told
// while `has_time` is true.
pub fn Pacer.try_grant(edit self, costs: Costs, has_time: fn() -> Bool) -> Grant? {
  // A full queue is no reason to fail, and a call that isn't granted changes nothing.
  claim succeeds == (old self).is_possible(costs)
  claim if fails or result is none { identical(self, old self) }
  claim @now == old @now and @lines == old @lines and @limits.size == (old @limits).size

  // It's granted if its limits are ready, and nobody is waiting for them.
  claim if succeeds and (old self).has_limits_to_itself(costs) { result is not none }

  // Each limit that it named holds the cost that it stated, and was neither paused nor in a gap.
  claim if succeeds and result is some(grant) {
    every position, before in old @limits {
      if costs.get(before.name) is some(cost) {
        grant.cost_in(position) == cost
          and @limits[position].is_after_holding(before, cost)
          and before.slowdown.paused_until <= @now
          and before.slowdown.next_grant_at <= @now
      } else {
        grant.cost_in(position) == 0 and @limits[position] == before
      }
    }
  }

  // It delays neither the oldest call, nor any line's first that isn't giving way to an older one.
  claim every index, line in @lines {
    if is_unhindered(old @limits, @lines, index, @now) {
      ready_at(@limits, line, @now) <= ready_at(old @limits, line, @now)
    }
  }

  call = @line_of(costs)
  if ready_at(@limits, call, @now) > @now { return none }

  var turns = List<Time>()
  if not @fits_beside_all(call) {
    if not @spares_fronts(call) { return none }
    turns = try @turns_beside(call, has_time)
  }

  grant = Grant { ticket: call.first.ticket, costs: call.first.costs, limits: call.limits }
  @next_ticket += 1
  hold(edit @limits, grant)
  pin(edit @limits, grant.limits, turns)
  grant
}

fn pin(edit limits: List<Limit>, positions: [Size], turns: [Time]) {
  claim limits.size == (old limits).size
  claim every position, before in old limits {
    limit = limits[position]
    if positions.has(position) {
      limit == Limit { ..before, window: limit.window }
        and limit.window.differs_only_in_pin(before.window)
    } else {
      limit == before
    }
  }

  for position, edit limit in limits {
    if positions.has(position) { limit.window.pin(turns) }
  }
}

spec fn Pacer.spares(self, call: Line, line: Line) -> Bool {
  every position in line.limits {
    if call.limits.has(position) {
      @limits[position].can_spare(
        call.first.costs[position],
        line.first.costs[position],
        ready_at(@limits, line, @now),
      )
    }
  }
}

// Returns whether a call could go now and delay no line's first call, unless that's giving way to
// an older one. It's the quick part of judging a `try`, and the part that's proved.
fn Pacer.spares_fronts(self, call: Line) -> Bool {
  proved require is_well_formed(@limits, call.limits, call.first.costs)
  claim if result {
    every index, line in @lines {
      if is_unhindered(@limits, @lines, index, @now) { @spares(call, line) }
    }
  }

  // For each limit, the earliest that one of the lines so far is ready for it.
  var needed_at: List<Int?> = List.filled(@limits.size, none)
  for index, line in @lines {
    invariant every position, time in needed_at {
      if time is some(needed) {
        any older in 0..index {
          @lines[older].limits.has(position) and ready_at(@limits, @lines[older], @now) <= needed
        }
      }
    }

    invariant every older in 0..index {
      if is_unhindered(@limits, @lines, older, @now) { @spares(call, @lines[older]) }
    }

    ready = ready_at(@limits, line, @now)
    var gives_way = false
    for place, position in line.limits {
      if needed_at[position] is some(needed)
          and @limits[position].clear_at(line.first.costs[position], ready) >= needed
          and not (all_fit_at(@limits, line, place) is some(time) and time <= ready) {
        gives_way = true
        break
      }
    }

    if not gives_way
        and not line.limits.all(
          position => @can_spare(call, position, line.first.costs[position], ready)
        ) {
      return false
    }

    for position in line.limits {
      needed_at[position] = min(needed_at[position] else ready, ready)
    }
  }

  true
}

// Plays the queue forward for as long as a call that went now could matter to it. Returns the times
// of the turns until then, or none if the call would be in the way of one, or the time runs out.
fn Pacer.turns_beside(self, call: Line, has_time: fn() -> Bool) -> List<Time>? {
  var future = copy self, taken = List.filled(@limits.size, 0), turns = List<Time>()
  future.charge_all_held()
  while future.next_turn() is some(turn) {
    turns.push(turn.at)
    has_room_for_rest = call.limits.all(position => {
      taken[position] == @wanted[position] or @can_spare(call, position, @wanted[position], turn.at)
    })

    if has_room_for_rest { break }
    if not has_time() { return none }
    if turn.at > future.now {
      future.advance(turn.at)
      continue
    }

    // A call that passes older ones because they all fit needs their room too.
    line = future.lines[turn.line]
    for index, position in line.limits {
      taken[position] += line.first.costs[position]
      passed = if turn.shared.has(position) { line.ahead[index] } else { 0 }
      if not @can_spare(call, position, taken[position] + passed, turn.at) { return none }
    }

    future.settle(future.grant_first(turn.line), true)
  }

  turns
}

fn Pacer.can_spare(self, call: Line, position: Size, wanted: Int, turn: Int) -> Bool {
  cost = call.first.costs[position]
  cost == 0 or @limits[position].can_spare(cost, wanted, turn)
}

fn hold(edit limits: List<Limit>, grant: Grant) {
  proved require is_well_formed(limits, grant.limits, grant.costs)
  claim limits.size == (old limits).size
  claim every position, before in old limits {
    if grant.limits.has(position) {
      limits[position].is_after_holding(before, grant.costs[position])
    } else {
      limits[position] == before
    }
  }

  for position, edit limit in limits {
    if grant.limits.has(position) { limit.hold(grant.costs[position]) }
  }
}

// Charges a grant that may have been sent, or gives back the cost of one that never was.
pub fn Pacer.settle(edit self, grant: Grant, was_sent: Bool) {
  require grant.costs.size == @limits.size
  claim @limits.size == (old @limits).size
  claim every position, limit in old @limits {
    window = @limits[position].window
    is_charged = was_sent and grant.limits.has(position)
    window.held == limit.window.held - grant.cost_in(position)
      and window.used == limit.window.used + (if is_charged { grant.costs[position] } else { 0 })
      and window.charges
        == limit.window.charges
          + (if is_charged { [Use { at: @now, cost: grant.costs[position] }] } else { [] })
  }

  for position, edit limit in @limits {
    if grant.limits.has(position) {
      if was_sent {
        limit.window.charge(grant.costs[position])
      } else {
        limit.window.release(grant.costs[position])
      }
    }
  }
}

// Gives back what a grant didn't spend of each limit, unless it has left that window.
pub fn Pacer.refund(edit self, unspent: Costs, charged_at: Time) {
  claim @now == old @now and @lines == old @lines and @limits.size == (old @limits).size
  claim every position, before in old @limits {
    limit = @limits[position]
    if unspent.get(before.name) is some(cost) and before.window.can_refund(charged_at) {
      limit.window.used == before.window.used - cost
        and window.is_refunded(limit.window.uses, before.window.uses, Use { at: charged_at, cost })
        and (limit.window.held, limit.slowdown) == (before.window.held, before.slowdown)
    } else {
      identical(limit, before)
    }
  }

  for edit limit in @limits {
    if refund_to(limit, unspent, charged_at) is some(use) { limit.window.refund(use) }
  }
}

pub fn refund_to(limit: Limit, unspent: Costs, charged_at: Time) -> Use? {
  cost = try unspent.get(limit.name)
  if limit.window.can_refund(charged_at) { Use { at: charged_at, cost } } else { none }
}

// Nothing differs from `before`, apart from the slowdowns of the named limits.
spec fn Pacer.changes_only_slowdowns(self, before: Pacer, names: [Text]) -> Bool {
  @now == before.now
    and @lines == before.lines
    and @limits.size == before.limits.size
    and every position, limit in before.limits {
      identical(@limits[position].window, limit.window)
        and (names.has(limit.name) or @limits[position].slowdown == limit.slowdown)
    }
}

// Pauses the named limits after a refusal, and returns their positions. Only those with the
// shortest window have their pace halved, since half of a day's average pace is nearly a stop.
pub fn Pacer.slow_down(edit self, names: [Text], pause: Size) -> List<Size> {
  claim fails == names.any(name => not (old @limits).any(limit => limit.name == name))
  claim if fails { identical(self, old self) } else { are_named(@limits, result, names) }
  claim @changes_only_slowdowns(old self, names)
  claim if succeeds {
    every limit in @limits {
      if names.has(limit.name) { limit.slowdown.paused_until >= @now + pause }
    }
  }

  // The one with the shortest window is left at half its pace, or less.
  claim if succeeds {
    every position, before in old @limits {
      is_shortest = every other in old @limits {
        if names.has(other.name) { before.window.span <= other.window.span }
      }

      if names.has(before.name) and is_shortest { @limits[position].slowdown.percent <= 50 }
    }
  }

  positions = @positions_of(names)
  shortest = positions.map(position => @limits[position].window.span).min()
  for edit limit in @limits {
    if names.has(limit.name) { limit.slow_down(pause, limit.window.span == shortest) }
  }

  positions
}

// Lifts any slowdown from the named limits, and returns their positions.
pub fn Pacer.resume(edit self, names: [Text]) -> List<Size> {
  claim fails == names.any(name => not (old @limits).any(limit => limit.name == name))
  claim if fails { identical(self, old self) } else { are_named(@limits, result, names) }
  claim @changes_only_slowdowns(old self, names)
  claim if succeeds {
    every limit in @limits {
      if names.has(limit.name) { limit.slowdown == Slowdown {} }
    }
  }

  positions = @positions_of(names)
  for position in positions { @limits[position].slowdown = Slowdown {} }
  positions
}

// Returns when each waiting call will be granted if nobody arrives, leaves or is refused meanwhile.
// It plays the whole queue forward on a copy, which is slow when there are many lines.
pub fn Pacer.forecast(self) -> Map<Ticket, Time> {
  // Every waiting call gets an answer.
  claim every ticket: Ticket {
    if has_ticket(@lines, ticket) { result.has(ticket) }
  }

  var future = copy self, times = Map<Ticket, Time>()
  future.charge_all_held()
  while future.next_turn() is some(turn) {
    invariant every ticket: Ticket {
      if has_ticket(@lines, ticket) { times.has(ticket) or has_ticket(future.lines, ticket) }
    }

    // Time alone can change who's in whose way, so the grant may not go to the call in `turn`.
    future.advance(turn.at)
    grant = future.grant_next() else continue
    times[grant.ticket] = future.now
    future.settle(grant, true)
  }

  times
}

// Returns when a call would be granted if it joined now, and there were a place for it.
pub fn Pacer.forecast_new(self, costs: Costs) -> Time {
  claim succeeds == @is_possible(costs)

  var trial = copy self
  ticket = trial.line_up(costs)
  trial.forecast().get(ticket) else panic("a call that has just joined is waiting")
}

fn Pacer.charge_all_held(edit self) {
  for edit limit in @limits {
    if limit.window.held > 0 { limit.window.charge(limit.window.held) }
  }
}
