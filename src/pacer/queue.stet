// The calls that are waiting, and the totals of what they'll take. It knows a limit only by its
// position, and has no say in who goes next.
import ../window { Amount }

// Tickets are given out in the order of arrival.
pub type Ticket = Size

// `costs` has one for each of the pacer's limits, by position. It's shared with copies of the
// queue.
pub data Waiter { ticket: Ticket, costs: Frozen<List<Amount>> }

// The calls that wait for the very same limits. Only the first of them competes with other lines,
// so choosing a call takes no longer when the lines are long.
pub data Line {
  limits: List<Size>,
  ahead: List<Int>,  // for each of those, what the calls older than `first` are waiting to take
  first: Waiter,
  rest: List<Waiter> = [],
}

pub type Queue {
  pub readonly lines: List<Line> = [],
  pub readonly wanted: List<Int>,  // for each limit, what all the waiting calls will take
  pub readonly next_ticket: Ticket = 0,
}
  // The first call of the first line is the oldest of all.
  claim is_by_age(@lines)
  claim every line in @lines { is_in_order(line, @next_ticket) }

  // The totals are those of the calls that are waiting.
  claim every position, total in @wanted { total == cost_up_to(@lines, any_ticket, position) }
  claim every line in @lines { knows_what_is_ahead(line, @lines) }

// No ticket is later than this.
pub const any_ticket = Size.largest()

// These are what the calls up to a ticket will take from one limit.
pub spec fn Waiter.cost_up_to(self, last: Int, position: Int) -> Int {
  if @ticket <= last { @costs.get(position) else 0 } else { 0 }
}

spec fn Line.cost_up_to(self, last: Int, position: Int) -> Int {
  @first.cost_up_to(last, position) + @rest.sum(waiter => waiter.cost_up_to(last, position))
}

spec fn cost_up_to(lines: [Line], last: Int, position: Int) -> Int {
  lines.sum(line => line.cost_up_to(last, position))
}

pub spec fn knows_what_is_ahead(line: Line, lines: [Line]) -> Bool {
  line.ahead.size == line.limits.size and every index, position in line.limits {
    line.ahead[index] + line.first.cost_up_to(line.first.ticket, position)
      == cost_up_to(lines, line.first.ticket, position)
  }
}

pub spec fn is_by_age(lines: [Line]) -> Bool {
  every later in 0..lines.size {
    every earlier in 0..later { lines[earlier].first.ticket <= lines[later].first.ticket }
  }
}

spec fn is_in_order(line: Line, next_ticket: Int) -> Bool {
  line.first.ticket < next_ticket and every later in 0..line.rest.size {
    line.first.ticket < line.rest[later].ticket < next_ticket
      and every earlier in 0..later { line.rest[earlier].ticket < line.rest[later].ticket }
  }
}

pub spec fn calls_in(lines: [Line]) -> Int { lines.sum(line => 1 + line.rest.size) }

spec fn Line.has(self, waiter: Waiter) -> Bool { @first == waiter or @rest.has(waiter) }

spec fn waits_in(lines: [Line], waiter: Waiter, limits: [Size]) -> Bool {
  any line in lines { line.has(waiter) and line.limits == limits }
}

pub spec fn has_ticket(lines: [Line], ticket: Ticket) -> Bool {
  any line in lines {
    line.first.ticket == ticket or any waiter in line.rest { waiter.ticket == ticket }
  }
}

// Every call but any with this ticket still waits, with the same costs for the same limits.
pub spec fn keeps_others(lines: [Line], before: [Line], ticket: Ticket?) -> Bool {
  every line in before {
    (line.first.ticket == ticket or waits_in(lines, line.first, line.limits))
      and every waiter in line.rest {
        waiter.ticket == ticket or waits_in(lines, waiter, line.limits)
      }
  }
}

pub fn Queue.new(limit_count: Size) -> Queue { Queue { wanted: List.filled(limit_count, 0) } }

pub fn Queue.waiting_count(self) -> Int {
  claim result == calls_in(@lines)

  @lines.sum(line => 1 + line.rest.size)
}

pub fn Queue.waiting_for(self, position: Size) -> Int {
  @lines.sum(line => if line.limits.has(position) { 1 + line.rest.size } else { 0 })
}

// Returns a line that has just one call, as it would be if that came next.
pub fn Queue.line_for(self, take limits: List<Size>, take costs: List<Amount>) -> Line {
  claim @is_next(result)

  first = Waiter { ticket: @next_ticket, costs: Frozen.of(costs) }
  Line { ahead: limits.map(position => @wanted[position]), limits, first }
}

pub spec fn Queue.is_next(self, call: Line) -> Bool {
  call.first.ticket == @next_ticket
    and call.rest.is_empty()
    and call.ahead.size == call.limits.size
    and every index, position in call.limits { call.ahead[index] == @wanted.get(position) }
}

// Puts a call from `line_for` at the end of the line for its limits.
pub fn Queue.add(edit self, take call: Line) {
  proved require @is_next(call)

  spec added = call.first
  Line { limits, ahead, first: waiter, .. } = take call
  @next_ticket += 1
  for position, edit total in @wanted { total += waiter.costs[position] }
  if @lines.find_where(line => line.limits == limits) is some(position) {
    @lines[position].rest.push(waiter)
  } else {
    @lines.push(Line { limits, ahead, first: waiter })
  }

  prove every last: Int, position: Int {
    cost_up_to(@lines, last, position)
      == cost_up_to(old @lines, last, position) + added.cost_up_to(last, position)
  }

  prove every position: Int {
    cost_up_to(old @lines, added.ticket, position) == cost_up_to(old @lines, any_ticket, position)
  }
}

// Uses up the next ticket, for a call that goes without waiting.
pub fn Queue.skip_ticket(edit self) { @next_ticket += 1 }

// Takes a call out of its line, if it's still waiting.
pub fn Queue.withdraw(edit self, ticket: Ticket) {
  claim keeps_others(@lines, old @lines, ticket)
  claim calls_in(@lines) <= calls_in(old @lines)
  claim not has_ticket(@lines, ticket) or calls_in(@lines) == calls_in(old @lines) - 1

  position = @lines.find_where(line => {
    line.first.ticket == ticket or line.rest.any(waiter => waiter.ticket == ticket)
  }) else return

  place = @lines[position].rest.find_where(waiter => waiter.ticket == ticket)
    else return @remove_first(position)
  waiter = @lines[position].rest.remove(place)
  deduct(edit @lines, edit @wanted, waiter)
}

pub fn Queue.remove_first(edit self, position: Size) {
  claim keeps_others(@lines, old @lines, (old @lines)[position].first.ticket)
  claim calls_in(@lines) == calls_in(old @lines) - 1

  var line = @lines.remove(position)
  deduct(edit @lines, edit @wanted, line.first)
  if line.rest.is_empty() { return }

  gone = replace(edit line.first, line.rest.remove(0))
  spec before = line
  prove every last: Int, limit: Int {
    cost_up_to(old @lines, last, limit)
      == cost_up_to(@lines, last, limit)
        + gone.cost_up_to(last, limit)
        + line.cost_up_to(last, limit)
  }

  prove every limit: Int { line.cost_up_to(gone.ticket, limit) == 0 }

  for done, other in @lines {
    invariant line.has_same_calls(before) and every index, limit in line.limits {
      line.ahead[index] - before.ahead[index]
        == cost_up_to(@lines[..done], line.first.ticket, limit)
          - cost_up_to(@lines[..done], gone.ticket, limit)
    }

    count_ahead(edit line, other, gone.ticket)
  }

  place = @lines.find_where(other => other.first.ticket > line.first.ticket) else @lines.size

  spec moved = line
  @lines.insert(place, line)

  prove knows_what_is_ahead(moved, @lines)
}

spec fn Line.has_same_calls(self, other: Line) -> Bool {
  @limits == other.limits
    and @first == other.first
    and @rest == other.rest
    and @ahead.size == other.ahead.size
}

// Takes a call that has stopped waiting out of the totals.
fn deduct(edit lines: List<Line>, edit wanted: List<Int>, waiter: Waiter) {
  proved require every line in lines { line.ahead.size == line.limits.size }
  claim wanted.size == (old wanted).size and every position, before in old wanted {
    wanted[position] == before - waiter.cost_up_to(any_ticket, position)
  }

  claim lines.size == (old lines).size and every place, before in old lines {
    lines[place].has_same_calls(before) and every index, position in before.limits {
      lines[place].ahead[index]
        == before.ahead[index] - waiter.cost_up_to(before.first.ticket, position)
    }
  }

  claim calls_in(lines) == calls_in(old lines)
  claim every last: Int, position: Int {
    cost_up_to(lines, last, position) == cost_up_to(old lines, last, position)
  }

  for position, edit total in wanted { total -= waiter.costs[position] }
  for edit line in lines {
    if waiter.ticket <= line.first.ticket { add_ahead(edit line, waiter, -1) }
  }
}

// Adds to what's ahead of a line the calls of another that came after `since`, up to its first.
fn count_ahead(edit line: Line, other: Line, since: Ticket) {
  proved require line.ahead.size == line.limits.size
  proved require since <= line.first.ticket and is_in_order(other, any_ticket + 1)
  claim line.has_same_calls(old line) and every index, position in line.limits {
    line.ahead[index] - (old line).ahead[index]
      == other.cost_up_to(line.first.ticket, position) - other.cost_up_to(since, position)
  }

  last = line.first.ticket
  if since < other.first.ticket <= last { add_ahead(edit line, other.first, 1) }
  start = other.rest.partition_point(waiter => waiter.ticket <= since)
  end = other.rest.partition_point(waiter => waiter.ticket <= last)
  for waiter in other.rest[start..end] { add_ahead(edit line, waiter, 1) }
}

// With a `sign` of -1, it takes the call's costs away.
fn add_ahead(edit line: Line, waiter: Waiter, sign: Int) {
  proved require line.ahead.size == line.limits.size
  claim line.has_same_calls(old line) and every index, position in line.limits {
    line.ahead[index] == (old line).ahead[index] + sign * waiter.cost_up_to(any_ticket, position)
  }

  for index, position in line.limits { line.ahead[index] += sign * waiter.costs[position] }
}
