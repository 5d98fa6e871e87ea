import ./window { Span, Window }

const second = 1_000_000

// Times in these tests are small numbers, so that no two uses share a slot.
pub fn pacer_with(rules: [(Str, Cost, Span)], places: Size = max_waiting) -> Pacer {
  limits = rules.map(((name, capacity, span)) => {
    Limit { name, window: Window(capacity, span, 0), recovery: 100_000_000 }
  })

  Pacer(limits, 0, places)
}

// The costs of a call that takes the same from each of its limits.
fn flat(cost: Cost, names: [Text]) -> Costs { Map.of(names, name => (name, cost)) }

// Grants and charges every call whose turn comes by `end`, and returns the tickets and their times.
fn Pacer.run_until(edit self, end: Time) -> List<(Int, Int)> {
  var granted = List<(Int, Int)>()
  while @next_turn() is some(turn) and turn.at <= end {
    @advance(turn.at)
    grant = @grant_next() else panic("a turn that was announced has come")
    @settle(grant, true)
    granted.push((grant.ticket, @now))
  }

  @advance(end)
  granted
}

// Charges a try at once if it's granted, and returns whether it was.
fn Pacer.tries(edit self, costs: Costs) -> Bool {
  grant = (@try_grant(costs, () => true) catch e { panic("{e}") }) else return false
  @settle(grant, true)
  true
}

fn Pacer.waiters(self) -> List<Waiter> { @queue.lines.flat_map(line => [line.first] + line.rest) }

fn Pacer.total_before(self, ticket: Ticket, position: Size) -> Int {
  @waiters().sum(waiter => if waiter.ticket < ticket { waiter.costs[position] } else { 0 })
}

type SmallCost = Int where 1 <= it <= 4
type LimitMask = Int where 1 <= it <= 7
type Delay = Int where 0 <= it <= 20
pub data Call { delay: Delay, cost_in: [SmallCost; 3], mask: LimitMask }
pub type FewPlaces = Int where 0 <= it <= 4
type FewCalls = List<Call> where it.size <= 10

pub const three_limits: [(Str, Cost, Span)] = [("a", 4, 10), ("b", 6, 35), ("c", 9, 200)]

pub fn Call.uses(self, position: Int) -> Bool { ((@mask >> position) & 1) == 1 }

pub fn Call.positions(self) -> List<Int> { [0, 1, 2].filter(position => @uses(position)) }

fn Call.names(self) -> List<Text> {
  var names = List<Text>()
  for position, rule in three_limits {
    if @uses(position) { names.push(rule.0) }
  }

  names
}

pub fn Call.costs(self) -> Costs {
  var costs = Map<Text, Cost>()
  for position in @positions() { costs[three_limits[position].0] = @cost_in[position] }
  costs
}

// What happens before a call arrives. Grants stay held until they're settled.
type Event = nothing | grant | settle | pass_second | refuse(Call) | resume(Call)

test "a call waits for all of its limits, and takes nothing from any meanwhile" {
  var pacer = pacer_with([("short", 2, 10), ("long", 3, 100)])
  for _ in 0..4 { _ = pacer.join(flat(1, ["short", "long"])) }
  expect pacer.run_until(99) == [(0, 0), (1, 0), (2, 10)]
  expect pacer.limits[0].window.used == 0
  expect pacer.run_until(200) == [(3, 100)]
}

test "a call that could never fit is refused, and one that just fits isn't" {
  var pacer = pacer_with([("short", 2, 10), ("long", 3, 100)])
  expect pacer.join(flat(3, ["long", "short"])) fails :never_fits("short", 2)
  expect pacer.join(flat(1, ["short", "wide"])) fails :unknown_limit("wide")
  _ = pacer.join(flat(3, ["long", "long"]))
  expect pacer.run_until(0) == [(0, 0)] and pacer.limits[1].window.used == 3
}

test "a full queue refuses a call that would wait, until someone leaves" {
  var pacer = pacer_with([("api", 1, 10)])
  _ = pacer.join(flat(1, ["api"]))
  _ = pacer.run_until(0)
  for _ in 0..max_waiting { _ = pacer.join(flat(1, ["api"])) }
  expect pacer.join(flat(1, ["api"])) fails :too_many_waiting(2000)

  // It's no use to try that one again.
  expect pacer.join(flat(2, ["api"])) fails :never_fits("api", 1)
  pacer.withdraw(7)
  expect pacer.join(flat(1, ["api"])) == max_waiting + 1
}

fn Pacer.grant_all(edit self) -> List<Grant> {
  var grants = List<Grant>()
  while @grant_next() is some(grant) { grants.push(grant) }
  grants
}

test "a short queue does as a longer one would, unless that leaves too many waiting" (
  arrivals: List<(Event, Call)>,
  places: FewPlaces,
) {
  var pacer = pacer_with(three_limits, places), held = List<Grant>()
  for (event, call) in arrivals {
    match event {
      :nothing => {}
      :grant => held.append(pacer.grant_all())
      :settle => while held.pop() is some(grant) { pacer.settle(grant, true) }
      :pass_second => pacer.advance(pacer.now + second)
      :refuse(report) => _ = pacer.slow_down(report.names(), 0)
      :resume(report) => _ = pacer.resume(report.names())
    }

    pacer.advance(pacer.now + call.delay)
    var longer = Pacer { ..pacer, places: max_waiting }
    expect pacer.forecast_new(call.costs()) == longer.forecast_new(call.costs())

    ticket = longer.join(call.costs())
    grants = longer.grant_all()
    if longer.queue.waiting_count() > places {
      expect not grants.any(grant => grant.ticket == ticket)
      expect pacer.join(call.costs()) fails :too_many_waiting(_)
      continue
    }

    expect pacer.join(call.costs()) == ticket
    if pacer.queue.waiting_count() > places {
      expect pacer.grant_all() == grants
      held.append(grants)
    }
  }
}

test "those behind a call that withdraws move up" {
  var pacer = pacer_with([("api", 10, 100)])
  for cost in [5, 10, 1, 2, 3] { _ = pacer.join(flat(cost, ["api"])) }
  expect pacer.run_until(5) == [(0, 0)]
  pacer.withdraw(3)
  pacer.withdraw(1)
  expect pacer.run_until(5) == [(2, 5), (4, 5)]
}

test "the totals of what's waiting stay right as calls come and go" (arrivals: List<(Call, u8?)>) {
  var pacer = pacer_with(three_limits)
  for (call, leaver) in arrivals {
    _ = pacer.join(call.costs())
    if leaver is some(choice) { pacer.withdraw(choice % pacer.queue.next_ticket) }
    _ = pacer.run_until(pacer.now + call.delay)
    for position, total in pacer.queue.wanted {
      expect total == pacer.total_before(pacer.queue.next_ticket, position)
    }

    for line in pacer.queue.lines {
      expect line.ahead
        == line.limits.map(position => pacer.total_before(line.first.ticket, position))
    }
  }
}

test "a grant that was never sent is charged to none of its limits" {
  var pacer = pacer_with([("a", 1, 10), ("b", 1, 100)])
  _ = pacer.join(flat(1, ["a", "b"]))
  pacer.settle(pacer.grant_next() else panic("there's room"), false)
  expect pacer.limits.all(limit => limit.window.has_room(1))
}

test "every call is granted once, and no window is exceeded" (calls: List<Call>) {
  var pacer = pacer_with(three_limits), granted = List<(Int, Int)>()
  for call in calls {
    granted.append(pacer.run_until(pacer.now + call.delay))
    _ = pacer.join(call.costs())
  }

  granted.append(pacer.run_until(pacer.now + 200 * calls.size))
  expect granted.map(grant => grant.0).sorted() == List.filled_by(calls.size, ticket => Int(ticket))
  for position, rule in three_limits {
    (_, capacity, span) = rule
    for last in granted {
      inside = granted.filter(((ticket, at)) => {
        calls[ticket].uses(position) and last.1 - span < at <= last.1
      })

      expect inside.sum(grant => calls[grant.0].cost_in[position]) <= capacity
    }
  }
}
