import ./window { Span, Window }

const second = 1_000_000

// Times in these tests are small numbers, so that no two uses share a slot.
pub fn pacer_with(rules: [(Str, Cost, Span)], places: Size = max_waiting) -> Pacer {
  limits = rules.map(((name, capacity, span)) => {
    Limit { name, window: Window(capacity, span, 0), recovery: 100_000_000 }
  })

  Pacer(limits, 0, places)
}

// The costs of a call that takes the same from each of its limits.
fn flat(cost: Cost, names: [Text]) -> Costs { Map.of(names, name => (name, cost)) }

// Grants and charges every call whose turn comes by `end`, and returns the tickets and their times.
fn Pacer.run_until(edit self, end: Time) -> List<(Int, Int)> {
  var granted = List<(Int, Int)>()
  while @next_turn() is some(turn) and turn.at <= end {
    @advance(turn.at)
    grant = @grant_next() else panic("a turn that was announced has come")
    @settle(grant, true)
    granted.push((grant.ticket, @now))
  }

  @advance(end)
  granted
}

// Charges a try at once if it's granted, and returns whether it was.
fn Pacer.tries(edit self, costs: Costs) -> Bool {
  grant = (@try_grant(costs, () => true) catch e { panic("{e}") }) else return false
  @settle(grant, true)
  true
}

type SmallCost = Int where 1 <= it <= 4
type LimitMask = Int where 1 <= it <= 7
type Delay = Int where 0 <= it <= 20
pub data Call { delay: Delay, cost_in: [SmallCost; 3], mask: LimitMask }
pub type FewPlaces = Int where 0 <= it <= 4
type FewCalls = List<Call> where it.size <= 10

pub const three_limits: [(Str, Cost, Span)] = [("a", 4, 10), ("b", 6, 35), ("c", 9, 200)]

pub fn Call.uses(self, position: Int) -> Bool { ((@mask >> position) & 1) == 1 }

pub fn Call.positions(self) -> List<Int> { [0, 1, 2].filter(position => @uses(position)) }

fn Call.names(self) -> List<Text> {
  var names = List<Text>()
  for position, rule in three_limits {
    if @uses(position) { names.push(rule.0) }
  }

  names
}

pub fn Call.costs(self) -> Costs {
  var costs = Map<Text, Cost>()
  for position in @positions() { costs[three_limits[position].0] = @cost_in[position] }
  costs
}

// What happens before a call arrives. Grants stay held until they're settled.
type Event = nothing | grant | settle | pass_second | refuse(Call) | resume(Call)

test "a call waits for all of its limits, and takes nothing from any meanwhile" {
  var pacer = pacer_with([("short", 2, 10), ("long", 3, 100)])
  for _ in 0..4 { _ = pacer.join(flat(1, ["short", "long"])) }
  expect pacer.run_until(99) == [(0, 0), (1, 0), (2, 10)]
  expect pacer.limits[0].window.used == 0
  expect pacer.run_until(200) == [(3, 100)]
}

test "a call that could never fit is refused, and one that just fits isn't" {
  var pacer = pacer_with([("short", 2, 10), ("long", 3, 100)])
  expect pacer.join(flat(3, ["long", "short"])) fails :never_fits("short", 2)
  expect pacer.join(flat(1, ["short", "wide"])) fails :unknown_limit("wide")
  _ = pacer.join(flat(3, ["long", "long"]))
  expect pacer.run_until(0) == [(0, 0)] and pacer.limits[1].window.used == 3
}

test "a full queue refuses a call that would wait, until someone leaves" {
  var pacer = pacer_with([("api", 1, 10)])
  _ = pacer.join(flat(1, ["api"]))
  _ = pacer.run_until(0)
  for _ in 0..max_waiting { _ = pacer.join(flat(1, ["api"])) }
  expect pacer.join(flat(1, ["api"])) fails :too_many_waiting(2000)

  // It's no use to try that one again.
  expect pacer.join(flat(2, ["api"])) fails :never_fits("api", 1)
  pacer.withdraw(7)
  expect pacer.join(flat(1, ["api"])) == max_waiting + 1
}

test "cheap calls that keep coming don't hold back an expensive one" {
  var pacer = pacer_with([("a", 10, 10), ("b", 10, 25)])
  _ = (pacer.join(flat(1, ["a"])), pacer.join(flat(1, ["b"])))
  _ = pacer.run_until(1)
  expensive = pacer.join(flat(10, ["a", "b"]))

  var granted = List<(Int, Int)>()
  for time in 2..50 {
    _ = (pacer.join(flat(1, ["a"])), pacer.join(flat(1, ["b"])))
    granted.append(pacer.run_until(time))
  }

  expect granted.has((expensive, 25))
}

// Lets a cheap call arrive at each instant up to `end`, and returns the grants.
fn Pacer.flood(edit self, names: [Text], end: Time) -> List<(Int, Int)> {
  var granted = List<(Int, Int)>()
  while @now < end {
    _ = @join(flat(1, names))
    granted.append(@run_until(@now + 1))
  }

  granted
}

test "cheap calls don't starve an expensive one while the oldest waits for another limit" {
  var pacer = pacer_with([("day", 1, 900), ("short", 99, 2), ("a", 10, 10), ("b", 99, 10)])
  _ = pacer.join(flat(1, ["day", "a"]))
  _ = pacer.run_until(1)
  shared: List<Text> = if each(false, true) { ["short"] } else { [] }
  oldest = pacer.join(flat(1, shared + ["day"]))
  expensive = pacer.join(flat(10, shared + ["a", "b"]))

  granted = pacer.flood(["a"], 900)
  expect granted[0] == (expensive, 10) and granted.has((oldest, 900))
}

test "cheap calls don't starve an expensive one that's giving way to an older call" {
  var pacer = pacer_with([("gate", 1, 55), ("shared", 20, 55), ("a", 10, 10)])
  _ = pacer.join(Map.of_pairs([("gate", 1), ("shared", 10)]))
  _ = pacer.run_until(0)
  oldest = pacer.join(flat(1, ["gate", "shared"]))
  expensive = pacer.join(flat(10, ["shared", "a"]))

  // The cheap calls go until they'd still be in the window at 55.
  granted = pacer.flood(["a"], 55)
  expect granted.size == 47 and granted[45..] == [(oldest, 55), (expensive, 55)]
}

test "cheap calls can delay a call that's giving way, if its turn then comes sooner than planned" {
  var pacer =
    pacer_with([("gate", 1, 50), ("slow", 1, 80), ("shared", 20, 40), ("a", 10, 5), ("b", 1, 1)])
  _ = pacer.join(flat(1, ["gate", "slow"]))
  _ = pacer.run_until(45)
  _ = pacer.join(flat(1, ["gate", "b"]))
  _ = pacer.join(Map.of_pairs([("gate", 1), ("slow", 1), ("shared", 11)]))

  // It gives way until 80. But at 50 the older call is put off until 100, and leaves it room.
  expensive = pacer.join(flat(10, ["shared", "a"]))
  expect pacer.forecast()[expensive] == 50
  expect pacer.flood(["a"], 100).has((expensive, 54))
}

test "calls that wait for a long limit don't block a short one that they share" {
  var pacer = pacer_with([("short", 2, 10), ("long", 4, 1000)])
  _ = pacer.join(flat(3, ["long"]))
  _ = pacer.join(flat(4, ["long"]))
  _ = pacer.join(flat(1, ["long", "short"]))  // It would fit, but it's behind the one before.
  _ = pacer.join(flat(2, ["short"]))
  expect pacer.run_until(5000) == [(0, 0), (3, 0), (1, 1000), (2, 2000)]
}

test "a call passes a paused one as soon as their limit has room for both, and isn't slowed" {
  var pacer = pacer_with([("paused", 1, 10), ("day", 10, 1000 * second)])
  expect pacer.tries(flat(5, ["day"]))
  pacer.advance(900 * second)
  is_slowed = each(false, true)
  if is_slowed { _ = pacer.slow_down(["day"], 0) }
  _ = pacer.slow_down(["paused"], 500 * second)
  _ = pacer.join(Map.of_pairs([("paused", 1), ("day", 5)]))
  later = pacer.join(flat(1, ["day"]))
  expect pacer.run_until(1300 * second) == [(later, (if is_slowed { 1151 } else { 1000 }) * second)]
}

test "a call that's waiting to share one limit isn't due then if it will be in the way on another" {
  var pacer = pacer_with([("gate", 1, 120), ("long", 10, 1000), ("short", 1, 50)])
  expect pacer.tries(flat(5, ["long"]))
  pacer.advance(900)
  expect pacer.tries(flat(1, ["gate"]))
  _ = pacer.join(Map.of_pairs([("gate", 1), ("long", 5), ("short", 1)]))
  _ = pacer.join(flat(1, ["long", "short"]))
  expect pacer.next_turn()?.at == 1020 and pacer.run_until(1100) == [(2, 1020), (3, 1070)]
}

test "those behind a call that withdraws move up" {
  var pacer = pacer_with([("api", 10, 100)])
  for cost in [5, 10, 1, 2, 3] { _ = pacer.join(flat(cost, ["api"])) }
  expect pacer.run_until(5) == [(0, 0)]
  pacer.withdraw(3)
  pacer.withdraw(1)
  expect pacer.run_until(5) == [(2, 5), (4, 5)]
}

test "a grant that was never sent is charged to none of its limits" {
  var pacer = pacer_with([("a", 1, 10), ("b", 1, 100)])
  _ = pacer.join(flat(1, ["a", "b"]))
  pacer.settle(pacer.grant_next() else panic("there's room"), false)
  expect pacer.limits.all(limit => limit.window.has_room(1))
}

test "every call is granted once, and no window is exceeded" (calls: List<Call>) {
  var pacer = pacer_with(three_limits), granted = List<(Int, Int)>()
  for call in calls {
    granted.append(pacer.run_until(pacer.now + call.delay))
    _ = pacer.join(call.costs())
  }

  granted.append(pacer.run_until(pacer.now + 200 * calls.size))
  expect granted.map(grant => grant.0).sorted() == List.filled_by(calls.size, ticket => Int(ticket))
  for position, rule in three_limits {
    (_, capacity, span) = rule
    for last in granted {
      inside = granted.filter(((ticket, at)) => {
        calls[ticket].uses(position) and last.1 - span < at <= last.1
      })

      expect inside.sum(grant => calls[grant.0].cost_in[position]) <= capacity
    }
  }
}

test "each call goes within a window of all the older ones, however long cheap calls keep coming" (
  calls: FewCalls,
  floods: FewCalls,
) {
  var pacer = pacer_with(three_limits), granted = Map<Int, Int>(), deadline = 0
  for call in calls { _ = pacer.join(call.costs()) }

  var cheap: List<Int?> = List.filled(floods.size, none)
  for ticket in 0..calls.size {
    while not granted.has(ticket) {
      expect pacer.now <= deadline

      // Each script of the flood asks again once it has been granted and has had its delay.
      for index, flood in floods {
        is_due = cheap[index] is none
          or (cheap[index] is some(last)
            and granted.get(last) is some(at)
            and at + flood.delay <= pacer.now)
        if is_due { cheap[index] = pacer.join(flat(1, flood.names())) }
      }

      for grant in pacer.run_until(pacer.now + 1) { granted[grant.0] = grant.1 }
    }

    deadline = max(deadline, granted[ticket] + 200)
  }
}

test "a turn that's planned behind a backlog stays where it is as time passes" {
  var pacer = pacer_with([("export", 6, 35), ("idle", 1, 60)])
  expect pacer.tries(flat(3, ["export"]))
  _ = pacer.join(flat(4, ["export"]))
  last = pacer.join(Map.of_pairs([("export", 3), ("idle", 1)]))
  pacer.advance(each(0, 9, 10, 34))
  expect pacer.forecast()[last] == 70
  expect pacer.forecast_new(flat(1, ["idle"])) == if pacer.now < 10 { pacer.now } else { 130 }
}

fn Pacer.grant_all(edit self) -> List<Grant> {
  var grants = List<Grant>()
  while @grant_next() is some(grant) { grants.push(grant) }
  grants
}

test "a short queue does as a longer one would, unless that leaves too many waiting" (
  arrivals: List<(Event, Call)>,
  places: FewPlaces,
) {
  var pacer = pacer_with(three_limits, places), held = List<Grant>()
  for (event, call) in arrivals {
    match event {
      :nothing => {}
      :grant => held.append(pacer.grant_all())
      :settle => while held.pop() is some(grant) { pacer.settle(grant, true) }
      :pass_second => pacer.advance(pacer.now + second)
      :refuse(report) => _ = pacer.slow_down(report.names(), 0)
      :resume(report) => _ = pacer.resume(report.names())
    }

    pacer.advance(pacer.now + call.delay)
    var longer = Pacer { ..pacer, places: max_waiting }
    expect pacer.forecast_new(call.costs()) == longer.forecast_new(call.costs())

    ticket = longer.join(call.costs())
    grants = longer.grant_all()
    if longer.queue.waiting_count() > places {
      expect not grants.any(grant => grant.ticket == ticket)
      expect pacer.join(call.costs()) fails :too_many_waiting(_)
      continue
    }

    expect pacer.join(call.costs()) == ticket
    if pacer.queue.waiting_count() > places {
      expect pacer.grant_all() == grants
      held.append(grants)
    }
  }
}

fn Pacer.waiters(self) -> List<Waiter> { @queue.lines.flat_map(line => [line.first] + line.rest) }

fn Pacer.total_before(self, ticket: Ticket, position: Size) -> Int {
  @waiters().sum(waiter => if waiter.ticket < ticket { waiter.costs[position] } else { 0 })
}

test "the totals of what's waiting stay right as calls come and go" (arrivals: List<(Call, u8?)>) {
  var pacer = pacer_with(three_limits)
  for (call, leaver) in arrivals {
    _ = pacer.join(call.costs())
    if leaver is some(choice) { pacer.withdraw(choice % pacer.queue.next_ticket) }
    _ = pacer.run_until(pacer.now + call.delay)
    for position, total in pacer.queue.wanted {
      expect total == pacer.total_before(pacer.queue.next_ticket, position)
    }

    for line in pacer.queue.lines {
      expect line.ahead
        == line.limits.map(position => pacer.total_before(line.first.ticket, position))
    }
  }
}

fn Pacer.has_room_for_all(self, position: Size, last: Ticket) -> Bool {
  limit = @limits[position]
  total = @total_before(last + 1, position)
  limit.slowdown.paused_until <= @now
    and limit.percent() == 100
    and limit.window.used + limit.window.held + total <= limit.window.capacity
}

test "no call is left waiting whose limits have room for it and all the older ones" (
  arrivals: List<(Event, Call, u8?)>,
) {
  var pacer = pacer_with([("a", 4, 10), ("b", 12, 35 * second), ("c", 20, 900 * second)])
  for (event, call, leaver) in arrivals {
    match event {
      :refuse(report) => _ = pacer.slow_down(report.names(), 20 * second)
      :resume(report) => _ = pacer.resume(report.names())
      else => {}
    }

    _ = pacer.join(call.costs())
    if leaver is some(choice) { pacer.withdraw(choice % pacer.queue.next_ticket) }
    _ = pacer.run_until(
      pacer.now + call.delay * (if event is :pass_second { 9 * second } else { 1 })
    )
    for line in pacer.queue.lines {
      expect not line.limits.all(position => pacer.has_room_for_all(position, line.first.ticket))
    }
  }
}

type IdleSpan = Int where 1 <= it <= 300
type FewExports = Int where 0 <= it <= 40

test "a call waits for one that's behind a backlog only if it would still be there at its turn" (
  capacity: SmallCost,
  backlog: FewExports,
  idle_span: IdleSpan,
  arrives_after: Delay,
) {
  var pacer = pacer_with([("export", capacity, 10), ("idle", 9, idle_span)])
  for _ in 0..backlog + capacity { _ = pacer.join(flat(1, ["export"])) }
  last = pacer.join(Map.of_pairs([("export", 1), ("idle", 9)]))
  _ = pacer.run_until(arrives_after)

  turn = pacer.forecast().get(last) else return
  expect (pacer.forecast_new(flat(1, ["idle"])) == pacer.now) == (pacer.now + idle_span < turn)
}

type Exports = List<(SmallCost, Bool)> where it.size <= 12

test "cheap calls don't delay one that's behind a backlog, even if that turns out to be stuck" (
  exports: Exports,
  cost: SmallCost,
  idle_span: IdleSpan,
  key_capacity: SmallCost,
) {
  var pacer = pacer_with([("export", 4, 10), ("key", key_capacity, 900), ("idle", 9, idle_span)])
  for (amount, needs_key) in exports {
    var costs = flat(amount, ["export"])
    if needs_key { costs["key"] = 1 }
    _ = pacer.join(costs)
  }

  last = pacer.join(Map.of_pairs([("export", cost), ("idle", 9)]))
  turn = pacer.forecast()[last]
  expect pacer.flood(["idle"], turn + 1).has((last, turn))
}
