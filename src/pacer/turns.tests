// Lets a cheap call arrive at each instant up to `end`, and returns the grants.
fn Pacer.flood(edit self, names: [Text], end: Time) -> List<(Int, Int)> {
  var granted = List<(Int, Int)>()
  while @now < end {
    _ = @join(flat(1, names))
    granted.append(@run_until(@now + 1))
  }

  granted
}

test "cheap calls that keep coming don't hold back an expensive one" {
  var pacer = pacer_with([("a", 10, 10), ("b", 10, 25)])
  _ = (pacer.join(flat(1, ["a"])), pacer.join(flat(1, ["b"])))
  _ = pacer.run_until(1)
  expensive = pacer.join(flat(10, ["a", "b"]))

  var granted = List<(Int, Int)>()
  for time in 2..50 {
    _ = (pacer.join(flat(1, ["a"])), pacer.join(flat(1, ["b"])))
    granted.append(pacer.run_until(time))
  }

  expect granted.has((expensive, 25))
}

test "cheap calls don't starve an expensive one while the oldest waits for another limit" {
  var pacer = pacer_with([("day", 1, 900), ("short", 99, 2), ("a", 10, 10), ("b", 99, 10)])
  _ = pacer.join(flat(1, ["day", "a"]))
  _ = pacer.run_until(1)
  shared: List<Text> = if each(false, true) { ["short"] } else { [] }
  oldest = pacer.join(flat(1, shared + ["day"]))
  expensive = pacer.join(flat(10, shared + ["a", "b"]))

  granted = pacer.flood(["a"], 900)
  expect granted[0] == (expensive, 10) and granted.has((oldest, 900))
}

test "cheap calls don't starve an expensive one that's giving way to an older call" {
  var pacer = pacer_with([("gate", 1, 55), ("shared", 20, 55), ("a", 10, 10)])
  _ = pacer.join(Map.of_pairs([("gate", 1), ("shared", 10)]))
  _ = pacer.run_until(0)
  oldest = pacer.join(flat(1, ["gate", "shared"]))
  expensive = pacer.join(flat(10, ["shared", "a"]))

  // The cheap calls go until they'd still be in the window at 55.
  granted = pacer.flood(["a"], 55)
  expect granted.size == 47 and granted[45..] == [(oldest, 55), (expensive, 55)]
}

test "cheap calls can delay a call that's giving way, if its turn then comes sooner than planned" {
  var pacer =
    pacer_with([("gate", 1, 50), ("slow", 1, 80), ("shared", 20, 40), ("a", 10, 5), ("b", 1, 1)])
  _ = pacer.join(flat(1, ["gate", "slow"]))
  _ = pacer.run_until(45)
  _ = pacer.join(flat(1, ["gate", "b"]))
  _ = pacer.join(Map.of_pairs([("gate", 1), ("slow", 1), ("shared", 11)]))

  // It gives way until 80. But at 50 the older call is put off until 100, and leaves it room.
  expensive = pacer.join(flat(10, ["shared", "a"]))
  expect pacer.forecast()[expensive] == 50
  expect pacer.flood(["a"], 100).has((expensive, 54))
}

test "each call goes within a window of all the older ones, however long cheap calls keep coming" (
  calls: FewCalls,
  floods: FewCalls,
) {
  var pacer = pacer_with(three_limits), granted = Map<Int, Int>(), deadline = 0
  for call in calls { _ = pacer.join(call.costs()) }

  var cheap: List<Int?> = List.filled(floods.size, none)
  for ticket in 0..calls.size {
    while not granted.has(ticket) {
      expect pacer.now <= deadline

      // Each script of the flood asks again once it has been granted and has had its delay.
      for index, flood in floods {
        is_due = cheap[index] is none
          or (cheap[index] is some(last)
            and granted.get(last) is some(at)
            and at + flood.delay <= pacer.now)
        if is_due { cheap[index] = pacer.join(flat(1, flood.names())) }
      }

      for grant in pacer.run_until(pacer.now + 1) { granted[grant.0] = grant.1 }
    }

    deadline = max(deadline, granted[ticket] + 200)
  }
}

test "calls that wait for a long limit don't block a short one that they share" {
  var pacer = pacer_with([("short", 2, 10), ("long", 4, 1000)])
  _ = pacer.join(flat(3, ["long"]))
  _ = pacer.join(flat(4, ["long"]))
  _ = pacer.join(flat(1, ["long", "short"]))  // It would fit, but it's behind the one before.
  _ = pacer.join(flat(2, ["short"]))
  expect pacer.run_until(5000) == [(0, 0), (3, 0), (1, 1000), (2, 2000)]
}

test "a call passes a paused one as soon as their limit has room for both, and isn't slowed" {
  var pacer = pacer_with([("paused", 1, 10), ("day", 10, 1000 * second)])
  expect pacer.tries(flat(5, ["day"]))
  pacer.advance(900 * second)
  is_slowed = each(false, true)
  if is_slowed { _ = pacer.slow_down(["day"], 0) }
  _ = pacer.slow_down(["paused"], 500 * second)
  _ = pacer.join(Map.of_pairs([("paused", 1), ("day", 5)]))
  later = pacer.join(flat(1, ["day"]))
  expect pacer.run_until(1300 * second) == [(later, (if is_slowed { 1151 } else { 1000 }) * second)]
}

test "a call that's waiting to share one limit isn't due then if it will be in the way on another" {
  var pacer = pacer_with([("gate", 1, 120), ("long", 10, 1000), ("short", 1, 50)])
  expect pacer.tries(flat(5, ["long"]))
  pacer.advance(900)
  expect pacer.tries(flat(1, ["gate"]))
  _ = pacer.join(Map.of_pairs([("gate", 1), ("long", 5), ("short", 1)]))
  _ = pacer.join(flat(1, ["long", "short"]))
  expect pacer.next_turn()?.at == 1020 and pacer.run_until(1100) == [(2, 1020), (3, 1070)]
}

fn Pacer.has_room_for_all(self, position: Size, last: Ticket) -> Bool {
  limit = @limits[position]
  total = @total_before(last + 1, position)
  limit.slowdown.paused_until <= @now
    and limit.pace() == 100
    and limit.window.used + limit.window.held + total <= limit.window.capacity
}

test "no call is left waiting whose limits have room for it and all the older ones" (
  arrivals: List<(Event, Call, u8?)>,
) {
  var pacer = pacer_with([("a", 4, 10), ("b", 12, 35 * second), ("c", 20, 900 * second)])
  for (event, call, leaver) in arrivals {
    match event {
      :refuse(report) => _ = pacer.slow_down(report.names(), 20 * second)
      :resume(report) => _ = pacer.resume(report.names())
      else => {}
    }

    _ = pacer.join(call.costs())
    if leaver is some(choice) { pacer.withdraw(choice % pacer.queue.next_ticket) }
    _ = pacer.run_until(
      pacer.now + call.delay * (if event is :pass_second { 9 * second } else { 1 })
    )
    for line in pacer.queue.lines {
      expect not line.limits.all(position => pacer.has_room_for_all(position, line.first.ticket))
    }
  }
}

test "a turn that's planned behind a backlog stays where it is as time passes" {
  var pacer = pacer_with([("export", 6, 35), ("idle", 1, 60)])
  expect pacer.tries(flat(3, ["export"]))
  _ = pacer.join(flat(4, ["export"]))
  last = pacer.join(Map.of_pairs([("export", 3), ("idle", 1)]))
  pacer.advance(each(0, 9, 10, 34))
  expect pacer.forecast()[last] == 70
  expect pacer.forecast_new(flat(1, ["idle"])) == if pacer.now < 10 { pacer.now } else { 130 }
}

type IdleSpan = Int where 1 <= it <= 300
type FewExports = Int where 0 <= it <= 40

test "a call waits for one that's behind a backlog only if it would still be there at its turn" (
  capacity: SmallCost,
  backlog: FewExports,
  idle_span: IdleSpan,
  arrives_after: Delay,
) {
  var pacer = pacer_with([("export", capacity, 10), ("idle", 9, idle_span)])
  for _ in 0..backlog + capacity { _ = pacer.join(flat(1, ["export"])) }
  last = pacer.join(Map.of_pairs([("export", 1), ("idle", 9)]))
  _ = pacer.run_until(arrives_after)

  turn = pacer.forecast().get(last) else return
  expect (pacer.forecast_new(flat(1, ["idle"])) == pacer.now) == (pacer.now + idle_span < turn)
}

type Exports = List<(SmallCost, Bool)> where it.size <= 12

test "cheap calls don't delay one that's behind a backlog, even if that turns out to be stuck" (
  exports: Exports,
  cost: SmallCost,
  idle_span: IdleSpan,
  key_capacity: SmallCost,
) {
  var pacer = pacer_with([("export", 4, 10), ("key", key_capacity, 900), ("idle", 9, idle_span)])
  for (amount, needs_key) in exports {
    var costs = flat(amount, ["export"])
    if needs_key { costs["key"] = 1 }
    _ = pacer.join(costs)
  }

  last = pacer.join(Map.of_pairs([("export", cost), ("idle", 9)]))
  turn = pacer.forecast()[last]
  expect pacer.flood(["idle"], turn + 1).has((last, turn))
}
