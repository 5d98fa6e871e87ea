test "a refusal pauses all of its limits, and slows the shortest" {
  var pacer = pacer_with([("second", 1, second), ("day", 1000, 86_400 * second), ("other", 1, 10)])
  _ = pacer.slow_down(["day", "second"], 5 * second)
  expect pacer.limits.map(limit => limit.pace()) == [50, 100, 100]

  _ = (pacer.join(flat(1, ["day"])), pacer.join(flat(1, ["other"])))
  expect pacer.run_until(5 * second) == [(1, 0), (0, 5 * second)]
}

test "a refusal that names an unknown limit slows none" {
  var pacer = pacer_with([("api", 1, 10)])
  expect pacer.slow_down(["api", "apu"], 0) fails :unknown_limit("apu")
  expect pacer.limits[0].slowdown == Slowdown {}
}

test "each slowed limit leaves the gap of its own cost" {
  var pacer = pacer_with([("requests", 10, second), ("tokens", 1000, second)])
  _ = pacer.slow_down(["requests", "tokens"], 0)
  _ = pacer.join(Map.of_pairs([("tokens", 500), ("requests", 1)]))
  expect pacer.run_until(second) == [(0, second)]
  expect pacer.limits.map(limit => limit.ready_at(1) - second) == [200_000, second]
}

test "after a refusal, the gaps between grants shrink back to the limit's own" {
  var pacer = pacer_with([("api", 1, second)])
  _ = pacer.slow_down(["api"], 0)
  for _ in 0..50 { _ = pacer.join(flat(1, ["api"])) }

  times = pacer.run_until(100 * second).map(grant => grant.1)
  gaps = List.filled_by(49, index => times[index + 1] - times[index])
  expect times[0] == second and gaps[0] == 2 * second and gaps[48] == second
  expect gaps.reversed().is_sorted() and Set.of(gaps).size > 20
}

type Backlog = Int where 1 <= it <= 400
type Seconds = Int where 0 <= it <= 30
type LaterRefusals = List<(Seconds, Bool)> where it.size <= 3

test "after any refusals, grants speed up gradually, and are free within three recoveries" (
  calls: Backlog,
  recoveries_in_window: u16,
  later_refusals: LaterRefusals,
) {
  recovery = 100 * second
  span = (Int(recoveries_in_window) + 4) * recovery
  var pacer = pacer_with([("long", calls, span), ("short", 1, second)])
  _ = pacer.slow_down(["long"], 0)

  // A refusal that names a shorter limit as well only pauses the long one.
  for (delay, only_pauses) in later_refusals {
    pacer.advance(pacer.now + delay * second)
    _ = pacer.slow_down(if only_pauses { ["long", "short"] } else { ["long"] }, 0)
  }

  for _ in 0..calls { _ = pacer.join(flat(1, ["long"])) }
  pacer.advance(pacer.limits[0].slowdown.paused_until)

  // It starts from the pace that it shows.
  var last = calls * pacer.limits[0].pace() * (recovery / 10) / (100 * span)
  for _ in 0..30 {
    count = pacer.run_until(pacer.now + recovery / 10).size
    expect count <= 3 * last + 10
    last = count
  }

  expect pacer.queue.lines.is_empty()
}

test "a call that's paused by one limit doesn't block another, and goes when that's resumed" {
  var pacer = pacer_with([("shared", 1, 10), ("paused", 1, 10)])
  _ = pacer.slow_down(["paused"], 60 * second)
  _ = (pacer.join(flat(1, ["shared", "paused"])), pacer.join(flat(1, ["shared"])))
  expect pacer.run_until(50) == [(1, 0)]
  _ = pacer.resume(["paused"])
  expect pacer.run_until(50) == [(0, 50)]
}

test "resuming one limit leaves another paused, and forgets no use" {
  var pacer = pacer_with([("a", 1, 10), ("b", 1, 10)])
  _ = pacer.join(flat(1, ["a"]))
  _ = pacer.run_until(0)
  _ = (pacer.join(flat(1, ["a"])), pacer.join(flat(1, ["b"])))
  _ = pacer.slow_down(["a", "b"], 60 * second)
  expect pacer.resume(["b", "c"]) fails :unknown_limit("c")
  _ = pacer.resume(["a"])
  expect pacer.run_until(60 * second) == [(1, 10), (2, 60 * second)]
}
