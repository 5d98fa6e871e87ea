import ../window { Span, max_cost }

// Has 900 tokens used at 0, and calls with these costs waiting.
fn with_waiting(costs: [Cost], span: Span = 60) -> Pacer {
  var pacer = pacer_with([("tokens", 1000, span)])
  _ = pacer.join(flat(900, ["tokens"]))
  for cost in costs { _ = pacer.join(flat(cost, ["tokens"])) }
  _ = pacer.run_until(1)
  pacer
}

fn Pacer.spare(self, name: Text) -> Int {
  var most = 0
  for cost in 1..=100 {
    var trial = copy self
    if trial.tries(flat(cost, [name])) { most = cost }
  }

  most
}

test "a try may take just the room that no waiting call needs at its turn" {
  expect with_waiting([]).spare("tokens") == 100
  expect with_waiting([200]).spare("tokens") == 100
  expect with_waiting([990]).spare("tokens") == 10
  expect with_waiting([1000]).spare("tokens") == 0
  expect with_waiting([200, 770]).spare("tokens") == 30
  expect with_waiting([200, 1000]).spare("tokens") == 100  // The second goes a window later.
}

test "a try leaves room for a call behind the oldest, even one that's giving way" {
  var pacer = pacer_with([("gate", 1, 55), ("shared", 20, 55), ("a", 100, 10)])
  expect pacer.tries(Map.of_pairs([("gate", 1), ("shared", 19)]))
  _ = pacer.join(flat(1, ["gate", "shared"]))
  _ = pacer.join(Map.of_pairs([("shared", 1), ("a", 97)]))
  expect pacer.run_until(44).is_empty() and pacer.spare("a") == 100
  expect pacer.run_until(46).is_empty() and pacer.spare("a") == 3
}

test "a try leaves the room that lets a call pass an older one" {
  var pacer = pacer_with([("early", 1, 20), ("late", 1, 80), ("day", 100, 100)])
  expect pacer.tries(flat(30, ["day"]))
  pacer.advance(50)
  expect pacer.tries(flat(1, ["early", "late"]))
  _ = pacer.join(Map.of_pairs([("late", 1), ("day", 40)]))
  passing = pacer.join(Map.of_pairs([("early", 1), ("day", 25)]))
  expect pacer.forecast()[passing] == 70 and pacer.spare("day") == 5
}

test "a try leaves no gap that would last past a waiting call's turn" {
  var pacer = pacer_with([("gate", 1, 1_200_000), ("api", 100, second)])
  expect pacer.tries(flat(1, ["gate"]))
  _ = pacer.slow_down(["api"], 0)
  _ = pacer.join(flat(1, ["gate", "api"]))
  expect pacer.spare("api") == 0
  expect pacer.run_until(second).is_empty() and pacer.spare("api") == 10
}

test "tries don't put off the use in their slot that a call is waiting for" {
  var pacer = with_waiting([990], 60 * second), granted = 0
  for time in 2..50 {
    pacer.advance(time)
    if pacer.tries(flat(1, ["tokens"])) { granted += 1 }
  }

  expect granted == 10 and pacer.run_until(60 * second) == [(1, 60 * second)]
}

test "tries that overlap as they're saved don't starve an expensive call" {
  var pacer = pacer_with([("tokens", 1000, 60)]), held = List<Grant>()
  for _ in 0..3 {
    held.push(pacer.try_grant(flat(1, ["tokens"]), () => true) else panic("there's room"))
  }

  _ = pacer.join(flat(each(997, 998, 999, 1000), ["tokens"]))
  while not pacer.can_grant() {
    expect pacer.now < 63
    if pacer.try_grant(flat(1, ["tokens"]), () => true) is some(grant) { held.push(grant) }
    pacer.advance(pacer.now + 1)
    if not held.is_empty() { pacer.settle(held.remove(0), true) }
  }
}

test "a try that can't be judged in time is busy, but most need no time" {
  var pacer = with_waiting([200, 1000])
  expect pacer.needs_look_ahead(flat(30, ["tokens"]))
  expect pacer.try_grant(flat(30, ["tokens"]), () => false) is none
  expect pacer.tries(flat(30, ["tokens"])) and not pacer.needs_look_ahead(flat(71, ["tokens"]))

  var roomy = pacer_with([("gate", 1, 60), ("tokens", 1000, 60)])
  for _ in 0..3 { _ = roomy.join(Map.of_pairs([("gate", 1), ("tokens", 300)])) }
  _ = roomy.run_until(0)
  expect roomy.needs_look_ahead(flat(101, ["tokens"]))
    and not roomy.needs_look_ahead(flat(100, ["tokens"]))
  expect roomy.try_grant(flat(100, ["tokens"]), () => false) is not none
}

test "a try is judged beside the most calls, each of the largest cost" {
  var pacer = pacer_with([("a", max_cost, 60)])
  expect pacer.tries(flat(2, ["a"]))
  pacer.advance(1)
  for _ in 0..max_waiting { _ = pacer.join(flat(max_cost - 1, ["a"])) }
  expect pacer.tries(flat(1, ["a"])) and not pacer.tries(flat(1, ["a"]))
}

test "a try can let a call go sooner that was giving way needlessly" {
  var pacer = pacer_with(three_limits)
  for (cost_in, mask) in [([3, 1, 4], 5), ([2, 1, 2], 5), ([1, 4, 4], 6), ([1, 3, 1], 2)] {
    _ = pacer.join(Call { delay: 0, cost_in: [cost_in[0], cost_in[1], cost_in[2]], mask }.costs())
  }

  _ = pacer.run_until(0)
  expect pacer.forecast().values() == [10, 10, 200]
  expect pacer.tries(flat(2, ["c"]))
  expect pacer.run_until(200) == [(3, 0), (1, 10), (2, 200)]
}

test "tries never delay the oldest call, or any call in a queue of one line" (
  calls: FewCalls,
  tries: FewCalls,
  only_mask: LimitMask?,
) {
  var pacer = pacer_with(three_limits)
  for call in calls {
    _ = pacer.join(Call { ..call, mask: only_mask else call.mask }.costs())
  }

  for call in tries {
    _ = pacer.run_until(pacer.now + call.delay)
    oldest = (pacer.queue.lines.first() else return).first.ticket
    before = pacer.forecast()
    _ = pacer.tries(call.costs())
    expect pacer.forecast()[oldest] == before[oldest]
    if only_mask is not none { expect pacer.forecast() == before }
  }
}
