test "a forecast counts the calls ahead, the grants on their way and a pause" {
  var pacer = pacer_with([("api", 2, 10)])
  for _ in 0..4 { _ = pacer.join(flat(1, ["api"])) }
  _ = pacer.grant_next()
  expect not pacer.forecast().has(0) and pacer.forecast()[3] == 10
  expect pacer.forecast_new(flat(2, ["api"])) == 20
  expect pacer.queue.waiting_count() == 3

  _ = pacer.slow_down(["api"], 5 * second)
  expect pacer.forecast()[1] == 5 * second
}

test "a call that's granted at another's turn still gets a forecast" {
  var pacer = pacer_with([
    ("soon", 1, 60),
    ("later", 1, 100),
    ("last", 1, 1000),
    ("a", 1, 100),
    ("b", 1, 950),
    ("c", 1, 120),
  ])
  _ = pacer.join(flat(1, ["soon", "later", "last"]))
  _ = pacer.run_until(0)
  _ = (pacer.join(flat(1, ["later", "a"])), pacer.join(flat(1, ["last", "b"])))

  // This one is due at 100, but by 60 it would be in the way on b, and so is put off until 1000.
  _ = pacer.join(flat(1, ["a", "b", "c"]))
  behind = pacer.join(flat(1, ["c"]))
  _ = pacer.join(flat(1, ["soon"]))
  expect pacer.forecast()[behind] == 60
  expect pacer.run_until(60).has((behind, 60))
}

test "a forecast comes true if nothing else happens" (calls: List<Call>, is_slowed: Bool) {
  var pacer = pacer_with(three_limits)
  if is_slowed { _ = pacer.slow_down(["a", "b"], 0) }
  for call in calls {
    _ = pacer.run_until(pacer.now + call.delay)
    _ = pacer.join(call.costs())
  }

  forecast = pacer.forecast()
  for grant in pacer.run_until(100 * second) { expect forecast[grant.0] == grant.1 }
}

test "later calls never delay the oldest beyond its forecast" (
  earlier: List<Call>,
  oldest: Call,
  later: List<Call>,
) {
  var pacer = pacer_with(three_limits)
  for call in earlier { _ = pacer.join(call.costs()) }
  while pacer.next_turn() is some(turn) { _ = pacer.run_until(turn.at) }

  due = pacer.forecast_new(oldest.costs())
  ticket = pacer.join(oldest.costs())
  var granted = List<(Int, Int)>()
  for call in later {
    _ = pacer.join(call.costs())
    granted.append(pacer.run_until(pacer.now + call.delay))
  }

  granted.append(pacer.run_until(max(due, pacer.now)))
  expect granted.has((ticket, due))
}
