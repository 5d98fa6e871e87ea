import ./timeline { Reading }

const api = Rule { name: "api", capacity: 10, span: 100 }

fn stamp_at(time: Time) -> Stamp {
  Stamp { time, reading: Reading { boot: none, since_boot: 0, date: Moment.epoch() } }
}

fn Memory.record(edit self, time: Time, held: Int, uses: [Use] = [], refunds: [Use] = []) {
  change = Change { name: "api", span: 100, slowdown: Slowdown {}, held, uses, refunds }
  @apply(Entry { stamp: stamp_at(time), changes: [change] })
}

fn Memory.reopen(edit self, now: Time) -> Limit {
  @apply(@opening_entry(stamp_at(now), [api]))
  @restore(api, 1000, now)
}

test "a settled grant keeps its time, and one that was given back is gone" {
  var memory = Memory()
  memory.record(10, 7)
  memory.record(11, -3, [Use { at: 11, cost: 3 }])
  memory.record(12, -4)
  expect memory.reopen(50).window.uses == [Use { at: 11, cost: 3 }]
}

test "a grant that wasn't settled is charged at the next start, and not again at later ones" {
  var memory = Memory()
  memory.record(10, 7)
  expect memory.reopen(500).window.uses == [Use { at: 500, cost: 7 }]
  expect memory.reopen(550).window.uses == [Use { at: 500, cost: 7 }]
}

test "a limit's whole state rebuilds it" {
  var limit = Memory().restore(api, 1000, 5)
  limit.hold(6)
  limit.window.charge(4)
  limit.slow_down(0, true)

  var memory = Memory()
  memory.apply(Entry { stamp: stamp_at(5), changes: [whole_state_of(limit)] })
  restored = memory.reopen(6)
  expect restored.window.uses == [Use { at: 5, cost: 4 }, Use { at: 6, cost: 2 }]
  expect restored.slowdown == limit.slowdown
}

test "a limit that's left out is kept until its uses have expired" {
  var memory = Memory()
  memory.record(10, 0, [Use { at: 10, cost: 3 }])
  expect memory.left_out_of([], 109).size == 1
  expect memory.left_out_of([], 110).is_empty() and memory.left_out_of([api], 109).is_empty()
}

test "a refund comes out of its own charge once, whether the limit is served or left out" {
  var memory = Memory()
  memory.record(20, 0, [(5, 1), (10, 2), (10, 4), (20, 3)].map(((at, cost)) => Use { at, cost }))
  memory.record(30, 0, refunds: [Use { at: 10, cost: 3 }])

  var compacted = Memory()
  compacted.apply(Entry { stamp: stamp_at(40), changes: memory.left_out_of([], 40) })
  expected = [(5, 1), (10, 3), (20, 3)].map(((at, cost)) => Use { at, cost })
  expect memory.reopen(50).window.uses == expected and compacted.reopen(50).window.uses == expected
}

test "the receipt of a grant that wasn't settled runs from the next start, as its use does" {
  var memory = Memory()
  memory.record(10, 7)
  reservation = Reservation { receipt: "r", number: 0, costs: Map.of_pairs([("api", 7)]) }
  memory.apply(Entry {
    stamp: stamp_at(10),
    changes: [],
    receipts: [:kept(reservation)],
    next_receipt: 1,
  })

  for now in [500, 599] {
    _ = memory.reopen(now)
    expect memory.reservations["r"].charged_at == 500
  }

  _ = memory.reopen(600)
  expect memory.reservations.is_empty() and memory.next_receipt == 1
}

type Recovery = Int where 1 <= it <= 1_000_000_000
type SmallCost = Int where 1 <= it <= 4
type Step = refuse(halves_pace: Bool) | grant(SmallCost) | restart(Recovery)
type Steps = List<(Step, u16)> where it.size <= 12

test "whatever earlier runs did, a gap ends by this run's next change of pace after the climb" (
  first_recovery: Recovery,
  steps: Steps,
) {
  rule = Rule { name: "api", capacity: 50, span: 86_400_000_000 }
  var limit = Memory().restore(rule, first_recovery, 0)
  for (step, ms) in steps {
    now = limit.window.now + Int(ms) * 1000
    limit.window.advance(now)
    match step {
      :refuse(halves_pace) => limit.slow_down(0, halves_pace)
      :grant(cost) => if limit.ready_at(cost) == now { limit.hold(cost) }
      :restart(recovery) => {
        var memory = Memory()
        memory.apply(Entry { stamp: stamp_at(now), changes: [whole_state_of(limit)] })
        memory.apply(memory.opening_entry(stamp_at(now), [rule]))
        restored = memory.restore(rule, recovery, now)
        if recovery >= limit.recovery { expect restored.ready_at(1) == limit.ready_at(1) }
        limit = restored
      }
    }

    // So none outlasts the slowdown, or hides a leap in the pace.
    last_moment = limit.ready_at(1) - 1
    if last_moment >= max(now, limit.slowdown.paused_until) {
      pace = limit.slowdown.pace_at(last_moment, limit.recovery)
      expect pace < 100 or (pace > 100 and pace == limit.pace())
    }
  }
}
