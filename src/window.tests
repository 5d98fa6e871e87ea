fn Window.grant(edit self, cost: Cost) {
  @hold(cost)
  @charge(cost)
}

test "a use leaves the window exactly one span later" {
  var window = Window(10, 100, 0)
  window.grant(6)
  window.advance(30)
  window.grant(4)
  expect window.room_at(6) == 100 and window.room_at(7) == 130

  window.advance(99)
  expect not window.has_room(1)
  window.advance(100)
  expect window.has_room(6) and not window.has_room(7)
}

test "a held cost takes room for as long as it's held, and for a span after its charge" {
  var window = Window(10, 100, 0)
  window.hold(10)
  window.advance(500)
  expect not window.has_room(1)
  window.charge(10)
  expect window.room_at(1) == 600
}

test "a released cost takes no room" {
  var window = Window(10, 100, 0)
  window.hold(10)
  window.release(10)
  expect window.has_room(10)
}

test "an earlier run's uses count, even if they're over a capacity that has been lowered" {
  earlier = [Use { at: 0, cost: 7 }, Use { at: 110, cost: 8 }, Use { at: 120, cost: 8 }]
  window = Window(5, 100, 150, earlier)
  expect window.used == 16 and window.room_at(1) == 220
}

test "a busy window stays small" {
  var window = Window(1_000_000, 100_000, 0)
  for step in 0..20_000 {
    window.advance(step * 10)
    window.grant(1)
  }

  expect window.uses.size <= 1001
  expect 10_000 <= window.used <= 10_010
}

test "a pinned use leaves on time, and the later ones in its slot are still kept as one" {
  var window = Window(1000, 100_000, 0)
  window.grant(900)
  for time in 1..=50 {
    window.advance(time)
    window.pin([100_000, 200_000])  // All of these will have left by the second turn anyway.
    window.grant(1)
  }

  expect window.uses == [Use { at: 0, cost: 900 }, Use { at: 50, cost: 50 }]
}

type SmallCost = Int where 1 <= it <= 10

test "room comes no earlier than an exact log says, and less than a slot later" (
  steps: List<(u8, SmallCost)>,
) {
  span = 50_000
  var window = Window(10, span, 0), log = List<Use>()
  for step in steps {
    (pause, cost) = step
    window.advance(window.now + pause)

    // The first of the times when a use leaves, at which the cost fits.
    times = [window.now] + log.map(use => use.at + span).filter(time => time > window.now)
    exact = times.first_where(time => {
      log.filter(use => use.at + span > time).sum(use => use.cost) + cost <= 10
    }) else panic("an empty window has room")

    at = window.room_at(cost)
    expect exact <= at < exact + span / 1000
    window.advance(at)
    window.grant(cost)
    log.push(Use { at, cost })
  }
}

test "a window that's lengthened over more use than a count can hold is full until it has left" {
  earlier = List.filled_by(10_000, at => Use { at, cost: max_cost })
  window = Window(max_cost, 20_000, 10_000, earlier)
  expect not window.has_room(1) and window.room_at(1) == 9999 + 20_000
  expect not window.can_refund(each(0, 9999))
}

test "a refund is free at once, and the rest leaves when the charge would have" {
  var window = Window(10, 100, 0)
  window.grant(6)
  window.advance(30)
  window.grant(4)
  window.refund(Use { at: 0, cost: 5 })
  expect [5, 6, 7].map(cost => window.room_at(cost)) == [30, 100, 130]

  window.advance(100)
  expect not window.can_refund(0) and window.can_refund(30)
}

test "refunds change only their own charges, even where uses are kept as one" (
  steps: List<(u8, SmallCost, u8?)>,
) {
  span = 200_000
  var window = Window(max_cost, span, 0), log = List<Use>()
  for (pause, cost, choice) in steps {
    window.advance(window.now + pause)
    window.grant(cost)
    log.push(Use { at: window.now, cost })

    edit charge = log[(choice else continue) % log.size]
    if not window.can_refund(charge.at) { continue }
    unspent = min(charge.cost, cost)
    window.refund(Use { at: charge.at, cost: unspent })
    charge.cost -= unspent
  }

  slot_size = span / 1000
  for use in window.uses {
    own = log.filter(charge => charge.at / slot_size == use.at / slot_size)
    expect use.cost == own.sum(charge => charge.cost)
  }
}
