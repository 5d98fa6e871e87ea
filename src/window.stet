// One sliding window: how much was used lately, and when there will be room for more.
//
// A grant takes two steps. Its cost is *held* while the grant is saved and sent, and is *charged*
// once it has been sent. So its time in the window starts no earlier than the script could hear of
// it, however slow the disk is. What it didn't spend may be *refunded* later.

// Microseconds on a clock that never goes back.
pub type Time = Int where 0 <= it <= 1 << 60

// A length of time, in microseconds.
pub type Span = Int where 1 <= it <= max_span
pub type Cost = Int where 1 <= it <= max_cost
pub type Amount = Int where 0 <= it <= max_cost

pub const max_span = 3650 * 86_400 * 1_000_000  // ten years
pub const max_cost = 1_000_000_000_000_000

// Uses that fall in the same thousandth of the span are kept as one, at the later time. That bounds
// a window's memory, and delays a call by less than a thousandth of the span.
const slots = 1000

// Only a window that has been lengthened can have this much use, and it leaves out any that's
// older.
const most_kept = 10 * max_cost

pub data Use { at: Time, cost: Size }

pub type Window {
  pub readonly capacity: Cost,
  pub readonly span: Span,
  pub readonly now: Time,
  pub readonly uses: List<Use> = [],  // oldest first
  pub readonly used: Size = 0,
  pub readonly held: Size = 0,
  pinned_until: Time? = none,  // use up to this time isn't kept as one with later use
  // Every charge since this window was made, with its exact time.
  pub readonly charges: ProofOnly<List<Use>> = proof_only([]),
  // All the use that it was given from earlier runs.
  pub readonly earlier: ProofOnly<List<Use>>,
  // Every refund, with the time of the use that it was taken from.
  pub readonly refunds: ProofOnly<List<Use>> = proof_only([]),
}
  // No stretch of time as long as the span has charges that add up to more than the capacity, less
  // what was refunded.
  claim every end: Int {
    cost_between(@charges, end - @span, end) - cost_between(@refunds, end - @span, end) <= @capacity
  }

  // Nor do they together with the earlier use. That alone may, if the capacity has been lowered.
  claim every end: Int {
    charged = cost_between(@charges, end - @span, end)
    refunded = cost_between(@refunds, end - @span, end)
    charged == 0 or charged + cost_between(@earlier, end - @span, end) - refunded <= @capacity
  }

  // The rest is why that stays true.
  claim @held == 0 or @held + @used <= @capacity
  claim counts(@uses, @earlier + @charges, @refunds, @now - @span)
  claim @used == @uses.sum(use => use.cost)
  claim every use in @uses { @now - @span < use.at <= @now }
  claim is_in_order(@uses)
  claim every charge in @charges { charge.at <= @now }
  claim every refund in @refunds { refund.at <= @now }

pub spec fn cost_between(uses: [Use], start: Int, end: Int) -> Int {
  uses.sum(use => if start < use.at <= end { use.cost } else { 0 })
}

pub spec fn cost_after(uses: [Use], start: Int) -> Int {
  uses.sum(use => if start < use.at { use.cost } else { 0 })
}

// From `oldest` on, `uses` has all the cost in `history` that wasn't refunded, and lets none of it
// expire sooner. It can stop at `most_kept`, which fills any window.
pub spec fn counts(uses: [Use], history: [Use], refunds: [Use], oldest: Int) -> Bool {
  every start: Int {
    if start >= oldest {
      cost_after(uses, start)
        >= min(cost_after(history, start) - cost_after(refunds, start), most_kept)
    }
  }
}

spec fn is_in_order(uses: [Use]) -> Bool {
  every later in 0..uses.size {
    every earlier in 0..later { uses[earlier].at <= uses[later].at }
  }
}

// `earlier` is what an earlier run used. It may be more than the capacity, if that has been lowered
// since.
pub fn Window.new(capacity: Cost, span: Span, now: Time, earlier: [Use] = []) -> Window {
  require earlier.all(use => use.at <= now)
  claim result.earlier == earlier and result.held == 0 and result.refunds.size == 0

  recent = newest_of(earlier)
  var uses = List<Use>()
  for index, use in recent {
    invariant every start: Int {
      if start >= now - span {
        cost_after(uses, start) >= cost_after(recent[..index], start)
      }
    }

    if use.at + span > now { add_use(edit uses, use, span) }
  }

  uses.sort_by(use => use.at)

  Window {
    capacity,
    span,
    now,
    used: uses.sum(use => use.cost),
    uses,
    earlier: proof_only(earlier),
  }
}

// Leaves out the uses that are older than `most_kept` worth of others. They can't matter to any
// capacity, and in a window that has been lengthened they could add up to more than an Int holds.
fn newest_of(uses: [Use]) -> List<Use> {
  claim every use in result { uses.has(use) }
  claim every start: Int {
    cost_after(result, start) >= min(cost_after(uses, start), most_kept)
  }

  sorted = uses.sorted_by(use => use.at)
  var first = sorted.size, total = 0
  while first > 0 and total < most_kept {
    invariant total == sorted[first..].sum(use => use.cost)

    first -= 1
    total += sorted[first].cost
  }

  sorted[first..]
}

fn add_use(edit uses: List<Use>, use: Use, span: Span, pinned_until: Time? = none) {
  claim uses.sum(each => each.cost) == (old uses).sum(each => each.cost) + use.cost
  claim every start: Int {
    cost_after(uses, start) >= cost_after(old uses + [use], start)
  }

  slot_size = span.ceil_div(slots)
  if uses.last() is some(last)
      and last.at <= use.at
      and last.at / slot_size == use.at / slot_size
      and not (pinned_until is some(pin) and last.at <= pin < use.at) {
    uses[uses.size - 1] = Use { at: use.at, cost: last.cost + use.cost }
  } else {
    uses.push(use)
  }
}

pub spec fn Window.has_same_history(self, other: Window) -> Bool {
  (@capacity, @span, @held) == (other.capacity, other.span, other.held)
    and @charges == other.charges
    and @earlier == other.earlier
    and @refunds == other.refunds
}

// This is the same window as `before`, with any later charges and refunds added.
pub spec fn Window.continues(self, before: Window) -> Bool {
  (@capacity, @span) == (before.capacity, before.span)
    and @earlier == before.earlier
    and before.charges.is_prefix_of(@charges)
    and before.refunds.is_prefix_of(@refunds)
}

// Moves the window forward, and forgets what has left it.
pub fn Window.advance(edit self, now: Time) {
  require now >= @now

  expired = @uses.find_where(use => use.at + @span > now) else @uses.size
  @used -= @uses[..expired].sum(use => use.cost)
  @uses.remove_range(0, expired)
  @now = now
}

pub fn Window.has_room(self, cost: Cost) -> Bool { @used + @held + cost <= @capacity }

// Returns when there will be room for the cost, if nothing else is granted and what's held is
// charged now.
pub fn Window.room_at(self, cost: Cost) -> Int {
  require cost <= @capacity
  claim @now <= result <= @now + @span
  claim (result == @now) == @has_room(cost)

  // There's no room any sooner, and there is room then, once what's held has left too.
  claim every time in @now..result { cost_after(@uses, time - @span) + @held + cost > @capacity }
  claim result == @now + @span or cost_after(@uses, result - @span) + @held + cost <= @capacity

  var excess = @used + @held + cost - @capacity
  if excess <= 0 { return @now }
  for index, use in @uses {
    invariant excess > 0
    invariant excess == @uses[index..].sum(each => each.cost) + @held + cost - @capacity

    prove every start: Int {
      if start < use.at {
        cost_after(@uses[index..], start) == @uses[index..].sum(each => each.cost)
      }
    }

    prove cost_after(@uses[..index + 1], use.at) == 0
    excess -= use.cost
    if excess <= 0 { return use.at + @span }
  }

  @now + @span
}

pub spec fn Window.differs_only_in_pin(self, other: Window) -> Bool {
  @has_same_history(other) and (@now, @used) == (other.now, other.used) and @uses == other.uses
}

// Sees that the use that will have left by each turn still does, even if a later charge falls in
// its slot. That takes at most one more entry for each.
pub fn Window.pin(edit self, turns: [Time]) {
  claim @differs_only_in_pin(old self)

  for turn in turns {
    if 0 <= turn - @span <= @now { @pinned_until = max(@pinned_until else 0, turn - @span) }
  }
}

pub fn Window.hold(edit self, cost: Cost) {
  require @has_room(cost)

  @held += cost
}

// Gives back a cost that was held for a grant that was never sent.
pub fn Window.release(edit self, cost: Cost) {
  require cost <= @held

  @held -= cost
}

// Turns a cost that was held into a use at the present time.
pub fn Window.charge(edit self, cost: Cost) {
  require cost <= @held
  claim @charges == old @charges + [Use { at: @now, cost }]

  // A stretch that ends now or later has only what `uses` counts.
  prove every end: Int {
    start = end - @span
    if end >= @now {
      cost_between(@charges, start, end) == cost_after(@charges, start)
        and cost_between(@refunds, start, end) == cost_after(@refunds, start)
        and cost_between(@earlier, start, end) <= cost_after(@earlier, start)
    }
  }

  prove every end: Int {
    start = end - @span
    if end >= @now {
      cost_after(@earlier + @charges, start) - cost_after(@refunds, start) <= @used
    }
  }

  use = Use { at: @now, cost }
  add_use(edit @uses, use, @span, @pinned_until)
  @used += cost
  @held -= cost
  @charges = proof_only(@charges + [use])
}

// Returns whether a charge that was made at this time can still be refunded. If `new` may have left
// some use out, there's no telling what a refund would leave.
pub fn Window.can_refund(self, charged_at: Time) -> Bool {
  claim if result { charged_at > @now - @span }
  claim if charged_at > @now - @span and @used <= max_cost { result }

  charged_at + @span > @now and @used < most_kept
}

// Gives back a part of the charge that was made at `unspent.at`.
pub fn Window.refund(edit self, unspent: Use) {
  require @can_refund(unspent.at)
  require unspent.cost <= @uses.sum(use => if unspent.at - 1 < use.at { use.cost } else { 0 })
  claim @used == old @used - unspent.cost
  claim is_refunded(@uses, old @uses, unspent)
  claim @continues(old self) and (@now, @held) == (old @now, old @held)
  claim @charges == old @charges
  claim @refunds.sum(use => use.cost) == (old @refunds).sum(use => use.cost) + unspent.cost

  taken = take_back(edit @uses, unspent)
  @used -= unspent.cost
  @refunds = proof_only(@refunds + taken)
}

// The refund has come out of the oldest use that's no older than its charge. Later use is only
// touched once that has run out.
pub spec fn is_refunded(uses: [Use], before: [Use], refund: Use) -> Bool {
  available = cost_after(before, refund.at - 1)
  taken = min(refund.cost, available)
  every start: Int {
    had = cost_after(before, start)
    cost_after(uses, start)
      == if start < refund.at { had - taken } else { min(had, available - taken) }
  }
}

// A refund frees no other use, and lets none expire sooner, even if they were kept as one.
pub proof fn refund_keeps_others(uses: [Use], before: [Use], refund: Use, others: [Use]) {
  require is_refunded(uses, before, refund)
  require every start: Int {
    cost_after(before, start) >= cost_after(others + [refund], start)
  }

  claim every start: Int { cost_after(uses, start) >= cost_after(others, start) }
}

// Takes a refund out of `uses`, which are oldest first, and returns what it took from each. A
// charge is only ever moved to a later time, so it's in the first use that's no older than it.
pub fn take_back(edit uses: List<Use>, refund: Use) -> List<Use> {
  claim uses.size == (old uses).size and every index, use in old uses { uses[index].at == use.at }
  claim every part in result { (old uses).any(use => use.at == part.at) }
  claim result.sum(use => use.cost) == min(refund.cost, cost_after(old uses, refund.at - 1))
  claim uses.sum(use => use.cost) + result.sum(use => use.cost) == (old uses).sum(use => use.cost)
  claim every start: Int {
    cost_after(uses, start) + cost_after(result, start) == cost_after(old uses, start)
  }

  claim if is_in_order(old uses) { is_refunded(uses, old uses, refund) }

  var taken = List<Use>(), left = refund.cost
  for index, edit use in uses {
    invariant left == refund.cost - min(refund.cost, cost_after((old uses)[..index], refund.at - 1))
    invariant left + taken.sum(each => each.cost) == refund.cost
    invariant every start: Int {
      cost_after(uses, start) + cost_after(taken, start) == cost_after(old uses, start)
    }

    invariant every start: Int {
      if is_in_order(old uses) {
        cost_after(taken, start)
          == max(refund.cost - left - cost_between((old uses)[..index], refund.at - 1, start), 0)
      }
    }

    if use.at >= refund.at and left > 0 {
      part = min(use.cost, left)
      use.cost -= part
      left -= part
      taken.push(Use { at: use.at, cost: part })
    }
  }

  prove every start: Int {
    between = cost_between(old uses, refund.at - 1, start)
    if start < refund.at {
      between == 0
    } else {
      between + cost_after(old uses, start) == cost_after(old uses, refund.at - 1)
    }
  }

  taken
}
