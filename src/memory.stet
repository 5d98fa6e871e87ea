// The entries of the daemon's log, and how a new run rebuilds its limits from them.
import bytes { Bytes }
import ./limit { Limit }
import ./protocol { Receipt }
import ./receipts { ReceiptChange, Reservation }
import ./rule { Rule }
import ./slowdown { Slowdown }
import ./timeline { Stamp }
import ./window { Span, Time, Use, Window }

// What happened to one limit. `held`, `uses` and `refunds` add to those of earlier changes, and the
// other fields replace them. So a limit's whole state is also a Change, from nothing.
pub data Change {
  name: Text,
  span: Span,
  slowdown: Slowdown,
  held: Int = 0,
  uses: List<Use> = [],
  refunds: List<Use> = [],
}

// An entry is saved whole or not at all, so a grant is in all of its limits or in none, and a
// refund is never without the closing of its receipt.
pub data Entry {
  stamp: Stamp,
  changes: List<Change>,
  receipts: List<ReceiptChange> = [],
  next_receipt: Size = 0,
}

pub Entry is Bytes { is_saved = true }

pub fn change_to(limit: Limit, held: Int = 0, uses: [Use] = []) -> Change {
  Change { name: limit.name, span: limit.window.span, slowdown: limit.slowdown, held, uses }
}

pub fn whole_state_of(limit: Limit) -> Change {
  change_to(limit, limit.window.held, limit.window.uses)
}

// The sum of a log's entries.
pub type Memory {
  pub readonly last_stamp: Stamp? = none,
  limits: Map<Text, Change> = Map(),
  pub readonly reservations: Map<Receipt, Reservation> = Map(),
  pub readonly next_receipt: Size = 0,
}
  claim every name, total in @limits { total.name == name }

pub spec fn Memory.uses_of(self, name: Text) -> [Use] {
  if @limits.get(name) is some(total) { total.uses } else { [] }
}

pub spec fn Memory.refunds_of(self, name: Text) -> [Use] {
  if @limits.get(name) is some(total) { total.refunds } else { [] }
}

pub spec fn Memory.held_of(self, name: Text) -> Int {
  if @limits.get(name) is some(total) { total.held } else { 0 }
}

pub spec fn Memory.slowdown_of(self, name: Text) -> Slowdown {
  if @limits.get(name) is some(total) { total.slowdown } else { Slowdown {} }
}

spec fn changes_to(changes: [Change], name: Text) -> [Change] {
  changes.filter(change => change.name == name)
}

// This is `before` with the changes added, and nothing lost.
spec fn Memory.follows(self, before: Memory, changes: [Change]) -> Bool {
  every name: Text {
    own = changes_to(changes, name)
    @uses_of(name) == before.uses_of(name) + own.flat_map(change => change.uses)
      and @refunds_of(name) == before.refunds_of(name) + own.flat_map(change => change.refunds)
      and @held_of(name) == before.held_of(name) + own.sum(change => change.held)
      and @slowdown_of(name)
        == if own.last() is some(last) { last.slowdown } else { before.slowdown_of(name) }
  }
}

pub fn Memory.new() -> Memory { Memory {} }

pub fn Memory.apply(edit self, entry: Entry) {
  claim @follows(old self, entry.changes)

  @last_stamp = entry.stamp
  @next_receipt = entry.next_receipt
  for change in entry.receipts {
    match change {
      :kept(reservation) => @reservations[reservation.receipt] = reservation
      :closed(receipt) => @reservations.swap_remove(receipt)
    }
  }

  for index, change in entry.changes {
    invariant @follows(old self, entry.changes[..index])

    edit total =
      @limits.get_or_insert(change.name, Change { ..change, held: 0, uses: [], refunds: [] })
    total.span = change.span
    total.slowdown = change.slowdown
    total.held += change.held
    total.uses.extend(change.uses)
    total.refunds.extend(change.refunds)
  }
}

// These changes to one limit turn whatever it holds into a use at `now`, and leave its slowdown.
spec fn settles(changes: [Change], memory: Memory, name: Text, now: Time) -> Bool {
  held = memory.held_of(name)
  if not memory.limits.has(name) { return changes.size == 0 }
  changes.size == 1
    and (changes[0].held, changes[0].slowdown) == (-held, memory.slowdown_of(name))
    and changes[0].refunds.is_empty()
    and changes[0].uses == if held > 0 { [Use { at: now, cost: held }] } else { [] }
}

// Returns the entry that a run begins with. A grant that the last run never settled may have been
// sent at any time before it ended, so that's charged now.
pub fn Memory.opening_entry(self, stamp: Stamp, rules: [Rule]) -> Entry {
  claim result.stamp == stamp
  claim every name: Text {
    settles(changes_to(result.changes, name), self, name, stamp.time)
  }

  var changes = List<Change>()
  for name, total in @limits {
    invariant every other: Text {
      own = changes_to(changes, other)
      if _rest.has(other) { own.size == 0 } else { settles(own, self, other, stamp.time) }
    }

    // A longer window is saved at once, since the next run may leave the limit out.
    span =
      rules.first_where(rule => rule.name == name and rule.span > total.span)?.span else total.span
    uses: List<Use> = if total.held > 0 { [Use { at: stamp.time, cost: total.held }] } else { [] }
    changes.push(Change {
      name,
      span,
      slowdown: total.slowdown,
      held: -total.held,
      uses,
      refunds: [],
    })
  }

  Entry { stamp, changes, receipts: @opening_receipts(stamp.time), next_receipt: @next_receipt }
}

// A receipt that has run out is closed now, so that a longer window doesn't open it again.
fn Memory.opening_receipts(self, now: Time) -> List<ReceiptChange> {
  spans = Map.of_pairs(@limits.map((name, total) => (name, total.span)))
  var changes = List<ReceiptChange>()
  for receipt, reservation in @reservations {
    if reservation.charged_at is none {
      changes.push(:kept(Reservation { ..reservation, charged_at: now }))
    } else if reservation.ends_at(spans) <= now {
      changes.push(:closed(receipt))
    }
  }

  changes
}

pub fn after_refunds(uses: [Use], refunds: [Use]) -> List<Use> {
  // No use is lost but what was refunded.
  claim if refunds.is_empty() { result == uses }
  claim every start: Int {
    window.cost_after(result, start)
      >= window.cost_after(uses, start) - refunds.sum(refund => refund.cost)
  }

  var kept = copy uses
  for index, refund in refunds {
    invariant every start: Int {
      window.cost_after(kept, start)
        >= window.cost_after(uses, start) - refunds[..index].sum(each => each.cost)
    }

    _ = window.take_back(edit kept, refund)
  }

  kept
}

// Rebuilds a limit, once the opening entry has been applied.
pub fn Memory.restore(self, rule: Rule, recovery: Span, now: Time) -> Limit {
  claim result.name == rule.name and result.recovery == recovery
  claim result.slowdown == @slowdown_of(rule.name).carried_over(now, recovery)
  claim (result.window.capacity, result.window.span) == (rule.capacity, rule.span)
  claim result.window.earlier == after_refunds(@uses_of(rule.name), @refunds_of(rule.name))

  total = @limits.get(rule.name)
    else return Limit { name: rule.name, window: Window(rule.capacity, rule.span, now), recovery }

  window = Window(rule.capacity, rule.span, now, after_refunds(total.uses, total.refunds))
  Limit { name: rule.name, window, recovery, slowdown: total.slowdown.carried_over(now, recovery) }
}

// Returns what still matters of the limits that this run wasn't given, in case they come back.
pub fn Memory.left_out_of(self, rules: [Rule], now: Time) -> List<Change> {
  claim every change in result { not rules.any(rule => rule.name == change.name) }
  claim every name, total in @limits {
    inside = after_refunds(total.uses, total.refunds).filter(use => use.at > now - total.span)

    // The run that brings it back may have any length of recovery.
    is_slowed = any recovery: Span { total.slowdown.pace_at(now, recovery) != 100 }
    matters = inside.size > 0 or total.slowdown.paused_until > now or is_slowed
    if matters and not rules.any(rule => rule.name == name) {
      any change in result {
        (change.name, change.span, change.slowdown) == (name, total.span, total.slowdown)
          and change.uses == inside
          and change.refunds.is_empty()
      }
    }
  }

  var kept = List<Change>()
  for name, total in @limits {
    if rules.any(rule => rule.name == name) { continue }
    uses = after_refunds(total.uses, total.refunds).filter(use => use.at + total.span > now)
    if not uses.is_empty() or total.slowdown.paused_until > now or total.slowdown.points > 0 {
      kept.push(Change { ..total, uses, refunds: [] })
    }
  }

  kept
}
