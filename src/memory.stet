// The entries of the daemon's log, and how a new run rebuilds its limits from them.
import bytes { Bytes }
import ./limit { Limit }
import ./rule { Rule }
import ./slowdown { Slowdown }
import ./timeline { Stamp }
import ./window { Span, Time, Use, Window }

// What happened to one limit. `held` and `uses` add to those of earlier changes, and the other
// fields replace them. So a limit's whole state is also a Change, from nothing.
pub data Change { name: Text, span: Span, slowdown: Slowdown, held: Int = 0, uses: List<Use> = [] }

// An entry is saved whole or not at all, so a grant is in all of its limits or in none.
pub data Entry { stamp: Stamp, changes: List<Change> }
pub Entry is Bytes { is_saved = true }

pub fn change_to(limit: Limit, held: Int = 0, uses: [Use] = []) -> Change {
  Change { name: limit.name, span: limit.window.span, slowdown: limit.slowdown, held, uses }
}

pub fn whole_state_of(limit: Limit) -> Change {
  change_to(limit, limit.window.held, limit.window.uses)
}

// The sum of a log's entries.
pub type Memory { pub readonly last_stamp: Stamp? = none, limits: Map<Text, Change> = Map() }

pub fn Memory.new() -> Memory { Memory {} }

pub fn Memory.apply(edit self, entry: Entry) {
  @last_stamp = entry.stamp
  for change in entry.changes {
    edit total = @limits.get_or_insert(change.name, Change { ..change, held: 0, uses: [] })
    total.span = change.span
    total.slowdown = change.slowdown
    total.held += change.held
    total.uses.extend(change.uses)
  }
}

// Returns the entry that a run begins with. A grant that the last run never settled may have been
// sent at any time before it ended, so that's charged now.
pub fn Memory.opening_entry(self, stamp: Stamp) -> Entry {
  unsettled = @limits.values().filter(total => total.held > 0)
  changes = unsettled.map(total => {
    Change { ..total, held: -total.held, uses: [Use { at: stamp.time, cost: total.held }] }
  })

  Entry { stamp, changes }
}

// Rebuilds a limit, once the opening entry has been applied.
pub fn Memory.restore(self, rule: Rule, recovery: Span, now: Time) -> Limit {
  total = @limits.get(rule.name)
    else return Limit { name: rule.name, window: Window(rule.capacity, rule.span, now), recovery }

  window = Window(rule.capacity, rule.span, now, total.uses)
  Limit { name: rule.name, window, recovery, slowdown: total.slowdown }
}

// Returns what still matters of the limits that this run wasn't given, in case they come back.
pub fn Memory.left_out_of(self, rules: [Rule], now: Time) -> List<Change> {
  var kept = List<Change>()
  for name, total in @limits {
    if rules.any(rule => rule.name == name) { continue }
    uses = total.uses.filter(use => use.at + total.span > now)
    if not uses.is_empty() or total.slowdown.paused_until > now {
      kept.push(Change { ..total, uses })
    }
  }

  kept
}
