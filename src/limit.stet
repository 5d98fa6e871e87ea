// A named limit, which is a window together with any slowdown that's in force on it.
import ./slowdown { Slowdown }
import ./window { Cost, Span, Window }

pub data Limit { name: Text, window: Window, recovery: Span, slowdown: Slowdown = Slowdown {} }

// Returns when the limit will let the cost through, if nothing else is granted.
pub fn Limit.ready_at(self, cost: Cost) -> Int {
  claim result >= @window.now and result >= @slowdown.paused_until
  claim result <= max(@window.now + @window.span, @slowdown.open_at())
  claim if result == @window.now { @window.has_room(cost) }
  claim if @window.has_room(cost) and @slowdown.open_at() <= @window.now { result == @window.now }

  max(@window.room_at(cost), @slowdown.open_at())
}

// Returns when a grant at `time` would stop being in anyone's way.
pub fn Limit.clear_at(self, cost: Cost, time: Int) -> Int {
  claim result >= time + @window.span
  claim if time >= @slowdown.over_at(@recovery) { result == time + @window.span }

  max(time + @window.span, @next_grant_after(cost, time))
}

// Returns the soonest that the limit could let all of `total` through, a window at a time, if none
// of it goes before `start`.
pub fn Limit.drained_at(self, total: Int, start: Int) -> Int {
  require total >= 1
  claim result >= start

  windows = (total - 1) / @window.capacity
  max(start, @ready_at(total - windows * @window.capacity)) + windows * @window.span
}

// The limit has room for all of `total` now, and is neither paused nor slowed.
pub spec fn Limit.all_fit(self, total: Int) -> Bool {
  @window.used + @window.held + total <= @window.capacity
    and @slowdown.over_at(@recovery) <= @window.now
}

// No gap outlasts the slowdown that it's part of.
pub fn Limit.gap_ends_in_time(self) -> Bool {
  @slowdown.next_grant_at <= max(@window.now, @slowdown.over_at(@recovery))
}

// Returns when the limit will have room for all of `total` at once, with no pause or slowdown left.
// From then on, the calls that make it up can go in any order.
pub fn Limit.all_fit_at(self, total: Int) -> Int? {
  claim (result is some(time) and time <= @window.now) == @all_fit(total)
  claim if result is some(time) { time >= @window.now }

  if total > @window.capacity { return none }
  max(@window.room_at(total), @slowdown.over_at(@recovery))
}

// Returns whether waiting calls could still have taken `wanted` by `turn`, after a grant now. All
// that's held counts until then, since nobody knows which of those grants will be charged first.
pub fn Limit.can_spare(self, cost: Cost, wanted: Int, turn: Int) -> Bool {
  if @clear_at(cost, @window.now) < turn { return true }

  @next_grant_after(cost, @window.now) <= turn
    and @window.held + cost + wanted <= @window.capacity
    and @window.room_at(cost + wanted) <= turn
}

fn Limit.next_grant_after(self, cost: Cost, time: Int) -> Int {
  even_gap = @window.span.mul_div(cost, @window.capacity, :ceiling)
    else panic("a cost is at most the capacity")
  @slowdown.next_after(time, even_gap, @recovery)
}

pub fn Limit.pace(self) -> Int { @slowdown.pace_at(@window.now, @recovery) }

pub spec fn Limit.is_after_holding(self, before: Limit, cost: Cost) -> Bool {
  window = before.window
  (@window.held, @window.used) == (window.held + cost, window.used)
    and (@window.now, @window.span, @window.capacity) == (window.now, window.span, window.capacity)
    and @slowdown == Slowdown { ..before.slowdown, next_grant_at: @slowdown.next_grant_at }
    and @recovery == before.recovery
    and @slowdown.next_grant_at <= before.clear_at(cost, window.now)
    and @slowdown.next_grant_at == before.next_grant_after(cost, window.now)
}

pub fn Limit.hold(edit self, cost: Cost) {
  claim @is_after_holding(old self, cost) and @gap_ends_in_time()

  @slowdown.next_grant_at = @next_grant_after(cost, @window.now)
  @window.hold(cost)
}

pub fn Limit.slow_down(edit self, pause: Size, halves_pace: Bool) {
  @slowdown = @slowdown.after_refusal(@window.now, pause, halves_pace, @recovery)
}

test "a slowed limit spaces grants out in proportion to their cost" {
  second = 1_000_000
  var limit = Limit { name: "api", window: Window(10, second, 0), recovery: 100 * second }
  limit.slow_down(0, true)
  expect limit.ready_at(1) == second

  limit.window.advance(second)
  expect limit.clear_at(10, second) == 3 * second
  limit.hold(2)
  expect limit.ready_at(1) == second + 400_000
}
