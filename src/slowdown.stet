// What a limit does after the service has refused a call: it pauses, and then spaces its grants out
// at a part of its even pace. That climbs back to the whole, and then *loosens*: it keeps doubling
// until the spacing ends.
import ./window { Span, Time }

pub type Percent = Int where 1 <= it <= 100

// Calls that were already on their way are refused together. A pause of at least this long lets
// their reports count as one.
pub const min_pause = 1_000_000

// A slowdown wears off by a hundred points in each `recovery`. A point of the climb adds one
// percent to the pace, and these are the points that come after it.
const loosening_points = 200
const points_per_doubling = 10

pub type Loosening = Int where 0 <= it <= 200

pub data Slowdown {
  paused_until: Time = 0,
  percent: Percent = 100,         // the pace when the pause ends
  next_grant_at: Time = 0,        // keeps grants apart until the slowdown is over
  loosening_left: Loosening = 0,  // the points left when the pause ends, if the climb is over
}

pub fn Slowdown.open_at(self) -> Time { max(@paused_until, @next_grant_at) }

// Returns how many points are left to wear off when the pause ends.
pub fn Slowdown.points(self) -> Int {
  if @percent < 100 { 100 - @percent + loosening_points } else { @loosening_left }
}

fn Slowdown.points_at(self, time: Int, recovery: Span) -> Int {
  if time <= @paused_until { return @points() }
  if time >= @over_at(recovery) { return 0 }
  @points() - (time - @paused_until) * 100 / recovery
}

// Returns when only this many points will be left.
fn Slowdown.down_to(self, points: Int, recovery: Span) -> Int {
  @paused_until + (recovery * (@points() - points)).ceil_div(100)
}

// Returns when the limit will be neither paused nor slowed.
pub fn Slowdown.over_at(self, recovery: Span) -> Int {
  claim @paused_until <= result <= @paused_until + 3 * recovery

  @down_to(0, recovery)
}

// `recovery` is how long the pace takes to climb by a hundred points.
pub fn Slowdown.percent_at(self, time: Int, recovery: Span) -> Percent {
  claim result >= @percent
  claim if time >= @paused_until + recovery { result == 100 }

  // The climb is gradual, and only begins when the pause ends.
  claim (result - @percent) * recovery <= 100 * max(time - @paused_until, 0)

  if time <= @paused_until { return @percent }
  elapsed = time - @paused_until
  if elapsed >= recovery { return 100 }
  min(@percent + elapsed * 100 / recovery, 100)
}

// Returns the pace in percent. That's above 100 while it loosens, and 100 only if it isn't slowed.
pub fn Slowdown.pace_at(self, time: Int, recovery: Span) -> Int {
  claim result >= 1
  claim (result == 100) == (@points() == 0 or time >= @over_at(recovery))

  points = @points_at(time, recovery)
  if points == 0 or points > loosening_points { return @percent_at(time, recovery) }
  200 << ((loosening_points - points) / points_per_doubling)
}

// Returns when the pace will next double or the slowdown end, or `time` if it's over. No gap lasts
// beyond that, or the pace would have leapt by the time of the next grant.
fn Slowdown.next_step_at(self, time: Int, recovery: Span) -> Int {
  claim time <= result <= max(time, @over_at(recovery))

  points = @points_at(time, recovery)
  if points == 0 { return time }
  @down_to(
    min(points.round_up(points_per_doubling) - points_per_doubling, loosening_points),
    recovery,
  )
}

// Returns what's in force of a slowdown from an earlier run, whose recovery may have been longer.
pub fn Slowdown.carried_over(self, now: Time, recovery: Span) -> Slowdown {
  // The pause and the pace stay, and no gap outlasts this run's recovery.
  claim result == Slowdown { ..self, next_grant_at: result.next_grant_at }
  claim result.open_at() <= max(now, @over_at(recovery))

  Slowdown { ..self, next_grant_at: min(@next_grant_at, @next_step_at(now, recovery)) }
}

// Returns the slowdown after a refusal. The pace stays where it is until the pause is over.
pub fn Slowdown.after_refusal(
  self,
  now: Time,
  pause: Size,
  halves_pace: Bool,
  recovery: Span,
) -> Slowdown {
  claim result.paused_until >= now + pause and result.paused_until >= @paused_until

  // It doesn't bring the end of the slowdown any closer.
  claim result.over_at(recovery) >= @over_at(recovery)

  // Whatever was reported before, the pause doesn't end at more than half of the pace.
  claim if halves_pace { result.percent_at(result.paused_until, recovery) <= 50 }

  percent = @percent_at(now, recovery)
  is_new_incident = now >= @paused_until

  // An incident halves the pace only once, but its earlier reports may have only paused this limit.
  halved = if is_new_incident { percent.ceil_div(2) } else { min(percent, 50) }
  Slowdown {
    paused_until: max(@paused_until, now + max(pause, min_pause)),
    percent: if halves_pace { halved } else { percent },
    next_grant_at: @next_grant_at,
    loosening_left: if halves_pace or percent < 100 { 0 } else { @points_at(now, recovery) },
  }
}

// Returns the earliest time for the grant that follows one at `time`. `even_gap` is how far apart
// they would be at the limit's full pace.
pub fn Slowdown.next_after(self, time: Int, even_gap: Span, recovery: Span) -> Int {
  claim result <= max(time, @over_at(recovery))

  // The gap is as much longer as the pace is slower, unless the pace takes a step first.
  claim result == @next_step_at(time, recovery)
    or result - time == even_gap * 100 / @pace_at(time, recovery)

  if time >= @over_at(recovery) { return time }
  min(time + even_gap * 100 / @pace_at(time, recovery), @next_step_at(time, recovery))
}
