// What a limit does after the service has refused a call: it pauses, and then spaces its grants out
// at a part of its even pace. That climbs back to the whole, and then *loosens*: it keeps doubling
// until the spacing ends.
import ./window { Span, Time }

// A pace is a percentage of the limit's even pace, which would spread its amount over its window.
const full_pace = 100
const half_pace = 50

// Calls that were already on their way are refused together. A pause of at least this long lets
// their reports count as one.
pub const min_pause = 1_000_000

// A slowdown's progress is the number of points that are left, and a hundred wear off in each
// `recovery`. The last of them are for loosening. Each one above those is a percent off the pace.
const points_per_recovery = 100
const loosening_points = 2 * points_per_recovery
const points_per_doubling = 10

pub type Points = Int where 0 <= it <= 299  // The most are at a pace of 1%.

pub data Slowdown {
  paused_until: Time = 0,
  points: Points = 0,       // those that are left when the pause ends
  next_grant_at: Time = 0,  // keeps grants apart until the slowdown is over
}

// The log has a slowdown in this form, which earlier versions read and write too.
pub data Saved {
  paused_until: Time = 0,
  percent: Percent = 100,  // the pace, during the climb
  next_grant_at: Time = 0,
  loosening_left: Loosening = 0,  // the points, after it
}

type Percent = Int where 1 <= it <= 100
type Loosening = Int where 0 <= it <= 200

pub Slowdown is StandIn {
  fn stand_in(self) -> Saved {
    Saved {
      paused_until: @paused_until,
      percent: min(pace_with(@points), full_pace),
      next_grant_at: @next_grant_at,
      loosening_left: if @points > loosening_points { 0 } else { @points },
    }
  }

  fn from_stand_in(take saved: Saved) -> Slowdown? {
    points = if saved.percent < full_pace {
      points_for(saved.percent)
    } else {
      saved.loosening_left
    }

    Slowdown { paused_until: saved.paused_until, points, next_grant_at: saved.next_grant_at }
  }
}

// Returns the pace while this many points are left.
fn pace_with(points: Points) -> Int {
  if points == 0 { return full_pace }
  if points > loosening_points { return full_pace - (points - loosening_points) }
  doublings = 1 + (loosening_points - points) / points_per_doubling
  full_pace << doublings
}

// Returns how many points are left when the climb is at this pace.
fn points_for(pace: Int) -> Points {
  require 1 <= pace < full_pace
  claim pace_with(result) == pace

  loosening_points + full_pace - pace
}

pub fn Slowdown.open_at(self) -> Time { max(@paused_until, @next_grant_at) }

fn Slowdown.points_at(self, time: Int, recovery: Span) -> Points {
  if time <= @paused_until { return @points }
  if time >= @over_at(recovery) { return 0 }
  @points - (time - @paused_until) * points_per_recovery / recovery
}

// Returns when only this many points will be left.
fn Slowdown.down_to(self, points: Int, recovery: Span) -> Int {
  @paused_until + (recovery * (@points - points)).ceil_div(points_per_recovery)
}

// Returns when the limit will be neither paused nor slowed.
pub fn Slowdown.over_at(self, recovery: Span) -> Int {
  claim @paused_until <= result <= @paused_until + 3 * recovery

  @down_to(0, recovery)
}

// Returns the pace when the pause ends.
pub fn Slowdown.first_pace(self) -> Int { pace_with(@points) }

// The pace is above 100 while it loosens, and is 100 only if the limit isn't slowed.
pub fn Slowdown.pace_at(self, time: Int, recovery: Span) -> Int {
  claim result >= 1
  claim (result == 100) == (@points == 0 or time >= @over_at(recovery))

  // The climb takes one recovery at most. It's gradual, and only begins when the pause ends.
  claim if time >= @paused_until + recovery { result >= 100 }
  claim result >= min(@first_pace(), 100)
  claim (min(result, 100) - min(@first_pace(), 100)) * recovery
    <= 100 * max(time - @paused_until, 0)

  pace_with(@points_at(time, recovery))
}

// Returns when the pace will next double or the slowdown end, or `time` if it's over. No gap lasts
// beyond that, or the pace would have leapt by the time of the next grant.
fn Slowdown.next_step_at(self, time: Int, recovery: Span) -> Int {
  claim time <= result <= max(time, @over_at(recovery))

  points = @points_at(time, recovery)
  if points == 0 { return time }
  @down_to(
    min(points.round_up(points_per_doubling) - points_per_doubling, loosening_points),
    recovery,
  )
}

// Returns what's in force of a slowdown from an earlier run, whose recovery may have been longer.
pub fn Slowdown.carried_over(self, now: Time, recovery: Span) -> Slowdown {
  // The pause and the pace stay, and no gap outlasts this run's recovery.
  claim result == Slowdown { ..self, next_grant_at: result.next_grant_at }
  claim result.open_at() <= max(now, @over_at(recovery))

  Slowdown { ..self, next_grant_at: min(@next_grant_at, @next_step_at(now, recovery)) }
}

// Returns the slowdown after a refusal. The pace stays where it is until the pause is over.
pub fn Slowdown.after_refusal(
  self,
  now: Time,
  pause: Size,
  halves_pace: Bool,
  recovery: Span,
) -> Slowdown {
  claim result.paused_until >= now + pause and result.paused_until >= @paused_until

  // It doesn't bring the end of the slowdown any closer.
  claim result.over_at(recovery) >= @over_at(recovery)

  // Whatever was reported before, the pause doesn't end at more than half of the pace.
  claim if halves_pace { result.pace_at(result.paused_until, recovery) <= 50 }

  paused_until = max(@paused_until, now + max(pause, min_pause))
  if not halves_pace {
    return Slowdown { ..self, paused_until, points: @points_at(now, recovery) }
  }

  // An incident halves the pace only once, but its earlier reports may have only paused this limit.
  pace = min(@pace_at(now, recovery), full_pace)
  is_new_incident = now >= @paused_until
  halved = if is_new_incident { pace.ceil_div(2) } else { min(pace, half_pace) }
  Slowdown { ..self, paused_until, points: points_for(halved) }
}

// Returns the earliest time for the grant that follows one at `time`. `even_gap` is how far apart
// they would be at the limit's full pace.
pub fn Slowdown.next_after(self, time: Int, even_gap: Span, recovery: Span) -> Int {
  claim result <= max(time, @over_at(recovery))

  // The gap is as much longer as the pace is slower, unless the pace takes a step first.
  claim result == @next_step_at(time, recovery)
    or result - time == even_gap * 100 / @pace_at(time, recovery)

  if time >= @over_at(recovery) { return time }
  min(time + even_gap * full_pace / @pace_at(time, recovery), @next_step_at(time, recovery))
}
