// What a limit does after the service has refused a call: it pauses, and then spaces its grants out
// at a part of its even pace, which climbs back to the whole.
import ./window { Span, Time }

pub type Percent = Int where 1 <= it <= 100

// Calls that were already on their way are refused together. A pause of at least this long lets
// their reports count as one.
pub const min_pause = 1_000_000

pub data Slowdown {
  paused_until: Time = 0,
  percent: Percent = 100,   // the pace when the pause ends
  next_grant_at: Time = 0,  // keeps grants apart until the pace has recovered
}

pub fn Slowdown.open_at(self) -> Time { max(@paused_until, @next_grant_at) }

// `recovery` is how long the pace takes to climb by a hundred points.
pub fn Slowdown.percent_at(self, time: Int, recovery: Span) -> Percent {
  claim result >= @percent
  claim if time >= @paused_until + recovery { result == 100 }

  // The climb is gradual, and only begins when the pause ends.
  claim (result - @percent) * recovery <= 100 * max(time - @paused_until, 0)

  if time <= @paused_until { return @percent }
  elapsed = time - @paused_until
  if elapsed >= recovery { return 100 }
  min(@percent + elapsed * 100 / recovery, 100)
}

// Returns the slowdown after a refusal. The pace stays where it is until the pause is over.
pub fn Slowdown.after_refusal(
  self,
  now: Time,
  pause: Size,
  halves_pace: Bool,
  recovery: Span,
) -> Slowdown {
  claim result.paused_until >= now + pause and result.paused_until >= @paused_until

  // Whatever was reported before, the pause doesn't end at more than half of the pace.
  claim if halves_pace { result.percent_at(result.paused_until, recovery) <= 50 }

  percent = @percent_at(now, recovery)
  is_new_incident = now >= @paused_until

  // An incident halves the pace only once, but its earlier reports may have only paused this limit.
  halved = if is_new_incident { percent.ceil_div(2) } else { min(percent, 50) }
  Slowdown {
    paused_until: max(@paused_until, now + max(pause, min_pause)),
    percent: if halves_pace { halved } else { percent },
    next_grant_at: @next_grant_at,
  }
}

// Returns the earliest time for the grant that follows one at `time`. `even_gap` is how far apart
// they would be at the limit's full pace.
pub fn Slowdown.next_after(self, time: Int, even_gap: Span, recovery: Span) -> Int {
  // Until the pace has recovered, the gap is as much longer as the pace is slower.
  claim @percent_at(result, recovery) == 100
    or result - time >= even_gap * 100 / @percent_at(time, recovery)

  percent = @percent_at(time, recovery)
  if percent == 100 { return time }
  recovered_at = @paused_until + (recovery * (100 - @percent)).ceil_div(100)
  min(time + even_gap * 100 / percent, recovered_at)
}
