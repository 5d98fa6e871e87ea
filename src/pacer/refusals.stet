// Slows limits down after the service has refused a call, and lifts those slowdowns.
part of pacer

// Nothing differs from `before`, apart from the slowdowns of the named limits.
spec fn Pacer.changes_only_slowdowns(self, before: Pacer, names: [Text]) -> Bool {
  @now == before.now
    and @queue.lines == before.queue.lines
    and @limits.size == before.limits.size
    and every position, limit in before.limits {
      identical(@limits[position].window, limit.window)
        and (names.has(limit.name) or @limits[position].slowdown == limit.slowdown)
    }
}

// Pauses the named limits after a refusal, and returns their positions. Only those with the
// shortest window have their pace halved, since half of a day's average pace is nearly a stop.
pub fn Pacer.slow_down(edit self, names: [Text], pause: Size) -> List<Size> {
  claim fails == names.any(name => not (old @limits).any(limit => limit.name == name))
  claim if fails { identical(self, old self) } else { are_named(@limits, result, names) }
  claim @changes_only_slowdowns(old self, names)
  claim if succeeds {
    every limit in @limits {
      if names.has(limit.name) { limit.slowdown.paused_until >= @now + pause }
    }
  }

  // The one with the shortest window is left at half its pace, or less.
  claim if succeeds {
    every position, before in old @limits {
      is_shortest = every other in old @limits {
        if names.has(other.name) { before.window.span <= other.window.span }
      }

      if names.has(before.name) and is_shortest { @limits[position].slowdown.first_pace() <= 50 }
    }
  }

  positions = @positions_of(names)
  shortest = positions.map(position => @limits[position].window.span).min()
  for edit limit in @limits {
    if names.has(limit.name) { limit.slow_down(pause, limit.window.span == shortest) }
  }

  positions
}

// Lifts any slowdown from the named limits, and returns their positions.
pub fn Pacer.resume(edit self, names: [Text]) -> List<Size> {
  claim fails == names.any(name => not (old @limits).any(limit => limit.name == name))
  claim if fails { identical(self, old self) } else { are_named(@limits, result, names) }
  claim @changes_only_slowdowns(old self, names)
  claim if succeeds {
    every limit in @limits {
      if names.has(limit.name) { limit.slowdown == Slowdown {} }
    }
  }

  positions = @positions_of(names)
  for position in positions { @limits[position].slowdown = Slowdown {} }
  positions
}
