const second = 1_000_000
const recovery = 100 * second

fn Slowdown.refused(self, at: Time, pause: Size = 0) -> Slowdown {
  @after_refusal(at, pause, true, recovery)
}

test "the pace is halved, and climbs back from the end of the pause" {
  slowdown = Slowdown {}.refused(0, pause: 10 * second)
  expect slowdown.open_at() == 10 * second
  expect [0, 10, 20, 59, 60, 999].map(at => slowdown.pace_at(at * second, recovery))
    == [50, 50, 60, 99, 200, 100]
}

test "reports during a pause halve the pace only once, and can't shorten the pause" {
  slowdown = Slowdown {}.refused(0, pause: 10 * second).refused(second).refused(2 * second)
  expect slowdown == Slowdown { paused_until: 10 * second, points: points_for(50) }
}

test "a refusal during the recovery halves the pace that had been reached" {
  expect Slowdown {}.refused(0).refused(11 * second).first_pace() == 30
}

test "the pace never falls to nothing" {
  var slowdown = Slowdown {}
  for at in 0..20 { slowdown = slowdown.refused(at * second) }
  expect slowdown.first_pace() == 1
}

test "after the climb, the pace doubles every tenth of a recovery, twenty times" {
  slowdown = Slowdown {}.refused(0)
  expect [50, 51, 60, 61, 250, 251].map(at => slowdown.pace_at(at * second, recovery))
    == [99, 200, 200, 400, 100 << 20, 100]
  expect slowdown.over_at(recovery) == 251 * second
}

test "a refusal while the pace loosens brings it to half, or only holds it if it just pauses" {
  slowdown = Slowdown {}.refused(0)
  expect slowdown.refused(76 * second).pace_at(77 * second, recovery) == 50

  paused = slowdown.after_refusal(76 * second, 9 * second, false, recovery)
  expect [76, 89, 90].map(at => paused.pace_at(at * second, recovery)) == [800, 800, 1600]
  expect paused.over_at(recovery) == 260 * second
  expect paused.refused(80 * second).pace_at(85 * second, recovery) == 50
}

test "a limit that was only paused isn't slowed afterwards" {
  recovered = each(Slowdown {}, Slowdown {}.refused(0))
  expect recovered.after_refusal(251 * second, 0, false, recovery).over_at(recovery) == 252 * second
}

test "grants are spaced out, but not beyond the next doubling or the end of the recovery" {
  slowdown = Slowdown {}.refused(0)
  expect slowdown.next_after(second, second, recovery) == 3 * second
  expect slowdown.next_after(second, 3600 * second, recovery) == 51 * second
  expect slowdown.next_after(51 * second, second, recovery) == 51 * second + second / 2
  expect slowdown.next_after(51 * second, 3600 * second, recovery) == 61 * second
  expect slowdown.next_after(251 * second, 3600 * second, recovery) == 251 * second
}

test "the log's form of a slowdown has its pace, and reads back the same" {
  for points in 0..=299 {
    slowdown = Slowdown { paused_until: 5, points, next_grant_at: 7 }
    expect Slowdown.from_stand_in(slowdown.stand_in()) == slowdown
  }

  for percent in 1..=100 {
    expect Slowdown.from_stand_in(Saved { percent })?.first_pace() == percent
  }
}
