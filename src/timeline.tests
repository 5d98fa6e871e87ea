fn reading(boot: Text?, since_boot: Size, date: Int) -> Reading {
  Reading { boot, since_boot, date: Moment.epoch() + date * 1us }
}

fn saved_in(boot: Text?) -> Stamp { Stamp { time: 1000, reading: reading(boot, 500, 9000) } }

test "within one boot, a change of date makes no difference" {
  expect time_at(reading("a", 530, each(0, 9030, 99_999)), saved_in("a")) == 1030
}

test "the date bridges a reboot, or a boot that can't be told from another" {
  expect time_at(reading("b", 700, 9050), saved_in("a")) == 1050
  expect time_at(reading(none, 700, 9050), saved_in(none)) == 1050
}

test "if the date went back over a reboot, no time has passed" {
  expect time_at(reading("b", 700, 0), saved_in("a")) == 1000
}

test "a date far in the future leaves the clock in range" {
  expect time_at(reading("b", 700, 1 << 59), saved_in("a")) == 1000 + longest_memory
}
