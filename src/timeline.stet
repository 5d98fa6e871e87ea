// The daemon's clock, which never goes back and carries on from one run to the next.
//
// It follows the time since boot, which ignores changes to the date and goes on while the machine
// sleeps. The date is only used to bridge a reboot.
import io
import unix { Process }
import ./window { Time, max_span }

// The system's clocks at one instant. `boot` is the kernel's id for this boot, if it has one.
pub data Reading { boot: Text?, since_boot: Size, date: Moment }

// A time on the daemon's clock, and what the system's clocks said then.
pub data Stamp { time: Time, reading: Reading }

// After this long, every use has expired, and every pause and recovery is over.
const longest_memory = 4 * max_span

// Returns the time on the daemon's clock, given the last stamp that an earlier run saved.
fn time_at(reading: Reading, last: Stamp) -> Time {
  claim result >= last.time

  before = last.reading
  is_same_boot = reading.boot is not none and reading.boot == before.boot
  elapsed = if is_same_boot {
    reading.since_boot - before.since_boot
  } else {
    (reading.date - before.date).micros()
  }

  // If the date has gone back, there's no telling how long it has been, so none of it counts.
  last.time + elapsed.clamp(0, longest_memory)
}

// Returns the date at another time on the daemon's clock, if it isn't set in between.
pub fn Stamp.date_at(self, time: Time) -> Moment { @reading.date + (time - @time) * 1us }

// The clocks aren't read at quite the same instant, so a smaller change of date isn't noticed.
const date_tolerance = 100ms

// Returns whether the date has been set since an earlier stamp of this run.
pub fn Stamp.has_date_moved(self, earlier: Stamp) -> Bool {
  shift = @reading.date - earlier.date_at(@time)
  not (-date_tolerance <= shift <= date_tolerance)
}

pub type Timeline { start: Stamp }

pub fn Timeline.resume(last: Stamp?) -> Timeline {
  reading = Reading { boot: read_boot_id(), since_boot: since_boot(), date: Clock.now() }
  time = if last is some(stamp) { time_at(reading, stamp) } else { 0 }
  Timeline { start: Stamp { time, reading } }
}

pub fn Timeline.now(self) -> Time { @stamp().time }

pub fn Timeline.stamp(self) -> Stamp {
  reading = Reading { boot: @start.reading.boot, since_boot: since_boot(), date: Clock.now() }
  Stamp { time: @start.time + reading.since_boot - @start.reading.since_boot, reading }
}

fn since_boot() -> Size { Process.read_clock(:since_boot) / 1000 }

// A sandbox may have no /proc, or hide it.
fn read_boot_id() -> Text? {
  io.read_text("/proc/sys/kernel/random/boot_id") catch io.Error {
    reason: :missing | :denied,
    ..,
  } {
    none
  }
}
