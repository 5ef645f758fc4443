// The device's two clocks, neither of which can be trusted alone. Its date can be changed, and its
// monotonic clock may stop while it sleeps. Either shows as a jump of one against the other.

// The date that the device shows. It's a port so that a test can change it, and not the server's.
pub port DeviceDate {
  now() -> Moment
}

pub data SystemDate {}

pub SystemDate is DeviceDate {
  fn now(self) -> Moment { Clock.now() }
}

// A look at the monotonic clock. The device hasn't slept between two that have the same `jumps`.
pub data Look { jumps: Int, ticks: MonotonicTime }

pub Look is Ordered

// How many jumps have been noticed.
pub var jumps = 0

var last_look = (DeviceDate.now(), Clock.monotonic())
var set_back_by = 0s

// Also gives the device's date, as it would be if it had never been set back. A jump forward stays
// in that, since it may be a sleep.
pub fn look() -> (Look, Moment) {
  (date, ticks) = (DeviceDate.now(), Clock.monotonic())
  lost = (ticks - @last_look.1) - (date - @last_look.0)
  if lost.abs() > 1s {  // Less is only the two clocks' rounding.
    @set_back_by += max(lost, 0s)
    @jumps += 1
  }

  @last_look = (date, ticks)
  (Look { jumps: @jumps, ticks }, date + @set_back_by)
}
