// Readings of the battery's display, and which of them the countdown follows.
import json { Json }

pub const micros_per_minute = 60_000_000

// Marks the refusal of a reading that came after "Power is back", for the page to find.
pub const power_back_code = "power_is_back"

// From 1970 to past the year 10,000. Far beyond those, sums of times are clamped.
pub spec fn is_realistic(at: Moment) -> Bool { 0 <= at.micros() <= 1 << 58 }

pub type BatteryMinutes = Int
  where 0 <= it <= 1_440, "Enter the minutes on the display, from 0 to 1,440."

// `read_at` is when someone looked at the display, which may be long before they could enter it.
pub data Reading { minutes: BatteryMinutes, read_at: Moment }

pub Reading is Json

pub fn Reading.empty_at(self) -> Moment { @read_at + 1m * @minutes }

// A page's clock may be a tick behind a reading that has only just come, hence the upper limit.
pub fn Reading.time_left(self, now: Moment) -> Duration {
  claim if is_realistic(@read_at) {
    spec elapsed = max(now.micros() - @read_at.micros(), 0)
    result.micros() == max(@minutes * micros_per_minute - elapsed, 0)
  }

  (@empty_at() - now).clamp(0s, 1m * @minutes)
}

// Of two readings from the same instant, the lower is the safer.
pub fn Reading.replaces(self, current: Reading) -> Bool {
  @read_at > current.read_at or (@read_at == current.read_at and @minutes < current.minutes)
}

// After a longer gap between readings, the power may have come back and failed again without anyone
// saying so. This has nothing to do with how long a server stays "Still off".
const longest_unquestioned_gap = 30m

pub fn Reading.is_long_after(self, last: Reading) -> Bool {
  @read_at > last.read_at + longest_unquestioned_gap
}

// Whichever of two readings arrives first, the countdown ends up the same.
pub proof fn order_of_entry_is_irrelevant(first: Reading, second: Reading) {
  claim first == second or first.replaces(second) != second.replaces(first)
}
