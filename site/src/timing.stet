// The arithmetic behind `clock.time_of`. The device's date is no guide here, since a jump forward
// may be a sleep or a change of its clock, so this counts from the server's answers by `Look`s.
import ./device_clock { Look }

// The server read its clock at some time between `sent` and `received`, with no jump between them.
pub data Check { sent: Look, received: Look, server_time: Moment }

// A moment to be timed later. `guess` is what `clock.now` took the time to be then, which only
// settles where it falls between the limits that the checks give.
pub data Stamp { look: Look, guess: Moment }

// This allows for the two clocks running at slightly different speeds.
const drift = 5s

// None if the checks on each side of the stamp don't pin it down, or contradict each other.
pub fn time_of(stamp: Stamp, checks: [Check]) -> Moment? {
  look = stamp.look
  before = checks.last_where(check => check.received <= look)
  after = checks.first_where(check => check.sent >= look)

  // A sleep only adds time, so a check on the far side of a jump still gives one of the two limits.
  var earliest: Moment? = none, latest: Moment? = none, tolerance = drift
  for nearest in [before, after] {
    Check { sent, received, server_time } = nearest else continue
    tolerance += received.ticks - sent.ticks
    if sent.jumps <= look.jumps {
      limit = server_time + (look.ticks - received.ticks)
      earliest = max(limit, earliest else limit)
    }

    if sent.jumps >= look.jumps {
      limit = server_time + (look.ticks - sent.ticks)
      latest = min(limit, latest else limit)
    }
  }

  (from, to) = (try earliest, try latest)
  if (to - from).abs() > tolerance { return none }

  // A slow link can't spoil a guess that's right. Otherwise, early is the safe side for a battery.
  if from <= stamp.guess <= to { stamp.guess } else { from }
}

test "on a slow link a right guess is kept, and one that a jump has spoiled errs early" {
  (start, ticks) = (Moment.epoch(), Clock.monotonic())
  (sent, received) = (Look { jumps: 1, ticks: ticks + 1m }, Look { jumps: 1, ticks: ticks + 80s })
  slow = Check { sent, received, server_time: start + 75s }
  look = Look { jumps: 1, ticks }
  expect time_of(Stamp { look, guess: start }, [slow]) == start
  expect time_of(Stamp { look, guess: start + each(-10m, 10m) }, [slow]) == start - 5s
  expect time_of(Stamp { look: Look { jumps: 0, ticks }, guess: start }, [slow]) is none
}
