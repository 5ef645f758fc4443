// The server's time, so that everyone sees the same countdown even if their device's clock is
// wrong. Each of the server's answers is kept in two shapes, since there are two needs:
//
// - The countdown needs a time at once, even with the link down, and can be put right later. So
//   `now` is the device's date plus `offset`, and takes a jump forward for a sleep until the server
//   says otherwise.
// - A reading needs the time when it was typed, and is saved for good. An offset only fits the
//   present, so that's worked out afterward from the `checks` on each side of it, or not at all.
import ../../src/board
import ./device_clock { DeviceDate, look }
import ./timing { Check, Stamp }

// ## The time now

// How far the server's clock is ahead of the date that `look` gives.
var offset = 0s
var device_now = DeviceDate.now()

pub live now = @device_now + @offset

// ## The time when something happened
// Take a `stamp` as it happens. When the time is needed, `confirm` the stamp, and then ask for its
// `time_of`. Until then, `likely_time_of` is good enough to show.

pub fn stamp() -> Stamp {
  (seen, on_device) = look()
  Stamp { look: seen, guess: on_device + @offset }
}

// Asks the server for its time, unless that's been done since these stamps were made. If it can't
// be reached and the stamps can't be timed without it, this keeps trying for as long as a save
// does.
pub fn confirm(stamps: [Stamp]) {
  give_up_at = Clock.monotonic() + 30s
  while not stamps.all(made => is_confirmed(made)) {
    await check_with_server() catch failure {
      if stamps.all(made => time_of(made) is not none) { return }
      if Clock.monotonic() >= give_up_at { fail failure }
      await sleep(1s)
    }
  }
}

fn is_confirmed(stamp: Stamp) -> Bool { @checks.any(check => check.sent >= stamp.look) }

// The server's time at the stamp, if that's known.
pub fn time_of(stamp: Stamp) -> Moment? { timing.time_of(stamp, @checks) }

// The same, with the stamp's guess standing in until the server has been asked.
pub fn likely_time_of(stamp: Stamp) -> Moment? {
  if is_confirmed(stamp) { time_of(stamp) } else { time_of(stamp) else stamp.guess }
}

// ## Asking the server

// The last day's, since no older reading is accepted.
var checks: List<Check> = []

// An answer that takes longer says too little about when it was given.
const slowest_check = 30s

fn check_with_server() {
  (sent, sent_at) = look()
  server_time = await Server.board.time()
  (received, received_at) = look()
  @offset = corrected(@offset, server_time, sent_at, received_at)
  if received.jumps == sent.jumps and received.ticks - sent.ticks <= slowest_check {
    @checks.retain(check => received.ticks - check.received.ticks <= 24h)
    @checks.push(Check { sent, received, server_time })
  }
}

// The clock runs while this is drawn.
pub view Clockwork() {
  task tick {
    loop {
      @device_now = look().1
      await sleep(1s)
    }
  }

  task set_by_server {
    restart on device_clock.jumps

    loop {
      await check_with_server() catch _ {
        // The offset that we have is the best there is until the server can be reached.
        await sleep(5s)
        continue
      }

      await sleep(1m)
    }
  }
}

// The server read its clock at some time between `sent_at` and `received_at`. This moves the offset
// only as far as that demands, so a slow satellite link can't spoil a clock that's right.
fn corrected(
  current: Duration,
  server_time: Moment,
  sent_at: Moment,
  received_at: Moment,
) -> Duration {
  max(server_time - received_at, min(current, server_time - sent_at))
}

test "a wrong clock is corrected, and a right one is left alone however slow the reply" {
  start = Moment.epoch()
  expect corrected(0s, start + 1s, start, start + 20s) == 0s
  expect corrected(0s, start + 10m, start, start + 2s) == 10m - 2s
  expect corrected(0s, start - 10m, start, start + 2s) == -10m
}
