// The server's time, so that everyone sees the same countdown even if their device's clock is
// wrong.
import ../../src/board
import ./timing { Check, Look, Stamp }

// The date that the device shows. It's a port so that a test can change it, and not the server's.
pub port DeviceDate {
  now() -> Moment
}

pub data SystemDate {}

pub SystemDate is DeviceDate {
  fn now(self) -> Moment { Clock.now() }
}

// How far the server's clock is ahead of `device_time`.
var offset = 0s
var device_now = DeviceDate.now()

pub live now = @device_now + @offset

var last_look = (DeviceDate.now(), Clock.monotonic())
var set_back_by = 0s
var jumps = 0

// The device's time, as it would be if its clock had never been set back. The monotonic clock alone
// won't do, since it may stop while the device sleeps.
fn device_time() -> Moment {
  (date, ticks) = (DeviceDate.now(), Clock.monotonic())
  lost = (ticks - @last_look.1) - (date - @last_look.0)
  if lost.abs() > 1s {  // Less is only the two clocks' rounding.
    @set_back_by += max(lost, 0s)
    @jumps += 1
  }

  @last_look = (date, ticks)
  date + @set_back_by
}

fn look() -> (Look, Moment) {
  on_device = device_time()
  (Look { jumps: @jumps, ticks: @last_look.1 }, on_device)
}

// The last day's, since no older reading is accepted.
var checks: List<Check> = []

// An answer that takes longer says too little about when it was given.
const slowest_check = 30s

fn check_with_server() {
  (sent, sent_at) = look()
  server_time = await Server.board.time()
  (received, received_at) = look()
  @offset = corrected(@offset, server_time, sent_at, received_at)
  if received.jumps == sent.jumps and received.ticks - sent.ticks <= slowest_check {
    @checks.retain(check => received.ticks - check.received.ticks <= 24h)
    @checks.push(Check { sent, received, server_time })
  }
}

pub var page_opened = Stamp {
  look: Look { jumps: 0, ticks: Clock.monotonic() },
  guess: DeviceDate.now(),
}

// Notes this moment, so that `time_of` can give it later.
pub fn stamp() -> Stamp {
  (seen, on_device) = look()
  Stamp { look: seen, guess: on_device + @offset }
}

// The server's time at the stamp, if that's known. Call `confirm` before relying on it.
pub fn time_of(stamp: Stamp) -> Moment? { timing.time_of(stamp, @checks) }

fn is_confirmed(stamp: Stamp) -> Bool { @checks.any(check => check.sent >= stamp.look) }

// The same, with the page's guess standing in until the server has been asked.
pub fn likely_time_of(stamp: Stamp) -> Moment? {
  if is_confirmed(stamp) { time_of(stamp) } else { time_of(stamp) else stamp.guess }
}

// Asks the server for its time, unless that's been done since these stamps were made. If it can't
// be reached and the stamps can't be timed without it, this keeps trying for as long as a save
// does.
pub fn confirm(stamps: [Stamp]) {
  give_up_at = Clock.monotonic() + 30s
  while not stamps.all(made => is_confirmed(made)) {
    await check_with_server() catch failure {
      if stamps.all(made => time_of(made) is not none) { return }
      if Clock.monotonic() >= give_up_at { fail failure }
      await sleep(1s)
    }
  }
}

// The clock runs while this is drawn.
pub view Clockwork() {
  task tick {
    loop {
      @device_now = device_time()
      await sleep(1s)
    }
  }

  task set_by_server {
    restart on @jumps

    loop {
      await check_with_server() catch _ {
        // The offset that we have is the best there is until the server can be reached.
        await sleep(5s)
        continue
      }

      await sleep(1m)
    }
  }
}

// The server read its clock at some time between `sent_at` and `received_at`. This moves the offset
// only as far as that demands, so a slow satellite link can't spoil a clock that's right.
fn corrected(
  current: Duration,
  server_time: Moment,
  sent_at: Moment,
  received_at: Moment,
) -> Duration {
  max(server_time - received_at, min(current, server_time - sent_at))
}

test "a wrong clock is corrected, and a right one is left alone however slow the reply" {
  start = Moment.epoch()
  expect corrected(0s, start + 1s, start, start + 20s) == 0s
  expect corrected(0s, start + 10m, start, start + 2s) == 10m - 2s
  expect corrected(0s, start - 10m, start, start + 2s) == -10m
}
