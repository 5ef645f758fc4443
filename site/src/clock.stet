// The server's time, so that everyone sees the same countdown even if their device's clock is
// wrong.
import ../../src/board

// The date that the device shows. It's a port so that a test can change it, and not the server's.
pub port DeviceDate {
  now() -> Moment
}

pub data SystemDate {}

pub SystemDate is DeviceDate {
  fn now(self) -> Moment { Clock.now() }
}

// How far the server's clock is ahead of `device_time`.
var offset = 0s
var device_now = DeviceDate.now()

pub live now = @device_now + @offset

pub fn on_server(on_device: Moment) -> Moment { on_device + @offset }

var last_look = (DeviceDate.now(), Clock.monotonic())
var set_back_by = 0s

// The device's time, as it would be if its clock had never been set back. The monotonic clock alone
// won't do, since it may stop while the device sleeps.
pub fn device_time() -> Moment {
  (date, ticks) = (DeviceDate.now(), Clock.monotonic())
  lost = (ticks - @last_look.1) - (date - @last_look.0)
  if lost > 1s { @set_back_by += lost }  // Less is only the two clocks' rounding.
  @last_look = (date, ticks)
  date + @set_back_by
}

// The clock runs while this is drawn.
pub view Clockwork() {
  task tick {
    loop {
      @device_now = device_time()
      await sleep(1s)
    }
  }

  task set_by_server {
    loop {
      sent_at = device_time()
      server_time = await Server.board.time() catch _ {
        // The offset that we have is the best there is until the server can be reached.
        await sleep(5s)
        continue
      }

      @offset = corrected(@offset, server_time, sent_at, device_time())
      await sleep(1m)
    }
  }
}

// The server read its clock at some time between `sent_at` and `received_at`. This moves the offset
// only as far as that demands, so a slow satellite link can't spoil a clock that's right.
fn corrected(
  current: Duration,
  server_time: Moment,
  sent_at: Moment,
  received_at: Moment,
) -> Duration {
  max(server_time - received_at, min(current, server_time - sent_at))
}

test "a wrong clock is corrected, and a right one is left alone however slow the reply" {
  start = Moment.epoch()
  expect corrected(0s, start + 1s, start, start + 20s) == 0s
  expect corrected(0s, start + 10m, start, start + 2s) == 10m - 2s
  expect corrected(0s, start - 10m, start, start + 2s) == -10m
}
