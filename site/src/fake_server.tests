// In a scene the page's clock always agrees with the server's. This stands in for the server, so
// that a test can part the two.
import json { Json }
import test_server { TestRequest, TestResponse, text_response }
import test_tabs { wait }
import ../../src/helpers/scenes { at }
import ./device_clock { DeviceDate }

with test_tabs, Server = FakeServer {}, DeviceDate = WrongDate {}

// The battery was read as 40 minutes at 09:00. `ahead_by` is how far the true time is ahead of the
// test's clock, which the device's timers go by. `sent` has the time of each reading that has come.
pub shared type FakeServer { pub ahead_by: Duration = 0s, pub sent: List<Moment> = [] }

pub FakeServer is Server {
  fn handle(edit self, request: TestRequest) -> TestResponse? {
    match request.path {
      "/_calls/board/time" => json_reply(json.encode(Clock.now() + @ahead_by))
      "/_calls/board/current" => json_reply(board_reply)
      "/_calls/account/me" => json_reply(electrician)
      "/_calls/session" => json_reply(`{"account": "ed"}`)
      "/_calls/power/enter_reading" => {
        sent = json.decode<SentReading>(request.bytes().utf8_lossy()) catch _ { return none }
        @sent.push(sent.read_at)
        json_reply(`"followed"`)
      }
      else => none
    }
  }
}

data SentReading { read_at: Moment }

SentReading is Json

fn json_reply(body: Str) -> TestResponse {
  TestResponse { ..text_response(200, body), headers: [("content-type", "application/json")] }
}

const electrician = `{"id": "ed", "name": "Ed", "role": "electrician", "duties": ["report_power"]}`

const board_reply = `{"plan": {"machines": [], "margin": 0}, "outage": {"id": "1", "reader": "Ed", `
  + `"started_at": "2027-03-01T09:00:00.000Z", "claims": [], "holders": {}, "log": [], `
  + `"still_off": [], "correctable": {}, `
  + `"reading": {"minutes": 40, "read_at": "2027-03-01T09:00:00.000Z"}}}`

pub fn true_now() -> Moment { Clock.now() + Server.ahead_by }

pub fn was_sent_once_as(read_at: Moment) -> Bool {
  Server.sent is [sent] and (sent - read_at).abs() <= 1s
}

// ## A device whose date can be changed

pub shared type WrongDate { pub ahead_by: Duration = 0s }

pub WrongDate is DeviceDate {
  fn now(self) -> Moment { Clock.now() + @ahead_by }
}

// Use this in place of `wait`. The fakes' clock only catches up with the page's between steps, so a
// longer step would look to the page like a jump.
pub fn pass(length: Duration) {
  end = true_now() + length
  while true_now() < end { wait(min(end - true_now(), 500ms)) }
}

pub fn pass_until(time_of_day: Str) { pass(at(time_of_day) - true_now()) }

// The time passes while the device's timers stand still.
pub fn sleep_for(length: Duration) {
  Server.ahead_by += length
  DeviceDate.ahead_by += length
}

// The odd seconds keep a change from hiding a sleep exactly, which no page could notice.
pub fn set_clock(by: Int, is_forward: Bool) {
  DeviceDate.ahead_by += (1m * by + 17s) * (if is_forward { 1 } else { -1 })
}
