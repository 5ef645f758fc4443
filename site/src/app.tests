// In a scene the page's clock always agrees with the server's, so this uses a fake server.
import json { Json }
import test_server { TestRequest, TestResponse, text_response }
import test_tabs { open_tab, role, wait }
import time
import ../../src/helpers/tabs { age_field, minutes_field }

// It starts at 09:30, when the device says 09:00. The battery was read as 40 minutes at 09:20.
type LaterServer { started: MonotonicTime, sent_reading: Text = "" }

fn LaterServer.new() -> LaterServer { LaterServer { started: Clock.monotonic() } }

fn true_time(started: MonotonicTime) -> Moment {
  (time.parse("2027-03-01T09:30:00.500Z") else never) + (Clock.monotonic() - started)
}

LaterServer is Server {
  fn handle(edit self, request: TestRequest) -> TestResponse? {
    match request.path {
      "/_calls/board/time" => json_reply(json.encode(true_time(@started)))
      "/_calls/board/current" => json_reply(board_reply)
      "/_calls/account/me" => json_reply(electrician)
      "/_calls/session" => json_reply(`{"account": "ed"}`)
      "/_calls/power/enter_reading" => {
        @sent_reading = request.bytes().utf8_lossy()
        json_reply(`"followed"`)
      }
      else => none
    }
  }
}

pub fn json_reply(body: Str) -> TestResponse {
  TestResponse { ..text_response(200, body), headers: [("content-type", "application/json")] }
}

pub const electrician =
  `{"id": "ed", "name": "Ed", "role": "electrician", "duties": ["report_power"]}`

pub const board_reply =
  `{"plan": {"machines": [], "margin": 0}, "outage": {"id": "1", "reader": "Ed", `
    + `"started_at": "2027-03-01T09:20:00.000Z", "claims": [], "holders": {}, "log": [], `
    + `"still_off": [], "correctable": {}, `
    + `"reading": {"minutes": 40, "read_at": "2027-03-01T09:20:00.000Z"}}}`

test "a device whose clock is wrong counts down and times its reading by the server's"
    with test_tabs, Server = LaterServer() {
  tab = open_tab("/")
  expect tab.texts(role(:timer)) == ["29:59"]
  tab.type("Minutes on the display", "25")
  tab.click("Send reading")
  expect Server.sent_reading.contains("2027-03-01T09:30:00")
}

pub data SentReading { read_at: Moment }

pub SentReading is Json

// What someone may do between reading the display and getting that through.
type Delay =
  | waits
  | gives_its_age
  | corrects_a_digit
  | starts_an_age_and_deletes_it
  | reads_it_again(leaves_a_zero: Bool)
  | visits_another_screen

type Delays = List<Delay> where it.size <= 6

// The person types only what's true as they type it.
test "a reading is sent with the time when the display was read, whatever comes between" (
  delays: Delays,
) with test_tabs, Server = LaterServer() {
  set_time_limit(5m)
  tab = open_tab("/")
  var read_at = true_time(Server.started), has_age = false
  tab.type(minutes_field, "9")
  for i, delay in delays {
    wait(4s)
    match delay {
      :waits => {}
      :gives_its_age => {
        // The field takes whole minutes, so this waits until one is exactly true.
        age = (true_time(Server.started) - read_at) / 1m + 1
        wait(read_at + 1m * age - true_time(Server.started))
        tab.type(age_field, "{age}")
        has_age = true
      }
      // With no age, a new number can only be taken for a new reading.
      :corrects_a_digit => if has_age { tab.type(minutes_field, "{i}") }
      :starts_an_age_and_deletes_it => if not has_age {
        tab.type(age_field, "1")
        tab.type(age_field, "")
      }
      :reads_it_again(leaves_a_zero) => {
        if has_age {
          tab.type(age_field, if leaves_a_zero { "0" } else { "" })
        }

        (read_at, has_age) = (true_time(Server.started), false)
        tab.type(minutes_field, "{i}")
      }
      :visits_another_screen => {
        tab.click("Your account")
        tab.back()
      }
    }
  }

  tab.click("Send reading")
  expect (json.decode<SentReading>(Server.sent_reading).read_at - read_at).abs() <= 2s
}
