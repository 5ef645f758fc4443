// What a reading is dated when the device sleeps, or its clock is changed. A scene can't change the
// device's clock without the server's, so this uses a fake server.
import json
import test_server { TestRequest, TestResponse }
import test_tabs { open_tab, role, wait }
import time
import ./app { SentReading, board_reply, electrician, json_reply, minutes_field }

with test_tabs, Server = TrueServer {}, DeviceDate = WrongDate {}

shared type WrongDate { ahead_by: Duration = 0s }

WrongDate is DeviceDate {
  fn now(self) -> Moment { Clock.now() + @ahead_by }
}

// The battery was read as 40 minutes at 09:00. `slept` is the time that has passed while the
// device's timers stood still.
shared type TrueServer { slept: Duration = 0s, sent: List<Moment> = [] }

TrueServer is Server {
  fn handle(edit self, request: TestRequest) -> TestResponse? {
    match request.path {
      "/_calls/board/time" => json_reply(json.encode(Clock.now() + @slept))
      "/_calls/board/current" => json_reply(board_reply.replace("09:20", "09:00"))
      "/_calls/account/me" => json_reply(electrician)
      "/_calls/session" => json_reply(`{"account": "ed"}`)
      "/_calls/power/enter_reading" => {
        sent = json.decode<SentReading>(request.bytes().utf8_lossy()) catch _ { return none }
        @sent.push(sent.read_at)
        json_reply(`"followed"`)
      }
      else => none
    }
  }
}

fn at(time_of_day: Str) -> Moment {
  time.parse("2027-03-01T{time_of_day}Z") else panic("not a time")
}

fn true_now() -> Moment { Clock.now() + Server.slept }

// A long wait overshoots, since each of the page's calls to a fake takes a moment.
fn wait_until(time_of_day: Str) {
  while true_now() < at(time_of_day) { wait(min(at(time_of_day) - true_now(), 10s)) }
}

fn sleep_for(length: Duration) {
  Server.slept += length
  DeviceDate.ahead_by += length
}

fn was_sent_once_as(read_at: Moment) -> Bool {
  Server.sent is [sent] and (sent - read_at).abs() <= 1s
}

test "a reading keeps its time if a slow clock is put right just before or after it's typed" {
  DeviceDate.ahead_by = -10m
  tab = open_tab("/")
  is_put_right_first = each(false, true)
  wait_until("09:04:55")
  tab.set_network(each(:ok, :offline))
  if is_put_right_first { DeviceDate.ahead_by = 0s }
  wait_until("09:05:00.500")
  tab.type(minutes_field, "12")
  wait_until("09:05:10")
  DeviceDate.ahead_by = 0s
  wait_until("09:05:30")
  tab.set_network(:ok)
  wait_until("09:06:10")
  tab.click("Send reading")
  expect was_sent_once_as(at("09:05:00.500"))
}

test "time that the device spends asleep still counts" {
  tab = open_tab("/")
  wait_until("09:05:00")
  tab.type(minutes_field, "12")
  wait(10s)
  sleep_for(9m + 50s)
  tab.click("Send reading")
  expect was_sent_once_as(at("09:05:00"))
}

test "the countdown is put right as soon as the device's clock jumps" {
  DeviceDate.ahead_by = -10m
  tab = open_tab("/")
  wait_until("09:05:10.500")
  DeviceDate.ahead_by = 0s
  wait(2s)
  expect tab.texts(role(:timer)) == ["34:47"]
}
