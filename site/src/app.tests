// In a scene the page's clock always agrees with the server's, so this uses a fake server.
import test_server { TestRequest, TestResponse, text_response }
import test_tabs { open_tab, role }

// Its time is 09:30, when the device's is 09:00. The battery was read as 40 minutes at 09:20.
type LaterServer { sent_reading: Text = "" }

LaterServer is Server {
  fn handle(edit self, request: TestRequest) -> TestResponse? {
    match request.path {
      "/_calls/board/time" => json_reply(`"2027-03-01T09:30:00.500Z"`)
      "/_calls/board/current" => json_reply(board_reply)
      "/_calls/account/me" => json_reply(electrician)
      "/_calls/session" => json_reply(`{"account": "ed"}`)
      "/_calls/power/enter_reading" => {
        @sent_reading = request.bytes().utf8_lossy()
        json_reply("true")
      }
      else => none
    }
  }
}

fn json_reply(body: Str) -> TestResponse {
  TestResponse { ..text_response(200, body), headers: [("content-type", "application/json")] }
}

const electrician = `{"id": "ed", "name": "Ed", "role": "electrician", "duties": ["report_power"]}`

const board_reply = `{"plan": {"machines": [], "margin": 0}, "outage": {"id": "1", "reader": "Ed", `
  + `"started_at": "2027-03-01T09:20:00.000Z", "claims": [], "holders": {}, "log": [], `
  + `"reading": {"minutes": 40, "read_at": "2027-03-01T09:20:00.000Z"}}}`

test "a device whose clock is wrong counts down and times its reading by the server's"
    with test_tabs, Server = LaterServer {} {
  tab = open_tab("/")
  expect tab.texts(role(:timer)) == ["29:59"]
  tab.type("Minutes on the display", "25")
  tab.click("Send reading")
  expect Server.sent_reading.contains("2027-03-01T09:30:00")
}
