// The countdown on a device whose clock is wrong.
import test_tabs { open_tab, role }
import ../../src/helpers/scenes { at }
import ../../src/helpers/tabs { send_reading }
import ./fake_server { FakeServer, WrongDate, pass, pass_until }

with test_tabs, Server = FakeServer {}

test "a device whose clock is wrong counts down and times its reading by the server's" {
  Server.ahead_by = 30m + 500ms  // It's just after 09:30, when the device says 09:00.
  tab = open_tab("/")
  expect tab.texts(role(:timer)) == ["09:59"]
  send_reading(tab, "25")
  expect Server.sent.map(read_at => read_at.round_down(1s)) == [at("09:30:00")]
}

test "the countdown is put right as soon as the device's clock jumps"
    with DeviceDate = WrongDate {} {
  set_time_limit(2m)
  DeviceDate.ahead_by = -10m
  tab = open_tab("/")
  pass_until("09:05:10.500")
  DeviceDate.ahead_by = 0s
  pass(2s)
  expect tab.texts(role(:timer)) == ["34:47"]
}
