import test_tabs { open_tab, role, wait }
import ../../src/helpers/scenes { at }
import ../../src/helpers/tabs { age_field, minutes_field }
import ./fake_server { FakeServer, true_now }

// It's just after 09:30, when the device says 09:00.
with test_tabs, Server = FakeServer { ahead_by: 30m + 500ms }

test "a device whose clock is wrong counts down and times its reading by the server's" {
  tab = open_tab("/")
  expect tab.texts(role(:timer)) == ["09:59"]
  tab.type(minutes_field, "25")
  tab.click("Send reading")
  expect Server.sent.map(read_at => read_at.round_down(1s)) == [at("09:30:00")]
}

// What someone may do between reading the display and getting that through.
type Delay =
  | waits
  | gives_its_age
  | corrects_a_digit
  | starts_an_age_and_deletes_it
  | reads_it_again(leaves_a_zero: Bool)
  | visits_another_screen

type Delays = List<Delay> where it.size <= 6

// The person types only what's true as they type it.
test "a reading is sent with the time when the display was read, whatever comes between" (
  delays: Delays,
) {
  set_time_limit(5m)
  tab = open_tab("/")
  var read_at = true_now(), has_age = false
  tab.type(minutes_field, "9")
  for i, delay in delays {
    wait(4s)
    match delay {
      :waits => {}
      :gives_its_age => {
        // The field takes whole minutes, so this waits until one is exactly true.
        age = (true_now() - read_at) / 1m + 1
        wait(read_at + 1m * age - true_now())
        tab.type(age_field, "{age}")
        has_age = true
      }
      // With no age, a new number can only be taken for a new reading.
      :corrects_a_digit => if has_age { tab.type(minutes_field, "{i}") }
      :starts_an_age_and_deletes_it => if not has_age {
        tab.type(age_field, "1")
        tab.type(age_field, "")
      }
      :reads_it_again(leaves_a_zero) => {
        if has_age {
          tab.type(age_field, if leaves_a_zero { "0" } else { "" })
        }

        (read_at, has_age) = (true_now(), false)
        tab.type(minutes_field, "{i}")
      }
      :visits_another_screen => {
        tab.click("Your account")
        tab.back()
      }
    }
  }

  tab.click("Send reading")
  expect Server.sent is [sent] and (sent - read_at).abs() <= 2s
}
