// What a test does on the board, and reads from it.
import test_tabs { BrowserTab, css, role, wait }

pub const minutes_field = "Minutes on the display"
pub const age_field = "Minutes since it was read"

// The page drops a second press that comes hard on the heels of the first.
pub fn press(tab: BrowserTab, labels: [Str]) {
  for label in labels {
    wait(1s)
    tab.click(label)
  }
}

pub fn send_reading(tab: BrowserTab, minutes: Str) {
  tab.type(minutes_field, minutes)
  tab.click("Send reading")
}

pub fn runs_out_at(tab: BrowserTab, time_of_day: Str) -> Bool {
  tab.has_text(css(".source"), "Runs out at {time_of_day}.")
}

// The page ticks once a second, and each step of a scene takes a moment.
pub fn shows_left(tab: BrowserTab, expected: Duration) -> Bool {
  shown = tab.texts(role(:timer))
  (minutes, seconds) = shown[0].cut(':')
  left = 1m * (minutes.to_int() else never) + 1s * (seconds?.to_int() else never)
  (left - expected).abs() <= 3s
}

pub fn deadlines_on(tab: BrowserTab) -> List<Text> { tab.texts(css(".job-time strong")) }
pub fn statuses_on(tab: BrowserTab) -> List<Text> { tab.texts(css(".job-status")) }
pub fn log_on(tab: BrowserTab) -> List<Text> { tab.texts(css(".log p")) }
