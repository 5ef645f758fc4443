// What someone is told if their reading arrives after "Power is back". Ed read 30 minutes at
// 09:00:00.
import test_tabs { BrowserTab, css }
import server/scenarios { TestClient, becomes_true, wait }
import ./helpers/requests { cut_power, live_outage, restore_power }
import ./helpers/scenes { Scene, at, outage_scene, wait_until }
import ./helpers/tabs { minutes_field, runs_out_at }
import ./main { play }
import ./people { invited }
import ./power

with scenarios, test_tabs

// The advice that's anywhere on the screen.
fn advice_on(tab: BrowserTab) -> List<Text> {
  offered: List<Text> = ["read the display again", "send this again"]
  offered.filter(advice => tab.has_text(css("body"), advice))
}

// Presses the button on a screen that's out of date, just before the link comes back.
fn send_late(tab: BrowserTab) {
  tab.click("Send reading")
  tab.set_network(:ok)
  expect becomes_true(10s, () => not advice_on(tab).is_empty())
  wait(each(600ms, 20s))
}

test "a reading from before the power came back is met with a request for a fresh one" {
  set_time_limit(2m)
  play(() => {
    Scene { ann, ed, .. } = outage_scene()
    wait_until("09:05:00")
    tab = ed.open_tab("/")
    tab.set_network(:offline)
    tab.type(minutes_field, "14")
    wait_until("09:06:00")
    restore_power(ann)
    send_late(tab)
    expect advice_on(tab) == ["read the display again"]

    wait_until("09:07:00.500")
    tab.type(minutes_field, "12")
    tab.click("Start the countdown")
    expect runs_out_at(tab, "09:19") and advice_on(tab).is_empty()
  })
}

test "a reading from after the power came back can be sent again" {
  set_time_limit(2m)
  play(() => {
    Scene { ann, ed, .. } = outage_scene()
    wait_until("09:05:00")
    tab = ed.open_tab("/")
    tab.set_network(:offline)
    wait_until("09:06:00")
    restore_power(ann)
    wait_until("09:06:30")
    tab.type(minutes_field, "14")
    send_late(tab)
    expect advice_on(tab) == ["send this again"]

    tab.click("Start the countdown")
    expect (live_outage(ed).reading.empty_at() - at("09:20:30")).abs() < 1s
    expect advice_on(tab).is_empty()
  })
}

type Minutes = Int where 0 <= it <= 4

// How long each outage lasts, and how long the power then stays on.
type Outages = List<(Minutes, Minutes)> where 1 <= it.size <= 2

test "someone is only told to send a reading again if it's then accepted" (
  outages: Outages,
  age: Minutes,
  saw_an_outage: Bool,
) {
  play(() => {
    ed = invited("ed", :electrician)
    var ids = List<Text>(), back_at = Clock.now()
    for (off_for, on_for) in outages {
      ids.push(cut_power(ed, 30))
      wait(1m * off_for)
      restore_power(ed)
      back_at = Clock.now()
      wait(1m * on_for + 1s)
    }

    read_at = Clock.now() - 1m * age
    seen = if saw_an_outage { ids.first() } else { none }
    advice = refusal_of(ed, seen, read_at) else {
      expect read_at > back_at and not saw_an_outage
      return
    }

    if advice.contains("send this again") {
      expect refusal_of(ed, none, read_at) is none
    } else {
      expect advice.contains("read the display again") and read_at < back_at
      expect refusal_of(ed, none, Clock.now()) is none
    }
  })
}

fn refusal_of(client: TestClient, outage_id: Text?, read_at: Moment) -> Text? {
  _ = client.send(Server.power.enter_reading(outage_id, 14, read_at, none)) catch refusal {
    return refusal.message
  }

  none
}
