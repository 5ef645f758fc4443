// The form for readings. Tests that part the device's clock from the server's are in
// site/src/reading_form.tests, and "Is this a new power failure?" is in forgotten_outage.tests.
import test_tabs { BrowserTab, css }
import server/scenarios { becomes_true, wait }
import ./helpers/requests { cut_power, live_outage, reading, restore_power }
import ./helpers/scenes { Scene, at, outage_scene, wait_until }
import ./helpers/tabs { age_field, log_on, minutes_field, runs_out_at, send_reading, shows_left }
import ./main { play }
import ./people { invited }

with scenarios, test_tabs

test "someone whose reading is out of date is told so" {
  play(() => {
    _ = cut_power(invited("flo", :electrician), 20)
    tab = invited("ed", :electrician).open_tab("/")
    send_reading(tab, "5000")
    expect tab.is_visible("Enter the minutes on the display, from 0 to 1,440.")
    tab.type(minutes_field, "50")
    tab.type(age_field, "3")
    tab.click("Send reading")
    expect tab.has_text(css(".toast"), "there's a newer reading") and shows_left(tab, 20m)
    expect log_on(tab) == [
      "ed entered 50 min, read at 08:57, but a newer reading still stands.",
      "flo entered 20 min, read at 09:00.",
    ]
  })
}

test "a reading is logged once, whatever the network does" {
  play(() => {
    ed = invited("ed", :electrician)
    tab = ed.open_tab("/")
    tab.type(minutes_field, "30")
    tab.set_network(each(:lost_request(1), :lost_reply(1), :repeat(5s)))
    tab.click("Start the countdown")
    wait(1m)
    expect live_outage(ed).log.size == 1 and shows_left(tab, 29m)
    expect tab.value(minutes_field) == ""
  })
}

// ## When a reading counts from

test "a reading that can't get through for five minutes keeps its time" {
  play(() => {
    tab = invited("ed", :electrician).open_tab("/")
    tab.type(minutes_field, "30")
    tab.set_network(:offline)
    tab.click("Start the countdown")
    wait(5m)
    tab.set_network(:ok)
    tab.click("Start the countdown")
    expect shows_left(tab, 25m)
  })
}

test "a typed reading isn't made to look fresh by going back, or by a reload" {
  play(() => {
    tab = invited("ed", :electrician).open_tab("/")
    tab.type(minutes_field, "30")
    tab.click("Plan")
    wait(5m)
    tab.back()
    expect tab.is_visible("This counts from 09:00.")
    tab.reload()
    expect tab.value(minutes_field) == ""
  })
}

test "the form says when a reading counts from, however its age is spaced" {
  play(() => {
    tab = invited("ed", :electrician).open_tab("/")
    tab.type(minutes_field, "40")
    tab.type(age_field, each("5 ", " 5"))
    expect tab.is_visible("This counts from 08:55.")
    tab.click("Start the countdown")
    expect shows_left(tab, 35m)
  })
}

test "a reading can be up to 720 minutes old" {
  play(() => {
    ed = outage_scene().ed
    wait_until("09:05:00")
    tab = ed.open_tab("/")
    tab.type(minutes_field, "50")
    tab.type(age_field, "721")
    tab.click("Send reading")
    expect tab.texts(css(".field-error")) == ["Enter a whole number of minutes, from 0 to 720."]
    expect live_outage(ed).log.size == 1

    tab.type(age_field, "720")
    tab.click("Send reading")
    expect tab.has_text(css(".toast"), "there's a newer reading") and runs_out_at(tab, "09:30")
    expect live_outage(ed).log.size == 2
  })
}

// ## A number that's changed after its age was typed

test "correcting a digit doesn't let an old reading replace a newer one" {
  play(() => {
    (ed, flo) = (invited("ed", :electrician), invited("flo", :electrician))
    tab = ed.open_tab("/")
    tab.type(minutes_field, "43")
    tab.type(age_field, "2")
    wait(1m)
    _ = cut_power(flo, 20)
    wait(50s)
    tab.type(minutes_field, "34")
    wait(4m + 10s)
    tab.click("Send reading")
    expect live_outage(ed).reader == "flo" and shows_left(tab, 15m)
    expect log_on(tab)[0] == "ed entered 34 min, read at 08:58, but a newer reading still stands."
  })
}

const age_refusal = "Check how long ago this was read."

test "an age that was left in the form doesn't date a fresh number" {
  set_time_limit(2m)
  play(() => {
    Scene { ann, ed, .. } = outage_scene()
    wait_until("09:10:00")
    tab = ed.open_tab("/")
    tab.type(minutes_field, "25")
    tab.type(age_field, "2")
    wait_until("09:13:00")
    _ = ann.send(reading(18))
    wait_until("09:20:00.500")
    send_reading(tab, "4")
    expect live_outage(ed).log.size == 2 and tab.texts(css(".field-error")) == [age_refusal]
    expect tab.value(minutes_field) == "4" and tab.value(age_field) == "2"

    (age, empty_at) = each(("", "09:24"), ("1", "09:23"), ("2", "09:22"))
    wait_until("09:20:05")
    tab.type(age_field, age)
    tab.click("Send reading")
    expect runs_out_at(tab, empty_at) and not tab.is_visible(age_refusal)
  })
}

test "a typo that's mended within two minutes keeps its age, however late it's sent" {
  play(() => {
    ed = outage_scene().ed
    wait_until("09:10:00")
    tab = ed.open_tab("/")
    tab.type(minutes_field, "52")
    tab.type(age_field, "2")
    wait_until("09:11:30")
    tab.type(minutes_field, "25")
    wait_until("09:14:00")
    tab.click("Send reading")
    expect runs_out_at(tab, "09:33")
  })
}

// ## A number that looks too high

test "a reading that looks like a slip of the thumb has to be confirmed" {
  play(() => {
    ed = invited("ed", :electrician)
    _ = cut_power(ed, 45)
    tab = ed.open_tab("/")
    send_reading(tab, "440")
    expect tab.is_visible("Does the display really say 440 minutes?")
    (answer, left) = each(("Cancel", 45m), ("Yes, send it", 440m))
    tab.click(answer)
    expect shows_left(tab, left)

    wait(1s)
    send_reading(tab, "60")
    expect shows_left(tab, 60m)
  })
}

test "a reading is only questioned if it's over ten minutes more than twice what's expected" {
  play(() => {
    ed = outage_scene().ed
    wait_until("09:04:45")
    (tab, minutes) = (ed.open_tab("/"), each("61", "60"))
    send_reading(tab, minutes)
    if minutes == "61" {
      expect tab.is_visible("Does the display really say 61 minutes?")
      expect tab.is_visible("Going by the last reading, it would say about 25 min.")
    } else {
      expect tab.count(css("dialog")) == 0 and runs_out_at(tab, "10:04")
    }
  })
}

// ## A reading that arrives after "Power is back"

// The advice that's anywhere on the screen.
fn advice_on(tab: BrowserTab) -> List<Text> {
  offered: List<Text> = ["read the display again", "send this again"]
  offered.filter(advice => tab.has_text(css("body"), advice))
}

// Presses the button on a screen that's out of date, just before the link comes back.
fn send_late(tab: BrowserTab) {
  tab.click("Send reading")
  tab.set_network(:ok)
  expect becomes_true(10s, () => not advice_on(tab).is_empty())
  wait(each(600ms, 20s))
}

test "a reading from before the power came back is met with a request for a fresh one" {
  set_time_limit(2m)
  play(() => {
    Scene { ann, ed, .. } = outage_scene()
    wait_until("09:05:00")
    tab = ed.open_tab("/")
    tab.set_network(:offline)
    tab.type(minutes_field, "14")
    wait_until("09:06:00")
    restore_power(ann)
    send_late(tab)
    expect advice_on(tab) == ["read the display again"]

    wait_until("09:07:00.500")
    tab.type(minutes_field, "12")
    tab.click("Start the countdown")
    expect runs_out_at(tab, "09:19") and advice_on(tab).is_empty()
  })
}

test "a reading from after the power came back can be sent again" {
  set_time_limit(2m)
  play(() => {
    Scene { ann, ed, .. } = outage_scene()
    wait_until("09:05:00")
    tab = ed.open_tab("/")
    tab.set_network(:offline)
    wait_until("09:06:00")
    restore_power(ann)
    wait_until("09:06:30")
    tab.type(minutes_field, "14")
    send_late(tab)
    expect advice_on(tab) == ["send this again"]

    tab.click("Start the countdown")
    expect (live_outage(ed).reading.empty_at() - at("09:20:30")).abs() < 1s
    expect advice_on(tab).is_empty()
  })
}
