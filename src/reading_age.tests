// age_field, when the number is changed after it. Ed read 30 minutes at 09:00:00.
import test_tabs { css }
import server/scenarios
import ./helpers/requests { live_outage, reading }
import ./helpers/scenes { Scene, outage_scene, wait_until }
import ./helpers/tabs { age_field, minutes_field, runs_out_at, send_reading }
import ./main { play }

with scenarios, test_tabs

const refusal = "Check how long ago this was read."

test "an age that was left in the form doesn't date a fresh number" {
  set_time_limit(2m)
  play(() => {
    Scene { ann, ed, .. } = outage_scene()
    wait_until("09:10:00")
    tab = ed.open_tab("/")
    tab.type(minutes_field, "25")
    tab.type(age_field, "2")
    wait_until("09:13:00")
    _ = ann.send(reading(18))
    wait_until("09:20:00.500")
    send_reading(tab, "4")
    expect live_outage(ed).log.size == 2 and tab.texts(css(".field-error")) == [refusal]
    expect tab.value(minutes_field) == "4" and tab.value(age_field) == "2"

    (age, empty_at) = each(("", "09:24"), ("1", "09:23"), ("2", "09:22"))
    wait_until("09:20:05")
    tab.type(age_field, age)
    tab.click("Send reading")
    expect runs_out_at(tab, empty_at) and not tab.is_visible(refusal)
  })
}

test "a typo that's mended within two minutes keeps its age, however late it's sent" {
  play(() => {
    ed = outage_scene().ed
    wait_until("09:10:00")
    tab = ed.open_tab("/")
    tab.type(minutes_field, "52")
    tab.type(age_field, "2")
    wait_until("09:11:30")
    tab.type(minutes_field, "25")
    wait_until("09:14:00")
    tab.click("Send reading")
    expect runs_out_at(tab, "09:33")
  })
}

test "a reading is only questioned if it's over ten minutes more than twice what's expected" {
  play(() => {
    ed = outage_scene().ed
    wait_until("09:04:45")
    (tab, minutes) = (ed.open_tab("/"), each("61", "60"))
    send_reading(tab, minutes)
    if minutes == "61" {
      expect tab.is_visible("Does the display really say 61 minutes?")
      expect tab.is_visible("Going by the last reading, it would say about 25 min.")
    } else {
      expect tab.count(css("dialog")) == 0 and runs_out_at(tab, "10:04")
    }
  })
}

test "a reading can be up to 720 minutes old" {
  play(() => {
    ed = outage_scene().ed
    wait_until("09:05:00")
    tab = ed.open_tab("/")
    tab.type(minutes_field, "50")
    tab.type(age_field, "721")
    tab.click("Send reading")
    expect tab.texts(css(".field-error")) == ["Enter a whole number of minutes, from 0 to 720."]
    expect live_outage(ed).log.size == 1

    tab.type(age_field, "720")
    tab.click("Send reading")
    expect tab.has_text(css(".toast"), "there's a newer reading") and runs_out_at(tab, "09:30")
    expect live_outage(ed).log.size == 2
  })
}
