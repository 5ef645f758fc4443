// "Minutes since it was read", when the number is changed after it. Ed read 30 minutes at 09:00:00.
import test_tabs { BrowserTab, css }
import server/scenarios
import ./main { play }
import ./power { live_outage, reading }
import ./restart_list { Mine, untouched_outage, wait_until }

with scenarios, test_tabs

const minutes_field = "Minutes on the display"
const age_field = "Minutes since it was read"
const refusal = "Check how long ago this was read."

fn runs_out_at(tab: BrowserTab, time_of_day: Str) -> Bool {
  tab.has_text(css(".source"), "Runs out at {time_of_day}.")
}

test "an age that was left in the form doesn't date a fresh number" {
  set_time_limit(2m)
  play(() => {
    Mine { ann, ed, .. } = untouched_outage()
    wait_until("09:10:00")
    tab = ed.open_tab("/")
    tab.type(minutes_field, "25")
    tab.type(age_field, "2")
    wait_until("09:13:00")
    _ = ann.send(reading(18))
    wait_until("09:20:00.500")
    tab.type(minutes_field, "4")
    tab.click("Send reading")
    expect live_outage(ed).log.size == 2 and tab.texts(css(".field-error")) == [refusal]
    expect tab.value(minutes_field) == "4" and tab.value(age_field) == "2"

    (age, empty_at) = each(("", "09:24"), ("1", "09:23"), ("2", "09:22"))
    wait_until("09:20:05")
    tab.type(age_field, age)
    tab.click("Send reading")
    expect runs_out_at(tab, empty_at) and not tab.is_visible(refusal)
  })
}

test "a typo that's mended within two minutes keeps its age, however late it's sent" {
  play(() => {
    ed = untouched_outage().ed
    wait_until("09:10:00")
    tab = ed.open_tab("/")
    tab.type(minutes_field, "52")
    tab.type(age_field, "2")
    wait_until("09:11:30")
    tab.type(minutes_field, "25")
    wait_until("09:14:00")
    tab.click("Send reading")
    expect runs_out_at(tab, "09:33")
  })
}
