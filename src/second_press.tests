// Pressing twice on one spot of the board. Each scene starts from Ed's reading of 30 minutes.
import test_tabs { BrowserTab, css, role }
import server/scenarios { becomes_true, wait }
import ./main { play }
import ./power { live_outage }
import ./restart_list { Mine, live_list, restore_power, untouched_outage }
import ./shutdown { statuses_on, stop, take_on }

with scenarios, test_tabs

// Presses wherever the pointer is.
fn press_mouse(tab: BrowserTab) {
  tab.pointer_down()
  tab.pointer_up()
}

fn point_at_left_half(tab: BrowserTab, target: Str) {
  tab.hover(target)
  box = tab.bounding_box(target)
  tab.point_at(target, box.width / 4.0, box.height / 2.0)
}

// Presses `target`, and the same spot 0.8 seconds after `has_result`.
fn press_twice(tab: BrowserTab, target: Str, delay: Duration, has_result: fn() -> Bool) {
  point_at_left_half(tab, target)
  tab.set_network(:late_reply(delay))
  press_mouse(tab)
  expect becomes_true(5s, () => has_result())
  wait(800ms)
  press_mouse(tab)
}

test "a second press on Claim reports nothing, in an outage or on the restart list" {
  set_time_limit(2m)
  play(() => {
    Mine { ann, ed, .. } = untouched_outage()
    (tab, delay) = (ann.open_tab("/"), each(1ms, 700ms))
    tab.resize(each(390, 1280), 800)
    press_twice(tab, "Claim Dispatch", delay, () => tab.is_visible("Stopped Dispatch"))
    expect tab.texts(css(".log p"))
      == ["ann claimed Dispatch.", "ed entered 30 min, read at 09:00."]

    wait(3s)
    press_mouse(tab)
    expect statuses_on(tab)[0] == "Stopped"

    restore_power(ed)
    wait(3s)
    press_twice(tab, "Claim Dispatch", delay, () => tab.is_visible("Back up Dispatch"))
    expect live_list(ann).log[0].what == :machine(:claimed, "Dispatch")
    expect tab.is_visible("0 of 1 back up")
  })
}

test "a second press on Stopped doesn't report the server whose row has moved up" {
  set_time_limit(2m)
  play(() => {
    Mine { ann, room, .. } = untouched_outage()
    stop(ann, room.dispatch)
    for id in [room.database, room.files] { take_on(ann, id) }
    tab = ann.open_tab("/")
    tab.resize(each(390, 1280), 1600)
    tab.click(role(:button, name: "Still running"))
    press_twice(tab, "Stopped Database", 1ms, () => not tab.is_visible("Stopped Database"))
    expect live_outage(ann).log[0].what == :machine(:stopped, "Database")
    expect tab.texts(css(".job h3")) == ["Files", "Storage"]
  })
}
