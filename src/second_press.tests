// Pressing twice on one spot of the board. Each scene starts from Ed's reading of 30 minutes.
import test_tabs { BrowserTab, css, role }
import server/scenarios { becomes_true, wait }
import ./board
import ./helpers/requests { cut_power, live_list, live_outage, restore_power, stop, take_on }
import ./helpers/scenes { Scene, outage_scene }
import ./helpers/tabs { log_on, minutes_field, press, statuses_on }
import ./main { play }

with scenarios, test_tabs

// Presses wherever the pointer is.
fn press_mouse(tab: BrowserTab) {
  tab.pointer_down()
  tab.pointer_up()
}

fn point_at_left_half(tab: BrowserTab, target: Str) {
  tab.hover(target)
  box = tab.bounding_box(target)
  tab.point_at(target, box.width / 4.0, box.height / 2.0)
}

// Presses `target`, and the same spot 0.8 seconds after `has_result`.
fn press_twice(tab: BrowserTab, target: Str, delay: Duration, has_result: fn() -> Bool) {
  point_at_left_half(tab, target)
  tab.set_network(:late_reply(delay))
  press_mouse(tab)
  expect becomes_true(5s, () => has_result())
  wait(800ms)
  press_mouse(tab)
}

test "a second press on Claim reports nothing, in an outage or on the restart list" {
  set_time_limit(2m)
  play(() => {
    Scene { ann, ed, .. } = outage_scene()
    (tab, delay) = (ann.open_tab("/"), each(1ms, 700ms))
    tab.resize(each(390, 1280), 800)
    press_twice(tab, "Claim Dispatch", delay, () => tab.is_visible("Stopped Dispatch"))
    expect log_on(tab) == ["ann claimed Dispatch.", "ed entered 30 min, read at 09:00."]

    wait(3s)
    press_mouse(tab)
    expect statuses_on(tab)[0] == "Stopped"

    restore_power(ed)
    wait(3s)
    press_twice(tab, "Claim Dispatch", delay, () => tab.is_visible("Back up Dispatch"))
    expect live_list(ann).log[0].what == :machine(:claimed, "Dispatch")
    expect tab.is_visible("0 of 1 back up")
  })
}

test "a second press on Stopped doesn't report the server whose row has moved up" {
  set_time_limit(2m)
  play(() => {
    Scene { ann, room, .. } = outage_scene()
    stop(ann, room.dispatch)
    for id in [room.database, room.files] { take_on(ann, id) }
    tab = ann.open_tab("/")
    tab.resize(each(390, 1280), 1600)
    tab.click(role(:button, name: "Still running"))
    press_twice(tab, "Stopped Database", 1ms, () => not tab.is_visible("Stopped Database"))
    expect live_outage(ann).log[0].what == :machine(:stopped, "Database")
    expect tab.texts(css(".job h3")) == ["Files", "Storage"]
  })
}

// Each way to change the board, with the row below ready to be reported on.
table FirstPress       | is_restart: Bool | filter: Str     | opener: Str       | target: Str {
  claiming             | false            | "All"           | ""                | "Claim Dispatch"
  claiming_from_a_list | false            | "Unclaimed"     | ""                | "Claim Dispatch"
  starting             | false            | "All"           | ""                | "Starting to stop Files"
  stopping             | false            | "Still running" | ""                | "Stopped Files"
  opening_a_menu       | false            | "All"           | ""                | "More for Files"
  releasing            | false            | "Mine"          | "More for Files"  | "Release my claim"
  going_ahead          | false            | "Still running" | "Stopped Storage" | "Go ahead"
  ending_the_outage    | false            | "All"           | "Power is back"   | "End the outage"
  claiming_to_restart  | true             | ""              | ""                | "Claim Storage"
  saying_it_runs       | false            | "All"           | ""                | "It's running: Dispatch"
}

type Input = mouse | finger | keyboard

// Returns the point that was pressed, from the top left corner of the window.
fn press_first(tab: BrowserTab, target: Str, input: Input) -> (F64, F64) {
  point_at_left_half(tab, target)
  box = tab.bounding_box(target)
  (x, y) = (box.width / 4.0, box.height / 2.0)
  match input {
    :mouse => press_mouse(tab)
    :finger => {
      tab.finger_down(target, x, y)
      tab.finger_up()
    }
    :keyboard => tab.press_in(target, "enter")
  }

  (box.x + x, box.y + y)
}

fn press_again(tab: BrowserTab, spot: (F64, F64), input: Input) {
  match input {
    :mouse => press_mouse(tab)
    :finger => {
      // A finger never lands on quite the same point.
      page = tab.bounding_box(css("html"))
      tab.finger_down(css("html"), spot.0 - page.x + 5.0, spot.1 - page.y - 5.0)
      tab.finger_up()
    }
    :keyboard => tab.press(each("enter", "space"))
  }
}

test "pressing twice on one spot never changes more than the first press did" (
  first: FirstPress,
  input: Input,
  is_phone: Bool,
) {
  set_time_limit(2m)
  play(() => {
    Scene { ann, ed, room, .. } = outage_scene()
    if first is :saying_it_runs {
      stop(ann, room.dispatch)
      restore_power(ed)
      _ = cut_power(ed, 30)
    }

    for id in [room.files, room.storage] { take_on(ann, id) }
    if first.is_restart {
      _ = cut_power(ed, 0)
      restore_power(ed)
    }

    tab = ann.open_tab("/")
    tab.resize(if is_phone { 390 } else { 1280 }, 1600)
    for label in [first.filter, first.opener] {
      if label.is_empty() { continue }
      tab.click(role(:button, name: label))
      wait(3s)
    }

    // The two seconds run from when the result is shown, and not from the press.
    (log, is_sent) = (log_on(tab), first is not :opening_a_menu)
    if is_sent { tab.set_network(:late_reply(1.5s)) }
    spot = press_first(tab, first.target, input)
    after = ann.send(Server.board.current())
    if is_sent { expect becomes_true(2s, () => log_on(tab) != log) }

    wait(1.8s)
    press_again(tab, spot, input)
    wait(5s)
    expect ann.send(Server.board.current()) == after
  })
}

test "a second press doesn't answer the question that the first one brought up" {
  set_time_limit(2m)
  play(() => {
    Scene { ann, room, .. } = outage_scene()
    take_on(ann, room.storage)
    tab = ann.open_tab("/")
    tab.resize(390, 800)

    // This scrolls "Stopped" to where "Go ahead" is going to be.
    press(tab, ["Stopped Storage"])
    answer = tab.bounding_box("Go ahead")
    press(tab, ["Cancel"])
    tab.scroll_by(css("html"), 0.0, tab.bounding_box("Stopped Storage").y - answer.y)
    wait(3s)
    expect tab.bounding_box("Stopped Storage").overlaps(answer)

    tab.click("Stopped Storage")
    wait(800ms)
    press_mouse(tab)
    expect tab.is_visible("Go ahead") and statuses_on(tab)[3] == "Waiting"
    wait(2s)
    press_mouse(tab)
    expect statuses_on(tab)[3] == "Stopped"
  })
}

test "a second press on Send reading doesn't answer a question about it, however slow the link" {
  set_time_limit(2m)
  play(() => {
    ed = outage_scene().ed
    (pause, yes) = each((1m, "Yes, send it"), (31m, "New power failure"))
    wait(pause)
    tab = ed.open_tab("/")
    tab.resize(390, 800)
    tab.type(minutes_field, "300")

    // This scrolls the button to where the answer is going to be.
    press(tab, ["Send reading"])
    answer = tab.bounding_box(yes)
    press(tab, ["Cancel"])
    tab.scroll_by(css("html"), 0.0, tab.bounding_box("Send reading").y - answer.y)
    wait(3s)
    button = tab.bounding_box("Send reading")
    tab.point_at("Send reading", answer.x - button.x + answer.width / 2.0, answer.height / 2.0)

    tab.set_network(:late_reply(1.5s), optional: true)
    press_mouse(tab)
    expect becomes_true(10s, () => tab.is_visible(yes))
    wait(1.5s)
    press_mouse(tab)
    expect tab.is_visible(yes) and live_outage(ed).reading.minutes == 30
    wait(1s)
    press_mouse(tab)
    expect live_outage(ed).reading.minutes == 300
  })
}

test "a report that's meant takes one press, however soon it follows another" {
  set_time_limit(2m)
  play(() => {
    ann = outage_scene().ann
    tab = ann.open_tab("/")
    for label in ["Claim Dispatch", "Claim Files", "Starting to stop Dispatch"] {
      tab.click(label)
      wait(600ms)
    }

    tab.press_in("Starting to stop Files", "enter")
    wait(600ms)
    tab.press("tab")
    tab.press("enter")
    wait(600ms)
    tab.press_in("Stopped Dispatch", "enter")
    expect statuses_on(tab) == ["Stopped", "Ready", "Stopped", "Waiting"]
  })
}

test "a press that's ignored doesn't start the two seconds again" {
  set_time_limit(2m)
  play(() => {
    tab = outage_scene().ann.open_tab("/")
    point_at_left_half(tab, "Claim Dispatch")
    press_mouse(tab)
    expect tab.is_visible("Stopped Dispatch")
    wait(1.5s)
    press_mouse(tab)
    expect statuses_on(tab)[0] == "Ready"
    wait(1.5s)
    press_mouse(tab)
    expect statuses_on(tab)[0] == "Stopped"
  })
}
