// Correcting a reading, through the page.
import test_tabs { BrowserTab, css, role }
import server/scenarios { checkpoint, wait }
import ./account { signed_in }
import ./helpers/requests { correction, live_outage, make_observer, reading, restore_power }
import ./helpers/scenes {
  Scene, add_room, at, mistyped_scene, outage_scene, read_battery, wait_until,
}
import ./helpers/tabs { deadlines_on, log_on, press, runs_out_at, statuses_on }
import ./main { play }
import ./people { invited }

with scenarios, test_tabs

const field = "The right number of minutes"

fn save(tab: BrowserTab, minutes: Str) {
  tab.type(field, minutes)
  press(tab, ["Save correction"])
}

fn correct(tab: BrowserTab, minutes: Str, button: Str = "Correct") {
  press(tab, [button])
  save(tab, minutes)
  expect not tab.is_visible(role(:dialog))
}

// How many "Correct" buttons are beside the countdown, and how many are in the log.
fn offers_on(tab: BrowserTab) -> (Int, Int) {
  (tab.count(css(".countdown button")), tab.count(css(".log button")))
}

test "Ed corrects 4 to 24, and everyone's deadlines are worked out again" {
  set_time_limit(2m)
  play(() => {
    scene = mistyped_scene()
    (ann, ed, since) = (scene.ann.open_tab("/"), scene.ed.open_tab("/"), checkpoint())
    expect statuses_on(ann) == ["Late", "Late", "Late", "Late"]
    press(ed, [each("Correct", "Correct the reading of 4 min at 09:05")])
    expect ed.is_visible("It says 4 min, read at 09:05.") and ed.count(css("dialog input")) == 1
    save(ed, "24")
    expect ed.has_text(css(".toast"), "The countdown follows that reading, of 24 min.")

    wait(2s)
    expect ann.is_visible("Runs out at 09:29. Read as 24 min at 09:05, from ed.")
    expect ann.texts(css(".job h3")) == ["Dispatch", "Database", "Files", "Storage"]
    expect deadlines_on(ann)
      == ["Start by 09:09", "Start by 09:13", "Start by 09:20", "Start by 09:23"]
    expect statuses_on(ann) == ["Start now", "Waiting", "Ready", "Waiting"]
    expect ann.is_visible("More for Dispatch") and not ann.is_visible("Claim Dispatch")
    expect log_on(ann)[..2]
      == ["ed corrected the reading of 09:05 from 4 to 24 min.", "ed entered 4 min, read at 09:05."]
    expect since.outgoing_calls("MAIL").is_empty()
  })
}

test "only its sender and a manager are offered a reading to correct" {
  set_time_limit(2m)
  play(() => {
    scene = mistyped_scene()
    (ann, ed) = (scene.ann.open_tab("/"), scene.ed.open_tab("/"))
    expect offers_on(ed) == (1, 2) and offers_on(ann) == (0, 0)
    expect offers_on(invited("olive").open_tab("/")) == (0, 0)

    read_battery(scene.ann, 28, "09:02:00")
    make_observer("ed")
    wait(2s)
    expect offers_on(ed) == (0, 0) and offers_on(ann) == (0, 1)

    manager = signed_in("manager").open_tab("/")
    expect offers_on(manager) == (1, 3)
    correct(manager, "24")
    expect log_on(manager)[0] == "Manager corrected the reading of 09:05 from 4 to 24 min."
    expect offers_on(manager) == (1, 3)
  })
}

test "a bad number is refused, the same one does nothing, and a correction can be corrected" {
  set_time_limit(2m)
  play(() => {
    tab = mistyped_scene().ed.open_tab("/")
    before = log_on(tab)
    press(tab, ["Correct"])
    for bad in ["", "-1", "1441", "1,441"] {
      save(tab, bad)
      expect tab.attribute(field, "aria-invalid") == "true"
    }

    save(tab, "4")
    expect log_on(tab) == before and runs_out_at(tab, "09:09")

    correct(tab, "42")
    expect runs_out_at(tab, "09:47")
    correct(tab, "24", button: "Correct the reading of 42 min at 09:05")
    expect runs_out_at(tab, "09:29") and log_on(tab)[2..] == before
    expect log_on(tab)[..2] == [
      "ed corrected the reading of 09:05 from 42 to 24 min.",
      "ed corrected the reading of 09:05 from 4 to 42 min.",
    ]

    // Neither end of the range is questioned, as a new reading would be.
    correct(tab, "1440")
    correct(tab, "0")
    expect tab.texts(role(:timer)) == ["00:00"]
  })
}

test "correcting a first reading of 300 to 15 shows what's late, and keeps the outage's start" {
  play(() => {
    _ = add_room(invited("ann", :administrator))
    ed = invited("ed", :electrician)
    read_battery(ed, 300, "09:00:00")
    wait_until("09:02:00")
    tab = ed.open_tab("/")
    correct(tab, "15")
    expect runs_out_at(tab, "09:15") and live_outage(ed).started_at == at("09:00:00")
    expect deadlines_on(tab)[..2] == ["Start by 08:55", "Start by 08:59"]
    expect statuses_on(tab)[..2] == ["Late", "Late"]
  })
}

test "a correction that arrives after the outage is refused, and the report has the earlier one" {
  play(() => {
    Scene { ed, outage_id, .. } = mistyped_scene()
    tab = ed.open_tab("/")
    correct(tab, "24")
    press(tab, ["Correct"])
    tab.type(field, "25")
    tab.set_network(:late_request(5s))
    tab.click("Save correction")
    tab.set_network(:ok)
    restore_power(ed)
    wait(6s)
    expect tab.has_text(css("body"), "That outage is over") and not tab.is_visible(field)

    tab.visit("/outages/{outage_id}")
    expect log_on(tab)[3..]
      == ["ed corrected the reading of 09:05 from 4 to 24 min.", "ed reported the power back."]
    expect offers_on(tab) == (0, 0)
  })
}

test "the countdown's reading can be corrected once it has left the log" {
  play(() => {
    Scene { bo, ed, .. } = mistyped_scene()
    for _ in 0..12 { read_battery(bo, 29, "09:01:00") }
    tab = ed.open_tab("/")
    expect offers_on(tab) == (1, 0)
    correct(tab, "24")
    expect runs_out_at(tab, "09:29")
  })
}

test "a correction stays on its reading while others come in, and shows someone else's" {
  play(() => {
    Scene { bo, ed, .. } = mistyped_scene()
    (tab, managers) = (ed.open_tab("/"), correction(ed, 42))
    press(tab, ["Correct"])
    for _ in 0..12 { _ = bo.send(reading(20)) }
    wait(2s)
    expect tab.is_visible("It says 4 min, read at 09:05.")

    _ = signed_in("manager").send(managers)
    wait(2s)
    expect tab.is_visible("It says 42 min, read at 09:05.")
    save(tab, "24")
    expect log_on(tab)[0].starts_with("Manager corrected")
    press(tab, ["Save correction"])
    expect log_on(tab)[0] == "ed corrected the reading of 09:05 from 42 to 24 min."
    expect tab.has_text(css(".toast"), "the countdown follows another")
      and runs_out_at(tab, "09:26")
  })
}

test "a correction is logged once, whatever the network does" {
  play(() => {
    tab = mistyped_scene().ed.open_tab("/")
    press(tab, ["Correct"])
    tab.set_network(each(:lost_request(1), :lost_reply(1), :repeat(5s)))
    save(tab, "24")
    wait(20s)
    expect log_on(tab).size == 4 and runs_out_at(tab, "09:29") and not tab.is_visible(field)
  })
}

test "nobody ends an outage on a number that has been corrected since they pressed" {
  play(() => {
    ed = mistyped_scene().ed
    tab = ed.open_tab("/")
    press(tab, ["Power is back"])
    _ = signed_in("manager").send(correction(ed, 0))
    press(tab, ["End the outage"])
    expect tab.is_visible("The power is out")
    expect tab.has_text(css("body"), "The reading has just changed")
  })
}

test "a correction that's changed back doesn't keep the outage from being ended" {
  play(() => {
    ed = outage_scene().ed
    (tab, manager) = (ed.open_tab("/"), signed_in("manager"))
    press(tab, ["Power is back"])
    for minutes in [24, 30] {
      _ = manager.send(correction(manager, minutes))
      wait(2s)
    }

    press(tab, ["End the outage"])
    expect tab.is_visible("No outage reported")
  })
}
