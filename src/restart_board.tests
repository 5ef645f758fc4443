// The restart list, through the page.
import test_tabs { BrowserTab, css }
import server/scenarios { wait }
import ./account { signed_in }
import ./helpers/requests {
  add_machine, cut_power, edit_machine, live_list, restore_power, take_up,
}
import ./helpers/scenes { Scene, outage_scene, restart_scene, wait_until }
import ./helpers/tabs { log_on, press, statuses_on }
import ./main { play }
import ./people { invited }

with scenarios, test_tabs

fn rows_on(tab: BrowserTab) -> List<Text> { tab.texts(css(".job")) }

test "everyone sees what to start, and in what order" {
  play(() => {
    tab = restart_scene().ed.open_tab("/")
    expect tab.is_visible("The power is back") and tab.is_visible("0 of 3 back up")
    expect rows_on(tab) == [
      "Database Unsure Ready Unclaimed",
      "Files Off Ready Unclaimed",
      "Dispatch Waits for Database Off Waiting Unclaimed",
    ]
    expect tab.texts(css(".log li")) == ["09:12 ed opened the restart list, with 3 servers."]
    expect tab.count(css(".job button")) == 0 and tab.is_visible("Start the countdown")
  })
}

test "with nothing to start, the board is as quiet as before" {
  play(() => {
    ed = outage_scene().ed
    restore_power(ed)
    tab = ed.open_tab("/")
    expect tab.is_visible("No outage reported") and not tab.is_visible("Restart list")
  })
}

test "after a flat battery every server is listed, and the order follows an edit to the plan" {
  play(() => {
    Scene { ann, ed, room, .. } = restart_scene(power_back_at: "09:30:00")
    tab = ed.open_tab("/")
    expect rows_on(tab) == [
      "Storage Unsure Ready Unclaimed",
      "Database Waits for Storage Unsure Waiting Unclaimed",
      "Files Waits for Storage Unsure Waiting Unclaimed",
      "Dispatch Waits for Storage and Database Unsure Waiting Unclaimed",
    ]

    edit_machine(ann, room.storage, it => { it.waits_for = [room.database] })
    edit_machine(ann, room.files, it => { it.waits_for = [room.storage] })
    wait(2s)
    expect rows_on(tab)[..2]
      == ["Files Unsure Ready Unclaimed", "Storage Waits for Files Unsure Waiting Unclaimed"]
  })
}

test "a row names the highest three that it waits for, and has no condition while it's back up" {
  play(() => {
    ann = invited("ann", :administrator)
    var previous = List<Text>()
    for name in ["A", "B", "C", "D", "E", "F"] { previous = [add_machine(ann, name, 1, previous)] }
    _ = cut_power(ann, 0)
    restore_power(ann)
    tab = ann.open_tab("/")
    at_first: List<Text> = [
      "F",
      "E Waits for F",
      "D Waits for F and E",
      "C Waits for F, E, and D",
      "B Waits for F, E, D, and 1 more",
      "A Waits for F, E, D, and 2 more",
    ]
    expect tab.texts(css(".job-name")) == at_first

    press(tab, ["Claim F", "Back up F"])
    expect tab.texts(css(".job-condition"))
      == ["", "Unsure", "Unsure", "Unsure", "Unsure", "Unsure"]
    expect tab.texts(css(".job-name"))[4..]
      == ["B Waits for E, D, and C", "A Waits for E, D, C, and 1 more"]

    press(tab, ["More for F", "It isn't back up yet"])
    expect tab.texts(css(".job-condition")) == List<Text>.filled(6, "Unsure")
    expect tab.texts(css(".job-name")) == at_first
  })
}

test "the servers are brought up in turn, and the list then ends" {
  set_time_limit(2m)
  play(() => {
    scene = restart_scene()
    (ann, bo, ed) = (scene.ann.open_tab("/"), scene.bo.open_tab("/"), scene.ed.open_tab("/"))
    press(bo, ["Claim Database"])
    press(ann, ["Claim Dispatch", "Back up Dispatch"])
    expect ann.is_visible("It should wait for Database to be back up.")
    press(ann, ["Cancel", "Claim Files"])
    expect statuses_on(ed) == ["Ready", "Ready", "Waiting"]
    expect bo.texts(css(".job-instructions")) == ["ipmi Database poweron"]
    expect not ed.received_text().contains("poweron") and not ann.is_visible("All are running")

    wait_until("09:20:00")
    press(bo, ["Back up Database"])
    wait(2s)
    expect statuses_on(ed) == ["Back up", "Ready", "Ready"] and ed.is_visible("1 of 3 back up")
    expect rows_on(ed)[0].starts_with("Database Up since 09:20 Back up bo")

    wait_until("09:21:00")
    press(ann, ["Back up Files"])
    wait_until("09:25:00")
    press(ann, ["Back up Dispatch"])
    wait(2s)
    expect ed.is_visible("No outage reported") and rows_on(ed).is_empty()
  })
}

test "a holder reports out of turn, takes that back, and releases the server" {
  play(() => {
    tab = restart_scene().ann.open_tab("/")
    press(tab, ["Claim Dispatch", "Back up Dispatch", "Go ahead"])
    expect tab.is_visible("1 of 3 back up")
    expect tab.texts(css(".job-condition")) == ["Unsure", "Off", ""]
    for mistake in ["It isn't back up yet", "Release my claim"] {
      press(tab, ["More for Dispatch", mistake])
    }

    expect tab.is_visible("0 of 3 back up") and tab.is_visible("Claim Dispatch")
    expect log_on(tab).reversed()[1..] == [
      "ann claimed Dispatch.",
      "ann reported Dispatch back up, out of turn.",
      "ann took back their last report on Dispatch.",
      "ann released Dispatch.",
    ]
  })
}

test "a claim or a report on the list counts once, even if its reply is lost" {
  play(() => {
    ann = restart_scene().ann
    tab = ann.open_tab("/")
    for label in ["Claim Files", "Back up Files"] {
      tab.set_network(:lost_reply(1))
      tab.click(label)
      wait(10s)
    }

    expect statuses_on(tab)[1] == "Back up" and live_list(ann).log.size == 3
  })
}

test "a manager frees a listed server, or confirms that all are running while one is held" {
  play(() => {
    Scene { bo, room, .. } = restart_scene(power_back_at: "09:30:00")
    for id in [room.storage, room.files] { take_up(bo, id) }
    tab = signed_in("manager").open_tab("/")
    press(tab, ["More for Files", "Release their claim", "Release", "All are running", "Cancel"])
    expect tab.is_visible("Claim Files") and tab.is_visible("0 of 4 back up")
    press(tab, ["All are running", "End the list"])
    expect tab.is_visible("No outage reported")
  })
}

test "a question that was asked about one list can't be answered for the next" {
  play(() => {
    Scene { ed, room, .. } = restart_scene()
    manager = signed_in("manager")
    take_up(manager, room.dispatch)
    tab = manager.open_tab("/")
    (button, answer) = each(("All are running", "End the list"), ("Back up Dispatch", "Go ahead"))
    press(tab, [button])
    expect tab.is_visible(answer)
    _ = cut_power(ed, 18)
    restore_power(ed)
    take_up(manager, room.dispatch)
    wait(2s)
    expect not tab.is_visible(answer) and tab.is_visible("0 of 3 back up")
  })
}
