// The restart list, through the page. Its scenes are described in restart_list.tests.
import test_tabs { BrowserTab, css }
import server/scenarios { wait }
import ./main { play }
import ./planning { edit_machine }
import ./restart_list { Mine, restart_scene, restore_power, untouched_outage }

with scenarios, test_tabs

fn rows_on(tab: BrowserTab) -> List<Text> { tab.texts(css(".job")) }

test "everyone sees what to start, and in what order" {
  play(() => {
    tab = restart_scene().ed.open_tab("/")
    expect tab.is_visible("The power is back") and tab.is_visible("0 of 3 back up")
    expect rows_on(tab) == [
      "Database Unsure Ready Unclaimed",
      "Files Off Ready Unclaimed",
      "Dispatch Waits for Database Off Waiting Unclaimed",
    ]
    expect tab.texts(css(".log li")) == ["09:12 ed opened the restart list, with 3 servers."]
    expect tab.count(css(".job button")) == 0 and tab.is_visible("Start the countdown")
  })
}

test "with nothing to start, the board is as quiet as before" {
  play(() => {
    ed = untouched_outage().ed
    restore_power(ed)
    tab = ed.open_tab("/")
    expect tab.is_visible("No outage reported") and not tab.is_visible("Restart list")
  })
}

test "after a flat battery every server is listed, and the order follows an edit to the plan" {
  play(() => {
    Mine { ann, ed, room, .. } = restart_scene(power_back_at: "09:30:00")
    tab = ed.open_tab("/")
    expect rows_on(tab) == [
      "Storage Unsure Ready Unclaimed",
      "Database Waits for Storage Unsure Waiting Unclaimed",
      "Files Waits for Storage Unsure Waiting Unclaimed",
      "Dispatch Waits for Database and Storage Unsure Waiting Unclaimed",
    ]

    edit_machine(ann, room.storage, it => { it.waits_for = [room.database] })
    edit_machine(ann, room.files, it => { it.waits_for = [room.storage] })
    wait(2s)
    expect rows_on(tab)[..2]
      == ["Files Unsure Ready Unclaimed", "Storage Waits for Files Unsure Waiting Unclaimed"]
  })
}
