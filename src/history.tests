import test_tabs { css }
import server/scenarios { anonymous, kill, start, wait }
import ./main { play }
import ./people { invited }
import ./planning { edit_machine, remove_machine }
import ./power { cut_power, power_back }
import ./shutdown { Scene, outage_scene, seen_claim, stop, take_on }

test "a report shows what happened, whatever becomes of the plan" with scenarios, test_tabs {
  play(() => {
    Scene { ann, bo, room, outage_id } = outage_scene()
    take_on(ann, room.dispatch)
    ann.send(Server.shutdown.report_started(seen_claim(ann, room.dispatch), false))
    wait(2m)
    stop(bo, room.files)
    wait(3m + 10s)
    stop(ann, room.dispatch)
    take_on(bo, room.database)
    wait(7m)
    ann.send(power_back(ann, outage_id))

    edit_machine(ann, room.dispatch, it => { it.minutes = 6 })
    remove_machine(ann, room.storage)
    kill()
    start([])

    tab = invited("olive").open_tab("/")
    tab.click("Mar 1, 2027 at 09:00")
    expect tab.texts(css(".stats dd")) == ["12 min", "2 of 4", "17 min"]
    expect tab.texts(css("tbody tr")) == [
      "Files bo 09:02 3 min Not timed",
      "Dispatch ann 09:05 4 min 5m 10s, over plan",
      "Database bo Not stopped 10 min Not timed",
      "Storage Nobody Not stopped 6 min Not timed",
    ]
    expect tab.count(css(".log li")) == 8
    expect tab.texts(css(".log li")).last() == "09:12 ann reported the power back."
    expect anonymous().send(Server.history.report(outage_id)) fails e and e.kind is :signed_out
  })
}

test "past outages are listed newest first" with scenarios, test_tabs {
  play(() => {
    ed = invited("ed", :electrician)
    tab = ed.open_tab("/outages")
    expect tab.is_visible("There are no past outages.")
    for length in [3m, 5m] {
      id = cut_power(ed, 30)
      wait(length + 1s)
      ed.send(power_back(ed, id))
      wait(1m)
    }

    expect tab.texts(css("tbody tr"))
      == ["Mar 1, 2027 at 09:04 5 min 0 of 0", "Mar 1, 2027 at 09:00 3 min 0 of 0"]
  })
}
