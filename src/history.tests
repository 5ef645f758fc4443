import test_tabs { css }
import server/scenarios { anonymous, kill, start, wait }
import ./account { signed_in }
import ./helpers/requests {
  bring_up, cut_power, edit_machine, power_back, remove_machine, restore_power, seen_claim, stop,
  take_on, take_up,
}
import ./helpers/scenes { Scene, outage_scene, restart_scene, wait_until }
import ./main { play }
import ./people { invited }
import ./restart
import ./shutdown

test "a report shows what happened, whatever becomes of the plan" with scenarios, test_tabs {
  play(() => {
    Scene { ann, bo, room, outage_id, .. } = outage_scene()
    take_on(ann, room.dispatch)
    ann.send(Server.shutdown.report_started(seen_claim(ann, room.dispatch), false))
    wait(2m)
    stop(bo, room.files)
    wait(3m + 10s)
    stop(ann, room.dispatch)
    take_on(bo, room.database)
    wait(7m)
    ann.send(power_back(ann, outage_id))

    edit_machine(ann, room.dispatch, it => { it.minutes = 6 })
    remove_machine(ann, room.storage)
    kill()
    start([])

    tab = invited("olive").open_tab("/")
    tab.click("Mar 1, 2027 at 09:00")
    expect tab.texts(css(".stats dd")) == ["12 min", "2 of 4", "17 min"]
    expect tab.texts(css("tbody tr")) == [
      "Files bo 09:02 3 min Not timed",
      "Dispatch ann 09:05 4 min 5m 10s, over plan",
      "Database bo Not stopped 10 min Not timed",
      "Storage Nobody Not stopped 6 min Not timed",
    ]
    expect tab.count(css(".outage-log li")) == 8
    expect tab.texts(css(".outage-log li")).last() == "09:12 ann reported the power back."
    expect anonymous().send(Server.history.report(outage_id)) fails e and e.kind is :signed_out
  })
}

test "past outages are listed newest first" with scenarios, test_tabs {
  play(() => {
    ed = invited("ed", :electrician)
    tab = ed.open_tab("/outages")
    expect tab.is_visible("There are no past outages.")
    for length in [3m, 5m] {
      id = cut_power(ed, 30)
      wait(length + 1s)
      ed.send(power_back(ed, id))
      wait(1m)
    }

    expect tab.texts(css("tbody tr"))
      == ["Mar 1, 2027 at 09:04 5 min 0 of 0", "Mar 1, 2027 at 09:00 3 min 0 of 0"]
  })
}

test "a report gains the restart, and what it says of the outage stays as it was"
    with scenarios, test_tabs {
  play(() => {
    Scene { ann, bo, ed, room, outage_id } = restart_scene()
    before = ed.send(Server.history.report(outage_id))
    expect before.all_back_up_at is none
    for (time_of_day, client, id) in [
      ("09:20:00", bo, room.database),
      ("09:21:00", ann, room.files),
      ("09:25:00", ann, room.dispatch),
    ] {
      wait_until(time_of_day)
      bring_up(client, id)
    }

    after = ed.send(Server.history.report(outage_id))
    expect Report { ..after, restart_log: before.restart_log, all_back_up_at: none } == before

    tab = ed.open_tab("/outages/{outage_id}")
    expect tab.texts(css(".stats dd")) == ["12 min", "2 of 4", "17 min"]
    expect tab.is_visible("All were back up at 09:25 on Mar 1, 2027.")
    expect tab.texts(css(".restart-log li")) == [
      "09:12 ed opened the restart list, with 3 servers.",
      "09:20 bo claimed Database.",
      "09:20 bo reported Database back up.",
      "09:21 ann claimed Files.",
      "09:21 ann reported Files back up.",
      "09:25 ann claimed Dispatch.",
      "09:25 ann reported Dispatch back up.",
      "09:25 ann finished the list, with every server on it back up.",
    ]
  })
}

test "a report has a time if a manager ended the list, and none if the power failed again"
    with scenarios, test_tabs {
  play(() => {
    Scene { bo, ed, room, outage_id, .. } = restart_scene(power_back_at: "09:30:00")
    take_up(bo, room.storage)
    wait_until("09:35:00")
    (is_confirmed, last_line) = each(
      (true, "Manager confirmed that all are running, which ended the list."),
      (false, "ed ended the list, since the power had failed again."),
    )
    if is_confirmed {
      signed_in("manager").send(Server.restart.confirm_all_running(outage_id))
    } else {
      _ = cut_power(ed, 20)
    }

    tab = ed.open_tab("/outages/{outage_id}")
    expect tab.texts(css(".restart-log li")).last() == "09:35 {last_line}"
    expect tab.has_text(css(".restart-log"), "All were back up at 09:35") == is_confirmed
  })
}

test "a report says nothing of a restart if there was no list" with scenarios, test_tabs {
  play(() => {
    Scene { ed, outage_id, .. } = outage_scene()
    restore_power(ed)
    tab = ed.open_tab("/outages/{outage_id}")
    expect tab.texts(css("h2")) == ["Servers", "Log"]
  })
}
