// The power fails again before the servers are back up.
import tasks
import test_tabs { css, role }
import server/scenarios { TestClient, kill, start, wait }
import ../share/receipts { Answer }
import ./account { signed_in }
import ./board
import ./helpers/requests {
  bring_up, conditions, cut_power, live_list, live_outage, power_back, reading, releasing,
  remove_machine, restore_power, stop, take_on, take_up, undoing,
}
import ./helpers/scenes { Scene, read_battery, restart_scene, wait_until }
import ./helpers/tabs { deadlines_on, press, statuses_on }
import ./history
import ./main { play }
import ./power
import ./restart
import ./shutdown

with scenarios

fn still_off(client: TestClient) -> List<Text> {
  board = client.send(Server.board.current())
  board.plan.names_of(board.outage?.still_off else panic("there's no outage"))
}

// This goes on from `restart_scene`. At 09:13 Bo claims Files and releases it, and at 09:15 Ed
// reads 18 minutes.
fn second_outage() -> Scene {
  scene = restart_scene()
  wait_until("09:13:00")
  take_up(scene.bo, scene.room.files)
  scene.bo.send(releasing(scene.bo, scene.room.files))
  wait_until("09:15:00")
  read_battery(scene.ed, 18, "09:15:00")
  scene
}

test "a server that's still off counts as stopped, until someone says that it's running"
    with test_tabs {
  play(() => {
    Scene { ann, ed, .. } = second_outage()
    (city, site) = (ann.open_tab("/"), ed.open_tab("/"))
    expect site.texts(css(".job-name")) == [
      "Dispatch Takes 4 min",
      "Database Takes 10 min",
      "Files Takes 3 min",
      "Storage Takes 6 min · waits for Files and Database",
    ]
    expect statuses_on(site) == ["Still off", "Start now", "Ready", "Waiting"]
    expect deadlines_on(site)
      == ["Not restarted", "Start by 09:17", "Start by 09:24", "Start by 09:27"]
    expect site.texts(css(".stats div"))[..3] == ["Running late 0", "Unclaimed 3", "Stopped 1 of 4"]
    expect site.count(css(".job button")) == 0 and not city.is_visible("Claim Dispatch")
    site.click(role(:button, name: each("Still running", "Unclaimed")))
    expect site.texts(css(".job h3")) == ["Database", "Files", "Storage"]

    wait_until("09:16:00")
    press(city, ["It's running: Dispatch"])
    expect statuses_on(city)[0] == "Late" and deadlines_on(city)[0] == "Start by 09:13"
    expect city.texts(css(".stats div"))[..3]
      == ["Running late 1 Dispatch", "Unclaimed 4", "Stopped 0 of 4"]
    expect city.is_visible("Claim Dispatch")
    expect city.texts(css(".log li"))[0] == "09:16 ann reported that Dispatch is running."
  })
}

test "a server that's still off can't be claimed and holds nothing up, even after a crash" {
  play(() => {
    Scene { ann, room, .. } = second_outage()
    kill()
    start([])
    expect take_on(ann, room.dispatch) fails e and e.message.starts_with("Dispatch is still off.")
    stop(ann, room.database)
    expect live_outage(ann).log[0].what == :machine(:stopped, "Database")
  })
}

test "saying that a server is running counts as back up, and can't undo a later stop" {
  play(() => {
    Scene { ann, bo, ed, room, outage_id } = second_outage()
    running = Server.shutdown.report_running(live_outage(ann).id, room.dispatch)
    expect ed.send(running) fails e and e.kind is :forbidden
    expect ann.send(Server.shutdown.report_running(outage_id, room.dispatch)) fails e
      and e.message.contains("is over")
    ann.send(running)

    is_stopped_again = each(false, true)
    if is_stopped_again { stop(ann, room.dispatch) }
    expect bo.send(running) fails e and e.message == "Dispatch is no longer marked as still off."
    restore_power(ed)
    var expected: List<Text> = ["Database unsure", "Files unsure"]
    if is_stopped_again { expected.push("Dispatch off") }
    expect conditions(ed) == expected
  })
}

test "a server that's still off is on the next list as off, and is marked in History"
    with test_tabs {
  play(() => {
    Scene { bo, ed, room, outage_id, .. } = second_outage()
    wait_until("09:16:00")
    restore_power(ed)
    expect conditions(ed) == ["Database unsure", "Files unsure", "Dispatch off"]
    expect bo.send(Server.restart.claim_machine(outage_id, room.dispatch)) fails e
      and e.message == "That restart list has ended."

    tab = ed.open_tab("/outages/{live_list(ed).outage_id}")
    expect tab.texts(css(".stats dd"))[1] == "1 of 4"
    expect tab.texts(css("tbody tr")).filter(row => not row.contains("Not stopped"))
      == ["Dispatch Nobody Still off 4 min Not timed"]

    // The 30 minutes, and who has claimed what, start afresh with each list.
    wait(29m)
    _ = cut_power(ed, 18)
    expect still_off(ed) == ["Dispatch"]
  })
}

test "a flat battery makes a server that was still off unsure" {
  play(() => {
    ed = second_outage().ed
    wait_until("09:33:00")
    restore_power(ed)
    expect conditions(ed)
      == ["Storage unsure", "Database unsure", "Files unsure", "Dispatch unsure"]
    wait(5m)
    _ = cut_power(ed, 18)
    expect still_off(ed).is_empty()
  })
}

test "the 30 minutes run to when the reading was taken, and not to when it was sent" {
  play(() => {
    ed = restart_scene().ed
    last_moment = live_list(ed).opened_at + 30m
    wait_until("09:50:00")
    late_by = each(0s, 1ms, 1s)
    _ = ed.send(Server.power.enter_reading(none, 30, last_moment + late_by, none))
    is_in_time = late_by == 0s
    expect still_off(ed).join(", ") == if is_in_time { "Dispatch, Files" } else { "" }

    restore_power(ed)
    condition = if is_in_time { "off" } else { "unsure" }
    expect conditions(ed) == ["Database unsure", "Files {condition}", "Dispatch {condition}"]
  })
}

test "a new power failure starts with every server running, and the same outage doesn't" {
  play(() => {
    ed = restart_scene().ed
    wait(1m)
    id = cut_power(ed, 30)
    wait(72h)
    answer = Answer { last: live_outage(ed).reading, choice: each(:new_failure, :same_outage) }
    _ = ed.send(Server.power.enter_reading(id, 30, Clock.now(), answer))
    if answer.choice is :same_outage {
      expect still_off(ed) == ["Dispatch", "Files"]
    } else {
      expect still_off(ed).is_empty() and ed.send(Server.history.report(id)).overview.stopped == 2
    }
  })
}

type Touch = held | back_up | taken_back | all_running | removed

test "a server that anyone has touched on the list isn't still off" {
  play(() => {
    Scene { ann, ed, room, outage_id, .. } = restart_scene()
    touch = each(Touch.all)
    match touch {
      :held => take_up(ann, room.files)
      :back_up => bring_up(ann, room.files)
      :taken_back => {
        bring_up(ann, room.files)
        ann.send(undoing(ann, room.files))
      }
      :all_running => signed_in("manager").send(Server.restart.confirm_all_running(outage_id))
      :removed => for id in [room.storage, room.files] { remove_machine(ann, id) }
    }

    wait(1m)
    _ = cut_power(ed, 30)
    expect live_outage(ed).still_off
      == if touch is :all_running { List<Text>() } else { [room.dispatch] }
  })
}

test "a server that's claimed as the power fails again counts as running, or the claim is refused" {
  play(() => {
    Scene { ann, ed, room, outage_id, .. } = restart_scene()
    wait(1m)
    requests = [
      ann.new_call(Server.restart.claim_machine(outage_id, room.files)),
      ed.new_call(reading(18)),
    ]
    simulate(only: [], () => {
      [claiming, entering] = tasks.map_index(2, i => requests[i].send().status()) else never
      expect entering == 200 and claiming < 500
      expect still_off(ed).has("Files") == (claiming != 200)
    })
  })
}

test "a crash or a failed disk leaves the outage, or else its record and its whole list" {
  play(() => {
    ed = second_outage().ed
    (outage, ending) = (live_outage(ed), power_back(ed, live_outage(ed).id))
    _ = simulate(() => ed.post_call(ending))
    if ed.send(Server.history.list()).size == 1 {
      expect live_outage(ed) == outage and conditions(ed) is none
    } else {
      expect conditions(ed) == ["Database unsure", "Files unsure", "Dispatch off"]
    }
  })
}
