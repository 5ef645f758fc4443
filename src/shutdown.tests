import calls { Edit }
import tasks
import test_tabs { BrowserTab, css, role }
import server/scenarios { becomes_true, kill, start, wait }
import ./account { signed_in }
import ./board
import ./helpers/requests {
  cut_power, edit_machine, live_outage, power_back, race, reading, remove_machine, seen_claim, stop,
  take_on,
}
import ./helpers/scenes { Scene, outage_scene, wait_until }
import ./helpers/tabs { deadlines_on, log_on, press, statuses_on }
import ./history
import ./main { play }
import ./people { id_of, invited }
import ./planning

test "of four administrators who claim a server at once, just one gets it" with scenarios {
  play(() => {
    Scene { ann, bo, room, outage_id, .. } = outage_scene()
    rivals = [copy ann, copy bo, invited("cy", :administrator), signed_in("manager")]
    claiming = Server.shutdown.claim_machine(outage_id, room.files)
    simulate(only: [], () => {
      won = tasks.map_index(rivals.size, i => rivals[i].post_call(claiming).status() == 200)
      expect won.count(it => it) == 1
      winner = rivals[won.find(true) else never].send(Server.account.me())
      expect seen_claim(ann, room.files).value.holder_id == winner.id
    })
  })
}

test "a server that's claimed as it's removed is one or the other" with scenarios {
  play(() => {
    Scene { ann, bo, room, outage_id, .. } = outage_scene()
    storage = bo.send(Server.planning.current()).machine(room.storage) else never
    claiming = Server.shutdown.claim_machine(outage_id, room.storage)
    removing = Server.planning.remove(Seen.of(storage))
    simulate(only: [], () => {
      [is_claimed, is_removed] = race([(ann, claiming), (bo, removing)]) else never
      board = ann.send(Server.board.current())
      expect is_claimed != is_removed
      expect board.outage?.claims.size == Int(is_claimed)
        and board.plan.machines.size == 4 - Int(is_removed)
    })
  })
}

test "a stop that's reported as the power comes back is in the record, or else refused"
    with scenarios {
  play(() => {
    Scene { ann, bo, room, outage_id, .. } = outage_scene()
    take_on(ann, room.files)
    stopping = Server.shutdown.report_stopped(seen_claim(ann, room.files), false)
    ending = power_back(bo, outage_id)
    simulate(only: [], () => {
      [is_stopped, is_over] = race([(ann, stopping), (bo, ending)]) else never
      expect is_over
        and bo.send(Server.history.report(outage_id)).overview.stopped == Int(is_stopped)
    })
  })
}

test "a manager can't wipe out a stop that's reported as they free the claim" with scenarios {
  play(() => {
    Scene { ann, room, .. } = outage_scene()
    take_on(ann, room.files)
    (manager, seen) = (signed_in("manager"), seen_claim(ann, room.files))
    simulate(only: [], () => {
      [is_stopped, is_freed] = race([
        (ann, Server.shutdown.report_stopped(seen, false)),
        (manager, Server.shutdown.release(seen)),
      ]) else never
      expect is_stopped != is_freed
      expect live_outage(ann).claims.count(held => held.stopped_at is not none) == Int(is_stopped)
    })
  })
}

test "a holder who is demoted can't report, and keeps the claim until it's freed" with scenarios {
  play(() => {
    Scene { ann, bo, room, .. } = outage_scene()
    take_on(ann, room.files)
    (manager, seen) = (signed_in("manager"), seen_claim(ann, room.files))
    manager.send(Server.people.set_role(id_of(manager, "ann"), :electrician))
    expect ann.send(Server.shutdown.report_stopped(seen, true)) fails e and e.kind is :forbidden
    expect ann.send(Server.shutdown.my_instructions()) fails e and e.kind is :forbidden
    expect take_on(bo, room.files) fails e and e.message == "ann has already claimed Files."
    manager.send(Server.shutdown.release(seen))
    take_on(bo, room.files)
  })
}

test "nobody else can take a claim or report on it, even after a crash" with scenarios {
  play(() => {
    Scene { ann, bo, room, .. } = outage_scene()
    take_on(ann, room.files)
    kill()
    start([])
    seen = seen_claim(ann, room.files)
    for other in [copy bo, signed_in("manager")] {
      expect take_on(other, room.files) fails e and e.message == "ann has already claimed Files."
      expect other.send(Server.shutdown.report_started(seen, true)) fails e and e.kind is :forbidden
      expect other.send(Server.shutdown.report_stopped(seen, true)) fails e and e.kind is :forbidden
      expect other.send(Server.shutdown.undo(seen)) fails e and e.kind is :forbidden
    }

    expect bo.send(Server.shutdown.release(seen)) fails e and e.kind is :forbidden
    expect take_on(signed_in("ed"), room.dispatch) fails e and e.kind is :forbidden
  })
}

test "a manager can free a claim, unless its holder has moved on since they looked" with scenarios {
  play(() => {
    Scene { ann, bo, room, .. } = outage_scene()
    take_on(ann, room.files)
    (manager, stale) = (signed_in("manager"), seen_claim(ann, room.files))
    ann.send(Server.shutdown.report_started(stale, false))
    expect manager.send(Server.shutdown.release(stale)) fails e and e.code == "changed_elsewhere"
    manager.send(Server.shutdown.release(seen_claim(manager, room.files)))
    take_on(bo, room.files)
  })
}

test "stopping out of turn has to be deliberate, and doesn't clear the way for others"
    with scenarios {
  play(() => {
    Scene { ann, room, .. } = outage_scene()
    expect stop(ann, room.database) fails e and e.message == "Database has to wait for Dispatch."
    stop(ann, room.database, even_out_of_turn: true)
    expect live_outage(ann).log[0].what == :machine(:stopped_out_of_turn, "Database")

    stop(ann, room.files)
    expect stop(ann, room.storage) fails e and e.message == "Storage has to wait for Dispatch."
    stop(ann, room.dispatch)
    stop(ann, room.storage)
    expect live_outage(ann).log[0].what == :machine(:stopped, "Storage")
  })
}

test "a claimed server can't be removed from the plan" with scenarios {
  play(() => {
    Scene { ann, bo, room, .. } = outage_scene()
    take_on(ann, room.storage)
    expect remove_machine(bo, room.storage) fails e and e.message.contains("has been claimed")
    ann.send(Server.shutdown.release(seen_claim(ann, room.storage)))
    remove_machine(bo, room.storage)
    expect live_outage(ann).log[0].what == :machine(:removed, "Storage")
  })
}

test "an administrator is sent the instructions for the running servers that they hold"
    with scenarios {
  play(() => {
    Scene { ann, bo, room, .. } = outage_scene()
    take_on(ann, room.dispatch)
    stop(ann, room.files)
    take_on(bo, room.storage)
    sent = ann.send(Server.shutdown.my_instructions())
    expect sent.size == 1 and sent.get(room.dispatch) == "ssh Dispatch poweroff"
  })
}

test "claims end with their outage" with scenarios {
  play(() => {
    Scene { ann, room, outage_id, .. } = outage_scene()
    take_on(ann, room.files)
    stale = seen_claim(ann, room.files)
    ann.send(power_back(ann, outage_id))
    wait(1m)
    _ = cut_power(ann, 20)
    expect live_outage(ann).claims.is_empty()
    expect ann.send(Server.shutdown.claim_machine(outage_id, room.files)) fails e
      and e.message.contains("is over")

    take_on(ann, room.files)
    expect ann.send(Server.shutdown.report_stopped(stale, false)) fails e
      and e.code == "changed_elsewhere"
  })
}

// ## Through the page
// Each scene's reading is from 09:00:00, so its 30 minutes run out at 09:30.

test "everyone sees each server's deadline, and what's running late" with scenarios, test_tabs {
  play(() => {
    Scene { ann, room, .. } = outage_scene()
    tab = invited("olive").open_tab("/")
    expect tab.texts(css(".job-name")) == [
      "Dispatch Takes 4 min",
      "Database Takes 10 min · waits for Dispatch",
      "Files Takes 3 min",
      "Storage Takes 6 min · waits for Files and Database",
    ]
    expect deadlines_on(tab)
      == ["Start by 09:10", "Start by 09:14", "Start by 09:21", "Start by 09:24"]
    expect statuses_on(tab) == ["Ready", "Waiting", "Ready", "Waiting"]

    wait(2m + 30s)
    stop(ann, room.files)
    wait(2s)
    expect tab.texts(css(".stats div")) == [
      "Running late 0",
      "Unclaimed 3",
      "Stopped 1 of 4",
      "All off, at best 09:22 7 min of battery to spare",
    ]

    wait(9m)
    expect statuses_on(tab) == ["Late", "Will be late", "Stopped", "Will be late"]
    expect tab.texts(css(".stats div")) == [
      "Running late 1 Dispatch",
      "Unclaimed 3",
      "Stopped 1 of 4",
      "All off, at best 09:31 2 min too late",
    ]
    timers = tab.texts(css(".job-time small"))
    expect timers[0].starts_with("1m 3") and timers[0].ends_with("overdue")
    expect timers[1].starts_with("2m 2") and timers[1].ends_with("to go")
    expect deadlines_on(tab)[2] == "Off at 09:02" and tab.count(css(".job button")) == 0

    tab.click(role(:button, name: each("Still running", "Unclaimed")))
    expect tab.texts(css(".job h3")) == ["Dispatch", "Database", "Storage"]
  })
}

// The first row's status, and the class that gives it its color.
fn first_badge(tab: BrowserTab) -> (Text, Text) {
  badge = css(".job-headings + .job .badge")
  (tab.texts(badge)[0], tab.attribute(badge, "class") else "")
}

test "a server turns to Start now and then to Late, within seconds of the time"
    with scenarios, test_tabs {
  play(() => {
    // With 24 minutes of battery, Dispatch has to start by 09:04.
    ann = outage_scene(minutes: 24).ann
    tab = ann.open_tab("/")
    for (time_of_day, label, tone) in [
      ("09:00:58", "Ready", "active"),
      ("09:01:02", "Start now", "warning"),
      ("09:03:58", "Start now", "warning"),
      ("09:04:02", "Late", "danger"),
    ] {
      wait_until(time_of_day)
      expect first_badge(tab) == (label, "badge {tone}")
    }
  })
}

test "a server that's stopping turns slow, and then late, within seconds of the time"
    with scenarios, test_tabs {
  play(() => {
    // With 21 minutes of battery, Dispatch has to be off by 09:05. It takes four minutes.
    Scene { ann, room, .. } = outage_scene(minutes: 21)
    take_on(ann, room.dispatch)
    wait_until("09:00:30")
    ann.send(Server.shutdown.report_started(seen_claim(ann, room.dispatch), false))
    tab = ann.open_tab("/")
    for (time_of_day, label, tone) in [
      ("09:04:28", "Stopping", "active"),
      ("09:04:32", "Slow to stop", "warning"),
      ("09:04:58", "Slow to stop", "warning"),
      ("09:05:02", "Stopping late", "danger"),
    ] {
      wait_until(time_of_day)
      expect first_badge(tab) == (label, "badge {tone}")
    }

    expect tab.texts(css(".job-time small"))[0].starts_with("4m 3")
  })
}

test "the summary warns once the margin is being used, and counts all that's late"
    with scenarios, test_tabs {
  play(() => {
    ann = outage_scene(minutes: 26).ann
    _ = ann.send(Server.planning.set_margin(Edit.of(0, 5)))
    tab = ann.open_tab("/")
    expect tab.texts(css(".stats dd.success")) == ["5 min of battery to spare"]
    wait_until("09:01:02")
    expect tab.texts(css(".stats dd.warning")) == ["4 min of battery to spare"]
    expect tab.count(css(".countdown.critical")) == 0

    _ = ann.send(reading(4))
    wait(2s)
    expect tab.texts(css(".stats div"))[0] == "Running late 4 Dispatch and 3 more"
    expect tab.count(css(".countdown.critical")) == 1
  })
}

test "the deadlines follow a new reading, an edit to the plan, and the margin"
    with scenarios, test_tabs {
  play(() => {
    Scene { ann, room, .. } = outage_scene()
    tab = ann.open_tab("/")
    _ = ann.send(reading(50))
    edit_machine(ann, room.storage, it => { it.minutes = 7 })
    _ = ann.send(Server.planning.set_margin(Edit.of(0, 5)))
    wait(2s)
    expect deadlines_on(tab)
      == ["Start by 09:24", "Start by 09:28", "Start by 09:35", "Start by 09:38"]

    // Dispatch's bar is minutes 24 to 28 of 50, and the margin is the last 5.
    expect tab.texts(css(".axis span")) == ["09:00", "Now", "09:50"]
    expect first_row_style(tab, ".bar") == "left: 48%; width: 8%;"
    expect first_row_style(tab, ".margin") == "width: 10%;"
    wait(5m)
    expect first_row_style(tab, ".elapsed").starts_with("width: 10")
  })
}

fn first_row_style(tab: BrowserTab, selector: Str) -> Text {
  tab.attribute(css(".job-headings + .job {selector}"), "style") else ""
}

test "an administrator claims a server and stops it, while another watches"
    with scenarios, test_tabs {
  set_time_limit(2m)
  play(() => {
    scene = outage_scene()
    (ann, bo) = (scene.ann.open_tab("/"), scene.bo.open_tab("/"))
    press(ann, ["Claim Dispatch", "Starting to stop Dispatch"])
    wait(1m)
    expect ann.is_visible("ssh Dispatch poweroff") and not bo.received_text().contains("poweroff")
    expect statuses_on(bo)[0] == "Stopping" and deadlines_on(bo)[0] == "Finish by 09:14"
    expect bo.texts(css(".job-holder"))[0].starts_with("ann") and bo.count(css(".job button")) == 3

    press(ann, ["Stopped Dispatch", "Mine"])
    expect statuses_on(bo) == ["Stopped", "Ready", "Ready", "Waiting"]
    expect ann.texts(css(".job h3")) == ["Dispatch"]

    for mistake in ["It hasn't stopped yet", "I haven't started yet", "Release my claim"] {
      press(ann, ["More for Dispatch", mistake])
    }

    expect becomes_true(2s, () => bo.is_visible("Claim Dispatch"))
    expect log_on(bo).reversed() == [
      "ed entered 30 min, read at 09:00.",
      "ann claimed Dispatch.",
      "ann started to stop Dispatch.",
      "ann reported Dispatch stopped.",
      "ann took back their last report on Dispatch.",
      "ann took back their last report on Dispatch.",
      "ann released Dispatch.",
    ]
  })
}

test "of two who both see a server as free, the slower is told who has it"
    with scenarios, test_tabs {
  play(() => {
    scene = outage_scene()
    (ann, bo) = (scene.ann.open_tab("/"), scene.bo.open_tab("/"))
    bo.set_network(:late_request(1s))
    bo.click("Claim Files")
    ann.click("Claim Files")
    expect becomes_true(5s, () => bo.has_text(css("body"), "ann has already claimed Files."))
    expect ann.is_visible("Stopped Files") and not bo.is_visible("Stopped Files")
  })
}

test "a claim or a report whose reply is lost still counts, and only once"
    with scenarios, test_tabs {
  play(() => {
    scene = outage_scene()
    tab = scene.ann.open_tab("/")
    for label in ["Claim Files", "Stopped Files"] {
      tab.set_network(:lost_reply(1))
      tab.click(label)
      wait(10s)
    }

    expect statuses_on(tab)[2] == "Stopped" and live_outage(scene.ann).log.size == 3
  })
}

test "stopping a server out of turn asks first" with scenarios, test_tabs {
  play(() => {
    tab = outage_scene().ann.open_tab("/")
    report = each("Starting to stop Storage", "Stopped Storage")
    press(tab, ["Claim Storage", report])
    expect tab.is_visible("It should wait for Files and Database to stop.")
    press(tab, ["Cancel"])
    expect statuses_on(tab)[3] == "Waiting"
    press(tab, [report, "Go ahead"])
    expect log_on(tab)[0].ends_with("out of turn.")
  })
}

test "a manager frees the claim of someone who has dropped out" with scenarios, test_tabs {
  play(() => {
    Scene { ann, room, .. } = outage_scene()
    take_on(ann, room.files)
    tab = signed_in("manager").open_tab("/")
    press(tab, ["More for Files", "Release their claim", "Release"])
    expect tab.is_visible("Claim Files")
  })
}

test "the site is told when every server has stopped" with scenarios, test_tabs {
  play(() => {
    Scene { ann, room, .. } = outage_scene()
    tab = signed_in("ed").open_tab("/")
    for id in [room.dispatch, room.files, room.database, room.storage] {
      expect not tab.is_visible("Every server has been reported stopped.")
      wait(1m)
      stop(ann, id)
      wait(2s)
    }

    wait(5m)
    expect tab.is_visible("Every server has been reported stopped.")
    expect tab.texts(css(".stats div")).last() == "All off at 09:04 25 min of battery to spare"
  })
}

test "the counts, filters and bars tell a claimed server from a stopped one"
    with scenarios, test_tabs {
  play(() => {
    // With 10 minutes of battery, Dispatch should have started at 08:50, and Database at 08:54.
    Scene { ann, bo, room, .. } = outage_scene(minutes: 10)
    take_on(ann, room.dispatch)
    ann.send(Server.shutdown.report_started(seen_claim(ann, room.dispatch), false))
    stop(bo, room.files)
    take_on(bo, room.storage)

    tab = ann.open_tab("/")
    expect tab.texts(css(".stats div"))[..3]
      == ["Running late 2 Dispatch and Database", "Unclaimed 1", "Stopped 1 of 4"]
    expect statuses_on(tab) == ["Stopping late", "Late", "Stopped", "Will be late"]

    // The scale starts at Database's bar, since Dispatch's now runs from 09:00 to 09:04.
    expect tab.texts(css(".axis span")) == ["08:54", "Now", "09:10"]
    expect first_row_style(tab, ".bar") == "left: 37.5%; width: 25%;"

    tab.click(role(:button, name: "Still running"))
    expect tab.texts(css(".job h3")) == ["Dispatch", "Database", "Storage"]
    tab.click(role(:button, name: "Unclaimed"))
    expect tab.texts(css(".job h3")) == ["Database"]
    tab.click(role(:button, name: "Mine"))
    expect tab.texts(css(".job h3")) == ["Dispatch"]
  })
}
