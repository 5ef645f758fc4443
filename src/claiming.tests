// What's the same about a claim in an outage and on the restart list, and what differs.
import test_tabs { css }
import server/scenarios { wait }
import ./account { signed_in }
import ./helpers/requests {
  releasing, reporting_up, restore_power, seen_claim, stop, take_on, take_up,
}
import ./helpers/scenes { Scene, outage_scene, wait_until }
import ./helpers/tabs { log_on, press }
import ./main { play }
import ./shutdown

with scenarios

test "a manager is told what releasing someone's claim will do" with test_tabs {
  play(() => {
    Scene { ann, ed, room, .. } = outage_scene()
    take_on(ann, room.dispatch)
    tab = signed_in("manager").open_tab("/")
    press(tab, ["More for Dispatch", "Release their claim"])
    expect tab.is_visible("Release ann's claim on Dispatch?")
    expect tab.is_visible("It will count as running, and any administrator can claim it.")
    press(tab, ["Cancel"])
    expect seen_claim(ann, room.dispatch).value.holder_id == ann.send(Server.account.me()).id

    stop(ann, room.dispatch)
    restore_power(ed)
    take_up(ann, room.dispatch)
    wait(2s)
    press(tab, ["More for Dispatch", "Release their claim"])
    expect tab.is_visible("Release ann's claim on Dispatch?")
    expect tab.is_visible("It won't count as back up, and any administrator can claim it.")
  })
}

test "a report that's out of turn asks first, and names what it should wait for" with test_tabs {
  play(() => {
    Scene { ann, ed, .. } = outage_scene()
    tab = ann.open_tab("/")
    press(tab, ["Claim Storage", "Stopped Storage"])
    expect tab.is_visible("Stop Storage out of turn?")
    press(tab, ["Cancel"])
    expect log_on(tab)[0] == "ann claimed Storage."
    tab.close()

    wait_until("09:31:00")
    restore_power(ed)
    later = ann.open_tab("/")
    expect later.texts(css(".job-condition")) == ["Unsure", "Unsure", "Unsure", "Unsure"]
    press(later, ["Claim Dispatch", "Back up Dispatch"])
    expect later.is_visible("Report Dispatch back up out of turn?")
    expect later.is_visible("It should wait for Database and Storage to be back up.")
  })
}

test "someone who doesn't hold a server, or no longer does, is told why they can't act on it" {
  play(() => {
    Scene { ann, bo, ed, room, .. } = outage_scene()
    (release, report, once_freed) = if each(true, false) {
      take_on(ann, room.dispatch)
      seen = seen_claim(ann, room.dispatch)
      (
        Server.shutdown.release(seen),
        Server.shutdown.report_stopped(seen, false),
        "That claim has been released, or the outage is over.",
      )
    } else {
      stop(ann, room.dispatch)
      restore_power(ed)
      take_up(ann, room.dispatch)
      (
        releasing(ann, room.dispatch),
        reporting_up(ann, room.dispatch),
        "That claim has been released.",
      )
    }

    expect bo.send(release) fails e
      and e.message == "Only its holder or a manager can release a claim."
    expect bo.send(report) fails e and e.message == "Someone else has claimed that server."
    signed_in("manager").send(release)
    expect ann.send(report) fails e and e.message == once_freed
  })
}

test "a manager's first try at a release is stopped if the holder has reported meanwhile"
    with test_tabs {
  play(() => {
    Scene { ann, ed, room, .. } = outage_scene()
    is_restart = each(false, true)
    if is_restart {
      for id in [room.dispatch, room.files] { stop(ann, id) }
      restore_power(ed)
      take_up(ann, room.dispatch)
    } else {
      take_on(ann, room.dispatch)
    }

    tab = signed_in("manager").open_tab("/")
    press(tab, ["More for Dispatch", "Release their claim"])
    if is_restart { ann.send(reporting_up(ann, room.dispatch)) } else { stop(ann, room.dispatch) }
    press(tab, ["Release"])
    expect not tab.is_visible("Claim Dispatch") and tab.has_text(css("body"), "has changed")
    press(tab, ["More for Dispatch", "Release their claim", "Release"])
    expect tab.is_visible("Claim Dispatch")
  })
}
