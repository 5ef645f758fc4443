// Claims and reports on the restart list.
import server/scenarios { kill, start, wait }
import ./account { signed_in }
import ./helpers/requests {
  bring_up, conditions, cut_power, live_list, race, releasing, remove_machine, reporting_up,
  restore_power, stop, take_up, undoing,
}
import ./helpers/scenes { Scene, outage_scene, restart_scene }
import ./main { play }
import ./people { id_of }

with scenarios

test "of two administrators who claim a listed server at once, just one gets it" {
  play(() => {
    Scene { ann, bo, room, outage_id, .. } = restart_scene()
    claiming = Server.restart.claim_machine(outage_id, room.database)
    simulate(only: [], () => {
      [has_ann_won, has_bo_won] = race([(ann, claiming), (bo, claiming)]) else never
      expect has_ann_won != has_bo_won
      expect live_list(ann).holders.values() == [if has_ann_won { "ann" } else { "bo" }]
    })
  })
}

test "nobody else can take a listed server or report on it, even after a crash" {
  play(() => {
    Scene { ann, bo, ed, room, .. } = restart_scene()
    take_up(ann, room.files)
    kill()
    start([])
    for other in [copy bo, signed_in("manager")] {
      expect take_up(other, room.files) fails e and e.message == "ann has already claimed Files."
      expect other.send(reporting_up(other, room.files)) fails e and e.kind is :forbidden
      expect other.send(undoing(other, room.files)) fails e and e.kind is :forbidden
    }

    expect bo.send(releasing(bo, room.files)) fails e and e.kind is :forbidden
    expect take_up(ed, room.database) fails e and e.kind is :forbidden
    expect take_up(bo, room.storage) fails e
      and e.message == "That server isn't on the restart list."
  })
}

test "a demoted holder can't report, and a manager frees the server unless they've missed a report" {
  play(() => {
    Scene { ann, bo, room, .. } = restart_scene()
    take_up(ann, room.files)
    (manager, stale) = (signed_in("manager"), releasing(ann, room.files))
    ann.send(reporting_up(ann, room.files))
    manager.send(Server.people.set_role(id_of(manager, "ann"), :electrician))
    expect ann.send(undoing(ann, room.files)) fails e and e.kind is :forbidden
    expect manager.send(stale) fails e and e.code == "changed_elsewhere"
    manager.send(releasing(manager, room.files))
    expect live_list(bo).listed.get(room.files) == Listing { condition: :off, was_claimed: true }
  })
}

test "reporting out of turn has to be deliberate, and is logged as such" {
  play(() => {
    Scene { ann, room, .. } = restart_scene()
    expect bring_up(ann, room.dispatch) fails e
      and e.message == "Dispatch has to wait for Database."
    bring_up(ann, room.dispatch, even_out_of_turn: true)
    expect live_list(ann).log[0].what == :machine(:back_up_out_of_turn, "Dispatch")
    bring_up(ann, room.database, even_out_of_turn: each(false, true))
    expect live_list(ann).log[0].what == :machine(:back_up, "Database")
  })
}

test "a server that's back up is left off the next list, unless that was taken back" {
  play(() => {
    Scene { ann, ed, room, .. } = restart_scene()
    for id in [room.database, room.files] { bring_up(ann, id) }
    ann.send(undoing(ann, room.files))
    wait(1h)
    _ = cut_power(ed, 30)
    restore_power(ed)
    expect conditions(ed) == ["Files unsure", "Dispatch unsure"]
  })
}

test "only a manager can say that all are running, and nothing is then carried over" {
  play(() => {
    Scene { ann, bo, ed, room, outage_id } = restart_scene()
    take_up(bo, room.database)
    confirming = Server.restart.confirm_all_running(outage_id)
    expect ann.send(confirming) fails e and e.kind is :forbidden
    signed_in("manager").send(confirming)
    expect conditions(ed) is none
    wait(1m)
    _ = cut_power(ed, 30)
    restore_power(ed)
    expect conditions(ed) is none
  })
}

test "a press that was meant for an ended list doesn't land on the next" {
  play(() => {
    Scene { ed, room, outage_id, .. } = restart_scene()
    manager = signed_in("manager")
    take_up(manager, room.files)
    stale = [
      Server.restart.claim_machine(outage_id, room.database),
      Server.restart.confirm_all_running(outage_id),
      reporting_up(manager, room.files),
      undoing(manager, room.files),
      releasing(manager, room.files),
    ]
    wait(1m)
    _ = cut_power(ed, 30)
    if each(false, true) { restore_power(ed) }
    for call in stale {
      expect manager.send(call) fails e and e.message == "That restart list has ended."
    }
  })
}

test "a server waits for one beyond a running server, until that's released and removed" {
  play(() => {
    Scene { ann, bo, ed, room, .. } = outage_scene()
    stop(ann, room.dispatch)
    stop(ann, room.storage, even_out_of_turn: true)
    restore_power(ed)
    expect bring_up(ann, room.dispatch) fails e and e.message == "Dispatch has to wait for Storage."

    take_up(bo, room.storage)
    expect remove_machine(ann, room.storage) fails e and e.message.contains("has been claimed")
    bo.send(releasing(bo, room.storage))
    remove_machine(ann, room.storage)
    expect conditions(ed) == ["Dispatch off"] and live_list(ed).listed.size == 1
    ann.send(reporting_up(ann, room.dispatch))
    expect conditions(ed) is none
  })
}

test "an administrator is sent how to start the servers that they hold and that aren't up" {
  play(() => {
    Scene { ann, bo, ed, room, .. } = restart_scene()
    take_up(ann, room.dispatch)
    bring_up(ann, room.files)
    take_up(bo, room.database)
    sent = ann.send(Server.restart.my_instructions())
    expect sent.size == 1 and sent.get(room.dispatch) == "ipmi Dispatch poweron"
    expect ed.send(Server.restart.my_instructions()) fails e and e.kind is :forbidden
  })
}
