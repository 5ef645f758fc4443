// The restart list, through the server.
import server/scenarios { kill, start, wait }
import ../share/receipts { Answer }
import ./helpers/requests {
  add_machine, conditions, cut_power, live_list, live_outage, remove_machine, restore_power,
  take_on,
}
import ./helpers/scenes { Scene, outage_scene, restart_scene }
import ./main { play }
import ./power

with scenarios

test "the power coming back lists what's off and what was stopping, even after a crash" {
  play(() => {
    ed = restart_scene().ed
    kill()
    start([])
    expect conditions(ed) == ["Database unsure", "Files off", "Dispatch off"]
    expect live_list(ed).listed.all((_, listing) => listing.held is none)
  })
}

test "there's no list if nobody reported on a server" {
  play(() => {
    Scene { ann, ed, room, .. } = outage_scene()
    take_on(ann, room.files)
    restore_power(ed)
    expect conditions(ed) is none
  })
}

test "every server is unsure once the countdown has reached zero" {
  play(() => {
    if each(true, false) {
      expect conditions(restart_scene(power_back_at: "09:30:00").ed)
        == ["Storage unsure", "Database unsure", "Files unsure", "Dispatch unsure"]
    } else {
      expect conditions(restart_scene(power_back_at: "09:29:59").ed)
        == ["Database unsure", "Files off", "Dispatch off"]
    }
  })
}

test "a reading ends the list, and what was unfinished is on each later one" {
  play(() => {
    ed = restart_scene().ed
    for _ in 0..2 {
      wait(31m)
      _ = cut_power(ed, 30)
      expect conditions(ed) is none
      restore_power(ed)
      expect conditions(ed) == ["Database unsure", "Files unsure", "Dispatch unsure"]
    }
  })
}

test "a new power failure forgets what was unfinished" {
  play(() => {
    ed = restart_scene().ed
    wait(1m)
    id = cut_power(ed, 30)
    wait(72h)
    answer = Answer { last: live_outage(ed).reading, choice: :new_failure }
    _ = ed.send(Server.power.enter_reading(id, 30, Clock.now(), answer))
    wait(1m)
    restore_power(ed)
    expect conditions(ed) is none
  })
}

test "removing a server takes it off the list, and removing the last ends the list" {
  play(() => {
    Scene { ann, room, .. } = restart_scene()
    remove_machine(ann, room.storage)
    remove_machine(ann, room.files)
    _ = add_machine(ann, "Switch", 1, [])
    expect conditions(ann) == ["Database unsure", "Dispatch off"]
      and live_list(ann).listed.size == 2
    expect live_list(ann).log.reversed().map(it => it.what) == [
      :list_opened(3), :machine(:removed, "Storage"), :machine(:removed, "Files"),
      :machine(:added, "Switch"),
    ]

    remove_machine(ann, room.database)
    remove_machine(ann, room.dispatch)
    expect conditions(ann) is none
  })
}
