// The restart list, through the server. The scenes go on from the ticket's: Ed read 30 minutes at
// 09:00:00, Ann reported Dispatch and Files stopped, and Bo had started to stop Database.
import time
import server/scenarios { TestClient, kill, start, wait }
import ./helpers/requests {
  add_machine, conditions, cut_power, live_list, live_outage, remove_machine, restore_power,
  seen_claim, stop, take_on,
}
import ./main { play }
import ./people { invited }
import ./planning { Room, add_room }
import ./power { Answer }
import ./shutdown

with scenarios

pub data Mine { ann: TestClient, bo: TestClient, ed: TestClient, room: Room, outage_id: Text }

// A time on the scene's first day.
pub fn at(time_of_day: Str) -> Moment {
  time.parse("2027-03-01T{time_of_day}Z") else panic("not a time")
}

pub fn wait_until(time_of_day: Str) { wait(at(time_of_day) - Clock.now()) }

pub fn untouched_outage() -> Mine {
  (ann, bo) = (invited("ann", :administrator), invited("bo", :administrator))
  (ed, room) = (invited("ed", :electrician), add_room(ann))
  _ = ed.send(Server.power.enter_reading(none, 30, at("09:00:00"), none))
  Mine { ann, bo, ed, room, outage_id: live_outage(ed).id }
}

pub fn restart_scene(power_back_at: Str = "09:12:00") -> Mine {
  mine = untouched_outage()
  Mine { ann, bo, ed, room, .. } = mine
  stop(ann, room.dispatch)
  stop(ann, room.files)
  take_on(bo, room.database)
  bo.send(Server.shutdown.report_started(seen_claim(bo, room.database), false))
  wait_until(power_back_at)
  restore_power(ed)
  mine
}

test "the power coming back lists what's off and what was stopping, even after a crash" {
  play(() => {
    ed = restart_scene().ed
    kill()
    start([])
    expect conditions(ed) == ["Database unsure", "Files off", "Dispatch off"]
    expect live_list(ed).listed.all((_, listing) => listing.held is none)
  })
}

test "there's no list if nobody reported on a server" {
  play(() => {
    Mine { ann, ed, room, .. } = untouched_outage()
    take_on(ann, room.files)
    restore_power(ed)
    expect conditions(ed) is none
  })
}

test "every server is unsure once the countdown has reached zero" {
  play(() => {
    if each(true, false) {
      expect conditions(restart_scene(power_back_at: "09:30:00").ed)
        == ["Storage unsure", "Database unsure", "Files unsure", "Dispatch unsure"]
    } else {
      expect conditions(restart_scene(power_back_at: "09:29:59").ed)
        == ["Database unsure", "Files off", "Dispatch off"]
    }
  })
}

test "a reading ends the list, and what was unfinished is on each later one" {
  play(() => {
    ed = restart_scene().ed
    for _ in 0..2 {
      wait(31m)
      _ = cut_power(ed, 30)
      expect conditions(ed) is none
      restore_power(ed)
      expect conditions(ed) == ["Database unsure", "Files unsure", "Dispatch unsure"]
    }
  })
}

test "a new power failure forgets what was unfinished" {
  play(() => {
    ed = restart_scene().ed
    wait(1m)
    id = cut_power(ed, 30)
    wait(72h)
    answer = Answer { last: live_outage(ed).reading, choice: :new_failure }
    _ = ed.send(Server.power.enter_reading(id, 30, Clock.now(), answer))
    wait(1m)
    restore_power(ed)
    expect conditions(ed) is none
  })
}

test "removing a server takes it off the list, and removing the last ends the list" {
  play(() => {
    Mine { ann, room, .. } = restart_scene()
    remove_machine(ann, room.storage)
    remove_machine(ann, room.files)
    _ = add_machine(ann, "Switch", 1, [])
    expect conditions(ann) == ["Database unsure", "Dispatch off"]
      and live_list(ann).listed.size == 2
    expect live_list(ann).log.reversed().map(it => it.what) == [
      :list_opened(3), :machine(:removed, "Storage"), :machine(:removed, "Files"),
      :machine(:added, "Switch"),
    ]

    remove_machine(ann, room.database)
    remove_machine(ann, room.dispatch)
    expect conditions(ann) is none
  })
}
