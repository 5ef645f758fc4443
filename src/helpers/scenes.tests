// The scenes that tests start from, and their clock. Each begins just after 09:00 UTC on 1 March.
import time
import server/scenarios { TestClient, wait }
import ../people { invited }
import ../power
import ../shutdown
import ./requests { add_machine, live_outage, restore_power, seen_claim, stop, take_on }

pub fn at(time_of_day: Str, day: Int = 1) -> Moment {
  time.parse("2027-03-{day.zero_pad(2)}T{time_of_day}Z") else panic("not a time")
}

pub fn wait_until(time_of_day: Str, day: Int = 1) { wait(at(time_of_day, day: day) - Clock.now()) }

// Enters a reading that was taken at that time.
pub fn read_battery(client: TestClient, minutes: Int, time_of_day: Str) {
  _ = client.send(Server.power.enter_reading(none, minutes, at(time_of_day), none))
}

pub data Room { dispatch: Text, database: Text, files: Text, storage: Text }

// Most scenes use this plan. Dispatch has to start 20 minutes before the battery runs out, Database
// 16, Files 9 and Storage 6.
//
//     Dispatch (4) → Database (10) → Storage (6)
//                        Files (3) ↗
pub fn add_room(administrator: TestClient) -> Room {
  dispatch = add_machine(administrator, "Dispatch", 4, [])
  files = add_machine(administrator, "Files", 3, [])
  database = add_machine(administrator, "Database", 10, [dispatch])
  storage = add_machine(administrator, "Storage", 6, [database, files])
  Room { dispatch, database, files, storage }
}

// Ann and Bo are administrators, and Ed is the electrician.
pub data Scene { ann: TestClient, bo: TestClient, ed: TestClient, room: Room, outage_id: Text }

// Ed has read the battery at 09:00:00, and nobody has claimed a server.
pub fn outage_scene(minutes: Int = 30) -> Scene {
  (ann, bo) = (invited("ann", :administrator), invited("bo", :administrator))
  (ed, room) = (invited("ed", :electrician), add_room(ann))
  read_battery(ed, minutes, "09:00:00")
  Scene { ann, bo, ed, room, outage_id: live_outage(ed).id }
}

// Ed read 30 minutes, and Ann claimed Dispatch. At 09:05:00 he read 24 but sent 4, and it's now
// 09:06:00.
pub fn mistyped_scene() -> Scene {
  scene = outage_scene()
  take_on(scene.ann, scene.room.dispatch)
  wait_until("09:05:00")
  read_battery(scene.ed, 4, "09:05:00")
  wait_until("09:06:00")
  scene
}

// Ed read 45 minutes, and Ann reported Dispatch stopped. The mail about the outage has gone.
pub fn forgotten_scene() -> Scene {
  scene = outage_scene(minutes: 45)
  stop(scene.ann, scene.room.dispatch)
  wait(1m)
  scene
}

// Ed read 30 minutes. Ann had reported Dispatch and Files stopped, and Bo had started to stop
// Database, when Ed said that the power was back.
pub fn restart_scene(power_back_at: Str = "09:12:00") -> Scene {
  scene = outage_scene()
  Scene { ann, bo, ed, room, .. } = scene
  stop(ann, room.dispatch)
  stop(ann, room.files)
  take_on(bo, room.database)
  bo.send(Server.shutdown.report_started(seen_claim(bo, room.database), false))
  wait_until(power_back_at)
  restore_power(ed)
  scene
}
