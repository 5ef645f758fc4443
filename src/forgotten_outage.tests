// A reading that comes long after the last one, when nobody has said that the power was back.
import server/scenarios { wait }
import ./main { play }
import ./people { invited }
import ./planning { add_machine }
import ./power { live_outage, reading }
import ./shutdown { stop }

test "a reading that comes the next day doesn't join the old outage unasked" with scenarios {
  play(() => {
    (ann, ed) = (invited("ann", :administrator), invited("ed", :electrician))
    database = add_machine(ann, "Database", 10, [])
    _ = ed.send(reading(45))
    stop(ann, database)
    before = live_outage(ed)
    wait(20h)
    _ = ed.send(reading(40, outage_id: each(none, some(before.id))))
    expect live_outage(ed) == before
  })
}
