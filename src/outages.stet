// How an outage starts, follows its readings and ends. power.stet decides when.
import calls
import server/backend { Tx }
import ../share/battery { Reading }
import ./alerts
import ./history
import ./outage_log
import ./outage_rows { Outage }
import ./restart_list
import ./state { State }

// Keeps a press that was meant for one outage from landing on the next.
pub fn find(db: State, id: Str) -> Outage {
  if db.outage is some(outage) and outage.id == id { return outage }
  if db.past_outages.get(id) is some(past) and past.ended_at is none {
    fail calls.invalid("That outage is over, since a new power failure was reported.")
  }

  fail calls.invalid("That outage is over, since the power was reported back.")
}

pub fn start(edit db: State, edit tx: Tx, reading: Reading) {
  id = tx.new_id()
  if db.past_outages.has(id) { panic("the store gave out an id twice") }
  alerts.queue_for_administrators(edit tx, :outage, id)
  db.outage = Outage { id, started_at: reading.read_at, reading, reader_id: tx.user_id }

  outage_log.add(edit db, edit tx, :reading(reading))
}

// Logs the reading either way, and returns whether the countdown now follows it.
pub fn follow_if_newer(edit db: State, edit tx: Tx, outage: Outage, reading: Reading) -> Bool {
  if not reading.replaces(outage.reading) {
    outage_log.add(edit db, edit tx, :outdated_reading(reading))
    return false
  }

  db.outage = Outage { ..outage, reading, reader_id: tx.user_id }
  outage_log.add(edit db, edit tx, :reading(reading))
  true
}

// The power is back, so this opens the restart list if there's anything to start.
pub fn end(edit db: State, edit tx: Tx, outage: Outage) {
  outage_log.add(edit db, edit tx, :power_back)
  history.record(edit db, outage, tx.now)
  restart_list.draw_up(edit db, tx.now >= outage.reading.empty_at())
  clear(edit db)
  restart_list.open(edit db, edit tx, outage.id)
}

// Closes an outage whose end nobody reported, and starts another from this reading.
pub fn start_afresh(edit db: State, edit tx: Tx, forgotten: Outage, reading: Reading) {
  outage_log.add(edit db, edit tx, :new_failure(reading.read_at))
  history.record(edit db, forgotten, none)
  clear(edit db)
  db.listed.clear()  // Days may have passed, so nothing that's known of a machine still holds.
  start(edit db, edit tx, reading)
}

fn clear(edit db: State) {
  db.outage = none
  db.claims.clear()
}
