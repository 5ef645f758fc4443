// How the restart list opens and ends. Its unfinished rows stay in `State.listed` through the next
// outage, where those that are :off count as stopped. The list after that is drawn up from them.
import server/backend { Tx }
import ../share/restart_order { Condition, Listing }
import ./alerts
import ./outage_log
import ./outage_rows { Happening, Restart }
import ./state { State }

// After this long, someone may well have started a machine without saying so.
const off_is_trusted_for = 30m

// Lists the machines that may not be running. Call this while the outage's claims still stand.
pub fn draw_up(edit db: State, has_run_out: Bool) {
  for id in db.plan.machines.map(machine => machine.id) {
    condition = condition_after_outage(db, id, has_run_out) else continue
    db.listed.put(id, Listing { condition })
  }
}

fn condition_after_outage(db: State, id: Str, has_run_out: Bool) -> Condition? {
  // A machine that lost its power may have crashed, or come on again by itself.
  if has_run_out { return :unsure }

  held = db.claims.get(id)
  if held?.stopped_at is not none or is_still_off(db, id) { return :off }
  if held?.started_at is not none or db.listed.has(id) { :unsure } else { none }
}

// Does nothing if no machine is listed.
pub fn open(edit db: State, edit tx: Tx, outage_id: Str) {
  if db.listed.size() == 0 { return }
  db.restart = Restart { outage_id, opened_at: tx.now }
  outage_log.add(edit db, edit tx, :list_opened(db.listed.size()))
  alerts.queue_for_administrators(edit tx, :restart, outage_id)
}

pub fn end_if_all_back_up(edit db: State, edit tx: Tx) {
  if db.restart is not none and db.listed.all().values().all(listing => listing.is_back_up()) {
    finish(edit db, edit tx, :all_back_up)
  }
}

// Ends the list with every machine running.
pub fn finish(edit db: State, edit tx: Tx, reason: Happening) {
  outage_log.add(edit db, edit tx, reason)
  db.restart = none
  db.listed.clear()
}

// Ends any list that's open, since the power had failed again by `read_at`.
pub fn interrupt(edit db: State, edit tx: Tx, read_at: Moment) {
  is_recent = read_at <= (db.restart?.opened_at else return) + off_is_trusted_for
  outage_log.add(edit db, edit tx, :list_interrupted)
  db.restart = none
  for (id, listing) in db.listed.all().to_list() {
    if listing.is_back_up() {
      db.listed.remove(id)
    } else if listing.was_claimed or not is_recent {
      db.listed.put(id, Listing { condition: :unsure })
    }
  }
}

// This is only for an outage that's going on.
pub fn is_still_off(db: State, id: Str) -> Bool { db.listed.get(id)?.condition is some(:off) }

pub fn still_off_ids(db: State) -> List<Text> {
  db.listed.all().keys().filter(id => is_still_off(db, id))
}
