// How the restart list opens and ends. Its unfinished rows stay in `State.listed` through the next
// outage, and the list after that is drawn up from them.
import server/backend { Tx }
import ../share/restart_order { Condition, Listing }
import ./alerts
import ./outage_log
import ./outage_rows { Happening, Restart }
import ./state { State }

// Lists the machines that may not be running. Call this while the outage's claims still stand.
pub fn draw_up(edit db: State, has_run_out: Bool) {
  for id in db.plan.machines.map(machine => machine.id) {
    condition = condition_after_outage(db, id, has_run_out) else continue
    db.listed.put(id, Listing { condition })
  }
}

fn condition_after_outage(db: State, id: Str, has_run_out: Bool) -> Condition? {
  // A machine that lost its power may have crashed, or come on again by itself.
  if has_run_out { return :unsure }

  held = db.claims.get(id)
  if held?.stopped_at is not none { return :off }
  if held?.started_at is not none or db.listed.has(id) { :unsure } else { none }
}

// Does nothing if no machine is listed.
pub fn open(edit db: State, edit tx: Tx, outage_id: Str) {
  if db.listed.size() == 0 { return }
  db.restart = Restart { outage_id, opened_at: tx.now }
  outage_log.add(edit db, edit tx, :list_opened(db.listed.size()))
  alerts.queue_for_administrators(edit tx, :restart, outage_id)
}

pub fn end_if_all_back_up(edit db: State, edit tx: Tx) {
  if db.restart is not none and db.listed.all().values().all(listing => listing.is_back_up()) {
    finish(edit db, edit tx, :all_back_up)
  }
}

// Ends the list with every machine running.
pub fn finish(edit db: State, edit tx: Tx, reason: Happening) {
  outage_log.add(edit db, edit tx, reason)
  db.restart = none
  db.listed.clear()
}

// Ends any list that's open, since the power has failed again.
pub fn interrupt(edit db: State, edit tx: Tx) {
  if db.restart is none { return }
  outage_log.add(edit db, edit tx, :list_interrupted)
  db.restart = none
  for (id, listing) in db.listed.all().to_list() {
    if listing.is_back_up() {
      db.listed.remove(id)
    } else {
      db.listed.put(id, Listing { condition: :unsure })
    }
  }
}
