// How the restart list opens and ends. Its unfinished rows stay in `State.listed` through the next
// outage, where those that are :off count as stopped. The list after that is drawn up from them.
import server/backend { Tx }
import ../share/plan { has_id }
import ../share/restart_order { Condition, Listing }
import ./alerts
import ./outage_log
import ./outage_rows { Happening, Restart }
import ./state { State }

// This long after "Power is back", someone may well have started a machine without saying so.
const off_is_trusted_for = 30m

// Lists the machines that may not be running. Call this while the outage's claims still stand.
pub fn draw_up(edit db: State, has_run_out: Bool) {
  claim identical(db, State { ..old db, listed: db.listed })
  claim every id: Text {
    db.listed.row(id)
      == if has_id(db.plan.machines, id) {
        row_after_outage(old db, id, has_run_out)
      } else {
        (old db).listed.row(id)
      }
  }

  ids = db.plan.machines.map(machine => machine.id)
  for done, id in ids {
    invariant identical(db, State { ..old db, listed: db.listed })
    invariant every other: Text {
      db.listed.row(other)
        == if ids[..done].has(other) {
          row_after_outage(old db, other, has_run_out)
        } else {
          (old db).listed.row(other)
        }
    }

    condition = condition_after_outage(db, id, has_run_out) else continue
    db.listed.put(id, Listing { condition })
  }
}

// What NOTES.md says that the list has for a machine in the plan.
pub spec fn row_after_outage(db: State, id: Str, has_run_out: Bool) -> Listing? {
  (held, carried) = (db.claims.row(id), db.listed.row(id))
  was_stopped = held?.stopped_at is not none or carried?.condition == some(:off)
  if was_stopped and not has_run_out { return Listing { condition: :off } }
  if has_run_out or held?.started_at is not none or carried is not none {
    return Listing { condition: :unsure }
  }

  none
}

fn condition_after_outage(db: State, id: Str, has_run_out: Bool) -> Condition? {
  // A machine that lost its power may have crashed, or come on again by itself.
  if has_run_out { return :unsure }

  held = db.claims.get(id)
  if held?.stopped_at is not none or is_still_off(db, id) { return :off }
  if held?.started_at is not none or db.listed.has(id) { :unsure } else { none }
}

// Does nothing if no machine is listed.
pub fn open(edit db: State, edit tx: Tx, outage_id: Str) {
  if db.listed.size() == 0 { return }
  db.restart = Restart { outage_id, opened_at: tx.now }
  outage_log.add(edit db, edit tx, :list_opened(db.listed.size()))
  alerts.queue_for_administrators(edit tx, :restart, outage_id)
}

pub fn end_if_all_back_up(edit db: State, edit tx: Tx) {
  if db.restart is not none and db.listed.all().values().all(listing => listing.is_back_up()) {
    finish(edit db, edit tx, :all_back_up)
  }
}

// Ends the list with every machine running.
pub fn finish(edit db: State, edit tx: Tx, reason: Happening) {
  outage_log.add(edit db, edit tx, reason)
  db.restart = none
  db.listed.clear()
}

// Ends any list that's open, since the power had failed again by `read_at`.
pub fn interrupt(edit db: State, edit tx: Tx, read_at: Moment) {
  is_recent = read_at <= (db.restart?.opened_at else return) + off_is_trusted_for
  outage_log.add(edit db, edit tx, :list_interrupted)
  db.restart = none
  carry_over(edit db, is_recent)
}

fn carry_over(edit db: State, is_recent: Bool) {
  claim identical(db, State { ..old db, listed: db.listed })
  claim every id: Text {
    db.listed.row(id) == row_after_list((old db).listed.row(id), is_recent)
  }

  rows = db.listed.all().to_list()
  for done, (id, listing) in rows {
    invariant identical(db, State { ..old db, listed: db.listed })
    invariant every other: Text {
      db.listed.row(other)
        == if any i in 0..done { rows[i].0 == other } {
          row_after_list((old db).listed.row(other), is_recent)
        } else {
          (old db).listed.row(other)
        }
    }

    if listing.is_back_up() {
      db.listed.remove(id)
    } else if listing.was_claimed or not is_recent {
      db.listed.put(id, Listing { condition: :unsure })
    }
  }
}

// What NOTES.md says that the next outage starts with.
spec fn row_after_list(row: Listing?, is_recent: Bool) -> Listing? {
  listing = row else return none
  if listing.held?.back_up_at is not none { return none }
  is_trusted = listing.condition is :off and not listing.was_claimed and is_recent
  Listing { condition: if is_trusted { :off } else { :unsure } }
}

// What a reading from `read_at` leaves of the list.
pub spec fn is_carried_over(
  before: State,
  after: State,
  read_at: Moment,
  starts_outage: Bool,
) -> Bool {
  after.restart is none and every id: Text {
    after.listed.row(id) == match before.restart {
      some(list) => row_after_list(before.listed.row(id), read_at <= list.opened_at + 30m)
      none => if starts_outage { none } else { before.listed.row(id) }
    }
  }
}

// This is only for an outage that's going on.
pub fn is_still_off(db: State, id: Str) -> Bool { db.listed.get(id)?.condition is some(:off) }

pub fn still_off_ids(db: State) -> List<Text> {
  claim every id: Text {
    result.has(id) == (db.listed.row(id)?.condition == some(:off))
  }

  db.listed.all().keys().filter(id => is_still_off(db, id))
}
