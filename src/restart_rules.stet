// What `State.rules` and `State.invariants` ask of the restart list, and of what it leaves to the
// next outage. These don't use access.stet or restart_list.stet, so that one slip can't get past
// both.
import server/saved_state { Tx }
import ../share/plan { has_id }
import ../share/restart_order { Listing }
import ./outage_rows { Happening }
import ./roles { Role }
import ./state { State }
import ./state_rules { ends_outage, is_kept_or_now }

fn is_off_and_untouched(row: Listing?) -> Bool {
  row is some(listing) and listing.condition is :off and not listing.was_claimed
}

// A machine only gets such a row when an outage ends with battery left, and it had been reported
// stopped. It can't get one back once it has been claimed, or its row has gone.
pub fn off_means_reported_stopped(before: State, after: State, tx: Tx) -> Bool {
  after.listed.all_changes(before.listed, (id, old_row, new_row) => {
    not is_off_and_untouched(new_row)
      or is_off_and_untouched(old_row)
      or (before.claims.get(id)?.stopped_at is not none
        and after.outage is none
        and before.outage is some(ended)
        and tx.now < ended.reading.empty_at())
  })
}

// An outage begins with a machine still off only soon after the list opened. So one that takes
// another's place begins with none.
pub fn still_off_only_soon_after(before: State, after: State) -> Bool {
  started = after.outage else return true
  before.outage?.id == started.id
    or (before.restart is some(list) and started.reading.read_at <= list.opened_at + 30m)
    or is_none_off(after)
}

fn is_none_off(db: State) -> Bool {
  claim result == every id: Text { db.listed.row(id)?.condition != some(:off) }

  db.listed.all().to_list().all(((_, listing)) => listing.condition is :unsure)
}

pub fn listed_machines_are_remembered(before: State, after: State, tx: Tx) -> Bool {
  is_new_failure = ends_outage(before, after) and after.outage is not none
  are_all_running =
    tx.role >= Role.manager.rank and adds_to_restart_log(before, after, :all_running)
  after.listed.all_changes(before.listed, (id, old_row, new_row) => {
    (some(listing), none) = (old_row, new_row) else return true
    listing.is_back_up()
      or is_new_failure
      or are_all_running
      or not has_id(after.plan.machines, id)
      or is_reported_running(before, after, tx, id, listing)
  })
}

// Whether the change logs a report that this machine is running, from someone who may make one.
fn is_reported_running(before: State, after: State, tx: Tx, id: Str, listing: Listing) -> Bool {
  name = before.plan.machine(id)?.name else return false
  if tx.role < Role.administrator.rank { return false }
  if before.outage is some(outage) {
    return listing.condition is :off
      and state_rules.adds_to_outage_log(before, after, outage.id, :machine(:running, name))
  }

  // The last report ends the list, so it's never saved in its row.
  listing.held?.holder_id == tx.user_id
    and (adds_to_restart_log(before, after, :machine(:back_up, name))
      or adds_to_restart_log(before, after, :machine(:back_up_out_of_turn, name)))
}

fn adds_to_restart_log(before: State, after: State, what: Happening) -> Bool {
  not after.restart_log.all_changes(before.restart_log, (_, _, event) => event?.what != what)
}

// The same as in an outage. A claim is made by an administrator for themselves, only they report on
// it, and it goes when they or a manager release it, or when the list ends.
pub fn claims_are_own_and_respected(before: State, after: State, tx: Tx) -> Bool {
  after.listed.all_changes(before.listed, (_, old_row, new_row) => {
    (old_claim, new_claim) = (old_row?.held, new_row?.held)
    if old_claim == new_claim { return true }
    held = new_claim
      else return old_claim?.holder_id == tx.user_id
        or tx.role >= Role.manager.rank
        or after.restart is none

    tx.role >= Role.administrator.rank
      and held.holder_id == tx.user_id
      and (old_claim?.holder_id else tx.user_id) == tx.user_id
      and held.claimed_at == (old_claim?.claimed_at else tx.now)
      and is_kept_or_now(held.back_up_at, old_claim?.back_up_at, tx.now)
  })
}

// A list opens only as its outage ends, and keeps its time.
pub fn lists_follow_their_outage(before: State, after: State, tx: Tx) -> Bool {
  list = after.restart else return true
  before.restart == list or (before.outage?.id == list.outage_id and list.opened_at == tx.now)
}

// A new line is for the list that's open, and says truly who added it and when.
pub fn log_is_kept(before: State, after: State, tx: Tx) -> Bool {
  after.restart_log.all_changes(before.restart_log, (key, old_event, new_event) => {
    old_event is none
      and new_event is some(event)
      and event.user_id == tx.user_id
      and event.at == tx.now
      and (before.restart?.outage_id == key.0 or after.restart?.outage_id == key.0)
  })
}

// ## Invariants
// There's at most one row for each machine in the plan, so these look at them all.

// Otherwise a row would be on no list that anyone sees.
pub fn rows_are_on_a_list(after: State) -> Bool {
  (after.outage is none or after.restart is none)
    and after.listed.all().to_list().all(((id, _)) => {
      has_id(after.plan.machines, id) and (after.outage is not none or after.restart is not none)
    })
}

// During an outage, a row has no claim from the list. One that's still off has never had one, and
// has none from the outage.
pub fn still_off_is_unclaimed(after: State) -> Bool {
  after.outage is none or after.listed.all().to_list().all(((id, listing)) => {
    listing.held is none
      and (listing.condition is :unsure or not (listing.was_claimed or after.claims.has(id)))
  })
}
