// What `State.rules` asks of every change. These don't use access.stet, so that one slip can't get
// past both.
import server/saved_state { Tx }
import ./roles { Role }
import ./state { State }

pub fn names_are_own(before: State, after: State, tx: Tx) -> Bool {
  tx.role >= Role.administrator.rank
    or after.names.all_changes(before.names, (user_id, _, _) => user_id == tx.user_id)
}

pub fn only_administrators_plan(before: State, after: State, tx: Tx) -> Bool {
  tx.role >= Role.administrator.rank
    or (after.plan == before.plan
      and after.instructions.all_changes(before.instructions, (_, _, _) => false))
}

pub fn observers_only_watch(before: State, after: State, tx: Tx) -> Bool {
  tx.role >= Role.electrician.rank or after.outage == before.outage
}

// The countdown never goes back to an older reading, and no reading that's logged is newer than
// its.
pub fn follows_newest_reading(before: State, after: State) -> Bool {
  followed = after.outage?.reading else return true
  if before.outage is some(earlier) and followed.read_at < earlier.reading.read_at { return false }

  after.log.all_changes(before.log, (_, _, event) => match event?.what {
    some(:reading(logged)) | some(:outdated_reading(logged)) => logged.read_at <= followed.read_at
    else => true
  })
}

pub fn reading_is_not_ahead(before: State, after: State, tx: Tx) -> Bool {
  followed = after.outage?.reading else return true
  before.outage?.reading == followed or followed.read_at <= tx.now
}

// Nothing is edited or removed. A new line in the log is for the outage that's going on, and says
// truly who added it and when.
pub fn history_is_kept(before: State, after: State, tx: Tx) -> Bool {
  after.past_outages.all_old_rows(before.past_outages, _ => false)
    and after.log.all_changes(before.log, (key, old_event, new_event) => {
      old_event is none
        and new_event is some(event)
        and event.user_id == tx.user_id
        and event.at == tx.now
        and (before.outage?.id == key.0 or after.outage?.id == key.0)
    })
}

pub fn claims_are_own(before: State, after: State, tx: Tx) -> Bool {
  after.claims.all_new_values(
    before.claims,
    held => held.holder_id,
    holder_id => {
      holder_id == tx.user_id and tx.role >= Role.administrator.rank and after.outage is not none
    },
  )
}

// A claim never passes from one person to another. It goes when its holder or a manager releases
// it, or when the outage ends.
pub fn claims_are_respected(before: State, after: State, tx: Tx) -> Bool {
  after.claims.all_changes(before.claims, (_, old_claim, new_claim) => {
    holder_id = old_claim?.holder_id else return true
    match new_claim {
      some(edited) => holder_id == tx.user_id and edited.holder_id == holder_id
      none => holder_id == tx.user_id or tx.role >= Role.manager.rank or after.outage is none
    }
  })
}
