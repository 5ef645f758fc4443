// What `State.rules` and `State.invariants` ask of every change, apart from what's in
// correction_rules.stet and restart_rules.stet. These don't use access.stet, so that one slip can't
// get past both.
import server/saved_state { Tx }
import ../share/battery { Reading }
import ../share/names
import ../share/plan { has_id }
import ./correction_rules { corrects_countdown }
import ./outage_rows { Happening, PastOutage }
import ./roles { Role }
import ./state { State }

pub fn names_are_own(before: State, after: State, tx: Tx) -> Bool {
  tx.role >= Role.administrator.rank
    or after.names.all_changes(before.names, (user_id, _, _) => user_id == tx.user_id)
}

// This leaves alone the names that an earlier release saved.
pub fn user_names_are_distinct(before: State, after: State) -> Bool {
  after.names.all_changes(before.names, (user_id, old_name, new_name) => {
    name = new_name else return true
    old_name == name
      or (not names.is_blank(name)
        and after.names.all()
          .to_list()
          .all(((other_id, other)) => other_id == user_id or names.key(other) != names.key(name)))
  })
}

pub fn only_administrators_plan(before: State, after: State, tx: Tx) -> Bool {
  tx.role >= Role.administrator.rank
    or (after.plan == before.plan
      and after.instructions.all_changes(before.instructions, (_, _, _) => false))
}

// This leaves alone the names that an earlier release saved.
pub fn machine_names_are_distinct(before: State, after: State) -> Bool {
  after.plan.machines.all(machine => {
    before.plan.machines.any(was => was.id == machine.id and was.name == machine.name)
      or (not names.is_blank(machine.name)
        and after.plan.machines.all(
          other => other.id == machine.id or names.key(other.name) != names.key(machine.name)
        ))
  })
}

// This leaves alone the names that an earlier release saved.
pub fn new_names_have_no_override(before: State, after: State) -> Bool {
  after.names.all_new_values(before.names, name => name, name => not names.has_override(name))
    and after.plan.machines.all(machine => {
      before.plan.machines.any(was => was.id == machine.id and was.name == machine.name)
        or not names.has_override(machine.name)
    })
}

pub fn observers_only_watch(before: State, after: State, tx: Tx) -> Bool {
  tx.role >= Role.electrician.rank
    or (after.outage == before.outage
      and after.restart == before.restart
      and after.listed.all_changes(before.listed, (_, _, _) => false))
}

// The countdown never goes back to an older reading, or up to a higher one from the same instant.
// Nor is a reading logged that it should have followed and doesn't. Where a correction moves it is
// left to `correction_rules.countdown_follows`, here and in `countdown_is_logged`.
pub fn follows_newest_reading(before: State, after: State) -> Bool {
  followed = after.outage?.reading else (before.outage?.reading else return true)
  if before.outage is some(earlier)
      and not (prevails(followed, earlier.reading) or corrects_countdown(before, after)) {
    return false
  }

  after.log.all_changes(before.log, (_, _, event) => match event?.what {
    some(:reading(logged)) => logged == followed
    some(:outdated_reading(logged)) => prevails(followed, logged)
    else => true
  })
}

// This doesn't use `Reading.replaces`, which it's here to check.
fn prevails(followed: Reading, other: Reading) -> Bool {
  if followed.read_at == other.read_at {
    followed.minutes <= other.minutes
  } else {
    followed.read_at > other.read_at
  }
}

// The countdown only starts or moves with a line in the log that has the same reading, and the
// board names the person who entered it.
pub fn countdown_is_logged(before: State, after: State, tx: Tx) -> Bool {
  outage = after.outage else return true
  before.outage == outage
    or (outage.reader_id == tx.user_id
      and adds_to_outage_log(before, after, outage.id, :reading(outage.reading)))
    or corrects_countdown(before, after)
}

pub fn adds_to_outage_log(before: State, after: State, outage_id: Str, what: Happening) -> Bool {
  not after.log.all_changes(
    before.log,
    (key, _, event) => key.0 != outage_id or event?.what != what,
  )
}

pub fn reading_is_not_ahead(before: State, after: State, tx: Tx) -> Bool {
  followed = after.outage?.reading else return true
  before.outage?.reading.read_at == followed.read_at or followed.read_at <= tx.now
}

// Nothing is edited or removed. A new line in the log is for the outage that's going on, and says
// truly who added it and when.
pub fn history_is_kept(before: State, after: State, tx: Tx) -> Bool {
  after.past_outages.all_old_rows(before.past_outages, _ => false)
    and after.log.all_changes(before.log, (key, old_event, new_event) => {
      old_event is none
        and new_event is some(event)
        and event.user_id == tx.user_id
        and event.at == tx.now
        and (before.outage?.id == key.0 or after.outage?.id == key.0)
    })
}

// Whether the change ends the outage that was going on, or puts another in its place.
pub fn ends_outage(before: State, after: State) -> Bool {
  before.outage is some(earlier) and after.outage?.id != earlier.id
}

// An outage keeps its start. It ends only with a line in its log that says why, and a new record in
// History.
pub fn outages_end_on_record(before: State, after: State) -> Bool {
  earlier = before.outage else return true
  reason: Happening = match after.outage {
    some(outage) if outage.id == earlier.id => return outage.started_at == earlier.started_at
    some(next) => :new_failure(next.started_at)
    none => :power_back
  }

  adds_to_outage_log(before, after, earlier.id, reason)
    and after.past_outages.has(earlier.id)
    and not before.past_outages.has(earlier.id)
}

// The new outage starts at its first reading.
pub fn is_replaced_only_after_gap(before: State, after: State) -> Bool {
  (some(earlier), some(next)) = (before.outage, after.outage) else return true
  next.id == earlier.id
    or (next.started_at == next.reading.read_at and next.started_at > earlier.reading.read_at + 30m)
}

// A new record is of the outage that has just ended, and has each server and claim as they stood.
// It has an end just if the power was reported back.
pub fn records_are_true(before: State, after: State, tx: Tx) -> Bool {
  ended_at: Moment? = if after.outage is none { tx.now } else { none }
  after.past_outages.all_changes(before.past_outages, (id, _, new_record) => {
    record = new_record else return true
    before.outage is some(ended)
      and ends_outage(before, after)
      and id == ended.id
      and record.started_at == ended.started_at
      and record.ended_at == ended_at
      and record.last_reading == ended.reading
      and has_each_outcome(record, before)
  })
}

fn has_each_outcome(record: PastOutage, before: State) -> Bool {
  machines = before.plan.machines
  record.outcomes.size == machines.size and every i, outcome in record.outcomes {
    outcome.name == machines[i].name
      and outcome.minutes == machines[i].minutes
      and outcome.held == before.claims.get(machines[i].id)
      and outcome.is_still_off == (before.listed.get(machines[i].id)?.condition == some(:off))
  }
}

pub fn claims_are_own(before: State, after: State, tx: Tx) -> Bool {
  after.claims.all_new_values(
    before.claims,
    held => held.holder_id,
    holder_id => {
      holder_id == tx.user_id and tx.role >= Role.administrator.rank and after.outage is not none
    },
  )
}

// A claim never passes from one person to another, and its holder can only report while they're an
// administrator. It goes when its holder or a manager releases it, or when the outage ends.
pub fn claims_are_respected(before: State, after: State, tx: Tx) -> Bool {
  after.claims.all_changes(before.claims, (_, old_claim, new_claim) => {
    holder_id = old_claim?.holder_id else return true
    match new_claim {
      some(edited) => holder_id == tx.user_id
        and edited.holder_id == holder_id
        and tx.role >= Role.administrator.rank
      none => holder_id == tx.user_id or tx.role >= Role.manager.rank or ends_outage(before, after)
    }
  })
}

// A report can be taken back, but not given another time, which could hide that a server is late.
pub fn reports_are_dated_now(before: State, after: State, tx: Tx) -> Bool {
  after.claims.all_changes(before.claims, (_, old_claim, new_claim) => {
    held = new_claim else return true
    held.claimed_at == (old_claim?.claimed_at else tx.now)
      and is_kept_or_now(held.started_at, old_claim?.started_at, tx.now)
      and is_kept_or_now(held.stopped_at, old_claim?.stopped_at, tx.now)
  })
}

pub fn is_kept_or_now(reported: Moment?, previous: Moment?, now: Moment) -> Bool {
  reported is none or reported == (previous else now)
}

// ## Invariants
// These look only at what has changed. Together they keep `State.is_valid` true.

// The table allows one claim for each key, and the board goes by `machine_id`, so the two must
// agree.
pub fn claims_match_their_keys(before: State, after: State) -> Bool {
  after.claims.all_changes(before.claims, (id, old_claim, new_claim) => {
    match (old_claim, new_claim) {
      (_, none) => true
      (none, some(added)) => added.machine_id == id
      (some(held), some(edited)) => edited.machine_id == held.machine_id
    }
  })
}

// This can be broken by adding a claim, or by removing a server.
pub fn claimed_machines_are_in_plan(before: State, after: State) -> Bool {
  after.claims.all_changes(
    before.claims,
    (id, old_claim, _) => old_claim is not none or has_id(after.plan.machines, id),
  )
    and before.plan.machines.all(
      machine => not after.claims.has(machine.id) or has_id(after.plan.machines, machine.id)
    )
}

pub fn claims_end_with_outage(before: State, after: State) -> Bool {
  if ends_outage(before, after) { return after.claims.size() == 0 }
  if after.outage is not none { return true }
  after.claims.all_changes(before.claims, (_, old_claim, _) => old_claim is not none)
}
