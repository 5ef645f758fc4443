// Claiming a machine during an outage, and reporting on it.
import calls { Seen }
import server/backend { Tx, User }
import ../share/plan { comes_after, has_id, Machine }
import ../share/progress { Claim }
import ./access
import ./account
import ./outage_log
import ./outage_rows { Step }
import ./outages
import ./planning { find_machine }
import ./restart_list
import ./roles { Role }
import ./state { State }

// How to stop each running machine that the user holds, by its id.
export query my_instructions(user: User, db: State) -> Map<Text, Text> {
  access.permit(user.role, :stop_machines)
  mine =
    db.claims.all().values().filter(held => held.holder_id == user.id and held.stopped_at is none)
  Map.of(
    mine,
    held => (held.machine_id, Text(access.instructions(db, user.role, held.machine_id).to_stop)),
  )
}

export mutation claim_machine(edit db: State, edit tx: Tx, outage_id: Text, id: Text) {
  // An administrator gets any server in the plan that nobody else holds, unless it's still off.
  claim succeeds
    == (is_administrator(old tx)
      and (old db).outage?.id == outage_id
      and has_id((old db).plan.machines, id)
      and not is_still_off(old db, id)
      and ((old db).claims.row(id)?.holder_id else (old tx).user_id) == (old tx).user_id)
  claim if succeeds {
    db.claims.row(id)?.holder_id == (old tx).user_id
      and db.claims.differs_only_at((old db).claims, id)
  }

  access.permit(tx.role, :stop_machines)
  _ = outages.find(db, outage_id)
  machine = find_machine(db, id)
  if restart_list.is_still_off(db, id) {
    fail calls.invalid("{machine.name} is still off. If it isn't, report that it's running first.")
  }

  if db.claims.get(id) is some(held) {
    if held.holder_id == tx.user_id { return }
    fail calls.invalid("{account.name_of(db, held.holder_id)} has already claimed {machine.name}.")
  }

  db.claims.insert(id, Claim { machine_id: id, holder_id: tx.user_id, claimed_at: tx.now })
  outage_log.add(edit db, edit tx, :machine(:claimed, machine.name))
}

// For a machine that was taken for still off. It's then like any other that's unclaimed.
export mutation report_running(edit db: State, edit tx: Tx, outage_id: Text, id: Text) {
  claim if (old db).is_valid() {
    succeeds
      == (is_administrator(old tx)
        and (old db).outage?.id == outage_id
        and is_still_off(old db, id))
  }

  claim if succeeds {
    db.listed.row(id) is none
      and db.listed.differs_only_at((old db).listed, id)
      and identical(db.claims, (old db).claims)
  }

  access.permit(tx.role, :stop_machines)
  _ = outages.find(db, outage_id)
  machine = find_machine(db, id)
  if not restart_list.is_still_off(db, id) {
    fail calls.invalid("{machine.name} is no longer marked as still off.")
  }

  db.listed.remove(id)
  outage_log.add(edit db, edit tx, :machine(:running, machine.name))
}

// The machine then counts as running, whatever had been reported.
// allow(mass-assignment): `seen` is only compared.
export mutation release(edit db: State, edit tx: Tx, seen: Seen<Claim>) {
  claim if (old db).is_valid() and is_own_and_current(old db, old tx, seen.value) { succeeds }
  claim if succeeds {
    db.claims.row(seen.value.machine_id) is none
      and db.claims.differs_only_at((old db).claims, seen.value.machine_id)
  }

  id = seen.value.machine_id
  held = find_claim(db, tx, id)
  access.permit_release(tx, held.holder_id)
  seen.check_unchanged(held)
  db.claims.remove(id)
  outage_log.add(edit db, edit tx, :machine(:released, find_machine(db, id).name))
}

// `even_out_of_turn` says that the holder has been warned of what's still running.
// allow(mass-assignment): `seen` is only compared.
export mutation report_started(
  edit db: State,
  edit tx: Tx,
  seen: Seen<Claim>,
  even_out_of_turn: Bool,
) {
  claim if (old db).is_valid()
      and is_own_and_current(old db, old tx, seen.value)
      and not seen.value.has_begun() {
    succeeds == (even_out_of_turn or is_its_turn(old db, seen.value.machine_id))
  }

  claim if succeeds {
    saves(old db, db, Claim { ..seen.value, started_at: (old tx).now })
  }

  id = seen.value.machine_id
  held = find_claim(db, tx, id)
  access.permit_report(tx, held.holder_id)
  seen.check_unchanged(held)
  if held.has_begun() { fail calls.invalid("You've already reported that.") }

  machine = find_machine(db, id)
  is_in_turn = check_turn(db, machine, even_out_of_turn)
  db.claims.put(id, Claim { ..held, started_at: tx.now })
  step = if is_in_turn { Step.started } else { Step.started_out_of_turn }
  outage_log.add(edit db, edit tx, :machine(step, machine.name))
}

// allow(mass-assignment): `seen` is only compared.
export mutation report_stopped(
  edit db: State,
  edit tx: Tx,
  seen: Seen<Claim>,
  even_out_of_turn: Bool,
) {
  claim if (old db).is_valid()
      and is_own_and_current(old db, old tx, seen.value)
      and seen.value.stopped_at is none {
    succeeds
      == (even_out_of_turn or seen.value.has_begun() or is_its_turn(old db, seen.value.machine_id))
  }

  claim if succeeds {
    saves(old db, db, Claim { ..seen.value, stopped_at: (old tx).now })
  }

  id = seen.value.machine_id
  held = find_claim(db, tx, id)
  access.permit_report(tx, held.holder_id)
  seen.check_unchanged(held)
  if held.stopped_at is not none { fail calls.invalid("You've already reported that.") }

  // Someone who has started isn't warned again, since it's too late to wait.
  machine = find_machine(db, id)
  is_in_turn = check_turn(db, machine, even_out_of_turn or held.has_begun())
  db.claims.put(id, Claim { ..held, stopped_at: tx.now })
  step = if is_in_turn { Step.stopped } else { Step.stopped_out_of_turn }
  outage_log.add(edit db, edit tx, :machine(step, machine.name))
}

// Takes back the holder's last report.
// allow(mass-assignment): `seen` is only compared.
export mutation undo(edit db: State, edit tx: Tx, seen: Seen<Claim>) {
  claim if (old db).is_valid() and is_own_and_current(old db, old tx, seen.value) {
    succeeds == seen.value.has_begun()
  }

  claim if succeeds {
    spec kept_start = if seen.value.stopped_at is none { none } else { seen.value.started_at }
    saves(old db, db, Claim { ..seen.value, started_at: kept_start, stopped_at: none })
  }

  id = seen.value.machine_id
  var held = find_claim(db, tx, id)
  access.permit_report(tx, held.holder_id)
  seen.check_unchanged(held)
  if not held.has_begun() { fail calls.invalid("You haven't reported anything yet.") }

  if held.stopped_at is none { held.started_at = none } else { held.stopped_at = none }
  db.claims.put(id, held)
  outage_log.add(edit db, edit tx, :machine(:undone, find_machine(db, id).name))
}

fn find_claim(db: State, tx: Tx, id: Str) -> Claim {
  access.permit(tx.role, :stop_machines)
  db.claims.get(id) else fail calls.invalid("That claim has been released, or the outage is over.")
}

// Returns whether all that the machine waits for has stopped.
fn check_turn(db: State, machine: Machine, even_out_of_turn: Bool) -> Bool {
  proved require db.plan.machines.has(machine)
  claim if db.is_valid() {
    succeeds == (even_out_of_turn or is_its_turn(db, machine.id))
  }

  claim if db.is_valid() and succeeds { result == is_its_turn(db, machine.id) }

  stopped = progress.stopped_ids(db.claims.all().values(), restart_list.still_off_ids(db))
  running = progress.blockers(db.plan, machine, stopped)
  prove if db.is_valid() {
    every id: Text { stopped.has(id) == is_stopped(db, id) }
  }

  prove every i, planned in db.plan.machines {
    if planned.id == machine.id {
      running.is_empty() == every j in 0..i {
        if comes_after(db.plan, i, j) { stopped.has(db.plan.machines[j].id) }
      }
    }
  } by {
    progress.is_clear_once_all_before_have_stopped(db.plan, stopped, i)
  }

  if not running.is_empty() and not even_out_of_turn {
    fail calls.invalid("{machine.name} has to wait for {db.plan.names_of(running).join(", ")}.")
  }

  running.is_empty()
}

spec fn is_administrator(tx: Tx) -> Bool { tx.role >= Role.administrator.rank }

// The caller holds this claim, and it hasn't changed since they saw it.
spec fn is_own_and_current(db: State, tx: Tx, held: Claim) -> Bool {
  is_administrator(tx) and held.holder_id == tx.user_id and db.claims.row(held.machine_id) == held
}

spec fn saves(before: State, after: State, held: Claim) -> Bool {
  after.claims.row(held.machine_id) == held
    and after.claims.differs_only_at(before.claims, held.machine_id)
}

spec fn is_still_off(db: State, id: Str) -> Bool { db.listed.row(id)?.condition == some(:off) }

spec fn is_stopped(db: State, id: Str) -> Bool {
  db.claims.row(id)?.stopped_at is not none or is_still_off(db, id)
}

// All that has to stop before this machine, however far up the chain, counts as stopped.
spec fn is_its_turn(db: State, id: Str) -> Bool {
  machines = db.plan.machines
  every i in 0..machines.size {
    if machines[i].id == id {
      every j in 0..i {
        if comes_after(db.plan, i, j) { is_stopped(db, machines[j].id) }
      }
    }
  }
}
