// Claiming a machine during an outage, and reporting on it.
import calls { Seen }
import server/backend { Tx, User }
import ../share/plan { Machine }
import ../share/progress { Claim }
import ./access
import ./account
import ./outage_log
import ./outage_rows { Step }
import ./planning { find_machine }
import ./power
import ./state { State }

// How to stop each running machine that the user holds, by its id.
export query my_instructions(user: User, db: State) -> Map<Text, Text> {
  access.permit(user.role, :stop_machines)
  mine =
    db.claims.all().values().filter(held => held.holder_id == user.id and held.stopped_at is none)
  Map.of(mine, held => (held.machine_id, Text(access.instructions(db, user.role, held.machine_id))))
}

export mutation claim_machine(edit db: State, edit tx: Tx, outage_id: Text, id: Text) {
  access.permit(tx.role, :stop_machines)
  _ = power.find_outage(db, outage_id)
  machine = find_machine(db, id)
  if db.claims.get(id) is some(held) {
    if held.holder_id == tx.user_id { return }
    fail calls.invalid("{account.name_of(db, held.holder_id)} has already claimed {machine.name}.")
  }

  db.claims.insert(id, Claim { machine_id: id, holder_id: tx.user_id, claimed_at: tx.now })
  outage_log.add(edit db, edit tx, :machine(:claimed, machine.name))
}

// The machine then counts as running, whatever had been reported.
// allow(mass-assignment): `seen` is only compared.
export mutation release(edit db: State, edit tx: Tx, seen: Seen<Claim>) {
  id = seen.value.machine_id
  seen.check_unchanged(access.claim_to_release(db, tx, id))
  db.claims.remove(id)
  outage_log.add(edit db, edit tx, :machine(:released, find_machine(db, id).name))
}

// `even_out_of_turn` says that the holder has been warned of what's still running.
// allow(mass-assignment): `seen` is only compared.
export mutation report_started(
  edit db: State,
  edit tx: Tx,
  seen: Seen<Claim>,
  even_out_of_turn: Bool,
) {
  id = seen.value.machine_id
  held = access.own_claim(db, tx, id)
  seen.check_unchanged(held)
  if held.has_begun() { fail calls.invalid("You've already reported that.") }

  machine = find_machine(db, id)
  is_in_turn = check_turn(db, machine, even_out_of_turn)
  db.claims.put(id, Claim { ..held, started_at: tx.now })
  step = if is_in_turn { Step.started } else { Step.started_out_of_turn }
  outage_log.add(edit db, edit tx, :machine(step, machine.name))
}

// allow(mass-assignment): `seen` is only compared.
export mutation report_stopped(
  edit db: State,
  edit tx: Tx,
  seen: Seen<Claim>,
  even_out_of_turn: Bool,
) {
  id = seen.value.machine_id
  held = access.own_claim(db, tx, id)
  seen.check_unchanged(held)
  if held.stopped_at is not none { fail calls.invalid("You've already reported that.") }

  // Someone who has started isn't warned again, since it's too late to wait.
  machine = find_machine(db, id)
  is_in_turn = check_turn(db, machine, even_out_of_turn or held.has_begun())
  db.claims.put(id, Claim { ..held, stopped_at: tx.now })
  step = if is_in_turn { Step.stopped } else { Step.stopped_out_of_turn }
  outage_log.add(edit db, edit tx, :machine(step, machine.name))
}

// Takes back the holder's last report.
// allow(mass-assignment): `seen` is only compared.
export mutation undo(edit db: State, edit tx: Tx, seen: Seen<Claim>) {
  id = seen.value.machine_id
  var held = access.own_claim(db, tx, id)
  seen.check_unchanged(held)
  if not held.has_begun() { fail calls.invalid("You haven't reported anything yet.") }

  if held.stopped_at is none { held.started_at = none } else { held.stopped_at = none }
  db.claims.put(id, held)
  outage_log.add(edit db, edit tx, :machine(:undone, find_machine(db, id).name))
}

// Returns whether all that the machine waits for has stopped.
fn check_turn(db: State, machine: Machine, even_out_of_turn: Bool) -> Bool {
  running = progress.blockers(db.plan, machine, progress.stopped_ids(db.claims.all().values()))
  if not running.is_empty() and not even_out_of_turn {
    fail calls.invalid("{machine.name} has to wait for {db.plan.names_of(running).join(", ")}.")
  }

  running.is_empty()
}
