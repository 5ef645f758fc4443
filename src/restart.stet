// Claiming a machine on the restart list, and reporting on it. Each call names the list by its
// outage's id, so that a press that was meant for one list can't land on the next.
import calls { Seen }
import server/backend { Tx, User }
import ../share/restart_order { Listing, RestartClaim }
import ./access
import ./account
import ./outage_log
import ./outage_rows { Step }
import ./planning { find_machine }
import ./restart_list
import ./roles { Role }
import ./state { State }

// How to start each machine that the user holds and that isn't back up, by its id.
export query my_instructions(user: User, db: State) -> Map<Text, Text> {
  access.permit(user.role, :start_machines)
  mine = db.listed.all()
    .to_list()
    .filter(((_, listing)) => listing.held?.holder_id == user.id and not listing.is_back_up())
  Map.of(mine, ((id, _)) => (id, Text(access.instructions(db, user.role, id).to_start)))
}

export mutation claim_machine(edit db: State, edit tx: Tx, outage_id: Text, id: Text) {
  // An administrator gets any listed server that nobody else holds.
  claim if (old db).is_valid() {
    succeeds
      == (may_act(old db, old tx, outage_id)
        and (old db).listed.row(id) is some(was)
        and (was.held?.holder_id else (old tx).user_id) == (old tx).user_id)
  }

  claim if succeeds {
    db.listed.row(id)?.held?.holder_id == (old tx).user_id
      and db.listed.differs_only_at((old db).listed, id)
  }

  listing = find_listing(db, tx, outage_id, id)
  machine = find_machine(db, id)
  if listing.held is some(held) {
    if held.holder_id == tx.user_id { return }
    fail calls.invalid("{account.name_of(db, held.holder_id)} has already claimed {machine.name}.")
  }

  claimed = RestartClaim { holder_id: tx.user_id, claimed_at: tx.now }
  set_claim(edit db, id, listing, claimed)
  outage_log.add(edit db, edit tx, :machine(:claimed, machine.name))
}

// The machine then isn't back up, whatever had been reported.
// allow(mass-assignment): `seen` is only compared.
export mutation release(
  edit db: State,
  edit tx: Tx,
  outage_id: Text,
  id: Text,
  seen: Seen<RestartClaim>,
) {
  claim if is_own_and_current(old db, old tx, outage_id, id, seen.value) { succeeds }
  claim if succeeds {
    may_act(old db, old tx, outage_id) and saves(old db, db, id, none)
  }

  listing = find_listing(db, tx, outage_id, id)
  held = claim_on(listing)
  access.permit_release(tx, held.holder_id)
  seen.check_unchanged(held)
  set_claim(edit db, id, listing, none)
  outage_log.add(edit db, edit tx, :machine(:released, find_machine(db, id).name))
}

// `even_out_of_turn` says that the holder has been warned of what isn't back up.
// allow(mass-assignment): `seen` is only compared.
export mutation report_back_up(
  edit db: State,
  edit tx: Tx,
  outage_id: Text,
  id: Text,
  seen: Seen<RestartClaim>,
  even_out_of_turn: Bool,
) {
  claim if is_own_and_current(old db, old tx, outage_id, id, seen.value)
      and seen.value.back_up_at is none {
    succeeds
      == (even_out_of_turn
        or restart_order.is_its_turn((old db).plan, id, (old db).listed.all().to_map()))
  }

  // The list ends just if this was the last.
  spec was_last = every other: Text {
    if other != id and (old db).listed.row(other) is some(row) { row.held?.back_up_at is not none }
  }

  claim if succeeds {
    may_act(old db, old tx, outage_id)
      and if was_last {
        db.restart is none and db.listed.size() == 0
      } else {
        saves(old db, db, id, RestartClaim { ..seen.value, back_up_at: (old tx).now })
      }
  }

  listing = find_listing(db, tx, outage_id, id)
  held = claim_on(listing)
  access.permit_report(tx, held.holder_id)
  seen.check_unchanged(held)
  if listing.is_back_up() { fail calls.invalid("You've already reported that.") }

  machine = find_machine(db, id)
  awaited = restart_order.blockers(db.plan, id, db.listed.all().to_map())
  if not awaited.is_empty() and not even_out_of_turn {
    fail calls.invalid("{machine.name} has to wait for {awaited.join(", ")}.")
  }

  set_claim(edit db, id, listing, RestartClaim { ..held, back_up_at: tx.now })
  step = if awaited.is_empty() { Step.back_up } else { Step.back_up_out_of_turn }
  outage_log.add(edit db, edit tx, :machine(step, machine.name))
  restart_list.end_if_all_back_up(edit db, edit tx)
}

// Takes back the holder's report.
// allow(mass-assignment): `seen` is only compared.
export mutation undo(
  edit db: State,
  edit tx: Tx,
  outage_id: Text,
  id: Text,
  seen: Seen<RestartClaim>,
) {
  claim if is_own_and_current(old db, old tx, outage_id, id, seen.value) {
    succeeds == (seen.value.back_up_at is not none)
  }

  claim if succeeds {
    may_act(old db, old tx, outage_id)
      and saves(old db, db, id, RestartClaim { ..seen.value, back_up_at: none })
  }

  listing = find_listing(db, tx, outage_id, id)
  held = claim_on(listing)
  access.permit_report(tx, held.holder_id)
  seen.check_unchanged(held)
  if not listing.is_back_up() { fail calls.invalid("You haven't reported anything yet.") }

  set_claim(edit db, id, listing, RestartClaim { ..held, back_up_at: none })
  outage_log.add(edit db, edit tx, :machine(:undone, find_machine(db, id).name))
}

export mutation confirm_all_running(edit db: State, edit tx: Tx, outage_id: Text) {
  claim succeeds
    == ((old tx).role >= Role.manager.rank and (old db).restart?.outage_id == outage_id)
  claim if succeeds { db.restart is none and db.listed.size() == 0 }

  access.permit(tx.role, :end_restart)
  check_list_is_open(db, outage_id)
  restart_list.finish(edit db, edit tx, :all_running)
}

fn check_list_is_open(db: State, outage_id: Str) {
  if db.restart?.outage_id != outage_id { fail calls.invalid("That restart list has ended.") }
}

fn find_listing(db: State, tx: Tx, outage_id: Str, id: Str) -> Listing {
  access.permit(tx.role, :start_machines)
  check_list_is_open(db, outage_id)
  db.listed.get(id) else fail calls.not_found("That server isn't on the restart list.")
}

fn claim_on(listing: Listing) -> RestartClaim {
  listing.held else fail calls.invalid("That claim has been released.")
}

fn set_claim(edit db: State, id: Str, listing: Listing, held: RestartClaim?) {
  db.listed.put(id, Listing { ..listing, was_claimed: true, held })
}

// The caller is an administrator, and the list that they meant is open.
spec fn may_act(db: State, tx: Tx, outage_id: Str) -> Bool {
  tx.role >= Role.administrator.rank and db.restart?.outage_id == outage_id
}

// The caller holds this claim, and it hasn't changed since they saw it.
spec fn is_own_and_current(db: State, tx: Tx, outage_id: Str, id: Str, held: RestartClaim) -> Bool {
  db.is_valid()
    and may_act(db, tx, outage_id)
    and held.holder_id == tx.user_id
    and db.listed.row(id)?.held == held
}

// The list stays open, and only this machine's claim changes.
spec fn saves(before: State, after: State, id: Str, held: RestartClaim?) -> Bool {
  after.restart == before.restart
    and after.listed.differs_only_at(before.listed, id)
    and before.listed.row(id) is some(was)
    and after.listed.row(id) is some(row)
    and row.held == held
    and row.condition == was.condition
    and row.was_claimed
}
