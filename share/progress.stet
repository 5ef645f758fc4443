// Who has each machine during an outage, and how far they've got.
part proofs/progress

import json { Json }
import ./plan { comes_after, Machine, must_follow, Plan }

// `started_at` stays none if the holder only reports that the machine has stopped.
pub data Claim {
  key machine_id: Text,
  holder_id: Text,
  claimed_at: Moment,
  started_at: Moment? = none,
  stopped_at: Moment? = none,
}

pub Claim is Json

pub fn Claim.has_begun(self) -> Bool { @started_at is not none or @stopped_at is not none }

pub fn Claim.time_taken(self) -> Duration? { (try @stopped_at) - (try @started_at) }

// `still_off` has the ids of the machines that haven't been started since the last outage.
pub fn stopped_ids(claims: [Claim], still_off: [Text]) -> List<Text> {
  claim every id: Text { result.has(id) == counts_as_stopped(claims, still_off, id) }

  claims.filter(held => held.stopped_at is not none).map(held => held.machine_id) + still_off
}

// A machine that's claimed, or has only started to stop, is still running.
pub spec fn counts_as_stopped(claims: [Claim], still_off: [Text], id: Str) -> Bool {
  still_off.has(id) or any held in claims { held.machine_id == id and held.stopped_at is not none }
}

// The running machines that this one is waiting for. If one has stopped out of turn, whatever that
// should have waited for takes its place.
pub fn blockers(plan: Plan, machine: Machine, stopped: [Text]) -> List<Text> {
  claim every id in result {
    any other in plan.machines { other.id == id }
  }

  claim every i, other in plan.machines {
    result.has(other.id) == (is_awaited(plan, machine, stopped, i) and not stopped.has(other.id))
  }

  var awaited = Set.of(machine.waits_for), running = List<Text>()
  for at, other in reverse plan.machines {
    invariant every id in running {
      any i in at..plan.machines.size { plan.machines[i].id == id }
    }

    invariant every i in at..plan.machines.size {
      running.has(plan.machines[i].id)
        == (is_awaited(plan, machine, stopped, i) and not stopped.has(plan.machines[i].id))
    }

    invariant every id: Text {
      awaited.has(id)
        == (machine.waits_for.has(id) or any j in at..plan.machines.size {
          plan.machines[j].waits_for.has(id)
            and stopped.has(plan.machines[j].id)
            and is_awaited(plan, machine, stopped, j)
        })
    }

    if not awaited.has(other.id) { continue }
    if stopped.has(other.id) { awaited.extend(other.waits_for) } else { running.push(other.id) }
  }

  running
}

// Whether `machine` waits for the one at place `i`, either directly or through some that have
// stopped.
pub spec fn is_awaited(plan: Plan, machine: Machine, stopped: [Text], i: Int) -> Bool {
  decreases max(plan.machines.size - i, 0)

  0 <= i < plan.machines.size
    and (machine.waits_for.has(plan.machines[i].id) or any j in i + 1..plan.machines.size {
      plan.machines[j].waits_for.has(plan.machines[i].id)
        and stopped.has(plan.machines[j].id)
        and is_awaited(plan, machine, stopped, j)
    })
}

// The harm to rule out is an all clear while something further up the chain is still running. Nor
// is anyone kept waiting once it has all stopped.
pub proof fn is_clear_once_all_before_have_stopped(plan: Plan, stopped: [Text], i: Size) {
  require i < plan.machines.size
  claim blockers(plan, plan.machines[i], stopped).is_empty() == every j in 0..i {
    if comes_after(plan, i, j) { stopped.has(plan.machines[j].id) }
  }

  if blockers(plan, plan.machines[i], stopped).is_empty() {
    all_before_have_stopped(plan, stopped, i, i)
  }

  prove every j in 0..plan.machines.size {
    if is_awaited(plan, plan.machines[i], stopped, j) { comes_after(plan, i, j) }
  } by {
    awaited_comes_before(plan, stopped, i, j)
  }
}
