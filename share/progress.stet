// Who has each machine during an outage, and how far they've got.
import json { Json }
import ./plan { Machine, Plan }

// `started_at` stays none if the holder only reports that the machine has stopped.
pub data Claim {
  key machine_id: Text,
  holder_id: Text,
  claimed_at: Moment,
  started_at: Moment? = none,
  stopped_at: Moment? = none,
}

pub Claim is Json

pub fn Claim.has_begun(self) -> Bool { @started_at is not none or @stopped_at is not none }

pub fn Claim.time_taken(self) -> Duration? { (try @stopped_at) - (try @started_at) }

pub fn stopped_ids(claims: [Claim]) -> List<Text> {
  claims.filter(held => held.stopped_at is not none).map(held => held.machine_id)
}

// The running machines that this one is waiting for. If one has stopped out of turn, whatever that
// should have waited for takes its place.
pub fn blockers(plan: Plan, machine: Machine, stopped: [Text]) -> List<Text> {
  var awaited = Set.of(machine.waits_for), running = List<Text>()
  for _, other in reverse plan.machines {
    if not awaited.has(other.id) { continue }
    if stopped.has(other.id) { awaited.extend(other.waits_for) } else { running.push(other.id) }
  }

  running
}
