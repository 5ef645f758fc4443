// The machines that have to be brought back up after an outage, and the order in which they can be.
import json { Json }
import ./plan { comes_after, Machine, Plan }

pub type Condition = off | unsure

pub data RestartClaim { holder_id: Text, claimed_at: Moment, back_up_at: Moment? = none }

// A machine's place on the restart list. `was_claimed` outlasts a release, since its holder may
// have started the machine first.
pub data Listing { condition: Condition, was_claimed: Bool = false, held: RestartClaim? = none }
  where held is none or was_claimed

// Everyone who is signed in may see all of the list.
pub Condition is Json
pub RestartClaim is Json
pub Listing is Json

pub fn Listing.is_back_up(self) -> Bool { @held?.back_up_at is not none }

// `blockers` has the names of the machines that it's waiting for.
pub data Start { machine: Machine, listing: Listing, blockers: List<Text> }

// The listed machines, in the reverse of the plan's order. `listed` is by machine id.
pub fn starts(plan: Plan, listed: Map<Text, Listing>) -> List<Start> {
  claim result.map(start => start.machine)
    == plan.machines.filter(it => listed.has(it.id)).reversed()
  claim every start in result {
    listed.get(start.machine.id) == start.listing
      and start.blockers.is_empty() == is_its_turn(plan, start.machine.id, listed)
  }

  var found = List<Start>()
  for machine in reverse plan.machines {
    listing = listed.get(machine.id) else continue
    found.push(Start { machine, listing, blockers: blockers(plan, machine.id, listed) })
  }

  found
}

// The names of the listed machines that must stop after this one, and aren't back up. A chain
// counts even where it goes through machines that are running.
pub fn blockers(plan: Plan, id: Str, listed: Map<Text, Listing>) -> List<Text> {
  claim result.is_empty() == is_its_turn(plan, id, listed)

  var chain = Set.of([Text(id)]), awaited = List<Text>()
  for at, machine in plan.machines {
    invariant every other: Text {
      chain.has(other)
        == (other == id
          or any j in 0..at { plan.machines[j].id == other and stops_after(plan, j, id) })
    }

    invariant awaited.is_empty() == every j in 0..at {
      if stops_after(plan, j, id) and listed.get(plan.machines[j].id) is some(listing) {
        listing.held?.back_up_at is not none
      }
    }

    if not machine.waits_for.any(earlier => chain.has(earlier)) { continue }
    chain.add(machine.id)
    if is_unfinished(listed, machine.id) { awaited.push(machine.name) }
  }

  awaited
}

// Every listed machine that must stop after this one, however indirectly, has been reported back
// up.
pub spec fn is_its_turn(plan: Plan, id: Str, listed: Map<Text, Listing>) -> Bool {
  every j in 0..plan.machines.size {
    if stops_after(plan, j, id) and listed.get(plan.machines[j].id) is some(listing) {
      listing.held?.back_up_at is not none
    }
  }
}

spec fn stops_after(plan: Plan, later: Int, id: Str) -> Bool {
  any i in 0..plan.machines.size { plan.machines[i].id == id and comes_after(plan, later, i) }
}

fn is_unfinished(listed: Map<Text, Listing>, id: Str) -> Bool {
  listed.get(id) is some(listing) and not listing.is_back_up()
}
