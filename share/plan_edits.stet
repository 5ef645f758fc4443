// Changes to a plan, each of which gives a plan that's still in order, or fails with the reason.
import ./names
import ./plan { has_id, is_in_order, Machine, max_machines, Plan }

pub type PlanProblem =
  | full
  | name_blank
  | name_has_override
  | name_taken
  | waits_for_unknown
  | circle
  | waited_for(names: List<Text>)

// Adds a machine, or replaces the one that has its id.
pub fn with_machine(plan: Plan, machine: Machine) -> Plan {
  claim if succeeds {
    result.machines.has(machine) and result.margin == plan.margin
  }

  claim if succeeds {
    every other in plan.machines { other.id == machine.id or result.machines.has(other) }
  }

  claim if succeeds {
    every other in result.machines { other == machine or plan.machines.has(other) }
  }

  // A name that the machine already has stays, even if an earlier release let another share it.
  claim if succeeds and plan.machine(machine.id)?.name != machine.name {
    not names.is_blank(machine.name)
      and not names.has_override(machine.name)
      and every other in result.machines {
        other == machine or names.key(other.name) != names.key(machine.name)
      }
  }

  var machines = copy plan.machines
  if machines.find_where(it => it.id == machine.id) is some(i) {
    machines[i] = machine
  } else {
    machines.push(machine)
  }

  if machines.size > max_machines { fail PlanProblem.full }
  if plan.machine(machine.id)?.name != machine.name { check_new_name(plan, machine) }
  if not machine.waits_for.all(id => has_id(machines, id)) { fail PlanProblem.waits_for_unknown }

  Plan { machines: put_in_order(machines), margin: plan.margin }
}

// Dropping a machine from the middle of a chain would quietly let its neighbors stop in any order.
pub fn without_machine(plan: Plan, id: Str) -> Plan {
  claim fails == any other in plan.machines { other.waits_for.has(id) }
  claim if succeeds { result.margin == plan.margin }
  claim if succeeds {
    every other in plan.machines { other.id == id or result.machines.has(other) }
  }

  claim if succeeds {
    every other in result.machines { other.id != id and plan.machines.has(other) }
  }

  waiting = plan.machines.filter(it => it.waits_for.has(id)).map(it => Text(it.name))
  if not waiting.is_empty() { fail PlanProblem.waited_for(waiting) }
  Plan { machines: plan.machines.filter(it => it.id != id), margin: plan.margin }
}

// The machines that this one could wait for without making a circle: all but itself, and those that
// have to stop after it.
pub fn possible_to_wait_for(plan: Plan, id: Str) -> List<Machine> {
  var ruled_out: List<Text> = [id]
  for machine in plan.machines {
    if machine.waits_for.any(other => ruled_out.has(other)) { ruled_out.push(machine.id) }
  }

  plan.machines.filter(machine => not ruled_out.has(machine.id))
}

fn check_new_name(plan: Plan, machine: Machine) {
  if names.is_blank(machine.name) { fail PlanProblem.name_blank }
  if names.has_override(machine.name) { fail PlanProblem.name_has_override }
  key = names.key(machine.name)
  if plan.machines.any(other => other.id != machine.id and names.key(other.name) == key) {
    fail PlanProblem.name_taken
  }
}

fn put_in_order(take unplaced: List<Machine>) -> List<Machine> {
  claim if succeeds { is_permutation(result, old unplaced) }

  var ordered = List<Machine>(), placed = Set<Text>()
  while not unplaced.is_empty() {
    invariant is_permutation(ordered + unplaced, old unplaced)

    next = unplaced.find_where(machine => machine.waits_for.all(id => placed.has(id)))
      else fail PlanProblem.circle
    placed.add(unplaced[next].id)
    ordered.push(unplaced.remove(next))
  }

  ordered
}
