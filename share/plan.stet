// The shutdown plan: each server, how long it takes to stop, and which others must stop first. The
// code calls one of the mine's servers a machine, since `Server` is this app's own.
import json { Json }

// These keep the work of one request small, and are far beyond any room that runs on a battery.
pub const max_machines = 200
pub const max_stop_minutes = 240

// A form shows the message that follows each `where`.
pub type MachineName = Text
  where not it.is_blank() and it.char_count() <= 60, "Enter a name of up to 60 characters."

pub type StopMinutes = Int
  where 1 <= it <= max_stop_minutes, "Enter a whole number of minutes, from 1 to 240."

pub type MarginMinutes = Int where 0 <= it <= 60, "Enter a whole number of minutes, from 0 to 60."

// `waits_for` has the ids of the machines that must have stopped before this one starts to.
pub data Machine { key id: Text, name: MachineName, minutes: StopMinutes, waits_for: List<Text> }

// Everything should be off `margin` minutes before the battery runs out. Each machine comes
// after all that it waits for, so a plan that has a circle in it can't be made, let alone saved.
pub data Plan { machines: List<Machine> = [], margin: MarginMinutes = 0 }
  where machines.size <= max_machines and is_in_order(machines)

// Everyone who is signed in may see all of a plan.
pub Machine is Json
pub Plan is Json

pub fn is_in_order(machines: [Machine]) -> Bool {
  for i, machine in machines {
    earlier = machines[..i]
    if has_id(earlier, machine.id) { return false }
    if not machine.waits_for.all(id => has_id(earlier, id)) { return false }
  }

  true
}

// Whether the machine at one place in the plan lists the one at another as having to stop first.
pub spec fn must_follow(plan: Plan, later: Int, earlier: Int) -> Bool {
  require 0 <= later < plan.machines.size and 0 <= earlier < plan.machines.size

  plan.machines[later].waits_for.has(plan.machines[earlier].id)
}

// Whether it has to wait for that one, either directly or through any number of others.
pub spec fn comes_after(plan: Plan, later: Int, earlier: Int) -> Bool {
  decreases max(later, 0)

  0 <= earlier < later < plan.machines.size and any before in earlier..later {
    must_follow(plan, later, before) and (before == earlier or comes_after(plan, before, earlier))
  }
}

// Each machine waits only for machines that come before it, so no chain leads back to its
// start, and `comes_after` misses none.
pub proof fn has_no_circle(plan: Plan, later: Size, earlier: Size) {
  require later < plan.machines.size and earlier < plan.machines.size
  claim if must_follow(plan, later, earlier) { earlier < later }
  claim if plan.machines[later].id == plan.machines[earlier].id { earlier == later }
  claim every id in plan.machines[later].waits_for {
    any machine in plan.machines { machine.id == id }
  }
}

pub fn has_id(machines: [Machine], id: Str) -> Bool { machines.any(machine => machine.id == id) }

pub fn Plan.machine(self, id: Str) -> Machine? {
  @machines.first_where(machine => machine.id == id)
}

pub fn Plan.names_of(self, ids: [Text]) -> List<Text> {
  claim result.is_empty() == every machine in @machines { not ids.has(machine.id) }

  @machines.filter(machine => ids.has(machine.id)).map(machine => Text(machine.name))
}

// When everything should be off, if the battery runs out at `empty_at`.
pub fn Plan.cutoff(self, empty_at: Moment) -> Moment { empty_at - 1m * @margin }
