// Reading and changing the shutdown plan.
import calls { CallError, Edit, Seen }
import server/backend { Tx, User }
import server/private_rows { Private }
import ../share/names
import ../share/plan {
  has_id, Machine, MachineName, MarginMinutes, max_machines, Plan, StopMinutes,
}
import ../share/plan_edits { PlanProblem }
import ./access
import ./outage_log
import ./restart_list
import ./state { Instructions, InstructionsText, State }

// What an administrator enters for a machine.
pub data Details {
  name: MachineName,
  minutes: StopMinutes,
  waits_for: List<Text> = [],
  instructions: InstructionsText = "",
  start_instructions: InstructionsText = "",
}

fn Details.new(machine: Machine, instructions: Instructions) -> Details {
  Details {
    name: machine.name,
    minutes: machine.minutes,
    waits_for: machine.waits_for,
    instructions: instructions.to_stop,
    start_instructions: instructions.to_start,
  }
}

export query current(user: User, db: State) -> Plan { access.plan(db, user) }

export query details(user: User, db: State, id: Text) -> Details {
  access.permit(user.role, :change_plan)
  Details(find_machine(db, id), access.instructions(db, user.role, id))
}

// Returns the new machine's id.
export mutation add(edit db: State, edit tx: Tx, entered: Details) -> Text {
  access.permit(tx.role, :change_plan)
  id = tx.new_id()
  saved = save(edit db, id, entered)
  outage_log.add(edit db, edit tx, :machine(:added, saved.name))
  id
}

export mutation update(edit db: State, edit tx: Tx, id: Text, change: Edit<Details>) -> Details {
  access.permit(tx.role, :change_plan)
  previous = Details(find_machine(db, id), access.instructions(db, tx.role, id))
  saved = save(edit db, id, change.over(previous))
  if saved != previous {
    outage_log.add(edit db, edit tx, :machine(:edited, saved.name))
  }

  saved
}

export mutation remove(edit db: State, edit tx: Tx, seen: Seen<Machine>) {
  claim if succeeds {
    not has_id(db.plan.machines, seen.value.id) and db.instructions.row(seen.value.id) is none
  }

  claim if (old db).listed.row(seen.value.id)?.held is not none { fails }

  access.permit(tx.role, :change_plan)
  machine = find_machine(db, seen.value.id)
  seen.check_unchanged(machine)
  if db.claims.has(machine.id) {
    fail calls.invalid("{machine.name} has been claimed in this outage, so it can't be removed.")
  }

  if db.listed.get(machine.id)?.held is not none {
    fail calls.invalid(
      "{machine.name} has been claimed on the restart list, so it can't be removed."
    )
  }

  db.plan = plan_edits.without_machine(db.plan, machine.id) catch problem { fail refusal(problem) }
  db.instructions.remove(machine.id)
  db.listed.remove(machine.id)
  outage_log.add(edit db, edit tx, :machine(:removed, machine.name))
  restart_list.end_if_all_back_up(edit db, edit tx)
}

export mutation set_margin(
  edit db: State,
  edit tx: Tx,
  change: Edit<MarginMinutes>,
) -> MarginMinutes {
  access.permit(tx.role, :change_plan)
  margin = change.over(db.plan.margin)
  db.plan = Plan { ..db.plan, margin }
  outage_log.add(edit db, edit tx, :margin_set(margin))
  margin
}

pub fn find_machine(db: State, id: Str) -> Machine {
  db.plan.machine(id) else fail calls.not_found("That server is no longer in the plan.")
}

// Returns the details as they were saved.
fn save(edit db: State, id: Str, entered: Details) -> Details {
  machine = Machine {
    id,
    name: entered.name.trim(),
    minutes: entered.minutes,
    waits_for: Set.of(entered.waits_for).into_list(),
  }

  db.plan = plan_edits.with_machine(db.plan, machine) catch problem { fail refusal(problem) }
  instructions = Instructions {
    to_stop: entered.instructions,
    to_start: entered.start_instructions,
  }

  db.instructions.put(id, Private("administrators", instructions))
  Details(machine, instructions)
}

fn refusal(problem: PlanProblem) -> CallError {
  match problem {
    :full => calls.invalid("The plan can't have more than {max_machines} servers.")
    :name_blank => calls.invalid("Enter a name of up to 60 characters.", field: "name")
    :name_has_override => calls.invalid(names.override_refusal, field: "name")
    :name_taken => calls.invalid("Another server has that name.", field: "name")
    :waits_for_unknown => calls.invalid("A server that must stop first is no longer in the plan.")
    :circle => calls.invalid("These servers would wait for each other, so none could stop.")
    :waited_for(waiting) => calls.invalid(
      "It must stop before {waiting.join(", ")}. Change that first, and then remove it."
    )
  }
}
