import ./plan { generated_plan, machine }

fn chain() -> Plan {
  Plan {
    machines: [
      machine("app", 4),
      machine("database", 10, waits_for: ["app"]),
      machine("storage", 6, waits_for: ["database"]),
    ],
    margin: 2,
  }
}

test "a machine moves behind a newer one that it's made to wait for" {
  added = with_machine(chain(), machine("portal", 1))
  edited = with_machine(added, machine("app", 4, waits_for: ["portal"]))
  expect edited.machines.map(it => it.id) == ["portal", "app", "database", "storage"]
  expect edited.margin == 2
}

test "a circle of any length is refused" {
  circular = machine("app", 4, waits_for: [each("app", "database", "storage")])
  expect with_machine(chain(), circular) fails PlanProblem.circle
}

test "a name is taken whatever its capitals" {
  twin = Machine { ..machine("twin", 1), name: "DataBase" }
  expect with_machine(chain(), twin) fails PlanProblem.name_taken
}

test "a machine can take another form of its own name" {
  renamed = Machine { ..machine("app", 4), name: "APP\u{200b}" }
  expect with_machine(chain(), renamed).machine("app") == renamed
}

test "names that an earlier release saved block no other edit, and can't be copied" {
  saved = [("one", "Mail relay"), ("two", "mail  relay"), ("three", "\u{ad}")]
  plan = Plan { machines: saved.map(((id, name)) => Machine { ..machine(id, 5), name }) }
  for listed in plan.machines {
    edited = Machine { ..listed, minutes: 9 }
    expect with_machine(plan, edited).machine(listed.id) == edited
  }

  expect with_machine(plan, machine("files", 3)).machines.size == 4
  expect with_machine(plan, Machine {
    ..plan.machines[1],
    name: "Mail relay",
  }) fails PlanProblem.name_taken
}

test "a name that was saved with U+202E can stay, but can't be changed to another with it" {
  saved = machine("\u{202e}eeL nnA", 5)
  (plan, edited) = (Plan { machines: [saved] }, Machine { ..saved, minutes: 9 })
  expect with_machine(plan, edited).machines == [edited]
  renamed = Machine { ..saved, name: "\u{202e}eeL nna" }
  expect with_machine(plan, renamed) fails PlanProblem.name_has_override
}

test "a full plan can be edited, but not added to" {
  full = Plan { machines: List.filled_by(max_machines, i => machine("m{i}", 1)) }
  expect with_machine(full, machine("m7", 9)).machine("m7")?.minutes == 9
  expect with_machine(full, machine("extra", 1)) fails PlanProblem.full
}

test "only a machine that nothing waits for can be removed" {
  expect without_machine(chain(), "storage").machines.size == 2
  expect without_machine(chain(), "database") fails e and e == PlanProblem.waited_for(["storage"])
}

test "an edit is accepted just if it's offered, and changes no other machine" (
  shape: List<(u8, u8)>,
) {
  plan = generated_plan(shape)
  for chosen in plan.machines {
    for other in plan.machines {
      edited = Machine { ..chosen, waits_for: [other.id] }
      if has_id(possible_to_wait_for(plan, chosen.id), other.id) {
        expected = plan.machines.map(it => if it.id == chosen.id { copy edited } else { copy it })
        expect with_machine(plan, edited).machines.sorted_by(it => it.id) == expected
      } else {
        expect with_machine(plan, edited) fails PlanProblem.circle
      }
    }
  }
}
