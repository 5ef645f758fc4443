import ./plan { generated_plan, machine }

const off = Listing { condition: :off }

fn back_up() -> Listing {
  held = RestartClaim { holder_id: "ann", claimed_at: Moment.epoch(), back_up_at: Moment.epoch() }
  Listing { condition: :off, was_claimed: true, held }
}

fn waits(listed: [(Text, Listing)]) -> List<Text> {
  plan = Plan {
    machines: [
      machine("app", 4),
      machine("files", 3),
      machine("database", 10, waits_for: ["app"]),
      machine("storage", 6, waits_for: ["database", "files"]),
    ],
  }

  starts(plan, Map.of(listed, it => it)).map(it => "{it.machine.name}: {it.blockers.join(" ")}")
}

test "machines start in the reverse of the plan, and wait only for those that are listed" {
  expect waits([]).is_empty()
  expect waits([("app", off), ("files", off), ("database", off)])
    == ["database: ", "files: ", "app: database"]
  expect waits([("app", off), ("database", off), ("storage", off)])
    == ["storage: ", "database: storage", "app: database storage"]
}

test "a machine waits for what's behind one that's running, or that came up out of turn" {
  expect waits([("app", off), ("storage", off)]).last() == "app: storage"
  expect waits([("app", off), ("database", back_up()), ("storage", off)]).last() == "app: storage"
  expect waits([("app", off), ("storage", back_up())]).last() == "app: "
}

test "working down the list, nothing has to wait" (shape: List<(u8, u8)>, listed_bits: u16) {
  plan = generated_plan(shape)
  var listed = Map<Text, Listing>()
  for i, it in plan.machines {
    if (Int(listed_bits) >> i) & 1 == 1 { listed[it.id] = off }
  }

  in_order = starts(plan, listed)
  expect in_order.size == listed.size
  for start in in_order {
    expect blockers(plan, start.machine.id, listed).is_empty()
    listed[start.machine.id] = back_up()
  }
}
