import ./battery { BatteryMinutes }
import ./plan { generated_plan, machine, MarginMinutes }

const noon = Moment.epoch() + 12h

// The storage waits for two branches of different lengths, and the cameras stand alone.
fn forked_plan() -> Plan {
  Plan {
    machines: [
      machine("app", 4),
      machine("database", 10, waits_for: ["app"]),
      machine("files", 3, waits_for: ["app"]),
      machine("storage", 6, waits_for: ["database", "files"]),
      machine("cameras", 2),
    ],
  }
}

fn minutes_before_noon(stopped: [Text]) -> List<Int> {
  work_backward(forked_plan(), noon, stopped).map(deadline => (noon - deadline.start_by) / 1m)
}

test "a deadline allows for the longest chain that has to follow" {
  expect minutes_before_noon([]) == [20, 16, 9, 6, 2]
}

test "a machine that has stopped out of turn needs no time, but the rest of its chain does" {
  expect minutes_before_noon(["database"]) == [13, 6, 9, 6, 2]
  expect minutes_before_noon(["database", "files"]) == [10, 6, 6, 6, 2]
}

test "a plan needs enough battery for its longest chain and its margin" {
  expect battery_needed(Plan { ..forked_plan(), margin: 3 }) == 23m
  expect battery_needed(Plan { margin: 3 }) == 0s
}

// Tries every chain, with no regard for the plan's order.
fn longest_chain(plan: Plan, first: Machine, stopped: [Text]) -> Int {
  var longest = 0
  for other in plan.machines {
    if other.waits_for.has(first.id) { longest = max(longest, longest_chain(plan, other, stopped)) }
  }

  if stopped.has(first.id) { longest } else { first.minutes + longest }
}

test "deadlines match a search of every chain" (
  shape: List<(u8, u8)>,
  margin: MarginMinutes,
  minutes: BatteryMinutes,
  stopped_places: List<u8>,
) {
  plan = Plan { ..generated_plan(shape), margin }
  for stopped in [List<Text>(), stopped_places.map(place => Text("m{place % 9}"))] {
    for i, deadline in for_reading(plan, Reading { minutes, read_at: noon }, stopped) {
      needed = longest_chain(plan, plan.machines[i], stopped) + margin
      expect deadline.start_by == noon + 1m * (minutes - needed)
    }
  }
}
