import ./plan { generated_plan, machine }

const noon = Moment.epoch() + 12h

// With 30 minutes of battery at noon, these have to start by 12:10, 12:14 and 12:24.
fn outlooks_at(elapsed: Duration, claims: [Claim], still_off: List<Text> = []) -> List<Outlook> {
  plan = Plan {
    machines: [
      machine("app", 4),
      machine("database", 10, waits_for: ["app"]),
      machine("storage", 6, waits_for: ["database"]),
    ],
  }

  work_forward(
    jobs(plan, Reading { minutes: 30, read_at: noon }, claims, StillOff {
      ids: still_off,
      since: noon,
    }),
    noon + elapsed,
  )
}

fn statuses_at(elapsed: Duration, claims: [Claim] = []) -> List<Status> {
  outlooks_at(elapsed, claims).map(outlook => outlook.status)
}

fn claimed(id: Str) -> Claim { Claim { machine_id: id, holder_id: "ann", claimed_at: noon } }
fn started(id: Str, after: Duration) -> Claim { Claim { ..claimed(id), started_at: noon + after } }
fn stopped(id: Str, after: Duration) -> Claim { Claim { ..claimed(id), stopped_at: noon + after } }

test "a machine is ready, then due, and late only once its deadline has passed" {
  expect statuses_at(7m - 1s) == [:ready, :waiting, :waiting]
  expect statuses_at(each(7m, 10m)) == [:due, :waiting, :waiting]
  expect statuses_at(10m + 1s) == [:late, :held_up, :held_up]
  expect statuses_at(15m) == [:late, :late, :held_up]
}

test "claiming a machine doesn't keep it from being late" {
  expect statuses_at(11m, [claimed("app")])[0] is :late
}

test "a machine that's slow to stop is late once it holds up the next" {
  expect statuses_at(9m, [started("app", 5m)]) == [:stopping, :waiting, :waiting]
  expect statuses_at(14m, [started("app", 5m)]) == [:slow, :waiting, :waiting]
  expect statuses_at(14m + 1s, [started("app", 5m)]) == [:stopping_late, :late, :held_up]
}

test "a machine that started too late stays late" {
  expect statuses_at(11m, [started("app", 11m)]) == [:stopping_late, :held_up, :held_up]
}

test "the forecast runs from now, and not from when the last machine stopped" {
  outlooks = outlooks_at(8m, [stopped("app", 5m)])
  expect outlooks.map(it => it.off_at - noon) == [5m, 18m, 24m]
  expect outlooks.map(it => it.status) == [:stopped, :ready, :waiting]
}

test "a machine still waits for what's behind one that stopped out of turn" {
  storage = copy outlooks_at(2m, [stopped("database", 1m)])[2]
  expect storage.job.blockers == ["app"] and storage.off_at == noon + 12m
}

test "a machine that's stopping out of turn is allowed its full time until it has stopped" {
  outlooks = outlooks_at(11m, [started("database", 5m)])
  expect outlooks[0].status is :late and outlooks[2].off_at == noon + 21m
  expect statuses_at(11m, [stopped("database", 10m)])[0] is :ready
}

test "a machine that's still off needs no time, and holds nothing up" {
  outlooks = outlooks_at(11m, [], still_off: ["app"])
  expect outlooks.map(it => it.status) == [:stopped, :due, :waiting]
  expect outlooks.map(it => it.job.is_unclaimed()) == [false, true, true]

  // What comes after it still waits for what comes before it.
  outlooks_around = outlooks_at(11m, [], still_off: ["database"])
  expect outlooks_around[0].job.deadline.start_by == noon + 20m
  expect outlooks_around[2].job.blockers == ["app"]
}

test "something is late just when the rest can't all be off before the battery runs out" (
  shape: List<(u8, u8)>,
  minutes: u8,
  elapsed: u8,
  stopped_bits: u16,
  still_off_bits: u16,
) {
  (plan, reading) = (generated_plan(shape), Reading { minutes: Int(minutes) * 4, read_at: noon })
  var claims = List<Claim>(), still_off = List<Text>()
  for i, listed in plan.machines {
    if (Int(stopped_bits) >> i) & 1 == 1 {
      claims.push(stopped(listed.id, 0s))
    } else if (Int(still_off_bits) >> i) & 1 == 1 {
      still_off.push(listed.id)
    }
  }

  outlooks = work_forward(
    jobs(plan, reading, claims, StillOff { ids: still_off, since: noon }),
    noon + 1m * Int(elapsed),
  )
  expect outlooks.any(it => it.status.is_late())
    == outlooks.any(it => it.off_at > reading.empty_at())
}
