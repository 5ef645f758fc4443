// What the board promises, from what it's sent: the plan, the reading, the claims and what's still
// off.
part of forecast

// ## Deadlines

// A job waits for something just while anything before it, however far back, is still running.
pub proof fn waits_until_all_before_have_stopped(
  plan: Plan,
  reading: Reading,
  claims: [Claim],
  still_off: StillOff,
  i: Size,
) {
  require i < plan.machines.size
  claim jobs(plan, reading, claims, still_off)[i].blockers.is_empty() == every j in 0..i {
    if comes_after(plan, i, j) {
      counts_as_stopped(claims, still_off.ids, plan.machines[j].id)
    }
  }

  spec stopped = progress.stopped_ids(claims, still_off.ids)
  spec running = progress.blockers(plan, plan.machines[i], stopped)
  prove if running.size > 0 {
    any other in plan.machines { other.id == running[0] }
  }

  progress.is_clear_once_all_before_have_stopped(plan, stopped, i)
}

spec fn minutes_to_go(machine: Machine, claims: [Claim], still_off: StillOff) -> Int {
  if counts_as_stopped(claims, still_off.ids, machine.id) { 0 } else { machine.minutes }
}

// When everything should be off, in microseconds. It's worked out afresh, and not by the code that
// it checks.
spec fn cutoff_micros(plan: Plan, reading: Reading) -> Int {
  reading.read_at.micros() + (reading.minutes - plan.margin) * micros_per_minute
}

// A machine that starts by its deadline is off by the cutoff, and before any that waits for it has
// to start. Any later, and it would miss one or the other.
pub proof fn deadline_is_last_safe_time(
  plan: Plan,
  reading: Reading,
  claims: [Claim],
  still_off: StillOff,
  i: Size,
) {
  require reading.read_at >= Moment.epoch() and i < plan.machines.size

  spec all = jobs(plan, reading, claims, still_off)
  spec stop_by = all[i].deadline.stop_by
  claim all[i].deadline.start_by.micros()
      + minutes_to_go(plan.machines[i], claims, still_off) * micros_per_minute
    == stop_by.micros()
  claim stop_by.micros() <= cutoff_micros(plan, reading)
  claim every j in 0..all.size {
    if must_follow(plan, j, i) { stop_by <= all[j].deadline.start_by }
  }

  claim if is_realistic(reading.read_at) {
    stop_by.micros() == cutoff_micros(plan, reading) or any j in 0..all.size {
      must_follow(plan, j, i) and stop_by == all[j].deadline.start_by
    }
  }
}

// The harm to rule out is a crash. Take any chain of machines, each of which has to wait for the
// one before. If the first starts by the deadline on the board, the battery outlasts all that are
// still running by the margin, even if some between them have stopped out of turn.
pub proof fn battery_outlasts_every_chain(
  plan: Plan,
  reading: Reading,
  claims: [Claim],
  still_off: StillOff,
  chain: [Size],
) {
  require reading.read_at >= Moment.epoch() and chain.size > 0
  require every i in chain { i < plan.machines.size }
  require every link in 1..chain.size { must_follow(plan, chain[link], chain[link - 1]) }
  claim jobs(plan, reading, claims, still_off)[chain[0]].deadline.start_by.micros()
      + (chain.sum(i => minutes_to_go(plan.machines[i], claims, still_off)) + plan.margin)
        * micros_per_minute
    <= reading.read_at.micros() + reading.minutes * micros_per_minute

  if chain.size > 1 {
    battery_outlasts_every_chain(plan, reading, claims, still_off, chain[1..])
  }
}

// ## What's late

// `all` is what the board draws. The server is proved to send at most one claim on each machine.
spec fn is_board(
  all: [Outlook],
  plan: Plan,
  reading: Reading,
  claims: [Claim],
  still_off: StillOff,
  now: Moment,
) -> Bool {
  opaque
  is_realistic(reading.read_at)
    and claims.all_distinct(held => held.machine_id)
    and jobs(plan, reading, claims, still_off) returns _
    and work_forward(jobs(plan, reading, claims, still_off), now) returns _
    and all == work_forward(jobs(plan, reading, claims, still_off), now)
}

// The harm to rule out is a calm board while a server is heading for a crash. If it counts none as
// late, every running machine can be off by the cutoff.
pub proof fn calm_means_safe(
  all: [Outlook],
  plan: Plan,
  reading: Reading,
  claims: [Claim],
  still_off: StillOff,
  now: Moment,
  i: Size,
) {
  require is_board(all, plan, reading, claims, still_off, now) and i < all.size
  require every outlook in all {
    not outlook.status.is_late() and (outlook.status is not :stopped or outlook.off_at <= now)
  }

  claim all[i].status is :stopped or all[i].off_at.micros() <= cutoff_micros(plan, reading)

  board_fits(all, plan, reading, claims, still_off, now)
  free_in_time(all, plan, cutoff_micros(plan, reading), now, i)
}

// Nor does it cry wolf. If it shows a machine as late, or as going to be, then some running machine
// can't be off by the cutoff. This leaves out a board with a machine that's stopping out of turn,
// whose time is still allowed for in full.
pub proof fn alarm_means_danger(
  all: [Outlook],
  plan: Plan,
  reading: Reading,
  claims: [Claim],
  still_off: StillOff,
  now: Moment,
  i: Size,
) {
  require is_board(all, plan, reading, claims, still_off, now) and i < all.size
  require all[i].status.is_late() or all[i].status is :held_up
  require every outlook in all {
    if outlook.status is :stopping | :slow | :stopping_late { outlook.job.blockers.is_empty() }
  }

  claim any outlook in all {
    outlook.status is not :stopped and outlook.off_at.micros() > cutoff_micros(plan, reading)
  }

  board_fits(all, plan, reading, claims, still_off, now)
  delay_reaches_cutoff(all, plan, cutoff_micros(plan, reading), now, i, i)
}

// ## Steps toward those

// All that the claims above say of one row.
spec fn row_fits(all: [Outlook], plan: Plan, cutoff: Int, now: Moment, i: Int) -> Bool {
  require 0 <= i < all.size and all.size == plan.machines.size

  Outlook { job, status, free_at, off_at } = all[i]
  Deadline { start_by, stop_by } = job.deadline
  takes = if status is :stopped { 0 } else { job.machine.minutes * micros_per_minute }
  job.machine == plan.machines[i]
    and is_status_right(job, status, off_at, now)
    and is_off_time_right(all[i], now)
    and start_by.micros() + takes == stop_by.micros()
    and stop_by.micros() <= cutoff < 1 << 59
    and free_at >= now
}

// And all that they say of how it bears on the other rows.
spec fn links_fit(all: [Outlook], plan: Plan, cutoff: Int, now: Moment, i: Int) -> Bool {
  require 0 <= i < all.size and all.size == plan.machines.size

  Outlook { job, free_at, .. } = all[i]
  (every j in 0..i {
    if must_follow(plan, i, j) {
      all[j].job.deadline.stop_by <= job.deadline.start_by
        and free_at >= max(all[j].free_at, all[j].off_at)
    }
  })
    and (free_at == now or any j in 0..i {
      must_follow(plan, i, j) and free_at == max(all[j].free_at, all[j].off_at)
    })
    and (job.deadline.stop_by.micros() == cutoff or any j in i + 1..all.size {
      must_follow(plan, j, i) and job.deadline.stop_by == all[j].job.deadline.start_by
    })
    and (not job.blockers.is_empty() or every j in 0..i {
      if comes_after(plan, i, j) { all[j].status is :stopped }
    })
}

spec fn all_fit(all: [Outlook], plan: Plan, cutoff: Int, now: Moment) -> Bool {
  all.size == plan.machines.size
    and (every i in 0..all.size { row_fits(all, plan, cutoff, now, i) })
    and (every i in 0..all.size { links_fit(all, plan, cutoff, now, i) })
}

// The two inductions below work from these facts alone.
proof fn board_fits(
  all: [Outlook],
  plan: Plan,
  reading: Reading,
  claims: [Claim],
  still_off: StillOff,
  now: Moment,
) {
  require is_board(all, plan, reading, claims, still_off, now)
  claim all_fit(all, plan, cutoff_micros(plan, reading), now)

  spec paired = jobs(plan, reading, claims, still_off)
  prove all == work_forward(paired, now)
  prove all.size == plan.machines.size and paired.size == all.size
  prove every i in 0..all.size {
    all[i].job == paired[i] and paired[i].machine == plan.machines[i]
  }

  prove paired.all_distinct(job => job.machine.id)
  prove every i in 0..all.size {
    (all[i].status is :stopped) == counts_as_stopped(claims, still_off.ids, plan.machines[i].id)
  }

  prove every i in 0..all.size { row_fits(all, plan, cutoff_micros(plan, reading), now, i) } by {
    deadline_is_last_safe_time(plan, reading, claims, still_off, i)
  }

  prove every i in 0..all.size { links_fit(all, plan, cutoff_micros(plan, reading), now, i) } by {
    waits_until_all_before_have_stopped(plan, reading, claims, still_off, i)
    prove is_free_time_right(all[i], all[..i], now)

    prove every j in 0..all.size {
      if must_follow(plan, j, i) { i < j }
    } by {
      has_no_circle(plan, j, i)
    }
  }
}

// If nothing is late, a delay can't begin anywhere up the chain.
proof fn free_in_time(all: [Outlook], plan: Plan, cutoff: Int, now: Moment, i: Int) {
  require all_fit(all, plan, cutoff, now) and 0 <= i < all.size
  require every outlook in all {
    not outlook.status.is_late() and (outlook.status is not :stopped or outlook.off_at <= now)
  }

  claim all[i].free_at <= max(now, all[i].job.deadline.start_by)
  claim all[i].off_at <= max(now, all[i].job.deadline.stop_by)
  claim all[i].status is :stopped or all[i].off_at <= all[i].job.deadline.stop_by
  decreases i

  prove every j in 0..i {
    max(all[j].free_at, all[j].off_at) <= max(now, all[j].job.deadline.stop_by)
  } by {
    free_in_time(all, plan, cutoff, now, j)
  }
}

// The machine at `late` can't be off by the deadline of the one at `i`, which is itself or follows
// it.
proof fn delay_reaches_cutoff(
  all: [Outlook],
  plan: Plan,
  cutoff: Int,
  now: Moment,
  late: Int,
  i: Int,
) {
  require all_fit(all, plan, cutoff, now) and 0 <= late <= i < all.size
  require every outlook in all {
    if outlook.status is :stopping | :slow | :stopping_late { outlook.job.blockers.is_empty() }
  }

  require all[late].status is not :stopped and all[late].off_at > all[i].job.deadline.stop_by
  require late == i or (comes_after(plan, i, late) and all[i].free_at >= all[late].off_at)
  claim any outlook in all {
    outlook.status is not :stopped and outlook.off_at.micros() > cutoff
  }

  decreases all.size - i

  prove every next in i + 1..all.size {
    if must_follow(plan, next, i)
        and all[i].job.deadline.stop_by == all[next].job.deadline.start_by {
      any outlook in all {
        outlook.status is not :stopped and outlook.off_at.micros() > cutoff
      }
    }
  } by {
    delay_reaches_cutoff(
      all,
      plan,
      cutoff,
      now,
      if all[next].status is :stopped { late } else { next },
      next,
    )
  }
}
