// Works forward from the present, to see which machines are late and which soon will be.
import ./battery { is_realistic, micros_per_minute, Reading }
import ./deadlines { Deadline }
import ./plan { comes_after, Machine, must_follow, Plan }
import ./progress { Claim, is_reported_stopped }

// A machine that's free to stop is due once its deadline is this close.
const due_within = 3m

// A machine's part in an outage, which changes only when someone reports something. `blockers` has
// the names of the running machines that it's waiting for.
pub data Job { machine: Machine, held: Claim?, deadline: Deadline, blockers: List<Text> }

pub type Status =
  | waiting
  | ready
  | due
  | held_up  // Its deadline is still ahead, but what it waits for can't be off by then.
  | late
  | stopping
  | slow  // It's taking longer than the plan says, but there's still time.
  | stopping_late
  | stopped

pub fn Status.is_late(self) -> Bool { self is :late | :stopping_late }

// `free_at` is the soonest that all before the machine can be off. `off_at` is when it stopped, or
// else the soonest that it can.
pub data Outlook { job: Job, status: Status, free_at: Moment, off_at: Moment }

// In the plan's order. The lemmas below say what the deadlines and the blockers amount to.
pub fn jobs(plan: Plan, reading: Reading, claims: [Claim]) -> List<Job> {
  claim result.size == plan.machines.size
  claim every i, job in result {
    job.machine == plan.machines[i] and has_own_claim(job, claims)
  }

  spec off = progress.stopped_ids(claims)
  claim every i, job in result { job.deadline == deadlines.for_reading(plan, reading, off)[i] }
  claim every i, job in result {
    progress.blockers(plan, plan.machines[i], off) returns _
      and job.blockers == plan.names_of(progress.blockers(plan, plan.machines[i], off))
  }

  stopped = progress.stopped_ids(claims)
  var found = List<Job>()
  for i, deadline in deadlines.for_reading(plan, reading, stopped) {
    machine = plan.machines[i]
    found.push(Job {
      machine,
      held: claims.first_where(held => held.machine_id == machine.id),
      deadline,
      blockers: plan.names_of(progress.blockers(plan, machine, stopped)),
    })
  }

  found
}

spec fn has_own_claim(job: Job, claims: [Claim]) -> Bool {
  match job.held {
    some(held) => held.machine_id == job.machine.id and claims.has(held)
    none => every other in claims { other.machine_id != job.machine.id }
  }
}

// A job waits for something just while anything before it, however far back, is still running.
pub proof fn waits_until_all_before_have_stopped(
  plan: Plan,
  reading: Reading,
  claims: [Claim],
  i: Size,
) {
  require i < plan.machines.size
  claim jobs(plan, reading, claims)[i].blockers.is_empty() == every j in 0..i {
    if comes_after(plan, i, j) { is_reported_stopped(claims, plan.machines[j].id) }
  }

  spec stopped = progress.stopped_ids(claims)
  spec running = progress.blockers(plan, plan.machines[i], stopped)
  prove if running.size > 0 {
    any other in plan.machines { other.id == running[0] }
  }

  prove plan.names_of(running).is_empty() == running.is_empty()
  progress.is_clear_once_all_before_have_stopped(plan, stopped, i)
}

spec fn minutes_to_go(machine: Machine, claims: [Claim]) -> Int {
  if is_reported_stopped(claims, machine.id) { 0 } else { machine.minutes }
}

// When everything should be off, in microseconds. It's worked out afresh, and not by the code that
// it checks.
spec fn cutoff_micros(plan: Plan, reading: Reading) -> Int {
  reading.read_at.micros() + (reading.minutes - plan.margin) * micros_per_minute
}

// A machine that starts by its deadline is off by the cutoff, and before any that waits for it has
// to start. Any later, and it would miss one or the other.
pub proof fn deadline_is_last_safe_time(plan: Plan, reading: Reading, claims: [Claim], i: Size) {
  require reading.read_at >= Moment.epoch() and i < plan.machines.size

  spec all = jobs(plan, reading, claims)
  spec stop_by = all[i].deadline.stop_by
  claim all[i].deadline.start_by.micros()
      + minutes_to_go(plan.machines[i], claims) * micros_per_minute
    == stop_by.micros()
  claim stop_by.micros() <= cutoff_micros(plan, reading)
  claim every j in 0..all.size {
    if must_follow(plan, j, i) { stop_by <= all[j].deadline.start_by }
  }

  claim if is_realistic(reading.read_at) {
    stop_by.micros() == cutoff_micros(plan, reading) or any j in 0..all.size {
      must_follow(plan, j, i) and stop_by == all[j].deadline.start_by
    }
  }
}

// The harm to rule out is a crash. Take any chain of machines, each of which has to wait for the
// one before. If the first starts by the deadline on the board, the battery outlasts all that are
// still running by the margin, even if some between them have stopped out of turn.
pub proof fn battery_outlasts_every_chain(
  plan: Plan,
  reading: Reading,
  claims: [Claim],
  chain: [Size],
) {
  require reading.read_at >= Moment.epoch() and chain.size > 0
  require every i in chain { i < plan.machines.size }
  require every link in 1..chain.size { must_follow(plan, chain[link], chain[link - 1]) }
  claim jobs(plan, reading, claims)[chain[0]].deadline.start_by.micros()
      + (chain.sum(i => minutes_to_go(plan.machines[i], claims)) + plan.margin) * micros_per_minute
    <= reading.read_at.micros() + reading.minutes * micros_per_minute

  deadline_is_last_safe_time(plan, reading, claims, chain[0])
  if chain.size > 1 {
    battery_outlasts_every_chain(plan, reading, claims, chain[1..])
  }
}

// Supposes that from now on every machine starts as soon as it may, and takes its listed time.
pub fn work_forward(in_order: [Job], now: Moment) -> List<Outlook> {
  claim result.size == in_order.size
  claim every i, outlook in result { outlook.job == in_order[i] }
  claim every outlook in result {
    is_off_time_right(outlook, now)
      and is_status_right(outlook.job, outlook.status, outlook.off_at, now)
  }

  claim if in_order.all_distinct(job => job.machine.id) {
    every i in 0..result.size { is_free_time_right(result[i], result[..i], now) }
  }

  // When each machine will be off, along with all that should have stopped before it.
  var clear_at = Map<Text, Moment>(), outlooks = List<Outlook>()
  for at, job in in_order {
    invariant outlooks.size == at and every i, outlook in outlooks { outlook.job == in_order[i] }
    invariant every outlook in outlooks {
      is_off_time_right(outlook, now)
        and is_status_right(outlook.job, outlook.status, outlook.off_at, now)
    }

    invariant every outlook in outlooks { outlook.free_at >= now }
    invariant every id, clear in clear_at {
      any outlook in outlooks {
        outlook.job.machine.id == id and clear == max(outlook.free_at, outlook.off_at)
      }
    }

    invariant if in_order.all_distinct(it => it.machine.id) {
      every outlook in outlooks {
        clear_at.get(outlook.job.machine.id) == max(outlook.free_at, outlook.off_at)
      }
    }

    invariant if in_order.all_distinct(it => it.machine.id) {
      every i in 0..at { is_free_time_right(outlooks[i], outlooks[..i], now) }
    }

    free_at = latest_of(job.machine.waits_for, clear_at) else now
    off_at = job.soonest_off(free_at, now)
    clear_at[job.machine.id] = max(free_at, off_at)
    outlooks.push(Outlook { job, status: job.status(off_at, now), free_at, off_at })
  }

  outlooks
}

fn latest_of(ids: [Text], times: Map<Text, Moment>) -> Moment? {
  claim every id in ids {
    if times.get(id) is some(time) { result is some(latest) and time <= latest }
  }

  claim if result is some(latest) {
    any id in ids { times.get(id) == latest }
  }

  ids.filter_map(id => times.get(id)).max()
}

// A machine is free once each that it waits for is off, and so is whatever that one waits for.
spec fn is_free_time_right(outlook: Outlook, earlier: [Outlook], now: Moment) -> Bool {
  Outlook { job, free_at, .. } = outlook
  free_at >= now
    and (every other in earlier {
      if job.machine.waits_for.has(other.job.machine.id) {
        free_at >= max(other.free_at, other.off_at)
      }
    })
    and (free_at == now or any other in earlier {
      job.machine.waits_for.has(other.job.machine.id)
        and free_at == max(other.free_at, other.off_at)
    })
}

spec fn is_off_time_right(outlook: Outlook, now: Moment) -> Bool {
  takes = 1m * outlook.job.machine.minutes
  match (outlook.job.held?.started_at, outlook.job.held?.stopped_at) {
    (_, some(stopped_at)) => outlook.off_at == stopped_at
    (some(started_at), none) => outlook.off_at == max(now, started_at + takes)
    (none, none) => outlook.off_at == max(now, outlook.free_at + takes)
  }
}

// What each status means, in the terms of NOTES.md.
spec fn is_status_right(job: Job, status: Status, off_at: Moment, now: Moment) -> Bool {
  Deadline { start_by, stop_by } = job.deadline
  (started_at, is_off) = (job.held?.started_at, job.held?.stopped_at is not none)
  is_untouched = started_at is none and not is_off
  is_on_course = is_untouched and now <= start_by and off_at <= stop_by
  takes = 1m * job.machine.minutes
  match status {
    :stopped => is_off
    :late => is_untouched and now > start_by
    :held_up => is_untouched and now <= start_by and off_at > stop_by
    :waiting => is_on_course and not job.blockers.is_empty()
    :due => is_on_course and job.blockers.is_empty() and start_by - now <= 3m
    :ready => is_on_course and job.blockers.is_empty() and start_by - now > 3m
    :stopping_late => started_at is not none and not is_off and off_at > stop_by
    :slow => started_at is some(since) and not is_off and off_at <= stop_by and now > since + takes
    :stopping =>
      started_at is some(since) and not is_off and off_at <= stop_by and now <= since + takes
  }
}

fn Job.soonest_off(self, free_at: Moment, now: Moment) -> Moment {
  if @held?.stopped_at is some(stopped_at) { return stopped_at }
  max(now, (@held?.started_at else free_at) + 1m * @machine.minutes)
}

fn Job.status(self, off_at: Moment, now: Moment) -> Status {
  // Nothing looks fine if it's going to miss its deadline, or looks off unless it's reported so.
  claim if off_at > @deadline.stop_by { result is :held_up | :late | :stopping_late | :stopped }
  claim (result is :stopped) == (@held?.stopped_at is not none)
  claim is_status_right(self, result, off_at, now)

  if @held?.stopped_at is not none { return :stopped }

  will_miss = off_at > @deadline.stop_by
  if @held?.started_at is some(started_at) {
    if will_miss { return :stopping_late }
    return if now > started_at + 1m * @machine.minutes { :slow } else { :stopping }
  }

  if now > @deadline.start_by { return :late }
  if will_miss { return :held_up }
  if not @blockers.is_empty() { return :waiting }
  if @deadline.start_by - now <= due_within { :due } else { :ready }
}
