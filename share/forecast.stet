// Works forward from the present, to see which machines are late and which soon will be.
part proofs/forecast

import ./battery { is_realistic, micros_per_minute, Reading }
import ./deadlines { Deadline }
import ./plan { comes_after, has_no_circle, Machine, must_follow, Plan }
import ./progress { Claim, counts_as_stopped }

// A machine that's free to stop is due once its deadline is this close.
const due_within = 3m

// The machines that were already off at `since`, when the outage began, and haven't been started.
pub data StillOff { ids: List<Text>, since: Moment }

// A machine's part in an outage, which changes only when someone reports something. `blockers` has
// the names of the running machines that it's waiting for.
pub data Job {
  machine: Machine,
  held: Claim?,
  still_off_since: Moment?,
  deadline: Deadline,
  blockers: List<Text>,
}

pub fn Job.is_still_off(self) -> Bool { @still_off_since is not none }

pub fn Job.is_unclaimed(self) -> Bool { @held is none and not @is_still_off() }

pub type Status =
  | waiting
  | ready
  | due
  | held_up  // Its deadline is still ahead, but what it waits for can't be off by then.
  | late
  | stopping
  | slow  // It's taking longer than the plan says, but there's still time.
  | stopping_late
  | stopped

pub fn Status.is_late(self) -> Bool { self is :late | :stopping_late }

// `free_at` is the soonest that all before the machine can be off. `off_at` is when it stopped, or
// else the soonest that it can.
pub data Outlook { job: Job, status: Status, free_at: Moment, off_at: Moment }

// In the plan's order. The lemmas in proofs/forecast.stet say what the deadlines and the blockers
// amount to.
pub fn jobs(plan: Plan, reading: Reading, claims: [Claim], still_off: StillOff) -> List<Job> {
  claim result.size == plan.machines.size
  claim every i, job in result {
    job.machine == plan.machines[i]
      and has_own_claim(job, claims)
      and job.still_off_since
        == if still_off.ids.has(job.machine.id) { some(still_off.since) } else { none }
  }

  claim progress.stopped_ids(claims, still_off.ids) returns _
  spec off = progress.stopped_ids(claims, still_off.ids)
  claim every i, job in result { job.deadline == deadlines.for_reading(plan, reading, off)[i] }
  claim every i, job in result {
    progress.blockers(plan, plan.machines[i], off) returns _
      and job.blockers == plan.names_of(progress.blockers(plan, plan.machines[i], off))
  }

  stopped = progress.stopped_ids(claims, still_off.ids)
  var found = List<Job>()
  for i, deadline in deadlines.for_reading(plan, reading, stopped) {
    machine = plan.machines[i]
    found.push(Job {
      machine,
      held: claims.first_where(held => held.machine_id == machine.id),
      still_off_since: if still_off.ids.has(machine.id) { still_off.since } else { none },
      deadline,
      blockers: plan.names_of(progress.blockers(plan, machine, stopped)),
    })
  }

  found
}

spec fn has_own_claim(job: Job, claims: [Claim]) -> Bool {
  match job.held {
    some(held) => held.machine_id == job.machine.id and claims.has(held)
    none => every other in claims { other.machine_id != job.machine.id }
  }
}

// Supposes that from now on every machine starts as soon as it may, and takes its planned time.
pub fn work_forward(in_order: [Job], now: Moment) -> List<Outlook> {
  claim result.size == in_order.size
  claim every i, outlook in result { outlook.job == in_order[i] }
  claim every outlook in result {
    is_off_time_right(outlook, now)
      and is_status_right(outlook.job, outlook.status, outlook.off_at, now)
  }

  claim if in_order.all_distinct(job => job.machine.id) {
    every i in 0..result.size { is_free_time_right(result[i], result[..i], now) }
  }

  // When each machine will be off, along with all that should have stopped before it.
  var clear_at = Map<Text, Moment>(), outlooks = List<Outlook>()
  for at, job in in_order {
    invariant outlooks.size == at and every i, outlook in outlooks { outlook.job == in_order[i] }

    invariant every outlook in outlooks { outlook.free_at >= now }
    invariant every id, clear in clear_at {
      any outlook in outlooks {
        outlook.job.machine.id == id and clear == max(outlook.free_at, outlook.off_at)
      }
    }

    invariant if in_order.all_distinct(it => it.machine.id) {
      every outlook in outlooks {
        clear_at.get(outlook.job.machine.id) == max(outlook.free_at, outlook.off_at)
      }
    }

    invariant if in_order.all_distinct(it => it.machine.id) {
      every i in 0..at { is_free_time_right(outlooks[i], outlooks[..i], now) }
    }

    free_at = latest_of(job.machine.waits_for, clear_at) else now
    off_at = job.soonest_off(free_at, now)
    clear_at[job.machine.id] = max(free_at, off_at)
    outlooks.push(Outlook { job, status: job.status(off_at, now), free_at, off_at })
  }

  outlooks
}

fn latest_of(ids: [Text], times: Map<Text, Moment>) -> Moment? {
  claim every id in ids {
    if times.get(id) is some(time) { result is some(latest) and time <= latest }
  }

  claim if result is some(latest) {
    any id in ids { times.get(id) == latest }
  }

  ids.filter_map(id => times.get(id)).max()
}

// A machine is free once each that it waits for is off, and so is whatever that one waits for.
spec fn is_free_time_right(outlook: Outlook, earlier: [Outlook], now: Moment) -> Bool {
  Outlook { job, free_at, .. } = outlook
  free_at >= now
    and (every other in earlier {
      if job.machine.waits_for.has(other.job.machine.id) {
        free_at >= max(other.free_at, other.off_at)
      }
    })
    and (free_at == now or any other in earlier {
      job.machine.waits_for.has(other.job.machine.id)
        and free_at == max(other.free_at, other.off_at)
    })
}

spec fn is_off_time_right(outlook: Outlook, now: Moment) -> Bool {
  takes = 1m * outlook.job.machine.minutes
  if outlook.job.still_off_since is some(since) { return outlook.off_at == since }
  match (outlook.job.held?.started_at, outlook.job.held?.stopped_at) {
    (_, some(stopped_at)) => outlook.off_at == stopped_at
    (some(started_at), none) => outlook.off_at == max(now, started_at + takes)
    (none, none) => outlook.off_at == max(now, outlook.free_at + takes)
  }
}

// What each status means, in the terms of NOTES.md.
spec fn is_status_right(job: Job, status: Status, off_at: Moment, now: Moment) -> Bool {
  Deadline { start_by, stop_by } = job.deadline
  (started_at, is_off) =
    (job.held?.started_at, job.still_off_since is not none or job.held?.stopped_at is not none)
  is_untouched = started_at is none and not is_off
  is_on_course = is_untouched and now <= start_by and off_at <= stop_by
  takes = 1m * job.machine.minutes
  match status {
    :stopped => is_off
    :late => is_untouched and now > start_by
    :held_up => is_untouched and now <= start_by and off_at > stop_by
    :waiting => is_on_course and not job.blockers.is_empty()
    :due => is_on_course and job.blockers.is_empty() and start_by - now <= 3m
    :ready => is_on_course and job.blockers.is_empty() and start_by - now > 3m
    :stopping_late => started_at is not none and not is_off and off_at > stop_by
    :slow => started_at is some(since) and not is_off and off_at <= stop_by and now > since + takes
    :stopping =>
      started_at is some(since) and not is_off and off_at <= stop_by and now <= since + takes
  }
}

fn Job.soonest_off(self, free_at: Moment, now: Moment) -> Moment {
  if @still_off_since is some(since) { return since }
  if @held?.stopped_at is some(stopped_at) { return stopped_at }
  max(now, (@held?.started_at else free_at) + 1m * @machine.minutes)
}

fn Job.status(self, off_at: Moment, now: Moment) -> Status {
  // Nothing looks fine if it's going to miss its deadline, or looks off unless it's reported so.
  claim if off_at > @deadline.stop_by { result is :held_up | :late | :stopping_late | :stopped }
  claim (result is :stopped) == (@still_off_since is not none or @held?.stopped_at is not none)
  claim is_status_right(self, result, off_at, now)

  if @is_still_off() or @held?.stopped_at is not none { return :stopped }

  will_miss = off_at > @deadline.stop_by
  if @held?.started_at is some(started_at) {
    if will_miss { return :stopping_late }
    return if now > started_at + 1m * @machine.minutes { :slow } else { :stopping }
  }

  if now > @deadline.start_by { return :late }
  if will_miss { return :held_up }
  if not @blockers.is_empty() { return :waiting }
  if @deadline.start_by - now <= due_within { :due } else { :ready }
}
