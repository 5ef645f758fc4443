// Works forward from the present, to see which machines are late and which soon will be.
import ./battery { Reading }
import ./deadlines { Deadline }
import ./plan { Machine, Plan }
import ./progress { Claim }

// A machine that's free to stop is due once its deadline is this close.
const due_within = 3m

// A machine's part in an outage, which changes only when someone reports something. `blockers` has
// the names of the running machines that it's waiting for.
pub data Job { machine: Machine, held: Claim?, deadline: Deadline, blockers: List<Text> }

pub type Status =
  | waiting
  | ready
  | due
  | held_up  // Its deadline is still ahead, but what it waits for can't be off by then.
  | late
  | stopping
  | slow  // It's taking longer than the plan says, but there's still time.
  | stopping_late
  | stopped

pub fn Status.is_late(self) -> Bool { self is :late | :stopping_late }

// `off_at` is when the machine stopped, or else the soonest that it can.
pub data Outlook { job: Job, status: Status, off_at: Moment }

// In the plan's order.
pub fn jobs(plan: Plan, reading: Reading, claims: [Claim]) -> List<Job> {
  stopped = progress.stopped_ids(claims)
  var found = List<Job>()
  for i, deadline in deadlines.for_reading(plan, reading, stopped) {
    machine = plan.machines[i]
    found.push(Job {
      machine,
      held: claims.first_where(held => held.machine_id == machine.id),
      deadline,
      blockers: plan.names_of(progress.blockers(plan, machine, stopped)),
    })
  }

  found
}

// Supposes that from now on every machine starts as soon as it may, and takes its listed time.
pub fn work_forward(in_order: [Job], now: Moment) -> List<Outlook> {
  // When each machine will be off, along with all that should have stopped before it.
  var clear_at = Map<Text, Moment>(), outlooks = List<Outlook>()
  for job in in_order {
    free_at = job.machine.waits_for.filter_map(id => clear_at.get(id)).max() else now
    off_at = job.soonest_off(free_at, now)
    clear_at[job.machine.id] = max(free_at, off_at)
    outlooks.push(Outlook { job, status: job.status(off_at, now), off_at })
  }

  outlooks
}

fn Job.soonest_off(self, free_at: Moment, now: Moment) -> Moment {
  if @held?.stopped_at is some(stopped_at) { return stopped_at }
  max(now, (@held?.started_at else free_at) + 1m * @machine.minutes)
}

fn Job.status(self, off_at: Moment, now: Moment) -> Status {
  // Nothing looks fine if it's going to miss its deadline, or looks off unless it's reported so.
  claim if off_at > @deadline.stop_by { result is :held_up | :late | :stopping_late | :stopped }
  claim (result is :stopped) == (@held?.stopped_at is not none)

  if @held?.stopped_at is not none { return :stopped }

  will_miss = off_at > @deadline.stop_by
  if @held?.started_at is some(started_at) {
    if will_miss { return :stopping_late }
    return if now > started_at + 1m * @machine.minutes { :slow } else { :stopping }
  }

  if now > @deadline.start_by { return :late }
  if will_miss { return :held_up }
  if not @blockers.is_empty() { return :waiting }
  if @deadline.start_by - now <= due_within { :due } else { :ready }
}
