// Works backward from when everything has to be off, to each machine's last safe starting time.
import ./battery { micros_per_minute, Reading }
import ./plan { Machine, max_stop_minutes, must_follow, Plan }

pub data Deadline { start_by: Moment, stop_by: Moment }

// A machine that has already stopped needs no more time.
fn time_to_stop(machine: Machine, stopped: [Text]) -> Duration {
  claim result.micros()
    == if stopped.has(machine.id) { 0 } else { machine.minutes * micros_per_minute }

  if stopped.has(machine.id) { 0s } else { 1m * machine.minutes }
}

// The deadlines that a reading gives.
pub fn for_reading(plan: Plan, reading: Reading, stopped: [Text]) -> List<Deadline> {
  work_backward(plan, plan.cutoff(reading.empty_at()), stopped)
}

// Returns a deadline for each of the plan's machines, in the plan's order. `stopped` has the ids of
// those that are already off.
pub fn work_backward(plan: Plan, cutoff: Moment, stopped: [Text]) -> List<Deadline> {
  claim result.size == plan.machines.size
  claim every i in 0..result.size { leaves_enough_time(plan, cutoff, stopped, result, i) }
  claim every i in 0..result.size { is_as_late_as_possible(plan, cutoff, result, i) }

  // This shows that no deadline is so early that a Moment can't hold it.
  claim every i in 0..result.size {
    result[i].stop_by.micros()
      >= cutoff.micros() - (result.size - 1 - i) * max_stop_minutes * micros_per_minute
  }

  machines = plan.machines
  var deadlines = List.filled(machines.size, Deadline { start_by: cutoff, stop_by: cutoff })
  for i, machine in reverse machines {
    // Whatever waits for this machine comes later in the plan, so it has its deadline already.
    var stop_by = cutoff
    for later in i + 1..machines.size {
      if machines[later].waits_for.has(machine.id) {
        stop_by = min(stop_by, deadlines[later].start_by)
      }
    }

    deadlines[i] = Deadline { start_by: stop_by - time_to_stop(machine, stopped), stop_by }
  }

  deadlines
}

// A machine that starts on time is off by the cutoff, and before any that waits for it has to
// start.
spec fn leaves_enough_time(
  plan: Plan,
  cutoff: Moment,
  stopped: [Text],
  deadlines: [Deadline],
  i: Int,
) -> Bool {
  deadlines[i].start_by == deadlines[i].stop_by - time_to_stop(plan.machines[i], stopped)
    and deadlines[i].stop_by <= cutoff
    and every j in 0..deadlines.size {
      if must_follow(plan, j, i) { deadlines[i].stop_by <= deadlines[j].start_by }
    }
}

// Nobody is hurried for no reason: any later, and it would miss the cutoff or hold up another.
spec fn is_as_late_as_possible(plan: Plan, cutoff: Moment, deadlines: [Deadline], i: Int) -> Bool {
  deadlines[i].stop_by == cutoff or any j in 0..deadlines.size {
    must_follow(plan, j, i) and deadlines[i].stop_by == deadlines[j].start_by
  }
}

// For each machine, how much battery has to be left when it starts to stop.
pub fn battery_needed_by_each(plan: Plan) -> List<Duration> {
  empty_at = Moment.epoch()  // Any time would do.
  work_backward(plan, plan.cutoff(empty_at), []).map(deadline => empty_at - deadline.start_by)
}

pub fn battery_needed(plan: Plan) -> Duration { battery_needed_by_each(plan).max() else 0s }
