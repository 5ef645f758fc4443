// Every server's deadline and progress during an outage.
import locale
import ../../share/deadlines
import ../../share/forecast { Outlook, StillOff }
import ../../share/plan { Plan }
import ../../src/account { Me }
import ../../src/board { LiveOutage }
import ./clock
import ./job_row { JobRow }
import ./summary { Summary }
import ./timeline { Axis, Scale }

table Filter | label: Str      | if_empty: Str {
  everything | "All"           | "No servers have been listed in the plan."
  running    | "Still running" | "Every server has stopped."
  unclaimed  | "Unclaimed"     | "Every server has been claimed."
  mine       | "Mine"          | "You haven't claimed a server."
}

fn Filter.shows(self, outlook: Outlook, my_id: Str) -> Bool {
  match self {
    :everything => true
    :running => outlook.status is not :stopped
    :unclaimed => outlook.job.is_unclaimed()
    :mine => outlook.job.held?.holder_id == my_id
  }
}

// Positions in the plan, most urgent first. This ignores progress, so that one person's report
// doesn't move a row from under another's finger.
fn by_urgency(plan: Plan) -> List<Int> {
  needed = deadlines.battery_needed_by_each(plan)
  List.filled_by(needed.size, i => Int(i)).sorted_by(i => -needed[i])
}

pub view ShutdownOrder(outage: LiveOutage, plan: Plan, me: Me) {
  var filter = Filter.everything
  live jobs = forecast.jobs(plan, outage.reading, outage.claims, StillOff {
    ids: outage.still_off,
    since: outage.started_at,
  })

  live order = by_urgency(plan)
  live in_plan_order = forecast.work_forward(@jobs, clock.now)
  live outlooks = @order.map(i => copy @in_plan_order[i])
  live shown = @outlooks.filter(outlook => @filter.shows(outlook, me.id))
  live empty_at = outage.reading.empty_at()
  live scale = Scale(outage.reading, plan.cutoff(@empty_at), @outlooks, clock.now)

  if not plan.machines.is_empty() {
    <Summary outlooks={@outlooks} empty_at={@empty_at} margin={1m * plan.margin}/>
  }
  <section>
    <header>
      <h2>"Shutdown order"</h2>
      <div class="segmented" role="group" aria-label="Servers to show">
        for choice in Filter.all if choice is not :mine or me.duties.has(:stop_machines) {
          <button aria-pressed={choice == @filter} on.click={@filter = choice}>
            {choice.label}
          </button>
        }
      </div>
    </header>
    if @shown.is_empty() {
      <p class="empty">{@filter.if_empty}</p>
    } else {
      <ol class="jobs">
        <li class="job-headings" aria-hidden="true">
          <span>"Server"</span><span>"Status"</span><span>"Last safe time"</span>
          <Axis scale={@scale}/>
          <span>"Administrator"</span>
        </li>
        for outlook in @shown key outlook.job.machine.id {
          <JobRow outlook={outlook} scale={@scale} outage={outage} me={me}/>
        }
      </ol>
      <p class="muted">
        "Until a server starts, its bar shows the last safe time in which to stop it."
        if plan.margin > 0 { " The hatching is the {plan.margin} min safety margin." }
        " Times are in your own zone, {locale.zone_name() else "UTC"}."
      </p>
    }
  </section>
}
