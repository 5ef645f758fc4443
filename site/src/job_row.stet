// One server on the board.
import locale
import ../../share/forecast { Outlook, Status }
import ../../src/account { Me }
import ../../src/board { LiveOutage }
import ./claim_controls { HowToStop, Phase }
import ./clock
import ./job_controls { JobControls }
import ./timeline { Scale, Track }
import ./wording { exact, time_of_day }

table label(status: Status) -> Str {
  :waiting       => "Waiting"
  :ready         => "Ready"
  :due           => "Start now"
  :held_up       => "Will be late"
  :late          => "Late"
  :stopping      => "Stopping"
  :slow          => "Slow to stop"
  :stopping_late => "Stopping late"
  :stopped       => "Stopped"
}

table tone(status: Status) -> Literal {
  :waiting                  => "idle"
  :ready or :stopping       => "active"
  :due or :held_up or :slow => "warning"
  :late or :stopping_late   => "danger"
  :stopped                  => "success"
}

pub view JobRow(outlook: Outlook, scale: Scale, outage: LiveOutage, me: Me) {
  live job = outlook.job

  <li class="job job-{tone(outlook.status)}" tabindex="-1">
    <div class="job-name">
      <h3>{@job.machine.name}</h3>
      <small>
        "Takes {@job.machine.minutes} min"
        if outlook.status is not :stopped and not @job.blockers.is_empty() {
          " · waits for {locale.list(@job.blockers)}"
        }
      </small>
    </div>
    <div class="job-status">
      <span class="badge {tone(outlook.status)}">
        if @job.is_still_off() { "Still off" } else { {label(outlook.status)} }
      </span>
    </div>
    <div class="job-time"><Timing outlook={outlook}/></div>
    <div class="job-track"><Track scale={scale} outlook={outlook}/></div>
    <div class="job-holder"><JobControls job={@job} outage={outage} me={me}/></div>
    if Phase.stopping.is_own(@job.held?.holder_id, me) {
      <HowToStop machine_id={@job.machine.id}/>
    }
  </li>
}

view Timing(outlook: Outlook) {
  deadline = outlook.job.deadline

  if outlook.job.is_still_off() {
    <strong>"Not restarted"</strong>
  } else if outlook.status is :stopped {
    <strong>"Off at {time_of_day(outlook.off_at)}"</strong>
  } else if outlook.job.held?.started_at is some(started_at) {
    <strong>"Finish by {time_of_day(deadline.stop_by)}"</strong>
    <small>"{exact(max(0s, clock.now - started_at))} so far"</small>
  } else {
    left = deadline.start_by - clock.now
    <strong>"Start by {time_of_day(deadline.start_by)}"</strong>
    <small>
      if left < 0s { "{exact(left)} overdue" } else { "{exact(left)} to go" }
    </small>
  }
}
