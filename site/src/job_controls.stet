// The calls and the reports that go with a claim during an outage.
import calls { Seen }
import icons { Icon }
import ../../share/forecast { Job }
import ../../share/progress { Claim }
import ../../src/account { Me }
import ../../src/board { LiveOutage }
import ../../src/shutdown
import ./claim_controls { ClaimControls, Holding, Report, out_of_turn }
import ./second_press { ReportButton }

pub view JobControls(job: Job, outage: LiveOutage, me: Me) {
  if job.held is not none or not job.is_still_off() {
    <ClaimControls
      phase={:stopping}
      machine={job.machine}
      holding={job.held.map(holding_of)}
      holders={outage.holders}
      me={me}
      on.claim={await Server.shutdown.claim_machine(outage.id, value)}
      on.undo={await Server.shutdown.undo(value)}
      on.release={await Server.shutdown.release(value)}
    >
      view reports(seen) { <StopButtons job={job} seen={seen}/> }
    </ClaimControls>
  } else if me.duties.has(:stop_machines) {
    <ReportButton
      aria-label="It's running: {job.machine.name}"
      about={job.machine.id}
      on.report={await Server.shutdown.report_running(outage.id, value)}
    >
      "It's running"
    </ReportButton>
  }
}

fn holding_of(held: Claim) -> Holding<Claim> {
  is_finished = held.stopped_at is not none
  label: Text = if is_finished { "It hasn't stopped yet" } else { "I haven't started yet" }
  Holding {
    held,
    holder_id: held.holder_id,
    is_finished,
    undo_label: if held.has_begun() { label } else { none },
  }
}

view StopButtons(job: Job, seen: Seen<Claim>) {
  live name = job.machine.name
  live has_begun = seen.value.has_begun()

  // Someone who has started isn't warned again, since it's too late to wait.
  live warning = if @has_begun {
    none
  } else {
    out_of_turn("Stop {@name} out of turn?", job.blockers, "to stop")
  }

  live report = Report { seen, is_out_of_turn: @warning is not none }

  if not @has_begun {
    <ReportButton
      class.primary={@warning is none}
      aria-label="Starting to stop {@name}"
      about={@report}
      question={@warning}
      on.report={await Server.shutdown.report_started(value.seen, value.is_out_of_turn)}
    >
      "Starting"
    </ReportButton>
  }
  <ReportButton
    class.primary={@has_begun}
    aria-label="Stopped {@name}"
    about={@report}
    question={@warning}
    on.report={await Server.shutdown.report_stopped(value.seen, value.is_out_of_turn)}
  >
    <Icon name={icons.check}/>"Stopped"
  </ReportButton>
}
