// The calls and the reports that go with a claim during an outage.
import calls { Seen }
import icons { Icon }
import locale
import widgets/dialog
import ../../share/forecast { Job }
import ../../share/progress { Claim }
import ../../src/account { Me }
import ../../src/board { LiveOutage }
import ../../src/shutdown
import ./claim_controls { ClaimControls, Holding }
import ./second_press

pub view JobControls(job: Job, outage: LiveOutage, me: Me) {
  if job.held is not none or not job.is_still_off() {
    <ClaimControls
      phase={:stopping}
      name={job.machine.name}
      holding={job.held.map(holding_of)}
      holders={outage.holders}
      me={me}
      on.claim={await Server.shutdown.claim_machine(outage.id, job.machine.id)}
      on.undo={await Server.shutdown.undo(value)}
      on.release={await Server.shutdown.release(value)}
    >
      view reports(seen) { <StopButtons job={job} seen={seen}/> }
    </ClaimControls>
  } else if me.duties.has(:stop_machines) {
    <button
      aria-label="It's running: {job.machine.name}"
      on.click={
        await second_press.guard(
          () => await Server.shutdown.report_running(outage.id, job.machine.id)
        )
      }
    >
      "It's running"
    </button>
  }
}

fn holding_of(held: Claim) -> Holding<Claim> {
  is_finished = held.stopped_at is not none
  label: Text = if is_finished { "It hasn't stopped yet" } else { "I haven't started yet" }
  Holding {
    held,
    holder_id: held.holder_id,
    is_finished,
    undo_label: if held.has_begun() { label } else { none },
  }
}

view StopButtons(job: Job, seen: Seen<Claim>) {
  live name = job.machine.name
  live has_begun = seen.value.has_begun()
  live is_out_of_turn = not @has_begun and not job.blockers.is_empty()

  fn confirm_out_of_turn() -> Bool {
    await dialog.confirm(
      "Stop {@name} out of turn?",
      detail: "It should wait for {locale.list(job.blockers)} to stop.",
      accept: "Go ahead",
      is_destructive: true,
    )
  }

  fn report_started(shown: Seen<Claim>, needs_warning: Bool) {
    if needs_warning and not await confirm_out_of_turn() { return }
    await second_press.guard(() => await Server.shutdown.report_started(shown, needs_warning))
  }

  fn report_stopped(shown: Seen<Claim>, needs_warning: Bool) {
    if needs_warning and not await confirm_out_of_turn() { return }
    await second_press.guard(() => await Server.shutdown.report_stopped(shown, needs_warning))
  }

  if not @has_begun {
    <button
      class.primary={not @is_out_of_turn}
      aria-label="Starting to stop {@name}"
      on.click={await report_started(seen, @is_out_of_turn)}
    >
      "Starting"
    </button>
  }
  <button
    class.primary={@has_begun}
    aria-label="Stopped {@name}"
    on.click={await report_stopped(seen, @is_out_of_turn)}
  >
    <Icon name={icons.check}/>"Stopped"
  </button>
}
