// Who holds a server, and what the reader can do about it.
import avatar { Avatar }
import calls { Seen }
import icons { Icon }
import locale
import widgets/dialog
import widgets/menus { Menu, MenuItem }
import ../../share/forecast { Job }
import ../../share/progress { Claim }
import ../../src/account { Me }
import ../../src/board { LiveOutage }
import ../../src/shutdown
import ./second_press

pub view JobControls(job: Job, outage: LiveOutage, me: Me) {
  match job.held {
    some(held) if held.holder_id == me.id and me.duties.has(:stop_machines) => <OwnClaim
      job={job}
      held={held}
    />
    some(held) => <OthersClaim
      name={job.machine.name}
      held={held}
      holder={outage.holders.get(held.holder_id) else ""}
      may_release={me.duties.has(:free_claims)}
    />
    none if job.is_still_off() => if me.duties.has(:stop_machines) {
      <button
        aria-label="It's running: {job.machine.name}"
        on.click={
          await second_press.guard(
            () => await Server.shutdown.report_running(outage.id, job.machine.id)
          )
        }
      >
        "It's running"
      </button>
    }
    none if me.duties.has(:stop_machines) => <button
      aria-label="Claim {job.machine.name}"
      on.click={
        await second_press.guard(
          () => await Server.shutdown.claim_machine(outage.id, job.machine.id)
        )
      }
    >
      <Icon name={icons.hand}/>"Claim"
    </button>
    none => <span class="muted">"Unclaimed"</span>
  }
}

view OwnClaim(job: Job, held: Claim) {
  live decision = calls.deciding_on(held)
  live name = job.machine.name
  live is_out_of_turn = not held.has_begun() and not job.blockers.is_empty()

  fn confirm_out_of_turn() -> Bool {
    await dialog.confirm(
      "Stop {@name} out of turn?",
      detail: "It should wait for {locale.list(job.blockers)} to stop.",
      accept: "Go ahead",
      is_destructive: true,
    )
  }

  fn report_started(seen: Seen<Claim>, needs_warning: Bool) {
    if needs_warning and not await confirm_out_of_turn() { return }
    await second_press.guard(() => await Server.shutdown.report_started(seen, needs_warning))
  }

  fn report_stopped(seen: Seen<Claim>, needs_warning: Bool) {
    if needs_warning and not await confirm_out_of_turn() { return }
    await second_press.guard(() => await Server.shutdown.report_stopped(seen, needs_warning))
  }

  if not held.has_begun() {
    <button
      class.primary={not @is_out_of_turn}
      aria-label="Starting to stop {@name}"
      on.click={await report_started(@decision.seen, @is_out_of_turn)}
    >
      "Starting"
    </button>
  }
  if held.stopped_at is none {
    <button
      class.primary={held.has_begun()}
      aria-label="Stopped {@name}"
      on.click={await report_stopped(@decision.seen, @is_out_of_turn)}
    >
      <Icon name={icons.check}/>"Stopped"
    </button>
  } else {
    <span>"You"</span>
  }
  <Menu class="ghost icon" aria-label="More for {@name}">
    view label() { <Icon name={icons.ellipsis}/> }
    if held.has_begun() {
      <MenuItem
        on.click={await second_press.guard(() => await Server.shutdown.undo(@decision.seen))}
      >
        if held.stopped_at is none { "I haven't started yet" } else { "It hasn't stopped yet" }
      </MenuItem>
    }
    if held.stopped_at is none {
      <MenuItem
        on.click={await second_press.guard(() => await Server.shutdown.release(@decision.seen))}
      >
        "Release my claim"
      </MenuItem>
    }
  </Menu>
}

view OthersClaim(name: Str, held: Claim, holder: Str, may_release: Bool) {
  live decision = calls.deciding_on(held)

  fn release(seen: Seen<Claim>) {
    is_sure = await dialog.confirm(
      "Release {holder}'s claim on {name}?",
      detail: "It will count as running, and any administrator can claim it.",
      accept: "Release",
      is_destructive: true,
    )
    if is_sure {
      await second_press.guard(() => await Server.shutdown.release(seen))
    }
  }

  <span>{holder}</span>
  <Avatar name={holder}/>
  if may_release {
    <Menu class="ghost icon" aria-label="More for {name}">
      view label() { <Icon name={icons.ellipsis}/> }
      <MenuItem on.click={await release(@decision.seen)}>"Release their claim"</MenuItem>
    </Menu>
  }
}
