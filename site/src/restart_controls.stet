// Who holds a server on the restart list, and what the reader can do about it.
import avatar { Avatar }
import calls { Seen }
import icons { Icon }
import locale
import widgets/dialog
import widgets/menus { Menu, MenuItem }
import ../../share/plan { Machine }
import ../../share/restart_order { RestartClaim, Start }
import ../../src/account { Me }
import ../../src/board { LiveRestart }
import ../../src/restart
import ./second_press

pub view RestartControls(start: Start, list: LiveRestart, me: Me) {
  match start.listing.held {
    some(held) if held.holder_id == me.id and me.duties.has(:start_machines) => <OwnClaim
      outage_id={list.outage_id}
      start={start}
      held={held}
    />
    some(held) => <OthersClaim
      outage_id={list.outage_id}
      machine={start.machine}
      held={held}
      holder={list.holders.get(held.holder_id) else ""}
      may_release={me.duties.has(:free_claims)}
    />
    none if me.duties.has(:start_machines) => <button
      aria-label="Claim {start.machine.name}"
      on.click={
        await second_press.guard(
          () => await Server.restart.claim_machine(list.outage_id, start.machine.id)
        )
      }
    >
      <Icon name={icons.hand}/>"Claim"
    </button>
    none => <span class="muted">"Unclaimed"</span>
  }
}

view OwnClaim(outage_id: Text, start: Start, held: RestartClaim) {
  live decision = calls.deciding_on(held)
  live id = start.machine.id
  live name = start.machine.name
  live is_out_of_turn = not start.blockers.is_empty()

  fn confirm_out_of_turn() -> Bool {
    await dialog.confirm(
      "Report {@name} back up out of turn?",
      detail: "It should wait for {locale.list(start.blockers)} to be back up.",
      accept: "Go ahead",
      is_destructive: true,
    )
  }

  fn report_back_up(seen: Seen<RestartClaim>, needs_warning: Bool) {
    if needs_warning and not await confirm_out_of_turn() { return }
    await second_press.guard(
      () => await Server.restart.report_back_up(outage_id, @id, seen, needs_warning)
    )
  }

  if held.back_up_at is none {
    <button
      class.primary={not @is_out_of_turn}
      aria-label="Back up {@name}"
      on.click={await report_back_up(@decision.seen, @is_out_of_turn)}
    >
      <Icon name={icons.check}/>"Back up"
    </button>
  } else {
    <span>"You"</span>
  }
  <Menu class="ghost icon" aria-label="More for {@name}">
    view label() { <Icon name={icons.ellipsis}/> }
    if held.back_up_at is none {
      <MenuItem
        on.click={
          await second_press.guard(
            () => await Server.restart.release(outage_id, @id, @decision.seen)
          )
        }
      >
        "Release my claim"
      </MenuItem>
    } else {
      <MenuItem
        on.click={
          await second_press.guard(() => await Server.restart.undo(outage_id, @id, @decision.seen))
        }
      >
        "It isn't back up yet"
      </MenuItem>
    }
  </Menu>
}

view OthersClaim(
  outage_id: Text,
  machine: Machine,
  held: RestartClaim,
  holder: Str,
  may_release: Bool,
) {
  live decision = calls.deciding_on(held)

  fn release(seen: Seen<RestartClaim>) {
    is_sure = await dialog.confirm(
      "Release {holder}'s claim on {machine.name}?",
      detail: "It won't count as back up, and any administrator can claim it.",
      accept: "Release",
      is_destructive: true,
    )
    if is_sure {
      await second_press.guard(() => await Server.restart.release(outage_id, machine.id, seen))
    }
  }

  <span>{holder}</span>
  <Avatar name={holder}/>
  if may_release {
    <Menu class="ghost icon" aria-label="More for {machine.name}">
      view label() { <Icon name={icons.ellipsis}/> }
      <MenuItem on.click={await release(@decision.seen)}>"Release their claim"</MenuItem>
    </Menu>
  }
}

pub view AllRunningButton(outage_id: Text) {
  <button
    on.click={
      is_sure = await dialog.confirm(
        "Are all the servers running?",
        detail: "This ends the restart list and all claims, for everyone. It can't be undone.",
        accept: "End the list",
      )
      if is_sure {
        await second_press.guard(() => await Server.restart.confirm_all_running(outage_id))
      }
    }
  >
    <Icon name={icons.check_check}/>"All are running"
  </button>
}
