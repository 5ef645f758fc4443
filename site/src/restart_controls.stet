// The calls and the reports that go with a claim on the restart list.
import calls { Seen }
import icons { Icon }
import locale
import widgets/dialog
import ../../share/restart_order { RestartClaim, Start }
import ../../src/account { Me }
import ../../src/board { LiveRestart }
import ../../src/restart
import ./claim_controls { ClaimControls, Holding }
import ./second_press

pub view RestartControls(start: Start, list: LiveRestart, me: Me) {
  <ClaimControls
    phase={:starting}
    name={start.machine.name}
    holding={start.listing.held.map(holding_of)}
    holders={list.holders}
    me={me}
    on.claim={await Server.restart.claim_machine(list.outage_id, start.machine.id)}
    on.undo={await Server.restart.undo(list.outage_id, start.machine.id, value)}
    on.release={await Server.restart.release(list.outage_id, start.machine.id, value)}
  >
    view reports(seen) {
      <BackUpButton outage_id={list.outage_id} start={start} seen={seen}/>
    }
  </ClaimControls>
}

fn holding_of(held: RestartClaim) -> Holding<RestartClaim> {
  is_finished = held.back_up_at is not none
  Holding {
    held,
    holder_id: held.holder_id,
    is_finished,
    undo_label: if is_finished { "It isn't back up yet" } else { none },
  }
}

view BackUpButton(outage_id: Text, start: Start, seen: Seen<RestartClaim>) {
  live name = start.machine.name
  live is_out_of_turn = not start.blockers.is_empty()

  fn confirm_out_of_turn() -> Bool {
    await dialog.confirm(
      "Report {@name} back up out of turn?",
      detail: "It should wait for {locale.list(start.blockers)} to be back up.",
      accept: "Go ahead",
      is_destructive: true,
    )
  }

  fn report_back_up(shown: Seen<RestartClaim>, needs_warning: Bool) {
    if needs_warning and not await confirm_out_of_turn() { return }
    await second_press.guard(
      () => await Server.restart.report_back_up(outage_id, start.machine.id, shown, needs_warning)
    )
  }

  <button
    class.primary={not @is_out_of_turn}
    aria-label="Back up {@name}"
    on.click={await report_back_up(seen, @is_out_of_turn)}
  >
    <Icon name={icons.check}/>"Back up"
  </button>
}

pub view AllRunningButton(outage_id: Text) {
  <button
    on.click={
      is_sure = await dialog.confirm(
        "Are all the servers running?",
        detail: "This ends the restart list and all claims, for everyone. It can't be undone.",
        accept: "End the list",
      )
      if is_sure {
        await second_press.guard(() => await Server.restart.confirm_all_running(outage_id))
      }
    }
  >
    <Icon name={icons.check_check}/>"All are running"
  </button>
}
