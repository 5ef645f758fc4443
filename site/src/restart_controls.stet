// The calls and the reports that go with a claim on the restart list.
import calls { Seen }
import icons { Icon }
import ../../share/restart_order { RestartClaim, Start }
import ../../src/account { Me }
import ../../src/board { LiveRestart }
import ../../src/restart
import ./claim_controls { ClaimControls, Holding, Report, out_of_turn }
import ./second_press { Question, ReportButton }

pub view RestartControls(start: Start, list: LiveRestart, me: Me) {
  <ClaimControls
    phase={:starting}
    machine={start.machine}
    holding={start.listing.held.map(holding_of)}
    holders={list.holders}
    me={me}
    on.claim={await Server.restart.claim_machine(list.outage_id, value)}
    on.undo={await Server.restart.undo(list.outage_id, start.machine.id, value)}
    on.release={await Server.restart.release(list.outage_id, start.machine.id, value)}
  >
    view reports(seen) {
      <BackUpButton outage_id={list.outage_id} start={start} seen={seen}/>
    }
  </ClaimControls>
}

fn holding_of(held: RestartClaim) -> Holding<RestartClaim> {
  is_finished = held.back_up_at is not none
  Holding {
    held,
    holder_id: held.holder_id,
    is_finished,
    undo_label: if is_finished { "It isn't back up yet" } else { none },
  }
}

view BackUpButton(outage_id: Text, start: Start, seen: Seen<RestartClaim>) {
  live name = start.machine.name
  live warning = out_of_turn("Report {@name} back up out of turn?", start.blockers, "to be back up")

  <ReportButton
    class.primary={@warning is none}
    aria-label="Back up {@name}"
    about={Report { seen, is_out_of_turn: @warning is not none }}
    question={@warning}
    on.report={
      await Server.restart.report_back_up(
        outage_id, start.machine.id, value.seen, value.is_out_of_turn,
      )
    }
  >
    <Icon name={icons.check}/>"Back up"
  </ReportButton>
}

pub view AllRunningButton(outage_id: Text) {
  <button
    on.click={
      question = Question {
        title: "Are all the servers running?",
        detail: "This ends the restart list and all claims, for everyone. It can't be undone.",
        accept: "End the list",
      }
      await second_press.ask_and_send(
        question,
        () => await Server.restart.confirm_all_running(outage_id),
      )
    }
  >
    <Icon name={icons.check_check}/>"All are running"
  </button>
}
