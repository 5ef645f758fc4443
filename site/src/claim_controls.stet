// Who holds a server, and what the reader can do about it, in an outage or on the restart list.
// Their calls and their reports differ, so job_controls.stet and restart_controls.stet give those.
import avatar { Avatar }
import calls { Seen }
import icons { Icon }
import locale
import widgets/menus { Menu }
import ../../share/plan { Machine }
import ../../src/access { Duty }
import ../../src/account { Me }
import ../../src/restart
import ../../src/shutdown
import ./second_press { Question, ReportButton, ReportItem }

pub table Phase | duty: Duty      | once_released: Str {
  stopping      | :stop_machines  | "It will count as running"
  starting      | :start_machines | "It won't count as back up"
}

// A holder who has been demoted sees their claim as anyone else does.
pub fn Phase.is_own(self, holder_id: Text?, me: Me) -> Bool {
  holder_id == me.id and me.duties.has(@duty)
}

// A claim of either kind. `undo_label` is none until there's a report to take back.
pub data Holding<C> { held: C, holder_id: Text, is_finished: Bool, undo_label: Text? }

// `reports` draws the holder's buttons while the claim is unfinished.
pub view ClaimControls<C: Copy + Owned + Equal>(
  phase: Phase,
  machine: Machine,
  holding: Holding<C>?,
  holders: Map<Text, Text>,
  me: Me,
  reports: view(Seen<C>),
  on.claim: Text,
  on.undo: Seen<C>,
  on.release: Seen<C>,
) {
  match holding {
    some(own) if phase.is_own(own.holder_id, me) => <OwnClaim
      name={machine.name}
      holding={own}
      on.undo={await on.undo(value)}
      on.release={await on.release(value)}
    >
      view buttons(seen) { reports(seen) }
    </OwnClaim>
    some(other) => <OthersClaim
      name={machine.name}
      held={other.held}
      holder={holders.get(other.holder_id) else ""}
      may_release={me.duties.has(:free_claims)}
      once_released={phase.once_released}
      on.release={await on.release(value)}
    />
    none if me.duties.has(phase.duty) => <ReportButton
      aria-label="Claim {machine.name}"
      about={machine.id}
      on.report={await on.claim(value)}
    >
      <Icon name={icons.hand}/>"Claim"
    </ReportButton>
    none => <span class="muted">"Unclaimed"</span>
  }
}

view OwnClaim<C: Copy + Owned + Equal>(
  name: Str,
  holding: Holding<C>,
  buttons: view(Seen<C>),
  on.undo: Seen<C>,
  on.release: Seen<C>,
) {
  live decision = calls.deciding_on(holding.held)

  if holding.is_finished { <span>"You"</span> } else { buttons(@decision.seen) }
  <MoreMenu name={name}>
    if holding.undo_label is some(label) {
      <ReportItem about={@decision.seen} on.report={await on.undo(value)}>{label}</ReportItem>
    }
    if not holding.is_finished {
      <ReportItem about={@decision.seen} on.report={await on.release(value)}>
        "Release my claim"
      </ReportItem>
    }
  </MoreMenu>
}

view OthersClaim<C: Copy + Owned + Equal>(
  name: Str,
  held: C,
  holder: Str,
  may_release: Bool,
  once_released: Str,
  on.release: Seen<C>,
) {
  live decision = calls.deciding_on(held)

  <span>{holder}</span>
  <Avatar name={holder}/>
  if may_release {
    <MoreMenu name={name}>
      <ReportItem
        about={@decision.seen}
        question={Question {
          title: "Release {holder}'s claim on {name}?",
          detail: "{once_released}, and any administrator can claim it.",
          accept: "Release",
          is_destructive: true,
        }}
        on.report={await on.release(value)}
      >
        "Release their claim"
      </ReportItem>
    </MoreMenu>
  }
}

view MoreMenu(name: Str, children: view()) {
  <Menu class="ghost icon" aria-label="More for {name}">
    view label() { <Icon name={icons.ellipsis}/> }
    children()
  </Menu>
}

// What a holder sees as they report on their claim.
pub data Report<C> { seen: Seen<C>, is_out_of_turn: Bool }

// None if there's nothing to wait for. `until` ends the sentence that names what there is.
pub fn out_of_turn(title: Str, blockers: [Text], until: Str) -> Question? {
  if blockers.is_empty() { return none }
  Question {
    title,
    detail: "It should wait for {locale.list(blockers)} {until}.",
    accept: "Go ahead",
    is_destructive: true,
  }
}

// Draw one of these two under each server that the reader holds. The rows share one request.
pub view HowToStop(machine_id: Str) {
  live mine = Server.shutdown.my_instructions()

  <Instructions text={@mine?.get(machine_id) else ""}/>
}

pub view HowToStart(machine_id: Str) {
  live mine = Server.restart.my_instructions()

  <Instructions text={@mine?.get(machine_id) else ""}/>
}

view Instructions(text: Str) {
  if not text.is_blank() { <p class="job-instructions">{text}</p> }
}
