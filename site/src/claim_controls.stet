// Who holds a server, and what the reader can do about it, in an outage or on the restart list.
// Their calls and their reports differ, so job_controls.stet and restart_controls.stet give those.
import avatar { Avatar }
import calls { Seen }
import icons { Icon }
import widgets/dialog
import widgets/menus { Menu, MenuItem }
import ../../src/access { Duty }
import ../../src/account { Me }
import ../../src/restart
import ../../src/shutdown
import ./second_press

pub table Phase | duty: Duty      | once_released: Str {
  stopping      | :stop_machines  | "It will count as running"
  starting      | :start_machines | "It won't count as back up"
}

// A holder who has been demoted sees their claim as anyone else does.
pub fn Phase.is_own(self, holder_id: Text?, me: Me) -> Bool {
  holder_id == me.id and me.duties.has(@duty)
}

// A claim of either kind. `undo_label` is none until there's a report to take back.
pub data Holding<C> { held: C, holder_id: Text, is_finished: Bool, undo_label: Text? }

// `reports` draws the holder's buttons while the claim is unfinished.
pub view ClaimControls<C: Copy + Owned + Equal>(
  phase: Phase,
  name: Str,
  holding: Holding<C>?,
  holders: Map<Text, Text>,
  me: Me,
  reports: view(Seen<C>),
  on.claim,
  on.undo: Seen<C>,
  on.release: Seen<C>,
) {
  match holding {
    some(own) if phase.is_own(own.holder_id, me) => <OwnClaim
      name={name}
      holding={own}
      on.undo={await on.undo(value)}
      on.release={await on.release(value)}
    >
      view buttons(seen) { reports(seen) }
    </OwnClaim>
    some(other) => <OthersClaim
      name={name}
      held={other.held}
      holder={holders.get(other.holder_id) else ""}
      may_release={me.duties.has(:free_claims)}
      once_released={phase.once_released}
      on.release={await on.release(value)}
    />
    none if me.duties.has(phase.duty) => <button
      aria-label="Claim {name}"
      on.click={await second_press.guard(() => await on.claim())}
    >
      <Icon name={icons.hand}/>"Claim"
    </button>
    none => <span class="muted">"Unclaimed"</span>
  }
}

view OwnClaim<C: Copy + Owned + Equal>(
  name: Str,
  holding: Holding<C>,
  buttons: view(Seen<C>),
  on.undo: Seen<C>,
  on.release: Seen<C>,
) {
  live decision = calls.deciding_on(holding.held)

  if holding.is_finished { <span>"You"</span> } else { buttons(@decision.seen) }
  <MoreMenu name={name}>
    if holding.undo_label is some(label) {
      <MenuItem on.click={await second_press.guard(() => await on.undo(@decision.seen))}>
        {label}
      </MenuItem>
    }
    if not holding.is_finished {
      <MenuItem on.click={await second_press.guard(() => await on.release(@decision.seen))}>
        "Release my claim"
      </MenuItem>
    }
  </MoreMenu>
}

view OthersClaim<C: Copy + Owned + Equal>(
  name: Str,
  held: C,
  holder: Str,
  may_release: Bool,
  once_released: Str,
  on.release: Seen<C>,
) {
  live decision = calls.deciding_on(held)

  fn release(seen: Seen<C>) {
    is_sure = await dialog.confirm(
      "Release {holder}'s claim on {name}?",
      detail: "{once_released}, and any administrator can claim it.",
      accept: "Release",
      is_destructive: true,
    )
    if is_sure { await second_press.guard(() => await on.release(seen)) }
  }

  <span>{holder}</span>
  <Avatar name={holder}/>
  if may_release {
    <MoreMenu name={name}>
      <MenuItem on.click={await release(@decision.seen)}>"Release their claim"</MenuItem>
    </MoreMenu>
  }
}

view MoreMenu(name: Str, children: view()) {
  <Menu class="ghost icon" aria-label="More for {name}">
    view label() { <Icon name={icons.ellipsis}/> }
    children()
  </Menu>
}

// Draw one of these two under each server that the reader holds. The rows share one request.
pub view HowToStop(machine_id: Str) {
  live mine = Server.shutdown.my_instructions()

  <Instructions text={@mine?.get(machine_id) else ""}/>
}

pub view HowToStart(machine_id: Str) {
  live mine = Server.restart.my_instructions()

  <Instructions text={@mine?.get(machine_id) else ""}/>
}

view Instructions(text: Str) {
  if not text.is_blank() { <p class="job-instructions">{text}</p> }
}
