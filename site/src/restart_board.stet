// The servers that have to be brought back up, in an order that works.
import locale
import ../../share/plan { Plan }
import ../../share/restart_order { Start }
import ../../src/account { Me }
import ../../src/board { LiveRestart }
import ./claim_controls { HowToStart, Phase }
import ./log_list { LogList }
import ./restart_controls { AllRunningButton, RestartControls }
import ./wording

table Status | label: Str | tone: Literal {
  waiting    | "Waiting"  | "idle"
  ready      | "Ready"    | "active"
  back_up    | "Back up"  | "success"
}

fn status_of(start: Start) -> Status {
  if start.listing.is_back_up() { return :back_up }
  if start.blockers.is_empty() { :ready } else { :waiting }
}

const names_shown = 3

// `blockers` is in the plan's order, which is the reverse of the list's.
fn highest_of(blockers: [Text]) -> Text {
  var named = blockers.reversed()
  if named.size > names_shown {
    named.truncate(names_shown)
    named.push("{blockers.size - names_shown} more")
  }

  locale.list(named)
}

pub fn progress_of(list: LiveRestart) -> Text {
  "{list.listed.count((_, listing) => listing.is_back_up())} of {list.listed.size} back up"
}

pub view RestartBoard(list: LiveRestart, plan: Plan, me: Me) {
  live starts = restart_order.starts(plan, list.listed)

  <section>
    <header>
      <h2>"Restart list"</h2>
      if me.duties.has(:end_restart) { <AllRunningButton outage_id={list.outage_id}/> }
    </header>
    <ol class="jobs starts">
      <li class="job-headings" aria-hidden="true">
        <span>"Server"</span>
        <span>"Listed as"</span>
        <span>"Status"</span>
        <span>"Administrator"</span>
      </li>
      for start in @starts key start.machine.id {
        <StartRow start={start} list={list} me={me}/>
      }
    </ol>
    <p class="muted">
      "Claim a server before you start it. One that's Unsure may be running or off, so check first."
    </p>
  </section>
  <section>
    <header><h2>"Latest reports"</h2></header>
    <LogList entries={list.log}/>
  </section>
}

view StartRow(start: Start, list: LiveRestart, me: Me) {
  live status = status_of(start)

  <li class="job job-{@status.tone}" tabindex="-1">
    <div class="job-name">
      <h3>{start.machine.name}</h3>
      if start.listing.held?.back_up_at is some(at) {
        <small>"Up since {wording.time_of_day(at)}"</small>
      } else if @status is :waiting {
        <small>"Waits for {highest_of(start.blockers)}"</small>
      }
    </div>
    <div class="job-condition">
      if @status is not :back_up {
        match start.listing.condition {
          :off => <span class="badge">"Off"</span>
          :unsure => <span class="badge warning">"Unsure"</span>
        }
      }
    </div>
    <div class="job-status"><span class="badge {@status.tone}">{@status.label}</span></div>
    <div class="job-holder"><RestartControls start={start} list={list} me={me}/></div>
    if Phase.starting.is_own(start.listing.held?.holder_id, me) {
      <HowToStart machine_id={start.machine.id}/>
    }
  </li>
}
