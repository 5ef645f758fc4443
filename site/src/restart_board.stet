// The servers that have to be brought back up, in an order that works.
import locale
import ../../share/plan { Plan }
import ../../share/restart_order { Start }
import ../../src/board { LiveRestart }
import ./log_list { LogList }
import ./wording

table Status | label: Str | tone: Literal {
  waiting    | "Waiting"  | "idle"
  ready      | "Ready"    | "active"
  back_up    | "Back up"  | "success"
}

fn status_of(start: Start) -> Status {
  if start.listing.is_back_up() { return :back_up }
  if start.blockers.is_empty() { :ready } else { :waiting }
}

pub fn progress_of(restart: LiveRestart) -> Text {
  "{restart.listed.count((_, listing) => listing.is_back_up())} of {restart.listed.size} back up"
}

pub view RestartBoard(restart: LiveRestart, plan: Plan) {
  live starts = restart_order.starts(plan, restart.listed)

  <section>
    <header><h2>"Restart list"</h2></header>
    <ol class="jobs starts">
      <li class="job-headings" aria-hidden="true">
        <span>"Server"</span>
        <span>"Listed as"</span>
        <span>"Status"</span>
        <span>"Administrator"</span>
      </li>
      for start in @starts key start.machine.id {
        <StartRow start={start}/>
      }
    </ol>
    <p class="muted">
      "Work from the top. A server that's listed as Unsure may be running or off, so check it first."
    </p>
  </section>
  <section>
    <header><h2>"Latest reports"</h2></header>
    <LogList entries={restart.log}/>
  </section>
}

view StartRow(start: Start) {
  live status = status_of(start)

  <li class="job job-{@status.tone}" tabindex="-1">
    <div class="job-name">
      <h3>{start.machine.name}</h3>
      if start.listing.held?.back_up_at is some(at) {
        <small>"Since {wording.time_of_day(at)}"</small>
      } else if @status is :waiting {
        <small>"Waits for {locale.list(start.blockers)}"</small>
      }
    </div>
    <div class="job-condition">
      match start.listing.condition {
        :off => <span class="badge">"Off"</span>
        :unsure => <span class="badge warning">"Unsure"</span>
      }
    </div>
    <div class="job-status"><span class="badge {@status.tone}">{@status.label}</span></div>
    <div class="job-holder"><span class="muted">"Unclaimed"</span></div>
  </li>
}
