// The list of past outages, and the report on one.
import locale
import extra/data_table
import ../../src/history { MachineReport, Overview }
import ./layout { Shell }
import ./log_list { LogList }
import ./wording

fn start_of(overview: Overview) -> Text { wording.date_and_time(overview.started_at) }

fn length_of(overview: Overview) -> Text {
  overview.lasted.map(wording.minutes) else "End not reported"
}

view HistoryScreen() at "/outages" in Shell {
  live outages = await Server.history.list()

  <title>"Past outages"</title>
  <h1>"Past outages"</h1>
  <OutageTable outages={@outages}/>
}

pub view OutageTable(outages: List<Overview>) {
  live columns = [
    data_table.column("started_at", "First reading"),
    data_table.column("lasted", "Lasted", numeric: true),
    data_table.column("stopped", "Servers stopped"),
  ]
  live table = data_table.table(outages, outage => outage.id, @columns, default_sort: "-started_at")

  <data_table.Table table={@table} label="Past outages" empty="There are no past outages.">
    view cell(outage, field) {
      match field {
        "started_at" => <a class="link" href="/outages/{outage.id}">{start_of(outage)}</a>
        "lasted" => "{length_of(outage)}"
        else => "{outage.stopped} of {outage.listed}"
      }
    }
  </data_table.Table>
  if @table.page_count > 1 { <data_table.Footer table={@table}/> }
}

view ReportScreen(id: Text) at "/outages/{id}" in Shell {
  live report = await Server.history.report(id)
  live overview = @report.overview

  <title>"Outage report"</title>
  <h1>"Outage of {start_of(@overview)}"</h1>
  <dl class="stats">
    <div><dt>"Lasted"</dt><dd>{length_of(@overview)}</dd></div>
    <div><dt>"Servers stopped"</dt><dd>"{@overview.stopped} of {@overview.listed}"</dd></div>
    if @report.battery_left is some(left) {
      <div><dt>"Countdown at the end"</dt><dd>{wording.minutes(left)}</dd></div>
    }
  </dl>
  <section>
    <h2>"Servers"</h2>
    <MachineTable machines={@report.machines}/>
  </section>
  <section class="outage-log">
    <h2>"Log"</h2>
    <LogList entries={@report.log}/>
  </section>
  if not @report.restart_log.is_empty() {
    <section class="restart-log">
      <h2>"Restart"</h2>
      if @report.all_back_up_at is some(at) {
        <p>
          <strong>
            "All were back up at {wording.time_of_day(at)} on {locale.moment_date(at)}."
          </strong>
        </p>
      }
      <LogList entries={@report.restart_log}/>
    </section>
  }
}

view MachineTable(machines: List<MachineReport>) {
  live columns = [
    data_table.column("name", "Server"),
    data_table.column("holder", "Administrator"),
    data_table.column("stopped_at", "Off at"),
    data_table.column("planned", "Planned", numeric: true),
    data_table.column("took", "Took", numeric: true),
  ]
  live table = data_table.table(machines, it => it.name, @columns, default_sort: "stopped_at")

  <data_table.Table table={@table} label="Servers" empty="No servers had been listed.">
    view cell(machine, field) {
      match field {
        "name" => "{machine.name}"
        "holder" => "{machine.holder else "Nobody"}"
        "stopped_at" if machine.is_still_off => "Still off"
        "stopped_at" => "{machine.stopped_at.map(wording.time_of_day) else "Not stopped"}"
        "planned" => "{wording.minutes(machine.planned)}"
        else => <TimeTaken machine={machine}/>
      }
    }
  </data_table.Table>
  if @table.page_count > 1 { <data_table.Footer table={@table}/> }
}

// One that overran is marked, since its time in the plan needs raising.
view TimeTaken(machine: MachineReport) {
  match machine.took {
    some(took) if took > machine.planned => <strong class="danger">
      "{wording.exact(took)}, over plan"
    </strong>
    some(took) => "{wording.exact(took)}"
    none => <span class="muted">"Not timed"</span>
  }
}
