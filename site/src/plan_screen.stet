// The shutdown plan, with how much battery each server needs.
import editing { Draft }
import fields
import icons { Icon }
import extra/data_table
import widgets/toasts
import ../../share/deadlines
import ../../share/plan { MarginMinutes, Plan }
import ../../src/account
import ../../src/planning
import ./layout { Shell }
import ./wording

data PlanRow { id: Text, name: Text, minutes: Int, waits_for: Text, battery_needed: Duration }

PlanRow is fields.Fields

fn rows_for(plan: Plan) -> List<PlanRow> {
  needed = deadlines.battery_needed_by_each(plan)
  var rows = List<PlanRow>()
  for i, machine in plan.machines {
    rows.push(PlanRow {
      id: machine.id,
      name: machine.name,
      minutes: machine.minutes,
      waits_for: plan.names_of(machine.waits_for).join(", "),
      battery_needed: needed[i],
    })
  }

  rows
}

view PlanScreen() at "/plan" in Shell {
  live plan = await Server.planning.current()
  live me = await Server.account.me()
  live may_change = @me.duties.has(:change_plan)

  <title>"Shutdown plan"</title>
  <header>
    <hgroup>
      <h1>"Shutdown plan"</h1>
      <p>"What has to stop, how long it takes, and what has to stop before it."</p>
    </hgroup>
    if @may_change {
      <a class="button primary" href="/plan/new"><Icon name={icons.plus}/>"Add a server"</a>
    }
  </header>
  <dl class="stats">
    <div><dt>"Servers"</dt><dd>"{@plan.machines.size}"</dd></div>
    <div><dt>"Battery needed"</dt><dd>{wording.minutes(deadlines.battery_needed(@plan))}</dd></div>
    <div><dt>"Safety margin"</dt><dd>"{@plan.margin} min"</dd></div>
  </dl>
  <PlanTable plan={@plan} may_change={@may_change}/>
  if @may_change { <MarginForm margin={@plan.margin}/> }
}

view PlanTable(plan: Plan, may_change: Bool) {
  live columns = [
    data_table.column("name", "Server"),
    data_table.column("waits_for", "Must stop first", cell_class: "wrap"),
    data_table.column("minutes", "Takes"),
    data_table.column("battery_needed", "Start with", numeric: true),
  ]
  live table =
    data_table.table(rows_for(plan), row => row.id, @columns, default_sort: "-battery_needed")

  <data_table.DataTable table={@table} label="Servers" empty="No servers have been listed yet.">
    view cell(row, field) {
      match field {
        "name" if may_change => <a class="link" href="/plan/servers/{row.id}">{row.name}</a>
        "minutes" => "{row.minutes} min"
        "waits_for" if row.waits_for.is_empty() => <span class="muted">"Nothing"</span>
        "battery_needed" => <strong>"{wording.minutes(row.battery_needed)} left"</strong>
        else => "{@table.cell_text(row, field)}"
      }
    }
  </data_table.DataTable>
}

view MarginForm(margin: MarginMinutes) {
  var draft = Draft.of(margin)

  <section>
    <h2>"Safety margin"</h2>
    <p class="muted">
      "A battery's display is only an estimate. A margin brings every deadline forward."
    </p>
    <form
      class="row"
      edits={edit @draft}
      key={1}
      on.submit={
        await Server.planning.set_margin(form)
        toasts.show("The margin has been saved.", kind: :success)
      }
    >
      <div class="input short">
        <input aria-label="Margin in minutes" inputmode="numeric" value={edit @draft} required/>
        <span>"min"</span>
      </div>
      <button>"Save margin"</button>
    </form>
  </section>
}
