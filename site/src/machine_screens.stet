// Adding a server to the plan, and editing or removing one.
import calls
import editing { Draft }
import router
import text_search
import widgets/combobox { MultiSelect, Option }
import widgets/dialog
import ../../share/names
import ../../share/plan { Machine, Plan }
import ../../share/plan_edits
import ../../src/planning { Details }
import ./layout { Field, Shell }

view NewMachineScreen() at "/plan/new" in Shell {
  live plan = await Server.planning.current()
  var draft = Draft<Details>.blank()

  <title>"Add a server"</title>
  <h1>"Add a server"</h1>
  <form
    class="machine-form"
    edits={edit @draft}
    key={1}
    on.submit={
      _ = await Server.planning.add(form)
      router.push("/plan")
    }
  >
    <MachineFields details={edit @draft} plan={@plan} choices={@plan.machines}/>
  </form>
}

view EditMachineScreen(id: Text) at "/plan/servers/{id}" in Shell {
  live plan = await Server.planning.current()
  live saved = await Server.planning.details(id)
  var draft = Draft.of(@saved)

  <title>{@saved.name}</title>
  <header>
    <h1>{@saved.name}</h1>
    if @plan.machine(id) is some(machine) { <RemoveButton machine={machine}/> }
  </header>
  <form
    class="machine-form"
    edits={edit @draft}
    key={id}
    on.submit={
      await Server.planning.update(id, form)
      router.push("/plan")
    }
  >
    <MachineFields
      details={edit @draft}
      plan={@plan}
      choices={plan_edits.possible_to_wait_for(@plan, id)}
    />
  </form>
}

view MachineFields(edit details: Draft<Details>, plan: Plan, choices: [Machine]) {
  <Field label="Name" value={edit @details.name} required autocomplete="off"/>
  <Field
    label="Minutes it takes to stop"
    value={edit @details.minutes}
    inputmode="numeric"
    required
  />
  <WaitsForField ids={edit @details.waits_for} plan={plan} choices={choices}/>
  <label>
    "How to stop it"
    <textarea aria-label="How to stop it" rows="4" value={edit @details.instructions}></textarea>
    <small>
      "Optional. Only administrators can read this, and it's shown to whoever claims the server."
    </small>
  </label>
  <label>
    "How to start it"
    <textarea
      aria-label="How to start it"
      rows="4"
      value={edit @details.start_instructions}
    ></textarea>
    <small>"Optional, and just as private. It's shown to whoever brings the server back up."</small>
  </label>
  <footer>
    <button class="primary">"Save"</button>
    <button type="button" on.click={router.push("/plan")}>"Cancel"</button>
  </footer>
}

view WaitsForField(edit ids: Draft<List<Text>>, plan: Plan, choices: [Machine]) {
  var search = ""
  live chosen = (@ids.value() else []).map(id => option_for(plan, id))
  live options =
    choices.filter(it => text_search.contains(it.name, @search)).map(it => option_for(plan, it.id))

  <div class="stack tight">
    <label for="waits-for">"Must stop first"</label>
    <MultiSelect
      id="waits-for"
      chosen={@chosen}
      options={@options}
      form-part={edit @ids}
      form-problem={
        if not names.is_blank(@search) { "Pick a server from the list, or clear this." }
      }
      on.search={@search = value}
      on.change={@ids.set(value.map(option => option.value))}
    />
    <small class="muted">"The servers that have to be off before this one starts to stop."</small>
  </div>
}

fn option_for(plan: Plan, id: Str) -> Option {
  Option { value: id, label: plan.machine(id)?.name else "A removed server" }
}

view RemoveButton(machine: Machine) {
  live decision = calls.deciding_on(machine)

  <button
    on.click={
      if await dialog.confirm(
        "Remove {machine.name} from the plan?",
        accept: "Remove",
        is_destructive: true,
      ) {
        await Server.planning.remove(@decision.seen)
        router.push("/plan")
      }
    }
  >
    "Remove from plan"
  </button>
}
