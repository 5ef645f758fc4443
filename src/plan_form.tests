// "Must stop first", in the form for a server.
import test_tabs { BrowserTab, css, role }
import server/scenarios
import ./helpers/requests { add_machine, cut_power }
import ./helpers/scenes { add_room }
import ./helpers/tabs { deadlines_on, statuses_on }
import ./main { play }
import ./people { invited }
import ./planning

with scenarios, test_tabs

const waits_field = "Must stop first"
const refusal = "Pick a server from the list, or clear this."

test "a server isn't added while one that it waits for is typed but not picked" {
  play(() => {
    ann = invited("ann", :administrator)
    _ = add_room(ann)
    tab = ann.open_tab("/plan/new")
    tab.type("Name", "Mail")
    tab.type("Minutes it takes to stop", "5")
    tab.type(waits_field, "Storage")
    tab.press("tab")
    tab.click("Save")
    expect ann.send(Server.planning.current()).machines.size == 4
    expect tab.texts(css(".field-error")) == [refusal]
    expect ["Name", "Minutes it takes to stop", waits_field].map(field => tab.value(field))
      == ["Mail", "5", "Storage"]

    tab.click(waits_field)
    tab.click(role(:option, name: "Storage"))
    tab.click("Save")
    expect tab.texts(css(".stats dd"))[..2] == ["5", "25 min"]

    _ = cut_power(ann, 22)
    tab.click("Board")
    expect tab.texts(css(".job h3")) == ["Dispatch", "Database", "Files", "Storage", "Mail"]
    expect deadlines_on(tab)
      == ["08:57", "09:01", "09:08", "09:11", "09:17"].map(time => "Start by {time}")
    expect statuses_on(tab)[0] == "Late"
  })
}

test "an edit isn't saved with stray text in the field, but spaces count as empty" {
  play(() => {
    ann = invited("ann", :administrator)
    room = add_room(ann)
    tab = ann.open_tab("/plan/servers/{room.storage}")
    tab.type("Minutes it takes to stop", "7")
    tab.type(waits_field, "zzz")
    tab.press("enter")
    expect ann.send(Server.planning.details(room.storage)).minutes == 6
    expect tab.texts(css(".field-error")) == [refusal]

    tab.type(waits_field, each(" ", "\u{a0}\u{3000}"))
    tab.click("Save")
    saved = ann.send(Server.planning.details(room.storage))
    expect saved.minutes == 7 and saved.waits_for == [room.database, room.files]
  })
}

// What someone may do between typing in the field and saving.
type Step =
  | types_spaces
  | picks_by_mouse
  | picks_by_keys
  | removes_a_chip
  | presses_tab
  | presses_escape
  | leaves_and_returns
  | reloads

fn take_step(tab: BrowserTab, step: Step) {
  match step {
    :types_spaces => tab.type(waits_field, "  ")
    :picks_by_mouse | :picks_by_keys => {
      tab.type(waits_field, "Database")
      if step is :picks_by_keys {
        tab.press("enter")
      } else {
        tab.click(role(:option, name: "Database"))
      }
    }
    :removes_a_chip => if chips_on(tab).first() is some(name) {
      tab.press_in("Remove: {name}", "enter")
    }
    :presses_tab => tab.press_in(waits_field, "tab")
    :presses_escape => tab.press_in(waits_field, "escape")
    :leaves_and_returns => {
      tab.click("History")
      tab.back()
    }
    :reloads => tab.reload()
  }
}

fn chips_on(tab: BrowserTab) -> List<Text> {
  tab.texts(css(".chip")).map(chip => Text(chip.replace("×", "").trim()))
}

test "a server is saved with just the waits that its form shows, or else isn't saved" (
  is_new: Bool,
  step: Step,
) {
  set_time_limit(2m)
  play(() => {
    ann = invited("ann", :administrator)
    room = add_room(ann)
    address = if is_new { "new" } else { "servers/{add_machine(ann, "Old", 5, [room.dispatch])}" }
    tab = ann.open_tab("/plan/{address}")
    tab.type(waits_field, each("Files", "zzz"))
    take_step(tab, step)

    tab.type("Name", "Mail")
    tab.type("Minutes it takes to stop", "5")
    (chips, typed) = (chips_on(tab), tab.value(waits_field))
    tab.click("Save")

    plan = ann.send(Server.planning.current())
    if plan.machines.first_where(it => it.name == "Mail") is some(saved) {
      expect typed.is_blank()
      expect saved.waits_for.map(id => Text(plan.machine(id)?.name else "")) == chips
    } else {
      expect not typed.is_blank() and tab.texts(css(".field-error")) == [refusal]
      expect chips_on(tab) == chips and tab.value(waits_field) == typed
    }
  })
}
