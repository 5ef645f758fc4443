import test_tabs { css, role }
import server/scenarios { anonymous, kill, start }
import ./helpers/requests { add_machine, cut_power, edit_machine, live_outage, remove_machine }
import ./helpers/scenes { add_room }
import ./main { play }
import ./people { invited }

test "a new server has an empty plan, which a visitor can't see" with scenarios {
  play(() => {
    expect invited("ann").send(Server.planning.current()).machines.is_empty()
    expect anonymous().send(Server.planning.current()) fails e and e.kind is :signed_out
  })
}

test "the plan outlasts a crash" with scenarios {
  play(() => {
    ann = invited("ann", :administrator)
    _ = add_room(ann)
    before = ann.send(Server.planning.current())
    kill()
    start([])
    expect before.machines.size == 4 and ann.send(Server.planning.current()) == before
  })
}

test "nobody below an administrator can change the plan, or read instructions" with scenarios {
  play(() => {
    room = add_room(invited("ann", :administrator))
    (ed, entered) =
      (invited("ed", each(:observer, :electrician)), Details { name: "X", minutes: 1 })
    expect ed.send(Server.planning.add(entered)) fails e and e.kind is :forbidden
    expect ed.send(Server.planning.details(room.files)) fails e and e.kind is :forbidden
    expect ed.send(Server.planning.update(room.files, Edit.of(entered, entered))) fails e
      and e.kind is :forbidden
    expect remove_machine(ed, room.storage) fails e and e.kind is :forbidden
    expect ed.send(Server.planning.set_margin(Edit.of(0, 5))) fails e and e.kind is :forbidden
  })
}

test "a change that would break the order is refused, with the reason" with scenarios {
  play(() => {
    ann = invited("ann", :administrator)
    room = add_room(ann)
    expect edit_machine(ann, room.dispatch, it => it.waits_for.push(room.storage)) fails e
      and e.message == "These servers would wait for each other, so none could stop."
    expect remove_machine(ann, room.database) fails e
      and e.message == "It must stop before Storage. Change that first, and then remove it."

    remove_machine(ann, room.storage)
    expect add_machine(ann, "Switch", 1, [room.storage]) fails e
      and e.message == "A server that must stop first is no longer in the plan."
  })
}

test "a second server can't be given a name that looks like the first's, or a blank one"
    with scenarios {
  play(() => {
    ann = invited("ann", :administrator)
    _ = add_machine(ann, "Mail relay", 5, [])
    other = add_machine(ann, "Mailrelay", 5, [])
    (name, reason) = each(
      ("mail  relay", "Another server has that name."),
      ("Mail relay\u{200b}", "Another server has that name."),
      ("\u{202e}eeL nnA", names.override_refusal),
      ("\u{ad}\u{200e}", "Enter a name of up to 60 characters."),
    )
    expect add_machine(ann, name, 5, []) fails e and e.message == reason
    expect edit_machine(ann, other, it => { it.name = name }) fails e and e.message == reason
  })
}

test "a stale form can't undo another administrator's edit" with scenarios {
  play(() => {
    (ann, bo) = (invited("ann", :administrator), invited("bo", :administrator))
    id = add_room(ann).files
    was = bo.send(Server.planning.details(id))
    edit_machine(ann, id, it => { it.minutes = 8 })
    expect bo.send(Server.planning.update(id, Edit.of(was, Details { ..was, name: "NAS" }))) fails e
      and e.code == "changed_elsewhere"
  })
}

test "each change to the plan during an outage is logged" with scenarios {
  play(() => {
    ann = invited("ann", :administrator)
    _ = cut_power(ann, 30)
    id = add_machine(ann, "Files", 3, [])
    edit_machine(ann, id, _ => {})
    edit_machine(ann, id, it => { it.name = "NAS" })
    _ = ann.send(Server.planning.set_margin(Edit.of(0, 5)))
    remove_machine(ann, id)
    expect live_outage(ann).log.reversed()[1..].map(it => it.what) == [
      :machine(:added, "Files"), :machine(:edited, "NAS"), :margin_set(5),
      :machine(:removed, "NAS"),
    ]
  })
}

// ## Through the page

test "the plan shows how much battery each server needs, most first" with scenarios, test_tabs {
  play(() => {
    ann = invited("ann", :administrator)
    _ = add_room(ann)
    tab = ann.open_tab("/plan")
    tab.type("Margin in minutes", "2")
    tab.click("Save margin")
    expect tab.texts(css(".stats dd")) == ["4", "22 min", "2 min"]
    expect tab.texts(css("tbody tr")) == [
      "Dispatch Nothing 4 min 22 min left",
      "Database Dispatch 10 min 18 min left",
      "Files Nothing 3 min 11 min left",
      "Storage Files, Database 6 min 8 min left",
    ]
  })
}

test "an administrator adds a server, edits it and removes it" with scenarios, test_tabs {
  play(() => {
    ann = invited("ann", :administrator)
    tab = ann.open_tab("/plan")
    expect tab.is_visible("No servers have been listed yet.")
    _ = add_machine(ann, "Files", 3, [])

    tab.click("Add a server")
    tab.type("Name", "Switch")
    tab.type("Minutes it takes to stop", "0")
    tab.type("Must stop first", "fil")
    tab.click(role(:option, name: "Files"))
    tab.click("Save")
    expect tab.is_visible("Enter a whole number of minutes, from 1 to 240.")
    tab.type("Minutes it takes to stop", "2")
    tab.click("Save")
    expect tab.texts(css("tbody tr"))
      == ["Files Nothing 3 min 5 min left", "Switch Files 2 min 2 min left"]

    tab.click(role(:link, name: "Switch"))
    tab.type("Name", "files")
    tab.click("Save")
    expect tab.is_visible("Another server has that name.")
    tab.type("Name", "Core switch")
    tab.click("Save")

    tab.click(role(:link, name: "Core switch"))
    tab.click("Remove from plan")
    tab.click("Remove")
    expect tab.texts(css("tbody tr")) == ["Files Nothing 3 min 3 min left"]
  })
}

test "a server's two sets of instructions are edited apart" with scenarios, test_tabs {
  play(() => {
    ann = invited("ann", :administrator)
    id = add_room(ann).files
    tab = ann.open_tab("/plan/servers/{id}")
    expect tab.value("How to start it") == "ipmi Files poweron"
    tab.type("How to start it", "Press the button.")
    tab.click("Save")
    saved = ann.send(Server.planning.details(id))
    expect (saved.instructions, saved.start_instructions)
      == ("ssh Files poweroff", "Press the button.")
  })
}

test "an electrician can read the plan, and is offered no way to change it"
    with scenarios, test_tabs {
  play(() => {
    _ = add_room(invited("ann", :administrator))
    tab = invited("ed", :electrician).open_tab("/plan")
    expect tab.count(css("tbody tr")) == 4 and tab.count(css("main a, main form")) == 0
    expect not tab.received_text().contains("poweroff")
      and not tab.received_text().contains("poweron")
  })
}
