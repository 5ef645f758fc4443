// Scenes get their users from `signed_in`, and from `invited` in people.tests.
import calls { ExportCall }
import tasks
import test_tabs { BrowserTab, open_tab }
import server/scenarios {
  Checkpoint, TestClient, anonymous, as_user, becomes_true, checkpoint, last_as_reply, start, wait,
}
import ./main { play }
import ./people { id_of, invited }

// Returns the code in the newest mail to them, which starts with that or with a link that ends in
// it.
pub fn mailed_code(name: Str, since: Checkpoint) -> Text {
  to_them: Text = "MAIL {name.lower_ascii()}@example.com"
  expect becomes_true(20s, () => not since.outgoing_calls(to_them).is_empty())
  line = copy last_as_reply(since.outgoing_calls(to_them)).body.lines()[0]
  Text(line.cut('#').1 else line)
}

// The settings in `play` add a manager, who is `signed_in("manager")`.
pub fn signed_in(name: Str) -> TestClient {
  signing_in = Server.account.sign_in("{name}@example.com", "a-password")
  as_user(name).with_login(anonymous().post_call(signing_in))
}

pub fn sign_in_by_form(tab: BrowserTab, name: Str, password: Str) {
  tab.type("Email", "{name}@example.com")
  tab.type("Password", password)
  tab.click("Sign in")
}

test "signing in takes the right password, which its owner can change" with scenarios, test_tabs {
  play(() => {
    (_, tab) = (invited("ann"), open_tab("/"))
    sign_in_by_form(tab, "ann", "a-wrong-one")
    expect tab.is_visible("Those details don't match an account.")
    sign_in_by_form(tab, "ann", "a-password")
    tab.visit("/account")
    tab.type("Current password", "a-password")
    tab.type("New password", "another-password")
    tab.click("Change password")
    expect tab.is_visible("Your password has been changed.")
  })
}

test "people can change the name that others see" with scenarios, test_tabs {
  play(() => {
    tab = signed_in("manager").open_tab("/account")
    tab.type("Your name", "Meg Doyle")
    tab.click("Change name")
    expect signed_in("manager").send(Server.account.me()).name == "Meg Doyle"
  })
}

fn renaming(client: TestClient, name: Str) -> ExportCall<UserName> {
  Server.account.rename(Edit.of(client.send(Server.account.me()).name, name))
}

const taken = "Someone else has that name."

test "nobody can take another person's name, or be invited under it" with scenarios {
  play(() => {
    (ann, bo) = (invited("ann", :administrator), invited("bo", :administrator))
    _ = ann.send(renaming(ann, "Ann Lee"))
    name = each("Ann Lee", " ann  LEE ", "Ann Lee\u{200b}", "Ann\u{a0}Lee")
    for other in [copy bo, invited("olive")] {
      expect other.send(renaming(other, name)) fails e and e.message == taken
    }

    expect bo.send(Server.people.invite(name, "cy@example.com", :observer)) fails e
      and e.message == taken
  })
}

test "nobody can take a name with U+202E in it, or be invited under one" with scenarios {
  play(() => {
    (bo, name) = (invited("bo", :administrator), each("\u{202e}eeL nnA", "Ann \u{202e}eeL"))
    expect bo.send(renaming(bo, name)) fails e and e.message == names.override_refusal
    expect bo.send(Server.people.invite(name, "cy@example.com", :observer)) fails e
      and e.message == names.override_refusal
  })
}

test "someone who was saved with U+202E in their name can keep it" {
  var db = State {}
  db.names.put("bo", "\u{202e}eeL nnA")
  expect set_name(edit db, "bo", "\u{202e}eeL nnA") succeeds
}

test "a name can be close to another's, and stays taken once its owner is disabled" with scenarios {
  play(() => {
    (ann, bo, manager) = (invited("ann"), invited("bo"), signed_in("manager"))
    _ = ann.send(renaming(ann, "Ann Lee"))
    expect bo.send(renaming(bo, "Ann Leigh")) == "Ann Leigh"
    expect ann.send(renaming(ann, "ANN LEE")) == "ANN LEE"
    manager.send(Server.people.set_disabled(id_of(manager, "ann"), true))
    expect bo.send(renaming(bo, "Ann Lee")) fails e and e.message == taken

    // The name that she gave up is free.
    expect bo.send(renaming(bo, "ann")) == "ann"
  })
}

test "an invitation holds its name until it's withdrawn, and can be sent again" with scenarios {
  play(() => {
    (bo, manager) = (invited("bo"), signed_in("manager"))
    for name in ["Cy", "Cy", "CY"] {
      manager.send(Server.people.invite(name, "cy@example.com", :observer))
    }

    expect bo.send(renaming(bo, "Cy")) fails e and e.message == taken
    expect manager.send(Server.people.invite("Bo", "cy@example.com", :observer)) fails e
      and e.message == taken
    manager.send(Server.people.withdraw(id_of(manager, "cy")))
    expect bo.send(renaming(bo, "Cy")) == "Cy"
  })
}

test "of those who ask for a name at the same moment, just one gets it" with scenarios {
  play(() => {
    (bo, ed, manager) = (invited("bo"), invited("ed"), signed_in("manager"))
    requests = [
      bo.new_call(renaming(bo, "Sam")),
      ed.new_call(renaming(ed, "Sam")),
      manager.new_call(Server.people.invite("sam", "sam@example.com", :observer)),
    ]
    simulate(only: [], () => {
      replies = tasks.map_index(requests.size, i => requests[i].send())
      expect replies.count(it => it.status() < 300) == 1
        and replies.count(it => it.contains(taken)) == 2
    })

    expect manager.send(Server.people.list()).count(it => it.name.lower_ascii() == "sam") == 1
  })
}

test "a manager who's added at start-up gets a name that nobody else has" with scenarios {
  play(() => {
    bo = invited("bo")
    _ = bo.send(renaming(bo, "manager  2"))
    start(["ADMIN_EMAIL=meg@example.com"])
    expect signed_in("meg").send(Server.account.me()).name == "Manager 3"
  })
}

test "the forms say why a name is refused, and a refused invitation sends nothing"
    with scenarios, test_tabs {
  play(() => {
    (_, manager, since) = (invited("ann"), signed_in("manager"), checkpoint())
    (name, reason) = each(("ANN ", taken), ("\u{ad}", "Enter a name of up to 100 characters."))
    tab = manager.open_tab("/account")
    tab.type("Your name", name)
    tab.click("Change name")
    expect tab.is_visible(reason) and manager.send(Server.account.me()).name == "Manager"

    tab.click("People")
    tab.type("Their name", name)
    tab.type("Their email", "cy@example.com")
    tab.click("Invite")
    expect tab.is_visible(reason) and manager.send(Server.people.list()).size == 2
    wait(1m)
    expect since.outgoing_calls("MAIL").is_empty()
  })
}

test "two people who were saved with the same name can each keep it, or leave it" {
  var db = State {}
  for (id, name) in [("ann", "Ann"), ("bo", "ann")] { db.names.put(id, name) }
  expect set_name(edit db, "bo", "ann") succeeds
  expect set_name(edit db, "bo", "Ann") fails e and e.message == taken
  expect set_name(edit db, "bo", "Bo") succeeds
}
