// Scenes get their users from `signed_in`, and from `invited` in people.tests.
import calls { ExportCall }
import test_tabs { BrowserTab, open_tab }
import server/scenarios { Checkpoint, TestClient, anonymous, as_user, becomes_true, last_as_reply }
import ./main { play }
import ./people { invited }

// Returns the code in the newest mail to them, which starts with that or with a link that ends in
// it.
pub fn mailed_code(name: Str, since: Checkpoint) -> Text {
  to_them: Text = "MAIL {name.lower_ascii()}@example.com"
  expect becomes_true(20s, () => not since.outgoing_calls(to_them).is_empty())
  line = copy last_as_reply(since.outgoing_calls(to_them)).body.lines()[0]
  Text(line.cut('#').1 else line)
}

// The settings in `play` add a manager, who is `signed_in("manager")`.
pub fn signed_in(name: Str) -> TestClient {
  signing_in = Server.account.sign_in("{name}@example.com", "a-password")
  as_user(name).with_login(anonymous().post_call(signing_in))
}

pub fn sign_in_by_form(tab: BrowserTab, name: Str, password: Str) {
  tab.type("Email", "{name}@example.com")
  tab.type("Password", password)
  tab.click("Sign in")
}

test "signing in takes the right password, which its owner can change" with scenarios, test_tabs {
  play(() => {
    (_, tab) = (invited("ann"), open_tab("/"))
    sign_in_by_form(tab, "ann", "a-wrong-one")
    expect tab.is_visible("Those details don't match an account.")
    sign_in_by_form(tab, "ann", "a-password")
    tab.visit("/account")
    tab.type("Current password", "a-password")
    tab.type("New password", "another-password")
    tab.click("Change password")
    expect tab.is_visible("Your password has been changed.")
  })
}

test "people can change the name that others see" with scenarios, test_tabs {
  play(() => {
    tab = signed_in("manager").open_tab("/account")
    tab.type("Your name", "Meg Doyle")
    tab.click("Change name")
    expect signed_in("manager").send(Server.account.me()).name == "Meg Doyle"
  })
}

fn renaming(client: TestClient, name: Str) -> ExportCall<UserName> {
  Server.account.rename(Edit.of(client.send(Server.account.me()).name, name))
}

const taken = "Someone else has that name."

test "nobody can take another person's name, or be invited under it" with scenarios {
  play(() => {
    (ann, bo) = (invited("ann", :administrator), invited("bo", :administrator))
    _ = ann.send(renaming(ann, "Ann Lee"))
    name = each("Ann Lee", " ann  LEE ", "Ann Lee\u{200b}", "Ann\u{a0}Lee")
    for other in [copy bo, invited("olive")] {
      expect other.send(renaming(other, name)) fails e and e.message == taken
    }

    expect bo.send(Server.people.invite(name, "cy@example.com", :observer)) fails e
      and e.message == taken
  })
}
