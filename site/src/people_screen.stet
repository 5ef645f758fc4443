// The list of accounts. For anyone below an administrator the query is refused, and they get the
// error page.
import avatar { Avatar }
import icons { Icon }
import widgets/menus { Menu, MenuItem }
import ../../src/account
import ../../src/people { Person }
import ../../src/roles { Role }
import ./layout { Field, Shell }

view PeopleScreen() at "/people" in Shell {
  live everyone = await Server.people.list()
  live me = await Server.account.me()
  live may_give_roles = @me.duties.has(:give_roles)

  <title>"People"</title>
  <h1>"People"</h1>
  <div class="columns">
    <section class="wide">
      <ul class="list people">
        for person in @everyone {
          <PersonRow person={person} may_give_roles={@may_give_roles}/>
        }
      </ul>
    </section>
    <section>
      <h2>"Invite someone"</h2>
      <InviteForm may_give_roles={@may_give_roles}/>
    </section>
  </div>
}

view InviteForm(may_give_roles: Bool) {
  live offered = Role.all.filter(role => may_give_roles or role.rank < Role.administrator.rank)

  <form
    on.submit={
      await Server.people.invite(form)
      form.reset()
    }
  >
    <Field label="Their name" name="name" required autocomplete="off"/>
    <Field label="Their email" name="email" type="email" required autocomplete="off"/>
    <label>
      "Their role"
      <select name="role">
        for role in @offered key role { <option value={role}>{role.title}</option> }
      </select>
    </label>
    <div class="stack tight">
      for role in @offered key role {
        <small class="muted"><strong>"{role.title}. "</strong> {role.summary}</small>
      }
    </div>
    <button class="primary">"Invite"</button>
  </form>
}

view PersonRow(person: Person, may_give_roles: Bool) {
  <li tabindex="-1">
    <Avatar name={person.name}/>
    <div>
      {person.name}
      <small>
        "{person.role.title} · {person.email}"
        if person.is_invited { " · invited" }
        if person.is_disabled { " · disabled" }
      </small>
    </div>
    if person.may_change {
      <PersonMenu person={person} may_give_roles={may_give_roles}/>
    }
  </li>
}

view PersonMenu(person: Person, may_give_roles: Bool) {
  <Menu class="ghost icon" aria-label="Change {person.email}">
    view label() { <Icon name={icons.ellipsis}/> }
    for role in Role.all.filter(it => may_give_roles and it != person.role) key role {
      <MenuItem on.click={await Server.people.set_role(person.id, role)}>
        "Make {role.name}"
      </MenuItem>
    }
    <MenuItem on.click={await Server.people.set_disabled(person.id, not person.is_disabled)}>
      if person.is_disabled { "Enable" } else { "Disable" }
    </MenuItem>
    if person.is_invited {
      <MenuItem on.click={await Server.people.withdraw(person.id)}>"Withdraw invitation"</MenuItem>
    }
  </Menu>
}
