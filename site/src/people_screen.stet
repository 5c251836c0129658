// The leads' list of accounts. For anyone else the query is refused, and they get the error page.
import icons { Icon }
import widgets/menus { Menu, MenuItem }
import widgets/toasts
import ../../src/account
import ../../src/people { Person }
import ../../src/roles { Role }
import ./layout { Field, Shell }
import ./person { Face }

view PeopleScreen() at "/people" in Shell {
  live everyone = await Server.people.list()
  live is_admin = await Server.account.is_admin()

  <title>"People · On-Call Favors"</title>
  <hgroup>
    <h1>"People"</h1>
    <p>
      "Disabling someone signs them out, opens their days for the others to take, and tells the team."
    </p>
  </hgroup>
  <div class="form-and-list">
    <InviteForm is_admin={@is_admin}/>
    <ul class="list">
      for person in @everyone { <PersonRow person={person} is_admin={@is_admin}/> }
    </ul>
  </div>
}

view InviteForm(is_admin: Bool) {
  <form
    class="card"
    on.submit={
      await Server.people.invite(form)
      form.reset()
      toasts.show("The invitation is on its way. Add them to the order under Rotation.")
    }
  >
    <h2>"Invite someone"</h2>
    <Field label="Their name" name="name" required autocomplete="off"/>
    <Field label="Their email" name="email" type="email" required autocomplete="off"/>
    <label>
      "Their role"
      <select name="role">
        for role in Role.all.filter(it => is_admin or it is :engineer) key role {
          <option value={role}>{role.name}</option>
        }
      </select>
    </label>
    if is_admin {
      <small class="muted">
        "A lead sets the order and invites engineers. An admin also gives out roles, and can demote or disable you."
      </small>
    }
    <button class="primary">"Invite"</button>
  </form>
}

view PersonRow(person: Person, is_admin: Bool) {
  <li tabindex="-1">
    <Face person={person.teammate}/>
    <div>{person.teammate.name}<small>{person.email}</small></div>
    if person.is_disabled {
      <span class="badge danger">"disabled"</span>
    } else if person.is_invited {
      <span class="badge warning">"invited"</span>
    }
    <span class="badge" class.primary={person.role is not :engineer}>{person.role.name}</span>
    <PersonMenu person={person} is_admin={is_admin}/>
  </li>
}

view PersonMenu(person: Person, is_admin: Bool) {
  <Menu
    class="ghost icon small"
    aria-label="Manage {person.email}"
    disabled={not person.may_change}
  >
    view label() { <Icon name={icons.ellipsis}/> }
    for role in Role.all.filter(it => is_admin and it != person.role) key role {
      <MenuItem on.click={await Server.people.set_role(person.id, role)}>
        "Make {role.name}"
      </MenuItem>
    }
    <MenuItem on.click={await Server.people.set_disabled(person.id, not person.is_disabled)}>
      if person.is_disabled { "Enable" } else { "Disable" }
    </MenuItem>
    if person.is_invited {
      <MenuItem on.click={await Server.people.withdraw(person.id)}>"Delete invitation"</MenuItem>
    }
  </Menu>
}
