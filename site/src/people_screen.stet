// The keepers' list of accounts. For anyone else the query is refused, and they get the error page.
import icons { Icon }
import extra/data_table { DataTable }
import widgets/dialog
import widgets/menus
import widgets/toasts
import ../../src/people { Person }
import ../../src/roles { Role }
import ./layout { Field, Shell }

view PeopleScreen() at "/people" in Shell {
  live everyone = await Server.people.list()
  live roles = await Server.people.roles_to_give()
  live columns = [
    data_table.column("name", "Name"),
    data_table.column("email", "Email"),
    data_table.column("role", "Role", filter: true),
    data_table.actions_column("Actions", width: 140),
  ]
  live table = data_table.table(@everyone, person => person.id, @columns, default_sort: "role")
  var is_inviting = false

  <title>"People · Distinct"</title>
  <header>
    <hgroup>
      <h1>"People"</h1>
      <p>
        "Reviewers judge pairs. Designers also enter colors and propose shades, and keepers adopt them."
      </p>
    </hgroup>
    <button class="primary" on.click={@is_inviting = true}>
      <Icon name={icons.plus}/>"Invite someone"
    </button>
  </header>
  <DataTable table={@table} label="People">
    view cell(person, field) {
      match field {
        "role" => <RoleCell person={person}/>
        "actions" => if person.may_change { <PersonButtons person={person} roles={@roles}/> }
        else => "{@table.cell_text(person, field)}"
      }
    }
  </DataTable>
  if @is_inviting {
    <InviteDialog roles={@roles} on.close={@is_inviting = false}/>
  }
}

pub view NewcomersNotice() {
  live everyone = Server.people.list()
  live count =
    (@everyone else []).count(person => person.role is :waiting and not person.is_disabled)

  if @count > 0 {
    <p class="alert">
      <a href="/people">"{@count.with_noun("person is", "people are")} waiting to be let in"</a>
    </p>
  }
}

view RoleCell(person: Person) {
  <span class="badge" class.warning={person.role is :waiting}>
    {person.role.name}
    if person.is_invited { ", invited" }
    if person.is_disabled { ", disabled" }
  </span>
}

view PersonButtons(person: Person, roles: [Role]) {
  <div class="row row-buttons">
    if person.role is :waiting and not person.is_disabled {
      <button
        class="small"
        aria-label="Let in {person.email}"
        on.click={await Server.people.let_in(person.id)}
      >
        "Let in"
      </button>
    }
    <menus.Menu class="ghost icon small" aria-label="Change {person.email}">
      view label() { <Icon name={icons.ellipsis}/> }
      for role in roles.filter(it => it != person.role) key role {
        <menus.MenuItem on.click={Server.people.set_role(person.id, role)}>
          "Make {role.name}"
        </menus.MenuItem>
      }
      <menus.MenuItem on.click={Server.people.set_disabled(person.id, not person.is_disabled)}>
        if person.is_disabled { "Enable" } else { "Disable" }
      </menus.MenuItem>
      if person.is_invited {
        <menus.MenuItem on.click={Server.people.withdraw(person.id)}>
          "Withdraw the invitation"
        </menus.MenuItem>
      }
    </menus.Menu>
  </div>
}

view InviteDialog(roles: [Role], on.close) {
  <dialog.Dialog aria-label="Invitation" on.close={on.close()}>
    <h2>"Invite someone"</h2>
    <form
      on.submit={
        await Server.people.invite(form)
        toasts.show("The invitation is on its way.")
        on.close()
      }
    >
      <Field label="Their name" name="name" required autocomplete="off"/>
      <Field label="Their email" name="email" type="email" required autocomplete="off"/>
      <label>
        "Their role"
        <select name="role">
          for role in roles key role { <option value={role}>{role.name}</option> }
        </select>
      </label>
      if roles.has(:admin) {
        <p class="muted">"An admin can demote or disable any other admin, including you."</p>
      }
      <footer>
        <button type="button" on.click={on.close()}>"Cancel"</button>
        <button class="primary">"Invite"</button>
      </footer>
    </form>
  </dialog.Dialog>
}
