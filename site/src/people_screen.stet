// The chairs' list of accounts. For anyone else the query is refused, and they get the error page.
import icons { Icon }
import extra/data_table { DataTable }
import widgets/dialog
import widgets/menus { Menu, MenuItem }
import widgets/toasts
import ../../src/account
import ../../src/people { Person }
import ../../src/roles { Role }
import ./layout { Field, Shell }

view PeopleScreen() at "/people" in Shell {
  live everyone = await Server.people.list()
  live is_admin = await Server.account.is_admin()
  live columns = [
    data_table.column("name", "Name", cell_class: "words"),
    data_table.column("email", "Email", cell_class: "words"),
    data_table.column("role", "Role", filter: true),
    data_table.actions_column("Actions"),
  ]
  live table = data_table.table(@everyone, it => it.id, @columns)
  var is_inviting = false

  <title>"People"</title>
  <header>
    <hgroup>
      <h1>"People"</h1><p>"Anyone can join as a speaker. Admins appoint the chairs."</p>
    </hgroup>
    <button class="primary" on.click={@is_inviting = true}>"Invite someone"</button>
  </header>
  <DataTable table={@table} label="People">
    view cell(person, field) {
      match field {
        "name" | "email" => "{@table.cell_text(person, field)}"
        "role" => <Standing person={person}/>
        else => if person.may_change { <PersonMenu person={person} is_admin={@is_admin}/> }
      }
    }
  </DataTable>
  if @is_inviting {
    <InviteDialog is_admin={@is_admin} on.close={@is_inviting = false}/>
  }
}

view Standing(person: Person) {
  "{person.role.name} "
  if person.is_invited { <span class="badge">"Invited"</span> }
  if person.is_disabled { <span class="badge danger">"Disabled"</span> }
}

table powers(role: Role) -> Str {
  :speaker => "A speaker can read only their own proposals."
  :chair   => "A chair can read, accept and decline every proposal."
  :admin   => "An admin is a chair who can also demote or disable any other, including you."
}

view PersonMenu(person: Person, is_admin: Bool) {
  action give(role: Role) {
    skip if running

    if await dialog.confirm(
      "Change {person.name}'s role to {role.name}?",
      detail: powers(role),
      accept: "Change it",
    ) {
      await Server.people.set_role(person.id, role)
    }
  }

  <Menu class="ghost icon" aria-label="Change {person.email}">
    view label() { <Icon name={icons.ellipsis}/> }
    for role in Role.all if is_admin and role != person.role {
      <MenuItem on.click={give(role)}>"Make {role.name}"</MenuItem>
    }
    <MenuItem on.click={await Server.people.set_disabled(person.id, not person.is_disabled)}>
      if person.is_disabled { "Enable" } else { "Disable" }
    </MenuItem>
    if person.is_invited {
      <MenuItem on.click={await Server.people.withdraw(person.id)}>"Withdraw invitation"</MenuItem>
    }
  </Menu>
}

view InviteDialog(is_admin: Bool, on.close) {
  <dialog.Dialog aria-label="Invitation" on.close={on.close()}>
    <form
      on.submit={
        await Server.people.invite(form)
        toasts.show("The invitation is on its way.", kind: :success)
        on.close()
      }
    >
      <h2>"Invite someone"</h2>
      <Field label="Their name" name="name" required autocomplete="off"/>
      <Field label="Their email" name="email" type="email" required autocomplete="off"/>
      <label>
        "Their role"
        <select name="role">
          for role in Role.all if is_admin or role is :speaker {
            <option value={role}>{role.name}</option>
          }
        </select>
      </label>
      if is_admin { <p class="muted">"{powers(:chair)} {powers(:admin)}"</p> }
      <footer>
        <button type="button" on.click={on.close()}>"Cancel"</button>
        <button class="primary">"Invite"</button>
      </footer>
    </form>
  </dialog.Dialog>
}
