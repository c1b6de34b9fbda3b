// The list of accounts. For a member the query is refused, and they get the error page.
import fields
import icons { Icon }
import extra/data_table { DataTable }
import widgets/menus { Menu, MenuItem }
import ../../src/account
import ../../src/people { Person }
import ../../src/roles { Role }
import ./layout { Field }
import ./shell { Shell }

data AccountRow { id: Text, name: Text, email: Text, role: Text, status: Text }

AccountRow is fields.Fields

fn AccountRow.new(person: Person) -> AccountRow {
  Person { id, name, email, role, is_disabled, is_invited, .. } = person
  status = if is_disabled { "disabled" } else if is_invited { "invited" } else { "active" }
  AccountRow { id, name, email, role: role.name, status }
}

view PeopleScreen() at "/people" in Shell {
  live everyone = await Server.people.list()
  live is_admin = await Server.account.is_admin()
  live rows = @everyone.map(person => AccountRow(person))
  live columns = [
    data_table.column("name", "Name"),
    data_table.column("email", "Email"),
    data_table.column("role", "Role", filter: true),
    data_table.column("status", "Status", filter: true),
    data_table.actions_column("Changes"),
  ]
  live table = data_table.table(@rows, row => row.id, @columns, default_sort: "name")

  <title>"Accounts · Ask Them First"</title>
  <header>
    <hgroup>
      <h1>"Accounts"</h1>
      <p>
        "Connectors can invite members. Admins give roles, and can demote or disable anyone else."
      </p>
    </hgroup>
  </header>
  <InvitationForm is_admin={@is_admin}/>
  <DataTable table={@table} label="Accounts">
    view cell(row, field) {
      if field != "actions" {
        {@table.cell_text(row, field)}
      } else if @everyone.first_where(it => it.id == row.id) is some(person) {
        <AccountMenu person={person} is_admin={@is_admin}/>
      }
    }
  </DataTable>
}

view InvitationForm(is_admin: Bool) {
  <form
    class="card invitation"
    aria-label="Invite someone"
    on.submit={
      await Server.people.invite(form)
      form.reset()
    }
  >
    <Field label="Their name" name="name" required autocomplete="off"/>
    <Field label="Their email" name="email" type="email" required autocomplete="off"/>
    <label>
      "Their role"
      <select name="role">
        for role in Role.all.filter(it => is_admin or it is :member) key role {
          <option value={role}>{role.name}</option>
        }
      </select>
    </label>
    <button class="primary">"Invite"</button>
  </form>
}

view AccountMenu(person: Person, is_admin: Bool) {
  if person.may_change and (is_admin or person.is_invited) {
    <Menu class="ghost icon small" aria-label="Change {person.email}">
      view label() { <Icon name={icons.ellipsis}/> }
      if is_admin {
        for role in Role.all.filter(it => it != person.role) key role {
          <MenuItem on.click={await Server.people.set_role(person.id, role)}>
            "Make {role.name}"
          </MenuItem>
        }
        <MenuItem on.click={await Server.people.set_disabled(person.id, not person.is_disabled)}>
          if person.is_disabled { "Enable" } else { "Disable" }
        </MenuItem>
      }
      if person.is_invited {
        <MenuItem on.click={await Server.people.withdraw(person.id)}>"Cancel invitation"</MenuItem>
      }
    </Menu>
  }
}
