// The board's list of accounts. For anyone else the query is refused, and they get the error page.
import icons { Icon }
import extra/data_table { DataTable }
import widgets/dialog
import widgets/menus
import widgets/toasts
import ../../src/people { Person }
import ../../src/roles { Role }
import ./layout { Field, Shell }

view PeopleScreen() at "/people" in Shell {
  live everyone = await Server.people.list()
  live newcomers = @everyone.filter(person => person.is_waiting)
  live columns = [
    data_table.column("name", "Name"),
    data_table.column("email", "Email"),
    data_table.column("role", "Role", filter: true),
    data_table.actions_column("Change"),
  ]
  live table = data_table.table(@everyone, person => person.id, @columns, default_sort: "name")
  var is_inviting = false

  <title>"People"</title>
  <main class="flow">
    <header>
      <hgroup>
        <h1>"People"</h1>
        <p>"Anyone can create an account, but they see nothing until you let them in."</p>
      </hgroup>
      <button class="primary" on.click={@is_inviting = true}>"Invite someone"</button>
    </header>
    if not @newcomers.is_empty() {
      <div class="card stack">
        <h2>"Waiting to be let in"</h2>
        <ul class="list">
          for person in @newcomers { <Newcomer person={person}/> }
        </ul>
      </div>
    }
    <DataTable table={@table} label="People">
      view cell(person, field) {
        match field {
          "role" => <Standing person={person}/>
          "actions" => if person.may_change { <PersonMenu person={person}/> }
          else => "{@table.cell_text(person, field)}"
        }
      }
    </DataTable>
  </main>
  if @is_inviting { <InviteDialog on.close={@is_inviting = false}/> }
}

view Newcomer(person: Person) {
  <li>
    <div>{person.name} <small>{person.email}</small></div>
    for role in [Role.resident, Role.contractor] key role {
      <button
        aria-label="Let {person.email} in as {role.name}"
        on.click={await Server.people.set_role(person.id, role)}
      >
        "Let in as {role.name}"
      </button>
    }
  </li>
}

view Standing(person: Person) {
  <span class="row">
    {person.role.name}
    if person.is_invited { <span class="badge">"Invited"</span> }
    if person.is_disabled { <span class="badge danger">"Disabled"</span> }
  </span>
}

view PersonMenu(person: Person) {
  <menus.Menu class="ghost icon" aria-label="Change {person.email}">
    view label() { <Icon name={icons.ellipsis}/> }
    for role in Role.all if role != person.role {
      <menus.MenuItem on.click={await Server.people.set_role(person.id, role)}>
        "Change to {role.name}"
      </menus.MenuItem>
    }
    <menus.MenuItem on.click={await Server.people.set_disabled(person.id, not person.is_disabled)}>
      if person.is_disabled { "Enable" } else { "Disable" }
    </menus.MenuItem>
    if person.is_invited {
      <menus.MenuItem on.click={await Server.people.withdraw(person.id)}>
        "Withdraw the invitation"
      </menus.MenuItem>
    }
  </menus.Menu>
}

view InviteDialog(on.close) {
  <dialog.Dialog aria-label="Invite someone" on.close={on.close()}>
    <form
      on.submit={
        await Server.people.invite(form)
        toasts.show("The invitation is on its way.", kind: :success)
        on.close()
      }
    >
      <h2>"Invite someone"</h2>
      <Field label="Their name" name="name" required autocomplete="off"/>
      <Field label="Their email" name="email" type="email" required autocomplete="off"/>
      <label>
        "Their role"
        <select name="role">
          for role in Role.all if role is not :newcomer {
            <option value={role}>{role.name}</option>
          }
        </select>
      </label>
      <p class="muted">"Anyone on the board can demote or disable the others, including you."</p>
      <footer>
        <button type="button" on.click={on.close()}>"Cancel"</button>
        <button class="primary">"Invite"</button>
      </footer>
    </form>
  </dialog.Dialog>
}
