// The brigade's roll. For anyone but a facilitator the query is refused, and they get the error
// page.
import icons { Icon }
import locale
import extra/data_table { DataTable }
import widgets/dialog
import widgets/menus
import widgets/toasts
import ../../share/ranks { Rank }
import ../../src/account
import ../../src/people { Invitee, Person }
import ../../src/roles { Role }
import ./layout { Field, Shell }

view PeopleScreen() at "/people" in Shell {
  live everyone = await Server.people.list()
  live is_admin = await Server.account.is_admin()
  live columns = [
    data_table.column("name", "Name"),
    data_table.column("email", "Email"),
    data_table.column("rank", "Rank"),
    data_table.column("role", "Role", filter: true),
    data_table.actions_column("Changes"),
  ]
  live table = data_table.table(@everyone, person => person.id, @columns, default_sort: "name")
  var is_inviting = false

  <title>"Brigade"</title>
  <header>
    <hgroup>
      <h1>"Brigade"</h1>
      <p>"Rank is shown on crew lists. It adds no weight to anyone's account."</p>
    </hgroup>
    if @is_admin {
      <button class="primary" on.click={@is_inviting = true}>
        <Icon name={icons.user_plus}/>"Invite someone"
      </button>
    }
  </header>
  <DataTable table={@table} label="Members">
    view cell(person, field) {
      match field {
        "name" => <Name person={person}/>
        "rank" => <RankPicker person={person}/>
        "actions" => if person.may_change { <Changes person={person}/> }
        else => "{@table.cell_text(person, field)}"
      }
    }
  </DataTable>
  if @is_inviting {
    <InviteDialog on.close={@is_inviting = false}/>
  }
}

view Name(person: Person) {
  <span class="row">
    {person.name}
    if person.is_invited { <span class="badge">"Invited"</span> }
    if person.is_disabled { <span class="badge danger">"Disabled"</span> }
  </span>
}

view RankPicker(person: Person) {
  live rank = Server.people.set_rank.pending_for(person.id)?.rank else person.rank

  <select
    aria-label="Rank of {person.name}"
    value={@rank}
    on.change={Server.people.set_rank(person.id, value)}
  >
    for choice in Rank.all key choice { <option value={choice}>{choice.label}</option> }
  </select>
}

// It stays until it's dismissed, since they're no longer on the roll.
fn tell_of_withdrawn(sender: Person, withdrawn: [Invitee]) {
  if withdrawn.is_empty() { return }
  names = locale.list(withdrawn.map(invitee => "{invitee.name} ({invitee.email})"))
  noun = if withdrawn.size == 1 { "invitation" } else { "invitations" }
  toasts.show(
    "Withdrew the {noun} that {sender.name} sent to {names}.",
    kind: :warning,
    duration: 0s,
  )
}

view Changes(person: Person) {
  <menus.Menu class="ghost icon" aria-label="Change {person.email}">
    view label() { <Icon name={icons.ellipsis}/> }
    for role in Role.all.filter(it => it != person.role) key role {
      <menus.MenuItem
        on.click={tell_of_withdrawn(person, await Server.people.set_role(person.id, role))}
      >
        "Make {role.name}"
      </menus.MenuItem>
    }
    <menus.MenuItem
      on.click={tell_of_withdrawn(
        person,
        await Server.people.set_disabled(person.id, not person.is_disabled),
      )}
    >
      if person.is_disabled { "Enable" } else { "Disable" }
    </menus.MenuItem>
    if person.is_invited {
      <menus.MenuItem on.click={Server.people.withdraw(person.id)}>
        "Withdraw invitation"
      </menus.MenuItem>
    }
  </menus.Menu>
}

view InviteDialog(on.close) {
  <dialog.Dialog aria-label="Invitation" on.close={on.close()}>
    <form
      on.submit={
        await Server.people.invite(form)
        on.close()
      }
    >
      <h2>"Invite someone"</h2>
      <Field label="Their name" name="name" required autocomplete="off"/>
      <Field label="Their email" name="email" type="email" required autocomplete="off"/>
      <label>
        "Their role"
        <select name="role">
          for role in Role.all key role {
            <option value={role}>{role.name}</option>
          }
        </select>
      </label>
      <p class="muted">"An admin can demote or disable any other admin, including you."</p>
      <footer>
        <button type="button" on.click={on.close()}>"Cancel"</button>
        <button class="primary">"Invite"</button>
      </footer>
    </form>
  </dialog.Dialog>
}
