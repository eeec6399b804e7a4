// The dispatchers' list of crews and accounts. For anyone else the query is refused.
import fields
import icons { Icon }
import extra/data_table
import widgets/dialog
import widgets/menus
import ../../share/crew { Crew }
import ../../src/account
import ../../src/crews
import ../../src/people { Person }
import ../../src/roles { Role }
import ./crew_list { CrewList }
import ./layout { Field, Shell }

data Row { name: Text, email: Text, role: Role, person: Person }

Row is fields.Fields

const columns = [
  data_table.column("name", "Name", also_shows: ["email"]),
  data_table.column("role", "Role"),
  data_table.column("crew", "Crew", has_data: false),
  data_table.actions_column("More"),
]

view PeopleScreen() at "/people" in Shell {
  live everyone = await Server.people.list()
  live all_crews = await Server.crews.list()
  live me = await Server.account.me()
  live rows = @everyone.map(it => Row { name: it.name, email: it.email, role: it.role, person: it })
  live table = data_table.table(@rows, row => row.person.id, columns, default_sort: "name")
  var is_inviting = false

  <title>"People"</title>
  <header>
    <hgroup>
      <h1>"People and crews"</h1>
      <p>"Someone who makes an account sees nothing until you put them in a crew."</p>
    </hgroup>
    <button class="primary" on.click={@is_inviting = true}>"Invite someone"</button>
  </header>
  <div class="columns">
    <section class="wide">
      <header>
        <h2>"People"</h2><div class="search"><data_table.Search table={@table}/></div>
      </header>
      <data_table.Table table={@table} label="People">
        view cell(row, field) {
          match field {
            "name" => <div class="two-lines"><b>{row.name}</b><small>{row.email}</small></div>
            "role" => <div class="row"><Standing person={row.person}/></div>
            "crew" => <CrewChoice person={row.person} all={@all_crews}/>
            else => <PersonMenu person={row.person} is_admin={@me.is_admin}/>
          }
        }
      </data_table.Table>
      <data_table.Footer table={@table}/>
    </section>
    <CrewList all={@all_crews}/>
  </div>
  if @is_inviting {
    <Invitation is_admin={@me.is_admin} on.close={@is_inviting = false}/>
  }
}

view Standing(person: Person) {
  <span>{person.role.label}</span>
  if person.is_disabled {
    <span class="badge">"Disabled"</span>
  } else if person.role is :member and person.crew_id is none {
    <span class="badge warning">"Needs a crew"</span>
  } else if person.is_invited {
    <span class="badge">"Invited"</span>
  }
}

view CrewChoice(person: Person, all: List<Crew>) {
  live crew_id = match Server.crews.assign.pending_for(person.id) {
    some(call) => call.crew_id
    none => person.crew_id
  }

  <select
    aria-label="Crew of {person.email}"
    value={@crew_id}
    on.change={Server.crews.assign(person.id, value)}
  >
    <option value="">"No crew"</option>
    for crew in all { <option value={crew.id}>{crew.details.name}</option> }
  </select>
}

view PersonMenu(person: Person, is_admin: Bool) {
  if not person.may_change { return }
  <menus.Menu class="ghost icon small" aria-label="More for {person.email}">
    view label() { <Icon name={icons.ellipsis}/> }
    for role in Role.all.filter(it => is_admin and it != person.role) key role {
      <menus.MenuItem on.click={await Server.people.set_role(person.id, role)}>
        "Change to {role.label.lower_ascii()}"
      </menus.MenuItem>
    }
    <menus.MenuItem on.click={await Server.people.set_disabled(person.id, not person.is_disabled)}>
      if person.is_disabled { "Enable" } else { "Disable" }
    </menus.MenuItem>
    if person.is_invited {
      <menus.MenuItem on.click={await Server.people.withdraw(person.id)}>
        "Withdraw the invitation"
      </menus.MenuItem>
    }
  </menus.Menu>
}

view Invitation(is_admin: Bool, on.close) {
  <dialog.Dialog aria-label="Invitation" on.close={on.close()}>
    <form
      on.submit={
        await Server.people.invite(form)
        await on.close()
      }
    >
      <h2>"Invite someone"</h2>
      <Field label="Their name" name="name" required autocomplete="off" autofocus/>
      <Field label="Their email" name="email" type="email" required autocomplete="off"/>
      <label>
        "Their role"
        <select name="role">
          for role in Role.all.filter(it => is_admin or it is :member) key role {
            <option value={role}>{role.label}</option>
          }
        </select>
      </label>
      if is_admin {
        <p class="muted">"An admin can demote or disable any other admin, including you."</p>
      }
      <footer>
        <button type="button" on.click={on.close()}>"Cancel"</button>
        <button class="primary">"Invite"</button>
      </footer>
    </form>
  </dialog.Dialog>
}
