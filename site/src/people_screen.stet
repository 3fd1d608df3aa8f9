// The directors' list of accounts. For anyone else the query is refused, and they get the error
// page.
import calls
import fields
import icons { Icon }
import extra/data_table
import widgets/menus { Menu, MenuItem }
import widgets/toasts
import ../../share/typed { in_sentence }
import ../../src/account
import ../../src/people { Person }
import ../../src/roles { Role }
import ./address { Address }
import ./asking { AskAbout }
import ./layout { Field, Shell }

view PeopleScreen() at "/people" in Shell {
  live everyone = await Server.people.list()
  live is_admin = await Server.account.is_admin()
  live may_hide_teams = await Server.people.may_hide_teams()

  <title>"People"</title>
  <hgroup>
    <h1>"People"</h1>
    <p>"Everyone joins by invitation, so that the ideas stay inside the agency."</p>
  </hgroup>
  <div class="two-columns people">
    <PeopleTable everyone={@everyone} is_admin={@is_admin} may_hide_teams={@may_hide_teams}/>
    <InviteForm is_admin={@is_admin}/>
  </div>
}

table title_of(role: Role) -> Str {
  :member   => "Member"
  :director => "Creative director"
  :admin    => "Admin"
}

data Line { id: Text, name: Text, email: Text, role: Text, teammate: Text?, teammate_email: Text? }

Line is fields.Fields

view PeopleTable(everyone: List<Person>, is_admin: Bool, may_hide_teams: Bool) {
  var disabling_id: Text? = none
  live lines = everyone.map(it => Line {
    id: it.id,
    name: it.name,
    email: it.email,
    role: title_of(it.role),
    teammate: it.teammate?.name,
    teammate_email: it.teammate?.email,
  })

  live columns = [
    data_table.column("name", "Name", cell_class: "wrap", also_shows: ["email"]),
    data_table.column("role", "Role"),
    data_table.column("teammate", "Team", cell_class: "wrap", also_shows: ["teammate_email"]),
    data_table.actions_column("Manage"),
  ]
  live table = data_table.table(@lines, line => line.id, @columns, default_sort: "name")

  <div class="stack">
    <data_table.Search table={@table}/>
    if may_hide_teams {
      <p class="muted">"Teams from a round that you haven't ranked aren't shown."</p>
    }
    <data_table.Table table={@table} label="People">
      view cell(line, field) {
        person = everyone.first_where(it => it.id == line.id) else return
        match field {
          "name" => <div>{person.name}<small class="email">{person.email}</small></div>
          "role" => <Standing person={person}/>
          "teammate" => if person.teammate is some(teammate) {
            <div class="teammate">{teammate.name}<Address email={teammate.email}/></div>
          }
          else => if person.may_change {
            <PersonMenu person={person} is_admin={is_admin} on.disable={@disabling_id = person.id}/>
          }
        }
      }
    </data_table.Table>
    if @table.page_count > 1 { <data_table.Footer table={@table}/> }
  </div>
  if everyone.first_where(it => it.id == @disabling_id) is some(person) {
    <DisableDialog person={person} may_hide_teams={may_hide_teams} on.close={@disabling_id = none}/>
  }
}

view Standing(person: Person) {
  <span>
    "{title_of(person.role)} "
    if person.is_invited { <span class="badge">"Invited"</span> }
    if person.is_disabled { <span class="badge danger">"Disabled"</span> }
  </span>
}

view PersonMenu(person: Person, is_admin: Bool, on.disable) {
  <Menu class="icon ghost" aria-label="Manage {person.email}">
    view label() { <Icon name={icons.ellipsis}/> }
    for role in Role.all.filter(it => is_admin and it != person.role) key role {
      <MenuItem on.click={await Server.people.set_role(person.id, role)}>
        "Make {title_of(role).lower_ascii()}"
      </MenuItem>
    }
    if person.is_disabled {
      <MenuItem on.click={await Server.people.enable(person.id)}>"Enable"</MenuItem>
    } else {
      <MenuItem on.click={on.disable()}>"Disable"</MenuItem>
    }
    if person.is_invited {
      <MenuItem on.click={await Server.people.withdraw(person.id)}>
        "Withdraw the invitation"
      </MenuItem>
    }
  </Menu>
}

// This is given the person's latest row, so it follows a team that forms while it's open.
view DisableDialog(person: Person, may_hide_teams: Bool, on.close) {
  live decision = calls.deciding_on(person.teammate?.id)

  <AskAbout
    title="Disable {in_sentence(person.name)}?"
    email={person.email}
    consequence="They won't be able to sign in or be suggested."
    accept="Disable"
    is_destructive={true}
    on.accept={
      await Server.people.disable(person.id, @decision.seen)
      on.close()
    }
    on.close={on.close()}
  >
    if person.teammate is some(teammate) {
      <p>
        "This parts their team with {in_sentence(teammate.name)}, and enabling them won't restore it."
      </p>
    } else if may_hide_teams {
      <p>
        "If they're in a team from a round that you haven't ranked, this parts it, "
        "and enabling them won't restore it."
      </p>
    }
    if person.role is not :member {
      <p>"Any invitations of theirs that are still waiting are withdrawn."</p>
    }
  </AskAbout>
}

view InviteForm(is_admin: Bool) {
  <form
    class="card"
    on.submit={
      await Server.people.invite(form)
      form.reset()
      toasts.show("The invitation is on its way.", kind: :success)
    }
  >
    <h2>"Invite someone"</h2>
    <Field label="Their name" name="name" required autocomplete="off"/>
    <Field label="Their email" name="email" type="email" required autocomplete="off"/>
    <label>
      "Their role"
      <select name="role">
        for role in Role.all.filter(it => is_admin or it is :member) key role {
          <option value={role}>{title_of(role)}</option>
        }
      </select>
    </label>
    <small class="muted">
      "Writers and art directors are both members. They say which when they rank."
    </small>
    if is_admin {
      <p class="muted">"An admin can demote or disable any other admin, including you."</p>
    }
    <button class="primary">"Invite"</button>
  </form>
}
