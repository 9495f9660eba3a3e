// The registrar's list of staff. For anyone else the query is refused, and they get the error page.
import icons { Icon }
import extra/data_table { DataTable }
import widgets/dialog
import widgets/menus
import widgets/toasts
import ../../src/people { Person }
import ./layout { Shell }
import ./staff_forms { InviteDialog, ProfileDialog }

view StaffScreen() at "/staff" in Shell {
  live everyone = await Server.people.list()
  var is_inviting = false
  var editing_id: Text? = none

  live columns = [
    data_table.column("profile.name", "Name"),
    data_table.column("email", "Email"),
    data_table.column("profile.subject", "Subject"),
    data_table.column("profile.is_senior", "Senior"),
    data_table.column("profile.cap", "Cap"),
    data_table.column("standing", "Standing", has_data: false),
    data_table.actions_column("Actions"),
  ]
  live table =
    data_table.table(@everyone, person => person.id, @columns, default_sort: "profile.name")

  <title>"Staff"</title>
  <main class="flow">
    <header>
      <hgroup>
        <h1>"Staff"</h1>
        <p>
          "Senior staff chair panels and appeals. A cap is the most places that someone may hold."
        </p>
      </hgroup>
      <button class="primary" on.click={@is_inviting = true}>"Invite someone"</button>
    </header>
    <DataTable table={@table} label="Staff">
      view cell(person, field) {
        match field {
          "profile.name" => <strong>{person.profile.name}</strong>
          "profile.subject" => "{person.profile.subject?.label else "None"}"
          "profile.is_senior" => if person.profile.is_senior {
            <span class="badge primary">"Senior"</span>
          }
          "standing" => <Standing person={person}/>
          "actions" => <PersonMenu person={person} on.edit={@editing_id = person.id}/>
          else => "{@table.cell_text(person, field)}"
        }
      }
    </DataTable>
    if @is_inviting { <InviteDialog on.close={@is_inviting = false}/> }
    if @everyone.first_where(person => person.id == @editing_id) is some(person) {
      <ProfileDialog person={person} on.close={@editing_id = none}/>
    }
  </main>
}

view Standing(person: Person) {
  <span class="badges">
    if person.role is :registrar { <span class="badge hue-3">"Registrar"</span> }
    if person.is_disabled {
      <span class="badge danger">"Disabled"</span>
    } else if person.profile.is_on_roster {
      <span class="badge success">"On the roster"</span>
    } else {
      <span class="badge">"Off the roster"</span>
    }
    if person.is_invited { <span class="badge">"Yet to sign in"</span> }
  </span>
}

view PersonMenu(person: Person, on.edit) {
  <menus.Menu class="ghost icon small" aria-label="Actions for {person.profile.name}">
    view label() { <Icon name={icons.ellipsis}/> }
    <menus.MenuItem on.click={on.edit()}>"Edit"</menus.MenuItem>
    if not person.is_me { <AccountItems person={person}/> }
  </menus.Menu>
}

view AccountItems(person: Person) {
  live name = person.profile.name

  fn send_invitation() {
    await Server.people.invite(person.profile, person.email)
    toasts.show("An invitation is on its way to {person.email}.", kind: :success)
  }

  fn promote() {
    detail = "They'll see every declaration, and can demote or disable you."
    if await dialog.confirm("Make {@name} a registrar?", detail: detail, accept: "Make registrar") {
      await Server.people.set_role(person.id, :registrar)
    }
  }

  fn is_sure_to(verb: Str) -> Bool {
    detail = "They'll come off the roster, and lose their places on coming panels and their seats on coming hearings."
    await dialog.confirm("{verb} {@name}?", detail: detail, accept: verb, is_destructive: true)
  }

  if person.is_invited and not person.is_disabled {
    <menus.MenuItem on.click={await send_invitation()}>"Send an invitation"</menus.MenuItem>
  }
  if person.role is :teacher {
    <menus.MenuItem on.click={await promote()}>"Make a registrar"</menus.MenuItem>
  } else {
    <menus.MenuItem on.click={await Server.people.set_role(person.id, :teacher)}>
      "Make a teacher"
    </menus.MenuItem>
  }
  if person.is_disabled {
    <menus.MenuItem on.click={await Server.people.enable(person.id)}>
      "Enable account"
    </menus.MenuItem>
  } else {
    <menus.MenuItem
      on.click={if await is_sure_to("Disable") { await Server.people.disable(person.id) }}
    >
      "Disable account"
    </menus.MenuItem>
  }
  if person.is_invited {
    <menus.MenuItem
      on.click={if await is_sure_to("Remove") { await Server.people.withdraw(person.id) }}
    >
      "Remove from the list"
    </menus.MenuItem>
  }
}
