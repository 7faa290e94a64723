// The coordinator's table of accounts. For anyone else the query is refused, and they get the error
// page.
import icons { Icon }
import extra/data_table { DataTable }
import widgets/menus
import ../../src/people { Person, Status }
import ./layout { Shell }
import ./people_forms { InviteDialog, PlacementDialog, role_label }
import ../../src/pantries

view PeopleScreen() at "/people" in Shell {
  live everyone = await Server.people.list()
  live pantries = await Server.pantries.choices()
  live columns = [
    data_table.column("name", "Name", also_shows: ["email"]),
    data_table.column("placement.role", "Role"),
    data_table.column("pantry", "Pantry"),
    data_table.column("status", "Status", filter: true),
    data_table.actions_column("Change"),
  ]
  live table =
    data_table.table(@everyone, person => person.id, @columns, default_sort: "status,name")
  live waiting = @everyone.count(person => person.status is :waiting)
  var is_inviting = false
  var placing_id = ""

  <title>"People"</title>
  <header>
    <hgroup>
      <h1>"People"</h1>
      <p>"Who ranks times for each pantry, and who records visits at the warehouse."</p>
    </hgroup>
    <button class="primary" on.click={@is_inviting = true}>
      <Icon name={icons.user_plus}/>
      "Invite someone"
    </button>
  </header>
  if @waiting > 0 {
    <p class="alert warning">
      "{@waiting.with_noun("person has", "people have")} joined, and can't see anything until you give them a pantry or a role."
    </p>
  }
  <DataTable table={@table} label="People">
    view cell(person, field) {
      match field {
        "name" => <div class="two-lines">{person.name} <small>{person.email}</small></div>
        "placement.role" => "{role_label(person.placement.role)}"
        "pantry" => "{person.pantry}"
        "status" => <StatusLabel status={person.status}/>
        else => <PersonMenu person={person} on.place={@placing_id = person.id}/>
      }
    }
  </DataTable>
  if @is_inviting {
    <InviteDialog pantries={@pantries} on.close={@is_inviting = false}/>
  }
  if @everyone.first_where(it => it.id == @placing_id) is some(person) {
    <PlacementDialog person={person} pantries={@pantries} on.close={@placing_id = ""}/>
  }
}

view StatusLabel(status: Status) {
  match status {
    :active => <span class="status success">"Active"</span>
    :waiting => <span class="status warning">"Waiting"</span>
    :invited => <span class="status primary">"Invited"</span>
    :disabled => <span class="status">"Disabled"</span>
  }
}

view PersonMenu(person: Person, on.place) {
  if person.is_you { return }
  <menus.Menu aria-label="Change {person.email}" class="ghost icon">
    view label() { <Icon name={icons.ellipsis}/> }
    <menus.MenuItem on.click={on.place()}>"Change role or pantry"</menus.MenuItem>
    is_disabled = person.status is :disabled
    <menus.MenuItem on.click={await Server.people.set_disabled(person.id, not is_disabled)}>
      if is_disabled { "Enable" } else { "Disable" }
    </menus.MenuItem>
    if person.status is :invited {
      <menus.MenuItem on.click={await Server.people.withdraw(person.id)}>
        "Withdraw the invitation"
      </menus.MenuItem>
    }
  </menus.Menu>
}
