// A captain's list of accounts. For anyone else the query is refused, and they get the error page.
import avatar { Avatar }
import extra/data_table { DataTable }
import ../../src/account
import ../../src/people { ShownPerson, Standing }
import ./layout { Shell, announce }
import ./people_forms { InviteDialog, ManageDialog }

view PeopleScreen() at "/people" in Shell {
  live everyone = await Server.people.list()
  live me = await Server.account.me()
  live newcomers = @everyone.filter(person => person.standing is :waiting)
  var is_inviting = false

  <title>"People"</title>
  <header>
    <h1>"People"</h1>
    <button on.click={@is_inviting = true}>"Invite someone"</button>
  </header>
  if not @newcomers.is_empty() {
    <h2>"Waiting to be let in"</h2>
    <ul class="list newcomers">
      for person in @newcomers { <Newcomer person={person}/> }
    </ul>
    <h2>"Everyone"</h2>
  }
  <PeopleTable everyone={@everyone} is_admin={@me.is_admin}/>
  if @is_inviting {
    <InviteDialog is_admin={@me.is_admin} on.close={@is_inviting = false}/>
  }
}

view Newcomer(person: ShownPerson) {
  <li>
    <Avatar name={person.name} aria-hidden="true"/>
    <div>
      <strong>{person.name}</strong>
      <small>{person.email}</small>
      <small>{running_of(person)}</small>
    </div>
    <button
      class="primary"
      on.click={
        await Server.people.let_in(person.id)
        announce("{person.name} is in the group.")
      }
    >
      "Let {person.name} in"
    </button>
  </li>
}

view PeopleTable(everyone: List<ShownPerson>, is_admin: Bool) {
  var managed_id = ""
  live columns = [
    data_table.column("name", "Name", also_shows: ["email"]),
    data_table.column("side", "Runs or guides", filter: true, cell_class: "wrap"),
    data_table.column("role", "Role"),
    data_table.column("standing", "Account"),
    data_table.actions_column("Manage", width: 130),
  ]
  live table = data_table.table(everyone, person => person.id, @columns, default_sort: "name")

  <DataTable table={@table} label="People">
    view cell(person, field) {
      match field {
        "name" => <div class="two-lines">
          <strong>{person.name}</strong><small>{person.email}</small>
        </div>
        "side" => "{running_of(person)}"
        "standing" => <span class="badge {tone_of(person.standing)}">
          {@table.cell_text(person, field)}
        </span>
        "actions" => if person.may_change {
          <button aria-label="Manage {person.name}" on.click={@managed_id = person.id}>
            "Manage"
          </button>
        }
        else => "{@table.cell_text(person, field)}"
      }
    }
  </DataTable>
  if everyone.first_where(person => person.id == @managed_id) is some(person) {
    <ManageDialog key={person.id} person={person} is_admin={is_admin} on.close={@managed_id = ""}/>
  }
}

fn running_of(person: ShownPerson) -> Text {
  effort = person.effort else return "No profile yet"
  if person.side == :guide {
    "Guides up to {effort.in_words()}"
  } else {
    "Runs {effort.in_words()}"
  }
}

table tone_of(standing: Standing) -> Literal {
  :active              => "success"
  :waiting or :invited => "warning"
  :disabled            => "danger"
}
