// The admins' list of accounts and dye houses. Anyone else gets the error page.
import fields
import icons { Icon }
import extra/data_table { DataTable }
import widgets/menus
import ../../src/houses { House }
import ../../src/people { Person }
import ./house_list { HouseList }
import ./layout { Shell }
import ./people_dialogs { InviteDialog, JobDialog }

data PersonRow { id: Text, name: Text, email: Text, job: Text, status: Text }

PersonRow is fields.Fields

fn PersonRow.new(person: Person, all_houses: [House]) -> PersonRow {
  house = all_houses.first_where(it => it.id == person.job.house_id)
  PersonRow {
    id: person.id,
    name: person.name,
    email: person.email,
    job: if house is some(employer) { "Dyer at {employer.name}" } else { person.job.role.label },
    status: if person.is_disabled {
      "Disabled"
    } else if person.is_invited {
      "Invited"
    } else {
      "Active"
    },
  }
}

view PeopleScreen() at "/people" in Shell {
  live everyone = await Server.people.list()
  live all_houses = await Server.houses.list()
  live waiting = @everyone.count(it => it.job.role is :waiting and not it.is_disabled)
  live rows = @everyone.map(person => PersonRow(person, @all_houses))
  live columns = [
    data_table.column("name", "Name", also_shows: ["email"]),
    data_table.column("job", "Role", filter: true),
    data_table.column("status", "Status"),
    data_table.actions_column("Manage"),
  ]
  live table = data_table.table(@rows, row => row.id, @columns, default_sort: "name")
  var is_inviting = false
  var changing_id: Text? = none

  <title>"People"</title>
  <header>
    <h1>"People"</h1>
    <button class="primary" on.click={@is_inviting = true}>
      <Icon name={icons.user_plus}/>
      "Invite someone"
    </button>
  </header>
  if @waiting > 0 {
    <p class="alert warning">"Waiting for a role: {@waiting.with_noun("person", "people")}."</p>
  }
  <div class="columns">
    <section class="wide">
      <DataTable table={@table} label="People">
        view cell(row, field) {
          match field {
            "name" => <span class="two-lines">{row.name}<small>{row.email}</small></span>
            "actions" => if @everyone.first_where(it => it.id == row.id and it.may_change)
                is some(person) {
              <PersonMenu person={person} on.change_job={@changing_id = row.id}/>
            }
            else => "{@table.cell_text(row, field)}"
          }
        }
      </DataTable>
    </section>
    <HouseList all_houses={@all_houses}/>
  </div>
  if @is_inviting {
    <InviteDialog all_houses={@all_houses} on.close={@is_inviting = false}/>
  }
  if @everyone.first_where(it => it.id == @changing_id) is some(person) {
    <JobDialog person={person} all_houses={@all_houses} on.close={@changing_id = none}/>
  }
}

view PersonMenu(person: Person, on.change_job) {
  <menus.Menu class="ghost icon small" aria-label="Manage {person.email}">
    view label() { <Icon name={icons.ellipsis}/> }
    <menus.MenuItem on.click={on.change_job()}>"Change role"</menus.MenuItem>
    <menus.MenuItem on.click={await Server.people.set_disabled(person.id, not person.is_disabled)}>
      if person.is_disabled { "Enable" } else { "Disable" }
    </menus.MenuItem>
    if person.is_invited {
      <menus.MenuItem on.click={await Server.people.withdraw(person.id)}>
        "Withdraw invitation"
      </menus.MenuItem>
    }
  </menus.Menu>
}
