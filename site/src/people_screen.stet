// The staff's list of accounts. For anyone else the query is refused, and they get the error page.
import fields
import extra/data_table { DataTable }
import ../../src/account
import ../../src/people { Person }
import ../../src/roles { Role }
import ./invite_dialog { InviteButton }
import ./layout { Shell }

data Row { id: Text, name: Text, email: Text, role: Text, status: Text }

Row is fields.Fields

const columns: List<data_table.Column> = [
  data_table.column("name", "Name"),
  data_table.column("email", "Email"),
  data_table.column("role", "Role", filter: true),
  data_table.column("status", "Status", filter: true),
  data_table.column("actions", "Actions", has_data: false),
]

fn row_for(person: Person) -> Row {
  status = if person.is_disabled {
    "disabled"
  } else if person.is_invited {
    "invited"
  } else {
    "active"
  }

  Row { id: person.id, name: person.name, email: person.email, role: person.role.name, status }
}

view PeopleScreen() at "/people" in Shell {
  live everyone = await Server.people.list()
  live is_admin = await Server.account.is_admin()
  live rows = @everyone.map(row_for)
  live table = data_table.table(@rows, row => row.id, columns, default_sort: "name")

  <title>"People"</title>
  <header>
    <h1>"People"</h1>
    <InviteButton may_give_roles={@is_admin} class="primary"/>
  </header>
  <DataTable table={@table} label="People">
    view cell(row, field) {
      if field != "actions" {
        "{@table.cell_text(row, field)}"
      } else if @everyone.first_where(it => it.id == row.id) is some(person) and person.may_change {
        <Actions person={person} is_admin={@is_admin}/>
      }
    }
  </DataTable>
}

view Actions(person: Person, is_admin: Bool) {
  live verb = if person.is_disabled { "Enable" } else { "Disable" }

  <div class="row">
    for role in Role.all.filter(it => is_admin and it != person.role) key role {
      <button
        class="small"
        aria-label="Make {person.email} {role.name}"
        on.click={await Server.people.set_role(person.id, role)}
      >
        "Make {role.name}"
      </button>
    }
    <button
      class="small"
      aria-label="{@verb} {person.email}"
      on.click={await Server.people.set_disabled(person.id, not person.is_disabled)}
    >
      {@verb}
    </button>
    if person.is_invited {
      <button
        class="small"
        aria-label="Withdraw the invitation to {person.email}"
        on.click={await Server.people.withdraw(person.id)}
      >
        "Withdraw"
      </button>
    }
  </div>
}
