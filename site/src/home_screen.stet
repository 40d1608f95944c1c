// The first screen lists the negotiations that someone has a seat in. Staff have many, and get a
// table. A family or a nanny has one or two, and gets a card for each.
import avatar { Avatar }
import fields
import icons { Icon }
import extra/data_table { DataTable }
import widgets/relative_time { RelativeTime }
import ../../src/account
import ../../src/negotiations { Summary }
import ./layout { Shell }

view Home() at "/" in Shell {
  live summaries = await Server.negotiations.list()
  live is_staff = await Server.account.is_staff()

  <header>
    <h1>"Negotiations"</h1>
    if @is_staff {
      <a class="button primary" href="/new"><Icon name={icons.plus}/>"New negotiation"</a>
    }
  </header>
  if @summaries.is_empty() {
    <div class="empty">
      <Icon name={icons.messages_square}/>
      <h2>"Nothing to negotiate yet"</h2>
      if @is_staff {
        <p>"Invite a family and a nanny from People, and then open a negotiation between them."</p>
      } else {
        <p>"When your agent opens a negotiation for you, it will show here."</p>
      }
    </div>
  } else if @is_staff {
    <SummaryTable summaries={@summaries}/>
  } else {
    <ul class="summaries">
      for summary in @summaries { <SummaryCard summary={summary}/> }
    </ul>
  }
}

view SummaryCard(summary: Summary) {
  live other = summary.names.of(summary.seat.on_side()?.other() else :family)

  <li>
    <a class="card" href="/negotiations/{summary.id}" aria-label={summary.title}>
      <Avatar name={@other}/>
      <div>
        <h2>{summary.title}</h2>
        <p class="muted">"With {@other} · " <RelativeTime at={summary.active_at} is_past/></p>
      </div>
    </a>
  </li>
}

data TableRow { id: Text, title: Text, family: Text, nanny: Text, agent: Text, active_at: Moment }

TableRow is fields.Fields

const columns: List<data_table.Column> = [
  data_table.column("title", "Negotiation", cell_class: "wrap"),
  data_table.column("family", "Family"),
  data_table.column("nanny", "Nanny"),
  data_table.column("agent", "Agent"),
  data_table.column("active_at", "Last activity"),
]

fn table_row(summary: Summary) -> TableRow {
  Summary { id, title, names, active_at, .. } = summary
  TableRow { id, title, family: names.family, nanny: names.nanny, agent: names.agent, active_at }
}

view SummaryTable(summaries: [Summary]) {
  live rows = summaries.map(table_row)
  live table = data_table.table(@rows, row => row.id, columns, default_sort: "-active_at")

  <DataTable table={@table} label="Negotiations">
    view cell(row, field) {
      match field {
        "title" => <a class="row-link" href="/negotiations/{row.id}">{row.title}</a>
        "active_at" => <RelativeTime at={row.active_at} is_past/>
        else => "{@table.cell_text(row, field)}"
      }
    }
  </DataTable>
}
