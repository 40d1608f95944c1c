// The staff's table of negotiations.
import fields
import extra/data_table { DataTable }
import widgets/relative_time { RelativeTime }
import ../../share/bargaining { Stage }
import ../../src/negotiations { Summary }
import ./status { explain_deadlock, status_of }

data Row {
  id: Text,
  title: Text,
  family: Text,
  nanny: Text,
  agent: Text,
  stage: Text,
  status: Text,
  deadlocks: Text,  // one on each line
  active_at: Moment,
}

Row is fields.Fields

const columns: List<data_table.Column> = [
  data_table.column("title", "Negotiation", cell_class: "wrap"),
  data_table.column("family", "Family"),
  data_table.column("nanny", "Nanny"),
  data_table.column("agent", "Agent"),
  data_table.column("stage", "Stage", filter: true, also_shows: ["status", "deadlocks"]),
  data_table.column("active_at", "Last activity"),
]

table stage_name(stage: Stage) -> Str {
  :scoring(_)              => "Giving points"
  :ready or :offered_to(_) => "Trading offers"
  :agreed                  => "Agreed"
  :ended                   => "Ended"
}

fn row_for(summary: Summary) -> Row {
  Summary { id, title, names, stage, active_at, .. } = summary
  Row {
    id,
    title,
    family: names.family,
    nanny: names.nanny,
    agent: names.agent,
    stage: stage_name(stage),
    status: if stage is :agreed | :ended { "" } else { status_of(summary).text },
    deadlocks: summary.deadlocks.map(name => explain_deadlock(name)).join("\n"),
    active_at,
  }
}

pub view SummaryTable(summaries: [Summary]) {
  live rows = summaries.map(row_for)
  live table = data_table.table(@rows, row => row.id, columns, default_sort: "-active_at")

  <DataTable table={@table} label="Negotiations">
    view cell(row, field) {
      match field {
        "title" => <a class="row-link" href="/negotiations/{row.id}">{row.title}</a>
        "stage" => <StageCell row={row}/>
        "active_at" => <RelativeTime at={row.active_at} is_past/>
        else => "{@table.cell_text(row, field)}"
      }
    }
  </DataTable>
}

view StageCell(row: Row) {
  if row.status.is_empty() {
    <span class="badge" class.success={row.stage == stage_name(:agreed)}>{row.stage}</span>
  } else {
    <span class="badge primary">{row.stage}</span>
    <small class="muted">" {row.status}"</small>
    if not row.deadlocks.is_empty() { <small class="warning deadlocks">{row.deadlocks}</small> }
  }
}
