// How far an open case's class has got, so that its lead knows when to close it.
import avatar { Avatar }
import fields
import extra/data_table
import ../../src/classes { Member, Status }

// The table shows `label`, and sorts by it.
data ProgressRow { id: Text, name: Text, status: Status, label: Text }

ProgressRow is fields.Fields

table status_label(status: Status) -> Str {
  :not_started => "Not started"
  :working     => "Still working"
  :handed_in   => "Handed in"
}

pub view Progress(roster: List<Member>) {
  live rows = roster.map(it => ProgressRow {
    id: it.id,
    name: it.name,
    status: it.status,
    label: status_label(it.status),
  })

  live columns = [data_table.column("name", "Trainee"), data_table.column("label", "Report")]
  live table = data_table.table(@rows, row => row.id, @columns, default_sort: "name")

  <div class="stack progress">
    <dl class="stats">
      for status in Status.all {
        <div>
          <dt>{status_label(status)}</dt><dd>"{roster.count(it => it.status == status)}"</dd>
        </div>
      }
    </dl>
    <data_table.Table
      table={@table}
      label="Progress"
      cards={false}
      empty="Nobody is in the class yet."
    >
      view cell(row, field) {
        if field == "name" {
          <span class="person"><Avatar name={row.name}/><span>{row.name}</span></span>
        } else {
          <span
            class="status"
            class.warning={row.status is :working}
            class.success={row.status is :handed_in}
          >
            {row.label}
          </span>
        }
      }
    </data_table.Table>
    if @table.page_count > 1 { <data_table.Footer table={@table}/> }
    <p class="muted">
      "What they've written stays hidden, even from you, until you close the case."
    </p>
  </div>
}
