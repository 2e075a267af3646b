// Who is taking part in an open case, so that its lead knows when to close it.
import avatar { Avatar }
import fields
import extra/data_table
import ../../src/reports { Participant }

data ProgressRow { id: Text, name: Text, status: Text }

ProgressRow is fields.Fields

pub fn still_working(roster: [Participant]) -> Int { roster.count(it => not it.is_handed_in) }

pub view Progress(roster: List<Participant>) {
  live rows = roster.map(it => ProgressRow {
    id: it.id,
    name: it.name,
    status: if it.is_handed_in { "Handed in" } else { "Still working" },
  })

  live columns = [data_table.column("name", "Trainee"), data_table.column("status", "Report")]
  live table = data_table.table(@rows, row => row.id, @columns, default_sort: "name")

  <div class="stack progress">
    <dl class="stats">
      <div><dt>"Started"</dt><dd>"{roster.size}"</dd></div>
      <div><dt>"Still working"</dt><dd>"{still_working(roster)}"</dd></div>
      <div><dt>"Handed in"</dt><dd>"{roster.size - still_working(roster)}"</dd></div>
    </dl>
    <data_table.Table
      table={@table}
      label="Progress"
      cards={false}
      empty="Nobody has started yet. Trainees will find this case on their first screen."
    >
      view cell(row, field) {
        if field == "name" {
          <span class="person"><Avatar name={row.name}/><span>{row.name}</span></span>
        } else {
          <span class="status" class.success={row.status == "Handed in"}>{row.status}</span>
        }
      }
    </data_table.Table>
    if @table.page_count > 1 { <data_table.Footer table={@table}/> }
    <p class="muted">
      "What they've written stays hidden, even from you, until you close the case."
    </p>
  </div>
}
