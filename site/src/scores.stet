// How points and scores are written, and the table that they come from.
import fields
import extra/data_table
import ../../share/report { points, Score, Verdict }

// With a real minus sign, as in "−1".
pub fn number(n: Int) -> Text {
  if n < 0 { "−{n.abs()}" } else { "{n}" }
}

pub fn signed(n: Int) -> Text {
  if n > 0 { "+{n}" } else { number(n) }
}

pub fn out_of_best(score: Score) -> Text { "{number(score.earned)} of {score.best}" }

// To one decimal place. One that rounds to nothing has no sign.
pub fn average(total: Int, count: Int) -> Text {
  digits = (F64(total.abs()) / F64(count)).to_fixed(1)
  if total < 0 and digits != "0.0" { "−{digits}" } else { digits }
}

expect [average(26, 3), average(-16, 4), average(-1, 30), average(0, 1)]
  == ["8.7", "−4.0", "0.0", "0.0"]

data PointsRow { label: Text, report: Text, follow_up: Text }

PointsRow is fields.Fields

pub view PointsTable() {
  live columns = [
    data_table.column("label", "Label", sortable: false),
    data_table.column("report", "Report", sortable: false, numeric: true),
    data_table.column("follow_up", "Follow up", sortable: false, numeric: true),
  ]
  live rows = Verdict.all.map(verdict => PointsRow {
    label: verdict.label,
    report: signed(points(verdict, :report)),
    follow_up: signed(points(verdict, :follow_up)),
  })

  live table = data_table.table(@rows, row => row.label, @columns)

  <div class="points-table">
    <data_table.Table table={@table} label="Points" cards={false}/>
    <small class="muted">
      "A finding that you leave out gets 0. Only one that's reported and corroborated earns a credit."
    </small>
  </div>
}
