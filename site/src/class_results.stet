// How the whole class did on a closed case, for talking it through together.
import avatar { Avatar }
import fields
import extra/data_table
import ../../share/case_file { CaseFile }
import ../../src/debrief { MarkedReport }
import ../../src/notes { Note }
import ./outcomes { Outcome }
import ./scores
import ./verdicts { VerdictBadge }
import ./workbench { FindingHeading }

pub view ClassResults(
  case_id: Text,
  file: CaseFile,
  notes: List<Note>,
  reports: List<MarkedReport>,
) {
  if reports.is_empty() {
    <p class="empty">"Nobody took part in this case."</p>
    return
  }

  possible = reports[0].marks.possible
  best = reports[0].marks.score?.best
  scores_judgment = best is not none

  <dl class="stats">
    <div><dt>"Reports"</dt><dd>"{reports.size}"</dd></div>
    if best is some(most) {
      <Average
        label="Average score"
        values={reports.filter_map(it => it.marks.score?.earned)}
        most={most}
      />
    }
    <Average
      label="Average credits"
      values={reports.map(it => it.marks.credits())}
      most={possible}
    />
    <div>
      <dt>"Earned every credit"</dt><dd>"{reports.count(it => it.marks.credits() == possible)}"</dd>
    </div>
  </dl>

  <h2>"Finding by finding"</h2>
  <ul class="tallies">
    for note in notes {
      <Tally file={file} note={note} reports={reports} scores_judgment={scores_judgment}/>
    }
  </ul>

  <h2>"Report by report"</h2>
  <ReportTable case_id={case_id} reports={reports} scores_judgment={scores_judgment}/>
}

view Average(label: Str, values: List<Int>, most: Int) {
  <div><dt>{label}</dt><dd>"{scores.average(values.sum(), values.size)} of {most}"</dd></div>
}

view Tally(file: CaseFile, note: Note, reports: List<MarkedReport>, scores_judgment: Bool) {
  live made = reports.map(report => outcomes.of_finding(report.marks, note.finding))
  live counts =
    Outcome.all.map(outcome => (outcome, @made.count(it => it == outcome))).filter(it => it.1 > 0)

  finding = file.finding(note.finding) else return

  <li>
    <FindingHeading file={file} finding={finding}/>
    <div><VerdictBadge verdict={note.verdict} label={verdicts.strength(note.verdict)}/></div>
    <div>
      <div class="bar" aria-hidden="true">
        for i, outcome in @made.sorted_by(it => Int(it)) key i {
          <span class="outcome-{outcome.name}"></span>
        }
      </div>
      <p class="legend">
        for (outcome, count) in @counts key outcome {
          words = outcomes.tally_words(outcome, scores_judgment)
          <span class="outcome-{outcome.name}">"{count} {words} "</span>
        }
      </p>
    </div>
  </li>
}

data ReportRow {
  id: Text,
  name: Text,
  score: Int?,
  credits: Int,
  one_source: Int,
  unsupported: Int,
  overlooked: Int,
  missed: Int,
  stray: Int,
}

ReportRow is fields.Fields

fn ReportRow.new(report: MarkedReport) -> ReportRow {
  marks = report.marks
  ReportRow {
    id: report.author_id,
    name: report.author,
    score: marks.score?.earned,
    credits: marks.credits(),
    one_source: marks.count(:one_source),
    unsupported: marks.count(:unsupported),
    overlooked: marks.overlooked.size,
    missed: marks.missed.size,
    stray: marks.chosen.sum(mark => mark.stray.size),
  }
}

// The table's order until a header is pressed. Rows that tie in any order stay as the table is
// given them, which is by name with capitals first. Adding `name` here is not the same: it's
// alphabetical, and puts an arrow on that header. NOTES.md asks which is wanted.
table ranking(scores_judgment: Bool) -> Str {
  true  => "-score,-credits,name"
  false => "-credits"
}

view ReportTable(case_id: Text, reports: List<MarkedReport>, scores_judgment: Bool) {
  live columns = [
    data_table.column("name", "Trainee"),
    data_table.column("score", "Score", hidden: not scores_judgment),
    data_table.column("credits", "Credits"),
    data_table.column("one_source", "On one source"),
    data_table.column("unsupported", "Unsupported"),
    data_table.column("overlooked", "Overlooked"),
    data_table.column("missed", "Missed follow-ups", hidden: not scores_judgment),
    data_table.column("stray", "Stray citations"),
  ]
  live rows = reports.map(report => ReportRow(report)).sorted_by(row => Text(row.name))
  live table =
    data_table.table(@rows, row => row.id, @columns, default_sort: ranking(scores_judgment))

  <data_table.Table table={@table} label="Reports">
    view cell(row, field) {
      if field == "name" {
        <span class="person">
          <Avatar name={row.name}/>
          <a class="row-link" href="/cases/{case_id}/reports/{row.id}">{row.name}</a>
        </span>
      } else if field == "score" and row.score is some(score) {
        {scores.number(score)}
      } else {
        {@table.cell_text(row, field)}
      }
    }
  </data_table.Table>
  if @table.page_count > 1 { <data_table.Footer table={@table}/> }
}
