// How the whole class did on a closed case, for talking it through together.
import avatar { Avatar }
import fields
import extra/data_table
import ../../share/case_file { CaseFile, FindingId }
import ../../share/report { Marks, Stance, Verdict }
import ../../src/debrief { MarkedReport }
import ../../src/notes { Note }
import ./scores
import ./verdicts { VerdictBadge }
import ./workbench { FindingHeading }

pub view ClassResults(
  case_id: Text,
  file: CaseFile,
  notes: List<Note>,
  reports: List<MarkedReport>,
) {
  if reports.is_empty() {
    <p class="empty">"Nobody took part in this case."</p>
    return
  }

  possible = reports[0].marks.possible
  best = reports[0].marks.score?.best
  is_scored = best is not none
  average = F64(reports.sum(it => it.marks.credits())) / F64(reports.size)

  <dl class="stats">
    <div><dt>"Reports"</dt><dd>"{reports.size}"</dd></div>
    if best is some(most) {
      total = reports.filter_map(it => it.marks.score?.earned).sum()
      <div><dt>"Average score"</dt><dd>"{scores.average(total, reports.size)} of {most}"</dd></div>
    }
    <div><dt>"Average credits"</dt><dd>"{average.to_fixed(1)} of {possible}"</dd></div>
    <div>
      <dt>"Earned every credit"</dt><dd>"{reports.count(it => it.marks.credits() == possible)}"</dd>
    </div>
  </dl>

  <h2>"Finding by finding"</h2>
  <ul class="tallies">
    for note in notes {
      <Tally file={file} note={note} reports={reports} is_scored={is_scored}/>
    }
  </ul>

  <h2>"Report by report"</h2>
  <ReportTable case_id={case_id} reports={reports} is_scored={is_scored}/>
}

// What one report made of one finding.
table Outcome  | words: Str {
  corroborated | "corroborated"
  followed_up  | "followed it up"
  one_source   | "on one source"
  groundless   | "followed it up with no support"
  unsupported  | "unsupported"
  overlooked   | "overlooked it"
  missed       | "missed the follow-up"
  left_out     | "rightly left it out"
}

// Where a finding could have been followed up, the words say that it was reported.
table scored_words(outcome: Outcome) -> Str {
  :corroborated => "reported it, corroborated"
  :one_source   => "reported it on one source"
  :unsupported  => "reported it with no support"
  else          => outcome.words
}

table outcome_when_chosen(verdict: Verdict, stance: Stance) -> Outcome {
  :corroborated | :report    => :corroborated
  :one_source   | :report    => :one_source
  :unsupported  | :report    => :unsupported
  :unsupported  | :follow_up => :groundless
  _             | :follow_up => :followed_up
}

fn outcome_of(marks: Marks, finding: FindingId) -> Outcome {
  if marks.chosen.first_where(it => it.finding == finding) is some(mark) {
    return outcome_when_chosen(mark.verdict, mark.stance)
  }

  if marks.overlooked.has(finding) { return :overlooked }
  if marks.missed.has(finding) { :missed } else { :left_out }
}

view Tally(file: CaseFile, note: Note, reports: List<MarkedReport>, is_scored: Bool) {
  live outcomes = reports.map(report => outcome_of(report.marks, note.finding))
  live counts = Outcome.all
    .map(outcome => (outcome, @outcomes.count(it => it == outcome)))
    .filter(it => it.1 > 0)

  finding = file.finding(note.finding) else return

  <li>
    <FindingHeading file={file} finding={finding}/>
    <div><VerdictBadge verdict={note.verdict} label={verdicts.strength(note.verdict)}/></div>
    <div>
      <div class="bar" aria-hidden="true">
        for i, outcome in @outcomes.sorted_by(it => Int(it)) key i {
          <span class="outcome-{outcome.name}"></span>
        }
      </div>
      <p class="legend">
        for (outcome, count) in @counts key outcome {
          words = if is_scored { scored_words(outcome) } else { outcome.words }
          <span class="outcome-{outcome.name}">"{count} {words} "</span>
        }
      </p>
    </div>
  </li>
}

data ReportRow {
  id: Text,
  name: Text,
  score: Int?,
  credits: Int,
  one_source: Int,
  unsupported: Int,
  overlooked: Int,
  missed: Int,
  stray: Int,
}

ReportRow is fields.Fields

fn ReportRow.new(report: MarkedReport) -> ReportRow {
  marks = report.marks
  ReportRow {
    id: report.author_id,
    name: report.author,
    score: marks.score?.earned,
    credits: marks.credits(),
    one_source: marks.count(:one_source),
    unsupported: marks.count(:unsupported),
    overlooked: marks.overlooked.size,
    missed: marks.missed.size,
    stray: marks.chosen.sum(mark => mark.stray.size),
  }
}

view ReportTable(case_id: Text, reports: List<MarkedReport>, is_scored: Bool) {
  live columns = [
    data_table.column("name", "Trainee"),
    data_table.column("score", "Score", hidden: not is_scored),
    data_table.column("credits", "Credits"),
    data_table.column("one_source", "On one source"),
    data_table.column("unsupported", "Unsupported"),
    data_table.column("overlooked", "Overlooked"),
    data_table.column("missed", "Missed follow-ups", hidden: not is_scored),
    data_table.column("stray", "Stray citations"),
  ]
  live rows = reports.map(report => ReportRow(report)).sorted_by(row => Text(row.name))
  live ranking: Str = if is_scored { "-score,-credits,name" } else { "-credits" }
  live table = data_table.table(@rows, row => row.id, @columns, default_sort: @ranking)

  <data_table.Table table={@table} label="Reports">
    view cell(row, field) {
      if field == "name" {
        <span class="person">
          <Avatar name={row.name}/>
          <a class="row-link" href="/cases/{case_id}/reports/{row.id}">{row.name}</a>
        </span>
      } else if field == "score" and row.score is some(score) {
        {scores.number(score)}
      } else {
        {@table.cell_text(row, field)}
      }
    }
  </data_table.Table>
  if @table.page_count > 1 { <data_table.Footer table={@table}/> }
}
