// Anyone's report on a closed case.
import icons { Icon }
import ../../src/cases
import ../../src/debrief
import ../../src/notes
import ./layout { Shell }
import ./marked_report { MarkedFindings }

view ReportScreen(id: Text, author_id: Text) at "/cases/{id}/reports/{author_id}" in Shell {
  live case = await Server.cases.get(id)
  live notes = await Server.notes.list(id)
  live marked = await Server.debrief.one_report(id, author_id)

  <title>"{@marked.author}'s report"</title>
  <main class="flow">
    <header>
      <hgroup><h1>"{@marked.author}'s report"</h1><p>{@case.briefing.factory}</p></hgroup>
      <a class="button" href="/cases/{id}?part=class">
        <Icon name={icons.arrow_left}/>"The whole class"
      </a>
    </header>
    <MarkedFindings file={@case.file} notes={@notes} marks={@marked.marks}/>
  </main>
}
