// One case.
import ../../src/cases
import ../../src/notes
import ./case_menu { CaseMenu }
import ./editor { Editor }
import ./layout { Shell }

view CaseScreen(id: Text) at "/cases/{id}" in Shell {
  live case = await Server.cases.get(id)
  live notes = await Server.notes.list(id)

  <title>{@case.briefing.factory}</title>
  <main class="flow case">
    <header>
      <hgroup><h1>{@case.briefing.factory}</h1><p>"Led by {@case.lead}"</p></hgroup>
      <CaseMenu case={@case}/>
    </header>
    <Editor case_id={id} file={@case.file} notes={@notes}/>
  </main>
}
