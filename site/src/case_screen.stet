// One case.
import ../../src/cases
import ./evidence { EvidenceBoard }
import ./layout { Shell }

view CaseScreen(id: Text) at "/cases/{id}" in Shell {
  live case = await Server.cases.get(id)

  <title>{@case.briefing.factory}</title>
  <main class="flow case">
    <header>
      <hgroup><h1>{@case.briefing.factory}</h1><p>"Led by {@case.lead}"</p></hgroup>
    </header>
    <EvidenceBoard file={@case.file}/>
  </main>
}
