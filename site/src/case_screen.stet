// One case. What it shows depends on its stage and on who is looking, and follows both as they
// change.
import ../../src/cases { ShownCase }
import ../../src/notes { Note }
import ../../src/reports
import ./briefing_views { FoldedBriefing, StartPanel }
import ./case_menu { CaseMenu }
import ./editor { Editor }
import ./evidence { EvidenceBoard }
import ./layout { Shell }
import ./report_builder { ReportBuilder }
import ./stage_buttons { CloseButton, OpenButton, StageBadge }

view CaseScreen(id: Text) at "/cases/{id}" in Shell {
  live case = await Server.cases.get(id)
  live notes = await Server.notes.list(id)
  live own = await Server.reports.mine(id)

  <title>{@case.briefing.factory}</title>
  <main class="flow case">
    <CaseHeader case={@case} notes={@notes}/>
    if @case.stage is :draft {
      <FoldedBriefing case={@case}/>
      <Editor case_id={id} file={@case.file} notes={@notes}/>
    } else if @case.stage is :closed or @case.is_mine {
      <EvidenceBoard file={@case.file}/>
    } else if @own is some(own) {
      <FoldedBriefing case={@case}/>
      <ReportBuilder case={@case} own={own}/>
    } else {
      <StartPanel case={@case}/>
    }
  </main>
}

view CaseHeader(case: ShownCase, notes: List<Note>) {
  <header>
    <hgroup>
      <h1>{case.briefing.factory}</h1>
      <p class="row"><StageBadge stage={case.stage}/>"Led by {case.lead}"</p>
    </hgroup>
    if case.stage is :draft { <OpenButton case={case} notes={notes}/> }
    if case.may_close { <CloseButton case_id={case.id}/> }
    if case.is_mine { <CaseMenu case={case}/> }
  </header>
}
