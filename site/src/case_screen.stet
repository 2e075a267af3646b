// One case. What it shows depends on its stage and on who is looking, and follows both as they
// change.
import widgets/tabs
import ../../share/stage { Stage }
import ../../src/cases { ShownCase }
import ../../src/classes { Member }
import ../../src/debrief
import ../../src/notes { Note }
import ../../src/reports
import ./briefing_views { FoldedBriefing, StartPanel }
import ./case_menu { CaseMenu }
import ./class_picker { ClassButton, nobody_can_start }
import ./class_results { ClassResults }
import ./editor { Editor }
import ./layout { Shell }
import ./marked_report { MarkedFindings }
import ./next_steps { UnsavedSteps }
import ./notes_view { NotesView }
import ./progress { Progress }
import ./report_builder { ReportBuilder }
import ./stage_buttons { CloseButton, Deadline, OpenButton, StageBadge }

pub table Part | label: Str {
  marks        | "My marks"
  class        | "The whole class"
  progress     | "Progress"
  file         | "File and notes"
}

// The parts that there are to read. Someone who is writing, or is shut out, has none.
table parts_for(stage: Stage, is_mine: Bool, has_report: Bool) -> List<Part> {
  :open   | true | _    => [:progress, :file]
  :closed | true | _    => [:class, :file]
  :closed | _    | true => [:marks, :class, :file]
  _       | _    | _    => []
}

view CaseScreen(id: Text, edit part: Part? = none) at "/cases/{id}" in Shell {
  live case = await Server.cases.get(id)
  live notes = await Server.notes.list(id)
  live own = await Server.reports.mine(id)
  live roster = await Server.reports.roster(id)
  live marked = await Server.debrief.reports(id)
  live parts = parts_for(@case.stage, @case.is_mine, @own is not none)

  <title>{@case.briefing.factory}</title>
  <main class="flow case">
    <CaseHeader case={@case} notes={@notes} roster={@roster}/>
    if @case.is_mine and @case.stage is not :closed and not @case.may_change_class {
      <p class="alert">
        "You're no longer a lead auditor, so you can't open a case or change a class."
      </p>
    }
    if @case.is_mine and @case.stage is :open and @roster.is_empty() {
      <p class="alert warning">{nobody_can_start}</p>
    }
    if @case.stage is :closed { <UnsavedSteps/> }
    if not @parts.is_empty() {
      <Parts parts={@parts} chosen={edit @part}>
        view panel(shown) {
          match shown {
            :marks => if @marked.first_where(it => it.is_mine) is some(mine) {
              <MarkedFindings file={@case.file} notes={@notes} marks={mine.marks}/>
            }
            :class => <ClassResults
              case_id={id}
              file={@case.file}
              notes={@notes}
              reports={@marked}
            />
            :progress => <Progress roster={@roster}/>
            :file => {
              <FoldedBriefing case={@case}/>
              <NotesView file={@case.file} notes={@notes}/>
            }
          }
        }
      </Parts>
    } else if @case.stage is :draft {
      <FoldedBriefing case={@case}/>
      <Editor case_id={id} file={@case.file} notes={@notes}/>
    } else if @case.stage is :closed {
      <p class="empty">
        "This case has closed. Its marks and notes are only for those who took part."
      </p>
    } else if @own is some(own) {
      <FoldedBriefing case={@case}/>
      <ReportBuilder case={@case} own={own}/>
    } else {
      <StartPanel case={@case}/>
    }
  </main>
}

// The address may name a part that isn't on offer, as after closing, and then the first is shown.
view Parts(parts: [Part], edit chosen: Part?, panel: view(Part)) {
  live shown = parts.first_where(part => part == @chosen) else parts[0]

  <tabs.Tabs
    id="parts"
    aria-label="Parts of the case"
    items={parts}
    selected={@shown}
    on.select={@chosen = value}
  >
    view label(part) { {part.label} }
  </tabs.Tabs>
  <tabs.Panel id="parts" class="stack">panel(@shown)</tabs.Panel>
}

view CaseHeader(case: ShownCase, notes: List<Note>, roster: List<Member>) {
  <header>
    <hgroup>
      <h1>{case.briefing.factory}</h1>
      <p class="row">
        <StageBadge stage={case.stage}/><span>"Led by {case.lead}"</span>
        if case.stage is :open and case.deadline is some(at) { <Deadline at={at}/> }
      </p>
    </hgroup>
    if case.may_change_class { <ClassButton case_id={case.id} roster={roster}/> }
    if case.may_open {
      <OpenButton case={case} notes={notes} class_size={roster.size}/>
    }
    if case.may_close {
      <CloseButton case_id={case.id} roster={roster}/>
    }
    if case.may_copy or (case.is_mine and case.stage is not :closed) {
      <CaseMenu case={case} notes={notes} roster={roster}/>
    }
  </header>
}
