// Dropping a finding from a report, and Undo. The page has the only copy of what was dropped.
import widgets/toasts
import ../../share/case_file { FindingId }
import ../../share/report { Dropped }
import ../../src/cases
import ../../src/reports
import ./changes
import ./next_steps

// `number` is the finding's on the screen.
data Undo { key id: Int, case_id: Text, finding: FindingId, number: Int, dropped: Dropped }

var last_id = 0

// Those that have failed, and are on offer again.
var failed: List<Undo> = []

pub action drop_finding(case_id: Text, finding: FindingId, number: Int) {
  overlap if running

  var dropped = Dropped {}
  await changes.save(case_id, "Dropping finding {number}", change: :drop_or_undo(finding), () => {
    dropped = await Server.reports.set_chosen(case_id, finding, false)
    next_steps.discard_unsaved(case_id, finding)
  })

  if dropped == Dropped {} { return }

  what: Str = if dropped.stance is :follow_up { "follow-up" } else { "finding" }
  with_cards: Str = if dropped.cards.is_empty() { "" } else { " and its citations" }
  if await toasts.show_with_button("Dropped the {what}{with_cards}", "Undo") {
    @last_id += 1
    bring_back(Undo { id: @last_id, case_id, finding, number, dropped })
  }
}

action bring_back(undo: Undo) {
  overlap if running

  Undo { case_id, finding, number, dropped, .. } = undo
  await changes.save(
    case_id,
    "Bringing back finding {number}",
    change: :drop_or_undo(finding),
    () => { await Server.reports.undo_drop(case_id, finding, dropped) },
  ) catch e {
    @failed.push(undo)
    fail e
  }
}

// Draw this around every screen, since an Undo can be pressed just after leaving its case.
pub view FailedUndos() {
  for undo in @failed { <FailedUndo undo={undo}/> }
}

view FailedUndo(undo: Undo) {
  live case = Server.cases.get(undo.case_id)

  task offer {
    run while @case?.stage != :closed

    text = "Finding {undo.number} wasn't brought back"
    is_pressed = await toasts.show_with_button(text, "Undo", kind: :warning, duration: 0s)
    @failed.retain(it => it.id != undo.id)
    if is_pressed { bring_back(undo) }
  }
}

pub fn end_failed_undos(case_id: Str) { @failed.retain(it => it.case_id != case_id) }
