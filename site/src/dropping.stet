// Dropping a finding from a report, and Undo. The page has the only copy of what was dropped.
import calls { CallError }
import widgets/toasts
import ../../share/case_file { FindingId }
import ../../share/report { Dropped }
import ../../src/cases
import ../../src/reports
import ./changes
import ./next_steps

data Undo {
  key id: Int,
  case_id: Text,
  finding: FindingId,
  number: Int,  // the finding's, on the screen
  dropped: Dropped,
  unsaved: Text?,  // what its next step's field held, if the server had refused that
}

var last_id = 0

// Those that have failed, and are on offer again.
var failed: List<Undo> = []

// The findings that are being dropped or brought back. One is listed once for each press.
var busy: List<(Text, FindingId)> = []

pub fn is_busy(case_id: Text, finding: FindingId) -> Bool { @busy.has((case_id, finding)) }

fn save_while_busy(case_id: Text, finding: FindingId, doing: Text, send: fn() fails CallError) {
  @busy.push((case_id, finding))
  on_exit(() => {
    _ = @busy.remove(@busy.find((case_id, finding)) else panic("it was listed above"))
  })

  await changes.save(case_id, doing, send)
}

pub action drop_finding(case_id: Text, finding: FindingId, number: Int) {
  overlap if running

  var dropped = Dropped {}, unsaved: Text? = none
  await save_while_busy(case_id, finding, "Dropping finding {number}", () => {
    dropped = await Server.reports.set_chosen(case_id, finding, false)
    unsaved = next_steps.unsaved_text(case_id, finding, dropped.next_step)
    next_steps.discard_unsaved(case_id, finding)
  })

  if dropped == Dropped {} and unsaved is none { return }

  what: Str = if dropped.stance is :follow_up { "follow-up" } else { "finding" }
  with_cards: Str = if dropped.cards.is_empty() { "" } else { " and its citations" }
  if await toasts.show_with_button("Dropped the {what}{with_cards}", "Undo") {
    @last_id += 1
    bring_back(Undo { id: @last_id, case_id, finding, number, dropped, unsaved })
  }
}

fn restore(undo: Undo) {
  Undo { case_id, finding, dropped, unsaved, .. } = undo
  saved = await Server.reports.undo_drop(case_id, finding, dropped)

  // It replaces a newer next step, even one that isn't saved.
  if dropped.next_step != "" or unsaved is not none { next_steps.discard_unsaved(case_id, finding) }
  if unsaved is some(text) { next_steps.put_back(case_id, finding, saved, text) }
}

action bring_back(undo: Undo) {
  overlap if running

  doing = "Bringing back finding {undo.number}"
  await save_while_busy(undo.case_id, undo.finding, doing, () => await restore(undo)) catch e {
    @failed.push(undo)
    fail e
  }

  // So that the field says at once that it's still unsaved.
  _ = await next_steps.finish_saving(undo.case_id)
}

// Draw this around every screen, since an Undo can be pressed just after leaving its case.
pub view FailedUndos() {
  for undo in @failed { <FailedUndo undo={undo}/> }
}

view FailedUndo(undo: Undo) {
  live case = Server.cases.get(undo.case_id)

  task offer {
    run while @case?.stage != :closed

    text = "Finding {undo.number} wasn't brought back"
    is_pressed = await toasts.show_with_button(text, "Undo", kind: :warning, duration: 0s)
    @failed.retain(it => it.id != undo.id)
    if is_pressed { bring_back(undo) }
  }
}

pub fn end_failed_undos(case_id: Str) { @failed.retain(it => it.case_id != case_id) }
