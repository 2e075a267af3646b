// How the page changes a draft or a report. Stet sends mutations in the order that they're called,
// but a next step is sent some time after it's typed, and a mutation goes ahead though the one
// before it has failed. So each change waits for its turn, and opening or handing in waits to hear
// that all were saved. For a change that shows before it's saved, see optimistic.stet.
import calls { CallError }
import widgets/toasts
import ../../src/reports
import ../../src/stages
import ./next_steps
import ./turns { Turn }

// `doing` names the change if it's lost, as in "Dropping finding 2". The next change goes as soon
// as `send` waits, so that has to begin by calling its mutation.
pub fn save(case_id: Text, doing: Text, send: fn() fails CallError) {
  await turns.hold(case_id, turn => {
    await until turns.is_due(turn)
    _ = await next_steps.finish_saving(case_id)
    turns.pass(turn)
    await send() catch e {
      outcome: Str = if e.kind is :uncertain { "may not have been" } else { "wasn't" }
      turns.record_loss(turn, case_id, "{doing} {outcome} saved.")
      fail e
    }
  })
}

// ## Opening and handing in
// Each stops if a change that it waited for was lost. That change has then left the screen, so it
// holds up no later press.

// Returns false if it stopped.
pub fn open_case(case_id: Text, deadline: Moment?) -> Bool {
  tell.stop()
  await turns.hold(case_id, turn => {
    await until turns.is_first(turn)
    if tell_of_losses(turn, "The case wasn't opened.") { return false }
    turns.pass(turn)
    await Server.stages.open(case_id, deadline)
    true
  })
}

pub action hand_in(case_id: Text) {
  skip if running

  tell.stop()
  await turns.hold(case_id, turn => {
    await until turns.is_first(turn)
    are_steps_saved = await next_steps.finish_saving(case_id)
    has_losses = tell_of_losses(turn, "Your report wasn't handed in.")
    if not are_steps_saved {
      toasts.show("A next step hasn't been saved, so your report wasn't handed in.", kind: :error)
    }

    if has_losses or not are_steps_saved { return }
    turns.pass(turn)
    await Server.reports.set_handed_in(case_id, true)
  })
}

// Returns whether there were any.
fn tell_of_losses(turn: Turn, refusal: Str) -> Bool {
  losses = turns.losses_before(turn)
  if losses.is_empty() { return false }
  tell("{refusal} {losses.join(" ")}")
  true
}

// It stays while the changes are made again, and goes at the next try.
action tell(text: Text) {
  restart if running

  _ = await toasts.show_with_button(text, "OK", kind: :error, duration: 0s)
}
