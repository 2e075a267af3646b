// The changes that this tab has made to a case and hasn't yet saved. Stet sends mutations in the
// order that they're called, but a next step is sent some time after it's typed. So each change
// waits here for its turn, and for what was typed before it.
import calls { CallError }
import widgets/toasts
import ../../share/case_file { FindingId }
import ../../share/report { Link, Stance }
import ../../src/reports
import ./next_steps

// A change that shows before it's saved, and goes back by itself if it fails.
pub type Tick = cite(Link, Bool) | switch(FindingId, Stance)

// What a screen has to know of a change while it's being saved.
pub type Change = tick(Tick) | write(FindingId, Text) | drop_or_undo(FindingId) | other

data Unsaved { number: Int, case_id: Text, change: Change, is_sent: Bool = false }

var unsaved: List<Unsaved> = []
var last_number = 0

// ## Showing them
// A change stays unsaved until the screen's queries have it, or it has failed.

// Every card reads this, so it leaves out keystrokes.
live ticks = @unsaved.filter(it => it.change is :tick(_))

pub fn latest_link(case_id: Str, link: Link) -> Bool? {
  for it in reverse @ticks {
    if it.case_id == case_id and it.change is :tick(:cite(ticked, is_on)) and ticked == link {
      return is_on
    }
  }

  none
}

pub fn latest_stance(case_id: Str, finding: FindingId) -> Stance? {
  for it in reverse @ticks {
    if it.case_id == case_id and it.change is :tick(:switch(id, stance)) and id == finding {
      return stance
    }
  }

  none
}

pub fn latest_text(case_id: Str, finding: FindingId) -> Text? {
  for it in reverse @unsaved {
    if it.case_id == case_id and it.change is :write(id, text) and id == finding { return text }
  }

  none
}

pub fn has_unsaved(case_id: Str, change: Change) -> Bool {
  @unsaved.any(it => it.case_id == case_id and it.change == change)
}

// ## Saving them

fn join(case_id: Text, change: Change) -> Int {
  @last_number += 1
  @unsaved.push(Unsaved { number: @last_number, case_id, change })
  @last_number
}

fn leave(number: Int) { @unsaved.retain(it => it.number != number) }
fn has_turn(number: Int) -> Bool { @unsaved.all(it => it.number >= number or it.is_sent) }

fn pass_turn(number: Int) {
  for edit it in @unsaved {
    if it.number == number { it.is_sent = true }
  }
}

// The next change goes as soon as `send` waits, so it has to begin by calling its mutation.
pub fn save(case_id: Text, change: Change, send: fn() fails CallError) {
  number = join(case_id, change)
  on_exit(() => leave(number))
  await until has_turn(number)
  _ = await next_steps.finish_saving(case_id)
  pass_turn(number)
  await send()
}

pub fn tick(case_id: Text, made: Tick) { save_tick(@last_number, case_id, made) }

// The page only counts both halves of a double press if they go to an action that queues. No two
// have the same `id`, so none waits there.
action save_tick(id: Int, case_id: Text, made: Tick) {
  queue if running for id

  await save(case_id, :tick(made), () => match made {
    :cite(link, is_cited) => await Server.reports.set_cited(case_id, link, is_cited)
    :switch(finding, stance) => await Server.reports.set_stance(case_id, finding, stance)
  })
}

// Holds a keystroke until the changes before it have been sent. The caller then saves it at once.
pub fn wait_to_write(case_id: Text, finding: FindingId, text: Text) {
  number = join(case_id, :write(finding, text))
  on_exit(() => leave(number))
  await until has_turn(number)
}

// The same as `save`, for handing in, which is refused unless all that was typed has been saved.
pub fn save_last(case_id: Text, send: fn() fails CallError) {
  number = join(case_id, :other)
  on_exit(() => leave(number))
  await until has_turn(number)
  if not await next_steps.finish_saving(case_id) {
    toasts.show("A next step hasn't been saved, so your report wasn't handed in.", kind: :error)
    return
  }

  pass_turn(number)
  await send()
}
