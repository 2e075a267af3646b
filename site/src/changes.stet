// The changes that this tab has made to a draft or a report, and hasn't yet saved. Stet sends
// mutations in the order that they're called, but a next step is sent some time after it's typed,
// and a mutation goes ahead though the one before it has failed. So each change waits here for its
// turn, and opening or handing in waits to hear that all were saved.
import calls { CallError }
import widgets/toasts
import ../../share/case_file { FindingId }
import ../../share/report { Link, Stance }
import ../../src/classes
import ../../src/notes
import ../../src/reports
import ./next_steps

// A change that shows before it's saved, and goes back by itself if it fails.
pub type Tick =
  | cite(Link, Bool)
  | support(Link, Bool)
  | switch(FindingId, Stance)
  | place(people: List<Text>, Bool)

// What a screen has to know of a change while it's being saved.
pub type Change = tick(Tick) | write(FindingId, Text) | drop_or_undo(FindingId) | other

data Unsaved {
  number: Int,
  case_id: Text,
  change: Change,
  is_sent: Bool = false,

  // A sentence for each earlier change to the case that has failed since this one was made.
  losses: List<Text> = [],
}

var unsaved: List<Unsaved> = []
var last_number = 0

// ## Showing them
// A change stays unsaved until the screen's queries have it, or it has failed.

// Every card reads this, so it leaves out keystrokes.
live ticks = @unsaved.filter(it => it.change is :tick(_))

pub fn latest_link(case_id: Str, link: Link) -> Bool? {
  for it in reverse @ticks {
    if it.case_id == case_id
        and it.change is :tick(:cite(ticked, is_on) | :support(ticked, is_on))
        and ticked == link {
      return is_on
    }
  }

  none
}

pub fn latest_stance(case_id: Str, finding: FindingId) -> Stance? {
  for it in reverse @ticks {
    if it.case_id == case_id and it.change is :tick(:switch(id, stance)) and id == finding {
      return stance
    }
  }

  none
}

pub fn latest_place(case_id: Str, person_id: Text) -> Bool? {
  for it in reverse @ticks {
    if it.case_id == case_id
        and it.change is :tick(:place(people, are_in))
        and people.has(person_id) {
      return are_in
    }
  }

  none
}

pub fn latest_text(case_id: Str, finding: FindingId) -> Text? {
  for it in reverse @unsaved {
    if it.case_id == case_id and it.change is :write(id, text) and id == finding { return text }
  }

  none
}

pub fn has_unsaved(case_id: Str, change: Change) -> Bool {
  @unsaved.any(it => it.case_id == case_id and it.change == change)
}

// ## Saving them

fn join(case_id: Text, change: Change) -> Int {
  @last_number += 1
  @unsaved.push(Unsaved { number: @last_number, case_id, change })
  @last_number
}

fn leave(number: Int) { @unsaved.retain(it => it.number != number) }
fn has_turn(number: Int) -> Bool { @unsaved.all(it => it.number >= number or it.is_sent) }

fn pass_turn(number: Int) {
  for edit it in @unsaved {
    if it.number == number { it.is_sent = true }
  }
}

// `doing` names the change if it's lost, as in "Dropping finding 2". The next change goes as soon
// as `send` waits, so that has to begin by calling its mutation.
pub fn save(case_id: Text, doing: Text, change: Change = :other, send: fn() fails CallError) {
  number = join(case_id, change)
  on_exit(() => leave(number))
  await until has_turn(number)
  _ = await next_steps.finish_saving(case_id)
  pass_turn(number)
  await send() catch e {
    outcome: Str = if e.kind is :uncertain { "may not have been" } else { "wasn't" }
    for edit later in @unsaved {
      if later.number > number and later.case_id == case_id {
        later.losses.push("{doing} {outcome} saved.")
      }
    }

    fail e
  }
}

pub fn save_tick(case_id: Text, doing: Text, made: Tick) {
  await save(case_id, doing, change: :tick(made), () => await send_tick(case_id, made))
}

// The same, without waiting.
pub fn tick(case_id: Text, doing: Text, made: Tick) {
  start_tick(@last_number, case_id, doing, made)
}

// The page only counts both halves of a double press if they go to an action that queues. No two
// have the same `id`, so none waits there.
action start_tick(id: Int, case_id: Text, doing: Text, made: Tick) {
  queue if running for id

  await save_tick(case_id, doing, made)
}

fn send_tick(case_id: Text, made: Tick) {
  match made {
    :cite(link, is_on) => await Server.reports.set_cited(case_id, link, is_on)
    :support(link, is_on) => await Server.notes.set_support(case_id, link, is_on)
    :switch(finding, stance) => await Server.reports.set_stance(case_id, finding, stance)
    :place(people, are_in) => await Server.classes.set_members(case_id, people, are_in)
  }
}

// Holds a keystroke until the changes before it have been sent. The caller then saves it at once.
pub fn wait_to_write(case_id: Text, finding: FindingId, text: Text) {
  number = join(case_id, :write(finding, text))
  on_exit(() => leave(number))
  await until has_turn(number)
}

// ## Opening and handing in

// Only calls `send` once every change that's being saved now has been. If one fails, it says
// `refusal` and what was lost. That change has then left the screen, so it holds up no later press.
pub fn save_last(case_id: Text, refusal: Text, send: fn() fails CallError) {
  tell.stop()
  number = join(case_id, :other)
  on_exit(() => leave(number))
  await until @unsaved[0].number == number
  is_typing_saved = await next_steps.finish_saving(case_id)
  losses = @unsaved[0].losses
  if not losses.is_empty() { tell("{refusal} {losses.join(" ")}") }
  if not is_typing_saved {
    toasts.show("A next step hasn't been saved, so your report wasn't handed in.", kind: :error)
  }

  if losses.is_empty() and is_typing_saved {
    pass_turn(number)
    await send()
  }
}

// It stays while the changes are made again, and goes at the next try.
action tell(text: Text) {
  restart if running

  _ = await toasts.show_with_button(text, "OK", kind: :error, duration: 0s)
}
