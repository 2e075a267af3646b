// The changes that show before they're saved, and go back by themselves if they fail.
import ../../share/case_file { FindingId }
import ../../share/report { Link, Stance }
import ../../src/classes
import ../../src/notes
import ../../src/reports
import ./changes

pub type Update =
  | cite(Link, Bool)
  | support(Link, Bool)
  | switch(FindingId, Stance)
  | place(people: List<Text>, Bool)

data Unsaved { id: Int, case_id: Text, update: Update }

var unsaved: List<Unsaved> = []
var last_id = 0

// ## Showing them

// The answer of the case's latest unsaved update that has one. If none has, show what's saved.
pub fn latest<T: Owned>(case_id: Str, ask: fn(Update) -> T?) -> T? {
  for it in reverse @unsaved {
    if it.case_id == case_id and ask(it.update) is some(answer) { return answer }
  }

  none
}

// Each of these is none if the update is about something else.

pub fn Update.is_linked(self, link: Link) -> Bool? {
  match self {
    :cite(changed, is_on) | :support(changed, is_on) if changed == link => is_on
    else => none
  }
}

pub fn Update.stance_on(self, finding: FindingId) -> Stance? {
  if self is :switch(changed, stance) and changed == finding { stance } else { none }
}

pub fn Update.is_in_class(self, person_id: Text) -> Bool? {
  if self is :place(people, are_in) and people.has(person_id) { are_in } else { none }
}

// ## Saving them

// For a button that's busy until it's saved. `doing` is as in `changes.save`.
pub fn save(case_id: Text, doing: Text, update: Update) {
  @last_id += 1
  id = @last_id
  @unsaved.push(Unsaved { id, case_id, update })
  on_exit(() => @unsaved.retain(it => it.id != id))
  await changes.save(case_id, doing, () => match update {
    :cite(link, is_on) => await Server.reports.set_cited(case_id, link, is_on)
    :support(link, is_on) => await Server.notes.set_support(case_id, link, is_on)
    :switch(finding, stance) => await Server.reports.set_stance(case_id, finding, stance)
    :place(people, are_in) => await Server.classes.set_members(case_id, people, are_in)
  })
}

// For a checkbox or a switch, which can be pressed again at once.
pub fn save_in_background(case_id: Text, doing: Text, update: Update) {
  count_press(@last_id, case_id, doing, update)
}

// The page only counts both halves of a double press if they go to an action that queues. No two
// have the same `id`, so none waits here.
action count_press(id: Int, case_id: Text, doing: Text, update: Update) {
  queue if running for id

  await save(case_id, doing, update)
}
