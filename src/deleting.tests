// Nothing that's deleted can be brought back. So a delete is stopped, once, if it would take
// anything that was written on another screen, and otherwise goes ahead.
import calls { Edit }
import test_tabs { BrowserTab, wait }
import server/scenarios
import ../share/briefing { Briefing }
import ../share/case_file { CardDetails, SourceDetails }
import ./authoring { FindingDetails }
import ./cases
import ./file_edits
import ./heron { Heron }
import ./main { play }

with scenarios, test_tabs

// The card is March's payroll, and the finding is that an exit is locked.
type Target = draft | card | finding

type Writing =
  | briefing
  | class
  | new_source
  | card_text
  | finding_text
  | explanation
  | note_on_card
  | note_on_finding

table goes_with(writing: Writing, target: Target) -> Bool {
  _                           | :draft                         => true
  :card_text or :note_on_card | :card                          => true
  :finding_text or :explanation or :note_on_finding | :finding => true
  _                           | _                              => false
}

fn write(case: Heron, writing: Writing) {
  (lead, shown) = (case.lead, case.lead.send(Server.cases.get(case.id)))
  match writing {
    :briefing => {
      retold = Edit.of(shown.briefing, Briefing { ..shown.briefing, story: "Socks." })
      _ = lead.send(Server.authoring.edit_briefing(case.id, retold))
    }
    :class => case.add_to_class("admin")
    :new_source =>
      _ = lead.send(Server.authoring.add_source(case.id, SourceDetails { name: "Log" }))
    :card_text => {
      was = file_edits.card(shown.file, case.march).details
      rewritten = Edit.of(was, CardDetails { ..was, evidence: "Nobody was paid." })
      _ = lead.send(Server.authoring.edit_card(case.id, case.march, rewritten))
    }
    :finding_text => edit_exit(case, FindingDetails { ..exit, statement: "A door is chained" })
    :explanation => edit_exit(case, FindingDetails { ..exit, explanation: "We saw the chain." })
    :note_on_card => case.note(case.children, [case.march])
    :note_on_finding => case.note(case.exit, [case.first_aid])
  }
}

const exit = FindingDetails {
  topic: :safety,
  statement: "An exit is locked",
  explanation: "Lea's view on safety.",
}

fn edit_exit(case: Heron, details: FindingDetails) {
  _ = case.lead.send(Server.authoring.edit_finding(case.id, case.exit, Edit.of(exit, details)))
}

fn ask_to_delete(tab: BrowserTab, case: Heron, target: Target) {
  file = case.lead.send(Server.cases.get(case.id)).file
  tab.click(match target {
    :draft => "More for this case"
    :card => "Change March payroll"
    :finding => "Change {file_edits.finding(file, case.exit).statement}"
  })

  tab.click(if target is :draft { "Delete the draft" } else { "Delete" })
}

fn is_there(case: Heron, target: Target) -> Bool {
  file = case.lead.send(Server.cases.get(case.id)).file catch _ { return false }
  match target {
    :draft => true
    :card => file.card(case.march) is not none
    :finding => file.finding(case.exit) is not none
  }
}

test "a delete is stopped once just if it would take something that the lead hasn't seen" {
  set_time_limit(3m)
  (target, writing) = (each(Target.all), each(Writing.all))
  play(() => {
    case = heron.drafted()
    tab = case.lead.open_tab(case.address())
    ask_to_delete(tab, case, target)
    write(case, writing)
    wait(2s)
    tab.click("Delete it")
    expect is_there(case, target) == goes_with(writing, target)
    if not goes_with(writing, target) { return }

    wait(1s)
    ask_to_delete(tab, case, target)
    tab.click("Delete it")
    expect not is_there(case, target)
  })
}
