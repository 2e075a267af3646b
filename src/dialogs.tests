// What's typed in a dialog isn't lost by accident.
import test_tabs { BrowserTab, css }
import server/scenarios
import ./heron
import ./main { play }

with scenarios, test_tabs

test "a finding that's being written is still there when a tablet is turned upright" {
  play(() => {
    case = heron.drafted()
    tab = case.lead.open_tab(case.address())
    tab.resize(1180, 820)
    tab.click("Add a finding")
    tab.type("Finding", "Wages are late")
    tab.resize(820, 1180)
    tab.click("Save")
    expect case.seen_draft().value.file.findings.size == 5
  })
}

test "Escape doesn't throw away a card that's being written" {
  play(() => {
    case = heron.drafted()
    tab = case.lead.open_tab(case.address())
    tab.click("Add a card to Amina")
    tab.type("What the auditor sees or hears", "Seventy hours, most weeks since August.")
    tab.press("escape")
    expect tab.is_visible("Discard what you've typed?")
    tab.click("Keep writing")
    expect tab.value("What the auditor sees or hears") == "Seventy hours, most weeks since August."
  })
}

// Each dialog that has a form: what's pressed to get to it, and a field with something to type.
table Dialog   | menu: Str?                 | opener: Str           | field: Str                       | typed: Str {
  new_source   | none                       | "Add a source"        | "Name"                           | "Gate log"
  edit_source  | "Change Amina"             | "Edit"                | "Name"                           | "Rina"
  new_card     | none                       | "Add a card to Amina" | "What the auditor sees or hears" | "Seventy hours."
  edit_card    | "Change First aid"         | "Edit"                | "Title"                          | "An empty box"
  new_finding  | none                       | "Add a finding"       | "Your explanation"               | "Add up the rows."
  edit_finding | "Change An exit is locked" | "Edit"                | "Finding"                        | "A door is chained"
  briefing     | "More for this case"       | "Edit the briefing"   | "Factory"                        | "Egret"
  opening      | none                       | "Open to trainees"    | "Deadline (optional)"            | "2027-03-02T10:00"
}

fn Dialog.open(self, tab: BrowserTab) {
  if @menu is some(menu) { tab.click(menu) }
  tab.click(@opener)
}

test "every dialog keeps what's typed, whichever side a narrow screen was showing" {
  set_time_limit(3m)
  (dialog, last_side) = (each(Dialog.all), each("Evidence", "Findings and notes"))
  play(() => {
    case = heron.drafted()
    tab = case.lead.open_tab(case.address())
    tab.resize(820, 1180)
    tab.click(css(".switcher button", text: last_side))
    tab.resize(1180, 820)
    dialog.open(tab)
    tab.type(dialog.field, dialog.typed)
    tab.resize(820, 1180)
    expect tab.is_visible("Cancel") and tab.value(dialog.field) == dialog.typed
  })
}

test "Escape closes any dialog at once, unless something has been typed, and then it asks" {
  set_time_limit(3m)
  dialog = each(Dialog.all)
  play(() => {
    case = heron.drafted()
    (tab, before) = (case.lead.open_tab(case.address()), case.seen_draft().value)
    dialog.open(tab)
    tab.press("escape")
    expect tab.count(css("dialog")) == 0

    dialog.open(tab)
    tab.type(dialog.field, dialog.typed)
    tab.press("escape")
    expect tab.is_visible("Discard what you've typed?")

    // Pressing it again only puts the question away.
    tab.press("escape")
    expect tab.value(dialog.field) == dialog.typed

    tab.press("escape")
    tab.click("Discard it")
    expect tab.count(css("dialog")) == 0 and case.seen_draft().value == before
  })
}
