// A case doesn't open without a change to its draft that was still being saved, of any kind.
import test_server { every_time }
import test_tabs { BrowserTab, css, wait }
import server/scenarios
import ../share/case_file { SourceDetails }
import ./account { joined }
import ./authoring
import ./cases
import ./heron { Heron }
import ./main { play }
import ./screen { tick }

with scenarios, test_tabs

// What's pressed, with a field to type in before the last press, and what the lead is told is lost.
table Change     | presses: List<Text>                                     | field: Str?       | told: Str {
  tick           | ["C2: Supports", "3. An exit is locked"]                | none              | "Ticking finding 3 under C2"
  untick         | ["A1: Supports", "2. Wages are too low"]                | none              | "Unticking finding 2 under A1"
  new_source     | ["Add a source", "Save"]                                | "Name"            | "Adding the source “Egret”"
  edit_source    | ["Change Amina", "Edit", "Save"]                        | "Name"            | "Editing the source “Amina”"
  delete_source  | ["Change Gate log", "Delete", "Delete it"]              | none              | "Deleting “Gate log”"
  new_card       | ["Add a card to Amina", "Save"]                         | "Title"           | "Adding the card “Egret”"
  edit_card      | ["Change First aid", "Edit", "Save"]                    | "Title"           | "Editing the card “First aid”"
  delete_card    | ["Change First aid", "Delete", "Delete it"]             | none              | "Deleting “First aid”"
  new_finding    | ["Add a finding", "Save"]                               | "Finding"         | "Adding the finding “Egret”"
  edit_finding   | ["Change An exit is locked", "Edit", "Save"]            | "Finding"         | "Editing the finding “An exit is locked”"
  delete_finding | ["Change Wages are too low", "Delete", "Delete it"]     | none              | "Deleting “Wages are too low”"
  briefing       | ["More for this case", "Edit the briefing", "Save"]     | "Factory"         | "Editing the briefing"
  delete_draft   | ["More for this case", "Delete the draft", "Delete it"] | none              | "Deleting the draft"
  class          | ["Choose the class", "ann, ann@example.com"]            | none              | "Adding ann to the class"
  class_found    | ["Choose the class", "Add the 1 found"]                 | "Name or address" | "Adding 1 person to the class"
}

// The last press is the one that saves, and every call is lost from then on.
fn Change.make(self, tab: BrowserTab) {
  presses = @presses
  for button in presses[..presses.size - 1] { tab.click(button) }
  if self is :new_card { tab.type("What the auditor sees or hears", "Seventy hours.") }
  if @field is some(field) {
    tab.type(field, if self is :class_found { "ann" } else { "Egret" })
  }

  wait(1s)
  tab.set_network(:lost_request(every_time), only: "/_calls/")
  tab.click(presses[presses.size - 1])
}

// Puts away whatever it left open. A form that's being saved only allows that after 30 seconds.
fn Change.leave(self, tab: BrowserTab) {
  match self {
    :tick | :untick => tab.press("escape")
    :class | :class_found => tab.click("Done")
    else => if @field is not none { tab.click("Cancel") }
  }
}

fn is_open(case: Heron) -> Bool { case.lead.send(Server.cases.get(case.id)).stage is :open }

test "a change of any kind that fails holds up opening once, and the lead is told which" {
  set_time_limit(5m)
  change = each(Change.all)
  play(() => {
    case = heron.drafted()
    _ = joined("ann")
    _ = case.lead.send(Server.authoring.add_source(case.id, SourceDetails { name: "Gate log" }))
    (tab, before) = (case.lead.open_tab(case.address()), case.seen_draft().value)
    change.make(tab)
    wait(35s)
    change.leave(tab)
    tab.click("Open to trainees")
    tab.click("Open it")
    wait(5s)
    tab.set_network(:ok)
    wait(1m)
    expect case.seen_draft().value == before and not is_open(case)
    expect tab.has_text(css("body"), "The case wasn't opened. {change.told} wasn't saved.")

    tab.click("Open it")
    expect is_open(case)
  })
}

test "opening waits for a slow change, and goes ahead with it unless the lead cancels" {
  play(() => {
    (case, cancels) = (heron.drafted(), each(false, true))
    tab = case.lead.open_tab(case.address())
    tab.set_network(:offline)
    tick(tab, "C2: Supports", "3. An exit is locked")
    tab.click("Open to trainees")
    tab.type("Deadline (optional)", "2027-03-02T10:00")
    tab.click("Open it")
    wait(4s)
    if cancels {
      tab.press("escape")
      tab.click("Discard it")
    }

    tab.set_network(:ok)
    wait(20s)
    expect case.seen_draft().value.notes[2].cards.has(case.first_aid)
    expect is_open(case) == not cancels and tab.count(css("dialog")) == 0
    expect (case.lead.send(Server.cases.get(case.id)).deadline is none) == cancels
  })
}
