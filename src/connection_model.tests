// Makes generated changes on one screen while its connection misbehaves, and compares what's saved
// with a plain model, which makes them one at a time.
import test_tabs { BrowserTab, css, role, wait }
import server/scenarios { TestClient }
import ../share/report { Stance }
import ./heron { Heron }
import ./main { play }
import ./reports
import ./screen { stances }

with scenarios, test_tabs

table Finding | number: Int | statement: Str {
  hours       | 1           | "Hours are too long"
  wages       | 2           | "Wages are too low"
  exit        | 3           | "An exit is locked"
}

table Card  | label: Str {
  march     | "A1"
  april     | "A2"
  long_days | "B1"
  back_door | "B2"
}

type Press =
  | drop(Finding)
  | tick(Card, Finding)
  | write(Finding)
  | take_off(Card, Finding)
  | switch(Finding, Stance)
  | add(Finding)

data Entry { cards: Set<Card> = Set(), stance: Stance = :report, next_step: Text = "" }

// Ann's report as it should be, and whether any of her changes should have been refused.
data Model { entries: Map<Finding, Entry>, has_refusal: Bool = false }

data Scene { case: Heron, ann: TestClient, tab: BrowserTab }

// Ann follows up the first two findings, with A1 and A2.
fn first_scene() -> (Scene, Model) {
  case = heron.opened()
  ann = case.joined_and_started("ann")
  for finding in [case.hours, case.wages] { case.follow_up(ann, finding, [case.march, case.april]) }

  entry = Entry { cards: Set.of([Card.march, Card.april]), stance: :follow_up }
  model = Model {
    entries: Map.of([Finding.hours, Finding.wages], finding => (finding, copy entry)),
  }

  (Scene { case, ann, tab: ann.open_tab(case.address()) }, model)
}

fn Scene.saved(self) -> Map<Finding, Entry> {
  report = @case.report_of(@ann)
  cards = [@case.march, @case.april, @case.long_days, @case.back_door]
  var entries = Map<Finding, Entry>()
  for index, id in [@case.hours, @case.wages, @case.exit] {
    if not report.findings.has(id) { continue }
    entries[Finding.all[index]] = Entry {
      cards: Set.of(Card.all.filter(card => report.cards_for(id).has(cards[Int(card)]))),
      stance: report.stance_on(id),
      next_step: report.next_step_for(id).text,
    }
  }

  entries
}

fn Scene.is_handed_in(self) -> Bool {
  @ann.send(Server.reports.mine(@case.id))?.is_handed_in == true
}

// Returns false if the screen doesn't offer that now. It's pressed by the keyboard, since the page
// drops a click on a button that has just moved.
fn Scene.press(self, label: Str) -> Bool {
  button = role(:button, label)
  if not @tab.is_visible(button) or @tab.attribute(button, "aria-busy") == "true" { return false }
  @tab.press_in(button, "enter")
  true
}

fn Model.set_cited(edit self, card: Card, finding: Finding, is_cited: Bool) {
  if not is_cited {
    if edit @entries.get(finding) is some(entry) { entry.cards.swap_remove(card) }
    return
  }

  edit entry = @entries.get_or_insert(finding, Entry {})
  if entry.cards.size == 3 and not entry.cards.has(card) {
    @has_refusal = true
  } else {
    entry.cards.add(card)
  }
}

// Makes the change on the screen, if it's on offer there, and in the model.
fn Model.make(edit self, scene: Scene, press: Press) {
  tab = scene.tab
  match press {
    :drop(finding) => if scene.press("Drop finding {finding.number}") {
      _ = @entries.swap_remove(finding)
    }
    :add(finding) => if scene.press("Add finding {finding.number}") {
      _ = @entries.get_or_insert(finding, Entry {})
    }
    :tick(card, finding) => if scene.press("{card.label}: Cite for") {
      item = role(:menuitemcheckbox, "{finding.number}. {finding.statement}")
      @set_cited(card, finding, not tab.is_checked(item))
      tab.press_in(item, "space")
      tab.press("escape")
    }
    :take_off(card, finding) => if scene.press("Take {card.label} off finding {finding.number}") {
      @set_cited(card, finding, false)
    }
    :switch(finding, stance) => if scene.press("{stance.label} finding {finding.number}") {
      if edit @entries.get(finding) is some(entry) {
        entry.stance = stance
      } else {
        @has_refusal = true
      }
    }
    :write(finding) => {
      field = "Next step for finding {finding.number}"
      if not tab.is_visible(role(:field, field)) or tab.attribute(field, "readonly") is not none {
        return
      }

      text = "{tab.value(field)}Ask."
      tab.type(field, text)
      expect tab.value(field) == text
      if edit @entries.get(finding) is some(entry) { entry.next_step = text }
    }
  }
}

// ## The order of changes

// None of these lasts long enough for a change to fail.
type Fault = none_new | offline | back_online | late_request | late_reply | lost_reply

fn Fault.begin(self, tab: BrowserTab) {
  match self {
    :none_new => {}
    :offline => tab.set_network(:offline)
    :back_online => tab.set_network(:ok)
    :late_request => tab.set_network(:late_request(6s), optional: true)
    :late_reply => tab.set_network(:late_reply(6s), optional: true)
    :lost_reply => tab.set_network(:lost_reply(1), optional: true)
  }
}

type Steps = List<(Press, Fault)> where it.size <= 8

// Next steps are what's saved last, so one is typed first.
fn expect_order_is_kept(first_fault: Fault, steps: [(Press, Fault)], hands_in_before: Int) {
  play(() => {
    (scene, first) = first_scene()
    var model = first, at_handing_in: Model? = none
    first_fault.begin(scene.tab)
    model.make(scene, :write(:wages))
    for index, (press, fault) in steps {
      if index == hands_in_before and scene.press("Hand it in") { at_handing_in = model }
      model.make(scene, press)
      fault.begin(scene.tab)
      wait(600ms)
    }

    scene.tab.set_network(:ok)
    wait(1m)
    if at_handing_in is some(handed_in) and (scene.is_handed_in() or not handed_in.has_refusal) {
      expect scene.is_handed_in() and scene.saved() == handed_in.entries
    } else {
      expect scene.saved() == model.entries
    }
  })
}

test "changes take effect in the order they were made, whatever the network does" (
  first_fault: Fault,
  steps: Steps,
  hands_in_before: u8,
) {
  set_time_limit(5m)
  expect_order_is_kept(first_fault, steps, Int(hands_in_before))
}

test "any two changes to a finding that are made in an outage keep their order" {
  set_time_limit(5m)
  presses: List<Press> = [
    :drop(:wages),
    :tick(:long_days, :wages),
    :write(:wages),
    :take_off(:march, :wages),
    :switch(:wages, :report),
  ]

  steps: List<(Press, Fault)> = [(each(presses), :none_new), (each(presses), :none_new)]
  expect_order_is_kept(:offline, steps, hands_in_before: each(1, 2))
}

// ## Handing in

// A change fails 30 seconds after it's made, so all are still being saved at the press.
fn expect_all_is_handed_in(presses: [Press], is_outage_long: Bool) {
  play(() => {
    (scene, first) = first_scene()
    tab = scene.tab
    var model = first
    tab.set_network(:offline)
    for press in presses {
      model.make(scene, press)
      wait(600ms)
    }

    wait(15s)
    tab.click("Hand it in")
    wait(if is_outage_long { 20s } else { 2s })
    tab.set_network(:ok)
    wait(1m)
    if scene.is_handed_in() {
      expect scene.saved() == model.entries and not model.has_refusal
      return
    }

    expect is_outage_long or model.has_refusal
    expect tab.has_text(css("body"), "Your report wasn't handed in.")
    shown = (tab.texts(css(".card-chip b")), stances(tab))
    tab.click("Hand it in")
    expect scene.is_handed_in()
    expect (tab.texts(css(".card-chip b")), tab.texts(css(".stance"))) == shown
  })
}

type Presses = List<Press> where it.size <= 8

test "a report is handed in with all that was being saved, or its author is told" (
  presses: Presses,
  is_outage_long: Bool,
) {
  set_time_limit(5m)
  expect_all_is_handed_in(presses, is_outage_long)
}
