// Dropping a finding, and Undo. Pressing it never loses what was dropped, whatever is in its way.
import test_server { every_time }
import test_tabs { BrowserTab, css, role, wait }
import server/scenarios { TestClient, becomes_true, kill, start }
import ../share/report { Dropped, Link, Report }
import ./heron { Heron }
import ./main { play }
import ./reports
import ./requests
import ./screen { has_stored, offers_undo, stances, step_for_2, step_for_4, tick }
import ./silver_heron { Sample }

with scenarios, test_tabs

// Ann follows up finding 2 with as many cards as she may, and its next step is saved.
fn with_a_full_follow_up() -> (Heron, TestClient, BrowserTab) {
  (case, ann) = heron.following_up()
  case.cite(ann, case.wages, [case.april, case.long_days])
  case.write(ann, case.wages, "Ask Amina.")
  (case, ann, ann.open_tab(case.address()))
}

// Ann follows up the sample's finding 4, with these cards and this saved next step.
fn on_the_sample(cards: [Str], next_step: Str) -> (Sample, TestClient, BrowserTab) {
  case = silver_heron.opened()
  ann = case.started_by("ann")
  case.follow_up(ann, 4, cards)
  case.write(ann, 4, next_step)
  (case, ann, case.tab_for(ann))
}

// Her report, as the screen shows it.
fn shown(tab: BrowserTab) -> (List<Text>, List<Text>, Text) {
  has_field = tab.is_visible(role(:field, step_for_2))
  next_step: Text = if has_field { tab.value(step_for_2) } else { "" }
  (stances(tab), tab.texts(css(".card-chip b")), next_step)
}

// ## What comes back

test "a dropped finding can be brought back with its citations" {
  play(() => {
    (case, ann) = heron.reported_on()
    (tab, earlier) = (ann.open_tab(case.address()), case.report_of(ann))
    tab.click("Drop finding 2")
    expect case.report_of(ann).citations.size == 4
    tab.click("Undo")
    expect becomes_true(5s, () => case.report_of(ann) == earlier)
  })
}

test "Undo brings back a citation that was still being saved when its finding was dropped" {
  play(() => {
    case = heron.opened()
    ann = case.joined_and_started("ann")
    case.cite(ann, case.hours, [case.march])
    tab = ann.open_tab(case.address())
    tab.set_network(:late_reply(1s))
    tick(tab, "B1: Cite for", "1. Hours are too long")
    tab.click("Drop finding 1")
    wait(3s)
    tab.click("Undo")
    wait(3s)
    expect case.report_of(ann).cards_for(case.hours) == [case.march, case.long_days]
  })
}

// Why a screen may not show its report as it's saved.
type Lag = none_at_all | slow_request | slow_reply | other_device

test "Drop and then Undo leaves a report as it was, however far behind the screen is" {
  set_time_limit(2m)
  play(() => {
    (case, has_march, toggles_march) = (heron.opened(), each(false, true), each(false, true))
    ann = case.joined_and_started("ann")
    _ = ann.send(Server.reports.set_chosen(case.id, case.hours, true))
    case.cite(ann, case.exit, [case.march])
    if has_march { case.cite(ann, case.hours, [case.march]) }

    // The last change before the drop adds a card, or takes one off.
    (label, card) = if toggles_march { ("A1", case.march) } else { ("B1", case.long_days) }
    (link, is_cited) = (Link { card, finding: case.hours }, not (has_march and toggles_march))
    var expected = case.report_of(ann)
    if is_cited { expected.citations.add(link) } else { expected.citations.swap_remove(link) }

    (tab, lag) = (ann.open_tab(case.address()), each(Lag.all))
    match lag {
      :none_at_all => {}
      :slow_request => tab.set_network(:late_request(1s))
      :slow_reply => tab.set_network(:late_reply(1s))
      :other_device => tab.set_network(:offline)
    }

    if lag is :other_device {
      wait(1s)
      ann.send(Server.reports.set_cited(case.id, link, is_cited))
    } else {
      tick(tab, "{label}: Cite for", "1. Hours are too long")
    }

    tab.click("Drop finding 1")
    if lag is :other_device { tab.set_network(:ok) }
    expect becomes_true(10s, () => not tab.is_visible("Drop finding 1"))
    wait(1s)

    // There's only an Undo if citations were dropped.
    if expected.cards_for(case.hours).is_empty() {
      expect not tab.is_visible("Undo")
    } else {
      tab.click("Undo")
      wait(3s)
      expect case.report_of(ann) == expected
    }
  })
}

test "Undo restores a follow-up, with or without cards, and a next step that was typed just before" {
  play(() => {
    (case, ann) = heron.following_up()
    (has_card, text, is_hidden) = (each(true, false), each("Ask Amina.", ""), each(false, true))
    tab = ann.open_tab(case.address())
    if not has_card { tab.click("Take A1 off finding 2") }
    tab.type(step_for_2, text)
    if is_hidden { tab.click("Report finding 2") }
    tab.click("Drop finding 2")
    expect case.report_of(ann) == Report {}

    // Adding it again would restore all of a bare finding.
    if is_hidden and not has_card and text == "" {
      expect not tab.is_visible("Undo")
      return
    }

    tab.click("Undo")
    wait(3s)
    expect stances(tab) == [if is_hidden { "Report" } else { "Follow up" }]
    expect tab.count(css(".card-chip")) == Int(has_card)
      and case.next_step_of(ann, case.wages) == text

    tab.click("Follow up finding 2")
    expect tab.value(step_for_2) == text
    tab.type(step_for_2, "Ask the clerk.")
    wait(3s)
    expect case.next_step_of(ann, case.wages) == "Ask the clerk."
  })
}

// What the one finding in a report that's being written is: its stance, its cards and its next
// step.
fn written(tab: BrowserTab) -> Text {
  next_step: Text = if tab.is_visible(step_for_4) { tab.value(step_for_4) } else { "no field" }
  "{stances(tab).join(" ")}, {tab.texts(css(".card-chip b")).join(" ")}, {next_step}"
}

test "a follow-up keeps its cards and words through a switch and an Undo, but not once it's dropped" {
  set_time_limit(3m)
  play(() => {
    case = silver_heron.opened()
    ann = case.started_by("ann")
    tab = case.tab_for(ann)
    tick(tab, "A1: Cite for", "4. Workers are fined for mistakes")
    expect written(tab) == "Report, A1, no field"

    tab.click("Follow up finding 4")
    tab.type(step_for_4, "Ask line 4 about fines.")
    tick(tab, "A2: Cite for", "4. Workers are fined for mistakes")
    expect written(tab) == "Follow up, A1 A2, Ask line 4 about fines."
    for buttons in [["Report finding 4", "Follow up finding 4"], ["Drop finding 4", "Undo"]] {
      for button in buttons { tab.click(button) }
      wait(2s)
      expect written(tab) == "Follow up, A1 A2, Ask line 4 about fines."
    }

    for length in [300, 301] {
      tab.type(step_for_4, "?".repeat(length))
      wait(2s)
      expect tab.has_text(css("body"), "Keep a next step to 300 characters.") == (length == 301)
      expect ann.send(Server.reports.mine(case.id))?.report.next_step_for(case.finding(4)).text
        == "?".repeat(300)
    }

    other = ann.open_tab(case.address(), browser: "phone")
    other.set_network(:offline)
    tab.click("Drop finding 4")
    other.click("Report finding 4")
    other.set_network(:ok)
    wait(5s)
    expect other.has_text(css("body"), "That finding isn't in your report.")

    tab.click("Add finding 4")
    expect written(tab) == "Report, , no field"
    tab.click("Follow up finding 4")
    expect written(tab) == "Follow up, , " and not tab.has_text(css("body"), "Keep a next step")
  })
}

test "Undo is offered for 10 seconds, and then what was dropped stays so" {
  play(() => {
    case = silver_heron.opened(class: ["ann", "bo"])
    ann = case.started_by("ann")
    case.follow_up(ann, 4, ["A1"])
    tab = case.tab_for(ann)
    tab.click("Drop finding 4")
    expect tab.is_visible("Dropped the follow-up and its citations")
    wait(8s)
    expect offers_undo(tab)
    wait(4s)
    expect not offers_undo(tab)
    expect case.marks_at_closing(ann) == "0 of 5, 0 of 13"
  })
}

// ## When it fails

test "an Undo that breaks a rule restores nothing" {
  play(() => {
    (case, scores_judgment) = (heron.drafted(), each(true, false))
    requests.set_scoring(case.lead, case.id, scores_judgment)
    case.open()
    ann = case.joined_and_started("ann")
    too_many = Dropped { cards: [case.march, case.april, case.long_days, case.first_aid] }
    refused: List<Dropped> = if scores_judgment {
      [too_many, Dropped { next_step: "?".repeat(301) }]
    } else {
      [too_many, Dropped { stance: :follow_up }, Dropped { next_step: "Ask." }]
    }

    for dropped in refused {
      expect ann.send(Server.reports.undo_drop(case.id, case.wages, dropped)) fails e
        and e.kind is :invalid
    }

    expect case.report_of(ann) == Report {}
  })
}

test "an Undo that's refused can be pressed again, once there's room for its cards" {
  play(() => {
    (case, ann, tab) = on_the_sample(["A1", "A2", "B1", "C1"], "Ask Rina.")
    tab.click("Drop finding 4")
    case.tick(tab, "D1: Cite for", 4)
    tab.click("Undo")
    expect tab.has_text(css("body"), "Take one off first.")
    expect case.saved_by(ann) == ["4 Report: D1"]

    wait(1m)
    tab.click("Take D1 off finding 4")
    tab.click("Undo")
    expect case.saved_by(ann) == ["4 Follow up: A1 A2 B1 C1 “Ask Rina.”"]
    expect tab.value(step_for_4) == "Ask Rina." and not offers_undo(tab)
    expect case.marks_at_closing(ann) == "0 of 5, 1 of 13"
  })
}

test "an Undo that's lost in an outage can be pressed again" {
  play(() => {
    (case, ann, tab) = on_the_sample(["A1"], "Ask Rina.")
    tab.click("Drop finding 4")
    tab.set_network(:offline)
    tab.click("Undo")
    wait(2m)
    tab.set_network(:ok)
    wait(10s)
    tab.click("Undo")
    expect case.saved_by(ann) == ["4 Follow up: A1 “Ask Rina.”"] and not offers_undo(tab)
  })
}

type Obstacle = no_room | handed_in | offline | lost_requests | lost_replies | server_down

fn set_obstacle(tab: BrowserTab, obstacle: Obstacle, is_on: Bool) {
  match obstacle {
    :no_room => tick(tab, "C1: Cite for", "2. Wages are too low")
    :handed_in => tab.click(if is_on { "Hand it in" } else { "Take it back" })
    :server_down => if is_on { kill() } else { start([]) }
    _ if not is_on => tab.set_network(:ok)
    :offline => tab.set_network(:offline)
    :lost_requests => tab.set_network(:lost_request(every_time))
    :lost_replies => tab.set_network(:lost_reply(every_time))
  }
}

test "after each press of Undo, all that was dropped is back or Undo is still on offer" {
  set_time_limit(3m)
  play(() => {
    (_, _, tab) = with_a_full_follow_up()
    (before, obstacle) = (shown(tab), each(Obstacle.all))
    tab.click("Drop finding 2")
    set_obstacle(tab, obstacle, true)
    for _ in 0..2 {
      if offers_undo(tab) { tab.click("Undo") }
      wait(90s)

      // It may have reached a server that has gone down, so the page waits to hear.
      is_waiting = obstacle is :server_down and tab.has_text(css("body"), "Waiting for the server.")
      expect shown(tab) == before or offers_undo(tab) or is_waiting
    }

    set_obstacle(tab, obstacle, false)
    wait(30s)
    if offers_undo(tab) { tab.click("Undo") }
    wait(5s)
    expect shown(tab) == before and not offers_undo(tab)
    tab.reload()
    expect shown(tab) == before
  })
}

type Ending = dismissing | leaving | closing | closing_as_it_is_sent

test "an Undo that has failed stays on offer until it's dismissed, the page is left or the case closes" {
  play(() => {
    (case, _, tab) = with_a_full_follow_up()
    tab.click("Drop finding 2")
    set_obstacle(tab, :no_room, true)
    tab.click("Undo")
    wait(2m)
    expect offers_undo(tab)

    match each(Ending.all) {
      :dismissing => tab.click(css("[data-kind=warning] [aria-label=Dismiss]"))
      :leaving => tab.click("Cases")
      :closing => case.close()
      :closing_as_it_is_sent => {
        tab.set_network(:late_request(1s))
        tab.click("Undo")
        case.close()
      }
    }

    wait(5s)
    expect not offers_undo(tab)
  })
}

test "an Undo that's pressed after leaving the case's page, and fails, is on offer until it closes" {
  play(() => {
    (case, _, tab) = with_a_full_follow_up()
    tab.click("Drop finding 2")
    set_obstacle(tab, :no_room, true)
    tab.click("Cases")
    tab.click("Undo")
    wait(1m)
    expect offers_undo(tab)
    case.close()
    wait(5s)
    expect not offers_undo(tab)
  })
}

test "a report isn't handed in without an Undo that was still being saved" {
  play(() => {
    (_, _, tab) = with_a_full_follow_up()
    before = shown(tab)
    tab.click("Drop finding 2")
    tab.set_network(:offline)
    tab.click("Undo")
    wait(20s)
    tab.click("Hand it in")
    wait(15s)
    tab.set_network(:ok)
    wait(10s)
    expect tab.has_text(css("body"), "wasn't handed in. Bringing back finding 2 wasn't saved.")
    tab.click("Undo")
    expect shown(tab) == before
  })
}

test "the notice of why an Undo failed doesn't cover the Undo, on a phone or a tablet" {
  set_time_limit(2m)
  play(() => {
    (case, ann, tab) = on_the_sample(["A1", "A2", "B1", "C1"], "")
    tab.click("Drop finding 4")
    case.tick(tab, "D1: Cite for", 4)
    tab.click("Undo")
    for width in [390, 1024] {
      tab.resize(width, 800)
      (toast, notice) = (tab.bounding_box(css(".toast")), tab.bounding_box(css("#notices")))
      expect toast.y >= 0.0 and toast.y + toast.height < notice.y
    }

    // A press ends the notice, but doesn't move the button from under the pointer first.
    ann.send(
      Server.reports.set_cited(
        case.id,
        Link { card: case.card("D1"), finding: case.finding(4) },
        false,
      )
    )
    wait(1s)
    tab.click("Undo")
    expect case.saved_by(ann) == ["4 Follow up: A1 A2 B1 C1"]
  })
}

// ## Unsaved next steps

test "Undo puts a next step that's too long back in its field, and adding afresh doesn't" {
  play(() => {
    (case, ann, tab) = on_the_sample(["A1"], "")
    too_long = "Ask Rina about it. ".repeat(17)
    tab.type(step_for_4, too_long)
    tab.click("Drop finding 4")
    if each(false, true) {
      for button in ["Add finding 4", "Follow up finding 4"] { tab.click(button) }
      expect tab.value(step_for_4) == "" and not tab.has_text(css("body"), "Keep a next step")
      tab.click("Hand it in")
      expect tab.is_visible("Take it back") and case.saved_by(ann) == ["4 Follow up: "]
      return
    }

    tab.click("Undo")
    expect tab.value(step_for_4) == too_long and tab.is_visible("323 of 300 characters")
    expect tab.has_text(css(".typing-problem"), "This wasn't saved.")
    expect case.saved_by(ann) == ["4 Follow up: A1"]
    expect not has_stored(tab, "Rina")

    tab.click("Hand it in")
    expect not tab.is_visible("Take it back")
    tab.type(step_for_4, "Ask Rina about it.")
    wait(1s)
    tab.click("Hand it in")
    expect tab.is_visible("Take it back")
    expect case.saved_by(ann) == ["4 Follow up: A1 “Ask Rina about it.”"]
  })
}

type Typing = saved | just_typed | too_long | too_long_alone | clashing

fn type_next_step(case: Heron, ann: TestClient, tab: BrowserTab, typing: Typing) {
  match typing {
    :saved => {}
    :just_typed => tab.paste(step_for_2, " And the clerk.")
    :too_long => tab.paste(step_for_2, "?".repeat(300))

    // The server has nothing of the finding that adding it wouldn't give.
    :too_long_alone => {
      for card in ["A1", "A2", "B1"] { tab.click("Take {card} off finding 2") }
      tab.type(step_for_2, "")
      wait(2s)
      tab.paste(step_for_2, "?".repeat(301))
    }
    :clashing => {
      tab.paste(step_for_2, " And the clerk.")
      case.write(ann, case.wages, "Ask the guard.")
    }
  }
}

test "Undo puts back whatever a next step's field held, saved or not, in place of a newer one" {
  set_time_limit(3m)
  play(() => {
    (case, ann, tab) = with_a_full_follow_up()
    (typing, newer_length) = (each(Typing.all), each(0, 5, 301))
    type_next_step(case, ann, tab, typing)
    before = shown(tab)
    if typing is :too_long_alone { tab.click("Report finding 2") }
    tab.click("Drop finding 2")
    if newer_length > 0 {
      for button in ["Add finding 2", "Follow up finding 2"] { tab.click(button) }
      expect tab.value(step_for_2) == ""
      tab.paste(step_for_2, "!".repeat(newer_length))
    }

    tab.click("Undo")
    tab.click("Follow up finding 2")
    wait(3s)
    expect shown(tab) == before
    expect tab.has_text(css("body"), "Keep a next step") == (typing is :too_long | :too_long_alone)
    expect tab.count(css(".typing-problem"), showing: "Ask the guard.") == Int(typing is :clashing)

    if typing is :clashing { tab.click("Keep mine") }
    tab.type(step_for_2, "Ask Rina.")
    wait(3s)
    expect case.next_step_of(ann, case.wages) == "Ask Rina."
  })
}

test "an unsaved next step outlasts an Undo that fails, and holds up handing in just after one" {
  play(() => {
    (case, ann, tab) = with_a_full_follow_up()
    type_next_step(case, ann, tab, :too_long)
    before = shown(tab)
    tab.click("Drop finding 2")
    tab.set_network(:offline)
    tab.click("Undo")
    wait(1m)
    tab.click("Undo")
    tab.click("Hand it in")
    tab.set_network(:ok)
    expect becomes_true(20s, () => tab.has_text(css("body"), "your report wasn't handed in"))
    expect shown(tab) == before
  })
}
