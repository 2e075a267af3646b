// Pressing Undo never loses what was dropped, whatever stands in its way.
import test_server { every_time }
import test_tabs { BrowserTab, css, role, wait }
import server/scenarios { TestClient, becomes_true, kill, start }
import ./heron { Heron }
import ./main { play }
import ./screen { offers_undo, stances, step_for_2, tick }

with scenarios, test_tabs

// Ann follows up finding 2 with as many cards as she may, and its next step is saved.
fn with_a_full_follow_up() -> (Heron, TestClient, BrowserTab) {
  (case, ann) = heron.following_up()
  case.cite(ann, case.wages, [case.april, case.long_days])
  case.write(ann, case.wages, "Ask Amina.")
  (case, ann, ann.open_tab(case.address()))
}

// Her report, as the screen shows it.
fn shown(tab: BrowserTab) -> (List<Text>, List<Text>, Text) {
  has_field = tab.is_visible(role(:field, step_for_2))
  next_step: Text = if has_field { tab.value(step_for_2) } else { "" }
  (stances(tab), tab.texts(css(".card-chip b")), next_step)
}

type Obstacle = no_room | handed_in | offline | lost_requests | lost_replies | server_down

fn set_obstacle(tab: BrowserTab, obstacle: Obstacle, is_on: Bool) {
  match obstacle {
    :no_room => tick(tab, "C1: Cite for", "2. Wages are too low")
    :handed_in => tab.click(if is_on { "Hand it in" } else { "Take it back" })
    :server_down => if is_on { kill() } else { start([]) }
    _ if not is_on => tab.set_network(:ok)
    :offline => tab.set_network(:offline)
    :lost_requests => tab.set_network(:lost_request(every_time))
    :lost_replies => tab.set_network(:lost_reply(every_time))
  }
}

test "after each press of Undo, all that was dropped is back or Undo is still on offer" {
  set_time_limit(3m)
  play(() => {
    (_, _, tab) = with_a_full_follow_up()
    (before, obstacle) = (shown(tab), each(Obstacle.all))
    tab.click("Drop finding 2")
    set_obstacle(tab, obstacle, true)
    for _ in 0..2 {
      if offers_undo(tab) { tab.click("Undo") }
      wait(90s)

      // It may have reached a server that has gone down, so the page waits to hear.
      is_waiting = obstacle is :server_down and tab.has_text(css("body"), "Waiting for the server.")
      expect shown(tab) == before or offers_undo(tab) or is_waiting
    }

    set_obstacle(tab, obstacle, false)
    wait(30s)
    if offers_undo(tab) { tab.click("Undo") }
    wait(5s)
    expect shown(tab) == before and not offers_undo(tab)
    tab.reload()
    expect shown(tab) == before
  })
}

type Ending = dismissing | leaving | closing | closing_as_it_is_sent

test "an Undo that has failed stays on offer until it's dismissed, the page is left or the case closes" {
  play(() => {
    (case, _, tab) = with_a_full_follow_up()
    tab.click("Drop finding 2")
    set_obstacle(tab, :no_room, true)
    tab.click("Undo")
    wait(2m)
    expect offers_undo(tab)

    match each(Ending.all) {
      :dismissing => tab.click(css("[data-kind=warning] [aria-label=Dismiss]"))
      :leaving => tab.click("Cases")
      :closing => case.close()
      :closing_as_it_is_sent => {
        tab.set_network(:late_request(1s))
        tab.click("Undo")
        case.close()
      }
    }

    wait(5s)
    expect not offers_undo(tab)
  })
}

test "an Undo that's pressed after leaving the case's page, and fails, is on offer until it closes" {
  play(() => {
    (case, _, tab) = with_a_full_follow_up()
    tab.click("Drop finding 2")
    set_obstacle(tab, :no_room, true)
    tab.click("Cases")
    tab.click("Undo")
    wait(1m)
    expect offers_undo(tab)
    case.close()
    wait(5s)
    expect not offers_undo(tab)
  })
}

test "a report isn't handed in without an Undo that was still being saved" {
  play(() => {
    (_, _, tab) = with_a_full_follow_up()
    before = shown(tab)
    tab.click("Drop finding 2")
    tab.set_network(:offline)
    tab.click("Undo")
    wait(20s)
    tab.click("Hand it in")
    wait(15s)
    tab.set_network(:ok)
    wait(10s)
    expect tab.has_text(css("body"), "wasn't handed in. Bringing back finding 2 wasn't saved.")
    tab.click("Undo")
    expect shown(tab) == before
  })
}

// ## Next steps

type Typing = saved | just_typed | too_long | too_long_alone | clashing

fn type_next_step(case: Heron, ann: TestClient, tab: BrowserTab, typing: Typing) {
  match typing {
    :saved => {}
    :just_typed => tab.paste(step_for_2, " And the clerk.")
    :too_long => tab.paste(step_for_2, "?".repeat(300))

    // The server has nothing of the finding that adding it wouldn't give.
    :too_long_alone => {
      for card in ["A1", "A2", "B1"] { tab.click("Take {card} off finding 2") }
      tab.type(step_for_2, "")
      wait(2s)
      tab.paste(step_for_2, "?".repeat(301))
    }
    :clashing => {
      tab.paste(step_for_2, " And the clerk.")
      case.write(ann, case.wages, "Ask the guard.")
    }
  }
}

test "Undo puts back whatever a next step's field held, saved or not, in place of a newer one" {
  set_time_limit(3m)
  play(() => {
    (case, ann, tab) = with_a_full_follow_up()
    (typing, newer_length) = (each(Typing.all), each(0, 5, 301))
    type_next_step(case, ann, tab, typing)
    before = shown(tab)
    if typing is :too_long_alone { tab.click("Report finding 2") }
    tab.click("Drop finding 2")
    if newer_length > 0 {
      for button in ["Add finding 2", "Follow up finding 2"] { tab.click(button) }
      expect tab.value(step_for_2) == ""
      tab.paste(step_for_2, "!".repeat(newer_length))
    }

    tab.click("Undo")
    tab.click("Follow up finding 2")
    wait(3s)
    expect shown(tab) == before
    expect tab.has_text(css("body"), "Keep a next step") == (typing is :too_long | :too_long_alone)
    expect tab.count(css(".typing-problem"), showing: "Ask the guard.") == Int(typing is :clashing)

    if typing is :clashing { tab.click("Keep mine") }
    tab.type(step_for_2, "Ask Rina.")
    wait(3s)
    expect case.next_step_of(ann, case.wages) == "Ask Rina."
  })
}

test "an unsaved next step outlasts an Undo that fails, and holds up handing in just after one" {
  play(() => {
    (case, ann, tab) = with_a_full_follow_up()
    type_next_step(case, ann, tab, :too_long)
    before = shown(tab)
    tab.click("Drop finding 2")
    tab.set_network(:offline)
    tab.click("Undo")
    wait(1m)
    tab.click("Undo")
    tab.click("Hand it in")
    tab.set_network(:ok)
    expect becomes_true(20s, () => tab.has_text(css("body"), "your report wasn't handed in"))
    expect shown(tab) == before
  })
}
