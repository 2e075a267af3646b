// Changes on a bad connection. These start from the sample, which Lea leads.
import test_tabs { BrowserTab, css, wait }
import server/scenarios { TestClient }
import ../share/stage { Stage }
import ./account { signed_in }
import ./cases
import ./main { play }
import ./screen { stances, step_for_4 }
import ./silver_heron { Sample }

with scenarios, test_tabs

// ## The order of changes

// Ann has cited A1 for finding 1, and follows up 4 with A1.
fn with_two_findings() -> (Sample, TestClient, BrowserTab) {
  case = silver_heron.opened()
  ann = case.started_by("ann")
  case.report(ann, 1, ["A1"])
  case.follow_up(ann, 4, ["A1"])
  (case, ann, case.tab_for(ann))
}

test "what's cited after a Drop in an outage is handed in" {
  play(() => {
    (case, ann, tab) = with_two_findings()
    tab.set_network(:offline)
    tab.type(step_for_4, "Ask Rina.")
    tab.click("Drop finding 1")
    case.tick(tab, "B1: Cite for", 1)
    case.tick(tab, "C1: Cite for", 1)
    tab.click("Hand it in")
    wait(4s)
    tab.set_network(:ok)
    wait(20s)
    expect tab.is_visible("Take it back")
    expect case.saved_by(ann) == ["1 Report: B1 C1", "4 Follow up: A1 “Ask Rina.”"]
    expect case.marks_at_closing(ann) == "1 of 5, 3 of 13"
  })
}

test "when replies are late, a Drop takes what was cited before it, and nothing since" {
  play(() => {
    (case, ann, tab) = with_two_findings()
    drops_first = each(true, false)
    tab.set_network(:late_reply(6s))
    tab.type(step_for_4, "Ask Rina.")
    for is_drop in [drops_first, not drops_first] {
      if is_drop { tab.click("Drop finding 1") } else { case.tick(tab, "B1: Cite for", 1) }
      tab.set_network(:late_reply(6s), optional: true)
      wait(1s)
    }

    wait(6s)
    follow_up: Str = "4 Follow up: A1 “Ask Rina.”"
    if drops_first {
      expect case.saved_by(ann) == ["1 Report: B1", follow_up]
    } else {
      expect case.saved_by(ann) == [follow_up]
      tab.click("Undo")
      wait(10s)
      expect case.saved_by(ann) == ["1 Report: A1 B1", follow_up]
    }
  })
}

test "every quick press of a tick or a switch counts, though the last is still being saved" {
  play(() => {
    (case, ann, tab) = with_two_findings()
    tab.set_network(each(:ok, :late_request(3s)))
    tab.click("B1: Cite for")
    item = "4. Workers are fined for mistakes"
    for is_ticked in [true, false, true] {
      tab.press_in(item, "enter")
      expect tab.is_checked(item) == is_ticked
    }

    tab.press("escape")
    for label in ["Follow up", "Report", "Follow up"] {
      tab.press_in("{label} finding 1", "enter")
      expect stances(tab)[0] == label
    }

    wait(10s)
    expect case.saved_by(ann) == ["1 Follow up: A1", "4 Follow up: A1 B1"]
  })
}

test "leaving the page or signing out doesn't lose a change that's waiting for its turn" {
  play(() => {
    (case, _, tab) = with_two_findings()
    tab.set_network(:offline)
    tab.type(step_for_4, "Ask.")
    case.tick(tab, "B1: Cite for", 1)
    tab.type(step_for_4, "Ask Rina.")
    case.tick(tab, "C1: Cite for", 1)
    tab.click(each("Cases", "Sign out"))
    wait(4s)
    tab.set_network(:ok)
    wait(30s)
    expect case.saved_by(signed_in("ann")) == ["1 Report: A1 B1 C1", "4 Follow up: A1 “Ask Rina.”"]
  })
}

// ## Opening and handing in

fn stage_of(case: Sample) -> Stage { case.lead.send(Server.cases.get(case.id)).stage }

// The press comes 20 seconds into an outage of 35.
fn press_in_outage(tab: BrowserTab, buttons: [Str]) {
  wait(20s)
  for button in buttons { tab.click(button) }
  wait(15s)
  tab.set_network(:ok)
  wait(1m)
}

test "a case isn't opened without a tick that was made or taken off in an outage" {
  play(() => {
    case = silver_heron.drafted(class: ["ann"])
    tab = case.tab_for(case.lead)
    (card, change, marks) =
      each(("C3", "Ticking", "1 of 6, 2 of 14"), ("A1", "Unticking", "0 of 5, -2 of 13"))
    tab.set_network(:offline)
    case.tick(tab, "{card}: Supports", 4)
    press_in_outage(tab, ["Open to trainees", "Open it"])
    expect stage_of(case) is :draft
    told = "The case wasn't opened. {change} finding 4 under {card} wasn't saved."
    expect tab.has_text(css("body"), told)

    tab.click("Cancel")
    case.tick(tab, "{card}: Supports", 4)
    expect tab.has_text(css("body"), told)
    tab.click("Open to trainees")
    tab.click("Open it")
    expect stage_of(case) is :open and not tab.has_text(css("body"), told)
    ann = case.started_by("ann")
    case.report(ann, 4, ["A1", "C3"])
    expect case.marks_at_closing(ann) == marks
  })
}

test "a report isn't handed in without a citation or a switch that was made in an outage" {
  play(() => {
    (case, is_switch) = (silver_heron.opened(), each(false, true))
    ann = case.started_by("ann")
    if is_switch { case.report(ann, 4, ["A1"]) } else { case.report(ann, 1, ["B1"]) }
    tab = case.tab_for(ann)
    change: Str = if is_switch {
      "Switching finding 4 to Follow up"
    } else {
      "Citing C1 for finding 1"
    }

    told = "Your report wasn't handed in. {change} wasn't saved."

    tab.set_network(:offline)
    if is_switch { tab.click("Follow up finding 4") } else { case.tick(tab, "C1: Cite for", 1) }
    press_in_outage(tab, ["Hand it in"])
    expect not tab.is_visible("Take it back") and tab.has_text(css("body"), told)

    if is_switch { tab.click("Follow up finding 4") } else { case.tick(tab, "C1: Cite for", 1) }
    tab.click("Hand it in")
    expect tab.is_visible("Take it back") and not tab.has_text(css("body"), told)
    expect case.marks_at_closing(ann)
      == if is_switch { "0 of 5, 1 of 13" } else { "1 of 5, 2 of 13" }
  })
}

test "a citation that's refused holds up handing in, unless that came before the press" {
  play(() => {
    (case, waits_for_refusal) = (silver_heron.opened(), each(false, true))
    ann = case.started_by("ann")
    case.report(ann, 1, ["A1", "A2", "B1", "C1"])
    tab = case.tab_for(ann)
    tab.set_network(:late_request(3s))
    case.tick(tab, "B2: Cite for", 1)
    if not waits_for_refusal { tab.click("Hand it in") }
    wait(10s)
    expect tab.has_text(css("body"), "A finding can cite at most 4 cards in this case.")
    told: Str = "Your report wasn't handed in. Citing B2 for finding 1 wasn't saved."
    expect tab.has_text(css("body"), told) == not waits_for_refusal

    tab.click("Hand it in")
    expect tab.is_visible("Take it back") and case.saved_by(ann) == ["1 Report: A1 A2 B1 C1"]
    expect case.marks_at_closing(ann) == "1 of 5, 2 of 13"
  })
}

test "each change that an outage loses is named, and the next press hands in what's left" {
  play(() => {
    case = silver_heron.opened(class: ["ann", "bo"])
    ann = case.started_by("ann")
    case.report(ann, 1, ["B1", "C1"])
    case.follow_up(ann, 4, ["A1"])
    tab = case.tab_for(ann)
    tab.set_network(:offline)
    for button in ["Add finding 2", "Take C1 off finding 1", "Drop finding 4"] { tab.click(button) }
    wait(20s)
    tab.click("Hand it in")
    wait(2m)
    tab.set_network(:ok)
    wait(10s)
    expect not tab.is_visible("Take it back")
    expect tab.is_visible(
      "Your report wasn't handed in. Adding finding 2 wasn't saved. Taking C1 off finding 1 wasn't saved. Dropping finding 4 wasn't saved."
    )

    tab.click("Hand it in")
    expect tab.is_visible("Take it back")
    expect case.saved_by(ann) == ["1 Report: B1 C1", "4 Follow up: A1"]
    expect case.marks_at_closing(ann) == "1 of 5, 3 of 13"
  })
}

test "a next step that can't be saved holds up its own report, and not another case's" {
  play(() => {
    first = silver_heron.opened(class: ["ann", "bo"])
    second = first.run_again(["ann"])
    ann = first.started_by("ann")
    second.follow_up(second.started_by("ann"), 4, ["A1"])
    (tab, too_long) = (second.tab_for(ann), "?".repeat(301))
    tab.paste(step_for_4, too_long)

    go_by_cases(tab, first)
    tab.click("Hand it in")
    expect tab.is_visible("Take it back")

    go_by_cases(tab, second)
    expect tab.value(step_for_4) == too_long
    tab.click("Hand it in")
    expect tab.is_visible("A next step hasn't been saved, so your report wasn't handed in.")
    expect not tab.is_visible("Take it back")
  })
}

fn go_by_cases(tab: BrowserTab, case: Sample) {
  tab.click("Cases")
  tab.click(css(".case-tile a[href='{case.address()}']"))
}
