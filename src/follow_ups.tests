// Following a finding up, in place of reporting it.
import test_tabs { css, wait }
import server/scenarios
import ./heron
import ./main { play }
import ./reports
import ./requests
import ./screen { has_stored, stances, step_for_2, tick }

with scenarios, test_tabs

test "a finding begins as Report, one press switches it, and citing doesn't" {
  play(() => {
    case = heron.opened()
    ann = case.joined_and_started("ann")
    tab = ann.open_tab(case.address())
    tab.click("Add finding 1")
    tick(tab, "A1: Cite for", "2. Wages are too low")
    expect stances(tab) == ["Report", "Report"]

    tab.click("Follow up finding 2")
    tick(tab, "A2: Cite for", "2. Wages are too low")
    expect stances(tab) == ["Report", "Follow up"]
    expect tab.texts(css(".spread.warning")) == ["No cards"]
    expect case.report_of(ann).follow_ups == Set.of([case.wages])

    tab.click("Report finding 2")
    expect case.report_of(ann).follow_ups.is_empty()
    expect tab.texts(css(".card-chip b")) == ["A1", "A2"]
  })
}

test "trainees see the table of points before they start and while they work" {
  play(() => {
    (case, scores_judgment) = (heron.drafted(), each(true, false))
    requests.set_scoring(case.lead, case.id, scores_judgment)
    case.open()
    tab = case.classmate("ann").open_tab(case.address())
    expected: List<Text> = if scores_judgment {
      [
        "Label Report Follow up",
        "Corroborated +2 +1",
        "Rests on one source −1 +1",
        "Unsupported −2 −1",
      ]
    } else {
      []
    }

    expect tab.texts(css("th, td")).chunks(3).map(row => row.join(" ")) == expected
    tab.click("Start my report")
    expect tab.is_visible("Hand it in")
    expect tab.texts(css("th, td")).chunks(3).map(row => row.join(" ")) == expected
  })
}

test "a switch shows at once, and goes back if it can't be saved" {
  play(() => {
    (case, ann) = heron.following_up()
    tab = ann.open_tab(case.address())
    tab.set_network(:offline)
    tab.click("Report finding 2")
    expect stances(tab) == ["Report"]
    wait(1m)
    expect stances(tab) == ["Follow up"]
  })
}

test "a follow-up has the same limit on cards, and is locked with its report" {
  play(() => {
    (case, ann) = heron.following_up()
    expect case.cite(ann, case.wages, [case.april, case.long_days, case.back_door]) fails e
      and e.message.contains("at most 3 cards")
    expect case.switch(ann, case.hours, each(:report, :follow_up)) fails e
      and e.message.contains("isn't in your report")
    expect case.write(ann, case.hours, "Ask.") fails e
      and e.message.contains("isn't in your report")

    ann.send(Server.reports.set_handed_in(case.id, true))
    expect case.write(ann, case.wages, "Ask.") fails e and e.message.contains("Take it back")
    expect case.switch(ann, case.wages, :report) fails e and e.message.contains("Take it back")
    tab = ann.open_tab(case.address())
    expect stances(tab).is_empty() and tab.texts(css(".stance")) == ["Follow up"]
  })
}

test "following up is refused and isn't offered unless the case scores judgment" {
  play(() => {
    (case, ann) = heron.reported_on()
    expect case.switch(ann, case.wages, :follow_up) fails e
      and e.message.contains("doesn't score judgment")
    expect case.write(ann, case.wages, "Ask.") fails e
      and e.message.contains("doesn't score judgment")
    expect not ann.open_tab(case.address()).screen().contains("Follow up")
  })
}

// ## Next steps

test "a next step is saved as it's typed, and switching to Report only hides it" {
  play(() => {
    (case, ann) = heron.following_up()
    tab = ann.open_tab(case.address())
    tab.type(step_for_2, "Ask Amina.")
    wait(each(0s, 500ms, 3s))
    expect not has_stored(tab, "Ask")

    tab.click("Report finding 2")
    wait(3s)
    expect not tab.is_visible(step_for_2) and case.next_step_of(ann, case.wages) == "Ask Amina."

    tab.reload()
    tab.click("Follow up finding 2")
    expect tab.value(step_for_2) == "Ask Amina." and tab.is_visible("10 of 300 characters")
    tab.type(step_for_2, "")
    wait(3s)
    expect case.next_step_of(ann, case.wages) == ""
  })
}

test "handing in saves what has just been typed, whatever the network does" {
  play(() => {
    (case, ann) = heron.following_up()
    tab = ann.open_tab(case.address())
    tab.set_network(
      each(
        :ok,
        :lost_request(1),
        :lost_reply(1),
        :late_request(5s),
        :late_reply(5s),
        :repeat(5s),
        :offline,
      )
    )
    tab.type(step_for_2, "Ask Amina.")
    tab.click("Hand it in")
    wait(50s)
    tab.set_network(:ok)
    wait(50s)
    expect tab.is_visible("Take it back") and case.next_step_of(ann, case.wages) == "Ask Amina."
    expect tab.texts(css(".next-step")) == ["Next step: Ask Amina."]
  })
}

test "a next step that's too long stays in its field, and holds up handing in" {
  play(() => {
    (case, ann) = heron.following_up()
    tab = ann.open_tab(case.address())
    (longest, is_hidden) = ("🧵".repeat(300), each(false, true))
    tab.type(step_for_2, longest)
    wait(3s)
    tab.type(step_for_2, "{longest}?")
    if is_hidden { tab.click("Report finding 2") }
    tab.click("Hand it in")
    expect tab.is_visible("A next step hasn't been saved, so your report wasn't handed in.")
    expect tab.has_text(css("body"), "Keep a next step to 300 characters.")
    expect case.next_step_of(ann, case.wages) == longest and not tab.is_visible("Take it back")

    if is_hidden { tab.click("Follow up finding 2") }
    expect tab.value(step_for_2) == "{longest}?"
    tab.type(step_for_2, "Ask Amina.")
    wait(1s)
    tab.double_click("Hand it in")
    expect tab.is_visible("Take it back") and case.next_step_of(ann, case.wages) == "Ask Amina."
  })
}

test "of two devices that write the same next step at once, the later asks which to keep" {
  play(() => {
    (case, ann) = heron.following_up()
    (laptop, phone) = (ann.open_tab(case.address()), ann.open_tab(case.address(), browser: "phone"))
    laptop.type(step_for_2, "Ask Amina.")
    wait(200ms)
    phone.type(step_for_2, "Ask the clerk.")
    wait(5s)
    expect case.next_step_of(ann, case.wages) == "Ask Amina."
    phone.click("Keep mine")
    wait(5s)
    expect laptop.value(step_for_2) == "Ask the clerk."
  })
}

test "typing that the case's closing cuts off is quoted, and not lost in silence" {
  play(() => {
    (case, ann) = heron.following_up()
    tab = ann.open_tab(case.address())
    tab.type(step_for_2, "Ask Amina.")
    case.close()
    wait(5s)
    expect case.next_step_of(ann, case.wages) == ""
    expect tab.has_text(css("body"), "This case has closed")
      and tab.has_text(css("body"), "Ask Amina.")
  })
}

test "a finding that's dropped and added afresh has no next step, and can be given another" {
  play(() => {
    (case, ann) = heron.following_up()
    (laptop, phone) = (ann.open_tab(case.address()), ann.open_tab(case.address(), browser: "phone"))
    for text in ["Ask", "Ask Amina."] {
      laptop.type(step_for_2, text)
      wait(3s)
    }

    is_on_phone = each(false, true)
    for button in ["Drop finding 2", "Add finding 2", "Follow up finding 2"] {
      if is_on_phone { phone.click(button) } else { laptop.click(button) }
      wait(2s)
    }

    expect laptop.value(step_for_2) == "" and phone.value(step_for_2) == ""
    laptop.type(step_for_2, "Ask the clerk.")
    wait(3s)
    expect case.next_step_of(ann, case.wages) == "Ask the clerk."
      and phone.value(step_for_2) == "Ask the clerk."
  })
}
