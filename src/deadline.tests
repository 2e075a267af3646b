import calls { Edit }
import test_tabs { css, open_blank_tab }
import time
import server/scenarios { becomes_true, kill, start, wait }
import ./account { sign_in_by_form }
import ./cases
import ./debrief
import ./heron
import ./main { play }
import ./stages

with scenarios

test "a case closes by itself at its deadline, in the lead's own time zone" with test_tabs {
  play(() => {
    case = heron.drafted()
    tab = open_blank_tab()
    tab.set_time_zone("Asia/Dhaka")
    tab.visit(case.address())
    sign_in_by_form(tab, "lea", "a-password")
    tab.click("Open to trainees")

    // A scene starts at 09:00 UTC, which is 15:00 in Dhaka.
    tab.type("Deadline (optional)", "2027-03-01T14:30")
    tab.click("Open it")
    expect tab.is_visible("That time has already passed.")
    tab.type("Deadline (optional)", "2027-03-01T15:05")
    tab.click("Open it")
    expect tab.has_text(css(".deadline"), "Mar 1, 2027, 3:05")

    ann = case.joined_and_started("ann")
    wait(4m)
    case.cite(ann, case.exit, [case.back_door, case.chained_exit])
    expect becomes_true(70s, () => tab.texts(css(".stage")) == ["Closed"])
    expect ann.send(Server.debrief.reports(case.id))[0].marks.credits() == 1
  })
}

test "a deadline that passes while the server is down still holds" {
  play(() => {
    case = heron.drafted()
    deadline = Clock.now() + 1h
    case.lead.send(Server.stages.open(case.id, deadline))
    ann = case.joined_and_started("ann")
    kill()
    wait(2h)
    start([])

    expect case.cite(ann, case.hours, [case.march]) fails e and e.message.contains("has closed")
    later = Edit.of(some(deadline), some(Clock.now() + 1h))
    expect case.lead.send(Server.stages.move_deadline(case.id, later)) fails e
      and e.message.contains("has closed")
    expect becomes_true(5s, () => ann.send(Server.cases.get(case.id)).stage is :closed)
  })
}

test "only the lead moves or removes a deadline, and the old one then does nothing" with test_tabs {
  play(() => {
    case = heron.drafted()
    deadline = time.parse("2027-03-01T10:00:00Z") else never
    case.lead.send(Server.stages.open(case.id, deadline))
    removing = Server.stages.move_deadline(case.id, Edit.of(some(deadline), none))
    expect case.classmate("ann").send(removing) fails e and e.kind is :forbidden

    tab = case.lead.open_tab(case.address())
    tab.click("More for this case")
    tab.click("Change the deadline")
    tab.type("Deadline (optional)", "2027-02-28T10:00")
    tab.click("Save")
    expect tab.is_visible("Deadline: That time has already passed.")
    tab.type("Deadline (optional)", each("2027-03-02T10:00", ""))
    tab.click("Save")
    tab.close()
    wait(2h)
    expect case.lead.send(Server.cases.get(case.id)).stage is :open
  })
}
