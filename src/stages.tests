import calls { Edit }
import tasks
import test_tabs { css }
import server/scenarios { TestClient, becomes_true }
import ./account { joined, signed_in }
import ./authoring { FindingDetails }
import ./cases
import ./classes { Status }
import ./debrief
import ./heron
import ./main { play }
import ./people { id_of, invited }
import ./reports
import ./requests
import ./silver_heron

with scenarios

test "a lead opens a case, takes it back, opens it again and closes it" with test_tabs {
  play(() => {
    case = heron.drafted()
    ann = case.classmate("ann")
    for statement in ["Wages are late", "Leave is refused"] {
      _ = case.lead.send(Server.authoring.add_finding(case.id, FindingDetails { statement }))
    }

    tab = case.lead.open_tab(case.address())
    tab.click("Open to trainees")
    expect tab.texts(css("dialog dd")) == ["2", "1", "3"]
    tab.click("Open it")
    expect ann.send(Server.cases.list()).size == 1

    tab.click("More for this case")
    tab.click("Make it a draft again")
    expect ann.send(Server.cases.list()).is_empty()
    tab.click("Open to trainees")
    tab.click("Open it")
    tab.click("Close and mark")
    tab.click("Close it")
    expect tab.texts(css(".stage")) == ["Closed"]
  })
}

test "a case isn't opened while nobody could earn credit" {
  play(() => {
    case = heron.drafted()
    for card in [case.long_days, case.back_door] {
      case.lead.send(Server.authoring.delete_card(case.id, case.seen_card(card)))
    }

    expect case.open() fails e and e.message.starts_with("Nobody could earn credit yet.")
  })
}

test "once a case is open or closed, not even its lead can change its file or notes" {
  play(() => {
    case = heron.opened()
    ann = case.classmate("ann")
    if each(false, true) { case.close() }
    expect case.try_every_edit(case.lead).all(reply => reply.contains("This case has been opened"))
    expect case.try_every_edit(ann).all(reply => reply.contains("Only this case's lead"))
  })
}

test "only its lead or an admin closes a case, and then it stays closed" with test_tabs {
  play(() => {
    case = heron.opened()
    (max, _) = invited("max", :lead)
    case.add_to_class("max")
    for other in [case.classmate("ann"), max] {
      tab = other.open_tab(case.address())
      expect not tab.is_visible("Close and mark") and not tab.is_visible("More for this case")
      expect other.send(Server.stages.close(case.id, [])) fails e and e.kind is :forbidden
      expect other.send(Server.stages.return_to_draft(case.id)) fails e and e.kind is :forbidden
    }

    signed_in("admin").send(Server.stages.close(case.id, []))
    expect case.close() fails e and e.message.starts_with("This case has closed")
    expect case.lead.send(Server.stages.return_to_draft(case.id)) fails e
      and e.message.starts_with("This case has closed")
    expect case.open() fails e and e.kind is :invalid
  })
}

test "the lead watches her class start and hand in" with test_tabs {
  play(() => {
    case = heron.opened()
    tab = case.lead.open_tab(case.address())
    expect tab.texts(css(".progress dd")) == ["0", "0", "0"]

    _ = (case.joined_and_started("cy"), case.joined_and_started("ann"))
    for name in ["di", "ed", "flo"] { _ = case.classmate(name) }
    case.joined_and_started("bo").send(Server.reports.set_handed_in(case.id, true))
    expect becomes_true(5s, () => tab.texts(css(".progress dd")) == ["3", "2", "1"])
    expect tab.texts(css(".person > :last-child")) == ["ann", "bo", "cy", "di", "ed", "flo"]
    expect tab.texts(css("td .status")) == [
      "Still working", "Handed in", "Still working", "Not started", "Not started", "Not started",
    ]
    expect tab.texts(css("td .warning")) == ["Still working", "Still working"]
    expect tab.texts(css("td .success")) == ["Handed in"]
    tab.click(css("th button", text: "Report"))
    expect tab.texts(css(".person > :last-child"))[0] == "bo"
    expect tab.texts(css("td .status"))[3..5] == ["Not started", "Still working"]

    tab.click("File and notes")
    expect tab.texts(css(".verdict"))
      == ["Well supported", "Only one source", "Well supported", "No evidence"]
  })
}

test "a case isn't closed on someone who started after the lead was asked" with test_tabs {
  play(() => {
    case = heron.opened()
    _ = (case.joined_and_started("ann"), case.classmate("cy"), case.classmate("di"))
    tab = case.lead.open_tab(case.address())
    tab.click("Close and mark")
    expect tab.has_text(css("dialog"), "1 trainee is still working. 2 trainees haven't started.")

    _ = case.joined_and_started("bo")
    test_tabs.wait(2s)
    tab.click("Close it")
    expect tab.has_text(css("body"), "Someone has just started a report")
    expect tab.texts(css(".stage")) == ["Open"]
  })
}

test "if a trainee starts as the lead takes the case back, exactly one of them succeeds" {
  play(() => {
    simulate(only: [], () => {
      case = heron.opened()
      ann = case.classmate("ann")
      replies = tasks.map_index(2, i => {
        if i == 0 { return ann.post_call(Server.reports.start(case.id)) }
        case.lead.post_call(Server.stages.return_to_draft(case.id))
      })

      expect replies.count(reply => reply.status() == 200) == 1
    })
  })
}

test "an admin can't get at the answers by taking part and then closing the case" with test_tabs {
  play(() => {
    (case, admin) = (heron.opened(), signed_in("admin"))
    case.add_to_class("admin")
    tab = admin.open_tab(case.address())
    expect tab.is_visible("Close and mark")
    tab.click("Start my report")
    expect not tab.is_visible("Close and mark")
    expect admin.send(requests.closing(case.lead, case.id)) fails e and e.kind is :forbidden
  })
}

test "a lead who is made a trainee can finish a case, but can't open one or change a class"
    with test_tabs {
  play(() => {
    (running, ann, _, admin) =
      (silver_heron.drafted(), joined("ann"), joined("bo"), signed_in("admin"))
    draft = running.duplicate()
    running.add(["ann"])
    running.open()
    ann.send(Server.reports.start(running.id))
    admin.send(Server.people.set_role(id_of(admin, "lea"), :trainee))

    expect draft.open() fails e
      and e.message == "You're no longer a lead auditor, so you can't open a case."
    for case in [draft, running] {
      expect case.add(["bo"]) fails e
        and e.message == "You're no longer a lead auditor, so you can't change a class."
      tab = case.lead.open_tab(case.address())
      expect not tab.is_visible("Open to trainees") and not tab.is_visible("Choose the class")
      expect tab.has_text(css("main"), "You're no longer a lead auditor")
    }

    running.close()
    expect running.lead.send(Server.debrief.reports(running.id)).map(it => copy it.author)
      == ["ann"]

    admin.send(Server.people.set_role(id_of(admin, "lea"), :lead))
    draft.open()
  })
}

test "a case isn't closed on someone who starts as another hands in" with test_tabs {
  play(() => {
    (case, ann, bo, bo_starts) =
      (silver_heron.drafted(), joined("ann"), joined("bo"), each(true, false))
    case.add(["ann", "bo"])
    case.open()
    ann.send(Server.reports.start(case.id))
    tab = case.lead.open_tab(case.address())
    tab.click("Close and mark")

    ann.send(Server.reports.set_handed_in(case.id, true))
    if bo_starts { bo.send(Server.reports.start(case.id)) }
    test_tabs.wait(2s)
    tab.click("Close it")
    if bo_starts {
      expect tab.texts(css(".stage")) == ["Open"]
      test_tabs.wait(1s)
      tab.click("Close and mark")
      tab.click("Close it")
    }

    expect tab.texts(css(".stage")) == ["Closed"]
  })
}

// Each way that a trainee can stand when the lead is asked, and then when she answers.
const moves: List<(Status, Status)> = [
  (:not_started, :not_started), (:not_started, :working), (:not_started, :handed_in),
  (:working, :working), (:working, :handed_in), (:handed_in, :working), (:handed_in, :handed_in),
]

fn reach(trainee: TestClient, case_id: Str, status: Status) {
  if status is :not_started { return }
  trainee.send(Server.reports.start(case_id))
  trainee.send(Server.reports.set_handed_in(case_id, status is :handed_in))
}

test "closing is refused once just if someone is working whom its question didn't count"
    with test_tabs {
  set_time_limit(5m)
  first = each(0..moves.size)
  class_moves = [moves[first], moves[each(first..moves.size)]]
  play(() => {
    case = heron.opened()
    class = [case.classmate("ann"), case.classmate("bo")]
    for i, trainee in class { reach(trainee, case.id, class_moves[i].0) }
    tab = case.lead.open_tab(case.address())
    tab.click("Close and mark")
    for i, trainee in class { reach(trainee, case.id, class_moves[i].1) }
    test_tabs.wait(2s)
    tab.click("Close it")

    if class_moves.any(((was, now)) => now is :working and was is not :working) {
      expect tab.texts(css(".stage")) == ["Open"]
      test_tabs.wait(1s)
      tab.click("Close and mark")
      tab.click("Close it")
    }

    expect tab.texts(css(".stage")) == ["Closed"]
  })
}
