// Each scene starts from Lea's sample.
import tasks
import test_tabs { css }
import server/scenarios { TestClient, anonymous, becomes_true, checkpoint, wait }
import ./account { joined, mailed_code, signed_in }
import ./cases
import ./debrief
import ./main { play }
import ./notes
import ./people { id_of, invited }
import ./reports
import ./reset
import ./silver_heron { Sample }
import ./stages

with scenarios

fn invite(case: Sample, name: Str) {
  case.lead.send(Server.people.invite(name, "{name}@example.com", :trainee))
}

test "a lead adds and removes people, and going back to a draft keeps them" {
  play(() => {
    (case, _, _, _) = (silver_heron.drafted(), joined("ann"), joined("bo"), joined("cy"))
    expect case.class().is_empty()
    case.add(["ann", "bo", "ann"])
    case.open()
    case.add(["bo", "cy"])
    case.remove(["bo", "admin"])
    case.lead.send(Server.stages.return_to_draft(case.id))
    expect case.class() == ["ann not_started", "cy not_started"]
    expect case.duplicate().class().is_empty()
  })
}

test "someone who has started can't be removed, and then nobody else is" {
  play(() => {
    (case, ann, _) = (silver_heron.drafted(), joined("ann"), joined("bo"))
    case.add(["ann", "bo"])
    case.open()
    ann.send(Server.reports.start(case.id))
    finding = ann.send(Server.cases.get(case.id)).file.findings[0].id
    _ = ann.send(Server.reports.set_chosen(case.id, finding, true))
    written = ann.send(Server.reports.mine(case.id))

    expect case.remove(["bo", "ann"]) fails e
      and e.message == "ann has started a report, and so can't be removed."
    expect case.class() == ["ann working", "bo not_started"]
    expect ann.send(Server.reports.mine(case.id)) == written
  })
}

test "an invitation can be added before it's accepted, and a withdrawn one leaves the class" {
  play(() => {
    (case, ann, since) = (silver_heron.drafted(), joined("ann"), checkpoint())
    case.add(["ann"])
    expect ann.send(Server.cases.list()).is_empty()
    expect ann.send(Server.cases.get(case.id)) fails e and e.kind is :not_found

    invite(case, "di")
    invite(case, "ed")
    case.add(["di", "ed"])
    stale = case.placing(["ed"], true)
    case.lead.send(Server.people.withdraw(id_of(case.lead, "ed")))
    expect case.lead.send(stale) fails e and e.message.contains("no account or invitation")
    case.open()
    expect case.class() == ["ann not_started", "di not_started"]

    invite(case, "ed")
    anonymous().send(Server.reset.set_password(mailed_code("di", since), "a-password"))
    signed_in("di").send(Server.reports.start(case.id))
    expect case.class() == ["ann not_started", "di working"]
  })
}

test "a class doesn't change once its deadline has passed" {
  play(() => {
    (case, _, _) = (silver_heron.drafted(), joined("ann"), joined("bo"))
    case.open(deadline: Clock.now() + 1h)
    wait(59m)
    case.add(["ann"])
    wait(1m)
    expect case.add(["bo"]) fails e and e.message.starts_with("This case has closed")
    expect case.remove(["ann"]) fails e and e.message.starts_with("This case has closed")
  })
}

// Whether reading the case and starting it are both refused, just as for an id that was never used.
fn is_hidden(case: Sample, person: TestClient) -> Bool {
  replies = [case.id, "never-used"].map(id => {
    [person.post_call(Server.cases.get(id)), person.post_call(Server.reports.start(id))].map(
      reply => (reply.status(), copy reply.body)
    )
  })

  replies[0] == replies[1] and replies[0].all(it => it.0 == 404)
}

fn first_screen(person: TestClient) -> List<Text> {
  person.send(Server.cases.list()).map(it => copy it.id)
}

test "a case and its copy are each kept to their own class, even after closing" {
  play(() => {
    (original, (max, _)) = (silver_heron.drafted(), invited("max", :lead))
    (ann, _, cy, zed) = (joined("ann"), joined("bo"), joined("cy"), joined("zed"))
    second = original.duplicate()
    original.add(["ann", "bo"])
    second.add(["cy"])
    original.open()
    second.open()
    ann.send(Server.reports.start(original.id))
    if each(false, true) { original.close() }

    for stranger in [zed, max] {
      expect is_hidden(original, stranger) and is_hidden(second, stranger)
      expect first_screen(stranger).is_empty()
    }

    expect is_hidden(original, cy) and is_hidden(second, ann)
    expect first_screen(ann) == [original.id] and first_screen(cy) == [second.id]
  })
}

test "someone who is removed as they press Start finds no such case, until they're added again"
    with test_tabs {
  play(() => {
    (case, bo) = (silver_heron.drafted(), joined("bo"))
    case.add(["bo"])
    case.open()
    tab = bo.open_tab(case.address())
    tab.set_network(:late_request(2s))
    tab.click("Start my report")
    case.remove(["bo"])
    expect becomes_true(10s, () => tab.has_text(css("body"), "There's no such case."))
    expect is_hidden(case, bo) and case.class().is_empty()

    tab.set_network(:ok)
    case.add(["bo"])
    tab.visit(case.address())
    tab.click("Start my report")
    expect case.class() == ["bo working"]
  })
}

test "if a start races a removal, they end up in the class with a report, or outside it with none" {
  play(() => {
    (case, bo) = (silver_heron.drafted(), joined("bo"))
    case.add(["bo"])
    case.open()
    removal = case.placing(["bo"], false)
    simulate(only: [], () => {
      statuses = tasks.map_index(2, i => {
        if i == 0 { return bo.post_call(Server.reports.start(case.id)).status() }
        case.lead.post_call(removal).status()
      })

      if statuses[0] == 200 {
        expect statuses[1] == 400 and case.class() == ["bo working"]
        expect bo.send(Server.reports.mine(case.id)) is not none
      } else {
        expect statuses == [404, 200] and case.class().is_empty() and is_hidden(case, bo)
      }
    })
  })
}

test "nobody else changes a class, and an admin outside it can only read and close the case"
    with test_tabs {
  play(() => {
    (case, ann, _) = (silver_heron.drafted(), joined("ann"), joined("zed"))
    (admin, (max, _)) = (signed_in("admin"), invited("max", :lead))
    case.add(["ann"])
    case.open()
    ann.send(Server.reports.start(case.id))

    expect admin.send(Server.reports.start(case.id)) fails e and e.kind is :forbidden
    for name in ["admin", "zed"] {
      expect admin.send(case.placing([name], true)) fails e and e.kind is :forbidden
    }

    expect ann.send(case.placing(["zed"], true)) fails e and e.kind is :forbidden
    expect max.send(case.placing(["zed"], true)) fails e and e.kind is :not_found
    expect case.add(["zed", "lea"]) fails e and e.message.starts_with("You lead this case")
    expect case.class() == ["ann working"]
    expect not ann.open_tab(case.address()).is_visible("Choose the class")

    tab = admin.open_tab("/")
    expect tab.texts(css(".case-tile .badge")) == ["Not in the class"]
    tab.click("Silver Heron Garments")
    expect not tab.is_visible("Start my report") and not tab.is_visible("Choose the class")
    tab.click("Close and mark")
    tab.click("Close it")
    expect tab.texts(css(".stage")) == ["Closed"]
    expect_no_answers(case, admin)
  })
}

test "someone who never started is counted before closing, and gets no answers after it"
    with test_tabs {
  play(() => {
    (case, ann, bo, cy, _) =
      (silver_heron.drafted(), joined("ann"), joined("bo"), joined("cy"), joined("zed"))
    case.add(["ann", "bo", "cy"])
    case.open()
    for trainee in [ann, bo] { trainee.send(Server.reports.start(case.id)) }
    case.report(ann, 1, ["B1", "C1"])
    ann.send(Server.reports.set_handed_in(case.id, true))
    tab = case.lead.open_tab(case.address())
    expect tab.texts(css(".progress dt")) == ["Not started", "Still working", "Handed in"]
    expect tab.texts(css(".progress dd")) == ["1", "1", "1"]
    tab.click("Close and mark")
    expect tab.has_text(css("dialog"), "1 trainee is still working. 1 trainee hasn't started.")
    tab.click("Close it")

    marked = case.lead.send(Server.debrief.reports(case.id))
    expect marked.map(it => "{it.author}: {it.marks.credits()} of {it.marks.possible}").sorted()
      == ["ann: 1 of 5", "bo: 0 of 5"]
    expect_no_answers(case, cy)
    expect case.add(["zed"]) fails e and e.message.starts_with("This case has closed")
    expect case.remove(["cy"]) fails e and e.message.starts_with("This case has closed")
    expect not tab.is_visible("Choose the class")
  })
}

fn expect_no_answers(case: Sample, person: TestClient) {
  expect person.send(Server.notes.list(case.id)).is_empty()
  expect person.send(Server.debrief.reports(case.id)).is_empty()
}
