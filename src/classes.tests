// Each scene starts from Lea's sample.
import calls { ExportCall }
import tasks
import test_tabs { css }
import server/scenarios { TestClient, anonymous, becomes_true, checkpoint, wait }
import ../share/report { Link }
import ./account { joined, mailed_code, signed_in }
import ./cases
import ./debrief
import ./main { play }
import ./notes
import ./people { id_of, invited }
import ./reports
import ./requests
import ./reset
import ./stages

with scenarios

pub data Sample { lea: TestClient, id: Text }

pub fn sample() -> Sample {
  lea = invited("lea", :lead).0
  Sample { lea, id: lea.send(Server.cases.load_sample()) }
}

pub fn Sample.address(self) -> Text { "/cases/{@id}" }
pub fn Sample.open(self) { @lea.send(Server.stages.open(@id, none)) }
pub fn Sample.close(self) { @lea.send(requests.closing(@lea, @id)) }

pub fn Sample.duplicate(self) -> Sample {
  Sample { lea: @lea, id: @lea.send(Server.cases.duplicate(@id)) }
}

pub fn Sample.setting(self, names: [Str], are_in: Bool) -> ExportCall<()> {
  admin = signed_in("admin")
  Server.classes.set_members(@id, names.map(name => id_of(admin, name)), are_in)
}

pub fn Sample.add(self, names: [Str]) { @lea.send(@setting(names, true)) }
pub fn Sample.remove(self, names: [Str]) { @lea.send(@setting(names, false)) }

pub fn Sample.class(self) -> List<Text> {
  @lea.send(Server.reports.roster(@id)).map(it => "{it.name} {it.status.name}").sorted()
}

fn Sample.invite(self, name: Str) {
  @lea.send(Server.people.invite(name, "{name}@example.com", :trainee))
}

test "a lead adds and removes people, and going back to a draft keeps them" {
  play(() => {
    (case, _, _, _) = (sample(), joined("ann"), joined("bo"), joined("cy"))
    expect case.class().is_empty()
    case.add(["ann", "bo", "ann"])
    case.open()
    case.add(["bo", "cy"])
    case.remove(["bo", "admin"])
    case.lea.send(Server.stages.return_to_draft(case.id))
    expect case.class() == ["ann not_started", "cy not_started"]
    expect case.duplicate().class().is_empty()
  })
}

test "someone who has started can't be removed, and then nobody else is" {
  play(() => {
    (case, ann, _) = (sample(), joined("ann"), joined("bo"))
    case.add(["ann", "bo"])
    case.open()
    ann.send(Server.reports.start(case.id))
    finding = ann.send(Server.cases.get(case.id)).file.findings[0].id
    _ = ann.send(Server.reports.set_chosen(case.id, finding, true))
    written = ann.send(Server.reports.mine(case.id))

    expect case.remove(["bo", "ann"]) fails e
      and e.message == "ann has started a report, and so can't be removed."
    expect case.class() == ["ann working", "bo not_started"]
    expect ann.send(Server.reports.mine(case.id)) == written
  })
}

test "an invitation can be added before it's accepted, and a withdrawn one leaves the class" {
  play(() => {
    (case, ann, since) = (sample(), joined("ann"), checkpoint())
    case.add(["ann"])
    expect ann.send(Server.cases.list()).is_empty()
    expect ann.send(Server.cases.get(case.id)) fails e and e.kind is :not_found

    case.invite("di")
    case.invite("ed")
    case.add(["di", "ed"])
    stale = case.setting(["ed"], true)
    case.lea.send(Server.people.withdraw(id_of(case.lea, "ed")))
    expect case.lea.send(stale) fails e and e.message.contains("no account or invitation")
    case.open()
    expect case.class() == ["ann not_started", "di not_started"]

    case.invite("ed")
    anonymous().send(Server.reset.set_password(mailed_code("di", since), "a-password"))
    signed_in("di").send(Server.reports.start(case.id))
    expect case.class() == ["ann not_started", "di working"]
  })
}

test "a class doesn't change once its deadline has passed" {
  play(() => {
    (case, _, _) = (sample(), joined("ann"), joined("bo"))
    case.lea.send(Server.stages.open(case.id, Clock.now() + 1h))
    wait(59m)
    case.add(["ann"])
    wait(1m)
    expect case.add(["bo"]) fails e and e.message.starts_with("This case has closed")
    expect case.remove(["ann"]) fails e and e.message.starts_with("This case has closed")
  })
}

// Whether reading the case and starting it are both refused, just as for an id that was never used.
fn Sample.is_hidden_from(self, person: TestClient) -> Bool {
  replies = [@id, "never-used"].map(id => {
    [person.post_call(Server.cases.get(id)), person.post_call(Server.reports.start(id))].map(
      reply => (reply.status(), copy reply.body)
    )
  })

  replies[0] == replies[1] and replies[0].all(it => it.0 == 404)
}

fn first_screen(person: TestClient) -> List<Text> {
  person.send(Server.cases.list()).map(it => copy it.id)
}

test "a case and its copy are each kept to their own class, even after closing" {
  play(() => {
    (original, (max, _)) = (sample(), invited("max", :lead))
    (ann, _, cy, zed) = (joined("ann"), joined("bo"), joined("cy"), joined("zed"))
    second = original.duplicate()
    original.add(["ann", "bo"])
    second.add(["cy"])
    original.open()
    second.open()
    ann.send(Server.reports.start(original.id))
    if each(false, true) { original.close() }

    for stranger in [zed, max] {
      expect original.is_hidden_from(stranger) and second.is_hidden_from(stranger)
      expect first_screen(stranger).is_empty()
    }

    expect original.is_hidden_from(cy) and second.is_hidden_from(ann)
    expect first_screen(ann) == [original.id] and first_screen(cy) == [second.id]
  })
}

test "someone who is removed as they press Start finds no such case, until they're added again"
    with test_tabs {
  play(() => {
    (case, bo) = (sample(), joined("bo"))
    case.add(["bo"])
    case.open()
    tab = bo.open_tab(case.address())
    tab.set_network(:late_request(2s))
    tab.click("Start my report")
    case.remove(["bo"])
    expect becomes_true(10s, () => tab.has_text(css("body"), "There's no such case."))
    expect case.is_hidden_from(bo) and case.class().is_empty()

    tab.set_network(:ok)
    case.add(["bo"])
    tab.visit(case.address())
    tab.click("Start my report")
    expect case.class() == ["bo working"]
  })
}

test "if a start races a removal, they end up in the class with a report, or outside it with none" {
  play(() => {
    (case, bo) = (sample(), joined("bo"))
    case.add(["bo"])
    case.open()
    removal = case.setting(["bo"], false)
    simulate(only: [], () => {
      statuses = tasks.map_index(2, i => {
        if i == 0 { return bo.post_call(Server.reports.start(case.id)).status() }
        case.lea.post_call(removal).status()
      })

      if statuses[0] == 200 {
        expect statuses[1] == 400 and case.class() == ["bo working"]
        expect bo.send(Server.reports.mine(case.id)) is not none
      } else {
        expect statuses == [404, 200] and case.class().is_empty() and case.is_hidden_from(bo)
      }
    })
  })
}

test "nobody else changes a class, and an admin outside it can only read and close the case"
    with test_tabs {
  play(() => {
    (case, ann, _) = (sample(), joined("ann"), joined("zed"))
    (admin, (max, _)) = (signed_in("admin"), invited("max", :lead))
    case.add(["ann"])
    case.open()
    ann.send(Server.reports.start(case.id))

    expect admin.send(Server.reports.start(case.id)) fails e and e.kind is :forbidden
    for name in ["admin", "zed"] {
      expect admin.send(case.setting([name], true)) fails e and e.kind is :forbidden
    }

    expect ann.send(case.setting(["zed"], true)) fails e and e.kind is :forbidden
    expect max.send(case.setting(["zed"], true)) fails e and e.kind is :not_found
    expect case.add(["zed", "lea"]) fails e and e.message.starts_with("You lead this case")
    expect case.class() == ["ann working"]
    expect not ann.open_tab(case.address()).is_visible("Choose the class")

    tab = admin.open_tab("/")
    expect tab.texts(css(".case-tile .badge")) == ["Not in the class"]
    tab.click("Silver Heron Garments")
    expect not tab.is_visible("Start my report") and not tab.is_visible("Choose the class")
    tab.click("Close and mark")
    tab.click("Close it")
    expect tab.texts(css(".stage")) == ["Closed"]
    case.expect_no_answers_for(admin)
  })
}

test "someone who never started is counted before closing, and gets no answers after it"
    with test_tabs {
  play(() => {
    (case, ann, bo, cy, _) = (sample(), joined("ann"), joined("bo"), joined("cy"), joined("zed"))
    case.add(["ann", "bo", "cy"])
    case.open()
    for trainee in [ann, bo] { trainee.send(Server.reports.start(case.id)) }
    file = ann.send(Server.cases.get(case.id)).file
    hours =
      file.findings.filter(it => it.statement == "Operators work more than 60 hours a week")[0].id

    // These are B1 and C1.
    for source in file.sources[1..3] {
      link = Link { card: file.cards_from(source.id)[0].id, finding: hours }
      ann.send(Server.reports.set_cited(case.id, link, true))
    }

    ann.send(Server.reports.set_handed_in(case.id, true))
    tab = case.lea.open_tab(case.address())
    expect tab.texts(css(".progress dt")) == ["Not started", "Still working", "Handed in"]
    expect tab.texts(css(".progress dd")) == ["1", "1", "1"]
    tab.click("Close and mark")
    expect tab.has_text(css("dialog"), "1 trainee is still working. 1 trainee hasn't started.")
    tab.click("Close it")

    marked = case.lea.send(Server.debrief.reports(case.id))
    expect marked.map(it => "{it.author}: {it.marks.credits()} of {it.marks.possible}").sorted()
      == ["ann: 1 of 5", "bo: 0 of 5"]
    case.expect_no_answers_for(cy)
    expect case.add(["zed"]) fails e and e.message.starts_with("This case has closed")
    expect case.remove(["cy"]) fails e and e.message.starts_with("This case has closed")
    expect not tab.is_visible("Choose the class")
  })
}

fn Sample.expect_no_answers_for(self, person: TestClient) {
  expect person.send(Server.notes.list(@id)).is_empty()
  expect person.send(Server.debrief.reports(@id)).is_empty()
}
