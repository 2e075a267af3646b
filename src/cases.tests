import test_tabs { css, open_tab }
import server/scenarios { anonymous }
import ../share/case_file { CardDetails }
import ./authoring { FindingDetails }
import ./account { join_by_form, joined, signed_in }
import ./heron
import ./main { play }
import ./notes
import ./people { invited }

with scenarios

test "a lead starts a case, which nobody else's list has" with test_tabs {
  play(() => {
    tab = invited("lea", :lead).0.open_tab("/")
    tab.click("New case")
    tab.type("Factory", " ")
    tab.click("Start the draft")
    expect tab.is_visible("Name the factory, in up to 80 characters.")
    tab.type("Factory", "Heron Knitwear")
    tab.click("Start the draft")
    tab.visit("/")
    expect tab.texts(css(".case-tile h3")) == ["Heron Knitwear"]
    expect invited("max", :lead).0.send(Server.cases.list()).is_empty()
  })
}

test "a trainee isn't offered a new case, and is refused one" with test_tabs {
  play(() => {
    tab = open_tab("/")
    join_by_form(tab, "ann")
    expect tab.is_visible("Sign out") and not tab.is_visible("New case")

    creating = Server.cases.create(Briefing { factory: "Heron Knitwear" })
    expect joined("bo").send(creating) fails e and e.kind is :forbidden
    expect joined("cy").send(Server.cases.load_sample()) fails e and e.kind is :forbidden
    expect anonymous().send(creating) fails e and e.kind is :signed_out
  })
}

test "the evidence is grouped by source, and can be searched" with test_tabs {
  play(() => {
    case = heron.drafted()
    tab = case.lead.open_tab(case.address())
    expect tab.is_visible("6 cards from 3 sources")
    expect tab.texts(css(".source h3")) == ["Payroll", "Amina", "Floor walk"]
    expect tab.texts(css(".evidence-card h4")) == [
      "A1 March payroll", "A2 April payroll", "B1 Long days", "B2 The back door", "C1 Chained exit",
      "C2 First aid",
    ]

    tab.type("Search the evidence", "door amina")
    expect tab.texts(css(".source h3")) == ["Amina"]
    expect tab.texts(css(".evidence-card h4")) == ["B2 The back door"]
    tab.type("Search the evidence", "door\u{3000}amina")  // the space of a Japanese keyboard
    expect tab.texts(css(".evidence-card h4")) == ["B2 The back door"]
    tab.type("Search the evidence", "boiler")
    expect tab.is_visible("No card mentions “boiler”.")
  })
}

test "a lead loads the sample, renames it and deletes it" with test_tabs {
  play(() => {
    tab = invited("lea", :lead).0.open_tab("/")
    tab.click("Load a sample case")
    expect tab.is_visible("18 cards from 6 sources")

    tab.click("More for this case")
    tab.click("Edit the briefing")
    tab.type("Factory", "Gray Heron")
    tab.type("Most cards that one finding may cite", "1")
    tab.click("Save")
    expect tab.is_visible("Choose a number from 2 to 12.")
    tab.type("Most cards that one finding may cite", "2")
    tab.click("Save")
    expect tab.texts(css("h1")) == ["Gray Heron"]

    tab.click("More for this case")
    tab.click("Delete the draft")
    tab.click("Delete it")
    expect tab.address() == "/" and tab.count(css(".case-tile")) == 0
  })
}

test "a copy has the same file and notes, and only the case's lead can make one" with test_tabs {
  play(() => {
    case = heron.drafted()
    tab = case.lead.open_tab(case.address())
    tab.click("More for this case")
    tab.click("Copy to a new draft")
    id = copy case.lead.send(Server.cases.list())[0].id
    expect id != case.id and tab.address() == "/cases/{id}"
    expect case.lead.send(Server.cases.get(id)).file
      == case.lead.send(Server.cases.get(case.id)).file
    expect case.lead.send(Server.notes.list(id)) == case.lead.send(Server.notes.list(case.id))
    expect invited("max", :lead).0.send(Server.cases.duplicate(case.id)) fails e
      and e.kind is :not_found
  })
}

test "the first screen says where each person stands with a case" with test_tabs {
  play(() => {
    (case, ann) = heron.reported_on()
    _ = heron.drafted_by(case.lead, "Egret Denim")
    people = [case.lead, ann, signed_in("bo"), case.classmate("di")]
    standings = people.map(person => person.open_tab("/").texts(css(".case-tile .badge")))
    expect standings == [["3 reports", "6 cards"], ["In progress"], ["Handed in"], ["Not started"]]
    expect case.lead.open_tab("/").texts(css(".shelf h2, .shelf h3"))
      == ["Open now", "Heron Knitwear", "Your drafts", "Egret Denim"]

    case.close()
    expect ann.open_tab("/").texts(css(".shelf h2")) == ["Closed"]
    afterward = people.map(person => person.open_tab("/").texts(css(".case-tile .badge")))
    expect afterward == [["6 cards", "3 reports"], ["1 of 2 credits"], ["2 of 2 credits"], []]
    expect ann.open_tab("/").texts(css(".when")) == ["Closed Mar 1, 2027"]
  })
}

test "the findings that a trainee is sent don't show when each was written" {
  play(() => {
    case = heron.drafted()
    source = case.lead.send(Server.cases.get(case.id)).file.sources[0].id
    details = CardDetails { source, title: "May payroll", evidence: "Unpaid" }
    card_before = case.lead.send(Server.authoring.add_card(case.id, details))
    written = List.filled_by(16, n => {
      case.lead.send(Server.authoring.add_finding(case.id, FindingDetails { statement: "No. {n}" }))
    })

    card_after = case.lead.send(Server.authoring.add_card(case.id, details))
    case.open()

    sent = case.classmate("ann").send(Server.cases.get(case.id)).file.findings.map(it => it.id)
    by_id = sent.filter(id => written.has(id)).sorted_by(id => Int(id))
    expect by_id.size == 16 and by_id != written and by_id != written.reversed()

    // A gap here would show which cards were written straight after a finding.
    expect Int(card_after) == Int(card_before) + 1
  })
}
