// The editor, in which a lead writes a case and her notes on it.
import test_tabs { BrowserTab, css, wait }
import server/scenarios
import ../share/briefing { Briefing }
import ./authoring { FindingDetails }
import ./cases
import ./heron
import ./main { play }
import ./people { invited }
import ./screen { tick }

with scenarios, test_tabs

fn choose(tab: BrowserTab, name: Str, change: Str) {
  wait(1s)
  tab.click("Change {name}")
  tab.click(change)
}

fn write_card(tab: BrowserTab, source: Str, title: Str) {
  tab.click("Add a card to {source}")
  tab.type("Title", title)
  tab.type("What the auditor sees or hears", "Seventy hours.")
  tab.click("Save")
}

test "a lead writes a case, and sees a finding gain support source by source" {
  play(() => {
    lea = invited("lea", :lead).0
    tab = lea.open_tab("/cases/{lea.send(Server.cases.create(Briefing { factory: "Heron" }))}")
    for name in ["Payroll", "Gate log"] {
      tab.click("Add a source")
      tab.type("Name", name)
      tab.click("Save")
    }

    write_card(tab, "Gate log", "Late exits")
    write_card(tab, "Payroll", "March")
    write_card(tab, "Payroll", "April")
    tab.click("Add a finding")
    tab.type("Finding", "Hours are too long")
    tab.click("Save")
    expect tab.texts(css(".verdict")) == ["No evidence"]

    tick(tab, "A1: Supports", "1. Hours are too long")
    tick(tab, "A2: Supports", "1. Hours are too long")
    expect tab.texts(css(".verdict")) == ["Only one source"]
    tick(tab, "B1: Supports", "1. Hours are too long")
    tick(tab, "A1: Supports", "1. Hours are too long")
    expect tab.texts(css(".verdict")) == ["Well supported"]
    expect tab.texts(css(".card-chip")) == ["A2 April", "B1 Late exits"]
  })
}

test "the editor shows each finding's support, and each card's findings" {
  play(() => {
    case = heron.drafted()
    tab = case.lead.open_tab(case.address())
    expect tab.texts(css(".verdict"))
      == ["Well supported", "Only one source", "Well supported", "No evidence"]
    expect tab.texts(css(".spread"))
      == ["3 cards from 2 sources", "2 cards from 1 source", "2 cards from 2 sources", "No cards"]
    expect tab.texts(css(".evidence-card .finding-number"))
      == [1, 2, 1, 2, 1, 3, 3].map(n => "Finding {n}")
  })
}

test "the editor warns that the cards' order shows, and that a reload loses an explanation" {
  play(() => {
    case = heron.drafted()
    tab = case.lead.open_tab(case.address())
    expect tab.has_text(css("main"), "writing finding by finding hints at your notes")
    if each(false, true) {
      choose(tab, "Wages are too low", "Edit")
    } else {
      tab.click("Add a finding")
    }

    expect tab.has_text(css("dialog"), "a reload loses it until it's saved")
  })
}

test "a lead edits and deletes, and is told why when she can't" {
  play(() => {
    case = heron.drafted()
    tab = case.lead.open_tab(case.address())
    choose(tab, "Amina", "Edit")
    tab.type("Name", "payroll")
    tab.click("Save")
    expect tab.is_visible("This case already has a source with that name.")
    tab.type("Name", "Rina")
    tab.click("Save")

    choose(tab, "Rina", "Delete")
    tab.click("Delete it")
    expect tab.is_visible("That source still has cards. Move or delete them first.")

    choose(tab, "April payroll", "Edit")
    tab.type("Source", "B. Rina")
    tab.click("Save")
    choose(tab, "Chained exit", "Delete")
    tab.click("Delete it")
    choose(tab, "Children are employed", "Delete")
    tab.click("Delete it")
    expect tab.texts(css(".verdict")) == ["Well supported", "Well supported", "Only one source"]

    choose(tab, "Wages are too low", "Edit")
    expect tab.value("Your explanation") == "Lea's view on pay."
    tab.type("Your explanation", "Add up the rows.")
    tab.click("Save")
    expect case.lead.send(Server.notes.list(case.id))[1].explanation == "Add up the rows."
  })
}

test "a card is added once, whatever the network does" {
  play(() => {
    case = heron.drafted()
    tab = case.lead.open_tab(case.address())
    tab.set_network(each(:lost_request(1), :lost_reply(1), :repeat(5s)))
    write_card(tab, "Amina", "Night shift")
    wait(45s)
    expect tab.is_visible("7 cards from 3 sources") and tab.is_visible("B3 Night shift")
  })
}

test "a draft isn't deleted along with a finding that was written after the lead was asked" {
  play(() => {
    case = heron.drafted()
    tab = case.lead.open_tab(case.address())
    tab.click("More for this case")
    tab.click("Delete the draft")
    late = FindingDetails { statement: "Wages are late", explanation: "See the payslips' dates." }
    _ = case.lead.send(Server.authoring.add_finding(case.id, late))
    wait(2s)
    tab.click("Delete it")
    expect case.lead.send(Server.cases.list()).size == 1
  })
}
