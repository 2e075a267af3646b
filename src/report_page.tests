// The page on which a trainee builds a report.
import test_tabs { css, wait }
import server/scenarios { becomes_true }
import ../share/report { Link }
import ./account { signed_in }
import ./heron
import ./main { play }
import ./screen { tick }

with scenarios, test_tabs

test "a trainee starts a report, and sees how many sources they've cited" {
  play(() => {
    case = heron.opened()
    tab = case.classmate("ann").open_tab("/")
    tab.click("Heron Knitwear")
    expect tab.is_visible("The file has 6 cards from 3 sources, and 4 possible findings.")
    tab.click("Start my report")

    tick(tab, "A1: Cite for", "2. Wages are too low")
    tick(tab, "A2: Cite for", "2. Wages are too low")
    tick(tab, "C2: Cite for", "3. An exit is locked")
    tick(tab, "A1: Cite for", "3. An exit is locked")
    tab.click("Add finding 4")
    expect tab.is_visible("3 findings, saved as you go")
    expect tab.texts(css(".side-finding h3"))
      == ["Wages are too low", "An exit is locked", "Children are employed"]
    expect tab.texts(css(".other-findings h3")) == ["Hours are too long"]
    expect tab.texts(css(".spread"))
      == ["2 cards from 1 source", "2 cards from 2 sources", "No cards"]
    expect tab.texts(css(".spread.warning")) == ["2 cards from 1 source", "No cards"]

    tab.click("Take A1 off finding 3")
    tab.click("Drop finding 2")
    expect tab.texts(css(".card-chip b")) == ["C2"]
    expect case.report_of(signed_in("ann")).citations
      == Set.of([Link { card: case.first_aid, finding: case.exit }])
  })
}

test "a trainee is told when a finding has all the cards that it may" {
  play(() => {
    case = heron.opened()
    ann = case.joined_and_started("ann")
    case.cite(ann, case.hours, [case.march, case.april, case.long_days])
    tab = ann.open_tab(case.address())
    expect tab.is_visible("3 cards from 2 sources, which is the most cards allowed")
    tick(tab, "C1: Cite for", "1. Hours are too long")
    expect tab.has_text(css("body"), "A finding can cite at most 3 cards in this case.")
    expect tab.texts(css(".card-chip b")) == ["A1", "A2", "B1"]
  })
}

test "handing in hides the controls on every device, until it's taken back" {
  play(() => {
    case = heron.opened()
    ann = case.joined_and_started("ann")
    case.cite(ann, case.hours, [case.march])
    (laptop, phone) = (ann.open_tab(case.address()), ann.open_tab(case.address(), browser: "phone"))
    laptop.click("Hand it in")
    expect becomes_true(5s, () => phone.is_visible("Take it back"))
    expect not phone.is_visible("A1: Cite for") and not phone.is_visible("Drop finding 1")

    wait(1s)
    phone.click("Take it back")
    expect phone.is_visible("A1: Cite for") and phone.is_visible("Drop finding 1")
  })
}

test "a citation is saved, whatever the network does" {
  play(() => {
    case = heron.opened()
    ann = case.joined_and_started("ann")
    tab = ann.open_tab(case.address())
    tab.set_network(each(:lost_request(1), :lost_reply(1), :repeat(5s)))
    tick(tab, "A1: Cite for", "1. Hours are too long")
    wait(45s)
    expect tab.texts(css(".card-chip b")) == ["A1"]
    expect case.report_of(ann).cards_for(case.hours) == [case.march]
  })
}

test "a citation that arrives after closing is refused, and the trainee is told" {
  play(() => {
    case = heron.opened()
    ann = case.joined_and_started("ann")
    tab = ann.open_tab(case.address())
    tab.set_network(:late_request(1s))
    tick(tab, "A1: Cite for", "1. Hours are too long")
    case.close()
    expect becomes_true(
      5s,
      () => tab.has_text(css("body"), "This case has closed, so nothing in it can change."),
    )
    expect case.report_of(ann).citations.is_empty()
  })
}

test "a tick shows at once, and goes back if it can't be saved" {
  play(() => {
    case = heron.opened()
    tab = case.joined_and_started("ann").open_tab(case.address())
    tab.set_network(:offline)
    tick(tab, "B2: Cite for", "3. An exit is locked")
    expect tab.texts(css(".evidence-card .finding-number")) == ["Finding 3"]
    wait(1m)
    expect tab.count(css(".evidence-card .finding-number")) == 0
    expect tab.has_text(css("body"), "The server can't be reached")
  })
}
