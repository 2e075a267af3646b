// The pages of a closed case. heron.tests has the notes and the reports behind these figures.
import test_tabs { css }
import server/scenarios { becomes_true }
import ./account { signed_in }
import ./heron
import ./main { play }
import ./reports

with scenarios, test_tabs

test "a trainee's open report turns into their marks when the case closes" {
  play(() => {
    (case, ann) = heron.reported_on()
    tab = ann.open_tab(case.address())
    expect not tab.received_text().contains("Lea's view")
    case.close()
    expect becomes_true(5s, () => tab.texts(css(".stats dd")) == ["1 of 2", "1", "1", "1"])

    expect tab.texts(css(".reported h3"))
      == ["Hours are too long", "Wages are too low", "Children are employed"]
    expect tab.texts(css(".reported .beam"))
      == ["Corroborated", "Rests on one source", "Unsupported"]
    expect tab.texts(css(".reported .pillar")) == ["A1", "B1", "A1 A2"]
    expect tab.count(css(".reported .gap")) == 3
    expect tab.texts(css(".held b")) == ["A1", "B1", "A1", "A2"]
    expect tab.texts(css(".stray b")) == ["C2", "B1", "C2"]
    expect tab.texts(css(".unused b")) == ["A2"]
    expect tab.has_text(css("body"), "The whole file has only one source for this")

    expect tab.texts(css(".overlooked h3")) == ["An exit is locked"]
    expect tab.texts(css(".overlooked .pillar")) == ["B2", "C1"]
    expect tab.texts(css(".overlooked .explanation")) == ["The lead's note: Lea's view on safety."]
  })
}

test "two cards from one source earn nothing, and the debrief shows the second source" {
  play(() => {
    (case, _) = heron.reported_on()
    case.close()
    tab = signed_in("cy").open_tab(case.address())
    expect tab.texts(css(".stats dd")) == ["0 of 2", "1", "0", "1"]
    expect tab.texts(css(".reason"))
      == ["All of the support cited is from one source. The file has a second."]
    expect tab.texts(css(".unused b")) == ["B1"]
  })
}

test "an empty report overlooks everything, and a full one nothing" {
  play(() => {
    (case, _) = heron.reported_on()
    di = case.joined_and_started("di")
    case.close()
    (empty, full) = (di.open_tab(case.address()), signed_in("bo").open_tab(case.address()))
    expect empty.texts(css(".stats dd")) == ["0 of 2", "0", "0", "2"]
    expect empty.is_visible("This report has no findings.")
    expect full.texts(css(".stats dd")) == ["2 of 2", "0", "0", "0"]
    expect full.is_visible("None. Every one of them is in this report.")
  })
}

test "someone who had no part in a closed case is told why there's nothing to see" {
  play(() => {
    (case, _) = heron.reported_on()
    di = case.classmate("di")
    case.close()
    tab = di.open_tab(case.address())
    expect tab.is_visible(
      "This case has closed. Its marks and notes are only for those who took part."
    )
  })
}

test "the lead sees how the class did, finding by finding and report by report" {
  play(() => {
    (case, _) = heron.reported_on()
    _ = (case.joined_and_started("di"), case.joined_and_started("ed"))
    case.close()
    tab = case.lead.open_tab(case.address())
    expect tab.texts(css(".stats dd")) == ["5", "0.6 of 2", "1"]
    expect tab.texts(css(".legend")) == [
      "2 corroborated 1 on one source 2 overlooked it",
      "1 on one source 4 rightly left it out",
      "1 corroborated 4 overlooked it",
      "1 unsupported 4 rightly left it out",
    ]
    expect tab.count(css(".bar span")) == 20 and tab.count(css(".bar .outcome-corroborated")) == 3

    expect tab.texts(css("td a")) == ["bo", "ann", "cy", "di", "ed"]
    expect tab.texts(css("td:not(:first-child)")).chunks(5).map(row => row.join(" "))
      == ["2 0 0 0 0", "1 1 1 1 3", "0 1 0 1 0", "0 0 0 2 0", "0 0 0 2 0"]
  })
}

test "a trainee reads a classmate's report, but only after closing" {
  play(() => {
    (case, ann) = heron.reported_on()
    cy = case.lead.send(Server.reports.roster(case.id)).filter(it => it.name == "cy")[0].id
    for reader in [ann, case.lead] {
      early = reader.open_tab("{case.address()}/reports/{cy}")
      expect early.is_visible("Reports are only shown after closing, to those who took part.")
    }

    case.close()
    tab = ann.open_tab(case.address())
    tab.click("The whole class")
    tab.click("cy")
    expect tab.texts(css("h1")) == ["cy's report"]
    expect tab.texts(css(".stats dd")) == ["0 of 2", "1", "0", "1"]
    tab.click("The whole class")
    expect tab.is_visible("Report by report")
  })
}

test "a case that nobody started has no averages" {
  play(() => {
    case = heron.opened()
    case.close()
    expect case.lead.open_tab(case.address()).is_visible("Nobody took part in this case.")
  })
}
