// Each person's totals on the People screen, from the sample and a copy of it.
import test_tabs { BrowserTab, css, wait }
import server/scenarios { becomes_true }
import ./account { signed_in }
import ./main { play }
import ./reports
import ./silver_heron { Sample }

with scenarios, test_tabs

fn people_tab(case: Sample) -> BrowserTab { case.lead.open_tab("/people") }

fn column(tab: BrowserTab, number: Int) -> List<Text> {
  tab.texts(css("tbody td:nth-child({number})"))
}

fn names(tab: BrowserTab) -> Text { column(tab, 1).join(" ") }

// Cases, Credits and Score.
fn row(tab: BrowserTab, name: Str) -> Text {
  at = column(tab, 1).find(name) else panic("not listed")
  [5, 6, 7].map(number => copy column(tab, number)[at]).join(", ")
}

// The names with the lowest first, and then with the highest first.
fn sorted_by(tab: BrowserTab, header: Str) -> List<Text> {
  tab.click(css("th button", text: header))
  ascending = names(tab)
  tab.click(css("th button", text: header))
  [ascending, names(tab)]
}

test "totals add up the cases that someone started, and being in the class isn't enough" {
  play(() => {
    first = silver_heron.opened()
    first.remove(["cy"])
    second = first.run_again(["ann", "bo"])
    (ann, bo) = (first.started_by("ann"), first.started_by("bo"))
    first.report_the_five(ann)
    first.follow_up(ann, 4, ["A1"])
    first.follow_up(ann, 6, ["F2"])
    first.follow_up(ann, 9, ["C2"])
    first.report(bo, 1, ["B1", "C1"])
    second.report_the_five(second.started_by("ann"))
    first.close()
    second.close()

    tab = people_tab(first)
    expect tab.texts(css("th button"))[4..] == ["Cases", "Credits", "Score"]
    expect ["ann", "bo", "cy", "lea"].map(name => row(tab, name))
      == ["2, 10 of 10, 23 of 26", "1, 1 of 5, 2 of 13", "0, —, —", "0, —, —"]
  })
}

test "a case that doesn't score judgment adds to neither side of the score" {
  play(() => {
    first = silver_heron.opened()
    second = first.run_again(["ann", "bo"], scores_judgment: false)
    expect first.tab_for(signed_in("ann"))
      .has_text(css(".rule-guide"), "It earns a credit if you report it.")
    expect second.tab_for(signed_in("ann")).has_text(css(".rule-guide"), "It earns a credit.")
    first.report_the_five(first.started_by("ann"))
    second.report(second.started_by("ann"), 1, ["B1", "C1"])
    second.report_the_five(second.started_by("bo"))
    first.close()
    second.close()

    tab = people_tab(first)
    expect [row(tab, "ann"), row(tab, "bo")] == ["2, 6 of 10, 10 of 13", "1, 5 of 5, —"]
  })
}

test "a score can be negative, an empty report counts, and someone who is disabled keeps theirs" {
  play(() => {
    case = silver_heron.opened()
    (bo, _) = (case.started_by("bo"), case.started_by("cy"))
    for number in 1..=10 { case.report(bo, number, []) }
    bo.send(Server.reports.set_handed_in(case.id, true))
    case.close()

    tab = people_tab(case)
    expect [row(tab, "bo"), row(tab, "cy")] == ["1, 0 of 5, −20 of 13", "1, 0 of 5, 0 of 13"]
    tab.click("Change bo@example.com")
    tab.click("Disable")
    expect column(tab, 4)[2] == "Disabled" and row(tab, "bo") == "1, 0 of 5, −20 of 13"

    // A dash isn't a zero, so it doesn't come between these.
    expect sorted_by(tab, "Score").map(order => Text(order[..5])) == ["bo cy", "cy bo"]
  })
}

test "an open case adds nothing, until its deadline passes while the screen is open" {
  play(() => {
    first = silver_heron.opened()
    ann = first.started_by("ann")
    first.report_the_five(ann)
    first.close()
    tab = people_tab(first)
    expect row(tab, "ann") == "1, 5 of 5, 10 of 13"

    second = first.run_again(["ann"], deadline: Clock.now() + 5m)
    second.report_the_five(second.started_by("ann"))
    ann.send(Server.reports.set_handed_in(second.id, true))
    wait(4m)
    expect row(tab, "ann") == "1, 5 of 5, 10 of 13"
    expect becomes_true(70s, () => row(tab, "ann") == "2, 10 of 10, 20 of 26")
  })
}

test "Credits and Score sort by the share earned, with the dashes last" {
  play(() => {
    first = silver_heron.opened()
    second = first.run_again(["ann", "cy"])
    first.report_the_five(first.started_by("ann"))
    second.report(second.started_by("ann"), 1, ["B1", "C1"])
    bo = first.started_by("bo")
    first.report(bo, 1, ["B1", "C1"])
    first.report(bo, 3, ["A2", "D1"])
    first.report(bo, 5, ["D3", "F1"])
    first.report(bo, 8, ["D2", "E2"])
    first.report(bo, 2, [])
    first.report(bo, 7, [])

    // Cy has fewer points than Ann, and a higher share.
    has_cy = each(false, true)
    if has_cy { second.report_the_five(second.started_by("cy")) }
    first.close()
    second.close()

    tab = people_tab(first)
    expect [row(tab, "ann"), row(tab, "bo")] == ["2, 6 of 10, 12 of 26", "1, 4 of 5, 4 of 13"]
    if has_cy {
      expect sorted_by(tab, "Score").map(order => Text(order[..9])) == ["bo ann cy", "cy ann bo"]
    } else {
      expect sorted_by(tab, "Credits").map(order => Text(order[..6])) == ["ann bo", "bo ann"]
      expect sorted_by(tab, "Score").map(order => Text(order[..6])) == ["bo ann", "ann bo"]
      expect sorted_by(tab, "Cases")[1].starts_with("ann bo")
    }
  })
}

test "the search doesn't look in the totals, and the list for choosing a class has none" {
  play(() => {
    first = silver_heron.opened()
    first.report_the_five(first.started_by("ann"))
    first.close()
    tab = people_tab(first)
    tab.type("Search", "ann@")
    expect names(tab) == "ann" and row(tab, "ann") == "1, 5 of 5, 10 of 13"
    tab.type("Search", "1")
    expect not tab.is_visible("ann@example.com")

    choosing = first.run_again([]).tab_for(first.lead)
    choosing.click("Choose the class")
    expect choosing.texts(css("dialog th button")) == ["Name", "Role", "Account"]
  })
}

test "an admin who had no part in a case sees no totals from it, and is told what's counted" {
  play(() => {
    case = silver_heron.opened()
    case.report_the_five(case.started_by("ann"))
    case.close()
    tab = signed_in("admin").open_tab("/people")
    expect row(tab, "ann") == "0, —, —"
    expect tab.has_text(css("main"), "the closed cases that you led or took part in")
  })
}
