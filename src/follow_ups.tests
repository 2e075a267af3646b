// Following a finding up, in place of reporting it.
import test_tabs { BrowserTab, css, wait }
import server/scenarios { TestClient }
import ./heron { Heron }
import ./main { play }
import ./notes { tick }
import ./reports

with scenarios, test_tabs

// Ann has cited A1 for finding 2, and follows it up.
fn following_up() -> (Heron, TestClient) {
  case = heron.opened()
  ann = case.started_by("ann")
  case.cite(ann, case.wages, [case.march])
  case.switch(ann, case.wages, :follow_up)
  (case, ann)
}

pub fn stances(tab: BrowserTab) -> List<Text> {
  tab.texts(css(".stance-switch [aria-pressed=true]"))
}

test "a finding begins as Report, one press switches it, and citing doesn't" {
  play(() => {
    case = heron.opened()
    ann = case.started_by("ann")
    tab = ann.open_tab(case.address())
    tab.click("Add finding 1")
    tick(tab, "A1: Cite for", "2. Wages are too low")
    expect stances(tab) == ["Report", "Report"]

    tab.click("Follow up finding 2")
    tick(tab, "A2: Cite for", "2. Wages are too low")
    expect stances(tab) == ["Report", "Follow up"]
    expect tab.texts(css(".spread.warning")) == ["No cards"]
    expect case.report_of(ann).follow_ups == Set.of([case.wages])

    tab.click("Report finding 2")
    expect case.report_of(ann).follow_ups.is_empty()
    expect tab.texts(css(".card-chip b")) == ["A1", "A2"]
  })
}

test "a switch shows at once, and goes back if it can't be saved" {
  play(() => {
    (case, ann) = following_up()
    tab = ann.open_tab(case.address())
    tab.set_network(:offline)
    tab.click("Report finding 2")
    expect stances(tab) == ["Report"]
    wait(1m)
    expect stances(tab) == ["Follow up"]
  })
}

test "a follow-up has the same limit on cards, and is locked with its report" {
  play(() => {
    (case, ann) = following_up()
    expect case.cite(ann, case.wages, [case.april, case.long_days, case.back_door]) fails e
      and e.message.contains("at most 3 cards")
    expect case.switch(ann, case.hours, each(:report, :follow_up)) fails e
      and e.message.contains("isn't in your report")

    ann.send(Server.reports.set_handed_in(case.id, true))
    expect case.switch(ann, case.wages, :report) fails e and e.message.contains("Take it back")
    tab = ann.open_tab(case.address())
    expect stances(tab).is_empty() and tab.texts(css(".stance")) == ["Follow up"]
  })
}

test "following up is refused and isn't offered unless the case scores judgment" {
  play(() => {
    (case, ann) = heron.reported_on()
    expect case.switch(ann, case.wages, :follow_up) fails e
      and e.message.contains("doesn't score judgment")
    expect not ann.open_tab(case.address()).screen().contains("Follow up")
  })
}
