// What's typed in a dialog isn't lost by accident.
import test_tabs { BrowserTab, css, wait }
import server/scenarios
import ./heron
import ./main { play }

with scenarios, test_tabs

test "a finding that's being written is still there when a tablet is turned upright" {
  play(() => {
    case = heron.drafted()
    tab = case.lead.open_tab(case.address())
    tab.resize(1180, 820)
    tab.click("Add a finding")
    tab.type("Finding", "Wages are late")
    tab.resize(820, 1180)
    tab.click("Save")
    expect case.seen_draft().value.file.findings.size == 5
  })
}
