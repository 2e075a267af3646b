// Helpers that read or work a case's screen, whichever case it shows.
import test_tabs { BrowserTab, css, role, TabStorageArea }

// Ticks or unticks a finding in a card's menu.
pub fn tick(tab: BrowserTab, menu: Str, finding: Str) {
  tab.click(menu)
  tab.click(finding)
  tab.press("escape")
}

// "Report" or "Follow up", for each finding in a report that's being written.
pub fn stances(tab: BrowserTab) -> List<Text> {
  tab.texts(css(".stance-switch [aria-pressed=true]"))
}

pub fn offers_undo(tab: BrowserTab) -> Bool { tab.is_visible(role(:button, "Undo")) }

// Whether these words are kept anywhere on the tab's device.
pub fn has_stored(tab: BrowserTab, words: Str) -> Bool {
  TabStorageArea.all.any(
    area => tab.stored_keys(area).any(key => tab.stored(area, key)?.contains(words) == true)
  )
}

// The labels of the next steps' fields.
pub const step_for_2: Str = "Next step for finding 2"
pub const step_for_4: Str = "Next step for finding 4"
