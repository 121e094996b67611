// Games in progress, for page tests to begin from.
import json
import test_tabs { BrowserTab, open_blank_tab, open_tab, wait }
import ./rules/estate { Estate }

pub fn open_game(saved: Estate) -> BrowserTab {
  tab = open_tab("/")
  tab.store(:local, "estate", json.encode(saved))
  tab
}

// A first visit, on a touch screen.
pub fn open_phone() -> BrowserTab {
  tab = open_blank_tab()
  tab.add_touch_screen()
  tab.resize(390, 800)
  tab.visit("/")
  tab
}

// Without the pause, this and an earlier click would be a double click.
pub fn close_year(tab: BrowserTab) {
  wait(1s)
  tab.click("Close the year")
}
