// Games in progress, for page tests to begin from.
import json
import test_tabs { BrowserTab, open_blank_tab, open_tab, wait }
import ./rules/estate { Estate }
import ./rules/inventions { Invention }
import ./rules/staff { Role }

// A manager who replaces whoever leaves, buys each invention as soon as possible, and keeps at
// least ten rooms let.
pub fn modernized_until(year: Int) -> Estate {
  var played = Estate()
  keep_nine_servants(edit played)
  played.set_offered(:boots, true)
  while played.year() < year and not played.is_over() {
    for invention in Invention.all { played.order(invention) }
    played.fee = played.regulars.map(guest => played.most_paid_by(guest)).sorted()[2].clamp(5, 60)
    played.close_year()
    if not played.is_over() { keep_nine_servants(edit played) }
  }

  played
}

pub fn keep_nine_servants(edit played: Estate) {
  for (role, wanted) in [
    (Role.maid, 5),
    (Role.footman, 2),
    (Role.laundress, 1),
    (Role.odd_man, 1),
  ] {
    for _ in played.household.count(role)..wanted { played.household.hire(role) }
  }
}

pub fn open_game(saved: Estate) -> BrowserTab {
  tab = open_tab("/")
  tab.store(:local, "estate", json.encode(saved))
  tab
}

// A first visit, on a touch screen.
pub fn open_phone() -> BrowserTab {
  tab = open_blank_tab()
  tab.add_touch_screen()
  tab.resize(390, 800)
  tab.visit("/")
  tab
}

// Without the pause, this and an earlier click would be a double click.
pub fn close_year(tab: BrowserTab) {
  wait(1s)
  tab.click("Close the year")
}
