// What the page tests do as a player would: open the page on a save, and close a year.
import json
import test_tabs { BrowserTab, open_blank_tab, wait }
import ./rules/estate { Estate }

// Earlier versions of the game wrote these, each after three years of boots and lapdogs.
pub const save_before_courtesies: Str = embed "old_saves/before_courtesies.json"
pub const save_before_shifts: Str = embed "old_saves/before_shifts.json"

// Loads the page in a browser that already has this text saved. A plain first visit needs only
// `open_tab`.
pub fn open_page(
  save: Str? = none,
  size: (Int, Int)? = none,
  is_touch: Bool = false,
) -> BrowserTab {
  tab = open_blank_tab()
  if is_touch { tab.add_touch_screen() }
  if size is some((width, height)) { tab.resize(width, height) }
  if save is some(text) { write_save(tab, text) }
  tab.visit("/")
  tab
}

pub fn open_game(played: Estate) -> BrowserTab { open_page(json.encode(played)) }

pub fn open_phone(save: Str? = none) -> BrowserTab {
  open_page(save, size: (390, 800), is_touch: true)
}

pub fn read_save(tab: BrowserTab) -> Text { tab.stored(:local, "estate") else panic("no save") }

// A page that's open takes this for another tab's doing. None erases the save.
pub fn write_save(tab: BrowserTab, text: Str?) { tab.store(:local, "estate", text) }

// Without the pause, this and an earlier click would be a double click.
pub fn close_year(tab: BrowserTab) {
  wait(1s)
  tab.click("Close the year")
}
