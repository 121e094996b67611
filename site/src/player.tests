// What the page tests do as a player would: open the page, click through it, and read the outlook.
import json
import test_tabs { BrowserTab, css, open_blank_tab, wait }
import ./rules/estate { Estate }

// Earlier versions of the game wrote these, each after three years of boots and lapdogs.
pub const save_before_courtesies: Str = embed "old_saves/before_courtesies.json"
pub const save_before_shifts: Str = embed "old_saves/before_shifts.json"

// Loads the page in a browser that already has this text saved. A plain first visit needs only
// `open_tab`.
pub fn open_page(
  save: Str? = none,
  size: (Int, Int)? = none,
  is_touch: Bool = false,
) -> BrowserTab {
  tab = open_blank_tab()
  if is_touch { tab.add_touch_screen() }
  if size is some((width, height)) { tab.resize(width, height) }
  if save is some(text) { write_save(tab, text) }
  tab.visit("/")
  tab
}

pub fn open_game(played: Estate) -> BrowserTab { open_page(json.encode(played)) }

pub fn open_phone(save: Str? = none) -> BrowserTab {
  open_page(save, size: (390, 800), is_touch: true)
}

pub fn read_save(tab: BrowserTab) -> Text { tab.stored(:local, "estate") else panic("no save") }

// A page that's open takes this for another tab's doing. None erases the save.
pub fn write_save(tab: BrowserTab, text: Str?) { tab.store(:local, "estate", text) }

// The bar's button takes two clicks within a second for one, so this pauses before each of those.
// Only the tests of double clicks press it by themselves.
pub fn click_through(tab: BrowserTab, steps: [Str]) {
  for step in steps {
    if step is "Close the year" | "Start again" { wait(1s) }
    tab.click(step)
  }
}

pub fn close_year(tab: BrowserTab) { click_through(tab, ["Close the year"]) }

// Each of the outlook's sums with its heading, such as "Wages −£435".
pub fn sums(tab: BrowserTab) -> List<Text> {
  tab.texts(css(".sums :is(dt, dd)")).chunks(2).map(pair => pair.join(" "))
}

// The figure under this heading, such as "−£435".
pub fn sum_under(tab: BrowserTab, heading: Str) -> Text {
  for sum in sums(tab) {
    if sum.strip_prefix("{heading} ") is some(figure) { return figure }
  }

  panic("the outlook has no such heading")
}
