import test_tabs { BrowserTab, css, open_tab }
import ../player { click_through }

with test_tabs

fn figures(tab: BrowserTab, selector: Str) -> List<Int> {
  tab.texts(css(selector)).map(text => text.to_int() else panic("it isn't a number"))
}

test "the bells of 8 am are the worst served in 1890, whatever the player rings" {
  tab = open_tab("/")
  tab.click("Staff")
  before = tab.texts(css(".rush-hours .sr-only"))
  expect before.size == 16 and before[2] == "8 am: 62 late, 6 missed"
  expect figures(tab, ".figure-late")[2] == 62 and figures(tab, ".figure-missed")[2] == 6
  tab.click("Ring every bell at once")
  expect tab.texts(css(".rush-hours .sr-only")) == before
}

// With nobody early, the treats and the repairs are missed too, but the outlook leaves those out.
test "the hours add up to the outlook's late and missed bells" {
  tab = open_tab("/")
  click_through(tab, [
    "Buy Water taps",
    "Courtesies",
    "Offer polished boots",
    "Staff",
    "Dismiss Bert",
  ])
  for name in ["Ada", "Bess", "Albert", "Dot"] { tab.type("{name}'s shift", "Late, 2pm–10pm") }
  (late, missed) = (figures(tab, ".figure-late").sum(), figures(tab, ".figure-missed").sum())
  expect missed > 0
    and tab.texts(css(".late-count, .missed-count")) == ["{late} late", "{missed} missed"]
}

test "an empty house has no late or missed bells in any hour" {
  tab = open_tab("/")
  tab.click("Staff")
  tab.type("Fee", "60")
  expect figures(tab, ".figure-late, .figure-missed") == List.filled(32, 0)
}
