import test_tabs { BrowserTab, css, open_tab }

with test_tabs

fn play(steps: [Str]) -> BrowserTab {
  tab = open_tab("/")
  for step in steps { tab.click(step) }
  tab
}

fn boast(comfort: Str) -> Text { "Put {comfort} in the brochure" }

fn upkeep(tab: BrowserTab) -> Text { tab.texts(css(".sums dd"))[2] }

// The outlook has to name it, and no other entry in the open drawer may be ticked.
fn expect_brochure(tab: BrowserTab, comfort: Str) {
  expect tab.texts(css(".brochure"))
    == ["Of the upkeep, £50 is for a brochure that boasts of {comfort}."]
  expect tab.is_checked(boast(comfort)) and tab.count(css(".boast :checked")) == 1
}

fn expect_no_brochure(tab: BrowserTab) { expect tab.count(css(".brochure, .boast :checked")) == 0 }

test "one comfort replaces another, and goes out of the brochure for good when it's taken away" {
  tab = play(["Courtesies", "Offer polished boots", "Close the year", "Close the year"])
  for step in ["Inventions", "Buy Water taps", "Buy Dumbwaiter"] { tab.click(step) }
  expect upkeep(tab) == "−£768"
  for step in ["Courtesies", boast("polished boots")] { tab.click(step) }
  expect_brochure(tab, "polished boots")
  for step in ["Inventions", boast("afternoon tea"), "Courtesies"] { tab.click(step) }
  expect not tab.is_checked(boast("polished boots"))
  tab.click("Inventions")
  expect_brochure(tab, "afternoon tea")
  expect upkeep(tab) == "−£818"

  tab.click("Send back Water taps")
  expect_brochure(tab, "afternoon tea")
  expect upkeep(tab) == "−£808"
  tab.click("Send back Dumbwaiter")
  expect_no_brochure(tab)
  expect upkeep(tab) == "−£740"
  tab.click("Buy Dumbwaiter")
  expect_no_brochure(tab)

  for step in ["Courtesies", boast("polished boots")] { tab.click(step) }
  expect_brochure(tab, "polished boots")
  for _ in 0..2 { tab.click("Offer polished boots") }
  expect tab.is_checked("Offer polished boots")
  expect_no_brochure(tab)
}

test "the choice is beside just the comforts that are on offer" {
  tab = open_tab("/")
  expect tab.count(css(".boast")) == 0
  for step in ["Buy Water taps", "Close the year"] { tab.click(step) }
  expect tab.texts(css(".invention.fitted .boast label")) == [boast("a wash before dinner")]
  for step in ["Courtesies", "Offer lapdogs walked"] { tab.click(step) }
  expect tab.texts(css(".boast label")) == [boast("lapdogs walked")]
}

test "two tabs share one brochure" {
  tab = play(["Courtesies", "Offer fresh flowers", "Offer polished boots", boast("fresh flowers")])
  other = play(["Courtesies", boast("polished boots")])
  expect_brochure(tab, "polished boots")
  tab.click("Offer fresh flowers")
  expect_brochure(other, "polished boots")
  tab.click("Close the year")
  expect_no_brochure(other)
}

const older_save: Str = embed "save_before_shifts.json"

test "an older save opens with no brochure" {
  tab = open_tab("/")
  tab.store(:local, "estate", older_save)
  tab.reload()
  tab.click("Courtesies")
  expect tab.texts(css(".year")) == ["1893"] and tab.count(css(".boast")) == 2
  expect_no_brochure(tab)
}
