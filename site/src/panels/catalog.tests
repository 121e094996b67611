import test_tabs { css, open_tab }
import ../player { close_year }

with test_tabs

test "an invention is fitted at once, and can be sent back until the year is closed" {
  tab = open_tab("/")
  tab.click("Buy Water taps")
  expect tab.texts(css(".cash")) == ["£100"] and tab.count(css(".fitting.taps")) == 1
  expect tab.count(css(".bedroom .taps")) == 12 and tab.count(css(".bathtub")) == 0
  expect tab.is_visible("£900: £800 short")
  tab.click("Send back Water taps")
  expect tab.texts(css(".cash")) == ["£600"] and tab.count(css(".fitting")) == 0
  tab.click("Buy Water taps")
  close_year(tab)
  expect tab.count("Send back Water taps") == 0 and tab.is_visible("Fitted")
  expect tab.is_visible("A wash before dinner: 12 of 12 regulars expect it.")
}

test "the boiler waits for its year, and for the taps" {
  tab = open_tab("/")
  expect tab.is_visible("£2,000, from 1893")
  for _ in 0..3 { close_year(tab) }
  expect tab.is_visible("Needs water taps")
}

// Twelve guests ring 43 times a week each for the old comforts.
test "a courtesy isn't expected in its first year, and then is, even if it's withdrawn" {
  tab = open_tab("/")
  tab.click("Courtesies")
  tab.click("Offer fresh flowers")
  expect tab.texts(css(".answers strong")) == ["516 bells"]
  expect tab.is_visible("Work for any housemaid; nobody expects it yet.")
  close_year(tab)
  tab.click("Offer fresh flowers")
  tab.type("Fee", "5")
  expect not tab.is_checked("Offer fresh flowers")
  expect tab.texts(css(".answers strong")) == ["{516 + 12 * 2} bells"]
  expect tab.is_visible("Work for any housemaid; 12 of 12 regulars expect it.")
}
