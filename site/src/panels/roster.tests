import test_tabs { css, open_tab }

with test_tabs

test "hiring and dismissing change the wages and who's in the house" {
  tab = open_tab("/")
  tab.click("Staff")
  tab.click("Hire: Footman")
  tab.click("Dismiss Bess")
  expect tab.texts(css(".role .name")) == ["Ada", "Clara", "Albert", "Cyril", "Dot", "Bert"]
  expect tab.texts(css(".sums dd"))[1] == "−£{435 + 90 - 70}" and tab.count(css(".servant")) == 6
}

// Twelve guests send down three loads each, and a load takes 80 of her 5,760 minutes.
test "the laundress is busy half the time, and is missed when she's gone" {
  tab = open_tab("/")
  tab.click("Staff")
  expect tab.texts(css(".role .busy"))[4] == "50% busy"
  tab.click("Dismiss Dot")
  expect tab.is_visible(
    "Worst served: laundry, with 0 late and 36 missed. That's work for any laundress."
  )
}

test "a day off can be moved, and the five-day week adds the day after" {
  tab = open_tab("/")
  tab.click("Staff")
  tab.type("Ada's day off", "Monday off")
  expect tab.attribute(css(".servant.resting"), "data-tip") == "Ada, housemaid"
  tab.click("Five-day week")
  expect tab.texts(css(".sums dd"))[1] == "−£{3 * 63 + 81 + 54 + 67}"
  tab.type("Time of the week", "1000")
  expect tab.count(css(".servant.resting[data-tip^=Ada]")) == 1
}

test "hiring stops when the attic is full" {
  tab = open_tab("/")
  tab.click("Staff")
  for _ in 0..14 { tab.click("Hire: Housemaid") }
  expect tab.is_disabled("Hire: Footman") and tab.count(css(".servant")) == 20
}

test "dismissing someone and hiring them back leaves the year as it was" {
  tab = open_tab("/")
  tab.click("Staff")
  before = tab.texts(css(".answers > *"))
  tab.click("Dismiss Ada")
  tab.click("Hire: Housemaid")
  expect tab.value("Ada's day off") == "sunday"
  expect tab.texts(css(".answers > *")) == before
}
