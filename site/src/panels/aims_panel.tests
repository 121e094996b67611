import test_tabs { css, open_tab }
import ../player { close_year }

with test_tabs

test "the aims follow the game" {
  tab = open_tab("/")
  tab.click("Staff")
  tab.click("Five-day week")
  tab.click("Aims")
  expect tab.texts(css(".aim strong")) == ["£600", "70 of 90", "0 of 15"]
  close_year(tab)
  expect tab.texts(css(".aim strong"))[0] == "£{(600 + 1680 - 391 - 720).with_commas()}"
  expect tab.texts(css(".aim strong"))[2] == "1 of 15" and tab.count(css(".met")) == 0
}
