import json
import test_tabs { BrowserTab, css, in_row, open_tab, role, wait }
import ../player { click_through, close_year, open_page }
import ../rules/managers { modernized_until }

with test_tabs

// Half of the twelve rooms send down a load of laundry each day, and a load takes 80 minutes.
test "a timesheet shows the day's errands, and the rest of the day as waiting" {
  tab = open_tab("/")
  tab.click("Timesheets")
  expect tab.texts(css(".day-total"))[4] == "8h 00m on errands, 8h 00m waiting"
  expect tab.count(css(".strip:nth-of-type(5) .errand[width='80']")) == 6
  tab.type("Time of the week", "6000")
  expect tab.is_visible("Sunday, minute by minute") and tab.texts(css(".day-total"))[0] == "Day off"
  expect tab.count(css(".strip.off")) == 1 and tab.count(css(".strip.off .errand")) == 0
}

test "the timesheets say so when there's no staff" {
  tab = open_tab("/")
  tab.click("Timesheets")
  tab.click("Staff")
  for name in ["Ada", "Bess", "Clara", "Albert", "Dot", "Bert"] { tab.click("Dismiss {name}") }
  expect tab.is_visible("There's nobody on the staff. Hire someone at your desk.")
  expect tab.texts(css(".answers > *")) == ["516 bells", "0 prompt", "0 late", "516 missed"]
}

test "only the guests who came learn a new comfort" {
  tab = open_tab("/")
  tab.click("Visitors' book")
  tab.click("Buy Water taps")
  tab.type("Fee", "14")
  expect tab.texts(css("tbody td"))[..6]
    == ["Lady Ashgrove", "Regent", "70", "14s", "Staying", "43"]
  expect tab.count(css("td", text: "Too dear")) == 11
  close_year(tab)
  expect tab.attribute(css(".habit-1"), "aria-label") == "A wash before dinner"
  expect tab.count(css(".habits", text: "Nothing yet")) == 11
}

test "the account book has a line for each year, with the latest first" {
  tab = open_tab("/")
  tab.click("Account book")
  expect tab.is_visible("The first entry is written when you close 1890.")
  close_year(tab)
  tab.click("Buy Water taps")
  close_year(tab)
  cells = tab.texts(css("tbody td"))
  expect cells[0] == "1891" and cells[6..8] == ["£{1680 - 446 - 740}", "£500"]
  expect cells[9..] == ["1890", "10s", "12", "6", "516", "10", "£525", "£0", "71"]
}

// From the servants' hall, a message for the Rose room takes 8 + 1 + 5 + 3 + 5 + 1 + 1 minutes.
test "an errand that ends at ten at night is on that day's timesheet" {
  tab = open_tab("/")
  tab.click("Timesheets")
  tab.type("Fee", "60")
  tab.type("Time of the week", "{960 - 24}")
  tab.click("Ring the Rose bell")
  expect tab.texts(css(".day-total"))[0] == "0h 24m on errands, 15h 36m waiting"
  tab.type("Time of the week", "960")
  expect tab.count(css(".errand")) == 0
}

test "an errand is drawn at its own time of day" {
  tab = open_tab("/")
  tab.click("Timesheets")
  tab.type("Time of the week", "{960 + 915}")
  tab.click("Ring the Rose bell")
  errand = css(".errand[data-tip^='9:15 pm: Your own bell in the Rose room']")
  expect tab.attribute(errand, "x") == "915"
}

test "the keyboard can find out what a guest has learned to expect" {
  tab = open_tab("/")
  click_through(tab, ["Buy Water taps", "Courtesies", "Offer fresh flowers", "Close the year"])
  tab.click("Visitors' book")
  habits = in_row("Lady Ashgrove", css(".habits"))
  for _ in 0..12 {
    if not tab.is_focused(habits) { tab.press("tab") }
  }

  expect tab.is_focused(habits)
  wait(1s)
  expect tab.texts(role(:tooltip)) == ["Fresh flowers · A wash before dinner"]
}

test "the keyboard can read each errand on a timesheet" {
  tab = open_tab("/")
  tab.click("Timesheets")
  tab.type("Time of the week", "{960 + 915}")
  tab.click("Ring the Rose bell")
  tab.press_in(css(".errand-list summary"), "enter")
  listed = tab.texts(css(".errand-list li"))
  expect listed.size == tab.count(css(".errand"))
  expect listed.has(tab.attribute(css(".errand[data-tip*='Your own bell']"), "data-tip") else "")
}

fn open_record(tab: BrowserTab) -> List<Text> { tab.texts(css(".records [aria-selected='true']")) }

// The tabs have to be clear of the bar, and the chart wholly in the window.
fn expect_chart_in_sight(tab: BrowserTab, height: Int) {
  expect open_record(tab) == ["Where the hours went"]
  bar = tab.bounding_box(css(".masthead"))
  chart = tab.bounding_box(css(".chart svg"))
  expect tab.bounding_box(css(".records [role='tablist']")).y >= bar.y + bar.height
  expect tab.bounding_box(Record.hours.label).x >= 0.0
  expect chart.y + chart.height <= F64(height)
}

test "the outlook's link shows the chart, whichever record was open" {
  tab = open_tab("/")
  for record in ["Account book", "Timesheets"] {
    click_through(tab, [record, css(".hours-link")])
    expect_chart_in_sight(tab, 800)
  }
}

test "the ending leaves the record open, and has a link to the chart" {
  tab = open_tab("/")
  tab.type("Fee", "60")
  tab.click("Account book")
  for _ in 0..3 { close_year(tab) }
  tab.click("Lose the house")
  expect tab.texts(css(".cash")) == ["−£1,670"] and open_record(tab) == ["Account book"]
  expect not tab.has_text(css(".ending"), "below")
  tab.click(role(:link, "See the chart"))
  expect_chart_in_sight(tab, 800)
}

test "whatever speaks of the chart leads to it, from any record and in any window, every time" {
  set_time_limit(120s)
  (width, height) = each((1366, 650), (390, 600), (320, 600))
  save: Text = each("spoiled", json.encode(modernized_until(1930)))
  tab = open_page(save, size: (width, height))
  tab.click("Pause")
  link = css(".desk a", showing: "chart")
  expect tab.count(link) == 1 and tab.count(css(".desk p:not(:has(a))", showing: "chart")) == 0
  for record in Record.all {
    for by_key in [false, true] {
      tab.click(record.label)
      if by_key { tab.press_in(link, "enter") } else { tab.click(link) }
      expect_chart_in_sight(tab, height)
    }
  }

  // The keyboard goes on from the records.
  tab.press("tab")
  expect tab.is_focused(Record.hours.label)
}
