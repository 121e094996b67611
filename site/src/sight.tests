import test_tabs { BrowserTab, css }
import ./player { click_through, open_page }

with test_tabs

fn open_sized(width: Int, height: Int, save: Str? = none) -> BrowserTab {
  tab = open_page(save, size: (width, height))
  tab.click("Pause")
  tab
}

// A control has to be wholly in sight, and a panel only partly. Layout has fractions of a pixel
// that scrolling can't match.
fn expect_focus_in_sight(tab: BrowserTab, width: Int, height: Int) {
  var top = 0.0, bottom = F64(height)
  if tab.count(css("main :focus")) == 1 {
    bar = tab.bounding_box(css(".masthead"))
    top = max(top, bar.y + bar.height)
  }

  for scroller in [".drawer", ".ending", "dialog"] {
    if tab.count(css("{scroller} :focus")) == 0 { continue }
    frame = tab.bounding_box(css(scroller))
    top = max(top, frame.y)
    bottom = min(bottom, frame.y + frame.height)
  }

  box = tab.bounding_box(css(":focus"))
  if tab.count(css(":focus:is(a, button, input, select, summary, [data-tip])")) == 1 {
    expect top - 0.5 <= box.y and box.y + box.height <= bottom + 0.5
    expect -0.5 <= box.x and box.x + box.width <= F64(width) + 0.5
  } else {
    expect top < box.y + box.height and box.y < bottom
  }
}

test "on the way back from the chart, the focus is never behind the bar" {
  set_time_limit(120s)
  (width, height, steps, goal): (Int, Int, List<Text>, Str) = each(
    (1366, 650, [], "Buy Water taps"),
    (1366, 650, ["Courtesies", "Offer fresh flowers"], "Put fresh flowers in the brochure"),
    (390, 800, ["Staff"], "Hire: Housemaid"),
  )

  tab = open_sized(width, height)
  click_through(tab, steps + [css(".hours-link")])
  while not tab.is_focused(goal) {
    tab.press("shift+tab")
    expect_focus_in_sight(tab, width, height)
  }
}

// Between them these have every panel, a bar of one to four rows, a window with room for little
// else, and one that's shorter than the bar.
test "every stop of the Tab key is in sight, forwards and back, in any window" {
  set_time_limit(180s)
  (width, height, is_save_lost, drawer, record) = each(
    (1366, 650, true, "Staff", "Timesheets"),
    (1366, 650, false, "Inventions", "Visitors' book"),
    (800, 400, false, "Courtesies", "Account book"),
    (390, 800, true, "Staff", "Where the hours went"),
    (568, 320, false, "Courtesies", "Visitors' book"),
    (320, 256, true, "Inventions", "Where the hours went"),
    (320, 160, true, "Aims", "Account book"),
  )

  tab = open_sized(width, height, save: if is_save_lost { "spoiled" } else { none })
  if not is_save_lost {
    click_through(tab, ["Buy Water taps", "Courtesies", "Offer fresh flowers"])
    tab.press("n")
  }

  click_through(tab, [drawer, record])
  tab.focus("Close the year")
  var stops = 0
  loop {
    tab.press("tab")
    if tab.count(css("main :focus")) == 0 { break }
    expect_focus_in_sight(tab, width, height)
    stops += 1
  }

  expect stops > 30
  while not tab.is_focused("Close the year") {
    tab.press("shift+tab")
    if tab.count(css(":focus")) == 1 { expect_focus_in_sight(tab, width, height) }
  }
}

// A warning above the outlook takes its room from the drawer.
test "a control stays in sight when using it moves things" {
  set_time_limit(120s)
  (width, height) = each((1366, 650), (1024, 560), (390, 800))
  tab = open_sized(width, height)
  click_through(tab, ["Buy Water taps", "Close the year", each("Courtesies", "Staff")])
  while tab.count(css(".desk :focus")) == 1 {
    if tab.count(css("select:focus")) == 1 { tab.press("down") }
    if tab.count(css("[type=checkbox]:focus")) == 1 { tab.press("space") }
    expect_focus_in_sight(tab, width, height)
    tab.press("tab")
  }
}

test "a warning doesn't push the focus out of the bottom of the window" {
  tab = open_sized(390, 800)
  click_through(tab, ["Staff", "Dismiss Ada", "Dismiss Bess"])
  tab.press_in("Fee", "end")
  box = tab.bounding_box("Fee")
  tab.scroll_by(css(".masthead"), 0.0, box.y + box.height - 795.0)
  expect tab.bounding_box("Fee").y > 770.0 and tab.count(css(".staff-warning p")) == 0
  tab.press("home")
  expect tab.count(css(".staff-warning p")) == 1
  expect_focus_in_sight(tab, 390, 800)
}

test "a shortcut doesn't pull the page back to a focus that was scrolled away from" {
  tab = open_sized(390, 800)
  tab.press_in("Blur", "p")
  tab.scroll_by(css(".masthead"), 0.0, 3000.0)
  tab.press("]")
  expect tab.value("Fee") == "11" and tab.bounding_box(css(":focus")).y < -500.0
}
