import test_tabs { BrowserTab, css, open_tab }

with test_tabs

fn open_sized(width: Int, height: Int) -> BrowserTab {
  tab = open_tab("/")
  tab.resize(width, height)
  tab.click("Pause")
  tab
}

// A control has to be wholly in sight, and a panel only partly. Layout has fractions of a pixel
// that scrolling can't match.
fn expect_focus_in_sight(tab: BrowserTab, width: Int, height: Int) {
  var top = 0.0, bottom = F64(height)
  if tab.count(css("main :focus")) == 1 {
    bar = tab.bounding_box(css(".masthead"))
    top = max(top, bar.y + bar.height)
  }

  for scroller in [".drawer", ".ending", "dialog"] {
    if tab.count(css("{scroller} :focus")) == 0 { continue }
    frame = tab.bounding_box(css(scroller))
    top = max(top, frame.y)
    bottom = min(bottom, frame.y + frame.height)
  }

  box = tab.bounding_box(css(":focus"))
  if tab.count(css(":focus:is(a, button, input, select, summary, [data-tip])")) == 1 {
    expect top - 0.5 <= box.y and box.y + box.height <= bottom + 0.5
    expect -0.5 <= box.x and box.x + box.width <= F64(width) + 0.5
  } else {
    expect top < box.y + box.height and box.y < bottom
  }
}

test "on the way back from the chart, the focus is never behind the bar" {
  set_time_limit(120s)
  (width, height, steps, goal): (Int, Int, List<Text>, Str) = each(
    (1366, 650, [], "Buy Water taps"),
    (1366, 650, ["Courtesies", "Offer fresh flowers"], "Put fresh flowers in the brochure"),
    (390, 800, ["Staff"], "Hire: Housemaid"),
  )

  tab = open_sized(width, height)
  for step in steps + [css(".hours-link")] { tab.click(step) }
  while not tab.is_focused(goal) {
    tab.press("shift+tab")
    expect_focus_in_sight(tab, width, height)
  }
}
