import json
import test_tabs { css, open_tab, role, wait }
import ./player { click_through, close_year, open_game, open_page, read_save, sums }
import ./rules/estate { Estate }
import ./rules/managers { modernized_until }

test "the house opens with all twelve rooms let" with test_tabs {
  tab = open_tab("/")
  expect tab.count(css(".bedroom")) == 12 and tab.count(css(".to-let")) == 0
}

test "a first year goes as the example in README.md says" with test_tabs {
  tab = open_tab("/")
  tab.click("Buy Water taps")
  expect sums(tab) == ["Fees £1,680", "Wages −£435", "Upkeep −£730", "Profit £515"]
  expect tab.has_text(css(".outlook"), "Each week: 23 h saved, 4 h of new work.")

  tab.press("s")
  expect tab.attribute(role(:button, "Sound"), "aria-pressed") == "true"
  tab.press("?")
  expect tab.has_text(css(".help"), "The limit is 160 in 1890 and falls by 2 each year")

  click_through(tab, ["Back to the house", "Close the year"])
  expect tab.texts(css(".year, .cash")) == ["1891", "£615"]
  expect tab.texts(css(".letter :is(q, cite)"))
    == ["With water so handy, it seems slovenly not to wash before dinner.", "— Lady Ashgrove"]
}

test "the week plays, pauses, changes speed and comes round again" with test_tabs {
  tab = open_tab("/")
  expect tab.texts(css(".time")) == ["Monday 6:55 am"]
  wait(2300ms)
  tab.click("Pause")
  wait(5s)
  expect tab.texts(css(".time")) == ["Monday 6:59 am"]
  tab.type("Time of the week", "6719")
  expect tab.texts(css(".time")) == ["Sunday 9:59 pm"]
  tab.click("Bustle")
  wait(670ms)
  expect tab.texts(css(".time")) == ["Monday 6:05 am"]
}

test "the tower's clock tells the time" with test_tabs {
  tab = open_tab("/")
  expect tab.attribute(css(".hour-hand"), "transform") == "rotate(207)"
  expect tab.attribute(css(".minute-hand"), "transform") == "rotate(330)"
}

test "whoever has the day off is in the garden" with test_tabs {
  tab = open_tab("/")
  expect tab.count(css(".servant")) == 6 and tab.count(css(".servant.resting")) == 0
  tab.type("Time of the week", "6000")
  expect tab.count(css(".servant.resting")) == 1
  expect tab.attribute(css(".servant.resting"), "data-tip") == "Ada, housemaid"
}

test "the page fits a phone" with test_tabs {
  tab = open_tab("/")
  tab.resize(390, 800)
  for name in ["Staff", "Timesheets", "Visitors' book", "Where the hours went"] {
    tab.click(name)
    expect not tab.overflows_horizontally(css("html"))
  }
}

test "nothing goes wrong when the controls are used at random" with test_tabs {
  set_time_limit(180s)
  tab = open_tab("/")
  tab.set_frame_rate(2)
  tab.run_random_steps(60)
  expect tab.is_visible("Every Bell at Once")
}

// Each of these can't be undone, so it's asked about first. The answer may come much later.
test "a yes counts only for the game that the question was about" with test_tabs {
  set_time_limit(120s)
  (tab, other) = (open_tab("/"), open_tab("/"))
  for watched in [tab, other] { watched.click("Pause") }
  tab.type("Fee", "60")
  for _ in 0..2 { close_year(tab) }
  tab.click("Aims")
  (asks, agrees) =
    each(("Close the year", "Lose the house"), ("Start again from 1890", "Yes, start again"))
  click_through(tab, [asks])

  meanwhile: List<Text> = each(
    [],
    ["Lower the fee"],
    ["Staff", "Dismiss Ada"],
    ["Close the year", "Lose the house", "Start again", "Yes, start again", "Close the year"],
  )

  click_through(other, meanwhile)
  before = read_save(other)
  tab.click(agrees)
  expect (read_save(other) != before) == meanwhile.is_empty()
}

test "the game goes on when the browser has no room to save it" with test_tabs {
  tab = open_tab("/")
  tab.set_storage_full(true)
  for _ in 0..2 { close_year(tab) }
  expect tab.texts(css(".year")) == ["1892"]
  tab.set_storage_full(false)
  close_year(tab)
  tab.reload()
  expect tab.texts(css(".year")) == ["1893"]
}

// These take no focus, since the keyboard has another way to what their tooltips say.
const told_elsewhere = [
  ".reputation span",    // The aims
  ".purse",              // The visitors' book
  ".lodger",             // The visitors' book
  ".habits svg",         // The tooltip of the whole row of badges
  ".errand",             // The list under the timesheets
  ".servant",            // The same list, and the board
  ".invention .emblem",  // It only names the picture.
]

test "the keyboard can reach every tooltip" with test_tabs {
  tab = open_tab("/")
  click_through(tab, ["Buy Water taps", "Close the year"])
  unreachable = css("[data-tip]:not(button, [tabindex='0'], {told_elsewhere.join(", ")})")
  for panel in [
    "Inventions", "Courtesies", "Staff", "Aims", "Timesheets", "Visitors' book", "Account book",
  ] {
    tab.click(panel)
    expect tab.count(css("[data-tip]")) > 0 and tab.count(unreachable) == 0
  }
}

// Twenty servants in 1914, with much news, a warning, an agency's fee and a brochure.
fn full_house() -> Estate {
  var played = modernized_until(1914)
  while not played.household.is_full() { played.household.hire(:odd_man) }
  played.fee = 5
  played.set_brochure(:evening_wash)
  played
}

test "the profit and the whole board are in sight at 1366 by 650" with test_tabs {
  set_time_limit(120s)
  save: Text? = each(none, "spoiled", json.encode(full_house()))
  tab = open_page(save, size: (1366, 650))
  for drawer in ["Staff", "Inventions"] {
    tab.click(drawer)
    expect tab.bounding_box(css("main")).y > 0.0 and not tab.overflows_horizontally(css("html"))
    for part in [".board", ".profit", ".outlook", ".desk"] {
      box = tab.bounding_box(css(part))
      expect box.y + box.height <= 650.0
    }
  }
}

test "twenty servants fit a phone" with test_tabs {
  set_time_limit(120s)
  tab = open_game(full_house())
  tab.resize(each(320, 390), 700)
  for name in ["Timesheets", "Staff"] { tab.click(name) }
  expect tab.count(css(".role li")) == 20
    and tab.count(css(".staff-warning p, .agency, .brochure")) == 3
  for part in ["html", ".drawer", ".outlook"] { expect not tab.overflows_horizontally(css(part)) }
}

test "the keyboard reaches each of twenty servants' shifts, and keeps its place" with test_tabs {
  set_time_limit(120s)
  played = full_house()
  tab = open_game(played)
  click_through(tab, ["Pause", "Staff"])
  for servant in played.household.servants.sorted_by(it => Int(it.role)) {
    shift = "{servant.name}'s shift"
    for _ in 0..4 {
      if not tab.is_focused(shift) { tab.press("tab") }
    }

    expect tab.is_focused(shift)
  }

  last = "{played.household.servants[19].name}'s shift"
  tab.type(last, "Early, 6am–2pm")
  expect tab.value(last) == "early" and tab.is_focused(last)
}
