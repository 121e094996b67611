import test_tabs { BrowserTab, css, open_tab, role }
import ../player { click_through, close_year, open_game, open_page, save_before_courtesies }
import ../rules/estate { Estate, idle_year, with_years }
import ../rules/inventions { Invention }

with test_tabs

// A game whose first year is in the books with these hours.
fn open_after(spent: Hours) -> BrowserTab {
  var played = Estate()
  played.order(:taps)
  played.close_year()
  tab = open_game(with_years(played, [Year { ..played.years[0], hours: spent }]))
  tab.click("Earlier year")
  tab
}

fn first_column(tab: BrowserTab, use: Use, attribute: Str) -> Text? {
  tab.attribute(css(".column.chosen .use-{use.name}"), attribute)
}

const busy_week = Hours {
  old_errands: 100 * 60,
  more_often: 50 * 60 + 29,
  more_laundry: 20 * 60 - 30,
  new_comforts: 40 * 60,
  machines: 10 * 60,
  waiting: 500 * 60,
  by_hand: 300 * 60,
}

test "the account of the saved hours adds up" {
  tab = open_after(busy_week)
  expect tab.texts(css(".savings h2")) == ["In 1890"]
  expect tab.has_text(css(".headline"), "would take 300 hours a week. Inventions save 200,")
  expect tab.texts(css(".share strong")) == ["50 h", "20 h", "40 h", "10 h", "80 h"]
  expect (tab.attribute(css(".use-spared .bar"), "style") else "").contains("width: 40%")
  expect tab.is_visible("Really saved") and tab.texts(css(".purchase")) == ["Water taps"]
  expect tab.is_visible("The staff also spend 500 hours waiting for a bell.")
}

test "when the new work outgrows the saving, the account says so" {
  tab = open_after(Hours { ..busy_week, new_comforts: 150 * 60 })
  expect tab.texts(css(".share strong")) == ["50 h", "20 h", "150 h", "10 h", "30 h"]
  expect tab.is_visible("More work than before") and not tab.is_visible("Really saved")
}

// The plot is 240 high and ends at 320, so an hour is 0.6 high on a scale of 400, and 0.3 on 800.
test "the columns and the dashed line are drawn to the scale" {
  tab = open_after(busy_week)
  expect tab.texts(css(".hours-tick")) == ["0", "100", "200", "300", "400"]
  expect first_column(tab, :old_errands, "y") == "260.0"
  expect first_column(tab, :more_laundry, "y") == "218.0"
  expect first_column(tab, :more_laundry, "height") == "12.0"
  expect (tab.attribute(css(".by-hand"), "d") else "").starts_with("M40 140.0h20V")

  tab.click("Show waiting")
  expect tab.texts(css(".hours-tick")).last() == "800"
  expect first_column(tab, :waiting, "y") == "104.0"
}

test "the chart starts with this year's plan, and follows the game" {
  tab = open_tab("/")
  expect tab.has_text(css(".headline"), "No invention saves any")
    and tab.is_disabled("Earlier year")
  close_year(tab)
  tab.click("Earlier year")
  close_year(tab)
  expect tab.texts(css(".savings h2")) == ["In 1892, as planned"] and tab.count(css(".column")) == 3
}

test "the desk's summary of the hours agrees with the account" {
  tab = open_tab("/")
  tab.click("Buy Water taps")
  var played = Estate()
  played.order(:taps)
  spent = played.outlook(played.run_week()).hours
  (saved, added) =
    ((spent.by_hand + 30) / 60 - (spent.old_errands + 30) / 60, (spent.more_often + 30) / 60 + 1)
  expect tab.has_text(css(".hours-link"), "{saved} h saved, {added} h of new work")
  expect tab.texts(css(".share strong")).last() == "{saved - added} h"
}

// A game in 1929, which bought these inventions in these years and did nothing else.
fn open_with_purchases(purchases: [(Int, Invention)]) -> BrowserTab {
  years = List.filled_by(39, index => Year {
    ..idle_year(1890 + index),
    bought: purchases.filter(it => it.0 == 1890 + index).map(it => it.1),
  })

  open_game(with_years(Estate(), years))
}

test "six purchases in one year can all be read on the chart" {
  tab = open_with_purchases(Invention.all[..6].map(invention => (1914, invention)))
  names = tab.bounding_boxes(css(".purchase"))
  expect names.size == 6 and not names[0].overlaps(names[5])
}

test "each purchase's name is on the chart and clear of the others, however they're spaced" {
  set_time_limit(120s)
  (first, gap) = each((1890, 0), (1928, 0), (1900, 1), (1919, 1), (1892, 4))
  tab = open_with_purchases(Invention.all.map(it => (first + gap * Int(it), it)))
  (chart, names) = (tab.bounding_box(css(".scroller svg")), tab.bounding_boxes(css(".purchase")))
  expect names.size == Invention.all.size
  for index, name in names {
    expect chart.x <= name.x and name.x + name.width <= chart.x + chart.width and chart.y <= name.y
    expect not names[..index].any(other => other.overlaps(name))
  }
}

fn courtesy_line(tab: BrowserTab) -> List<Text> {
  tab.texts(css(".courtesy-hours :is(span, strong)"))
}

fn expect_summary(tab: BrowserTab, summary: Str) {
  expect tab.texts(css(".hours-link")) == ["Each week: {summary}. See the chart ↓"]
}

test "courtesies have a band and a line of their own, and leave the account alone" {
  tab = open_after(Hours { ..busy_week, courtesies: 30 * 60 - 30 })
  expect tab.texts(css(".share strong")) == ["50 h", "20 h", "40 h", "10 h", "80 h"]
  expect courtesy_line(tab) == ["Courtesies", "30 h"]
  expect tab.texts(css(".key .use-courtesies")) == ["Courtesies"]
  expect first_column(tab, :courtesies, "y") == "170.0"
  expect first_column(tab, :courtesies, "height") == "18.0"
}

test "the line for courtesies is there whenever there was such an errand" {
  expect courtesy_line(open_after(busy_week)).is_empty()
  expect courtesy_line(open_after(Hours { ..busy_week, courtesies: 29 })) == ["Courtesies", "0 h"]
}

// The work drives Albert away, so he's replaced.
fn after_three_years_of_courtesies() -> BrowserTab {
  tab = open_tab("/")
  click_through(tab, ["Courtesies", "Offer polished boots", "Offer lapdogs walked"])
  for _ in 0..3 { close_year(tab) }
  tab.click("Staff")
  expect tab.texts(css(".role .name")) == ["Ada", "Bess", "Clara", "Dot", "Bert"]
  click_through(tab, ["Hire: Footman", "Courtesies"])
  tab
}

fn expect_only_courtesies(tab: BrowserTab, hours: Str) {
  expect tab.texts(css(".savings h2")) == ["In 1893, as planned"]
  expect courtesy_line(tab) == ["Courtesies", hours]
  expect_summary(tab, "0 h saved, 0 h of new work")
  expect not tab.is_visible("More work than before")
}

test "a house with courtesies and no inventions has no new work" {
  tab = after_three_years_of_courtesies()
  expect_only_courtesies(tab, "69 h")
  for _ in 0..3 { tab.click("Earlier year") }
  expect tab.texts(css(".savings h2")) == ["In 1890"]
    and courtesy_line(tab) == ["Courtesies", "13 h"]
}

test "the first inventions aren't blamed for years of courtesies" {
  tab = after_three_years_of_courtesies()
  click_through(tab, ["Inventions", "Buy Water taps", "Buy Dumbwaiter"])
  expect tab.has_text(css(".headline"), "Inventions save 87,") and tab.is_visible("Really saved")
  expect tab.texts(css(".share strong")) == ["3 h", "0 h", "4 h", "3 h", "77 h"]
  expect courtesy_line(tab) == ["Courtesies", "77 h"]
  expect tab.is_visible("The staff also spend 250 hours waiting for a bell.")
  expect_summary(tab, "87 h saved, 10 h of new work")
}

test "courtesies that are withdrawn stay in their band" {
  tab = after_three_years_of_courtesies()
  click_through(tab, ["Offer polished boots", "Offer lapdogs walked"])
  expect tab.is_visible("10 of 12 rooms let")
  expect_only_courtesies(tab, "61 h")
}

test "a newspaper is a courtesy, and the player's own bell is a new comfort" {
  tab = open_tab("/")
  click_through(tab, ["Buy Water taps", "Courtesies", "Offer an ironed newspaper"])
  expect_summary(tab, "22 h saved, 4 h of new work")
  expect tab.texts(css(".use-spared strong")) == ["18 h"]
  expect courtesy_line(tab) == ["Courtesies", "4 h"]

  tab.click("Timesheets")
  tab.type("Time of the week", "915")
  tab.click("Ring the Rose bell")
  newspapers = tab.count(css(".errand[data-tip*=newspaper]"))
  expect newspapers > 0 and tab.count(css(".errand.use-courtesies")) == newspapers
  expect tab.count(css(".errand.use-courtesies[data-tip*=newspaper]")) == newspapers
  expect tab.count(css(".errand.use-new_comforts[data-tip*='Your own bell']")) == 1
  expect tab.texts(css(".key .use-courtesies")) == ["Courtesies"]
}

test "an older save's closed years keep their figures, and its open year has the new band" {
  tab = open_page(save_before_courtesies)
  expect tab.count(role(:alert)) == 0
  expect_only_courtesies(tab, "69 h")
  tab.click("Earlier year")
  expect tab.texts(css(".share strong")) == ["0 h", "0 h", "56 h", "0 h", "56 h"]
  expect courtesy_line(tab).is_empty() and first_column(tab, :courtesies, "height") == "0.0"
}
