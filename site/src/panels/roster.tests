import test_tabs { BrowserTab, css, open_tab }
import ../player { click_through, close_year, open_page, save_before_shifts, sum_under }

with test_tabs

const early = "Early, 6am–2pm"
const late = "Late, 2pm–10pm"
const split = "Split, 6–11am, 3–8pm"

test "hiring and dismissing change the wages and who's in the house" {
  tab = open_tab("/")
  tab.click("Staff")
  tab.click("Hire: Footman")
  tab.click("Dismiss Bess")
  expect tab.texts(css(".role .name")) == ["Ada", "Clara", "Albert", "Cyril", "Dot", "Bert"]
  expect sum_under(tab, "Wages") == "−£{435 + 90 - 70}" and tab.count(css(".servant")) == 6
}

// Twelve guests send down three loads each, and a load takes 80 of her 5,760 minutes.
test "the laundress is busy half the time, and is missed when she's gone" {
  tab = open_tab("/")
  tab.click("Staff")
  expect tab.texts(css(".role .busy"))[4] == "50% busy"
  tab.click("Dismiss Dot")
  expect tab.is_visible(
    "Worst served: laundry, with 0 late and 36 missed. That's work for any laundress."
  )
}

test "the staff list counts a missed repair, which the outlook leaves out" {
  tab = open_tab("/")
  tab.type("Fee", "60")
  click_through(tab, ["Buy Water taps", "Staff", "Timesheets"])
  expect tab.is_visible("Every bell is answered promptly.")
  tab.press_in(css(".errand-list summary"), "enter")
  expect tab.is_visible("Monday, minute by minute")
  expect tab.texts(css(".errand-list li")) == ["11:25 am: Mending the water taps, 53 min"]

  tab.click("Dismiss Bert")
  expect tab.is_visible(
    "Worst served: repairs, with 0 late and 1 missed. That's work for any odd man."
  )
  expect tab.texts(css(".answers > *")) == ["0 bells", "0 prompt", "0 late", "0 missed"]
}

test "a day off can be moved, and the five-day week adds the day after" {
  tab = open_tab("/")
  tab.click("Staff")
  tab.type("Ada's day off", "Monday off")
  expect tab.attribute(css(".servant.resting"), "data-tip") == "Ada, housemaid"
  tab.click("Five-day week")
  expect sum_under(tab, "Wages") == "−£{3 * 63 + 81 + 54 + 67}"
  tab.type("Time of the week", "1000")
  expect tab.count(css(".servant.resting[data-tip^=Ada]")) == 1
}

test "hiring stops when the attic is full" {
  tab = open_tab("/")
  tab.click("Staff")
  for _ in 0..14 { tab.click("Hire: Housemaid") }
  expect tab.is_disabled("Hire: Footman") and tab.count(css(".servant")) == 20
}

test "dismissing someone and hiring them back leaves the year as it was" {
  tab = open_tab("/")
  tab.click("Staff")
  before = tab.texts(css(".answers > *"))
  tab.click("Dismiss Ada")
  tab.click("Hire: Housemaid")
  expect tab.value("Ada's day off") == "sunday"
  expect tab.texts(css(".answers > *")) == before
}

fn open_staff(save: Str? = none) -> BrowserTab {
  tab = open_page(save)
  tab.click("Staff")
  tab
}

fn answers(tab: BrowserTab) -> List<Text> { tab.texts(css(".answers > span")) }

fn warning(tab: BrowserTab) -> List<Text> { tab.texts(css(".staff-warning p")) }

fn expect_loads(tab: BrowserTab, loads: [Int], limit: Int) {
  expect tab.texts(css(".role .load")) == loads.map(load => "{load} of {limit}")
}

test "1890 is hard for nobody, whatever the player rings" {
  tab = open_staff()
  for _ in 0..2 {
    expect answers(tab) == ["309 prompt", "197 late", "10 missed"]
      and sum_under(tab, "Wages") == "−£435"
    expect_loads(tab, [154, 153, 152, 149, 144, 143], 160)
    expect warning(tab).is_empty() and tab.count(css(".burden.hard")) == 0
    tab.click("Ring every bell at once")
  }
}

test "shifts change the pay, the waiting and the service, and are kept from year to year" {
  tab = open_staff()
  for (name, shift) in [("Ada", early), ("Bess", late), ("Clara", split)] {
    tab.type("{name}'s shift", shift)
  }

  expect sum_under(tab, "Wages") == "−£365"
  expect tab.texts(css(".role .pay")) == ["£42", "£42", "£56", "£90", "£60", "£75"]
  expect tab.is_visible("The staff also spend 143 hours waiting for a bell.")
  expect answers(tab) == ["178 prompt", "288 late", "50 missed"]
  expect_loads(tab, [89, 80, 113, 165, 144, 151], 160)
  expect tab.texts(css(".burden.hard")) == ["Hard: load 165 of 160"]
  expect warning(tab) == ["Albert will give notice."]

  close_year(tab)
  tab.reload()
  tab.click("Staff")
  expect ["Ada", "Bess", "Clara", "Albert"].map(name => tab.value("{name}'s shift"))
    == ["early", "late", "split", "all_day"]
}

test "a bell is answered only if the errand fits in a stretch of duty" {
  (shift, minute, errands): (Str, Int, List<Text>) = each(
    (early, 458, ["1:38 pm: Your own bell in the Regent room, 22 min"]),
    (early, 459, []),
    (split, 481, ["3:00 pm: Your own bell in the Regent room, 22 min"]),
    (split, 480, []),
  )

  tab = open_staff()
  for name in ["Bess", "Clara", "Albert", "Dot", "Bert"] { tab.click("Dismiss {name}") }
  tab.type("Fee", "60")
  tab.type("Ada's shift", shift)
  click_through(tab, ["Pause", "Timesheets"])
  tab.type("Time of the week", "{minute}")
  tab.click("Ring the Regent bell")
  tab.press_in(css(".errand-list summary"), "enter")
  expect tab.texts(css(".errand-list li")) == errands
  tab.type("Time of the week", "960")
  expect tab.count(css(".errand")) == 0
}

test "the house and the timesheets show the hours outside a shift as time off" {
  tab = open_staff()
  tab.type("Fee", "60")
  tab.type("Ada's shift", split)
  click_through(tab, ["Pause", "Timesheets"])
  expect tab.texts(css(".day-total"))[..2]
    == ["0h 00m on errands, 10h 00m waiting, 6h off", "0h 00m on errands, 16h 00m waiting"]
  drawn = [0, 240, 300, 480, 540, 780, 840].map(
    x => tab.count(css(".strip:nth-of-type(1) .duty[x='{x}']"))
  )
  expect drawn == [1, 1, 0, 0, 1, 1, 0] and tab.texts(css(".key .time-off")) == ["Time off"]

  for (minute, resting) in [(299, 0), (300, 1), (539, 1), (540, 0), (840, 1)] {
    tab.type("Time of the week", "{minute}")
    expect tab.count(css(".servant.resting")) == resting
  }
}

test "guests pay for flowers only if a housemaid is on duty when they're rung for" {
  tab = open_tab("/")
  click_through(tab, ["Courtesies", "Offer fresh flowers"])
  tab.type("Fee", "11")
  expect tab.is_visible("11 of 12 rooms let") and tab.count(css(".unprovided")) == 0

  tab.click("Staff")
  for name in ["Ada", "Bess", "Clara"] { tab.type("{name}'s shift", late) }
  expect tab.is_visible("9 of 12 rooms let")
  tab.click("Courtesies")
  expect tab.texts(css(".unprovided"))
    == ["Guests won't pay for this, as there's no housemaid on duty between 10 am and 2 pm."]

  tab.click("Staff")
  tab.type("Ada's shift", split)
  expect tab.is_visible("11 of 12 rooms let")
}

fn hire_buttons(tab: BrowserTab) -> List<Text> { tab.texts(css(".role .terms")) }

test "the Hire button shows the fee or who would return, and the outlook shows the agency's share" {
  tab = open_staff()
  tab.click("Hire: Laundress")
  expect hire_buttons(tab) == List.filled(4, "Hire, no fee") and tab.count(css(".agency")) == 0

  close_year(tab)
  tab.click("Dismiss Bess")
  tab.reload()
  tab.click("Staff")
  expect hire_buttons(tab) == ["Hire Bess back", "Hire, £92 fee", "Hire, £61 fee", "Hire, £77 fee"]
  for role in ["Housemaid", "Footman", "Odd man"] { tab.click("Hire: {role}") }
  expect tab.texts(css(".agency")) == ["Of the wages, £{92 + 77} is the agency's."]
  expect sum_under(tab, "Wages") == "−£{3 * 72 + 2 * (92 + 61 + 77) + 92 + 77}"
}

fn names(tab: BrowserTab) -> List<Text> { tab.texts(css(".role .name")) }

fn under_notice(tab: BrowserTab) -> List<Text> { tab.texts(css(".about:has(.under-notice) .name")) }

fn rest_aim(tab: BrowserTab) -> Text {
  tab.click("Aims")
  tab.texts(css(".aim strong"))[2]
}

test "the housemaids give notice after 1894, and leave after 1895" {
  set_time_limit(120s)
  tab = open_staff()
  for _ in 0..4 { close_year(tab) }
  expect_loads(tab, [153, 153, 154, 150, 144, 144], 152)
  expect warning(tab) == ["Ada, Bess and Clara will give notice."] and under_notice(tab).is_empty()

  close_year(tab)
  expect tab.has_text(css(".news"), "Ada, Bess and Clara gave notice.")
  expect under_notice(tab) == ["Ada", "Bess", "Clara"]
  expect_loads(tab, [153, 153, 154, 150, 144, 141], 150)
  expect warning(tab) == ["Ada, Bess and Clara will leave."]

  close_year(tab)
  expect tab.has_text(css(".news"), "Ada, Bess and Clara left.")
  expect names(tab) == ["Albert", "Dot", "Bert"] and under_notice(tab).is_empty()
  expect tab.texts(css(".cash")) == ["£3,415"] and hire_buttons(tab)[0] == "Hire, £82 fee"

  tab.click("Five-day week")
  expect tab.texts(css(".role .load"))[0] == "149 of 148"
  close_year(tab)
  expect rest_aim(tab) == "0 of 15"
}

test "dismissing doesn't clear a notice, but a fourth housemaid does" {
  set_time_limit(120s)
  tab = open_staff()
  for _ in 0..5 { close_year(tab) }
  before = tab.texts(css(".outlook"))
  click_through(tab, ["Dismiss Ada", "Dismiss Bess", "Hire: Housemaid"])
  expect under_notice(tab) == ["Bess", "Clara"] and hire_buttons(tab)[0] == "Hire Ada back"
  tab.click("Hire: Housemaid")
  expect under_notice(tab) == ["Ada", "Bess", "Clara"]
  expect tab.texts(css(".outlook")) == before and sum_under(tab, "Wages") == "−£498"

  tab.click("Hire: Housemaid")
  expect tab.value("Edith's day off") == "monday" and tab.value("Edith's shift") == "all_day"
  tab.type("Edith's shift", early)
  expect sum_under(tab, "Wages") == "−£626" and tab.is_visible("Of the wages, £80 is the agency's.")
  expect_loads(tab, [148, 150, 149, 72, 146, 144, 138], 150)
  expect warning(tab).is_empty()

  close_year(tab)
  expect tab.has_text(css(".news"), "Ada, Bess and Clara withdrew notice.")
  expect under_notice(tab).is_empty() and tab.texts(css(".cash")) == ["£3,287"]
  expect sum_under(tab, "Wages") == "−£559" and tab.count(css(".agency")) == 0
}

test "an older save has everyone on all day, with no notice and no fee" {
  tab = open_staff(save_before_shifts)
  expect tab.texts(css(".year, .cash")) == ["1893", "£2,110"]
  expect under_notice(tab).is_empty() and sum_under(tab, "Wages") == "−£472"
  expect_loads(tab, [158, 158, 158, 169, 144, 165], 154)
  tab.click("Five-day week")
  expect_loads(tab, [134, 137, 137, 146, 125, 141], 154)
  close_year(tab)
  expect rest_aim(tab) == "1 of 15"
}

test "an older save's staff can be taken back, and its five-day years still count" {
  tab = open_staff(save_before_shifts.replace(`"had_short_week":false`, `"had_short_week":true`))
  click_through(tab, ["Dismiss Ada", "Hire: Laundress", "Hire: Housemaid"])
  expect names(tab) == ["Ada", "Bess", "Clara", "Albert", "Dot", "Edith", "Bert"]
  expect tab.is_visible("Of the wages, £65 is the agency's.") and rest_aim(tab) == "3 of 15"
}

test "someone dismissed from an older save comes back as they were, through reloads" {
  tab = open_staff(save_before_shifts)
  tab.type("Bess's shift", late)
  tab.reload()
  click_through(tab, ["Staff", "Dismiss Bess"])
  tab.reload()
  tab.click("Staff")
  expect hire_buttons(tab)[0] == "Hire Bess back"

  tab.click("Hire: Housemaid")
  expect names(tab)[1] == "Bess" and tab.value("Bess's shift") == "late"
  expect sum_under(tab, "Wages") == "−£441" and tab.count(css(".agency")) == 0
}
