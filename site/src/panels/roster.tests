import test_tabs { BrowserTab, css, open_tab }

with test_tabs

const early = "Early, 6am–2pm"
const late = "Late, 2pm–10pm"
const split = "Split, 6–11am, 3–8pm"

test "hiring and dismissing change the wages and who's in the house" {
  tab = open_tab("/")
  tab.click("Staff")
  tab.click("Hire: Footman")
  tab.click("Dismiss Bess")
  expect tab.texts(css(".role .name")) == ["Ada", "Clara", "Albert", "Cyril", "Dot", "Bert"]
  expect tab.texts(css(".sums dd"))[1] == "−£{435 + 90 - 70}" and tab.count(css(".servant")) == 6
}

// Twelve guests send down three loads each, and a load takes 80 of her 5,760 minutes.
test "the laundress is busy half the time, and is missed when she's gone" {
  tab = open_tab("/")
  tab.click("Staff")
  expect tab.texts(css(".role .busy"))[4] == "50% busy"
  tab.click("Dismiss Dot")
  expect tab.is_visible(
    "Worst served: laundry, with 0 late and 36 missed. That's work for any laundress."
  )
}

test "a day off can be moved, and the five-day week adds the day after" {
  tab = open_tab("/")
  tab.click("Staff")
  tab.type("Ada's day off", "Monday off")
  expect tab.attribute(css(".servant.resting"), "data-tip") == "Ada, housemaid"
  tab.click("Five-day week")
  expect tab.texts(css(".sums dd"))[1] == "−£{3 * 63 + 81 + 54 + 67}"
  tab.type("Time of the week", "1000")
  expect tab.count(css(".servant.resting[data-tip^=Ada]")) == 1
}

test "hiring stops when the attic is full" {
  tab = open_tab("/")
  tab.click("Staff")
  for _ in 0..14 { tab.click("Hire: Housemaid") }
  expect tab.is_disabled("Hire: Footman") and tab.count(css(".servant")) == 20
}

test "dismissing someone and hiring them back leaves the year as it was" {
  tab = open_tab("/")
  tab.click("Staff")
  before = tab.texts(css(".answers > *"))
  tab.click("Dismiss Ada")
  tab.click("Hire: Housemaid")
  expect tab.value("Ada's day off") == "sunday"
  expect tab.texts(css(".answers > *")) == before
}

fn open_staff() -> BrowserTab {
  tab = open_tab("/")
  tab.click("Staff")
  tab
}

fn wages(tab: BrowserTab) -> Text { tab.texts(css(".sums dd"))[1] }

fn answers(tab: BrowserTab) -> List<Text> { tab.texts(css(".answers > span")) }

test "shifts change the pay, the waiting and the service, and are kept from year to year" {
  tab = open_staff()
  for (name, shift) in [("Ada", early), ("Bess", late), ("Clara", split)] {
    tab.type("{name}'s shift", shift)
  }

  expect wages(tab) == "−£365"
  expect tab.texts(css(".role .pay")) == ["£42", "£42", "£56", "£90", "£60", "£75"]
  expect tab.is_visible("The staff also spend 143 hours waiting for a bell.")
  expect answers(tab) == ["178 prompt", "288 late", "50 missed"]

  tab.click("Close the year")
  tab.reload()
  tab.click("Staff")
  expect ["Ada", "Bess", "Clara", "Albert"].map(name => tab.value("{name}'s shift"))
    == ["early", "late", "split", "all_day"]
}

test "a bell is answered only if the errand fits in a stretch of duty" {
  (shift, minute, errands): (Str, Int, List<Text>) = each(
    (early, 458, ["1:38 pm: Your own bell in the Regent room, 22 min"]),
    (early, 459, []),
    (split, 481, ["3:00 pm: Your own bell in the Regent room, 22 min"]),
    (split, 480, []),
  )

  tab = open_staff()
  for name in ["Bess", "Clara", "Albert", "Dot", "Bert"] { tab.click("Dismiss {name}") }
  tab.type("Fee", "60")
  tab.type("Ada's shift", shift)
  for step in ["Pause", "Timesheets"] { tab.click(step) }
  tab.type("Time of the week", "{minute}")
  tab.click("Ring the Regent bell")
  tab.press_in(css(".errand-list summary"), "enter")
  expect tab.texts(css(".errand-list li")) == errands
  tab.type("Time of the week", "960")
  expect tab.count(css(".errand")) == 0
}

test "the house and the timesheets show the hours outside a shift as time off" {
  tab = open_staff()
  tab.type("Fee", "60")
  tab.type("Ada's shift", split)
  for step in ["Pause", "Timesheets"] { tab.click(step) }
  expect tab.texts(css(".day-total"))[..2]
    == ["0h 00m on errands, 10h 00m waiting, 6h 00m off", "0h 00m on errands, 16h 00m waiting"]
  drawn = [0, 240, 300, 480, 540, 780, 840].map(
    x => tab.count(css(".strip:nth-of-type(1) .duty[x='{x}']"))
  )
  expect drawn == [1, 1, 0, 0, 1, 1, 0] and tab.texts(css(".key .time-off")) == ["Time off"]

  for (minute, resting) in [(299, 0), (300, 1), (539, 1), (540, 0), (840, 1)] {
    tab.type("Time of the week", "{minute}")
    expect tab.count(css(".servant.resting")) == resting
  }
}

test "guests pay for flowers only if a housemaid is on duty when they're rung for" {
  tab = open_tab("/")
  for step in ["Courtesies", "Offer fresh flowers"] { tab.click(step) }
  tab.type("Fee", "11")
  expect tab.is_visible("11 of 12 rooms let") and tab.count(css(".unprovided")) == 0

  tab.click("Staff")
  for name in ["Ada", "Bess", "Clara"] { tab.type("{name}'s shift", late) }
  expect tab.is_visible("9 of 12 rooms let")
  tab.click("Courtesies")
  expect tab.texts(css(".unprovided"))
    == ["Guests won't pay for this, as there's no housemaid on duty between 10 am and 2 pm."]

  tab.click("Staff")
  tab.type("Ada's shift", split)
  expect tab.is_visible("11 of 12 rooms let")
}

fn hire_buttons(tab: BrowserTab) -> List<Text> { tab.texts(css(".role .terms")) }

test "the Hire button shows the fee or who would return, and the outlook shows the agency's share" {
  tab = open_staff()
  tab.click("Hire: Laundress")
  expect hire_buttons(tab) == List.filled(4, "Hire, no fee") and tab.count(css(".agency")) == 0

  tab.click("Close the year")
  tab.click("Dismiss Bess")
  tab.reload()
  tab.click("Staff")
  expect hire_buttons(tab) == ["Hire Bess back", "Hire, £92 fee", "Hire, £61 fee", "Hire, £77 fee"]
  for role in ["Housemaid", "Footman", "Odd man"] { tab.click("Hire: {role}") }
  expect tab.texts(css(".agency")) == ["Of the wages, £{92 + 77} is the agency's."]
  expect wages(tab) == "−£{3 * 72 + 2 * (92 + 61 + 77) + 92 + 77}"
}
