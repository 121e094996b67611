import test_tabs { BrowserTab, css, open_tab }
import ../player { click_through, close_year, open_phone, sum_under, sums }

with test_tabs

test "the outlook adds up, and is what goes into the books" {
  tab = open_tab("/")
  expect sums(tab) == ["Fees £1,680", "Wages −£435", "Upkeep −£720", "Profit £525"]
  expect tab.texts(css(".answers > *")) == ["516 bells", "309 prompt", "197 late", "10 missed"]
  close_year(tab)
  expect tab.texts(css(".year")) == ["1891"] and tab.texts(css(".cash")) == ["£1,125"]
  expect tab.is_visible("Year 2 of 40") and tab.texts(css(".reputation")) == ["★★★☆☆"]
}

// In 1890 a guest will pay 11 shillings times their purse, which comes to 13 for just two of them.
test "a higher fee empties the cheaper rooms" {
  tab = open_tab("/")
  tab.type("Fee", "13")
  expect tab.is_visible("13 shillings a night") and tab.is_visible("2 of 12 rooms let")
  expect tab.count(css(".to-let")) == 10 and tab.count(css(".lodger")) == 2
  expect tab.count(css(".purse.away")) == 10
  expect sums(tab) == ["Fees £364", "Wages −£435", "Upkeep −£370", "Loss −£441"]
}

test "an empty house has no bells" {
  tab = open_tab("/")
  tab.type("Fee", "60")
  expect tab.texts(css(".answers > *")) == ["0 bells", "0 prompt", "0 late", "0 missed"]
}

test "the game is kept through a reload, and is the same in another tab" {
  tab = open_tab("/")
  other = open_tab("/")
  close_year(tab)
  close_year(other)
  other.type("Fee", "11")
  tab.reload()
  expect tab.texts(css(".year")) == ["1892"] and tab.value("Fee") == "11"
}

test "the player's own ringing never goes in the books" {
  tab = open_tab("/")
  before = tab.texts(css(".answers > *"))
  tab.click("Ring every bell at once")
  expect tab.texts(css(".answers > *")) == before
}

// The slider runs from 5 to 60, so 16 is a fifth of the way along it. Two courtesies bring the
// Regent room to (144 + 12 + 20) * 1.22 * 110 / 120 = 196 pence.
test "a guest's dot stands over the most that they'll pay" {
  tab = open_tab("/")
  tab.click("Courtesies")
  tab.click("Offer fresh flowers")
  tab.click("Offer polished boots")
  dot = css(".purse[data-tip='Lady Ashgrove will pay up to 16s']")
  expect (tab.attribute(dot, "style") else "").contains("left: 20%")
}

test "the outlook explains what it counts as late, and all that's in the upkeep" {
  tab = open_tab("/")
  click_through(tab, ["Buy Water taps", "Staff", "Dismiss Bert"])
  expect sum_under(tab, "Upkeep") == "−£{300 + 12 * 35 + 10 + 30}"
  expect (tab.attribute(css(".sums [data-tip]"), "data-tip") else "").contains("£30 for each")
  expect (tab.attribute(css(".sums [data-tip]"), "data-tip") else "").contains("any brochure")
  expect (tab.attribute(css(".answers"), "data-tip") else "").contains(
    "Laundry is late after a day"
  )
}

fn fee_and_rooms(tab: BrowserTab) -> List<Text> {
  [tab.value("Fee")] + tab.texts(css(".fee, .rooms-let"))
}

test "a swipe up from the fee's slider scrolls the page, and leaves the fee" {
  tab = open_phone()
  tab.focus("Fee")
  box = tab.bounding_box("Fee")
  tab.finger_down("Fee", box.width / 2.0, box.height / 2.0)
  tab.finger_move("Fee", box.width / 2.0, box.height / 2.0 - 160.0)
  tab.finger_up()
  expect tab.bounding_box("Fee").y < box.y - 100.0
  for _ in 0..2 {
    expect fee_and_rooms(tab) == ["10", "10 shillings a night", "12 of 12 rooms let"]
    tab.reload()
  }
}

// The knob is an eleventh of the way along at 10 shillings.
test "a finger drags the fee's knob, and the outlook follows before it's lifted" {
  tab = open_phone()
  box = tab.bounding_box("Fee")
  tab.finger_down("Fee", 8.0 + (box.width - 16.0) / 11.0, box.height / 2.0)
  tab.finger_move("Fee", box.width, box.height / 2.0)
  expect fee_and_rooms(tab) == ["60", "60 shillings a night", "0 of 12 rooms let"]
  tab.finger_up()
  tab.tap("Lower the fee")
  expect fee_and_rooms(tab) == ["59", "59 shillings a night", "0 of 12 rooms let"]
}

test "a tap or a click on the fee's slider sets it, and so do its keys" {
  tab = open_phone()
  if each(false, true) { tab.tap("Fee") } else { tab.click("Fee") }
  expect fee_and_rooms(tab) == ["33", "33 shillings a night", "0 of 12 rooms let"]
  for key in ["home", "right"] { tab.press_in("Fee", key) }
  expect fee_and_rooms(tab) == ["6", "6 shillings a night", "12 of 12 rooms let"]
}

test "a drag that the browser takes away puts the fee back, and the keys still work" {
  tab = open_phone()
  tab.finger_down("Fee", 30.0, 9.0)
  tab.finger_move("Fee", tab.bounding_box("Fee").width, 9.0)
  expect tab.value("Fee") == "60"
  tab.cancel_touch()
  tab.press_in("Fee", "right")
  expect fee_and_rooms(tab)[..2] == ["11", "11 shillings a night"]
}
